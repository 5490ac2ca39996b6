import handfixes { Difference, Ledger }
import ./helpers { ids, people, reasons, rec, recs, with_added }

test "added records come after the source's, oldest first" {
  var ledger = with_added("id=9 name=Cy")
  _ = ledger.add(people([]), rec("name=Bo"))
  report = ledger.reconcile(people(["id=1 name=Ann"]))
  expect report.records == recs(["id=1 name=Ann", "id=9 name=Cy", "name=Bo"])
  expect report.origins == [:source(0), :added(1), :added(2)] and ids(report.applied) == [1, 2]
}

test "an addition retires when the source has the record, even with its blanks filled in" {
  var ledger = with_added("id= name=Bo city=Bath")
  source = people(["id=2 name=Bo city=Bath age=40"])
  report = ledger.reconcile(source)
  expect report.records == source.records and ids(report.retired) == [1]

  later = ledger.reconcile(people([]))
  expect later.records.is_empty() and reasons(later) == [:mistake_returned]
}

test "an addition is held, and not doubled, when the source has the record differently" {
  var ledger = with_added("id=9 name=Bo city=Bath")
  source = people(["id=2 name=Bo city=Bath"])
  report = ledger.reconcile(source)
  expect report.records == source.records
  expect reasons(report)
    == [:now_in_source(0, [Difference { field: "id", expected: "9", found: "2" }])]
}

test "an addition is held when several records could be it" {
  var ledger = with_added("name=Bo")
  report = ledger.reconcile(people(["id=1 name=Bo", "id=2 name=Bo"]))
  expect report.records.size == 2 and reasons(report) == [:several_matches([0, 1])]
}

test "an addition that couldn't work is refused" {
  var ledger = Ledger()
  source = people(["id=1 name=Ann"])
  expect ledger.add(source, rec("city=Bath")) fails :not_identifiable
  expect ledger.add(source, rec("id=1 name=Bo")) fails :already_in_source
  expect ledger.add(source, rec("name=Ann")) fails :already_in_source
}
