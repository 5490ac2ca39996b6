import handfixes { Difference, Ledger }
import ./helpers { ids, people, reasons, rec, recs, with_added }

test "added records come after the source's, oldest first" {
  var ledger = with_added("id=9 name=Cy")
  _ = ledger.add(people([]), rec("name=Bo"))
  report = ledger.reconcile(people(["id=1 name=Ann"]))
  expect report.records == recs(["id=1 name=Ann", "id=9 name=Cy", "name=Bo"])
  expect report.origins == [:source(0), :added(1), :added(2)] and ids(report.applied) == [1, 2]
}

test "an addition retires when the source has the record, even with its blanks filled in" {
  var ledger = with_added("id= name=Bo city=Bath")
  source = people(["id=2 name=Bo city=Bath age=40"])
  report = ledger.reconcile(source)
  expect report.records == source.records and ids(report.retired) == [1]

  later = ledger.reconcile(people([]))
  expect later.records.is_empty() and reasons(later) == [:mistake_returned]
}

test "an addition is held, and not doubled, when the source has the record differently" {
  var ledger = with_added("id=9 name=Bo city=Bath")
  source = people(["id=2 name=Bo city=Bath"])
  report = ledger.reconcile(source)
  expect report.records == source.records
  expect reasons(report)
    == [:now_in_source(0, [Difference { field: "id", expected: "9", found: "2" }])]
}

test "an addition is held when several records could be it" {
  var ledger = with_added("name=Bo")
  report = ledger.reconcile(people(["id=1 name=Bo", "id=2 name=Bo"]))
  expect report.records.size == 2 and reasons(report) == [:several_matches([0, 1])]
}

test "an addition stands beside a known namesake until another arrives" {
  var ledger = Ledger()
  source = people(["id=1 name=Bo"])
  _ = ledger.add(source, rec("id=9 name=Bo"))
  expect ledger.reconcile(source).records == recs(["id=1 name=Bo", "id=9 name=Bo"])
  expect ledger.reconcile(people(["id=1 name=Bo", "id=2 name=Bo"])).review.size == 1
}

test "an addition that couldn't work is refused" {
  var ledger = Ledger()
  source = people(["id=1 name=Ann"])
  expect ledger.add(source, rec("city=Bath")) fails :not_identifiable
  expect ledger.add(source, rec("id=1 name=Bo")) fails :already_in_source
  expect ledger.add(source, rec("name=Ann")) fails :already_in_source
}

test "an addition isn't doubled when its record arrives in a namesake's place" {
  var ledger = Ledger()
  _ = ledger.add(people(["id=1 name=Bo city=York"]), rec("id=9 name=Bo city=Bath"))
  for _ in 0..each(0, 1) { expect ids(ledger.reconcile(people([])).applied) == [1] }
  source = people(["id=2 name=Bo city=Bath"])
  report = ledger.reconcile(source)
  expect report.records == source.records
  expect reasons(report)
    == [:now_in_source(0, [Difference { field: "id", expected: "9", found: "2" }])]
}

test "an import doesn't decide that a record isn't the added one" {
  var ledger = with_added("id=9 name=Bo city=Bath")
  _ = ledger.reconcile(people(["id=9 name=Bo city=York", "id=2 name=Bo city=Bath"]))
  source = people(["id=2 name=Bo city=Bath"])
  report = ledger.reconcile(source)
  expect report.records == source.records and report.review.size == 1
}

test "a known namesake is known again by any identity of its own, or else by all its values" {
  var ledger = Ledger()
  _ = ledger.add(people(["id=1 email=bo@x name=Bo", "name=Bo city=Ely"]), rec("id=9 name=Bo"))
  known = each("id=1 name=Bo city=York", "id=5 email=bo@x name=Bo", "name=Bo city=Ely")
  expect ids(ledger.reconcile(people([known])).applied) == [1]
  expect ledger.reconcile(people([known, "name=Bo city=Hull"])).review.size == 1
}

test "an addition tries its fallbacks in order, even if an earlier one has a known namesake" {
  var ledger = Ledger()
  _ = ledger.add(people(["email=bo@x"]), rec("id=9 email=bo@x name=Bo"))
  report = ledger.reconcile(people(["email=bo@x", "email=bo@x name=Bo"]))
  expect reasons(report) == [:several_matches([0, 1])]
}

test "a namesake that's known by all its values isn't known again once an absent one is filled in" {
  var ledger = Ledger()
  bo = "id=2 name=Bo status=open"
  _ = ledger.add(people(["name=Ann", bo]), rec("id=9 name=Ann"))
  source = people(["name=Ann status=open", bo])
  report = ledger.reconcile(source)
  expect report.records == source.records
  expect reasons(report)
    == [:now_in_source(0, [Difference { field: "id", expected: "9", found: "" }])]

  expect ids(ledger.reconcile(people(["name=Ann status=", bo])).applied) == [1]
}
