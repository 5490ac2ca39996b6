import handfixes { Difference, Ledger }
import ./helpers { ids, people, reasons, rec, recs }

test "a suppressed record is left out, and the others say which rows they were" {
  var ledger = Ledger()
  _ = ledger.suppress(people(["id=2 name=Test"]), 0)
  report = ledger.reconcile(people(["id=1 name=Ann", "id=9 name=Test", "id=3 name=Bo"]))
  expect report.records == recs(["id=1 name=Ann", "id=3 name=Bo"]) and ids(report.applied) == [1]
  expect report.origins == [:source(0), :source(2)]
}

test "a suppressed stub comes back for review once the source fills it in" {
  var ledger = Ledger()
  _ = ledger.suppress(people(["id=1", "id=2 city=York"]), 0)
  report = ledger.reconcile(people(["id=1 city=Bath"]))
  expect report.records == recs(["id=1 city=Bath"])
  expect reasons(report)
    == [:changed(0, [Difference { field: "city", expected: "", found: "Bath" }])]
}

test "a suppression can be based on just some fields" {
  var ledger = Ledger()
  _ = ledger.suppress(people(["id=1 name=Test seen=mon"]), 0, based_on: ["name"])
  expect ledger.reconcile(people(["id=1 name=Test seen=tue"])).records.is_empty()
  expect ledger.reconcile(people(["id=1 name=Ann seen=tue"])).review.size == 1
}

test "when the source drops a suppressed duplicate, the original stays and so does the fix" {
  var ledger = Ledger()
  _ = ledger.suppress(people(["id=1 name=Ann", "id=2 name=Ann"]), 1)
  report = ledger.reconcile(people(["id=1 name=Ann"]))
  expect report.records == recs(["id=1 name=Ann"]) and ids(report.missing) == [1]
}

test "a record can be both corrected and suppressed, in either order" {
  var ledger = Ledger()
  source = people(["id=1 city=Bth age=4"])
  _ = ledger.correct(source, 0, rec("city=Bath"))
  _ = ledger.suppress(source, 0)
  _ = ledger.correct(source, 0, rec("age=40"))
  report = ledger.reconcile(source)
  expect report.records.is_empty() and ids(report.applied) == [1, 2, 3]
}

test "a suppression that couldn't work is refused" {
  var ledger = Ledger()
  expect ledger.suppress(people([]), 0) fails :no_such_row(0)
  expect ledger.suppress(people(["id=1", "id=1"]), 0) fails :not_identifiable
}
