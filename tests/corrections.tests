import handfixes { Difference, Ledger }
import ./helpers {
  ann, by_email, expect_applied, expect_held, ids, people, reasons, rec, recs, with_city_fixed,
  with_corrected,
}

test "a correction outlasts an import, and leaves the other values alone" {
  var ledger = with_city_fixed()
  report = ledger.reconcile(people(["id=2 name=Bo city=Bth", "id=1 name=Ann city=Bth age=40"]))
  expect report.records == recs(["id=2 name=Bo city=Bth", "id=1 name=Ann city=Bath age=40"])
  expect ids(report.applied) == [1] and report.applied[0].note == "a typo"
  expect report.review.is_empty() and report.missing.is_empty()
}

test "a correction follows its record to a new key" {
  var ledger = with_city_fixed()
  report = ledger.reconcile(people(["id=9 name=Ann city=Bth"]))
  expect report.records == recs(["id=9 name=Ann city=Bath"])
}

test "a correction is held while the value that it replaced is different" {
  var ledger = with_city_fixed()
  report = ledger.reconcile(people(["id=1 name=Ann city=York"]))
  expect report.records == recs(["id=1 name=Ann city=York"]) and report.applied.is_empty()
  expect reasons(report)
    == [:changed(0, [Difference { field: "city", expected: "Bth", found: "York" }])]

  expect ids(ledger.reconcile(people(["id=1 name=Ann city=Bth"])).applied) == [1]
}

test "a correction can be based on other fields too, even blank ones" {
  var ledger = Ledger()
  source = people(["id=1 city=Bth"])
  _ = ledger.correct(source, 0, rec("city=Bath"), also_based_on: ["street"])
  expect ids(ledger.reconcile(source).applied) == [1]
  expect reasons(ledger.reconcile(people(["id=1 city=Bth street=High"])))
    == [:changed(0, [Difference { field: "street", expected: "", found: "High" }])]
}

test "a correction waits for a record that has gone missing" {
  var ledger = with_city_fixed()
  report = ledger.reconcile(people([]))
  expect ids(report.missing) == [1] and report.records.is_empty() and report.review.is_empty()
  expect ledger.reconcile(people(["id=1 city=Bth"])).records == recs(["id=1 city=Bath"])
}

test "a correction can fill a field in or blank it" {
  var ledger = Ledger()
  source = people(["id=1 city=Bth"])
  _ = ledger.correct(source, 0, rec("city= age=40"))
  expect ledger.reconcile(source).records == recs(["id=1 city= age=40"])
}

test "values that a correction merely repeats aren't part of it" {
  var ledger = Ledger()
  _ = ledger.correct(people(["id=1 city=Bth age=40"]), 0, rec("id=1 city=Bath age=40"))
  report = ledger.reconcile(people(["id=1 city=Bth age=41"]))
  expect report.records == recs(["id=1 city=Bath age=41"])
}

test "a correction that couldn't work is refused" {
  var ledger = Ledger()
  source = people(["id=1 city=Bath", "id=2", "id=2"])
  expect ledger.correct(source, -1, rec("city=York")) fails :no_such_row(-1)
  expect ledger.correct(source, 3, rec("city=York")) fails :no_such_row(3)
  expect ledger.correct(source, 1, rec("city=York")) fails :not_identifiable
  expect ledger.correct(source, 0, rec("city=Bath age=")) fails :nothing_to_change
  expect ledger.fixes.is_empty()
}

test "a correction doesn't jump to a namesake that arrived after it was written" {
  var ledger = with_city_fixed()
  _ = ledger.reconcile(people(["id=1 name=Ann city=Bth", "id=2 name=Ann city=Bth"]))
  _ = ledger.reconcile(people(["id=1 name=Ann city=Bth"]))
  report = ledger.reconcile(people(["id=2 name=Ann city=Bth"]))
  expect report.records == recs(["id=2 name=Ann city=Bth"]) and ids(report.missing) == [1]
}

test "an identity that comes later doesn't protect a correction until it's confirmed" {
  var ledger = with_corrected(by_email(["id=1 email= name=Ann phone="]), "phone=111")
  expect_applied(edit ledger, by_email([ann]), giving: ["id=1 email=a@x name=Ann phone=111"])
  renumbered = ["id=1 email=z@x name=Zed phone=", "id=2 email=a@x name=Ann phone="]
  corrected = ["id=1 email=z@x name=Zed phone=111", "id=2 email=a@x name=Ann phone="]
  expect_applied(edit ledger, by_email(renumbered), giving: corrected)
  ledger.confirm(1, by_email([ann]))
  expect_held(edit ledger, by_email(renumbered), "it matches rows 0, 1")
}
