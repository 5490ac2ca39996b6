import handfixes { Difference, Ledger }
import ./helpers {
  ann, by_email, expect_held, expect_retired, ids, mistake_returned, people, reasons, rec, recs,
  with_corrected,
}

// Fix 1 changed a city from Bth to Bath, and then the source did the same.
fn with_retired_fix() -> Ledger {
  var ledger = Ledger()
  _ = ledger.correct(people(["id=1 city=Bth"]), 0, rec("city=Bath"))
  expect ids(ledger.reconcile(people(["id=1 city=Bath"])).retired) == [1]
  ledger
}

test "a retired fix stays retired, wherever the source goes next" {
  var ledger = with_retired_fix()
  source = each(people(["id=1 city=Bath"]), people(["id=1 city=York"]), people([]))
  report = ledger.reconcile(source)
  expect report.records == source.records and ids(report.retired) == [1]
  expect report.review.is_empty() and report.missing.is_empty()
}

test "a retired fix asks for review when the old value comes back" {
  var ledger = with_retired_fix()
  report = ledger.reconcile(people(["id=1 city=Bth"]))
  expect report.records == recs(["id=1 city=Bth"]) and reasons(report) == [:mistake_returned]
}

test "a fix that the source has only partly made is held" {
  var ledger = Ledger()
  _ = ledger.correct(people(["id=1 city=Bth age=4"]), 0, rec("city=Bath age=40"))
  report = ledger.reconcile(people(["id=1 city=Bath age=4"]))
  expect reasons(report)
    == [:changed(0, [Difference { field: "city", expected: "Bth", found: "Bath" }])]
}

test "a fix to the only identity is held when the source makes it too" {
  var ledger = Ledger()
  _ = ledger.correct(people(["name=Jhon"]), 0, rec("name=John"))
  expect ledger.reconcile(people(["name=Jhon"])).records == recs(["name=John"])
  expect reasons(ledger.reconcile(people(["name=John"])))
    == [:doubtful_match(0, [Difference { field: "name", expected: "Jhon", found: "John" }])]
}

test "a record that always had the corrected name doesn't retire the fix" {
  var ledger = Ledger()
  _ = ledger.correct(people(["id=1 name=Jhon", "id=2 name=John"]), 0, rec("name=John"))
  expect ids(ledger.reconcile(people(["id=2 name=John"])).missing) == [1]
}

test "a corrected key is held once the source gives that key to another record" {
  var ledger = Ledger()
  _ = ledger.correct(people(["id=1 name=Ann"]), 0, rec("id=7"))
  report = ledger.reconcile(people(["id=1 name=Ann", "id=7 name=Bo"]))
  expect reasons(report) == [:several_matches([0, 1])]
}

test "a corrected name applies and retires beside records that have the old name or the new" {
  var ledger = Ledger()
  before = people(["id=1 name=Ann", "id=2 name=Ann", "id=3 name=Anne"])
  _ = ledger.correct(before, 0, rec("name=Anne"))
  expect ids(ledger.reconcile(before).applied) == [1]
  after = people(["id=1 name=Anne", "id=2 name=Ann", "id=3 name=Anne"])
  expect ids(ledger.reconcile(after).retired) == [1]
}

test "a retired fix stays retired while only part of its mistake is back" {
  jon = by_email(["id=1 email=a@x name=Jon phone=000"])
  var ledger = with_corrected(jon, "name=John phone=111")
  expect_retired(edit ledger, by_email(["id=1 email=a@x name=John phone=111"]))
  expect_retired(edit ledger, by_email(["id=1 email=a@x name=John phone=000"]))
  expect_held(edit ledger, by_email(["id=1 email=a@x name=Jon phone=000"]), mistake_returned)
}

test "a corrected fallback doesn't retire while another record has the old value" {
  var ledger = with_corrected(by_email(["id=1 email=b@x name=Ann phone="]), "email=a@x")
  expect_held(edit ledger, by_email([ann, "id=2 email=b@x name=Bo phone="]), "it matches rows 0, 1")
  expect_retired(edit ledger, by_email([ann]))
}

test "an import that lacks a column retires a fix that blanks it" {
  var ledger = with_corrected(by_email(["id=1 email=a@x name=Ann phone=555"]), "phone=")
  expect_retired(edit ledger, by_email(["id=1 email=a@x name=Ann"]))
  expect_held(edit ledger, by_email(["id=1 email=a@x name=Ann phone=555"]), mistake_returned)
}
