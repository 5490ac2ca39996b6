import handfixes { Difference, Ledger, Source }
import ./contacts { Book }
import ./helpers { ids, people, reasons, rec, recs }

const returned = "it had retired, but the source has gone back to how it was"

// Fix 1 changed a city from Bth to Bath, and then the source did the same.
fn with_retired_fix() -> Ledger {
  var ledger = Ledger()
  _ = ledger.correct(people(["id=1 city=Bth"]), 0, rec("city=Bath"))
  expect ids(ledger.reconcile(people(["id=1 city=Bath"])).retired) == [1]
  ledger
}

test "a retired fix stays retired, wherever the source goes next" {
  var ledger = with_retired_fix()
  source = each(people(["id=1 city=Bath"]), people(["id=1 city=York"]), people([]))
  report = ledger.reconcile(source)
  expect report.records == source.records and ids(report.retired) == [1]
  expect report.review.is_empty() and report.missing.is_empty()
}

test "a retired fix asks for review when the old value comes back" {
  var ledger = with_retired_fix()
  report = ledger.reconcile(people(["id=1 city=Bth"]))
  expect report.records == recs(["id=1 city=Bth"]) and reasons(report) == [:mistake_returned]
}

test "a fix that the source has only partly made is held" {
  var ledger = Ledger()
  _ = ledger.correct(people(["id=1 city=Bth age=4"]), 0, rec("city=Bath age=40"))
  report = ledger.reconcile(people(["id=1 city=Bath age=4"]))
  expect reasons(report)
    == [:changed(0, [Difference { field: "city", expected: "Bth", found: "Bath" }])]
}

test "a fix to the only identity is held when the source makes it too" {
  var ledger = Ledger()
  _ = ledger.correct(people(["name=Jhon"]), 0, rec("name=John"))
  expect ledger.reconcile(people(["name=Jhon"])).records == recs(["name=John"])
  expect reasons(ledger.reconcile(people(["name=John"])))
    == [:doubtful_match(0, [Difference { field: "name", expected: "Jhon", found: "John" }])]
}

test "a record that always had the corrected name doesn't retire the fix" {
  var ledger = Ledger()
  _ = ledger.correct(people(["id=1 name=Jhon", "id=2 name=John"]), 0, rec("name=John"))
  expect ids(ledger.reconcile(people(["id=2 name=John"])).missing) == [1]
}

test "a corrected key is held once the source gives that key to another record" {
  var ledger = Ledger()
  _ = ledger.correct(people(["id=1 name=Ann"]), 0, rec("id=7"))
  report = ledger.reconcile(people(["id=1 name=Ann", "id=7 name=Bo"]))
  expect reasons(report) == [:several_matches([0, 1])]
}

test "a corrected name applies and retires beside records that have the old name or the new" {
  var ledger = Ledger()
  before = people(["id=1 name=Ann", "id=2 name=Ann", "id=3 name=Anne"])
  _ = ledger.correct(before, 0, rec("name=Anne"))
  expect ids(ledger.reconcile(before).applied) == [1]
  after = people(["id=1 name=Anne", "id=2 name=Ann", "id=3 name=Anne"])
  expect ids(ledger.reconcile(after).retired) == [1]
}

test "a retired fix stays retired while only part of its mistake is back" {
  var book = Book { fallbacks: [["email"]] }
  book.correct(["1,a@x,Jon,000"], "name=John phone=111")
  book.expect_retired(["1,a@x,John,111"])
  book.expect_retired(["1,a@x,John,000"])
  book.expect_held(["1,a@x,Jon,000"], returned)
}

test "a corrected fallback doesn't retire while another record has the old value" {
  var book = Book { fallbacks: [["email"]] }
  book.correct(["1,b@x,Ann,"], "email=a@x")
  book.expect_held(["1,a@x,Ann,", "2,b@x,Bo,"], "it matches rows 0, 1")
  book.expect_retired(["1,a@x,Ann,"])
}

test "an import that lacks a column retires a fix that blanks it" {
  var book = Book { fallbacks: [["email"]] }
  book.correct(["1,a@x,Ann,555"], "phone=")
  without_phones = Source(recs(["id=1 email=a@x name=Ann"]), ["id"], [["email"]])
  expect ids(book.ledger.reconcile(without_phones).retired) == [1]
  book.expect_held(["1,a@x,Ann,555"], returned)
}
