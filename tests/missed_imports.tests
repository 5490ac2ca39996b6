import handfixes { Fix, Ledger }
import ./customers { customers, expect_held, monday, with_merge }
import ./contacts { Book }
import ./helpers { ids, reasons, rec, refusal_of }

// Fix 1 corrects the phone of Monday's row 0.
fn with_phone_fixed() -> Ledger {
  var ledger = Ledger()
  _ = ledger.correct(monday(), 0, rec("phone=111"))
  ledger
}

fn counts(fixes: [Fix]) -> List<Int> { fixes.map(fix => Int(fix.missed_imports)) }

// Imports the records, and returns the counts, on which the report and the ledger have to agree.
fn counts_after(edit ledger: Ledger, lines: [Str]) -> List<Int> {
  report = ledger.reconcile(customers(lines))
  held = report.review.map(item => item.fix)
  reported = (report.applied + held + report.retired + report.missing).sorted_by(fix => fix.id)
  expect counts(reported) == counts(ledger.fixes)
  expect ids(report.missing) == ids(ledger.fixes.filter(fix => fix.missed_imports > 0))
  counts(reported)
}

fn expect_applied_on_monday(edit ledger: Ledger) {
  report = ledger.reconcile(monday())
  expect report.records[0]["phone"] == "111"
  expect counts(report.applied) == [0] and counts(ledger.fixes) == [0]
}

test "each import that misses a fix adds one, until its record is back" {
  var ledger = with_phone_fixed()
  expect counts(ledger.fixes) == [0]
  expect counts_after(edit ledger, ["2,b@x,555", "3,c@x,777"]) == [1]
  expect counts_after(edit ledger, ["2,b@x,556", "3,c@x,777"]) == [2]
  expect counts_after(edit ledger, []) == [3]
  expect_applied_on_monday(edit ledger)
  expect counts_after(edit ledger, ["3,c@x,777"]) == [1]
}

test "the same records in another order count as new data" {
  var ledger = with_phone_fixed()
  expect counts_after(edit ledger, ["2,b@x,555", "3,c@x,777"]) == [1]
  expect counts_after(edit ledger, ["3,c@x,777", "2,b@x,555"]) == [2]
}

test "each fix has its own count, which is saved" {
  var ledger = with_phone_fixed()
  _ = ledger.suppress(monday(), 1)
  _ = ledger.add(monday(), rec("id=9 email=z@x phone=999"))
  expect counts_after(edit ledger, ["2,b@x,555", "3,c@x,777"]) == [1, 0, 0]
  ledger = Ledger.from_json(ledger.to_json())
  expect counts_after(edit ledger, ["3,c@x,777"]) == [2, 1, 0]
  ledger = Ledger.from_json(ledger.to_json())
  expect counts(ledger.fixes) == [2, 1, 0]
  expect counts_after(edit ledger, ["1,a@x,"]) == [0, 2, 0]
}

test "a fix that's held or retired has a count of 0" {
  var ledger = with_phone_fixed()
  expect counts_after(edit ledger, ["2,b@x,555"]) == [1]
  report = ledger.reconcile(customers(["1,a@x,222"]))
  expect reasons(report) is [:changed(0, _)] and report.review[0].fix.missed_imports == 0
  expect counts_after(edit ledger, ["3,c@x,777"]) == [1]
  expect counts(ledger.reconcile(customers(["1,a@x,111"])).retired) == [0]
  expect counts(ledger.reconcile(customers([])).retired) == [0]
}

test "confirming a fix sets its count to 0, unless it's refused" {
  var ledger = with_phone_fixed()
  expect counts_after(edit ledger, ["2,b@x,555"]) == [1]
  expect counts_after(edit ledger, ["7,n@x,"]) == [2]
  expect ledger.confirm(1, customers(["7,n@x,"])) fails :row_needed
  expect counts(ledger.fixes) == [2]
  ledger.confirm(1, customers(["7,n@x,"]), row: 0)
  expect counts(ledger.fixes) == [0]
  expect counts_after(edit ledger, ["3,c@x,777"]) == [1]
}

test "a merge is counted whatever made it missing" {
  var ledger = with_merge(taken: [])
  expect counts_after(edit ledger, ["1,a@x,"]) == [1]
  expect counts_after(edit ledger, []) == [2]
  expect_held(edit ledger, ["2,b@x,555"], "row 0 was merged into a record that has gone")
  expect counts(ledger.fixes) == [0]
}

test "confirming a merge sets only its own count to 0" {
  var ledger = with_merge()
  _ = ledger.suppress(monday(), 2)
  expect counts_after(edit ledger, []) == [1, 1]
  ledger.confirm(1, monday())
  expect counts(ledger.fixes) == [0, 1]
}

// The version before counts saved this after an import of no records.
const saved_without_counts = `
  {"fixes":[{"id":1,"note":"","action":{"correct":{"phone":"111"}},"clues":[
    {"values":{"id":"1"},"namesakes":0},
    {"values":{"email":"a@x"},"namesakes":0}
  ],"basis":{"phone":""},"is_retired":false}],"last_id":1}
  `

// Returns that ledger as it's saved after one miss, but with its count edited.
fn saved_with_count(count: Int) -> Text {
  var ledger = Ledger.from_json(saved_without_counts)
  expect counts(ledger.fixes) == [0]
  expect counts_after(edit ledger, ["3,c@x,777"]) == [1]
  ledger.to_json().replace(`"missed_imports": 1`, "\"missed_imports\": {count}")
}

test "a negative count is refused" {
  expect refusal_of(saved_with_count(-1)) is some(message)
    and message.starts_with(`"fixes[0].missed_imports": `)
}

test "a saved count goes on rising until it's the largest possible, and the fix still applies" {
  largest = Int.max_value()
  (saved, next) = each((1000, 1001), (largest - 1, largest), (largest, largest))
  var ledger = Ledger.from_json(saved_with_count(saved))
  expect counts_after(edit ledger, ["2,b@x,555"]) == [next]
  expect_applied_on_monday(edit ledger)
}

test "importing the same data again isn't counted, even after a save and a load" {
  var ledger = with_phone_fixed()
  expect counts_after(edit ledger, []) == [1]
  first = ledger.reconcile(customers(["2,b@x,555"]))
  expect counts(first.missing) == [2]
  saved = ledger.to_json()
  if each(false, true) { ledger = Ledger.from_json(saved) }
  expect ledger.reconcile(customers(["2,b@x,555"])) == first and ledger.to_json() == saved
}

test "data that comes back after another import is counted again" {
  var ledger = with_phone_fixed()
  expect counts_after(edit ledger, []) == [1]
  expect counts_after(edit ledger, ["2,b@x,555"]) == [2]
  expect counts_after(edit ledger, []) == [3]
}

test "a repeated import still counts a fix that was written or confirmed in between" {
  var ledger = with_phone_fixed()
  _ = ledger.suppress(monday(), 1)
  expect counts_after(edit ledger, ["7,n@x,"]) == [1, 1]
  expect counts_after(edit ledger, []) == [2, 2]
  ledger.confirm(1, monday())
  _ = ledger.suppress(monday(), 2)
  expect counts_after(edit ledger, []) == [1, 2, 1]
}

test "a repeated import counts a fix whose count was edited to 0" {
  var ledger = Ledger.from_json(saved_with_count(0))
  expect counts_after(edit ledger, ["3,c@x,777"]) == [1]
}

// Later versions have to go on reading this, and give its data the same fingerprint.
test "a ledger that this version saved knows its last import again" {
  missed = `"is_retired":false,"missed_imports":4,"last_missed_in":"86e443d4100aea7c"`
  var ledger = Ledger.from_json(saved_without_counts.replace(`"is_retired":false`, missed))
  expect counts_after(edit ledger, ["3,c@x,777"]) == [4]
}

test "a ledger with no missing fixes is saved as it was before there were counts" {
  var ledger = with_phone_fixed()
  expect counts_after(edit ledger, []) == [1]
  if each(false, true) {
    ledger.confirm(1, monday())
  } else {
    expect_applied_on_monday(edit ledger)
  }

  expect not ledger.to_json().contains("missed")
}

test "a count grows while the record is there, if it has only an identity that was once shared" {
  var book = Book { fallbacks: [["email"]] }
  book.correct(["1,a@x,Ann,"], "phone=111")
  book.expect_applied(["1,a@x,Ann,", "2,a@x,Ann,"], giving: ["1,a@x,Ann,111", "2,a@x,Ann,"])
  book.expect_missing(["7,a@x,Ann,"])
  expect counts(book.ledger.fixes) == [1]
  book.expect_missing(["8,a@x,Ann,"])
  expect counts(book.ledger.fixes) == [2]
  book.ledger.confirm(1, book.source(["8,a@x,Ann,"]), row: 0)
  book.expect_applied(["8,a@x,Ann,"], giving: ["8,a@x,Ann,111"])
  expect counts(book.ledger.fixes) == [0]
}
