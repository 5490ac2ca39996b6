import handfixes { Fix, Ledger }
import ./helpers {
  ann, by_email, expect_applied, expect_held, expect_missing, ids, monday, reasons, rec, refusal_of,
  with_corrected, with_merged,
}

// Fix 1 corrects the phone of Monday's row 0.
fn with_phone_fixed() -> Ledger { with_corrected(monday(), "phone=111") }

fn counts(fixes: [Fix]) -> List<Int> { fixes.map(fix => Int(fix.missed_imports)) }

// Imports the records, and returns the counts, on which the report and the ledger have to agree.
fn counts_after(edit ledger: Ledger, lines: [Str]) -> List<Int> {
  report = ledger.reconcile(by_email(lines))
  held = report.review.map(item => item.fix)
  reported = (report.applied + held + report.retired + report.missing).sorted_by(fix => fix.id)
  expect counts(reported) == counts(ledger.fixes)
  expect ids(report.missing) == ids(ledger.fixes.filter(fix => fix.missed_imports > 0))
  counts(reported)
}

fn expect_applied_on_monday(edit ledger: Ledger) {
  report = ledger.reconcile(monday())
  expect report.records[0]["phone"] == "111"
  expect counts(report.applied) == [0] and counts(ledger.fixes) == [0]
}

test "each import that misses a fix adds one, until its record is back" {
  var ledger = with_phone_fixed()
  expect counts(ledger.fixes) == [0]
  expect counts_after(edit ledger, ["id=2 email=b@x phone=555", "id=3 email=c@x phone=777"]) == [1]
  expect counts_after(edit ledger, ["id=2 email=b@x phone=556", "id=3 email=c@x phone=777"]) == [2]
  expect counts_after(edit ledger, []) == [3]
  expect_applied_on_monday(edit ledger)
  expect counts_after(edit ledger, ["id=3 email=c@x phone=777"]) == [1]
}

test "the same records in another order count as new data" {
  var ledger = with_phone_fixed()
  expect counts_after(edit ledger, ["id=2 email=b@x phone=555", "id=3 email=c@x phone=777"]) == [1]
  expect counts_after(edit ledger, ["id=3 email=c@x phone=777", "id=2 email=b@x phone=555"]) == [2]
}

test "each fix has its own count, which is saved" {
  var ledger = with_phone_fixed()
  _ = ledger.suppress(monday(), 1)
  _ = ledger.add(monday(), rec("id=9 email=z@x phone=999"))
  expect counts_after(edit ledger, ["id=2 email=b@x phone=555", "id=3 email=c@x phone=777"])
    == [1, 0, 0]
  ledger = Ledger.from_json(ledger.to_json())
  expect counts_after(edit ledger, ["id=3 email=c@x phone=777"]) == [2, 1, 0]
  ledger = Ledger.from_json(ledger.to_json())
  expect counts(ledger.fixes) == [2, 1, 0]
  expect counts_after(edit ledger, ["id=1 email=a@x phone="]) == [0, 2, 0]
}

test "a fix that's held or retired has a count of 0" {
  var ledger = with_phone_fixed()
  expect counts_after(edit ledger, ["id=2 email=b@x phone=555"]) == [1]
  report = ledger.reconcile(by_email(["id=1 email=a@x phone=222"]))
  expect reasons(report) is [:changed(0, _)] and report.review[0].fix.missed_imports == 0
  expect counts_after(edit ledger, ["id=3 email=c@x phone=777"]) == [1]
  expect counts(ledger.reconcile(by_email(["id=1 email=a@x phone=111"])).retired) == [0]
  expect counts(ledger.reconcile(by_email([])).retired) == [0]
}

test "confirming a fix sets its count to 0, unless it's refused" {
  var ledger = with_phone_fixed()
  expect counts_after(edit ledger, ["id=2 email=b@x phone=555"]) == [1]
  expect counts_after(edit ledger, ["id=7 email=n@x phone="]) == [2]
  expect ledger.confirm(1, by_email(["id=7 email=n@x phone="])) fails :row_needed
  expect counts(ledger.fixes) == [2]
  ledger.confirm(1, by_email(["id=7 email=n@x phone="]), row: 0)
  expect counts(ledger.fixes) == [0]
  expect counts_after(edit ledger, ["id=3 email=c@x phone=777"]) == [1]
}

test "a merge is counted whatever made it missing" {
  var ledger = with_merged(monday(), taken: [])
  expect counts_after(edit ledger, ["id=1 email=a@x phone="]) == [1]
  expect counts_after(edit ledger, []) == [2]
  only_duplicate = by_email(["id=2 email=b@x phone=555"])
  expect_held(edit ledger, only_duplicate, "row 0 was merged into a record that has gone")
  expect counts(ledger.fixes) == [0]
}

test "confirming a merge sets only its own count to 0" {
  var ledger = with_merged(monday())
  _ = ledger.suppress(monday(), 2)
  expect counts_after(edit ledger, []) == [1, 1]
  ledger.confirm(1, monday())
  expect counts(ledger.fixes) == [0, 1]
}

// The version before counts saved this after an import of no records.
const saved_without_counts = `
  {"fixes":[{"id":1,"note":"","action":{"correct":{"phone":"111"}},"clues":[
    {"values":{"id":"1"},"namesakes":0},
    {"values":{"email":"a@x"},"namesakes":0}
  ],"basis":{"phone":""},"is_retired":false}],"last_id":1}
  `

// Returns that ledger as it's saved after one miss, but with its count edited.
fn saved_with_count(count: Int) -> Text {
  var ledger = Ledger.from_json(saved_without_counts)
  expect counts(ledger.fixes) == [0]
  expect counts_after(edit ledger, ["id=3 email=c@x phone=777"]) == [1]
  ledger.to_json().replace(`"missed_imports": 1`, "\"missed_imports\": {count}")
}

test "a negative count is refused" {
  expect refusal_of(saved_with_count(-1)) is some(message)
    and message.starts_with(`"fixes[0].missed_imports": `)
}

test "a saved count goes on rising until it's the largest possible, and the fix still applies" {
  largest = Int.max_value()
  (saved, next) = each((1000, 1001), (largest - 1, largest), (largest, largest))
  var ledger = Ledger.from_json(saved_with_count(saved))
  expect counts_after(edit ledger, ["id=2 email=b@x phone=555"]) == [next]
  expect_applied_on_monday(edit ledger)
}

test "importing the same data again isn't counted, even after a save and a load" {
  var ledger = with_phone_fixed()
  expect counts_after(edit ledger, []) == [1]
  first = ledger.reconcile(by_email(["id=2 email=b@x phone=555"]))
  expect counts(first.missing) == [2]
  saved = ledger.to_json()
  if each(false, true) { ledger = Ledger.from_json(saved) }
  expect ledger.reconcile(by_email(["id=2 email=b@x phone=555"])) == first
    and ledger.to_json() == saved
}

test "data that comes back after another import is counted again" {
  var ledger = with_phone_fixed()
  expect counts_after(edit ledger, []) == [1]
  expect counts_after(edit ledger, ["id=2 email=b@x phone=555"]) == [2]
  expect counts_after(edit ledger, []) == [3]
}

test "a repeated import still counts a fix that was written or confirmed in between" {
  var ledger = with_phone_fixed()
  _ = ledger.suppress(monday(), 1)
  expect counts_after(edit ledger, ["id=7 email=n@x phone="]) == [1, 1]
  expect counts_after(edit ledger, []) == [2, 2]
  ledger.confirm(1, monday())
  _ = ledger.suppress(monday(), 2)
  expect counts_after(edit ledger, []) == [1, 2, 1]
}

test "a repeated import counts a fix whose count was edited to 0" {
  var ledger = Ledger.from_json(saved_with_count(0))
  expect counts_after(edit ledger, ["id=3 email=c@x phone=777"]) == [1]
}

// Later versions have to go on reading this, and give its data the same fingerprint.
test "a ledger that this version saved knows its last import again" {
  missed = `"is_retired":false,"missed_imports":4,"last_missed_in":"86e443d4100aea7c"`
  var ledger = Ledger.from_json(saved_without_counts.replace(`"is_retired":false`, missed))
  expect counts_after(edit ledger, ["id=3 email=c@x phone=777"]) == [4]
}

test "a ledger with no missing fixes is saved as it was before there were counts" {
  var ledger = with_phone_fixed()
  expect counts_after(edit ledger, []) == [1]
  if each(false, true) {
    ledger.confirm(1, monday())
  } else {
    expect_applied_on_monday(edit ledger)
  }

  expect not ledger.to_json().contains("missed")
}

test "a count grows while the record is there, if it has only an identity that was once shared" {
  var ledger = with_corrected(by_email([ann]), "phone=111")
  doubled = by_email([ann, "id=2 email=a@x name=Ann phone="])
  corrected = ["id=1 email=a@x name=Ann phone=111", "id=2 email=a@x name=Ann phone="]
  expect_applied(edit ledger, doubled, giving: corrected)
  expect_missing(edit ledger, by_email(["id=7 email=a@x name=Ann phone="]))
  expect counts(ledger.fixes) == [1]
  expect_missing(edit ledger, by_email(["id=8 email=a@x name=Ann phone="]))
  expect counts(ledger.fixes) == [2]
  renumbered = by_email(["id=8 email=a@x name=Ann phone="])
  ledger.confirm(1, renumbered, row: 0)
  expect_applied(edit ledger, renumbered, giving: ["id=8 email=a@x name=Ann phone=111"])
  expect counts(ledger.fixes) == [0]
}
