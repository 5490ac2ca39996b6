// Short ways to write test data, and to say what an import should do with it.

import handfixes { Fix, FixId, Identity, Ledger, Reason, Record, Report, Source }

// Reads a record such as "id=1 name=Ann".
pub fn rec(text: Str) -> Record {
  var record = Record()
  for word in text.words() {
    (field, value) = word.cut('=')
    record[field] = value else panic("a test's field has an = in it")
  }

  record
}

pub fn recs(lines: [Str]) -> List<Record> { lines.map(line => rec(line)) }

const email_then_name: List<Identity> = [["email"], ["name"]]

// A dataset whose key is id.
pub fn people(lines: [Str], fallbacks: List<Identity> = email_then_name) -> Source {
  Source(recs(lines), ["id"], fallbacks)
}

// The same, with email as the only fallback.
pub fn by_email(lines: [Str]) -> Source { people(lines, [["email"]]) }

pub const ann = "id=1 email=a@x name=Ann phone="
pub const two_anns: List<Str> = [ann, "id=2 email=b@x name=Ann phone="]

pub fn monday() -> Source {
  by_email(["id=1 email=a@x phone=", "id=2 email=b@x phone=555", "id=3 email=c@x phone=777"])
}

pub fn ids(fixes: [Fix]) -> List<FixId> { fixes.map(fix => fix.id) }

pub fn reasons(report: Report) -> List<Reason> { report.review.map(review => review.reason) }

pub const mistake_returned = "it had retired, but the source has gone back to how it was"

// Fix 1 corrects the source's first record.
pub fn with_corrected(source: Source, values: Str, note: Str = "") -> Ledger {
  var ledger = Ledger()
  _ = ledger.correct(source, 0, rec(values), note)
  ledger
}

// Fix 1 changes Ann's city from Bth to Bath.
pub fn with_city_fixed() -> Ledger {
  with_corrected(people(["id=1 name=Ann city=Bth"]), "city=Bath", "a typo")
}

// Fix 1 adds the record to an empty source.
pub fn with_added(record: Str) -> Ledger {
  var ledger = Ledger()
  _ = ledger.add(people([]), rec(record))
  ledger
}

// Fix 1 merges the source's second record into its first.
pub fn with_merged(source: Source, taken: [Text] = ["phone"]) -> Ledger {
  var ledger = Ledger()
  _ = ledger.merge(source, 0, 1, taken, "signed up twice")
  ledger
}

// Returns the message with which a saved ledger is refused, or none if it loads.
pub fn refusal_of(text: Str) -> Text? {
  _ = Ledger.from_json(text) catch e { return "{e}" }
  none
}

// Imports the source, and again after a save and a load, which has to change nothing.
pub fn import_twice(edit ledger: Ledger, source: Source) -> Report {
  report = ledger.reconcile(source)
  saved = ledger.to_json()
  ledger = Ledger.from_json(saved)
  expect ledger.reconcile(source) == report and ledger.to_json() == saved
  report
}

// Each of the rest imports twice, and says what becomes of fix 1 and of the data.

pub fn expect_applied(edit ledger: Ledger, source: Source, giving: [Str]) {
  report = import_twice(edit ledger, source)
  expect report.records == recs(giving) and ids(report.applied) == [1]
}

pub fn expect_held(edit ledger: Ledger, source: Source, reason: Str) {
  report = import_twice(edit ledger, source)
  expect report.records == source.records and report.merged.is_empty()
  expect report.review.map(item => "{item.fix.id}: {item.reason}") == ["1: {reason}"]
}

pub fn expect_missing(edit ledger: Ledger, source: Source) {
  report = import_twice(edit ledger, source)
  expect report.records == source.records and ids(report.missing) == [1]
}

pub fn expect_retired(edit ledger: Ledger, source: Source) {
  report = import_twice(edit ledger, source)
  expect report.records == source.records and ids(report.retired) == [1]
}
