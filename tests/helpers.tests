// Short ways to write test data.

import handfixes { Fix, FixId, Ledger, Reason, Record, Report, Source }

// Reads a record such as "id=1 name=Ann".
pub fn rec(text: Str) -> Record {
  var record = Record()
  for word in text.words() {
    (field, value) = word.cut('=')
    record[field] = value else panic("a test's field has an = in it")
  }

  record
}

pub fn recs(lines: [Str]) -> List<Record> { lines.map(line => rec(line)) }

// A dataset whose key is id, and whose fallbacks are email and then name.
pub fn people(lines: [Str]) -> Source { Source(recs(lines), ["id"], [["email"], ["name"]]) }

pub fn ids(fixes: [Fix]) -> List<FixId> { fixes.map(fix => fix.id) }

pub fn reasons(report: Report) -> List<Reason> { report.review.map(review => review.reason) }

// Fix 1 changes Ann's city from Bth to Bath.
pub fn with_city_fixed() -> Ledger {
  var ledger = Ledger()
  _ = ledger.correct(people(["id=1 name=Ann city=Bth"]), 0, rec("city=Bath"), "a typo")
  ledger
}

// Fix 1 adds the record to an empty source.
pub fn with_added(record: Str) -> Ledger {
  var ledger = Ledger()
  _ = ledger.add(people([]), rec(record))
  ledger
}

// Returns the message with which a saved ledger is refused, or none if it loads.
pub fn refusal_of(text: Str) -> Text? {
  _ = Ledger.from_json(text) catch e { return "{e}" }
  none
}
