// Short ways to write test data.

import handfixes { Fix, FixId, Reason, Record, Report, Source }

// Reads a record such as "id=1 name=Ann".
pub fn rec(text: Str) -> Record {
  var record = Record()
  for word in text.words() {
    (field, value) = word.cut('=')
    record[field] = value else panic("a test's field has an = in it")
  }

  record
}

pub fn recs(lines: [Str]) -> List<Record> { lines.map(line => rec(line)) }

// A dataset whose key is id, and whose fallbacks are email and then name.
pub fn people(lines: [Str]) -> Source { Source(recs(lines), ["id"], [["email"], ["name"]]) }

pub fn ids(fixes: [Fix]) -> List<FixId> { fixes.map(fix => fix.id) }

pub fn reasons(report: Report) -> List<Reason> { report.review.map(review => review.reason) }
