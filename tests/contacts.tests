// The data for the tests of strangers and namesakes.

import handfixes { Identity, Ledger, Record, Report, Source }
import ./helpers { ids, rec }

pub const email_then_name: List<Identity> = [["email"], ["name"]]

// Reads records such as "2,b@x,Ann,555".
pub fn contacts(lines: [Str]) -> List<Record> {
  lines.map(line => {
    [id, email, name, phone] = line.split(',').list() else panic("a contact has four fields")
    record: Record = Map.of_pairs([("id", id), ("email", email), ("name", name), ("phone", phone)])
    record
  })
}

// A ledger, with the fallbacks of all the data that it's given. The key is id.
pub data Book { ledger: Ledger = Ledger(), fallbacks: List<Identity> = email_then_name }

pub fn Book.source(self, lines: [Str]) -> Source { Source(contacts(lines), ["id"], @fallbacks) }

// Corrects the first of these records.
pub fn Book.correct(edit self, lines: [Str], values: Str) {
  _ = @ledger.correct(@source(lines), 0, rec(values))
}

// Merges the second of these records into the first.
pub fn Book.merge(edit self, lines: [Str], taken: [Text]) {
  _ = @ledger.merge(@source(lines), 0, 1, taken)
}

// Imports the records, and again after a save and a load, which has to change nothing.
pub fn Book.reconcile(edit self, lines: [Str]) -> Report {
  report = @ledger.reconcile(@source(lines))
  saved = @ledger.to_json()
  @ledger = Ledger.from_json(saved)
  expect @ledger.reconcile(@source(lines)) == report and @ledger.to_json() == saved
  report
}

pub fn Book.expect_applied(edit self, lines: [Str], giving: [Str]) {
  report = @reconcile(lines)
  expect report.records == contacts(giving) and ids(report.applied) == [1]
}

pub fn Book.expect_held(edit self, lines: [Str], reason: Str) {
  report = @reconcile(lines)
  expect report.records == contacts(lines) and report.merged.is_empty()
  expect report.review.map(item => "{item.fix.id}: {item.reason}") == ["1: {reason}"]
}

pub fn Book.expect_retired(edit self, lines: [Str]) {
  report = @reconcile(lines)
  expect report.records == contacts(lines) and ids(report.retired) == [1]
}

pub fn Book.expect_missing(edit self, lines: [Str]) {
  report = @reconcile(lines)
  expect report.records == contacts(lines) and ids(report.missing) == [1]
}
