// The data for the tests of merges and of missed imports.

import handfixes { Ledger, Record, Source }
import ./helpers { ids }

// Reads records such as "2,b@x,555".
pub fn records(lines: [Str]) -> List<Record> {
  lines.map(line => {
    [id, email, phone] = line.split(',').list() else panic("a customer has three fields")
    record: Record = Map.of_pairs([("id", id), ("email", email), ("phone", phone)])
    record
  })
}

pub fn customers(lines: [Str]) -> Source { Source(records(lines), ["id"], [["email"]]) }

pub fn monday() -> Source { customers(["1,a@x,", "2,b@x,555", "3,c@x,777"]) }

// Fix 1 merges Monday's row 1 into row 0.
pub fn with_merge(taken: [Text] = ["phone"]) -> Ledger {
  var ledger = Ledger()
  _ = ledger.merge(monday(), 0, 1, taken, "signed up twice")
  ledger
}

// Imports the records, which have to come out unchanged, with fix 1 held for this reason.
pub fn expect_held(edit ledger: Ledger, lines: [Str], reason: Str) {
  report = ledger.reconcile(customers(lines))
  expect report.records == records(lines) and report.merged.is_empty()
  expect report.review.map(item => "{item.fix.id}: {item.reason}") == ["1: {reason}"]
}

pub fn expect_missing(edit ledger: Ledger, lines: [Str]) {
  report = ledger.reconcile(customers(lines))
  expect report.records == records(lines) and ids(report.missing) == [1]
}

pub fn expect_retired(edit ledger: Ledger, lines: [Str]) {
  report = ledger.reconcile(customers(lines))
  expect report.records == records(lines) and ids(report.retired) == [1]
}
