// Carries many fixes across a large dataset whose keys have all changed. To time other sizes, give
// it the number of records and of fixes.

import handfixes { Ledger, Record, Source }

fn dataset(size: Int, id_prefix: Str) -> Source {
  var records = List<Record>()
  for n in 0..size {
    records.push(Map.of_pairs([
      ("id", "{id_prefix}{n}"),
      ("name", "Person {n}"),
      ("town", "Town {n % 100}"),
      ("phone", "555-{n}"),
      ("status", "open"),
    ]))
  }

  Source(records, key: ["id"], fallbacks: [["name", "town"]])
}

fn main() -> u8 {
  var size = 200_000, fix_count = 2_000
  if Env.args() is [records, fixes] {
    size = records.to_int() else return 2
    fix_count = fixes.to_int() else return 2
  }

  start = Clock.monotonic()
  first = dataset(size, "old")
  indexed = Clock.monotonic()

  var ledger = Ledger()
  closed: Record = Map.of_pairs([("status", "closed")])
  for row in 0..fix_count { _ = ledger.correct(first, row, closed) }
  written = Clock.monotonic()

  ledger = Ledger.from_json(ledger.to_json())
  report = ledger.reconcile(dataset(size, "new"))
  Console.print("indexing {indexed - start}, writing fixes {written - indexed}")
  Console.print("the next import {Clock.monotonic() - written}")

  closed_count = report.records.count(record => record["status"] == "closed")
  if report.records.size == size and closed_count == fix_count { 0 } else { 1 }
}
