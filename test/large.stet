// Carries many fixes across a large dataset whose keys have all changed, and then through imports
// that miss them all. To time other sizes, give it the number of records and of fixes.

import handfixes { Ledger, Record, Source }

fn dataset(size: Int, id_prefix: Str, start: Int = 0) -> Source {
  var records = List<Record>()
  for n in start..start + size {
    records.push(Map.of_pairs([
      ("id", "{id_prefix}{n}"),
      ("name", "Person {n}"),
      ("town", "Town {n % 100}"),
      ("phone", "555-{n}"),
      ("status", "open"),
    ]))
  }

  Source(records, key: ["id"], fallbacks: [["name", "town"]])
}

fn main() -> u8 {
  var size = 200_000, fix_count = 2_000
  if Env.args() is [records, fixes] {
    size = records.to_int() else return 2
    fix_count = fixes.to_int() else return 2
  }

  start = Clock.monotonic()
  first = dataset(size, "old")
  indexed = Clock.monotonic()

  var ledger = Ledger()
  closed: Record = Map.of_pairs([("status", "closed")])
  for row in 0..fix_count { _ = ledger.correct(first, row, closed) }
  written = Clock.monotonic()

  ledger = Ledger.from_json(ledger.to_json())
  report = ledger.reconcile(dataset(size, "new"))
  Console.print("indexing {indexed - start}, writing fixes {written - indexed}")
  Console.print("the next import {Clock.monotonic() - written}")

  closed_count = report.records.count(record => record["status"] == "closed")
  if report.records.size != size or closed_count != fix_count { return 1 }

  // The second of these repeats the first, so it isn't counted.
  for (id_prefix, count) in [("new", 1), ("new", 1), ("newer", 2)] {
    began = Clock.monotonic()
    ledger = Ledger.from_json(ledger.to_json())
    missing = ledger.reconcile(dataset(size, id_prefix, start: fix_count)).missing
    Console.print("an import that misses them {Clock.monotonic() - began}")
    if missing.count(fix => fix.missed_imports == count) != fix_count { return 1 }
  }

  0
}
