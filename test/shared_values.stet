// Checks that a fix costs no more when many records share one of its identities, as they do if a
// source writes "Unknown" for each name that it lacks.

import handfixes { Ledger, Record, Source }

const size = 100_000
const fix_count = 2_000

fn dataset(name_count: Int) -> Source {
  records: List<Record> = List.filled_by(size, n => {
    Map.of_pairs([("id", "{n}"), ("name", "Person {n % name_count}"), ("status", "open")])
  })

  Source(records, key: ["id"], fallbacks: [["name"]])
}

fn time_to_fix(source: Source) -> Duration {
  start = Clock.monotonic()
  var ledger = Ledger()
  for row in 0..fix_count {
    _ = ledger.correct(source, row, Map.of_pairs([("status", "closed")]))
  }

  if ledger.reconcile(source).applied.size != fix_count { panic("every fix applies") }
  Clock.monotonic() - start
}

fn main() -> u8 {
  apart = time_to_fix(dataset(size))
  alike = time_to_fix(dataset(1))
  Console.print("{apart} with different names, and {alike} with one")

  // Visiting the namesakes for each fix takes over a hundred times as long.
  if alike < apart * 10 + 1s { 0 } else { 1 }
}
