// Carries many merges across a large dataset whose keys have all changed, first in pairs and then
// all into one record. To time other sizes, give it the number of records and of merges.

import handfixes { Ledger, Record, Source }

fn dataset(size: Int, id_prefix: Str) -> Source {
  records: List<Record> = List.filled_by(size, n => {
    phone = if n % 2 == 0 { "" } else { "555" }
    Map.of_pairs([("id", "{id_prefix}{n}"), ("email", "{n}@x"), ("phone", phone)])
  })

  Source(records, key: ["id"], fallbacks: [["email"]])
}

fn main() -> u8 {
  var size = 200_000, merge_count = 2_000
  if Env.args() is [records, merges] {
    size = records.to_int() else return 2
    merge_count = merges.to_int() else return 2
  }

  first = dataset(size, "old")
  second = dataset(size, "new")
  for kept_count in [merge_count, 1] {
    start = Clock.monotonic()
    var ledger = Ledger()
    for n in 0..merge_count {
      _ = ledger.merge(first, 2 * (n % kept_count), 2 * n + 1, ["phone"])
    }

    written = Clock.monotonic()

    ledger = Ledger.from_json(ledger.to_json())
    report = ledger.reconcile(second)
    imported = Clock.monotonic()
    Console.print("into {kept_count}: writing {written - start}, importing {imported - written}")

    if report.merged.size != merge_count or report.records.size != size - merge_count { return 1 }
    if report.records[..kept_count].any(record => record["phone"] != "555") { return 1 }
  }

  0
}
