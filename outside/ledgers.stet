// Saves a ledger, and prints what comes of loading it, damaged and whole. test/outside.sh runs this
// in a project of its own, and compares what it prints with ledgers.txt.

import handfixes { Ledger, Record, Source }
import json

fn dataset(rows: [(Str, Str)]) -> Source {
  records: List<Record> = rows.map(((id, name)) => {
    Map.of_pairs([("id", id), ("name", name), ("status", "open")])
  })

  Source(records, key: ["id"], fallbacks: [["name"]])
}

fn print_refusal(saved: Str) {
  _ = Ledger.from_json(saved) catch refusal {
    Console.print("{refusal}")
    return
  }

  Console.print("it loaded")
}

fn main() {
  source = dataset([("1", "Ann"), ("2", "Bo"), ("3", "Cy")])
  var ledger = Ledger()
  for row in 0..3 {
    _ = ledger.correct(source, row, Map.of_pairs([("status", "closed")]))
  }

  saved = ledger.to_json()

  compact = json.encode(ledger)
  bo = `{"name":"Bo"},"namesakes":0}]`
  print_refusal(saved.replace(`"id": 3`, `"id": 2`))
  print_refusal(compact.replace(bo + `,"basis":{"status":"open"}`, bo + `,"basis":{}`))
  print_refusal(saved.replace(`"last_id": 3`, `"last_id": 2`))

  ledger = Ledger.from_json(saved)
  report = ledger.reconcile(dataset([("1", "Zed"), ("8", "Bo")]))
  for record in report.records { Console.print(record.values().join(",")) }
  for item in report.review { Console.print("fix {item.fix.id} is held: {item.reason}") }
  for fix in report.applied { Console.print("fix {fix.id} is applied") }
  for fix in report.retired { Console.print("fix {fix.id} is retired") }
  for fix in report.missing { Console.print("fix {fix.id} is missing") }
}
