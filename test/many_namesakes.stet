// Checks that additions beside many namesakes don't stall an import.

import handfixes { Identity, Ledger, Record, Source }

const size = 200_000
const limit = 2s

const email_then_name: List<Identity> = [["email"], ["name"]]
const only_name: List<Identity> = [["name"]]

fn contact(n: Int, id: Str, name: Str) -> Record {
  Map.of_pairs([("id", id), ("email", "p{n}@x"), ("name", name), ("phone", "555-{n}")])
}

fn addition(n: Int, name: Str) -> Record { Map.of_pairs([("id", "new{n}"), ("name", name)]) }

// Writes the additions on the first source, and imports the second. Each call has to be quick.
fn is_quick(title: Str, first: Source, additions: [Record], second: Source) -> Bool {
  var ledger = Ledger(), slowest = 0s
  for record in additions {
    began = Clock.monotonic()
    _ = ledger.add(first, record)
    slowest = max(slowest, Clock.monotonic() - began)
  }

  start = Clock.monotonic()
  report = ledger.reconcile(second)
  took = Clock.monotonic() - start
  if report.records != second.records + additions { panic("every addition applies") }
  Console.print("{title}: adding took up to {slowest}, and importing {took}")
  slowest < limit and took < limit
}

fn after_a_dropped_fallback() -> Bool {
  records = List.filled_by(size, n => contact(n, "{n}", "N{n % 1000}"))
  additions = List.filled_by(50, n => addition(n, "N{n}"))
  first = Source(records, ["id"], email_then_name)
  is_quick("a dropped fallback", first, additions, Source(records, ["id"], only_name))
}

fn beside_blank_keys() -> Bool {
  records = List.filled_by(size, n => {
    if n % 10 == 0 { contact(n, "", "Unknown") } else { contact(n, "{n}", "N{n}") }
  })

  source = Source(records, ["id"], only_name)
  is_quick("blank keys", source, [addition(0, "Unknown")], source)
}

fn main() -> u8 {
  results = [after_a_dropped_fallback(), beside_blank_keys()]
  if results.has(false) { 1 } else { 0 }
}
