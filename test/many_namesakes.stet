// Checks that additions beside many namesakes don't stall an import.

import handfixes { Identity, Ledger, Record, Source }
import json

const size = 200_000
const limit = 2s

const email_then_name: List<Identity> = [["email"], ["name"]]
const only_name: List<Identity> = [["name"]]

fn contact(n: Int, id: Str, name: Str) -> Record {
  Map.of_pairs([("id", id), ("email", "p{n}@x"), ("name", name), ("phone", "555-{n}")])
}

fn addition(n: Int, name: Str) -> Record { Map.of_pairs([("id", "new{n}"), ("name", name)]) }

// Writes the additions on the first source, and imports the second. Each call has to be quick.
fn is_quick(title: Str, first: Source, additions: [Record], second: Source) -> Bool {
  var ledger = Ledger(), slowest = 0s
  for record in additions {
    began = Clock.monotonic()
    _ = ledger.add(first, record)
    slowest = max(slowest, Clock.monotonic() - began)
  }

  start = Clock.monotonic()
  report = ledger.reconcile(second)
  took = Clock.monotonic() - start
  if report.records != second.records + additions { panic("every addition applies") }
  Console.print("{title}: adding took up to {slowest}, and importing {took}")
  slowest < limit and took < limit
}

fn after_a_dropped_fallback() -> Bool {
  records = List.filled_by(size, n => contact(n, "{n}", "N{n % 1000}"))
  additions = List.filled_by(50, n => addition(n, "N{n}"))
  first = Source(records, ["id"], email_then_name)
  is_quick("a dropped fallback", first, additions, Source(records, ["id"], only_name))
}

fn beside_blank_keys() -> Bool {
  records = List.filled_by(size, n => {
    if n % 10 == 0 { contact(n, "", "Unknown") } else { contact(n, "{n}", "N{n}") }
  })

  source = Source(records, ["id"], only_name)
  is_quick("blank keys", source, [addition(0, "Unknown")], source)
}

// What tells the namesakes apart.
type Crowd = key_and_email | key | email | phone | nothing

// What has changed since the addition was written.
type Change = nothing | email_dropped | email_widened | key_replaced

fn crowd_of(crowd: Crowd) -> List<Record> {
  List.filled_by(size / 10, n => {
    id = if crowd is :key_and_email | :key { "{n}" } else { "" }
    var record = contact(if crowd == :nothing { 0 } else { n }, id, "Unknown")
    if crowd is :key | :phone { record["email"] = "" }
    record
  })
}

fn source_after(change: Change, records: List<Record>) -> Source {
  match change {
    :nothing => Source(records, ["id"], email_then_name)
    :email_dropped => Source(records, ["id"], only_name)
    :email_widened => Source(records, ["id"], [["email", "name"], ["name"]])
    :key_replaced => Source(records, ["phone"], email_then_name)
  }
}

// Returns a ledger of one addition as an earlier version saved it, with its marks in one list.
fn as_saved_earlier(ledger: Ledger) -> Ledger {
  Ledger.from_json(
    json.encode(ledger)
      .replace(`"lookalikes":[{"marks":[`, `"distinct_from":[`)
      .replace(`]},{"marks":[`, ",")
      .replace(`]}]}],"last_id"`, `]}],"last_id"`)
  )
}

// A search for each namesake, among the records or among the others, takes many times the limit.
fn beside_any_crowd() -> Bool {
  for crowd in Crowd.all {
    records = crowd_of(crowd)
    var written = Ledger()
    _ = written.add(source_after(:nothing, records), addition(0, "Unknown"))
    for (version, saved) in [("this", written), ("an earlier", as_saved_earlier(written))] {
      for change in Change.all {
        source = source_after(change, records)
        var ledger = copy saved
        start = Clock.monotonic()
        if ledger.reconcile(source).applied.size != 1 { panic("the addition applies") }
        took = Clock.monotonic() - start
        Console.print("told apart by {crowd}, from {version} version, after {change}: {took}")
        if took >= limit { return false }
      }
    }
  }

  true
}

fn main() -> u8 {
  if beside_any_crowd() and after_a_dropped_fallback() and beside_blank_keys() { 0 } else { 1 }
}
