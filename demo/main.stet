// A directory of libraries is imported from CSV each night, and an editor's fixes ride on top.

import csv
import handfixes { Ledger, Record, Report, Source }

const monday = """
  id,name,town,phone
  1,Central Library,Bath,555-0100
  2,Mill Road Libary,Ely,555-0101
  3,TEST ENTRY,Ely,555-0000
  4,Harbour Library,Hull,555-0199
  """

// Central has a new id, Mill Road's typo is mended, and Harbour has another phone number.
const tuesday = """
  id,name,town,phone
  9,Central Library,Bath,555-0100
  2,Mill Road Library,Ely,555-0101
  4,Harbour Library,Hull,555-0177
  """

fn read_source(text: Str) -> Source {
  var reader = csv.named_reader(text, ','), records = List<Record>()
  while reader.next() {
    var record = Record()
    for at, name in reader.names { record[name] = reader.row[at] }
    records.push(record)
  }

  Source(records, key: ["id"], fallbacks: [["name", "town"]])
}

fn write_fixes(edit ledger: Ledger, source: Source) {
  _ = ledger.correct(source, 0, Map.of_pairs([("phone", "555-0142")]), "Central's new number")
  _ = ledger.correct(source, 1, Map.of_pairs([("name", "Mill Road Library")]), "Mill Road's typo")
  _ = ledger.suppress(source, 2, "The test entry")
  _ = ledger.correct(source, 3, Map.of_pairs([("phone", "555-0188")]), "Harbour's front desk")
  van: Record = Map.of_pairs([("name", "Book Van"), ("town", "Ely"), ("phone", "555-0123")])
  _ = ledger.add(source, van, "The unlisted van")
}

fn print_report(title: Str, report: Report) {
  Console.print(title)
  for record in report.records { Console.print("  {record.values().join(" | ")}") }
  for item in report.review { Console.print("  Review: {item.fix.note}, as {item.reason}") }
  for fix in report.retired { Console.print("  Retired: {fix.note}") }
  for fix in report.missing {
    Console.print("  Kept, though its record is missing: {fix.note}")
  }
}

fn main() {
  var ledger = Ledger()
  first = read_source(monday)
  write_fixes(edit ledger, first)
  print_report("Monday", ledger.reconcile(first))

  // A real program would keep this in a file or a database overnight.
  saved = ledger.to_json()

  ledger = Ledger.from_json(saved)
  second = read_source(tuesday)
  report = ledger.reconcile(second)
  print_report("Tuesday", report)

  // The editor rings Harbour, and finds that the fix is still right.
  ledger.confirm(report.review[0].fix.id, second)
  for fix in report.retired { _ = ledger.remove(fix.id) }
  print_report("Tuesday, after review", ledger.reconcile(second))
}
