// Checks that a fix whose record is found costs no more when many records share some of its values,
// as they do if a source writes "Unknown" for each name that it lacks.

import handfixes { Ledger, Record, Source }

const size = 100_000
const fix_count = 2_000

type Layout = shared_fallback | shared_key | narrow_before_wide

type Job = correct_status | correct_name | suppress | merge

// Every record has an id of its own, and a name that repeats after `period` records.
fn dataset(layout: Layout, period: Int) -> Source {
  records: List<Record> = List.filled_by(size, n => {
    Map.of_pairs([("id", "{n}"), ("name", "Person {n % period}"), ("status", "open")])
  })

  match layout {
    :shared_fallback => Source(records, key: ["id"], fallbacks: [["name"]])
    :shared_key => Source(records, key: ["name"], fallbacks: [["id"]])
    :narrow_before_wide => Source(records, key: ["id"], fallbacks: [["name"], ["name", "status"]])
  }
}

// Writes the fixes, confirms each and runs an import.
fn time_to_fix(source: Source, job: Job) -> Duration {
  start = Clock.monotonic()
  var ledger = Ledger()
  for n in 0..fix_count {
    row = 2 * n + 1
    id = match job {
      :correct_status => ledger.correct(source, row, Map.of_pairs([("status", "closed")]))
      :correct_name => ledger.correct(source, row, Map.of_pairs([("name", "Person 0")]))
      :suppress => ledger.suppress(source, row)
      :merge => ledger.merge(source, row - 1, row, ["name"])
    }

    ledger.confirm(id, source)
  }

  if ledger.reconcile(source).applied.size != fix_count { panic("every fix applies") }
  Clock.monotonic() - start
}

// Adds records beside namesakes that have only a town to tell them apart, and runs an import.
fn time_to_add(has_ids: Bool) -> Duration {
  records: List<Record> = List.filled_by(size, n => {
    id = if has_ids { "{n}" } else { "" }
    Map.of_pairs([("id", id), ("name", "Person {n / 10}"), ("town", "Town {n}")])
  })

  source = Source(records, key: ["id"], fallbacks: [["name"]])
  start = Clock.monotonic()
  var ledger = Ledger()
  for n in 0..100 {
    _ = ledger.add(source, Map.of_pairs([("id", "new{n}"), ("name", "Person {n}")]))
  }

  if ledger.reconcile(source).applied.size != 100 { panic("every addition applies") }
  Clock.monotonic() - start
}

// Visiting all the records that share a value, for each fix, takes about a hundred times as long.
fn keeps_pace(title: Str, apart: Duration, alike: Duration) -> Bool {
  Console.print("{title}: {apart} with different values, and {alike} with shared ones")
  alike <= apart * 10 + 1s
}

fn main() -> u8 {
  for layout in Layout.all {
    different = dataset(layout, size)
    shared = dataset(layout, 2)
    for job in Job.all {
      if not keeps_pace("{layout}, {job}", time_to_fix(different, job), time_to_fix(shared, job)) {
        return 1
      }
    }
  }

  if keeps_pace("blank keys", time_to_add(has_ids: true), time_to_add(has_ids: false)) {
    0
  } else {
    1
  }
}
