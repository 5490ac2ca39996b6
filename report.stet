// What an import returns: the corrected data, and what became of each fix.

import ./conflict { are_compatible }
import ./fix { Fix, FixId, Reason, Verdict }
import ./record { Record, overwrite }
import ./source { Source }

pub data Review { fix: Fix, reason: Reason }

// Where a record of the corrected data came from.
pub type Origin = source(row: Size) | added(id: FixId)

// A merge that applied, and the source rows of its two records.
pub data Merged { id: FixId, duplicate_row: Size, kept_row: Size }

// `origins` has an item for each of `records`, and `merged` has one for each merge in `applied`.
// Every fix is in just one of the other lists. Those and `merged` have the oldest fix first.
pub data Report {
  records: List<Record> = [],
  origins: List<Origin> = [],
  applied: List<Fix> = [],
  review: List<Review> = [],
  retired: List<Fix> = [],
  missing: List<Fix> = [],
  merged: List<Merged> = [],
}

// Whether the fix is in the list that its verdict calls for, and shows in the data if it applies.
internal spec fn Report.bears_out(self, fix: Fix, verdict: Verdict) -> Bool {
  match verdict {
    :applies(row) => lists(@applied, fix) and every at, origin in @origins {
      if origin == :source(row) { at < @records.size and shows(@records[at], fix) }
    }
    :adds => lists(@applied, fix) and fix.action is :add(added) and any at, record in @records {
      @origins.get(at) == :added(fix.id) and identical(record, added)
    }
    :merges(_, _) => lists(@applied, fix)
    :held(reason) => any item in @review { identical(item.fix, fix) and item.reason == reason }
    :retired => lists(@retired, fix)
    :missing => lists(@missing, fix)
  }
}

spec fn lists(fixes: [Fix], fix: Fix) -> Bool {
  any listed in fixes { identical(listed, fix) }
}

// Whether the fix is a correction, and the record has each of its values.
spec fn shows(record: Record, fix: Fix) -> Bool {
  fix.action is :correct(changes) and every field, value in changes { record.get(field) == value }
}

// `verdicts` has one for each fix.
pub fn report_on(source: Source, fixes: [Fix], verdicts: [Verdict]) -> Report {
  spec rows = corrected(source, fixes, verdicts)

  claim result.applied.size + result.review.size + result.retired.size + result.missing.size
    == fixes.size
  claim every fix in result.applied {
    any at, stored in fixes {
      identical(stored, fix) and verdicts[at] is :applies(_) | :adds
    }
  }

  claim result.origins.size == result.records.size
  claim every at, origin in result.origins {
    match origin {
      :source(row) => row < rows.size and identical(rows[row], some(result.records[at]))
      :added(id) => any i, fix in fixes {
        fix.id == id
          and verdicts[i] is :adds
          and fix.action is :add(added)
          and identical(added, result.records[at])
      }
    }
  }

  claim every row, kept in rows { kept is none or result.origins.has(:source(row)) }

  claim if are_compatible(fixes, verdicts) {
    every at, fix in fixes { result.bears_out(fix, verdicts[at]) }
  }

  var report = Report {}
  for row, kept in take corrected(source, fixes, verdicts) {
    record = take kept else continue
    report.records.push(record)
    report.origins.push(:source(row))
  }

  for at, fix in fixes {
    match verdicts[at] {
      :applies(_) => report.applied.push(fix)
      :adds => {
        :add(record) = fix.action else panic("only an addition adds")
        report.records.push(record)
        report.origins.push(:added(fix.id))
        report.applied.push(fix)
      }
      :merges(kept_row, duplicate_row) => {
        report.applied.push(fix)
        report.merged.push(Merged { id: fix.id, duplicate_row, kept_row })
      }
      :held(reason) => report.review.push(Review { fix, reason })
      :retired => report.retired.push(fix)
      :missing => report.missing.push(fix)
    }
  }

  report
}

// Returns each source row with its new values, or none where it's suppressed or merged away.
fn corrected(source: Source, fixes: [Fix], verdicts: [Verdict]) -> List<Record?> {
  claim result.size == source.records.size

  // A row is only left out by a suppression that applies to it.
  claim every row, kept in result {
    (kept is none)
      == any at, fix in fixes { verdicts[at] == :applies(row) and fix.action is :suppress }
  }

  // Each value is the source's, or comes from a correction that applies to its row.
  claim every row, kept in result {
    every field: Text {
      if kept is some(record) and record.get(field) != source.records[row].get(field) {
        any at, fix in fixes {
          verdicts[at] == :applies(row)
            and fix.action is :correct(changes)
            and changes.has(field)
            and changes.get(field) == record.get(field)
        }
      }
    }
  }

  // No correction is undone by a later one.
  claim if are_compatible(fixes, verdicts) {
    every at, fix in fixes {
      if verdicts[at] is :applies(row) and row < result.size and result[row] is some(record) {
        shows(record, fix)
      }
    }
  }

  var rows = source.records.map(record => some(record))
  for at, fix in fixes {
    if verdicts[at] is :merges(kept_row, duplicate_row) {
      :merge(duplicate) = fix.action else panic("only a merge merges")
      if edit rows[kept_row] is some(record) { overwrite(edit record, duplicate.taken_values()) }
      rows[duplicate_row] = none
    }

    :applies(row) = verdicts[at] else continue
    match fix.action {
      :correct(changes) => if edit rows[row] is some(record) { overwrite(edit record, changes) }
      :suppress => rows[row] = none
      :add(_) | :merge(_) => panic("only a correction or a suppression has one source row")
    }
  }

  rows
}
