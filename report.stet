// What an import returns: the corrected data, and what became of each fix.

import ./conflict { are_compatible }
import ./fix { Fix, FixId, Verdict }
import ./reason { Reason }
import ./record { Record, overwrite, value_of }
import ./source { Source }

pub data Review { fix: Fix, reason: Reason }

// Where a record of the corrected data came from.
pub type Origin = source(row: Size) | added(id: FixId)

// A merge that applied, and the source rows of its two records.
pub data Merged { id: FixId, duplicate_row: Size, kept_row: Size }

// `origins` has an item for each of `records`, and `merged` has one for each merge in `applied`.
// Every fix is in just one of the other lists. Those and `merged` have the oldest fix first.
pub data Report {
  records: List<Record> = [],
  origins: List<Origin> = [],
  applied: List<Fix> = [],
  review: List<Review> = [],
  retired: List<Fix> = [],
  missing: List<Fix> = [],
  merged: List<Merged> = [],
}

// Whether the fix is in the list that its verdict calls for, and shows in the data if it applies.
internal spec fn Report.bears_out(self, fix: Fix, verdict: Verdict) -> Bool {
  match verdict {
    :due(row) => lists(@applied, fix) and every at, origin in @origins {
      if origin == :source(row) { at < @records.size and shows(@records[at], fix) }
    }
    :due_to_add => lists(@applied, fix)
      and fix.action is :add(added)
      and any at, record in @records {
        @origins.get(at) == :added(fix.id) and identical(record, added)
      }
    :due_to_merge(kept_row, duplicate_row) => lists(@applied, fix)
      and @merged.has(Merged { id: fix.id, duplicate_row, kept_row })
      and @origins.has(:source(kept_row))
      and not @origins.has(:source(duplicate_row))
      and every at, origin in @origins {
        if origin == :source(kept_row) { at < @records.size and shows(@records[at], fix) }
      }
    :held(reason) => any item in @review { identical(item.fix, fix) and item.reason == reason }
    :retired => lists(@retired, fix)
    :missing => lists(@missing, fix)
  }
}

spec fn lists(fixes: [Fix], fix: Fix) -> Bool {
  any listed in fixes { identical(listed, fix) }
}

// Whether the fix is a correction or a merge, and the record has each of its values.
spec fn shows(record: Record, fix: Fix) -> Bool {
  match fix.action {
    :correct(changes) => every field, value in changes { record.get(field) == value }
    :merge(duplicate) => every field in duplicate.taken {
      record.has(field) and value_of(record, field) == value_of(duplicate.basis, field)
    }
    :suppress | :add(_) => false
  }
}

// `verdicts` has one for each fix.
pub fn report_on(source: Source, fixes: [Fix], verdicts: [Verdict]) -> Report {
  spec rows = corrected(source, fixes, verdicts)

  claim result.applied.size + result.review.size + result.retired.size + result.missing.size
    == fixes.size
  claim every fix in result.applied {
    any at, stored in fixes {
      identical(stored, fix) and verdicts[at] is :due(_) | :due_to_add | :due_to_merge(_, _)
    }
  }

  claim every fix in result.missing {
    any at, stored in fixes { identical(stored, fix) and verdicts[at] is :missing }
  }

  claim every item in result.merged {
    any at, fix in fixes {
      fix.id == item.id and verdicts[at] == :due_to_merge(item.kept_row, item.duplicate_row)
    }
  }

  claim every at, fix in fixes {
    if verdicts[at] is :due_to_merge(kept_row, duplicate_row) {
      result.merged.has(Merged { id: fix.id, duplicate_row, kept_row })
    }
  }

  claim result.origins.size == result.records.size
  claim every at, origin in result.origins {
    match origin {
      :source(row) => row < rows.size and identical(rows[row], some(result.records[at]))
      :added(id) => any i, fix in fixes {
        fix.id == id
          and verdicts[i] is :due_to_add
          and fix.action is :add(added)
          and identical(added, result.records[at])
      }
    }
  }

  claim every row, kept in rows { kept is none or result.origins.has(:source(row)) }

  claim every row in 0..source.records.size {
    result.origins.has(:source(row))
      or (any at, fix in fixes { fix.action is :suppress and verdicts[at] == :due(row) })
      or any item in result.merged { item.duplicate_row == row }
  }

  claim if are_compatible(fixes, verdicts) {
    every at, fix in fixes { result.bears_out(fix, verdicts[at]) }
  }

  var report = Report {}
  for row, kept in take corrected(source, fixes, verdicts) {
    record = take kept else continue
    report.records.push(record)
    report.origins.push(:source(row))
  }

  for at, fix in fixes {
    match verdicts[at] {
      :due(_) => report.applied.push(fix)
      :due_to_add => {
        :add(record) = fix.action else panic("only an addition adds")
        report.records.push(record)
        report.origins.push(:added(fix.id))
        report.applied.push(fix)
      }
      :due_to_merge(kept_row, duplicate_row) => {
        report.applied.push(fix)
        report.merged.push(Merged { id: fix.id, duplicate_row, kept_row })
      }
      :held(reason) => report.review.push(Review { fix, reason })
      :retired => report.retired.push(fix)
      :missing => report.missing.push(fix)
    }
  }

  report
}

// Whether one of the first `count` fixes suppresses this row, or merges it into another.
spec fn is_left_out(row: Int, fixes: [Fix], verdicts: [Verdict], count: Int) -> Bool {
  any at in 0..count {
    (verdicts[at] is :due(target) and target == row and fixes[at].action is :suppress)
      or (verdicts[at] is :due_to_merge(_, duplicate) and duplicate == row)
  }
}

// Whether each value is the source's, or comes from one of the first `count` fixes, which corrects
// its row or merges another into it.
spec fn has_only_given_values(
  rows: [Record?],
  source: Source,
  fixes: [Fix],
  verdicts: [Verdict],
  count: Int,
) -> Bool {
  every row, kept in rows {
    every field: Text {
      if kept is some(record) and record.get(field) != source.records[row].get(field) {
        any at in 0..count {
          verdicts[at] is :due(target) | :due_to_merge(target, _)
            and target == row
            and record.has(field)
            and fixes[at].given_value(field) == value_of(record, field)
        }
      }
    }
  }
}

// Whether each of the first `count` fixes that applies shows in its row, unless that's left out.
spec fn show_each(rows: [Record?], fixes: [Fix], verdicts: [Verdict], count: Int) -> Bool {
  every at in 0..count {
    if verdicts[at] is :due(row) | :due_to_merge(row, _)
        and row < rows.size
        and rows[row] is some(record) {
      shows(record, fixes[at])
    }
  }
}

// Returns each source row with its new values, or none where it's suppressed or merged away.
fn corrected(source: Source, fixes: [Fix], verdicts: [Verdict]) -> List<Record?> {
  claim result.size == source.records.size
  claim every row, kept in result {
    (kept is none) == is_left_out(row, fixes, verdicts, fixes.size)
  }

  claim has_only_given_values(result, source, fixes, verdicts, fixes.size)

  // No correction or merge is undone by a later one.
  claim if are_compatible(fixes, verdicts) { show_each(result, fixes, verdicts, fixes.size) }
  claim every at in 0..fixes.size {
    if verdicts[at] is :due_to_merge(kept, duplicate) {
      kept < result.size
        and duplicate < result.size
        and result[duplicate] is none
        and if are_compatible(fixes, verdicts) { result[kept] is not none }
    }
  }

  var rows = source.records.map(record => some(record))
  for at, fix in fixes {
    invariant rows.size == source.records.size and at <= verdicts.size
    invariant every row, kept in rows { (kept is none) == is_left_out(row, fixes, verdicts, at) }
    invariant has_only_given_values(rows, source, fixes, verdicts, at)
    invariant if are_compatible(fixes, verdicts) { show_each(rows, fixes, verdicts, at) }
    invariant every done in 0..at {
      if verdicts[done] is :due_to_merge(kept, duplicate) {
        kept < rows.size and duplicate < rows.size
      }
    }

    if verdicts[at] is :due_to_merge(kept_row, duplicate_row) {
      :merge(duplicate) = fix.action else panic("only a merge merges")
      if edit rows[kept_row] is some(record) { overwrite(edit record, duplicate.taken_values()) }
      rows[duplicate_row] = none
    }

    :due(row) = verdicts[at] else continue
    match fix.action {
      :correct(changes) => if edit rows[row] is some(record) { overwrite(edit record, changes) }
      :suppress => rows[row] = none
      :add(_) | :merge(_) => panic("only a correction or a suppression has one source row")
    }
  }

  rows
}
