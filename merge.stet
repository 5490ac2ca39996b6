// A fix that folds a duplicate into the record to keep, and what becomes of it in a dataset.

import ./doubt { is_doubtful, reason_for_doubt }
import ./fix { Fix, Verdict }
import ./record { Record, holds, pick, value_of }
import ./source { Source }
import ./target { Clue, lists_matches, with_namesakes }

// The record that a merge leaves out, and the fields that are `taken` from it. The fix's own clues
// and basis are those of the record that it keeps.
pub data Duplicate { taken: List<Text>, clues: List<Clue>, basis: Record }

// Returns the values that the kept record gets.
internal fn Duplicate.taken_values(self) -> Record {
  claim every field: Text { result.has(field) == @taken.has(field) }
  claim every field in @taken {
    result.has(field) and value_of(result, field) == value_of(@basis, field)
  }

  pick(@basis, @taken)
}

internal fn Duplicate.after_import(self, source: Source) -> Duplicate {
  Duplicate { ..self, clues: with_namesakes(@clues, Record(), source) }
}

// A merge has a side for each of its two records. That's a suppression of the record, which is
// never applied, but finds and judges the record as the merge does.
pub fn kept_side(fix: Fix) -> Fix { side(fix.clues, fix.basis) }

pub fn duplicate_side(duplicate: Duplicate) -> Fix { side(duplicate.clues, duplicate.basis) }

fn side(clues: [Clue], basis: Record) -> Fix {
  Fix { id: 0, note: "", action: :suppress, clues: copy clues, basis, is_retired: false }
}

// Whether the fix is a merge that fits these rows as it does on the day it's written.
pub spec fn is_merge_written_for(fix: Fix, source: Source, kept: Int, other: Int) -> Bool {
  not fix.is_retired
    and kept != other
    and fix.action is :merge(duplicate)
    and kept_side(fix).is_written_for(source, kept)
    and duplicate_side(duplicate).is_written_for(source, other)
}

pub fn judge_merge(fix: Fix, duplicate: Duplicate, source: Source) -> Verdict {
  claim result is not :due(_) | :due_to_add

  // It's due exactly when a suppression of each record would be, on different rows.
  claim every kept: Size {
    every other: Size {
      (result == :due_to_merge(kept, other))
        == (not fix.is_retired
          and kept != other
          and kept_side(fix).judge_single(source) == :due(kept)
          and duplicate_side(duplicate).judge_single(source) == :due(other))
    }
  }

  claim if result is :due_to_merge(kept, other) {
    holds(source.records[kept], fix.basis) and holds(source.records[other], duplicate.basis)
  }

  // It's held if either of those would be held for several matches.
  claim if not fix.is_retired {
    (result is :held(:several_matches(_)))
      == (kept_side(fix).judge_single(source) is :held(:several_matches(_))
        or duplicate_side(duplicate).judge_single(source) is :held(:several_matches(_)))
  }

  // The reviewer is offered every match for the kept record if that's held, or else the duplicate.
  claim if result is :held(:several_matches(rows)) {
    if kept_side(fix).judge_single(source) is :held(:several_matches(_)) {
      lists_matches(rows, fix.clues, source)
    } else {
      lists_matches(rows, duplicate.clues, source)
    }
  }

  // It retires only if it gave a new value, and the source's kept record has all that it took.
  claim if result is :retired and not fix.is_retired {
    kept_side(fix).locate(source) is :one(kept)
      and (any field in duplicate.taken {
        value_of(fix.basis, field) != value_of(duplicate.basis, field)
      })
      and every field in duplicate.taken {
        value_of(source.records[kept], field) == value_of(duplicate.basis, field)
      }
  }

  for_kept = kept_side(fix)
  for_duplicate = duplicate_side(duplicate)
  if fix.is_retired { return judge_retired_merge(for_kept, for_duplicate, source) }

  on_kept = for_kept.judge_single(source)
  on_duplicate = for_duplicate.judge_single(source)
  if on_kept is :held(:several_matches(_)) { return on_kept }
  if on_duplicate is :held(:several_matches(_)) { return on_duplicate }

  match (row_found(on_kept), row_found(on_duplicate)) {
    (none, none) => :missing
    (none, some(other)) => :held(:kept_record_gone(other))
    (some(kept), some(other)) if kept != other => {
      // Confirming would merge a stranger, so a doubt comes before a change.
      if on_kept is :held(:doubtful_match(_, _)) { return on_kept }
      if on_duplicate is :held(:doubtful_match(_, _)) { return on_duplicate }
      if on_kept is :held(_) { return on_kept }
      if on_duplicate is :held(_) { return on_duplicate }
      :due_to_merge(kept, other)
    }
    (some(kept), _) => {
      // A merge that gave no new value can't tell a source that has merged the two from one that
      // has dropped the duplicate for a night.
      values = duplicate.taken_values()
      prove for_kept.locate(source) == :one(kept)
      if holds(fix.basis, values) { return :missing }
      if not holds(source.records[kept], values) { return :held(:duplicate_gone(kept)) }
      for_kept.retire_unless_doubtful(kept, source)
    }
  }
}

// A merge that has retired goes back to review if its sides find two different rows.
fn judge_retired_merge(for_kept: Fix, for_duplicate: Fix, source: Source) -> Verdict {
  :one(kept) = for_kept.locate(source) else return :retired
  :one(other) = for_duplicate.locate(source) else return :retired
  if kept == other { return :retired }
  if is_doubtful(for_kept, source.records[kept], source) {
    return :held(reason_for_doubt(for_kept, kept, source, lists_basis: true))
  }

  if is_doubtful(for_duplicate, source.records[other], source) {
    return :held(reason_for_doubt(for_duplicate, other, source, lists_basis: true))
  }

  :held(:mistake_returned)
}

// Returns the one row that a side has found, even if that has changed or is in doubt.
fn row_found(verdict: Verdict) -> Size? {
  match verdict {
    :due(row) | :held(:changed(row, _)) | :held(:doubtful_match(row, _)) => row
    else => none
  }
}
