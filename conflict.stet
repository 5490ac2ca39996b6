// Fixes that are each in order, but can't both apply.

import ./fix { Fix, FixId, Verdict }
import ./record { Record, holds, value_of }
import ./source { Source }
import ./target { Clue }

// Whether two corrections or merges give one field different values.
pub spec fn contradicts(a: Fix, b: Fix) -> Bool {
  any field: Text {
    a.given_value(field) is some(ours) and b.given_value(field) is some(theirs) and ours != theirs
  }
}

// Whether the first fix is a due merge, and the other is a due fix that it can't apply beside.
spec fn is_blocked(merge: Fix, ours: Verdict, other: Fix, theirs: Verdict) -> Bool {
  ours is :merges(kept, duplicate) and match theirs {
    :applies(row) if other.action is :suppress => row == kept
    :applies(row) => (row == kept or row == duplicate) and contradicts(merge, other)
    :merges(their_kept, their_duplicate) => their_duplicate == duplicate
      or their_duplicate == kept
      or their_kept == duplicate
      or (their_kept == kept and contradicts(merge, other))
    :adds | :held(_) | :missing | :retired => false
  }
}

// Whether two fixes with these verdicts conflict.
pub spec fn in_conflict(a: Fix, ours: Verdict, b: Fix, theirs: Verdict) -> Bool {
  (ours is :applies(_) and theirs == ours and contradicts(a, b))
    or is_blocked(a, ours, b, theirs)
    or is_blocked(b, theirs, a, ours)
}

// Whether each of these fields that a merge takes has the value that it takes.
pub spec fn agrees_with_merge(values: Record, fix: Fix) -> Bool {
  if fix.action is :merge(duplicate) {
    every field, value in values {
      not duplicate.taken.has(field) or value_of(duplicate.basis, field) == value
    }
  }
}

fn disagree(a: Fix, b: Fix) -> Bool {
  claim result == contradicts(a, b)

  match a.action {
    :correct(ours) => sets_otherwise(b, ours)
    :merge(duplicate) => duplicate.taken.any(field => {
      b.given_value(field) is some(other) and other != value_of(duplicate.basis, field)
    })
    :suppress | :add(_) => false
  }
}

fn sets_otherwise(fix: Fix, values: Record) -> Bool {
  values.any((field, value) => fix.given_value(field) is some(other) and other != value)
}

// Whether the fix leaves out the record that a merge keeps, or merges that one's duplicate too.
fn undermines(fix: Fix, verdict: Verdict, merge: Verdict) -> Bool {
  :merges(kept, duplicate) = merge else return false
  match verdict {
    :applies(row) => fix.action is :suppress and row == kept
    :merges(_, own) => own == kept or own == duplicate
    :adds | :held(_) | :missing | :retired => false
  }
}

// Whether two fixes that are due on one row conflict.
fn clash(a: Fix, ours: Verdict, b: Fix, theirs: Verdict) -> Bool {
  claim every row: Size {
    if ours.is_due_on(row) and theirs.is_due_on(row) { result == in_conflict(a, ours, b, theirs) }
  }

  undermines(a, ours, theirs) or undermines(b, theirs, ours) or disagree(a, b)
}

// Judging a fix takes longest, so the clues first rule out those for other records.
fn could_find(clues: [Clue], record: Record) -> Bool {
  clues.any(clue => clue.namesakes == 0 and holds(record, clue.values))
}

fn could_be_due_on(fix: Fix, record: Record) -> Bool {
  could_find(fix.clues, record)
    or (fix.action is :merge(duplicate) and could_find(duplicate.clues, record))
}

fn could_leave_out(fix: Fix, record: Record) -> Bool {
  match fix.action {
    :suppress => could_find(fix.clues, record)
    :merge(duplicate) => could_find(duplicate.clues, record)
    :correct(_) | :add(_) => false
  }
}

// Whether the fix is due on this row, and gives one of these fields another value.
fn overrules(fix: Fix, values: Record, row: Size, source: Source) -> Bool {
  claim if fix.judge(source) returns verdict {
    result == (verdict.is_due_on(row) and sets_otherwise(fix, values))
  }

  could_be_due_on(fix, source.records[row])
    and sets_otherwise(fix, values)
    and fix.judge(source).is_due_on(row)
}

// Returns a fix that would keep one of these values from showing in this row.
pub fn overruler_of(values: Record, row: Size, fixes: [Fix], source: Source) -> FixId? {
  claim every fix in fixes {
    if result is none and sets_otherwise(fix, values) and fix.judge(source) returns verdict {
      not verdict.is_due_on(row)
    }
  }

  claim every fix in fixes {
    if result is none and fix.judge(source) returns verdict {
      not verdict.is_due_on(row) or agrees_with_merge(values, fix)
    }
  }

  overruler = try fixes.first_where(fix => overrules(fix, values, row, source))
  overruler.id
}

// Whether both fixes add a record, and either record has the other's best identity.
fn add_same_record(a: Fix, b: Fix) -> Bool {
  :add(ours) = a.action else return false
  :add(theirs) = b.action else return false
  holds(theirs, a.clues[0].values) or holds(ours, b.clues[0].values)
}

// Whether there's a verdict for each fix, no merge is of a row into itself, and no two fixes
// conflict.
pub spec fn are_compatible(fixes: [Fix], verdicts: [Verdict]) -> Bool {
  verdicts.size == fixes.size and every at in 0..fixes.size {
    not has_rival(at, fixes, verdicts)
      and if verdicts[at] is :merges(kept, duplicate) { kept != duplicate }
  }
}

spec fn has_rival(at: Int, fixes: [Fix], verdicts: [Verdict]) -> Bool {
  any other_at, other in fixes {
    other_at != at and in_conflict(fixes[at], verdicts[at], other, verdicts[other_at])
  }
}

// Returns a verdict for each fix. Those that conflict are all held, apart from suppressions. That
// happens when fixes that were written on different data are due together.
pub fn judge_together(fixes: [Fix], source: Source) -> List<Verdict> {
  claim result.size == fixes.size
  claim are_compatible(fixes, result)
  claim every at, fix in fixes {
    identical(result[at], fix.judge(source))
      or (fix.judge(source) is :applies(_) | :merges(_, _) and result[at] is :held(:conflict(_, _)))
  }

  // A due fix is held exactly when it conflicts with another, and isn't a suppression.
  claim every at, fix in fixes {
    if fix.judge(source) is :applies(_) | :merges(_, _) {
      (result[at] is :held(_))
        == (fix.action is not :suppress and any other_at, other in fixes {
          other_at != at and in_conflict(fix, fix.judge(source), other, other.judge(source))
        })
    }
  }

  alone = fixes.map(fix => fix.judge(source))
  var fixes_by_row = Map<Size, List<Size>>()
  for at, verdict in alone {
    invariant lists_due_fixes(fixes_by_row, alone, at)

    if verdict is :applies(row) { fixes_by_row.get_or_insert(row, []).push(at) }
    if verdict is :merges(kept, duplicate) {
      fixes_by_row.get_or_insert(kept, []).push(at)
      fixes_by_row.get_or_insert(duplicate, []).push(at)
    }
  }

  List.filled_by(fixes.size, at => judge_among(at, fixes, alone, fixes_by_row))
}

// Whether each row lists just those of the first `count` fixes that are due on it.
spec fn lists_due_fixes(fixes_by_row: Map<Size, List<Size>>, alone: [Verdict], count: Int) -> Bool {
  count <= alone.size
    and (every at in 0..count {
      every row: Size {
        if alone[at].is_due_on(row) { fixes_by_row.get(row) is some(listed) and listed.has(at) }
      }
    })
    and every row, listed in fixes_by_row {
      every at in listed { at < count and alone[at].is_due_on(row) }
    }
}

// Returns the verdict on one fix, given each one's verdict alone and those that are due on each
// row.
fn judge_among(
  at: Size,
  fixes: [Fix],
  alone: [Verdict],
  fixes_by_row: Map<Size, List<Size>>,
) -> Verdict {
  proved require at < fixes.size and alone.size == fixes.size
  proved require lists_due_fixes(fixes_by_row, alone, alone.size)

  claim if fixes[at].action is not :suppress and has_rival(at, fixes, alone) {
    result is :held(:conflict(_, _))
  } else {
    identical(result, alone[at])
  }

  if fixes[at].action is :suppress { return alone[at] }
  match alone[at] {
    :applies(row) => {
      others = clashing_ids(at, fixes_by_row[row], fixes, alone)
      if not others.is_empty() { return :held(:conflict(row, others)) }
    }
    :merges(kept, duplicate) => {
      on_kept = clashing_ids(at, fixes_by_row[kept], fixes, alone)
      on_duplicate = clashing_ids(at, fixes_by_row[duplicate], fixes, alone)
      if not on_kept.is_empty() {
        var others = (on_kept + on_duplicate).sorted()
        others.dedup()
        return :held(:conflict(kept, others))
      }

      if not on_duplicate.is_empty() { return :held(:conflict(duplicate, on_duplicate)) }
    }
    else => {}
  }

  alone[at]
}

// `neighbors` are the positions of the fixes that are due on one of this fix's rows.
fn clashing_ids(at: Size, neighbors: [Size], fixes: [Fix], alone: [Verdict]) -> List<FixId> {
  neighbors
    .filter(other => other != at and clash(fixes[at], alone[at], fixes[other], alone[other]))
    .map(other => fixes[other].id)
}

// Returns another fix that this one would conflict with, or whose record it would add again.
pub fn rival_of(fix: Fix, fixes: [Fix], source: Source) -> FixId? {
  claim every other in fixes {
    if result is none and other.id != fix.id and other.judge(source) returns theirs {
      not in_conflict(fix, fix.judge(source), other, theirs)
    }
  }

  claim every other in fixes {
    if result is none and other.id != fix.id and other.judge(source) returns theirs {
      if theirs is :applies(row) and fix.is_written_for(source, row) { not contradicts(fix, other) }
    }
  }

  claim every other in fixes {
    if result is none and other.id != fix.id and other.judge(source) returns theirs {
      if theirs is :merges(kept, duplicate)
          and fix.action is :correct(changes)
          and (fix.is_written_for(source, kept) or fix.is_written_for(source, duplicate)) {
        agrees_with_merge(changes, other)
      }
    }
  }

  verdict = fix.judge(source)
  values = fix.given_values()
  prove every other in fixes { sets_otherwise(other, values) == contradicts(fix, other) }
  rival = try fixes.first_where(
    other => other.id != fix.id and match verdict {
      :applies(row) if fix.action is :suppress => other.action is :merge(_)
        and could_find(other.clues, source.records[row])
        and undermines(fix, verdict, other.judge(source))
      :applies(row) => overrules(other, values, row, source)
      :merges(kept, duplicate) =>
        overrules(other, values, kept, source) or hinders_merge(other, fix, kept, duplicate, source)
      :adds => not other.is_retired and add_same_record(fix, other)
      :held(_) | :missing | :retired => false
    }
  )

  rival.id
}

// Whether the fix conflicts with a merge of these rows, other than just over the kept one's values.
fn hinders_merge(fix: Fix, merge: Fix, kept: Size, duplicate: Size, source: Source) -> Bool {
  claim if not result and fix.judge(source) returns theirs {
    if in_conflict(merge, :merges(kept, duplicate), fix, theirs) {
      theirs.is_due_on(kept) and contradicts(merge, fix)
    }
  }

  is_near =
    could_leave_out(fix, source.records[kept]) or could_be_due_on(fix, source.records[duplicate])
  if not is_near { return false }

  verdict = fix.judge(source)
  (verdict.is_due_on(kept) or verdict.is_due_on(duplicate))
    and clash(merge, :merges(kept, duplicate), fix, verdict)
}
