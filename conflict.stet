// Fixes that are each in order, but can't both apply.

import ./fix { Fix, FixId, Verdict }
import ./record { Record, holds, value_of }
import ./source { Source }
import ./target { Clue }

// Whether two corrections or merges give one field different values.
pub spec fn contradicts(a: Fix, b: Fix) -> Bool {
  any field: Text {
    a.given_value(field) is some(ours) and b.given_value(field) is some(theirs) and ours != theirs
  }
}

fn disagree(a: Fix, b: Fix) -> Bool {
  claim result == contradicts(a, b)

  match a.action {
    :correct(ours) => sets_otherwise(b, ours)
    :merge(duplicate) => duplicate.taken.any(field => {
      b.given_value(field) is some(other) and other != value_of(duplicate.basis, field)
    })
    :suppress | :add(_) => false
  }
}

fn sets_otherwise(fix: Fix, values: Record) -> Bool {
  values.any((field, value) => fix.given_value(field) is some(other) and other != value)
}

// Whether the fix leaves out the record that a merge keeps, or merges that one's duplicate too.
fn undermines(fix: Fix, verdict: Verdict, merge: Verdict) -> Bool {
  :merges(kept, duplicate) = merge else return false
  match verdict {
    :applies(row) => fix.action is :suppress and row == kept
    :merges(_, own) => own == kept or own == duplicate
    :adds | :held(_) | :missing | :retired => false
  }
}

// Whether two fixes that are due on one row conflict.
fn clash(a: Fix, ours: Verdict, b: Fix, theirs: Verdict) -> Bool {
  undermines(a, ours, theirs) or undermines(b, theirs, ours) or disagree(a, b)
}

// Judging a fix takes longest, so the clues first rule out those for other records.
fn could_find(clues: [Clue], record: Record) -> Bool {
  clues.any(clue => clue.namesakes == 0 and holds(record, clue.values))
}

fn could_be_due_on(fix: Fix, record: Record) -> Bool {
  could_find(fix.clues, record)
    or (fix.action is :merge(duplicate) and could_find(duplicate.clues, record))
}

fn could_leave_out(fix: Fix, record: Record) -> Bool {
  match fix.action {
    :suppress => could_find(fix.clues, record)
    :merge(duplicate) => could_find(duplicate.clues, record)
    :correct(_) | :add(_) => false
  }
}

// Whether the fix is due on this row, and gives one of these fields another value.
fn overrules(fix: Fix, values: Record, row: Size, source: Source) -> Bool {
  could_be_due_on(fix, source.records[row])
    and sets_otherwise(fix, values)
    and fix.judge(source).is_due_on(row)
}

// Returns a fix that would keep one of these values from showing in this row.
pub fn overruler_of(values: Record, row: Size, fixes: [Fix], source: Source) -> FixId? {
  claim every fix in fixes {
    if result is none and sets_otherwise(fix, values) and fix.judge(source) returns verdict {
      not verdict.is_due_on(row)
    }
  }

  overruler = try fixes.first_where(fix => overrules(fix, values, row, source))
  overruler.id
}

// Whether both fixes add a record, and either record has the other's best identity.
fn add_same_record(a: Fix, b: Fix) -> Bool {
  :add(ours) = a.action else return false
  :add(theirs) = b.action else return false
  holds(theirs, a.clues[0].values) or holds(ours, b.clues[0].values)
}

// Whether there's a verdict for each fix, and no two that apply to one row contradict each other.
pub spec fn are_compatible(fixes: [Fix], verdicts: [Verdict]) -> Bool {
  verdicts.size == fixes.size and every at, fix in fixes {
    every other_at, other in fixes {
      if verdicts[at] is :applies(_) and verdicts[other_at] == verdicts[at] {
        not contradicts(fix, other)
      }
    }
  }
}

// Returns a verdict for each fix. Those that conflict are all held, apart from suppressions. That
// happens when fixes that were written on different data are due together.
pub fn judge_together(fixes: [Fix], source: Source) -> List<Verdict> {
  claim result.size == fixes.size
  claim are_compatible(fixes, result)
  claim every at, fix in fixes {
    identical(result[at], fix.judge(source))
      or (fix.judge(source) is :applies(_) and result[at] is :held(:conflict(_, _)))
  }

  // A fix is held as a conflict exactly when another that's due on the same row contradicts it.
  claim every at, fix in fixes {
    if fix.judge(source) is :applies(row) {
      (result[at] is :held(_)) == any other in fixes {
        other.judge(source) == :applies(row) and contradicts(fix, other)
      }
    }
  }

  alone = fixes.map(fix => fix.judge(source))
  var fixes_by_row = Map<Size, List<Size>>()
  for at, verdict in alone {
    invariant every i in 0..at {
      every row: Size {
        if alone[i].is_due_on(row) { fixes_by_row.get(row) is some(listed) and listed.has(i) }
      }
    }

    invariant every row, listed in fixes_by_row {
      every i in listed { i < at and alone[i].is_due_on(row) }
    }

    if verdict is :applies(row) { fixes_by_row.get_or_insert(row, []).push(at) }
    if verdict is :merges(kept, duplicate) {
      fixes_by_row.get_or_insert(kept, []).push(at)
      fixes_by_row.get_or_insert(duplicate, []).push(at)
    }
  }

  List.filled_by(fixes.size, at => judge_among(at, fixes, alone, fixes_by_row))
}

// Returns the verdict on one fix, given each one's verdict alone and those that are due on each
// row.
fn judge_among(
  at: Size,
  fixes: [Fix],
  alone: [Verdict],
  fixes_by_row: Map<Size, List<Size>>,
) -> Verdict {
  match alone[at] {
    :applies(row) if fixes[at].action is not :suppress => {
      others = clashing_ids(at, fixes_by_row[row], fixes, alone)
      if not others.is_empty() { return :held(:conflict(row, others)) }
    }
    :merges(kept, duplicate) => {
      on_kept = clashing_ids(at, fixes_by_row[kept], fixes, alone)
      on_duplicate = clashing_ids(at, fixes_by_row[duplicate], fixes, alone)
      if not on_kept.is_empty() {
        var others = (on_kept + on_duplicate).sorted()
        others.dedup()
        return :held(:conflict(kept, others))
      }

      if not on_duplicate.is_empty() { return :held(:conflict(duplicate, on_duplicate)) }
    }
    else => {}
  }

  alone[at]
}

// `neighbors` are the positions of the fixes that are due on one of this fix's rows.
fn clashing_ids(at: Size, neighbors: [Size], fixes: [Fix], alone: [Verdict]) -> List<FixId> {
  neighbors
    .filter(other => other != at and clash(fixes[at], alone[at], fixes[other], alone[other]))
    .map(other => fixes[other].id)
}

// Returns another fix that this one would conflict with, or whose record it would add again.
pub fn rival_of(fix: Fix, fixes: [Fix], source: Source) -> FixId? {
  claim every other in fixes {
    if result is none
        and other.id != fix.id
        and contradicts(fix, other)
        and fix.judge(source) is :applies(row) {
      if other.judge(source) returns theirs { theirs != :applies(row) }
    }
  }

  claim every other in fixes {
    if result is none and other.id != fix.id and other.judge(source) returns theirs {
      if theirs is :applies(row) and fix.is_written_for(source, row) { not contradicts(fix, other) }
    }
  }

  verdict = fix.judge(source)
  values = fix.given_values()
  rival = try fixes.first_where(
    other => other.id != fix.id and match verdict {
      :applies(row) if fix.action is :suppress => other.action is :merge(_)
        and could_find(other.clues, source.records[row])
        and undermines(fix, verdict, other.judge(source))
      :applies(row) => overrules(other, values, row, source)
      :merges(kept, duplicate) =>
        overrules(other, values, kept, source) or hinders_merge(other, fix, kept, duplicate, source)
      :adds => not other.is_retired and add_same_record(fix, other)
      :held(_) | :missing | :retired => false
    }
  )

  rival.id
}

// Whether the fix conflicts with a merge of these rows, other than just over the kept one's values.
fn hinders_merge(fix: Fix, merge: Fix, kept: Size, duplicate: Size, source: Source) -> Bool {
  is_near =
    could_leave_out(fix, source.records[kept]) or could_be_due_on(fix, source.records[duplicate])
  if not is_near { return false }

  verdict = fix.judge(source)
  (verdict.is_due_on(kept) or verdict.is_due_on(duplicate))
    and clash(merge, :merges(kept, duplicate), fix, verdict)
}
