// Fixes that are each in order, but can't both apply.

import ./fix { Fix, FixId, Verdict }
import ./record { Record, holds }
import ./source { Source }

// Whether two corrections give one field different values.
pub spec fn contradicts(a: Fix, b: Fix) -> Bool {
  a.action is :correct(ours)
    and b.action is :correct(theirs)
    and any field, value in ours { theirs.has(field) and theirs.get(field) != value }
}

fn disagree(a: Fix, b: Fix) -> Bool {
  claim result == contradicts(a, b)

  :correct(ours) = a.action else return false
  sets_otherwise(b, ours)
}

fn sets_otherwise(fix: Fix, values: Record) -> Bool {
  :correct(changes) = fix.action else return false
  values.any((field, value) => changes.get(field) is some(other) and other != value)
}

// Whether the fix is due on this row, and gives one of these fields another value.
fn overrules(fix: Fix, values: Record, row: Size, source: Source) -> Bool {
  // Judging a fix takes longest, so the clues first rule out those for other records.
  fix.clues.any(clue => holds(source.records[row], clue.values))
    and sets_otherwise(fix, values)
    and fix.judge(source) == :applies(row)
}

// Returns a fix that would keep one of these values from showing in this row.
pub fn overruler_of(values: Record, row: Size, fixes: [Fix], source: Source) -> FixId? {
  claim every fix in fixes {
    if result is none and sets_otherwise(fix, values) and fix.judge(source) returns verdict {
      verdict != :applies(row)
    }
  }

  overruler = try fixes.first_where(fix => overrules(fix, values, row, source))
  overruler.id
}

// Whether both fixes add a record, and either record has the other's best identity.
fn add_same_record(a: Fix, b: Fix) -> Bool {
  :add(ours) = a.action else return false
  :add(theirs) = b.action else return false
  holds(theirs, a.clues[0].values) or holds(ours, b.clues[0].values)
}

// Whether there's a verdict for each fix, and no two that apply to one row contradict each other.
pub spec fn are_compatible(fixes: [Fix], verdicts: [Verdict]) -> Bool {
  verdicts.size == fixes.size and every at, fix in fixes {
    every other_at, other in fixes {
      if verdicts[at] is :applies(_) and verdicts[other_at] == verdicts[at] {
        not contradicts(fix, other)
      }
    }
  }
}

// Returns a verdict for each fix. Corrections that disagree about a record are all held, which
// happens when the source merges records that were corrected apart.
pub fn judge_together(fixes: [Fix], source: Source) -> List<Verdict> {
  claim result.size == fixes.size
  claim are_compatible(fixes, result)
  claim every at, fix in fixes {
    identical(result[at], fix.judge(source))
      or (fix.judge(source) is :applies(_) and result[at] is :held(:conflict(_, _)))
  }

  // A fix is held as a conflict exactly when another that's due on the same row contradicts it.
  claim every at, fix in fixes {
    if fix.judge(source) is :applies(row) {
      (result[at] is :held(_)) == any other in fixes {
        other.judge(source) == :applies(row) and contradicts(fix, other)
      }
    }
  }

  alone = fixes.map(fix => fix.judge(source))
  var fixes_by_row = Map<Size, List<Size>>()
  for at, verdict in alone {
    invariant every i in 0..at {
      if alone[i] is :applies(row) { fixes_by_row.get(row) is some(listed) and listed.has(i) }
    }

    invariant every row, listed in fixes_by_row {
      every i in listed { i < at and alone[i] == :applies(row) }
    }

    if verdict is :applies(row) { fixes_by_row.get_or_insert(row, []).push(at) }
  }

  List.filled_by(fixes.size, at => {
    :applies(row) = alone[at] else return alone[at]
    others = fixes_by_row[row].filter(other => disagree(fixes[at], fixes[other]))
    if others.is_empty() { return :applies(row) }
    :held(:conflict(row, others.map(other => fixes[other].id)))
  })
}

// Returns another fix that this one would contradict, or whose record it would add a second time.
pub fn rival_of(fix: Fix, fixes: [Fix], source: Source) -> FixId? {
  claim every other in fixes {
    if result is none
        and other.id != fix.id
        and contradicts(fix, other)
        and fix.judge(source) is :applies(row) {
      if other.judge(source) returns theirs { theirs != :applies(row) }
    }
  }

  claim every other in fixes {
    if result is none and other.id != fix.id and other.judge(source) returns theirs {
      if theirs is :applies(row) and fix.is_written_for(source, row) { not contradicts(fix, other) }
    }
  }

  verdict = fix.judge(source)
  rival = try fixes.first_where(
    other => other.id != fix.id and match verdict {
      :applies(row) => fix.action is :correct(changes) and overrules(other, changes, row, source)
      :adds => not other.is_retired and add_same_record(fix, other)
      :merges(_, _) | :held(_) | :missing | :retired => false
    }
  )

  rival.id
}
