// Holds the fixes that conflict in an import.

part of conflict

// Whether there's a verdict for each fix, no merge is of a row into itself, and no two fixes
// conflict.
pub spec fn are_compatible(fixes: [Fix], verdicts: [Verdict]) -> Bool {
  verdicts.size == fixes.size and every at in 0..fixes.size {
    not has_rival(at, fixes, verdicts)
      and if verdicts[at] is :due_to_merge(kept, duplicate) { kept != duplicate }
  }
}

spec fn has_rival(at: Int, fixes: [Fix], verdicts: [Verdict]) -> Bool {
  any other_at, other in fixes {
    other_at != at and in_conflict(fixes[at], verdicts[at], other, verdicts[other_at])
  }
}

// Returns a verdict for each fix. Those that conflict are all held, apart from suppressions. That
// happens when fixes that were written on different data are due together.
pub fn judge_together(fixes: [Fix], source: Source) -> List<Verdict> {
  claim result.size == fixes.size
  claim are_compatible(fixes, result)
  claim every at, fix in fixes {
    identical(result[at], fix.judge(source))
      or (fix.judge(source) is :due(_) | :due_to_merge(_, _)
        and result[at] is :held(:conflict(_, _)))
  }

  // A due fix is held exactly when it conflicts with another, and isn't a suppression.
  claim every at, fix in fixes {
    if fix.judge(source) is :due(_) | :due_to_merge(_, _) {
      (result[at] is :held(_))
        == (fix.action is not :suppress and any other_at, other in fixes {
          other_at != at and in_conflict(fix, fix.judge(source), other, other.judge(source))
        })
    }
  }

  alone = fixes.map(fix => fix.judge(source))

  // This is only for speed. It saves comparing fixes that have no row in common.
  var fixes_by_row = Map<Size, List<Size>>()
  for at, verdict in alone {
    invariant lists_due_fixes(fixes_by_row, alone, at)

    if verdict is :due(row) { fixes_by_row.get_or_insert(row, []).push(at) }
    if verdict is :due_to_merge(kept, duplicate) {
      fixes_by_row.get_or_insert(kept, []).push(at)
      fixes_by_row.get_or_insert(duplicate, []).push(at)
    }
  }

  List.filled_by(fixes.size, at => judge_among(at, fixes, alone, fixes_by_row))
}

// Whether each row lists just those of the first `count` fixes that are due on it.
spec fn lists_due_fixes(fixes_by_row: Map<Size, List<Size>>, alone: [Verdict], count: Int) -> Bool {
  count <= alone.size
    and (every at in 0..count {
      every row: Size {
        if alone[at].is_due_on(row) { fixes_by_row.get(row) is some(listed) and listed.has(at) }
      }
    })
    and every row, listed in fixes_by_row {
      every at in listed { at < count and alone[at].is_due_on(row) }
    }
}

// Returns the verdict on one fix, given each one's verdict alone and those that are due on each
// row.
fn judge_among(
  at: Size,
  fixes: [Fix],
  alone: [Verdict],
  fixes_by_row: Map<Size, List<Size>>,
) -> Verdict {
  proved require at < fixes.size and alone.size == fixes.size
  proved require lists_due_fixes(fixes_by_row, alone, alone.size)

  claim if fixes[at].action is not :suppress and has_rival(at, fixes, alone) {
    result is :held(:conflict(_, _))
  } else {
    identical(result, alone[at])
  }

  if fixes[at].action is :suppress or not shares_a_row(alone[at], fixes_by_row) { return alone[at] }
  demands = demands_of(fixes[at], alone[at])
  var rivals = demands.flat_map(demand => {
    fixes_by_row[demand.row].filter(
      other => other != at and demand.conflicts_with(fixes[other], alone[other])
    )
  })

  // The reason names the first row that any rival is due on, and lists each rival once.
  contested = demands.first_where(demand => rivals.any(other => alone[other].is_due_on(demand.row)))
    else return alone[at]
  if demands.size > 1 {
    rivals.sort()
    rivals.dedup()
  }

  :held(:conflict(contested.row, rivals.map(other => fixes[other].id)))
}

// This is only for speed, as most fixes have their rows to themselves.
fn shares_a_row(verdict: Verdict, fixes_by_row: Map<Size, List<Size>>) -> Bool {
  match verdict {
    :due(row) => fixes_by_row[row].size > 1
    :due_to_merge(kept, duplicate) =>
      fixes_by_row[kept].size > 1 or fixes_by_row[duplicate].size > 1
    :due_to_add | :held(_) | :missing | :retired => false
  }
}
