// Finds the rival for which a new or confirmed fix has to be refused.

part of conflict

// Returns the oldest fix that this one would conflict with, or whose record it would add again.
pub fn rival_of(fix: Fix, fixes: [Fix], source: Source) -> FixId? {
  claim every other in fixes {
    if result is none and other.id != fix.id and other.judge(source) returns theirs {
      not in_conflict(fix, fix.judge(source), other, theirs)
    }
  }

  verdict = fix.judge(source)
  if verdict is :due_to_add {
    return oldest_other(
      fix.id,
      fixes,
      other => not other.is_retired and add_same_record(fix, other),
    )
  }

  match demands_of(fix, verdict) {
    // These two arms are only for speed. The last would give the same answers.
    [demand] if demand.role is :suppresses => oldest_other(fix.id, fixes, other => {
      other.action is :merge(_) and demand.is_opposed_by(other, source)
    })
    [demand] => oldest_other(fix.id, fixes, other => demand.is_opposed_by(other, source))
    demands => oldest_other(fix.id, fixes, other => {
      demands.any(demand => demand.is_opposed_by(other, source))
    })
  }
}

// A fix that's being confirmed is among the fixes, and isn't its own rival.
fn oldest_other(id: FixId, fixes: [Fix], is_rival: fn(Fix) -> Bool) -> FixId? {
  rival = try fixes.first_where(other => other.id != id and is_rival(other))
  rival.id
}

// Whether both fixes add a record, and either record has the other's best identity.
fn add_same_record(a: Fix, b: Fix) -> Bool {
  :add(ours) = a.action else return false
  :add(theirs) = b.action else return false
  holds(theirs, a.clues[0].values) or holds(ours, b.clues[0].values)
}

// Returns the oldest fix that would keep one of these values from showing in this row.
pub fn rival_for_values(values: Record, row: Size, fixes: [Fix], source: Source) -> FixId? {
  claim every fix in fixes {
    if result is none and sets_otherwise(fix, values) and fix.judge(source) returns verdict {
      not verdict.is_due_on(row)
    }
  }

  claim every fix in fixes {
    if result is none and fix.judge(source) returns verdict {
      not verdict.is_due_on(row) or agrees_with_merge(values, fix)
    }
  }

  demand = Demand { row, role: :corrects, values }
  rival = try fixes.first_where(fix => demand.is_opposed_by(fix, source))
  rival.id
}

// Whether each of these fields that a merge takes has the value that it takes.
pub spec fn agrees_with_merge(values: Record, fix: Fix) -> Bool {
  if fix.action is :merge(duplicate) {
    every field, value in values {
      not duplicate.taken.has(field) or value_of(duplicate.basis, field) == value
    }
  }
}

// Whether the demand conflicts with the other fix, as that's judged in this source.
inline fn Demand.is_opposed_by(self, other: Fix, source: Source) -> Bool {
  claim if other.judge(source) returns verdict { result == @conflicts_with(other, verdict) }

  @could_be_opposed_by(other, source.records[@row]) and @conflicts_with(other, other.judge(source))
}

// The rest of this file is only for speed, and the claim above says that it changes no answer.
// Judging takes longest, so a fix is skipped unless its clues allow a role that's ruled out.

inline fn Demand.could_be_opposed_by(self, other: Fix, record: Record) -> Bool {
  match other.action {
    :correct(_) => @could_rule_out(other, :corrects, other.clues, record)
    :suppress => @could_rule_out(other, :suppresses, other.clues, record)
    :merge(duplicate) => @could_rule_out(other, :keeps, other.clues, record)
      or @could_rule_out(other, :merges_away, duplicate.clues, record)
    :add(_) => false
  }
}

// `clues` are those by which the other fix would come to have the role. The cheapest test is first.
inline fn Demand.could_rule_out(
  self,
  other: Fix,
  role: Role,
  clues: [Clue],
  record: Record,
) -> Bool {
  coexistence(@role, role) is not :allowed
    and clues.any(clue => clue.namesakes == 0 and holds(record, clue.values))
    and @rules_out(other, role)
}
