// The rule for fixes that are each due, but can't both apply. Each is then the other's rival.
//
// `in_conflict` states it for the claims, and `Demand.conflicts_with` is its one form in code. An
// import calls that to hold such fixes, and the ledger calls it to refuse a new or confirmed one.

part conflict/holding, conflict/refusing

import ./fix { Fix, FixId, Verdict }
import ./record { Record, holds, value_of }
import ./source { Source }
import ./target { Clue }

// Whether two corrections or merges give one field different values.
pub spec fn disagree(a: Fix, b: Fix) -> Bool {
  any field: Text {
    a.given_value(field) is some(ours) and b.given_value(field) is some(theirs) and ours != theirs
  }
}

// Whether the first fix is a due merge, and the other is a due fix that it can't apply beside.
spec fn is_blocked(merge: Fix, ours: Verdict, other: Fix, theirs: Verdict) -> Bool {
  ours is :due_to_merge(kept, duplicate) and match theirs {
    :due(row) if other.action is :suppress => row == kept
    :due(row) => (row == kept or row == duplicate) and disagree(merge, other)
    :due_to_merge(their_kept, their_duplicate) => their_duplicate == duplicate
      or their_duplicate == kept
      or their_kept == duplicate
      or (their_kept == kept and disagree(merge, other))
    :due_to_add | :held(_) | :missing | :retired => false
  }
}

// Whether two fixes with these verdicts conflict.
pub spec fn in_conflict(a: Fix, ours: Verdict, b: Fix, theirs: Verdict) -> Bool {
  (ours is :due(_) and theirs == ours and disagree(a, b))
    or is_blocked(a, ours, b, theirs)
    or is_blocked(b, theirs, a, ours)
}

// What a due fix does to one row. A merge keeps one of its rows, and merges the other away.
type Role = corrects | suppresses | keeps | merges_away

type Coexistence = allowed | forbidden | if_values_agree

// Whether two fixes with these roles on one row can both apply.
table coexistence(ours: Role, theirs: Role) -> Coexistence {
  :keeps       | :suppresses or :merges_away => :forbidden
  :suppresses  | :keeps                      => :forbidden
  :merges_away | :keeps or :merges_away      => :forbidden
  :suppresses  | _                           => :allowed
  _            | :suppresses                 => :allowed
  _            | _                           => :if_values_agree
}

// A due fix's role on one row, and the values that it sets or takes.
type Demand { row: Size, role: Role, values: Record }

// Returns a demand for each row that the fix is due on. A merge's kept row comes first.
fn demands_of(fix: Fix, verdict: Verdict) -> List<Demand> {
  claim every other: Fix {
    every theirs: Verdict {
      in_conflict(fix, verdict, other, theirs)
        == any demand in result { demand.conflicts_with(other, theirs) }
    }
  }

  match verdict {
    :due(row) => [Demand { row, role: single_role(fix), values: fix.given_values() }]
    :due_to_merge(kept, duplicate) => [
      Demand { row: kept, role: :keeps, values: fix.given_values() },
      Demand { row: duplicate, role: :merges_away, values: fix.given_values() },
    ]
    :due_to_add | :held(_) | :missing | :retired => []
  }
}

// Returns the role of a fix that's due on a single row.
fn single_role(fix: Fix) -> Role {
  if fix.action is :suppress { :suppresses } else { :corrects }
}

// Whether a fix with this verdict is due on the demand's row, in a way that the demand rules out.
fn Demand.conflicts_with(self, other: Fix, verdict: Verdict) -> Bool {
  match verdict {
    :due(row) => row == @row and @rules_out(other, single_role(other))
    :due_to_merge(kept, duplicate) => (kept == @row and @rules_out(other, :keeps))
      or (duplicate == @row and @rules_out(other, :merges_away))
    :due_to_add | :held(_) | :missing | :retired => false
  }
}

// Whether the other fix can't have this role on the demand's row.
inline fn Demand.rules_out(self, other: Fix, role: Role) -> Bool {
  match coexistence(@role, role) {
    :allowed => false
    :forbidden => true
    :if_values_agree => sets_otherwise(other, @values)
  }
}

// Whether the fix gives one of these fields another value.
fn sets_otherwise(fix: Fix, values: Record) -> Bool {
  values.any((field, value) => fix.given_value(field) is some(other) and other != value)
}
