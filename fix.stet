// One fix: what it does, how it finds its record, and what it's based on.

part fix/history, fix/judging

import json { Json }
import ./doubt { is_doubtful, is_old, reason_for_doubt }
import ./lookalikes {
  Lookalike, accounts_for, all_lookalikes, is_marked_for, marks_only_others, unknown_rows,
}
import ./merge { Duplicate, judge_merge }
import ./reason { Reason, differences }
import ./record { Record, holds, value_of }
import ./source { Source }
import ./target {
  Clue, Location, can_identify, describes, expects_none, is_anchored, lists_matches, locate,
  matches_several, matching_rows, recognizes, stands_out, with_namesakes,
}

pub type FixId = Int
pub type Count = Int where it >= 0

pub type Action = correct(Record) | suppress | add(Record) | merge(Duplicate)

// `clues` find the fix's record, and `basis` has the source values that prompted the fix. An
// addition has no basis but the absence of its record. Its `lookalikes` are the similar records
// that a person saw.
pub data Fix {
  id: FixId,
  note: Text,
  action: Action,
  clues: List<Clue>,
  basis: Record,
  is_retired: Bool,
  lookalikes: List<Lookalike> = [],
  // An addition that an earlier version wrote has its lookalikes' marks here, until it's confirmed.
  distinct_from: List<Record> = [],
  // How many imports in a row, up to the latest, have reported the fix as missing.
  missed_imports: Count = 0,
  // The fingerprint of the last of those, so that importing its data again isn't counted.
  last_missed_in: Text = "",
}

pub Fix is Json { omits_defaults = true }

// Whether the clues can identify a record, a correction is based on each field that it overwrites,
// and an addition looks out for the record that it adds, and wouldn't take that for another.
// A merge can identify its duplicate too, and is based on each taken field in both records.
pub spec fn Fix.is_sound(self) -> Bool {
  can_identify(@clues) and match @action {
    :correct(changes) => not changes.is_empty() and every field, _ in changes { @basis.has(field) }
    :add(added) =>
      (every clue in @clues { holds(added, clue.values) }) and marks_only_others(self, added)
    :merge(duplicate) => can_identify(duplicate.clues)
      and every field in duplicate.taken { @basis.has(field) and duplicate.basis.has(field) }
    :suppress => true
  }
}

// Returns the values that a correction sets in its record.
internal fn Fix.changes(self) -> Record {
  if @action is :correct(values) { copy values } else { Record() }
}

// Returns the values that a correction sets, or that a merge takes.
internal fn Fix.given_values(self) -> Record {
  claim every field: Text {
    if @given_value(field) is some(value) {
      result.has(field) and value_of(result, field) == value
    } else {
      not result.has(field)
    }
  }

  if @action is :merge(duplicate) { duplicate.taken_values() } else { @changes() }
}

// Returns one of those values, without copying them all.
internal fn Fix.given_value(self, field: Str) -> Str? {
  match @action {
    :correct(changes) => changes.get(field)
    :merge(duplicate) if duplicate.taken.has(field) => value_of(duplicate.basis, field)
    else => none
  }
}

internal fn Fix.identities(self) -> List<Record> { @clues.map(clue => copy clue.values) }

internal fn Fix.locate(self, source: Source) -> Location { locate(@clues, @changes(), source) }

// Whether the source's record says what the fix says.
pub spec fn Fix.is_needless_for(self, record: Record) -> Bool {
  match @action {
    :correct(changes) => every field, value in changes { value_of(record, field) == value }
    :add(added) => every field, value in added {
      value.is_blank() or value_of(record, field) == value
    }
    :suppress | :merge(_) => false
  }
}

// Whether the fix is a correction, and the record already has all of its values.
internal fn Fix.is_made_in(self, record: Record) -> Bool {
  @action is :correct(changes) and holds(record, changes)
}

// Whether the fix fits this source as it does on the day it's written. An addition has no row.
internal spec fn Fix.is_written_for(self, source: Source, row: Int?) -> Bool {
  not @is_retired
    and if row is some(at) {
      @action is :correct(_) | :suppress
        and is_anchored(@clues, @changes(), at, source)
        and describes(@clues, source.records[at], source)
        and holds(source.records[at], @basis)
        and (every clue in @clues {
          is_old(clue.values, @basis) == holds(source.records[at], clue.values)
        })
        and not @is_needless_for(source.records[at])
    } else {
      @action is :add(added)
        and expects_none(@clues, source)
        and describes(@clues, added, source)
        and is_marked_for(self, added, source)
    }
}
