// The fixes for one dataset, which outlive each import of it.

import json { Json }
import ./conflict { agrees_with_merge, in_conflict, judge_together, rival_for_values, rival_of }
import ./damage { find_damage }
import ./doubt { is_old }
import ./fix { Action, Fix, FixId }
import ./lookalikes { with_fresh_marks }
import ./merge { Duplicate, is_merge_written_for, stand_in }
import ./record { Record, holds, pick, value_of }
import ./report { Report, report_on }
import ./source { Source }
import ./target { Clue, clues_to, clues_to_absent, stands_out }

// Loading tests these claims, since a saved ledger may have been edited.
pub type Ledger { pub readonly fixes: List<Fix>, last_id: FixId }
  // No two fixes share an id, and a new fix can't get one that's in use.
  claim every at in 1..@fixes.size { @fixes[at - 1].id < @fixes[at].id }
  claim every fix in @fixes { fix.id <= @last_id }
  // No fix can overwrite a value that nobody saw, or take just any record for its own.
  claim every fix in @fixes { fix.is_sound() }

pub Ledger is Json { is_saved = true }

// Why a call was refused. The ledger is then as it was.
pub type Refusal =
  | no_such_row(row: Int)
  | not_identifiable
  | nothing_to_change
  | already_in_source
  | no_such_fix(id: FixId)
  | conflicts_with(id: FixId)
  | row_needed
  | addition_has_no_row
  | out_of_ids
  | same_row
  | not_a_merge

Refusal is Shown {
  fn text(self) -> Text {
    match self {
      :no_such_row(row) => "the source has no row {row}"
      :not_identifiable => "no key or fallback tells this record from the others"
      :nothing_to_change => "the source already has those values"
      :already_in_source => "the source already has that record"
      :no_such_fix(id) => "there is no fix {id}"
      :conflicts_with(id) => "it conflicts with fix {id}, which has to be removed first"
      :row_needed => "the fix doesn't match exactly one record, so say which row it's for"
      :addition_has_no_row => "an added record can't be tied to a source row"
      :out_of_ids => "the ledger's last_id is the largest that there can be"
      :same_row => "a record can't be merged into itself"
      :not_a_merge => "only a merge has a duplicate's row"
    }
  }
}

pub fn Ledger.new() -> Ledger { Ledger { fixes: [], last_id: 0 } }

// Returns the ledger as indented JSON, which suits version control.
pub fn Ledger.to_json(self) -> Text { json.pretty(json.encode(self)) }

// Reads what `to_json` wrote. An unknown field is refused, since the next save would lose it.
// If the ledger breaks a rule, the error names the first fix that does, and the rule.
pub fn Ledger.from_json(text: [u8]) -> Ledger fails json.Error {
  json.decode_strict<Ledger>(text) catch refusal { fail find_damage(text) else refusal }
}

// Whether the ledger has its earlier fixes and one more, which is due on this row, or else adds
// one.
spec fn Ledger.gained(self, earlier: Ledger, id: FixId, source: Source, row: Int?) -> Bool {
  @fixes.last() is some(fix)
    and identical(@fixes, earlier.fixes + [fix])
    and fix.id == id
    and fix.missed_imports == 0
    and fix.is_written_for(source, row)
}

// Stores new values for some fields of a source row. The fix is based on what those fields hold
// now, and on any other fields that `also_based_on` names.
pub fn Ledger.correct(
  edit self,
  source: Source,
  row: Int,
  values: Record,
  note: Str = "",
  also_based_on: [Text] = [],
) -> FixId fails Refusal {
  // Each value that the fix would overwrite is in its basis, just as the source has it.
  claim if succeeds {
    @fixes.last() is some(fix)
      and fix.id == result
      and fix.action is :correct(stored)
      and holds(source.records[row], fix.basis)
      and (every field, _ in stored { fix.basis.has(field) })
      and every field in also_based_on { fix.basis.has(field) }
  }

  // It sets just the values that were asked for, apart from those that the record already has.
  claim if succeeds {
    @fixes.last() is some(fix) and fix.action is :correct(stored) and every field: Text {
      stored.get(field)
        == if values.get(field) == value_of(source.records[row], field) {
          none
        } else {
          values.get(field)
        }
    }
  }

  // No earlier fix that's due on the row overrules any value that was asked for, stored or not.
  claim every other in old @fixes {
    if succeeds and other.action is :correct(theirs) and other.judge(source) returns verdict {
      verdict != :due(row)
        or every field, value in values { not theirs.has(field) or theirs.get(field) == value }
    }
  }

  claim every other in old @fixes {
    if succeeds and other.judge(source) returns verdict {
      if verdict is :due_to_merge(kept, duplicate) and (kept == row or duplicate == row) {
        agrees_with_merge(values, other)
      }
    }
  }

  claim if succeeds { @gained(old self, result, source, row) } else { identical(self, old self) }

  record = source.records.get(row) else fail Refusal.no_such_row(row)

  // A form may send back the whole record, and the fields that it didn't change aren't fixes.
  changes = values.filter((field, value) => value_of(record, field) != value)

  // But one may be an attempt to undo an earlier fix, which would go on applying.
  if changes != values and rival_for_values(values, row, @fixes, source) is some(rival) {
    fail Refusal.conflicts_with(rival)
  }

  if changes.is_empty() { fail Refusal.nothing_to_change }
  clues = clues_to(source, row, changes) else fail Refusal.not_identifiable
  basis = pick(record, changes.keys() + also_based_on)
  prove every field, _ in changes { basis.has(field) }
  prove every clue in clues { is_old(clue.values, basis) == holds(record, clue.values) }
  prove every other in @fixes {
    if changes == values and agrees_with_merge(changes, other) { agrees_with_merge(values, other) }
  }

  @store(new_fix(note, :correct(changes), clues, basis), source)
}

// Leaves a source row out of the corrected data. The fix is based on the fields that `based_on`
// names, or else on every field of the dataset apart from the key.
pub fn Ledger.suppress(
  edit self,
  source: Source,
  row: Int,
  note: Str = "",
  based_on: [Text]? = none,
) -> FixId fails Refusal {
  claim if succeeds {
    @fixes.last() is some(fix)
      and fix.action is :suppress
      and holds(source.records[row], fix.basis)
      and every field: Text {
        fix.basis.has(field)
          == if based_on is some(named) {
            named.has(field)
          } else {
            source.fields.has(field) and not source.key.has(field)
          }
      }
  }

  claim if succeeds { @gained(old self, result, source, row) } else { identical(self, old self) }

  record = source.records.get(row) else fail Refusal.no_such_row(row)
  clues = clues_to(source, row) else fail Refusal.not_identifiable
  all_but_key = source.fields.filter(field => not source.key.has(field))
  @store(new_fix(note, :suppress, clues, pick(record, based_on else all_but_key)), source)
}

// Adds a record that the source lacks. If you don't know what key the source will give it, leave
// the key blank, and it's known by its fallbacks.
pub fn Ledger.add(edit self, source: Source, record: Record, note: Str = "") -> FixId
    fails Refusal {
  claim if succeeds {
    @fixes.last() is some(fix) and fix.action is :add(added) and identical(added, record)
  }

  claim if succeeds { @gained(old self, result, source, none) } else { identical(self, old self) }

  clues = identify_addition(source, record)
  @store(with_fresh_marks(new_fix(note, :add(record), clues, Record()), record, source), source)
}

fn identify_addition(source: Source, record: Record) -> List<Clue> fails Refusal {
  claim if succeeds {
    every other in source.records { not holds(other, record) }
  }

  clues = clues_to_absent(source, record)
  best = clues.first() else fail Refusal.not_identifiable
  if best.namesakes > 0 { fail Refusal.already_in_source }
  prove every other in source.records { not holds(other, best.values) }
  clues
}

// Leaves a duplicate out of the corrected data, and gives the kept record its values for the
// `taken` fields. The fix is based on what both records hold now in those fields, and in any others
// that `also_based_on` names.
pub fn Ledger.merge(
  edit self,
  source: Source,
  kept_row: Int,
  duplicate_row: Int,
  taken: [Text] = [],
  note: Str = "",
  also_based_on: [Text] = [],
) -> FixId fails Refusal {
  claim if fails { identical(self, old self) }
  claim if succeeds {
    @fixes.last() is some(fix)
      and identical(@fixes, old @fixes + [fix])
      and fix.id == result
      and fix.missed_imports == 0
      and is_merge_written_for(fix, source, kept_row, duplicate_row)
  }

  // It takes the fields that were asked for, and watches those and the others in both records.
  claim if succeeds {
    @fixes.last() is some(fix)
      and fix.action is :merge(stored)
      and stored.taken == taken
      and every field: Text {
        fix.basis.has(field) == (taken.has(field) or also_based_on.has(field))
          and stored.basis.has(field) == fix.basis.has(field)
      }
  }

  (clues, duplicate_clues) = identify_pair(source, kept_row, duplicate_row)
  watched = taken + also_based_on
  duplicate = Duplicate {
    taken: copy taken,
    clues: duplicate_clues,
    basis: pick(source.records[duplicate_row], watched),
  }

  @store(new_fix(note, :merge(duplicate), clues, pick(source.records[kept_row], watched)), source)
}

// Returns the clues to a merge's kept record, and those to its duplicate.
fn identify_pair(source: Source, kept_row: Int, duplicate_row: Int) -> (List<Clue>, List<Clue>)
    fails Refusal {
  if kept_row == duplicate_row { fail Refusal.same_row }
  if source.records.get(kept_row) is none { fail Refusal.no_such_row(kept_row) }
  if source.records.get(duplicate_row) is none { fail Refusal.no_such_row(duplicate_row) }
  to_kept = clues_to(source, kept_row) else fail Refusal.not_identifiable
  to_duplicate = clues_to(source, duplicate_row) else fail Refusal.not_identifiable
  (to_kept, to_duplicate)
}

// It gets its id when it's stored.
fn new_fix(note: Str, take action: Action, take clues: List<Clue>, take basis: Record) -> Fix {
  Fix { id: 0, note, action, clues, basis, is_retired: false }
}

fn Ledger.store(edit self, take draft: Fix, source: Source) -> FixId fails Refusal {
  proved require draft.is_sound()

  id = @last_id.checked_add(1) else fail Refusal.out_of_ids
  fix = Fix { ..draft, id }
  if rival_of(fix, @fixes, source) is some(rival) { fail Refusal.conflicts_with(rival) }
  @fixes.push(fix)
  @last_id = id
  id
}

// Says that a fix is still right, and bases it on this source, which should be the one that the
// reviewer saw. `row` picks its record if it matches several or none. To confirm an addition says
// that the source's records which resemble it are different ones. For a merge, `row` picks the kept
// record, and `duplicate_row` the duplicate, whose present values it then takes.
pub fn Ledger.confirm(
  edit self,
  id: FixId,
  source: Source,
  row: Int? = none,
  duplicate_row: Int? = none,
) fails Refusal {
  claim if fails { identical(self, old self) }
  claim @fixes.size == (old @fixes).size
  claim every i, was in old @fixes { was.id == id or identical(@fixes[i], was) }
  claim every fix in @fixes {
    if succeeds and fix.id == id { fix.missed_imports == 0 }
  }

  // The fix says what it did and watches the same fields, but is now due on the reviewer's record.
  claim every i, was in old @fixes {
    if succeeds and was.id == id {
      if was.action is :merge(_) {
        is_merge_renewal(@fixes[i], was, source, row, duplicate_row)
      } else {
        is_renewal(@fixes[i], was, source, row)
      }
    }
  }

  at = @position(id)
  fix = match @fixes[at].action {
    :merge(duplicate) => renewed_merge(@fixes[at], duplicate, source, row, duplicate_row)
    _ if duplicate_row is not none => fail Refusal.not_a_merge
    else => renewed(@fixes[at], source, row)
  }

  if rival_of(fix, @fixes, source) is some(rival) { fail Refusal.conflicts_with(rival) }
  @fixes[at] = Fix { ..fix, missed_imports: 0, last_missed_in: "" }
}

spec fn is_renewal(fix: Fix, was: Fix, source: Source, chosen_row: Int?) -> Bool {
  fix.id == was.id
    and fix.note == was.note
    and identical(fix.action, was.action)
    and (every field: Text { fix.basis.has(field) == was.basis.has(field) })
    and if chosen_row is none and was.action is not :add(_) {
      any row in 0..source.records.size {
        stands_out(was.clues, row, source) and fix.is_written_for(source, row)
      }
    } else {
      fix.is_written_for(source, chosen_row)
    }
}

fn renewed(fix: Fix, source: Source, chosen_row: Int?) -> Fix fails Refusal {
  proved require fix.is_sound() and fix.action is not :merge(_)

  claim if succeeds { result.is_sound() }
  claim if succeeds { is_renewal(result, fix, source, chosen_row) }

  if fix.action is :add(added) {
    if chosen_row is not none { fail Refusal.addition_has_no_row }
    clues = identify_addition(source, added)
    return with_fresh_marks(Fix { ..fix, clues, is_retired: false }, added, source)
  }

  row = chosen_row else matched_row(fix, source)
  record = source.records.get(row) else fail Refusal.no_such_row(row)
  changes = fix.changes()
  if fix.is_made_in(record) { fail Refusal.nothing_to_change }
  clues = clues_to(source, row, changes) else fail Refusal.not_identifiable
  Fix { ..fix, clues, basis: pick(record, fix.basis.keys()), is_retired: false }
}

spec fn is_merge_renewal(
  fix: Fix,
  was: Fix,
  source: Source,
  chosen_kept: Int?,
  chosen_duplicate: Int?,
) -> Bool {
  identical(fix, Fix {
    ..was,
    action: fix.action,
    clues: fix.clues,
    basis: fix.basis,
    is_retired: false,
    missed_imports: fix.missed_imports,
    last_missed_in: fix.last_missed_in,
  })
    and fix.action is :merge(duplicate)
    and was.action is :merge(earlier)
    and duplicate.taken == earlier.taken
    and (every field: Text {
      fix.basis.has(field) == was.basis.has(field)
        and duplicate.basis.has(field) == earlier.basis.has(field)
    })
    and any kept in 0..source.records.size {
      any other in 0..source.records.size {
        is_meant(kept, chosen_kept, was.clues, source)
          and is_meant(other, chosen_duplicate, earlier.clues, source)
          and is_merge_written_for(fix, source, kept, other)
      }
    }
}

// Whether this is the row that the reviewer chose, or else the one that the clues find.
spec fn is_meant(row: Int, chosen: Int?, clues: [Clue], source: Source) -> Bool {
  if chosen is none { stands_out(clues, row, source) } else { chosen == row }
}

fn renewed_merge(
  fix: Fix,
  was: Duplicate,
  source: Source,
  chosen_kept: Int?,
  chosen_duplicate: Int?,
) -> Fix fails Refusal {
  proved require fix.is_sound() and fix.action is :merge(own) and identical(own, was)

  claim if succeeds { result.is_sound() }
  claim if succeeds {
    is_merge_renewal(result, fix, source, chosen_kept, chosen_duplicate)
  }

  kept_row = chosen_kept else matched_row(stand_in(fix.clues, fix.basis), source)
  duplicate_row = chosen_duplicate else matched_row(stand_in(was.clues, was.basis), source)
  (clues, duplicate_clues) = identify_pair(source, kept_row, duplicate_row)
  duplicate = Duplicate {
    ..was,
    clues: duplicate_clues,
    basis: pick(source.records[duplicate_row], was.basis.keys()),
  }

  basis = pick(source.records[kept_row], fix.basis.keys())
  Fix { ..fix, action: :merge(duplicate), clues, basis, is_retired: false }
}

fn matched_row(fix: Fix, source: Source) -> Size fails Refusal {
  :one(row) = fix.locate(source) else fail Refusal.row_needed
  row
}

// Takes a fix out for good, and returns it. Its id is never used again.
pub fn Ledger.remove(edit self, id: FixId) -> Fix fails Refusal {
  claim fails == not (old @fixes).any(fix => fix.id == id)
  claim if fails { identical(self, old self) }
  claim if succeeds {
    result.id == id and any i, was in old @fixes {
      identical(was, result) and identical(@fixes, (old @fixes).without(i))
    }
  }

  at = @position(id)
  @fixes.remove(at)
}

fn Ledger.position(self, id: FixId) -> Size fails Refusal {
  @fixes.find_where(fix => fix.id == id) else fail Refusal.no_such_fix(id)
}

// Lays the fixes over a fresh dataset. A fix that the source has made unnecessary is marked as
// retired, but stays in the ledger, so a report that's lost can be had again.
pub fn Ledger.reconcile(edit self, source: Source) -> Report {
  // No fix is lost or reworded, and each is still based on the values that a person saw.
  claim @fixes.size == (old @fixes).size
  claim every at, fix in @fixes { fix.says_the_same_as((old @fixes)[at]) }

  claim every at, fix in @fixes { identical(fix, (old @fixes)[at].after_import(source)) }
  claim identical(result, report_on(source, @fixes, judge_together(@fixes, source)))

  // The report does as each fix's verdict says, unless it's held for a conflict with another.
  claim every at, fix in @fixes {
    if fix.action is not :suppress and any other_at, other in @fixes {
      other_at != at and in_conflict(fix, fix.judge(source), other, other.judge(source))
    } {
      any item in result.review { identical(item.fix, fix) and item.reason is :conflict(_, _) }
    } else {
      result.bears_out(fix, fix.judge(source))
    }
  }

  // Nobody vanishes. A row is in the data, is suppressed, or went into a row that's in the data.
  claim every row in 0..source.records.size {
    result.origins.has(:source(row))
      or (any fix in @fixes { fix.action is :suppress and fix.judge(source) == :due(row) })
      or any item in result.merged { item.duplicate_row == row }
  }

  claim every item in result.merged { result.origins.has(:source(item.kept_row)) }

  // Both records of an applied merge have the values that a person saw.
  claim every item in result.merged {
    any fix in @fixes {
      fix.id == item.id
        and fix.action is :merge(duplicate)
        and holds(source.records[item.kept_row], fix.basis)
        and holds(source.records[item.duplicate_row], duplicate.basis)
    }
  }

  @fixes = @fixes.map(fix => fix.after_import(source))
  report_on(source, @fixes, judge_together(@fixes, source))
}
