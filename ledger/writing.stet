// The calls that write a new fix.

part of ledger

// Whether the ledger has its earlier fixes and one more, which is due on this row, or else adds
// one.
spec fn Ledger.gained(self, earlier: Ledger, id: FixId, source: Source, row: Int?) -> Bool {
  @fixes.last() is some(fix)
    and identical(@fixes, earlier.fixes + [fix])
    and fix.id == id
    and fix.missed_imports == 0
    and fix.is_written_for(source, row)
}

// Stores new values for some fields of a source row. The fix is based on what those fields hold
// now, and on any other fields that `also_based_on` names.
pub fn Ledger.correct(
  edit self,
  source: Source,
  row: Int,
  values: Record,
  note: Str = "",
  also_based_on: [Text] = [],
) -> FixId fails Refusal {
  // Each value that the fix would overwrite is in its basis, just as the source has it.
  claim if succeeds {
    @fixes.last() is some(fix)
      and fix.id == result
      and fix.action is :correct(stored)
      and holds(source.records[row], fix.basis)
      and (every field, _ in stored { fix.basis.has(field) })
      and every field in also_based_on { fix.basis.has(field) }
  }

  // It sets just the values that were asked for, apart from those that the record already has.
  claim if succeeds {
    @fixes.last() is some(fix) and fix.action is :correct(stored) and every field: Text {
      stored.get(field)
        == if values.get(field) == value_of(source.records[row], field) {
          none
        } else {
          values.get(field)
        }
    }
  }

  // No earlier fix that's due on the row overrules any value that was asked for, stored or not.
  claim every other in old @fixes {
    if succeeds and other.action is :correct(theirs) and other.judge(source) returns verdict {
      verdict != :due(row)
        or every field, value in values { not theirs.has(field) or theirs.get(field) == value }
    }
  }

  claim every other in old @fixes {
    if succeeds and other.judge(source) returns verdict {
      if verdict is :due_to_merge(kept, duplicate) and (kept == row or duplicate == row) {
        agrees_with_merge(values, other)
      }
    }
  }

  claim if succeeds { @gained(old self, result, source, row) } else { identical(self, old self) }

  record = source.records.get(row) else fail Refusal.no_such_row(row)

  // A form may send back the whole record, and the fields that it didn't change aren't fixes.
  changes = values.filter((field, value) => value_of(record, field) != value)

  // But one may be an attempt to undo an earlier fix, which would go on applying.
  if changes != values and rival_for_values(values, row, @fixes, source) is some(rival) {
    fail Refusal.conflicts_with(rival)
  }

  if changes.is_empty() { fail Refusal.nothing_to_change }
  clues = clues_to(source, row, changes) else fail Refusal.not_identifiable
  basis = pick(record, changes.keys() + also_based_on)
  prove every field, _ in changes { basis.has(field) }
  prove every clue in clues { is_old(clue.values, basis) == holds(record, clue.values) }
  prove every other in @fixes {
    if changes == values and agrees_with_merge(changes, other) { agrees_with_merge(values, other) }
  }

  @store(new_fix(note, :correct(changes), clues, basis), source)
}

// Leaves a source row out of the corrected data. The fix is based on the fields that `based_on`
// names, or else on every field of the dataset apart from the key.
pub fn Ledger.suppress(
  edit self,
  source: Source,
  row: Int,
  note: Str = "",
  based_on: [Text]? = none,
) -> FixId fails Refusal {
  claim if succeeds {
    @fixes.last() is some(fix)
      and fix.action is :suppress
      and holds(source.records[row], fix.basis)
      and every field: Text {
        fix.basis.has(field)
          == if based_on is some(named) {
            named.has(field)
          } else {
            source.fields.has(field) and not source.key.has(field)
          }
      }
  }

  claim if succeeds { @gained(old self, result, source, row) } else { identical(self, old self) }

  record = source.records.get(row) else fail Refusal.no_such_row(row)
  clues = clues_to(source, row) else fail Refusal.not_identifiable
  all_but_key = source.fields.filter(field => not source.key.has(field))
  @store(new_fix(note, :suppress, clues, pick(record, based_on else all_but_key)), source)
}

// Adds a record that the source lacks. If you don't know what key the source will give it, leave
// the key blank, and it's known by its fallbacks.
pub fn Ledger.add(edit self, source: Source, record: Record, note: Str = "") -> FixId
    fails Refusal {
  claim if succeeds {
    @fixes.last() is some(fix) and fix.action is :add(added) and identical(added, record)
  }

  claim if succeeds { @gained(old self, result, source, none) } else { identical(self, old self) }

  clues = identify_addition(source, record)
  @store(with_fresh_marks(new_fix(note, :add(record), clues, Record()), record, source), source)
}

fn identify_addition(source: Source, record: Record) -> List<Clue> fails Refusal {
  claim if succeeds {
    every other in source.records { not holds(other, record) }
  }

  clues = clues_to_absent(source, record)
  best = clues.first() else fail Refusal.not_identifiable
  if best.namesakes > 0 { fail Refusal.already_in_source }
  prove every other in source.records { not holds(other, best.values) }
  clues
}

// Leaves a duplicate out of the corrected data, and gives the kept record its values for the
// `taken` fields. The fix is based on what both records hold now in those fields, and in any others
// that `also_based_on` names.
pub fn Ledger.merge(
  edit self,
  source: Source,
  kept_row: Int,
  duplicate_row: Int,
  taken: [Text] = [],
  note: Str = "",
  also_based_on: [Text] = [],
) -> FixId fails Refusal {
  claim if fails { identical(self, old self) }
  claim if succeeds {
    @fixes.last() is some(fix)
      and identical(@fixes, old @fixes + [fix])
      and fix.id == result
      and fix.missed_imports == 0
      and is_merge_written_for(fix, source, kept_row, duplicate_row)
  }

  // It takes the fields that were asked for, and watches those and the others in both records.
  claim if succeeds {
    @fixes.last() is some(fix)
      and fix.action is :merge(stored)
      and stored.taken == taken
      and every field: Text {
        fix.basis.has(field) == (taken.has(field) or also_based_on.has(field))
          and stored.basis.has(field) == fix.basis.has(field)
      }
  }

  (clues, duplicate_clues) = identify_pair(source, kept_row, duplicate_row)
  watched = taken + also_based_on
  duplicate = Duplicate {
    taken: copy taken,
    clues: duplicate_clues,
    basis: pick(source.records[duplicate_row], watched),
  }

  @store(new_fix(note, :merge(duplicate), clues, pick(source.records[kept_row], watched)), source)
}

// Returns the clues to a merge's kept record, and those to its duplicate.
fn identify_pair(source: Source, kept_row: Int, duplicate_row: Int) -> (List<Clue>, List<Clue>)
    fails Refusal {
  if kept_row == duplicate_row { fail Refusal.same_row }
  if source.records.get(kept_row) is none { fail Refusal.no_such_row(kept_row) }
  if source.records.get(duplicate_row) is none { fail Refusal.no_such_row(duplicate_row) }
  to_kept = clues_to(source, kept_row) else fail Refusal.not_identifiable
  to_duplicate = clues_to(source, duplicate_row) else fail Refusal.not_identifiable
  (to_kept, to_duplicate)
}

// It gets its id when it's stored.
fn new_fix(note: Str, take action: Action, take clues: List<Clue>, take basis: Record) -> Fix {
  Fix { id: 0, note, action, clues, basis, is_retired: false }
}

fn Ledger.store(edit self, take draft: Fix, source: Source) -> FixId fails Refusal {
  proved require draft.is_sound()

  id = @last_id.checked_add(1) else fail Refusal.out_of_ids
  fix = Fix { ..draft, id }
  if rival_of(fix, @fixes, source) is some(rival) { fail Refusal.conflicts_with(rival) }
  @fixes.push(fix)
  @last_id = id
  id
}
