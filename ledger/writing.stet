// The calls that write a new fix.

part of ledger

// Whether the ledger has its earlier fixes and one more, which is due on this row, or else adds
// one.
spec fn Ledger.gained(self, earlier: Ledger, id: FixId, source: Source, row: Int?) -> Bool {
  @fixes.last() is some(fix)
    and identical(@fixes, earlier.fixes + [fix])
    and fix.id == id
    and fix.missed_imports == 0
    and fix.is_written_for(source, row)
}

// Stores new values for some fields of a source row. The fix is based on what those fields hold
// now, and on any other fields that `also_based_on` names.
pub fn Ledger.correct(
  edit self,
  source: Source,
  row: Int,
  values: Record,
  note: Str = "",
  also_based_on: [Text] = [],
) -> FixId fails Refusal {
  // Each value that the fix would overwrite is in its basis, just as the source has it.
  claim if succeeds {
    @fixes.last() is some(fix)
      and fix.id == result
      and fix.action is :correct(stored)
      and holds(source.records[row], fix.basis)
      and (every field, _ in stored { fix.basis.has(field) })
      and every field in also_based_on { fix.basis.has(field) }
  }

  // It sets just the values that were asked for, apart from those that the record already has.
  claim if succeeds {
    @fixes.last() is some(fix) and fix.action is :correct(stored) and every field: Text {
      stored.get(field)
        == if values.get(field) == value_of(source.records[row], field) {
          none
        } else {
          values.get(field)
        }
    }
  }

  // No earlier fix that's due on the row overrules any value that was asked for, stored or not.
  claim every other in old @fixes {
    if succeeds and other.action is :correct(theirs) and other.judge(source) returns verdict {
      verdict != :due(row)
        or every field, value in values { not theirs.has(field) or theirs.get(field) == value }
    }
  }

  claim every other in old @fixes {
    if succeeds and other.judge(source) returns verdict {
      if verdict is :due_to_merge(kept, duplicate) and (kept == row or duplicate == row) {
        agrees_with_merge(values, other)
      }
    }
  }

  claim if succeeds { @gained(old self, result, source, row) } else { identical(self, old self) }

  record = source.records.get(row) else fail Refusal.no_such_row(row)

  // A form may send back the whole record, and the fields that it didn't change aren't fixes.
  changes = values.filter((field, value) => value_of(record, field) != value)

  // But one may be an attempt to undo an earlier fix, which would go on applying.
  if changes != values and rival_for_values(values, row, @fixes, source) is some(rival) {
    fail Refusal.conflicts_with(rival)
  }

  prove every other in @fixes {
    if changes == values and agrees_with(changes, other) { agrees_with(values, other) }
  }

  watched = changes.keys() + also_based_on
  tied = tie_to_row(draft(:correct(changes), note), source, row, watched)
  prove tied.is_written_for(source, row)
  @store(tied, source)
}

// Leaves a source row out of the corrected data. The fix is based on the fields that `based_on`
// names, or else on every field of the dataset apart from the key.
pub fn Ledger.suppress(
  edit self,
  source: Source,
  row: Int,
  note: Str = "",
  based_on: [Text]? = none,
) -> FixId fails Refusal {
  claim if succeeds {
    @fixes.last() is some(fix)
      and fix.action is :suppress
      and holds(source.records[row], fix.basis)
      and every field: Text {
        fix.basis.has(field)
          == if based_on is some(named) {
            named.has(field)
          } else {
            source.fields.has(field) and not source.key.has(field)
          }
      }
  }

  claim if succeeds { @gained(old self, result, source, row) } else { identical(self, old self) }

  all_but_key = source.fields.filter(field => not source.key.has(field))
  @store(tie_to_row(draft(:suppress, note), source, row, based_on else all_but_key), source)
}

// Adds a record that the source lacks. If you don't know what key the source will give it, leave
// the key blank, and it's known by its fallbacks.
pub fn Ledger.add(edit self, source: Source, record: Record, note: Str = "") -> FixId
    fails Refusal {
  claim if succeeds {
    @fixes.last() is some(fix) and fix.action is :add(added) and identical(added, record)
  }

  claim if succeeds { @gained(old self, result, source, none) } else { identical(self, old self) }

  @store(tie_addition(draft(:add(record), note), record, source), source)
}

// Leaves a duplicate out of the corrected data, and gives the kept record its values for the
// `taken` fields. The fix is based on what both records hold now in those fields, and in any others
// that `also_based_on` names.
pub fn Ledger.merge(
  edit self,
  source: Source,
  kept_row: Int,
  duplicate_row: Int,
  taken: [Text] = [],
  note: Str = "",
  also_based_on: [Text] = [],
) -> FixId fails Refusal {
  claim if fails { identical(self, old self) }
  claim if succeeds {
    @fixes.last() is some(fix)
      and identical(@fixes, old @fixes + [fix])
      and fix.id == result
      and fix.missed_imports == 0
      and is_merge_written_for(fix, source, kept_row, duplicate_row)
  }

  // It takes the fields that were asked for, and watches those and the others in both records.
  claim if succeeds {
    @fixes.last() is some(fix)
      and fix.action is :merge(stored)
      and stored.taken == taken
      and every field: Text {
        fix.basis.has(field) == (taken.has(field) or also_based_on.has(field))
          and stored.basis.has(field) == fix.basis.has(field)
      }
  }

  watched = taken + also_based_on
  fix = draft(:merge(Duplicate { taken: copy taken, clues: [], basis: Record() }), note)
  @store(tie_merge(fix, taken, source, kept_row, watched, duplicate_row, watched), source)
}

// Returns a fix that has yet to be tied to a source and given an id.
fn draft(take action: Action, note: Str) -> Fix {
  Fix { id: 0, note, action, clues: [], basis: Record(), is_retired: false }
}

// Gives the fix an id and keeps it, unless it has a rival.
fn Ledger.store(edit self, take tied: Fix, source: Source) -> FixId fails Refusal {
  proved require tied.is_sound()

  // This puts having no rival in the terms that `correct` promises.
  claim every other in old @fixes {
    every row in 0..source.records.size {
      if succeeds
          and tied.action is :correct(changes)
          and tied.is_written_for(source, row)
          and other.judge(source) returns verdict {
        not verdict.is_due_on(row) or agrees_with(changes, other)
      }
    }
  }

  id = @last_id.checked_add(1) else fail Refusal.out_of_ids
  fix = Fix { ..tied, id }
  if rival_of(fix, @fixes, source) is some(rival) { fail Refusal.conflicts_with(rival) }
  @fixes.push(fix)
  @last_id = id
  id
}

// Whether the fix gives none of these fields another value.
spec fn agrees_with(values: Record, fix: Fix) -> Bool {
  every field, value in values { (fix.given_value(field) else value) == value }
}
