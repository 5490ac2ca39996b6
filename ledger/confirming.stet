// Bases a fix on a later source, once a reviewer has said that it's still right.

part of ledger

// Says that a fix is still right, and bases it on this source, which should be the one that the
// reviewer saw. `row` picks its record if it matches several or none. To confirm an addition says
// that the source's records which resemble it are different ones. For a merge, `row` picks the kept
// record, and `duplicate_row` the duplicate, whose present values it then takes.
pub fn Ledger.confirm(
  edit self,
  id: FixId,
  source: Source,
  row: Int? = none,
  duplicate_row: Int? = none,
) fails Refusal {
  claim if fails { identical(self, old self) }
  claim @fixes.size == (old @fixes).size
  claim every i, was in old @fixes { was.id == id or identical(@fixes[i], was) }
  claim every fix in @fixes {
    if succeeds and fix.id == id { fix.missed_imports == 0 }
  }

  // The fix says what it did and watches the same fields, but is now due on the reviewer's record.
  claim every i, was in old @fixes {
    if succeeds and was.id == id {
      if was.action is :merge(_) {
        is_merge_renewal(@fixes[i], was, source, row, duplicate_row)
      } else {
        is_renewal(@fixes[i], was, source, row)
      }
    }
  }

  at = @position(id)
  fix = renewed(@fixes[at], source, row, duplicate_row)
  if rival_of(fix, @fixes, source) is some(rival) { fail Refusal.conflicts_with(rival) }
  @fixes[at] = fix
}

// Ties the fix to the rows that the reviewer chose, or else to those that it finds. It goes on
// watching the same fields, and starts afresh in every other way.
fn renewed(fix: Fix, source: Source, chosen_row: Int?, chosen_duplicate: Int?) -> Fix
    fails Refusal {
  proved require fix.is_sound()

  claim if succeeds { result.is_sound() }
  claim if succeeds {
    if fix.action is :merge(_) {
      is_merge_renewal(result, fix, source, chosen_row, chosen_duplicate)
    } else {
      is_renewal(result, fix, source, chosen_row)
    }
  }

  tied = match fix.action {
    :merge(duplicate) => tie_merge(
      fix,
      duplicate.taken,
      source,
      kept_row: chosen_row else matched_row(kept_side(fix), source),
      kept_fields: fix.basis.keys(),
      duplicate_row: chosen_duplicate else matched_row(duplicate_side(duplicate), source),
      duplicate_fields: duplicate.basis.keys(),
    )
    _ if chosen_duplicate is not none => fail Refusal.not_a_merge
    :add(_) if chosen_row is not none => fail Refusal.addition_has_no_row
    :add(added) => tie_addition(fix, added, source)
    :correct(_) | :suppress =>
      tie_to_row(fix, source, chosen_row else matched_row(fix, source), fix.basis.keys())
  }

  tied.without_history()
}

fn matched_row(fix: Fix, source: Source) -> Size fails Refusal {
  :one(row) = fix.locate(source) else fail Refusal.row_needed
  row
}

// Whether the fix says what it did and watches the same fields, and is written for this source.
spec fn is_renewal(fix: Fix, was: Fix, source: Source, chosen_row: Int?) -> Bool {
  fix.id == was.id
    and fix.note == was.note
    and identical(fix.action, was.action)
    and (every field: Text { fix.basis.has(field) == was.basis.has(field) })
    and if chosen_row is none and was.action is not :add(_) {
      any row in 0..source.records.size {
        stands_out(was.clues, row, source) and fix.is_written_for(source, row)
      }
    } else {
      fix.is_written_for(source, chosen_row)
    }
}

// The same, for a merge.
spec fn is_merge_renewal(
  fix: Fix,
  was: Fix,
  source: Source,
  chosen_kept: Int?,
  chosen_duplicate: Int?,
) -> Bool {
  identical(fix, Fix {
    ..was,
    action: fix.action,
    clues: fix.clues,
    basis: fix.basis,
    is_retired: false,
    missed_imports: fix.missed_imports,
    last_missed_in: fix.last_missed_in,
  })
    and fix.action is :merge(duplicate)
    and was.action is :merge(earlier)
    and duplicate.taken == earlier.taken
    and (every field: Text {
      fix.basis.has(field) == was.basis.has(field)
        and duplicate.basis.has(field) == earlier.basis.has(field)
    })
    and any kept in 0..source.records.size {
      any other in 0..source.records.size {
        is_meant(kept, chosen_kept, was.clues, source)
          and is_meant(other, chosen_duplicate, earlier.clues, source)
          and is_merge_written_for(fix, source, kept, other)
      }
    }
}

// Whether this is the row that the reviewer chose, or else the one that the clues find.
spec fn is_meant(row: Int, chosen: Int?, clues: [Clue], source: Source) -> Bool {
  if chosen is none { stands_out(clues, row, source) } else { chosen == row }
}
