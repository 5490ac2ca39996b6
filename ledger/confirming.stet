// Bases a fix on a later source, once a reviewer has said that it's still right.

part of ledger

// Says that a fix is still right, and bases it on this source, which should be the one that the
// reviewer saw. `row` picks its record if it matches several or none. To confirm an addition says
// that the source's records which resemble it are different ones. For a merge, `row` picks the kept
// record, and `duplicate_row` the duplicate, whose present values it then takes.
pub fn Ledger.confirm(
  edit self,
  id: FixId,
  source: Source,
  row: Int? = none,
  duplicate_row: Int? = none,
) fails Refusal {
  claim if fails { identical(self, old self) }
  claim @fixes.size == (old @fixes).size
  claim every i, was in old @fixes { was.id == id or identical(@fixes[i], was) }
  claim every fix in @fixes {
    if succeeds and fix.id == id { fix.missed_imports == 0 }
  }

  // The fix says what it did and watches the same fields, but is now due on the reviewer's record.
  claim every i, was in old @fixes {
    if succeeds and was.id == id {
      if was.action is :merge(_) {
        is_merge_renewal(@fixes[i], was, source, row, duplicate_row)
      } else {
        is_renewal(@fixes[i], was, source, row)
      }
    }
  }

  at = @position(id)
  fix = match @fixes[at].action {
    :merge(duplicate) => renewed_merge(@fixes[at], duplicate, source, row, duplicate_row)
    _ if duplicate_row is not none => fail Refusal.not_a_merge
    else => renewed(@fixes[at], source, row)
  }

  if rival_of(fix, @fixes, source) is some(rival) { fail Refusal.conflicts_with(rival) }
  @fixes[at] = Fix { ..fix, missed_imports: 0, last_missed_in: "" }
}

spec fn is_renewal(fix: Fix, was: Fix, source: Source, chosen_row: Int?) -> Bool {
  fix.id == was.id
    and fix.note == was.note
    and identical(fix.action, was.action)
    and (every field: Text { fix.basis.has(field) == was.basis.has(field) })
    and if chosen_row is none and was.action is not :add(_) {
      any row in 0..source.records.size {
        stands_out(was.clues, row, source) and fix.is_written_for(source, row)
      }
    } else {
      fix.is_written_for(source, chosen_row)
    }
}

fn renewed(fix: Fix, source: Source, chosen_row: Int?) -> Fix fails Refusal {
  proved require fix.is_sound() and fix.action is not :merge(_)

  claim if succeeds { result.is_sound() }
  claim if succeeds { is_renewal(result, fix, source, chosen_row) }

  if fix.action is :add(added) {
    if chosen_row is not none { fail Refusal.addition_has_no_row }
    clues = identify_addition(source, added)
    return with_fresh_marks(Fix { ..fix, clues, is_retired: false }, added, source)
  }

  row = chosen_row else matched_row(fix, source)
  record = source.records.get(row) else fail Refusal.no_such_row(row)
  changes = fix.changes()
  if fix.is_made_in(record) { fail Refusal.nothing_to_change }
  clues = clues_to(source, row, changes) else fail Refusal.not_identifiable
  Fix { ..fix, clues, basis: pick(record, fix.basis.keys()), is_retired: false }
}

spec fn is_merge_renewal(
  fix: Fix,
  was: Fix,
  source: Source,
  chosen_kept: Int?,
  chosen_duplicate: Int?,
) -> Bool {
  identical(fix, Fix {
    ..was,
    action: fix.action,
    clues: fix.clues,
    basis: fix.basis,
    is_retired: false,
    missed_imports: fix.missed_imports,
    last_missed_in: fix.last_missed_in,
  })
    and fix.action is :merge(duplicate)
    and was.action is :merge(earlier)
    and duplicate.taken == earlier.taken
    and (every field: Text {
      fix.basis.has(field) == was.basis.has(field)
        and duplicate.basis.has(field) == earlier.basis.has(field)
    })
    and any kept in 0..source.records.size {
      any other in 0..source.records.size {
        is_meant(kept, chosen_kept, was.clues, source)
          and is_meant(other, chosen_duplicate, earlier.clues, source)
          and is_merge_written_for(fix, source, kept, other)
      }
    }
}

// Whether this is the row that the reviewer chose, or else the one that the clues find.
spec fn is_meant(row: Int, chosen: Int?, clues: [Clue], source: Source) -> Bool {
  if chosen is none { stands_out(clues, row, source) } else { chosen == row }
}

fn renewed_merge(
  fix: Fix,
  was: Duplicate,
  source: Source,
  chosen_kept: Int?,
  chosen_duplicate: Int?,
) -> Fix fails Refusal {
  proved require fix.is_sound() and fix.action is :merge(own) and identical(own, was)

  claim if succeeds { result.is_sound() }
  claim if succeeds {
    is_merge_renewal(result, fix, source, chosen_kept, chosen_duplicate)
  }

  kept_row = chosen_kept else matched_row(kept_side(fix), source)
  duplicate_row = chosen_duplicate else matched_row(duplicate_side(was), source)
  (clues, duplicate_clues) = identify_pair(source, kept_row, duplicate_row)
  duplicate = Duplicate {
    ..was,
    clues: duplicate_clues,
    basis: pick(source.records[duplicate_row], was.basis.keys()),
  }

  basis = pick(source.records[kept_row], fix.basis.keys())
  Fix { ..fix, action: :merge(duplicate), clues, basis, is_retired: false }
}

fn matched_row(fix: Fix, source: Source) -> Size fails Refusal {
  :one(row) = fix.locate(source) else fail Refusal.row_needed
  row
}
