// Ties a fix to a source, by giving it clues and a basis from the records that a person saw there.
// Writing a fix and confirming one both do that, and so are refused for the same causes.

import ./doubt { is_old }
import ./fix { Fix }
import ./lookalikes { with_clues_and_marks }
import ./merge { Duplicate, is_merge_written_for }
import ./record { Record, holds, pick }
import ./refusal { Refusal }
import ./source { Source }
import ./target { clues_to, clues_to_absent }

// Ties a correction or a suppression to a row, and bases it on the `watched` fields.
pub fn tie_to_row(fix: Fix, source: Source, row: Int, watched: [Text]) -> Fix fails Refusal {
  proved require fix.action is :correct(_) | :suppress
  proved require every field, _ in fix.changes() { watched.has(field) }

  claim if succeeds {
    identical(result, Fix { ..fix, clues: result.clues, basis: result.basis })
  }

  claim if succeeds {
    every field: Text { result.basis.has(field) == watched.has(field) }
  }

  claim if succeeds {
    result.is_sound() and result.without_history().is_written_for(source, row)
  }

  record = source.records.get(row) else fail Refusal.no_such_row(row)
  if fix.is_made_in(record) { fail Refusal.nothing_to_change }
  clues = clues_to(source, row, fix.changes()) else fail Refusal.not_identifiable
  basis = pick(record, watched)
  prove every field, _ in fix.changes() { basis.has(field) }
  prove every clue in clues { is_old(clue.values, basis) == holds(record, clue.values) }
  Fix { ..fix, clues, basis }
}

// Ties an addition to a source that lacks its record, and marks the namesakes that are there.
pub fn tie_addition(fix: Fix, added: Record, source: Source) -> Fix fails Refusal {
  claim if succeeds {
    every record in source.records { not holds(record, added) }
  }

  clues = clues_to_absent(source, added)
  best = clues.first() else fail Refusal.not_identifiable
  if best.namesakes > 0 { fail Refusal.already_in_source }
  prove every record in source.records { not holds(record, best.values) }
  with_clues_and_marks(fix, added, clues, source)
}

// Ties a merge to two rows, and bases it on the given fields of each.
pub fn tie_merge(
  fix: Fix,
  taken: [Text],
  source: Source,
  kept_row: Int,
  kept_fields: [Text],
  duplicate_row: Int,
  duplicate_fields: [Text],
) -> Fix fails Refusal {
  claim if succeeds {
    is_merge_written_for(result.without_history(), source, kept_row, duplicate_row)
  }

  claim if succeeds {
    result.action is :merge(stored) and every field: Text {
      result.basis.has(field) == kept_fields.has(field)
        and stored.basis.has(field) == duplicate_fields.has(field)
    }
  }

  if kept_row == duplicate_row { fail Refusal.same_row }
  kept = source.records.get(kept_row) else fail Refusal.no_such_row(kept_row)
  other = source.records.get(duplicate_row) else fail Refusal.no_such_row(duplicate_row)
  clues = clues_to(source, kept_row) else fail Refusal.not_identifiable
  duplicate = Duplicate {
    taken: copy taken,
    clues: clues_to(source, duplicate_row) else fail Refusal.not_identifiable,
    basis: pick(other, duplicate_fields),
  }

  Fix { ..fix, action: :merge(duplicate), clues, basis: pick(kept, kept_fields) }
}
