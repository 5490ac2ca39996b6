// Ties a fix to a source, by giving it clues and a basis from the records that a person saw there.
// Writing a fix and confirming one both do that, and so are refused for the same causes.

import ./fix { Fix }
import ./lookalikes { with_clues_and_marks }
import ./merge { Duplicate }
import ./record { Record, holds, pick }
import ./refusal { Refusal }
import ./source { Source }
import ./target { clues_to, clues_to_absent }

// Ties a correction or a suppression to a row, and bases it on the `watched` fields.
pub fn tie_to_row(fix: Fix, source: Source, row: Int, watched: [Text]) -> Fix fails Refusal {
  record = source.records.get(row) else fail Refusal.no_such_row(row)
  if fix.is_made_in(record) { fail Refusal.nothing_to_change }
  clues = clues_to(source, row, fix.changes()) else fail Refusal.not_identifiable
  Fix { ..fix, clues, basis: pick(record, watched) }
}

// Ties an addition to a source that lacks its record, and marks the namesakes that are there.
pub fn tie_addition(fix: Fix, added: Record, source: Source) -> Fix fails Refusal {
  claim if succeeds {
    every record in source.records { not holds(record, added) }
  }

  clues = clues_to_absent(source, added)
  best = clues.first() else fail Refusal.not_identifiable
  if best.namesakes > 0 { fail Refusal.already_in_source }
  prove every record in source.records { not holds(record, best.values) }
  with_clues_and_marks(fix, added, clues, source)
}

// Ties a merge to two rows, and bases it on the given fields of each.
pub fn tie_merge(
  fix: Fix,
  taken: [Text],
  source: Source,
  kept_row: Int,
  kept_fields: [Text],
  duplicate_row: Int,
  duplicate_fields: [Text],
) -> Fix fails Refusal {
  if kept_row == duplicate_row { fail Refusal.same_row }
  kept = source.records.get(kept_row) else fail Refusal.no_such_row(kept_row)
  other = source.records.get(duplicate_row) else fail Refusal.no_such_row(duplicate_row)
  clues = clues_to(source, kept_row) else fail Refusal.not_identifiable
  duplicate = Duplicate {
    taken: copy taken,
    clues: clues_to(source, duplicate_row) else fail Refusal.not_identifiable,
    basis: pick(other, duplicate_fields),
  }

  Fix { ..fix, action: :merge(duplicate), clues, basis: pick(kept, kept_fields) }
}
