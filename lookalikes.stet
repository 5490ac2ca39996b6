// Tells the records that a person saw beside an addition from others, which may be the added one.

import ./record { Record, holds, pick }
import ./source { Source }
import ./target { Clue, matches, matching_rows }

// Whether each record that a clue fits has one of the marks.
pub spec fn accounts_for(marks: [Record], clues: [Clue], source: Source) -> Bool {
  every record in source.records {
    if matches(clues, record) {
      any mark in marks { holds(record, mark) }
    }
  }
}

// Whether each mark is of a record that a clue fits.
pub spec fn are_from(marks: [Record], clues: [Clue], source: Source) -> Bool {
  every mark in marks {
    any record in source.records { matches(clues, record) and holds(record, mark) }
  }
}

// Whether the mark is an identity, or leaves out no field of the dataset or of the added record.
pub spec fn is_full_mark(mark: Record, added: Record, source: Source) -> Bool {
  source.is_identity(mark)
    or ((every field in source.fields { mark.has(field) })
      and every field, _ in added { mark.has(field) })
}

// Returns values by which to know again each record that shares an identity with the added one.
pub fn mark_lookalikes(added: Record, clues: [Clue], source: Source) -> List<Record> {
  claim accounts_for(result, clues, source) and are_from(result, clues, source)
  claim every mark in result { is_full_mark(mark, added, source) }
  claim if every record in source.records { not holds(record, added) } {
    every mark in result { not holds(added, mark) }
  }

  matching_rows(clues, source).flat_map(row => marks_of(source.records[row], added, source))
}

// Returns the identities that are this record's alone, or all of its values if there are none.
fn marks_of(record: Record, added: Record, source: Source) -> List<Record> {
  claim not result.is_empty() and every mark in result { holds(record, mark) }
  claim every mark in result { is_full_mark(mark, added, source) }
  claim holds(record, added) or every mark in result { not holds(added, mark) }

  own = source.identities_of(record)
    .filter(values => source.count_with(values) == 1 and not holds(added, values))
  if own.is_empty() { [pick(record, source.fields + added.keys())] } else { own }
}

// Returns the rows that a clue fits, and that have none of the marks.
pub fn unmarked_rows(marks: [Record], clues: [Clue], source: Source) -> List<Size> {
  claim every row in result { row < source.records.size }
  claim result.is_empty() == accounts_for(marks, clues, source)

  var marked = Set<Size>()
  for at, mark in marks {
    invariant every row, record in source.records {
      marked.has(row) == any done in 0..at { holds(record, marks[done]) }
    }

    marked.extend(source.rows_with(mark))
  }

  matching_rows(clues, source).filter(row => not marked.has(row))
}
