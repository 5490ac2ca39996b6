// Finds a fix's record again in a later dataset.

import ./record { Record, holds, holds_apart_from, is_filled_in, overwrite }
import ./source { Source }

// A record's values for its key or for one fallback. `namesakes` counts the other records that are
// known to have them too, so that one of those isn't taken for the record once that's gone.
pub data Clue { values: Record, namesakes: Size }

pub type Location = nowhere | one(Size) | several

// Whether each clue says something about a record, and the first is that record's alone.
pub spec fn can_identify(clues: [Clue]) -> Bool {
  clues.size > 0 and clues[0].namesakes == 0 and every clue in clues { is_filled_in(clue.values) }
}

// Whether the first clue is this row's alone, and any other record that a clue fits is a known
// namesake.
pub spec fn is_anchored(clues: [Clue], changes: Record, row: Int, source: Source) -> Bool {
  can_identify(clues)
    and clues[0].singles_out(row, source)
    and recognizes_only(clues, row, source)
    and leads_to(clues, changes, 0, row, source)
}

pub spec fn recognizes_only(clues: [Clue], row: Int, source: Source) -> Bool {
  every other, record in source.records { recognizes(clues, record) == (other == row) }
}

// Whether the known namesakes account for every record that a clue fits.
pub spec fn expects_none(clues: [Clue], source: Source) -> Bool {
  every clue in clues { clue.candidates(source).is_empty() }
}

// Whether each clue is for the key or a fallback, and none of the record's identities is left out.
pub spec fn describes(clues: [Clue], record: Record, source: Source) -> Bool {
  (every clue in clues { source.is_identity(clue.values) })
    and source.has_identities_of(record, clues.map(clue => clue.values))
}

// Returns the clues to a row's record, or none if nothing tells it from the other records. They
// include what the changes make of its identities, in case the source makes the same changes.
pub fn clues_to(source: Source, row: Size, changes: Record = Record()) -> List<Clue>? {
  claim if result is some(found) { is_anchored(found, changes, row, source) }
  claim if result is some(found) { describes(found, source.records[row], source) }
  claim if result is some(found) {
    every clue in found { holds_apart_from(source.records[row], clue.values, changes) }
  }

  var record = copy source.records[row]
  var clues = source.identities_of(record).map(values => clue_to(source, row, values))
  if not clues.any(clue => clue.namesakes == 0) { return none }

  spec own = clues
  overwrite(edit record, changes)
  for values in source.identities_of(record) {
    invariant own.size <= clues.size and every at, clue in own { identical(clues[at], clue) }
    invariant every clue in clues { holds_apart_from(source.records[row], clue.values, changes) }

    clues.push_unique(clue_to(source, row, values))
  }

  // A clue that's shared can't single the record out, so it mustn't hide one that can.
  clues.sort_by(clue => clue.namesakes > 0)
  prove every clue in clues { clue.counts_all_but(row, source) }
  prove every clue in clues {
    clue.rows_instead_of(source.records[row], changes, source).is_empty()
  }

  prove clues[0].namesakes == 0
  clues
}

// Whether the clue's namesakes account for every row that it fits, apart from this one.
spec fn Clue.counts_all_but(self, row: Size, source: Source) -> Bool {
  row < source.records.size
    and if holds(source.records[row], @values) {
      @namesakes > 0 or (@singles_out(row, source) and @candidates(source) == [row])
    } else {
      @candidates(source).is_empty()
        and (@namesakes > 0 or every record in source.records { not holds(record, @values) })
    }
}

fn clue_to(source: Source, row: Size, values: Record) -> Clue {
  claim identical(result.values, values)
  claim if row < source.records.size { result.counts_all_but(row, source) }

  own = if holds(source.records[row], values) { 1 } else { 0 }
  Clue { values, namesakes: source.count_with(values) - own }
}

// Returns the clues by which to notice a record that the source may add one day.
pub fn clues_to_absent(source: Source, record: Record) -> List<Clue> {
  claim every clue in result { is_filled_in(clue.values) and holds(record, clue.values) }
  claim expects_none(result, source)
  claim describes(result, record, source)

  source.identities_of(record)
    .map(values => { Clue { values, namesakes: source.count_with(values) } })
}

// Returns the rows that match, unless the known namesakes could account for them all.
fn Clue.candidates(self, source: Source) -> List<Size> {
  claim if source.rows_with(@values).size > @namesakes {
    result == source.rows_with(@values)
  } else {
    result.is_empty()
  }

  if source.count_with(@values) > @namesakes { source.rows_with(@values) } else { [] }
}

// Whether this row, and no other, has the clue's values.
pub spec fn Clue.singles_out(self, row: Int, source: Source) -> Bool {
  0 <= row < source.records.size
    and every other, record in source.records { holds(record, @values) == (other == row) }
}

// Whether an unshared clue fits only this row, and each one that fits any row fits this one too.
pub spec fn stands_out(clues: [Clue], row: Int, source: Source) -> Bool {
  (any clue in clues { clue.namesakes == 0 and clue.singles_out(row, source) })
    and every clue in clues {
      if clue.namesakes == 0 and source.records.any(record => holds(record, clue.values)) {
        holds(source.records[row], clue.values)
      }
    }
}

// Whether the clue at `first` is the first to find anything, it finds just this row, and no clue
// points elsewhere.
spec fn leads_to(clues: [Clue], changes: Record, first: Int, row: Size, source: Source) -> Bool {
  0 <= first < clues.size
    and row < source.records.size
    and clues[first].candidates(source) == [row]
    and (every at in 0..first { clues[at].candidates(source).is_empty() })
    and every clue in clues {
      clue.rows_instead_of(source.records[row], changes, source).is_empty()
    }
}

// The first clue that finds anything decides. `changes` are what the fix sets.
pub fn locate(clues: [Clue], changes: Record, source: Source) -> Location {
  claim if result is :one(row) {
    any first in 0..clues.size { leads_to(clues, changes, first, row, source) }
  }

  claim every first in 0..clues.size {
    every row in 0..source.records.size {
      if leads_to(clues, changes, first, row, source) { result == :one(row) }
    }
  }

  claim if result is :one(row) { row < source.records.size }

  // A record is only found by a clue that it has never been known to share.
  claim if result is :one(row) {
    any clue in clues { clue.namesakes == 0 and clue.singles_out(row, source) }
  }

  // If such a clue fits any record, then something is found, and it's not one that the clue misses.
  claim every clue in clues {
    if clue.namesakes == 0 and source.records.any(record => holds(record, clue.values)) {
      match result {
        :nowhere => false
        :one(row) => holds(source.records[row], clue.values)
        :several => true
      }
    }
  }

  claim if result is :several { matches_several(clues, source) }
  claim (result is :nowhere) == expects_none(clues, source)

  for clue in clues {
    rows = clue.candidates(source)
    prove if rows.size > 1 {
      matches(clues, source.records[rows[0]]) and matches(clues, source.records[rows[1]])
    }

    if rows.size > 1 { return :several }
    if rows.size == 1 {
      prove every other in clues {
        if other.rows_instead_of(source.records[rows[0]], changes, source).first() is some(row) {
          row != rows[0] and matches(clues, source.records[row])
        }
      }

      return if points_elsewhere(rows[0], clues, changes, source) {
        :several
      } else {
        :one(rows[0])
      }
    }
  }

  :nowhere
}

// Whether the other clues find a row instead of this one. When a source renumbers its records, the
// old key leads to a stranger, and this is what gives that away.
fn points_elsewhere(row: Size, clues: [Clue], changes: Record, source: Source) -> Bool {
  clues.any(clue => not clue.rows_instead_of(source.records[row], changes, source).is_empty())
}

// Returns the rows that the clue points to, if it doesn't fit this record.
fn Clue.rows_instead_of(self, record: Record, changes: Record, source: Source) -> List<Size> {
  if holds(record, @values) { return [] }

  // A corrected field has its old value or its new one, so known namesakes may have the other.
  if holds_apart_from(record, @values, changes) { return @candidates(source) }

  // Otherwise what looks like a known namesake may be the record itself, under a new key.
  source.rows_with(@values)
}

// Whether the record has the values of any clue, even one that's known to be shared.
pub spec fn matches(clues: [Clue], record: Record) -> Bool {
  any clue in clues { holds(record, clue.values) }
}

// Whether the record has the values of a clue that no other record is known to share.
pub spec fn recognizes(clues: [Clue], record: Record) -> Bool {
  any clue in clues { clue.namesakes == 0 and holds(record, clue.values) }
}

pub spec fn matches_several(clues: [Clue], source: Source) -> Bool {
  any row, record in source.records {
    matches(clues, record) and any other in 0..row { matches(clues, source.records[other]) }
  }
}

// Whether these are just the rows that any clue fits, in order.
pub spec fn lists_matches(rows: [Size], clues: [Clue], source: Source) -> Bool {
  (every row, record in source.records { rows.has(row) == matches(clues, record) })
    and (every row in rows { row < source.records.size })
    and every at in 1..rows.size { rows[at - 1] < rows[at] }
}

// Returns every row that any clue fits, in order, whether or not it could be a known namesake.
pub fn matching_rows(clues: [Clue], source: Source) -> List<Size> {
  claim lists_matches(result, clues, source)
  claim (result.size > 1) == matches_several(clues, source)

  var rows = List<Size>()
  for clue in clues { rows.append(source.rows_with(clue.values)) }

  sorted = in_order(rows)
  prove every row in sorted {
    row < source.records.size and matches(clues, source.records[row])
  }

  sorted
}

// Returns the clues with the namesakes that this source shows beside their record. Nothing is
// learned from several matches, or one night of doubled rows would strand every fix.
pub fn with_namesakes(clues: [Clue], changes: Record, source: Source) -> List<Clue> {
  claim result.size == clues.size
  claim every at, clue in result {
    identical(clue.values, clues[at].values) and clue.namesakes >= clues[at].namesakes
  }

  claim if can_identify(clues) { can_identify(result) }

  // What's learned from a source doesn't change where the record is in that source.
  claim if locate(result, changes, source) returns location {
    location == locate(clues, changes, source)
  }

  :one(row) = locate(clues, changes, source) else return copy clues
  learned = clues.map(clue => clue.with_namesakes_of(row, source))
  prove every first in 0..clues.size {
    if leads_to(clues, changes, first, row, source) {
      leads_to(learned, changes, first, row, source)
    }
  }

  learned
}

fn Clue.with_namesakes_of(self, row: Size, source: Source) -> Clue {
  if not holds(source.records[row], @values) { return self }
  Clue { ..self, namesakes: max(@namesakes, source.count_with(@values) - 1) }
}

fn in_order(take rows: List<Size>) -> List<Size> {
  claim every row: Size { result.has(row) == rows.has(row) }
  claim every at in 1..result.size { result[at - 1] < result[at] }

  var sorted = rows
  sorted.sort()
  sorted.dedup()
  sorted
}
