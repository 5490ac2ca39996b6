// One dataset as it arrived, indexed by the fields that identify its records.

import ./fingerprint { fingerprint_of }
import ./record { Record, has_just, holds, is_filled_in, pick, value_of }

// The names of fields that together tell one record from the others.
pub type Identity = List<Text> where not it.is_empty()

// The rows that have each combination of an identity's values.
type Index { fields: List<Text>, rows: Map<List<Text>, List<Size>> }

pub type Source {
  pub readonly records: List<Record>,
  pub readonly key: Identity,
  pub readonly fallbacks: List<Identity>,
  // Every field name that any record has.
  pub readonly fields: List<Text>,
  // Tells this dataset from another, once that one is no longer at hand.
  internal readonly fingerprint: Text,
  indexes: List<Index>,
}
  claim every index in @indexes { index.covers(@records) }
  claim every index in @indexes { not index.fields.is_empty() }
  claim @indexes.size == @fallbacks.size + 1
    and @indexes[0].fields == @key
    and every at, fallback in @fallbacks { @indexes[at + 1].fields == fallback }

// Every row is listed under just its own values, and no list repeats a row or has one that doesn't
// exist.
spec fn Index.covers(self, records: [Record]) -> Bool {
  (every row, record in records {
    @rows.get(index_key(record, @fields)) is some(listed) and listed.has(row)
  })
    and every values, listed in @rows {
      are_rows(listed, records.size)
        and every row in listed { index_key(records[row], @fields) == values }
    }
}

spec fn are_rows(rows: [Size], count: Int) -> Bool {
  (every row in rows { row < count }) and every i in 0..rows.size {
    every j in 0..i { rows[j] < rows[i] }
  }
}

// The fallbacks find a record whose key has changed or is blank. Put the most reliable one first.
pub fn Source.new(
  take records: List<Record>,
  take key: Identity,
  take fallbacks: List<Identity> = [],
) -> Source {
  claim identical(result.records, old records)
  claim result.key == old key and result.fallbacks == old fallbacks
  claim every field: Text {
    result.fields.has(field) == any record in result.records { record.has(field) }
  }

  var indexes: List<Index> = [Index.new(records, key)]
  for fallback in fallbacks { indexes.push(Index.new(records, fallback)) }
  fields = field_names(records)
  fingerprint = fingerprint_of(records, key, fallbacks)
  Source { records, key, fallbacks, fields, fingerprint, indexes }
}

fn field_names(records: [Record]) -> List<Text> {
  claim every field: Text {
    result.has(field) == any record in records { record.has(field) }
  }

  var names = Set<Text>()
  for row, record in records {
    invariant every field: Text {
      names.has(field) == any at in 0..row { records[at].has(field) }
    }

    spec earlier = names
    for name, _ in record {
      invariant every field: Text {
        names.has(field) == (earlier.has(field) or (record.has(field) and not _rest.has(field)))
      }

      names.add(name)
    }
  }

  names.keys()
}

fn Index.new(records: [Record], fields: [Text]) -> Index {
  claim result.covers(records)
  claim result.fields == fields

  var rows = Map<List<Text>, List<Size>>()
  for row, record in records { rows.get_or_insert(index_key(record, fields), []).push(row) }
  Index { fields: copy fields, rows }
}

internal fn index_key(record: Record, fields: [Text]) -> List<Text> {
  fields.map(field => copy value_of(record, field))
}

// Returns the rows that have all of these values, in order. That takes one lookup if the values
// include the key or a fallback, and otherwise a pass over the records.
pub fn Source.rows_with(self, values: Record) -> List<Size> {
  claim are_rows(result, @records.size)
  claim every row, record in @records { result.has(row) == holds(record, values) }
  claim if @listed_under(values) is some(listed) { result == listed }

  if @listed_under(values) is some(listed) { return copy listed }
  if @narrowest_list(values) is some(listed) {
    return listed.filter(row => holds(@records[row], values))
  }

  var rows = List<Size>()
  for row, record in @records {
    if holds(record, values) { rows.push(row) }
  }

  rows
}

// Counts the rows that have these values. For an identity, that doesn't visit them.
internal fn Source.count_with(self, values: Record) -> Size {
  claim result == @rows_with(values).size

  if @listed_under(values) is some(listed) { listed.size } else { @rows_with(values).size }
}

// Returns the rows that have these values, or none unless an index is of just those fields.
fn Source.listed_under(self, values: Record) -> [Size]? {
  claim if result is some(rows) { are_rows(rows, @records.size) }
  claim if result is some(rows) {
    every row, record in @records { rows.has(row) == holds(record, values) }
  }

  for index in @indexes {
    if has_just(values, index.fields) {
      prove every record in @records {
        holds(record, values)
          == (index_key(record, index.fields) == index_key(values, index.fields))
      }

      rows = index.rows.get(index_key(values, index.fields)) else return []
      return rows[..]
    }
  }

  none
}

// Returns the shortest list in an index that takes in every row with these values, if there is one.
fn Source.narrowest_list(self, values: Record) -> [Size]? {
  claim if result is some(rows) { @takes_in(rows, values) }

  var best: [Size]? = none
  for index in @indexes {
    if not index.fields.all(field => values.has(field)) { continue }
    prove every record in @records {
      if holds(record, values) {
        index_key(record, index.fields) == index_key(values, index.fields)
      }
    }

    listed = index.rows.get(index_key(values, index.fields)) else return []
    if best is not some(shortest) or listed.size < shortest.size { best = listed[..] }
  }

  best
}

spec fn Source.takes_in(self, rows: [Size], values: Record) -> Bool {
  are_rows(rows, @records.size)
    and every row, record in @records { rows.has(row) or not holds(record, values) }
}

// Whether these are values for just the fields of the key or of one fallback, with none blank.
internal spec fn Source.is_identity(self, values: Record) -> Bool {
  is_filled_in(values)
    and (is_for(values, @key) or any fallback in @fallbacks { is_for(values, fallback) })
}

// Whether the list has the record's values for the key and each fallback, unless one is blank.
internal spec fn Source.has_identities_of(self, record: Record, list: [Record]) -> Bool {
  has_identity(list, record, @key)
    and every fallback in @fallbacks { has_identity(list, record, fallback) }
}

spec fn has_identity(list: [Record], record: Record, fields: [Text]) -> Bool {
  (any field in fields { value_of(record, field).is_blank() })
    or any values in list { is_for(values, fields) and holds(record, values) }
}

internal spec fn is_for(values: Record, fields: [Text]) -> Bool {
  every field: Text { values.has(field) == fields.has(field) }
}

// Returns the record's values for the key and then for each fallback. An identity with a blank in
// it is left out, or all the records that lack an e-mail address would count as the same one.
internal fn Source.identities_of(self, record: Record) -> List<Record> {
  claim every values in result { @is_identity(values) and holds(record, values) }
  claim @has_identities_of(record, result)

  var identities = List<Record>()
  for at, index in @indexes {
    invariant every done in 0..at { has_identity(identities, record, @indexes[done].fields) }

    values = pick(record, index.fields)
    if values.all((_, value) => not value.is_blank()) { identities.push(values) }
  }

  identities
}
