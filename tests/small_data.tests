// Datasets for generated tests. With so few values, rows often resemble each other.

import handfixes { Identity, Record, Source }

const column_names: List<Text> = ["id", "name", "town", "status"]

pub type Column = Int where 0 <= it <= 3
pub const all_columns: List<Column> = [0, 1, 2, 3]

pub table Cell | text: Str {
  a            | "a"
  b            | "b"
  c            | "c"
  empty        | ""
  space        | " "
  absent       | ""
}

pub type Row = [Cell; 4]

// Which columns identify a record.
pub type Layout = one_fallback | two_fallbacks | wide_key | wide_fallback | key_only

// Returns the key, and then the fallbacks.
pub fn Layout.identities(self) -> List<List<Column>> {
  match self {
    :one_fallback => [[0], [1]]
    :two_fallbacks => [[0], [1], [2]]
    :wide_key => [[0, 2], [1]]
    :wide_fallback => [[0], [1, 2], [1]]
    :key_only => [[0]]
  }
}

pub fn names_of(columns: [Column]) -> List<Text> { columns.map(column => column_names[column]) }

pub fn present_in(row: Row) -> List<Column> { all_columns.filter(column => row[column] != :absent) }

pub fn is_filled(row: Row, columns: [Column]) -> Bool {
  columns.all(column => row[column] is :a | :b | :c)
}

pub fn agree(one: Row, other: Row, columns: [Column]) -> Bool {
  columns.all(column => one[column].text == other[column].text)
}

pub fn record_of(row: Row) -> Record {
  Map.of(present_in(row), column => (column_names[column], copy row[column].text))
}

pub fn source_of(rows: [Row], layout: Layout) -> Source {
  identities: List<Identity> = layout.identities()
    .map(columns => Identity.of(names_of(columns)) else panic("an identity has a column"))
  Source(rows.map(record_of), identities[0], copy identities[1..])
}
