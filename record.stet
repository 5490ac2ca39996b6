// Records, and how their values are compared.

// Field names with their values. Parts of a record, such as its key, have this type too.
pub type Record = Map<Text, Text>

// A field that's absent counts as blank, since exports differ on whether they write empty fields.
pub fn value_of(record: Record, field: Str) -> Str { record.get(field) else "" }

// Whether the record has every one of these values.
pub fn holds(record: Record, values: Record) -> Bool {
  claim result == every field, value in values { (record.get(field) else "") == value }

  values.all((field, value) => value_of(record, field) == value)
}

// Whether the record has every one of these values, other than for the fields that `changes` sets.
pub fn holds_apart_from(record: Record, values: Record, changes: Record) -> Bool {
  values.all((field, value) => changes.has(field) or value_of(record, field) == value)
}

// Whether there's a value for each of these fields, and for no other.
pub fn has_just(values: Record, fields: [Text]) -> Bool {
  fields.all(field => values.has(field)) and values.all((field, _) => fields.has(field))
}

// Whether there are some values, and none of them is blank.
pub spec fn is_filled_in(values: Record) -> Bool {
  not values.is_empty() and every _, value in values { not value.is_blank() }
}

// Returns the record's values for these fields, including the blank ones.
pub fn pick(record: Record, fields: [Text]) -> Record {
  claim every field: Text { result.has(field) == fields.has(field) }
  claim holds(record, result)

  var values = Record()
  for field in fields { values[field] = value_of(record, field) }
  values
}

pub fn overwrite(edit record: Record, values: Record) {
  claim every field: Text {
    record.get(field) == if values.has(field) { values.get(field) } else { (old record).get(field) }
  }

  for field, value in values { record[field] = value }
}
