import ./source { Source }
import ./tests/helpers { people, recs }
import ./tests/small_data { Layout, Row, agree, all_columns, source_of }

test "the order of a record's fields doesn't matter, and nor does leaving out an empty one" {
  same = each("id=1 name=Ann", "name=Ann id=1", "id=1 city= name=Ann")
  expect people([same]).fingerprint == people(["id=1 name=Ann"]).fingerprint
}

test "any other difference in the records, the key or the fallbacks shows" {
  sources = [
    people([]),
    people([""]),
    people(["", ""]),
    people(["a=1 b=2"]),
    people(["a=2 b=1"]),
    people(["a=1 c=2"]),
    people(["a=12"]),
    people(["a1=2"]),
    people(["a=1", "b=2"]),
    people(["b=2", "a=1"]),
    people(["a=1 b=2", "a=1 b=2"]),
    Source(recs(["a=1 b=2"]), ["a"]),
    Source(recs(["a=1 b=2"]), ["b"]),
    Source(recs(["a=1 b=2"]), ["ab"]),
    Source(recs(["a=1 b=2"]), ["a", "b"]),
    Source(recs(["a=1 b=2"]), ["a"], [["b"]]),
  ]

  expect Set.of(sources.map(source => copy source.fingerprint)).size == sources.size
}

test "replacing a row changes the fingerprint exactly when a value differs" (
  layout: Layout,
  before: List<Row>,
  after: List<Row>,
  one: Row,
  other: Row,
) {
  first = source_of(before + [one] + after, layout)
  second = source_of(before + [other] + after, layout)
  expect (first.fingerprint == second.fingerprint) == agree(one, other, all_columns)
}
