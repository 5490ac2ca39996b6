import ./tests/helpers { people, rec, recs }

test "rows are found by the key, by a fallback or by any other field" {
  source = people(["id=1 name=Ann city=Bath", "id=2 name=Bo city=Bath", "id=3 name=Ann"])
  expect source.rows_with(rec("id=2")) == [1]
  expect source.rows_with(rec("name=Ann")) == [0, 2]
  expect source.rows_with(rec("city=Bath")) == [0, 1]
  expect source.rows_with(rec("name=Ann city=Bath")) == [0]
  expect source.rows_with(rec("id=4")) == []
}

test "an absent field counts as blank" {
  expect people(["id=1 city=", "id=2", "id=3 city=Bath"]).rows_with(rec("city=")) == [0, 1]
}

test "the parts of a key don't run together" {
  source = Source(recs(["a=1 b=23", "a=12 b=3"]), ["a", "b"])
  expect source.rows_with(rec("b=3 a=12")) == [1]
}

test "an identity with a blank in it identifies nothing" {
  source = Source([], ["id"], [["name", "city"], ["email"]])
  var record = rec("id=1 name=Ann email=a@x")
  expect source.identities_of(record) == recs(["id=1", "email=a@x"])
  record["id"] = " "
  expect source.identities_of(record) == recs(["email=a@x"])
}
