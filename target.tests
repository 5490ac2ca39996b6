import ./tests/helpers { people }

type Found = nowhere | one(Size) | several(List<Size>)

// Where the first record of one dataset is in another.
fn follow(before: [Str], after: [Str]) -> Found {
  clues = clues_to(people(before), 0) else panic("the first record can be told apart")
  match locate(clues, Record(), people(after)) {
    :nowhere => :nowhere
    :one(row) => :one(row)
    :several => :several(matching_rows(clues, people(after)))
  }
}

const ann = "id=1 email=ann@x name=Ann"

test "a record is found by its key, wherever it has moved and whatever else has changed" {
  expect follow([ann], ["id=2 name=Bo", "id=1 email=new@x name=Anne"]) == :one(1)
}

test "the fallbacks are tried in order when the key finds nothing" {
  expect follow([ann], ["id=7 name=Ann", "id=8 email=ann@x name=Ann"]) == :one(1)
  expect follow([ann], ["id=2 name=Bo", "id=7 name=Ann"]) == :one(1)
  expect follow([ann], ["id=2 name=Bo"]) == :nowhere
  expect follow([ann], []) == :nowhere
}

test "a key or a fallback that finds several records picks none of them" {
  expect follow([ann], [ann, "id=2", "id=1 name=Bo"]) == :several([0, 2])
  expect follow([ann], ["id=7 name=Ann", "id=8 name=Ann"]) == :several([0, 1])
}

test "a new namesake doesn't matter while the key finds the record" {
  expect follow([ann], ["id=2 name=Ann", ann]) == :one(1)
}

test "a key and a fallback that find different records pick neither" {
  expect follow([ann], ["id=2 email=ann@x name=Ann", "id=1 name=Bo"]) == :several([0, 1])
}

test "a known namesake isn't taken for the record" {
  twins = ["id=1 name=Ann", "id=2 name=Ann"]
  expect follow(twins, ["id=2 name=Ann"]) == :nowhere
  expect follow(twins, ["id=2 name=Ann", "id=1 name=Anne"]) == :several([0, 1])
  expect follow(twins, ["id=7 name=Ann", "id=8 name=Ann"]) == :several([0, 1])
}

test "blank values don't match each other" {
  expect follow(["id=1 email="], ["id=2 email="]) == :nowhere
}

test "a record whose key is blank or shared is known by a fallback" {
  expect follow(["name=Ann"], ["name=Bo", "id=1 name=Ann"]) == :one(1)
  expect follow(["id=1 name=Ann", "id=1 name=Bo"], ["id=1 name=Bo", "id=1 name=Ann"]) == :one(1)
}

test "a record that nothing tells apart has no clues" {
  expect clues_to(people([ann, ann]), 0) is none
  expect clues_to(people(["city=Bath"]), 0) is none
}
