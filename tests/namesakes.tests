// The source renumbers its records, and a key goes to someone with the same name.

import handfixes { Ledger }
import ./helpers {
  ann, expect_applied, expect_held, expect_retired, people, two_anns, with_corrected, with_merged,
}

const other_ann = `row 0 may be another record: email is "b@x" instead of "a@x"`

test "a correction doesn't go to a known namesake with its key, unless nothing contradicts that" {
  var ledger = with_corrected(people(two_anns), "phone=111")
  expect_held(edit ledger, people(["id=1 email=b@x name=Ann phone="]), other_ann)
  renumbered = people(["id=7 email=a@x name=Ann phone=", "id=8 email=b@x name=Ann phone="])
  corrected = ["id=7 email=a@x name=Ann phone=111", "id=8 email=b@x name=Ann phone="]
  expect_applied(edit ledger, renumbered, giving: corrected)
  no_email = people(["id=1 email= name=Ann phone="])
  expect_applied(edit ledger, no_email, giving: ["id=1 email= name=Ann phone=111"])
}

test "a suppression doesn't leave out a known namesake with its key" {
  var ledger = Ledger()
  _ = ledger.suppress(people(two_anns), 0, based_on: ["name"])
  expect_held(edit ledger, people(["id=1 email=b@x name=Ann phone="]), other_ann)
}

test "a merge doesn't leave out a known namesake with its duplicate's key" {
  three_anns = people([ann, "id=2 email=a2@x name=Ann phone=", "id=3 email=b@x name=Ann phone=777"])
  var ledger = with_merged(three_anns, taken: [])
  reason = `row 1 may be another record: email is "b@x" instead of "a2@x"`
  expect_held(edit ledger, people([ann, "id=2 email=b@x name=Ann phone=777"]), reason)
}

const jon_and_john: List<Str> = [
  "id=1 email=a@x name=Jon phone=",
  "id=2 email=b@x name=John phone=",
]

test "a correction doesn't retire on a record that always had the corrected name" {
  var ledger = with_corrected(people(jon_and_john), "name=John")
  only_john = people(["id=1 email=b@x name=John phone="])
  expect_held(edit ledger, only_john, other_ann + `, name is "John" instead of "Jon"`)
  mended = people(["id=1 email=a@x name=John phone=", "id=2 email=b@x name=John phone="])
  expect_retired(edit ledger, mended)
}

test "a corrected fallback doesn't contradict the key, even if it's shared" {
  var ledger = with_corrected(people(jon_and_john, [["name"]]), "name=John")
  renamed = ["id=1 email=a@x name=John phone=", "id=2 email=b@x name=John phone="]
  expect_retired(edit ledger, people(renamed, [["name"]]))
}

test "a name vouches for a record with a new e-mail address only until someone shares it" {
  var ledger = with_corrected(people([ann]), "phone=111")
  new_email = people(["id=1 email=n@x name=Ann phone="])
  expect_applied(edit ledger, new_email, giving: ["id=1 email=n@x name=Ann phone=111"])

  lines = ["id=1 email=n@x name=Ann phone=", "id=2 email=c@x name=Ann phone="]
  expect_held(
    edit ledger,
    people(lines),
    `row 0 may be another record: email is "n@x" instead of "a@x"`,
  )
  ledger.confirm(1, people(lines))
  corrected = ["id=1 email=n@x name=Ann phone=111", "id=2 email=c@x name=Ann phone="]
  expect_applied(edit ledger, people(lines), giving: corrected)
}
