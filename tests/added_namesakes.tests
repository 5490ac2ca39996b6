// The source renumbers the namesakes that an addition was written beside.

import handfixes { Ledger }
import ./helpers { ann, expect_applied, expect_held, people, rec, two_anns }

const mine = "id=new email= name=Ann phone=555"

const renumbered: List<Str> = [
  "id=1 email=b@x name=Ann phone=",
  "id=2 email=n@x name=Ann phone=555",
]

const may_be_mine = `row 1 may be the added record, but id is "2" instead of "new"`

fn added_beside(lines: [Str]) -> Ledger {
  var ledger = Ledger()
  _ = ledger.add(people(lines), rec(mine))
  ledger = Ledger.from_json(ledger.to_json())
  ledger
}

fn expect_added(edit ledger: Ledger, lines: [Str]) {
  expect_applied(edit ledger, people(lines), giving: lines + [mine])
}

test "an addition isn't doubled when its record arrives with a namesake's key" {
  var ledger = added_beside(two_anns)
  expect_held(edit ledger, people(renumbered), may_be_mine)
  expect_added(edit ledger, ["id=1 email=b@x name=Ann phone="])
  expect_added(edit ledger, [ann, "id=2 email= name=Ann phone="])
}

test "one namesake's fallback doesn't contradict another's key" {
  var ledger = added_beside(["id=1 email= name=Ann phone=", "id= email=b@x name=Ann phone="])
  expect_added(edit ledger, ["id=1 email=n@x name=Ann phone=", "id= email=b@x name=Ann phone="])
}

// The same addition, as an earlier version saved it. Later versions have to go on reading this.
const saved = `
  {"fixes":[{"id":1,"note":"","action":{"add":{"id":"new","email":"","name":"Ann","phone":"555"}},
   "clues":[{"values":{"id":"new"},"namesakes":0},{"values":{"name":"Ann"},"namesakes":2}],
   "basis":{},"is_retired":false,
   "distinct_from":[{"id":"1"},{"email":"a@x"},{"id":"2"},{"email":"b@x"}]}],"last_id":1}
  `

test "an earlier version's addition stands beside its namesakes, and is wary once it's confirmed" {
  var ledger = Ledger.from_json(saved)
  expect_added(edit ledger, two_anns)
  expect_added(edit ledger, ["id=7 email=a@x name=Ann phone=", "id=2 email= name=Ann phone="])
  ledger.confirm(1, people(two_anns))
  expect_held(edit ledger, people(renumbered), may_be_mine)
}
