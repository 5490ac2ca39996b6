// An addition stands beside the namesakes that a person saw, and is held for any other.

import handfixes { Difference, Ledger }
import ./helpers {
  ann, expect_applied, expect_held, ids, people, reasons, rec, recs, two_anns, with_added,
}
import ./saved_ledgers { saved_ledger }

test "an addition stands beside a known namesake until another arrives" {
  var ledger = Ledger()
  source = people(["id=1 name=Bo"])
  _ = ledger.add(source, rec("id=9 name=Bo"))
  expect ledger.reconcile(source).records == recs(["id=1 name=Bo", "id=9 name=Bo"])
  expect ledger.reconcile(people(["id=1 name=Bo", "id=2 name=Bo"])).review.size == 1
}

test "an addition isn't doubled when its record arrives in a namesake's place" {
  var ledger = Ledger()
  _ = ledger.add(people(["id=1 name=Bo city=York"]), rec("id=9 name=Bo city=Bath"))
  for _ in 0..each(0, 1) { expect ids(ledger.reconcile(people([])).applied) == [1] }
  source = people(["id=2 name=Bo city=Bath"])
  report = ledger.reconcile(source)
  expect report.records == source.records
  expect reasons(report)
    == [:now_in_source(0, [Difference { field: "id", expected: "9", found: "2" }])]
}

test "an import doesn't decide that a record isn't the added one" {
  var ledger = with_added("id=9 name=Bo city=Bath")
  _ = ledger.reconcile(people(["id=9 name=Bo city=York", "id=2 name=Bo city=Bath"]))
  source = people(["id=2 name=Bo city=Bath"])
  report = ledger.reconcile(source)
  expect report.records == source.records and report.review.size == 1
}

test "a known namesake is known again by any identity of its own, or else by all its values" {
  var ledger = Ledger()
  _ = ledger.add(people(["id=1 email=bo@x name=Bo", "name=Bo city=Ely"]), rec("id=9 name=Bo"))
  known = each("id=1 name=Bo city=York", "id=5 email=bo@x name=Bo", "name=Bo city=Ely")
  expect ids(ledger.reconcile(people([known])).applied) == [1]
  expect ledger.reconcile(people([known, "name=Bo city=Hull"])).review.size == 1
}

test "an addition tries its fallbacks in order, even if an earlier one has a known namesake" {
  var ledger = Ledger()
  _ = ledger.add(people(["email=bo@x"]), rec("id=9 email=bo@x name=Bo"))
  report = ledger.reconcile(people(["email=bo@x", "email=bo@x name=Bo"]))
  expect reasons(report) == [:several_matches([0, 1])]
}

test "a namesake that's known by all its values isn't known again once an absent one is filled in" {
  var ledger = Ledger()
  bo = "id=2 name=Bo status=open"
  _ = ledger.add(people(["name=Ann", bo]), rec("id=9 name=Ann"))
  source = people(["name=Ann status=open", bo])
  report = ledger.reconcile(source)
  expect report.records == source.records
  expect reasons(report)
    == [:now_in_source(0, [Difference { field: "id", expected: "9", found: "" }])]

  expect ids(ledger.reconcile(people(["name=Ann status=", bo])).applied) == [1]
}

test "a confirmed addition stands beside the record that resembled it" {
  var ledger = with_added("id=9 name=Bo")
  source = people(["id=2 name=Bo"])
  ledger.confirm(1, source)
  expect ledger.reconcile(source).records == recs(["id=2 name=Bo", "id=9 name=Bo"])
}

test "a confirmed addition stands beside several records that resembled it" {
  var ledger = with_added("id=9 name=Bo")
  source = people(["id=2 name=Bo", "id=3 name=Bo"])
  expect reasons(ledger.reconcile(source)) == [:several_matches([0, 1])]
  ledger.confirm(1, source)
  expect ids(ledger.reconcile(source).applied) == [1]
}

const mine = "id=new email= name=Ann phone=555"

const renumbered: List<Str> = [
  "id=1 email=b@x name=Ann phone=",
  "id=2 email=n@x name=Ann phone=555",
]

const may_be_mine = `row 1 may be the added record, but id is "2" instead of "new"`

fn added_beside(lines: [Str]) -> Ledger {
  var ledger = Ledger()
  _ = ledger.add(people(lines), rec(mine))
  ledger = Ledger.from_json(ledger.to_json())
  ledger
}

fn expect_added(edit ledger: Ledger, lines: [Str]) {
  expect_applied(edit ledger, people(lines), giving: lines + [mine])
}

test "an addition isn't doubled when its record arrives with a namesake's key" {
  var ledger = added_beside(two_anns)
  expect_held(edit ledger, people(renumbered), may_be_mine)
  expect_added(edit ledger, ["id=1 email=b@x name=Ann phone="])
  expect_added(edit ledger, [ann, "id=2 email= name=Ann phone="])
}

test "one namesake's fallback doesn't contradict another's key" {
  var ledger = added_beside(["id=1 email= name=Ann phone=", "id= email=b@x name=Ann phone="])
  expect_added(edit ledger, ["id=1 email=n@x name=Ann phone=", "id= email=b@x name=Ann phone="])
}

// The same addition, as an earlier version saved it. Later versions have to go on reading this.
const saved_earlier = `
  {"fixes":[{"id":1,"note":"","action":{"add":{"id":"new","email":"","name":"Ann","phone":"555"}},
   "clues":[{"values":{"id":"new"},"namesakes":0},{"values":{"name":"Ann"},"namesakes":2}],
   "basis":{},"is_retired":false,
   "distinct_from":[{"id":"1"},{"email":"a@x"},{"id":"2"},{"email":"b@x"}]}],"last_id":1}
  `

test "an earlier version's addition stands beside its namesakes, and is wary once it's confirmed" {
  var ledger = Ledger.from_json(saved_earlier)
  expect_added(edit ledger, two_anns)
  expect_added(edit ledger, ["id=7 email=a@x name=Ann phone=", "id=2 email= name=Ann phone="])
  ledger.confirm(1, people(two_anns))
  expect_held(edit ledger, people(renumbered), may_be_mine)
}

test "an addition that was saved with its namesakes only counted is held until it's confirmed" {
  clue = `{"values":{"id":"9"},"namesakes":0}`
  var ledger = Ledger.from_json(
    saved_ledger
      .replace(`{"add":{"id":"9"}}`, `{"add":{"id":"9","name":"Bo"}}`)
      .replace(clue, clue + `,{"values":{"name":"Bo"},"namesakes":1}`)
  )

  source = people(["id=5 name=Bo"])
  expect ledger.reconcile(source).review.map(review => review.fix.id) == [4]
  expect not ledger.to_json().contains("distinct_from") and ledger.fixes[2].lookalikes.is_empty()
  ledger.confirm(4, source)
  var loaded = Ledger.from_json(ledger.to_json())
  expect ids(loaded.reconcile(source).applied) == [4]
}

test "a saved addition keeps each lookalike's marks together" {
  var ledger = Ledger.from_json(`
    {"fixes":[{"id":1,"note":"","action":{"add":{"id":"9","name":"Bo"}},
     "clues":[{"values":{"id":"9"},"namesakes":0},{"values":{"name":"Bo"},"namesakes":1}],
     "basis":{},"is_retired":false,"lookalikes":[{"marks":[{"id":"1"},{"email":"b@x"}]}]}
    ],"last_id":1}
    `)

  expect ids(ledger.reconcile(people(["id=1 name=Bo"])).applied) == [1]
  expect reasons(ledger.reconcile(people(["id=1 email=n@x name=Bo"]))) is [:now_in_source(0, _)]
}
