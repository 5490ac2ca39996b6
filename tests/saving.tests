import handfixes { Ledger }
import json
import ./helpers { ids, people, rec, recs, with_city_fixed }

// Later versions have to go on reading this.
const saved = `
  {"fixes":[
  {"id":1,"note":"a typo","action":{"correct":{"city":"Bath"}},
   "clues":[{"values":{"id":"1"},"namesakes":0}],"basis":{"city":"Bth"},"is_retired":false},
  {"id":2,"note":"","action":"suppress",
   "clues":[{"values":{"id":"2"},"namesakes":0}],"basis":{},"is_retired":false},
  {"id":4,"note":"","action":{"add":{"id":"9"}},
   "clues":[{"values":{"id":"9"},"namesakes":0}],"basis":{},"is_retired":false}
  ],"last_id":5}
  `

test "a saved ledger applies its fixes, and doesn't reuse an id" {
  var ledger = Ledger.from_json(saved)
  source = people(["id=1 city=Bth", "id=2"])
  expect ledger.reconcile(source).records == recs(["id=1 city=Bath", "id=9"])
  expect ledger.add(source, rec("id=8")) == 6
}

test "a retirement is saved" {
  var ledger = with_city_fixed()
  _ = ledger.reconcile(people(["id=1 city=Bath"]))
  var loaded = Ledger.from_json(ledger.to_json())
  expect ids(loaded.reconcile(people([])).retired) == [1]
}

test "any text survives saving" (field: Text, value: Text, note: Text) {
  var ledger = Ledger(), record = rec("id=1")
  record["x{field}"] = value
  _ = ledger.add(people([]), record, note)
  expect Ledger.from_json(ledger.to_json()).fixes == ledger.fixes
}

test "a damaged ledger is refused" {
  damaged = each(
    "",
    saved.first_bytes(200),
    saved.replace(`"id":2`, `"id":1`),
    saved.replace(`"last_id":5`, `"last_id":3`),
    saved.replace(`,"basis":{"city":"Bth"}`, ""),
    saved.replace(`,"is_retired":false`, ""),
    saved.replace("is_retired", "retired"),
  )

  expect Ledger.from_json(damaged) fails json.Error { .. }
}

test "a loaded ledger whose ids have run out refuses a new fix" {
  var ledger = Ledger.from_json(saved.replace(`"last_id":5`, `"last_id":9223372036854775807`))
  expect ledger.add(people([]), rec("id=8")) fails :out_of_ids
}
