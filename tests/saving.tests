import handfixes { Ledger }
import ./helpers { ids, monday, people, rec, recs, with_city_fixed }
import ./saved_ledgers { saved_ledger, saved_merge }

test "a saved ledger applies its fixes, and doesn't reuse an id" {
  var ledger = Ledger.from_json(saved_ledger)
  source = people(["id=1 city=Bth", "id=2"])
  expect ledger.reconcile(source).records == recs(["id=1 city=Bath", "id=9"])
  expect ledger.add(source, rec("id=8")) == 6
}

test "a retirement is saved" {
  var ledger = with_city_fixed()
  _ = ledger.reconcile(people(["id=1 city=Bath"]))
  var loaded = Ledger.from_json(ledger.to_json())
  expect ids(loaded.reconcile(people([])).retired) == [1]
}

test "any text survives saving" (field: Text, value: Text, note: Text) {
  var ledger = Ledger(), record = rec("id=1")
  record["x{field}"] = value
  _ = ledger.add(people([]), record, note)
  expect Ledger.from_json(ledger.to_json()).fixes == ledger.fixes
}

test "a loaded ledger whose ids have run out refuses a new fix" {
  var ledger =
    Ledger.from_json(saved_ledger.replace(`"last_id":5`, `"last_id":9223372036854775807`))
  expect ledger.add(people([]), rec("id=8")) fails :out_of_ids
}

test "a saved merge applies" {
  var ledger = Ledger.from_json(saved_merge)
  expect ledger.reconcile(monday()).records == recs(["id=1 email=a@x phone=555"])
}
