import handfixes { Ledger }
import json
import ./helpers { ids, monday, people, reasons, rec, recs, refusal_of, with_city_fixed }

// Later versions have to go on reading this.
const saved = `
  {"fixes":[
  {"id":1,"note":"a typo","action":{"correct":{"city":"Bath"}},
   "clues":[{"values":{"id":"1"},"namesakes":0}],"basis":{"city":"Bth"},"is_retired":false},
  {"id":2,"note":"","action":"suppress",
   "clues":[{"values":{"id":"2"},"namesakes":0}],"basis":{},"is_retired":false},
  {"id":4,"note":"","action":{"add":{"id":"9"}},
   "clues":[{"values":{"id":"9"},"namesakes":0}],"basis":{},"is_retired":false}
  ],"last_id":5}
  `

test "a saved ledger applies its fixes, and doesn't reuse an id" {
  var ledger = Ledger.from_json(saved)
  source = people(["id=1 city=Bth", "id=2"])
  expect ledger.reconcile(source).records == recs(["id=1 city=Bath", "id=9"])
  expect ledger.add(source, rec("id=8")) == 6
}

test "a retirement is saved" {
  var ledger = with_city_fixed()
  _ = ledger.reconcile(people(["id=1 city=Bath"]))
  var loaded = Ledger.from_json(ledger.to_json())
  expect ids(loaded.reconcile(people([])).retired) == [1]
}

test "any text survives saving" (field: Text, value: Text, note: Text) {
  var ledger = Ledger(), record = rec("id=1")
  record["x{field}"] = value
  _ = ledger.add(people([]), record, note)
  expect Ledger.from_json(ledger.to_json()).fixes == ledger.fixes
}

test "a damaged ledger is refused" {
  damaged = each(
    "",
    saved.first_bytes(200),
    saved.replace(`"id":2`, `"id":1`),
    saved.replace(`"last_id":5`, `"last_id":3`),
    saved.replace(`,"basis":{"city":"Bth"}`, ""),
    saved.replace(`,"is_retired":false`, ""),
    saved.replace("is_retired", "retired"),
  )

  expect Ledger.from_json(damaged) fails json.Error { .. }
}

// Whether the saved ledger is refused after this edit, and not just for its syntax.
fn breaks_a_rule(from: Str, to: Str) -> Bool {
  _ = Ledger.from_json(saved.replace(from, to)) catch e { return "{e}".contains("breaks a rule") }
  false
}

test "a correction that isn't based on every field that it overwrites is refused" {
  (from, to) = each(
    (`"basis":{"city":"Bth"}`, `"basis":{}`),
    (`"basis":{"city":"Bth"}`, `"basis":{"town":"Bth"}`),
    (`{"city":"Bath"}`, `{"city":"Bath","age":"40"}`),
    (`{"city":"Bath"}`, `{}`),
  )

  expect breaks_a_rule(from, to)
}

test "a fix whose clues could lead to a stranger, or to nobody, is refused" {
  id = each(1, 2, 9)
  clue = `{"values":{"id":"ID"},"namesakes":0}`.replace("ID", "{id}")
  damaged = each(
    "",
    `{"values":{},"namesakes":0}`,
    clue + `,{"values":{},"namesakes":0}`,
    clue + `,{"values":{"email":""},"namesakes":0}`,
    clue + `,{"values":{"name":"Ann","city":" "},"namesakes":0}`,
    clue.replace(":0", ":1"),
  )

  expect breaks_a_rule(clue, damaged)
}

test "an addition whose clues are another record's is refused" {
  expect breaks_a_rule(`{"add":{"id":"9"}}`, `{"add":{"id":"1"}}`)
}

test "an addition that would take its own record for a different one is refused" {
  added = `{"add":{"id":"9"}}`
  mark = each(`{}`, `{"id":"9"}`, `{"name":""}`)
  expect breaks_a_rule(added, added + `,"distinct_from":[MARK]`.replace("MARK", mark))
}

test "an addition that was saved with its namesakes only counted is held until it's confirmed" {
  clue = `{"values":{"id":"9"},"namesakes":0}`
  var ledger = Ledger.from_json(
    saved
      .replace(`{"add":{"id":"9"}}`, `{"add":{"id":"9","name":"Bo"}}`)
      .replace(clue, clue + `,{"values":{"name":"Bo"},"namesakes":1}`)
  )

  source = people(["id=5 name=Bo"])
  expect ledger.reconcile(source).review.map(review => review.fix.id) == [4]
  expect not ledger.to_json().contains("distinct_from") and ledger.fixes[2].lookalikes.is_empty()
  ledger.confirm(4, source)
  var loaded = Ledger.from_json(ledger.to_json())
  expect ids(loaded.reconcile(source).applied) == [4]
}

test "a loaded ledger whose ids have run out refuses a new fix" {
  var ledger = Ledger.from_json(saved.replace(`"last_id":5`, `"last_id":9223372036854775807`))
  expect ledger.add(people([]), rec("id=8")) fails :out_of_ids
}

test "a refused ledger names the damaged fix, and the rule that it breaks" {
  var ledger = Ledger()
  source = people(["id=1 status=open", "id=2 status=moved", "id=3 status=open"])
  for row in 0..3 { _ = ledger.correct(source, row, rec("status=closed")) }
  text = json.encode(ledger)
  expect refusal_of(text.replace(`"basis":{"status":"moved"}`, `"basis":{}`))
    == `"fixes[1]": fix 2 breaks a rule: it isn't based on a field that it sets`
  expect refusal_of(text.replace(`"id":3`, `"id":2`))
    == `"fixes[2]": fix 2 breaks a rule: its id is repeated`
}

test "a ledger that isn't well-formed is refused for that, even if it breaks a rule too" {
  repeated = saved.replace(`"id":2`, `"id":1`)
  (damaged, words) = each(
    (repeated + "x", "has a syntax error"),
    (repeated.replace(`"last_id":5`, `"last_id":5,"other":1`), "isn't allowed here"),
    (repeated.replace(`"namesakes":0`, `"namesakes":-1`), "fixes[0].clues[0].namesakes"),
  )

  expect refusal_of(damaged) is some(message) and message.contains(words)
}

test "a saved fix is doubted, though nothing in it marks which identities are old" {
  var ledger = Ledger.from_json(`
    {"fixes":[{"id":1,"note":"","action":{"correct":{"name":"John"}},"clues":[
      {"values":{"id":"1"},"namesakes":0},
      {"values":{"name":"John"},"namesakes":0},
      {"values":{"name":"Jon"},"namesakes":1}
    ],"basis":{"name":"Jon"},"is_retired":false}],"last_id":1}
    `)

  expect reasons(ledger.reconcile(people(["id=9 name=John"]))) is [:doubtful_match(0, _)]
  expect ids(ledger.reconcile(people(["id=1 name=John"])).retired) == [1]
}

test "a saved addition keeps each lookalike's marks together" {
  var ledger = Ledger.from_json(`
    {"fixes":[{"id":1,"note":"","action":{"add":{"id":"9","name":"Bo"}},
     "clues":[{"values":{"id":"9"},"namesakes":0},{"values":{"name":"Bo"},"namesakes":1}],
     "basis":{},"is_retired":false,"lookalikes":[{"marks":[{"id":"1"},{"email":"b@x"}]}]}
    ],"last_id":1}
    `)

  expect ids(ledger.reconcile(people(["id=1 name=Bo"])).applied) == [1]
  expect reasons(ledger.reconcile(people(["id=1 email=n@x name=Bo"]))) is [:now_in_source(0, _)]
}

// Later versions have to go on reading this too.
const saved_merge = `
  {"fixes":[
  {"id":2,"note":"","action":"suppress",
   "clues":[{"values":{"id":"3"},"namesakes":0}],"basis":{},"is_retired":false},
  {"id":4,"note":"","action":{"merge":{"taken":["phone"],
    "clues":[{"values":{"id":"2"},"namesakes":0}],"basis":{"phone":"555"}}},
   "clues":[{"values":{"id":"1"},"namesakes":0}],"basis":{"phone":""},"is_retired":false}
  ],"last_id":4}
  `

test "a saved merge applies" {
  var ledger = Ledger.from_json(saved_merge)
  expect ledger.reconcile(monday()).records == recs(["id=1 email=a@x phone=555"])
}

test "a merge is refused if either record lacks sound identities, or a basis for a taken field" {
  (from, to, rule) = each(
    (`{"values":{"id":"1"},"namesakes":0}`, "", "it has no identities"),
    (`{"id":"1"}`, `{}`, "one of its identities is empty or has a blank value"),
    (`{"id":"1"}`, `{"id":" "}`, "one of its identities is empty or has a blank value"),
    (`"1"},"namesakes":0`, `"1"},"namesakes":1`, "its first identity has namesakes"),
    (`{"values":{"id":"2"},"namesakes":0}`, "", "its duplicate has no identities"),
    (`{"id":"2"}`, `{}`, "one of its duplicate's identities is empty or has a blank value"),
    (`{"id":"2"}`, `{"id":" "}`, "one of its duplicate's identities is empty or has a blank value"),
    (`"2"},"namesakes":0`, `"2"},"namesakes":1`, "its duplicate's first identity has namesakes"),
    (`{"phone":""}`, `{}`, "it isn't based on the kept record's value for a field that it takes"),
    (`{"phone":"555"}`, `{}`, "it isn't based on the duplicate's value for a field that it takes"),
  )

  expect refusal_of(saved_merge.replace(from, to)) == "\"fixes[1]\": fix 4 breaks a rule: {rule}"
}
