// Which saved ledgers are refused, and in what words.

import handfixes { Ledger }
import json
import ./helpers { ids, people, rec, refusal_of }
import ./saved_ledgers { saved_ledger, saved_merge }

test "a damaged ledger is refused" {
  damaged = each(
    "",
    saved_ledger.first_bytes(200),
    saved_ledger.replace(`"id":2`, `"id":1`),
    saved_ledger.replace(`"last_id":5`, `"last_id":3`),
    saved_ledger.replace(`,"basis":{"city":"Bth"}`, ""),
    saved_ledger.replace(`,"is_retired":false`, ""),
    saved_ledger.replace("is_retired", "retired"),
  )

  expect Ledger.from_json(damaged) fails json.Error { .. }
}

// Whether the saved ledger is refused after this edit, and not just for its syntax.
fn breaks_a_rule(from: Str, to: Str) -> Bool {
  _ = Ledger.from_json(saved_ledger.replace(from, to)) catch e {
    return "{e}".contains("breaks a rule")
  }

  false
}

test "a correction that isn't based on every field that it overwrites is refused" {
  (from, to) = each(
    (`"basis":{"city":"Bth"}`, `"basis":{}`),
    (`"basis":{"city":"Bth"}`, `"basis":{"town":"Bth"}`),
    (`{"city":"Bath"}`, `{"city":"Bath","age":"40"}`),
    (`{"city":"Bath"}`, `{}`),
  )

  expect breaks_a_rule(from, to)
}

test "a fix whose clues could lead to a stranger, or to nobody, is refused" {
  id = each(1, 2, 9)
  clue = `{"values":{"id":"ID"},"namesakes":0}`.replace("ID", "{id}")
  damaged = each(
    "",
    `{"values":{},"namesakes":0}`,
    clue + `,{"values":{},"namesakes":0}`,
    clue + `,{"values":{"email":""},"namesakes":0}`,
    clue + `,{"values":{"name":"Ann","city":" "},"namesakes":0}`,
    clue.replace(":0", ":1"),
  )

  expect breaks_a_rule(clue, damaged)
}

test "an addition whose clues are another record's is refused" {
  expect breaks_a_rule(`{"add":{"id":"9"}}`, `{"add":{"id":"1"}}`)
}

test "an addition that would take its own record for a different one is refused" {
  added = `{"add":{"id":"9"}}`
  mark = each(`{}`, `{"id":"9"}`, `{"name":""}`)
  expect breaks_a_rule(added, added + `,"distinct_from":[MARK]`.replace("MARK", mark))
}

test "a refused ledger names the damaged fix, and the rule that it breaks" {
  var ledger = Ledger()
  source = people(["id=1 status=open", "id=2 status=moved", "id=3 status=open"])
  for row in 0..3 { _ = ledger.correct(source, row, rec("status=closed")) }
  text = json.encode(ledger)
  expect refusal_of(text.replace(`"basis":{"status":"moved"}`, `"basis":{}`))
    == `"fixes[1]": fix 2 breaks a rule: it isn't based on a field that it sets`
  expect refusal_of(text.replace(`"id":3`, `"id":2`))
    == `"fixes[2]": fix 2 breaks a rule: its id is repeated`
}

test "a ledger that isn't well-formed is refused for that, even if it breaks a rule too" {
  repeated = saved_ledger.replace(`"id":2`, `"id":1`)
  (damaged, words) = each(
    (repeated + "x", "has a syntax error"),
    (repeated.replace(`"last_id":5`, `"last_id":5,"other":1`), "isn't allowed here"),
    (repeated.replace(`"namesakes":0`, `"namesakes":-1`), "fixes[0].clues[0].namesakes"),
  )

  expect refusal_of(damaged) is some(message) and message.contains(words)
}

test "a merge is refused if either record lacks sound identities, or a basis for a taken field" {
  (from, to, rule) = each(
    (`{"values":{"id":"1"},"namesakes":0}`, "", "it has no identities"),
    (`{"id":"1"}`, `{}`, "one of its identities is empty or has a blank value"),
    (`{"id":"1"}`, `{"id":" "}`, "one of its identities is empty or has a blank value"),
    (`"1"},"namesakes":0`, `"1"},"namesakes":1`, "its first identity has namesakes"),
    (`{"values":{"id":"2"},"namesakes":0}`, "", "its duplicate has no identities"),
    (`{"id":"2"}`, `{}`, "one of its duplicate's identities is empty or has a blank value"),
    (`{"id":"2"}`, `{"id":" "}`, "one of its duplicate's identities is empty or has a blank value"),
    (`"2"},"namesakes":0`, `"2"},"namesakes":1`, "its duplicate's first identity has namesakes"),
    (`{"phone":""}`, `{}`, "it isn't based on the kept record's value for a field that it takes"),
    (`{"phone":"555"}`, `{}`, "it isn't based on the duplicate's value for a field that it takes"),
  )

  expect refusal_of(saved_merge.replace(from, to)) == "\"fixes[1]\": fix 4 breaks a rule: {rule}"
}

// The rest writes ledgers whose fixes have known faults, and checks what loading says of them.

table Fault         | rule: Str {
  sound             | ""
  no_clues          | "it has no identities"
  empty_clue        | "one of its identities is empty or has a blank value"
  blank_clue        | "one of its identities is empty or has a blank value"
  shared_first_clue | "its first identity has namesakes"
  sets_nothing      | "it's a correction that sets nothing"
  emptied_basis     | "it isn't based on a field that it sets"
  sets_more         | "it isn't based on a field that it sets"
  adds_another      | "its identities aren't those of the record that it adds"
  marks_itself      | "its distinct_from fits the record that it adds"
  resembles_itself  | "one of its lookalikes fits the record that it adds"
}

const actions: List<Text> = [`{"correct":{"city":"Bath"}}`, `"suppress"`, `{"add":{"id":"1"}}`]

type Id = Int where -1 <= it <= 6
type Pick = Int where 0 <= it <= 2
type Entry { id: Id, action: Pick, fault: Fault, is_retired: Bool }

fn Entry.saved(self) -> Text {
  clue = `{"values":{"id":"1"},"namesakes":0}`
  var action = copy actions[@action], clues: Text = clue, basis = `"city":"Bth"`, marks = ""
  var lookalikes = ""
  match @fault {
    :sound => {}
    :no_clues => clues = ""
    :empty_clue => clues += `,{"values":{},"namesakes":0}`
    :blank_clue => clues += `,{"values":{"id":"1","name":""},"namesakes":0}`
    :shared_first_clue => clues = clue.replace(":0", ":1")
    :sets_nothing => action = `{"correct":{}}`
    :emptied_basis => {
      action = actions[0]
      basis = ""
    }
    :sets_more => action = `{"correct":{"city":"Bath","age":"40"}}`
    :adds_another => action = `{"add":{"id":"9"}}`
    :marks_itself => {
      action = actions[2]
      marks = `{"id":"5"},{"id":"1"}`
    }
    :resembles_itself => {
      action = actions[2]
      lookalikes = `{"marks":[{"id":"4"}]},{"marks":[{"name":"Bo"},{"id":"1"}]}`
    }
  }

  """
    \{"id":{@id},"note":"","action":{action},"clues":[{clues}],"basis":\{{basis}},
    "is_retired":{@is_retired},"distinct_from":[{marks}],"lookalikes":[{lookalikes}]}
    """
}

fn expect_first_damage_named(entries: [Entry], last_id: Int) {
  text = "\{\"fixes\":[{entries.map(entry => entry.saved()).join(",")}],\"last_id\":{last_id}}"
  for at, entry in entries {
    rule = if entries[..at].any(earlier => earlier.id == entry.id) {
      "its id is repeated"
    } else if entries[..at].any(earlier => earlier.id > entry.id) {
      "its id is out of order"
    } else if entry.id > last_id {
      "its id is above last_id"
    } else {
      entry.fault.rule
    }

    if rule != "" {
      expect refusal_of(text) == "\"fixes[{at}]\": fix {entry.id} breaks a rule: {rule}"
      return
    }
  }

  expect Ledger.from_json(text).fixes.size == entries.size
}

test "the first wrong id is named" (ids: List<Id>, last_id: Id) {
  entries = ids.map(id => Entry { id, action: 0, fault: :sound, is_retired: false })
  expect_first_damage_named(entries, last_id)
}

test "the first damaged fix is named, whatever is wrong with it" (
  entries: List<Entry>,
  last_id: Id,
) {
  expect_first_damage_named(entries, last_id)
}
