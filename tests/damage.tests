// Writes ledgers whose fixes have known faults, and checks what loading says of them.

import handfixes { Ledger }
import ./helpers { ids, refusal_of }

table Fault         | rule: Str {
  sound             | ""
  no_clues          | "it has no identities"
  empty_clue        | "one of its identities is empty or has a blank value"
  blank_clue        | "one of its identities is empty or has a blank value"
  shared_first_clue | "its first identity has namesakes"
  sets_nothing      | "it's a correction that sets nothing"
  emptied_basis     | "it isn't based on a field that it sets"
  sets_more         | "it isn't based on a field that it sets"
  adds_another      | "its identities aren't those of the record that it adds"
  marks_itself      | "its distinct_from fits the record that it adds"
  resembles_itself  | "one of its lookalikes fits the record that it adds"
}

const actions: List<Text> = [`{"correct":{"city":"Bath"}}`, `"suppress"`, `{"add":{"id":"1"}}`]

type Id = Int where -1 <= it <= 6
type Pick = Int where 0 <= it <= 2
type Entry { id: Id, action: Pick, fault: Fault, is_retired: Bool }

fn Entry.saved(self) -> Text {
  clue = `{"values":{"id":"1"},"namesakes":0}`
  var action = copy actions[@action], clues: Text = clue, basis = `"city":"Bth"`, marks = ""
  var lookalikes = ""
  match @fault {
    :sound => {}
    :no_clues => clues = ""
    :empty_clue => clues += `,{"values":{},"namesakes":0}`
    :blank_clue => clues += `,{"values":{"id":"1","name":""},"namesakes":0}`
    :shared_first_clue => clues = clue.replace(":0", ":1")
    :sets_nothing => action = `{"correct":{}}`
    :emptied_basis => {
      action = actions[0]
      basis = ""
    }
    :sets_more => action = `{"correct":{"city":"Bath","age":"40"}}`
    :adds_another => action = `{"add":{"id":"9"}}`
    :marks_itself => {
      action = actions[2]
      marks = `{"id":"5"},{"id":"1"}`
    }
    :resembles_itself => {
      action = actions[2]
      lookalikes = `{"marks":[{"id":"4"}]},{"marks":[{"name":"Bo"},{"id":"1"}]}`
    }
  }

  """
    \{"id":{@id},"note":"","action":{action},"clues":[{clues}],"basis":\{{basis}},
    "is_retired":{@is_retired},"distinct_from":[{marks}],"lookalikes":[{lookalikes}]}
    """
}

fn expect_first_damage_named(entries: [Entry], last_id: Int) {
  text = "\{\"fixes\":[{entries.map(entry => entry.saved()).join(",")}],\"last_id\":{last_id}}"
  for at, entry in entries {
    rule = if entries[..at].any(earlier => earlier.id == entry.id) {
      "its id is repeated"
    } else if entries[..at].any(earlier => earlier.id > entry.id) {
      "its id is out of order"
    } else if entry.id > last_id {
      "its id is above last_id"
    } else {
      entry.fault.rule
    }

    if rule != "" {
      expect refusal_of(text) == "\"fixes[{at}]\": fix {entry.id} breaks a rule: {rule}"
      return
    }
  }

  expect Ledger.from_json(text).fixes.size == entries.size
}

test "the first wrong id is named" (ids: List<Id>, last_id: Id) {
  entries = ids.map(id => Entry { id, action: 0, fault: :sound, is_retired: false })
  expect_first_damage_named(entries, last_id)
}

test "the first damaged fix is named, whatever is wrong with it" (
  entries: List<Entry>,
  last_id: Id,
) {
  expect_first_damage_named(entries, last_id)
}
