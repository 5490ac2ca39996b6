// A reason has to tell the reviewer what they need to know before they confirm a fix.

import handfixes { Ledger }
import ./helpers {
  ann, by_email, expect_held, expect_retired, mistake_returned, people, rec, two_anns,
  with_corrected, with_merged,
}

const pair: List<Str> = [ann, "id=2 email=b@x name=Ann phone=555"]
const zed = "id=2 email=z@x name=Zed phone=999"

const zed_is_doubted = `row 1 may be another record: email is "z@x" instead of "b@x", `
  + `phone is "999" instead of "555"`

test "a merge names a stranger in its duplicate's place, even if the kept record has changed" {
  var ledger = with_merged(by_email(pair), ["phone"])
  expect_held(edit ledger, by_email([ann, zed]), zed_is_doubted)
  expect_held(edit ledger, by_email(["id=1 email=a@x name=Ann phone=222", zed]), zed_is_doubted)
  changed = `row 1 has changed: phone is "999" instead of "555"`
  expect_held(edit ledger, by_email([ann, "id=2 email=b@x name=Ann phone=999"]), changed)
}

test "a merge that has retired doesn't take a stranger for its returned duplicate" {
  var ledger = with_merged(by_email(pair), ["phone"])
  expect_retired(edit ledger, by_email(["id=1 email=a@x name=Ann phone=555"]))
  expect_held(edit ledger, by_email(["id=1 email=a@x name=Ann phone=555", zed]), zed_is_doubted)
  expect_held(edit ledger, by_email(pair), mistake_returned)
}

test "a merge names its kept record if both are doubtful" {
  var ledger = with_merged(by_email(pair), ["phone"])
  if each(false, true) {
    expect_retired(edit ledger, by_email(["id=1 email=a@x name=Ann phone=555"]))
  }

  reason =
    `row 0 may be another record: email is "y@x" instead of "a@x", phone is "7" instead of ""`
  strangers = by_email(["id=1 email=y@x name=Yan phone=7", "id=2 email=z@x name=Zed phone=555"])
  expect_held(edit ledger, strangers, reason)
}

test "a correction doesn't call a stranger changed, or a returned mistake" {
  var ledger = with_corrected(by_email([ann]), "phone=111")
  doubt = `row 0 may be another record: email is "z@x" instead of "a@x"`
  stranger = by_email(["id=1 email=z@x name=Zed phone=999"])
  expect_held(edit ledger, stranger, doubt + `, phone is "999" instead of ""`)
  expect_retired(edit ledger, by_email(["id=1 email=a@x name=Ann phone=111"]))
  expect_held(edit ledger, by_email(["id=1 email=z@x name=Zed phone="]), doubt)
  expect_retired(edit ledger, by_email(["id=1 email=z@x name=Zed phone=999"]))
  expect_held(edit ledger, by_email([ann]), mistake_returned)
}

test "a field that's in both an identity and the basis is listed once" {
  var ledger = Ledger()
  _ = ledger.suppress(by_email([ann]), 0)
  reason = `row 0 may be another record: email is "z@x" instead of "a@x", `
    + `name is "Zed" instead of "Ann"`
  expect_held(edit ledger, by_email(["id=1 email=z@x name=Zed phone="]), reason)
}

test "a record with only a corrected identity isn't called changed" {
  var ledger = with_corrected(by_email([ann]), "email=n@x phone=111")
  reason = `row 0 may be another record: id is "9" instead of "1", email is "n@x" instead of "a@x"`
  expect_held(edit ledger, by_email(["id=9 email=n@x name=Nia phone="]), reason)
}

const strangers_and_ann: List<Str> = [
  "id=1 email=y@x name=Yan phone=",
  "id=1 email=z@x name=Zed phone=",
  "id=2 email=a@x name=Ann phone=",
  "id=3 email=b@x name=Bo phone=",
]

test "several matches for the key don't hide the record that a fallback finds" {
  var ledger = with_corrected(by_email([ann]), "phone=111")
  expect_held(edit ledger, by_email(strangers_and_ann), "it matches rows 0, 1, 2")
}

test "nor do they for an addition" {
  var ledger = Ledger()
  _ = ledger.add(by_email([]), rec(ann))
  expect_held(edit ledger, by_email(strangers_and_ann), "it matches rows 0, 1, 2")
}

test "a merge lists every match for the record that it reports, and none for the other" {
  bo = "id=3 email=b@x name=Bo phone="
  var ledger = with_merged(by_email(each([ann, bo], [bo, ann])), taken: [])
  expect_held(edit ledger, by_email(strangers_and_ann), "it matches rows 0, 1, 2")
}

test "a known namesake is listed when the key and a fallback find different records" {
  var ledger = with_corrected(people(two_anns), "phone=111")
  renumbered = people([
    "id=2 email=b@x name=Ann phone=",
    "id=1 email=n@x name=Ann phone=",
    "id=3 email=a@x name=Al phone=",
  ])
  expect_held(edit ledger, renumbered, "it matches rows 0, 1, 2")
}
