// A fix finds one record, but the data can't say whether that's the one that it was written for.

import handfixes { Difference, Identity, Ledger, Source }
import ./helpers {
  ann, by_email, expect_applied, expect_held, expect_retired, ids, import_twice, mistake_returned,
  monday, people, reasons, rec, recs, two_anns, with_corrected, with_merged,
}

// A dataset of one record, whose key is id.
fn just(line: Str, fallbacks: List<Identity> = [["name"]]) -> Source { people([line], fallbacks) }

// Expects an import to leave the data and the ledger alone, and hold the fix for these differences.
fn expect_doubt(edit ledger: Ledger, source: Source, found: Str, instead_of: Str) {
  differences = rec(instead_of)
    .map((field, expected) => Difference { field, expected, found: rec(found)[field] })

  before = ledger.to_json()
  report = import_twice(edit ledger, source)
  expect reasons(report) == [:doubtful_match(0, differences)]
  expect report.records == source.records and ledger.to_json() == before
}

const open_ann = "id=1 name=Ann status=open"
const open_jon = "id=1 name=Jon status=open"

test "a stranger with the corrected name doesn't retire the fix" {
  var ledger = with_corrected(just(open_jon), "name=John")
  stranger = just("id=9 name=John status=open")
  expect_doubt(edit ledger, stranger, "id=9 name=John", instead_of: "id=1 name=Jon")
  expect ledger.confirm(1, stranger) fails :nothing_to_change
  expect ids(ledger.reconcile(just(open_jon)).applied) == [1]
  expect ids(ledger.reconcile(just("id=1 name=John status=open")).retired) == [1]
}

test "a stranger with the corrected key doesn't retire the fix" {
  var ledger = with_corrected(just(open_ann), "id=7")
  stranger = just("id=7 name=Zed status=open")
  expect_doubt(edit ledger, stranger, "id=7 name=Zed", instead_of: "id=1 name=Ann")
  expect ids(ledger.reconcile(just(open_ann)).applied) == [1]
  expect ids(ledger.reconcile(just("id=7 name=Ann status=open")).retired) == [1]
}

test "an old identity lets a fix retire even if it's shared" {
  var ledger = with_corrected(Source(recs([open_ann, "id=2 name=Ann"]), ["id"], [["name"]]), "id=7")
  expect ids(ledger.reconcile(just("id=7 name=Ann")).retired) == [1]
}

test "a corrected identity is an old one once the fix is confirmed on a record that has it" {
  var ledger = with_corrected(just(open_jon), "name=John status=closed")
  ledger.confirm(1, just("id=1 name=John status=open"))
  expect ids(ledger.reconcile(just("id=9 name=John status=closed")).retired) == [1]
}

test "a field that's in several identities is listed once, and only if it differs" {
  fallbacks: List<Identity> = [["name", "town"], ["name"]]
  var ledger = with_corrected(just("id=1 name=Jon town=Ely", fallbacks), "name=John")
  stranger = just("id=9 name=John town=Ely", fallbacks)
  expect_doubt(edit ledger, stranger, "id=9 name=John", instead_of: "id=1 name=Jon")
}

test "a stranger who inherits the key doesn't take a saved correction, or retire it" {
  var ledger = Ledger.from_json(with_corrected(just(open_ann), "status=closed").to_json())
  for stranger in [just("id=1 name=Zed status=open"), just("id=1 name=Zed status=closed")] {
    expect_doubt(edit ledger, stranger, "name=Zed", instead_of: "name=Ann")
    expect "{ledger.reconcile(stranger).review[0].reason}"
      == `row 0 may be another record: name is "Zed" instead of "Ann"`
  }

  moved = just("id=1 name=Zed status=moved")
  expect_doubt(edit ledger, moved, "name=Zed status=moved", instead_of: "name=Ann status=open")
  expect ids(ledger.reconcile(just(open_ann)).applied) == [1]
}

test "a blank name or a new key raises no doubt, but a new name has to be confirmed" {
  var ledger = with_corrected(just(open_ann), "status=closed")
  expect ids(ledger.reconcile(just("id=1 name= status=open")).applied) == [1]
  expect ids(ledger.reconcile(just("id=8 name=Ann status=open")).applied) == [1]
  renamed = just("id=1 name=Anne status=open")
  expect_doubt(edit ledger, renamed, "name=Anne", instead_of: "name=Ann")
  ledger.confirm(1, renamed)
  expect ledger.reconcile(renamed).records == recs(["id=1 name=Anne status=closed"])
}

test "a stranger who inherits the key isn't suppressed" {
  var ledger = Ledger()
  _ = ledger.suppress(just("id=1 name=Test status=open"), 0, based_on: ["status"])
  expect_doubt(edit ledger, just("id=1 name=Zed status=open"), "name=Zed", instead_of: "name=Test")
}

test "one fallback that agrees is enough, but not one that's blank" {
  fallbacks: List<Identity> = [["name"], ["email"]]
  var ledger = with_corrected(just("{open_ann} email=a@x", fallbacks), "status=closed")
  renamed = "id=1 name=Anne status=open"
  expect ids(ledger.reconcile(just("{renamed} email=a@x", fallbacks)).applied) == [1]
  blanked = just("{renamed} email=", fallbacks)
  expect_doubt(edit ledger, blanked, "name=Anne email=", instead_of: "name=Ann email=a@x")
}

test "a fallback with a blank part says nothing" {
  fallbacks: List<Identity> = [["name", "town"]]
  var ledger = with_corrected(just("{open_ann} town=Ely", fallbacks), "status=closed")
  expect ids(ledger.reconcile(just("id=1 name=Zed status=open", fallbacks)).applied) == [1]
}

test "a stored identity that isn't for this source's key counts as a fallback" {
  var ledger = with_corrected(just(open_ann), "status=closed")
  without_fallbacks = just("id=1 name=Zed status=open", fallbacks: [])
  expect_doubt(edit ledger, without_fallbacks, "name=Zed", instead_of: "name=Ann")
  keyed_by_name = Source(recs(["id=8 name=Ann status=open"]), ["name"])
  expect_doubt(edit ledger, keyed_by_name, "id=8", instead_of: "id=1")
}

test "a fix that has retired is only doubted where its mistake would have returned" {
  var ledger = with_corrected(just(open_ann), "status=closed")
  expect ids(ledger.reconcile(just("id=1 name=Ann status=closed")).retired) == [1]
  expect ids(ledger.reconcile(just("id=1 name=Zed status=closed")).retired) == [1]
  expect_doubt(edit ledger, just("id=1 name=Zed status=open"), "name=Zed", instead_of: "name=Ann")
  expect reasons(ledger.reconcile(just(open_ann))) == [:mistake_returned]
}

test "a fix in doubt doesn't conflict with one for the stranger" {
  var ledger = with_corrected(just(open_ann), "status=closed")
  stranger = just("id=1 name=Zed status=open")
  _ = ledger.correct(stranger, 0, rec("status=moved"))
  expect ledger.reconcile(stranger).records == recs(["id=1 name=Zed status=moved"])
  expect ledger.confirm(1, stranger) fails :conflicts_with(2)
  expect ledger.reconcile(just(open_ann)).records == recs(["id=1 name=Ann status=closed"])
}

fn with_wide_key(line: Str) -> Source { Source(recs([line]), ["id", "name"], [["email"]]) }

test "changing the key turns off a fix's doubts until it's confirmed" {
  var ledger = with_corrected(by_email([ann]), "phone=111")
  stranger = with_wide_key("id=1 email=z@x name=Zed phone=")
  expect ledger.reconcile(stranger).records == recs(["id=1 email=z@x name=Zed phone=111"])
  ledger.confirm(1, with_wide_key(ann))
  report = ledger.reconcile(stranger)
  expect report.records == stranger.records and ids(report.missing) == [1]
  expect ledger.fixes[0].missed_imports == 1
}

test "a saved fix is doubted, though nothing in it marks which identities are old" {
  var ledger = Ledger.from_json(`
    {"fixes":[{"id":1,"note":"","action":{"correct":{"name":"John"}},"clues":[
      {"values":{"id":"1"},"namesakes":0},
      {"values":{"name":"John"},"namesakes":0},
      {"values":{"name":"Jon"},"namesakes":1}
    ],"basis":{"name":"Jon"},"is_retired":false}],"last_id":1}
    `)

  expect reasons(ledger.reconcile(people(["id=9 name=John"]))) is [:doubtful_match(0, _)]
  expect ids(ledger.reconcile(people(["id=1 name=John"])).retired) == [1]
}

test "a correction doesn't call a stranger changed, or a returned mistake" {
  var ledger = with_corrected(by_email([ann]), "phone=111")
  doubt = `row 0 may be another record: email is "z@x" instead of "a@x"`
  stranger = by_email(["id=1 email=z@x name=Zed phone=999"])
  expect_held(edit ledger, stranger, doubt + `, phone is "999" instead of ""`)
  expect_retired(edit ledger, by_email(["id=1 email=a@x name=Ann phone=111"]))
  expect_held(edit ledger, by_email(["id=1 email=z@x name=Zed phone="]), doubt)
  expect_retired(edit ledger, by_email(["id=1 email=z@x name=Zed phone=999"]))
  expect_held(edit ledger, by_email([ann]), mistake_returned)
}

test "a field that's in both an identity and the basis is listed once" {
  var ledger = Ledger()
  _ = ledger.suppress(by_email([ann]), 0)
  reason = `row 0 may be another record: email is "z@x" instead of "a@x", `
    + `name is "Zed" instead of "Ann"`
  expect_held(edit ledger, by_email(["id=1 email=z@x name=Zed phone="]), reason)
}

test "a record with only a corrected identity isn't called changed" {
  var ledger = with_corrected(by_email([ann]), "email=n@x phone=111")
  reason = `row 0 may be another record: id is "9" instead of "1", email is "n@x" instead of "a@x"`
  expect_held(edit ledger, by_email(["id=9 email=n@x name=Nia phone="]), reason)
}

// In these tests the source renumbers its records, and a key goes to someone with the same name.

const other_ann = `row 0 may be another record: email is "b@x" instead of "a@x"`

test "a correction doesn't go to a known namesake with its key, unless nothing contradicts that" {
  var ledger = with_corrected(people(two_anns), "phone=111")
  expect_held(edit ledger, people(["id=1 email=b@x name=Ann phone="]), other_ann)
  renumbered = people(["id=7 email=a@x name=Ann phone=", "id=8 email=b@x name=Ann phone="])
  corrected = ["id=7 email=a@x name=Ann phone=111", "id=8 email=b@x name=Ann phone="]
  expect_applied(edit ledger, renumbered, giving: corrected)
  no_email = people(["id=1 email= name=Ann phone="])
  expect_applied(edit ledger, no_email, giving: ["id=1 email= name=Ann phone=111"])
}

test "a suppression doesn't leave out a known namesake with its key" {
  var ledger = Ledger()
  _ = ledger.suppress(people(two_anns), 0, based_on: ["name"])
  expect_held(edit ledger, people(["id=1 email=b@x name=Ann phone="]), other_ann)
}

test "a merge doesn't leave out a known namesake with its duplicate's key" {
  three_anns = people([ann, "id=2 email=a2@x name=Ann phone=", "id=3 email=b@x name=Ann phone=777"])
  var ledger = with_merged(three_anns, taken: [])
  reason = `row 1 may be another record: email is "b@x" instead of "a2@x"`
  expect_held(edit ledger, people([ann, "id=2 email=b@x name=Ann phone=777"]), reason)
}

const jon_and_john: List<Str> = [
  "id=1 email=a@x name=Jon phone=",
  "id=2 email=b@x name=John phone=",
]

test "a correction doesn't retire on a record that always had the corrected name" {
  var ledger = with_corrected(people(jon_and_john), "name=John")
  only_john = people(["id=1 email=b@x name=John phone="])
  expect_held(edit ledger, only_john, other_ann + `, name is "John" instead of "Jon"`)
  mended = people(["id=1 email=a@x name=John phone=", "id=2 email=b@x name=John phone="])
  expect_retired(edit ledger, mended)
}

test "a corrected fallback doesn't contradict the key, even if it's shared" {
  var ledger = with_corrected(people(jon_and_john, [["name"]]), "name=John")
  renamed = ["id=1 email=a@x name=John phone=", "id=2 email=b@x name=John phone="]
  expect_retired(edit ledger, people(renamed, [["name"]]))
}

test "a name vouches for a record with a new e-mail address only until someone shares it" {
  var ledger = with_corrected(people([ann]), "phone=111")
  new_email = people(["id=1 email=n@x name=Ann phone="])
  expect_applied(edit ledger, new_email, giving: ["id=1 email=n@x name=Ann phone=111"])

  lines = ["id=1 email=n@x name=Ann phone=", "id=2 email=c@x name=Ann phone="]
  expect_held(
    edit ledger,
    people(lines),
    `row 0 may be another record: email is "n@x" instead of "a@x"`,
  )
  ledger.confirm(1, people(lines))
  corrected = ["id=1 email=n@x name=Ann phone=111", "id=2 email=c@x name=Ann phone="]
  expect_applied(edit ledger, people(lines), giving: corrected)
}

// The rest are about merges, either of whose records can be doubtful.

const pair: List<Str> = [ann, "id=2 email=b@x name=Ann phone=555"]
const zed = "id=2 email=z@x name=Zed phone=999"

const zed_is_doubted = `row 1 may be another record: email is "z@x" instead of "b@x", `
  + `phone is "999" instead of "555"`

test "a merge names a stranger in its duplicate's place, even if the kept record has changed" {
  var ledger = with_merged(by_email(pair), ["phone"])
  expect_held(edit ledger, by_email([ann, zed]), zed_is_doubted)
  expect_held(edit ledger, by_email(["id=1 email=a@x name=Ann phone=222", zed]), zed_is_doubted)
  changed = `row 1 has changed: phone is "999" instead of "555"`
  expect_held(edit ledger, by_email([ann, "id=2 email=b@x name=Ann phone=999"]), changed)
}

test "a merge that has retired doesn't take a stranger for its returned duplicate" {
  var ledger = with_merged(by_email(pair), ["phone"])
  expect_retired(edit ledger, by_email(["id=1 email=a@x name=Ann phone=555"]))
  expect_held(edit ledger, by_email(["id=1 email=a@x name=Ann phone=555", zed]), zed_is_doubted)
  expect_held(edit ledger, by_email(pair), mistake_returned)
}

test "a merge names its kept record if both are doubtful" {
  var ledger = with_merged(by_email(pair), ["phone"])
  if each(false, true) {
    expect_retired(edit ledger, by_email(["id=1 email=a@x name=Ann phone=555"]))
  }

  reason =
    `row 0 may be another record: email is "y@x" instead of "a@x", phone is "7" instead of ""`
  strangers = by_email(["id=1 email=y@x name=Yan phone=7", "id=2 email=z@x name=Zed phone=555"])
  expect_held(edit ledger, strangers, reason)
}

test "a merge doesn't retire on a doubtful match" {
  var ledger = with_merged(monday())
  email = each("z@x", "b@x")
  reason = "row 0 may be another record: email is \"{email}\" instead of \"a@x\""
  expect_held(edit ledger, by_email(["id=1 email={email} phone=555"]), reason)
  expect ids(ledger.reconcile(monday()).applied) == [1]
}

test "a merge that takes the only fallback is doubted when the source makes it" {
  lines = [ann, "id=2 email=b@x name=Ann phone=555"]
  var ledger = with_merged(by_email(lines), ["email"])
  expect_applied(edit ledger, by_email(lines), giving: ["id=1 email=b@x name=Ann phone="])
  merged = by_email(["id=1 email=b@x name=Ann phone="])
  expect_held(edit ledger, merged, `row 0 may be another record: email is "b@x" instead of "a@x"`)
}
