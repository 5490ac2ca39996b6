import handfixes { Ledger, Merged }
import ./helpers {
  ann, by_email, expect_held, expect_missing, expect_retired, ids, import_twice, mistake_returned,
  monday, people, recs, with_merged,
}

test "a merge leaves the duplicate out, and follows both records to new keys and rows" {
  var ledger = with_merged(monday())
  first = ledger.reconcile(monday())
  expect first.records == recs(["id=1 email=a@x phone=555", "id=3 email=c@x phone=777"])
  expect first.applied.map(fix => fix.note) == ["signed up twice"]
  expect first.merged == [Merged { id: 1, duplicate_row: 1, kept_row: 0 }]

  ledger = Ledger.from_json(ledger.to_json())
  second = ledger.reconcile(by_email(["id=8 email=b@x phone=555", "id=9 email=a@x phone="]))
  expect second.records == recs(["id=9 email=a@x phone=555"]) and second.origins == [:source(1)]
  expect second.merged == [Merged { id: 1, duplicate_row: 0, kept_row: 1 }]
}

test "a merge takes even a blank or absent value" {
  var ledger = Ledger()
  source = people(["id=1 phone=555", each("id=2 phone=", "id=2")])
  _ = ledger.merge(source, 0, 1, ["phone"])
  expect ledger.reconcile(source).records == recs(["id=1 phone="])
}

test "several duplicates go into one record, and are reported oldest first" {
  var ledger = Ledger()
  _ = ledger.merge(monday(), 1, 2, ["phone"])
  _ = ledger.merge(monday(), 1, 0, ["email"])
  report = ledger.reconcile(monday())
  expect report.records == recs(["id=2 email=a@x phone=777"])
  expect report.merged.map(item => (item.id, item.duplicate_row)) == [(1, 2), (2, 0)]
}

test "a merge needs two different rows that can be identified" {
  var ledger = Ledger()
  source =
    by_email(["id=1 email=a@x phone=", "id=2 email=b@x phone=555", "id=2 email=b@x phone=555"])
  expect ledger.merge(source, 0, 0) fails :same_row
  expect ledger.merge(source, 0, 3) fails :no_such_row(3)
  expect ledger.merge(source, -1, 0) fails :no_such_row(-1)
  expect ledger.merge(source, 0, 1) fails :not_identifiable
  expect ledger.merge(source, 1, 0) fails :not_identifiable
  expect ledger.to_json() == Ledger().to_json()
}

test "a duplicate stays in the data while the kept record is gone" {
  var ledger = with_merged(monday())
  line = each("id=2 email=b@x phone=555", "id=2 email=b@x phone=556", "id=2 email=z@x phone=555")
  expect_held(edit ledger, by_email([line]), "row 0 was merged into a record that has gone")
  expect_missing(edit ledger, by_email([]))
  expect ids(ledger.reconcile(monday()).applied) == [1]
}

test "a merge is held if either record has changed or is doubtful, and a doubt comes first" {
  var ledger = with_merged(monday())
  kept_is_doubted = `row 0 may be another record: email is "z@x" instead of "a@x"`
  duplicate_is_doubted = `row 1 may be another record: email is "z@x" instead of "b@x"`
  (kept, duplicate, reason) = each(
    (
      "email=a@x phone=",
      "email=b@x phone=556",
      `row 1 has changed: phone is "556" instead of "555"`,
    ),
    (
      "email=a@x phone=555",
      "email=b@x phone=555",
      `row 0 has changed: phone is "555" instead of ""`,
    ),
    ("email=z@x phone=", "email=b@x phone=555", kept_is_doubted),
    ("email=a@x phone=", "email=z@x phone=555", duplicate_is_doubted),
    ("email=z@x phone=", "email=b@x phone=556", kept_is_doubted),
    ("email=a@x phone=111", "email=z@x phone=555", duplicate_is_doubted),
    (
      "email=a@x phone=111",
      "email=b@x phone=556",
      `row 0 has changed: phone is "111" instead of ""`,
    ),
  )

  expect_held(edit ledger, by_email(["id=1 {kept}", "id=2 {duplicate}"]), reason)
  expect ids(ledger.reconcile(monday()).applied) == [1]
}

test "a merge watches the other fields that it names, in both records, and no more" {
  var ledger = Ledger()
  _ = ledger.merge(monday(), 0, 1, also_based_on: ["phone"])
  (kept, duplicate, reason) = each(
    (
      "id=1 email=a@x phone=1",
      "id=2 email=b@x phone=555",
      `row 0 has changed: phone is "1" instead of ""`,
    ),
    (
      "id=1 email=a@x phone=",
      "id=2 email=b@x phone=",
      `row 1 has changed: phone is "" instead of "555"`,
    ),
  )

  expect_held(edit ledger, by_email([kept, duplicate]), reason)
  ledger = with_merged(monday(), taken: [])
  expect ledger.reconcile(by_email([kept, duplicate])).records == recs([kept])
}

const two_duplicates: List<Str> = ["id=5 email=b@x phone=555", "id=6 email=b@x phone=555"]

test "several matches for either record come before any other reason" {
  var ledger = with_merged(monday())
  for kept in ["id=1 email=a@x phone=", "id=1 email=a@x phone=1"] {
    expect_held(edit ledger, by_email([kept] + two_duplicates), "it matches rows 1, 2")
  }

  expect_held(edit ledger, by_email(two_duplicates), "it matches rows 0, 1")
  two_of_each = by_email(two_duplicates + ["id=7 email=a@x phone=", "id=8 email=a@x phone="])
  expect_held(edit ledger, two_of_each, "it matches rows 2, 3")
}

test "a merge retires once the source has made it, and is held if the duplicate returns" {
  var ledger = with_merged(monday())
  only_kept = by_email(["id=1 email=a@x phone="])
  expect_held(edit ledger, only_kept, "row 0 took values from a duplicate that has gone")
  merged = each("id=1 email=a@x phone=555", "id=2 email=a@x phone=555")
  expect_retired(edit ledger, by_email([merged]))

  both_with_phone = by_email(["id=1 email=a@x phone=555", "id=2 email=b@x phone=555"])
  expect_held(edit ledger, both_with_phone, mistake_returned)
  as_written = by_email(["id=1 email=a@x phone=", "id=2 email=b@x phone=555"])
  expect_held(edit ledger, as_written, mistake_returned)
  new_phone = by_email(["id=1 email=a@x phone=", "id=2 email=b@x phone=556"])
  expect_held(edit ledger, new_phone, mistake_returned)
  doubt = `row 0 may be another record: email is "z@x" instead of "a@x"`
  expect_held(edit ledger, by_email(["id=1 email=z@x phone=", "id=2 email=b@x phone=556"]), doubt)

  expect_retired(edit ledger, by_email([]))
  lone = each("id=1 email=a@x phone=", "id=2 email=b@x phone=555", "id=2 email=a@x phone=")
  expect_retired(edit ledger, by_email([lone]))
  expect_retired(edit ledger, by_email(["id=1 email=a@x phone="] + two_duplicates))
}

test "a merge that takes nothing is missing while its duplicate is" {
  var ledger = with_merged(monday(), taken: [])
  expect_missing(edit ledger, by_email(["id=1 email=a@x phone="]))
  expect_missing(edit ledger, by_email(["id=2 email=a@x phone=555"]))
  expect ledger.reconcile(monday()).records
    == recs(["id=1 email=a@x phone=", "id=3 email=c@x phone=777"])
}

test "so is one that takes only what the kept record had" {
  var ledger = Ledger()
  same_phone = by_email(["id=1 email=a@x phone=555", "id=2 email=b@x phone=555"])
  _ = ledger.merge(same_phone, 0, 1, ["phone"])
  kept = each("id=1 email=a@x phone=555", "id=1 email=a@x phone=", "id=1 email=z@x phone=555")
  expect_missing(edit ledger, by_email([kept]))
}

test "records that share a fallback aren't taken for each other" {
  var ledger = Ledger()
  _ = ledger.merge(by_email(["id=1 email=a@x phone=", "id=2 email=a@x phone=555"]), 0, 1, ["phone"])
  only_duplicate = by_email(["id=2 email=a@x phone=555"])
  expect_held(edit ledger, only_duplicate, "row 0 was merged into a record that has gone")
  only_kept = by_email(["id=1 email=a@x phone="])
  expect_held(edit ledger, only_kept, "row 0 took values from a duplicate that has gone")
}

test "a merge learns the namesakes of both records" {
  var ledger = with_merged(monday())
  with_namesakes = by_email([
    "id=1 email=a@x phone=",
    "id=2 email=b@x phone=555",
    "id=5 email=a@x phone=",
    "id=6 email=b@x phone=555",
  ])
  _ = ledger.reconcile(with_namesakes)
  ledger = Ledger.from_json(ledger.to_json())
  expect_missing(edit ledger, by_email(["id=5 email=a@x phone=", "id=6 email=b@x phone=555"]))
}

test "it learns one record's namesakes while the other matches several rows" {
  var ledger = with_merged(monday())
  crowded = by_email([
    "id=7 email=a@x phone=",
    "id=8 email=a@x phone=",
    "id=2 email=b@x phone=555",
    "id=6 email=b@x phone=555",
  ])
  _ = ledger.reconcile(crowded)
  reason = "row 0 took values from a duplicate that has gone"
  expect_held(edit ledger, by_email(["id=1 email=a@x phone=", "id=6 email=b@x phone=555"]), reason)
}

test "a merge takes a misspelt field as a blank" {
  lines = [ann, "id=2 email=b@x name=Ann phone=555"]
  var ledger = with_merged(by_email(lines), ["phnoe"])
  report = import_twice(edit ledger, by_email(lines))
  expect report.records == recs(["id=1 email=a@x name=Ann phone= phnoe="])
  expect ids(report.applied) == [1]
}
