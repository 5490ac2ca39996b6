import handfixes { Ledger, Merged }
import ./customers {
  customers, expect_held, expect_missing, expect_retired, monday, records, with_merge,
}
import ./contacts { Book, contacts }
import ./helpers { ids, people, recs }

test "a merge leaves the duplicate out, and follows both records to new keys and rows" {
  var ledger = with_merge()
  first = ledger.reconcile(monday())
  expect first.records == records(["1,a@x,555", "3,c@x,777"])
  expect first.applied.map(fix => fix.note) == ["signed up twice"]
  expect first.merged == [Merged { id: 1, duplicate_row: 1, kept_row: 0 }]

  ledger = Ledger.from_json(ledger.to_json())
  second = ledger.reconcile(customers(["8,b@x,555", "9,a@x,"]))
  expect second.records == records(["9,a@x,555"]) and second.origins == [:source(1)]
  expect second.merged == [Merged { id: 1, duplicate_row: 0, kept_row: 1 }]
}

test "a merge takes even a blank or absent value" {
  var ledger = Ledger()
  source = people(["id=1 phone=555", each("id=2 phone=", "id=2")])
  _ = ledger.merge(source, 0, 1, ["phone"])
  expect ledger.reconcile(source).records == recs(["id=1 phone="])
}

test "several duplicates go into one record, and are reported oldest first" {
  var ledger = Ledger()
  _ = ledger.merge(monday(), 1, 2, ["phone"])
  _ = ledger.merge(monday(), 1, 0, ["email"])
  report = ledger.reconcile(monday())
  expect report.records == records(["2,a@x,777"])
  expect report.merged.map(item => (item.id, item.duplicate_row)) == [(1, 2), (2, 0)]
}

test "a merge needs two different rows that can be identified" {
  var ledger = Ledger()
  source = customers(["1,a@x,", "2,b@x,555", "2,b@x,555"])
  expect ledger.merge(source, 0, 0) fails :same_row
  expect ledger.merge(source, 0, 3) fails :no_such_row(3)
  expect ledger.merge(source, -1, 0) fails :no_such_row(-1)
  expect ledger.merge(source, 0, 1) fails :not_identifiable
  expect ledger.merge(source, 1, 0) fails :not_identifiable
  expect ledger.to_json() == Ledger().to_json()
}

test "a duplicate stays in the data while the kept record is gone" {
  var ledger = with_merge()
  line = each("2,b@x,555", "2,b@x,556", "2,z@x,555")
  expect_held(edit ledger, [line], "row 0 was merged into a record that has gone")
  expect_missing(edit ledger, [])
  expect ids(ledger.reconcile(monday()).applied) == [1]
}

test "a merge is held if either record has changed or is doubtful, and a doubt comes first" {
  var ledger = with_merge()
  (kept, duplicate, reason) = each(
    ("1,a@x,", "2,b@x,556", `row 1 has changed: phone is "556" instead of "555"`),
    ("1,a@x,555", "2,b@x,555", `row 0 has changed: phone is "555" instead of ""`),
    ("1,z@x,", "2,b@x,555", `row 0 may be another record: email is "z@x" instead of "a@x"`),
    ("1,a@x,", "2,z@x,555", `row 1 may be another record: email is "z@x" instead of "b@x"`),
    ("1,z@x,", "2,b@x,556", `row 0 may be another record: email is "z@x" instead of "a@x"`),
    ("1,a@x,111", "2,z@x,555", `row 1 may be another record: email is "z@x" instead of "b@x"`),
    ("1,a@x,111", "2,b@x,556", `row 0 has changed: phone is "111" instead of ""`),
  )

  expect_held(edit ledger, [kept, duplicate], reason)
  expect ids(ledger.reconcile(monday()).applied) == [1]
}

test "a merge watches the other fields that it names, in both records, and no more" {
  var ledger = Ledger()
  _ = ledger.merge(monday(), 0, 1, also_based_on: ["phone"])
  (kept, duplicate, reason) = each(
    ("1,a@x,1", "2,b@x,555", `row 0 has changed: phone is "1" instead of ""`),
    ("1,a@x,", "2,b@x,", `row 1 has changed: phone is "" instead of "555"`),
  )

  expect_held(edit ledger, [kept, duplicate], reason)
  ledger = with_merge(taken: [])
  expect ledger.reconcile(customers([kept, duplicate])).records == records([kept])
}

test "several matches for either record come before any other reason" {
  var ledger = with_merge()
  expect_held(edit ledger, ["1,a@x,", "5,b@x,555", "6,b@x,555"], "it matches rows 1, 2")
  expect_held(edit ledger, ["1,a@x,1", "5,b@x,555", "6,b@x,555"], "it matches rows 1, 2")
  expect_held(edit ledger, ["5,b@x,555", "6,b@x,555"], "it matches rows 0, 1")
  expect_held(edit ledger, ["5,b@x,555", "6,b@x,555", "7,a@x,", "8,a@x,"], "it matches rows 2, 3")
}

test "a merge retires once the source has made it, and is held if the duplicate returns" {
  var ledger = with_merge()
  expect_held(edit ledger, ["1,a@x,"], "row 0 took values from a duplicate that has gone")
  expect_retired(edit ledger, [each("1,a@x,555", "2,a@x,555")])

  returned = "it had retired, but the source has gone back to how it was"
  expect_held(edit ledger, ["1,a@x,555", "2,b@x,555"], returned)
  expect_held(edit ledger, ["1,a@x,", "2,b@x,555"], returned)
  expect_held(edit ledger, ["1,a@x,", "2,b@x,556"], returned)
  doubt = `row 0 may be another record: email is "z@x" instead of "a@x"`
  expect_held(edit ledger, ["1,z@x,", "2,b@x,556"], doubt)

  expect_retired(edit ledger, [])
  expect_retired(edit ledger, [each("1,a@x,", "2,b@x,555", "2,a@x,")])
  expect_retired(edit ledger, ["1,a@x,", "5,b@x,555", "6,b@x,555"])
}

test "a merge doesn't retire on a doubtful match" {
  var ledger = with_merge()
  email = each("z@x", "b@x")
  reason = "row 0 may be another record: email is \"{email}\" instead of \"a@x\""
  expect_held(edit ledger, ["1,{email},555"], reason)
  expect ids(ledger.reconcile(monday()).applied) == [1]
}

test "a merge that takes nothing is missing while its duplicate is" {
  var ledger = with_merge(taken: [])
  expect_missing(edit ledger, ["1,a@x,"])
  expect_missing(edit ledger, ["2,a@x,555"])
  expect ledger.reconcile(monday()).records == records(["1,a@x,", "3,c@x,777"])
}

test "so is one that takes only what the kept record had" {
  var ledger = Ledger()
  _ = ledger.merge(customers(["1,a@x,555", "2,b@x,555"]), 0, 1, ["phone"])
  expect_missing(edit ledger, [each("1,a@x,555", "1,a@x,", "1,z@x,555")])
}

test "records that share a fallback aren't taken for each other" {
  var ledger = Ledger()
  _ = ledger.merge(customers(["1,a@x,", "2,a@x,555"]), 0, 1, ["phone"])
  expect_held(edit ledger, ["2,a@x,555"], "row 0 was merged into a record that has gone")
  expect_held(edit ledger, ["1,a@x,"], "row 0 took values from a duplicate that has gone")
}

test "a merge learns the namesakes of both records" {
  var ledger = with_merge()
  _ = ledger.reconcile(customers(["1,a@x,", "2,b@x,555", "5,a@x,", "6,b@x,555"]))
  ledger = Ledger.from_json(ledger.to_json())
  expect_missing(edit ledger, ["5,a@x,", "6,b@x,555"])
}

test "it learns one record's namesakes while the other matches several rows" {
  var ledger = with_merge()
  _ = ledger.reconcile(customers(["7,a@x,", "8,a@x,", "2,b@x,555", "6,b@x,555"]))
  reason = "row 0 took values from a duplicate that has gone"
  expect_held(edit ledger, ["1,a@x,", "6,b@x,555"], reason)
}

test "a merge takes a misspelt field as a blank" {
  var book = Book { fallbacks: [["email"]] }
  lines = ["1,a@x,Ann,", "2,b@x,Ann,555"]
  book.merge(lines, ["phnoe"])
  report = book.reconcile(lines)
  expect report.records == recs(["id=1 email=a@x name=Ann phone= phnoe="])
  expect ids(report.applied) == [1]
}
