import handfixes { Ledger }
import ./helpers { by_email, expect_held, expect_retired, ids, monday, rec, recs, with_merged }

test "a confirmed merge takes the duplicate's present values" {
  var ledger = with_merged(monday())
  lines = ["id=1 email=a@x phone=", "id=2 email=b@x phone=556"]
  expect_held(edit ledger, by_email(lines), `row 1 has changed: phone is "556" instead of "555"`)
  ledger.confirm(1, by_email(lines))
  expect ledger.reconcile(by_email(lines)).records == recs(["id=1 email=a@x phone=556"])
}

test "a reviewer picks the duplicate if it matches several rows" {
  var ledger = with_merged(monday())
  doubt = `row 0 may be another record: email is "z@x" instead of "a@x"`
  expect_held(edit ledger, by_email(["id=1 email=z@x phone=", "id=2 email=b@x phone=555"]), doubt)

  lines = ["id=1 email=a@x phone=", "id=5 email=b@x phone=555", "id=6 email=b@x phone=555"]
  expect_held(edit ledger, by_email(lines), "it matches rows 1, 2")
  expect ledger.confirm(1, by_email(lines), row: each(none, some(0))) fails :row_needed
  ledger.confirm(1, by_email(lines), duplicate_row: 2)
  expect ledger.reconcile(by_email(lines)).records
    == recs(["id=1 email=a@x phone=555", "id=5 email=b@x phone=555"])
}

test "a reviewer picks the kept record, or both, if they match nothing" {
  var ledger = with_merged(monday())
  source = by_email(["id=2 email=b@x phone=555", "id=7 email=y@x phone=1"])
  expect ledger.confirm(1, source, duplicate_row: 0) fails :row_needed
  ledger.confirm(1, source, row: 1)
  expect ledger.reconcile(source).records == recs(["id=7 email=y@x phone=555"])

  strangers = by_email(["id=8 email=p@x phone=8", "id=9 email=q@x phone=9"])
  ledger.confirm(1, strangers, row: 0, duplicate_row: 1)
  expect ledger.reconcile(strangers).records == recs(["id=8 email=p@x phone=9"])
}

test "confirming brings a retired merge back" {
  var ledger = with_merged(monday())
  expect_retired(edit ledger, by_email(["id=1 email=a@x phone=555"]))
  ledger.confirm(1, monday())
  expect ids(ledger.reconcile(monday()).applied) == [1]
}

test "a confirmed merge watches the same fields as before" {
  var ledger = Ledger()
  _ = ledger.merge(monday(), 0, 1, also_based_on: ["phone"])
  ledger.confirm(1, by_email(["id=1 email=a@x phone=1", "id=2 email=b@x phone=2"]))
  kept_blanked = by_email(["id=1 email=a@x phone=", "id=2 email=b@x phone=2"])
  expect_held(edit ledger, kept_blanked, `row 0 has changed: phone is "" instead of "1"`)
  duplicate_blanked = by_email(["id=1 email=a@x phone=1", "id=2 email=b@x phone="])
  expect_held(edit ledger, duplicate_blanked, `row 1 has changed: phone is "" instead of "2"`)
}

test "confirming a merge is refused for the same causes as writing one, and changes nothing" {
  var ledger = with_merged(monday())
  _ = ledger.suppress(monday(), 2)
  before = ledger.to_json()
  expect ledger.confirm(1, monday(), row: 1) fails :same_row
  expect ledger.confirm(1, by_email(["id=2 email=a@x phone=555"])) fails :same_row
  expect ledger.confirm(1, monday(), row: 3) fails :no_such_row(3)
  expect ledger.confirm(1, monday(), duplicate_row: -1) fails :no_such_row(-1)
  with_blank = by_email(["id=1 email=a@x phone=", "id= email= phone=5"])
  expect ledger.confirm(1, with_blank, duplicate_row: 1) fails :not_identifiable
  expect ledger.confirm(1, monday(), row: 2) fails :conflicts_with(2)
  expect ledger.to_json() == before
}

test "another fix can't be confirmed into a conflict with a merge, or with a duplicate's row" {
  var ledger = with_merged(monday())
  _ = ledger.suppress(monday(), 2)
  _ = ledger.correct(monday(), 2, rec("phone=999"))
  _ = ledger.add(monday(), rec("id=9"))
  expect ledger.confirm(2, monday(), row: 0) fails :conflicts_with(1)
  expect ledger.confirm(3, monday(), row: each(0, 1)) fails :conflicts_with(1)
  expect ledger.confirm(each(2, 3, 4), monday(), duplicate_row: 1) fails :not_a_merge
}
