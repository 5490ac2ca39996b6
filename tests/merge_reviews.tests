import handfixes { Ledger }
import ./customers { customers, expect_held, expect_retired, monday, records, with_merge }
import ./helpers { ids, rec }

test "a confirmed merge takes the duplicate's present values" {
  var ledger = with_merge()
  lines = ["1,a@x,", "2,b@x,556"]
  expect_held(edit ledger, lines, `row 1 has changed: phone is "556" instead of "555"`)
  ledger.confirm(1, customers(lines))
  expect ledger.reconcile(customers(lines)).records == records(["1,a@x,556"])
}

test "a reviewer picks the duplicate if it matches several rows" {
  var ledger = with_merge()
  doubt = `row 0 may be another record: email is "z@x" instead of "a@x"`
  expect_held(edit ledger, ["1,z@x,", "2,b@x,555"], doubt)

  lines = ["1,a@x,", "5,b@x,555", "6,b@x,555"]
  expect_held(edit ledger, lines, "it matches rows 1, 2")
  expect ledger.confirm(1, customers(lines), row: each(none, some(0))) fails :row_needed
  ledger.confirm(1, customers(lines), duplicate_row: 2)
  expect ledger.reconcile(customers(lines)).records == records(["1,a@x,555", "5,b@x,555"])
}

test "a reviewer picks the kept record, or both, if they match nothing" {
  var ledger = with_merge()
  source = customers(["2,b@x,555", "7,y@x,1"])
  expect ledger.confirm(1, source, duplicate_row: 0) fails :row_needed
  ledger.confirm(1, source, row: 1)
  expect ledger.reconcile(source).records == records(["7,y@x,555"])

  strangers = customers(["8,p@x,8", "9,q@x,9"])
  ledger.confirm(1, strangers, row: 0, duplicate_row: 1)
  expect ledger.reconcile(strangers).records == records(["8,p@x,9"])
}

test "confirming brings a retired merge back" {
  var ledger = with_merge()
  expect_retired(edit ledger, ["1,a@x,555"])
  ledger.confirm(1, monday())
  expect ids(ledger.reconcile(monday()).applied) == [1]
}

test "a confirmed merge watches the same fields as before" {
  var ledger = Ledger()
  _ = ledger.merge(monday(), 0, 1, also_based_on: ["phone"])
  ledger.confirm(1, customers(["1,a@x,1", "2,b@x,2"]))
  expect_held(edit ledger, ["1,a@x,", "2,b@x,2"], `row 0 has changed: phone is "" instead of "1"`)
  expect_held(edit ledger, ["1,a@x,1", "2,b@x,"], `row 1 has changed: phone is "" instead of "2"`)
}

test "confirming a merge is refused for the same causes as writing one, and changes nothing" {
  var ledger = with_merge()
  _ = ledger.suppress(monday(), 2)
  before = ledger.to_json()
  expect ledger.confirm(1, monday(), row: 1) fails :same_row
  expect ledger.confirm(1, customers(["2,a@x,555"])) fails :same_row
  expect ledger.confirm(1, monday(), row: 3) fails :no_such_row(3)
  expect ledger.confirm(1, monday(), duplicate_row: -1) fails :no_such_row(-1)
  expect ledger.confirm(1, customers(["1,a@x,", ",,5"]), duplicate_row: 1) fails :not_identifiable
  expect ledger.confirm(1, monday(), row: 2) fails :conflicts_with(2)
  expect ledger.to_json() == before
}

test "another fix can't be confirmed into a conflict with a merge, or with a duplicate's row" {
  var ledger = with_merge()
  _ = ledger.suppress(monday(), 2)
  _ = ledger.correct(monday(), 2, rec("phone=999"))
  _ = ledger.add(monday(), rec("id=9"))
  expect ledger.confirm(2, monday(), row: 0) fails :conflicts_with(1)
  expect ledger.confirm(3, monday(), row: each(0, 1)) fails :conflicts_with(1)
  expect ledger.confirm(each(2, 3, 4), monday(), duplicate_row: 1) fails :not_a_merge
}
