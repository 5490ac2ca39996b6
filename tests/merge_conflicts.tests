import handfixes { Ledger }
import ./helpers { ann, by_email, ids, monday, reasons, rec, recs, with_merged }

test "a new fix that would conflict with a merge is refused" {
  var ledger = with_merged(monday())
  expect ledger.suppress(monday(), 0) fails :conflicts_with(1)
  for (duplicate, kept) in [(0, 2), (2, 1), (1, 2), (1, 0), (0, 1)] {
    expect ledger.merge(monday(), kept, duplicate) fails :conflicts_with(1)
  }

  expect ledger.merge(monday(), 0, 2, ["phone"]) fails :conflicts_with(1)
  expect ledger.correct(monday(), each(0, 1), rec("phone=999")) fails :conflicts_with(1)
  expect ledger.to_json() == with_merged(monday()).to_json()
}

test "so is asking for the kept record's source value back" {
  var ledger = with_merged(monday())
  values = rec(each("phone=", "phone= email=ann@x"))
  expect ledger.correct(monday(), 0, values) fails :conflicts_with(1)
}

test "a new merge that would conflict with a suppression or a correction is refused" {
  var suppressed = Ledger(), corrected = Ledger()
  _ = suppressed.suppress(monday(), 0)
  expect suppressed.merge(monday(), 0, 1) fails :conflicts_with(1)

  _ = corrected.correct(monday(), each(0, 1), rec("phone=999"))
  expect corrected.merge(monday(), 0, 1, ["phone"]) fails :conflicts_with(1)
  expect corrected.merge(monday(), 0, 1, also_based_on: ["phone"]) == 2
}

test "other fixes to the kept record apply alongside a merge" {
  var ledger = with_merged(monday())
  _ = ledger.merge(monday(), 0, 2)
  _ = ledger.correct(monday(), 0, rec("email=ann@x"))
  report = ledger.reconcile(monday())
  expect report.records == recs(["id=1 email=ann@x phone=555"]) and ids(report.applied) == [1, 2, 3]
}

test "so do those that give a taken field the same value" {
  var ledger = with_merged(monday())
  source =
    by_email(["id=1 email=a@x phone=", "id=2 email=b@x phone=555", "id=3 email=c@x phone=555"])
  _ = ledger.merge(source, 0, 2, ["phone"])
  _ = ledger.correct(source, 0, rec("phone=555"))
  report = ledger.reconcile(source)
  expect report.records == recs(["id=1 email=a@x phone=555"]) and ids(report.applied) == [1, 2, 3]
}

test "fixes to the duplicate count as applied, and don't reach the kept record" {
  var ledger = with_merged(monday())
  _ = ledger.correct(monday(), 1, rec("email=bo@x"))
  _ = ledger.suppress(monday(), 1)
  report = ledger.reconcile(monday())
  expect report.records == recs(["id=1 email=a@x phone=555", "id=3 email=c@x phone=777"])
    and ids(report.applied) == [1, 2, 3]
}

test "a suppression of the kept record applies, and holds the merge" {
  var ledger = with_merged(monday())
  expect ledger.suppress(by_email(["id=1 email=a@x phone=", "id=3 email=c@x phone=777"]), 0) == 2
  report = ledger.reconcile(monday())
  expect report.records == recs(["id=2 email=b@x phone=555", "id=3 email=c@x phone=777"])
  expect ids(report.applied) == [2] and reasons(report) == [:conflict(0, [2])]
}

test "merges that form a chain are both held" {
  var ledger = with_merged(monday())
  expect ledger.merge(by_email(["id=1 email=a@x phone=", "id=3 email=c@x phone=777"]), 1, 0) == 2
  report = ledger.reconcile(monday())
  expect report.records == monday().records and report.merged.is_empty()
  expect reasons(report) == [:conflict(0, [2]), :conflict(0, [1])]
}

test "a merge and a correction that disagree are both held" {
  var ledger = with_merged(monday())
  (row, line) = each((0, "id=1 email=a@x phone="), (1, "id=2 email=b@x phone=555"))
  _ = ledger.correct(by_email([line]), 0, rec("phone=999"))
  report = ledger.reconcile(monday())
  expect report.records == monday().records
  expect reasons(report) == [:conflict(row, [2]), :conflict(row, [1])]
}

test "a merge's conflict lists the fixes on both of its rows, oldest first" {
  var ledger = with_merged(monday())
  _ = ledger.merge(by_email(["id=2 email=b@x phone=555", "id=3 email=c@x phone=777"]), 1, 0)
  _ = ledger.correct(by_email(["id=1 email=a@x phone="]), 0, rec("phone=999"))
  report = ledger.reconcile(monday())
  expect report.records == monday().records
  expect reasons(report) == [:conflict(0, [2, 3]), :conflict(1, [1]), :conflict(0, [1])]
}

test "merges of two records into each other are both held, and name each other once" {
  var ledger = with_merged(monday())
  _ = ledger.merge(by_email(["id=1 email=a@x phone=", "id=2 email=b@x phone=556"]), 1, 0)
  report = ledger.reconcile(monday())
  expect report.records == monday().records
  expect reasons(report) == [:conflict(0, [2]), :conflict(1, [1])]
}
