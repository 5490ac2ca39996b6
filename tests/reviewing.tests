import handfixes { Difference, Ledger, Reason }
import ./helpers { ids, people, reasons, rec, recs, with_city_fixed }

test "a confirmed fix applies again, until the source next changes" {
  var ledger = with_city_fixed()
  source = people(["id=1 name=Ann city=Baath"])
  ledger.confirm(1, source)
  expect ledger.reconcile(source).records == recs(["id=1 name=Ann city=Bath"])
  expect ledger.reconcile(people(["id=1 name=Ann city=Bth"])).review.size == 1
}

test "a reviewer picks the record for a fix that matches several or none" {
  var ledger = with_city_fixed()
  name = each("Ann", "Anne")
  source = people(["id=7 name={name} city=Bth", "id=8 name={name} city=Bth"])
  expect ledger.confirm(1, source) fails :row_needed
  ledger.confirm(1, source, row: 1)
  expect ledger.reconcile(source).records.map(record => record["city"]) == ["Bth", "Bath"]
}

test "confirming brings a retired fix back" {
  var ledger = with_city_fixed()
  _ = ledger.reconcile(people(["id=1 city=Bath"]))
  source = people(["id=1 city=Bth"])
  expect reasons(ledger.reconcile(source)) == [:mistake_returned]
  ledger.confirm(1, source)
  expect ids(ledger.reconcile(source).applied) == [1]
}

test "a confirmed suppression watches the same fields as before" {
  var ledger = Ledger()
  _ = ledger.suppress(people(["id=1 name=Test seen=mon"]), 0, based_on: ["name"])
  ledger.confirm(1, people(["id=1 name=Test2 seen=tue"]))
  expect ledger.reconcile(people(["id=1 name=Test2 seen=wed"])).records.is_empty()
}

test "a confirmation that couldn't work is refused, and changes nothing" {
  var ledger = with_city_fixed()
  source = people(["id=1 city=Yrk", "id=2 city=Bath", "id=3", "id=3", "id=9"])
  _ = ledger.correct(source, 0, rec("city=York"))
  _ = ledger.add(people([]), rec("id=9"))
  before = copy ledger.fixes
  expect ledger.confirm(4, source) fails :no_such_fix(4)
  expect ledger.confirm(1, source) fails :conflicts_with(2)
  expect ledger.confirm(1, source, row: 1) fails :nothing_to_change
  expect ledger.confirm(1, source, row: 2) fails :not_identifiable
  expect ledger.confirm(1, source, row: 5) fails :no_such_row(5)
  expect ledger.confirm(3, source) fails :already_in_source
  expect ledger.confirm(3, source, row: 4) fails :addition_has_no_row
  expect ledger.fixes == before
}

test "a reason tells the reviewer what's wrong" {
  city = Difference { field: "city", expected: "Bth", found: "" }
  expect "{Reason.changed(3, [city])}" == `row 3 has changed: city is "" instead of "Bth"`
  expect "{Reason.now_in_source(3, [city])}".starts_with("row 3 may be the added record, but city")
  expect "{Reason.several_matches([0, 4])}" == "it matches rows 0, 4"
  expect "{Reason.conflict(3, [7])}" == "it disagrees about row 3 with fix 7"
}
