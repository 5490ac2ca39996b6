// A fix matches more than one record, so it's held, and the reviewer is offered every one.

import handfixes { Ledger }
import ./helpers {
  ann, by_email, expect_held, ids, people, reasons, rec, two_anns, with_city_fixed, with_corrected,
  with_merged,
}

test "a correction that matches several records is held, even if only one has the mistake" {
  var ledger = with_city_fixed()
  source = people(["id=1 name=Ann city=Bth", "id=1 name=Ann city=York"])
  report = ledger.reconcile(source)
  expect report.records == source.records and reasons(report) == [:several_matches([0, 1])]
}

test "a night of doubled rows leaves no mark" {
  var ledger = with_city_fixed()
  line = "id=1 name=Ann city=Bth"
  expect reasons(ledger.reconcile(people([line, line]))) == [:several_matches([0, 1])]
  expect ledger.fixes == with_city_fixed().fixes
}

test "a correction that matches several records is held, even if they could all be namesakes" {
  var ledger = Ledger()
  anns = people(["id=1 name=Ann city=Bth", "id=2 name=Ann", "id=3 name=Ann"])
  _ = ledger.correct(anns, 0, rec("city=Bath"))
  source = people(["id=7 name=Ann city=Bth", "id=8 name=Ann"])
  report = ledger.reconcile(source)
  expect report.records == source.records and reasons(report) == [:several_matches([0, 1])]
  expect ids(ledger.reconcile(anns).applied) == [1]
}

test "a correction is held when its key and its name find different records, namesake or not" {
  var ledger = with_city_fixed()
  _ = ledger.reconcile(people(["id=1 name=Ann city=Bth", "id=5 name=Ann"]))

  // The other Ann has left, and the source has numbered its records afresh.
  city = each("Bth", "Bath")
  source = people(["id=1 name=Bo city={city}", "id=2 name=Ann city=Bth"])
  report = ledger.reconcile(source)
  expect report.records == source.records and reasons(report) == [:several_matches([0, 1])]
  expect ledger.confirm(1, source) fails :row_needed
}

test "a suppression is held when each of its shared identities matches a different record" {
  var ledger = Ledger()
  _ = ledger.suppress(people(["id=1 email=a@x name=Ann", "id=2 name=Ann", "id=3 email=a@x"]), 0)
  source = people(["id=7 name=Ann", "id=8 name=Bo", "id=9 email=a@x"])
  report = ledger.reconcile(source)
  expect report.records == source.records and reasons(report) == [:several_matches([0, 2])]
}

const strangers_and_ann: List<Str> = [
  "id=1 email=y@x name=Yan phone=",
  "id=1 email=z@x name=Zed phone=",
  "id=2 email=a@x name=Ann phone=",
  "id=3 email=b@x name=Bo phone=",
]

test "several matches for the key don't hide the record that a fallback finds" {
  var ledger = with_corrected(by_email([ann]), "phone=111")
  expect_held(edit ledger, by_email(strangers_and_ann), "it matches rows 0, 1, 2")
}

test "nor do they for an addition" {
  var ledger = Ledger()
  _ = ledger.add(by_email([]), rec(ann))
  expect_held(edit ledger, by_email(strangers_and_ann), "it matches rows 0, 1, 2")
}

test "a merge lists every match for the record that it reports, and none for the other" {
  bo = "id=3 email=b@x name=Bo phone="
  var ledger = with_merged(by_email(each([ann, bo], [bo, ann])), taken: [])
  expect_held(edit ledger, by_email(strangers_and_ann), "it matches rows 0, 1, 2")
}

test "a known namesake is listed when the key and a fallback find different records" {
  var ledger = with_corrected(people(two_anns), "phone=111")
  renumbered = people([
    "id=2 email=b@x name=Ann phone=",
    "id=1 email=n@x name=Ann phone=",
    "id=3 email=a@x name=Al phone=",
  ])
  expect_held(edit ledger, renumbered, "it matches rows 0, 1, 2")
}
