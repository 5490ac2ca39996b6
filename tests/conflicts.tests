import handfixes { Ledger }
import ./helpers { ids, people, reasons, rec, recs, with_added }

test "corrections to one record all apply if they agree" {
  var ledger = Ledger()
  source = people(["id=1 city=Bth age=4"])
  _ = ledger.correct(source, 0, rec("city=Bath"))
  _ = ledger.correct(source, 0, rec("city=Bath age=40"))
  report = ledger.reconcile(source)
  expect report.records == recs(["id=1 city=Bath age=40"]) and ids(report.applied) == [1, 2]
}

test "to change your mind, you remove the first fix" {
  var ledger = Ledger()
  source = people(["id=1 city=Bth", "id=2 city=Bth"])
  _ = ledger.correct(source, 0, rec("city=Bath"))
  expect ledger.correct(source, 0, rec("city=Perth")) fails :conflicts_with(1)
  expect ledger.correct(source, 1, rec("city=Perth")) == 2
  expect ledger.remove(1).id == 1
  expect ledger.remove(1) fails :no_such_fix(1)
  expect ledger.correct(source, 0, rec("city=Perth")) == 3
  expect ledger.reconcile(source).records == recs(["id=1 city=Perth", "id=2 city=Perth"])
}

test "a fix that's held doesn't block a new one" {
  var ledger = Ledger()
  _ = ledger.correct(people(["id=1 city=Bth"]), 0, rec("city=Bath"))
  source = people(["id=1 city=Yrk"])
  _ = ledger.correct(source, 0, rec("city=York"))
  report = ledger.reconcile(source)
  expect report.records == recs(["id=1 city=York"]) and report.review.size == 1
}

test "corrections that disagree are both held when their records merge" {
  var ledger = Ledger()
  apart = people(["id=1 city=Bth", "id=2 name=Ann city=Bth"])
  _ = ledger.correct(apart, 0, rec("city=Bath"))
  _ = ledger.correct(apart, 1, rec("city=Perth"))
  _ = ledger.correct(apart, 1, rec("age=40"))
  report = ledger.reconcile(people(["id=1 name=Ann city=Bth"]))
  expect report.records == recs(["id=1 name=Ann city=Bth age=40"])
  expect reasons(report) == [:conflict(0, [2]), :conflict(0, [1])]
}

test "a record can't be added twice" {
  var ledger = Ledger()
  _ = ledger.add(people([]), rec("id=9 name=Bo"))
  expect ledger.add(people([]), rec("id=9 name=Cy")) fails :conflicts_with(1)
  expect ledger.add(people([]), rec("name=Bo")) fails :conflicts_with(1)
  expect ledger.add(people([]), rec("id=8 name=Bo")) == 2
}

test "a record can't be added both with its key and without, in either order" {
  (first, second) = each(("id= name=Van", "id=9 name=Van"), ("id=9 name=Van", "id= name=Van"))
  var ledger = with_added(first)
  expect ledger.add(people([]), rec(second)) fails :conflicts_with(1)
}

test "a retired addition can be written again, and then can't be confirmed" {
  var ledger = with_added("name=Van")
  _ = ledger.reconcile(people(["id=1 name=Van"]))
  expect ledger.add(people([]), rec("id=9 name=Van")) == 2
  expect ledger.confirm(1, people([])) fails :conflicts_with(2)
}

test "asking for the source's value back contradicts the fix that changed it" {
  var ledger = Ledger()
  source = people(["id=1 city=Bth age=4"])
  _ = ledger.correct(source, 0, rec("city=Bath"))
  values = each("id=1 city=Bth age=40", "city=Bth")
  expect ledger.correct(source, 0, rec(values)) fails :conflicts_with(1)
  expect ledger.correct(source, 0, rec("id=1 city=Bath age=40")) == 2
}
