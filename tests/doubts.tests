// A fix finds one record, but the data can't say whether that's the one that it was written for.

import handfixes { Ledger, Source }
import ./helpers { ids, rec, recs }

// A dataset of one record, whose key is id, and whose only fallback is name.
fn just(line: Str) -> Source { Source(recs([line]), ["id"], [["name"]]) }

fn with_corrected(source: Source, values: Str) -> Ledger {
  var ledger = Ledger()
  _ = ledger.correct(source, 0, rec(values))
  ledger
}

const ann = "id=1 name=Ann status=open"
const jon = "id=1 name=Jon status=open"

test "a stranger with the corrected name doesn't retire the fix" {
  var ledger = with_corrected(just(jon), "name=John")
  stranger = just("id=9 name=John status=open")
  report = ledger.reconcile(stranger)
  expect report.retired.is_empty() and report.review.size == 1
  expect ledger.confirm(1, stranger) fails :nothing_to_change
  expect ids(ledger.reconcile(just(jon)).applied) == [1]
  expect ids(ledger.reconcile(just("id=1 name=John status=open")).retired) == [1]
}

test "a stranger with the corrected key doesn't retire the fix" {
  var ledger = with_corrected(just(ann), "id=7")
  report = ledger.reconcile(just("id=7 name=Zed status=open"))
  expect report.retired.is_empty() and report.review.size == 1
  expect ids(ledger.reconcile(just(ann)).applied) == [1]
  expect ids(ledger.reconcile(just("id=7 name=Ann status=open")).retired) == [1]
}
