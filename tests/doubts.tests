// A fix finds one record, but the data can't say whether that's the one that it was written for.

import handfixes { Difference, Identity, Ledger, Source }
import ./helpers { ids, reasons, rec, recs }

// A dataset of one record, whose key is id, and whose only fallback is name.
fn just(line: Str) -> Source { Source(recs([line]), ["id"], [["name"]]) }

fn with_corrected(source: Source, values: Str) -> Ledger {
  var ledger = Ledger()
  _ = ledger.correct(source, 0, rec(values))
  ledger
}

// Expects an import to leave the data and the ledger alone, and hold the fix for these differences.
fn expect_doubt(edit ledger: Ledger, source: Source, found: Str, instead_of: Str) {
  differences = rec(instead_of)
    .map((field, expected) => Difference { field, expected, found: rec(found)[field] })

  before = ledger.to_json()
  report = ledger.reconcile(source)
  expect reasons(report) == [:doubtful_match(0, differences)]
  expect report.records == source.records and ledger.to_json() == before
}

const ann = "id=1 name=Ann status=open"
const jon = "id=1 name=Jon status=open"

test "a stranger with the corrected name doesn't retire the fix" {
  var ledger = with_corrected(just(jon), "name=John")
  stranger = just("id=9 name=John status=open")
  expect_doubt(edit ledger, stranger, "id=9 name=John", instead_of: "id=1 name=Jon")
  expect ledger.confirm(1, stranger) fails :nothing_to_change
  expect ids(ledger.reconcile(just(jon)).applied) == [1]
  expect ids(ledger.reconcile(just("id=1 name=John status=open")).retired) == [1]
}

test "a stranger with the corrected key doesn't retire the fix" {
  var ledger = with_corrected(just(ann), "id=7")
  stranger = just("id=7 name=Zed status=open")
  expect_doubt(edit ledger, stranger, "id=7 name=Zed", instead_of: "id=1 name=Ann")
  expect ids(ledger.reconcile(just(ann)).applied) == [1]
  expect ids(ledger.reconcile(just("id=7 name=Ann status=open")).retired) == [1]
}

test "an old identity lets a fix retire even if it's shared" {
  var ledger = with_corrected(Source(recs([ann, "id=2 name=Ann"]), ["id"], [["name"]]), "id=7")
  expect ids(ledger.reconcile(just("id=7 name=Ann")).retired) == [1]
}

test "a corrected identity is an old one once the fix is confirmed on a record that has it" {
  var ledger = with_corrected(just(jon), "name=John status=closed")
  ledger.confirm(1, just("id=1 name=John status=open"))
  expect ids(ledger.reconcile(just("id=9 name=John status=closed")).retired) == [1]
}

test "a field that's in several identities is listed once, and only if it differs" {
  fallbacks: List<Identity> = [["name", "town"], ["name"]]
  first = Source(recs(["id=1 name=Jon town=Ely"]), ["id"], fallbacks)
  var ledger = with_corrected(first, "name=John")
  stranger = Source(recs(["id=9 name=John town=Ely"]), ["id"], fallbacks)
  expect_doubt(edit ledger, stranger, "id=9 name=John", instead_of: "id=1 name=Jon")
}
