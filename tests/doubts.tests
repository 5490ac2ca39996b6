// A fix finds one record, but the data can't say whether that's the one that it was written for.

import handfixes { Difference, Identity, Ledger, Source }
import ./contacts { Book, contacts }
import ./helpers { ids, reasons, rec, recs }

// A dataset of one record, whose key is id.
fn just(line: Str, fallbacks: List<Identity> = [["name"]]) -> Source {
  Source(recs([line]), ["id"], fallbacks)
}

fn with_corrected(source: Source, values: Str) -> Ledger {
  var ledger = Ledger()
  _ = ledger.correct(source, 0, rec(values))
  ledger
}

// Expects an import to leave the data and the ledger alone, and hold the fix for these differences.
fn expect_doubt(edit ledger: Ledger, source: Source, found: Str, instead_of: Str) {
  differences = rec(instead_of)
    .map((field, expected) => Difference { field, expected, found: rec(found)[field] })

  before = ledger.to_json()
  report = ledger.reconcile(source)
  expect reasons(report) == [:doubtful_match(0, differences)]
  expect report.records == source.records and ledger.to_json() == before
}

const ann = "id=1 name=Ann status=open"
const jon = "id=1 name=Jon status=open"

test "a stranger with the corrected name doesn't retire the fix" {
  var ledger = with_corrected(just(jon), "name=John")
  stranger = just("id=9 name=John status=open")
  expect_doubt(edit ledger, stranger, "id=9 name=John", instead_of: "id=1 name=Jon")
  expect ledger.confirm(1, stranger) fails :nothing_to_change
  expect ids(ledger.reconcile(just(jon)).applied) == [1]
  expect ids(ledger.reconcile(just("id=1 name=John status=open")).retired) == [1]
}

test "a stranger with the corrected key doesn't retire the fix" {
  var ledger = with_corrected(just(ann), "id=7")
  stranger = just("id=7 name=Zed status=open")
  expect_doubt(edit ledger, stranger, "id=7 name=Zed", instead_of: "id=1 name=Ann")
  expect ids(ledger.reconcile(just(ann)).applied) == [1]
  expect ids(ledger.reconcile(just("id=7 name=Ann status=open")).retired) == [1]
}

test "an old identity lets a fix retire even if it's shared" {
  var ledger = with_corrected(Source(recs([ann, "id=2 name=Ann"]), ["id"], [["name"]]), "id=7")
  expect ids(ledger.reconcile(just("id=7 name=Ann")).retired) == [1]
}

test "a corrected identity is an old one once the fix is confirmed on a record that has it" {
  var ledger = with_corrected(just(jon), "name=John status=closed")
  ledger.confirm(1, just("id=1 name=John status=open"))
  expect ids(ledger.reconcile(just("id=9 name=John status=closed")).retired) == [1]
}

test "a field that's in several identities is listed once, and only if it differs" {
  fallbacks: List<Identity> = [["name", "town"], ["name"]]
  var ledger = with_corrected(just("id=1 name=Jon town=Ely", fallbacks), "name=John")
  stranger = just("id=9 name=John town=Ely", fallbacks)
  expect_doubt(edit ledger, stranger, "id=9 name=John", instead_of: "id=1 name=Jon")
}

test "a stranger who inherits the key doesn't take a saved correction, or retire it" {
  var ledger = Ledger.from_json(with_corrected(just(ann), "status=closed").to_json())
  for stranger in [just("id=1 name=Zed status=open"), just("id=1 name=Zed status=closed")] {
    expect_doubt(edit ledger, stranger, "name=Zed", instead_of: "name=Ann")
    expect "{ledger.reconcile(stranger).review[0].reason}"
      == `row 0 may be another record: name is "Zed" instead of "Ann"`
  }

  moved = just("id=1 name=Zed status=moved")
  expect_doubt(edit ledger, moved, "name=Zed status=moved", instead_of: "name=Ann status=open")
  expect ids(ledger.reconcile(just(ann)).applied) == [1]
}

test "a blank name or a new key raises no doubt, but a new name has to be confirmed" {
  var ledger = with_corrected(just(ann), "status=closed")
  expect ids(ledger.reconcile(just("id=1 name= status=open")).applied) == [1]
  expect ids(ledger.reconcile(just("id=8 name=Ann status=open")).applied) == [1]
  renamed = just("id=1 name=Anne status=open")
  expect_doubt(edit ledger, renamed, "name=Anne", instead_of: "name=Ann")
  ledger.confirm(1, renamed)
  expect ledger.reconcile(renamed).records == recs(["id=1 name=Anne status=closed"])
}

test "a stranger who inherits the key isn't suppressed" {
  var ledger = Ledger()
  _ = ledger.suppress(just("id=1 name=Test status=open"), 0, based_on: ["status"])
  expect_doubt(edit ledger, just("id=1 name=Zed status=open"), "name=Zed", instead_of: "name=Test")
}

test "one fallback that agrees is enough, but not one that's blank" {
  fallbacks: List<Identity> = [["name"], ["email"]]
  var ledger = with_corrected(just("{ann} email=a@x", fallbacks), "status=closed")
  renamed = "id=1 name=Anne status=open"
  expect ids(ledger.reconcile(just("{renamed} email=a@x", fallbacks)).applied) == [1]
  blanked = just("{renamed} email=", fallbacks)
  expect_doubt(edit ledger, blanked, "name=Anne email=", instead_of: "name=Ann email=a@x")
}

test "a fallback with a blank part says nothing" {
  fallbacks: List<Identity> = [["name", "town"]]
  var ledger = with_corrected(just("{ann} town=Ely", fallbacks), "status=closed")
  expect ids(ledger.reconcile(just("id=1 name=Zed status=open", fallbacks)).applied) == [1]
}

test "a stored identity that isn't for this source's key counts as a fallback" {
  var ledger = with_corrected(just(ann), "status=closed")
  without_fallbacks = just("id=1 name=Zed status=open", fallbacks: [])
  expect_doubt(edit ledger, without_fallbacks, "name=Zed", instead_of: "name=Ann")
  keyed_by_name = Source(recs(["id=8 name=Ann status=open"]), ["name"])
  expect_doubt(edit ledger, keyed_by_name, "id=8", instead_of: "id=1")
}

test "a fix that has retired is only doubted where its mistake would have returned" {
  var ledger = with_corrected(just(ann), "status=closed")
  expect ids(ledger.reconcile(just("id=1 name=Ann status=closed")).retired) == [1]
  expect ids(ledger.reconcile(just("id=1 name=Zed status=closed")).retired) == [1]
  expect_doubt(edit ledger, just("id=1 name=Zed status=open"), "name=Zed", instead_of: "name=Ann")
  expect reasons(ledger.reconcile(just(ann))) == [:mistake_returned]
}

test "a fix in doubt doesn't conflict with one for the stranger" {
  var ledger = with_corrected(just(ann), "status=closed")
  stranger = just("id=1 name=Zed status=open")
  _ = ledger.correct(stranger, 0, rec("status=moved"))
  expect ledger.reconcile(stranger).records == recs(["id=1 name=Zed status=moved"])
  expect ledger.confirm(1, stranger) fails :conflicts_with(2)
  expect ledger.reconcile(just(ann)).records == recs(["id=1 name=Ann status=closed"])
}

fn with_wide_key(line: Str) -> Source { Source(contacts([line]), ["id", "name"], [["email"]]) }

test "changing the key turns off a fix's doubts until it's confirmed" {
  var book = Book { fallbacks: [["email"]] }
  book.correct(["1,a@x,Ann,"], "phone=111")
  stranger = with_wide_key("1,z@x,Zed,")
  expect book.ledger.reconcile(stranger).records == contacts(["1,z@x,Zed,111"])
  book.ledger.confirm(1, with_wide_key("1,a@x,Ann,"))
  report = book.ledger.reconcile(stranger)
  expect report.records == stranger.records and ids(report.missing) == [1]
  expect book.ledger.fixes[0].missed_imports == 1
}

test "a merge that takes the only fallback is doubted when the source makes it" {
  var book = Book { fallbacks: [["email"]] }
  lines = ["1,a@x,Ann,", "2,b@x,Ann,555"]
  book.merge(lines, ["email"])
  book.expect_applied(lines, giving: ["1,b@x,Ann,"])
  book.expect_held(["1,b@x,Ann,"], `row 0 may be another record: email is "b@x" instead of "a@x"`)
}
