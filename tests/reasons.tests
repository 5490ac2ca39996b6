// A reason has to tell the reviewer what they need to know before they confirm a fix.

import ./contacts { Book, contacts }

const pair: List<Str> = ["1,a@x,Ann,", "2,b@x,Ann,555"]
const zed = "2,z@x,Zed,999"

const zed_is_doubted = `row 1 may be another record: email is "z@x" instead of "b@x", `
  + `phone is "999" instead of "555"`

const returned = "it had retired, but the source has gone back to how it was"

test "a merge names a stranger in its duplicate's place, even if the kept record has changed" {
  var book = Book { fallbacks: [["email"]] }
  book.merge(pair, ["phone"])
  book.expect_held(["1,a@x,Ann,", zed], zed_is_doubted)
  book.expect_held(["1,a@x,Ann,222", zed], zed_is_doubted)
  changed = `row 1 has changed: phone is "999" instead of "555"`
  book.expect_held(["1,a@x,Ann,", "2,b@x,Ann,999"], changed)
}

test "a merge that has retired doesn't take a stranger for its returned duplicate" {
  var book = Book { fallbacks: [["email"]] }
  book.merge(pair, ["phone"])
  book.expect_retired(["1,a@x,Ann,555"])
  book.expect_held(["1,a@x,Ann,555", zed], zed_is_doubted)
  book.expect_held(pair, returned)
}

test "a merge names its kept record if both are doubtful" {
  var book = Book { fallbacks: [["email"]] }
  book.merge(pair, ["phone"])
  if each(false, true) { book.expect_retired(["1,a@x,Ann,555"]) }
  reason =
    `row 0 may be another record: email is "y@x" instead of "a@x", phone is "7" instead of ""`
  book.expect_held(["1,y@x,Yan,7", "2,z@x,Zed,555"], reason)
}

test "a correction doesn't call a stranger changed, or a returned mistake" {
  var book = Book { fallbacks: [["email"]] }
  book.correct(["1,a@x,Ann,"], "phone=111")
  doubt = `row 0 may be another record: email is "z@x" instead of "a@x"`
  book.expect_held(["1,z@x,Zed,999"], doubt + `, phone is "999" instead of ""`)
  book.expect_retired(["1,a@x,Ann,111"])
  book.expect_held(["1,z@x,Zed,"], doubt)
  book.expect_retired(["1,z@x,Zed,999"])
  book.expect_held(["1,a@x,Ann,"], returned)
}

test "a field that's in both an identity and the basis is listed once" {
  var book = Book { fallbacks: [["email"]] }
  _ = book.ledger.suppress(book.source(["1,a@x,Ann,"]), 0)
  reason = `row 0 may be another record: email is "z@x" instead of "a@x", `
    + `name is "Zed" instead of "Ann"`
  book.expect_held(["1,z@x,Zed,"], reason)
}

test "a record with only a corrected identity isn't called changed" {
  var book = Book { fallbacks: [["email"]] }
  book.correct(["1,a@x,Ann,"], "email=n@x phone=111")
  reason = `row 0 may be another record: id is "9" instead of "1", email is "n@x" instead of "a@x"`
  book.expect_held(["9,n@x,Nia,"], reason)
}

const strangers_and_ann: List<Str> = ["1,y@x,Yan,", "1,z@x,Zed,", "2,a@x,Ann,", "3,b@x,Bo,"]

test "several matches for the key don't hide the record that a fallback finds" {
  var book = Book { fallbacks: [["email"]] }
  book.correct(["1,a@x,Ann,"], "phone=111")
  book.expect_held(strangers_and_ann, "it matches rows 0, 1, 2")
}

test "nor do they for an addition" {
  var book = Book { fallbacks: [["email"]] }
  _ = book.ledger.add(book.source([]), contacts(["1,a@x,Ann,"])[0])
  book.expect_held(strangers_and_ann, "it matches rows 0, 1, 2")
}

test "a merge lists every match for the record that it reports, and none for the other" {
  var book = Book { fallbacks: [["email"]] }
  book.merge(each(["1,a@x,Ann,", "3,b@x,Bo,"], ["3,b@x,Bo,", "1,a@x,Ann,"]), taken: [])
  book.expect_held(strangers_and_ann, "it matches rows 0, 1, 2")
}

test "a known namesake is listed when the key and a fallback find different records" {
  var book = Book {}
  book.correct(["1,a@x,Ann,", "2,b@x,Ann,"], "phone=111")
  book.expect_held(["2,b@x,Ann,", "1,n@x,Ann,", "3,a@x,Al,"], "it matches rows 0, 1, 2")
}
