// The source renumbers its records, and a key goes to someone with the same name.

import ./contacts { Book }

const two_anns: List<Str> = ["1,a@x,Ann,", "2,b@x,Ann,"]
const other_ann = `row 0 may be another record: email is "b@x" instead of "a@x"`

test "a correction doesn't go to a known namesake with its key, unless nothing contradicts that" {
  var book = Book {}
  book.correct(two_anns, "phone=111")
  book.expect_held(["1,b@x,Ann,"], other_ann)
  book.expect_applied(["7,a@x,Ann,", "8,b@x,Ann,"], giving: ["7,a@x,Ann,111", "8,b@x,Ann,"])
  book.expect_applied(["1,,Ann,"], giving: ["1,,Ann,111"])
}

test "a suppression doesn't leave out a known namesake with its key" {
  var book = Book {}
  _ = book.ledger.suppress(book.source(two_anns), 0, based_on: ["name"])
  book.expect_held(["1,b@x,Ann,"], other_ann)
}

test "a merge doesn't leave out a known namesake with its duplicate's key" {
  var book = Book {}
  book.merge(["1,a@x,Ann,", "2,a2@x,Ann,", "3,b@x,Ann,777"], taken: [])
  reason = `row 1 may be another record: email is "b@x" instead of "a2@x"`
  book.expect_held(["1,a@x,Ann,", "2,b@x,Ann,777"], reason)
}

const jon_and_john: List<Str> = ["1,a@x,Jon,", "2,b@x,John,"]

test "a correction doesn't retire on a record that always had the corrected name" {
  var book = Book {}
  book.correct(jon_and_john, "name=John")
  book.expect_held(["1,b@x,John,"], other_ann + `, name is "John" instead of "Jon"`)
  book.expect_retired(["1,a@x,John,", "2,b@x,John,"])
}

test "a corrected fallback doesn't contradict the key, even if it's shared" {
  var book = Book { fallbacks: [["name"]] }
  book.correct(jon_and_john, "name=John")
  book.expect_retired(["1,a@x,John,", "2,b@x,John,"])
}

test "a name vouches for a record with a new e-mail address only until someone shares it" {
  var book = Book {}
  book.correct(["1,a@x,Ann,"], "phone=111")
  book.expect_applied(["1,n@x,Ann,"], giving: ["1,n@x,Ann,111"])

  lines = ["1,n@x,Ann,", "2,c@x,Ann,"]
  book.expect_held(lines, `row 0 may be another record: email is "n@x" instead of "a@x"`)
  book.ledger.confirm(1, book.source(lines))
  book.expect_applied(lines, giving: ["1,n@x,Ann,111", "2,c@x,Ann,"])
}
