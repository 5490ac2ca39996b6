// The source renumbers the namesakes that an addition was written beside.

import handfixes { Ledger }
import ./contacts { Book, contacts }

const two_anns: List<Str> = ["1,a@x,Ann,", "2,b@x,Ann,"]
const mine = "new,,Ann,555"
const renumbered: List<Str> = ["1,b@x,Ann,", "2,n@x,Ann,555"]
const may_be_mine = `row 1 may be the added record, but id is "2" instead of "new"`

fn added_beside(lines: [Str]) -> Book {
  var book = Book {}
  _ = book.ledger.add(book.source(lines), contacts([mine])[0])
  book.ledger = Ledger.from_json(book.ledger.to_json())
  book
}

fn expect_added(edit book: Book, lines: [Str]) {
  book.expect_applied(lines, giving: lines + [mine])
}

test "an addition isn't doubled when its record arrives with a namesake's key" {
  var book = added_beside(two_anns)
  book.expect_held(renumbered, may_be_mine)
  expect_added(edit book, ["1,b@x,Ann,"])
  expect_added(edit book, ["1,a@x,Ann,", "2,,Ann,"])
}

test "one namesake's fallback doesn't contradict another's key" {
  var book = added_beside(["1,,Ann,", ",b@x,Ann,"])
  expect_added(edit book, ["1,n@x,Ann,", ",b@x,Ann,"])
}

// The same addition, as an earlier version saved it. Later versions have to go on reading this.
const saved = `
  {"fixes":[{"id":1,"note":"","action":{"add":{"id":"new","email":"","name":"Ann","phone":"555"}},
   "clues":[{"values":{"id":"new"},"namesakes":0},{"values":{"name":"Ann"},"namesakes":2}],
   "basis":{},"is_retired":false,
   "distinct_from":[{"id":"1"},{"email":"a@x"},{"id":"2"},{"email":"b@x"}]}],"last_id":1}
  `

test "an earlier version's addition stands beside its namesakes, and is wary once it's confirmed" {
  var book = Book { ledger: Ledger.from_json(saved) }
  expect_added(edit book, two_anns)
  expect_added(edit book, ["7,a@x,Ann,", "2,,Ann,"])
  book.ledger.confirm(1, book.source(two_anns))
  book.expect_held(renumbered, may_be_mine)
}
