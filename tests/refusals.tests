// The words in which calls are refused.

import handfixes { Ledger, Refusal }
import ./helpers { ann, by_email, rec }

fn expect_refused(words: Str, call: fn() fails Refusal) {
  call() catch refusal {
    expect "{refusal}" == words
    return
  }

  panic("the call should have been refused")
}

test "a refused call says why, and changes nothing" {
  var ledger = Ledger()
  source = by_email([ann, "id=2 email=b@x name=Bo phone=", "id= email= name=Cy phone="])
  _ = ledger.correct(source, 0, rec("phone=111"))
  before = ledger.to_json()

  expect_refused("a record can't be merged into itself", () => { _ = ledger.merge(source, 0, 0) })
  expect_refused("the source has no row 3", () => { _ = ledger.suppress(source, 3) })
  expect_refused("no key or fallback tells this record from the others", () => {
    _ = ledger.suppress(source, 2)
  })

  expect_refused("the source already has those values", () => {
    _ = ledger.correct(source, 1, rec("name=Bo"))
  })

  expect_refused("the source already has that record", () => {
    _ = ledger.add(source, rec("id=2 email=n@x name=Nia phone="))
  })

  expect_refused("it conflicts with fix 1, which has to be removed first", () => {
    _ = ledger.correct(source, 0, rec("phone=222"))
  })

  expect_refused("there is no fix 9", () => { _ = ledger.remove(9) })
  expect_refused("only a merge has a duplicate's row", () => {
    ledger.confirm(1, source, duplicate_row: 1)
  })

  expect ledger.to_json() == before
}
