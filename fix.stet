// One fix, and the rule for what becomes of it in a dataset.

import ./record { Record, holds, value_of }
import ./source { Source }
import ./target { Clue, locate }

pub type FixId = Int

pub type Action = correct(Record) | suppress

// `clues` find the fix's record, and `basis` has the source values that prompted the fix.
pub data Fix {
  id: FixId,
  note: Text,
  action: Action,
  clues: List<Clue>,
  basis: Record,
  is_retired: Bool = false,
}

pub data Difference { field: Text, expected: Text, found: Text }

// Why a fix is held for review. Rows are those of the source, and count from 0.
pub type Reason =
  | changed(row: Size, differences: List<Difference>)
  | several_matches(rows: List<Size>)
  | mistake_returned

pub type Verdict = applies(row: Size) | held(Reason) | missing | retired

internal fn Fix.judge(self, source: Source) -> Verdict {
  verdict = @weigh(source)
  if not @is_retired { return verdict }

  // The source was right once, so the old value may be a real change this time. A person decides.
  if verdict is :applies(_) { :held(:mistake_returned) } else { :retired }
}

// Returns the verdict that the fix gets if it hasn't retired before.
fn Fix.weigh(self, source: Source) -> Verdict {
  row = match locate(@clues, source) {
    :nowhere => return :missing
    :several(rows) => return :held(:several_matches(rows))
    :one(row) => row
  }

  record = source.records[row]
  if @action is :correct(changes) and holds(record, changes) { return :retired }
  if holds(record, @basis) { return :applies(row) }
  :held(:changed(row, differences(record, @basis)))
}

fn differences(record: Record, values: Record) -> List<Difference> {
  values
    .map((field, expected) => Difference { field, expected, found: value_of(record, field) })
    .filter(difference => difference.found != difference.expected)
}
