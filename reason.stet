// Why a fix is held, and the words in which a reviewer is told.

import ./fix { FixId }
import ./record { Record, value_of }

pub data Difference { field: Text, expected: Text, found: Text }

// Why a fix is held for review. Rows are those of the source, and count from 0.
pub type Reason =
  | changed(row: Size, differences: List<Difference>)
  | several_matches(rows: List<Size>)
  | now_in_source(row: Size, differences: List<Difference>)
  | conflict(row: Size, others: List<FixId>)
  | mistake_returned
  | doubtful_match(row: Size, differences: List<Difference>)
  | kept_record_gone(duplicate_row: Size)
  | duplicate_gone(kept_row: Size)

Reason is Shown {
  fn text(self) -> Text {
    match self {
      :changed(row, found) => "row {row} has changed: {describe(found)}"
      :several_matches(rows) => "it matches rows {listed(rows)}"
      :now_in_source(row, found) => "row {row} may be the added record, but {describe(found)}"
      :conflict(row, others) => "it disagrees about row {row} with fix {listed(others)}"
      :mistake_returned => "it had retired, but the source has gone back to how it was"
      :doubtful_match(row, found) => "row {row} may be another record: {describe(found)}"
      :kept_record_gone(row) => "row {row} was merged into a record that has gone"
      :duplicate_gone(row) => "row {row} took values from a duplicate that has gone"
    }
  }
}

fn describe(found: [Difference]) -> Text {
  found.map(each => "{each.field} is \"{each.found}\" instead of \"{each.expected}\"").join(", ")
}

fn listed(numbers: [Int]) -> Text { numbers.map(number => "{number}").join(", ") }

// Returns each of these values that the record doesn't have.
pub fn differences(record: Record, values: Record) -> List<Difference> {
  values
    .map((field, expected) => Difference { field, expected, found: value_of(record, field) })
    .filter(difference => difference.found != difference.expected)
}
