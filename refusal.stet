// The ways in which a call on a ledger can fail, and the words for each.

import ./fix { FixId }

// Why a call was refused. The ledger is then as it was.
pub type Refusal =
  | no_such_row(row: Int)
  | not_identifiable
  | nothing_to_change
  | already_in_source
  | no_such_fix(id: FixId)
  | conflicts_with(id: FixId)
  | row_needed
  | addition_has_no_row
  | out_of_ids
  | same_row
  | not_a_merge

Refusal is Shown {
  fn text(self) -> Text {
    match self {
      :no_such_row(row) => "the source has no row {row}"
      :not_identifiable => "no key or fallback tells this record from the others"
      :nothing_to_change => "the source already has those values"
      :already_in_source => "the source already has that record"
      :no_such_fix(id) => "there is no fix {id}"
      :conflicts_with(id) => "it conflicts with fix {id}, which has to be removed first"
      :row_needed => "the fix doesn't match exactly one record, so say which row it's for"
      :addition_has_no_row => "an added record can't be tied to a source row"
      :out_of_ids => "the ledger's last_id is the largest that there can be"
      :same_row => "a record can't be merged into itself"
      :not_a_merge => "only a merge has a duplicate's row"
    }
  }
}
