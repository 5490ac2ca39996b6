// Keeps manual corrections on top of records that an import regenerates.
//
// README.md explains the terms that a user needs. The code has three for values that tell a record
// from the others, and two for records that resemble a fix's own:
// - An identity is a record's values for the key or for one fallback, with none of them blank. The
//   type `Identity` has just the names of those fields.
// - A clue is an identity that a fix stores to find its own record, with a count of its namesakes.
// - A mark is what an addition stores to recognize a record that isn't its own. It's an identity
//   that was that record's alone, or else all of that record's values.
// - A namesake is any other record that has one of a fix's identities. A clue only counts them.
// - A lookalike is a namesake that a person saw when they wrote or confirmed an addition. The
//   addition remembers each one by its marks.

pub module

import ./fix
import ./ledger
import ./lookalikes
import ./merge
import ./reason
import ./record
import ./refusal
import ./report
import ./source
import ./target

pub type Record = record.Record
pub type Identity = source.Identity
pub type Source = source.Source

pub type Ledger = ledger.Ledger
pub type Refusal = refusal.Refusal

pub type Fix = fix.Fix
pub type FixId = fix.FixId
pub type Count = fix.Count
pub type Action = fix.Action
pub type Duplicate = merge.Duplicate
pub type Clue = target.Clue
pub type Lookalike = lookalikes.Lookalike

pub type Report = report.Report
pub type Origin = report.Origin
pub type Merged = report.Merged
pub type Review = report.Review
pub type Reason = reason.Reason
pub type Difference = reason.Difference
