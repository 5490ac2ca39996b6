// Keeps manual corrections on top of records that an import regenerates.

pub module

import ./fix
import ./ledger
import ./lookalikes
import ./merge
import ./reason
import ./record
import ./report
import ./source
import ./target

pub type Record = record.Record
pub type Identity = source.Identity
pub type Source = source.Source

pub type Ledger = ledger.Ledger
pub type Refusal = ledger.Refusal

pub type Fix = fix.Fix
pub type FixId = fix.FixId
pub type Count = fix.Count
pub type Action = fix.Action
pub type Duplicate = merge.Duplicate
pub type Clue = target.Clue
pub type Lookalike = lookalikes.Lookalike

pub type Report = report.Report
pub type Origin = report.Origin
pub type Merged = report.Merged
pub type Review = report.Review
pub type Reason = reason.Reason
pub type Difference = reason.Difference
