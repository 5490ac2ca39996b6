// Keeps manual corrections on top of records that an import regenerates.

pub module

import ./record
import ./source

pub type Record = record.Record
pub type Identity = source.Identity
pub type Source = source.Source
