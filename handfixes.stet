// Keeps manual corrections on top of records that an import regenerates.

pub module
