// Whether the one record that a fix has found may not be the one that it was written for.

import ./record { Record, holds, overwrite }

// Whether the source gave the fix's record this identity, and it's not just a corrected one. The
// basis tells them apart, since it has the source's value for each field that's corrected.
pub fn is_old(identity: Record, basis: Record) -> Bool {
  identity.all((field, value) => not basis.has(field) or basis.get(field) == value)
}

// Returns each field of the old identities once, with the value that the source gave it.
pub fn old_values(identities: [Record], basis: Record) -> Record {
  var values = Record()
  for identity in identities {
    if is_old(identity, basis) { overwrite(edit values, identity) }
  }

  values
}

// Whether the record has none of the old identities.
pub fn is_doubtful(record: Record, identities: [Record], basis: Record) -> Bool {
  not identities.any(identity => is_old(identity, basis) and holds(record, identity))
}
