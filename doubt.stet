// Whether the one record that a fix has found may not be the one that it was written for.

import ./record { Record, has_just, holds, overwrite, value_of }
import ./source { is_for }
import ./target { Clue }

// Whether the source gave the fix's record this identity, and it's not just a corrected one. The
// basis tells them apart, since it has the source's value for each field that's corrected.
pub fn is_old(identity: Record, basis: Record) -> Bool {
  identity.all((field, value) => not basis.has(field) or basis.get(field) == value)
}

// Returns each field of the old identities once, with the value that the source gave it.
pub fn old_values(identities: [Record], basis: Record) -> Record {
  var values = Record()
  for identity in identities {
    if is_old(identity, basis) { overwrite(edit values, identity) }
  }

  values
}

// Whether the record has none of the old identities, or has only a key, which an old fallback
// contradicts.
pub fn is_doubtful(record: Record, clues: [Clue], basis: Record, key: [Text]) -> Bool {
  not clues.any(clue => is_old(clue.values, basis) and holds(record, clue.values))
    or (not clues.any(clue => is_fallback(clue.values, key) and holds(record, clue.values))
      and clues.any(clue => {
        is_fallback(clue.values, key)
          and is_old(clue.values, basis)
          and fills_in(record, clue.values)
      }))
}

// An identity that the source no longer uses counts as a fallback, even if it was once the key.
fn is_fallback(identity: Record, key: [Text]) -> Bool {
  claim result == not is_for(identity, key)

  not has_just(identity, key)
}

// Whether the record has a value for each of the identity's fields.
fn fills_in(record: Record, identity: Record) -> Bool {
  identity.all((field, _) => not value_of(record, field).is_blank())
}
