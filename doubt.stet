// Whether the one record that a fix has found may not be the one that it was written for.

import ./fix { Fix }
import ./reason { Reason, differences }
import ./record { Record, has_just, holds, overwrite, value_of }
import ./source { Source, is_for }
import ./target { Clue }

// Whether the source gave the fix's record this identity, and it's not just a corrected one. The
// basis tells them apart, since it has the source's value for each field that's corrected.
pub fn is_old(identity: Record, basis: Record) -> Bool {
  identity.all((field, value) => not basis.has(field) or basis.get(field) == value)
}

// Whether one of the source's records has none of the fix's old identities, or an old fallback
// contradicts it and no other vouches for it.
pub fn is_doubtful(fix: Fix, record: Record, source: Source) -> Bool {
  if not fix.clues.any(clue => is_old(clue.values, fix.basis) and holds(record, clue.values)) {
    return true
  }

  is_contradicted = fix.clues.any(clue => {
    is_fallback(clue.values, source.key)
      and is_old(clue.values, fix.basis)
      and contradicts(record, clue.values)
      and not has_corrected(record, clue.values, fix.changes())
  })

  is_contradicted and not fix.clues.any(clue => vouches_for(record, clue, source))
}

// Whether the record has this fallback, and no other record has it now or is known to have had it.
fn vouches_for(record: Record, clue: Clue, source: Source) -> Bool {
  is_fallback(clue.values, source.key)
    and clue.namesakes == 0
    and holds(record, clue.values)
    and source.count_with(clue.values) == 1
}

// An identity that the source no longer uses counts as a fallback, even if it was once the key.
pub fn is_fallback(identity: Record, key: [Text]) -> Bool {
  claim result == not is_for(identity, key)

  not has_just(identity, key)
}

// Whether the record has a value for each of the identity's fields, but doesn't have the identity.
pub fn contradicts(record: Record, identity: Record) -> Bool {
  not holds(record, identity) and identity.all((field, _) => not value_of(record, field).is_blank())
}

// Whether the record has what the changes make of the identity.
fn has_corrected(record: Record, identity: Record, changes: Record) -> Bool {
  identity.all((field, value) => value_of(record, field) == (changes.get(field) else value))
}

// Says how a doubtful row differs from the fix's old identities, and then from the rest of its
// basis if that's wanted. Each field is listed once.
pub fn reason_for_doubt(fix: Fix, row: Size, source: Source, lists_basis: Bool) -> Reason {
  expected = old_values(fix.identities(), fix.basis, lists_basis)
  :doubtful_match(row, differences(source.records[row], expected))
}

fn old_values(identities: [Record], basis: Record, with_basis: Bool) -> Record {
  var values = Record()
  for identity in identities {
    if is_old(identity, basis) { overwrite(edit values, identity) }
  }

  if with_basis { overwrite(edit values, basis) }
  values
}
