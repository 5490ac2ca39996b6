// A short stand-in for a whole dataset, by which an import can tell that it's a repeat.

import xxh { xxh64 }
import ./record { Record }
import ./source { Identity }

// Ledgers save this, so it has to come out the same in later versions. It needn't resist an
// attacker, since the worst that a collision can do is to leave one missed import uncounted.
pub fn fingerprint_of(records: [Record], key: Identity, fallbacks: [Identity]) -> Text {
  var hash = hash_names(key)
  for fallback in fallbacks { hash = xxh64(hash_names(fallback).le_bytes(), hash) }
  for record in records { hash = xxh64(hash_values(record).le_bytes(), hash) }
  hash.hex(16)
}

fn hash_names(fields: [Text]) -> u64 {
  var hash: u64 = 0
  for field in fields { hash = xxh64(field, hash) }
  hash
}

// The order of the fields doesn't matter, and an empty one is the same as one that's absent.
fn hash_values(record: Record) -> u64 {
  var sum: u64 = 0
  for field, value in record {
    if not value.is_empty() { sum = sum +% xxh64(value, xxh64(field)) }
  }

  sum
}
