// Laws about several calls. This file is only here for its proofs.

import json
import ./fix { Fix }
import ./ledger { Ledger }
import ./record { Record, holds, value_of }
import ./source { Source, is_for }
import ./target { matches_several, recognizes }

// A second import of the same data returns the same report, and leaves the fixes as they were.
pub fn import_twice(edit ledger: Ledger, source: Source) -> ProofOnly<Bool> {
  claim result

  first = ledger.reconcile(source)
  spec fixes = ledger.fixes
  second = ledger.reconcile(source)
  prove every at, fix in fixes { identical(ledger.fixes[at], fix) } by {
    settles((old ledger).fixes[at], source)
  }

  proof_only(identical(second, first) and identical(ledger.fixes, fixes))
}

// Loading gives the very ledger that was saved, so each law here holds across a save and a load.
// - That the strict reader still accepts the text once it has been indented is only tested.
pub proof fn loads_what_was_saved(ledger: Ledger) {
  claim if Ledger.from_json(ledger.to_json()) returns loaded { identical(loaded, ledger) }
  claim Ledger.from_json(json.encode(ledger)) succeeds

  maps_go_by_entries()
}

// A night saves the ledger after its import. If the next has the same data, nothing changes.
pub fn import_on_two_nights(edit ledger: Ledger, source: Source) -> ProofOnly<Bool>
    fails json.Error {
  claim if succeeds { result }

  first = ledger.reconcile(source)
  saved = ledger.to_json()
  proof loads_what_was_saved(ledger)
  var loaded = Ledger.from_json(saved)
  second = loaded.reconcile(source)
  prove every at, fix in ledger.fixes { identical(loaded.fixes[at], fix) } by {
    settles((old ledger).fixes[at], source)
  }

  prove identical(loaded, ledger)
  saved_again = loaded.to_json()
  proof_only(identical(second, first) and saved_again == saved)
}

// One import teaches a fix all that the data has to teach, and doesn't change its verdict on it.
pub proof fn settles(fix: Fix, source: Source) {
  spec imported = fix.after_import(source)

  claim imported.judge(source) == fix.judge(source)
  claim identical(imported.after_import(source), imported)

  prove identical(imported.identities(), fix.identities())
}

// Whether imports could have made this of the earlier fix. They only retire it or add namesakes.
spec fn descends(later: Fix, fix: Fix) -> Bool {
  identical(later, Fix { ..fix, clues: later.clues, is_retired: later.is_retired })
    and later.clues.size == fix.clues.size
    and every at, clue in fix.clues {
      identical(later.clues[at].values, clue.values) and later.clues[at].namesakes >= clue.namesakes
    }
}

// So the laws below, which are about any descendant of a fix, hold after any number of imports.
pub proof fn imports_descend(fix: Fix, later: Fix, source: Source) {
  claim descends(fix, fix)
  claim if descends(later, fix) { descends(later.after_import(source), fix) }
}

// Writing a fix rules out every other record in the source, and so does an import that finds its
// own.
pub proof fn rules_out_the_others(fix: Fix, source: Source, row: Size, other: Size) {
  require other < source.records.size and other != row

  claim if fix.is_written_for(source, row) { not recognizes(fix.clues, source.records[other]) }
  claim if fix.locate(source) == :one(row) {
    not recognizes(fix.after_import(source).clues, source.records[other])
  }
}

// A record that has been ruled out is never taken for the fix's own, whatever is imported with it.
pub proof fn never_jumps(fix: Fix, later: Fix, source: Source, row: Size) {
  require descends(later, fix)
  require row < source.records.size and not recognizes(fix.clues, source.records[row])

  claim later.locate(source) != :one(row)
  claim later.judge(source) != :applies(row)
}

// Unless it has retired meanwhile, a fix applies again to the data that it was written for.
pub proof fn applies_when_restored(fix: Fix, later: Fix, source: Source, row: Size) {
  require descends(later, fix) and later.is_sound() and not later.is_retired
  require fix.is_written_for(source, row)

  claim later.judge(source) == :applies(row)
}

// In any other data, a record is found if it has an unshared identity and nothing else matches.
pub proof fn finds_a_lone_match(fix: Fix, source: Source, row: Size) {
  require row < source.records.size and recognizes(fix.clues, source.records[row])
  require not matches_several(fix.clues, source)

  claim fix.locate(source) == :one(row)
}

// Whether the record has an identity of the one that was `seen` when the fix was written.
spec fn has_old_identity(record: Record, fix: Fix, seen: Record) -> Bool {
  any clue in fix.clues { holds(seen, clue.values) and holds(record, clue.values) }
}

// Whether only the key ties the record to the fix, and it has other values for an old fallback.
spec fn fallback_denies(record: Record, fix: Fix, seen: Record, key: [Text]) -> Bool {
  (every clue in fix.clues { is_for(clue.values, key) or not holds(record, clue.values) })
    and any clue in fix.clues {
      not is_for(clue.values, key)
        and holds(seen, clue.values)
        and every field, _ in clue.values { not value_of(record, field).is_blank() }
    }
}

// A fix never applies to a record, or retires on it, unless that has an identity which the source
// gave the fix's own. Nor does it do so on the key alone while a fallback says otherwise.
pub proof fn spares_strangers(
  fix: Fix,
  first: Source,
  own_row: Size,
  later: Fix,
  source: Source,
  row: Size,
) {
  require fix.is_written_for(first, own_row) and descends(later, fix) and not later.is_retired
  require row < source.records.size and later.locate(source) == :one(row)

  claim if later.judge(source) is :applies(_) | :retired {
    has_old_identity(source.records[row], fix, first.records[own_row])
  }

  claim if later.judge(source) is :applies(_) | :retired {
    not fallback_denies(source.records[row], fix, first.records[own_row], source.key)
  }

  // No other match is doubted.
  claim if later.judge(source) is :held(:doubtful_match(_, _)) {
    not has_old_identity(source.records[row], fix, first.records[own_row])
      or fallback_denies(source.records[row], fix, first.records[own_row], source.key)
  }
}

// An import that holds a fix in doubt leaves it ready for the data that it was written for.
pub proof fn outlasts_a_doubt(fix: Fix, first: Source, row: Size, later: Fix, source: Source) {
  require fix.is_written_for(first, row) and descends(later, fix) and later.is_sound()

  spec held = later.after_import(source)

  claim if later.judge(source) is :held(:doubtful_match(_, _)) {
    held.judge(first) == :applies(row)
  }

  if not held.is_retired { applies_when_restored(fix, held, first, row) }
}
