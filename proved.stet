// Laws about several calls. This file is only here for its proofs.

import json
import ./doubt { is_doubtful, is_old, reason_for_doubt }
import ./fix { Fix, Verdict }
import ./ledger { Ledger }
import ./merge { Duplicate, duplicate_side, is_merge_written_for, kept_side }
import ./record { Record, holds, value_of }
import ./report { Report }
import ./source { Source, is_for }
import ./target { Clue, matches_several, recognizes, with_namesakes }

// A second import of the same data returns the same report, and leaves the fixes as they were.
pub fn import_twice(edit ledger: Ledger, source: Source) -> ProofOnly<Bool> {
  claim result

  first = ledger.reconcile(source)
  spec fixes = ledger.fixes
  second = ledger.reconcile(source)
  prove every at, fix in fixes { identical(ledger.fixes[at], fix) } by {
    settles((old ledger).fixes[at], source)
  }

  proof_only(identical(second, first) and identical(ledger.fixes, fixes))
}

// Loading gives the very ledger that was saved, so each law here holds across a save and a load.
// - That the strict reader still accepts the text once it has been indented is only tested.
pub proof fn loads_what_was_saved(ledger: Ledger) {
  claim if Ledger.from_json(ledger.to_json()) returns loaded { identical(loaded, ledger) }
  claim Ledger.from_json(json.encode(ledger)) succeeds

  maps_go_by_entries()
}

// A night saves the ledger after its import. If the next has the same data, nothing changes.
pub fn import_on_two_nights(edit ledger: Ledger, source: Source) -> ProofOnly<Bool>
    fails json.Error {
  claim if succeeds { result }

  first = ledger.reconcile(source)
  saved = ledger.to_json()
  proof loads_what_was_saved(ledger)
  var loaded = Ledger.from_json(saved)
  second = loaded.reconcile(source)
  prove every at, fix in ledger.fixes { identical(loaded.fixes[at], fix) } by {
    settles((old ledger).fixes[at], source)
  }

  saved_again = loaded.to_json()
  proof_only(identical(second, first) and saved_again == saved)
}

// After an import, a fix's count is above 0 exactly when that import reported it as missing.
pub fn import_and_count(edit ledger: Ledger, source: Source) -> Report {
  claim every fix in ledger.fixes {
    (fix.missed_imports > 0) == any listed in result.missing { identical(listed, fix) }
  }

  claim every fix in result.missing { fix.missed_imports > 0 }
  claim every fix in ledger.fixes {
    if fix.action is :add(_) { fix.missed_imports == 0 }
  }

  report = ledger.reconcile(source)
  prove every at, fix in ledger.fixes {
    (fix.missed_imports > 0) == (fix.judge(source) is :missing)
  } by {
    settles((old ledger).fixes[at], source)
  }

  report
}

// One import teaches a fix all that the data has to teach, and doesn't change its verdict on it.
pub proof fn settles(fix: Fix, source: Source) {
  spec imported = fix.after_import(source)

  claim imported.judge(source) == fix.judge(source)
  claim identical(imported.after_import(source), imported)

  if fix.action is :merge(duplicate) {
    settles_as_merge(fix, duplicate, source)
  } else {
    settles_singly(fix, source)
  }
}

proof fn settles_singly(fix: Fix, source: Source) {
  require fix.action is not :merge(_)

  spec imported = fix.after_import(source)

  claim imported.judge_single(source) == fix.judge_single(source)
  claim identical(imported.after_import(source), imported)

  prove identical(imported.identities(), fix.identities())
  if fix.locate(source) is :one(row) { doubts_as_before(fix, source, row) }
}

// The namesakes that an import teaches a fix are in that import, so they were counted as shared.
proof fn doubts_as_before(fix: Fix, source: Source, row: Size) {
  require fix.locate(source) == :one(row)

  spec record = source.records[row]
  spec learned = with_namesakes(fix.clues, fix.changes(), source)

  claim is_doubtful(Fix { ..fix, clues: learned }, record, source)
    == is_doubtful(fix, record, source)

  prove every at, clue in fix.clues {
    if holds(record, clue.values) and source.count_with(clue.values) == 1 {
      learned[at].namesakes == clue.namesakes
    }
  }
}

proof fn settles_as_side(before: Fix, source: Source) {
  require before.action is :suppress

  spec after = Fix { ..before, clues: with_namesakes(before.clues, Record(), source) }

  claim after.locate(source) == before.locate(source)
  claim identical(with_namesakes(after.clues, Record(), source), after.clues)
  claim if before.locate(source) is :one(row) {
    record = source.records[row]
    is_doubtful(after, record, source) == is_doubtful(before, record, source)
  }

  // So a doubt has the same reason too.
  claim identical(after.identities(), before.identities())

  if before.locate(source) is :one(row) {
    doubts_as_before(before, source, row)
    prove is_doubtful(after, source.records[row], source)
      == is_doubtful(before, source.records[row], source)
  }
}

proof fn settles_as_merge(fix: Fix, duplicate: Duplicate, source: Source) {
  require fix.action is :merge(own) and identical(own, duplicate)

  spec imported = fix.after_import(source)

  claim imported.judge(source) == fix.judge(source)
  claim identical(imported.after_import(source), imported)

  spec for_kept = kept_side(fix)
  spec for_duplicate = duplicate_side(duplicate)
  spec learned = duplicate.after_import(source)
  learns_as_suppressions(fix, source)
  settles_singly(for_kept, source)
  settles_singly(for_duplicate, source)
  prove kept_side(imported).judge_single(source) == for_kept.judge_single(source)
  prove duplicate_side(learned).judge_single(source) == for_duplicate.judge_single(source)
  settles_as_side(for_kept, source)
  settles_as_side(for_duplicate, source)
  prove identical(learned.after_import(source), learned)
}

// An import teaches a merge what it would teach a suppression of each record. So the laws below
// that keep a suppression from the wrong record do the same for a merge.
pub proof fn learns_as_suppressions(fix: Fix, source: Source) {
  spec imported = fix.after_import(source)

  claim if fix.action is :merge(was) {
    imported.action is :merge(now)
      and identical(kept_side(imported), uncounted(kept_side(fix).after_import(source)))
      and identical(duplicate_side(now), uncounted(duplicate_side(was).after_import(source)))
  }
}

spec fn uncounted(fix: Fix) -> Fix { Fix { ..fix, missed_imports: 0, last_missed_in: "" } }

// However high its count, a fix has the verdict that it would have with none.
pub proof fn ignores_the_count(fix: Fix, source: Source) {
  claim uncounted(fix).judge(source) == fix.judge(source)
}

// Whether imports could have made this of the earlier fix. They only retire it, add namesakes or
// change its count, which may be any at all.
spec fn descends(later: Fix, fix: Fix) -> Bool {
  later.says_the_same_as(fix)
    and adds_namesakes(later.clues, fix.clues)
    and if later.action is :merge(ours) and fix.action is :merge(theirs) {
      adds_namesakes(ours.clues, theirs.clues)
    }
}

spec fn adds_namesakes(later: [Clue], clues: [Clue]) -> Bool {
  later.size == clues.size and every at, clue in clues {
    identical(later[at].values, clue.values) and later[at].namesakes >= clue.namesakes
  }
}

// So the laws below, which are about any descendant of a fix, hold after any number of imports.
pub proof fn imports_descend(fix: Fix, later: Fix, source: Source) {
  claim descends(fix, fix)
  claim if descends(later, fix) { descends(later.after_import(source), fix) }
}

// Writing a fix rules out every other record in the source, and so does an import that finds its
// own.
pub proof fn rules_out_the_others(fix: Fix, source: Source, row: Size, other: Size) {
  require other < source.records.size and other != row

  claim if fix.is_written_for(source, row) { not recognizes(fix.clues, source.records[other]) }
  claim if fix.locate(source) == :one(row) {
    not recognizes(fix.after_import(source).clues, source.records[other])
  }

  spec learned = with_namesakes(fix.clues, fix.changes(), source)
  prove identical(fix.after_import(source).clues, learned)
  prove every at, clue in fix.clues {
    if fix.locate(source) == :one(row) and holds(source.records[other], clue.values) {
      learned[at].namesakes > 0
    }
  } by {
    if fix.locate(source) == :one(row) { counts_one(source, clue.values, row) }
  }
}

// A record that has been ruled out is never taken for the fix's own, whatever is imported with it.
pub proof fn never_jumps(fix: Fix, later: Fix, source: Source, row: Size) {
  require descends(later, fix)
  require row < source.records.size and not recognizes(fix.clues, source.records[row])

  claim later.locate(source) != :one(row)
  claim later.judge(source) != :due(row)
}

// A fix applies again to the data that it was written for, or is held if it has retired meanwhile.
pub proof fn applies_when_restored(fix: Fix, later: Fix, source: Source, row: Size) {
  require descends(later, fix) and later.is_sound()
  require fix.is_written_for(source, row)

  claim later.judge(source) == if later.is_retired { :held(:mistake_returned) } else { :due(row) }

  prove later.locate(source) == :one(row)
  prove not is_doubtful(later, source.records[row], source)
}

// A merge that hasn't retired applies again too.
pub proof fn merges_when_restored(fix: Fix, later: Fix, source: Source, kept: Size, other: Size) {
  require descends(later, fix) and later.is_sound() and not later.is_retired
  require is_merge_written_for(fix, source, kept, other)

  claim later.judge(source) == :due_to_merge(kept, other)

  applies_when_restored(kept_side(fix), kept_side(later), source, kept)
  if fix.action is :merge(was) and later.action is :merge(now) {
    applies_when_restored(duplicate_side(was), duplicate_side(now), source, other)
  }
}

// In any other data, a record is found if it has an unshared identity and nothing else matches.
pub proof fn finds_a_lone_match(fix: Fix, source: Source, row: Size) {
  require row < source.records.size and recognizes(fix.clues, source.records[row])
  require not matches_several(fix.clues, source)

  claim fix.locate(source) == :one(row)
}

// Whether the record has an identity of the one that was `seen` when the fix was written.
spec fn has_old_identity(record: Record, fix: Fix, seen: Record) -> Bool {
  any clue in fix.clues { holds(seen, clue.values) and holds(record, clue.values) }
}

// Whether the fix has noted a namesake for the clue, or a record in another row has its values.
spec fn is_shared(clue: Clue, row: Size, source: Source) -> Bool {
  clue.namesakes > 0
    or any other, record in source.records { other != row and holds(record, clue.values) }
}

// Whether only the key and shared fallbacks tie the row to the fix, and it fills in an old fallback
// with values that are neither the old nor the corrected ones.
spec fn fallback_denies(row: Size, source: Source, fix: Fix, seen: Record) -> Bool {
  record = source.records[row]
  (every clue in fix.clues {
    is_for(clue.values, source.key)
      or not holds(record, clue.values)
      or is_shared(clue, row, source)
  })
    and any clue in fix.clues {
      not is_for(clue.values, source.key)
        and holds(seen, clue.values)
        and (every field, _ in clue.values { not value_of(record, field).is_blank() })
        and not holds(record, clue.values)
        and any field, value in clue.values {
          value_of(record, field) != (fix.changes().get(field) else value)
        }
    }
}

// Whether the row meets either condition for a doubtful match.
spec fn may_be_another(row: Size, source: Source, fix: Fix, seen: Record) -> Bool {
  not has_old_identity(source.records[row], fix, seen) or fallback_denies(row, source, fix, seen)
}

// The code tells a fix's old identities by its basis, and the laws by the record that was seen.
proof fn doubts_as_defined(fix: Fix, seen: Record, source: Source, row: Size) {
  require row < source.records.size
  require every clue in fix.clues { is_old(clue.values, fix.basis) == holds(seen, clue.values) }

  claim is_doubtful(fix, source.records[row], source) == may_be_another(row, source, fix, seen)

  prove every clue in fix.clues {
    if holds(source.records[row], clue.values) {
      (clue.namesakes == 0 and source.count_with(clue.values) == 1)
        == not is_shared(clue, row, source)
    }
  } by {
    counts_one(source, clue.values, row)
  }
}

proof fn counts_one(source: Source, values: Record, row: Size) {
  require row < source.records.size

  claim if holds(source.records[row], values) {
    (source.count_with(values) == 1)
      == every other, record in source.records { other == row or not holds(record, values) }
  }

  spec rows = source.rows_with(values)
  prove if rows.size > 1 {
    rows[0] != rows[1]
      and holds(source.records[rows[0]], values)
      and holds(source.records[rows[1]], values)
  }
}

// Whether the verdict acts on the records that were found, or tells a reviewer that they're its
// own.
spec fn trusts_the_match(verdict: Verdict) -> Bool {
  verdict is :due(_) | :due_to_merge(_, _) | :held(:changed(_, _)) | :held(:mistake_returned)
}

// A fix never applies to a record, or retires on it, unless that has an identity which the source
// gave the fix's own. Nor does it do so on its key and shared fallbacks alone while an old fallback
// says otherwise. Nor is it held on such a record as changed, or as a returned mistake.
pub proof fn spares_strangers(
  fix: Fix,
  first: Source,
  own_row: Size,
  later: Fix,
  source: Source,
  row: Size,
) {
  require fix.is_written_for(first, own_row) and descends(later, fix)
  require row < source.records.size and later.locate(source) == :one(row)

  claim if trusts_the_match(later.judge(source))
      or (later.judge(source) is :retired and not later.is_retired) {
    not may_be_another(row, source, later, first.records[own_row])
  }

  // No other match is doubted.
  claim if later.judge(source) is :held(:doubtful_match(_, _)) {
    may_be_another(row, source, later, first.records[own_row])
  }

  doubts_as_defined(later, first.records[own_row], source, row)
}

// The same goes for both of a merge's records, though it retires on just the kept one.
pub proof fn merge_spares_strangers(
  fix: Fix,
  first: Source,
  own_kept: Size,
  own_duplicate: Size,
  later: Fix,
  source: Source,
  row: Size,
) {
  require is_merge_written_for(fix, first, own_kept, own_duplicate) and descends(later, fix)
  require row < source.records.size

  spec for_kept = kept_side(later)

  claim if trusts_the_match(later.judge(source))
      or (later.judge(source) is :retired and not later.is_retired) {
    if for_kept.locate(source) == :one(row) {
      not may_be_another(row, source, for_kept, first.records[own_kept])
    }
  }

  claim if trusts_the_match(later.judge(source)) and later.action is :merge(duplicate) {
    for_duplicate = duplicate_side(duplicate)
    if for_duplicate.locate(source) == :one(row) {
      not may_be_another(row, source, for_duplicate, first.records[own_duplicate])
    }
  }

  doubts_as_defined(for_kept, first.records[own_kept], source, row)
  if later.action is :merge(duplicate) {
    doubts_as_defined(duplicate_side(duplicate), first.records[own_duplicate], source, row)
  }
}

// An import that holds a fix in doubt leaves it ready for the data that it was written for, though
// one that had retired still needs confirming.
pub proof fn outlasts_a_doubt(fix: Fix, first: Source, row: Size, later: Fix, source: Source) {
  require fix.is_written_for(first, row) and descends(later, fix) and later.is_sound()

  spec held = later.after_import(source)

  claim if later.judge(source) is :held(:doubtful_match(_, _)) {
    held.judge(first) == if later.is_retired { :held(:mistake_returned) } else { :due(row) }
  }

  applies_when_restored(fix, held, first, row)
}
