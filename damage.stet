// Says where a saved ledger is damaged. It's the claims on Ledger that decide whether one loads.

import json { Json }
import ./fix { Fix, FixId }
import ./record { holds }
import ./target { Clue }

// An error's reason would put a Str in quotes, and only a trusted package can have a Literal.
table Fault             | words: LogLine {
  repeated_id           | "its id is repeated"
  id_out_of_order       | "its id is out of order"
  id_above_last         | "its id is above last_id"
  no_clues              | "it has no identities"
  blank_clue            | "one of its identities is empty or has a blank value"
  shared_first_clue     | "its first identity has namesakes"
  sets_nothing          | "it's a correction that sets nothing"
  lacks_basis           | "it isn't based on a field that it sets"
  foreign_clue          | "its identities aren't those of the record that it adds"
  marks_itself          | "its distinct_from fits the record that it adds"
  resembles_itself      | "one of its lookalikes fits the record that it adds"
  no_duplicate_clues    | "its duplicate has no identities"
  blank_duplicate_clue  | "one of its duplicate's identities is empty or has a blank value"
  shared_duplicate_clue | "its duplicate's first identity has namesakes"
  lacks_kept_basis      | "it isn't based on the kept record's value for a field that it takes"
  lacks_duplicate_basis | "it isn't based on the duplicate's value for a field that it takes"
}

// A Ledger's fields, without its rules.
data UncheckedLedger is Json { fixes: List<Fix>, last_id: FixId }

// Returns an error that names the first fix to break a rule, or none if the text isn't well-formed.
pub fn find_damage(text: [u8]) -> json.Error? {
  ledger = json.decode_strict<UncheckedLedger>(text) catch _ { return none }
  (at, fault) = try first_fault(ledger.fixes, ledger.last_id)
  json.Error {
    path: "fixes[{at}]",
    reason: "fix {ledger.fixes[at].id} breaks a rule: {fault.words}",
  }.with_logged_path("fixes[{at}]")
}

// Whether the first `count` fixes meet the claims on Ledger.
spec fn are_intact(fixes: [Fix], count: Int, last_id: FixId) -> Bool {
  count <= fixes.size
    and (every at in 1..count { fixes[at - 1].id < fixes[at].id })
    and every at in 0..count { fixes[at].id <= last_id and fixes[at].is_sound() }
}

fn first_fault(fixes: [Fix], last_id: FixId) -> (Size, Fault)? {
  claim (result is none) == are_intact(fixes, fixes.size, last_id)
  claim if result is some((at, _)) {
    at < fixes.size and are_intact(fixes, at, last_id) and not are_intact(fixes, at + 1, last_id)
  }

  for at, fix in fixes {
    if at > 0 and fix.id <= fixes[at - 1].id {
      is_repeated = fixes[..at].any(earlier => earlier.id == fix.id)
      return (at, if is_repeated { :repeated_id } else { :id_out_of_order })
    }

    if fix.id > last_id { return (at, :id_above_last) }
    if fault_in(fix) is some(fault) { return (at, fault) }
  }

  none
}

fn fault_in(fix: Fix) -> Fault? {
  claim (result is none) == fix.is_sound()

  first = fix.clues.first() else return :no_clues
  if fix.clues.any(has_blank) { return :blank_clue }
  if first.namesakes > 0 { return :shared_first_clue }
  match fix.action {
    :correct(changes) => {
      if changes.is_empty() { return :sets_nothing }
      if changes.any((field, _) => not fix.basis.has(field)) { return :lacks_basis }
    }
    :add(added) => {
      if fix.clues.any(clue => not holds(added, clue.values)) { return :foreign_clue }

      // These break one rule, but the message names the saved field that has the mark.
      if fix.distinct_from.any(mark => holds(added, mark)) { return :marks_itself }
      if fix.lookalikes.any(lookalike => lookalike.marks.any(mark => holds(added, mark))) {
        return :resembles_itself
      }
    }
    :merge(duplicate) => {
      best = duplicate.clues.first() else return :no_duplicate_clues
      if duplicate.clues.any(has_blank) { return :blank_duplicate_clue }
      if best.namesakes > 0 { return :shared_duplicate_clue }
      if duplicate.taken.any(field => not fix.basis.has(field)) { return :lacks_kept_basis }
      if duplicate.taken.any(field => not duplicate.basis.has(field)) {
        return :lacks_duplicate_basis
      }
    }
    :suppress => {}
  }

  none
}

fn has_blank(clue: Clue) -> Bool {
  clue.values.is_empty() or clue.values.any((_, value) => value.is_blank())
}
