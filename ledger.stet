// The fixes for one dataset, which outlive each import of it.

part ledger/confirming, ledger/importing, ledger/saving, ledger/writing

import json { Json }
import ./conflict { agrees_with_merge, in_conflict, judge_together, rival_for_values, rival_of }
import ./damage { find_damage }
import ./fix { Action, Fix, FixId }
import ./merge { Duplicate, duplicate_side, is_merge_written_for, kept_side }
import ./record { Record, holds, pick, value_of }
import ./refusal { Refusal }
import ./report { Report, report_on }
import ./source { Source }
import ./target { Clue, stands_out }
import ./tie { tie_addition, tie_merge, tie_to_row }

// Loading tests these claims, since a saved ledger may have been edited.
pub type Ledger { pub readonly fixes: List<Fix>, last_id: FixId }
  // No two fixes share an id, and a new fix can't get one that's in use.
  claim every at in 1..@fixes.size { @fixes[at - 1].id < @fixes[at].id }
  claim every fix in @fixes { fix.id <= @last_id }
  // No fix can overwrite a value that nobody saw, or take just any record for its own.
  claim every fix in @fixes { fix.is_sound() }

pub Ledger is Json { is_saved = true }

pub fn Ledger.new() -> Ledger { Ledger { fixes: [], last_id: 0 } }

// Takes a fix out for good, and returns it. Its id is never used again.
pub fn Ledger.remove(edit self, id: FixId) -> Fix fails Refusal {
  claim fails == not (old @fixes).any(fix => fix.id == id)
  claim if fails { identical(self, old self) }
  claim if succeeds {
    result.id == id and any i, was in old @fixes {
      identical(was, result) and identical(@fixes, (old @fixes).without(i))
    }
  }

  at = @position(id)
  @fixes.remove(at)
}

fn Ledger.position(self, id: FixId) -> Size fails Refusal {
  @fixes.find_where(fix => fix.id == id) else fail Refusal.no_such_fix(id)
}
