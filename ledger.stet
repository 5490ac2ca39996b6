// The fixes for one dataset, which outlive each import of it.

import ./conflict { judge_together, rival_of }
import ./fix { Action, Fix, FixId }
import ./record { Record, pick, value_of }
import ./report { Report, report_on }
import ./source { Source }
import ./target { Clue, clues_to, clues_to_absent }

pub type Ledger { pub readonly fixes: List<Fix>, last_id: FixId }

// Why a call was refused. The ledger is then as it was.
pub type Refusal =
  | no_such_row(row: Int)
  | not_identifiable
  | nothing_to_change
  | already_in_source
  | no_such_fix(id: FixId)
  | conflicts_with(id: FixId)

Refusal is Shown {
  fn text(self) -> Text {
    match self {
      :no_such_row(row) => "the source has no row {row}"
      :not_identifiable => "no key or fallback tells this record from the others"
      :nothing_to_change => "the source already has those values"
      :already_in_source => "the source already has that record"
      :no_such_fix(id) => "there is no fix {id}"
      :conflicts_with(id) => "it conflicts with fix {id}, which has to be removed first"
    }
  }
}

pub fn Ledger.new() -> Ledger { Ledger { fixes: [], last_id: 0 } }

// Stores new values for some fields of a source row. The fix is based on what those fields hold
// now, and on any other fields that `also_based_on` names.
pub fn Ledger.correct(
  edit self,
  source: Source,
  row: Int,
  values: Record,
  note: Str = "",
  also_based_on: [Text] = [],
) -> FixId fails Refusal {
  record = source.records.get(row) else fail Refusal.no_such_row(row)

  // A form may send back the whole record, and the fields that it didn't change aren't fixes.
  changes = values.filter((field, value) => value_of(record, field) != value)
  if changes.is_empty() { fail Refusal.nothing_to_change }
  clues = clues_to(source, row, changes) else fail Refusal.not_identifiable
  @store(source, note, :correct(changes), clues, pick(record, changes.keys() + also_based_on))
}

// Leaves a source row out of the corrected data. The fix is based on the fields that `based_on`
// names, or else on every field of the dataset apart from the key.
pub fn Ledger.suppress(
  edit self,
  source: Source,
  row: Int,
  note: Str = "",
  based_on: [Text]? = none,
) -> FixId fails Refusal {
  record = source.records.get(row) else fail Refusal.no_such_row(row)
  clues = clues_to(source, row) else fail Refusal.not_identifiable
  all_but_key = source.fields.filter(field => not source.key.has(field))
  @store(source, note, :suppress, clues, pick(record, based_on else all_but_key))
}

// Adds a record that the source lacks. If you don't know what key the source will give it, leave
// the key blank, and it's known by its fallbacks.
pub fn Ledger.add(edit self, source: Source, record: Record, note: Str = "") -> FixId
    fails Refusal {
  clues = clues_to_absent(source, record)
  best = clues.first() else fail Refusal.not_identifiable
  if best.namesakes > 0 { fail Refusal.already_in_source }
  @store(source, note, :add(record), clues, Record())
}

fn Ledger.store(
  edit self,
  source: Source,
  note: Str,
  take action: Action,
  take clues: List<Clue>,
  take basis: Record,
) -> FixId fails Refusal {
  fix = Fix { id: @last_id + 1, note, action, clues, basis }
  if rival_of(fix, @fixes, source) is some(rival) { fail Refusal.conflicts_with(rival) }
  @fixes.push(fix)
  @last_id += 1
  @last_id
}

// Takes a fix out for good, and returns it. Its id is never used again.
pub fn Ledger.remove(edit self, id: FixId) -> Fix fails Refusal {
  at = @position(id)
  @fixes.remove(at)
}

fn Ledger.position(self, id: FixId) -> Size fails Refusal {
  @fixes.find_where(fix => fix.id == id) else fail Refusal.no_such_fix(id)
}

// Lays the fixes over a fresh dataset. A fix that the source has made unnecessary is marked as
// retired, but stays in the ledger, so a report that's lost can be had again.
pub fn Ledger.reconcile(edit self, source: Source) -> Report {
  verdicts = judge_together(@fixes, source)
  for at, verdict in verdicts {
    if verdict is :retired { @fixes[at].is_retired = true }
  }

  report_on(source, @fixes, verdicts)
}
