// One fix, and the rule for what becomes of it in a dataset.

import json { Json }
import ./doubt { is_doubtful, is_old, old_values }
import ./lookalikes { Lookalike, accounts_for, are_from, unknown_rows, with_loose_marks }
import ./merge { Duplicate, judge_merge }
import ./record { Record, holds, value_of }
import ./source { Source }
import ./target {
  Clue, Location, can_identify, describes, expects_none, is_anchored, lists_matches, locate,
  matches_several, matching_rows, recognizes, stands_out, with_namesakes,
}

pub type FixId = Int
pub type Count = Int where it >= 0

pub type Action = correct(Record) | suppress | add(Record) | merge(Duplicate)

// `clues` find the fix's record, and `basis` has the source values that prompted the fix. An
// addition has no basis but the absence of its record. Its `lookalikes` are the similar records
// that a person saw.
pub data Fix {
  id: FixId,
  note: Text,
  action: Action,
  clues: List<Clue>,
  basis: Record,
  is_retired: Bool,
  lookalikes: List<Lookalike> = [],
  // An addition that an earlier version wrote has its lookalikes' marks here, until it's confirmed.
  distinct_from: List<Record> = [],
  // How many imports in a row, up to the latest, have reported the fix as missing.
  missed_imports: Count = 0,
  // The fingerprint of the last of those, so that importing its data again isn't counted.
  last_missed_in: Text = "",
}

pub Fix is Json { omits_defaults = true }

// Whether the clues can identify a record, a correction is based on each field that it overwrites,
// and an addition looks out for the record that it adds, and wouldn't take that for another.
// A merge can identify its duplicate too, and is based on each taken field in both records.
pub spec fn Fix.is_sound(self) -> Bool {
  can_identify(@clues) and match @action {
    :correct(changes) => not changes.is_empty() and every field, _ in changes { @basis.has(field) }
    :add(added) => (every clue in @clues { holds(added, clue.values) })
      and (every mark in @distinct_from { not holds(added, mark) })
      and every lookalike in @lookalikes { lookalike.is_distinct_from(added) }
    :merge(duplicate) => can_identify(duplicate.clues)
      and every field in duplicate.taken { @basis.has(field) and duplicate.basis.has(field) }
    :suppress => true
  }
}

// Returns the values that a correction sets in its record.
internal fn Fix.changes(self) -> Record {
  if @action is :correct(values) { copy values } else { Record() }
}

// Returns the values that a correction sets, or that a merge takes.
internal fn Fix.given_values(self) -> Record {
  claim every field: Text {
    if @given_value(field) is some(value) {
      result.has(field) and value_of(result, field) == value
    } else {
      not result.has(field)
    }
  }

  if @action is :merge(duplicate) { duplicate.taken_values() } else { @changes() }
}

// Returns one of those values, without copying them all.
internal fn Fix.given_value(self, field: Str) -> Str? {
  match @action {
    :correct(changes) => changes.get(field)
    :merge(duplicate) if duplicate.taken.has(field) => value_of(duplicate.basis, field)
    else => none
  }
}

internal fn Fix.identities(self) -> List<Record> { @clues.map(clue => copy clue.values) }

fn Fix.all_lookalikes(self) -> List<Lookalike> { with_loose_marks(@lookalikes, @distinct_from) }

internal fn Fix.doubts(self, record: Record, source: Source) -> Bool {
  is_doubtful(record, @clues, @basis, @changes(), source)
}

internal fn Fix.locate(self, source: Source) -> Location { locate(@clues, @changes(), source) }

// Whether the fix fits this source as it does on the day it's written. An addition has no row.
internal spec fn Fix.is_written_for(self, source: Source, row: Int?) -> Bool {
  not @is_retired
    and if row is some(at) {
      @action is :correct(_) | :suppress
        and is_anchored(@clues, @changes(), at, source)
        and describes(@clues, source.records[at], source)
        and holds(source.records[at], @basis)
        and (every clue in @clues {
          is_old(clue.values, @basis) == holds(source.records[at], clue.values)
        })
        and not @is_needless_for(source.records[at])
    } else {
      @action is :add(added)
        and expects_none(@clues, source)
        and describes(@clues, added, source)
        and @distinct_from.is_empty()
        and accounts_for(@lookalikes, @clues, source)
        and are_from(@lookalikes, @clues, source)
        and every lookalike in @lookalikes { lookalike.has_full_marks(added, source) }
    }
}

pub data Difference { field: Text, expected: Text, found: Text }

// Why a fix is held for review. Rows are those of the source, and count from 0.
pub type Reason =
  | changed(row: Size, differences: List<Difference>)
  | several_matches(rows: List<Size>)
  | now_in_source(row: Size, differences: List<Difference>)
  | conflict(row: Size, others: List<FixId>)
  | mistake_returned
  | doubtful_match(row: Size, differences: List<Difference>)
  | kept_record_gone(duplicate_row: Size)
  | duplicate_gone(kept_row: Size)

Reason is Shown {
  fn text(self) -> Text {
    match self {
      :changed(row, found) => "row {row} has changed: {describe(found)}"
      :several_matches(rows) => "it matches rows {listed(rows)}"
      :now_in_source(row, found) => "row {row} may be the added record, but {describe(found)}"
      :conflict(row, others) => "it disagrees about row {row} with fix {listed(others)}"
      :mistake_returned => "it had retired, but the source has gone back to how it was"
      :doubtful_match(row, found) => "row {row} may be another record: {describe(found)}"
      :kept_record_gone(row) => "row {row} was merged into a record that has gone"
      :duplicate_gone(row) => "row {row} took values from a duplicate that has gone"
    }
  }
}

fn describe(found: [Difference]) -> Text {
  found.map(each => "{each.field} is \"{each.found}\" instead of \"{each.expected}\"").join(", ")
}

fn listed(numbers: [Int]) -> Text { numbers.map(number => "{number}").join(", ") }

pub type Verdict =
  | applies(row: Size)
  | adds
  | merges(kept: Size, duplicate: Size)
  | held(Reason)
  | missing
  | retired

// Whether the fix is due on this row. A merge is due on both of its rows.
internal fn Verdict.is_due_on(self, row: Int) -> Bool {
  match self {
    :applies(own) => own == row
    :merges(kept, duplicate) => kept == row or duplicate == row
    :adds | :held(_) | :missing | :retired => false
  }
}

internal fn Fix.judge(self, source: Source) -> Verdict {
  if @action is :merge(duplicate) { return judge_merge(self, duplicate, source) }
  @judge_single(source)
}

// Judges a fix that's about a single record, which is any but a merge.
internal fn Fix.judge_single(self, source: Source) -> Verdict {
  spec location = @locate(source)

  claim if result is :applies(row) { location == :one(row) and holds(source.records[row], @basis) }

  claim if result is :applies(_) { not @is_retired and @action is not :add(_) }
  claim (result is :adds)
    == (not @is_retired
      and @action is :add(_)
      and location is :nowhere
      and accounts_for(@all_lookalikes(), @clues, source))

  // A fix is missing exactly when nothing matches it, or just one record that could be a namesake.
  claim (result is :missing)
    == (not @is_retired
      and @action is not :add(_)
      and not matches_several(@clues, source)
      and every record in source.records { not recognizes(@clues, record) })

  // If several records match, it's held, unless one of them is alone in having an unshared
  // identity.
  claim if not @is_retired and @action is not :add(_) and matches_several(@clues, source) {
    result is :held(:several_matches(_))
      or (location is :one(row) and stands_out(@clues, row, source))
  }

  // The reviewer is offered every row that matches, even by an identity that's shared.
  claim if result is :held(:several_matches(rows)) { lists_matches(rows, @clues, source) }

  // It never acts on one record while another has an identity that this one lacks, even one that
  // was shared. Only the fields that it corrects are let off, as the record has either value.
  claim every row, record in source.records {
    if result == :applies(row)
        or (result is :retired and not @is_retired and location == :one(row)) {
      every clue in @clues {
        if source.records.any(other => holds(other, clue.values)) {
          every field, value in clue.values {
            value_of(record, field) == value
              or (@action is :correct(changes) and changes.has(field))
          }
        }
      }
    }
  }

  claim if not @is_retired and location is :several { result is :held(:several_matches(_)) }

  claim if not @is_retired {
    (result is :retired)
      == (location is :one(row)
        and @is_needless_for(source.records[row])
        and result is not :held(:doubtful_match(_, _)))
  }

  // A fix that's still needed does apply while its basis holds, unless the match is in doubt.
  claim if not @is_retired and @action is not :add(_) and location is :one(row) {
    if holds(source.records[row], @basis) {
      result == :applies(row) or result is :retired | :held(:doubtful_match(_, _))
    }
  }

  // proved.stet says which matches are in doubt. For a fix that has retired, a doubt only stands in
  // for a returned mistake.
  claim if result is :held(:doubtful_match(row, _)) {
    @action is not :add(_)
      and location == :one(row)
      and (not @is_retired or holds(source.records[row], @basis))
  }

  claim if @action is not :add(_)
      and location is :one(row)
      and not (@is_retired and result is :retired) {
    (result is :held(:doubtful_match(_, _))) == @doubts(source.records[row], source)
  }

  claim if result is :held(:changed(row, _)) { location == :one(row) }

  // So a fix is never accepted and then ignored.
  claim if @is_written_for(source, none) { result is :adds }
  claim every row in 0..source.records.size {
    if @is_written_for(source, row) { result == :applies(row) }
  }

  verdict = @weigh(source)
  if not @is_retired { return verdict }

  match verdict {
    // The source was right once, so the old value may be a real change this time. A person decides.
    :applies(_) | :adds => :held(:mistake_returned)
    :held(:doubtful_match(_, _)) => verdict
    else => :retired
  }
}

// Whether the source's record says what the fix says.
pub spec fn Fix.is_needless_for(self, record: Record) -> Bool {
  match @action {
    :correct(changes) => every field, value in changes { value_of(record, field) == value }
    :add(added) => every field, value in added {
      value.is_blank() or value_of(record, field) == value
    }
    :suppress | :merge(_) => false
  }
}

// Returns the fix's verdict, or for one that has retired, what it would otherwise do.
fn Fix.weigh(self, source: Source) -> Verdict {
  match @locate(source) {
    :nowhere if @action is :add(added) => match unknown_rows(@all_lookalikes(), @clues, source) {
      [] => :adds
      [row] => :held(:now_in_source(row, differences(source.records[row], filled_in(added))))
      else => :held(:several_matches(matching_rows(@clues, source)))
    }
    :nowhere => {
      // Namesakes are only counted, so the record may be among them, under a new key.
      rows = matching_rows(@clues, source)
      if rows.size > 1 { :held(:several_matches(rows)) } else { :missing }
    }
    // One that has retired stays so, and needn't pay for a list that may be long.
    :several if @is_retired => :retired
    :several => :held(:several_matches(matching_rows(@clues, source)))
    :one(row) => @weigh_record(row, source)
  }
}

fn Fix.weigh_record(self, row: Size, source: Source) -> Verdict {
  record = source.records[row]
  match @action {
    :add(added) => {
      known = filled_in(added)
      if holds(record, known) { return :retired }
      return :held(:now_in_source(row, differences(record, known)))
    }
    :correct(changes) => if holds(record, changes) { return @retire_on(row, source) }
    :suppress | :merge(_) => {}
  }

  if holds(record, @basis) { return @doubt(row, source) else :applies(row) }
  if @is_retired { return :retired }
  @doubt(row, source) else :held(:changed(row, differences(record, @basis)))
}

// Returns the verdict on a row that says what the fix says. Its basis is bound to differ, so a
// doubt leaves that out.
internal fn Fix.retire_on(self, row: Size, source: Source) -> Verdict {
  if @is_retired { return :retired }
  @doubt(row, source, with_basis: false) else :retired
}

// Holds the fix if this may be another record, and says how it differs.
internal fn Fix.doubt(self, row: Size, source: Source, with_basis: Bool = true) -> Verdict? {
  record = source.records[row]
  if not @doubts(record, source) { return none }
  :held(:doubtful_match(row, differences(record, old_values(@identities(), @basis, with_basis))))
}

// Returns the fix as an import leaves it. Its basis and its clues' values stay as a person last saw
// them, so a wrong match on one night doesn't lead it astray for good.
internal fn Fix.after_import(self, source: Source) -> Fix {
  // A miss adds one while there's room, unless it was counted in the last import, of the same data.
  claim result.missed_imports
    == if @judge(source) is not :missing {
      0
    } else if @last_missed_in == source.fingerprint {
      max(@missed_imports, 1)
    } else {
      min(@missed_imports + 1, Int.max_value())
    }

  verdict = @judge(source)
  Fix {
    ..self,
    action: if @action is :merge(duplicate) {
      :merge(duplicate.after_import(source))
    } else {
      @action
    },
    clues: with_namesakes(@clues, @changes(), source),
    is_retired: @is_retired or verdict is :retired,
    missed_imports: if verdict is :missing { @count_after_miss(source) } else { 0 },
    last_missed_in: if verdict is :missing { source.fingerprint } else { "" },
  }
}

fn Fix.count_after_miss(self, source: Source) -> Count {
  is_counted = @missed_imports > 0 and @last_missed_in == source.fingerprint
  if is_counted { @missed_imports } else { @missed_imports.saturating_add(1) }
}

// Whether the fixes differ only in their clues, their missed imports and whether they have retired.
internal spec fn Fix.says_the_same_as(self, other: Fix) -> Bool {
  identical(self, Fix {
    ..other,
    action: @action,
    clues: @clues,
    is_retired: @is_retired,
    missed_imports: @missed_imports,
    last_missed_in: @last_missed_in,
  })
    and if @action is :merge(ours) and other.action is :merge(theirs) {
      identical(ours, Duplicate { ..theirs, clues: ours.clues })
    } else {
      identical(@action, other.action)
    }
}

// The source may know what the person had to leave blank, so only the rest is compared.
fn filled_in(added: Record) -> Record { added.filter((_, value) => not value.is_blank()) }

fn differences(record: Record, values: Record) -> List<Difference> {
  values
    .map((field, expected) => Difference { field, expected, found: value_of(record, field) })
    .filter(difference => difference.found != difference.expected)
}
