// What becomes of a fix in a dataset, before any other fix is taken into account.

part of fix

pub type Verdict =
  | applies(row: Size)
  | adds
  | merges(kept: Size, duplicate: Size)
  | held(Reason)
  | missing
  | retired

// Whether the fix is due on this row. A merge is due on both of its rows.
internal fn Verdict.is_due_on(self, row: Int) -> Bool {
  match self {
    :applies(own) => own == row
    :merges(kept, duplicate) => kept == row or duplicate == row
    :adds | :held(_) | :missing | :retired => false
  }
}

internal fn Fix.judge(self, source: Source) -> Verdict {
  if @action is :merge(duplicate) { return judge_merge(self, duplicate, source) }
  @judge_single(source)
}

// Judges a fix that's about a single record, which is any but a merge.
internal fn Fix.judge_single(self, source: Source) -> Verdict {
  spec location = @locate(source)

  claim if result is :applies(row) { location == :one(row) and holds(source.records[row], @basis) }

  claim if result is :applies(_) { not @is_retired and @action is not :add(_) }
  claim (result is :adds)
    == (not @is_retired
      and @action is :add(_)
      and location is :nowhere
      and accounts_for(@all_lookalikes(), @clues, source))

  // A fix is missing exactly when nothing matches it, or just one record that could be a namesake.
  claim (result is :missing)
    == (not @is_retired
      and @action is not :add(_)
      and not matches_several(@clues, source)
      and every record in source.records { not recognizes(@clues, record) })

  // If several records match, it's held, unless one of them is alone in having an unshared
  // identity.
  claim if not @is_retired and @action is not :add(_) and matches_several(@clues, source) {
    result is :held(:several_matches(_))
      or (location is :one(row) and stands_out(@clues, row, source))
  }

  // The reviewer is offered every row that matches, even by an identity that's shared.
  claim if result is :held(:several_matches(rows)) { lists_matches(rows, @clues, source) }

  // It never acts on one record while another has an identity that this one lacks, even one that
  // was shared. Only the fields that it corrects are let off, as the record has either value.
  claim every row, record in source.records {
    if result == :applies(row)
        or (result is :retired and not @is_retired and location == :one(row)) {
      every clue in @clues {
        if source.records.any(other => holds(other, clue.values)) {
          every field, value in clue.values {
            value_of(record, field) == value
              or (@action is :correct(changes) and changes.has(field))
          }
        }
      }
    }
  }

  claim if not @is_retired and location is :several { result is :held(:several_matches(_)) }

  claim if not @is_retired {
    (result is :retired)
      == (location is :one(row)
        and @is_needless_for(source.records[row])
        and result is not :held(:doubtful_match(_, _)))
  }

  // A fix that's still needed does apply while its basis holds, unless the match is in doubt.
  claim if not @is_retired and @action is not :add(_) and location is :one(row) {
    if holds(source.records[row], @basis) {
      result == :applies(row) or result is :retired | :held(:doubtful_match(_, _))
    }
  }

  // proved.stet says which matches are in doubt. For a fix that has retired, a doubt only stands in
  // for a returned mistake.
  claim if result is :held(:doubtful_match(row, _)) {
    @action is not :add(_)
      and location == :one(row)
      and (not @is_retired or holds(source.records[row], @basis))
  }

  claim if @action is not :add(_)
      and location is :one(row)
      and not (@is_retired and result is :retired) {
    (result is :held(:doubtful_match(_, _))) == @doubts(source.records[row], source)
  }

  claim if result is :held(:changed(row, _)) { location == :one(row) }

  // So a fix is never accepted and then ignored.
  claim if @is_written_for(source, none) { result is :adds }
  claim every row in 0..source.records.size {
    if @is_written_for(source, row) { result == :applies(row) }
  }

  verdict = @weigh(source)
  if not @is_retired { return verdict }

  match verdict {
    // The source was right once, so the old value may be a real change this time. A person decides.
    :applies(_) | :adds => :held(:mistake_returned)
    :held(:doubtful_match(_, _)) => verdict
    else => :retired
  }
}

// Whether the source's record says what the fix says.
pub spec fn Fix.is_needless_for(self, record: Record) -> Bool {
  match @action {
    :correct(changes) => every field, value in changes { value_of(record, field) == value }
    :add(added) => every field, value in added {
      value.is_blank() or value_of(record, field) == value
    }
    :suppress | :merge(_) => false
  }
}

// Returns the fix's verdict, or for one that has retired, what it would otherwise do.
fn Fix.weigh(self, source: Source) -> Verdict {
  match @locate(source) {
    :nowhere if @action is :add(added) => match unknown_rows(@all_lookalikes(), @clues, source) {
      [] => :adds
      [row] => :held(:now_in_source(row, differences(source.records[row], filled_in(added))))
      else => :held(:several_matches(matching_rows(@clues, source)))
    }
    :nowhere => {
      // Namesakes are only counted, so the record may be among them, under a new key.
      rows = matching_rows(@clues, source)
      if rows.size > 1 { :held(:several_matches(rows)) } else { :missing }
    }
    // One that has retired stays so, and needn't pay for a list that may be long.
    :several if @is_retired => :retired
    :several => :held(:several_matches(matching_rows(@clues, source)))
    :one(row) => @weigh_record(row, source)
  }
}

fn Fix.weigh_record(self, row: Size, source: Source) -> Verdict {
  record = source.records[row]
  match @action {
    :add(added) => {
      known = filled_in(added)
      if holds(record, known) { return :retired }
      return :held(:now_in_source(row, differences(record, known)))
    }
    :correct(changes) => if holds(record, changes) { return @retire_on(row, source) }
    :suppress | :merge(_) => {}
  }

  if holds(record, @basis) { return @doubt(row, source) else :applies(row) }
  if @is_retired { return :retired }
  @doubt(row, source) else :held(:changed(row, differences(record, @basis)))
}

// Returns the verdict on a row that says what the fix says. Its basis is bound to differ, so a
// doubt leaves that out.
internal fn Fix.retire_on(self, row: Size, source: Source) -> Verdict {
  if @is_retired { return :retired }
  @doubt(row, source, with_basis: false) else :retired
}

// Holds the fix if this may be another record, and says how it differs.
internal fn Fix.doubt(self, row: Size, source: Source, with_basis: Bool = true) -> Verdict? {
  record = source.records[row]
  if not @doubts(record, source) { return none }
  :held(:doubtful_match(row, differences(record, old_values(@identities(), @basis, with_basis))))
}

// The source may know what the person had to leave blank, so only the rest is compared.
fn filled_in(added: Record) -> Record { added.filter((_, value) => not value.is_blank()) }
