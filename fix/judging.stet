// What becomes of a fix in a dataset, before any other fix is taken into account.

part of fix

// A fix is due if it would apply, were there no other fixes. `judge_together` then holds those that
// conflict, and the rest are applied. `due` is for a correction or a suppression.
pub type Verdict =
  | due(row: Size)
  | due_to_add
  | due_to_merge(kept: Size, duplicate: Size)
  | held(Reason)
  | missing
  | retired

// Whether the fix is due on this row. A merge is due on both of its rows.
internal fn Verdict.is_due_on(self, row: Int) -> Bool {
  match self {
    :due(own) => own == row
    :due_to_merge(kept, duplicate) => kept == row or duplicate == row
    :due_to_add | :held(_) | :missing | :retired => false
  }
}

internal fn Fix.judge(self, source: Source) -> Verdict {
  if @action is :merge(duplicate) { return judge_merge(self, duplicate, source) }
  @judge_single(source)
}

// Judges a fix that's about a single record, which is any but a merge.
internal fn Fix.judge_single(self, source: Source) -> Verdict {
  spec location = @locate(source)

  claim if result is :due(row) { location == :one(row) and holds(source.records[row], @basis) }

  claim if result is :due(_) { not @is_retired and @action is not :add(_) }
  claim (result is :due_to_add)
    == (not @is_retired
      and @action is :add(_)
      and location is :nowhere
      and accounts_for(all_lookalikes(self), @clues, source))

  // A fix is missing exactly when nothing matches it, or just one record that could be a namesake.
  claim (result is :missing)
    == (not @is_retired
      and @action is not :add(_)
      and not matches_several(@clues, source)
      and every record in source.records { not recognizes(@clues, record) })

  // If several records match, it's held, unless one of them is alone in having an unshared
  // identity.
  claim if not @is_retired and @action is not :add(_) and matches_several(@clues, source) {
    result is :held(:several_matches(_))
      or (location is :one(row) and stands_out(@clues, row, source))
  }

  // The reviewer is offered every row that matches, even by an identity that's shared.
  claim if result is :held(:several_matches(rows)) { lists_matches(rows, @clues, source) }

  // It never acts on one record while another has an identity that this one lacks, even one that
  // was shared. Only the fields that it corrects are let off, as the record has either value.
  claim every row, record in source.records {
    if result == :due(row) or (result is :retired and not @is_retired and location == :one(row)) {
      every clue in @clues {
        if source.records.any(other => holds(other, clue.values)) {
          every field, value in clue.values {
            value_of(record, field) == value
              or (@action is :correct(changes) and changes.has(field))
          }
        }
      }
    }
  }

  claim if not @is_retired and location is :several { result is :held(:several_matches(_)) }

  claim if not @is_retired {
    (result is :retired)
      == (location is :one(row)
        and @is_needless_for(source.records[row])
        and result is not :held(:doubtful_match(_, _)))
  }

  // A fix that's still needed does apply while its basis holds, unless the match is in doubt.
  claim if not @is_retired and @action is not :add(_) and location is :one(row) {
    if holds(source.records[row], @basis) {
      result == :due(row) or result is :retired | :held(:doubtful_match(_, _))
    }
  }

  // proved.stet says which matches are in doubt. For a fix that has retired, a doubt only stands in
  // for a returned mistake.
  claim if result is :held(:doubtful_match(row, _)) {
    @action is not :add(_)
      and location == :one(row)
      and (not @is_retired or holds(source.records[row], @basis))
  }

  claim if @action is not :add(_)
      and location is :one(row)
      and not (@is_retired and result is :retired) {
    (result is :held(:doubtful_match(_, _))) == is_doubtful(self, source.records[row], source)
  }

  claim if result is :held(:changed(row, _)) { location == :one(row) }

  // So a fix is never accepted and then ignored.
  claim if @is_written_for(source, none) { result is :due_to_add }
  claim every row in 0..source.records.size {
    if @is_written_for(source, row) { result == :due(row) }
  }

  if @is_retired { return @judge_retired(source) }
  if @action is :add(added) { return @judge_addition(added, source) }
  @judge_correction_or_suppression(source)
}

fn Fix.judge_correction_or_suppression(self, source: Source) -> Verdict {
  :one(row) = @locate(source) else {
    // Even if known namesakes could account for these rows, the record may be among them.
    rows = matching_rows(@clues, source)
    return if rows.size > 1 { :held(:several_matches(rows)) } else { :missing }
  }

  record = source.records[row]
  if @is_made_in(record) { return @retire_unless_doubtful(row, source) }
  if is_doubtful(self, record, source) {
    return :held(reason_for_doubt(self, row, source, lists_basis: true))
  }

  if not holds(record, @basis) { return :held(:changed(row, differences(record, @basis))) }
  :due(row)
}

// Returns the verdict on a row that says what the fix says. Its basis is bound to differ, so a
// doubt leaves that out.
internal fn Fix.retire_unless_doubtful(self, row: Size, source: Source) -> Verdict {
  if not is_doubtful(self, source.records[row], source) { return :retired }
  :held(reason_for_doubt(self, row, source, lists_basis: false))
}

fn Fix.judge_addition(self, added: Record, source: Source) -> Verdict {
  match @locate(source) {
    :nowhere => match unknown_rows(all_lookalikes(self), @clues, source) {
      [] => :due_to_add
      [row] => :held(:now_in_source(row, differences(source.records[row], filled_in(added))))
      else => :held(:several_matches(matching_rows(@clues, source)))
    }
    :one(row) => {
      record = source.records[row]
      known = filled_in(added)
      if holds(record, known) { return :retired }
      :held(:now_in_source(row, differences(record, known)))
    }
    :several => :held(:several_matches(matching_rows(@clues, source)))
  }
}

// The source may know what the person had to leave blank, so only the rest is compared.
fn filled_in(added: Record) -> Record { added.filter((_, value) => not value.is_blank()) }

// A fix that has retired stays so until the whole of its mistake is back. Even then it's only held,
// since the source was right once, and the old value may be a real change this time.
fn Fix.judge_retired(self, source: Source) -> Verdict {
  location = @locate(source)
  if @action is :add(_) {
    is_absent =
      location is :nowhere and unknown_rows(all_lookalikes(self), @clues, source).is_empty()
    return if is_absent { :held(:mistake_returned) } else { :retired }
  }

  :one(row) = location else return :retired
  record = source.records[row]
  if @is_made_in(record) or not holds(record, @basis) { return :retired }
  if is_doubtful(self, record, source) {
    return :held(reason_for_doubt(self, row, source, lists_basis: true))
  }

  :held(:mistake_returned)
}
