// Tells the records that a person saw beside an addition from others, which may be the added one.
//
// A fix saves their marks in `lookalikes`, or in `distinct_from` if an earlier version wrote it.
// Only this module handles that difference, apart from the two messages in damage.stet.

import ./doubt { contradicts, is_fallback }
import ./fix { Fix }
import ./record { Record, holds, pick }
import ./source { Source, index_key }
import ./target { Clue, matches, matching_rows }

// A record that a person saw beside their addition, and so took for a different one. Its marks are
// the identities that were its alone, or else all of its values.
pub data Lookalike { marks: List<Record> }

// Whether the record has one of the marks. The key isn't enough if another mark contradicts it,
// since a source that renumbers may have given that key to the added record.
internal fn Lookalike.fits(self, record: Record, key: [Text]) -> Bool {
  @marks.any(mark => holds(record, mark) and is_fallback(mark, key))
    or (@marks.any(mark => holds(record, mark))
      and not @marks.any(mark => contradicts(record, mark)))
}

// Earlier versions didn't save which marks were of one record, so each of theirs stands by itself.
pub fn all_lookalikes(fix: Fix) -> List<Lookalike> {
  fix.lookalikes + fix.distinct_from.map(mark => Lookalike { marks: [mark] })
}

// Whether the added record has none of the fix's marks.
pub spec fn marks_only_others(fix: Fix, added: Record) -> Bool {
  (every mark in fix.distinct_from { not holds(added, mark) })
    and every lookalike in fix.lookalikes { lookalike.is_distinct_from(added) }
}

// Whether the fix has the marks of just this source's namesakes, as on the day it's written.
pub spec fn is_marked_for(fix: Fix, added: Record, source: Source) -> Bool {
  fix.distinct_from.is_empty()
    and accounts_for(fix.lookalikes, fix.clues, source)
    and are_from(fix.lookalikes, fix.clues, source)
    and every lookalike in fix.lookalikes { lookalike.has_full_marks(added, source) }
}

// Whether each record that a clue fits is one of the lookalikes.
pub spec fn accounts_for(lookalikes: [Lookalike], clues: [Clue], source: Source) -> Bool {
  every record in source.records {
    if matches(clues, record) {
      any lookalike in lookalikes { lookalike.fits(record, source.key) }
    }
  }
}

// Whether each lookalike's marks are all of one record that a clue fits.
spec fn are_from(lookalikes: [Lookalike], clues: [Clue], source: Source) -> Bool {
  every lookalike in lookalikes {
    any record in source.records {
      matches(clues, record) and every mark in lookalike.marks { holds(record, mark) }
    }
  }
}

// Whether each mark is an identity, or leaves out no field of the dataset or of the added record.
spec fn Lookalike.has_full_marks(self, added: Record, source: Source) -> Bool {
  every mark in @marks {
    source.is_identity(mark)
      or ((every field in source.fields { mark.has(field) })
        and every field, _ in added { mark.has(field) })
  }
}

// Whether the added record has none of the marks.
internal spec fn Lookalike.is_distinct_from(self, added: Record) -> Bool {
  every mark in @marks { not holds(added, mark) }
}

// Returns the addition with these clues, and with the marks of just the records that they fit.
pub fn with_clues_and_marks(
  fix: Fix,
  added: Record,
  take clues: List<Clue>,
  source: Source,
) -> Fix {
  claim is_marked_for(result, added, source)
  claim if every record in source.records { not holds(record, added) } {
    marks_only_others(result, added)
  }

  lookalikes = matching_rows(clues, source).map(row => mark_one(source.records[row], added, source))
  Fix { ..fix, clues, lookalikes, distinct_from: [] }
}

fn mark_one(record: Record, added: Record, source: Source) -> Lookalike {
  claim result.fits(record, source.key) and every mark in result.marks { holds(record, mark) }
  claim result.has_full_marks(added, source)
  claim holds(record, added) or result.is_distinct_from(added)

  own = source.identities_of(record)
    .filter(values => source.count_with(values) == 1 and not holds(added, values))
  Lookalike {
    marks: if own.is_empty() { [pick(record, source.fields + added.keys())] } else { own },
  }
}

// Returns the rows that a clue fits, and that are none of the lookalikes.
pub fn unknown_rows(lookalikes: [Lookalike], clues: [Clue], source: Source) -> List<Size> {
  claim every row in result { row < source.records.size }
  claim result.is_empty() == accounts_for(lookalikes, clues, source)

  index = MarkIndex(lookalikes)
  rows = matching_rows(clues, source)
  unknown = rows.filter(row => not index.finds(source.records[row], lookalikes, source.key))
  prove every row, record in source.records {
    if rows.has(row) and not unknown.has(row) {
      any lookalike in lookalikes { lookalike.fits(record, source.key) }
    }
  }

  unknown
}

// The positions of the lookalikes that have each mark, by the mark's fields and then its values.
// Rows are looked up here, since the source may have no index for a mark, and searching it for each
// of many marks takes minutes.
type MarkIndex { owners: Map<List<Text>, Map<List<Text>, List<Size>>> }

spec fn MarkIndex.lists(self, fields: List<Text>, values: List<Text>, at: Int) -> Bool {
  @owners.get(fields) is some(by_values)
    and by_values.get(values) is some(listed)
    and listed.has(at)
}

spec fn MarkIndex.is_within(self, count: Int) -> Bool {
  every _, by_values in @owners {
    every _, listed in by_values {
      every at in listed { at < count }
    }
  }
}

// Whether each of the lookalike's marks leads to this position.
spec fn MarkIndex.covers(self, lookalike: Lookalike, at: Int) -> Bool {
  every mark in lookalike.marks { @lists(mark.keys(), index_key(mark, mark.keys()), at) }
}

fn MarkIndex.new(lookalikes: [Lookalike]) -> MarkIndex {
  claim every at, lookalike in lookalikes { result.covers(lookalike, at) }
  claim result.is_within(lookalikes.size)

  var index = MarkIndex { owners: Map() }
  for at, lookalike in lookalikes {
    for mark in lookalike.marks {
      fields = mark.keys()
      index.owners.get_or_insert(fields, Map()).get_or_insert(index_key(mark, fields), []).push(at)
    }
  }

  index
}

// Whether one of the indexed lookalikes fits the record.
fn MarkIndex.finds(self, record: Record, lookalikes: [Lookalike], key: [Text]) -> Bool {
  proved require every at, lookalike in lookalikes { @covers(lookalike, at) }
  proved require @is_within(lookalikes.size)

  claim result == any lookalike in lookalikes { lookalike.fits(record, key) }

  prove every lookalike in lookalikes {
    every mark in lookalike.marks {
      if holds(record, mark) {
        index_key(record, mark.keys()) == index_key(mark, mark.keys())
      }
    }
  }

  @owners.any((fields, by_values) => {
    by_values.get(index_key(record, fields)) is some(listed)
      and listed.any(at => lookalikes[at].fits(record, key))
  })
}
