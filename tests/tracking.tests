// Checks that a fix stays with its own record. The test knows which record is which, as the package
// can't, and knows nothing of clues or of how namesakes are counted.

import handfixes { Identity, Ledger, Record, Report, Source }
import ./helpers { rec }
import ./small_data {
  Cell, Column, Layout, Row, agree, is_filled, present_in, record_of, source_of,
}

// A `known` record is another one that was there, just as it is now, when the fix's was found.
type Role = own | own_but_edited | known | stranger
type Person { row: Row, role: Role, is_listed: Bool = true }

const as_written: Row = [:a; 4]

type Pick = Int where 0 <= it <= 5

type Event =
  | arrives(Row)
  | lookalike_arrives(Pick, Column, Cell)
  | is_edited(Pick, Column, Cell)
  | values_swap(Pick, Pick, Column)
  | order_reverses

type Events = List<Event> where it.size <= 2

// Any of the records may be left out of a night's import, and be back in the next.
type Night { events: Events, attendance: [Bool; 7] }
type Others = List<Row> where it.size <= 3

fn Person.is_own(self) -> Bool { @role is :own | :own_but_edited }

fn Person.change(edit self, column: Column, cell: Cell) {
  @row[column] = cell
  @role = if @is_own() { :own_but_edited } else { :stranger }
}

fn undergo(edit people: List<Person>, event: Event) {
  match event {
    :arrives(row) => people.push(Person { row, role: :stranger })
    :lookalike_arrives(pick, column, cell) => {
      var row = people[pick % people.size].row
      row[column] = cell
      people.push(Person { row, role: :stranger })
    }
    :is_edited(pick, column, cell) => people[pick % people.size].change(column, cell)
    :values_swap(one, other, column) => {
      cells = [one, other].map(pick => people[pick % people.size].row[column])
      people[one % people.size].change(column, cells[1])
      people[other % people.size].change(column, cells[0])
    }
    :order_reverses => people.reverse()
  }
}

// Returns those who are in the night's import.
fn live_through(edit people: List<Person>, night: Night) -> List<Person> {
  for event in night.events { undergo(edit people, event) }
  for at in 0..people.size { people[at].is_listed = night.attendance[at % 7] }
  people.filter(person => person.is_listed)
}

fn source_listing(people: [Person], layout: Layout) -> Source {
  source_of(people.map(person => person.row), layout)
}

// Returns those whose records were corrected or left out.
fn touched(listed: [Person], report: Report) -> List<Person> {
  var found = List<Person>()
  for row, person in listed {
    is_intact = report.origins.find(:source(row)) is some(at) and not report.records[at].has("flag")
    if not is_intact { found.push(person) }
  }

  found
}

test "a fix stays with its own record" (
  layout: Layout,
  suppresses: Bool,
  others: Others,
  place: Pick,
  nights: List<Night>,
) {
  var people = others.map(row => Person { row, role: :known })
  own_row = place % (others.size + 1)
  people.insert(own_row, Person { row: as_written, role: :own })

  // Every record meets the basis, so only the identities keep the fix from the wrong one.
  var ledger = Ledger()
  first = source_listing(people, layout)
  _ = (if suppresses {
    ledger.suppress(first, own_row, based_on: ["flag"])
  } else {
    ledger.correct(first, own_row, rec("flag=set"))
  }) catch :not_identifiable {
    return
  }

  for night in nights {
    listed = live_through(edit people, night)
    ledger = Ledger.from_json(ledger.to_json())
    report = ledger.reconcile(source_listing(listed, layout))
    fixed = touched(listed, report)
    is_on_own = fixed.any(person => person.is_own())

    expect fixed.size <= 1 and not fixed.any(person => person.role == :known)
    if listed.any(person => person.role == :own) and not is_on_own {
      // Only a stranger can keep it off its unchanged record, and then a person is asked.
      expect listed.any(person => person.role == :stranger)
      expect fixed.is_empty() and report.review.size == 1
    }

    // No other record gets the fix while its own shows an identity that the other lacks.
    if fixed is [taken] and listed.first_where(person => person.is_own()) is some(own) {
      for columns in layout.identities() {
        expect agree(taken.row, as_written, columns) or not agree(own.row, as_written, columns)
      }
    }

    for edit person in people {
      if is_on_own and person.is_listed and not person.is_own() { person.role = :known }
    }
  }
}

test "a merge loses nobody, and leaves alone the records that it was written beside" (
  layout: Layout,
  others: Others,
  nights: List<Night>,
) {
  pair: List<Row> = [as_written, [:b, :a, :b, :b]]
  var people =
    pair.map(row => Person { row, role: :own }) + others.map(row => Person { row, role: :known })
  var ledger = Ledger()
  _ = ledger.merge(source_listing(people, layout), 0, 1, ["status"]) catch :not_identifiable {
    return
  }

  for night in nights {
    listed = live_through(edit people, night)
    ledger = Ledger.from_json(ledger.to_json())
    source = source_listing(listed, layout)
    report = ledger.reconcile(source)
    [merged] = report.merged else {
      expect report.records == source.records
      continue
    }

    kept = listed[merged.kept_row]
    duplicate = listed[merged.duplicate_row]
    expect kept.role != :known and duplicate.role != :known
    expect report.records.size == listed.size - 1
    expect not report.origins.has(:source(merged.duplicate_row))

    // The status that's overwritten is the one that a person saw, and its copy isn't stale.
    expect kept.row[3] == :a and duplicate.row[3] == :b
    expect report.origins.find(:source(merged.kept_row)) is some(at)
      and report.records[at]["status"] == "b"
  }
}

type Job = correct | suppress | merge_as_kept | merge_as_duplicate

test "a fix doesn't go to a record that it was written beside, whatever key that's given" (
  layout: Layout,
  job: Job,
  heir: Row,
  others: Others,
  others_stay: Bool,
) {
  partner: Row = [:c; 4]
  first = source_of([as_written, partner, heir] + others, layout)
  var ledger = Ledger()
  _ = match job {
    :correct => ledger.correct(first, 0, rec("flag=set"))
    :suppress => ledger.suppress(first, 0, based_on: [])
    :merge_as_kept => ledger.merge(first, 0, 1)
    :merge_as_duplicate => ledger.merge(first, 1, 0)
  } catch :not_identifiable {
    return
  }

  // The fix's record leaves, and its key goes to one that some fallback tells from it.
  identities = layout.identities()
  if not identities[1..].any(columns => {
    is_filled(heir, columns) and not agree(heir, as_written, columns)
  }) {
    return
  }

  var renumbered = heir
  for column in identities[0] { renumbered[column] = as_written[column] }
  var rows: List<Row> = [renumbered, partner]
  if others_stay { rows += others }
  source = source_of(rows, layout)
  report = ledger.reconcile(source)
  expect report.records == source.records and report.retired.is_empty()
}

// Returns the identities that both rows have.
fn shared_by(one: Row, other: Row, layout: Layout) -> List<List<Column>> {
  layout.identities().filter(columns => is_filled(one, columns) and agree(one, other, columns))
}

// Whether something besides its likeness to the added record ties the row to one that was seen.
fn could_be_one_of(row: Row, seen: [Row], added: Row, layout: Layout) -> Bool {
  seen.any(earlier => {
    agree(row, earlier, present_in(added) + seen.flat_map(present_in))
      or shared_by(row, earlier, layout).any(columns => not agree(row, added, columns))
  })
}

test "an addition only stands beside lookalikes that a person has seen" (
  layout: Layout,
  added_key: Cell,
  others: Others,
  nights: List<Night>,
) {
  added: Row = [added_key, :a, :a, :a]
  seen = others + [[:b, :a, :b, :absent]]
  var people = seen.map(row => Person { row, role: :known })
  var ledger = Ledger()
  _ = ledger.add(source_listing(people, layout), record_of(added)) catch e {
    expect e is :already_in_source | :not_identifiable
    return
  }

  for night in nights {
    listed = live_through(edit people, night)
    ledger = Ledger.from_json(ledger.to_json())
    report = ledger.reconcile(source_listing(listed, layout))
    alike = listed.filter(person => not shared_by(person.row, added, layout).is_empty())
    if report.origins.has(:added(1)) {
      expect alike.all(person => could_be_one_of(person.row, seen, added, layout))
    } else {
      // Those who were seen never hold it up, whichever of them are here.
      expect ledger.fixes[0].is_retired or alike.any(person => person.role == :stranger)
    }
  }
}

type NamesakeCount = Int where 1 <= it <= 3

test "an addition isn't doubled, whichever key the source gives it and its namesakes" (
  is_wide: Bool,
  count: NamesakeCount,
  new_keys: [Pick; 4],
  attendance: [Bool; 3],
  is_confirmed: Bool,
) {
  fallbacks: List<Identity> = [if is_wide { ["name", "town"] } else { ["town"] }, ["name"]]
  var seen = List<Record>(), later = List<Record>()
  for at in 0..count {
    seen.push(rec("id={at} name=Ann town={at}"))
    if attendance[at] { later.push(rec("id={new_keys[at]} name=Ann town={at}")) }
  }

  var ledger = Ledger()
  first = Source(seen, ["id"], fallbacks)
  added = rec("id=new name=Ann")
  _ = ledger.add(first, added)
  if is_confirmed { ledger.confirm(1, first) }
  ledger = Ledger.from_json(ledger.to_json())
  expect ledger.reconcile(Source(later, ["id"], fallbacks)).records == later + [added]

  // The source gains the added record, whose town says that it's none of the others.
  later.push(rec("id={new_keys[3]} name=Ann town=new"))
  report = ledger.reconcile(Source(later, ["id"], fallbacks))
  expect report.records == later and report.review.size == 1
}
