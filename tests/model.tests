// Runs generated histories through the package and through a slow, plain model of its rules.

import handfixes { Ledger, Record, Refusal, Report, Source }
import ./helpers { ids }

// A row has a key, a fallback and one other value. With so few values, rows often resemble each
// other. 0 is a blank.
const columns: List<Text> = ["id", "name", "city"]
const last_pick = 5

type Value = Int where 0 <= it <= 3
type Column = Int where 0 <= it <= 2
type Pick = Int where 0 <= it <= last_pick
type Row = [Value; 3]

type Step =
  | insert_row(Row)
  | delete_row(Pick)
  | change_cell(Pick, Column, Value)
  | call(Call)
  | reload

type Call =
  | correct(Pick, Column, Value)
  | suppress(Pick)
  | add(Row)
  | confirm(fix: Pick, row: Pick?)
  | remove(Pick)

type Kind = correct(column: Column, value: Value) | suppress | add
type Sign { column: Column, value: Value, namesakes: Int }

// `seen` is the row that the person was looking at, or the one that they added.
type ModelFix { id: Int, kind: Kind, seen: Row, signs: List<Sign>, is_retired: Bool = false }
type Fate = applied | review | retired | missing

fn rows_showing(rows: [Row], column: Column, value: Value) -> List<Int> {
  var found = List<Int>()
  for at, row in rows {
    if row[column] == value { found.push(at) }
  }

  found
}

fn written(id: Int, kind: Kind, seen: Row, rows: [Row]) -> ModelFix {
  var cells: List<(Column, Value)> = [(0, seen[0]), (1, seen[1])]
  if kind is :correct(column, value) and column < 2 { cells.push((column, value)) }
  var signs = List<Sign>()
  for (column, value) in cells {
    own = if kind != :add and seen[column] == value { 1 } else { 0 }
    namesakes = rows_showing(rows, column, value).size - own
    if value != 0 { signs.push(Sign { column, value, namesakes }) }
  }

  signs = signs.filter(sign => sign.namesakes == 0) + signs.filter(sign => sign.namesakes > 0)
  ModelFix { id, kind, seen, signs }
}

// Returns the rows that could be the fix's record.
fn ModelFix.matches(self, rows: [Row]) -> List<Int> {
  finds = @signs
    .filter(sign => rows_showing(rows, sign.column, sign.value).size > sign.namesakes)
    .map(sign => rows_showing(rows, sign.column, sign.value))

  best = finds.first() else return []
  if finds.all(found => found.has(best[0])) { best } else { finds.flat_map(found => copy found) }
}

fn ModelFix.fate(self, rows: [Row]) -> Fate {
  found = @matches(rows)
  var is_needless = false, is_due = @kind == :add and found.is_empty()
  if found is [at] {
    row = rows[at]
    match @kind {
      :correct(column, value) => {
        is_needless = row[column] == value
        is_due = row[column] == @seen[column]
      }
      :suppress => is_due = row[1] == @seen[1] and row[2] == @seen[2]
      :add => is_needless = [0, 1, 2].all(c => @seen[c] == 0 or @seen[c] == row[c])
    }
  }

  if @is_retired {
    return if is_due { :review } else { :retired }
  }

  if is_needless { return :retired }
  if is_due { return :applied }
  alike = rows.count(row => @signs.any(sign => row[sign.column] == sign.value))
  if found.is_empty() and alike <= 1 { :missing } else { :review }
}

fn ModelFix.contradicts(self, other: ModelFix, rows: [Row]) -> Bool {
  :correct(column, value) = @kind else return false
  :correct(other_column, other_value) = other.kind else return false
  other_column == column
    and other_value != value
    and other.fate(rows) == :applied
    and other.matches(rows) == @matches(rows)
}

// Two additions are of one record if they have the same key, or the same name and not two keys.
fn ModelFix.repeats(self, other: ModelFix) -> Bool {
  column = if @seen[0] != 0 and other.seen[0] != 0 { 0 } else { 1 }
  @kind == :add
    and other.kind == :add
    and not other.is_retired
    and @seen[column] == other.seen[column]
}

fn ModelFix.learn(edit self, rows: [Row]) {
  if @fate(rows) == :retired { @is_retired = true }
  [at] = @matches(rows) else return
  for edit sign in @signs {
    found = rows_showing(rows, sign.column, sign.value)
    if found.has(at) { sign.namesakes = max(sign.namesakes, found.size - 1) }
  }
}

fn expect_agreement(report: Report, fixes: [ModelFix], rows: [Row]) {
  var by_fate = Map<Fate, List<Int>>(), shown = copy rows, hidden = Set<Int>()
  for fix in fixes {
    var fate = fix.fate(rows)
    if fate == :applied and fixes.any(other => fix.contradicts(other, rows)) { fate = :review }
    by_fate.get_or_insert(fate, []).push(fix.id)
    if fate != :applied { continue }
    match fix.kind {
      :correct(column, value) => shown[fix.matches(rows)[0]][column] = value
      :suppress => hidden.add(fix.matches(rows)[0])
      :add => shown.push(fix.seen)
    }
  }

  var records = List<Record>()
  for at, row in shown {
    if not hidden.has(at) { records.push(record_of(row)) }
  }

  expect report.records == records
  expect ids(report.applied) == by_fate.get_or_insert(:applied, [])
  expect report.review.map(review => review.fix.id) == by_fate.get_or_insert(:review, [])
  expect ids(report.retired) == by_fate.get_or_insert(:retired, [])
  expect ids(report.missing) == by_fate.get_or_insert(:missing, [])
}

fn text_of(value: Value) -> Text {
  if value == 0 { "" } else { "{value}" }
}

fn record_of(row: Row) -> Record { Map.of([0, 1, 2], c => (columns[c], text_of(row[c]))) }

fn source_of(rows: [Row]) -> Source { Source(rows.map(record_of), ["id"], [["name"]]) }

type Model { fixes: List<ModelFix> = [], last_id: Int = 0 }

// Writes a fix, or rewrites the one that has this id, unless it has to be refused.
fn Model.write(edit self, id: Int, kind: Kind, seen: Row, rows: [Row]) -> Int fails Refusal {
  if kind is :correct(column, value) and seen[column] == value { fail :nothing_to_change }
  sharers = [0, 1].filter(c => seen[c] != 0).map(c => rows_showing(rows, c, seen[c]).size)
  if kind == :add {
    if (sharers.first() else fail :not_identifiable) > 0 { fail :already_in_source }
  } else if not sharers.has(1) {
    fail :not_identifiable
  }

  fix = written(id, kind, seen, rows)
  others = @fixes.filter(other => other.id != id)
  for other in others {
    if fix.contradicts(other, rows) or fix.repeats(other) { fail :conflicts_with(other.id) }
  }

  @fixes = (others + [fix]).sorted_by(each => each.id)
  @last_id = max(@last_id, id)
  id
}

fn Model.confirm(edit self, id: Int, chosen: Int?, rows: [Row]) -> Int fails Refusal {
  fix = @fixes[@position(id)]
  if fix.kind == :add {
    if chosen is not none { fail :addition_has_no_row }
    return @write(id, :add, fix.seen, rows)
  }

  found = fix.matches(rows)
  if chosen is none and found.size != 1 { fail :row_needed }
  @write(id, fix.kind, row_at(rows, chosen else found[0]), rows)
}

fn Model.position(self, id: Int) -> Int fails Refusal {
  @fixes.find_where(fix => fix.id == id) else fail :no_such_fix(id)
}

fn row_at(rows: [Row], at: Int) -> Row fails Refusal { rows.get(at) else fail :no_such_row(at) }

// How a call ended. One that's accepted gives the id of its fix.
type Outcome = accepted(Int) | refused(Refusal)

fn outcome_of(call: fn() -> Int fails Refusal) -> Outcome {
  id = call() catch refusal { return :refused(refusal) }
  :accepted(id)
}

type World { rows: List<Row>, ledger: Ledger, model: Model = Model {} }

// The last pick is of a row or a fix that doesn't exist.
fn World.row_for(self, pick: Pick) -> Int {
  if pick == last_pick or @rows.is_empty() { @rows.size } else { pick % @rows.size }
}

fn World.id_for(self, pick: Pick) -> Int {
  fixes = @model.fixes
  if pick == last_pick or fixes.is_empty() { 0 } else { fixes[pick % fixes.size].id }
}

fn World.call_package(edit self, call: Call) -> Int fails Refusal {
  source = source_of(@rows)
  match call {
    :correct(pick, column, value) =>
      @ledger.correct(source, @row_for(pick), Map.of_pairs([(columns[column], text_of(value))]))
    :suppress(pick) => @ledger.suppress(source, @row_for(pick))
    :add(row) => @ledger.add(source, record_of(row))
    :confirm(fix, row) => {
      @ledger.confirm(@id_for(fix), source, row.map(pick => @row_for(pick)))
      @id_for(fix)
    }
    :remove(fix) => @ledger.remove(@id_for(fix)).id
  }
}

fn World.call_model(edit self, call: Call) -> Int fails Refusal {
  id = @model.last_id + 1
  match call {
    :correct(pick, column, value) =>
      @model.write(id, :correct(column, value), row_at(@rows, @row_for(pick)), @rows)
    :suppress(pick) => @model.write(id, :suppress, row_at(@rows, @row_for(pick)), @rows)
    :add(row) => @model.write(id, :add, row, @rows)
    :confirm(fix, row) => @model.confirm(@id_for(fix), row.map(pick => @row_for(pick)), @rows)
    :remove(fix) => @model.fixes.remove(@model.position(@id_for(fix))).id
  }
}

// Returns the id of the fix that the step wrote or confirmed, if any.
fn World.take_step(edit self, step: Step) -> Int? {
  match step {
    :insert_row(row) => @rows.insert(0, row)
    :delete_row(pick) => _ = @rows.remove(try picked(pick, @rows.size))
    :change_cell(pick, column, value) => @rows[try picked(pick, @rows.size)][column] = value
    :call(call) => {
      before = @ledger.to_json()
      outcome = outcome_of(() => @call_package(call))
      expect outcome == outcome_of(() => @call_model(call))
      match outcome {
        :accepted(id) => if call is not :remove(_) { return id }
        :refused(_) => expect @ledger.to_json() == before
      }
    }
    :reload => @ledger = Ledger.from_json(@ledger.to_json()) catch e { panic("{e}") }
  }

  none
}

fn picked(pick: Pick, count: Int) -> Int? {
  if count == 0 { none } else { pick % count }
}

// Each step is followed by an import, and then by the same one again.
test "a history of imports and fixes goes as the model says" (steps: List<Step>) {
  var world = World { rows: [[1, 1, 1], [2, 2, 1], [3, 2, 2]], ledger: Ledger() }
  for step in steps {
    fresh_id = world.take_step(step)
    source = source_of(world.rows)
    report = world.ledger.reconcile(source)
    expect_agreement(report, world.model.fixes, world.rows)
    for edit fix in world.model.fixes { fix.learn(world.rows) }

    // Nobody's fix is accepted and then ignored.
    if fresh_id is some(id) { expect ids(report.applied).has(id) }

    after = world.ledger.to_json()
    expect world.ledger.reconcile(source) == report and world.ledger.to_json() == after
  }
}
