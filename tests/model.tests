// Runs generated histories through the package and through a slow, plain model of its rules.

import handfixes { Ledger, Record, Report, Source }
import ./helpers { ids }

// A row has a key, a fallback and one other value. With so few values, rows often resemble each
// other. 0 is a blank.
const columns: List<Text> = ["id", "name", "city"]

type Value = Int where 0 <= it <= 3
type Column = Int where 0 <= it <= 2
type Pick = Int where 0 <= it <= 5
type Row = [Value; 3]

type Step =
  | insert_row(Row)
  | delete_row(Pick)
  | change_cell(Pick, Column, Value)
  | correct(Pick, Column, Value)
  | suppress(Pick)
  | add(Row)
  | confirm(fix: Pick, row: Pick)
  | remove(Pick)
  | reload

type Kind = correct(column: Column, value: Value) | suppress | add
type Sign { column: Column, value: Value, namesakes: Int }

// `seen` is the row that the person was looking at, or the one that they added.
type ModelFix { id: Int, kind: Kind, seen: Row, signs: List<Sign>, is_retired: Bool = false }
type Fate = applied | review | retired | missing

fn rows_showing(rows: [Row], column: Column, value: Value) -> List<Int> {
  var found = List<Int>()
  for at, row in rows {
    if row[column] == value { found.push(at) }
  }

  found
}

fn written(id: Int, kind: Kind, seen: Row, rows: [Row]) -> ModelFix {
  var cells: List<(Column, Value)> = [(0, seen[0]), (1, seen[1])]
  if kind is :correct(column, value) and column < 2 { cells.push((column, value)) }
  var signs = List<Sign>()
  for (column, value) in cells {
    own = if kind != :add and seen[column] == value { 1 } else { 0 }
    namesakes = rows_showing(rows, column, value).size - own
    if value != 0 { signs.push(Sign { column, value, namesakes }) }
  }

  signs = signs.filter(sign => sign.namesakes == 0) + signs.filter(sign => sign.namesakes > 0)
  ModelFix { id, kind, seen, signs }
}

// Returns the rows that could be the fix's record.
fn ModelFix.matches(self, rows: [Row]) -> List<Int> {
  finds = @signs
    .filter(sign => rows_showing(rows, sign.column, sign.value).size > sign.namesakes)
    .map(sign => rows_showing(rows, sign.column, sign.value))

  best = finds.first() else return []
  if finds.all(found => found.has(best[0])) { best } else { finds.flat_map(found => copy found) }
}

fn ModelFix.fate(self, rows: [Row]) -> Fate {
  found = @matches(rows)
  var is_needless = false, is_due = @kind == :add and found.is_empty()
  if found is [at] {
    row = rows[at]
    match @kind {
      :correct(column, value) => {
        is_needless = row[column] == value
        is_due = row[column] == @seen[column]
      }
      :suppress => is_due = row[1] == @seen[1] and row[2] == @seen[2]
      :add => is_needless = [0, 1, 2].all(c => @seen[c] == 0 or @seen[c] == row[c])
    }
  }

  if @is_retired {
    return if is_due { :review } else { :retired }
  }

  if is_needless { return :retired }
  if is_due { return :applied }
  alike = rows.count(row => @signs.any(sign => row[sign.column] == sign.value))
  if found.is_empty() and alike <= 1 { :missing } else { :review }
}

fn ModelFix.is_contradicted(self, others: [ModelFix], rows: [Row]) -> Bool {
  :correct(column, value) = @kind else return false
  others.any(other => {
    :correct(other_column, other_value) = other.kind else return false
    other_column == column
      and other_value != value
      and other.fate(rows) == :applied
      and other.matches(rows) == @matches(rows)
  })
}

fn ModelFix.learn(edit self, rows: [Row]) {
  if @fate(rows) == :retired { @is_retired = true }
  [at] = @matches(rows) else return
  for edit sign in @signs {
    found = rows_showing(rows, sign.column, sign.value)
    if found.has(at) { sign.namesakes = max(sign.namesakes, found.size - 1) }
  }
}

fn expect_agreement(report: Report, fixes: [ModelFix], rows: [Row]) {
  var by_fate = Map<Fate, List<Int>>(), shown = copy rows, hidden = Set<Int>()
  for fix in fixes {
    var fate = fix.fate(rows)
    if fate == :applied and fix.is_contradicted(fixes, rows) { fate = :review }
    by_fate.get_or_insert(fate, []).push(fix.id)
    if fate != :applied { continue }
    match fix.kind {
      :correct(column, value) => shown[fix.matches(rows)[0]][column] = value
      :suppress => hidden.add(fix.matches(rows)[0])
      :add => shown.push(fix.seen)
    }
  }

  var records = List<Record>()
  for at, row in shown {
    if not hidden.has(at) { records.push(record_of(row)) }
  }

  expect report.records == records
  expect ids(report.applied) == by_fate.get_or_insert(:applied, [])
  expect report.review.map(review => review.fix.id) == by_fate.get_or_insert(:review, [])
  expect ids(report.retired) == by_fate.get_or_insert(:retired, [])
  expect ids(report.missing) == by_fate.get_or_insert(:missing, [])
}

fn text_of(value: Value) -> Text {
  if value == 0 { "" } else { "{value}" }
}

fn record_of(row: Row) -> Record { Map.of([0, 1, 2], c => (columns[c], text_of(row[c]))) }

fn source_of(rows: [Row]) -> Source { Source(rows.map(record_of), ["id"], [["name"]]) }

type World { rows: List<Row>, ledger: Ledger, model: List<ModelFix> = [] }

// Returns the id of the fix that the step wrote or confirmed, if any.
fn World.take_step(edit self, step: Step) -> Int? {
  source = source_of(@rows)
  match step {
    :insert_row(row) => @rows.insert(0, row)
    :delete_row(pick) => _ = @rows.remove(try picked(pick, @rows.size))
    :change_cell(pick, column, value) => @rows[try picked(pick, @rows.size)][column] = value
    :correct(pick, column, value) => {
      at = try picked(pick, @rows.size)
      id = @ledger.correct(source, at, Map.of_pairs([(columns[column], text_of(value))]))
      @model.push(written(id, :correct(column, value), @rows[at], @rows))
      return id
    }
    :suppress(pick) => {
      at = try picked(pick, @rows.size)
      id = @ledger.suppress(source, at)
      @model.push(written(id, :suppress, @rows[at], @rows))
      return id
    }
    :add(row) => {
      id = @ledger.add(source, record_of(row))
      @model.push(written(id, :add, row, @rows))
      return id
    }
    :confirm(fix_pick, row_pick) => {
      edit fix = @model[try picked(fix_pick, @model.size)]
      row = if fix.kind == :add { none } else { some(try picked(row_pick, @rows.size)) }
      @ledger.confirm(fix.id, source, row)
      fix = written(fix.id, fix.kind, if row is some(at) { @rows[at] } else { fix.seen }, @rows)
      return fix.id
    }
    :remove(pick) => _ = @ledger.remove(@model.remove(try picked(pick, @model.size)).id)
    :reload => @ledger = Ledger.from_json(@ledger.to_json()) catch e { panic("{e}") }
  }

  none
}

fn picked(pick: Pick, count: Int) -> Int? {
  if count == 0 { none } else { pick % count }
}

// Each step is followed by an import, and then by the same one again.
test "a history of imports and fixes goes as the model says" (steps: List<Step>) {
  var world = World { rows: [[1, 1, 1], [2, 2, 1], [3, 2, 2]], ledger: Ledger() }
  for step in steps {
    before = world.ledger.to_json()
    fresh_id = world.take_step(step) catch _ {
      expect world.ledger.to_json() == before
      continue
    }

    source = source_of(world.rows)
    report = world.ledger.reconcile(source)
    expect_agreement(report, world.model, world.rows)
    for edit fix in world.model { fix.learn(world.rows) }

    // Nobody's fix is accepted and then ignored.
    if fresh_id is some(id) { expect ids(report.applied).has(id) }

    after = world.ledger.to_json()
    expect world.ledger.reconcile(source) == report and world.ledger.to_json() == after
  }
}
