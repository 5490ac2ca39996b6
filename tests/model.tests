// Runs generated histories through the package and through a slow, plain model of its rules.

import handfixes { Fix, Ledger, Merged, Origin, Reason, Refusal, Report }
import ./helpers { ids }
import ./small_data {
  Cell, Column, Layout, Row, agree, all_columns, is_filled, names_of, present_in, record_of,
  source_of,
}

const last_pick = 5

type Pick = Int where 0 <= it <= last_pick
type Columns = List<Column> where it.size <= 2
type Cells = List<(Column, Cell)> where it.size <= 3

type Step =
  | insert_row(Row)
  | insert_lookalike(Pick, Cells)
  | delete_row(Pick)
  | change_row(Pick, Cells)
  | adopt_fix(Pick)
  | correct(Pick, Cells, also_based_on: Columns)
  | suppress(Pick, based_on: Columns?)
  | add(Row)
  | merge(kept: Pick, duplicate: Pick, taken: Columns, also_based_on: Columns)
  | confirm(fix: Pick, row: Pick?)
  | confirm_duplicate(fix: Pick, row: Pick?, duplicate: Pick)
  | remove(Pick)
  | reload

// A correction's row is absent wherever it leaves the record alone.
type Kind = correct(Row) | suppress | add | merge(taken: List<Column>)

// What `row` has in these columns is one of a fix's identities.
type Sign { columns: List<Column>, row: Row, namesakes: Int }

// `seen` is the row that the person was looking at, or the one that they added.
type ModelFix {
  id: Int,
  kind: Kind,
  seen: Row,
  basis: List<Column> = [],
  signs: List<Sign> = [],
  // For an addition, the source as it was when the person wrote or confirmed it.
  beside: List<Row> = [],
  layout: Layout = :key_only,
  is_retired: Bool = false,
  // For a merge, `seen` and `signs` are the kept record's, and these are the duplicate's.
  duplicate_seen: Row = [:absent; 4],
  duplicate_signs: List<Sign> = [],
  missed_imports: Int = 0,
}

type Fate =
  | applied
  | retired
  | missing
  | changed
  | several
  | now_in_source
  | conflict
  | returned
  | doubtful
  | kept_record_gone
  | duplicate_gone

fn with_cells(row: Row, cells: [(Column, Cell)]) -> Row {
  var changed = row
  for (column, cell) in cells { changed[column] = cell }
  changed
}

fn rows_showing(rows: [Row], wanted: Row, columns: [Column]) -> List<Int> {
  var found = List<Int>()
  for at, row in rows {
    if agree(row, wanted, columns) { found.push(at) }
  }

  found
}

fn ModelFix.corrected(self, row: Row) -> Row {
  changes = @given()
  with_cells(row, present_in(changes).map(column => (column, changes[column])))
}

// Returns the values that the fix sets or takes. The other columns are absent.
fn ModelFix.given(self) -> Row {
  match @kind {
    :correct(changes) => changes
    :merge(taken) => with_cells([:absent; 4], taken.map(column => {
      (
        column,
        if @duplicate_seen[column] == :absent { Cell.empty } else { @duplicate_seen[column] },
      )
    }))
    :suppress | :add => [:absent; 4]
  }
}

// A merge looks for each of its records as for a suppression's.
fn ModelFix.kept(self) -> ModelFix { ModelFix { ..self, kind: :suppress, is_retired: false } }

fn ModelFix.duplicate(self) -> ModelFix {
  ModelFix { ..@kept(), seen: @duplicate_seen, signs: @duplicate_signs }
}

fn ModelFix.signs_in(self, rows: [Row], layout: Layout) -> List<Sign> {
  var signs = List<Sign>()
  for row in [@seen, @corrected(@seen)] {
    for columns in layout.identities() {
      own = if @kind != :add and agree(@seen, row, columns) { 1 } else { 0 }
      namesakes = rows_showing(rows, row, columns).size - own
      if is_filled(row, columns) { signs.push(Sign { columns, row, namesakes }) }
    }
  }

  if @kind == :add { return signs }
  signs.filter(sign => sign.namesakes == 0) + signs.filter(sign => sign.namesakes > 0)
}

// Returns the rows that could be the fix's record.
fn ModelFix.matches(self, rows: [Row]) -> List<Int> {
  finds = @signs
    .filter(sign => rows_showing(rows, sign.row, sign.columns).size > sign.namesakes)
    .map(sign => rows_showing(rows, sign.row, sign.columns))

  best = finds.first() else return []
  if not finds.all(found => found.has(best[0])) { return finds.flat_map(found => copy found) }

  // Where the row differs in a column that the fix leaves alone, even a namesake could be it.
  best
    + @signs
      .filter(sign => not agree(@corrected(rows[best[0]]), @corrected(sign.row), sign.columns))
      .flat_map(sign => rows_showing(rows, sign.row, sign.columns))
}

fn ModelFix.resembles(self, row: Row) -> Bool {
  @signs.any(sign => agree(row, sign.row, sign.columns))
}

// Whether the row is one that the person saw beside their addition.
fn ModelFix.was_shown(self, row: Row) -> Bool {
  @beside.filter(earlier => @resembles(earlier)).any(earlier => {
    own = @layout.identities().filter(columns => {
      is_filled(earlier, columns) and rows_showing(@beside + [@seen], earlier, columns).size == 1
    })

    if own.is_empty() {
      return agree(row, earlier, (@beside + [@seen]).flat_map(present_in))
    }

    fallbacks = own.filter(columns => columns != @layout.identities()[0])
    fallbacks.any(columns => agree(row, earlier, columns))
      or (own.any(columns => agree(row, earlier, columns))
        and not fallbacks.any(columns => is_filled(row, columns)))
  })
}

// Whether the row has no old identity, or has no unshared fallback and other values for an old one.
fn ModelFix.doubts(self, row: Row, rows: [Row]) -> Bool {
  identities = @layout.identities()
  if not identities.any(columns => is_filled(@seen, columns) and agree(row, @seen, columns)) {
    return true
  }

  unshared = @signs.filter(sign => {
    sign.namesakes == 0 and rows_showing(rows, sign.row, sign.columns).size <= 1
  })

  not unshared.any(sign => sign.columns != identities[0] and agree(row, sign.row, sign.columns))
    and identities[1..].any(columns => {
      is_filled(@seen, columns)
        and is_filled(row, columns)
        and not agree(row, @seen, columns)
        and not agree(row, @corrected(@seen), columns)
    })
}

fn ModelFix.merge_fate(self, taken: [Column], rows: [Row]) -> Fate {
  kept = @kept().matches(rows)
  duplicate = @duplicate().matches(rows)
  is_either_doubted = (kept is [one] and @kept().doubts(rows[one], rows))
    or (duplicate is [other] and @duplicate().doubts(rows[other], rows))
  if @is_retired {
    if kept.size != 1 or duplicate.size != 1 or kept == duplicate { return :retired }
    return if is_either_doubted { :doubtful } else { :returned }
  }

  fates = [@kept().fate(rows), @duplicate().fate(rows)]
  if fates.has(:several) { return :several }
  if kept.is_empty() and duplicate.is_empty() { return :missing }
  if kept.is_empty() { return :kept_record_gone }
  if duplicate.is_empty() or duplicate == kept {
    if agree(@seen, @duplicate_seen, taken) { return :missing }
    if not agree(rows[kept[0]], @duplicate_seen, taken) { return :duplicate_gone }
    return if @kept().doubts(rows[kept[0]], rows) { :doubtful } else { :retired }
  }

  if is_either_doubted { :doubtful } else if fates.has(:changed) { :changed } else { :applied }
}

fn ModelFix.fate(self, rows: [Row]) -> Fate {
  if @kind is :merge(taken) { return @merge_fate(taken, rows) }
  found = @matches(rows)
  unseen = rows.count(row => @resembles(row) and not @was_shown(row))
  var is_needless = false, is_due = @kind == :add and found.is_empty() and unseen == 0
  if found is [at] {
    row = rows[at]
    is_needless = match @kind {
      :correct(changes) => agree(row, changes, present_in(changes))
      :suppress | :merge(_) => false
      :add => agree(row, @seen, all_columns.filter(column => is_filled(@seen, [column])))
    }

    is_due = @kind != :add and agree(row, @seen, @basis)
  }

  if @is_retired and not is_due { return :retired }
  if @kind != :add and found is [at] and @doubts(rows[at], rows) { return :doubtful }
  if @is_retired { return :returned }
  if is_needless { return :retired }
  if is_due { return :applied }
  if found.size == 1 {
    return if @kind == :add { :now_in_source } else { :changed }
  }

  if @kind == :add and found.is_empty() and unseen == 1 { return :now_in_source }
  if rows.count(row => @resembles(row)) > 1 { :several } else { :missing }
}

fn ModelFix.disagrees_with(self, other: ModelFix, rows: [Row]) -> Bool {
  @kind is :correct(ours) and other.overrules(ours, @matches(rows), rows)
}

// Whether this is a due merge, and the other is a due fix that it conflicts with.
fn ModelFix.is_blocked_by(self, other: ModelFix, rows: [Row]) -> Bool {
  :merge(taken) = @kind else return false
  if other.id == @id or @fate(rows) != :applied or other.fate(rows) != :applied { return false }
  kept = @kept().matches(rows)
  duplicate = @duplicate().matches(rows)
  differs = not agree(
    other.given(),
    @duplicate_seen,
    present_in(other.given()).filter(column => taken.has(column)),
  )
  match other.kind {
    :suppress => other.matches(rows) == kept
    :correct(_) => differs and (other.matches(rows) == kept or other.matches(rows) == duplicate)
    :merge(_) => {
      their_kept = other.kept().matches(rows)
      their_duplicate = other.duplicate().matches(rows)
      their_duplicate == duplicate
        or their_duplicate == kept
        or their_kept == duplicate
        or (their_kept == kept and differs)
    }
    :add => false
  }
}

fn ModelFix.conflicts_with(self, other: ModelFix, rows: [Row]) -> Bool {
  @disagrees_with(other, rows) or @is_blocked_by(other, rows) or other.is_blocked_by(self, rows)
}

fn ModelFix.overrules(self, asked: Row, found: [Int], rows: [Row]) -> Bool {
  changes = @given()
  not agree(asked, changes, present_in(asked).filter(column => changes[column] != :absent))
    and @fate(rows) == :applied
    and if @kind is :merge(_) {
      @kept().matches(rows) == found or @duplicate().matches(rows) == found
    } else {
      @matches(rows) == found
    }
}

// Whether this addition would be refused if the other's record were in the source.
fn ModelFix.repeats(self, other: ModelFix, layout: Layout) -> Bool {
  if @kind != :add or other.kind != :add or @is_retired or other.is_retired { return false }
  sharers(@seen, [other.seen], layout)[0] > 0
}

// Counts the rows that have each of this one's usable identities.
fn sharers(row: Row, rows: [Row], layout: Layout) -> List<Int> {
  layout.identities()
    .filter(columns => is_filled(row, columns))
    .map(columns => rows_showing(rows, row, columns).size)
}

fn ModelFix.learn(edit self, rows: [Row]) {
  if @fate(rows) == :retired { @is_retired = true }
  if @kind is :merge(_) {
    var kept = @kept(), duplicate = @duplicate()
    kept.learn(rows)
    duplicate.learn(rows)
    @signs = kept.signs
    @duplicate_signs = duplicate.signs
    return
  }

  [at] = @matches(rows) else return
  for edit sign in @signs {
    found = rows_showing(rows, sign.row, sign.columns)
    if found.has(at) { sign.namesakes = max(sign.namesakes, found.size - 1) }
  }
}

// Returns the rows that a reviewer should be offered, if the fix is held for several matches.
fn ModelFix.choices(self, rows: [Row]) -> List<Int> {
  sought = if @kind is :merge(_) and @kept().fate(rows) != :several { @duplicate() } else { self }
  List.filled_by(rows.size, at => Int(at)).filter(at => sought.resembles(rows[at]))
}

fn fate_for(reason: Reason) -> Fate {
  match reason {
    :changed(_, _) => :changed
    :several_matches(_) => :several
    :now_in_source(_, _) => :now_in_source
    :conflict(_, _) => :conflict
    :mistake_returned => :returned
    :doubtful_match(_, _) => :doubtful
    :kept_record_gone(_) => :kept_record_gone
    :duplicate_gone(_) => :duplicate_gone
  }
}

fn expect_agreement(report: Report, fixes: [ModelFix], rows: [Row]) {
  var by_fate = Map<Fate, List<Int>>(), held = List<(Int, Fate)>()
  var shown = Map<Origin, Row>(), hidden = Set<Origin>(), merged = List<Merged>()
  for at, row in rows { shown[:source(at)] = row }
  for fix in fixes {
    var fate = fix.fate(rows)
    if fate == :applied
        and fix.kind != :suppress
        and fixes.any(other => fix.conflicts_with(other, rows)) {
      fate = :conflict
    }

    by_fate.get_or_insert(fate, []).push(fix.id)
    if fate is not :applied | :retired | :missing { held.push((fix.id, fate)) }
    if fate != :applied { continue }
    origin: Origin = match fix.kind {
      :add => :added(fix.id)
      :merge(_) => :source(fix.kept().matches(rows)[0])
      :correct(_) | :suppress => :source(fix.matches(rows)[0])
    }

    match fix.kind {
      :correct(_) => shown[origin] = fix.corrected(shown[origin])
      :suppress => hidden.add(origin)
      :add => shown[origin] = fix.seen
      :merge(_) => {
        duplicate_row = fix.duplicate().matches(rows)[0]
        shown[origin] = fix.corrected(shown[origin])
        hidden.add(:source(duplicate_row))
        merged.push(Merged { id: fix.id, duplicate_row, kept_row: fix.kept().matches(rows)[0] })
      }
    }
  }

  shown.retain((origin, _) => not hidden.has(origin))
  expect report.records == shown.values().map(record_of)
  expect report.origins == shown.keys()
  expect report.merged == merged
  expect ids(report.applied) == by_fate.get_or_insert(:applied, [])
  expect report.review.map(review => (review.fix.id, fate_for(review.reason))) == held
  for review in report.review {
    :several_matches(offered) = review.reason else continue
    expect fixes.first_where(fix => fix.id == review.fix.id) is some(fix)
      and offered.map(row => Int(row)) == fix.choices(rows)
  }

  expect ids(report.retired) == by_fate.get_or_insert(:retired, [])
  expect ids(report.missing) == by_fate.get_or_insert(:missing, [])
}

fn expect_counts(listed: [Fix], fixes: [ModelFix]) {
  expect listed.map(fix => (fix.id, Int(fix.missed_imports))).sorted()
    == fixes.map(fix => (fix.id, fix.missed_imports))
}

type Model {
  layout: Layout,
  fixes: List<ModelFix> = [],
  last_id: Int = 0,
  last_import: List<Row> = [],
}

fn Model.count_misses(edit self, rows: [Row]) {
  is_repeat = rows.size == @last_import.size
    and List
      .filled_by(rows.size, at => agree(rows[at], @last_import[at], all_columns))
      .all(same => same)
  for edit fix in @fixes {
    if fix.fate(rows) != :missing {
      fix.missed_imports = 0
    } else if not is_repeat or fix.missed_imports == 0 {
      fix.missed_imports += 1
    }
  }

  @last_import = copy rows
}

// Writes a fix, or rewrites the one that has its id, unless it has to be refused.
fn Model.write(edit self, draft: ModelFix, rows: [Row]) -> Int fails Refusal {
  if draft.kind is :correct(_) and agree(draft.seen, draft.corrected(draft.seen), all_columns) {
    fail :nothing_to_change
  }

  counts = sharers(draft.seen, rows, @layout)
  if draft.kind == :add {
    if (counts.first() else fail :not_identifiable) > 0 { fail :already_in_source }
  } else if not counts.has(1) {
    fail :not_identifiable
  }

  is_merge = draft.kind is :merge(_)
  if is_merge and not sharers(draft.duplicate_seen, rows, @layout).has(1) { fail :not_identifiable }

  fix = ModelFix {
    ..draft,
    signs: (if is_merge { draft.kept() } else { draft }).signs_in(rows, @layout),
    duplicate_signs: draft.duplicate().signs_in(rows, @layout),
    beside: copy rows,
    layout: @layout,
    is_retired: false,
    missed_imports: 0,
  }

  others = @fixes.filter(other => other.id != fix.id)
  for other in others {
    if fix.conflicts_with(other, rows)
        or fix.repeats(other, @layout)
        or other.repeats(fix, @layout) {
      fail :conflicts_with(other.id)
    }
  }

  @fixes = (others + [fix]).sorted_by(each => each.id)
  @last_id = max(@last_id, fix.id)
  fix.id
}

fn Model.confirm(edit self, id: Int, chosen: Int?, chosen_duplicate: Int?, rows: [Row]) -> Int
    fails Refusal {
  fix = @fixes[@position(id)]
  if fix.kind is :merge(_) {
    kept = chosen else fix.kept().only_match(rows)
    return @write_merge(fix, kept, chosen_duplicate else fix.duplicate().only_match(rows), rows)
  }

  if chosen_duplicate is not none { fail :not_a_merge }
  if fix.kind == :add {
    if chosen is not none { fail :addition_has_no_row }
    return @write(fix, rows)
  }

  @write(ModelFix { ..fix, seen: row_at(rows, chosen else fix.only_match(rows)) }, rows)
}

fn ModelFix.only_match(self, rows: [Row]) -> Int fails Refusal {
  [at] = @matches(rows) else fail :row_needed
  at
}

fn Model.write_merge(edit self, draft: ModelFix, kept: Int, duplicate: Int, rows: [Row]) -> Int
    fails Refusal {
  if kept == duplicate { fail :same_row }
  seen = row_at(rows, kept)
  @write(ModelFix { ..draft, seen, duplicate_seen: row_at(rows, duplicate) }, rows)
}

fn Model.position(self, id: Int) -> Int fails Refusal {
  @fixes.find_where(fix => fix.id == id) else fail :no_such_fix(id)
}

fn row_at(rows: [Row], at: Int) -> Row fails Refusal { rows.get(at) else fail :no_such_row(at) }

// How a call ended. One that's accepted gives the id of its fix.
type Outcome = accepted(Int) | refused(Refusal)

fn outcome_of(call: fn() -> Int fails Refusal) -> Outcome {
  id = call() catch refusal { return :refused(refusal) }
  :accepted(id)
}

type World { rows: List<Row>, ledger: Ledger, model: Model }

// The last pick is of a row or a fix that doesn't exist.
fn World.row_for(self, pick: Pick) -> Int {
  if pick == last_pick or @rows.is_empty() { @rows.size } else { pick % @rows.size }
}

fn World.id_for(self, pick: Pick) -> Int {
  fixes = @model.fixes
  if pick == last_pick or fixes.is_empty() { 0 } else { fixes[pick % fixes.size].id }
}

fn World.call_package(edit self, step: Step) -> Int fails Refusal {
  source = source_of(@rows, @model.layout)
  match step {
    :correct(pick, cells, also_based_on) => {
      values = record_of(with_cells([:absent; 4], cells))
      @ledger.correct(source, @row_for(pick), values, also_based_on: names_of(also_based_on))
    }
    :suppress(pick, some(columns)) =>
      @ledger.suppress(source, @row_for(pick), based_on: names_of(columns))
    :suppress(pick, none) => @ledger.suppress(source, @row_for(pick))
    :add(row) => @ledger.add(source, record_of(row))
    :confirm(fix, row) => {
      @ledger.confirm(@id_for(fix), source, row.map(pick => @row_for(pick)))
      @id_for(fix)
    }
    :merge(kept, duplicate, taken, also_based_on) => @ledger.merge(
      source,
      @row_for(kept),
      @row_for(duplicate),
      names_of(taken),
      also_based_on: names_of(also_based_on),
    )
    :confirm_duplicate(fix, row, duplicate) => {
      @ledger.confirm(@id_for(fix), source, row.map(pick => @row_for(pick)), @row_for(duplicate))
      @id_for(fix)
    }
    :remove(fix) => @ledger.remove(@id_for(fix)).id
    else => panic("this step isn't a call")
  }
}

fn World.call_model(edit self, step: Step) -> Int fails Refusal {
  id = @model.last_id + 1
  match step {
    :correct(pick, cells, also_based_on) => {
      seen = row_at(@rows, @row_for(pick))
      var changes = with_cells([:absent; 4], cells)
      for other in @model.fixes {
        if other.overrules(changes, [@row_for(pick)], @rows) { fail :conflicts_with(other.id) }
      }

      for column in all_columns {
        if agree(changes, seen, [column]) { changes[column] = :absent }
      }

      basis = present_in(changes) + also_based_on
      @model.write(ModelFix { id, kind: :correct(changes), seen, basis }, @rows)
    }
    :suppress(pick, based_on) => {
      seen = row_at(@rows, @row_for(pick))
      key = @model.layout.identities()[0]
      all_but_key = @rows.flat_map(present_in).filter(column => not key.has(column))
      basis = if based_on is some(columns) { copy columns[..] } else { all_but_key }
      @model.write(ModelFix { id, kind: :suppress, seen, basis }, @rows)
    }
    :add(seen) => @model.write(ModelFix { id, kind: :add, seen }, @rows)
    :confirm(fix, row) => @model.confirm(@id_for(fix), row.map(pick => @row_for(pick)), none, @rows)
    :merge(kept, duplicate, taken, also_based_on) => {
      draft = ModelFix { id, kind: :merge(taken), seen: [:absent; 4], basis: taken + also_based_on }
      @model.write_merge(draft, @row_for(kept), @row_for(duplicate), @rows)
    }
    :confirm_duplicate(fix, row, duplicate) =>
      @model.confirm(@id_for(fix), row.map(pick => @row_for(pick)), @row_for(duplicate), @rows)
    :remove(fix) => @model.fixes.remove(@model.position(@id_for(fix))).id
    else => panic("this step isn't a call")
  }
}

// Returns the id of the fix that the step wrote or confirmed, if any.
fn World.take_step(edit self, step: Step) -> Int? {
  match step {
    :insert_row(row) => @rows.insert(0, row)
    :insert_lookalike(pick, cells) =>
      @rows.push(with_cells(@rows[try picked(pick, @rows.size)], cells))
    :delete_row(pick) => _ = @rows.remove(try picked(pick, @rows.size))
    :change_row(pick, cells) => {
      at = try picked(pick, @rows.size)
      @rows[at] = with_cells(@rows[at], cells)
    }
    :adopt_fix(pick) => {
      fix = @model.fixes[try picked(pick, @model.fixes.size)]
      for at in fix.matches(@rows) { @rows[at] = fix.corrected(@rows[at]) }
      if fix.kind == :add { @rows.push(fix.seen) }
      if fix.duplicate().matches(@rows) is [at] { _ = @rows.remove(at) }
    }
    :reload => @ledger = Ledger.from_json(@ledger.to_json()) catch e { panic("{e}") }
    else => {
      before = @ledger.to_json()
      outcome = outcome_of(() => @call_package(step))
      expect outcome == outcome_of(() => @call_model(step))
      match outcome {
        :accepted(id) => if step is not :remove(_) { return id }
        :refused(_) => expect @ledger.to_json() == before
      }
    }
  }

  none
}

fn picked(pick: Pick, count: Int) -> Int? {
  if count == 0 { none } else { pick % count }
}

// Each step is followed by an import, and then by the same one again.
fn World.check_step(edit self, step: Step) {
  fresh_id = @take_step(step)
  expect_counts(@ledger.fixes, @model.fixes)
  source = source_of(@rows, @model.layout)
  report = @ledger.reconcile(source)
  expect_agreement(report, @model.fixes, @rows)
  @model.count_misses(@rows)
  for edit fix in @model.fixes { fix.learn(@rows) }

  held = report.review.map(item => item.fix)
  expect_counts(report.applied + held + report.retired + report.missing, @model.fixes)
  expect_counts(@ledger.fixes, @model.fixes)

  // Nobody's fix is accepted and then ignored.
  if fresh_id is some(id) { expect ids(report.applied).has(id) }

  after = @ledger.to_json()
  expect @ledger.reconcile(source) == report and @ledger.to_json() == after
}

test "a history of imports and fixes goes as the model says" (layout: Layout, steps: List<Step>) {
  rows: List<Row> = [[:a, :a, :a, :absent], [:b, :b, :a, :absent], [:c, :b, :b, :a]]
  var world = World { rows, ledger: Ledger(), model: Model { layout } }
  for step in steps { world.check_step(step) }
}

// A merge is written on a night when one record may be away, and then some other steps are taken.
type Detour { away: Pick?, kept: Pick, duplicate: Pick, taken: Columns, steps: [Step; 2] }

// The first data comes back after each detour, so fixes that were written apart often meet.
test "a history with many merges goes as the model says" (layout: Layout, detours: [Detour; 5]) {
  rows: List<Row> = [[:a, :a, :a, :absent], [:b, :b, :a, :b], [:c, :b, :b, :a]]
  var world = World { rows, ledger: Ledger(), model: Model { layout } }
  for detour in detours {
    if detour.away is some(pick) { world.check_step(:delete_row(pick)) }
    world.check_step(:merge(detour.kept, detour.duplicate, detour.taken, []))
    for step in detour.steps { world.check_step(step) }
    world.rows = rows
    world.check_step(:reload)
  }
}
