// Finds where running today's notebook from the top would part from the runs behind a result.
import ./forecast { Doubt, Forecast, lacks_variable }
import ./history { History, Name, Run }
import ./lineage
import ./notebook { Notebook }
import ./plan { Plan }
import ./twins

// `cell` stands in for `run`, but would get `name` from step `now`, where the run got it from
// `then`.
pub data OtherInput { run: Size, cell: Size, name: Name, then: Size?, now: Size? }

// A cell that's expected to fail.
pub data Stop { cell: Size, cause: Cause }

pub type Cause = failed(like_run: Size) | unset(variable: Name)

pub type Difference =
  | stop(Stop)
  | removed(run: Size)
  | edited(run: Size, cell: Size)
  | other_input(OtherInput)
  | other_outcome(run: Size, cell: Size)  // The text and the inputs are the same.
  | other_maker(result: Name, run: Size, cell: Size?)

// A cell that feeds the result reads a file which a logged run left behind.
pub data Leftover { cell: Size, file: Name, run: Size }

pub type Verdict = same | different | unknown

pub data Comparison {
  differences: List<Difference>,  // where they begin, and not all that follows from them
  possible_stop: Stop?,           // a stop that a cell in doubt, above it, may prevent
  doubts: List<(Size, Doubt)>,    // cells that the log can't speak for
  untried: List<Size>,            // cells that have finished, but never on these inputs
  leftovers: List<Leftover>,
}

pub fn Comparison.verdict(self) -> Verdict {
  if not @differences.is_empty() {
    :different
  } else if @doubts.is_empty() and @untried.is_empty() {
    :same
  } else {
    :unknown
  }
}

// Whether `cell` would have the same text and inputs as step `then`, all the way back.
spec fn is_like(forecast: Forecast, cell: Size, then: Size) -> Bool {
  cell < forecast.bases.size and twins.are_alike(forecast.history, then, forecast.logged + cell)
}

// The same of the result. If that's a holder, it also has to have had the same value before.
spec fn is_like_result(plan: Plan, forecast: Forecast, cell: Size) -> Bool {
  is_like(forecast, cell, plan.last)
    and if plan.name is some(name) {
      twins.left_alike(forecast.history, name, plan.last, forecast.logged + cell)
    }
}

// Whether the result would be taken from `cell`.
spec fn would_make(plan: Plan, notebook: Notebook, forecast: Forecast, cell: Size) -> Bool {
  history = forecast.history
  cell < forecast.bases.size and match plan.name {
    some(name) =>
      history.is_latest(forecast.logged + cell, name, history.runs.size, history.session)
    none => history.runs.get(plan.last) is some(run) and notebook.may_be_cell_of(cell, run)
  }
}

spec fn would_stop(forecast: Forecast, cell: Size) -> Bool {
  match forecast.bases.get(cell) {
    some(:same_inputs(run)) =>
      forecast.history.runs.get(run) is some(like) and like.error is not none
    some(:same_text(run)) => lacks_variable(forecast.history, run, forecast.logged + cell)
    else => false
  }
}

spec fn is_below_doubt(forecast: Forecast, cell: Size) -> Bool {
  any above, basis in forecast.bases { above < cell and basis is :guess(_) }
}

// Whether the log shows that the notebook would reach `cell`, and repeat the result there.
spec fn would_repeat(plan: Plan, notebook: Notebook, forecast: Forecast, cell: Size) -> Bool {
  would_make(plan, notebook, forecast, cell)
    and is_like_result(plan, forecast, cell)
    and (every above in 0..cell { not would_stop(forecast, above) })
    and every other, basis in forecast.bases {
      basis is :no_code | :same_inputs(_) or (other > cell and is_safe_after(plan, forecast, cell))
    }
}

// Whether no cell below `maker` could change the result, whatever its inputs. That holds for what
// has been displayed, and for a fixed variable that none of them has a way to set.
fn is_safe_after(plan: Plan, forecast: Forecast, maker: Size) -> Bool {
  require maker < forecast.bases.size

  name = plan.name else return true
  cells = forecast.history.runs[forecast.logged..]
  cells[maker].fixed.has(name)
    and cells.all(cell => cell.could_set is not none)
    and cells[maker + 1..].all(cell => cell.cannot_set(name))
}

pub fn compare(plan: Plan, notebook: Notebook, forecast: Forecast) -> Comparison {
  require notebook.cells.size == forecast.bases.size and plan.last < forecast.logged
  require not forecast.history.runs[plan.last].is_outside
  claim (result.verdict() == :same)
    == any cell in 0..forecast.bases.size { would_repeat(plan, notebook, forecast, cell) }

  // Whenever no cell would repeat the result, the user is given a reason.
  claim if every cell in 0..forecast.bases.size {
    not (would_make(plan, notebook, forecast, cell) and is_like_result(plan, forecast, cell))
  } {
    not result.differences.is_empty()
  }

  // The user is told that the notebook would stop only if no cell above the stop is in doubt.
  claim every difference in result.differences {
    if difference is :stop(stop) {
      would_stop(forecast, stop.cell) and not is_below_doubt(forecast, stop.cell)
    }
  }

  // A stop is put down as only possible just if one is, and then some doubt is listed.
  claim if result.possible_stop is some(stop) {
    would_stop(forecast, stop.cell)
      and is_below_doubt(forecast, stop.cell)
      and not result.doubts.is_empty()
  }

  maker = find_maker(plan, notebook, forecast)
  is_repeated = maker is some(cell) and match plan.name {
    some(name) => forecast.is_same_value(name, plan.last, forecast.step_of(cell))
    none => forecast.are_twins(plan.last, forecast.step_of(cell))
  }

  var differences = List<Difference>()

  // A failure stops the notebook, but that's no loss once the result has been made.
  needed = if maker is some(cell) {
    if is_repeated { cell } else { cell + 1 }
  } else {
    notebook.cells.size
  }

  var possible_stop: Stop? = none
  if first_stop(forecast, needed) is some(stop) {
    if forecast.bases[..stop.cell].any(basis => basis is :guess(_)) {
      possible_stop = stop
    } else {
      differences.push(:stop(stop))
    }
  }

  if not is_repeated {
    differences.append(find_causes(plan, notebook, forecast, maker))
  }

  relevant = if maker is some(cell) and is_safe_after(plan, forecast, cell) {
    cell + 1
  } else {
    notebook.cells.size
  }

  var doubts = List<(Size, Doubt)>(), untried = List<Size>()
  for cell, basis in forecast.bases[..relevant] {
    invariant doubts.is_empty() == every above in 0..cell { forecast.bases[above] is not :guess(_) }
    invariant untried.is_empty()
      == every above in 0..cell { forecast.bases[above] is not :same_text(_) }

    match basis {
      :guess(doubt) => doubts.push((cell, doubt))
      :same_text(_) => untried.push(cell)
      :no_code | :same_inputs(_) => {}
    }
  }

  leftovers = if maker is some(cell) { find_leftovers(forecast, cell, plan.name) } else { [] }
  Comparison { differences, possible_stop, doubts, untried, leftovers }
}

// Finds the cell that would make the result today.
fn find_maker(plan: Plan, notebook: Notebook, forecast: Forecast) -> Size? {
  proved require notebook.cells.size == forecast.bases.size
  claim if result is some(cell) { would_make(plan, notebook, forecast, cell) }
  claim every cell in 0..forecast.bases.size {
    if would_make(plan, notebook, forecast, cell) {
      result is some(found)
        and if is_like(forecast, cell, plan.last) {
          found <= cell and is_like(forecast, found, plan.last)
        }
    }
  }

  if plan.name is some(name) { return forecast.cell_of(forecast.history.source_now(name)) }

  // If no copy repeats the output, taking the last brings in the doubts about all of them.
  cells = notebook.cells_for(forecast.history.runs[plan.last])
  cells.first_where(cell => forecast.are_twins(plan.last, forecast.step_of(cell))) else cells.last()
}

// Finds the first cell before `end` that would fail.
fn first_stop(forecast: Forecast, end: Size) -> Stop? {
  claim (result is none) == every cell in 0..end { not would_stop(forecast, cell) }
  claim if result is some(stop) { stop.cell < end and would_stop(forecast, stop.cell) }

  for cell, basis in forecast.bases[..end] {
    // Stating this spares the prover a long search.
    invariant every above in 0..cell { not would_stop(forecast, above) }

    match basis {
      :same_inputs(run) => if forecast.history.runs[run].error is not none {
        return Stop { cell, cause: :failed(run) }
      }
      :same_text(run) => if forecast.lacking_variable(run, forecast.step_of(cell)) is some(name) {
        return Stop { cell, cause: :unset(name) }
      }
      :no_code | :guess(_) => {}
    }
  }

  none
}

// Walks back from the result, pairing runs with cells, and goes only where their values differ.
type Walk {
  suspects: Set<Size> = Set(),         // runs whose value today's notebook wouldn't supply
  stand_ins: Map<Size, Size> = Map(),  // the cell that each run is paired with
  found: List<Difference> = [],        // the latest first
}
  claim every difference in @found { difference is not :stop(_) }

fn find_causes(
  plan: Plan,
  notebook: Notebook,
  forecast: Forecast,
  maker: Size?,
) -> List<Difference> {
  proved require match maker {
    some(cell) =>
      would_make(plan, notebook, forecast, cell) and not is_like_result(plan, forecast, cell)
    none => every cell in 0..notebook.cells.size { not would_make(plan, notebook, forecast, cell) }
  }

  proved require notebook.cells.size == forecast.bases.size and plan.last < forecast.logged
  proved require is_run(forecast.history, plan.last)
  claim not result.is_empty() and every difference in result { difference is not :stop(_) }

  var walk = Walk {}
  if plan.name is some(name) {
    walk.begin_at_value(
      notebook,
      forecast,
      name,
      plan.last,
      maker.map(cell => forecast.step_of(cell)),
    )
  } else {
    _ = walk.pair(notebook, forecast.history, plan.last, maker)
  }

  for run in reverse 0..plan.last + 1 {
    invariant walk.has_only_mismatches(forecast)

    // Until a cause is found, there's always a lead left to follow.
    invariant not walk.found.is_empty()
      or walk.has_lead_before(run)
      or (run == plan.last + 1
        and walk.suspects.has(plan.last)
        and notebook.cell_for(forecast.history.runs[plan.last]) is none)

    if walk.suspects.has(run) and not forecast.history.runs[run].is_outside {
      walk.examine(notebook, forecast, run)
    }
  }

  walk.found.reversed()
}

spec fn is_run(history: History, at: Size) -> Bool {
  at < history.runs.size and not history.runs[at].is_outside
}

spec fn Walk.has_lead_before(self, end: Int) -> Bool {
  any lead, _ in @stand_ins { lead < end }
}

spec fn Walk.has_only_mismatches(self, forecast: Forecast) -> Bool {
  every run, cell in @stand_ins {
    @suspects.has(run)
      and cell < forecast.bases.size
      and not is_like(forecast, cell, run)
      and is_run(forecast.history, run)
  }
}

// Makes `run` a suspect. Returns whether `cell`, which supplies its value today, stands in for it.
fn Walk.pair(edit self, notebook: Notebook, history: History, run: Size, cell: Size?) -> Bool {
  claim @found == old @found and @suspects.has(run) and if result { @stand_ins.has(run) }
  claim every other: Size {
    if (old @suspects).has(other) { @suspects.has(other) }
  }

  claim every other: Size {
    @stand_ins.get(other) == (old @stand_ins).get(other)
      or (other == run
        and is_run(history, run)
        and cell is not none
        and @stand_ins.get(run) == cell)
  }

  @suspects.add(run)
  supplier = cell else return false
  logged = history.runs[run]
  if logged.is_outside { return false }
  is_alike = notebook.cells[supplier].code == logged.code or notebook.cell_for(logged) == supplier
  is_alike and @stand_ins.get_or_insert(run, supplier) == supplier
}

// Starts from a file or a variable that run `last` made, and that step `today` wouldn't repeat.
fn Walk.begin_at_value(
  edit self,
  notebook: Notebook,
  forecast: Forecast,
  name: Name,
  last: Size,
  today: Size?,
) {
  proved require @has_only_mismatches(forecast)
    and not twins.left_alike(forecast.history, name, last, today)
  claim @has_only_mismatches(forecast)
  claim not @found.is_empty() or @has_lead_before(last + 1)

  (then, now) = find_parting(forecast, name, last, today)
  if not @pair_writes(notebook, forecast, name, then, now) {
    @found.push(:other_maker(name, then, forecast.cell_of(now)))
  }
}

// Two unlike values of `name` may end with the same changes in place. This goes back past those.
fn find_parting(forecast: Forecast, name: Name, first: Size, second: Size?) -> (Size, Size?) {
  proved require not twins.left_alike(forecast.history, name, first, second)
  claim result.0 <= first and not twins.left_alike(forecast.history, name, result.0, result.1)

  history = forecast.history
  var then = first, now = second
  while now is some(step)
      and history.runs[then].has_holder(name)
      and history.runs[step].has_holder(name)
      and forecast.are_twins(then, step) {
    then = history.source_before(then, name) else break
    now = history.source_before(step, name)
  }

  (then, now)
}

// Makes suspects of the runs that went into what run `then` left in `name`. Returns whether step
// `now`, which supplies that today, stands in for it.
fn Walk.pair_writes(
  edit self,
  notebook: Notebook,
  forecast: Forecast,
  name: Name,
  then: Size,
  now: Size?,
) -> Bool {
  proved require @has_only_mismatches(forecast)
  claim @has_only_mismatches(forecast)
    and @found == old @found
    and if result { @stand_ins.has(then) }
  claim every lead: Size {
    if (old @stand_ins).has(lead) { @stand_ins.has(lead) }
  }

  history = forecast.history
  var later = then
  while history.runs[later].has_holder(name)
      and history.source_before(later, name) is some(earlier)
      and @suspects.add(earlier) {
    later = earlier
  }

  not forecast.are_twins(then, now) and @pair(notebook, history, then, forecast.cell_of(now))
}

fn Walk.examine(edit self, notebook: Notebook, forecast: Forecast, run: Size) {
  proved require @has_only_mismatches(forecast)
  claim @has_only_mismatches(forecast) and @found.size >= (old @found).size
  claim every lead: Size {
    if (old @stand_ins).has(lead) { @stand_ins.has(lead) }
  }

  // A mismatch is either explained here, or traced to an earlier one.
  claim if (old @stand_ins).has(run)
      or (run < forecast.history.runs.size
        and notebook.cell_for(forecast.history.runs[run]) is none) {
    not @found.is_empty() or @has_lead_before(run)
  }

  history = forecast.history
  logged = history.runs[run]
  stand_in: Size? = @stand_ins.get(run) else notebook.cell_for(logged)
  cell = stand_in else {
    @found.push(:removed(run))
    @suspects.extend(logged.reads.filter_map(name => history.source_before(run, name)))
    return
  }

  step = forecast.step_of(cell)
  var has_same_inputs = true
  for name in reverse logged.reads {
    invariant @has_only_mismatches(forecast) and @found.size >= (old @found).size

    invariant has_same_inputs or not @found.is_empty() or @has_lead_before(run)

    var then = history.source_before(run, name), now = history.source_before(step, name)
    if forecast.is_same_value(name, then, now) { continue }
    if not would_read(forecast, cell, logged, name) {
      if then is some(source) { @suspects.add(source) }
      continue
    }

    has_same_inputs = false

    // If the value comes from the matching cell, the cause lies further back.
    if then is some(source) {
      parting = find_parting(forecast, name, source, now)
      if @pair_writes(notebook, forecast, name, parting.0, parting.1) { continue }
      then = parting.0
      now = parting.1
    }

    @found.push(:other_input(OtherInput { run, cell, name, then, now }))
  }

  if notebook.cells[cell].code != logged.code {
    @found.push(:edited(run, cell))
  } else if has_same_inputs and not forecast.are_twins(run, step) {
    @found.push(:other_outcome(run, cell))
  }
}

// Whether `cell` would read `name`, as `run` did. The same text is taken to, unless it has finished
// with today's inputs without doing so.
fn would_read(forecast: Forecast, cell: Size, run: Run, name: Name) -> Bool {
  step = forecast.history.runs[forecast.step_of(cell)]
  is_known = forecast.bases[cell] is :same_inputs(_) and step.error is none
  step.reads.has(name) or (step.code == run.code and not is_known)
}

fn find_leftovers(forecast: Forecast, maker: Size, chosen: Name?) -> List<Leftover> {
  history = forecast.history
  var leftovers = List<Leftover>()
  for step in lineage.runs_behind(history, forecast.step_of(maker), chosen) {
    cell = forecast.cell_of(step) else continue
    for file in history.runs[step].reads {
      if history.source_before(step, file) is some(run)
          and run < forecast.logged
          and not history.runs[run].is_outside {
        leftovers.push(Leftover { cell, file, run })
      }
    }
  }

  leftovers
}
