// Works out what running today's notebook from the top would do, without running it. The cells are
// added to the history as runs after a restart, so their reads are tied by the same rule as the
// log's, and they find the files that the log left behind.
part grounds, sharing

import ./history { History, Name, Run }
import ./notebook { Cell, Notebook }
import ./older
import ./plan { Plan }
import ./twins { Twins }

// How we know what a cell would read and change. Each case holds the logged run that it's taken
// from.
pub type Basis =
  | no_code            // It has only comments and blank lines.
  | same_inputs(Size)  // It would do just what that run did, even if that was to fail.
  | same_text(Size)    // It has finished before, but with other inputs.
  | guess(Doubt)

pub type Doubt =
  | varying(Size)         // It has changed different things on different runs.
  | may_lack(Size, Name)  // On some runs but not all, it needed a variable that would be unset.
  // It finished with these inputs, but has failed with them since.
  | failed_since(Size, failure: Size)
  | may_reach(Size, Name)  // It changes a value in place, and hasn't with this variable around.
  // That run changed a value in place, which may be shared otherwise today.
  | shared_otherwise(Size)
  | may_keep(Size, Name)  // It imports this package, and hasn't since such a change as one above.
  | unfinished(Size)
  | earlier_edit(Size)
  | never_ran

// A step is a position in `history`: a logged run, or else a cell.
pub type Forecast {
  pub readonly history: History,
  pub readonly logged: Size,             // how many of the steps are logged runs
  pub readonly bases: List<Basis> = [],  // one for each cell
  twins: Twins,
  parts: Set<Name> = Set(),  // those that the cells have set, such as src.data
}
  claim @history.runs.size == @logged + @bases.size and @twins.cover(@history, @history.runs.size)

  // The cells run in one new interpreter.
  claim every step, session in @history.sessions {
    (session == @history.session) == (step >= @logged)
  }

  claim every cell, basis in @bases {
    is_grounded(@history, @logged, @logged + cell, @history.runs[@logged + cell].code, basis)
      and follows(@history, @history.runs[@logged + cell], basis)
  }

// Only the variables that the cells read, and the result of `plan`, are followed through changes in
// place.
pub fn Forecast.new(take history: History, notebook: Notebook, plan: Plan) -> Forecast {
  claim result.logged == (old history).runs.size
    and result.history.continues(older.reconciled(old history, plan))
  claim result.bases.size == notebook.cells.size
  claim every at, cell in notebook.cells {
    result.history.runs[result.logged + at].code == cell.code
  }

  history = older.reconciled(history, plan)
  spec log = history
  logged = history.runs.size
  history.restart()
  by_code = runs_by_code(history)
  var by_id = Map<Text, Size>()
  for at, run in history.runs {
    if run.cell_id is some(id) { by_id[id] = at }
  }

  has_sharing = history.runs.any(run => run.changed_in_place())
  uses = if has_sharing { Uses(history, notebook, plan.name) } else { Uses {} }
  var forecast = Forecast { twins: Twins(history), history, logged }
  var count = 0  // IPython's, which skips blank cells
  for at, cell in notebook.cells {
    invariant forecast.logged == logged
      and forecast.bases.size == at
      and forecast.history.continues(log)
    invariant every done in 0..at {
      forecast.history.runs[logged + done].code == notebook.cells[done].code
    }

    basis: Basis = if has_no_code(cell.code) {
      :no_code
    } else if by_code.get(cell.code) is some(runs) {
      forecast.choose_basis(cell.code, runs, uses, plan)
    } else if cell.id is some(id) and by_id.get(id) is some(run) {
      :guess(:earlier_edit(run))
    } else {
      :guess(:never_ran)
    }

    if not cell.code.is_blank() { count += 1 }
    forecast.add_cell(cell, basis, count)
  }

  if has_sharing { forecast.doubt_other_sharing(plan, notebook) }
  forecast
}

fn runs_by_code(history: History) -> Map<Text, List<Size>> {
  claim every code, runs in result {
    every at: Size { runs.has(at) == is_run_of(history, at, code) }
  }

  var by_code = Map<Text, List<Size>>()
  for at, run in history.runs {
    invariant every code, runs in by_code {
      every other: Size {
        runs.has(other) == (other < at and is_run_of(history, other, code))
      }
    }

    invariant every other in 0..at { by_code.has(history.runs[other].code) }

    by_code.get_or_insert(run.code, []).push(at)
  }

  by_code
}

pub fn Forecast.step_of(self, cell: Size) -> Size { @logged + cell }

// Returns none if the step is a logged run, or if there's no step.
pub fn Forecast.cell_of(self, step: Size?) -> Size? { Size.of(try step - @logged) }

// Whether two steps had the same text and inputs, all the way back.
pub fn Forecast.are_twins(self, first: Size?, second: Size?) -> Bool {
  claim result == twins.are_alike(@history, first, second)

  @twins.has_pair(@history, first, second)
}

// Whether two writes left the same value in `name`. None is a name that nothing has written.
pub fn Forecast.is_same_value(self, name: Name, first: Size?, second: Size?) -> Bool {
  claim result == twins.left_alike(@history, name, first, second)

  @twins.has_same_value(@history, name, first, second)
}

const line_ends = ascii_set("\r\n")  // To Python, either is one by itself.

fn has_no_code(code: Str) -> Bool {
  code.split_in(line_ends).all(line => line.is_blank() or line.trim().starts_with("#"))
}

// Chooses among `runs`, which are all the runs of the next cell's `code`. There's at least one.
fn Forecast.choose_basis(self, code: Str, runs: [Size], uses: Uses, plan: Plan) -> Basis {
  proved require every at: Size {
    runs.has(at) == (at < @logged and is_run_of(@history, at, code))
  }

  claim is_grounded(@history, @logged, @history.runs.size, code, result)

  finished = runs.filter(at => @history.runs[at].error is none)
  matching = runs.filter(at => @has_todays_inputs(at))
  failed = matching.filter(at => @history.runs[at].error is not none)
  if @lasting_failure(failed, finished) is some(run) {
    if @find_witness([run], uses) is none { return :guess(@doubt_about_reach(run, uses)) }
    return :same_inputs(run)
  }

  prove every run in failed { is_fluke(@history, @logged, @history.runs.size, run) }

  repeats = matching.filter(at => @history.runs[at].error is none)
  candidates = older.repeats_to_judge_by(self, repeats, plan)
  if candidates.last() is some(last) {
    run = @find_witness(candidates, uses) else return :guess(@doubt_about_reach(last, uses))
    prove repeats.has(run) and @history.runs[run].error is none
    if not repeats.all(at => @agrees_with(at, run)) { return :guess(:varying(run)) }
    if @changed_package(run) is some(name) { return :guess(:may_keep(run, name)) }
    prove every at in repeats { bears_out(@history, @logged, @history.runs.size, at, run) }
    since = failed.last_where(at => at > run and not @history.runs[at].was_interrupted())
    if since is some(failure) { return :guess(:failed_since(run, failure)) }
    prove every at in failed { bears_out(@history, @logged, @history.runs.size, at, run) }
    prove every at in matching { bears_out(@history, @logged, @history.runs.size, at, run) }
    return :same_inputs(run)
  }

  latest = finished.last() else return :guess(:unfinished(runs[runs.size - 1]))
  if not @all_change_alike(finished, latest) { return :guess(:varying(latest)) }

  lacking = finished.filter_map(at => @lacking_variable(at, @history.runs.size))
  if 0 < lacking.size < finished.size { return :guess(:may_lack(latest, lacking[0])) }
  :same_text(latest)
}

// Whether a run with the same text and inputs as `witness` changed the same things. A change in
// place may have reached more or fewer of its inputs if it shared them otherwise, or if it predates
// `holders`, and so has its holders among them.
fn Forecast.agrees_with(self, run: Size, witness: Size) -> Bool {
  claim if result {
    @history.runs[run].effects() == @history.runs[witness].effects()
      or @history.runs[run].differs_in_reach_from(@history.runs[witness])
      or older.differ_only_in_age(@history.runs[run], @history.runs[witness])
  }

  (other, like) = (@history.runs[run], @history.runs[witness])
  other.effects() == like.effects()
    or older.differ_only_in_age(other, like)
    or (other.differs_in_reach_from(like)
      and (other.reads != like.reads or not are_shared_alike(@history, run, witness, like.reads)))
}

// Finds a package that `run` imported afresh, and that the next cell would find changed.
fn Forecast.changed_package(self, run: Size) -> Name? {
  (try @history.runs[run].imported).first_where(
    name => @history.source_now(name) is some(step)
      and (@history.runs[step].in_place.has(name) or @history.runs[step].has_holder(name))
      and not @history.runs[run].has_part(name)
      and not @has_todays_values(run, [name])
  )
}

fn Forecast.all_change_alike(self, runs: [Size], like: Size) -> Bool {
  effects = @history.runs[like].effects()
  runs.all(at => @history.runs[at].effects() == effects)
}

// Finds a variable that was set when `run` read it, and that `step` would find unset. That may be
// the next cell.
pub fn Forecast.lacking_variable(self, run: Size, step: Size) -> Name? {
  claim (result is not none) == lacks_variable(@history, run, step)

  @history.runs[run].reads.first_where(
    name => @history.source_before(run, name) is not none
      and @history.source_at(step, name) is none
      and not name.is_shared_state()
  )
}

// Finds the last of the `failed` runs, which had today's inputs, that would fail again. A failure
// such as a missing package isn't due to the inputs, if they've worked another time.
fn Forecast.lasting_failure(self, failed: [Size], finished: [Size]) -> Size? {
  claim if result is some(run) {
    failed.has(run)
      and run < @history.runs.size
      and not @history.runs[run].was_interrupted()
      and not @have_worked(@history.runs[run].reads, finished)
  }

  claim if result is none {
    every run in failed {
      run < @history.runs.size
        and (@history.runs[run].was_interrupted()
          or @have_worked(@history.runs[run].reads, finished))
    }
  }

  // Remembering these keeps a long log from taking quadratic time.
  var harmless = Set<List<Name>>()
  for passed, at in reverse failed {
    invariant every reads in harmless { @have_worked(reads, finished) }
    invariant every run in failed[passed..] {
      run < @history.runs.size
        and (@history.runs[run].was_interrupted()
          or @have_worked(@history.runs[run].reads, finished))
    }

    run = @history.runs[at]
    if run.was_interrupted() or harmless.has(run.reads) { continue }
    if not finished.any(other => @has_todays_values(other, run.reads)) { return at }
    harmless.add(run.reads)
  }

  none
}

spec fn Forecast.have_worked(self, names: [Name], finished: [Size]) -> Bool {
  any run in finished { has_same_values(@history, run, @history.runs.size, names) }
}

fn Forecast.has_todays_inputs(self, run: Size) -> Bool {
  require run < @history.runs.size
  claim result == has_same_inputs(@history, run, @history.runs.size)

  @has_todays_values(run, @history.runs[run].reads)
    and @history.replaced_default(run, @history.runs.size) is none
}

// Whether `names` had the same values before `run` as the next cell would find.
fn Forecast.has_todays_values(self, run: Size, names: [Name]) -> Bool {
  claim result == has_same_values(@history, run, @history.runs.size, names)

  names.all(
    name => @is_same_value(name, @history.source_before(run, name), @history.source_now(name))
  )
}

fn Forecast.add_cell(edit self, cell: Cell, basis: Basis, count: Int) {
  proved require is_grounded(@history, @logged, @history.runs.size, cell.code, basis)
  claim @logged == old @logged
    and @bases == old @bases + [basis]
    and @history.continues(old @history)
  claim @history.runs[@history.runs.size - 1].code == cell.code

  run = match basis {
    :no_code => Run { code: cell.code, cell_id: cell.id, could_set: some([]) }
    :guess(:never_ran) => Run { code: cell.code, cell_id: cell.id }
    :same_inputs(like) => Run {
      ..@acting_like(like, cell, count),
      error: @history.runs[like].error,
    }
    :same_text(like)
      | :guess(
        :varying(like)
          | :may_lack(like, _)
          | :failed_since(like, _)
          | :may_reach(like, _)
          | :shared_otherwise(like)
          | :may_keep(like, _)
          | :unfinished(like)
          | :earlier_edit(like)
      ) => @acting_like(like, cell, count)
  }

  @parts.extend(run.changes.filter(name => run.has_part(name)))
  spec before = @history
  @history.add(run)
  prove every at, each in @bases + [basis] {
    is_grounded(@history, @logged, @logged + at, @history.runs[@logged + at].code, each)
  } by {
    grounds_last(before, @history, @logged, @logged + at, @history.runs[@logged + at].code, each)
  }

  @bases.push(basis)
  @twins.add_next(@history)
}

// What the next cell would do if it went as run `like` did, and finished.
fn Forecast.acting_like(self, like: Size, cell: Cell, count: Int) -> Run {
  run = @history.runs[like]
  var holders = @holders_like(like)
  holders.append(@parts_reached(run, run.changes_as(count) + holders))
  Run {
    code: cell.code,
    cell_id: cell.id,
    reads: run.reads,
    changes: run.changes_as(count) + holders,
    holders,
    in_place: run.in_place,
    fixed: run.fixed,
    if_missing: run.if_missing,
    imported: run.imported,
    could_set: if run.code == cell.code { run.could_set } else { none },
  }
}

// A cell that sets or changes src, other than by importing it, changes what src.data would give.
fn Forecast.parts_reached(self, run: Run, changes: [Name]) -> List<Name> {
  @parts.keys().filter(part => changes.has(part.package()) and not run.has_imported(part.package()))
}
