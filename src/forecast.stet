// Works out what running today's notebook from the top would do, without running it. The cells are
// added to the history as runs after a restart, so their reads are tied by the same rule as the
// log's, and they find the files that the log left behind.
import ./history { History, Name, Run }
import ./notebook { Cell, Notebook }
import ./twins { Twins }

// How we know what a cell would read and change. Each case holds the logged run that it's taken
// from.
pub type Basis =
  | no_code            // It has only comments and blank lines.
  | same_inputs(Size)  // It would do just what that run did, even if that was to fail.
  | same_text(Size)    // It has finished before, but with other inputs.
  | guess(Doubt)

pub type Doubt =
  | varying(Size)         // It has changed different things on different runs.
  | may_lack(Size, Name)  // On some runs but not all, it needed a variable that would be unset.
  | unfinished(Size)
  | earlier_edit(Size)
  | never_ran

// A step is a position in `history`: a logged run, or else a cell.
pub type Forecast {
  pub readonly history: History,
  pub readonly logged: Size,             // how many of the steps are logged runs
  pub readonly bases: List<Basis> = [],  // one for each cell
  twins: Twins,
}
  claim @history.runs.size == @logged + @bases.size and @twins.cover(@history, @history.runs.size)

pub fn Forecast.new(take history: History, notebook: Notebook) -> Forecast {
  var by_code = Map<Text, List<Size>>(), by_id = Map<Text, Size>()
  for at, run in history.runs {
    by_code.get_or_insert(run.code, []).push(at)
    if run.cell_id is some(id) { by_id[id] = at }
  }

  logged = history.runs.size
  history.restart()
  var forecast = Forecast { twins: Twins(history), history, logged }
  for cell in notebook.cells {
    basis: Basis = if has_no_code(cell.code) {
      :no_code
    } else if by_code.get(cell.code) is some(runs) {
      forecast.choose_basis(runs)
    } else if cell.id is some(id) and by_id.get(id) is some(run) {
      :guess(:earlier_edit(run))
    } else {
      :guess(:never_ran)
    }

    forecast.add_cell(cell, basis)
  }

  forecast
}

pub fn Forecast.step_of(self, cell: Size) -> Size { @logged + cell }

// Returns none if the step is a logged run, or if there's no step.
pub fn Forecast.cell_of(self, step: Size?) -> Size? { Size.of(try step - @logged) }

// Whether two sources give the same values. None is a name that nothing has written.
pub fn Forecast.are_twins(self, first: Size?, second: Size?) -> Bool {
  claim result == twins.are_alike(@history, first, second)

  @twins.has_pair(@history, first, second)
}

const line_ends = ascii_set("\r\n")  // To Python, either is one by itself.

fn has_no_code(code: Str) -> Bool {
  code.split_in(line_ends).all(line => line.is_blank() or line.trim().starts_with("#"))
}

// Chooses among the runs of the next cell's text, of which there's at least one.
fn Forecast.choose_basis(self, runs: [Size]) -> Basis {
  finished = runs.filter(at => @history.runs[at].error is none)
  matching = runs.filter(at => @has_todays_values(at, @history.runs[at].reads))
  repeats = matching.filter(at => @history.runs[at].error is none)
  if repeats.last() is some(run) {
    return if @all_change_alike(repeats, run) { :same_inputs(run) } else { :guess(:varying(run)) }
  }

  if @lasting_failure(matching, finished) is some(run) { return :same_inputs(run) }

  latest = finished.last() else return :guess(:unfinished(runs[runs.size - 1]))
  if not @all_change_alike(finished, latest) { return :guess(:varying(latest)) }

  lacking = finished.filter_map(at => @lacking_variable(at))
  if 0 < lacking.size < finished.size { return :guess(:may_lack(latest, lacking[0])) }
  :same_text(latest)
}

fn Forecast.all_change_alike(self, runs: [Size], like: Size) -> Bool {
  runs.all(at => @history.runs[at].changes == @history.runs[like].changes)
}

// Finds a variable that was set when `run` read it, and that the next cell would find unset.
fn Forecast.lacking_variable(self, run: Size) -> Name? {
  @history.runs[run].reads.first_where(
    name => @history.source_before(run, name) is not none and @history.source_now(name) is none
  )
}

// Finds the last of the `failed` runs, which had today's inputs, that would fail again. A failure
// such as a missing package isn't due to the inputs, if they've worked another time.
fn Forecast.lasting_failure(self, failed: [Size], finished: [Size]) -> Size? {
  // Remembering these keeps a long log from taking quadratic time.
  var harmless = Set<List<Name>>()
  for at in reverse failed {
    run = @history.runs[at]
    if run.was_interrupted() or harmless.has(run.reads) { continue }
    if not finished.any(other => @has_todays_values(other, run.reads)) { return at }
    harmless.add(run.reads)
  }

  none
}

// Whether `names` had the same values before `run` as the next cell would find.
fn Forecast.has_todays_values(self, run: Size, names: [Name]) -> Bool {
  names.all(name => @are_twins(@history.source_before(run, name), @history.source_now(name)))
}

fn Forecast.add_cell(edit self, cell: Cell, basis: Basis) {
  bare = Run { code: cell.code, cell_id: cell.id }
  run = match basis {
    :no_code | :guess(:never_ran) => bare
    :same_inputs(like) => Run { ..@history.runs[like], cell_id: cell.id }
    :same_text(like)
      | :guess(
        :varying(like) | :may_lack(like, _) | :unfinished(like) | :earlier_edit(like)
      ) => Run { ..bare, reads: @history.runs[like].reads, changes: @history.runs[like].changes }
  }

  spec before = @history
  @history.add(run)
  proof twins.cover_lasts(@twins, before, @history)
  @bases.push(basis)
  @twins.add_next(@history)
}
