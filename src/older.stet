// All that `compare` does for the sake of older logs. The recorder has gained fields three times,
// and one log may have runs from before and after each. A handwritten run that leaves a field out
// is taken to predate it.
//
// - Before `holders` and `in_place`, a run had its holders among its reads.
// - Before `defaults`, a run didn't list the built-ins that it used. It might also read
//   <module NAME> for a module that hadn't changed.
// - Before `imported`, loading a submodule or logging a message might count as a change.
import ./forecast { Forecast }
import ./history { History, Name, Run }
import ./plan { Plan }

// Rewrites runs so that older and newer ones of the same text can be compared. A Forecast begins
// with this. The plan has to be made first, since it goes by the runs as they were logged.
pub fn reconciled(take history: History, plan: Plan) -> History {
  claim result.has_same_writes(old history)

  // A log that has neither of the first two fields is left as it is.
  claim if every run in (old history).runs { run.holders.is_empty() and predates_defaults(run) } {
    result == old history
  }

  read_holders_as_before(edit history, plan.runs)
  fill_in_defaults(edit history)
  history
}

// Before `holders`

// No field marks such a run. It read and changed a variable, and has no change in place. Where one
// is behind the result, the newer runs of its text are made to read that holder too, so that they
// can still be its twins.
fn read_holders_as_before(edit history: History, behind_result: [Size]) {
  claim history.has_same_writes(old history)
  claim if every run in (old history).runs { run.holders.is_empty() } { history == old history }

  if history.runs.all(run => run.holders.is_empty()) { return }
  var read_and_changed = Set<(Text, Name)>()
  for at in behind_result {
    run = history.runs[at]
    if run.changed_in_place() { continue }
    for name in run.reads {
      if run.changes.has(name) { read_and_changed.add((run.code, name)) }
    }
  }

  for at in 0..history.runs.size {
    run = history.runs[at]
    names = run.holders.filter(name => read_and_changed.has((run.code, name)))
    if not names.is_empty() { history.turn_holders_into_reads(at, names) }
  }
}

// Before `defaults`

pub fn predates_defaults(run: Run) -> Bool { run.defaults is none }

// Gives such a run the defaults of the newer runs of its text, or else it would vouch for them
// where a cell above replaces one. From then on it counts as newer.
fn fill_in_defaults(edit history: History) {
  claim history.has_same_writes(old history)
  claim if every run in (old history).runs { predates_defaults(run) } { history == old history }

  if history.runs.all(run => run.is_outside or not predates_defaults(run)) { return }
  if history.runs.all(run => predates_defaults(run)) { return }
  var by_code = Map<Text, Set<Name>>()
  for run in history.runs {
    if run.defaults is some(names) { by_code.get_or_insert(run.code, Set()).extend(names) }
  }

  for at in 0..history.runs.size {
    if predates_defaults(history.runs[at]) and by_code.get(history.runs[at].code) is some(names) {
      unset = names.keys().filter(name => history.source_before(at, name) is none)
      history.set_defaults(at, unset)
    }
  }
}

// Before `imported`

pub fn predates_imported(run: Run) -> Bool { run.imported is none }

// Whether just one of two runs predates `imported`, and their effects differ only as that could
// explain: in the state of modules, and in variables that the older one read.
pub fn differ_only_in_age(first: Run, second: Run) -> Bool {
  older = if predates_imported(first) { first } else { second }
  predates_imported(first) != predates_imported(second)
    and older.unread(first.effects()).filter(name => not name.is_module_state())
      == older.unread(second.effects()).filter(name => not name.is_module_state())
}

// Those of a cell's `repeats` that it may be taken to act like. A result from before `imported` is
// judged by the runs of that age, where a newer one was logged otherwise and so couldn't count as
// repeating them.
pub fn repeats_to_judge_by(forecast: Forecast, repeats: [Size], plan: Plan) -> List<Size> {
  claim result.is_empty() == repeats.is_empty() and every at in result { repeats.has(at) }

  runs = forecast.history.runs
  older = repeats.filter(at => predates_imported(runs[at]))
  is_needed = older.size < repeats.size
    and older.any(
      at => (predates_imported(runs[plan.last]) or plan.has_run(at))
        and not forecast.are_twins(at, repeats.last())
    )

  if is_needed { older } else { repeats }
}
