// How runs, names and code are shown. Text from the user's files passes through here, so that it
// can't control a terminal or break out of a comment in the replay script.
import printf
import ./history { History, Name }
import ./log { UnclearNames }
import ./notebook { Notebook }
import ./plan { Caution, Input, NoResult, Plan }

pub fn safe(text: Str) -> Text { printf.replace_control_chars(text) }

pub fn name(named: Name) -> Text { "{named.kind.name} {safe(named.text)}" }

pub fn capitalized(phrase: Str) -> Text { phrase[..1].upper_ascii() + phrase[1..] }

pub fn run(history: History, at: Size) -> Text {
  cell_id = history.runs[at].cell_id else return "run {history.number(at)}"
  "run {history.number(at)} (cell {safe(cell_id)})"
}

pub fn changed_outside(history: History, change: Size) -> Text {
  "changed outside the notebook after run {history.number(change)}"
}

// Heads a run in a trace or a script. Given today's notebook, it says if the text has left it.
pub fn heading(history: History, at: Size, today: Notebook?) -> Text {
  title = capitalized(run(history, at))
  notebook = today else return title
  match notebook.fate_of(history.runs[at]) {
    :kept(_) => title
    :edited(_) => "{title}, since edited"
    :deleted => "{title}, since deleted"
    :gone => "{title}, since edited or deleted"
  }
}

pub fn result_of(history: History, plan: Plan) -> Text {
  if plan.name is some(named) {
    name(named)
  } else {
    "the output of run {history.number(plan.last)}"
  }
}

// Shows code with `margin` before each line.
pub fn code(text: Str, margin: Str) -> Text {
  text.lines().map(line => "{margin} {safe(line.replace("\t", "    "))}".trim_end() + "\n").join("")
}

// Says where a read in the log got its value.
pub fn source(history: History, named: Name, writer: Size?) -> Text {
  match (writer, named.kind) {
    (some(at), _) if history.runs[at].is_outside => "as {changed_outside(history, at)}"
    (some(at), _) => "from {run(history, at)}"
    (none, :file) => "as it was before the log began"
    (none, :variable) => "unset"
  }
}

pub fn summary(history: History, plan: Plan) -> Text {
  maker = run(history, plan.last)
  origin = if plan.name is some(named) {
    "{name(named)} came from {maker}"
  } else {
    "this is {maker}"
  }

  total = history.numbered.size.with_noun("run", "runs")
  "{capitalized(origin)}. Repeating it takes {plan.runs.size} of the log's {total}."
}

pub fn caution(history: History, reason: Caution) -> Text {
  match reason {
    :unset_variable(reader, variable) => "Run {history.number(reader)} read {name(variable)}, which no run had set since the interpreter started."
    :changed_input(input, changer) if history.runs[changer].is_outside =>
      "The replay needs {version(history, input)}, but it was {changed_outside(history, changer)}."
    :changed_input(input, changer) => "The replay needs {version(history, input)}, but run {history.number(changer)} has changed it."
    :older_file(file, changer) if history.runs[changer].is_outside =>
      "The replay overwrites {name(file)}, which was {changed_outside(history, changer)}."
    :older_file(file, changer) =>
      "The replay overwrites {name(file)}, which run {history.number(changer)} has changed since."
    :interrupted(at) => "Run {history.number(at)} was interrupted by hand, and the replay can't stop at the same point."
    :unprotected_write(file) =>
      "The replay writes {name(file)}, which a copy of the notebook's folder may not protect."
  }
}

fn version(history: History, input: Input) -> Text {
  change = input.change else return "the original {name(input.file)}"
  if history.runs[change].is_outside {
    "{name(input.file)} as {changed_outside(history, change)}"
  } else {
    "{name(input.file)} as run {history.number(change)} left it"
  }
}

pub fn no_result(reason: NoResult) -> Text {
  match reason {
    :no_such_run(number, count) =>
      "there is no run {number}: the log has {count.with_noun("run", "runs")}"
    :never_changed(named, none) => "no run changed {name(named)}"
    :never_changed(named, some(number)) => "no run up to run {number} changed {name(named)}"
    :lost_in_restart(named, after) =>
      "{name(named)} was lost in a restart. For its last value, use --after {after}"
    :changed_outside(named, none) => "{name(named)} was last changed outside the notebook"
    :changed_outside(named, some(after)) => "{name(named)} was last changed outside the notebook. "
      + "For a run's last version, use --after {after}"
  }
}

pub fn unread_file(file: Name) -> Text {
  "can't reuse {name(file)}: no run behind the result reads it"
}

pub fn unclear_names(names: UnclearNames) -> Text {
  "{name(names.absolute)} and {name(names.relative)} may be the same. "
    + "Give the notebook's folder on the log's first line, as "
    + `{"event": "folder", "path": "/its/full/path"}`
}
