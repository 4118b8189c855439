// Turns the user's choice of a result into the runs that repeat it.
import ./history { History, Name }
import ./lineage

// These have run numbers as the user typed them, which count from 1.
pub type Choice = value(Name, after: Int?) | output(run: Int)

pub type NoResult =
  | no_such_run(number: Int, count: Size)
  | never_changed(Name, after: Int?)
  | lost_in_restart(Name, changer: Size)

// A reason why the replay may not repeat the result, or may do harm.
pub type Caution =
  | unset_variable(reader: Size, Name)
  | changed_input(Name, changer: Size)  // The disk no longer has what the runs read.
  | older_file(Name, changer: Size)     // The replay would put an old version over a newer one.
  | interrupted(run: Size)

pub data Plan {
  name: Name?,  // none if the result is what the last run displayed
  last: Size,
  runs: List<Size>,
  inputs: List<Name>,  // the files that were read before any run had written them
  cautions: List<Caution>,
}

// Whether the log has the result that was asked for.
spec fn is_in_log(history: History, choice: Choice) -> Bool {
  count = history.runs.size
  match choice {
    :output(number) => 1 <= number <= count
    :value(name, none) => any at in 0..count { history.is_visible(at, name, history.session) }
    :value(name, some(number)) => 1 <= number <= count
      and any at in 0..number { history.is_visible(at, name, history.sessions[number - 1]) }
  }
}

pub fn make(history: History, choice: Choice) -> Plan {
  claim succeeds == is_in_log(history, choice)

  // A refusal's advice is good: `--after` with that run finds the value.
  claim if fails NoResult.lost_in_restart(lost, changer) {
    choice is :value(chosen, _) and lost == chosen and is_in_log(history, :value(lost, changer + 1))
  }

  claim if succeeds {
    result.name == if choice is :value(chosen, _) { some(chosen) } else { none }
  }

  claim if succeeds { result.runs == lineage.runs_behind(history, result.last) }
  claim if succeeds {
    match choice {
      :output(number) => result.last == number - 1
      :value(chosen, none) =>
        history.is_latest(result.last, chosen, history.runs.size, history.session)
      :value(chosen, some(number)) =>
        history.is_latest(result.last, chosen, number, history.sessions[number - 1])
    }
  }

  name: Name? = if choice is :value(chosen, _) { chosen } else { none }
  last = match choice {
    :value(chosen, after) => find_maker(history, chosen, after)
    :output(number) => find_run(history, number)
  }

  runs = lineage.runs_behind(history, last)
  inputs = find_inputs(history, runs)
  Plan { name, last, runs, inputs, cautions: find_cautions(history, runs, inputs) }
}

// Whether the interpreter restarted between this step of the plan and the one before.
pub fn Plan.restarts_before(self, history: History, step: Size) -> Bool {
  step > 0 and history.sessions[@runs[step - 1]] != history.sessions[@runs[step]]
}

fn find_run(history: History, number: Int) -> Size {
  count = history.runs.size
  if not (1 <= number <= count) { fail NoResult.no_such_run(number, count) }
  number - 1
}

fn find_maker(history: History, name: Name, after: Int?) -> Size {
  (maker, end) = if after is some(number) {
    run = find_run(history, number)
    (history.source_after(run, name), run + 1)
  } else {
    (history.source_now(name), history.runs.size)
  }

  if maker is some(run) { return run }
  changer = history.last_change(name, end) else fail NoResult.never_changed(name, after)
  fail NoResult.lost_in_restart(name, changer)
}

fn find_inputs(history: History, runs: [Size]) -> List<Name> {
  var inputs = Set<Name>()
  for at in runs {
    for name in history.runs[at].reads {
      if name.kind == :file and history.source_before(at, name) is none { inputs.add(name) }
    }
  }

  inputs.keys()
}

fn find_cautions(history: History, runs: [Size], inputs: [Name]) -> List<Caution> {
  var cautions = List<Caution>(), replayed_writes = Map<Name, Size>()
  for input in inputs {
    if history.source_now(input) is some(changer) { cautions.push(:changed_input(input, changer)) }
  }

  for at in runs {
    run = history.runs[at]
    for name in run.reads {
      if name.kind == :variable and history.source_before(at, name) is none {
        cautions.push(:unset_variable(at, name))
      }
    }

    if run.was_interrupted() { cautions.push(:interrupted(at)) }
    for name in run.changes {
      if name.kind == :file { replayed_writes[name] = at }
    }
  }

  for file, writer in replayed_writes {
    if history.source_now(file) is some(latest) and latest != writer {
      cautions.push(:older_file(file, latest))
    }
  }

  cautions
}
