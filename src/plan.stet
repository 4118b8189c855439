// Turns the user's choice of a result into the runs that repeat it.
import ./history { History, Name }
import ./lineage { Files }

// These have run numbers as the user typed them, which count from 1.
pub type Choice = value(Name, after: Int?) | output(run: Int)

pub type NoResult =
  | no_such_run(number: Int, count: Size)
  | never_changed(Name, after: Int?)
  | lost_in_restart(Name, after: Int)
  | changed_outside(Name, after: Int?)

// A file that was to be reused, but that no run behind the result reads.
pub data UnreadFile { file: Name }

// A version of a file that a replay needs and doesn't write. It's from an outside change, from a
// run that's left out because the file is reused, or else from before the log began.
pub data Input { file: Name, change: Size? = none }

// A reason why the replay may not repeat the result, or may do harm.
pub type Caution =
  | unset_variable(reader: Size, Name)
  | changed_input(Input, changer: Size)  // The disk no longer has what the runs read.
  | older_file(Name, changer: Size)      // The replay would put an old version over a newer one.
  | interrupted(run: Size)
  | unprotected_write(Name)  // The replay may write the real file, even from a copy of the folder.

pub data Plan {
  name: Name?,  // none if the result is what the last run displayed
  last: Size,
  runs: List<Size>,
  inputs: List<Input>,
  cautions: List<Caution>,
}

pub fn Plan.has_run(self, at: Size) -> Bool {
  @runs.get(@runs.partition_point(run => run < at)) == at
}

// Whether the log has the result that was asked for.
spec fn is_in_log(history: History, choice: Choice) -> Bool {
  count = history.numbered.size
  match choice {
    :output(number) => 1 <= number <= count
    :value(name, none) => is_made_by_run(history, name, history.runs.size, history.session)
    :value(name, some(number)) => 1 <= number <= count
      and history.numbered.get(number - 1) is some(run)
      and is_made_by_run(history, name, run + 1, history.sessions[run])
  }
}

spec fn name_of(choice: Choice) -> Name? {
  if choice is :value(chosen, _) { some(chosen) } else { none }
}

// Whether run `at` made the result that was asked for.
spec fn is_maker(history: History, choice: Choice, at: Size) -> Bool {
  match choice {
    :output(number) => history.numbered.get(number - 1) == at
    :value(name, none) => history.is_latest(at, name, history.runs.size, history.session)
    :value(name, some(number)) => history.numbered.get(number - 1) is some(run)
      and history.is_latest(at, name, run + 1, history.sessions[run])
  }
}

spec fn is_read(history: History, runs: [Size], name: Name) -> Bool {
  any at in runs { at < history.runs.size and history.runs[at].reads.has(name) }
}

// Whether the latest write before `end` that `session` could see is a run's.
spec fn is_made_by_run(history: History, name: Name, end: Int, session: Int) -> Bool {
  any at, run in history.runs {
    history.is_latest(at, name, end, session) and not run.is_outside
  }
}

// Whether run `at` read `name`, or had it as a holder, when there was no write for it to see.
spec fn reads_unwritten(history: History, at: Size, name: Name) -> Bool {
  at < history.runs.size
    and (history.runs[at].reads.has(name) or history.runs[at].has_holder(name))
    and history.is_latest(none, name, at, history.sessions[at])
}

spec fn changes(history: History, at: Size, name: Name) -> Bool {
  at < history.runs.size and history.runs[at].changes.has(name)
}

// Whether run `at` left `name` as the disk has it now.
spec fn is_on_disk(history: History, at: Size, name: Name) -> Bool {
  name.kind == :file and history.is_latest(at, name, history.runs.size, history.session)
}

spec fn is_input(history: History, runs: [Size], input: Input) -> Bool {
  any at in runs { is_input_of(history, runs, at, input) }
}

// Whether run `at` read this version of a file, and none of `runs` made it.
spec fn is_input_of(history: History, runs: [Size], at: Size, input: Input) -> Bool {
  at < history.runs.size
    and input.file.kind == :file
    and history.runs[at].reads.has(input.file)
    and input.change == history.source_of(at, input.file)
    and if input.change is some(change) { not runs.has(change) }
}

// Whether a replay of `runs` calls for this caution.
spec fn is_due(history: History, runs: [Size], caution: Caution) -> Bool {
  match caution {
    :unset_variable(reader, name) =>
      runs.has(reader) and name.kind == :variable and reads_unwritten(history, reader, name)
    :changed_input(input, changer) => is_input(history, runs, input)
      and is_on_disk(history, changer, input.file)
      and input.change != changer
    :older_file(file, changer) => is_on_disk(history, changer, file)
      and not runs.has(changer)
      and any at in runs { changes(history, at, file) }
    :interrupted(at) =>
      runs.has(at) and at < history.runs.size and history.runs[at].was_interrupted()
    :unprotected_write(file) => any at in runs {
      at < history.runs.size and history.runs[at].unprotected.has(file)
    }
  }
}

pub fn make(history: History, choice: Choice, reused: Files = Set()) -> Plan {
  claim (succeeds or fails UnreadFile { .. }) == is_in_log(history, choice)

  // A file can be reused exactly if the result's runs would read it, with nothing reused.
  claim if succeeds {
    every file in reused {
      is_read(history, lineage.runs_behind(history, result.last, result.name), file)
    }
  }

  claim if fails UnreadFile { file } {
    reused.has(file) and every maker in 0..history.runs.size {
      if is_maker(history, choice, maker) {
        not is_read(history, lineage.runs_behind(history, maker, name_of(choice)), file)
      }
    }
  }

  // A refusal's advice is good: `--after` with that run finds the value.
  claim if fails NoResult.lost_in_restart(lost, advice) {
    choice is :value(chosen, _) and lost == chosen and is_in_log(history, :value(lost, advice))
  }

  claim if fails NoResult.changed_outside(lost, some(advice)) {
    choice is :value(chosen, _) and lost == chosen and is_in_log(history, :value(lost, advice))
  }

  claim if succeeds { result.name == name_of(choice) }

  claim if succeeds {
    result.runs == lineage.runs_behind(history, result.last, result.name, reused)
  }

  claim if succeeds {
    every at in result.runs { not history.runs[at].is_outside }
  }

  claim if succeeds { is_maker(history, choice, result.last) }

  claim if succeeds {
    every input: Input {
      result.inputs.has(input) == is_input(history, result.runs, input)
    }
  }

  claim if succeeds {
    every caution: Caution {
      result.cautions.has(caution) == is_due(history, result.runs, caution)
    }
  }

  name: Name? = if choice is :value(chosen, _) { chosen } else { none }
  last = match choice {
    :value(chosen, after) => find_maker(history, chosen, after)
    :output(number) => find_run(history, number)
  }

  if not reused.is_empty() {
    refuse_unread(history, lineage.runs_behind(history, last, name), reused)
  }

  runs = lineage.runs_behind(history, last, name, reused)
  inputs = find_inputs(history, runs, reused)
  Plan { name, last, runs, inputs, cautions: find_cautions(history, runs, inputs) }
}

// A replay never costs the user a newer file without a word. If it writes a file that no caution
// names, then it also has the run that wrote that file last.
pub proof fn no_file_is_set_back_silently(
  history: History,
  choice: Choice,
  reused: Files,
  plan: Plan,
  file: Name,
  at: Size,
) {
  require make(history, choice, reused) returns made and made == plan
  require file.kind == :file and plan.runs.has(at) and changes(history, at, file)
  require every caution in plan.cautions {
    not (caution is :older_file(named, _) and named == file)
  }

  claim history.source_now(file) is some(latest) and plan.runs.has(latest)

  if history.source_now(file) is some(latest) {
    prove plan.cautions.has(:older_file(file, latest)) == not plan.runs.has(latest)
  }
}

// Nor does it give her another result without a word. Unless it's cautioned about more than where
// it writes, all that it reads is written by the replay, or is a version that's still on the disk
// and that the replay doesn't overwrite.
pub proof fn no_input_is_swapped_silently(
  history: History,
  choice: Choice,
  reused: Files,
  plan: Plan,
  reader: Size,
  name: Name,
) {
  require make(history, choice, reused) returns made and made == plan
  require every caution in plan.cautions { caution is :unprotected_write(_) }
  require reader < history.runs.size
    and plan.runs.has(reader)
    and history.runs[reader].reads.has(name)

  claim match history.source_before(reader, name) {
    some(source) => if history.runs[source].is_outside
        or (reused.has(name) and not plan.runs.has(source)) {
      plan.inputs.has(Input { file: name, change: source })
        and is_on_disk(history, source, name)
        and every at in plan.runs { not changes(history, at, name) }
    } else {
      plan.runs.has(source)
    }
    none => plan.inputs.has(Input { file: name })
      and every run in history.runs { not run.changes.has(name) }
  }

  prove not plan.cautions.has(:unset_variable(reader, name))

  if history.source_before(reader, name) is some(source) {
    prove plan.runs.has(source) or history.runs[source].is_outside or reused.has(name) by {
      lineage.replay_reads_the_same(history, plan.last, plan.name, reused, reader, name)
    }
  }

  if history.source_now(name) is some(changer) {
    input = Input { file: name, change: history.source_before(reader, name) }
    prove not plan.cautions.has(:changed_input(input, changer))
    prove not plan.cautions.has(:older_file(name, changer))
  }
}

// The inputs that come from runs which were left out.
pub fn Plan.reused_inputs(self, history: History) -> Set<Input> {
  Set.of(@inputs.filter(input => input.change is some(at) and not history.runs[at].is_outside))
}

// Whether the interpreter restarted between this step of the plan and the one before.
pub fn Plan.restarts_before(self, history: History, step: Size) -> Bool {
  step > 0 and history.sessions[@runs[step - 1]] != history.sessions[@runs[step]]
}

// A replay's restarts fall between the same runs as the log's did.
pub proof fn replay_restarts_where_the_log_did(
  history: History,
  choice: Choice,
  reused: Files,
  plan: Plan,
  first: Size,
  last: Size,
) {
  require make(history, choice, reused) returns made and made == plan
  require first <= last < plan.runs.size

  claim (every step in first + 1..last + 1 { not plan.restarts_before(history, step) })
    == (history.sessions[plan.runs[first]] == history.sessions[plan.runs[last]])
}

fn find_run(history: History, number: Int) -> Size {
  count = history.numbered.size
  if not (1 <= number <= count) { fail NoResult.no_such_run(number, count) }
  history.numbered[number - 1]
}

fn find_maker(history: History, name: Name, after: Int?) -> Size {
  (maker, end) = if after is some(number) {
    run = find_run(history, number)
    (history.source_after(run, name), run + 1)
  } else {
    (history.source_now(name), history.runs.size)
  }

  if maker is some(run) and not history.runs[run].is_outside { return run }
  advice: Int? = history.last_run_to_change(name, end).map(run => history.number(run))
  if maker is not none { fail NoResult.changed_outside(name, advice) }
  number = advice else fail NoResult.never_changed(name, after)
  fail NoResult.lost_in_restart(name, number)
}

fn refuse_unread(history: History, runs: [Size], files: Files) {
  claim succeeds == every file in files { is_read(history, runs, file) }
  claim if fails UnreadFile { file } { files.has(file) and not is_read(history, runs, file) }

  var found = Set<Name>()
  for step, at in runs {
    invariant every file in files { found.has(file) == is_read(history, runs[..step], file) }

    found.extend(history.runs[at].reads.filter(name => files.has(name)))
  }

  for file in files {
    if not found.has(file) { fail UnreadFile { file } }
  }
}

// Each version of a file that the runs read, and that none of them had made.
fn find_inputs(history: History, runs: [Size], reused: Files) -> List<Input> {
  proved require runs.is_sorted()
    and every at in runs { at < history.runs.size and not history.runs[at].is_outside }

  // Only a reused file's writer can have been left out.
  proved require every at in runs {
    every name in history.runs[at].reads {
      if history.source_of(at, name) is some(source) {
        runs.has(source) or history.runs[source].is_outside or reused.has(name)
      }
    }
  }

  claim every input: Input { result.has(input) == is_input(history, runs, input) }

  var inputs = Set<Input>()
  for step, at in runs {
    invariant every input: Input {
      inputs.has(input) == any done in runs[..step] { is_input_of(history, runs, done, input) }
    }

    for name in history.runs[at].reads {
      if name.kind != :file { continue }
      change = history.source_before(at, name)
      is_made = change is some(source)
        and not history.runs[source].is_outside
        and (not reused.has(name) or is_among(runs, source))
      if is_made { continue }
      inputs.add(Input { file: name, change })
    }
  }

  inputs.keys()
}

fn is_among(runs: [Size], run: Size) -> Bool {
  claim if runs.is_sorted() { result == runs.has(run) }

  runs.get(runs.partition_point(at => at < run)) == run
}

fn find_cautions(history: History, runs: [Size], inputs: [Input]) -> List<Caution> {
  proved require runs.is_sorted()
  proved require every input: Input { inputs.has(input) == is_input(history, runs, input) }
  claim every caution: Caution { result.has(caution) == is_due(history, runs, caution) }

  changed_inputs(history, inputs)
    + unrepeatable_runs(history, runs)
    + older_files(history, runs)
    + unprotected_writes(history, runs)
}

fn changed_inputs(history: History, inputs: [Input]) -> List<Caution> {
  proved require every input in inputs { input.file.kind == :file }
  claim every caution: Caution {
    result.has(caution)
      == (caution is :changed_input(input, changer)
        and inputs.has(input)
        and is_on_disk(history, changer, input.file)
        and input.change != changer)
  }

  var cautions = List<Caution>()
  for input in inputs {
    if history.source_now(input.file) is some(changer) and input.change != changer {
      cautions.push(:changed_input(input, changer))
    }
  }

  cautions
}

fn unrepeatable_runs(history: History, runs: [Size]) -> List<Caution> {
  claim every caution: Caution {
    result.has(caution) == any at in runs { is_about_run(history, at, caution) }
  }

  runs.flat_map(at => cautions_about_run(history, at))
}

spec fn is_about_run(history: History, at: Size, caution: Caution) -> Bool {
  match caution {
    :unset_variable(reader, name) =>
      reader == at and name.kind == :variable and reads_unwritten(history, at, name)
    :interrupted(run) => run == at and at < history.runs.size and history.runs[at].was_interrupted()
    :changed_input(_, _) | :older_file(_, _) | :unprotected_write(_) => false
  }
}

fn cautions_about_run(history: History, at: Size) -> List<Caution> {
  claim every caution: Caution { result.has(caution) == is_about_run(history, at, caution) }

  run = history.runs[at]
  var cautions = unset_variables(history, at, run.reads) + unset_variables(history, at, run.holders)
  if run.was_interrupted() { cautions.push(:interrupted(at)) }
  cautions
}

fn unset_variables(history: History, at: Size, names: [Name]) -> List<Caution> {
  proved require at < history.runs.size
  claim every caution: Caution {
    result.has(caution)
      == (caution is :unset_variable(reader, name)
        and reader == at
        and names.has(name)
        and name.kind == :variable
        and history.source_of(at, name) is none)
  }

  var cautions = List<Caution>()
  for name in names {
    if name.kind == :variable and history.source_before(at, name) is none {
      cautions.push(:unset_variable(at, name))
    }
  }

  cautions
}

fn older_files(history: History, runs: [Size]) -> List<Caution> {
  proved require runs.is_sorted()
  claim every caution: Caution {
    result.has(caution) == (caution is :older_file(_, _) and is_due(history, runs, caution))
  }

  writers = last_file_writers(history, runs)
  var cautions = List<Caution>()
  for file, writer in writers {
    invariant every caution: Caution {
      cautions.has(caution)
        == (caution is :older_file(done, _)
          and not _rest.has(done)
          and is_due(history, runs, caution))
    }

    if history.source_now(file) is some(latest) and latest != writer {
      cautions.push(:older_file(file, latest))
    }
  }

  cautions
}

fn unprotected_writes(history: History, runs: [Size]) -> List<Caution> {
  claim every caution: Caution {
    result.has(caution) == (caution is :unprotected_write(_) and is_due(history, runs, caution))
  }

  var files = Set<Name>()
  for at in runs { files.extend(history.runs[at].unprotected) }
  files.map(file => Caution.unprotected_write(file))
}

// The last of `runs` to change each file.
fn last_file_writers(history: History, runs: [Size]) -> Map<Name, Size> {
  proved require runs.is_sorted()
  claim every file, writer in result {
    file.kind == :file and runs.has(writer) and changes(history, writer, file)
  }

  claim every at in runs {
    every file: Name {
      if file.kind == :file and changes(history, at, file) {
        result.get(file) is some(writer) and at <= writer
      }
    }
  }

  var writers = Map<Name, Size>()
  for at in runs {
    for name in history.runs[at].changes {
      if name.kind == :file { writers[name] = at }
    }
  }

  writers
}
