// The toy interpreter really runs random sessions, their replay scripts and their notebooks, and
// what happens is compared with what the tool says.
import random
import ./comparison { Comparison, Verdict }
import ./explanation
import ./forecast { Forecast }
import ./history { History, Name }
import ./log
import ./notebook
import ./plan { Choice, Plan }
import ./script
import ./toy { Machine, Record, Work }
import ./wording

// Runs a replay script's steps from its text. Each has to do just what its run did. Returns the
// number of the last one.
fn run_script(work: Work, text: Str, edit machine: Machine) -> Int {
  var number = 0
  lines = text.lines()
  for at, line in lines {
    if line == "restart()" { machine.restart() }
    call = line.strip_prefix("run(") else continue
    number = call.cut(',').0.to_int() else panic("a step begins with its run's number")
    program = work.programs.first_where(each_one => each_one.code() == lines[at + 1])
      else panic("a step has a program's code")

    for (file, version) in work.records[number - 1].inputs {
      if version is some(value) { machine.values[file] = value }
    }

    outcome = machine.execute(program)
    expect outcome == work.records[number - 1].outcome
    failure = if outcome.run.error is some(error) { ", fails='{error}'" } else { "" }
    expect lines[at + 2] == "'''{failure})"
  }

  number
}

// What was asked for, and its value in the toy. That's none if the toy never had it.
fn value_of(work: Work, choice: Choice) -> u64? {
  match choice {
    :value(name, none) => work.machine.values.get(name)
    :value(name, some(number)) => work.records[number - 1].after.values.get(name)
    :output(number) => work.records[number - 1].outcome.shown
  }
}

// Runs the script in a folder as it was before the log began, where each outside version turns up
// when it's needed.
fn check_replay(work: Work, choice: Choice, text: Str) {
  var machine = Machine {}
  last = run_script(work, text, edit machine)
  match choice {
    :value(name, _) => {
      expect machine.values.get(name) == value_of(work, choice)
      expect text.contains("\nshow('{name.text}')\n") == (name.kind == :variable)
    }
    :output(number) => expect last == number and not text.contains("\nshow(")
  }
}

// Runs the plan in the folder as it is today, where the cautions have to foretell any harm.
fn check_cautions(work: Work, history: History, chosen: Plan) {
  var machine = copy work.machine, inputs = Set<(Name, u64?)>()
  var is_faithful = true, lacks_variable = false
  machine.restart()
  for step, at in chosen.runs {
    if chosen.restarts_before(history, step) { machine.restart() }
    then = work.records[history.number(at) - 1]
    now = machine.execute(then.cell.program)
    if now != then.outcome { is_faithful = false }
    if then.outcome.run.error == "NameError" { lacks_variable = true }
    inputs.extend(then.inputs)
  }

  expect Set.of(chosen.inputs.map(input => (input.file, work.value_from(input.change, input.file))))
    == inputs
  expect chosen.cautions.any(caution => caution is :unset_variable(_, _)) == lacks_variable

  gone = inputs.count(((file, value)) => work.machine.value_of(file) != value)
  expect chosen.cautions.count(caution => caution is :changed_input(_, _)) == gone

  // With every input in place, a replay can only go wrong by overwriting one.
  spoils_input = chosen.cautions.any(
    caution => caution is :older_file(file, _) and inputs.has((file, work.machine.value_of(file)))
  )
  expect (gone > 0 or spoils_input) == not is_faithful

  unprotected = Set.of(chosen.runs.flat_map(at => work.records[history.number(at) - 1].unprotected))
  for name in toy.names {
    expect chosen.cautions.count(caution => caution == :unprotected_write(name))
      == if unprotected.has(name) { 1 } else { 0 }
  }

  if not is_faithful { return }

  for file in toy.names.filter(name => name.kind == :file) {
    is_named = chosen.cautions.any(caution => caution is :older_file(named, _) and named == file)
    if machine.values.get(file) != work.machine.values.get(file) { expect is_named }
  }
}

// Runs today's notebook from the top, until a cell fails.
fn run_notebook(work: Work) -> List<Record> {
  var machine = copy work.machine, records = List<Record>()
  machine.restart()
  for cell in work.cells {
    outcome = machine.execute(cell.program)
    records.push(Record { cell, outcome, after: machine })
    if outcome.run.error is not none { break }
  }

  records
}

fn is_repeated(work: Work, choice: Choice, today: [Record]) -> Bool {
  match choice {
    :value(name, _) => today.any(record => record.outcome.run.changes.has(name))
      and today[today.size - 1].after.values.get(name) == value_of(work, choice)
    :output(number) => {
      then = work.records[number - 1]

      // If ids show that the run's cell is still there, a copy of it won't do.
      if work.logs_ids and work.saves_ids and work.cells.find(then.cell) is some(at) {
        today.get(at)?.outcome == then.outcome
      } else {
        today.any(record => record.outcome == then.outcome)
      }
    }
  }
}

// In looking for differences, `compare` takes a cell that has always made the same changes to make
// them with new inputs too. This finds one that doesn't, because of what's in the data.
fn is_surprise(work: Work, now: Record) -> Bool {
  if not now.cell.program.depends_on_data() { return false }
  if work.records.any(then => then.outcome == now.outcome) { return false }
  finishes = work.finishes(now.cell.program)
  usual = finishes.last() else return false
  finishes.all(run => run.changes == usual.changes)
    and (now.outcome.run.error is not none or now.outcome.run.changes != usual.changes)
}

// It also expects a cell to stop if it has always needed a variable that would be
// unset. This finds one that gets by, on a path that the log never showed.
fn gets_by(work: Work, today: [Record], at: Size) -> Bool {
  before = if at == 0 { Machine {} } else { today[at - 1].after }
  finishes = work.finishes(today[at].cell.program)
  today[at].cell.program.habit == :branching
    and not finishes.is_empty()
    and finishes.all(
      run => run.reads.any(name => name.kind == :variable and not before.values.has(name))
    )
}

fn check_verdict(work: Work, choice: Choice, compared: Comparison) {
  today = run_notebook(work)
  repeats = is_repeated(work, choice, today)
  if compared.verdict() == :same { expect repeats }
  for at, record in today {
    if is_surprise(work, record) or gets_by(work, today, at) { return }
  }

  if compared.doubts.is_empty() and today.all(record => record.outcome.run.error is none) {
    expect repeats == compared.differences.is_empty()
    for cell in compared.untried {
      expect not work.records.any(then => then.outcome == today[cell].outcome)
    }
  }
}

// If the user is told that the notebook would stop at a cell, it really gets no further.
fn check_stop(work: Work, told: Str) {
  rest = told.cut_text("The notebook would stop at cell ").1 else return
  number = rest[..rest.skip(0, digits)].to_int() else panic("a cell has a number")
  today = run_notebook(work)
  for at, record in today.first_items(number) {
    if is_surprise(work, record) or gets_by(work, today, at) { return }
  }

  expect today.size <= number and today[today.size - 1].outcome.run.error is not none
}

const digits = ascii_set("0123456789")

// A cell that's said to read something from another source really reads it, and finds another
// value.
fn check_other_inputs(work: Work, forecast: Forecast, compared: Comparison) {
  var before = copy work.machine
  before.restart()
  for cell, now in run_notebook(work) {
    if forecast.bases[cell] is :guess(_)
        or now.outcome.run.error is not none
        or is_surprise(work, now) {
      return
    }

    for difference in compared.differences {
      :other_input(input) = difference else continue
      if input.cell != cell { continue }

      // With new inputs, no log could show which way a cell would branch.
      is_new = not work.records.any(then => then.outcome == now.outcome)
      expect (if is_new { now.cell.program.reads } else { now.outcome.run.reads }).has(input.name)

      expect before.value_of(input.name) != work.value_from(input.then, input.name)
    }

    before = now.after
  }
}

// Each name's last value, and a few runs' outputs and the values after them.
fn choices(work: Work, seed: u64) -> List<Choice> {
  var found = toy.names.map(name => Choice.value(name, none)), rng = random.new(~seed)
  for _ in 0..min(work.records.size, 3) {
    number = 1 + rng.below(work.records.size)
    found.push(:output(number))
    found.push(:value(toy.names[rng.below(toy.names.size)], number))
  }

  found
}

type Option = last_value | after | run

// The kind of case that a verdict was checked in.
data Case { option: Option, logs_ids: Bool, saves_ids: Bool, verdict: Verdict }

fn option_of(choice: Choice) -> Option {
  match choice {
    :value(_, none) => :last_value
    :value(_, some(_)) => :after
    :output(_) => :run
  }
}

fn check(seed: u64, is_rough: Bool, has_meddler: Bool = false) -> List<Case> {
  work = toy.random_work(seed, is_rough, has_meddler)
  history = log.parse(work.log)
  today = notebook.parse(work.notebook())
  var cases = List<Case>()
  for choice in choices(work, seed) {
    if value_of(work, choice) is none {
      expect plan.make(history, choice) fails _
      continue
    }

    if value_of(work, choice) is some(value) and work.outside_values.has(value) {
      expect plan.make(history, choice) fails plan.NoResult.changed_outside(_, _)
      continue
    }

    chosen = plan.make(history, choice)

    // A failure by chance changes nothing here, so it's in a plan only if its own output was
    // chosen.
    if not work.records[history.number(chosen.last) - 1].outcome.failed_by_chance() {
      check_replay(work, choice, script.write(history, chosen, today))
      check_cautions(work, history, chosen)
    }

    forecast = Forecast(history, today, chosen)
    compared = comparison.compare(chosen, today, forecast)
    check_verdict(work, choice, compared)
    check_other_inputs(work, forecast, compared)
    told = explanation.explain(chosen, today, forecast, compared)
    check_stop(work, told)
    is_told_same = told.starts_with("Run from the top, the notebook would make ")
    expect is_told_same == (compared.verdict() == :same)
    cases.push(Case {
      option: option_of(choice),
      logs_ids: work.logs_ids,
      saves_ids: work.saves_ids,
      verdict: compared.verdict(),
    })
  }

  cases
}

test "replays, cautions and verdicts agree with what really happens" (seed: u64, is_rough: Bool) {
  _ = check(seed, is_rough)
}

test "they also agree when files change outside the notebook" (seed: u64, is_rough: Bool) {
  _ = check(seed, is_rough, has_meddler: true)
}

test "the rare sessions that long searches have found" {
  _ = check(each(15224345227007578036, 18136659939675836201, 2948187713076096417), true)
}

test "the random sessions often reach every verdict, for each option, with and without ids" {
  set_time_limit(120s)
  is_rough = each(false, true)
  var counts = Map<Case, Int>()
  for seed in 0..8000 {
    for case in check(u64(seed), is_rough) { counts.increment(case) }
  }

  expect counts.size == Option.all.size * 2 * 2 * Verdict.all.size
  for _, count in counts { expect count >= 25 }
}

// The variable a is a built-in here, until a cell sets it.
fn check_with_built_in(seed: u64, is_rough: Bool) {
  work = toy.random_work(seed, is_rough, has_meddler: false, built_in: toy.names[0])
  history = log.parse(work.log)
  today = notebook.parse(work.notebook())
  for choice in choices(work, seed) {
    if value_of(work, choice) is none { continue }
    chosen = plan.make(history, choice)
    if work.records[history.number(chosen.last) - 1].outcome.failed_by_chance() { continue }
    check_replay(work, choice, script.write(history, chosen, today))
    check_cautions(work, history, chosen)
    if comparison.compare(chosen, today, Forecast(history, today, chosen)).verdict() == :same {
      expect is_repeated(work, choice, run_notebook(work))
    }
  }
}

test "a built-in brings no caution, and one that's replaced is never called the same" {
  set_time_limit(120s)
  for seed in 0..2000 { check_with_built_in(u64(seed), is_rough: seed % 3 == 0) }
}

// What came of reusing some files.
type Reuse = refused | no_shorter | shorter | cautioned

// Runs the plan in the folder as it is today. It may only go wrong after a caution about a file
// that it reads, and its script has to list each file that it takes from the disk.
fn check_reuse(work: Work, history: History, choice: Choice, files: Set<Name>) -> Reuse {
  whole = plan.make(history, choice)
  read = whole.runs.flat_map(at => work.records[history.number(at) - 1].outcome.run.reads)
  if not files.all(file => read.has(file)) {
    expect plan.make(history, choice, files) fails plan.UnreadFile { .. }
    return :refused
  }

  chosen = plan.make(history, choice, files)
  expect chosen.runs == whole.runs.filter(at => chosen.runs.has(at))
  if chosen.runs == whole.runs {
    expect chosen == whole
    return :no_shorter
  }

  listed = toy.names.filter(
    file => script.write(history, chosen).contains("\n# It reads {wording.name(file)}.\n")
  )

  is_cautioned = chosen.cautions.any(
    caution => caution is :changed_input(_, _)
      or (caution is :older_file(file, _) and listed.has(file))
  )

  var machine = copy work.machine, written = Set<Name>()
  machine.restart()
  for step, at in chosen.runs {
    if chosen.restarts_before(history, step) { machine.restart() }
    then = work.records[history.number(at) - 1].outcome
    for name in then.run.reads {
      if name.kind == :file { expect written.has(name) or listed.has(name) }
    }

    written.extend(then.run.changes)
    now = machine.execute(work.records[history.number(at) - 1].cell.program)
    if not is_cautioned { expect now == then }
  }

  if is_cautioned { return :cautioned }
  if choice is :value(name, _) { expect machine.value_of(name) == value_of(work, choice) }
  :shorter
}

// Tries each file, and both, for each result that the log has.
fn check_reuses(seed: u64, is_rough: Bool, has_meddler: Bool) -> List<Reuse> {
  work = toy.random_work(seed, is_rough, has_meddler)
  history = log.parse(work.log)
  files = toy.names.filter(name => name.kind == :file)
  var found = List<Reuse>()
  for choice in choices(work, seed) {
    value = value_of(work, choice) else continue
    if work.outside_values.has(value) { continue }
    for named in [files[..1], files[1..], files[..]] {
      found.push(check_reuse(work, history, choice, Set.of(named)))
    }
  }

  found
}

test "reusing files adds no run, and changes no result without a caution" (
  seed: u64,
  is_rough: Bool,
  has_meddler: Bool,
) {
  _ = check_reuses(seed, is_rough, has_meddler)
}

test "the random sessions often reach every outcome of reusing a file" {
  has_meddler = each(false, true)
  found = List.filled_by(2000, seed => check_reuses(u64(seed), true, has_meddler))
  for outcome in Reuse.all { expect found.count(outcomes => outcomes.has(outcome)) >= 100 }
}
