// The toy interpreter really runs random sessions, their replay scripts and their notebooks, and
// what happens is compared with what the tool says.
import ./comparison { Verdict }
import ./forecast { Forecast }
import ./history { History, Name }
import ./log
import ./notebook
import ./plan { Plan }
import ./script
import ./toy { Machine, Work }

// Runs a replay script's steps from its text. Each has to do just what its run did.
fn run_script(work: Work, text: Str, edit machine: Machine) {
  lines = text.lines()
  for at, line in lines {
    if line == "restart()" { machine.restart() }
    call = line.strip_prefix("run(") else continue
    number = call.cut(',').0.to_int() else panic("a step begins with its run's number")
    program = work.programs.first_where(each_one => each_one.code() == lines[at + 1])
      else panic("a step has a program's code")

    outcome = machine.execute(program)
    expect outcome == work.outcomes[number - 1]
    failure = if outcome.run.error is some(error) { ", fails='{error}'" } else { "" }
    expect lines[at + 2] == "'''{failure})"
  }
}

fn check_replay(work: Work, history: History, chosen: Plan, result: Name) {
  var machine = Machine {}
  run_script(work, script.write(history, chosen, notebook.parse(work.notebook())), edit machine)
  expect machine.values.get(result) == work.machine.values.get(result)
}

fn check_verdict(work: Work, history: History, chosen: Plan, result: Name) -> Verdict {
  today = notebook.parse(work.notebook())
  compared = comparison.compare(chosen, today, Forecast(history, today))

  var machine = copy work.machine, is_written = false, has_failed = false
  machine.restart()
  for cell in work.cells {
    run = machine.execute(cell.program).run
    if run.changes.has(result) { is_written = true }
    has_failed = run.error is not none
    if has_failed { break }
  }

  repeats = is_written and machine.values.get(result) == work.machine.values.get(result)
  if compared.verdict() == :same { expect repeats }
  if compared.doubts.is_empty() and not has_failed {
    expect repeats == (compared.verdict() == :same)
  }

  compared.verdict()
}

// Checks every value that's left at the end, and returns the verdicts.
fn check(seed: u64) -> List<Verdict> {
  work = toy.random_work(seed)
  history = log.parse(work.log)
  var verdicts = List<Verdict>()
  for result, _ in work.machine.values {
    chosen = plan.make(history, :value(result, none))
    check_replay(work, history, chosen, result)
    verdicts.push(check_verdict(work, history, chosen, result))
  }

  verdicts
}

test "replays and verdicts agree with what really happens" (seed: u64) { _ = check(seed) }

test "the random sessions often reach every verdict" {
  var verdicts = List<Verdict>()
  for seed in 0..2000 { verdicts.append(check(u64(seed))) }
  for verdict in Verdict.all { expect verdicts.count(found => found == verdict) >= 100 }
}
