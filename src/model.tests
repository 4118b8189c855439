// A toy interpreter, written from the spec, really runs random sessions, their replays and their
// notebooks. It knows nothing about tracing: it only passes values around.
import random
import ./comparison
import ./forecast { Forecast }
import ./history { History, Name, Run }
import ./notebook { Cell, Notebook }
import ./plan { Plan }

const names: List<Name> = [
  Name { kind: :variable, text: "a" },
  Name { kind: :variable, text: "b" },
  Name { kind: :file, text: "a" },
  Name { kind: :file, text: "b" },
]

// A cell's code. If it has a bug, it fails after its first change.
data Program { id: Int, version: Int, reads: List<Name>, changes: List<Name>, has_bug: Bool }

fn Program.code(self) -> Text { "{self}" }

// Each value is a hash of all that went into it.
type Machine { values: Map<Name, u64> = Map() }

fn Machine.restart(edit self) { @values.retain((name, _) => name.kind == :file) }

// Returns what a recorder would log.
fn Machine.execute(edit self, program: Program) -> Run {
  var run = Run { code: program.code(), cell_id: "{program.id}" }
  var value = mix(u64(program.id), u64(program.version))
  for name in program.reads {
    run.reads.push(name)
    if name.kind == :variable and not @values.has(name) { return Run { ..run, error: "NameError" } }
    value = mix(value, @values.get(name) else 0)  // 0 is a file from before the log.
  }

  for name in program.changes {
    @values[name] = value
    run.changes.push(name)
    if program.has_bug { return Run { ..run, error: "ValueError" } }
  }

  run
}

fn mix(state: u64, input: u64) -> u64 {
  product = ((state +% 1) *% 0x9e3779b97f4a7c15 +% input) *% 0xbf58476d1ce4e5b9
  product ^ (product >> 31)
}

type Work {
  rng: random.Rng,
  machine: Machine = Machine {},
  history: History = History.new(),
  ran: List<Program> = [],
  cells: List<Program> = [],
  versions: Int = 0,
}

fn Work.some_names(edit self, most: Size) -> List<Name> {
  var shuffled = copy names
  @rng.shuffle(edit shuffled)
  shuffled.truncate(@rng.below(most + 1))
  shuffled
}

fn Work.write_program(edit self, id: Int) -> Program {
  @versions += 1
  reads = @some_names(2)
  changes = @some_names(2)
  Program { id, version: @versions, reads, changes, has_bug: @rng.below(10) == 0 }
}

fn Work.run(edit self, cell: Size) {
  @history.add(@machine.execute(@cells[cell]))
  @ran.push(@cells[cell])
}

// Does one thing that a person might do in a notebook.
fn Work.act(edit self) {
  if @cells.is_empty() or @rng.below(6) == 0 {
    program = @write_program(@versions)
    @cells.push(program)
    return @run(@cells.size - 1)
  }

  cell = @rng.below(@cells.size)
  match @rng.below(12) {
    0 => @cells[cell] = @write_program(@cells[cell].id)
    1 => _ = @cells.remove(cell)
    2 => @cells.swap(cell, @rng.below(@cells.size))
    3 => @cells.push(@cells[cell])
    4 | 5 => {
      @machine.restart()
      @history.restart()
    }
    6 | 7 => for each_cell in 0..@cells.size { @run(each_cell) }
    else => @run(cell)
  }
}

fn random_work(seed: u64) -> Work {
  var work = Work { rng: random.new(seed) }
  for _ in 0..work.rng.below(40) { work.act() }
  work
}

fn check_replay(work: Work, chosen: Plan, result: Name) {
  var machine = Machine {}
  for step, at in chosen.runs {
    if chosen.restarts_before(work.history, step) { machine.restart() }
    expect machine.execute(work.ran[at]) == work.history.runs[at]
  }

  expect machine.values.get(result) == work.machine.values.get(result)
}

fn check_verdict(work: Work, chosen: Plan, result: Name) -> comparison.Verdict {
  var cells = List<Cell>()
  for at, program in work.cells {
    cells.push(Cell { number: at + 1, id: "{program.id}", code: program.code() })
  }

  notebook = Notebook(cells)
  compared = comparison.compare(chosen, notebook, Forecast(work.history, notebook))

  var machine = copy work.machine, is_written = false, has_failed = false
  machine.restart()
  for program in work.cells {
    run = machine.execute(program)
    if run.changes.has(result) { is_written = true }
    has_failed = run.error is not none
    if has_failed { break }
  }

  repeats = is_written and machine.values.get(result) == work.machine.values.get(result)
  if compared.verdict() == :same { expect repeats }
  if compared.doubts.is_empty() and not has_failed {
    expect repeats == (compared.verdict() == :same)
  }

  compared.verdict()
}

// Checks every value that's left at the end, and returns the verdicts.
fn check(seed: u64) -> List<comparison.Verdict> {
  work = random_work(seed)
  var verdicts = List<comparison.Verdict>()
  for result, _ in work.machine.values {
    chosen = plan.make(work.history, :value(result, none))
    check_replay(work, chosen, result)
    verdicts.push(check_verdict(work, chosen, result))
  }

  verdicts
}

test "replays and verdicts agree with what really happens" (seed: u64) { _ = check(seed) }

test "the random sessions often reach every verdict" {
  var verdicts = List<comparison.Verdict>()
  for seed in 0..2000 { verdicts.append(check(u64(seed))) }
  for verdict in comparison.Verdict.all { expect verdicts.count(found => found == verdict) >= 100 }
}
