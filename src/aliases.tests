// A second toy interpreter, whose variables hold boxes that can share boxes. It logs its runs as
// the recorder does, and then really runs replays and notebooks. Like `toy`, it knows nothing of
// tracing.
import random
import ./comparison { Verdict }
import ./forecast { Forecast }
import ./history { History, Name, Run }
import ./notebook { Cell, Notebook }
import ./plan
import ./toy { mix }

type Action =
  | make        // x = [n]
  | alias       // x = y
  | pack        // x = [n, y, z]
  | unpack      // x = y[-1]
  | sum_up      // x = str(y)
  | poke        // y[0] = n
  | poke_inner  // y[-1][0] = n
  | link        // y.append(z)
  | spend       // y[0] = n; y = [n]
  | poke_first  // y[0] = n; x = str(z)
  | check       // It fails on half of all values of y.

data Program { action: Action, x: Name, y: Name, z: Name, n: u64 }

fn Program.code(self) -> Text { "{@action} {@x.text} {@y.text} {@z.text} {@n}" }

fn Program.reads(self) -> List<Name> {
  match @action {
    :make => []
    :pack | :link | :poke_first if @y != @z => [@y, @z]
    else => [@y]
  }
}

// A box that's fixed is like a string, and trying to change it fails.
data Item { number: u64, inner: List<Size> = [], is_fixed: Bool = false }

data Machine { boxes: List<Item> = [], variables: Map<Name, Size> = Map() }

// A box may hold itself, so this only looks so deep. No cell can ask whether two boxes are one.
fn Machine.contents(self, at: Size, depth: Int = 4) -> u64 {
  var hash = @boxes[at].number
  if depth == 0 { return hash }
  for inner in @boxes[at].inner { hash = mix(hash, @contents(inner, depth - 1)) }
  hash
}

fn Machine.value_of(self, name: Name) -> u64? { @contents(try @variables.get(name)) }

fn Machine.holds(self, outer: Size, at: Size) -> Bool {
  var found = Set<Size>(), waiting: List<Size> = [outer]
  while waiting.pop() is some(next) {
    if found.add(next) { waiting.extend(@boxes[next].inner) }
  }

  found.has(at)
}

fn Machine.new_box(edit self, take box: Item) -> Size {
  @boxes.push(box)
  @boxes.size - 1
}

fn Machine.execute(edit self, program: Program) -> Run {
  var run = Run { code: program.code(), reads: program.reads() }
  if not run.reads.all(name => @variables.has(name)) { return Run { ..run, error: "NameError" } }
  (y, z) = (@variables.get(program.y) else 0, @variables.get(program.z) else 0)
  if program.action == :check and @contents(y) % 2 == 0 { return Run { ..run, error: "KeyError" } }

  changed: Size? = match program.action {
    :poke | :spend | :poke_first => y
    :poke_inner => @boxes[y].inner.last() else y
    :link if @boxes[y].inner.size < 3 => y
    else => none
  }

  var reached = List<Name>()
  if changed is some(at) {
    if @boxes[at].is_fixed { return Run { ..run, error: "TypeError" } }
    reached = @variables.keys().filter(name => @holds(@variables[name], at))
    @boxes[at].number = mix(@boxes[at].number, program.n)
    if program.action == :link { @boxes[at].inner.push(z) }
  }

  made: Size? = match program.action {
    :make | :spend => @new_box(Item { number: program.n })
    :alias => y
    :pack => @new_box(Item { number: program.n, inner: [y, z] })
    :unpack => @boxes[y].inner.last() else y
    :sum_up => @new_box(Item { number: @contents(y), is_fixed: true })
    :poke_first => @new_box(Item { number: @contents(z), is_fixed: true })
    :poke | :poke_inner | :link | :check => none
  }

  run.in_place = reached.filter(name => run.reads.has(name))
  run.holders = reached.filter(name => not run.reads.has(name))
  run.changes = reached
  if made is some(at) {
    target = if program.action == :spend { program.y } else { program.x }
    @variables[target] = at
    run.holders.retain(name => name != target)
    run.changes.push_unique(target)
    if @boxes[at].is_fixed { run.fixed = [target] }
  }

  run.changes.sort_by(name => name.text[..])
  run
}

fn variable(text: Str) -> Name { Name { kind: :variable, text } }

const names: List<Name> = [variable("a"), variable("b"), variable("c")]

fn some_program(edit rng: random.Rng, action: Action, n: Int) -> Program {
  (x, y, z) = (rng.below(names.size), rng.below(names.size), rng.below(names.size))
  Program { action, x: names[x], y: names[y], z: names[z], n: u64(n) }
}

// The first cell makes a, and the second shares it with b.
fn some_programs(edit rng: random.Rng) -> List<Program> {
  var programs = List<Program>()
  sharing: Action = if rng.below(2) == 0 { :alias } else { :pack }
  programs.push(Program { ..some_program(edit rng, :make, 0), x: names[0] })
  programs.push(Program { action: sharing, x: names[1], y: names[0], z: names[0], n: 1 })
  for n in 2..6 {
    programs.push(some_program(edit rng, Action.all[rng.below(Action.all.size)], n))
  }

  programs
}

// One pass through some of the cells. They may be out of order, or be there twice.
fn some_cells(edit rng: random.Rng, programs: [Program]) -> List<Program> {
  var cells: List<Program> = [programs[0]]
  for _ in 0..1 + rng.below(5) { cells.push(programs[rng.below(programs.size)]) }
  cells
}

data Work {
  history: History = History.new(),
  machine: Machine = Machine {},
  ran: List<Program> = [],
}

fn Work.run(edit self, cells: [Program]) {
  for cell in cells {
    @history.add(@machine.execute(cell))
    @ran.push(cell)
  }
}

fn Work.restart(edit self) {
  @history.restart()
  @machine = Machine {}
}

fn Work.verdict(self, cells: [Program], name: Name) -> Verdict {
  today = Notebook(List.filled_by(cells.size, at => Cell {
    number: at + 1,
    id: none,
    code: cells[at].code(),
  }))

  chosen = plan.make(@history, :value(name, none))
  comparison.compare(chosen, today, Forecast(@history, today, chosen)).verdict()
}

// Runs cells until one fails, and returns the machine with whether they all finished.
fn from_the_top(cells: [Program]) -> (Machine, Bool) {
  var machine = Machine {}
  for cell in cells {
    if machine.execute(cell).error is not none { return (machine, false) }
  }

  (machine, true)
}

// Returns the number of notebooks that were called the same.
fn check(seed: u64) -> Int {
  var rng = random.new(seed), work = Work {}, same = 0
  programs = some_programs(edit rng)
  for _ in 0..12 {
    if rng.below(3) == 0 { work.restart() }
    work.run(some_cells(edit rng, programs))
  }

  for name in work.machine.variables.keys() {
    var replay = Machine {}
    for at in plan.make(work.history, :value(name, none)).runs { _ = replay.execute(work.ran[at]) }
    expect replay.value_of(name) == work.machine.value_of(name)

    for _ in 0..20 {
      cells = some_cells(edit rng, programs)
      if work.verdict(cells, name) != :same { continue }
      expect from_the_top(cells).0.value_of(name) == work.machine.value_of(name)
      same += 1
    }
  }

  cells = some_cells(edit rng, programs)
  if from_the_top(cells).1 {
    work.restart()
    work.run(cells)
    for name in work.machine.variables.keys() { expect work.verdict(cells, name) == :same }
  }

  same
}

test "with shared values, replays and verdicts agree with what really happens" (seed: u64) {
  _ = check(seed)
}

test "the random notebooks are often called the same" {
  expect List.filled_by(300, seed => check(u64(seed))).sum() >= 1000
}
