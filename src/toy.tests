// A toy interpreter, written from the spec, and a person who works in it at random. It knows
// nothing about tracing: it only passes values around, and logs what it did.
import json
import random
import ./history { Kind, Name, Run }

pub const names: List<Name> = [
  Name { kind: :variable, text: "a" },
  Name { kind: :variable, text: "b" },
  Name { kind: :file, text: "a" },
  Name { kind: :file, text: "b" },
]

// The last three depend on the data, so one run of such a cell doesn't show what another would do.
pub type Habit =
  | steady
  | buggy      // It fails after its first change.
  | picky      // It fails on half of all inputs, before it changes anything.
  | sparing    // On half of all inputs, it skips its first change.
  | branching  // On half of all values of its first read, it skips the second.

// A cell's code.
pub data Program {
  version: Int,
  reads: List<Name>,
  changes: List<Name>,
  habit: Habit,
  built_in: Name?,  // It can read this variable even if nothing has set it.
}

pub fn Program.depends_on_data(self) -> Bool { @habit is :picky | :sparing | :branching }

pub fn Program.code(self) -> Text { "program {@version}" }

pub data Cell { id: Int, program: Program }

// Each value is a hash of all that went into it.
pub data Machine { values: Map<Name, u64> = Map() }

pub fn Machine.value_of(self, name: Name) -> u64? { @values.get(name) }

pub fn Machine.restart(edit self) { @values.retain((name, _) => name.kind == :file) }

// What a recorder would log, and the value that the run displayed.
pub data Outcome { run: Run, shown: u64 }

pub fn Outcome.failed_by_chance(self) -> Bool {
  @run.error == "MemoryError" or @run.error == "KeyboardInterrupt"
}

pub fn Machine.execute(edit self, program: Program) -> Outcome {
  var run = Run { code: program.code() }, value = mix(0, u64(program.version))
  for name in program.reads {
    if name == program.built_in and not @values.has(name) {
      run.defaults = [name]
      continue
    }

    run.reads.push(name)
    if name.kind == :variable and not @values.has(name) {
      run.error = "NameError"
      return Outcome { run, shown: value }
    }

    value = mix(value, @values.get(name) else 0)  // 0 is a file from before the log.
    if program.habit == :branching and value % 2 == 0 { break }
  }

  if program.habit == :picky and value % 2 == 0 {
    return Outcome { run: Run { ..run, error: "KeyError" }, shown: value }
  }

  for at, name in program.changes {
    if program.habit == :sparing and at == 0 and value % 2 == 0 { continue }
    @values[name] = value
    run.changes.push(name)
    if program.habit == :buggy {
      run.error = "ValueError"
      break
    }
  }

  Outcome { run, shown: value }
}

pub fn mix(state: u64, input: u64) -> u64 {
  product = ((state +% 1) *% 0x9e3779b97f4a7c15 +% input) *% 0xbf58476d1ce4e5b9
  product ^ (product >> 31)
}

// A run's cell as it was then, what the run did, and all the values that it left.
pub data Record {
  cell: Cell,
  outcome: Outcome,
  after: Machine,
  inputs: List<(Name, u64?)> = [],  // the files that it read and no run had made, with their values
  unprotected: List<Name> = [],     // the files that it would still write from a copy of the folder
}

// The ways to spell a file in the folder /home/p.
table Spelling | prefix: Str         | follows_a_copy: Bool {
  plain        | ""                  | true
  roundabout   | "./d/../"           | true
  absolute     | "/home/p/"          | false
  from_above   | "../p/"             | false
  from_root    | "../../../home//p/" | false
}

pub data Work {
  rng: random.Rng,
  machine: Machine = Machine {},
  log: Text = "",
  speller: random.Rng?,  // If the log gives the folder, this chooses how it spells each file.
  meddler: random.Rng? = none,  // If files change outside the notebook, this chooses when.
  logs_ids: Bool,
  saves_ids: Bool,
  built_in: Name?,
  is_rough: Bool,              // Cells may depend on the data, and runs may fail by chance.
  records: List<Record> = [],  // one for each run
  states: List<Machine> = [],  // the values after each run or outside change
  outside_values: Set<u64> = Set(),
  cells: List<Cell> = [],
  programs: List<Program> = [],  // by version
}

pub fn random_work(seed: u64, is_rough: Bool, has_meddler: Bool, built_in: Name? = none) -> Work {
  var rng = random.new(seed)
  logs_ids = rng.below(3) > 0
  saves_ids = rng.below(3) > 0
  var work = Work { rng, speller: none, logs_ids, saves_ids, built_in, is_rough }
  if seed % 2 == 1 {
    work.log = `{"event": "folder", "path": "/home/p"}` + "\n"
    work.speller = random.new(seed / 2)
  }

  if has_meddler { work.meddler = random.new(seed / 3) }
  for _ in 0..work.rng.below(40) {
    work.act()
    work.meddle()
  }

  work
}

// Today's notebook, as an .ipynb file.
pub fn Work.notebook(self) -> Text {
  cells = @cells.map(cell => {
    id = if @saves_ids { "\"id\": \"{cell.id}\", " } else { "" }
    "\{{id}\"cell_type\": \"code\", \"source\": \"{cell.program.code()}\"}"
  })

  "\{\"cells\": [{cells.join(", ")}]}"
}

// The value of `name` after this run or outside change. None is before the log began.
pub fn Work.value_from(self, source: Size?, name: Name) -> u64? {
  @states[try source].value_of(name)
}

// The runs in which a program finished.
pub fn Work.finishes(self, program: Program) -> List<Run> {
  @records
    .filter(record => record.cell.program == program and record.outcome.run.error is none)
    .map(record => record.outcome.run)
}

// Does one thing that a person might do in a notebook.
fn Work.act(edit self) {
  if @cells.is_empty() or @rng.below(6) == 0 {
    program = @write_program()
    @cells.push(Cell { id: program.version, program })
    return @run(@cells.size - 1)
  }

  cell = @rng.below(@cells.size)
  match @rng.below(13) {
    0 => @cells[cell].program = @write_program()
    1 => _ = @cells.remove(cell)
    2 => @cells.swap(cell, @rng.below(@cells.size))
    3 => @cells.push(@cells[cell])
    4 | 5 => {
      @machine.restart()
      @log += `{"event": "restart"}` + "\n"
    }
    6 | 7 => for each_cell in 0..@cells.size { @run(each_cell) }
    8 => @cells.push(Cell { ..@cells[cell], id: -1 - @rng.below(1000) })  // A paste has a new id.
    else => @run(cell)
  }
}

// Now and then, something else gives a file a value that it has never had.
fn Work.meddle(edit self) {
  edit meddler = @meddler else return
  if @records.is_empty() or meddler.below(5) > 0 { return }
  file = names[2 + meddler.below(2)]
  value = mix(1, u64(@states.size))
  @machine.values[file] = value
  @outside_values.add(value)
  @states.push(@machine)
  path = @spelling_for(file).prefix + file.text
  @log += "\{\"event\": \"outside\", \"files\": [\"{path}\"]}\n"
}

fn Work.write_program(edit self) -> Program {
  reads = @some_names(2)
  changes = @some_names(2)
  habit: Habit = match @rng.below(10) {
    0 => :buggy
    1 | 2 if @is_rough => :picky
    3 if @is_rough => :sparing
    4 if @is_rough => :branching
    else => :steady
  }

  program = Program { version: @programs.size, reads, changes, habit, built_in: @built_in }
  @programs.push(program)
  program
}

fn Work.some_names(edit self, most: Size) -> List<Name> {
  var shuffled = copy names
  @rng.shuffle(edit shuffled)
  shuffled.truncate(@rng.below(most + 1))
  shuffled
}

fn Work.run(edit self, at: Size) {
  cell = @cells[at]
  before = @machine

  // Until a cell has finished, no log could show that its failure was by chance.
  outcome = if @is_rough and @rng.below(8) == 0 and not @finishes(cell.program).is_empty() {
    error = if @rng.below(2) == 0 { "MemoryError" } else { "KeyboardInterrupt" }
    Outcome { run: Run { code: cell.program.code(), error }, shown: 0 }
  } else {
    @machine.execute(cell.program)
  }

  cell_id: Text? = if @logs_ids { "{cell.id}" } else { none }
  var logged = Run { ..outcome.run, cell_id }, unprotected = List<Name>()
  for edit name in logged.reads { name.text = @spelling_for(name).prefix + name.text }
  for edit name in logged.changes {
    spelling = @spelling_for(name)
    if not spelling.follows_a_copy { unprotected.push(name) }
    name.text = spelling.prefix + name.text
  }

  @log += log_line(logged)
  inputs = outcome.run.reads
    .filter(name => name.kind == :file)
    .map(file => (file, before.value_of(file)))
    .filter(((_, value)) => if value is some(found) { @outside_values.has(found) } else { true })
  @records.push(Record { cell, outcome, after: @machine, inputs, unprotected })
  @states.push(@machine)
}

fn Work.spelling_for(edit self, name: Name) -> Spelling {
  if name.kind == :file and edit @speller is some(speller) {
    Spelling.all[speller.below(Spelling.all.size)]
  } else {
    :plain
  }
}

fn log_line(run: Run) -> Text {
  "\{\"event\": \"run\", \"code\": {json.encode(run.code)}, \"cell\": {json.encode(run.cell_id)}, "
    + "\"reads\": {listed(run.reads)}, \"changes\": {listed(run.changes)}, "
    + "\"defaults\": {of_kind(run.defaults else [], :variable)}, "
    + "\"error\": {json.encode(run.error)}}\n"
}

fn listed(all: [Name]) -> Text {
  "\{\"variables\": {of_kind(all, :variable)}, \"files\": {of_kind(all, :file)}}"
}

fn of_kind(all: [Name], kind: Kind) -> Text {
  json.encode(all.filter(name => name.kind == kind).map(name => name.text))
}
