// What was run, in order, and which write each read saw.
part displays

import ./older

pub type Kind = variable | file

// A variable and a file are different things, even if they're spelled alike.
pub data Name { kind: Kind, text: Text }

// Sorted and without repeats, so that two runs' lists can be compared.
pub fn in_order(take names: List<Name>) -> List<Name> {
  names.sort_by(name => (Int(name.kind), name.text[..]))
  names.dedup()
  names
}

// Whether this is a file whose name leads out of the working folder, as /a, ../a, ~/a and s3://a
// do.
pub fn Name.leads_out_of_folder(self) -> Bool {
  (first, _) = @text.cut('/')
  @kind == :file and (first is "" | ".." | "~" or first.ends_with(":"))
}

// Whether this is the recorder's name for state that no variable holds, such as <random>. Python
// always has some such state, so no cell stops for lack of it.
pub fn Name.is_shared_state(self) -> Bool {
  @kind == :variable
    and (@text is "<random>" | "<numpy.random>" | "<cwd>" | "<sys.path>"
      or @is_module_state()
      or @is_for_import())
}

pub fn Name.is_module_state(self) -> Bool { @kind == :variable and @text.starts_with("<state of ") }

// Whether this is the recorder's name for having imported a submodule, such as <import of a.b>.
fn Name.is_for_import(self) -> Bool { @kind == :variable and @text.starts_with("<import of ") }

// The variable src, for a part such as src.data.
pub fn Name.package(self) -> Name { Name { kind: @kind, text: @text.cut('.').0 } }

// One run of a cell. Its reads are of what was there when it began, so a change in place is both
// a read and a change, except for a holder. A run that failed has an `error`, and lists what it did
// before that.
pub data Run {
  code: Text,
  cell_id: Text? = none,
  reads: List<Name> = [],
  changes: List<Name> = [],
  holders: List<Name> = [],     // the changed variables that merely held a value which it changed
  in_place: List<Name> = [],    // those that it read, and whose values it may have changed in place
  fixed: List<Name> = [],       // those that it left with nothing that could be changed in place
  if_missing: List<Name> = [],  // the folders that it made only because they weren't there
  // What it used as Python provides it, such as sum, since no run had set that name. None if the
  // log doesn't say.
  defaults: List<Name>? = none,
  // The variables that it set just by importing the user's package, such as src, and their parts,
  // such as src.data. None if the log doesn't say.
  imported: List<Name>? = none,
  // What its text could set on any inputs, where * is any variable. None if the log doesn't say, or
  // if it left a way for later runs to set a variable that they don't name.
  could_set: List<Name>? = none,
  unprotected: List<Name> = [],  // the files that it may write even from a copy of the folder
  error: Text? = none,
  is_outside: Bool = false,
}
  where not is_outside or changes.all(name => name.kind == :file),
    holders.all(name => name.kind == :variable)

// A change to files that no logged run made. It stands among the runs, as one that read nothing, so
// that reads are tied to it by the same rule. But it has no number, and can't be replayed.
pub fn Run.outside(take files: List<Name>) -> Run {
  Run { code: "", changes: files, is_outside: true }
}

// The kind of exception that the run failed with: "JSONDecodeError" for an error such as
// "json.decoder.JSONDecodeError: Expecting value".
pub fn Run.exception(self) -> Str? {
  (qualified, _) = (try @error).cut(':')
  (first, last) = qualified.trim().cut_last('.')
  last else first
}

// A run that was stopped by hand got as far as chance took it, so it can't be repeated exactly.
pub fn Run.was_interrupted(self) -> Bool { @exception() == "KeyboardInterrupt" }

// The run didn't depend on a holder, but what it left there still comes from the write before.
pub fn Run.has_holder(self, name: Name) -> Bool { @holders.has(name) }

pub fn Run.has_imported(self, name: Name) -> Bool { @imported is some(names) and names.has(name) }

// Whether it set `name` as a part of a package's variable, as `import src.data` sets src.data.
pub fn Run.has_part(self, name: Name) -> Bool { @has_imported(name) and name.text.contains(".") }

// Whether the log says so.
pub fn Run.changed_in_place(self) -> Bool { not (@in_place.is_empty() and @holders.is_empty()) }

// Whether its text could never set `name`. Any cell might display a value.
pub fn Run.cannot_set(self, name: Name) -> Bool {
  names = @could_set else return false
  not name.is_for_display() and names.all(other => other != name and other.text != "*")
}

// The changes that it would have made whichever other variables there were.
pub fn Run.own_changes(self) -> List<Name> { @changes.filter(name => not @has_holder(name)) }

// The run's own changes, apart from those that may be different the next time.
pub fn Run.effects(self) -> List<Name> {
  (optional, has_display) = (Set.of(@if_missing), @display_count() is not none)
  @own_changes().filter(
    name => not (optional.has(name)
      or name.is_for_import()
      or @has_part(name)
      or (has_display and name.is_for_display()))
  )
}

// Whether `like` changed a value in place, and the two runs' effects differ only in variables that
// this one read.
pub fn Run.differs_in_reach_from(self, like: Run) -> Bool {
  like.changed_in_place() and @unread(@effects()) == @unread(like.effects())
}

// If a module changes another as it loads, importing it again sets the same state in the log. But
// only the run that loaded it shows which variables that reaches.
pub fn Run.may_stand_in_for_load(self) -> Bool {
  not older.predates_imported(self) and @changes.any(name => name.is_module_state())
}

// Those of `names` that aren't variables which it read.
pub fn Run.unread(self, names: [Name]) -> List<Name> {
  names.filter(name => name.kind == :file or not @reads.has(name))
}

// The recorder's name for a module that the run found changed in a way that no run accounts for.
pub fn Run.unexplained_module(self) -> Name? {
  if older.predates_defaults(self) { return none }
  @reads.first_where(name => name.kind == :variable and name.text.starts_with("<module "))
}

// Whether no other run can be taken to make the same values.
pub fn Run.is_unique(self) -> Bool {
  @is_outside or @was_interrupted() or @unexplained_module() is not none
}

// A run or an outside change is known by its position in `runs`. A session is the life of one
// interpreter.
pub type History {
  pub readonly folder: Text?,  // the notebook's, if the log gives it
  pub readonly runs: List<Run> = [],
  pub readonly numbered: List<Size> = [],  // the positions of the user's run 1, run 2 and so on
  pub readonly sessions: List<Int> = [],   // each run's session
  pub readonly session: Int = 0,           // the next run's session
  writers: Map<Name, List<Size>> = Map(),  // the runs that changed each name
}
  claim @sessions.size == @runs.size
  claim @numbered.is_sorted() and every i in 1..@numbered.size { @numbered[i - 1] < @numbered[i] }
  claim every at in @numbered { at < @runs.size and not @runs[at].is_outside }
  claim every at, run in @runs { run.is_outside or @numbered.has(at) }
  claim @sessions.is_sorted() and every each in @sessions { each <= @session }
  claim every name: Name { lists_writers(writers_of(@writers, name), @runs, name) }

spec fn writers_of(writers: Map<Name, List<Size>>, name: Name) -> [Size] {
  if writers.get(name) is some(found) { found } else { [] }
}

spec fn lists_writers(writers: [Size], runs: [Run], name: Name) -> Bool {
  writers.is_sorted()
    and (every at in writers { at < runs.size and runs[at].changes.has(name) })
    and (every at in 0..runs.size {
      if runs[at].changes.has(name) { writers.has(at) }
    })
}

// Whether run `writer` changed `name` in a way that `session` could see.
pub spec fn History.is_visible(self, writer: Int, name: Name, session: Int) -> Bool {
  0 <= writer < @runs.size
    and @runs[writer].changes.has(name)
    and (name.kind == :file or @sessions[writer] == session)
}

// Whether `source` is the latest write before run `end` that `session` could see, or is none
// because there was no such write.
pub spec fn History.is_latest(self, source: Size?, name: Name, end: Int, session: Int) -> Bool {
  match source {
    some(writer) => writer < end
      and @is_visible(writer, name, session)
      and every later in writer + 1..end { not @is_visible(later, name, session) }
    none => every earlier in 0..end { not @is_visible(earlier, name, session) }
  }
}

// Whether run `writer` went into the value of `name` that `session` found before run `end`. The
// latest write did, and if that was to a holder, so did the one before it.
pub spec fn History.went_into(self, writer: Int, name: Name, end: Int, session: Int) -> Bool {
  writer < end and @is_visible(writer, name, session) and every later in writer + 1..end {
    if @is_visible(later, name, session) { @runs[later].has_holder(name) }
  }
}

// The run whose value of `name` run `reader` found. Just past the end, it's what the next run
// would.
pub spec fn History.source_of(self, reader: Size, name: Name) -> Size? {
  opaque

  claim @is_latest(result, name, reader, @session_of(reader))

  range_list(0, reader).find_last_where(writer => @is_visible(writer, name, @session_of(reader)))
}

pub spec fn History.session_of(self, run: Size) -> Int { @sessions.get(run) else @session }

// Whether this starts with the runs of `earlier`, and each of them has the same sources.
pub spec fn History.continues(self, earlier: History) -> Bool {
  earlier.runs.size <= @runs.size and every reader, run in earlier.runs {
    @runs[reader] == run
      and every name: Name { @source_of(reader, name) == earlier.source_of(reader, name) }
  }
}

pub fn History.new(take folder: Text? = none) -> History {
  claim result.runs.is_empty() and result.session == 0 and result.folder == old folder

  History { folder }
}

pub fn History.add(edit self, take run: Run) {
  claim @runs == old @runs + [old run]
  claim @sessions == old @sessions + [@session] and @session == old @session
  claim every reader in 0..@runs.size {
    every name: Name {
      @source_of(reader, name) == (old self).source_of(reader, name)
    }
  }

  add_writer(edit @writers, run.changes, @runs.size)
  if not run.is_outside { @numbered.push(@runs.size) }
  @sessions.push(@session)
  @runs.push(run)
}

fn add_writer(edit writers: Map<Name, List<Size>>, names: [Name], run: Size) {
  proved require every name: Name {
    every earlier in writers_of(writers, name) { earlier < run }
  }

  claim every name: Name {
    writers_of(writers, name) == with_writer(writers_of(old writers, name), run, names.has(name))
  }

  for at, changed in names {
    invariant every name: Name {
      writers_of(writers, name)
        == with_writer(writers_of(old writers, name), run, names[..at].has(name))
    }

    edit found = writers.get_or_insert(changed, [])
    if found.last() != run { found.push(run) }  // A run may list a name twice.
  }
}

spec fn with_writer(writers: [Size], run: Size, is_writer: Bool) -> [Size] {
  if is_writer { writers + [run] } else { writers }
}

pub fn History.restart(edit self) {
  claim @runs == old @runs and @sessions == old @sessions
  claim @session == old @session + 1 and every each in @sessions { each < @session }
  claim every reader in 0..@runs.size {
    every name: Name {
      @source_of(reader, name) == (old self).source_of(reader, name)
    }
  }

  @session += 1
}

// Whether the same code made the same changes in the same sessions, and ended in the same way.
pub spec fn History.has_same_writes(self, other: History) -> Bool {
  @runs.size == other.runs.size and @sessions == other.sessions and every at, run in other.runs {
    @runs[at].code == run.code
      and @runs[at].changes == run.changes
      and @runs[at].error == run.error
      and @runs[at].is_outside == run.is_outside
  }
}

// Has a run read these holders of its own, and change them in place.
pub fn History.turn_holders_into_reads(edit self, at: Size, names: [Name]) {
  claim @has_same_writes(old self)

  edit run = @runs[at]
  run.holders = run.holders.filter(name => not names.has(name))
  run.in_place.extend(names)
  run.reads = in_order(run.reads + names)
}

pub fn History.set_defaults(edit self, at: Size, take names: List<Name>) {
  claim @has_same_writes(old self)

  @runs[at].defaults = names
}

// Finds one of the defaults of `run` that a run before `reader` has replaced. That may be the next
// run.
pub fn History.replaced_default(self, run: Size, reader: Size) -> Name? {
  require run < @runs.size and reader <= @runs.size
  claim (result is none) == @keeps_defaults(run, reader)

  (try @runs[run].defaults).first_where(name => @source_at(reader, name) is not none)
}

// Whether run `reader` would find each of the defaults of `run` as Python provides it.
pub spec fn History.keeps_defaults(self, run: Size, reader: Size) -> Bool {
  run < @runs.size
    and if @runs[run].defaults is some(names) {
      every name in names { @source_of(reader, name) is none }
    }
}

// The number that the user knows a run by. For an outside change, it's that of the run before.
pub fn History.number(self, at: Size) -> Size {
  claim if at < @runs.size and not @runs[at].is_outside {
    1 <= result <= @numbered.size and @numbered[result - 1] == at
  }

  @numbered.partition_point(run => run <= at)
}

// Returns the run whose value of `name` was there when run `reader` began.
pub fn History.source_before(self, reader: Size, name: Name) -> Size? {
  require reader < @runs.size
  claim @is_latest(result, name, reader, @sessions[reader])
  claim result == @source_of(reader, name)

  @latest_visible(name, reader, @sessions[reader])
}

// A read is never tied to a write from before an outside change that preceded the read.
pub proof fn no_tie_crosses_an_outside_change(
  history: History,
  change: Size,
  reader: Size,
  file: Name,
) {
  require change < reader < history.runs.size and file.kind == :file
  require history.runs[change].is_outside and history.runs[change].changes.has(file)
  claim history.source_before(reader, file) is some(source) and source >= change
}

// Returns the run whose value of `name` was there when run `run` ended.
pub fn History.source_after(self, run: Size, name: Name) -> Size? {
  require run < @runs.size
  claim @is_latest(result, name, run + 1, @sessions[run])

  @latest_visible(name, run + 1, @sessions[run])
}

// Returns the run whose value of `name` the next run would see.
pub fn History.source_now(self, name: Name) -> Size? {
  claim @is_latest(result, name, @runs.size, @session)
  claim result == @source_of(@runs.size, name)

  @latest_visible(name, @runs.size, @session)
}

// Like `source_before`, but `reader` may be the next run.
pub fn History.source_at(self, reader: Size, name: Name) -> Size? {
  if reader == @runs.size { @source_now(name) } else { @source_before(reader, name) }
}

// Returns the last run before `end` that changed `name`, even if a restart or an outside change
// followed it.
pub fn History.last_run_to_change(self, name: Name, end: Size) -> Size? {
  claim if result is some(at) {
    at < end and at < @runs.size and @runs[at].changes.has(name) and not @runs[at].is_outside
  }

  claim every at in 0..min(end, @runs.size) {
    if @runs[at].changes.has(name) and not @runs[at].is_outside {
      result is some(last) and at <= last
    }
  }

  (try @writers.get(name)).last_where(at => at < end and not @runs[at].is_outside)
}

fn History.last_change(self, name: Name, end: Size) -> Size? {
  claim if result is some(at) { at < end and at < @runs.size and @runs[at].changes.has(name) }
  claim every at in 0..min(end, @runs.size) {
    if @runs[at].changes.has(name) { result is some(last) and at <= last }
  }

  writers = try @writers.get(name)
  writers[..writers.partition_point(at => at < end)].last()
}

fn History.latest_visible(self, name: Name, end: Size, session: Int) -> Size? {
  proved require end <= @runs.size and every at in 0..end { @sessions[at] <= session }
  claim @is_latest(result, name, end, session)

  writer = try @last_change(name, end)
  if name.kind == :file or @sessions[writer] == session { writer } else { none }
}
