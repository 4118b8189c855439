// Which of today's variables a change in place would reach. The log doesn't say which values share
// a part, so this goes by how they were made: two variables may share one if the same step went
// into both, by way of variables that aren't fixed.
part of forecast

// For each name, the last cell that may read it. The result is wanted after them all.
type Uses { last_readers: Map<Name, Size> = Map() }

fn Uses.new(history: History, notebook: Notebook, chosen: Name?) -> Uses {
  var by_code = Map<Str, Size>(), by_id = Map<Str, Size>(), uses = Uses {}
  for at, cell in notebook.cells {
    by_code[cell.code] = at
    if cell.id is some(id) { by_id[id] = at }
  }

  for run in history.runs {
    with_id = if run.cell_id is some(id) { by_id.get(id) else 0 } else { 0 }
    cell = max(by_code.get(run.code) else 0, with_id)
    for name in run.reads {
      edit last = uses.last_readers.get_or_insert(name, cell)
      last = max(last, cell)
    }
  }

  if chosen is some(name) { uses.last_readers[name] = notebook.cells.size }
  uses
}

fn Uses.is_wanted_below(self, cell: Size, name: Name) -> Bool {
  @last_readers.get(name) is some(reader) and reader > cell
}

// Whether the value that `run` left in `name` could share a part that's later changed in place.
fn can_share(run: Run, name: Name) -> Bool {
  name.kind == :variable and not name.is_shared_state() and not run.fixed.has(name)
}

// Python loads a module once, so all the steps that import the user's may get the same values.
fn may_import(run: Run) -> Bool {
  run.reads.any(name => name.kind == :file and name.text.ends_with(".py"))
}

// How some values were made. Twins can differ in this: if `a = []` runs again after `b = a`, then a
// and b are no longer one list.
data Making {
  steps: Map<Size, Size> = Map(),  // those that went into the values, numbered as they're met
  shape: List<Size> = [],          // a step's number, for each time that it's met
}

// Traces what `names` held before `step`, which may be the next one.
fn making_of(history: History, step: Size, names: [Name]) -> Making {
  var making = Making {}, followed = Set<(Size, Name)>()
  var waiting: List<(Size, Name)> = names.map(name => (step, name))
  while waiting.pop() is some((reader, name)) {
    source = history.source_at(reader, name) else continue
    run = history.runs[source]
    if not can_share(run, name) { continue }
    if not making.steps.has(source) { waiting.extend(run.reads.map(input => (source, input))) }
    if run.has_holder(name) and followed.add((source, name)) { waiting.push((source, name)) }
    making.shape.push(making.steps.get_or_insert(source, making.steps.size))
  }

  making
}

// Whether `names`, which have the same values before two steps, also share their parts alike.
fn are_shared_alike(history: History, first: Size, second: Size, names: [Name]) -> Bool {
  making_of(history, first, names).shape == making_of(history, second, names).shape
}

// The variables that may share a part with `names`, as the next cell would find them.
fn Forecast.relatives_of(self, names: [Name]) -> Set<Name> {
  origins = making_of(@history, @history.runs.size, names).steps
  has_import = origins.any((step, _) => may_import(@history.runs[step]))
  var relatives = Set<Name>()
  for step in @logged..@history.runs.size {
    run = @history.runs[step]
    is_related = origins.has(step)
      or (has_import and may_import(run))
      or run.reads.any(name => relatives.has(name))
    for name in run.changes {
      if is_related and can_share(run, name) {
        relatives.add(name)
      } else if not run.has_holder(name) {
        _ = relatives.swap_remove(name)
      }
    }
  }

  relatives
}

// The holders of run `like` that the next cell is taken to have too. One that isn't a relative may
// share through an installed package.
fn Forecast.holders_like(self, like: Size) -> List<Name> {
  run = @history.runs[like]
  if run.holders.is_empty() { return [] }
  relatives = @relatives_of(run.in_place)
  run.holders.filter(name => relatives.has(name) or @has_todays_values(like, [name]))
}

// The variables that the next cell might reach if it went as run `like` did, and that matter.
fn Forecast.bystanders(self, like: Size, uses: Uses) -> List<Name> {
  run = @history.runs[like]
  var found = @relatives_of(run.in_place)
  found.extend(@holders_like(like))
  own = run.own_changes()
  found.keys().filter(name => uses.is_wanted_below(@bases.size, name) and not own.has(name))
}

// Of `repeats`, which had the next cell's text and inputs, finds the last that shows what its
// change in place would reach. That one had the same bystanders, shared in the same way.
fn Forecast.find_witness(self, repeats: [Size], uses: Uses) -> Size? {
  claim if result is some(at) { repeats.has(at) }

  latest = try repeats.last()
  is_plain = not @history.runs[latest].changed_in_place()
  if is_plain and not @history.runs[latest].may_stand_in_for_load() { return latest }
  found = repeats.last_where(at => @history.runs[at].changed_in_place() and @is_witness(at, uses))
  if is_plain and found is none { latest } else { found }
}

fn Forecast.is_witness(self, run: Size, uses: Uses) -> Bool {
  bystanders = @bystanders(run, uses)
  @has_todays_values(run, bystanders)
    and are_shared_alike(@history, run, @history.runs.size, @history.runs[run].reads + bystanders)
}

// Why run `like` isn't a witness.
fn Forecast.doubt_about_reach(self, like: Size, uses: Uses) -> Doubt {
  unseen = @bystanders(like, uses).first_where(name => not @has_todays_values(like, [name]))
  if unseen is some(name) { :may_reach(like, name) } else { :shared_otherwise(like) }
}

// A logged run and its twin in the forecast. If they matter only for a holder, that's given too.
data Pair { then: Size, now: Size, holder: Name? = none }

// A cell's witness may not be the run behind the result, or behind another cell's basis. This
// follows those back, and doubts a cell if a change in place on the way was shared otherwise.
fn Forecast.doubt_other_sharing(edit self, plan: Plan, notebook: Notebook) {
  claim @history == old @history and @logged == old @logged and @bases.size == (old @bases).size

  var waiting = List<(Pair, Size)>(), seen = Set<Pair>()
  for cell, basis in @bases {
    if basis is :same_inputs(like) {
      waiting.push((Pair { then: like, now: @step_of(cell) }, cell))
    }
  }

  waiting.append(@pairs_for_result(plan, notebook))
  while waiting.pop() is some((pair, reader)) {
    cell = @cell_of(pair.now) else reader
    :same_inputs(witness) = @bases[cell] else continue
    if pair.then == pair.now or not seen.add(pair) { continue }

    var names = copy @history.runs[pair.then].reads
    if pair.holder is some(name) { names.push(name) }
    if @history.runs[pair.then].changed_in_place()
        and pair.then != witness
        and not are_shared_alike(@history, pair.then, pair.now, names) {
      @bases[cell] = :guess(:shared_otherwise(pair.then))
    }

    for name in names {
      then = @history.source_before(pair.then, name)
      if @pair_of(name, then, @history.source_before(pair.now, name)) is some(found) {
        waiting.push((found, cell))
      }
    }
  }
}

// The run that made the result, with each cell that would repeat it.
fn Forecast.pairs_for_result(self, plan: Plan, notebook: Notebook) -> List<(Pair, Size)> {
  name = plan.name
    else return notebook.cells_for(@history.runs[plan.last])
      .filter(cell => @are_twins(plan.last, @step_of(cell)))
      .map(cell => (Pair { then: plan.last, now: @step_of(cell) }, cell))

  now = @history.source_now(name)
  (some(pair), some(cell)) = (@pair_of(name, plan.last, now), @cell_of(now)) else return []
  [(pair, cell)]
}

fn Forecast.pair_of(self, name: Name, then: Size?, now: Size?) -> Pair? {
  if not @is_same_value(name, then, now) { return none }
  holder: Name? = if @history.runs[try then].has_holder(name) { name } else { none }
  Pair { then: try then, now: try now, holder }
}
