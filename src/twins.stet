// Finds which runs are twins: they had the same text and the same inputs, all the way back. Twins
// are taken to make the same values.
import ./history { History, Name, Run }

// Whether two runs had the same text, and read, changed and raised the same things.
pub spec fn did_the_same(first: Run, second: Run) -> Bool {
  first.code == second.code
    and first.reads == second.reads
    and first.effects() == second.effects()
    and first.exception() == second.exception()
    and not first.is_unique()
    and not second.is_unique()
}

// What it means to be twins. None is a name that nothing has written.
pub spec fn are_alike(history: History, first: Size?, second: Size?) -> Bool {
  decreases if first is some(run) { 2 * run + 2 } else { 0 }

  if first == second { return true }
  (some(a), some(b)) = (first, second) else return false
  a < history.runs.size
    and b < history.runs.size
    and did_the_same(history.runs[a], history.runs[b])
    and every name in history.runs[a].reads {
      left_alike(history, name, history.source_of(a, name), history.source_of(b, name))
    }
}

// Whether two writes left the same value in `name`. For a holder, that goes by what it had before.
pub spec fn left_alike(history: History, name: Name, first: Size?, second: Size?) -> Bool {
  decreases if first is some(run) { 2 * run + 3 } else { 1 }

  if first == second { return true }
  (some(a), some(b)) = (first, second) else return false
  a < history.runs.size
    and b < history.runs.size
    and are_alike(history, a, b)
    and history.runs[a].has_holder(name) == history.runs[b].has_holder(name)
    and if history.runs[a].has_holder(name) {
      left_alike(history, name, history.source_of(a, name), history.source_of(b, name))
    }
}

// What a write left in a name: the first twin of its run, and for a holder, a number that stands
// for the value before.
data Value { maker: Size, earlier: Size? }

// Gives each value a number of its own.
type Numbering { by_value: Map<Value?, Size> = Map() }
  claim every _, number in @by_value { number < @by_value.size }
  claim every value, number in @by_value {
    every other, same in @by_value {
      if same == number { other == value }
    }
  }

fn Numbering.number_all(edit self, values: Map<Name, Value?>) -> Map<Name, Size> {
  claim every value, number in old @by_value { @by_value.get(value) == number }
  claim every name: Name { result.has(name) == values.has(name) }
  claim every name, value in values { @by_value.get(value) == result.get(name) }

  var numbers = Map<Name, Size>()
  for name, value in values {
    numbers[name] = @by_value.get_or_insert(value, @by_value.size)
  }

  numbers
}

// All that decides what a run makes.
data Recipe {
  code: Text,
  inputs: List<(Name, Value?)>,
  changes: List<Name>,
  exception: Text?,
  is_unique: Bool,
}

pub type Twins {
  firsts: List<Size> = [],  // each run's first twin
  by_recipe: Map<Recipe, Size> = Map(),
  recipes: ProofOnly<List<Recipe>> = proof_only([]),  // one for each run
  numbers: Numbering = Numbering {},
  held: Map<Size, Map<Name, Size>> = Map(),  // by run, the number of each holder's value before it
}
  claim @recipes.size == @firsts.size
  claim every run, first in @firsts { first <= run }
  claim every recipe, first in @by_recipe {
    first < @firsts.size and @recipes[first] == recipe and not recipe.is_unique
  }
  claim every run, recipe in @recipes {
    if recipe.is_unique { @firsts[run] == run } else { @by_recipe.get(recipe) == @firsts[run] }
  }

// Whether these are the twins of the first `count` runs of `history`.
pub spec fn Twins.cover(self, history: History, count: Int) -> Bool {
  @firsts.size == count
    and count <= history.runs.size
    and (every run, _ in @held { run < count })
    and every run in 0..count {
      @is_recipe(history, run, @recipes[run]) and @has_held(history, run)
    }
}

spec fn Twins.has_held(self, history: History, at: Size) -> Bool {
  run = history.runs.get(at) else return false
  every name: Name {
    if run.has_holder(name) {
      @earlier(at, name) is some(number)
        and @numbers.by_value.get(@value_or_none(history.source_of(at, name), name)) == number
    } else {
      @earlier(at, name) is none
    }
  }
}

spec fn Twins.is_recipe(self, history: History, at: Size, recipe: Recipe) -> Bool {
  run = history.runs.get(at) else return false
  recipe.code == run.code
    and recipe.changes == run.effects()
    and recipe.exception == run.exception()
    and recipe.is_unique == run.is_unique()
    and recipe.inputs.size == run.reads.size
    and every i, name in run.reads {
      recipe.inputs[i].0 == name
        and recipe.inputs[i].1 == @value_or_none(history.source_of(at, name), name)
    }
}

spec fn Twins.first_or_none(self, run: Size?) -> Size? { @firsts.get(try run) }

spec fn Twins.value_or_none(self, source: Size?, name: Name) -> Value? {
  run = try source
  Value { maker: try @firsts.get(run), earlier: @earlier(run, name) }
}

pub fn Twins.new(history: History) -> Twins {
  claim result.cover(history, history.runs.size)

  var twins = Twins {}
  for run in 0..history.runs.size {
    invariant twins.cover(history, run)

    twins.add_next(history)
  }

  twins
}

// Takes in the first run of `history` that it doesn't cover yet.
pub fn Twins.add_next(edit self, history: History) {
  proved require @cover(history, @firsts.size)
  claim @cover(history, (old @firsts).size + 1)

  at = @firsts.size
  recipe = @recipe_of(history, at)
  spec before = self
  if not history.runs[at].holders.is_empty() {
    values = @values_before(history, at)
    @held[at] = @numbers.number_all(values)
  }

  @recipes = proof_only(@recipes + [recipe])
  @firsts.push(if recipe.is_unique { at } else { @by_recipe.get_or_insert(recipe, at) })
  prove every run in 0..at + 1 {
    every name: Name {
      @value_or_none(history.source_of(run, name), name)
        == before.value_or_none(history.source_of(run, name), name)
    }
  }

  prove every run in 0..at { @has_held(history, run) }
  prove @has_held(history, at)
}

// What each of a run's holders had before it.
fn Twins.values_before(self, history: History, at: Size) -> Map<Name, Value?> {
  proved require at <= @firsts.size
  claim every name: Name { result.has(name) == history.runs[at].has_holder(name) }
  claim every name, value in result { value == @value_or_none(history.source_of(at, name), name) }

  var values = Map<Name, Value?>()
  for name in history.runs[at].holders {
    values[name] = @value_of(history.source_before(at, name), name)
  }

  values
}

fn Twins.recipe_of(self, history: History, at: Size) -> Recipe {
  proved require at <= @firsts.size
  claim @is_recipe(history, at, result)

  run = history.runs[at]
  inputs = run.reads.map(name => (name, @value_of(history.source_before(at, name), name)))
  Recipe {
    code: run.code,
    inputs,
    changes: run.effects(),
    exception: run.exception(),
    is_unique: run.is_unique(),
  }
}

pub fn Twins.has_pair(self, history: History, first: Size?, second: Size?) -> Bool {
  proved require @cover(history, history.runs.size)
  claim result == are_alike(history, first, second)

  is_pair = @first_of(first) == @first_of(second)
  proof pairs_are_alike(self, history, first, second)
  is_pair
}

pub fn Twins.has_same_value(
  self,
  history: History,
  name: Name,
  first: Size?,
  second: Size?,
) -> Bool {
  proved require @cover(history, history.runs.size)
  claim result == left_alike(history, name, first, second)

  is_same = @value_of(first, name) == @value_of(second, name)
  proof values_are_alike(self, history, name, first, second)
  is_same
}

fn Twins.first_of(self, run: Size?) -> Size? { @firsts[try run] }

fn Twins.value_of(self, source: Size?, name: Name) -> Value? {
  run = try source
  Value { maker: @firsts[run], earlier: @earlier(run, name) }
}

fn Twins.earlier(self, run: Size, name: Name) -> Size? { (try @held.get(run)).get(name) }

// Runs are paired exactly if they're alike.
proof fn pairs_are_alike(twins: Twins, history: History, first: Size?, second: Size?) {
  require twins.cover(history, history.runs.size)
  require (first else -1) < history.runs.size and (second else -1) < history.runs.size
  decreases if first is some(run) { 2 * run + 2 } else { 0 }
  claim (twins.first_or_none(first) == twins.first_or_none(second))
    == are_alike(history, first, second)

  if first is some(a) and second is some(b) and a != b {
    reads = history.runs[a].reads
    prove every name in reads {
      (twins.value_or_none(history.source_of(a, name), name)
          == twins.value_or_none(history.source_of(b, name), name))
        == left_alike(history, name, history.source_of(a, name), history.source_of(b, name))
    } by {
      values_are_alike(twins, history, name, history.source_of(a, name), history.source_of(b, name))
    }
  }
}

proof fn values_are_alike(twins: Twins, history: History, name: Name, first: Size?, second: Size?) {
  require twins.cover(history, history.runs.size)
  require (first else -1) < history.runs.size and (second else -1) < history.runs.size
  decreases if first is some(run) { 2 * run + 3 } else { 1 }
  claim (twins.value_or_none(first, name) == twins.value_or_none(second, name))
    == left_alike(history, name, first, second)

  if first is some(a) and second is some(b) and a != b {
    pairs_are_alike(twins, history, a, b)
    values_are_alike(twins, history, name, history.source_of(a, name), history.source_of(b, name))
  }
}

// What comes later in a history doesn't change which of the writes before it are alike.
pub proof fn likeness_lasts(
  before: History,
  after: History,
  name: Name,
  first: Size?,
  second: Size?,
) {
  require after.continues(before)
  require (first else -1) < before.runs.size and (second else -1) < before.runs.size
  decreases if first is some(run) { run + 1 } else { 0 }
  claim left_alike(after, name, first, second) == left_alike(before, name, first, second)

  if first is some(a) and second is some(b) and a != b {
    prove every input: Name {
      left_alike(after, input, before.source_of(a, input), before.source_of(b, input))
        == left_alike(before, input, before.source_of(a, input), before.source_of(b, input))
    } by {
      likeness_lasts(before, after, input, before.source_of(a, input), before.source_of(b, input))
    }

    prove are_alike(after, a, b) == are_alike(before, a, b)
  }
}
