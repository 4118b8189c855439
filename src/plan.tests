import ./helpers { history_of, name }

fn plan_for(lines: [Str], word: Str, after: Int? = none) -> Plan {
  make(history_of(lines), :value(name(word), after))
}

test "the result is the last value, or the one after a chosen run" {
  lines: List<Str> = ["a: -> o.csv", "b: -> x", "a: -> o.csv", "restart"]
  expect plan_for(lines, "o.csv").runs == [2]
  expect plan_for(lines, "o.csv", 2).runs == [0]
  expect plan_for(lines, "x", 3).runs == [1]
  expect plan_for(lines, "x") fails NoResult.lost_in_restart(name("x"), 2)
  expect plan_for(lines, "x", 1) fails NoResult.never_changed(name("x"), 1)
}

test "a run number outside the log is refused" {
  number = each(0, -1, 2, Int.min_value(), Int.max_value())
  expect make(history_of(["a: -> x"]), :output(number)) fails NoResult.no_such_run(number, 1)
  expect plan_for(["a: -> x"], "x", number) fails NoResult.no_such_run(number, 1)
}

test "restarts are kept only between the plan's runs" {
  history = history_of(["restart", "a: -> t.csv", "restart", "restart", "b: t.csv -> x", "c: x ->"])
  plan = make(history, :output(3))
  expect [0, 1, 2].map(step => plan.restarts_before(history, step)) == [false, true, false]
}

test "an ordinary history has inputs and no cautions" {
  plan = plan_for(["a: raw.csv -> x", "b: raw.csv x -> o.csv", "c: other.csv ->"], "o.csv")
  expect plan.inputs == [Input { file: name("raw.csv") }]
  expect plan.cautions == []
}

test "a file that was cleaned in place has to be put back first" {
  plan = plan_for(["a: raw.csv -> x", "b: x -> raw.csv"], "raw.csv")
  expect plan.cautions == [:changed_input(Input { file: name("raw.csv") }, 1)]
}

test "a replay that would overwrite newer work says so" {
  plan = plan_for(["a: -> t.csv", "b: t.csv -> o.csv", "c: -> t.csv"], "o.csv")
  expect plan.cautions == [:older_file(name("t.csv"), 2)]
}

test "an unset variable and an interrupted run are pointed out" {
  plan = plan_for(["a: -> x", "restart", "b: x -> y ! KeyboardInterrupt: "], "y")
  expect plan.cautions == [:unset_variable(1, name("x")), :interrupted(1)]
}

test "an outside change is an input, and takes no run number" {
  history = history_of(["a: -> t.csv", "outside t.csv", "restart", "b: t.csv -> x"])
  plan = make(history, :output(2))
  expect plan.runs == [2] and plan.cautions == []
  expect plan.inputs == [Input { file: name("t.csv"), change: 1 }]
  expect make(history, :output(3)) fails NoResult.no_such_run(3, 2)
}

test "a replay that would overwrite the outside version that it needs says so" {
  plan = plan_for(["a: -> x t.csv", "outside t.csv", "b: x t.csv -> y"], "y")
  expect plan.cautions == [:older_file(name("t.csv"), 1)]
}

test "a file that was last changed outside is refused, with any run that changed it before" {
  lines: List<Str> = [
    "a: ->", "outside o.csv", "a: ->", "b: -> o.csv", "outside o.csv", "outside o.csv", "a: ->",
  ]
  expect plan_for(lines, "o.csv") fails NoResult.changed_outside(name("o.csv"), 3)
  expect plan_for(lines, "o.csv", 4) fails NoResult.changed_outside(name("o.csv"), 3)
  expect plan_for(lines, "o.csv", 3).runs == [3]
  expect plan_for(lines, "o.csv", 2) fails NoResult.changed_outside(name("o.csv"), none)
  expect plan_for(lines, "o.csv", 1) fails NoResult.never_changed(name("o.csv"), 1)
}

test "a holder that no run had set brings a caution" {
  chosen = make(history_of(["a: -> x", "b: x -> x & h", "c: h -> o.csv"]), :output(3))
  expect chosen.cautions == [:unset_variable(1, name("h"))]
}

fn reusing(lines: [Str], word: Str) -> Plan {
  make(history_of(lines), :value(name(word), none), Set.of([name("t.csv")]))
}

test "a replay that would overwrite the version that it reuses says so" {
  plan = reusing(["a: -> x t.csv", "b: t.csv -> t.csv", "c: x t.csv -> y"], "y")
  expect plan.runs == [0, 2] and plan.cautions == [:older_file(name("t.csv"), 1)]
}

test "a replay that would add to a reused file for a second time says so" {
  plan = reusing(["a: -> t.csv", "b: t.csv -> t.csv"], "t.csv")
  expect plan.runs == [1]
  expect plan.cautions == [:changed_input(Input { file: name("t.csv"), change: 0 }, 1)]
}

test "of two reused versions, only the one that's gone gets a caution" {
  plan = reusing(["a: -> t.csv", "b: t.csv -> x", "a: -> t.csv", "c: t.csv x -> y"], "y")
  expect plan.runs == [1, 3] and plan.inputs.map(input => input.change) == [some(0), some(2)]
  expect plan.cautions == [:changed_input(plan.inputs[0], 2)]
}
