import ./forecast { Basis }
import ./helpers { history_of, name, notebook_of, run_of }

const first_run = Plan { name: none, last: 0, runs: [0], inputs: [], cautions: [] }

test "a newer run reads its holder if a run of its text that's behind the result did" {
  var history = history_of(["a: -> x y"])
  history.add(Run { code: "grow", reads: [name("x"), name("y")], changes: [name("x"), name("y")] })
  history.add(Run { ..run_of("grow: x -> x & y"), code: "grow" })
  expect reconciled(history, first_run).runs == history.runs

  newer = reconciled(history, plan.make(history, :output(2))).runs[2]
  expect newer.reads == history.runs[1].reads and newer.in_place == newer.reads
  expect newer.holders == []
}

test "a run is given the defaults of its text, apart from those that were set when it ran" {
  var history = history_of(["a: -> sum", "b: -> x", "restart"])
  history.add(Run { ..run_of("b: -> x"), defaults: some([name("len"), name("sum")]) })
  runs = reconciled(history, first_run).runs
  expect runs[0].defaults is none and runs[1].defaults == some([name("len")])
}

test "a newer run outweighs an older one only in what the recorder has come to log otherwise" {
  (changes, basis): (List<Name>, Basis) = each(
    ([name("x"), name("y")], :same_inputs(3)),
    ([Name { kind: :variable, text: "<state of src>" }, name("y")], :same_inputs(3)),
    ([name("y"), name("z")], :guess(:varying(3))),
  )

  var history = History.new()
  history.add(Run { ..run_of("a: -> x"), imported: some([]) })
  history.add(Run { ..run_of("c: x -> y"), changes })
  history.add(Run { ..run_of("a: -> x"), imported: some([]) })
  history.add(Run { ..run_of("c: x -> y"), imported: some([]) })
  expect Forecast(history, notebook_of(["a: -> x", "c: x -> y"]), first_run).bases[1] == basis
}
