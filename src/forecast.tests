import ./helpers { history_of, name, notebook_of, run_of }

const first_run = Plan { name: none, last: 0, runs: [0], inputs: [], cautions: [] }

fn forecast_of(log: [Str], cells: [Str]) -> Forecast {
  Forecast(history_of(log), notebook_of(cells), first_run)
}

test "the notebook starts with the log's files and none of its variables" {
  forecast = forecast_of(["a: -> x t.csv", "b: x t.csv -> y"], ["b: x t.csv -> y"])
  expect forecast.history.source_before(forecast.step_of(0), name("x")) is none
  expect forecast.history.source_before(forecast.step_of(0), name("t.csv")) == 0
  expect forecast.cell_of(forecast.step_of(0)) == 0
  expect forecast.cell_of(1) is none
}

test "runs are twins if they had the same text and the same inputs" {
  forecast = forecast_of(["a: -> x", "b: x -> x", "b: x -> x", "a: -> x", "b: x -> x"], [])
  expect forecast.are_twins(0, 3) and forecast.are_twins(1, 4)
  expect not forecast.are_twins(1, 2) and not forecast.are_twins(0, none)
}

test "a failed run isn't a twin of one that finished, nor an interrupted run of any" {
  stopped = "a: -> x ! KeyboardInterrupt"
  forecast = forecast_of(["a: -> x", "a: -> x ! OSError", stopped, stopped], [])
  expect not forecast.are_twins(0, 1) and not forecast.are_twins(2, 3)
}

test "a cell follows the run that had its inputs, even if that one failed" {
  log: List<Str> = ["a: -> x", "c: x -> y ! KeyError", "b: -> x", "c: x -> y", "d: -> x"]
  expect forecast_of(log, ["a: -> x", "c: x -> y"]).bases[1] == :same_inputs(1)
  expect forecast_of(log, ["b: -> x", "c: x -> y"]).bases[1] == :same_inputs(3)
  expect forecast_of(log, ["d: -> x", "c: x -> y"]).bases[1] == :same_text(3)
}

test "a failure that went away by itself isn't expected again" {
  var history = history_of(["a: -> x"])
  history.add(Run { code: "c: x -> y", error: "ModuleNotFoundError" })
  history.add(run_of("c: x -> y"))
  expect Forecast(history, notebook_of(["c: x -> y"]), first_run).bases == [:same_text(2)]
}

test "a failure by chance doesn't hide an earlier one that today's inputs would bring back" {
  var history = history_of(["b: -> x", "c: x -> y", "a: -> x", "c: x -> y ! KeyError"])
  history.add(Run { code: "c: x -> y", error: "MemoryError" })
  expect Forecast(history, notebook_of(["a: -> x", "c: x -> y"]), first_run).bases[1]
    == :same_inputs(3)
}

test "a finish is trusted after an earlier failure or a later interruption" {
  expect forecast_of(["a: -> x ! OSError", "a: -> x"], ["a: -> x"]).bases == [:same_inputs(1)]
  expect forecast_of(["a: -> x", "a: -> x ! KeyboardInterrupt"], ["a: -> x"]).bases
    == [:same_inputs(0)]
}

test "a cell is only a guess if the log doesn't show what it does" {
  log: List<Str> = ["a: -> x", "b: x -> y ! KeyError", "c: -> z ! KeyboardInterrupt"]
  forecast = forecast_of(log, ["a: -> w", "b: x -> y", "c: -> z", "d: -> v"])
  expect forecast.bases == [
    :guess(:earlier_edit(0)),
    :guess(:unfinished(1)),
    :guess(:unfinished(2)),
    :guess(:never_ran),
  ]
}

test "a cell that has changed different things is a guess, given new inputs" {
  var history = history_of(["a: -> x", "c: x -> y", "b: -> x"])
  history.add(Run { ..run_of("c: x -> y"), changes: [] })
  expect Forecast(history, notebook_of(["c: x -> y"]), first_run).bases == [:guess(:varying(3))]
}

test "a cell of comments needs no run" {
  notebook = Notebook([
    Cell { number: 1, id: none, code: each("", "# later\n\n  # more", "# later\r\n# more\r") },
  ])
  expect Forecast(History.new(), notebook, first_run).bases == [:no_code]
}

test "a carriage return ends a comment, as it does in Python" {
  notebook = Notebook([Cell { number: 1, id: none, code: "# later\rx = 2" }])
  expect Forecast(History.new(), notebook, first_run).bases == [:guess(:never_ran)]
}
