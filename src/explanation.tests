import ./comparison
import ./helpers { history_of, name, notebook_of, run_of }
import ./history { Run }
import ./plan

// The lines that explain o.csv, without the blank ones.
fn explained(log: [Str], cells: [Str]) -> List<Text> {
  history = history_of(log)
  notebook = notebook_of(cells)
  chosen = plan.make(history, :value(name("o.csv"), none))
  forecast = Forecast(history, notebook, chosen)
  text = explain(chosen, notebook, forecast, comparison.compare(chosen, notebook, forecast))
  text.lines().filter(line => line != "").map(line => "{line}")
}

const load = "load: raw.csv -> x"
const clean = "clean: x -> x"
const save = "save: x -> o.csv"

test "a match says what it rests on" {
  expect explained(["a: in.csv -> raw.csv", load, clean, save], [load, clean, save]) == [
    "Run from the top, the notebook would make file o.csv from the same code and inputs.",
    "This assumes that:",
    "  File in.csv hasn't changed.",
    "  File raw.csv is still as run 1 left it. No cell writes it before cell 1 (load) reads it.",
  ]
}

test "a cell with new inputs is named, if no difference is found" {
  expect explained([load, "plot: x ->", clean, save], [load, clean, "plot: x ->", save]) == [
    "The log can't tell whether the notebook, run from the top, would repeat file o.csv.",
    "The log doesn't show what these cells would do:",
    "  Cell 3 (plot) has only finished with other inputs. It's taken to finish as before.",
    "This assumes that:",
    "  File raw.csv hasn't changed.",
  ]
}

test "a cell that ran twice" {
  expect explained([load, clean, clean, save], [load, clean, save])[1..] == [
    "Cell 2 (clean) would read variable x from cell 1 (load).",
    "  Run 3 read it from run 2 (cell clean), an earlier run of the same cell.",
  ]
}

test "a cell above the one that it needs" {
  expect explained([load, save], [save, load])[1..] == [
    "The notebook would stop at cell 1 (save), since no cell above it sets variable x.",
    "Cell 1 (save) would read variable x before anything has set it.",
    "  Run 2 read it from run 1 (cell load), which is further down, at cell 2.",
  ]
}

test "a possible stop comes before the differences, which still decide the verdict" {
  expect explained([load, save], ["new: ->", save, load]) == [
    "Run from the top, the notebook would not make file o.csv in the same way, as far as the log shows.",
    "The notebook may stop at cell 2 (save), unless a cell above it sets variable x.",
    "Cell 2 (save) would read variable x before anything has set it.",
    "  Run 2 read it from run 1 (cell load), which is further down, at cell 3.",
    "The log doesn't show what these cells would do:",
    "  Cell 1 (new) has never run. It's taken to change nothing.",
  ]
}

test "other cells with new inputs are still named after a possible stop" {
  log: List<Str> = [load, "plot: x ->", "peek: x ->", clean, save]
  expect explained(log, ["new: ->", "plot: x ->", load, clean, "peek: x ->", save])[1..6] == [
    "The notebook may stop at cell 2 (plot), unless a cell above it sets variable x.",
    "The log doesn't show what these cells would do:",
    "  Cell 1 (new) has never run. It's taken to change nothing.",
    "  Cell 5 (peek) has only finished with other inputs. It's taken to finish as before.",
    "This assumes that:",
  ]
}

test "a file that was cleaned in place" {
  cells: List<Str> = ["load: o.csv -> x", save]
  expect explained(cells, cells)[1..] == [
    "Cell 1 (load) would read file o.csv as run 2 (cell save) left it on the disk.",
    "  Run 1 read it as it was before the log began.",
  ]
}

test "a result that another cell would overwrite" {
  expect explained(["b: -> o.csv", load, save], [load, save, "b: -> o.csv"])[1..] == [
    "File o.csv would come from cell 3 (b).",
    "  It came from run 3 (cell save), which is at cell 2.",
  ]
}

test "a failure that would recur, and one that wouldn't" {
  failed = "{clean} ! OSError: full"
  expect explained([load, failed, save], [load, clean, save])[1..] == [
    "The notebook would stop at cell 2 (clean). With the same inputs, run 2 failed:",
    "  OSError: full",
  ]
  expect explained([load, failed, save, load, clean], [load, clean, save])[1..] == [
    "Cell 2 (clean) has the code and inputs of run 2, but isn't expected to do the same.",
    "  That run failed with OSError: full",
  ]
}

test "cells that never ran are named, whatever the verdict" {
  expect explained([load, save], [load, save, "new: ->"]) == [
    "The log can't tell whether the notebook, run from the top, would repeat file o.csv.",
    "The log doesn't show what these cells would do:",
    "  Cell 3 (new) has never run. It's taken to change nothing.",
    "This assumes that:",
    "  File raw.csv hasn't changed.",
  ]
  expect explained([load, save], ["load: -> x", save]) == [
    "Run from the top, the notebook would not make file o.csv in the same way, as far as the log shows.",
    "Cell 1 (load) has been edited since run 1:",
    "  - load: raw.csv -> x",
    "  + load: -> x",
    "The log doesn't show what these cells would do:",
    "  Cell 1 (load) hasn't run since it was edited. It's taken to be like run 1.",
  ]
}

test "a result that no cell writes" {
  expect explained([load, save], [load]).last()
    == "No cell in the notebook is known to write file o.csv."
}

test "each kind of doubt has its reason" {
  var history =
    history_of(["a: -> x", "b: x -> y", "c: x -> z", "d: -> w", "e: -> v ! KeyboardInterrupt"])
  history.add(Run { ..run_of("b: x -> y"), reads: [name("w")], changes: [] })
  history.add(Run { ..run_of("c: x -> z"), reads: [name("t.csv")] })
  history.add(run_of("f: -> t.csv"))
  notebook = notebook_of(["b: x -> y", "c: x -> z", "e: -> v", "d: -> w"])
  chosen = plan.make(history, :output(4))
  forecast = Forecast(history, notebook, chosen)
  expect explain(chosen, notebook, forecast, comparison.compare(chosen, notebook, forecast)) == """
    The log can't tell whether the notebook, run from the top, would repeat the output of run 4.

    The log doesn't show what these cells would do:
      Cell 1 (b) has changed different things on different runs. It's taken to be like run 6.
      Cell 2 (c) has sometimes needed variable x, which no cell above it sets. It's taken to be like run 7.
      Cell 3 (e) has never finished. It's taken to be like run 5.

    """
}

test "a cell that has failed since it finished is named, with both runs" {
  expect explained([load, save, "{load} ! OSError"], [load, save])[1..3] == [
    "The log doesn't show what these cells would do:",
    "  Cell 1 (load) failed in run 3, with inputs that had worked before. It's taken to be like run 1.",
  ]
}

test "an edit is shown with a little context" {
  expect changed_lines("a\nb\nc\nd\ne\nf", "a\nb\nc\nd\ne\ng")
    == "    ...\n    d\n    e\n  - f\n  + g\n"
}

test "each outside change is a version of its own" {
  expect explained([load, "outside raw.csv", load, save, "outside raw.csv"], [load, save])[1..] == [
    "Cell 1 (load) would read file raw.csv as changed outside the notebook after run 3.",
    "  Run 2 read it as changed outside the notebook after run 1.",
  ]
}

test "a cell that hasn't run on the outside version has new inputs" {
  peek = "peek: p.csv ->"
  expect explained([peek, "outside p.csv", load, save], [peek, load, save])[..3] == [
    "The log can't tell whether the notebook, run from the top, would repeat file o.csv.",
    "The log doesn't show what these cells would do:",
    "  Cell 1 (peek) has only finished with other inputs. It's taken to finish as before.",
  ]
}

test "a change in place is named if the log doesn't show what it would reach" {
  (hold, write) = ("hold: x -> h", "write: h -> o.csv")
  cells: List<Str> = [load, hold, clean, write]
  expect explained([load, "{clean} &", load, hold, write], cells)[2]
    == "  Cell 3 (clean) changes a value in place, which may reach variable h, and hasn't run with that as it would be here. It's taken to be like run 2."
  expect explained([load, hold, load, "{clean} &", write], cells)[2]
    == "  Cell 3 (clean) would get values that may be shared in another way than in run 4, which changed one in place."
}
