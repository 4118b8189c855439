import ./helpers { history_of, name, notebook_of, run_of }
import ./notebook { Cell }
import ./plan

// Compares how o.csv was made.
fn compared(
  log: [Str],
  cells: [Str],
  choice: plan.Choice = :value(name("o.csv"), none),
) -> Comparison {
  compare_in(history_of(log), notebook_of(cells), choice)
}

fn compare_in(history: History, notebook: Notebook, choice: plan.Choice) -> Comparison {
  chosen = plan.make(history, choice)
  compare(chosen, notebook, Forecast(history, notebook, chosen))
}

fn other_input(run: Size, cell: Size, word: Str, then: Size?, now: Size?) -> Difference {
  :other_input(OtherInput { run, cell, name: name(word), then, now })
}

fn stop(cell: Size, cause: Cause) -> Difference { :stop(Stop { cell, cause }) }

const load = "load: raw.csv -> x"
const clean = "clean: x -> x"
const save = "save: x -> o.csv"

test "a messy history can still match the notebook" {
  log: List<Str> = [load, clean, clean, "gone: x -> y", "restart", load, load, clean, save]
  expect compared(log, [load, clean, save]).verdict() == :same
}

test "a deleted cell is found, with the read that would miss it" {
  expect compared([load, clean, save], [load, save]).differences
    == [:removed(1), other_input(2, 1, "x", 1, 3)]
}

test "an edit is reported once, and not at each cell after it" {
  expect compared([load, clean, save], ["load: new.csv -> x", clean, save]).differences
    == [:edited(0, 0)]
}

test "an edit isn't hidden by a deleted cell after it" {
  expect compared([load, clean, save], ["load: new.csv -> x", save]).differences
    == [:edited(0, 0), :removed(1), other_input(2, 1, "x", 1, 3)]
}

test "a cell that ran twice, out of order or not at all changes an input" {
  expect compared([load, clean, clean, save], [load, clean, save]).differences
    == [other_input(2, 1, "x", 1, 4)]
  expect compared([load, clean, save], [load, save, clean]).differences
    == [other_input(2, 1, "x", 1, 3)]
  expect compared([load, save, clean], [load, clean, save]).differences
    == [other_input(1, 2, "x", 0, 4)]
}

test "a file that was cleaned in place would be cleaned again" {
  cells: List<Str> = ["load: o.csv -> x", save]
  expect compared(cells, cells).differences == [other_input(0, 0, "o.csv", none, 1)]
}

test "a file that's left over is the same input until it's overwritten" {
  stage = "stage: -> raw.csv"
  comparison = compared([stage, load, save], [load, save])
  expect comparison.verdict() == :same
  expect comparison.leftovers == [Leftover { cell: 0, file: name("raw.csv"), run: 0 }]
  expect compared([stage, load, save, "other: -> raw.csv"], [load, save]).differences
    == [:removed(0), other_input(1, 0, "raw.csv", 0, 3)]
}

test "a result that's merely still on the disk isn't repeated" {
  expect compared([load, save], [load]).differences
    == [:removed(1), :other_maker(name("o.csv"), 1, none)]
}

test "a later cell may overwrite the result" {
  again = "again: -> o.csv"
  expect compared([again, load, save], [load, save, again]).differences
    == [:other_maker(name("o.csv"), 2, 2)]
}

test "a cell that would fail matters only above the result" {
  log: List<Str> = [load, "plot: x -> ! KeyError", save]
  expect compared(log, [load, "plot: x ->", save]).differences == [stop(1, :failed(1))]
  expect compared(log, [load, save, "plot: x ->"]).verdict() == :same
  expect compared([load, "plot: x ->", save], ["plot: x ->", load, save]).differences
    == [stop(0, :unset(name("x")))]
}

test "a cell above that has only finished with other inputs leaves a stop as a difference" {
  log: List<Str> = [load, "peek: x ->", clean, "plot: -> ! KeyError", save]
  comparison = compared(log, [load, clean, "peek: x ->", "plot: ->", save])
  expect comparison.untried == [2] and comparison.differences == [stop(3, :failed(3))]
}

test "a run that failed by chance is expected to finish" {
  expect compared(
    [load, "{clean} ! MemoryError", save, load, clean],
    [load, clean, save],
  ).differences == [:other_outcome(1, 1)]
}

test "a cell that never ran leaves the answer unknown, unless it's below a run's output" {
  cells: List<Str> = [load, save, "new: ->"]
  expect compared([load, save], cells).verdict() == :unknown
  expect compared([load, save], cells, :output(2)).verdict() == :same
}

test "where no id says which cell a run came from, any with its text can repeat its output" {
  peek = "peek: x ->"
  var history = History.new()
  for line in [load, peek, clean, peek] { history.add(Run { ..run_of(line), cell_id: none }) }
  notebook = notebook_of([load, peek, clean, peek])
  chosen = plan.make(history, :output(each(2, 4)))
  expect compare(chosen, notebook, Forecast(history, notebook, chosen)).verdict() == :same
}

test "where an id does say, a copy of the cell doesn't count" {
  peek = "peek: x ->"
  cells: List<Cell> = [
    Cell { number: 1, id: "load", code: load },
    Cell { number: 2, id: "copy", code: peek },
    Cell { number: 3, id: "clean", code: clean },
    Cell { number: 4, id: "peek", code: peek },
  ]

  history = history_of([load, peek, clean])
  notebook = Notebook(cells)
  expect compare_in(history, notebook, :output(2)).differences == [other_input(1, 3, "x", 0, 5)]
}

test "a cell that only sometimes needs a variable that's unset leaves the answer unknown" {
  plot = "plot: x ->"
  frugal = Run { ..run_of(plot), reads: [name("w")] }
  needy = Run { ..frugal, reads: [name("w"), name("x")] }
  var history = history_of([load, save])
  for run in each([frugal, needy], [needy, frugal]) {
    history.add(run_of("old: w -> w"))
    history.add(run)
  }

  history.add(run_of("new: -> w"))
  notebook = notebook_of(["new: -> w", plot, load, save])
  comparison = compare_in(history, notebook, :output(2))
  expect comparison.verdict() == :unknown and comparison.doubts == [(1, :may_lack(5, name("x")))]
}

test "a cell that has changed different things on the very same inputs leaves the answer unknown" {
  luck = "luck: x -> x"
  var history = history_of([load, luck, load])
  history.add(Run { ..run_of(luck), changes: [] })
  history.add(run_of(save))
  notebook = notebook_of([load, luck, save])
  chosen = plan.make(history, each(:value(name("o.csv"), none), :output(4), :output(5)))
  comparison = compare(chosen, notebook, Forecast(history, notebook, chosen))
  expect comparison.verdict() == :unknown and comparison.doubts == [(1, :varying(3))]
}

test "a cell that has only finished with other inputs leaves the answer unknown" {
  // `free` deletes x, which the log shows as a change in place. So `peek` would now fail.
  (total, peek, free, write) = ("total: x -> t", "peek: x ->", "free: x -> x", "write: t -> o.csv")
  log: List<Str> = [load, total, peek, free, write]
  expect compared(log, [load, total, free, peek, write]).verdict() == :unknown

  // Below the result it might overwrite a file, but not what has been displayed.
  expect compared(log, [load, total, write, free, peek]).verdict() == :unknown
  expect compared(log, [load, total, write, free, peek], :output(5)).verdict() == :same
}

// Making a folder works once. The second time it fails, and the log may or may not say what it saw.
fn compared_after_second_mkdir(reads: [Name]) -> Comparison {
  mkdir = "mkdir: -> out.d"
  var history = history_of([mkdir, load, save])
  history.add(Run { ..run_of(mkdir), reads, changes: [], error: "FileExistsError" })
  notebook = notebook_of([mkdir, load, save])
  compare_in(history, notebook, :value(name("o.csv"), none))
}

test "an earlier finish doesn't hide a failure on something that it never read" {
  expect compared_after_second_mkdir([name("out.d")]).differences == [stop(0, :failed(3))]
}

test "a cell that has failed since it last finished on these inputs leaves the answer unknown" {
  expect compared_after_second_mkdir([]).verdict() == :unknown
}

test "a cell isn't said to read what it no longer does" {
  (limit, cut) = ("limit: -> n", "clean: n x -> x")
  expect compared([load, limit, cut, save, clean], [load, clean, save]).differences
    == [:removed(1), :edited(2, 1)]

  history = history_of([load, limit, cut])
  notebook = Notebook([Cell { number: 1, id: "clean", code: "# {cut}" }])
  expect compare_in(history, notebook, :output(3)).differences
    == [:removed(0), :removed(1), :edited(2, 0)]
}

test "no cell stops for lack of a seed" {
  draw = "draw: <random> -> <random>"
  expect compared(["seed: -> <random>", draw, load, save], [draw, load, save]).verdict() == :unknown
}

const look = "look: x -> h"
const grow = "grow: x -> x"
const save_held = "save: h -> o.csv"

test "a cell doesn't need the variables that merely held what it changed" {
  expect compared([load, look, "{grow} & h", save], [load, grow, save]).verdict() == :same
}

test "a holder differs if the cell that set it does, though the change in place is the same" {
  log: List<Str> = [load, look, "{grow} & h", save_held]
  choice: plan.Choice = :value(name(each("o.csv", "h")), none)
  expect compared(log, [load, look, grow, save_held], choice).verdict() == :same
  expect compared(log, [load, "look: x raw.csv -> h", grow, save_held], choice).differences
    == [:edited(1, 1)]
  expect compared(log, [load, grow, save_held], choice).differences.has(:removed(1))
  expect compared(log, [load, look, save_held], choice).differences.has(:removed(2))
}

test "a change in place may reach a variable that wasn't there, or came from another run" {
  log: List<Str> = each(
    [load, "{grow} &", load, look, save_held],
    [load, "{grow} &", "restart", load, look, save_held],
  )
  choice: plan.Choice = :value(name(each("o.csv", "h")), none)
  comparison = compared(log, [load, look, grow, save_held], choice)
  expect comparison.verdict() == :unknown and comparison.doubts == [(2, :may_reach(1, name("h")))]

  expect compared([load, look, load, "{grow} &", save_held], [load, look, grow, save_held]).doubts
    == [(2, :shared_otherwise(3))]
}

test "it doesn't reach one that's fixed, made from something else, or never used" {
  (other, use) = each(("count: x -> N", "use: N ->"), ("new: -> y", "use: y ->"), (look, save))
  log: List<Str> = [load, "{grow} &", save, load, other]
  history = history_of(if use == save { log } else { log + [use] })
  notebook = notebook_of([load, other, grow, use, save])
  expect compare_in(history, notebook, :value(name("o.csv"), none)).verdict() == :same
}

test "it may reach what another import of my module gave" {
  (whole, part, poke) = ("whole: m.py -> m", "part: m.py -> h", "poke: m -> m")
  log: List<Str> = [whole, "{poke} &", "restart", part, save_held]
  expect compared(log, [whole, part, poke, save_held]).doubts == [(2, :may_reach(1, name("h")))]
}

test "a holder in the log isn't one today if it has another value" {
  other = "other: -> h"
  log: List<Str> = [load, look, "{grow} & h", other, save_held]
  expect compared(log, [load, other, grow, save_held]).verdict() == :same
}

test "a run from the top doesn't vouch for a result whose values were shared otherwise" {
  (both, poke, write) = ("both: h x -> b", "poke: b -> b", "write: b -> o.csv")
  cells: List<Str> = [load, look, both, poke, write]
  log: List<Str> = [load, look, load, both, "{poke} & x", write]
    + ["restart", load, look, both, "{poke} & h x", write]
  expect compared(log, cells).verdict() == :same
  expect compared(log, cells, :value(name("o.csv"), 6)).doubts == [(3, :shared_otherwise(4))]
  expect compared(log, cells, :output(6)).doubts == [(3, :shared_otherwise(4))]
}

test "a cell with new inputs doesn't matter below a fixed variable that it can't set" {
  (total, peek) = ("total: x -> N", "peek: x ->")
  (could_set, verdict): (List<Name>?, Verdict) = each(
    (some([name("x")]), :same),
    (some([name("N")]), :unknown),
    (some([name("*")]), :unknown),
    (none, :unknown),
  )

  var history = History.new()
  for line in [load, peek, clean, total] {
    history.add(Run { ..run_of(line), could_set: if line == peek { could_set } else { some([]) } })
  }

  choice: plan.Choice = :value(name("N"), none)
  expect compare_in(history, notebook_of([load, clean, total, peek]), choice).verdict() == verdict
  expect compare_in(history, notebook_of([load, clean, peek, total]), choice).verdict() == :unknown
}

test "a submodule's import is missed if it's gone, but no cell is said to stop for lack of it" {
  marker = variable("<import of src.data>")
  (loads, reaches) = ("loads: -> load", "reaches: -> o.csv")
  var history = History.new()
  history.add(run_of(loads))  // This one does the same, though the log has no marker for it.
  history.add(Run { ..run_of(loads), changes: [marker, name("load")] })
  history.add(Run { ..run_of(reaches), reads: [marker] })

  choice: plan.Choice = :value(name("o.csv"), none)
  expect compare_in(history, notebook_of([loads, reaches]), choice).verdict() == :same
  expect compare_in(history, notebook_of([reaches]), choice).differences
    == [:removed(1), :other_input(OtherInput { run: 2, cell: 0, name: marker, then: 1, now: none })]
}

// A run of `import src.data` or the like, which sets src and a part of it.
fn importing(line: Str, part: Str) -> Run {
  imported: List<Name> = [name("src"), variable(part)]
  Run { ..run_of(line), changes: imported, imported }
}

fn variable(text: Str) -> Name { Name { kind: :variable, text } }

test "a part of a package outlasts other imports, but nothing else that sets or changes it" {
  (data, feat, part, whole) = ("data: ->", "feat: ->", "part: -> o.csv", "whole: src -> w.csv")
  (set, poke) = ("set: -> src", "poke: src -> src")
  var history = History.new()
  history.add(importing(feat, "src.feat"))
  history.add(importing(data, "src.data"))
  history.add(Run { ..run_of(part), reads: [variable("src.feat")] })
  for line in [whole, "{poke} &", set] { history.add(run_of(line)) }

  choice: plan.Choice = :value(name("o.csv"), none)
  same: List<Str> = each([feat, part], [data, feat, part], [set, feat, data, part])
  expect compare_in(history, notebook_of(same), choice).verdict() == :same
  other: List<Str> = each([data, part], [feat, set, data, part], [feat, data, poke, part])
  expect compare_in(history, notebook_of(other), choice).verdict() == :different

  // The second import would keep the change, which it didn't have in the log.
  kept =
    compare_in(history, notebook_of([feat, data, poke, data, whole]), :value(name("w.csv"), none))
  expect kept.doubts == [(3, :may_keep(1, name("src")))]
}
