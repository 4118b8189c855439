import ./helpers { history_of, name }

test "runs that were overwritten or never read are left out" {
  history = history_of(["a: -> x", "a: -> x", "b: x -> y", "c: x ->", "a: -> x", "d: y -> o.csv"])
  expect runs_behind(history, 5) == [1, 2, 5]
  expect runs_behind(history, 0) == [0]
}

test "a cell that ran twice on its own output is kept twice" {
  history = history_of(["a: -> x", "b: x -> x", "b: x -> x", "c: x -> o.csv"])
  expect runs_behind(history, 3) == [0, 1, 2, 3]
}

test "only files lead back past a restart" {
  history = history_of(["a: -> x", "b: -> y", "c: y -> t.csv", "restart", "d: x t.csv -> o.csv"])
  expect runs_behind(history, 3) == [1, 2, 3]
}

test "a failed run is kept only if the result read what it changed" {
  history = history_of(["a: -> x", "b: x -> x ! Error", "c: x -> y ! Error", "d: x -> o.csv"])
  expect runs_behind(history, 3) == [0, 1, 3]
}

test "a holder's earlier writes feed only the runs that read it" {
  history = history_of([
    "load: -> x",
    "old: x -> h",
    "hold: x -> h",
    "grow: x -> x & h",
    "own: -> y",
    "join: y -> y & h",
    "a: x ->",
    "b: h ->",
  ])
  expect runs_behind(history, 6) == [0, 3, 6]
  expect runs_behind(history, 7) == [0, 2, 3, 4, 5, 7]
  expect runs_behind(history, 5) == [4, 5]
  expect runs_behind(history, 5, name("h")) == [0, 2, 3, 4, 5]
}

fn files(words: Str) -> Files { Set.of(words.words().map(name)) }

test "a reused file's makers are left out, unless they're needed for something else" {
  history = history_of([
    "load: raw.csv -> x",
    "stage: x -> n t.csv u.csv",
    "a: t.csv ->",
    "b: t.csv x ->",
    "c: t.csv n ->",
    "d: t.csv u.csv ->",
  ])
  expect runs_behind(history, 2, reused: files("t.csv")) == [2]
  expect runs_behind(history, 3, reused: files("t.csv")) == [0, 3]
  expect runs_behind(history, 4, reused: files("t.csv")) == [0, 1, 4]
  expect runs_behind(history, 5, reused: files("t.csv")) == [0, 1, 5]
  expect runs_behind(history, 5, reused: files("t.csv u.csv")) == [5]
  expect runs_behind(history, 2, reused: files("raw.csv")) == [0, 1, 2]
}

test "the run that made the result stays, even if that file is reused" {
  history = history_of(["a: -> t.csv", "b: t.csv -> t.csv"])
  expect runs_behind(history, 1, name("t.csv"), files("t.csv")) == [1]
}
