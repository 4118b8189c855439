import ./helpers { notebook_of, run_of }

test "only code cells are read, and their source is a text or a list of lines" {
  notebook = parse(
    `{"cells": [{"cell_type": "markdown", "source": "# Title"},`
      + `{"cell_type": "code", "id": "a", "source": ["x = 1\n", "x"], "outputs": [{"y": NaN}]},`
      + `{"cell_type": "code", "source": "y = 2"}], "nbformat": 4}`
  )

  expect notebook.cells
    == [Cell { number: 2, id: "a", code: "x = 1\nx" }, Cell { number: 3, id: none, code: "y = 2" }]
}

test "a file that isn't a notebook is refused" {
  expect parse(
    each("", `{`, `{"worksheets": []}`, `{"cells": [{"cell_type": "code"}]}`)
  ) fails json.Error { .. }
}

test "a run's cell is found by its text, and then by its id" {
  notebook = notebook_of(["a: -> x", "b: -> y"])
  expect notebook.fate_of(run_of("b: -> y")) == :kept(1)
  expect notebook.fate_of(Run { code: "b: -> y", cell_id: "a" }) == :kept(1)
  expect notebook.fate_of(run_of("b: -> z")) == :edited(1)
  expect notebook.fate_of(run_of("c: -> z")) == :deleted
}

test "of two cells with a run's text, its own is chosen" {
  notebook =
    Notebook([Cell { number: 1, id: "a", code: "f()" }, Cell { number: 2, id: "b", code: "f()" }])
  expect notebook.fate_of(Run { code: "f()", cell_id: "b" }) == :kept(1)
}

test "without ids, an edit can't be told from a deletion" {
  expect notebook_of(["a: -> x"]).fate_of(Run { code: "f()" }) == :gone
  expect Notebook([Cell { number: 1, id: none, code: "f()" }]).fate_of(run_of("a: -> x")) == :gone
}
