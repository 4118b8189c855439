// Values that a run changes in place, and the other variables that hold them.
import server/scenarios { CommandResult }
import ../main { compare, same, with_example }

const make_a =
  `{"event": "run", "cell": "make", "code": "a = [2, 1]", "changes": {"variables": ["a"]}}`

const alias_b = `{"event": "run", "cell": "alias", "code": "b = a", "reads": {"variables": ["a"]}, "changes": {"variables": ["b"]}}`

test "a variable that a handwritten run reads and changes is no mere holder" with scenarios {
  with_example(() => {
    grow = `{"event": "run", "cell": "grow", "code": "b.append(3)", "reads": {"variables": ["a", "b"]}, "changes": {"variables": ["a", "b"]}}`
    expect compare(
      "--var a",
      [make_a, alias_b, grow],
      [("make", "a = [2, 1]"), ("grow", "b.append(3)")],
    )
      == CommandResult {
        exit_code: 1,
        stdout: """
          Run from the top, the notebook would not make variable a in the same way.

          The notebook would stop at cell 2 (grow), since no cell above it sets variable b.

          Run 2 (cell alias) is no longer in the notebook:
            - b = a

          Cell 2 (grow) would read variable b before anything has set it.
            Run 3 read it from run 2 (cell alias), which is no longer in the notebook.

          """,
      }
  })
}

test "nor is it taken to be changed in place" with scenarios {
  with_example(() => {
    sort = `{"event": "run", "cell": "sort", "code": "a = sorted(a)", "reads": {"variables": ["a"]}, "changes": {"variables": ["a"]}}`
    use = `{"event": "run", "cell": "use", "code": "r = str(b)", "reads": {"variables": ["b"]}, "changes": {"variables": ["r"]}}`
    expect compare(
      "--var r",
      [make_a, sort, make_a, alias_b, use],
      [
        ("make", "a = [2, 1]"),
        ("alias", "b = a"),
        ("sort", "a = sorted(a)"),
        ("use", "r = str(b)"),
      ],
    ) == same("variable r")
  })
}
