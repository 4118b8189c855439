// Values that a run changes in place, and the other variables that hold them.
import server/scenarios { CommandResult, run_command }
import ../main { compare, same, with_example, write_log }

const make_a =
  `{"event": "run", "cell": "make", "code": "a = [2, 1]", "changes": {"variables": ["a"]}}`

const alias_b = `{"event": "run", "cell": "alias", "code": "b = a", "reads": {"variables": ["a"]}, "changes": {"variables": ["b"]}}`

test "a variable that a handwritten run reads and changes is no mere holder" with scenarios {
  with_example(() => {
    grow = `{"event": "run", "cell": "grow", "code": "b.append(3)", "reads": {"variables": ["a", "b"]}, "changes": {"variables": ["a", "b"]}}`
    expect compare(
      "--var a",
      [make_a, alias_b, grow],
      [("make", "a = [2, 1]"), ("grow", "b.append(3)")],
    )
      == CommandResult {
        exit_code: 1,
        stdout: """
          Run from the top, the notebook would not make variable a in the same way.

          The notebook would stop at cell 2 (grow), since no cell above it sets variable b.

          Run 2 (cell alias) is no longer in the notebook:
            - b = a

          Cell 2 (grow) would read variable b before anything has set it.
            Run 3 read it from run 2 (cell alias), which is no longer in the notebook.

          """,
      }
  })
}

test "nor is it taken to be changed in place" with scenarios {
  with_example(() => {
    sort = `{"event": "run", "cell": "sort", "code": "a = sorted(a)", "reads": {"variables": ["a"]}, "changes": {"variables": ["a"]}}`
    use = `{"event": "run", "cell": "use", "code": "r = str(b)", "reads": {"variables": ["b"]}, "changes": {"variables": ["r"]}}`
    expect compare(
      "--var r",
      [make_a, sort, make_a, alias_b, use],
      [
        ("make", "a = [2, 1]"),
        ("alias", "b = a"),
        ("sort", "a = sorted(a)"),
        ("use", "r = str(b)"),
      ],
    ) == same("variable r")
  })
}

test "a trace says that a holder was changed in place, and leaves out a run that only looked"
    with scenarios {
  with_example(() => {
    write_log([
      `{"event": "run", "cell": "load", "code": "a = [1]", "changes": {"variables": ["a"]}}`,
      `{"event": "run", "cell": "alias", "code": "b = a", "reads": {"variables": ["a"]}, "changes": {"variables": ["b"]}}`,
      `{"event": "run", "cell": "grow", "code": "a.append(2)", "reads": {"variables": ["a"]}, "changes": {"variables": ["a", "b"]}, "holders": ["b"], "in_place": ["a"]}`,
      `{"event": "run", "cell": "look", "code": "print(a)", "reads": {"variables": ["a"]}}`,
      `{"event": "run", "cell": "use", "code": "r = str(b)", "reads": {"variables": ["b"]}, "changes": {"variables": ["r"]}}`,
    ])

    expect run_command("trace log --var r") == CommandResult {
      stdout: """
        Variable r came from run 5 (cell use). Repeating it takes 4 of the log's 5 runs.

        Run 1 (cell load)
          | a = [1]
          changed variable a

        Run 2 (cell alias)
          | b = a
          read variable a from run 1 (cell load)
          changed variable b

        Run 3 (cell grow)
          | a.append(2)
          read variable a from run 1 (cell load)
          changed variable a, variable b

        Run 5 (cell use)
          | r = str(b)
          read variable b from run 3 (cell grow), which changed it in place
          changed variable r

        """,
    }
  })
}

test "a change in place is in doubt if it may reach a variable that wasn't there before"
    with scenarios {
  with_example(() => {
    log: List<Str> = [
      `{"event": "run", "cell": "load", "code": "a = [1]", "changes": {"variables": ["a"]}}`,
      `{"event": "run", "cell": "grow", "code": "a.append(2)", "reads": {"variables": ["a"]}, "changes": {"variables": ["a"]}, "in_place": ["a"]}`,
      `{"event": "restart"}`,
      `{"event": "run", "cell": "load", "code": "a = [1]", "changes": {"variables": ["a"]}}`,
      `{"event": "run", "cell": "alias", "code": "b = a", "reads": {"variables": ["a"]}, "changes": {"variables": ["b"]}}`,
      `{"event": "run", "cell": "use", "code": "r = str(b)", "reads": {"variables": ["b"]}, "changes": {"variables": ["r"]}}`,
    ]
    cells: List<(Str, Str)> = [
      ("load", "a = [1]"),
      ("alias", "b = a"),
      ("grow", "a.append(2)"),
      ("use", "r = str(b)"),
    ]

    expect compare("--var r", log, cells) == CommandResult {
      exit_code: 3,
      stdout: """
        The log can't tell whether the notebook, run from the top, would repeat variable r.

        The log doesn't show what these cells would do:
          Cell 3 (grow) changes a value in place, which may reach variable b, and hasn't run with that as it would be here. It's taken to be like run 2.

        """,
    }
  })
}
