// The verdicts of `compare`, and what it says that they rest on.
import server/scenarios { CommandResult, run_command, write_file }
import ../main { compare, same, with_example }
import ./lines { replace_raw, stage_raw }

const example_comparison: [u8] = embed "../../test/expected/compare.txt"

test "compare explains the differences, and its exit code is the verdict" with scenarios {
  with_example(() => {
    different = run_command("compare log notebook --file clean.csv")
    expect different.stdout.bytes == example_comparison and different.exit_code == 1
    expect run_command("compare log notebook --run 2").exit_code == 0
    expect run_command("compare log notebook --var limit").exit_code == 3

    write_file("short", `{"cells": [{"cell_type": "code", "source": "limit = 250"}]}`)
    expect run_command("compare log short --var limit").exit_code == 0

    write_file(
      "new",
      `{"cells": [{"cell_type": "code", "source": "limit = 250"}, {"cell_type": "code", "source": "f()"}]}`,
    )
    expect run_command("compare log new --var limit").exit_code == 3
  })
}

const limit_log: List<Str> = [
  `{"event": "run", "cell": "limit", "code": "limit = 250", "changes": {"variables": ["limit"]}}`,
  `{"event": "run", "cell": "use", "code": "y = limit + 1", "reads": {"variables": ["limit"]}, "changes": {"variables": ["y"]}}`,
  `{"event": "run", "cell": "z", "code": "z = 3", "changes": {"variables": ["z"]}}`,
]

const new_limit: (Str, Str) = ("cfg", "limit = 250\nother = 1")
const use_limit: (Str, Str) = ("use", "y = limit + 1")
const set_z: (Str, Str) = ("z", "z = 3")

test "a cell only may stop, if a new cell above it could set its variable" with scenarios {
  with_example(() => {
    expect compare("--var z", limit_log, [new_limit, use_limit, set_z]) == CommandResult {
      exit_code: 3,
      stdout: """
        The log can't tell whether the notebook, run from the top, would repeat variable z.

        The notebook may stop at cell 2 (use), unless a cell above it sets variable limit.

        The log doesn't show what these cells would do:
          Cell 1 (cfg) has never run. It's taken to change nothing.

        """,
    }
  })
}

test "it would stop, if the new cell is below it" with scenarios {
  with_example(() => {
    expect compare("--var z", limit_log, [use_limit, new_limit, set_z]) == CommandResult {
      exit_code: 1,
      stdout: """
        Run from the top, the notebook would not make variable z in the same way, as far as the log shows.

        The notebook would stop at cell 1 (use), since no cell above it sets variable limit.

        The log doesn't show what these cells would do:
          Cell 2 (cfg) has never run. It's taken to change nothing.

        """,
    }
  })
}

test "a cell that has failed only may stop, if there's a new cell above it" with scenarios {
  with_example(() => {
    failed = `{"event": "run", "cell": "use", "code": "import helper", "error": "ModuleNotFoundError: No module named 'helper'"}`
    setup = ("setup", "import sys\nsys.path.append('lib')")
    use = ("use", "import helper")
    expect compare("--var z", [failed, limit_log[2]], [setup, use, set_z]) == CommandResult {
      exit_code: 3,
      stdout: """
        The log can't tell whether the notebook, run from the top, would repeat variable z.

        The notebook may stop at cell 2 (use). With the same inputs, run 1 failed:
          ModuleNotFoundError: No module named 'helper'

        The log doesn't show what these cells would do:
          Cell 1 (setup) has never run. It's taken to change nothing.

        """,
    }
  })
}

test "a built-in that a cell above replaces is a new input, if the log lists it" with scenarios {
  with_example(() => {
    (field, is_above) = each(
      ("", false),
      ("", true),
      (`, "defaults": ["sum"]`, false),
      (`, "defaults": ["sum"]`, true),
    )
    log: List<Text> = [
      `{"event": "run", "cell": "data", "code": "xs = [1, 2]", "changes": {"variables": ["xs"]}}`,
      `{"event": "run", "cell": "total", "code": "r = sum(xs)", "reads": {"variables": ["xs"]}, "changes": {"variables": ["r"]}`
        + field
        + "}",
      `{"event": "run", "cell": "zero", "code": "sum = 0", "changes": {"variables": ["sum"]}}`,
    ]

    var cells: List<(Str, Str)> = [
      ("data", "xs = [1, 2]"),
      ("total", "r = sum(xs)"),
      ("zero", "sum = 0"),
    ]
    if is_above { cells.swap(1, 2) }

    compared = compare("--var r", log.map(line => line[..]), cells)
    expect not run_command("trace log --var r").stdout.contains("variable sum")
    expect compared
      == if is_above and field != "" {
        CommandResult {
          exit_code: 3,
          stdout: """
            The log can't tell whether the notebook, run from the top, would repeat variable r.

            The log doesn't show what these cells would do:
              Cell 3 (total) would read variable sum from cell 2 (zero), where run 2 used Python's own. It's taken to finish as before.

            """,
        }
      } else {
        same("variable r")
      }
  })
}

const count_staged = `{"event": "run", "cell": "count", "code": "n = len(open('staged.csv').read())", "reads": {"files": ["staged.csv"]}, "changes": {"variables": ["n"]}}`

fn staged_is_left_by(run: Int) -> Text {
  "File staged.csv is still as run {run} left it. No cell writes it before cell 1 (count) reads it."
}

test "compare assumes nothing of a version that an outside change replaced" with scenarios {
  with_example(() => {
    cells: List<(Str, Str)> = [("count", "n = len(open('staged.csv').read())")]
    expect compare("--var n", [stage_raw, count_staged, replace_raw], cells)
      == same("variable n", assuming: [staged_is_left_by(1)])
    expect compare("--var n", [stage_raw, replace_raw, stage_raw, count_staged], cells)
      == same("variable n", assuming: ["File raw.csv hasn't changed again.", staged_is_left_by(2)])
    expect compare("--var n", [stage_raw, replace_raw, stage_raw, count_staged, replace_raw], cells)
      == same("variable n", assuming: [staged_is_left_by(2)])
  })
}

test "compare assumes nothing of a version that a run replaced" with scenarios {
  with_example(() => {
    log: List<Str> = [
      stage_raw,
      `{"event": "run", "cell": "count", "code": "n = len(open('staged.csv').read() + open('more.csv').read())", "reads": {"files": ["staged.csv", "more.csv"]}, "changes": {"variables": ["n"]}}`,
      `{"event": "run", "cell": "wipe", "code": "open('raw.csv', 'w').close()", "changes": {"files": ["raw.csv"]}}`,
    ]
    count = "n = len(open('staged.csv').read() + open('more.csv').read())"
    expect compare("--var n", log, [("count", count)])
      == same("variable n", assuming: ["File more.csv hasn't changed.", staged_is_left_by(1)])
  })
}

test "a cell with new inputs doesn't matter below a fixed variable that it can't set"
    with scenarios {
  with_example(() => {
    log: List<Str> = [
      `{"event": "run", "cell": "n", "code": "n = 1", "changes": {"variables": ["n"]}, "fixed": ["n"], "could_set": ["n"]}`,
      `{"event": "run", "cell": "half", "code": "h = n / 2", "reads": {"variables": ["n"]}, "changes": {"variables": ["h"]}, "fixed": ["h"], "could_set": ["h"]}`,
      `{"event": "run", "cell": "n", "code": "n = 2", "changes": {"variables": ["n"]}, "fixed": ["n"], "could_set": ["n"]}`,
      `{"event": "run", "cell": "use", "code": "r = str(n)", "reads": {"variables": ["n"]}, "changes": {"variables": ["r"]}, "fixed": ["r"], "could_set": ["r"]}`,
    ]
    cells: List<(Str, Str)> = [("n", "n = 2"), ("use", "r = str(n)"), ("half", "h = n / 2")]

    expect compare("--var r", log, cells) == same("variable r")
  })
}

test "a run that found a folder there counts as one that made it if missing" with scenarios {
  with_example(() => {
    log: List<Str> = [
      `{"event": "run", "cell": "folder", "code": "import os; os.makedirs('out', exist_ok=True)", "changes": {"variables": ["os"], "files": ["out"]}, "if_missing": ["out"]}`,
      `{"event": "run", "cell": "use", "code": "r = os.path.join('out', 'a.csv')", "reads": {"variables": ["os"]}, "changes": {"variables": ["r"]}}`,
      `{"event": "run", "cell": "folder", "code": "import os; os.makedirs('out', exist_ok=True)", "changes": {"variables": ["os"]}}`,
    ]
    cells: List<(Str, Str)> = [
      ("folder", "import os; os.makedirs('out', exist_ok=True)"),
      ("use", "r = os.path.join('out', 'a.csv')"),
    ]

    expect compare("--var r", log, cells) == same("variable r")
  })
}
