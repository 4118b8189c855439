// These tests run the real main on a simulated machine.
import json
import server/scenarios { CommandResult, run_command, start_command, write_file }

const example_log: [u8] = embed "../examples/heights.jsonl"
const example_notebook: [u8] = embed "../examples/heights.ipynb"

// Runs a test's commands on a machine that has the example's files.
fn with_example(scene: fn()) {
  scenarios.run(main, autostart: false, () => {
    write_file("log", example_log)
    write_file("notebook", example_notebook)
    scene()
  })
}

fn refusal(message: Str) -> CommandResult {
  CommandResult { exit_code: 2, stderr: "howmade: {message}\n" }
}

fn write_log(lines: [Str]) { write_file("log", lines.join("\n") + "\n") }

// Compares a result, such as "--var x", with a notebook whose cells have these ids and texts.
fn compare(result: Str, log: [Str], cells: [(Str, Str)]) -> CommandResult {
  write_log(log)
  objects = cells.map(
    ((id, text)) => `{"cell_type": "code", "id": "` + id + `", "source": ` + json.encode(text) + "}"
  )
  write_file("notebook", `{"nbformat": 4, "cells": [` + objects.join(", ") + "]}")
  run_command("compare log notebook {result}")
}

// What `compare` answers if the notebook would repeat a result, such as "variable x".
fn same(result: Str, assuming: [Text] = []) -> CommandResult {
  var stdout = "Run from the top, the notebook would make {result} from the same code and inputs.\n"
  if not assuming.is_empty() { stdout += "\nThis assumes that:\n" }
  for line in assuming { stdout += "  {line}\n" }
  CommandResult { stdout }
}

const example_runs: [u8] = embed "../test/expected/runs.txt"

test "runs lists the log" with scenarios {
  with_example(() => { expect run_command("runs log").stdout.bytes == example_runs })
}

const example_trace: [u8] = embed "../test/expected/trace.txt"

test "trace shows the runs behind a file" with scenarios {
  with_example(() => {
    expect run_command("trace log notebook --file ./clean.csv").stdout.bytes == example_trace
  })
}

test "trace takes a variable, an earlier value or a run" with scenarios {
  with_example(() => {
    expect run_command("trace log --var cm").stdout.starts_with("Variable cm came from run 12 ")
    expect run_command("trace log --var cm --after 9").stdout
      .starts_with("Variable cm came from run 8 ")
    expect run_command("trace log --run 7").stdout.starts_with("This is run 7 (cell peek). ")
  })
}

test "a result that the log doesn't have is refused" with scenarios {
  with_example(() => {
    expect run_command("trace log --file raw.csv") == refusal("no run changed file raw.csv")
    expect run_command("trace log --var cm --after 7")
      == refusal("no run up to run 7 changed variable cm")
    expect run_command("trace log --var rows --after 5")
      == refusal("variable rows was lost in a restart. For its last value, use --after 3")
    expect run_command("trace log --run 13") == refusal("there is no run 13: the log has 12 runs")
  })
}

test "exactly one result has to be chosen" with scenarios {
  with_example(() => {
    expect run_command("trace log").stderr.contains("choose the result with one of")
    expect run_command("trace log --var cm --run 1").stderr
      .contains("choose the result with one of")
    expect run_command("trace log --run 2 --after 1").stderr.contains("--after goes with")
  })
}

test "replay gives its cautions in the script and on standard error" with scenarios {
  with_example(() => {
    write_file(
      "in-place",
      `{"event": "run", "code": "f()", "reads": {"files": ["a"]}, "changes": {"files": ["a"]}}`,
    )

    caution = "The replay needs the original file a, but run 1 has changed it.\n"
    replay = run_command("replay in-place --file a")
    expect replay.exit_code == 0 and replay.stdout.contains("# Caution: {caution}")
    expect replay.stderr == "howmade: caution: {caution}"
  })
}

test "trace and replay both give their cautions" with scenarios {
  with_example(() => {
    lines: List<Text> = [
      `{"event": "run", "code": "f()", "reads": {"variables": ["x"], "files": ["in"]},`
        + ` "changes": {"files": ["out"]}, "error": "KeyboardInterrupt"}`,
      `{"event": "run", "code": "g()", "changes": {"files": ["in", "out"]}}`,
    ]
    write_file("risky", lines.join("\n"))

    cautions: List<Str> = [
      "The replay needs the original file in, but run 2 has changed it.",
      "Run 1 read variable x, which no run had set since the interpreter started.",
      "Run 1 was interrupted by hand, and the replay can't stop at the same point.",
      "The replay overwrites file out, which run 2 has changed since.",
    ]

    trace = run_command("trace risky --file out --after 1")
    expect trace.exit_code == 0 and trace.stdout.contains("  read variable x unset\n")
    expect trace.stdout.ends_with("\n\n" + cautions.map(line => "Caution: {line}\n").join(""))

    replay = run_command("replay risky --file out --after 1")
    expect replay.exit_code == 0
    expect replay.stdout.contains(
      "# It reads file in.\n" + cautions.map(line => "# Caution: {line}\n").join("")
    )
    expect replay.stderr == cautions.map(line => "howmade: caution: {line}\n").join("")
  })
}

test "replay says if a copy of the folder wouldn't protect a file" with scenarios {
  with_example(() => {
    write_file("up", `{"event": "run", "code": "f()", "changes": {"files": ["../data/a.csv"]}}`)
    expect run_command("replay up --run 1").stderr
      == "howmade: caution: The replay writes file ../data/a.csv, which a copy of the notebook's folder may not protect.\n"
  })
}

test "replay marks the runs whose text has left the notebook" with scenarios {
  with_example(() => {
    script = run_command("replay log notebook --file clean.csv").stdout
    expect script.contains("# Run 3 (cell dedupe), since deleted\nrun(3, r'''\nrows = sorted(")
    expect script.contains("# Run 8 (cell convert), since edited\n")
    expect not script.contains("isdigit")
  })
}

test "a log without ids is listed and traced" with scenarios {
  with_example(() => {
    write_file("plain", `{"event": "run", "code": "f()"}` + "\n" + `{"event": "restart"}`)
    expect run_command("runs plain").stdout.lines().map(line => line.words().list().join(" "))
      == ["Run Cell Changed Code", "1 f()", "(restart)"]
    expect run_command("trace plain notebook --run 1").stdout
      .contains("\nRun 1, since edited or deleted\n")
  })
}

test "a damaged notebook is refused" with scenarios {
  with_example(() => {
    write_file("bad", "\{}")
    expect run_command("trace log bad --run 1")
      == refusal(`bad isn't a notebook: "cells": is needed`)
  })
}

const example_comparison: [u8] = embed "../test/expected/compare.txt"

test "compare explains the differences, and its exit code is the verdict" with scenarios {
  with_example(() => {
    different = run_command("compare log notebook --file clean.csv")
    expect different.stdout.bytes == example_comparison and different.exit_code == 1
    expect run_command("compare log notebook --run 2").exit_code == 0
    expect run_command("compare log notebook --var limit").exit_code == 3

    write_file("short", `{"cells": [{"cell_type": "code", "source": "limit = 250"}]}`)
    expect run_command("compare log short --var limit").exit_code == 0

    write_file(
      "new",
      `{"cells": [{"cell_type": "code", "source": "limit = 250"}, {"cell_type": "code", "source": "f()"}]}`,
    )
    expect run_command("compare log new --var limit").exit_code == 3
  })
}

test "a missing or damaged log is refused" with scenarios {
  with_example(() => {
    write_file("bad", `{"event": "restart"}` + "\n" + `{"event": "run"}`)
    expect run_command("runs x") == refusal(`"x": no such file or folder`)
    expect run_command("runs bad") == refusal(`bad, line 2: "code": is needed`)
  })
}

test "a reader that goes away ends the tool with 141" with scenarios {
  with_example(() => {
    process = start_command("runs log")
    process.close_output()
    expect process.wait_for_exit(1m) == 141
  })
}

const in_folder_p = `{"event": "folder", "path": "/p"}`
const save_by_full_name = `{"event": "run", "cell": "save", "code": "open('/p/a.csv', 'w').write('1')", "changes": {"files": ["/p/a.csv"]}}`
const load_by_short_name = `{"event": "run", "cell": "load", "code": "x = open('a.csv').read()", "reads": {"files": ["a.csv"]}, "changes": {"variables": ["x"]}}`

test "given the folder, trace ties a file's relative name to its absolute one" with scenarios {
  with_example(() => {
    write_log([in_folder_p, save_by_full_name, load_by_short_name])
    expect run_command("trace log --var x") == CommandResult {
      stdout: """
        Variable x came from run 2 (cell load). Repeating it takes 2 of the log's 2 runs.

        Run 1 (cell save)
          | open('/p/a.csv', 'w').write('1')
          changed file a.csv

        Run 2 (cell load)
          | x = open('a.csv').read()
          read file a.csv from run 1 (cell save)
          changed variable x

        Caution: The replay writes file a.csv, which a copy of the notebook's folder may not protect.

        """,
    }
  })
}

test "given the folder, compare finds an edit behind a file's other name" with scenarios {
  with_example(() => {
    edited = save_by_full_name.replace("'1'", "'2'")
    log: List<Str> = [in_folder_p, save_by_full_name, load_by_short_name, edited]
    cells: List<(Str, Str)> = [
      ("save", "open('/p/a.csv', 'w').write('2')"),
      ("load", "x = open('a.csv').read()"),
    ]

    expect compare("--var x", log, cells) == CommandResult {
      exit_code: 1,
      stdout: """
        Run from the top, the notebook would not make variable x in the same way.

        Cell 1 (save) has been edited since run 1:
          - open('/p/a.csv', 'w').write('1')
          + open('/p/a.csv', 'w').write('2')

        """,
    }
  })
}

test "--file starts from the folder, and a file outside it has its absolute name" with scenarios {
  with_example(() => {
    write_log([
      "",
      `{"event": "folder", "path": "/p/"}`,
      `{"event": "run", "cell": "stage", "code": "open('/d/b.csv', 'w').write(open('/pq/raw.csv').read())", "reads": {"files": ["/pq/raw.csv"]}, "changes": {"files": ["/d/b.csv"]}}`,
      `{"event": "restart"}`,
      `{"event": "run", "cell": "fetch", "code": "open('raw.csv', 'w').write(open('../d/b.csv').read())", "reads": {"files": ["../d/b.csv"]}, "changes": {"files": ["raw.csv"]}}`,
    ])

    expect run_command("trace log --file ../p/raw.csv") == CommandResult {
      stdout: """
        File raw.csv came from run 2 (cell fetch). Repeating it takes 2 of the log's 2 runs.

        Run 1 (cell stage)
          | open('/d/b.csv', 'w').write(open('/pq/raw.csv').read())
          read file /pq/raw.csv as it was before the log began
          changed file /d/b.csv

        Restart

        Run 2 (cell fetch)
          | open('raw.csv', 'w').write(open('../d/b.csv').read())
          read file /d/b.csv from run 1 (cell stage)
          changed file raw.csv

        Caution: The replay writes file /d/b.csv, which a copy of the notebook's folder may not protect.

        """,
    }
  })
}

test "a folder that isn't on the first line is refused" with scenarios {
  with_example(() => {
    write_log([load_by_short_name, in_folder_p])
    expect run_command("runs log") == refusal("log, line 2: the folder has to be on the first line")
  })
}

test "without the folder, every command refuses two names that may be one file" with scenarios {
  with_example(() => {
    write_log([save_by_full_name, load_by_short_name])
    command =
      each("runs log", "trace log --var x", "replay log --var x", "compare log notebook --var x")

    expect run_command(command) == refusal(
      "log: file /p/a.csv and file a.csv may be the same. Give the notebook's folder on the log's first line, as "
        + `{"event": "folder", "path": "/its/full/path"}`
    )
  })
}

const limit_log: List<Str> = [
  `{"event": "run", "cell": "limit", "code": "limit = 250", "changes": {"variables": ["limit"]}}`,
  `{"event": "run", "cell": "use", "code": "y = limit + 1", "reads": {"variables": ["limit"]}, "changes": {"variables": ["y"]}}`,
  `{"event": "run", "cell": "z", "code": "z = 3", "changes": {"variables": ["z"]}}`,
]

const new_limit: (Str, Str) = ("cfg", "limit = 250\nother = 1")
const use_limit: (Str, Str) = ("use", "y = limit + 1")
const set_z: (Str, Str) = ("z", "z = 3")

test "a cell only may stop, if a new cell above it could set its variable" with scenarios {
  with_example(() => {
    expect compare("--var z", limit_log, [new_limit, use_limit, set_z]) == CommandResult {
      exit_code: 3,
      stdout: """
        The log can't tell whether the notebook, run from the top, would repeat variable z.

        The notebook may stop at cell 2 (use), unless a cell above it sets variable limit.

        The log doesn't show what these cells would do:
          Cell 1 (cfg) has never run. It's taken to change nothing.

        """,
    }
  })
}

test "it would stop, if the new cell is below it" with scenarios {
  with_example(() => {
    expect compare("--var z", limit_log, [use_limit, new_limit, set_z]) == CommandResult {
      exit_code: 1,
      stdout: """
        Run from the top, the notebook would not make variable z in the same way, as far as the log shows.

        The notebook would stop at cell 1 (use), since no cell above it sets variable limit.

        The log doesn't show what these cells would do:
          Cell 2 (cfg) has never run. It's taken to change nothing.

        """,
    }
  })
}

test "a cell that has failed only may stop, if there's a new cell above it" with scenarios {
  with_example(() => {
    failed = `{"event": "run", "cell": "use", "code": "import helper", "error": "ModuleNotFoundError: No module named 'helper'"}`
    setup = ("setup", "import sys\nsys.path.append('lib')")
    use = ("use", "import helper")
    expect compare("--var z", [failed, limit_log[2]], [setup, use, set_z]) == CommandResult {
      exit_code: 3,
      stdout: """
        The log can't tell whether the notebook, run from the top, would repeat variable z.

        The notebook may stop at cell 2 (use). With the same inputs, run 1 failed:
          ModuleNotFoundError: No module named 'helper'

        The log doesn't show what these cells would do:
          Cell 1 (setup) has never run. It's taken to change nothing.

        """,
    }
  })
}

const load_text = `{"event": "run", "cell": "load", "code": "text = open('raw.csv').read()", "reads": {"files": ["raw.csv"]}, "changes": {"variables": ["text"]}}`
const save_text = `{"event": "run", "cell": "save", "code": "open('clean.csv', 'w').write(text)", "reads": {"variables": ["text"]}, "changes": {"files": ["clean.csv"]}}`
const count_clean = `{"event": "run", "cell": "count", "code": "n = len(open('clean.csv').read())", "reads": {"files": ["clean.csv"]}, "changes": {"variables": ["n"]}}`

test "runs lists an outside change, without a number" with scenarios {
  with_example(() => {
    write_log([
      in_folder_p,
      load_text,
      save_text,
      `{"event": "restart"}`,
      `{"event": "outside", "files": ["raw.csv", "/p/clean.csv"]}`,
      load_text,
    ])
    expect run_command("runs log") == CommandResult {
      stdout: """
        Run  Cell       Changed             Code
          1  load       text                text = open('raw.csv').read()
          2  save       clean.csv           open('clean.csv', 'w').write(text)
             (restart)
             (outside)  clean.csv, raw.csv
          3  load       text                text = open('raw.csv').read()

        """,
    }
  })
}

test "trace ties a read to an outside change, across a restart" with scenarios {
  with_example(() => {
    write_log([
      in_folder_p,
      load_text,
      save_text,
      `{"event": "outside", "files": ["/p/clean.csv"]}`,
      `{"event": "restart"}`,
      count_clean,
    ])
    expect run_command("trace log --var n") == CommandResult {
      stdout: """
        Variable n came from run 3 (cell count). Repeating it takes 1 of the log's 3 runs.

        Run 3 (cell count)
          | n = len(open('clean.csv').read())
          read file clean.csv as changed outside the notebook after run 2
          changed variable n

        """,
    }
  })
}

test "a file that was last changed outside is refused" with scenarios {
  with_example(() => {
    write_log([
      load_text,
      save_text,
      `{"event": "outside", "files": ["raw.csv", "clean.csv"]}`,
      count_clean,
    ])
    command = each("trace log", "replay log", "compare log notebook")
    expect run_command("{command} --file clean.csv") == refusal(
      "file clean.csv was last changed outside the notebook. For a run's last version, use --after 2"
    )
    expect run_command("{command} --file raw.csv")
      == refusal("file raw.csv was last changed outside the notebook")
  })
}

test "--after comes before an outside change, which gets its cautions" with scenarios {
  with_example(() => {
    write_log([
      load_text,
      save_text,
      `{"event": "outside", "files": ["raw.csv", "clean.csv"]}`,
      count_clean,
    ])
    expect run_command("trace log --file clean.csv --after 2") == CommandResult {
      stdout: """
        File clean.csv came from run 2 (cell save). Repeating it takes 2 of the log's 3 runs.

        Run 1 (cell load)
          | text = open('raw.csv').read()
          read file raw.csv as it was before the log began
          changed variable text

        Run 2 (cell save)
          | open('clean.csv', 'w').write(text)
          read variable text from run 1 (cell load)
          changed file clean.csv

        Caution: The replay needs the original file raw.csv, but it was changed outside the notebook after run 2.
        Caution: The replay overwrites file clean.csv, which was changed outside the notebook after run 2.

        """,
    }
  })
}

test "each version that's gone gets a caution, which names the latest change" with scenarios {
  with_example(() => {
    write_log([
      load_text,
      `{"event": "outside", "files": ["raw.csv"]}`,
      `{"event": "run", "cell": "more", "code": "text += open('raw.csv').read()", "reads": {"variables": ["text"], "files": ["raw.csv"]}, "changes": {"variables": ["text"]}}`,
      `{"event": "run", "cell": "wipe", "code": "open('raw.csv', 'w').close()", "changes": {"files": ["raw.csv"]}}`,
    ])
    expect run_command("trace log --var text") == CommandResult {
      stdout: """
        Variable text came from run 2 (cell more). Repeating it takes 2 of the log's 3 runs.

        Run 1 (cell load)
          | text = open('raw.csv').read()
          read file raw.csv as it was before the log began
          changed variable text

        Run 2 (cell more)
          | text += open('raw.csv').read()
          read variable text from run 1 (cell load)
          read file raw.csv as changed outside the notebook after run 1
          changed variable text

        Caution: The replay needs the original file raw.csv, but run 3 has changed it.
        Caution: The replay needs file raw.csv as changed outside the notebook after run 1, but run 3 has changed it.

        """,
    }
  })
}

const load_cell: (Str, Str) = ("load", "text = open('raw.csv').read()")

const save_cell: (Str, Str) = ("save", "open('clean.csv', 'w').write(text)")

const count_cell: (Str, Str) = ("count", "n = len(open('clean.csv').read())")

test "compare finds that a cell would read a newer version" with scenarios {
  with_example(() => {
    log: List<Str> = [load_text, save_text, `{"event": "outside", "files": ["raw.csv"]}`]
    expect compare("--file clean.csv", log, [load_cell, save_cell]) == CommandResult {
      exit_code: 1,
      stdout: """
        Run from the top, the notebook would not make file clean.csv in the same way.

        Cell 1 (load) would read file raw.csv as changed outside the notebook after run 2.
          Run 1 read it as it was before the log began.

        """,
    }
  })
}

test "compare finds no difference once the cells have run on the new version" with scenarios {
  with_example(() => {
    log: List<Str> = [
      load_text,
      save_text,
      `{"event": "outside", "files": ["raw.csv"]}`,
      load_text,
      save_text,
    ]
    expect compare("--file clean.csv", log, [load_cell, save_cell])
      == same("file clean.csv", assuming: ["File raw.csv hasn't changed again."])
  })
}

test "compare finds that a cell would overwrite the outside version" with scenarios {
  with_example(() => {
    log: List<Str> = [
      load_text,
      save_text,
      `{"event": "outside", "files": ["clean.csv"]}`,
      count_clean,
    ]
    expect compare("--var n", log, [load_cell, save_cell, count_cell]) == CommandResult {
      exit_code: 1,
      stdout: """
        Run from the top, the notebook would not make variable n in the same way.

        Cell 3 (count) would read file clean.csv from cell 2 (save).
          Run 3 read it as changed outside the notebook after run 2.

        """,
    }
  })
}

test "record prints a script that names the log, and doesn't make it" with scenarios {
  with_example(() => {
    printed = run_command("record new.jsonl")
    expect printed.exit_code == 0 and printed.stdout.contains("'LOG': 'new.jsonl'")
    expect scenarios.read_file("new.jsonl") is none
  })
}

const stage_raw = `{"event": "run", "cell": "stage", "code": "open('staged.csv', 'w').write(open('raw.csv').read())", "reads": {"files": ["raw.csv"]}, "changes": {"files": ["staged.csv"]}}`
const count_staged = `{"event": "run", "cell": "count", "code": "n = len(open('staged.csv').read())", "reads": {"files": ["staged.csv"]}, "changes": {"variables": ["n"]}}`
const replace_raw = `{"event": "outside", "files": ["raw.csv"]}`

fn staged_is_left_by(run: Int) -> Text {
  "File staged.csv is still as run {run} left it. No cell writes it before cell 1 (count) reads it."
}

test "compare assumes nothing of a version that an outside change replaced" with scenarios {
  with_example(() => {
    cells: List<(Str, Str)> = [("count", "n = len(open('staged.csv').read())")]
    expect compare("--var n", [stage_raw, count_staged, replace_raw], cells)
      == same("variable n", assuming: [staged_is_left_by(1)])
    expect compare("--var n", [stage_raw, replace_raw, stage_raw, count_staged], cells)
      == same("variable n", assuming: ["File raw.csv hasn't changed again.", staged_is_left_by(2)])
    expect compare("--var n", [stage_raw, replace_raw, stage_raw, count_staged, replace_raw], cells)
      == same("variable n", assuming: [staged_is_left_by(2)])
  })
}

test "compare assumes nothing of a version that a run replaced" with scenarios {
  with_example(() => {
    log: List<Str> = [
      stage_raw,
      `{"event": "run", "cell": "count", "code": "n = len(open('staged.csv').read() + open('more.csv').read())", "reads": {"files": ["staged.csv", "more.csv"]}, "changes": {"variables": ["n"]}}`,
      `{"event": "run", "cell": "wipe", "code": "open('raw.csv', 'w').close()", "changes": {"files": ["raw.csv"]}}`,
    ]
    count = "n = len(open('staged.csv').read() + open('more.csv').read())"
    expect compare("--var n", log, [("count", count)])
      == same("variable n", assuming: ["File more.csv hasn't changed.", staged_is_left_by(1)])
  })
}

const make_a =
  `{"event": "run", "cell": "make", "code": "a = [2, 1]", "changes": {"variables": ["a"]}}`

const alias_b = `{"event": "run", "cell": "alias", "code": "b = a", "reads": {"variables": ["a"]}, "changes": {"variables": ["b"]}}`

test "a variable that a handwritten run reads and changes is no mere holder" with scenarios {
  with_example(() => {
    grow = `{"event": "run", "cell": "grow", "code": "b.append(3)", "reads": {"variables": ["a", "b"]}, "changes": {"variables": ["a", "b"]}}`
    expect compare(
      "--var a",
      [make_a, alias_b, grow],
      [("make", "a = [2, 1]"), ("grow", "b.append(3)")],
    )
      == CommandResult {
        exit_code: 1,
        stdout: """
          Run from the top, the notebook would not make variable a in the same way.

          The notebook would stop at cell 2 (grow), since no cell above it sets variable b.

          Run 2 (cell alias) is no longer in the notebook:
            - b = a

          Cell 2 (grow) would read variable b before anything has set it.
            Run 3 read it from run 2 (cell alias), which is no longer in the notebook.

          """,
      }
  })
}

test "nor is it taken to be changed in place" with scenarios {
  with_example(() => {
    sort = `{"event": "run", "cell": "sort", "code": "a = sorted(a)", "reads": {"variables": ["a"]}, "changes": {"variables": ["a"]}}`
    use = `{"event": "run", "cell": "use", "code": "r = str(b)", "reads": {"variables": ["b"]}, "changes": {"variables": ["r"]}}`
    expect compare(
      "--var r",
      [make_a, sort, make_a, alias_b, use],
      [
        ("make", "a = [2, 1]"),
        ("alias", "b = a"),
        ("sort", "a = sorted(a)"),
        ("use", "r = str(b)"),
      ],
    ) == same("variable r")
  })
}

const stage_text = `{"event": "run", "cell": "stage", "code": "open('staged.csv', 'w').write(text.upper())", "reads": {"variables": ["text"]}, "changes": {"files": ["staged.csv"]}}`
const reload_rows = `{"event": "run", "cell": "reload", "code": "rows = open('staged.csv').readlines()", "reads": {"files": ["staged.csv"]}, "changes": {"variables": ["rows"]}}`
const save_rows = `{"event": "run", "cell": "save", "code": "open('clean.csv', 'w').writelines(sorted(rows))", "reads": {"variables": ["rows"]}, "changes": {"files": ["clean.csv"]}}`
const peek_clean = `{"event": "run", "cell": "peek", "code": "len(open('clean.csv').read())", "reads": {"files": ["clean.csv"]}}`
const restart = `{"event": "restart"}`

const clean_from_staged = """
  File clean.csv came from run 4 (cell save). Repeating it takes 2 of the log's 4 runs.

  Run 3 (cell reload)
    | rows = open('staged.csv').readlines()
    read file staged.csv from run 2 (cell stage), reused
    changed variable rows

  Run 4 (cell save)
    | open('clean.csv', 'w').writelines(sorted(rows))
    read variable rows from run 3 (cell reload)
    changed file clean.csv

  """

test "--reuse leaves out the runs that only made the file, and their restart" with scenarios {
  with_example(() => {
    write_log([load_text, stage_text, restart, reload_rows, save_rows])
    expect run_command("trace log --file clean.csv --reuse staged.csv")
      == CommandResult { stdout: clean_from_staged }
  })
}

test "--reuse takes any spelling, twice, and drops the other runs' cautions" with scenarios {
  with_example(() => {
    write_log([in_folder_p, load_text, stage_text, replace_raw, restart, reload_rows, save_rows])

    expect run_command("trace log --file clean.csv").stdout.contains("\nCaution: ")
    expect run_command("trace log --file clean.csv --reuse /p/staged.csv --reuse ./staged.csv")
      == CommandResult { stdout: clean_from_staged }
  })
}

test "--reuse keeps a run that's needed for something else, and marks no input" with scenarios {
  with_example(() => {
    count = `{"event": "run", "cell": "count", "code": "n = len(text) + len(rows)", "reads": {"variables": ["rows", "text"]}, "changes": {"variables": ["n"]}}`
    write_log([load_text, stage_text, reload_rows, count])
    expect run_command("trace log --var n --reuse staged.csv --reuse raw.csv") == CommandResult {
      stdout: """
        Variable n came from run 4 (cell count). Repeating it takes 3 of the log's 4 runs.

        Run 1 (cell load)
          | text = open('raw.csv').read()
          read file raw.csv as it was before the log began
          changed variable text

        Run 3 (cell reload)
          | rows = open('staged.csv').readlines()
          read file staged.csv from run 2 (cell stage), reused
          changed variable rows

        Run 4 (cell count)
          | n = len(text) + len(rows)
          read variable rows from run 3 (cell reload)
          read variable text from run 1 (cell load)
          changed variable n

        """,
    }
  })
}

test "--reuse keeps even the run that wrote the file, which then isn't reused" with scenarios {
  with_example(() => {
    stage = `{"event": "run", "cell": "stage", "code": "n = open('staged.csv', 'w').write(text.upper())", "reads": {"variables": ["text"]}, "changes": {"variables": ["n"], "files": ["staged.csv"]}}`
    mean = `{"event": "run", "cell": "mean", "code": "mean = n / len(rows)", "reads": {"variables": ["n", "rows"]}, "changes": {"variables": ["mean"]}}`
    write_log([load_text, stage, reload_rows, mean])
    expect run_command("trace log --var mean --reuse staged.csv") == CommandResult {
      stdout: """
        Variable mean came from run 4 (cell mean). Repeating it takes 4 of the log's 4 runs.

        Run 1 (cell load)
          | text = open('raw.csv').read()
          read file raw.csv as it was before the log began
          changed variable text

        Run 2 (cell stage)
          | n = open('staged.csv', 'w').write(text.upper())
          read variable text from run 1 (cell load)
          changed variable n, file staged.csv

        Run 3 (cell reload)
          | rows = open('staged.csv').readlines()
          read file staged.csv from run 2 (cell stage)
          changed variable rows

        Run 4 (cell mean)
          | mean = n / len(rows)
          read variable n from run 2 (cell stage)
          read variable rows from run 3 (cell reload)
          changed variable mean

        """,
    }

    expect run_command("replay log --var mean --reuse staged.csv")
      == run_command("replay log --var mean")
  })
}

test "--reuse may name both an early file and a later one" with scenarios {
  with_example(() => {
    write_log([load_text, stage_text, restart, reload_rows, save_rows, peek_clean])
    expect run_command("trace log --run 5 --reuse staged.csv --reuse clean.csv") == CommandResult {
      stdout: """
        This is run 5 (cell peek). Repeating it takes 1 of the log's 5 runs.

        Run 5 (cell peek)
          | len(open('clean.csv').read())
          read file clean.csv from run 4 (cell save), reused

        """,
    }
  })
}

test "--reuse refuses a file that no run behind the result reads" with scenarios {
  with_example(() => {
    write_log([load_text, stage_text, restart, reload_rows, save_rows, peek_clean])
    (command, file) = each(
      ("replay log --var rows --reuse clean.csv", "clean.csv"),
      ("trace log --file clean.csv --reuse stagde.csv", "stagde.csv"),
      ("trace log --file clean.csv --reuse staged.csv --reuse clean.csv", "clean.csv"),
      ("trace log --file clean.csv --reuse rows", "rows"),
    )

    expect run_command(command)
      == refusal("can't reuse file {file}: no run behind the result reads it")
  })
}

test "compare doesn't take --reuse" with scenarios {
  with_example(() => {
    compared = run_command("compare log notebook --file clean.csv --reuse staged.csv")
    expect compared.exit_code == 2 and compared.stderr.contains("unknown option --reuse")
  })
}

test "--reuse of an outside version changes nothing" with scenarios {
  with_example(() => {
    write_log([stage_raw, replace_raw, load_text])
    expect run_command("trace log --var text --reuse raw.csv")
      == run_command("trace log --var text")
  })
}

test "a replay lists a reused file among those that it reads" with scenarios {
  with_example(() => {
    lines = run_command("replay log --file clean.csv --reuse staged.csv").stdout
      .lines()
      .map(line => copy line)

    expect lines.filter(line => line.starts_with("# It reads")) == ["# It reads file staged.csv."]
    expect lines.filter_map(line => (try line.strip_prefix("run(")).cut(',').0.to_int())
      == [5, 6, 8, 9, 10, 11]
    expect not lines.has("restart()")
  })
}

test "a reused version that's gone gets a caution" with scenarios {
  with_example(() => {
    (change, reason) = each(
      (stage_text, "run 4 has changed it"),
      (
        `{"event": "outside", "files": ["staged.csv"]}`,
        "it was changed outside the notebook after run 3",
      ),
    )

    write_log([load_text, stage_text, reload_rows, change])
    replay = run_command("replay log --var rows --after 3 --reuse staged.csv")
    expect replay.exit_code == 0
    expect replay.stderr
      == "howmade: caution: The replay needs file staged.csv as run 2 left it, but {reason}.\n"
  })
}

test "an error that doesn't begin with an exception's name is damage" with scenarios {
  with_example(() => {
    set_x = `{"event": "run", "cell": "set", "code": "x = 1", "changes": {"variables": ["x"]}}`
    error = each("ValueError('a. b')", ": oops", "division by zero")
    write_log([set_x, `{"event": "run", "code": "f()", "error": "` + error + `"}`])
    refused = run_command(each("runs log", "replay log --var x", "compare log notebook --var x"))
    expect refused.exit_code == 2 and refused.stdout == ""
    expect refused.stderr.starts_with("howmade: log, line 2: \"error\": ")
  })
}

test "an exception's name may have dots, <locals>, any letters and spaces around it"
    with scenarios {
  with_example(() => {
    error = each(
      " json.decoder.JSONDecodeError : Expecting value: line 1 (char 0)",
      "f.<locals>.Échec_2: it's bad",
      "KeyboardInterrupt",
    )

    write_log([`{"event": "run", "code": "f()", "error": "` + error + `"}`])
    expect run_command("runs log").exit_code == 0
  })
}

test "a built-in that a cell above replaces is a new input, if the log lists it" with scenarios {
  with_example(() => {
    (field, is_above) = each(
      ("", false),
      ("", true),
      (`, "defaults": ["sum"]`, false),
      (`, "defaults": ["sum"]`, true),
    )
    log: List<Text> = [
      `{"event": "run", "cell": "data", "code": "xs = [1, 2]", "changes": {"variables": ["xs"]}}`,
      `{"event": "run", "cell": "total", "code": "r = sum(xs)", "reads": {"variables": ["xs"]}, "changes": {"variables": ["r"]}`
        + field
        + "}",
      `{"event": "run", "cell": "zero", "code": "sum = 0", "changes": {"variables": ["sum"]}}`,
    ]

    var cells: List<(Str, Str)> = [
      ("data", "xs = [1, 2]"),
      ("total", "r = sum(xs)"),
      ("zero", "sum = 0"),
    ]
    if is_above { cells.swap(1, 2) }

    compared = compare("--var r", log.map(line => line[..]), cells)
    expect not run_command("trace log --var r").stdout.contains("variable sum")
    expect compared
      == if is_above and field != "" {
        CommandResult {
          exit_code: 3,
          stdout: """
            The log can't tell whether the notebook, run from the top, would repeat variable r.

            The log doesn't show what these cells would do:
              Cell 3 (total) would read variable sum from cell 2 (zero), where run 2 used Python's own. It's taken to finish as before.

            """,
        }
      } else {
        same("variable r")
      }
  })
}

test "a database that a later run changes by its absolute name isn't protected" with scenarios {
  with_example(() => {
    // The log may show that by the change's spelling, or by a field of its own.
    written = each(`["/p/a.db"]}`, `["a.db"]}, "unprotected": ["./a.db"]`)
    write_log([
      in_folder_p,
      `{"event": "run", "cell": "open", "code": "import sqlite3; con = sqlite3.connect('/p/a.db')", "reads": {"files": ["/p/a.db"]}, "changes": {"variables": ["con", "sqlite3"]}}`,
      `{"event": "run", "cell": "scale", "code": "con.execute('update t set x = x*10'); con.commit()", "reads": {"variables": ["con"], "files": ["/p/a.db"]}, "changes": {"variables": ["con"], "files": `
        + written
        + "}",
    ])

    expect run_command("trace log --file a.db").stdout == """
      File a.db came from run 2 (cell scale). Repeating it takes 2 of the log's 2 runs.

      Run 1 (cell open)
        | import sqlite3; con = sqlite3.connect('/p/a.db')
        read file a.db as it was before the log began
        changed variable con, variable sqlite3

      Run 2 (cell scale)
        | con.execute('update t set x = x*10'); con.commit()
        read variable con from run 1 (cell open)
        read file a.db as it was before the log began
        changed variable con, file a.db

      Caution: The replay needs the original file a.db, but run 2 has changed it.
      Caution: The replay writes file a.db, which a copy of the notebook's folder may not protect.

      """
  })
}

test "an import that nothing needs may be deleted from the notebook" with scenarios {
  with_example(() => {
    log: List<Str> = [
      in_folder_p,
      `{"event": "run", "cell": "data", "code": "from src.data import load", "reads": {"files": ["src/__init__.py", "src/data.py"]}, "changes": {"variables": ["load"]}}`,
      `{"event": "run", "cell": "feat", "code": "from src.feat import top", "reads": {"files": ["src/__init__.py", "src/feat.py"]}, "changes": {"variables": ["top"]}}`,
      `{"event": "run", "cell": "use", "code": "r = top()", "reads": {"variables": ["top"]}, "changes": {"variables": ["r"]}}`,
    ]
    cells: List<(Str, Str)> = [("feat", "from src.feat import top"), ("use", "r = top()")]

    expect compare("--var r", log, cells) == same("variable r", assuming: [
      "File src/__init__.py hasn't changed.",
      "File src/feat.py hasn't changed.",
    ])
  })
}

test "a trace leaves out an import that nothing needs" with scenarios {
  with_example(() => {
    write_log([
      in_folder_p,
      `{"event": "run", "cell": "data", "code": "from src.data import load", "reads": {"files": ["src/__init__.py", "src/data.py"]}, "changes": {"variables": ["load"]}}`,
      `{"event": "run", "cell": "feat", "code": "from src.feat import top", "reads": {"files": ["src/__init__.py", "src/feat.py"]}, "changes": {"variables": ["top"]}}`,
      `{"event": "run", "cell": "use", "code": "r = top()", "reads": {"variables": ["top"]}, "changes": {"variables": ["r"]}}`,
    ])

    expect run_command("trace log --var r") == CommandResult {
      exit_code: 0,
      stdout: """
        Variable r came from run 3 (cell use). Repeating it takes 2 of the log's 3 runs.

        Run 2 (cell feat)
          | from src.feat import top
          read file src/__init__.py as it was before the log began
          read file src/feat.py as it was before the log began
          changed variable top

        Run 3 (cell use)
          | r = top()
          read variable top from run 2 (cell feat)
          changed variable r

        """,
    }
  })
}

test "a cell of imports may have run twice" with scenarios {
  with_example(() => {
    log: List<Str> = [
      in_folder_p,
      `{"event": "run", "cell": "imports", "code": "from src.data import load\nfrom src.feat import top", "reads": {"files": ["src/__init__.py", "src/data.py", "src/feat.py"]}, "changes": {"variables": ["load", "top"]}}`,
      `{"event": "run", "cell": "imports", "code": "from src.data import load\nfrom src.feat import top", "reads": {"files": ["src/__init__.py", "src/data.py", "src/feat.py"]}, "changes": {"variables": ["load", "top"]}}`,
      `{"event": "run", "cell": "use", "code": "r = top()", "reads": {"variables": ["top"]}, "changes": {"variables": ["r"]}}`,
    ]
    cells: List<(Str, Str)> = [
      ("imports", "from src.data import load\nfrom src.feat import top"),
      ("use", "r = top()"),
    ]

    expect compare("--var r", log, cells) == same("variable r", assuming: [
      "File src/__init__.py hasn't changed.",
      "File src/data.py hasn't changed.",
      "File src/feat.py hasn't changed.",
    ])
  })
}

test "a plugin that changed its package is missed" with scenarios {
  with_example(() => {
    log: List<Str> = [
      in_folder_p,
      `{"event": "run", "cell": "plugin", "code": "from src.plugin import src as p", "reads": {"files": ["src/__init__.py", "src/plugin.py"]}, "changes": {"variables": ["<state of src>", "p"]}}`,
      `{"event": "run", "cell": "use", "code": "from src import K as r", "reads": {"variables": ["<state of src>"]}, "changes": {"variables": ["r"]}}`,
    ]
    cells: List<(Str, Str)> = [("use", "from src import K as r")]

    expect compare("--var r", log, cells) == CommandResult {
      exit_code: 1,
      stdout: """
        Run from the top, the notebook would not make variable r in the same way.

        Run 1 (cell plugin) is no longer in the notebook:
          - from src.plugin import src as p

        Cell 1 (use) would read variable <state of src> before anything has set it.
          Run 2 read it from run 1 (cell plugin), which is no longer in the notebook.

        """,
    }
  })
}

test "a cell that only logged may be deleted" with scenarios {
  with_example(() => {
    log: List<Str> = [
      in_folder_p,
      `{"event": "run", "cell": "import", "code": "from utils import clean", "reads": {"files": ["utils.py"]}, "changes": {"variables": ["clean"]}}`,
      `{"event": "run", "cell": "look", "code": "print(clean(' x '))", "reads": {"variables": ["clean"]}}`,
      `{"event": "run", "cell": "use", "code": "r = clean(' a ')", "reads": {"variables": ["clean"]}, "changes": {"variables": ["r"]}}`,
    ]
    cells: List<(Str, Str)> = [("import", "from utils import clean"), ("use", "r = clean(' a ')")]

    expect compare("--var r", log, cells)
      == same("variable r", assuming: ["File utils.py hasn't changed."])
  })
}

test "a cell that set a logger's level is missed" with scenarios {
  with_example(() => {
    log: List<Str> = [
      in_folder_p,
      `{"event": "run", "cell": "import", "code": "import utils", "reads": {"files": ["utils.py"]}, "changes": {"variables": ["utils"]}}`,
      `{"event": "run", "cell": "level", "code": "utils.log.setLevel(10)", "reads": {"variables": ["utils"]}, "changes": {"variables": ["utils"]}, "in_place": ["utils"]}`,
      `{"event": "run", "cell": "use", "code": "r = utils.log.isEnabledFor(10)", "reads": {"variables": ["utils"]}, "changes": {"variables": ["r"]}}`,
    ]
    cells: List<(Str, Str)> = [
      ("import", "import utils"),
      ("use", "r = utils.log.isEnabledFor(10)"),
    ]

    expect compare("--var r", log, cells) == CommandResult {
      exit_code: 1,
      stdout: """
        Run from the top, the notebook would not make variable r in the same way.

        Run 2 (cell level) is no longer in the notebook:
          - utils.log.setLevel(10)

        Cell 2 (use) would read variable utils from cell 1 (import).
          Run 3 read it from run 2 (cell level), which is no longer in the notebook.

        """,
    }
  })
}
