// `trace` and `replay`, and their cautions.
import server/scenarios { CommandResult, run_command, write_file }
import ../main { with_example, write_log }
import ./lines { in_folder_p }

const example_trace: [u8] = embed "../../test/expected/trace.txt"

test "trace shows the runs behind a file" with scenarios {
  with_example(() => {
    expect run_command("trace log notebook --file ./clean.csv").stdout.bytes == example_trace
  })
}

test "trace takes a variable, an earlier value or a run" with scenarios {
  with_example(() => {
    expect run_command("trace log --var cm").stdout.starts_with("Variable cm came from run 12 ")
    expect run_command("trace log --var cm --after 9").stdout
      .starts_with("Variable cm came from run 8 ")
    expect run_command("trace log --run 7").stdout.starts_with("This is run 7 (cell peek). ")
  })
}

test "replay marks the runs whose text has left the notebook" with scenarios {
  with_example(() => {
    script = run_command("replay log notebook --file clean.csv").stdout
    expect script.contains("# Run 3 (cell dedupe), since deleted\nrun(3, r'''\nrows = sorted(")
    expect script.contains("# Run 8 (cell convert), since edited\n")
    expect not script.contains("isdigit")
  })
}

test "replay gives its cautions in the script and on standard error" with scenarios {
  with_example(() => {
    write_file(
      "in-place",
      `{"event": "run", "code": "f()", "reads": {"files": ["a"]}, "changes": {"files": ["a"]}}`,
    )

    caution = "The replay needs the original file a, but run 1 has changed it.\n"
    replay = run_command("replay in-place --file a")
    expect replay.exit_code == 0 and replay.stdout.contains("# Caution: {caution}")
    expect replay.stderr == "howmade: caution: {caution}"
  })
}

test "trace and replay both give their cautions" with scenarios {
  with_example(() => {
    lines: List<Text> = [
      `{"event": "run", "code": "f()", "reads": {"variables": ["x"], "files": ["in"]},`
        + ` "changes": {"files": ["out"]}, "error": "KeyboardInterrupt"}`,
      `{"event": "run", "code": "g()", "changes": {"files": ["in", "out"]}}`,
    ]
    write_file("risky", lines.join("\n"))

    cautions: List<Str> = [
      "The replay needs the original file in, but run 2 has changed it.",
      "Run 1 read variable x, which no run had set since the interpreter started.",
      "Run 1 was interrupted by hand, and the replay can't stop at the same point.",
      "The replay overwrites file out, which run 2 has changed since.",
    ]

    trace = run_command("trace risky --file out --after 1")
    expect trace.exit_code == 0 and trace.stdout.contains("  read variable x unset\n")
    expect trace.stdout.ends_with("\n\n" + cautions.map(line => "Caution: {line}\n").join(""))

    replay = run_command("replay risky --file out --after 1")
    expect replay.exit_code == 0
    expect replay.stdout.contains(
      "# It reads file in.\n" + cautions.map(line => "# Caution: {line}\n").join("")
    )
    expect replay.stderr == cautions.map(line => "howmade: caution: {line}\n").join("")
  })
}

test "replay says if a copy of the folder wouldn't protect a file" with scenarios {
  with_example(() => {
    write_file("up", `{"event": "run", "code": "f()", "changes": {"files": ["../data/a.csv"]}}`)
    expect run_command("replay up --run 1").stderr
      == "howmade: caution: The replay writes file ../data/a.csv, which a copy of the notebook's folder may not protect.\n"
  })
}

test "a database that a later run changes by its absolute name isn't protected" with scenarios {
  with_example(() => {
    // The log may show that by the change's spelling, or by a field of its own.
    written = each(`["/p/a.db"]}`, `["a.db"]}, "unprotected": ["./a.db"]`)
    write_log([
      in_folder_p,
      `{"event": "run", "cell": "open", "code": "import sqlite3; con = sqlite3.connect('/p/a.db')", "reads": {"files": ["/p/a.db"]}, "changes": {"variables": ["con", "sqlite3"]}}`,
      `{"event": "run", "cell": "scale", "code": "con.execute('update t set x = x*10'); con.commit()", "reads": {"variables": ["con"], "files": ["/p/a.db"]}, "changes": {"variables": ["con"], "files": `
        + written
        + "}",
    ])

    expect run_command("trace log --file a.db").stdout == """
      File a.db came from run 2 (cell scale). Repeating it takes 2 of the log's 2 runs.

      Run 1 (cell open)
        | import sqlite3; con = sqlite3.connect('/p/a.db')
        read file a.db as it was before the log began
        changed variable con, variable sqlite3

      Run 2 (cell scale)
        | con.execute('update t set x = x*10'); con.commit()
        read variable con from run 1 (cell open)
        read file a.db as it was before the log began
        changed variable con, file a.db

      Caution: The replay needs the original file a.db, but run 2 has changed it.
      Caution: The replay writes file a.db, which a copy of the notebook's folder may not protect.

      """
  })
}

test "a trace marks edited and deleted cells, and ends with its cautions" with scenarios {
  with_example(() => {
    write_log([
      `{"event": "run", "cell": "fill", "code": "rows = []\nfor x in source: rows.append(x)", "reads": {"variables": ["source"]}, "changes": {"variables": ["rows", "x"]}, "error": "KeyboardInterrupt"}`,
      `{"event": "run", "cell": "save", "code": "open('data/a.txt', 'w').write(str(rows))", "reads": {"variables": ["rows"]}, "changes": {"files": ["data/a.txt"]}, "unprotected": ["data/a.txt"]}`,
    ])
    write_file(
      "notebook",
      `{"nbformat": 4, "cells": [{"cell_type": "code", "id": "save", "source": "print(rows)"}]}`,
    )

    expect run_command("trace log notebook --file data/a.txt") == CommandResult {
      stdout: """
        File data/a.txt came from run 2 (cell save). Repeating it takes 2 of the log's 2 runs.

        Run 1 (cell fill), since deleted
          | rows = []
          | for x in source: rows.append(x)
          read variable source unset
          changed variable rows, variable x
          then failed with KeyboardInterrupt

        Run 2 (cell save), since edited
          | open('data/a.txt', 'w').write(str(rows))
          read variable rows from run 1 (cell fill)
          changed file data/a.txt

        Caution: Run 1 read variable source, which no run had set since the interpreter started.
        Caution: Run 1 was interrupted by hand, and the replay can't stop at the same point.
        Caution: The replay writes file data/a.txt, which a copy of the notebook's folder may not protect.

        """,
    }
  })
}
