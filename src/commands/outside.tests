// Files that were changed outside the notebook.
import server/scenarios { CommandResult, run_command }
import ../main { compare, refusal, same, with_example, write_log }
import ./lines { in_folder_p, load_text }

const save_text = `{"event": "run", "cell": "save", "code": "open('clean.csv', 'w').write(text)", "reads": {"variables": ["text"]}, "changes": {"files": ["clean.csv"]}}`

test "runs lists an outside change, without a number" with scenarios {
  with_example(() => {
    write_log([
      in_folder_p,
      load_text,
      save_text,
      `{"event": "restart"}`,
      `{"event": "outside", "files": ["raw.csv", "/p/clean.csv"]}`,
      load_text,
    ])
    expect run_command("runs log") == CommandResult {
      stdout: """
        Run  Cell       Changed             Code
          1  load       text                text = open('raw.csv').read()
          2  save       clean.csv           open('clean.csv', 'w').write(text)
             (restart)
             (outside)  clean.csv, raw.csv
          3  load       text                text = open('raw.csv').read()

        """,
    }
  })
}

const count_clean = `{"event": "run", "cell": "count", "code": "n = len(open('clean.csv').read())", "reads": {"files": ["clean.csv"]}, "changes": {"variables": ["n"]}}`

test "trace ties a read to an outside change, across a restart" with scenarios {
  with_example(() => {
    write_log([
      in_folder_p,
      load_text,
      save_text,
      `{"event": "outside", "files": ["/p/clean.csv"]}`,
      `{"event": "restart"}`,
      count_clean,
    ])
    expect run_command("trace log --var n") == CommandResult {
      stdout: """
        Variable n came from run 3 (cell count). Repeating it takes 1 of the log's 3 runs.

        Run 3 (cell count)
          | n = len(open('clean.csv').read())
          read file clean.csv as changed outside the notebook after run 2
          changed variable n

        """,
    }
  })
}

test "a file that was last changed outside is refused" with scenarios {
  with_example(() => {
    write_log([
      load_text,
      save_text,
      `{"event": "outside", "files": ["raw.csv", "clean.csv"]}`,
      count_clean,
    ])
    command = each("trace log", "replay log", "compare log notebook")
    expect run_command("{command} --file clean.csv") == refusal(
      "file clean.csv was last changed outside the notebook. For a run's last version, use --after 2"
    )
    expect run_command("{command} --file raw.csv")
      == refusal("file raw.csv was last changed outside the notebook")
  })
}

test "--after comes before an outside change, which gets its cautions" with scenarios {
  with_example(() => {
    write_log([
      load_text,
      save_text,
      `{"event": "outside", "files": ["raw.csv", "clean.csv"]}`,
      count_clean,
    ])
    expect run_command("trace log --file clean.csv --after 2") == CommandResult {
      stdout: """
        File clean.csv came from run 2 (cell save). Repeating it takes 2 of the log's 3 runs.

        Run 1 (cell load)
          | text = open('raw.csv').read()
          read file raw.csv as it was before the log began
          changed variable text

        Run 2 (cell save)
          | open('clean.csv', 'w').write(text)
          read variable text from run 1 (cell load)
          changed file clean.csv

        Caution: The replay needs the original file raw.csv, but it was changed outside the notebook after run 2.
        Caution: The replay overwrites file clean.csv, which was changed outside the notebook after run 2.

        """,
    }
  })
}

test "each version that's gone gets a caution, which names the latest change" with scenarios {
  with_example(() => {
    write_log([
      load_text,
      `{"event": "outside", "files": ["raw.csv"]}`,
      `{"event": "run", "cell": "more", "code": "text += open('raw.csv').read()", "reads": {"variables": ["text"], "files": ["raw.csv"]}, "changes": {"variables": ["text"]}}`,
      `{"event": "run", "cell": "wipe", "code": "open('raw.csv', 'w').close()", "changes": {"files": ["raw.csv"]}}`,
    ])
    expect run_command("trace log --var text") == CommandResult {
      stdout: """
        Variable text came from run 2 (cell more). Repeating it takes 2 of the log's 3 runs.

        Run 1 (cell load)
          | text = open('raw.csv').read()
          read file raw.csv as it was before the log began
          changed variable text

        Run 2 (cell more)
          | text += open('raw.csv').read()
          read variable text from run 1 (cell load)
          read file raw.csv as changed outside the notebook after run 1
          changed variable text

        Caution: The replay needs the original file raw.csv, but run 3 has changed it.
        Caution: The replay needs file raw.csv as changed outside the notebook after run 1, but run 3 has changed it.

        """,
    }
  })
}

const load_cell: (Str, Str) = ("load", "text = open('raw.csv').read()")
const save_cell: (Str, Str) = ("save", "open('clean.csv', 'w').write(text)")

test "compare finds that a cell would read a newer version" with scenarios {
  with_example(() => {
    log: List<Str> = [load_text, save_text, `{"event": "outside", "files": ["raw.csv"]}`]
    expect compare("--file clean.csv", log, [load_cell, save_cell]) == CommandResult {
      exit_code: 1,
      stdout: """
        Run from the top, the notebook would not make file clean.csv in the same way.

        Cell 1 (load) would read file raw.csv as changed outside the notebook after run 2.
          Run 1 read it as it was before the log began.

        """,
    }
  })
}

test "compare finds no difference once the cells have run on the new version" with scenarios {
  with_example(() => {
    log: List<Str> = [
      load_text,
      save_text,
      `{"event": "outside", "files": ["raw.csv"]}`,
      load_text,
      save_text,
    ]
    expect compare("--file clean.csv", log, [load_cell, save_cell])
      == same("file clean.csv", assuming: ["File raw.csv hasn't changed again."])
  })
}

const count_cell: (Str, Str) = ("count", "n = len(open('clean.csv').read())")

test "compare finds that a cell would overwrite the outside version" with scenarios {
  with_example(() => {
    log: List<Str> = [
      load_text,
      save_text,
      `{"event": "outside", "files": ["clean.csv"]}`,
      count_clean,
    ]
    expect compare("--var n", log, [load_cell, save_cell, count_cell]) == CommandResult {
      exit_code: 1,
      stdout: """
        Run from the top, the notebook would not make variable n in the same way.

        Cell 3 (count) would read file clean.csv from cell 2 (save).
          Run 3 read it as changed outside the notebook after run 2.

        """,
    }
  })
}
