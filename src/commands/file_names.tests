// Logs that spell one file's name in several ways.
import server/scenarios { CommandResult, run_command }
import ../main { compare, refusal, with_example, write_log }
import ./lines { in_folder_p }

const save_by_full_name = `{"event": "run", "cell": "save", "code": "open('/p/a.csv', 'w').write('1')", "changes": {"files": ["/p/a.csv"]}}`
const load_by_short_name = `{"event": "run", "cell": "load", "code": "x = open('a.csv').read()", "reads": {"files": ["a.csv"]}, "changes": {"variables": ["x"]}}`

test "given the folder, trace ties a file's relative name to its absolute one" with scenarios {
  with_example(() => {
    write_log([in_folder_p, save_by_full_name, load_by_short_name])
    expect run_command("trace log --var x") == CommandResult {
      stdout: """
        Variable x came from run 2 (cell load). Repeating it takes 2 of the log's 2 runs.

        Run 1 (cell save)
          | open('/p/a.csv', 'w').write('1')
          changed file a.csv

        Run 2 (cell load)
          | x = open('a.csv').read()
          read file a.csv from run 1 (cell save)
          changed variable x

        Caution: The replay writes file a.csv, which a copy of the notebook's folder may not protect.

        """,
    }
  })
}

test "given the folder, compare finds an edit behind a file's other name" with scenarios {
  with_example(() => {
    edited = save_by_full_name.replace("'1'", "'2'")
    log: List<Str> = [in_folder_p, save_by_full_name, load_by_short_name, edited]
    cells: List<(Str, Str)> = [
      ("save", "open('/p/a.csv', 'w').write('2')"),
      ("load", "x = open('a.csv').read()"),
    ]

    expect compare("--var x", log, cells) == CommandResult {
      exit_code: 1,
      stdout: """
        Run from the top, the notebook would not make variable x in the same way.

        Cell 1 (save) has been edited since run 1:
          - open('/p/a.csv', 'w').write('1')
          + open('/p/a.csv', 'w').write('2')

        """,
    }
  })
}

test "--file starts from the folder, and a file outside it has its absolute name" with scenarios {
  with_example(() => {
    write_log([
      "",
      `{"event": "folder", "path": "/p/"}`,
      `{"event": "run", "cell": "stage", "code": "open('/d/b.csv', 'w').write(open('/pq/raw.csv').read())", "reads": {"files": ["/pq/raw.csv"]}, "changes": {"files": ["/d/b.csv"]}}`,
      `{"event": "restart"}`,
      `{"event": "run", "cell": "fetch", "code": "open('raw.csv', 'w').write(open('../d/b.csv').read())", "reads": {"files": ["../d/b.csv"]}, "changes": {"files": ["raw.csv"]}}`,
    ])

    expect run_command("trace log --file ../p/raw.csv") == CommandResult {
      stdout: """
        File raw.csv came from run 2 (cell fetch). Repeating it takes 2 of the log's 2 runs.

        Run 1 (cell stage)
          | open('/d/b.csv', 'w').write(open('/pq/raw.csv').read())
          read file /pq/raw.csv as it was before the log began
          changed file /d/b.csv

        Restart

        Run 2 (cell fetch)
          | open('raw.csv', 'w').write(open('../d/b.csv').read())
          read file /d/b.csv from run 1 (cell stage)
          changed file raw.csv

        Caution: The replay writes file /d/b.csv, which a copy of the notebook's folder may not protect.

        """,
    }
  })
}

test "a folder that isn't on the first line is refused" with scenarios {
  with_example(() => {
    write_log([load_by_short_name, in_folder_p])
    expect run_command("runs log") == refusal("log, line 2: the folder has to be on the first line")
  })
}

test "without the folder, every command refuses two names that may be one file" with scenarios {
  with_example(() => {
    write_log([save_by_full_name, load_by_short_name])
    command =
      each("runs log", "trace log --var x", "replay log --var x", "compare log notebook --var x")

    expect run_command(command) == refusal(
      "log: file /p/a.csv and file a.csv may be the same. Give the notebook's folder on the log's first line, as "
        + `{"event": "folder", "path": "/its/full/path"}`
    )
  })
}
