// The option --reuse.
import server/scenarios { CommandResult, run_command }
import ../main { refusal, with_example, write_log }
import ./lines { in_folder_p, load_text, replace_raw, stage_raw }

const stage_text = `{"event": "run", "cell": "stage", "code": "open('staged.csv', 'w').write(text.upper())", "reads": {"variables": ["text"]}, "changes": {"files": ["staged.csv"]}}`
const reload_rows = `{"event": "run", "cell": "reload", "code": "rows = open('staged.csv').readlines()", "reads": {"files": ["staged.csv"]}, "changes": {"variables": ["rows"]}}`
const save_rows = `{"event": "run", "cell": "save", "code": "open('clean.csv', 'w').writelines(sorted(rows))", "reads": {"variables": ["rows"]}, "changes": {"files": ["clean.csv"]}}`
const restart = `{"event": "restart"}`
const clean_from_staged = """
  File clean.csv came from run 4 (cell save). Repeating it takes 2 of the log's 4 runs.

  Run 3 (cell reload)
    | rows = open('staged.csv').readlines()
    read file staged.csv from run 2 (cell stage), reused
    changed variable rows

  Run 4 (cell save)
    | open('clean.csv', 'w').writelines(sorted(rows))
    read variable rows from run 3 (cell reload)
    changed file clean.csv

  """

test "--reuse leaves out the runs that only made the file, and their restart" with scenarios {
  with_example(() => {
    write_log([load_text, stage_text, restart, reload_rows, save_rows])
    expect run_command("trace log --file clean.csv --reuse staged.csv")
      == CommandResult { stdout: clean_from_staged }
  })
}

test "--reuse takes any spelling, twice, and drops the other runs' cautions" with scenarios {
  with_example(() => {
    write_log([in_folder_p, load_text, stage_text, replace_raw, restart, reload_rows, save_rows])

    expect run_command("trace log --file clean.csv").stdout.contains("\nCaution: ")
    expect run_command("trace log --file clean.csv --reuse /p/staged.csv --reuse ./staged.csv")
      == CommandResult { stdout: clean_from_staged }
  })
}

test "--reuse keeps a run that's needed for something else, and marks no input" with scenarios {
  with_example(() => {
    count = `{"event": "run", "cell": "count", "code": "n = len(text) + len(rows)", "reads": {"variables": ["rows", "text"]}, "changes": {"variables": ["n"]}}`
    write_log([load_text, stage_text, reload_rows, count])
    expect run_command("trace log --var n --reuse staged.csv --reuse raw.csv") == CommandResult {
      stdout: """
        Variable n came from run 4 (cell count). Repeating it takes 3 of the log's 4 runs.

        Run 1 (cell load)
          | text = open('raw.csv').read()
          read file raw.csv as it was before the log began
          changed variable text

        Run 3 (cell reload)
          | rows = open('staged.csv').readlines()
          read file staged.csv from run 2 (cell stage), reused
          changed variable rows

        Run 4 (cell count)
          | n = len(text) + len(rows)
          read variable rows from run 3 (cell reload)
          read variable text from run 1 (cell load)
          changed variable n

        """,
    }
  })
}

test "--reuse keeps even the run that wrote the file, which then isn't reused" with scenarios {
  with_example(() => {
    stage = `{"event": "run", "cell": "stage", "code": "n = open('staged.csv', 'w').write(text.upper())", "reads": {"variables": ["text"]}, "changes": {"variables": ["n"], "files": ["staged.csv"]}}`
    mean = `{"event": "run", "cell": "mean", "code": "mean = n / len(rows)", "reads": {"variables": ["n", "rows"]}, "changes": {"variables": ["mean"]}}`
    write_log([load_text, stage, reload_rows, mean])
    expect run_command("trace log --var mean --reuse staged.csv") == CommandResult {
      stdout: """
        Variable mean came from run 4 (cell mean). Repeating it takes 4 of the log's 4 runs.

        Run 1 (cell load)
          | text = open('raw.csv').read()
          read file raw.csv as it was before the log began
          changed variable text

        Run 2 (cell stage)
          | n = open('staged.csv', 'w').write(text.upper())
          read variable text from run 1 (cell load)
          changed variable n, file staged.csv

        Run 3 (cell reload)
          | rows = open('staged.csv').readlines()
          read file staged.csv from run 2 (cell stage)
          changed variable rows

        Run 4 (cell mean)
          | mean = n / len(rows)
          read variable n from run 2 (cell stage)
          read variable rows from run 3 (cell reload)
          changed variable mean

        """,
    }

    expect run_command("replay log --var mean --reuse staged.csv")
      == run_command("replay log --var mean")
  })
}

const peek_clean = `{"event": "run", "cell": "peek", "code": "len(open('clean.csv').read())", "reads": {"files": ["clean.csv"]}}`

test "--reuse may name both an early file and a later one" with scenarios {
  with_example(() => {
    write_log([load_text, stage_text, restart, reload_rows, save_rows, peek_clean])
    expect run_command("trace log --run 5 --reuse staged.csv --reuse clean.csv") == CommandResult {
      stdout: """
        This is run 5 (cell peek). Repeating it takes 1 of the log's 5 runs.

        Run 5 (cell peek)
          | len(open('clean.csv').read())
          read file clean.csv from run 4 (cell save), reused

        """,
    }
  })
}

test "--reuse refuses a file that no run behind the result reads" with scenarios {
  with_example(() => {
    write_log([load_text, stage_text, restart, reload_rows, save_rows, peek_clean])
    (command, file) = each(
      ("replay log --var rows --reuse clean.csv", "clean.csv"),
      ("trace log --file clean.csv --reuse stagde.csv", "stagde.csv"),
      ("trace log --file clean.csv --reuse staged.csv --reuse clean.csv", "clean.csv"),
      ("trace log --file clean.csv --reuse rows", "rows"),
    )

    expect run_command(command)
      == refusal("can't reuse file {file}: no run behind the result reads it")
  })
}

test "--reuse of an outside version changes nothing" with scenarios {
  with_example(() => {
    write_log([stage_raw, replace_raw, load_text])
    expect run_command("trace log --var text --reuse raw.csv")
      == run_command("trace log --var text")
  })
}

test "a replay lists a reused file among those that it reads" with scenarios {
  with_example(() => {
    lines = run_command("replay log --file clean.csv --reuse staged.csv").stdout
      .lines()
      .map(line => copy line)

    expect lines.filter(line => line.starts_with("# It reads")) == ["# It reads file staged.csv."]
    expect lines.filter_map(line => (try line.strip_prefix("run(")).cut(',').0.to_int())
      == [5, 6, 8, 9, 10, 11]
    expect not lines.has("restart()")
  })
}

test "a reused version that's gone gets a caution" with scenarios {
  with_example(() => {
    (change, reason) = each(
      (stage_text, "run 4 has changed it"),
      (
        `{"event": "outside", "files": ["staged.csv"]}`,
        "it was changed outside the notebook after run 3",
      ),
    )

    write_log([load_text, stage_text, reload_rows, change])
    replay = run_command("replay log --var rows --after 3 --reuse staged.csv")
    expect replay.exit_code == 0
    expect replay.stderr
      == "howmade: caution: The replay needs file staged.csv as run 2 left it, but {reason}.\n"
  })
}

test "compare doesn't take --reuse" with scenarios {
  with_example(() => {
    compared = run_command("compare log notebook --file clean.csv --reuse staged.csv")
    expect compared.exit_code == 2 and compared.stderr.contains("unknown option --reuse")
  })
}
