// These tests, and those in commands/, run the real main on a simulated machine. This file has
// their helpers, and the tests of `runs`, `record` and bad input.
import json
import server/scenarios { CommandResult, run_command, start_command, write_file }

const example_log: [u8] = embed "../examples/heights.jsonl"
const example_notebook: [u8] = embed "../examples/heights.ipynb"

// Runs a test's commands on a machine that has the example's files.
pub fn with_example(scene: fn()) {
  scenarios.run(main, autostart: false, () => {
    write_file("log", example_log)
    write_file("notebook", example_notebook)
    scene()
  })
}

pub fn refusal(message: Str) -> CommandResult {
  CommandResult { exit_code: 2, stderr: "howmade: {message}\n" }
}

pub fn write_log(lines: [Str]) { write_file("log", lines.join("\n") + "\n") }

// Compares a result, such as "--var x", with a notebook whose cells have these ids and texts.
pub fn compare(result: Str, log: [Str], cells: [(Str, Str)]) -> CommandResult {
  write_log(log)
  objects = cells.map(
    ((id, text)) => `{"cell_type": "code", "id": "` + id + `", "source": ` + json.encode(text) + "}"
  )
  write_file("notebook", `{"nbformat": 4, "cells": [` + objects.join(", ") + "]}")
  run_command("compare log notebook {result}")
}

// What `compare` answers if the notebook would repeat a result, such as "variable x".
pub fn same(result: Str, assuming: [Text] = []) -> CommandResult {
  var stdout = "Run from the top, the notebook would make {result} from the same code and inputs.\n"
  if not assuming.is_empty() { stdout += "\nThis assumes that:\n" }
  for line in assuming { stdout += "  {line}\n" }
  CommandResult { stdout }
}

const example_runs: [u8] = embed "../test/expected/runs.txt"

test "runs lists the log" with scenarios {
  with_example(() => { expect run_command("runs log").stdout.bytes == example_runs })
}

test "a log without ids is listed and traced" with scenarios {
  with_example(() => {
    write_file("plain", `{"event": "run", "code": "f()"}` + "\n" + `{"event": "restart"}`)
    expect run_command("runs plain").stdout.lines().map(line => line.words().list().join(" "))
      == ["Run Cell Changed Code", "1 f()", "(restart)"]
    expect run_command("trace plain notebook --run 1").stdout
      .contains("\nRun 1, since edited or deleted\n")
  })
}

test "record prints a script that names the log, and doesn't make it" with scenarios {
  with_example(() => {
    printed = run_command("record new.jsonl")
    expect printed.exit_code == 0 and printed.stdout.contains("'LOG': 'new.jsonl'")
    expect scenarios.read_file("new.jsonl") is none
  })
}

test "a result that the log doesn't have is refused" with scenarios {
  with_example(() => {
    expect run_command("trace log --file raw.csv") == refusal("no run changed file raw.csv")
    expect run_command("trace log --var cm --after 7")
      == refusal("no run up to run 7 changed variable cm")
    expect run_command("trace log --var rows --after 5")
      == refusal("variable rows was lost in a restart. For its last value, use --after 3")
    expect run_command("trace log --run 13") == refusal("there is no run 13: the log has 12 runs")
  })
}

test "exactly one result has to be chosen" with scenarios {
  with_example(() => {
    expect run_command("trace log").stderr.contains("choose the result with one of")
    expect run_command("trace log --var cm --run 1").stderr
      .contains("choose the result with one of")
    expect run_command("trace log --run 2 --after 1").stderr.contains("--after goes with")
  })
}

test "a missing or damaged log is refused" with scenarios {
  with_example(() => {
    write_file("bad", `{"event": "restart"}` + "\n" + `{"event": "run"}`)
    expect run_command("runs x") == refusal(`"x": no such file or folder`)
    expect run_command("runs bad") == refusal(`bad, line 2: "code": is needed`)
  })
}

test "an error that doesn't begin with an exception's name is damage" with scenarios {
  with_example(() => {
    set_x = `{"event": "run", "cell": "set", "code": "x = 1", "changes": {"variables": ["x"]}}`
    error = each("ValueError('a. b')", ": oops", "division by zero")
    write_log([set_x, `{"event": "run", "code": "f()", "error": "` + error + `"}`])
    refused = run_command(each("runs log", "replay log --var x", "compare log notebook --var x"))
    expect refused.exit_code == 2 and refused.stdout == ""
    expect refused.stderr.starts_with("howmade: log, line 2: \"error\": ")
  })
}

test "an exception's name may have dots, <locals>, any letters and spaces around it"
    with scenarios {
  with_example(() => {
    error = each(
      " json.decoder.JSONDecodeError : Expecting value: line 1 (char 0)",
      "f.<locals>.Échec_2: it's bad",
      "KeyboardInterrupt",
    )

    write_log([`{"event": "run", "code": "f()", "error": "` + error + `"}`])
    expect run_command("runs log").exit_code == 0
  })
}

test "a damaged notebook is refused" with scenarios {
  with_example(() => {
    write_file("bad", "\{}")
    expect run_command("trace log bad --run 1")
      == refusal(`bad isn't a notebook: "cells": is needed`)
  })
}

test "a reader that goes away ends the tool with 141" with scenarios {
  with_example(() => {
    process = start_command("runs log")
    process.close_output()
    expect process.wait_for_exit(1m) == 141
  })
}
