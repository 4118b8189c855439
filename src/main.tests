// These tests run the real main on a simulated machine.
import server/scenarios { CommandResult, run_command, start_command, write_file }

const example_log: [u8] = embed "../examples/heights.jsonl"

// Runs a test's commands on a machine that has the example's files.
fn with_example(scene: fn()) {
  scenarios.run(main, autostart: false, () => {
    write_file("log", example_log)
    scene()
  })
}

fn refusal(message: Str) -> CommandResult {
  CommandResult { exit_code: 2, stderr: "howmade: {message}\n" }
}

const example_runs: [u8] = embed "../test/expected/runs.txt"

test "runs lists the log" with scenarios {
  with_example(() => { expect run_command("runs log").stdout.bytes == example_runs })
}

test "a missing or damaged log is refused" with scenarios {
  with_example(() => {
    write_file("bad", `{"event": "restart"}` + "\n" + `{"event": "run"}`)
    expect run_command("runs x") == refusal(`"x": no such file or folder`)
    expect run_command("runs bad") == refusal(`bad, line 2: "code": is needed`)
  })
}

test "a reader that goes away ends the tool with 141" with scenarios {
  with_example(() => {
    process = start_command("runs log")
    process.close_output()
    expect process.wait_for_exit(1m) == 141
  })
}
