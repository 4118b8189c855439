// Logs that were begun by an older recorder, and continued by a newer one.
import server/scenarios { CommandResult }
import ../main { compare, same, with_example }

test "a run without `defaults` doesn't vouch for a newer one whose built-in is replaced"
    with scenarios {
  with_example(() => {
    log: List<Str> = [
      `{"event": "run", "cell": "use", "code": "r = round(1.7)", "changes": {"variables": ["r"]}}`,
      `{"event": "restart"}`,
      `{"event": "run", "cell": "use", "code": "r = round(1.7)", "changes": {"variables": ["r"]}, "defaults": ["round"]}`,
      `{"event": "run", "cell": "own", "code": "round = int", "changes": {"variables": ["round"]}, "defaults": ["int"]}`,
    ]
    cells: List<(Str, Str)> = [("own", "round = int"), ("use", "r = round(1.7)")]

    expect compare("--var r --after 1", log, cells) == CommandResult {
      exit_code: 3,
      stdout: """
        The log can't tell whether the notebook, run from the top, would repeat variable r.

        The log doesn't show what these cells would do:
          Cell 2 (use) would read variable round from cell 1 (own), where run 2 used Python's own. It's taken to finish as before.

        """,
    }
  })
}

test "a result from runs without `imported` is judged by those runs" with scenarios {
  with_example(() => {
    log: List<Str> = [
      `{"event": "run", "cell": "make", "code": "import logging; log = logging.getLogger('a')", "changes": {"variables": ["log", "logging"]}, "defaults": []}`,
      `{"event": "run", "cell": "say", "code": "log.info('a')", "reads": {"variables": ["log"]}, "defaults": [], "changes": {"variables": ["log"]}, "in_place": ["log"]}`,
      `{"event": "run", "cell": "use", "code": "r = log.name", "reads": {"variables": ["log"]}, "changes": {"variables": ["r"]}, "defaults": []}`,
      `{"event": "restart"}`,
      `{"event": "run", "cell": "make", "code": "import logging; log = logging.getLogger('a')", "changes": {"variables": ["log", "logging"]}, "defaults": [], "imported": []}`,
      `{"event": "run", "cell": "say", "code": "log.info('a')", "reads": {"variables": ["log"]}, "defaults": [], "imported": []}`,
      `{"event": "run", "cell": "use", "code": "r = log.name", "reads": {"variables": ["log"]}, "changes": {"variables": ["r"]}, "defaults": [], "imported": []}`,
    ]
    cells: List<(Str, Str)> = [
      ("make", "import logging; log = logging.getLogger('a')"),
      ("say", "log.info('a')"),
      ("use", "r = log.name"),
    ]

    expect compare("--var r --after 3", log, cells) == same("variable r")
  })
}
