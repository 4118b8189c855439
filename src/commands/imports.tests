// Logs of runs that import the user's own modules.
import server/scenarios { CommandResult, run_command }
import ../main { compare, same, with_example, write_log }
import ./lines { in_folder_p }

test "an import that nothing needs may be deleted from the notebook" with scenarios {
  with_example(() => {
    log: List<Str> = [
      in_folder_p,
      `{"event": "run", "cell": "data", "code": "from src.data import load", "reads": {"files": ["src/__init__.py", "src/data.py"]}, "changes": {"variables": ["load"]}}`,
      `{"event": "run", "cell": "feat", "code": "from src.feat import top", "reads": {"files": ["src/__init__.py", "src/feat.py"]}, "changes": {"variables": ["top"]}}`,
      `{"event": "run", "cell": "use", "code": "r = top()", "reads": {"variables": ["top"]}, "changes": {"variables": ["r"]}}`,
    ]
    cells: List<(Str, Str)> = [("feat", "from src.feat import top"), ("use", "r = top()")]

    expect compare("--var r", log, cells) == same("variable r", assuming: [
      "File src/__init__.py hasn't changed.",
      "File src/feat.py hasn't changed.",
    ])
  })
}

test "a trace leaves out an import that nothing needs" with scenarios {
  with_example(() => {
    write_log([
      in_folder_p,
      `{"event": "run", "cell": "data", "code": "from src.data import load", "reads": {"files": ["src/__init__.py", "src/data.py"]}, "changes": {"variables": ["load"]}}`,
      `{"event": "run", "cell": "feat", "code": "from src.feat import top", "reads": {"files": ["src/__init__.py", "src/feat.py"]}, "changes": {"variables": ["top"]}}`,
      `{"event": "run", "cell": "use", "code": "r = top()", "reads": {"variables": ["top"]}, "changes": {"variables": ["r"]}}`,
    ])

    expect run_command("trace log --var r") == CommandResult {
      exit_code: 0,
      stdout: """
        Variable r came from run 3 (cell use). Repeating it takes 2 of the log's 3 runs.

        Run 2 (cell feat)
          | from src.feat import top
          read file src/__init__.py as it was before the log began
          read file src/feat.py as it was before the log began
          changed variable top

        Run 3 (cell use)
          | r = top()
          read variable top from run 2 (cell feat)
          changed variable r

        """,
    }
  })
}

test "a cell of imports may have run twice" with scenarios {
  with_example(() => {
    log: List<Str> = [
      in_folder_p,
      `{"event": "run", "cell": "imports", "code": "from src.data import load\nfrom src.feat import top", "reads": {"files": ["src/__init__.py", "src/data.py", "src/feat.py"]}, "changes": {"variables": ["load", "top"]}}`,
      `{"event": "run", "cell": "imports", "code": "from src.data import load\nfrom src.feat import top", "reads": {"files": ["src/__init__.py", "src/data.py", "src/feat.py"]}, "changes": {"variables": ["load", "top"]}}`,
      `{"event": "run", "cell": "use", "code": "r = top()", "reads": {"variables": ["top"]}, "changes": {"variables": ["r"]}}`,
    ]
    cells: List<(Str, Str)> = [
      ("imports", "from src.data import load\nfrom src.feat import top"),
      ("use", "r = top()"),
    ]

    expect compare("--var r", log, cells) == same("variable r", assuming: [
      "File src/__init__.py hasn't changed.",
      "File src/data.py hasn't changed.",
      "File src/feat.py hasn't changed.",
    ])
  })
}

test "a plugin that changed its package is missed" with scenarios {
  with_example(() => {
    log: List<Str> = [
      in_folder_p,
      `{"event": "run", "cell": "plugin", "code": "from src.plugin import src as p", "reads": {"files": ["src/__init__.py", "src/plugin.py"]}, "changes": {"variables": ["<state of src>", "p"]}}`,
      `{"event": "run", "cell": "use", "code": "from src import K as r", "reads": {"variables": ["<state of src>"]}, "changes": {"variables": ["r"]}}`,
    ]
    cells: List<(Str, Str)> = [("use", "from src import K as r")]

    expect compare("--var r", log, cells) == CommandResult {
      exit_code: 1,
      stdout: """
        Run from the top, the notebook would not make variable r in the same way.

        Run 1 (cell plugin) is no longer in the notebook:
          - from src.plugin import src as p

        Cell 1 (use) would read variable <state of src> before anything has set it.
          Run 2 read it from run 1 (cell plugin), which is no longer in the notebook.

        """,
    }
  })
}

test "a cell that only logged may be deleted" with scenarios {
  with_example(() => {
    log: List<Str> = [
      in_folder_p,
      `{"event": "run", "cell": "import", "code": "from utils import clean", "reads": {"files": ["utils.py"]}, "changes": {"variables": ["clean"]}}`,
      `{"event": "run", "cell": "look", "code": "print(clean(' x '))", "reads": {"variables": ["clean"]}}`,
      `{"event": "run", "cell": "use", "code": "r = clean(' a ')", "reads": {"variables": ["clean"]}, "changes": {"variables": ["r"]}}`,
    ]
    cells: List<(Str, Str)> = [("import", "from utils import clean"), ("use", "r = clean(' a ')")]

    expect compare("--var r", log, cells)
      == same("variable r", assuming: ["File utils.py hasn't changed."])
  })
}

test "a cell that set a logger's level is missed" with scenarios {
  with_example(() => {
    log: List<Str> = [
      in_folder_p,
      `{"event": "run", "cell": "import", "code": "import utils", "reads": {"files": ["utils.py"]}, "changes": {"variables": ["utils"]}}`,
      `{"event": "run", "cell": "level", "code": "utils.log.setLevel(10)", "reads": {"variables": ["utils"]}, "changes": {"variables": ["utils"]}, "in_place": ["utils"]}`,
      `{"event": "run", "cell": "use", "code": "r = utils.log.isEnabledFor(10)", "reads": {"variables": ["utils"]}, "changes": {"variables": ["r"]}}`,
    ]
    cells: List<(Str, Str)> = [
      ("import", "import utils"),
      ("use", "r = utils.log.isEnabledFor(10)"),
    ]

    expect compare("--var r", log, cells) == CommandResult {
      exit_code: 1,
      stdout: """
        Run from the top, the notebook would not make variable r in the same way.

        Run 2 (cell level) is no longer in the notebook:
          - utils.log.setLevel(10)

        Cell 2 (use) would read variable utils from cell 1 (import).
          Run 3 read it from run 2 (cell level), which is no longer in the notebook.

        """,
    }
  })
}

test "a use of src.feat doesn't need the later import of src.data" with scenarios {
  with_example(() => {
    log: List<Str> = [
      `{"event": "run", "cell": "feat", "code": "import src.feat", "reads": {"files": ["src/__init__.py", "src/feat.py"]}, "changes": {"variables": ["<import of src.feat>", "src", "src.feat"]}, "defaults": [], "imported": ["src", "src.feat"]}`,
      `{"event": "run", "cell": "data", "code": "import src.data", "reads": {"files": ["src/__init__.py", "src/data.py"]}, "changes": {"variables": ["<import of src.data>", "src", "src.data"]}, "defaults": [], "imported": ["src", "src.data"]}`,
      `{"event": "run", "cell": "use", "code": "r = src.feat.top()", "reads": {"variables": ["src.feat"]}, "changes": {"variables": ["r"]}, "defaults": [], "imported": []}`,
    ]
    cells: List<(Str, Str)> = [("feat", "import src.feat"), ("use", "r = src.feat.top()")]

    expect compare("--var r", log, cells) == same("variable r", assuming: [
      "File src/__init__.py hasn't changed.",
      "File src/feat.py hasn't changed.",
    ])
  })
}
