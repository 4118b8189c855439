#!/usr/bin/env python3
"""Logs from before the recorder had `holders`, `defaults` or `imported` keep their answers, and can be continued."""
import json
from kernel import START, check, expect_replayed, expect_verdict, howmade, record, write


def older_run(code, reads="", changes="", files="", **more):
    """The variables that it reads and changes, and the files that it reads, each have commas between them."""
    def split(names):
        return names.split(",") if names else []

    used = {"reads": {"variables": split(reads), "files": split(files)}, "changes": {"variables": split(changes)}}
    return {"event": "run", "code": code, **used, **more}


def write_log(*runs, separators=None):
    """Returns their cells. The recorder knows its own lines by their having no spaces."""
    write("log", "".join(json.dumps(run, separators=separators) + "\n" for run in [older_run(START), *runs]))
    return [run["code"] for run in runs]


def expect_same_after(run):
    """Of r as it was then, and the notebook that was last compared."""
    assert howmade("compare", "log", "notebook", "--var", "r", "--after", str(run)).returncode == 0


@check
def before_holders():
    load, look, convert, show = notebook = write_log(
        older_run("rows = [{'n': '1'}, {'n': '2'}]", "", "rows"),
        older_run("for row in rows: print(row)", "rows", "row"),
        older_run("for each in rows: each['n'] = int(each['n'])", "row,rows", "each,row,rows"),
        older_run("r = str(rows)", "rows", "r"),
        separators=(",", ":"),
    )
    expect_verdict(0, "r", *notebook)
    expect_verdict(1, "r", load, convert, show)

    record(*notebook)
    expect_verdict(0, "r", load, convert, show)
    expect_verdict(0, "r", *notebook)
    expect_same_after(5)

    # The older run of the converting cell is no witness that it would leave a backup alone.
    record(load, look, "backup = list(rows)", "r = str(backup)")
    expect_verdict(3, "r", load, look, "backup = list(rows)", convert, "r = str(backup)")


@check
def before_defaults():
    use, replace = write_log(older_run("r = abs(-1)", "", "r"), older_run("abs = str", "", "abs"))
    expect_verdict(0, "r", use, replace)

    record(use)
    expect_verdict(0, "r", use, replace)
    expect_same_after(2)

    # The older run doesn't vouch for the newer one.
    expect_verdict(3, "r", replace, use)


INIT = "src/__init__.py"
PACKAGE = {
    INIT: "K = 1",
    "src/data.py": "def load(): return [3, 1, 2]",
    "src/feat.py": "def top(): return 3",
    "src/plugin.py": "import src; src.K = 5",
    "src/logs.py": "import logging; log = logging.getLogger('a')",
}

for runs in [
    [
        older_run("from src.data import load", "", "load", f"{INIT},src/data.py"),
        older_run("from src.feat import top", "load", "<state of src>,top", "src/feat.py"),
        older_run("r = top()", "top", "r"),
    ],
    [
        older_run("import src.data", "", "src", f"{INIT},src/data.py"),
        older_run("import src.feat", "src", "src", "src/feat.py", in_place=["src"]),
        older_run("r = src.feat.top()", "src", "r"),
    ],
    [
        older_run("import src.plugin", "", "src", f"{INIT},src/plugin.py"),
        older_run("from src import K as r", "", "r", f"{INIT},src/plugin.py"),
    ],
    [
        older_run("from src.logs import log", "", "log", f"{INIT},src/logs.py"),
        older_run("log.info('a')", "log", "log", in_place=["log"]),
        older_run("r = log.name", "log", "r"),
    ],
]:
    @check
    def before_imported():
        for path, text in PACKAGE.items():
            write(path, text)
        cells = write_log(*({**run, "defaults": []} for run in runs))
        expect_verdict(0, "r", *cells)

        for again in (cells[:-1], cells):
            record(*again)
            expect_same_after(len(cells) + 1)
        expect_verdict(0, "r", *cells)


@check
def an_earlier_record_py_knows_a_replay():
    """This is how every record.py so far has told that it should stay quiet."""
    write("log", json.dumps(older_run(
        """import sys; r = any("# Runs one session's steps." in word[:40] for word in sys.orig_argv)""", "", "r"
    )))
    expect_replayed("r", True)
