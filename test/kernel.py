"""For the recorder's tests: IPython in a process of its own, driven a cell at a time as by Jupyter."""
import importlib.util, json, os, pathlib, shutil, subprocess, sys, tempfile

START = "%run record.py"

SERVER = """
import json, os, sys
from IPython.core.interactiveshell import InteractiveShell
from traitlets.config import Config

answers = os.fdopen(os.dup(1), "w")
os.dup2(2, 1)
shell = InteractiveShell.instance(ipython_dir=sys.argv[1], config=Config(HistoryManager={"enabled": False}))
for line in os.fdopen(os.dup(0)):
    code, cell = json.loads(line)
    shell.run_cell(code, store_history=True, cell_id=cell)
    print(file=answers, flush=True)
"""


class Kernel:
    def __init__(self, first=START):
        self.home = tempfile.TemporaryDirectory()
        self.screen = pathlib.Path(self.home.name, "screen")
        with self.screen.open("a") as screen:
            self.process = subprocess.Popen(
                [sys.executable, "-u", "-c", SERVER, self.home.name],
                stdin=subprocess.PIPE, stdout=subprocess.PIPE, stderr=screen, text=True,
            )
        self.greeting = self.run(first)

    def __enter__(self):
        return self

    def __exit__(self, *_):
        self.process.communicate()
        self.home.cleanup()

    def run(self, code, cell=None):
        """Returns all that the cell printed."""
        self.screen.write_text("")
        print(json.dumps([code, cell]), file=self.process.stdin, flush=True)
        self.process.stdout.readline()
        return self.screen.read_text(errors="replace")

    def changes(self, code):
        printed = self.run(code)
        run = entries()[-1]
        assert run["code"] == code and "error" not in run, printed
        return run.get("changes", {}).get("variables", [])

    def expect(self, kind, *cases):
        """Each case is a cell, with the "variables" or "files" that it has to read and to change."""
        for code, reads, changes in cases:
            printed = self.run(code)
            run = entries()[-1]
            found = [" ".join(run.get(part, {}).get(kind, [])) for part in ("reads", "changes")]
            assert run["code"] == code and found == [reads, changes], (code, run, printed)


def howmade(*arguments):
    return subprocess.run([os.environ["PROGRAM"], *arguments], capture_output=True, text=True)


def read(path):
    return pathlib.Path(path).read_text()


def write(path, text):
    pathlib.Path(path).parent.mkdir(parents=True, exist_ok=True)
    pathlib.Path(path).write_text(text)


def entries():
    return [json.loads(line) for line in read("log").split("\n") if line]


def events():
    return " ".join(entry["event"] for entry in entries())


def replay(*choice):
    """Runs a replay that has no caution, in a new copy of the folder, and returns what it printed."""
    script = howmade("replay", "log", *choice)
    assert (script.returncode, script.stderr) == (0, ""), script.stderr
    shutil.rmtree("../copy", ignore_errors=True)
    shutil.copytree(".", "../copy")
    write("../copy/replay.py", script.stdout)
    done = subprocess.run([sys.executable, "replay.py"], cwd="../copy", capture_output=True, text=True)
    assert done.returncode == 0 and "howmade" not in done.stderr, done.stderr
    return done.stdout


def expect_replayed(name, value):
    shown = replay("--var", name)
    assert shown.endswith(f"{name} = {value}\n"), (shown, value)


def compare(name, *cells):
    """Compares a variable, or a result such as --file=a, with a notebook of these cells."""
    write("notebook", json.dumps({"cells": [{"cell_type": "code", "source": cell} for cell in cells]}))
    return howmade("compare", "log", "notebook", name if name.startswith("--") else f"--var={name}")


def expect_verdict(exit_code, name, *cells):
    """Returns what `compare` said of a notebook that has the starting cell and then these."""
    done = compare(name, START, *cells)
    assert done.returncode == exit_code, (cells, done.stdout, done.stderr)
    return done.stdout


def record(*cells):
    """Runs these cells in a new interpreter."""
    with Kernel() as kernel:
        for cell in cells:
            printed = kernel.run(cell)
            assert "error" not in entries()[-1] and "howmade" not in printed, printed


def check(test):
    """Runs a test in a new folder, which has the script that records to `log`."""
    if not importlib.util.find_spec("IPython"):
        write(os.environ["SKIP_FILE"], "recording needs IPython")
        sys.exit()

    top = os.getcwd()
    with tempfile.TemporaryDirectory(dir=top) as parent:
        write(f"{parent}/p/record.py", howmade("record", "log").stdout)
        os.chdir(f"{parent}/p")
        test()
        os.chdir(top)
