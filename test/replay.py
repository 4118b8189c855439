#!/usr/bin/env python3
"""Runs the scripts that $PROGRAM writes, in plain Python and in IPython if it's installed."""
import importlib.util, json, os, pathlib, random, re, subprocess, sys

pathlib.Path("hidden").mkdir()
pathlib.Path("hidden/IPython.py").write_text("raise ImportError")
PLAIN = {**os.environ, "PYTHONPATH": os.path.abspath("hidden")}
RESTART = {"event": "restart"}


def names(words):
    return {
        "variables": [word for word in words.split() if "." not in word],
        "files": [word for word in words.split() if "." in word],
    }


def run(code, reads="", changes="", **rest):
    return {"event": "run", "code": code, "reads": names(reads), "changes": names(changes), **rest}


def replay(env, log, *choice):
    pathlib.Path("log").write_text("".join(json.dumps(entry) + "\n" for entry in log))
    script = subprocess.check_output([os.environ["PROGRAM"], "replay", "log", *choice])
    pathlib.Path("replay.py").write_bytes(script)
    return subprocess.run([sys.executable, "replay.py"], env=env, capture_output=True, text=True)


def expect_shown(env, log, expected):
    done = replay(env, log, "--var", "x")
    assert (done.returncode, done.stdout) == (0, f"x = {expected!r}\n"), done


def expect_stop(env, log, message):
    done = replay(env, log, "--var", "x")
    assert done.returncode == 1 and message in done.stderr and done.stdout == "", done


def check_awkward_text():
    """Python reads each run's code back exactly, and no name becomes code."""
    texts = ["", "'''", '"""', "\\", "a\\\n", "'", "''", "\r\n", "\0\x1b\x0c\u2028\u202e", "é😀", "\n\n"]
    codes = [first + second for first in texts for second in texts]
    log = [run(code, "x", "x", cell="c" + code + "\nevil()") for code in codes]
    log[-1]["cell"] = "coding: utf-16"
    replay(PLAIN, log, "--run", str(len(log)))
    script = {"__name__": "script"}
    exec(compile(pathlib.Path("replay.py").read_bytes(), "replay.py", "exec"), script)
    assert [step["code"] for step in script["sessions"][0]] == codes


def check_running(env):
    # A restart loses variables and the state of modules too, but not files.
    expect_shown(env, [
        run("import os\nos.mark = y = 1\nopen('t.txt', 'w').write('kept')\npass", "", "os y t.txt"),
        RESTART,
        run("import os\nx = (open('t.txt').read(), hasattr(os, 'mark'), 'y' in dir())", "t.txt", "x"),
    ], ("kept", False, False))

    # Cells can import from the folder, and pickle their own classes.
    pathlib.Path("helper.py").write_text("n = 3")
    expect_shown(env, [
        run("import helper, pickle\nclass P: pass\npickle.dumps(P())\nx = helper.n", "", "x"),
    ], 3)

    # But as in Jupyter, a file there doesn't take the place of a standard module.
    pathlib.Path("colorsys.py").write_text("ONE_THIRD = 'mine'")
    expect_shown(env, [run("import colorsys\nx = colorsys.ONE_THIRD", "", "x")], 1 / 3)

    # A failed run keeps what it did first, and has to fail in the same way again.
    failing = "x = 1\n{}['k']\nx = 2"
    after = run("x += 10", "x", "x")
    expect_shown(env, [run(failing, "", "x", error="KeyError: 'k'"), after], 11)
    expect_stop(env, [run(failing, "", "x"), after], "run 1 failed with KeyError, but in the log it finished")
    expect_stop(env, [run(failing, "", "x", error="OSError"), after], "in the log it failed with OSError")
    expect_stop(env, [run("x = 1", "", "x", error="KeyboardInterrupt"), after], "run 1 finished, but")

    # The kind is enough if the log has no message, or for a syntax error.
    expect_shown(env, [run(failing, "", "x", error="KeyError"), after], 11)
    expect_shown(env, [run("x = 1\nexec('1 +')", "", "x", error="SyntaxError: invalid syntax (12.py, line 1)"), after], 11)

    # A semicolon keeps a value from being displayed, and so from becoming _.
    done = replay(env, [run("10", "", "_"), run("y = 5\ny;", "", "y"), run("x = _ + y", "_ y", "x")], "--var", "x")
    assert done.stdout.endswith("x = 15\n"), done

    done = replay(env, [run("x = 6", "", "x"), run("x * 7", "x")], "--run", "2")
    assert done.returncode == 0 and done.stdout.endswith("42\n"), done


def check_every_run_is_reached(env):
    """However a run leaves its interpreter, the script succeeds exactly if all of the runs got to their ends."""
    endings = {
        "pass": True,
        "if not os.fork(): os._exit(0)\nos.wait()": True,
        "os._exit(0)": False,
        "os._exit(3)": False,
        "os.execvp('true', ['true'])": False,
        "os.kill(os.getpid(), 9)": False,
        "import ctypes; ctypes.CDLL(None).exit(0)": False,
        "import threading; t = threading.Thread(target=os._exit, args=[0]); t.start(); t.join()": False,
    }
    for at, (ending, goes_on) in enumerate(endings.items()):
        def step(number):
            code = f"import os\n{ending if number == at % 3 else 'pass'}\nwith open('n.txt', 'a') as f: f.write('{number}')"
            return run(f"{code}\nx = {number}", "n.txt", "n.txt x")

        for choice, shown in {"--file=n.txt": "", "--var=x": "x = 2\n"}.items():
            pathlib.Path("n.txt").write_text("")
            done = replay(env, [step(0), step(1), RESTART, step(2)], choice)
            found = done.returncode, done.stdout, "replay: stopped" in done.stderr, pathlib.Path("n.txt").read_text()
            assert found == ((0, shown, False, "012") if goes_on else (1, "", True, "012"[:at % 3])), (ending, done)


def check_earlier_failure(env):
    """A loop that fails sooner than it did has loaded less, so nothing may be saved from it."""
    load = "rows = []\nfor month in ['jan', 'feb', 'mar']:\n    rows.append(open(month + '.csv').read())"
    missing = "FileNotFoundError: [Errno 2] No such file or directory: '{}.csv'"
    log = [
        run(load, "jan.csv feb.csv mar.csv", "rows month", error=missing.format("mar")),
        run("open('all.csv', 'w').writelines(rows)", "rows", "all.csv"),
    ]

    saved = pathlib.Path("all.csv")
    pathlib.Path("jan.csv").write_text("1")
    pathlib.Path("feb.csv").write_text("2")
    done = replay(env, log, "--file", "all.csv")
    assert done.returncode == 0 and saved.read_text() == "12", done

    os.remove("feb.csv")
    done = replay(env, log, "--file", "all.csv")
    assert done.returncode == 1 and saved.read_text() == "12", done
    assert f"run 1 failed with {missing.format('feb')}, but in the log it failed with {missing.format('mar')}" in done.stderr, done

    # README.md says how to waive the message.
    script = pathlib.Path("replay.py")
    script.write_text(re.sub(r", message='.*'", "", script.read_text()))
    subprocess.run([sys.executable, script], env=env, capture_output=True, check=True)
    assert saved.read_text() == "1"


def draw_failure(rng, folder, difference=None):
    """Returns a run that fails otherwise than the log says, but only by `difference` in a way that counts."""
    def address():
        return "0x" + "".join(rng.choices("0123456789abcdefABCDEF", k=rng.randint(1, 12)))

    def piece():
        word, name = rng.choice(["a.b", "(", "[0-9]+", "\\", "it's", "k: v", "é", "/"]), rng.choice(["a.csv", "copy/a"])
        pairs = [(word, word), (f"<P at {address()}>", f"<P at {address()}>")]
        if folder:
            now = rng.choice([folder, os.getcwd()])
            pairs += [(repr(os.path.join(folder, name)), repr(os.path.join(now, name))), (f"in {folder}.", f"in {now}.")]
        return rng.choice(pairs)

    pieces = [piece() for _ in range(rng.randint(1, 4))]
    if difference:
        pieces.insert(rng.randint(0, len(pieces)), difference)
    then, now = (
        " " * rng.randrange(3) + " ".join(words) + rng.choice(["", " \t", f"\nline {rng.random()}", " \r\nmore"])
        for words in zip(*pieces)
    )
    return run(f"import os\nos.chdir('/')\nraise OSError({now!r})", "x", "x", error=f"OSError:{then}")


def check_messages(env, folder):
    """A replay goes past a failure exactly if its message says what the log's did."""
    rng, here = random.Random(0), os.getcwd()
    start = [{"event": "folder", "path": folder}] if folder else []
    start.append(run("x = 1", "", "x"))
    expect_shown(env, start + [draw_failure(rng, folder) for _ in range(200)], 1)

    differences = [
        ("mar", "feb"), ("mar", "Mar"), ("mar", ""), ("", "mar"), ("a b", "a  b"), ("a.c", "abc"), ("a b", "a\nb"),
        ("row 31", "row 3"), ("640x480", "640x48"), ("0x1f", "0x"), ("0x1f", "1f"),
        (os.path.join(folder or here, "a"), f"{here}/b"), (os.path.join(folder or "/p", "a"), "/elsewhere/a"),
        (f"{folder}2/a", f"{here}2/a"), (f"{folder}.old", f"{here}.old"), (f"old{folder}/a", f"old{here}/a"),
    ]
    if not folder:
        differences.append(("/p/a", f"{here}/a"))
    for then, now in differences:
        if then != now:
            expect_stop(env, start + [draw_failure(rng, folder, (then, now))], "but in the log it failed with OSError: ")


def check_crowded_folder(env):
    """No part of the script imports a file that's named like a standard module."""
    pathlib.Path("crowded").mkdir(exist_ok=True)
    os.chdir("crowded")
    for module in sys.stdlib_module_names:
        if importlib.util.find_spec(module):
            pathlib.Path(f"{module}.py").write_text(f"raise SystemExit('imported my {module}.py')")
    expect_shown(env, [run("import statistics\nx = statistics.mean([1, 3])", "", "x")], 2)
    os.chdir("..")


def check_numbered_output():
    log = [run("10", "", "_1"), run("y = 5\ny", "", "y _2"), run("x = _1 + y", "_1 y", "x")]
    done = replay(os.environ, log, "--var", "x")
    assert done.stdout.endswith("x = 15\n"), done


def record_session(rng):
    """Works at random in IPython, as Jupyter drives it. Returns the log, and the final x."""
    from IPython.core.interactiveshell import InteractiveShell
    from IPython.utils.capture import capture_output
    from traitlets.config import Config

    InteractiveShell.clear_instance()
    shell = InteractiveShell.instance(ipython_dir=".", config=Config(HistoryManager={"enabled": False}))

    def values():
        return {name: value for name, value in shell.user_ns.items() if re.fullmatch(r"x|_\d*", name)}

    log = []
    for at in range(30):
        before = values()
        source = rng.choice(sorted(before))
        spelled = rng.choice([source, re.sub(r"_(\d+)", r"Out[\1]", source)])
        code, reads = rng.choice([
            (f"[{at}]", ""),
            (f"x = x + [{spelled}]", f"x {source}"),
            (f"x = x + [{at}]\n[{at}]", "x"),
            (f"x = x + [{at}]\n[{at}];  # hidden", "x"),
        ]) if log else ("x = []", "")
        with capture_output(display=False):
            shell.run_cell(code, store_history=True).raise_error()
        changes = [name for name, value in values().items() if value is not before.get(name)]
        log.append(run(code, reads, " ".join(changes)))

    return log, shell.user_ns["x"]


def check_against_ipython(seed):
    """A replay leaves runs out, and still has to give what IPython itself did."""
    log, x = record_session(random.Random(seed))
    earlier = [run("x = 0", "", "x"), RESTART]
    done = replay(os.environ, earlier + log, "--var", "x")
    assert done.returncode == 0 and done.stdout.endswith(f"x = {x!r}\n"), (seed, done)


def check_magics():
    """Code ends the same way under a magic as it does bare, so the script has to see that."""
    endings = {
        "pass": None,
        "1 / 0": "ZeroDivisionError: division by zero",
        "raise SystemExit(3)": "SystemExit: 3",
        "1 +": "SyntaxError: invalid syntax (12.py, line 1)",
    }
    magics = ["{}", "%time {}", "%%time\n{}", "%%capture\n{}", "%%capture\n%%time\n{}", "%%prun -q\n{}", "%run -i {}"]
    log = [run("x = 1", "", "x")]
    for at, (code, error) in enumerate(endings.items()):
        pathlib.Path(f"part{at}.py").write_text(code)
        for magic in magics:
            if (magic, error) != ("%%prun -q\n{}", "SystemExit: 3"):  # The profiler takes that for an end.
                log.append(run(magic.format(f"part{at}.py" if "%run" in magic else code), "x", "x", error=error))

    # A value that can't be displayed isn't a failure of its cell.
    log.append(run("class Odd:\n    def _repr_html_(self): 1 / 0\ndisplay(Odd())\nOdd()", "x", "x"))
    done = replay(os.environ, log, "--var", "x")
    assert done.returncode == 0 and done.stdout.endswith("x = 1\n") and "_repr_html_" in done.stderr, done


check_awkward_text()
check_running(PLAIN)
check_every_run_is_reached(PLAIN)
check_earlier_failure(PLAIN)
for folder in [None, "/p", "/", "/a (1)/0x1", os.getcwd(), os.path.dirname(os.getcwd()), os.getcwd() + "/copy"]:
    check_messages(PLAIN, folder)
check_crowded_folder(PLAIN)
if importlib.util.find_spec("IPython"):
    check_running(os.environ)
    check_every_run_is_reached(os.environ)
    check_earlier_failure(os.environ)
    check_crowded_folder(os.environ)
    expect_shown(os.environ, [run("x = !echo hi\nx = list(x)", "", "x")], ["hi"])
    expect_stop(os.environ, [run("x = 1", "", "x"), run("%%time\nimport missing\nx += 1", "x", "x")], "run 2 failed")
    check_magics()
    check_numbered_output()
    for seed in range(5):
        check_against_ipython(seed)
