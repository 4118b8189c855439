#!/usr/bin/env python3
"""Starting, stopping and refusing to record, and what's logged of a run besides its reads and changes."""
import json, os, subprocess, sys
from concurrent.futures import ThreadPoolExecutor
from kernel import START, Kernel, check, entries, events, expect_replayed, howmade, read, replay, write


@check
def each_run_is_logged_as_it_ends():
    with Kernel() as kernel:
        assert kernel.greeting == ""
        start = {"event": "run", "code": START, "imported": [], "defaults": ["get_ipython"], "could_set": ["*"]}
        assert entries() == [{"event": "folder", "path": os.getcwd()}, start]
        for code, error in {
            "\n  pass  # é😀\u2028 \\ \"\r\n\n": None,
            "1 / 0": "ZeroDivisionError: division by zero",
            "%%time\n1 / 0": "ZeroDivisionError: division by zero",
            "%%capture\n{}['k']": "KeyError: 'k'",
            "raise KeyboardInterrupt": "KeyboardInterrupt",
            "raise OSError('\\udc80')": "OSError",
            "class Odd:\n    def _repr_html_(self): 1 / 0\nOdd()": None,
        }.items():
            count = len(entries())
            kernel.run(code, "c")
            [run] = entries()[count:]
            assert (run["code"], run["cell"], run.get("error")) == (code, "c", error), run

        kernel.run("1 +")
        assert entries()[-1]["error"].startswith("SyntaxError: ")
    assert howmade("runs", "log").returncode == 0


@check
def an_exception_of_any_name_is_logged_so_that_it_can_be_replayed():
    names = ["Échec", "a·b", "not found", "Error[int]", "a.b", "a: b", "404", "²", ""]
    with Kernel() as kernel:
        kernel.run("x = 0")
        for name in names:
            kernel.run(f"x += 1; raise type({name!r}, (Exception,), {{}})('why')")
    expect_replayed("x", len(names))


@check
def only_a_new_interpreter_adds_a_restart():
    starts = {
        START: ["get_ipython"],
        read("record.py"): ["exec"],
        "exec(open('record.py').read())": ["exec", "open"],
        "%%capture\n%run -i record.py": ["get_ipython"],
    }
    for start, defaults in starts.items():
        with Kernel(start) as kernel:
            assert entries()[-1] == {"event": "run", "code": start, "imported": [], "defaults": defaults, "could_set": ["*"]}
            assert kernel.run(start) == ""
            assert kernel.run("%cd -q ..\n%run p/record.py") == ""
    assert events() == "folder " + " restart ".join(["run run run"] * len(starts))


@check
def one_of_several_interpreters_records_until_it_dies():
    with ThreadPoolExecutor() as pool:
        kernels = sorted(pool.map(Kernel, [START] * 3), key=lambda kernel: kernel.greeting)
    refusal = "howmade: not recording to log: another interpreter is recording to log.\n"
    assert [kernel.greeting for kernel in kernels] == ["", refusal, refusal]
    with kernels[0], kernels[1], kernels[2]:
        for kernel in kernels:
            kernel.run("open('log').close()")
        assert kernels[1].run(START) == refusal and events() == "folder run run"

        kernels[0].process.kill()
        kernels[0].process.wait()
        assert kernels[1].run(START) == "" and events() == "folder run run restart run"


@check
def a_log_that_cannot_be_continued_is_left_alone():
    run = json.dumps({"event": "run", "code": "pass"})
    for text, reason in {
        '{"event": "folder", "path": "/elsewhere"}\n': "names another folder, /elsewhere",
        f"{run}\n{run[:-1]}": "ends in a cut line",
        f"{run[:-1]}\n{run}\n": "is damaged at line 1",
    }.items():
        write("log", text)
        with Kernel() as kernel:
            kernel.run("pass")
            assert reason in kernel.greeting and read("log") == text, kernel.greeting

            write("log", run)  # A whole line isn't cut, even with no line break.
            assert kernel.run(START) == "" and events() == "run restart run"


@check
def nothing_is_logged_after_a_run_that_could_not_be():
    limit = "r.setrlimit(r.RLIMIT_FSIZE, ({}, r.RLIM_INFINITY))"
    for damage, repair in [
        ("os.rename('log', 'away')", "os.rename('away', 'log')"),
        ("shutil.copy('log', 'new'); os.replace('new', 'log')", "pass"),
        (limit.format("os.path.getsize('log') + 9"), limit.format("r.RLIM_INFINITY")),
    ]:
        with Kernel() as kernel:
            kernel.run("import os, shutil, resource as r" + " " * 1000)
            before = read("log")
            assert "howmade: recording has stopped" in kernel.run(f"{damage}\nx = 1")
            assert kernel.run(f"{repair}\nprint(x)") == "1\n"
            assert "Restart it first" in kernel.run(START)
            kernel.run("pass")
        assert read("log") == before


@check
def an_interpreter_records_to_one_log():
    with Kernel() as kernel:
        assert "already records to log" in kernel.run(howmade("record", "it's \\ other").stdout)
    assert events() == "folder run run" and not os.path.exists("it's \\ other")


@check
def nothing_is_recorded_in_a_replay_or_in_plain_python():
    with Kernel():
        pass
    replay("--run", "1")
    assert read("../copy/log") == read("log")

    subprocess.run([sys.executable, "../copy/replay.py"], check=True)
    plain = subprocess.run([sys.executable, "record.py"], capture_output=True, text=True)
    assert "isn't IPython" in plain.stderr and events() == "folder run"
