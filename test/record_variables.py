#!/usr/bin/env python3
"""The variables that a recorded run reads and changes."""
import json, pathlib, shutil
from kernel import START, Kernel, check, entries, expect_replayed, expect_verdict, howmade, read, replay, write

EXAMPLES = pathlib.Path(__file__).resolve().parent.parent / "examples"


def expect(*cases):
    with Kernel() as kernel:
        kernel.expect("variables", *cases)


@check
def the_example_gets_its_handwritten_log():
    def comparable(entry):
        names = {
            (part, kind, name)
            for part in ("reads", "changes") for kind, found in entry.get(part, {}).items() for name in found
            if not name.startswith("_")
        }
        return [entry.get(field) for field in ("event", "cell", "code", "error")], names

    shutil.copy(EXAMPLES / "raw.csv", ".")
    text = read(EXAMPLES / "heights.jsonl")
    for session in text.split('{"event": "restart"}\n'):
        with Kernel() as kernel:
            for run in map(json.loads, session.splitlines()):
                kernel.run(run["code"], run["cell"])

    recorded = [comparable(entry) for entry in entries()[1:] if entry.get("code") != START]
    assert recorded == [comparable(json.loads(line)) for line in text.splitlines()], recorded
    write("clean.csv", "")
    replay("--file", "clean.csv")
    assert read("../copy/clean.csv") == "Ada,165\nBo,211\n"


@check
def only_what_ran_counts():
    expect(
        ("a = b = c = 1", "", "a b c"),
        ("a = 1", "", "a"),
        ("a = 2\nb = a", "", "a b"),
        ("a += b", "a b", "a"),
        ("x = a if b else c", "a b", "x"),
        ("if not a: b = c", "a", ""),
        ("if a:\n    b = 2\n    1 / 0\n    c = x", "a", "b"),
        ("missing", "missing", ""),
        ("try: missing\nexcept NameError as e: pass", "missing", "e"),
        ("del x", "x", "x"),
        ("x: int = len([a for a in range(b)])", "b", "x"),
        ("len = open = 1", "", "len open"),
        ("del len", "len", "len"),
        ("print(len, open)", "len open", ""),
        ("class P:\n    a = b\n    c = a", "b", "P"),
        ("if a: pass\nelse: " + ", ".join(f"v{at}" for at in range(300)), "a", ""),
        ("if not a: " + ", ".join(f"v{at}" for at in range(300)) + "\nelse: b = b", "a b", "b"),
    )


@check
def a_function_uses_its_variables_when_it_is_called():
    expect(
        ("import asyncio, pickle; a = b = 1", "", "a asyncio b pickle"),
        ("def f(): return a\ndef g():\n    global b\n    b = f()", "", "f g"),
        ("h = g", "g", "h"),
        ("h()", "a f h", "b"),
        ("class P:\n    def one(self): return a\n    def two(self): return b\np = P()", "", "P p"),
        ("x = p.one()", "a p", "x"),
        ("x = pickle.loads(b'c__main__\\nP\\n.')", "P pickle", "x"),
        ("async def later():\n    await asyncio.sleep(0.01)\n    return a", "", "later"),
        ("x = await later() + b", "a asyncio b later", "x"),
    )


@check
def magics_and_names_in_strings_count():
    write("setup.py", "n = 1")
    write("step.py", "n += a")
    expect(
        ("a = b = 1", "", "a b"),
        ("%time x = a", "a", "x"),
        ("%%time\nx = a\n1 / 0\ny = b", "a", "x"),
        ("%%capture out\nx = b", "b", "out x"),
        ("%timeit -n1 -r1 a + b", "a b", ""),
        ("%%prun -q\nx = a", "a", "x"),
        ("x = !echo $a {b}", "a b", "x"),
        ("!echo $HOME", "", ""),
        *[("%run setup.py", "", "n"), ("from setup import *", "", "n")] * 2,
        ("%run -i step.py", "a n", "n"),
        ("%pdoc a", "a", ""),
        ("%xdel out", "out", "out"),
        ("exec('x = ' + str(eval('a')))", "a", "x"),
        ("globals()['x'] = globals()['b']", "b", "x"),
        ("x = globals().get('b')", "a b n x", "x"),
        ("query = print; query('cm < @a')", "a", "query"),
        ("%macro again 2", "", "again"),
        ("again", "again", "a b"),
    )


@check
def a_saved_globals_may_read_any_variable():
    expect(("mine = globals()", "", "mine"), ("a = [1]", "", "a"), ("x = mine['a'].pop()", "a mine", "a x"))


@check
def unwatched_code_is_taken_to_use_all_that_it_could():
    slow = "%%time\nfor n in range(300_000): pass\n"
    expect(
        ("import multiprocessing, sys; from concurrent import futures", "", "futures multiprocessing sys"),
        ("a = b = c = x = 1\ndef f(_=0): return a", "", "a b c f x"),
        (slow + "x = f(); x += b if x else c", "a b c f", "n x"),
        (slow + "c = 1", "", "c n"),
        (slow + "if not n: c = 2", "c", "c n"),
        (slow + "missing; c = 2", "c missing", "c n"),
        ("pool = futures.ThreadPoolExecutor(1); pool.submit(int).result();", "futures", "pool"),
        ("a = pool.submit(f).result()", "a f pool", "a pool"),
        ("pool.shutdown()", "pool", "pool"),
        ("with multiprocessing.Pool(1) as pool: x = pool.map(f, [0])", "a f multiprocessing", "pool x"),
        ("if a: sys.settrace(lambda *_: None); x = b", "a b sys", "x"),
        ("x = f() + eval('c'); assert sys.gettrace().__name__ == '<lambda>'", "a c f sys", "x"),
    )


@check
def watching_changes_nothing_that_a_cell_computes():
    cell = """
def depth():
    try: return depth() + 1
    except RecursionError: return 0
def names():
    a = 1
    for name in locals(): b = len(name)
    return name
print(depth(), names(), [name for name in dir() if not name.startswith('_')])
"""
    with Kernel() as recorded, Kernel("pass") as plain:
        assert recorded.run(cell) == plain.run(cell)


@check
def the_starting_cell_may_do_other_things():
    with Kernel(f"for a in range(2): pass\n{START}\nb = a") as kernel:
        kernel.run("x = a + b")
    expect_replayed("x", 2)

    with Kernel("early = 1") as kernel:
        kernel.expect("variables", (f"a = early\n{START}", "early", "a"))
    assert "no run had set" in howmade("replay", "log", "--var", "a").stderr


@check
def a_displayed_value_feeds_only_the_runs_that_reuse_it():
    expect(
        ("rows = [1]", "", "rows"),
        ("rows", "rows", "_ _03 _3"),
        ("rows.append(2)", "rows", "_ _3 rows"),
        ("'five'", "", "_ _05 _5"),
        ("rows = None", "", "rows"),
        ("a = Out[3]", "_3", "a"),
        ("b = _ + _5", "_ _5", "b"),
        ("c = __", "_3 _5", "c"),
        ("d = dict(Out)", "_3 _5", "d"),
        ("e = In[2]", "In", "e"),
    )
    for name, value in {"a": [1, 2], "b": "fivefive", "c": [1, 2], "d": {3: [1, 2], 5: "five"}}.items():
        expect_replayed(name, repr(value))


@check
def compare_minds_the_number_of_an_output_only_if_a_cell_uses_it():
    cells = ["rows = [1]", "rows", "rows.append(2)", "len(rows)", "n = _; n"]
    with Kernel() as kernel:
        for cell in cells + ["x = Out[6]", START] + cells:
            kernel.run(cell)
    expect_verdict(0, "n", *cells)
    expect_verdict(0, "x", "", *cells, "x = Out[6]")
    expect_verdict(1, "x", "# This cell takes a number.", *cells, "x = Out[6]")
