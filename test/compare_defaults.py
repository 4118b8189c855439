#!/usr/bin/env python3
"""Recorded runs that used what Python provides, such as `sum`, and notebooks in which a cell above replaces it."""
from kernel import START, Kernel, check, compare, expect_replayed, expect_verdict, howmade, record, write

for use, replacement, value in [
    ("r = [round(x) for x in (1.26, 2.51)]", "def round(x): return int(x)", [1, 3]),
    ("r = sum(xs)", "sum = 0", 3),
    ("r = pow(2, 70) + 1", "from math import *", 2**70 + 1),
]:
    @check
    def a_replaced_built_in_is_not_the_same():
        record("xs = [1, 2]", use, replacement)
        expect_verdict(0, "r", "xs = [1, 2]", use, replacement)
        expect_replayed("r", value)
        assert howmade("trace", "log", "--var", "r").stdout.count("\n  read ") == use.count("xs")

        told = compare("r", START, "xs = [1, 2]", replacement, use)
        assert told.returncode in (1, 3) and "Cell 4 " in told.stdout, told.stdout


ABS, SLOW = "abs = str", "%%time\nfor n in range(300_000): pass\n"
IN_THREAD = "from multiprocessing.pool import ThreadPool\nwith ThreadPool(1) as pool: R = pool.apply(lambda: {})"

# Each is a cell that replaces something, and ways to use that. A way is cells that leave a result in R.
CASES = [
    (ABS, [
        ["R = abs(-1) if globals() else 0"],
        ["def f(): return abs(-1)", "R = f()"],
        ["a = abs(-1)", "R = [a]"],
        ["class P: a = abs(-1)", "R = P.a"],
        ["R = eval('abs(-1)')"],
        ["%time R = abs(-1)"],
        ["R = !echo {abs(-1)}"],
        [SLOW + "R = abs(-1)"],
        [IN_THREAD.format("abs(-1)")],
    ]),
    (ABS, [[SLOW + "R = abs(-1) if globals() else 0"]]),
    (ABS, [[IN_THREAD.format("eval('abs(-1)')")]]),
    *[(replacement, [["R = abs(-1)"]]) for replacement in [
        "from operator import inv as abs", "%run mine.py", "from mine import *", "globals()['abs'] = str",
    ]],
    ("from io import StringIO as open", [["R = open('a').read()"]]),
    ("%cd -q other", [["R = open('a').read()"]]),
    ("import sys; sys.path.insert(0, 'other')", [["from mine import K as R"]]),
]


def values_after(cells, names):
    with Kernel() as kernel:
        for cell in cells:
            kernel.run(cell)
        return [kernel.run(f"print({name})") for name in names]


for replacement, ways in CASES:
    @check
    def a_notebook_is_called_the_same_only_if_it_really_is():
        for path, text in {"mine.py": "abs = str; K = 1", "other/mine.py": "K = 2", "a": "1", "other/a": "2"}.items():
            write(path, text)
        uses = {f"r{at}": [cell.replace("R", f"r{at}") for cell in way] for at, way in enumerate(ways)}
        cells = [cell for way in uses.values() for cell in way]

        below = values_after([*cells, replacement], uses)
        for name, way in uses.items():
            assert compare(name, START, replacement, *way).returncode in (1, 3), (replacement, way)
            assert howmade("replay", "log", "--var", name).stderr == ""
            expect_verdict(0, name, *cells, replacement)

        above = values_after([replacement, *cells], uses)
        assert all(map(str.__ne__, below, above)), (below, above)
        for name in uses:
            expect_verdict(0, name, replacement, *cells)
            expect_verdict(1, name, *cells, replacement)
