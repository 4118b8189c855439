#!/usr/bin/env python3
"""Random sessions that import, use and change my package, checked against what really happens."""
import random, subprocess, sys
from kernel import START, Kernel, check, compare, entries, expect_replayed, howmade, write

SEEDS = range(*map(int, sys.argv[1:])) if sys.argv[1:] else range(6)

MODULES = {
    "src/data.py": "rows = [0]\ndef load(): return rows[:]",
    "src/inner/deep.py": "K = 7",
    "src/late.py": "import src\nN = len(src.data.rows)",
    "src/plugin.py": "import src\nsrc.K = getattr(src, 'K', 1) * 2",
    "src/joiner.py": "from .data import rows\nrows.append(-1)",
    "s.py": "import src.feat\nV = src.feat.top()",
}
FEATURES = [
    "def top(): return 3",
    "from .data import load\ndef top(): return load()",
    "from .data import rows\nN = len(rows)\ndef top(): return N",
    "import src.data\ndef top(): return src.data.load()",
    "import src\ndef top(): return src.data.load()",
    "def top():\n    from . import data\n    return data.load()",
]
INITS = [None, "K = 1", "K = 1\nfrom . import data", "K = 1\nfrom .feat import top"]

# In these, V stands for a new variable, and N for a new number.
IMPORTS = [
    "import src", "import src.data", "import src.feat", "import src.inner.deep", "import src.data as d",
    "from src.data import load", "from src.feat import top", "from src import data as d",
    "import src.data\nimport src.feat", "from src.inner import deep",
]
USES = [
    "V = src.data.load()", "V = src.feat.top()", "V = top()", "V = load()", "V = d.load()", "V = src.inner.deep.K",
    "V = src.K", "from src import K as V", "from src.late import N as V", "from src.feat import top as f; V = f()",
    "import src as s; V = s.data.load()", "V = sorted(name for name in dir(src) if name[0] != '_')",
]
CHANGES = [
    "import src.plugin", "from src.joiner import rows as j", "src.K = N", "src.data.rows.append(N)", "d.rows.append(N)",
    "from src.data import rows as m; m.append(N); del m", "import src as t; t.K = N; del t",
]


def draw(rng, cells, number):
    return rng.choice(cells).replace("V", f"v{number}").replace("= N", f"= {number}").replace("(N)", f"({number})")


def values_after(cells):
    """What running these from the top really gives, as far as they get."""
    show = "print({name: repr(value) for name, value in globals().items() if name[0] == 'v'})"
    script = f"try: exec({chr(10).join(cells)!r})\nfinally: {show}"
    return eval(subprocess.run([sys.executable, "-BS", "-c", script], capture_output=True, text=True).stdout)


def has_plugin_and_copies(cells):
    """README.md's limits: with these, the log may not tell which run of an import a cell would be like."""
    return len(set(cells)) < len(cells) and any("plugin" in cell or "joiner" in cell for cell in cells)


def record_some(cells):
    """Returns those that finished."""
    with Kernel() as kernel:
        return [cell for cell in cells if "howmade" not in kernel.run(cell) and "error" not in entries()[-1]]


replayed = []
for seed in SEEDS:
    @check
    def replays_repeat_and_a_notebook_that_is_called_the_same_really_is():
        print("seed", seed, flush=True)
        rng = random.Random(seed)
        for path, text in {**MODULES, "src/feat.py": rng.choice(FEATURES), "src/__init__.py": rng.choice(INITS)}.items():
            if text:
                write(path, text)
        kinds = [IMPORTS] * 3 + [USES] * 3 + [CHANGES] * rng.randrange(3)
        cells = [draw(rng, rng.choice(kinds), number) for number in range(10, 34)]

        # A cell that fails may still load something, so this keeps those that finish without the others.
        while (finished := record_some(cells)) != cells:
            cells = finished
            write("log", "")

        values = values_after(cells)
        for name in rng.sample(sorted(values), min(3, len(values))):
            if howmade("replay", "log", "--var", name).stderr == "":
                expect_replayed(name, values[name])
                replayed.append(name)
                verdict = compare(name, START, *cells).returncode
                assert verdict == 0 or (verdict == 3 and has_plugin_and_copies(cells)), (name, cells)
        for _ in range(20):
            deleted = rng.sample(range(len(cells)), rng.randint(1, 3))
            notebook = [cell for at, cell in enumerate(cells) if at not in deleted]
            found = values_after(notebook)
            for name in (name for name in values if found.get(name) != values[name]):
                assert compare(name, START, *notebook).returncode in (1, 3), (name, cells, notebook)

assert len(replayed) >= len(SEEDS), "most results should have no caution"
