#!/usr/bin/env python3
"""Random sessions, with and without the recorder. Each result that has no caution is then replayed."""
import os, random, sys
from kernel import Kernel, check, expect_replayed, howmade, read, replay, write

SEEDS = range(*map(int, sys.argv[1:])) if sys.argv[1:] else range(4)

SETUP = [
    "import os, random", "random.seed(0)", "a = [0]", "b = [1]", "c = [[2]]",
    "def f(): return a", "g = iter(range(99))", "[3]",
]

# In these, X and Y stand for variables, F and G for files, and N for a new number.
CELLS = [
    "X = [N]", "X = Y", "X = [Y, N]", "X = list(Y)", "X.append(N)", "X += [N]", "X[0].append(N)", "X[0] = Y",
    "X = [X.pop()]", "len(X)", "X", "X = [_]", "_.append(N)", "X = [__]", "X.append(N); X = [N]",
    "if len(X) % 2: Y = [N]", "X.append(N)\n1 / (len(Y) % 2)\nY = [N]", "%time X = [len(Y)]",
    "def f(): return X", "def f():\n    global X\n    X = [N]\n    return Y", "f = lambda kept=X: kept",
    "X = f()", "f().append(N)", "g = (len(X) + n for n in range(99))", "g = iter(X)", "X = [next(g)]",
    "random.seed(N)", "X = [random.random()]", "random.shuffle(X)",
    "open('F', 'w').write(str(X));", "open('F', 'a').write('N');", "X = [open('F').read()]", "os.replace('F', 'G')",
    "for n in range(99_000):\n    if n == 98_000 + len(X) % 2 * 9999: Y = [f()]",
]


def draw_cell(rng, number):
    words = {"X": rng.choice("abc"), "Y": rng.choice("abc"), "F": rng.choice("st"), "G": rng.choice("st")}
    return rng.choice(CELLS).translate(str.maketrans({**words, "N": str(number)}))


def work(rng):
    """Runs one interpreter's cells, and returns its variables."""
    with Kernel() as recorded, Kernel("%cd ../plain") as plain:
        for cell in SETUP + [draw_cell(rng, number) for number in range(10, 40)]:
            if rng.randrange(15) == 0:
                name, text = rng.choice("st"), str(rng.random())
                write(name, text)
                write(f"../plain/{name}", text)
            assert "howmade" not in recorded.run(cell)
            plain.run(cell)

        values = [{name: kernel.run(f"print({name})").strip() for name in "abc"} for kernel in (recorded, plain)]
        assert values[0] == values[1]
        return values[0]


def has_no_caution(*choice):
    return howmade("replay", "log", *choice).stderr == ""


replayed = []
for seed in SEEDS:
    @check
    def a_result_with_no_caution_is_repeated():
        print("seed", seed, flush=True)
        rng = random.Random(seed)
        os.mkdir("../plain")
        work(rng)
        for name, value in work(rng).items():
            if has_no_caution("--var", name):
                expect_replayed(name, value)
                replayed.append(name)
            for file in "st":
                if has_no_caution("--var", name, "--reuse", file):
                    assert replay("--var", name, "--reuse", file).endswith(f"{name} = {value}\n")
        for name in filter(os.path.exists, "st"):
            assert read(name) == read(f"../plain/{name}")
            if has_no_caution("--file", name):
                replay("--file", name)
                assert read(name) == read(f"../copy/{name}")

assert len(replayed) >= 2 * len(SEEDS), "most results should have no caution"
