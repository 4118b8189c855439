#!/usr/bin/env python3
"""Random recorded sessions whose variables share rows, and what's said of notebooks made from their cells."""
import random, sys
from kernel import START, check, compare, expect_replayed, expect_verdict, howmade, record

SEEDS = range(*map(int, sys.argv[1:])) if sys.argv[1:] else range(4)

SETUP = ["a = [[0], [1]]", "b = [[2]]", "c = [[3]]", "r = ''"]

# In these, X and Y stand for lists of rows, N for a new number, and V for a variable that no other cell uses.
WORK = [
    "X = [[N]]", "X = Y", "X = list(Y)", "X = X[:1] + Y[-1:]", "X = [list(row) for row in Y]", "X = sorted(X)",
    "X.append([N])", "X += Y[:1]", "X.reverse()", "X[0].append(N)", "for each in X: each.append(N)",
    "X = [row.append(N) or row for row in X]", "X[0].append(N); X = [[N]]",
    "r = str(X)", "X[-1].append(N); r = str(Y)",
]
LOOKS = [
    "for V in X: print(V)", "V = [row for row in X if row]", "V = X", "V = X[0]", "V = {'both': (X, Y)}",
    "V = iter(X)", "V = lambda kept=X: kept", "V = len(X)", "X[:N]",
]


def draw(rng, cells, number):
    words = {"X": rng.choice("abc"), "Y": rng.choice("abc"), "N": str(number), "V": f"v{number}"}
    return rng.choice(cells).translate(str.maketrans(words))


def values_after(cells):
    """What running these from the top really gives."""
    variables = {"print": repr}
    for cell in cells:
        exec(cell, variables)
    return {name: repr(variables.get(name)) for name in "abcr"}


for seed in SEEDS:
    @check
    def a_cell_that_only_looked_is_never_missed():
        print("seed", seed, flush=True)
        rng = random.Random(seed)
        work = [draw(rng, WORK, number) for number in range(10, 22)]
        looks = [draw(rng, LOOKS, number) for number in range(30, 42)]
        cells = SETUP + [cell for pair in zip(looks, work) for cell in pair]
        record(*cells)

        values = values_after(cells)
        for name in values:
            traced = howmade("trace", "log", "--var", name).stdout
            assert not any(f"| {look}\n" in traced for look in looks), traced
            for count in (0, 1, 6, len(looks)):
                deleted = rng.sample(looks, count)
                expect_verdict(0, name, *(cell for cell in cells if cell not in deleted))
        name = rng.choice("abcr")
        expect_replayed(name, values[name])

    @check
    def a_notebook_that_is_called_the_same_really_is():
        rng = random.Random(seed)
        load, show = "a = [[0], [1]]", "r = str(b)"
        share = rng.choice(["b = a", "b = list(a)", "b = a[:1]"])
        change = rng.choice(["for each in a: each.append(9)", "a[0].append(9); a = [[9]]", "a[0].append(9); r = str(b)"])
        work = [load, share, change, draw(rng, WORK, 10), draw(rng, WORK, 11)]

        def some_cells():
            return [load, *rng.sample(work, rng.randint(1, 3)), show]

        start = SETUP[1:]
        for _ in range(3):
            cells = start + [cell for _ in range(4) for cell in some_cells()]
            record(*cells)
            values = values_after(cells)
            for notebook in [start + some_cells() for _ in range(100)]:
                for name in "abr":
                    verdict = compare(name, START, *notebook).returncode
                    assert verdict in (1, 3) or values_after(notebook)[name] == values[name], (name, cells, notebook)

        notebook = start + work + [show]
        record(*notebook)
        for name in values:
            expect_verdict(0, name, *notebook)
