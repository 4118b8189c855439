#!/usr/bin/env python3
"""Puts long logs of several shapes through the commands. An argument sets the number of runs."""
import itertools, json, os, subprocess, sys, time

RUNS = int(sys.argv[1]) if len(sys.argv) > 1 else 100_000
CELLS = 1000
PASSES = RUNS // CELLS

TOTAL = ["log", "notebook", "--var", "total"]
RESTART = {"event": "restart"}


def code(cell):
    return f"total = total + {cell}\n" + "# a line of an ordinary cell's length\n" * 5


def run(text, reads, changes, **more):
    """The reads and the changes are of variables."""
    return {"event": "run", "code": text, "reads": {"variables": reads}, "changes": {"variables": changes}, **more}


def add_to_total(number, **more):
    return run(code(number), ["total"], ["total"], **more)


START = run("total = 0", [], ["total"])


def write_log(*parts):
    with open("log", "w") as log:
        log.writelines(json.dumps(entry) + "\n" for entry in itertools.chain(*parts))


def write_notebook(above=(), has_ids=True):
    """After any cells `above`, it sets the total, and then each cell adds to that."""
    sources = [("above", text) for text in above] + [("start", START["code"])]
    sources += [(f"c{cell}", code(cell)) for cell in range(CELLS)]
    cells = [{"cell_type": "code", "source": text, **({"id": id} if has_ids else {})} for id, text in sources]
    with open("notebook", "w") as notebook:
        json.dump({"cells": cells}, notebook)


def output(exit_code, *arguments):
    start = time.monotonic()
    done = subprocess.run([os.environ["PROGRAM"], *arguments], capture_output=True, text=True, timeout=120)
    print(f"  {arguments[0]}: {time.monotonic() - start:.1f} s")
    assert done.returncode == exit_code, done.stderr
    return done.stdout


def check(test):
    print(test.__name__)
    test()


@check
def each_run_depends_on_the_one_before():
    write_log([START], (add_to_total(at % CELLS, cell=f"c{at % CELLS}") for at in range(RUNS - 1)))
    write_notebook()
    assert output(0, "runs", "log").count("\n") == RUNS + 1
    assert output(0, "trace", *TOTAL).count("\nRun ") == RUNS
    assert output(0, "replay", *TOTAL).count("\nrun(") == RUNS

    # Each pass through the notebook but the first began with the total from the pass before.
    assert output(1, "compare", *TOTAL).count("\nCell 2 (c0) would read") == (RUNS - 2) // CELLS


@check
def each_run_has_files_of_its_own():
    """With no folder, their names are searched for one that ends another."""
    def convert(at):
        reads, changes = {"files": [f"/d/{at - 1}.csv", f"{at}.txt"]}, {"files": [f"/d/{at}.csv"]}
        return {"event": "run", "code": "f()", "reads": reads, "changes": changes}

    last = ["log", "--run", str(RUNS)]
    for folder in [[], [{"event": "folder", "path": "/p"}]]:
        write_log(folder, map(convert, range(RUNS)))
        assert output(0, "trace", *last).count("\nCaution: ") == RUNS

        # Every hundredth file of the first half is reused, so only the second half is left.
        reused = [f"--reuse=/d/{at}.csv" for at in range(RUNS // 2 - 1, 0, -100)]
        assert output(0, "trace", *last, *reused).count(", reused\n") == 1
        assert output(0, "replay", *last, *reused).count("\nrun(") == RUNS - RUNS // 2


@check
def each_run_reads_a_new_outside_version():
    """They're versions of one file, so all but the last are gone."""
    def entries():
        for at in range(RUNS // 2):
            yield {"event": "outside", "files": ["raw.csv"]}
            yield {**add_to_total(at % CELLS), "reads": {"variables": ["total"], "files": ["raw.csv"]}}

    write_log([START], entries())
    write_notebook()
    assert output(0, "trace", *TOTAL).count("\nCaution: ") == RUNS // 2 - 1
    assert f"as changed outside the notebook after run {RUNS // 2}." in output(1, "compare", *TOTAL)


@check
def half_of_the_cells_change_rows_in_place():
    """The others look at them through a holder."""
    def one_pass(length):
        yield run("total = 0", [], ["held", "rows", "total"], fixed=["total"])
        for at in range(length):
            if at % 2:
                yield run(code(at % CELLS), ["held", "total"], ["total"], fixed=["total"])
            else:
                yield run(code(at % CELLS), ["rows"], ["held", "rows"], holders=["held"], in_place=["rows"])

    write_log(one_pass(RUNS))
    write_notebook()
    assert output(0, "trace", *TOTAL).count("\nRun ") == RUNS + 1
    assert output(0, "replay", *TOTAL).count("\nrun(") == RUNS + 1
    output(1, "compare", *TOTAL)

    write_log(*(one_pass(CELLS) for _ in range(PASSES)))
    output(0, "compare", *TOTAL)


@check
def every_cell_uses_a_built_in():
    """Only every other pass has `defaults`, which list it."""
    def one_pass(number):
        defaults = {"defaults": ["len", "sum"]} if number % 2 else {}
        yield START
        yield from (add_to_total(cell, **defaults) for cell in range(CELLS))

    write_log(*map(one_pass, range(PASSES)), [run("sum = 0", [], ["sum"])])
    write_notebook()
    output(0, "compare", *TOTAL)

    write_notebook(above=["sum = 0"], has_ids=False)
    assert output(3, "compare", *TOTAL).count("would read variable sum from cell 1") == CELLS


@check
def each_cell_imports_a_submodule_and_uses_the_one_before():
    """Only every other pass has `imported`, and names such as src.m1."""
    def one_pass(number):
        yield from (RESTART, START)
        for cell in range(CELLS):
            if number % 2:
                imported = ["src", f"src.m{cell}"]
                changes = [f"<import of src.m{cell}>", *imported, "total"]
                yield run(code(cell), [f"src.m{cell - 1}", "total"], changes, imported=imported)
            else:
                yield run(code(cell), ["src", "total"], ["<state of src>", "src", "total"])

    write_log(*map(one_pass, range(PASSES)))
    write_notebook(has_ids=False)
    output(0, "compare", *TOTAL)
    output(0, "compare", *TOTAL, "--after", str(CELLS + 1))
