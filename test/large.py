#!/usr/bin/env python3
"""Puts a long log through every command. In it, each run depends on the one before."""
import json, os, subprocess, sys, time

RUNS = int(sys.argv[1]) if len(sys.argv) > 1 else 100_000
CELLS = 1000


def code(cell):
    return f"total = total + {cell}\n" + "# a line of an ordinary cell's length\n" * 5


with open("log", "w") as log:
    total = {"variables": ["total"]}
    print(json.dumps({"event": "run", "code": "total = 0", "changes": total}), file=log)
    for at in range(RUNS - 1):
        cell = at % CELLS
        run = {"event": "run", "cell": f"c{cell}", "code": code(cell), "reads": total, "changes": total}
        print(json.dumps(run), file=log)

with open("notebook", "w") as notebook:
    sources = [("start", "total = 0")] + [(f"c{cell}", code(cell)) for cell in range(CELLS)]
    json.dump({"cells": [{"cell_type": "code", "id": id, "source": text} for id, text in sources]}, notebook)


def output(exit_code, *arguments):
    start = time.monotonic()
    done = subprocess.run([os.environ["PROGRAM"], *arguments], capture_output=True, text=True, timeout=120)
    print(f"{arguments[0]}: {time.monotonic() - start:.1f} s")
    assert done.returncode == exit_code, done.stderr
    return done.stdout


choice = ["log", "notebook", "--var", "total"]
assert output(0, "runs", "log").count("\n") == RUNS + 1
assert output(0, "trace", *choice).count("\nRun ") == RUNS
assert output(0, "replay", *choice).count("\nrun(") == RUNS

# Each pass through the notebook but the first began with the total from the pass before.
assert output(1, "compare", *choice).count("\nCell 2 (c0) would read") == (RUNS - 2) // CELLS

# Each run has files of its own. With no folder, their names are searched for one that ends another.
for start in ["", json.dumps({"event": "folder", "path": "/p"})]:
    with open("log", "w") as log:
        print(start, file=log)
        for at in range(RUNS):
            reads, changes = {"files": [f"/d/{at - 1}.csv", f"{at}.txt"]}, {"files": [f"/d/{at}.csv"]}
            print(json.dumps({"event": "run", "code": "f()", "reads": reads, "changes": changes}), file=log)

    assert output(0, "trace", "log", "--run", str(RUNS)).count("\nCaution: ") == RUNS

    # Every hundredth file of the first half is reused, so only the second half is left.
    reused = [f"--reuse=/d/{at}.csv" for at in range(RUNS // 2 - 1, 0, -100)]
    assert output(0, "trace", "log", "--run", str(RUNS), *reused).count(", reused\n") == 1
    assert output(0, "replay", "log", "--run", str(RUNS), *reused).count("\nrun(") == RUNS - RUNS // 2

# Each run reads a new outside version of one file, and all but the last of those are gone.
with open("log", "w") as log:
    print(json.dumps({"event": "run", "code": "total = 0", "changes": total}), file=log)
    for at in range(RUNS // 2):
        print(json.dumps({"event": "outside", "files": ["raw.csv"]}), file=log)
        reads = {**total, "files": ["raw.csv"]}
        print(json.dumps({"event": "run", "code": code(at % CELLS), "reads": reads, "changes": total}), file=log)

assert output(0, "trace", *choice).count("\nCaution: ") == RUNS // 2 - 1
assert f"as changed outside the notebook after run {RUNS // 2}." in output(1, "compare", *choice)


# Half of the cells change the rows in place, and the others look at them through a holder.
def write_changes_in_place(passes):
    def run(text, reads, changes, **more):
        entry = {"event": "run", "code": text, "reads": {"variables": reads}, "changes": {"variables": changes}}
        print(json.dumps({**entry, **more}), file=log)

    with open("log", "w") as log:
        for _ in range(passes):
            run("total = 0", [], ["held", "rows", "total"], fixed=["total"])
            for at in range(RUNS // passes):
                if at % 2:
                    run(code(at % CELLS), ["held", "total"], ["total"], fixed=["total"])
                else:
                    run(code(at % CELLS), ["rows"], ["held", "rows"], holders=["held"], in_place=["rows"])


write_changes_in_place(passes=1)
assert output(0, "trace", *choice).count("\nRun ") == RUNS + 1
assert output(0, "replay", *choice).count("\nrun(") == RUNS + 1
output(1, "compare", *choice)
write_changes_in_place(passes=RUNS // CELLS)
output(0, "compare", *choice)

# Every cell uses a built-in, which only the newer half of the log lists, and which the first cell now replaces.
with open("log", "w") as log:
    for at in range(RUNS // CELLS):
        defaults = {"defaults": ["len", "sum"]} if at % 2 else {}
        print(json.dumps({"event": "run", "code": "total = 0", "changes": total}), file=log)
        for cell in range(CELLS):
            print(json.dumps({"event": "run", "code": code(cell), "reads": total, "changes": total, **defaults}), file=log)
    print(json.dumps({"event": "run", "code": "sum = 0", "changes": {"variables": ["sum"]}}), file=log)

output(0, "compare", *choice)
with open("notebook", "w") as notebook:
    json.dump({"cells": [{"cell_type": "code", "source": text} for _, text in [("", "sum = 0"), *sources]]}, notebook)
assert output(3, "compare", *choice).count("would read variable sum from cell 1") == CELLS

# Each cell imports a submodule and uses the one before. Only the newer half of the log has their parts.
with open("log", "w") as log:
    for at in range(RUNS // CELLS):
        print(json.dumps({"event": "restart"}), file=log)
        print(json.dumps({"event": "run", "code": "total = 0", "changes": total}), file=log)
        for cell in range(CELLS):
            run = {"reads": {"variables": ["src", "total"]}, "changes": {"variables": ["<state of src>", "src", "total"]}}
            if at % 2:
                imported = ["src", f"src.m{cell}"]
                reads, changes = [f"src.m{cell - 1}", "total"], [f"<import of src.m{cell}>", *imported, "total"]
                run = {"reads": {"variables": reads}, "changes": {"variables": changes}, "imported": imported}
            print(json.dumps({"event": "run", "code": code(cell), **run}), file=log)

with open("notebook", "w") as notebook:
    json.dump({"cells": [{"cell_type": "code", "source": text} for _, text in sources]}, notebook)
output(0, "compare", *choice)
output(0, "compare", *choice, "--after", str(CELLS + 1))
