#!/usr/bin/env python3
"""Recorded runs that make folders."""
import itertools, os, shutil, subprocess, sys
from kernel import Kernel, check, expect_replayed, expect_verdict, howmade, record


@check
def a_folder_that_may_exist_is_no_input():
    cells = ["import os; os.makedirs('out', exist_ok=True)", "r = os.sep"]
    record(*cells)
    expect_replayed("r", "'/'")
    expect_verdict(0, "r", *cells)


@check
def a_folder_that_had_to_be_absent_is_one():
    cells = ["import os; os.mkdir('out')", "r = os.sep"]
    record(*cells)
    assert "needs the original file out" in howmade("replay", "log", "--var", "r").stderr
    expect_verdict(1, "r", *cells)


# Ways to make the folder X, or one inside it.
WAYS = [
    "os.mkdir('X')",
    "os.makedirs('X/a')",
    "os.makedirs('X', exist_ok=True)",
    "os.makedirs('X/a/b/', 0o777, True)",
    "Path('X').mkdir()",
    "Path('X').mkdir(exist_ok=True)",
    "Path('X/a').mkdir(parents=True)",
    "Path('X/a/b').mkdir(parents=True, exist_ok=True)",
]


def cell_for(way, name):
    return f"import os; from pathlib import Path; {way.replace('X', name)}; {name} = 1"


@check
def a_cell_is_vouched_for_exactly_if_it_can_really_run_again():
    with Kernel() as kernel:
        for at, way in enumerate(WAYS):
            name = f"d{at}"
            kernel.run(cell := cell_for(way, name))
            can_run_again = subprocess.run([sys.executable, "-c", cell], capture_output=True).returncode == 0
            assert (howmade("replay", "log", "--var", name).stderr == "") == can_run_again, way
            expect_verdict(0 if can_run_again else 1, name, cell)


@check
def it_does_not_matter_which_runs_found_the_folder_there():
    with Kernel() as kernel:
        for at, befores in enumerate(itertools.product(["kept", "removed", "removed by a cell"], repeat=3)):
            name = f"d{at}"
            cell = cell_for([way for way in WAYS if "exist_ok" in way][at % 3], name)
            os.mkdir(name)
            for before in befores:
                if before == "removed":
                    shutil.rmtree(name)
                elif before == "removed by a cell":
                    kernel.run(f"import shutil; shutil.rmtree('{name}')")
                kernel.run(cell)
                assert howmade("replay", "log", "--var", name).stderr == "", befores
                expect_verdict(0, name, cell)


@check
def a_folder_still_feeds_the_runs_that_need_it_or_fail_for_it():
    with Kernel() as kernel:
        kernel.expect(
            "files",
            ("import os, pathlib; os.makedirs('a', exist_ok=True); open('file', 'w')", "", "a file"),
            ("os.rename('a', 'b')", "a", "a b"),
            ("os.makedirs('file', exist_ok=True)", "file", ""),
            ("pathlib.Path('no/such').mkdir(exist_ok=True)", "no/such", ""),
        )
    assert howmade("replay", "log", "--file", "b").stderr == ""


@check
def finding_the_folder_there_depends_on_the_working_folder_as_making_it_does():
    os.mkdir("sub")
    cells = ["%cd -q sub", "import os; os.makedirs('out', exist_ok=True)", "r = os.sep"]
    record(*cells, cells[1])
    expect_verdict(0, "r", *cells)
