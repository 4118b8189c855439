#!/usr/bin/env python3
"""My own package, whose modules several cells import."""
from kernel import START, check, compare, expect_replayed, expect_verdict, howmade, record, write


def write_package(**more):
    modules = {"__init__": "", "data": "def load(): return [3, 1, 2]", "feat": "def top(): return 3", **more}
    for name, text in modules.items():
        write(f"src/{name}.py", text)


def expect_not_same(name, *cells):
    told = compare(name, START, *cells)
    assert told.returncode in (1, 3), (cells, told.stdout, told.stderr)


DATA, FEAT = "from src.data import load", "from src.feat import top"


@check
def an_import_that_nothing_needs_may_be_deleted_or_moved():
    write_package()
    record(DATA, FEAT, "r = top()")
    expect_verdict(0, "r", FEAT, "r = top()")
    expect_verdict(0, "r", FEAT, DATA, "r = top()")
    expect_replayed("r", 3)
    assert DATA not in howmade("replay", "log", "--var", "r").stdout


for first in [DATA, f"{DATA}\n{FEAT}"]:
    @check
    def a_cell_of_imports_may_run_again():
        write_package()
        record(first, f"{DATA}\n{FEAT}", "r = top()")
        expect_verdict(0, "r", f"{DATA}\n{FEAT}", "r = top()")


@check
def a_submodule_that_is_reached_through_its_package_needs_its_import():
    write_package()
    cells = [DATA, "import src", "r = src.data.load()"]
    record(*cells)
    expect_replayed("r", [3, 1, 2])
    expect_verdict(0, "r", *cells)
    expect_not_same("r", *cells[1:])


@check
def a_plugin_that_changes_its_package_is_needed():
    write_package(__init__="K = 1", plugin="import src; src.K = 5")
    cells = ["import src.plugin", "from src import K as r"]
    record(*cells)
    expect_replayed("r", 5)
    expect_verdict(0, "r", *cells)
    expect_not_same("r", cells[1])
