#!/usr/bin/env python3
"""My own modules, when code imports one that Python has loaded already."""
from kernel import Kernel, check, expect_replayed, expect_verdict, howmade, record, write

for cell in ["%run s.py", "import importlib; r = importlib.import_module('config').K"]:
    @check
    def a_module_that_is_imported_again_reads_its_file():
        write("config.py", "K = 1")
        write("s.py", "import config; r = config.K")
        with Kernel() as kernel:
            kernel.run(cell)
            kernel.run(cell)
            expect_verdict(0, "r", cell)
            write("config.py", "K = 22")
            kernel.run("pass")
        assert "needs the original file config.py" in howmade("replay", "log", "--var", "r").stderr
        expect_verdict(1, "r", cell)


@check
def a_function_that_imports_a_module_reads_what_was_assigned_into_it():
    write("config.py", "K = 1")
    write("model.py", "def f(): import config; return config.K")
    cells = ["import model", "import config; config.K = 5", "r = model.f()"]
    record(*cells)
    expect_replayed("r", 5)
    expect_verdict(0, "r", *cells)
    expect_verdict(1, "r", cells[0], cells[2])
