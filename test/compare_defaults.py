#!/usr/bin/env python3
"""Recorded runs that used what Python provides, such as `sum`, and notebooks in which a cell above replaces it."""
from kernel import START, check, compare, expect_replayed, expect_verdict, howmade, record

for use, replacement, value in [
    ("r = [round(x) for x in (1.26, 2.51)]", "def round(x): return int(x)", [1, 3]),
    ("r = sum(xs)", "sum = 0", 3),
    ("r = pow(2, 70) + 1", "from math import *", 2**70 + 1),
]:
    @check
    def a_replaced_built_in_is_not_the_same():
        record("xs = [1, 2]", use, replacement)
        expect_verdict(0, "r", "xs = [1, 2]", use, replacement)
        expect_replayed("r", value)
        assert howmade("trace", "log", "--var", "r").stdout.count("\n  read ") == use.count("xs")

        told = compare("r", START, "xs = [1, 2]", replacement, use)
        assert told.returncode in (1, 3) and "Cell 4 " in told.stdout, told.stdout
