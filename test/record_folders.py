#!/usr/bin/env python3
"""Recorded runs that make folders."""
from kernel import check, expect_replayed, expect_verdict, howmade, record


@check
def a_folder_that_may_exist_is_no_input():
    cells = ["import os; os.makedirs('out', exist_ok=True)", "r = os.sep"]
    record(*cells)
    expect_replayed("r", "'/'")
    expect_verdict(0, "r", *cells)


@check
def a_folder_that_had_to_be_absent_is_one():
    cells = ["import os; os.mkdir('out')", "r = os.sep"]
    record(*cells)
    assert "needs the original file out" in howmade("replay", "log", "--var", "r").stderr
    expect_verdict(1, "r", *cells)
