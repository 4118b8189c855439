#!/usr/bin/env python3
"""Files that a recorded run leaves open, and that a later one flushes."""
import os
from kernel import check, expect_verdict, read, record, replay


@check
def a_file_that_is_flushed_by_setting_its_variable_comes_from_the_run_that_wrote_it():
    cells = [
        "rows = ['a', 'b']",
        "f = open('train.csv', 'w'); n = f.write(','.join(rows))",
        "with open('test.csv', 'w') as f: f.write('z')",
    ]
    record(*cells)
    os.remove("train.csv")
    replay("--file", "train.csv")
    assert read("../copy/train.csv") == "a,b"
    expect_verdict(0, "--file=train.csv", *cells)
    expect_verdict(1, "--file=train.csv", cells[2])
