#!/usr/bin/env python3
"""Files that a recorded run leaves open, and that a later one flushes."""
import itertools, os
from kernel import Kernel, check, expect_replayed, expect_verdict, read, record, replay


@check
def a_file_that_is_flushed_by_setting_its_variable_comes_from_the_run_that_wrote_it():
    cells = [
        "rows = ['a', 'b']",
        "f = open('train.csv', 'w'); n = f.write(','.join(rows))",
        "with open('test.csv', 'w') as f: f.write('z')",
    ]
    record(*cells)
    os.remove("train.csv")
    replay("--file", "train.csv")
    assert read("../copy/train.csv") == "a,b"
    expect_verdict(0, "--file=train.csv", *cells)
    expect_verdict(1, "--file=train.csv", cells[2])


# Ways to open the file P as f, to write to it, and to let go of any other variable that holds it.
WRITERS = [
    ("f = open('P', 'w')", "f.write('text');", "pass"),
    ("f = open('P', 'w'); f.write('first'); f.flush()", "print('text', file=f)", "pass"),
    ("f = {'out': open('P', 'wb')}", "f['out'].write(b'text');", "pass"),
    ("import csv; f = open('P', 'w'); w = csv.writer(f)", "w.writerow('ab');", "w = None"),
    ("import gzip; f = gzip.GzipFile('P', 'w', mtime=0)", "f.write(b'text');", "pass"),
    ("f = (lambda out: lambda text: out.write(text))(open('P', 'w'))", "f('text');", "pass"),
]

# Ways to let go of f without looking at it.
DROPS = [
    "f = None",
    "del f",
    "for f in range(2): pass",
    "f = None; f = open('P.next', 'w'); f.close()",
    "with open('P', 'wb') as f: f.write(b'z')",
    "def drop():\n    global f\n    f = None\ndrop()",
    "%%time\nfor n in range(300_000): pass\nf = None",
]


@check
def a_replay_repeats_a_file_however_it_was_held_and_let_go():
    cells, paths = [], []
    for at, ((start, write, other), drop) in enumerate(itertools.product(WRITERS, DROPS)):
        paths.append(f"out{at}")
        ending = [other, drop] if at % 2 else [drop, other]
        cells += [cell.replace("P", paths[-1]) for cell in [start, write, *ending, f"r{at} = open('P', 'rb').read()"]]
    record(*cells, f"found = [{', '.join(f'r{at}' for at in range(len(paths)))}]")

    found = []
    for path in paths:
        with open(path, "rb") as file:
            found.append(file.read())
        os.remove(path)
    expect_replayed("found", found)


@check
def a_file_that_no_variable_holds_comes_from_the_run_that_opened_it():
    record("import logging", "logging.basicConfig(stream=open('out', 'w'))", "logging.error('text')")
    os.remove("out")
    replay("--file", "out")
    assert read("../copy/out") == "ERROR:root:text\n"


@check
def letting_go_of_a_file_with_nothing_to_flush_reads_nothing():
    with Kernel() as kernel:
        for start in ["f = open('a', 'w')", "f = open('a', 'w'); f.write('1'); f.flush()", "f = open('a')"]:
            kernel.run(start)
            kernel.expect("variables", ("with open('b', 'w') as f: f.write('2')", "", "f"))
        kernel.expect("variables", *[("f = open('a', 'w')", "", "f")] * 2)


@check
def closing_a_file_does_not_read_the_other_variables_that_hold_it():
    with Kernel() as kernel:
        kernel.run("f = open('a', 'w'); f.write('1'); box = [f]")
        kernel.expect("variables", ("f.close()", "f", "box f"))
