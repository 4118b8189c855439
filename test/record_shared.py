#!/usr/bin/env python3
"""State that recorded runs share, though no variable holds it."""
import os
from kernel import START, Kernel, check, expect_replayed, howmade, read, record, replay, write


@check
def seeds_and_draws_feed_later_draws():
    with Kernel() as kernel:
        kernel.expect(
            "variables",
            ("import random; from random import choice", "", "choice random"),
            ("early = random.random()", "<random> random", "<random> early"),
            *[("random.seed(1); a = random.random()", "random", "<random> a")] * 2,
            ("b = random.Random(2).random()", "random", "b"),
            ("c = choice('abc')", "<random> choice", "<random> c"),
            ("x = random.random()", "<random> random", "<random> x"),
        )
        expect_replayed("x", kernel.run("print(x)").strip())
    assert "read variable <random>, which no run had set" in howmade("replay", "log", "--var", "early").stderr

    with Kernel(f"import random\nrandom.seed(1)\n{START}") as kernel:
        expect_replayed("x", kernel.run("x = random.random(); print(x)").strip())


@check
def a_replay_follows_the_working_folder():
    write("sub/raw", "1")
    with Kernel() as kernel:
        kernel.expect(
            "variables",
            ("import os; top = os.getcwd()", "", "os top"),
            ("%cd sub", "", "<cwd>"),
            ("a = 1", "", "a"),
            ("x = open('raw').read()", "<cwd>", "x"),
            ("y = os.path.exists('raw')", "<cwd> os", "y"),
            ("os.chdir(top)", "os top", "<cwd>"),
            ("open('out', 'w').write(x + str(y));", "<cwd> x y", ""),
        )
        write("out", "")
        replay("--file", "out")
        assert (read("../copy/out"), read("out")) == ("1True", "")

        kernel.run(f"%cd {os.getcwd()}")
        kernel.run("open('out', 'w');")
    assert "may not protect" in howmade("replay", "log", "--file", "out").stderr


@check
def importing_my_module_again_needs_its_files_or_its_state():
    write("lib/helper.py", "from deeper import n\nseen = []")
    write("lib/deeper.py", "n = int(open('n').read())")
    write("n", "3")
    with Kernel() as kernel:
        kernel.run("import sys; sys.path.append('lib')")
        kernel.expect(
            "files",
            ("import deeper", "lib/deeper.py n", ""),
            *[(code, "lib/deeper.py lib/helper.py n", "") for code in ("import helper", "from helper import n")],
        )
        expect_replayed("n", 3)
        kernel.run("helper.seen.append(1)")
        kernel.run("from helper import seen")
        expect_replayed("seen", [1])

        write("lib/deeper.py", "n = 4")
        kernel.run("from deeper import n")
    assert "needs the original file lib/deeper.py" in howmade("replay", "log", "--var", "n").stderr


@check
def a_package_keeps_the_submodules_of_earlier_runs():
    with Kernel() as kernel:
        for code in ["import xml.dom.pulldom", "import xml.etree", "x = xml.dom.pulldom.COMMENT"]:
            kernel.run(code)
    expect_replayed("x", "'COMMENT'")


@check
def assigning_into_a_module_changes_it():
    with Kernel() as kernel:
        kernel.expect(
            "variables",
            *[("import os, os as same; os.mark = 'a'", "", "os same")] * 2,
            ("same.environ['MARK'] = 'b'", "same", "os same"),
            ("import os", "os", "os"),
            ("x = os.mark + os.environ['MARK']", "os", "x"),
        )
    expect_replayed("x", "'ab'")

    record("import os", "os.mark = 'a'", "import os as other; other.mark = other.mark + 'b'", "x = other.mark")
    expect_replayed("x", "'ab'")
