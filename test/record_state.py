#!/usr/bin/env python3
"""State that recorded runs share, though no variable holds it: <random> and <cwd>."""
import os
from kernel import START, Kernel, check, expect_replayed, howmade, read, replay, write


@check
def seeds_and_draws_feed_later_draws():
    with Kernel() as kernel:
        kernel.expect(
            "variables",
            ("import random; from random import choice", "", "choice random"),
            ("early = random.random()", "<random> random", "<random> early"),
            *[("random.seed(1); a = random.random()", "random", "<random> a")] * 2,
            ("b = random.Random(2).random()", "random", "b"),
            ("c = choice('abc')", "<random> choice", "<random> c"),
            ("x = random.random()", "<random> random", "<random> x"),
        )
        expect_replayed("x", kernel.run("print(x)").strip())
    assert "read variable <random>, which no run had set" in howmade("replay", "log", "--var", "early").stderr

    with Kernel(f"import random\nrandom.seed(1)\n{START}") as kernel:
        expect_replayed("x", kernel.run("x = random.random(); print(x)").strip())


@check
def a_replay_follows_the_working_folder():
    write("sub/raw", "1")
    with Kernel() as kernel:
        kernel.expect(
            "variables",
            ("import os; top = os.getcwd()", "", "os top"),
            ("%cd sub", "", "<cwd>"),
            ("a = 1", "", "a"),
            ("x = open('raw').read()", "<cwd>", "x"),
            ("y = os.path.exists('raw')", "<cwd> os", "y"),
            ("os.chdir(top)", "os top", "<cwd>"),
            ("open('out', 'w').write(x + str(y));", "<cwd> x y", ""),
        )
        write("out", "")
        replay("--file", "out")
        assert (read("../copy/out"), read("out")) == ("1True", "")

        kernel.run(f"%cd {os.getcwd()}")
        kernel.run("open('out', 'w');")
    assert "may not protect" in howmade("replay", "log", "--file", "out").stderr
