#!/usr/bin/env python3
"""Logging a message changes nothing, though setting a logger up does."""
from kernel import check, expect_replayed, expect_verdict, howmade, record, write

UTILS = "import logging\nlog = logging.getLogger(__name__)\ndef clean(s): log.info('cleaning'); return s.strip()"
LOOK, USE = "print(clean(' x '))", "r = clean(' a ')"

for start in ["from utils import clean", UTILS]:
    @check
    def a_cell_that_only_logged_feeds_nothing():
        write("utils.py", UTILS)
        record(start, LOOK, USE)
        expect_verdict(0, "r", start, USE)
        expect_replayed("r", "'a'")
        assert LOOK not in howmade("replay", "log", "--var", "r").stdout


for *start, use in [("from utils import clean", USE), (UTILS, USE), ("%run s.py",)]:
    @check
    def a_cell_that_logs_may_run_twice():
        write("utils.py", UTILS)
        write("s.py", "import utils; r = utils.clean(' a ')")
        record(*start, use, use)
        expect_verdict(0, "r", *start, use)
