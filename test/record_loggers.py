#!/usr/bin/env python3
"""Logging a message changes nothing, though setting a logger up does."""
from kernel import Kernel, check, expect_replayed, expect_verdict, howmade, record, write

UTILS = "import logging\nlog = logging.getLogger(__name__)\ndef clean(s): log.info('cleaning'); return s.strip()"
LOOK, USE = "print(clean(' x '))", "r = clean(' a ')"

for start in ["from utils import clean", UTILS]:
    @check
    def a_cell_that_only_logged_feeds_nothing():
        write("utils.py", UTILS)
        record(start, LOOK, USE)
        expect_verdict(0, "r", start, USE)
        expect_replayed("r", "'a'")
        assert LOOK not in howmade("replay", "log", "--var", "r").stdout


for *start, use in [("from utils import clean", USE), (UTILS, USE), ("%run s.py",)]:
    @check
    def a_cell_that_logs_may_run_twice():
        write("utils.py", UTILS)
        write("s.py", "import utils; r = utils.clean(' a ')")
        record(*start, use, use)
        expect_verdict(0, "r", *start, use)


LOGGERS = [
    "logging.getLogger('a')", "logging.getLogger('a.b.c')", "logging.getLogger()", "logging.Logger('apart')",
    "logging.LoggerAdapter(logging.getLogger('d'), {}).logger", "type('Mine', (logging.Logger,), {})('e')",
]
MESSAGES = [
    "v.debug('a')", "v.info('%s', [1])", "v.warning('a')", "v.critical('a', stack_info=True)", "v.log(25, 'a')",
    "v.isEnabledFor(7)", "logging.LoggerAdapter(v, {}).error('a')", "v.getChild('child').info('a')",
    "try: 1 / 0\nexcept ZeroDivisionError: v.exception('a')",
    "logging.getLogger('other').setLevel(10)",  # This makes every logger forget the levels that it was asked about.
]
SETTINGS = [
    "v.setLevel(5)", "v.addHandler(logging.StreamHandler())", "v.addHandler(logging.StreamHandler(sys.stdout))",
    "v.handlers[0].setFormatter(logging.Formatter('%(asctime)s %(message)s'))", "v.handlers[0].setLevel(30)",
    "v.addFilter(logging.Filter())", "v.propagate = False", "logging.disable(10)", "logging.disable(0)",
    "v.handlers.clear()", "v.disabled = True",
]


@check
def no_message_changes_a_logger_and_every_setting_does():
    with Kernel() as kernel:
        kernel.run("import logging, sys")
        for logger in LOGGERS:
            kernel.run(f"v = {logger}; holder = [v.info]")
            for setting in SETTINGS:
                for message in MESSAGES:
                    assert kernel.changes(f"{message};") == [], (logger, setting, message)
                assert kernel.changes(setting) == ["holder", "v"], (logger, setting)


@check
def a_level_or_a_handler_feeds_what_depends_on_it():
    write("utils.py", UTILS + "\nclass Keeper(logging.Handler):\n    def emit(self, record): kept.append(record.msg)\nkept = []")
    cells = ["from utils import *", "log.setLevel(10)", "log.addHandler(Keeper())", LOOK, "r = list(kept)"]
    record(*cells)
    expect_replayed("r", ["cleaning"])
    expect_verdict(0, "r", *cells)
    for deleted in cells[1:4]:
        expect_verdict(1, "r", *(cell for cell in cells if cell != deleted))
