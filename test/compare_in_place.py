#!/usr/bin/env python3
"""Recorded sessions in which several variables hold the rows that a cell changes in place."""
import itertools, pathlib
from kernel import check, expect_replayed, expect_verdict, howmade, record

LOAD = "rows = [{'n': '1'}, {'n': '2'}]"
CONVERT = "for each in rows: each['n'] = int(each['n'])"
PRINT = "for row in rows: print(row)"


def forget_the_log():
    pathlib.Path("log").unlink(missing_ok=True)


@check
def a_cell_that_only_looked_feeds_nothing():
    for look in [PRINT, "bad = [x for x in rows if x['n'] > '1']"]:
        record(LOAD, look, CONVERT, "r = str(rows)")
        expect_verdict(0, "r", LOAD, CONVERT, "r = str(rows)")
        expect_verdict(0, "r", LOAD, CONVERT, "r = str(rows)", look)
        expect_replayed("r", repr("[{'n': 1}, {'n': 2}]"))
        for command in ("trace", "replay"):
            assert look not in howmade(command, "log", "--var", "r").stdout


@check
def a_holder_comes_from_the_run_that_set_it_and_those_that_changed_it():
    record(LOAD, PRINT, CONVERT, "r = str(row)")
    for name, value in {"r": repr("{'n': 2}"), "row": "{'n': 2}"}.items():
        expect_replayed(name, value)
        expect_verdict(0, name, LOAD, PRINT, CONVERT, "r = str(row)")
        for kept, deleted in [(PRINT, CONVERT), (CONVERT, PRINT)]:
            told = expect_verdict(1, name, LOAD, kept, "r = str(row)")
            assert f"is no longer in the notebook:\n  - {deleted}\n" in told, told


@check
def a_change_in_place_may_reach_a_variable_that_was_not_there_before():
    for backup, restarts in itertools.product(["backup = list(rows)", "backup = rows"], [False, True]):
        forget_the_log()
        first, second = [LOAD, CONVERT], [LOAD, backup, "r = str(backup)"]
        for cells in [first, second] if restarts else [first + second]:
            record(*cells)

        notebook = [LOAD, backup, CONVERT, "r = str(backup)"]
        told = expect_verdict(3, "r", *notebook)
        assert "Cell 4 changes a value in place" in told and "variable backup" in told, told
        record(*notebook)
        expect_verdict(0, "r", *notebook)


@check
def a_cell_below_the_result_is_doubted_if_new_inputs_could_make_it_change_that():
    if_converted = "if rows[0]['n'] == 1: "
    for helper, result, harm in [
        ("pass", "r = str(rows)", "r = None"),
        ("pass", "r = str(rows)", "del r"),
        ("pass", "r = str(rows)", "exec('r = None')"),
        ("pass", "r = str(rows)", "globals()['R'.lower()] = None"),
        ("pass", "r = str(rows)", "\n    %reset -f"),
        ("pass", "r = list(rows)", "rows[0].clear()"),
        ("def reset():\n    global r\n    r = None", "r = str(rows)", "reset()"),
        ("exec('def reset(): global r; r = None')", "r = str(rows)", "reset()"),
        ("mine = globals()", "r = str(rows)", "mine['r'] = None"),
    ]:
        forget_the_log()
        record(helper, LOAD, if_converted + harm, CONVERT, result)
        expect_verdict(3, "r", helper, LOAD, CONVERT, result, if_converted + harm)
