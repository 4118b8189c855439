#!/usr/bin/env python3
"""Recorded writes that a copy of the folder wouldn't protect."""
import contextlib, os, sqlite3
from kernel import check, expect_verdict, howmade, record, write


def make_database(path, mode="delete"):
    with contextlib.closing(sqlite3.connect(path)) as con:
        con.executescript(f"pragma journal_mode = {mode}; create table t (x); insert into t values (1)")


def expect_caution(path):
    caution = f"The replay writes file {path}, which a copy of the notebook's folder may not protect."
    assert caution in howmade("trace", "log", "--var", "r").stdout
    assert caution in howmade("replay", "log", "--var", "r").stderr


@check
def a_database_that_an_earlier_run_opened_by_its_absolute_name():
    make_database("a.db")
    record(
        f"import sqlite3; con = sqlite3.connect('{os.getcwd()}/a.db')",
        "con.execute('update t set x = x*10'); con.commit()",
        "r = con.execute('select x from t').fetchall()",
    )
    expect_caution("a.db")


@check
def a_logged_file_that_a_shell_command_writes():
    record("open('a.txt', 'w').write('1');", f"!echo more >> {os.getcwd()}/a.txt", "r = open('a.txt').read()")
    expect_caution("a.txt")


@check
def a_file_in_a_linked_folder():
    write("../elsewhere/a", "")
    os.symlink(os.path.abspath("../elsewhere"), "data")
    cells = ["open('data/a', 'w').write('1');", "r = open('data/a').read()", "open('data/a', 'w').write('2');"]
    record(*cells)
    expect_caution("data/a")
    assert "read file data/a from run 2\n" in howmade("trace", "log", "--var", "r").stdout
    expect_verdict(0, "r", *cells)
