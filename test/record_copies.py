#!/usr/bin/env python3
"""Recorded writes that a copy of the folder wouldn't protect."""
import contextlib, json, os, pathlib, re, shutil, sqlite3, subprocess, sys
from kernel import check, expect_verdict, howmade, record, write


def make_database(path, mode="delete"):
    with contextlib.closing(sqlite3.connect(path)) as con:
        con.executescript(f"pragma journal_mode = {mode}; create table t (x); insert into t values (1)")


def expect_caution(path):
    caution = f"The replay writes file {path}, which a copy of the notebook's folder may not protect."
    assert caution in howmade("trace", "log", "--var", "r").stdout
    assert caution in howmade("replay", "log", "--var", "r").stderr


@check
def a_database_that_an_earlier_run_opened_by_its_absolute_name():
    make_database("a.db")
    record(
        f"import sqlite3; con = sqlite3.connect('{os.getcwd()}/a.db')",
        "con.execute('update t set x = x*10'); con.commit()",
        "r = con.execute('select x from t').fetchall()",
    )
    expect_caution("a.db")


@check
def a_logged_file_that_a_shell_command_writes():
    record("open('a.txt', 'w').write('1');", f"!echo more >> {os.getcwd()}/a.txt", "r = open('a.txt').read()")
    expect_caution("a.txt")


@check
def a_file_in_a_linked_folder():
    write("../elsewhere/a", "")
    os.symlink(os.path.abspath("../elsewhere"), "data")
    cells = ["open('data/a', 'w').write('1');", "r = open('data/a').read()", "open('data/a', 'w').write('2');"]
    record(*cells)
    expect_caution("data/a")
    assert "read file data/a from run 2\n" in howmade("trace", "log", "--var", "r").stdout
    expect_verdict(0, "r", *cells)


# Ways to write the file that's named P. Each is one or more cells. Its last part alone is N.
CONNECT, UPDATE = "con = sqlite3.connect('P')", "con.execute('update t set x = x + 1'); con.commit()"
SEEN = {
    "write": ["open('P', 'w').write('2');"],
    "same": ["with open('P', 'r+') as f: f.write('1')"],
    "append": ["pathlib.Path('P').open('a').write('2');"],
    "replace": ["open('new', 'w').write('2'); os.replace('new', 'P')"],
    "remove": ["os.remove('P')", "open('P', 'w').write('2');"],
    "later": ["f = open('P', 'r+')", "f.write('2'); f.close()"],
    "descriptor": ["fd = os.open('P', os.O_WRONLY)", "os.write(fd, b'22'); os.close(fd)"],
    "mapped": ["f = open('P', 'r+b')", "m = mmap.mmap(f.fileno(), 0); f.close()", "m[0] += 1; m.close()"],
    "after": ["!true\nopen('P', 'w').write('2');"],
    "before": ["open('P', 'w').write('2');\n!true"],
    "a.db": [CONNECT, UPDATE, "con.close()"],
    "wal.db": [CONNECT, UPDATE],
    "uri.db": ["con = sqlite3.connect('file:P?mode=rw', uri=True)", UPDATE, "con.close()"],
}
UNSEEN = {
    "shell": ["open('P').read();", "!echo 2 >> P"],
    "again": ["open('P').read();", "!printf 1 > P"],
    "both": ["open('N', 'a').close(); open('P').read()\n!echo 2 >> P\nopen('N', 'a').close()"],
    "held": ["f = open('N', 'a'); open('P').read();", "!echo 2 >> P", "f.close()"],
    "child": ["open('P').read();", "subprocess.run(['sh', '-c', 'echo 2 >> P']);"],
    "fork": ["open('P').read();", "if not os.fork(): open('P', 'a').write('2'); os._exit(0)\nos.wait();"],
    "attached.db": ["open('P').close()", "con = sqlite3.connect(':memory:'); con.execute(\"attach 'P' as a\")", UPDATE],
}

# A cell to run first, how a name then begins, and whether a copy protects it. The notebook's folder is TOP.
ROUTES = [
    ("pass", "", True),
    ("%cd -q sub", "../", True),
    ("pass", "TOP/", False),
    ("pass", "../p/", False),
    ("pass", "far/", False),
    ("pass", "near/", False),
    ("pass", "near/../", False),
    ("pass", "link-", False),
    ("%cd -q near", "", False),
    ("%cd -q ../p", "", False),
]


def real_files():
    paths = [path for top in (".", "sub", "../elsewhere") for path in pathlib.Path(top).iterdir()]
    return {(path.name, path.stat().st_mtime_ns, path.read_bytes()) for path in paths if path.is_file()}


def replay_for_harm():
    """Replays k in a copy that keeps links. Returns the real files that changed, and those with the caution."""
    script = howmade("replay", "log", "--var", "k")
    shutil.copytree(".", "../copy", symlinks=True)
    before = real_files()
    done = subprocess.run([sys.executable], input=script.stdout, cwd="../copy", capture_output=True, text=True)
    assert done.returncode == 0, done.stderr
    cautioned = re.findall(r"writes file (?:.*/)?(.*), which a copy", script.stderr)
    return ({name.removeprefix("link-") for name in names} for names in [[f[0] for f in before ^ real_files()], cautioned])


for first, start, is_protected in ROUTES:
    @check
    def a_replay_in_a_copy_changes_no_real_file_without_the_caution():
        top, cells = os.getcwd(), ["import mmap, os, pathlib, sqlite3, subprocess; k = 0", first]
        for name, way in {**SEEN, **UNSEEN}.items():
            for path in (name, f"sub/{name}", f"../elsewhere/{name}"):
                write(path, "" if name.endswith(".db") else "1")
                if name.endswith(".db"):
                    make_database(path, "wal" if name == "wal.db" else "delete")
            os.symlink(f"{top}/../elsewhere/{name}", f"link-{name}")
            cells += [re.sub(r"\bP\b", start.replace("TOP", top) + name, cell).replace("'N'", repr(name)) for cell in way]
        os.symlink(f"{top}/../elsewhere", "far")
        os.symlink(f"{top}/sub", "near")
        record(*(f"{cell}\nk += 1" for cell in cells))

        harmed, cautioned = replay_for_harm()
        assert harmed <= cautioned and bool(harmed) != is_protected, (first, start, harmed - cautioned)
        assert not is_protected or cautioned == UNSEEN.keys(), (first, start, cautioned)


@check
def a_write_that_changed_nothing_may_still_do_harm():
    top = os.getcwd()
    write("left", "1")
    write("log", json.dumps({"event": "run", "code": ""}))  # With no folder, the log has only relative names.
    record(
        f"import pathlib; pathlib.Path('{top}/gone').unlink(missing_ok=True); k = 1",
        f"f = open('{top}/left', 'r+'); k += f.write('2')",
        "f.close(); open('gone', 'w').write('3'); open('left', 'w').write('3');",
    )
    os.makedirs("sub")
    os.makedirs("../elsewhere")
    assert list(replay_for_harm()) == [{"gone", "left"}] * 2


@check
def reading_by_an_absolute_name_or_opening_again_by_a_relative_one_brings_no_caution():
    for name, mode in {"a.db": "delete", "wal.db": "wal"}.items():
        make_database(name, mode)
        for reopen in ["con = sqlite3.connect('{}'); gc.collect()", "con.close(); con = sqlite3.connect('{}')"]:
            record(
                f"import gc, sqlite3; con = sqlite3.connect('{os.path.abspath(name)}')",
                f"a = con.execute('select x from t').fetchall(); open('{os.getcwd()}/record.py', 'r+').close()",
                reopen.format(name),
                f"{UPDATE}; b = 1",
            )
            for result in "ab":
                assert "may not protect" not in howmade("trace", "log", "--var", result).stdout, (name, reopen, result)
