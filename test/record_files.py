#!/usr/bin/env python3
"""The files that a recorded run reads and changes, and those that change outside the notebook."""
import json, os, time
from kernel import Kernel, check, entries, events, howmade, read, replay, write


@check
def files_follow_the_table():
    write("raw", "1")
    with Kernel() as kernel:
        kernel.expect(
            "files",
            ("import os, pathlib, shutil, sqlite3, tempfile, wave, pygments.lexers.ada", "", ""),
            ("open('raw').read()", "raw", ""),
            ("open('a', 'w').write('1'); open('a').read()", "", "a"),
            ("pathlib.Path('a').write_text('1')", "", "a"),
            ("open(b'a', 'a').write('2')", "a", "a"),
            ("open('a', 'r+').read()", "a", ""),
            ("open('a', 'r+').write('3')", "a", "a"),
            ("open('b', 'x')", "b", "b"),
            ("open('b', 'x')", "b", ""),
            ("open('c', 'w'); open('missing'); open('d', 'w')", "missing", "c"),
            ("open('no/such', 'w')", "no/such", ""),
            ("os.rename('a', 'b')", "a", "a b"),
            ("os.rename('a', 'b')", "a b", ""),
            ("os.remove('b')", "b", "b"),
            ("os.makedirs('d/e'); shutil.copy('raw', 'd/e')", "d d/e raw", "d d/e d/e/raw"),
            ("os.rename('d', 'f')", "d d/e d/e/raw", "d d/e d/e/raw f f/e f/e/raw"),
            ("shutil.rmtree('f')", "f f/e f/e/raw", "f f/e f/e/raw"),
            ("%%writefile c\n1", "", "c"),
            ("!echo 2 > c", "", "c"),
            ("!echo 3 >> c", "c", "c"),
            ("sqlite3.connect('db').execute('create table t (a)')", "db", "db"),
            ("with tempfile.NamedTemporaryFile() as t: open(t.name).read()", "", ""),
            ("with tempfile.TemporaryDirectory() as t: open(t + '/a', 'w')", "", ""),
            ("open('log').read(); open(os.__file__).read(); open(os.devnull, 'w')", "", ""),
            ("open(' ', 'w'); open('')", "", "./ "),
        )
    assert howmade("runs", "log").returncode == 0


@check
def names_start_from_the_folder_unless_a_copy_would_not_protect_them():
    here = os.getcwd()
    write("sub/raw", "1")
    with Kernel() as kernel:
        kernel.expect(
            "files",
            ("import os; open('a', 'w'); os.chdir('sub'); open('a', 'w')", "", "a sub/a"),
            ("open('../a', 'w').write(open('raw').read())", "sub/raw", "a"),
            (f"open('{here}/b', 'w').write(open('{here}/a').read())", "a", f"{here}/b"),
        )
    assert "may not protect" in howmade("replay", "log", "--file", "b").stderr


@check
def a_log_with_no_folder_gets_one_name_for_each_file():
    write("log", json.dumps({"event": "run", "code": "", "reads": {"files": ["a"]}}))
    with Kernel() as kernel:
        kernel.expect("files", (f"open('{os.getcwd()}/a', 'w')", "", "a"))


@check
def an_import_reads_my_source_even_if_it_was_compiled():
    write("helper.py", "import deeper")
    write("deeper.py", "def fail(): 1 / 0")
    for _ in range(2):
        with Kernel() as kernel:
            kernel.run("import sys; sys.dont_write_bytecode = False")
            kernel.expect("files", ("import helper", "deeper.py helper.py", ""), ("helper.deeper.fail()", "", ""))


def outside():
    return [" ".join(entry["files"]) for entry in entries() if entry["event"] == "outside"]


@check
def a_logged_file_gets_a_line_exactly_if_its_contents_change():
    write("raw", "1")
    with Kernel() as kernel:
        kernel.run("open('out', 'w').write(open('raw').read()); open('absent')")
        time.sleep(2.1)  # From here on, the recorder goes by the files' stamps.
        kernel.run("pass")
        write("out", "1")
        write("unlogged", "1")
        kernel.run("pass")
        assert outside() == []

        times = os.stat("raw")
        write("raw", "2")
        os.utime("raw", ns=(times.st_atime_ns, times.st_mtime_ns))
        write("absent", "")
        os.remove("out")
        kernel.expect("files", ("pass", "", ""), ("pass", "", ""))
    assert outside() == ["absent out raw"] and events().endswith("run outside run run")


@check
def changes_between_interpreters_and_by_a_run_that_died_are_outside():
    with Kernel() as kernel:
        kernel.run("for name in 'abc': open(name, 'w')")
    write("a", "1")
    with Kernel() as kernel:
        write("b", "1")
        kernel.run("import os; open('c', 'w').write('1'); os._exit(1)")
    with Kernel():
        assert events() == "folder run run restart outside run outside restart outside run"
        assert outside() == ["a", "b", "c"]


@check
def a_file_whose_contents_were_forgotten_counts_as_changed():
    with Kernel() as kernel:
        kernel.run("open('a', 'w').write('1')")
        stale = read("log.seen")
        kernel.run("open('a', 'w').write('2')")
    write("a", "1")
    write("log.seen", stale)
    with Kernel():
        assert outside() == ["a"]
    os.remove("log.seen")
    with Kernel():
        assert outside() == ["a", "a"]


@check
def a_handwritten_log_is_trusted_unless_a_file_is_newer():
    write("log", json.dumps({"event": "run", "code": "", "reads": {"files": ["old", "new", "absent"]}}))
    write("old", "1")
    write("new", "1")
    for path in ("log", "old"):
        os.utime(path, (1000, 1000))
    with Kernel():
        assert outside() == ["new"]
