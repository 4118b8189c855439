#!/usr/bin/env python3
"""Runs README.md's commands in a copy of examples/. Each block has to print the text that's shown below it."""
import os, pathlib, re, shutil, subprocess, sys
from kernel import check, write

TOP = pathlib.Path(__file__).resolve().parent.parent
BLOCKS = re.findall(r"```sh\n(.*?)```\n(?:```text\n(.*?)```)?", (TOP / "README.md").read_text(), re.DOTALL)


@check
def the_example_runs_as_shown():
    shutil.copytree(TOP / "examples", "../example")
    for name, command in {"howmade": f'"{os.environ["PROGRAM"]}"', "ipython": f'"{sys.executable}" -m IPython'}.items():
        write(f"../bin/{name}", f'#!/bin/sh\nexec {command} "$@"\n')
        os.chmod(f"../bin/{name}", 0o755)
    env = {**os.environ, "PATH": f"{os.path.abspath('../bin')}:{os.environ['PATH']}", "IPYTHONDIR": os.getcwd()}

    exit_codes = []
    for commands, shown in BLOCKS:
        done = subprocess.run(["sh", "-ec", commands], cwd="../example", env=env, capture_output=True, text=True)
        assert done.stderr == "" and (done.stdout == shown or not shown), done
        exit_codes.append(done.returncode)
    assert exit_codes == [0, 0, 0, 1]
