# Notes

## Open questions
None.

## Rules that must always hold
1. Every read is tied to the latest earlier write that it could have seen, and so never to one from before an outside change that preceded the read.
2. Variables never survive a restart, though files do.
3. The replay has every run that fed my result, in the order that I ran them, and no other. That includes a run that failed after it had changed something. `--reuse` leaves out just those that were needed only to make the files that I name, and never adds one.
4. The replay runs the text that I ran then, even if I've edited or deleted the cell since.
5. A replay never goes on past a failure that doesn't match the log's.
6. A damaged log is refused. It's never traced with a line left out.
7. With the folder given, how a file's name is spelled never changes a tie or a verdict.
8. I'm never told that the notebook would stop at a cell below one that's in doubt. A cell that has only finished with other inputs doesn't count as in doubt.

And within README.md's limits:

9. I'm never told that today's notebook repeats my result when it would use different inputs, or when the log can't tell.
10. Recording never changes what my cells compute. If it can't log a run, it tells me, and logs no later run of that interpreter.
11. Replaying a recorded result that has no caution repeats it.
12. A replay in a copy never changes my real files without the caution that a copy may not protect them.
13. `compare` never finds a difference because I imported my unchanged module again, deleted an import that nothing needs, or deleted a cell that only looked at my data and whose variables no other cell uses.

## Other rules

### The log
- Blank lines are skipped. An unknown field is damage, and so is a last line that was cut short, a name in `holders`, `in_place`, `fixed`, `imported` or `if_missing` that isn't among its run's changes, or one in `in_place` that it didn't read.
- What precedes any first colon of an `error`, trimmed, has to be Python names joined by dots, where `<locals>` counts as one. An exception class with any other name is recorded with underscores, as `_not_found` for `not found`.
- File names are compared after dropping `.`, `..` and doubled slashes, and only one that starts with a slash is absolute. A file inside the folder is shown by its relative name, one outside by its absolute name, and the folder itself as `.`.
- With no folder, a log is refused if an absolute name ends with a relative one, as /p/a.csv does with a.csv or ../p/a.csv, and a run or an outside change changed either. Two relative names such as a.csv and ../p/a.csv are two files.
- Each outside change is a version of its own, which later reads are tied to until the file's next change.
- Runs are numbered from 1, and restarts and outside changes aren't counted. Cells are numbered from 1 at the top, and Markdown cells are counted.
- If a run or an outside change changed more than five variables, or more than five files, `runs` gives their number. `trace --run` names all of a run's.

### Traces and replays
- A variable that a restart has lost is refused, and so is a file that was last changed outside. The message gives the `--after` that finds a run's last version, if any. `--after N` comes before any outside change that follows run N.
- A run's cell is found by its exact text, and failing that by its id. So a cell that was cut and pasted isn't called deleted.
- A replay's inputs are the versions of files that it reads and doesn't make: those from before the log began, from an outside change, or from a run that `--reuse` left out.
- `trace` and `replay` give a caution, and still succeed:
  - for each input that's gone, naming the file's latest change
  - if the replay would overwrite a newer file
  - if a replayed run wrote a file by a spelling that leads out of the folder (`/a`, `../a`, `~/a`, `s3://a`), or lists it as `unprotected`
  - if a run read a variable that was unset, or had one as a holder
  - if a run was interrupted by hand.
- `--reuse` applies to every read of the file, even of a version that's gone. A run that's needed for anything else stays, even the file's writer, and so does the run that made the result. A trace marks a read as `reused` only if its writer was left out, and the script lists that file among those that it reads. A refusal names only the first file that no run reads, as a trace would spell it.
- A replay stops at a run that can't end as it did, such as one that was interrupted, failed by chance or called `exit()`, and at one that ends the interpreter, as `os._exit(0)` does.
- A failure has to match the log's kind, and the first line of its message without the spaces at its ends. Any two addresses such as `0x7f3a` count as equal, though the 0x in 640x480 isn't one. So do the log's folder and the one that the script starts in, as whole parts at the start of a path. The kind is enough if the log has no message, or for a SyntaxError, an IndentationError or a TabError.
- A replay of a variable ends by printing it.
- In IPython, a run whose changes include a variable such as `_5`, and not as a holder, is displayed as `Out[5]`, so later runs can read it by either name. Any other run is displayed as `Out[0]`.

### Comparing
- `compare` starts the notebook with no variables, and with the files as last changed, by a run or outside. Reading another version is a difference. It looks at the notebook's final value of the result, even with `--after`.
- A cell has to write the result for it to count as repeated. But an input that's left on the disk counts as the same if no run has since changed it to something else. "This assumes that" leaves out an input whose version is gone.
- Any edit to a cell that feeds the result is a difference, even to a comment. Cells that have only comments are ignored.
- If several cells have a run's text, and no id says which is its own, `compare --run` accepts any that repeats the output. If none does, it explains the last.
- In looking for differences, a cell that has finished before, with the same changes each time, is taken to do so with new inputs too, unless a variable that it needs is unset. If only some of those runs needed that variable, the log can't tell. If no difference is found, the cells with new inputs are listed and the answer is "can't tell".
- A cell doesn't matter below a result that it can't touch on any inputs. That's a run's output, or a `fixed` variable that no cell below could set, where every cell has a `could_set`. A list or a file is never safe.
- If a cell has finished with today's inputs more than once, and changed different things, the log can't tell what it would do. But those runs may differ in the names of displayed values and of imported submodules, in the folders that were made if missing, and in which variables a change in place reached, where their inputs were shared otherwise.
- Runs with and without `imported` may also differ in the state of modules, and in variables that the older one read. The cell is then judged by the latest, or by the older runs if the result came from those. A run with no `defaults` is given those of the other runs of its text.
- A cell that has failed with today's inputs is expected to fail again, unless it was interrupted by hand, or has also finished with the values that it had read by then. Even so, if it has failed with them since it last finished with them, the log can't tell.
- A cell that would fail before the result is made is a difference, even if it doesn't feed the result. Below a cell in doubt it only "may stop", and isn't also listed as taken to finish. Only the first is reported, and the other differences are found as if the notebook carried on. Those aren't softened by a doubt, and exit with 1, "as far as the log shows".
- No cell is said to stop for lack of `<random>`, `<numpy.random>`, `<cwd>`, `<sys.path>`, `<state of NAME>` or `<import of NAME>`.
- Two variables are made from the same changeable value if one cell went into both, through variables that aren't `fixed`. All cells that read a .py file count as one for this. A variable is used further down if it's the result, or if any logged run of a lower cell read it.
- Values are made "in the same way" if those which come from one cell today came from one run, and the other way round. That goes for the cell's own inputs too, and for each change in place behind the result, so a run from the top doesn't vouch for an earlier result that was shared otherwise.
- A cell is in doubt if it imports my package afresh, a cell above changes that variable in place, and it hasn't run that way.
- In a recorded log, a cell's displayed value gets the number of its place among the code cells that aren't blank. So `Out[5]` or `__` is the same only if the numbers are.

### Recording
- A refusal to record is printed on standard error, and doesn't fail the cell. It refuses a log with a line that isn't JSON, though a whole last line needs no line break. It refuses a second LOG in one interpreter, and the first goes on.
- Recording stops if anything else changes, moves or replaces LOG, or if I interrupt it while it's logging.
- If LOG.seen is lost or out of date, every file in a recorded log counts as changed outside. In a handwritten log, only a file that's over two seconds newer than the log does.
- A log with no folder is continued without one, and new files get relative names.
- A blank cell isn't logged, and nor is a temporary file that one run makes and removes.
- Seeding `random` before any draw doesn't depend on earlier draws. Seeding NumPy does, and isn't logged if the run ends on the same state as it began.
- Logging a message changes nothing, whether or not it's shown, unless the logger writes to a file or keeps its messages. Setting a level or adding a handler is a change, even the handler that a first `logging.info(…)` adds by itself.

### Recording files
- Making a folder doesn't feed later writes into it. With `exist_ok=True`, `os.makedirs` and `Path.mkdir` read the folder only if they fail, and change it only if they make it. So a replay that would bring back a folder which has since been removed still gets a caution.
- A run that changes a file which an earlier run left open reads that file, unless it replaces it. If it sets or deletes a variable that held the file, which may flush it, it reads that variable too, unless the file ends up empty. Any other variable that holds the file is then a holder.
- A logged file that a shell command deletes, or adds to the end of, counts as read too.
- A commit to an SQLite database in WAL mode changes the database's own file in the log.
- A write gets the caution that a copy may not protect it if its name leads out of the folder, if it goes through any link, or if it follows a move to a folder by a typed absolute path, through a link or by way of a folder outside. Leaving a file open to write by such a name, or removing one that's absent, counts as a write, but connecting to a database doesn't. While a file is open by such a name, every change to it gets the caution.
- A logged file gets that caution too if it changes without having been opened or moved by a name that recording saw, or if it's written after the run starts another process and before the run next opens it to write. So a file that's written while it's open around a shell command gets one, whatever its name.

### Recording imports
- A run that imports any module and assigns into it reads the variables that already held it, since nothing else shows what was assigned earlier.
- Importing my own module again reads its files, whether a cell, a script, a function, `import_module` or `pickle` does it. A script or a module's function that runs is taken to reach each of its imports, and `__import__` of a name that's worked out to import any of my modules.
- If those files or the module have changed since it was loaded, the run reads the variables that hold the module instead. But if the last change was by a run that imported it, or by another module's loading, the run reads `<state of NAME>`. Failing both, it reads `<module NAME>`.
- Importing a module again, if it changed another as it loaded or was built on a changed one, stands in for the first import while none of those has changed since. Otherwise it depends on that import.
- My package, with or without an `__init__.py`, is followed a module at a time. Importing one submodule changes no other, and needs no earlier import. What modules do to each other while `__init__.py` is loading them, or while they import each other, is no change.
- A submodule's files are its own, its packages' `__init__.py`, and those of what it imported as it loaded. If it has changed, or what it was built on has, importing it again also needs its last import from before that.
- A run may have reached the submodules that its code names, as `src.data`. If it uses the package in any other way, it may have reached all that were loaded. `getattr(src, name)`, `f(src)`, `from src import *` with no `__all__`, and a value that holds `src` all count.
- If the variable `src` was set by `import src.data`, and only imports have touched it since, that's the import which `src.data` needs. Otherwise it's the latest of any form, even inside a function or another module, and the run needs the cell that last set `src` too.
- A failed run counts as importing only the submodules that it loaded.
