# Notes

## Open questions
None.

## Rules that must always hold
1. Every read is tied to the latest earlier write that it could have seen.
2. Variables never survive a restart, though files do.
3. The replay has every run that fed my result, in the order that I ran them, and no other. That includes a run that failed after it had changed something. With `--reuse`, it leaves out just those that were needed only to make the files that I name.
4. The replay runs the text that I ran then, even if I've edited or deleted the cell since.
5. Within README.md's limits, I'm never told that today's notebook repeats my result when it would use different inputs, or when the log can't tell.
6. A damaged log is refused. It's never traced with a line left out.
7. With the folder given, how a file's name is spelled never changes a tie or a verdict.
8. A replay never goes on past a failure that doesn't match the log's.
9. I'm never told that the notebook would stop at a cell below one that's in doubt. A cell that has only finished with other inputs doesn't count as in doubt.
10. Within README.md's limits, recording never changes what my cells compute. If it can't log a run, it tells me, and logs no later run of that interpreter.
11. Within README.md's limits, replaying a recorded result that has no caution repeats it.
12. A read is never tied to a write from before an outside change that preceded the read.
13. Within README.md's limits, deleting a cell that only looked at my data, and whose variables no other cell uses, never makes `compare` find a difference.
14. `--reuse` never adds a run, and those that stay keep their text and their order.
15. Within README.md's limits, a replay in a copy never changes my real files without the caution that a copy may not protect them.
16. Within README.md's limits, importing my unchanged module again, or deleting an import that nothing needs, never makes `compare` find a difference.

## Other rules
- Settled by the owner: the log has README.md's format, and is trusted to list all that each run read and changed.
- Settled by the owner: today's cells are judged by logged runs of the same text, and one with new inputs means "can't tell", unless a difference is found anyway, or it's below a result that it can't touch on any inputs. That's a run's output, or a `fixed` variable that no cell below could set, where every cell has a `could_set`. A list or a file is never safe.
- Settled by the owner: a replay stops at a run that can't end as it did, such as one that was interrupted, failed by chance or called `exit()`. One that ends the interpreter itself, as `os._exit(0)` does, stops it too.
- Settled by the owner: a replay gives no caution for a file that it only reads by its absolute name.
- Settled by the owner: with no folder, two relative names such as a.csv and ../p/a.csv are two files, and the log is accepted.
- Settled by the owner: only a stop is softened by a doubt above it. Other differences that rest on a guess exit with 1, "as far as the log shows".
- Settled by the owner: starting with a second LOG in one interpreter is refused, and the first goes on.
- Settled by the owner: "This assumes that" leaves out an input whose version the log shows is gone, whether a run or an outside change replaced it.
- Settled by the owner: `--reuse` leaves the runs out even if the replay wouldn't find the version that was read. It gives the caution that any other input gets.
- Settled by the owner: a run doesn't depend on a variable merely because that variable holds a value that the run changed.
- Settled by the owner: the bugs in REVIEWS.md that no ticket has named stay, and README.md's limits name each.
- A name in `holders`, `in_place`, `fixed`, `imported` or `if_missing` that isn't among its run's changes is damage, and so is one in `in_place` that it didn't read. A holder that no run had set brings the same caution as reading it would.
- A run that imports a module and assigns into it reads the variables that already held it, since nothing else shows what was assigned earlier.
- An `error` is damage unless what precedes any first colon, trimmed, is one or more Python names joined by dots, where `<locals>` counts as one. An exception class with any other name is recorded with underscores, as `_not_found` for `not found`.
- An outside change is damage if it names no file or no run precedes it. Its names count as changed, under the usual rules for spellings.
- Each outside change is a version of its own. Later reads are tied to it, across restarts, until the file's next change. For a replay it's an input, and the run that wrote the file earlier isn't needed.
- Each version that a replay needs and that's gone gets a caution, which names the file's latest change.
- `--reuse` applies to every read of the file, whichever version it saw. A version whose writer is left out is an input, with an input's cautions. One whose writer stays is made again, and isn't marked as reused. The run that made the result always stays, even if the result is that file.
- A `--reuse` PATH is refused if no run in the trace without `--reuse` reads it, even if one writes it. Only the first such file is named, as a trace would spell it.
- A `--file` result that was last changed outside is refused, with the `--after` that finds a run's last version before that, if any. `--after N` comes before any outside change that follows run N.
- A refusal to record is printed on standard error, and doesn't fail the cell. A log with a line that isn't JSON is refused too. A last line that's whole, but has no line break, isn't cut.
- Recording stops if anything else changes, moves or replaces LOG, or if I interrupt it while it's logging.
- If LOG.seen is lost or out of date, every file in a recorded log counts as changed outside. In a handwritten log, only a file that's over two seconds newer than the log does.
- A log with no folder is continued without one, and new files get relative names.
- A blank cell isn't logged, and nor is a temporary file that one run makes and removes. Making a folder doesn't feed later writes into it.
- With `exist_ok=True`, `os.makedirs` and `Path.mkdir` don't read the folder, unless they fail. They change it only if they make it, so a replay that would bring back a folder which has since been removed still gets a caution.
- A run that changes a file which an earlier run left open reads that file, unless it replaces it. If it sets or deletes a variable that held the file, which may flush it, it reads that variable too, unless the file ends up empty. Any other variable that holds the file is then a holder.
- A logged file that a shell command deletes, or adds to the end of, counts as read too.
- A recorded write keeps a spelling that leads out of the folder, so it gets that caution. So does a write after moving to a folder by a typed absolute path, through a link or by way of a folder outside, and a write through any link, wherever it leads. Opening a file by such a name and leaving it open to write, or removing one that's absent, counts as a write, but connecting to a database doesn't. While a file is open by such a name, every change to it gets the caution.
- A logged file gets that caution too if it changes without having been opened or moved by a name that recording saw, or if it's written after the run starts another process and before the run next opens it to write. So a file that's written while it's open around a shell command gets one, whatever its name.
- A commit to an SQLite database in WAL mode changes the database's own file in the log.
- Importing my own module again reads its files, whether a cell, a script, a function, `import_module` or `pickle` does it. A script or a module's function that runs is taken to reach each of its imports, and `__import__` of a name that's worked out to import any of my modules.
- If those files or the module have changed since it was loaded, the run reads the variables that hold the module instead. But if the last change was by a run that imported it, or by another module's loading, the run reads `<state of NAME>`. Failing both, it reads an unset `<module NAME>`. That brings a caution, and no cell counts as repeating such a run, unless it's from an older recording.
- A submodule's files are its own, its packages' `__init__.py`, and those of what it imported as it loaded. If it has changed, or what it was built on has, importing it again also needs its last import from before that.
- What modules do to each other while their package's `__init__.py` is loading them, or while they import each other, is no change.
- Importing a module again, if it changed another as it loaded or was built on a changed one, stands in for the first import while none of those has changed since. Otherwise it depends on that import.
- A failed run counts as importing only the submodules that it loaded.
- A cell is in doubt if it imports my package afresh, a cell above changes that variable in place, and it hasn't run that way.
- Where runs with and without `imported` had a cell's inputs, and differ only in the state of modules or in variables that the older one read, the cell is judged by the latest. For a result that came from the older runs, it's judged by those.
- Seeding `random` before any draw doesn't depend on earlier draws. Seeding NumPy does, and isn't logged if the run ends on the same state as it began.
- In a recorded log, `compare` gives a cell's displayed value the number of its place among the code cells that aren't blank. So `Out[5]` or `__` is the same only if the numbers are. No cell is said to stop for lack of `<random>`, `<numpy.random>`, `<cwd>`, `<sys.path>`, `<state of NAME>` or `<import of NAME>`.
- Runs are numbered from 1, and restarts and outside changes aren't counted. Cells are numbered from 1 at the top, and Markdown cells are counted.
- If a run changed more than five variables, or more than five files, `runs` gives their number. `trace --run` names them all. An outside change's files are counted in the same way.
- Blank lines in the log are skipped. An unknown field, or a last line that was cut short, is damage.
- File names are compared after dropping `.`, `..` and doubled slashes, without looking at the disk. Only a name that starts with a slash is absolute. The folder itself is shown as `.`.
- A variable that a restart has lost isn't traced, and the message gives the `--after` that finds it.
- `trace` and `replay` give a caution, and still succeed, if an input file has since been changed, if the replay would overwrite a newer file, if a replayed run wrote a file by a spelling that leads out of the folder (`/a`, `../a`, `~/a`, `s3://a`) or lists it as `unprotected`, if a run read a variable that was unset, or if a run was interrupted by hand.
- In a failure's message, a folder counts only as whole parts at the start of a path, and the 0x in 640x480 isn't an address. The replay's folder is the one that the script starts in. A syntax error is a SyntaxError, an IndentationError or a TabError, so an XML ParseError's message is compared.
- A replay of a variable ends by printing it.
- In IPython, a run whose changes include a variable such as `_5`, and not as a holder, is displayed as `Out[5]`, so later runs can read it by either name. Any other run is displayed as `Out[0]`.
- A run's cell is found by its exact text, and failing that by its id. So a cell that was cut and pasted isn't called deleted.
- If several cells have a run's text, and no id says which is its own, `compare --run` accepts any that repeats the output. If none does, it explains the last.
- `compare` starts the notebook with no variables, and with the files as last changed, by a run or outside. Reading another version is a difference, and a cell that hasn't run on this version has new inputs. It looks at the notebook's final value of the result, even with `--after`.
- A cell has to write the result for it to count as repeated. But an input that's left on the disk counts as the same if no run has since changed it to something else.
- A cell has new inputs if a cell above it sets or deletes one of its run's `defaults`, so the answer is "can't tell" until it has run that way. A run with no such field is given those of the other runs of its text.
- Any edit to a cell that feeds the result is a difference, even to a comment. Cells that have only comments are ignored.
- A cell that would fail before the result is made is a difference, even if it doesn't feed the result, unless a cell above it is in doubt. Then it "may stop", and isn't also listed as taken to finish. Only the first is reported, and the other differences are found as if the notebook carried on.
- If a cell has finished with today's inputs more than once, and changed different things, the log can't tell what it would do. A run whose inputs were shared otherwise may have changed more or fewer of them in place.
- Two variables are made from the same changeable value if one cell went into both, through variables that aren't `fixed`. All cells that read a .py file count as one for this. A variable is used further down if it's the result, or if any logged run of a lower cell read it.
- "In the same way" means that values which come from one cell today came from one run, and the other way round. That goes for the cell's own inputs too, and for each change in place behind the result, so a run from the top doesn't vouch for an earlier result that was shared otherwise.
- A cell that has failed with today's inputs is expected to fail again, unless it was interrupted by hand, or has also finished with the values that it had read by then. Even so, if it has failed with them since it last finished with them, the log can't tell.
- In looking for differences, a cell that has finished before, with the same changes each time, is taken to do so with new inputs too, unless a variable that it needs is unset. If only some of those runs needed that variable, the log can't tell. If no difference is found, these cells are listed and the answer is "can't tell".
