# howmade

In a notebook you run cells out of order, edit them and delete them, until nobody can say how a saved result was made. `howmade` keeps a log of every run, and follows a result back through the values that fed it, even through cells that are gone. It can then write a script that repeats those runs, and tell you whether today's notebook, run from the top, would make the result in the same way.

## Using it
Build it with `stet release -o out/howmade`, and put out/ on your PATH. Recording needs IPython or Jupyter on Python 3.11 or later, and doesn't work on Windows. `howmade` itself runs nothing and changes no file.

The commands below run as shown in a copy of examples/.

### Record a notebook
Write the recorder into the notebook's folder, and make `%run record.py` the notebook's first cell. You can also paste the script there. Here IPython stands in for Jupyter, and each line is a cell.

```sh
howmade record log.jsonl > record.py
ipython --no-confirm-exit <<'END'
%run record.py
rows = open('raw.csv').readlines()[1:]
rows = sorted(set(rows))
print(rows)
count = len(rows)
END
```

Each run is added to log.jsonl as it ends. Keep log.jsonl.seen with the log, since that's how the recorder notices a file that changed while it was away. It prints nothing unless it refuses to start or has to stop. If it has stopped, restart the interpreter to record again.

### Trace a result
Suppose that you've since deleted the cell that removed the duplicates, and saved the notebook as count.ipynb. A trace shows the runs that `count` really came from.

```sh
howmade trace log.jsonl count.ipynb --var count
```
```text
Variable count came from run 5. Repeating it takes 3 of the log's 5 runs.

Run 2
  | rows = open('raw.csv').readlines()[1:]
  read file raw.csv as it was before the log began
  changed variable rows

Run 3, since edited or deleted
  | rows = sorted(set(rows))
  read variable rows from run 2
  changed variable rows

Run 5
  | count = len(rows)
  read variable rows from run 3
  changed variable count
```

You choose the result with `--var NAME`, with `--file PATH`, or with `--run N` for what a run displayed. Add `--after N` to take a variable or a file as it was after run N. `howmade runs log.jsonl` lists the runs with their numbers. The notebook is optional here, and only serves to mark the cells that were edited or deleted.

### Replay it
A replay is a Python script that has just those runs.

```sh
howmade replay log.jsonl --var count > replay.py
python3 replay.py
```
```text
count = 5
```

The script writes the files that those runs wrote, so **run it in a copy of the notebook's folder**. `trace` and `replay` print a caution if the log shows that the script might give another result, or might write a real file even from a copy.

The script starts a new interpreter wherever you restarted, and uses IPython if it's installed, so that magics work. Each run has to finish or fail as it did in the log, or the script stops and exits with 1. To let a run fail with other words, delete `, message='…'` from the end of its step.

To skip slow steps, give `trace` or `replay` the option `--reuse PATH`, as often as you like. It takes that file from the disk, and leaves out the runs that were needed only to make it. If you then get a caution that the file has changed, or that the replay overwrites it, the result may differ even in a copy, so drop that `--reuse`.

### Compare it with today's notebook
`compare` works out from the log what the notebook would do if you ran it from the top.

```sh
howmade compare log.jsonl count.ipynb --var count
```
```text
Run from the top, the notebook would not make variable count in the same way.

Run 3 is no longer in the notebook:
  - rows = sorted(set(rows))

Cell 3 (count) would read variable rows from cell 2 (load).
  Run 5 read it from run 3, which is no longer in the notebook.
```

It exits with 0 if the notebook would use the same code and inputs, and with 1 if it finds a difference. It exits with 3 if the log can't tell, as when a cell has never run on the inputs that it would get. Restarting and running from the top usually settles that. Every command exits with 2 for a bad argument, log or notebook.

For a messier history, with a restart and a failed run, try `--file clean.csv` on heights.jsonl and heights.ipynb.

## What's proved, and what's only tested
The proofs take the log's word for what each run read and changed. **Nothing about the recorder is proved, and if it misses a read or a change, a replay or a "same" can be wrong with no warning. It has never run under Jupyter's kernel, or with NumPy or pandas,** though it has code for them. The proofs don't rule out a crash either.

### Proved
**Of the log:**
- A log is refused if a line can't be read, if the folder isn't first, or if an outside change comes before any run. No other line is called damage. An accepted log keeps every run, restart and outside change, in order.
- Each read is tied to the latest earlier write that it could have seen. Files survive a restart and variables don't, and no tie reaches back past an outside change.

**Of a trace or a replay:**
- A result is refused exactly if the log doesn't have it, or it was last changed outside. Any `--after` that the refusal suggests does work.
- The chosen runs are all those that fed the result, failed or not, and no others. They're in order, and end with the one that made it. Each reads from the same run as it did in the log, except for a file that's reused or was changed outside.
- `--reuse` leaves out just the runs that were needed only to make those files. It's refused exactly if no run behind the result reads one of them.
- The script has a step for each chosen run, and two runs share an interpreter exactly if they did in the log.
- The inputs and the cautions are exactly those that NOTES.md calls for. With no caution, as far as the log shows, the replay sets no file back to an older version. All that it reads is then either made by the replay, or is a file that's still as the run found it and that the replay doesn't overwrite.

**Of `compare`,** which first works out what each cell would do, and puts a cell *in doubt* if the log doesn't settle that:
- A cell that isn't in doubt has only comments, or is taken to act like a logged run of its exact text. If that run finished on today's inputs, then only an interruption has stopped the cell on them since, and every such finish changed the same things, with the exceptions that NOTES.md lists. A cell's inputs are just the `reads` and `defaults` of that run, and nothing proves that it would use no others today.
- Given what the cells are taken to do, the verdict is "same" exactly if three things hold. The cell that would make the result has the same text, inputs and outcome as the run that did, all the way back. No cell above it is expected to fail. And no cell is in doubt or would get new inputs, apart from those below a result that they can't touch. No cell counts as repeating an interrupted run, or a newly recorded one that read `<module NAME>`, and a variable that merely held a changed value has to have been the same before the change too.
- If no cell would make the result from the same text and inputs, at least one difference is listed.
- A cell that's expected to fail counts as a difference only if no cell above it is in doubt, and as "may stop" only if one is.

### Only tested
The rules above rely on these jobs, which are only tested:
- Reading the command line, the notebook and each line of the log, matching the spellings of a file's name, and telling which of them lead out of the folder or need one.
- Printing the answers, choosing the exit code, quoting a run in the script, and all that Python then does with it.
- In `compare`, finding what a change in place would reach, which results the cells below can't touch, and what an import would change or keep. So are telling comments from code, numbering displayed values, and matching an older recording's runs with newer ones.
- Listing the right differences, and not doubting a cell without need.

Besides the example tests, two toy interpreters run random sessions, and the answers are checked against what their replays and notebooks really do. Replay scripts are run in Python and in IPython. The recorder is run in IPython 8.12 on Python 3.11, on Linux, with cells whose reads and changes are known. Random sessions have to compute the same with and without it, and their replays have to repeat them. The longest logs in the tests have about 100,000 runs.

## The log's format
The log has one JSON object on each line, oldest first. You can also write it by hand.

    {"event": "folder", "path": "/home/ada/heights"}
    {"event": "run", "cell": "load", "code": "df = pd.read_csv('raw.csv')", "reads": {"variables": ["pd"], "files": ["raw.csv"]}, "changes": {"variables": ["df"]}}
    {"event": "restart"}
    {"event": "outside", "files": ["raw.csv"]}
    {"event": "run", "code": "df.head()", "reads": {"variables": ["df"]}, "error": "NameError: name 'df' is not defined"}

The `folder` is the notebook's. Its line is optional, but has to come first and have an absolute path. Relative names start from there, in `--file` and `--reuse` too, and even after a cell changes the working folder. So in /p, a.csv, /p/a.csv and ../p/a.csv are one file.

An `outside` change names one or more files that no logged run changed, such as a newer download. It has to come after a run.

| A run's field | What it holds |
|-|-|
| `code` | The text that ran. The other fields may be left out. |
| `cell` | The cell's id in the .ipynb file. Without it, an edit can't be told from a deletion. |
| `reads` | The `variables` and `files` from before the run that it used or tried to use, even through a function that it called. A file that had to be absent, as for `os.mkdir` but not with `exist_ok=True`, counts. |
| `defaults` | What it used as Python provides it, since no run had set that name: a built-in such as `sum`, or `<cwd>`, `<sys.path>`, `<state of NAME>` or `<import of NAME>`. These feed nothing, but a cell above that sets one gives this cell new inputs. |
| `changes` | Those that it set, changed or deleted. A change in place, an append or a deletion goes in `reads` too, except for a holder. |
| `holders` | Those of the changed variables that it didn't use, and that merely held a value which it changed in place, as `b` does for `a.append(1)` after `b = a`. The run doesn't depend on them. A later read of one depends on this run, and on those that made its value before. |
| `in_place` | Those that it read and changed, and whose old values it may have changed in place, as `a.sort()` does and `a = sorted(a)` doesn't. |
| `fixed` | Those that it left with nothing that could be changed in place, such as a number, a string or an installed module. |
| `imported` | Those that it set just by importing your unchanged package, such as `src` and `src.data`. For `compare`, a cell that sets or changes `src` in any other way changes `src.data` too. A run without this field, even an empty one, counts as older. |
| `if_missing` | Those of the changed files that are folders which it made only because they weren't there, as with `exist_ok=True`. A run that found them there counts as doing the same. |
| `unprotected` | The files that it wrote, or tried to, in a way that a copy of the folder may not protect. A change whose name leads out of the folder counts without this. |
| `could_set` | The variables that its text could set or delete on any inputs, with `*` for any at all, as for a magic or `exec`. It's left out if the run failed, or left a way for later cells to set one, such as a function with `global`. |
| `error` | If it failed, the exception's name, such as `KeyError` or `json.JSONDecodeError`, and then any message after a colon. Anything else, such as `ValueError('a')`, is damage. An error counts even if a magic such as `%%time` only showed it. The lists have what it did before that. |

Besides your own variables, a recorded log has these:

| Name | What it stands for |
|-|-|
| `_`, `_5`, `_05` | A displayed value. The last marks the run that displayed it. |
| `<random>`, `<numpy.random>` | The shared random numbers. Drawing from `random` with no seed brings a caution that `<random>` was unset. |
| `<cwd>`, `<sys.path>` | The working folder, and where Python looks for modules. |
| `<state of config>` | Your module config, if a run imports it and changes it, if another module changes it as that loads, or if it's loaded from a changed module's values. |
| `<module config>` | A change to that module which the log can't explain. It's never set, so reading it brings a caution and a difference. |
| `<import of src.data>` | Any import of that submodule of your package. A run needs the latest import of each submodule that it may have reached, as `src.data.load()` does. |
| `src.data` | What `import src.data` sets beside `src`. |

## Limits
All that's said above holds only within these limits.

### Limits that can give a wrong answer
With any of these, a replay may differ, stop or write a real file with no caution, and `compare` may wrongly say "same".

**Recording can't see these files and their uses:**
- What a shell command or another process reads, and the files that it writes if they aren't in the log yet. The same goes for a package that opens files from C, as pyarrow and h5py may, and for a database that sqlite3 attaches.
- What an open sqlite3 connection reads of another's later writes, and some writes through `mmap`.
- Who changed a file while a cell was running. That's put down to the cell, even if you edited the file by hand.
- When a file that's left open is flushed, if no variable leads to it. A replay that has the run which opened a file, but not the one that closed it, may also flush it over a later version.
- Listing a folder, or asking whether a file exists, as a failed import does.

**It can't see these variables and other state:**
- State inside installed packages, such as pyplot's current figure, `decimal`'s precision, `%env`, `%store`, `%autoreload`, a `__future__` import, a class's list of subclasses, and shared random numbers other than `random`'s and NumPy's. A replay stops at `%store`, which it can't run. A plain assignment such as `os.environ["A"] = "1"` does count as a change to `os`, though not for a module of yours that reads it, and `+=` doesn't count.
- The clock, the network, `input()`, unseeded random numbers, and the order of a set of strings. A first draw gets no caution if its cell has the word `seed`.
- A variable that a package looks up by its name, as in a formula or in SQL. `eval`, `globals()`, a magic's `$x` and a query's `@x` are seen.
- A variable that's reached through the module `__main__`, or through a `globals()` that's kept inside another value, or that's used after `%run` of an .ipy file inside the same block.
- The variables that your functions use in a thread which a package starts from C.
- Code that runs between cells, such as a widget's callback or a thread that's left running, any files that the starting cell uses above the script, and its changes to `sys.path`. Variables from before the starting cell count as unset, which does bring a caution.

**It can't see these uses of your own modules:**
- A module that's reached through `sys.modules`, or that unwatched code imports by another name for `import_module`. A change to a very large value in one can be missed too. So can the need for a submodule's import, if the same statement imports it later through other code, or calls a function that's cut short before its own import of it.
- What a module used or did as it first loaded, such as the working folder, a seed, or a value that it copied from a module beside the notebook which has since changed, if a replay or the notebook has only a later import of it. A replay may also reload an older version of a module that it has just rewritten.

**The commands go by the log alone:**
- They don't look at the disk, so they miss a change to a file that isn't in the log yet, even with `--reuse`. They don't follow links or `~`, so a file that's named both through one and directly counts as two.
- A copy of the folder doesn't protect a file that a run spelled as `../data/a.csv` or `/p/a.csv`, even if it's in the folder, or one that it reached through a link. Writing such a file brings a caution, but reading one gets the real file with none.
- A replayed failure that matches the log's may not have got as far, since a loop can fail with the same words on an earlier item.
- `compare` takes the same code and inputs to give the same values. It can't see that a cell depends on whether two equal values are one object, as `a is b` does. Nor can it see that moving a cell would bring it a change to a module's own state that it didn't get in the log, a `_` of your own in place of a displayed value, or a variable that it looked for in vain through `globals()` or in unwatched code.

**Recording gives up a lock** that you hold by `fcntl.lockf` on a logged file, so another process can take it.

**Older recordings** still open, and can be continued once you've made record.py again. Their runs, and handwritten ones that lack the same fields, keep these faults until you restart and run the notebook from the top:
- Without `holders` and `in_place`, a run may lack what its threads read, and `compare` may miss that a change in place would reach a backup. A cell that only looked at the data may seem to be needed.
- Without `defaults`, a run may lack a module that was imported again, a file that was left open, or the caution that a copy doesn't protect a file. `compare` may say "same" below a cell that replaces a built-in or changes the working folder. A folder has to be absent even with `exist_ok=True`.
- Without `imported`, a run may lack the import of a submodule, or of one that changed its package. Loading a submodule, or a logger's first message, may count as a change.

### Limits that give needless runs, cautions or differences
- Extracting a zip file into a new folder with `extractall` brings a caution and a difference, since the run is taken to need that folder to be absent. Running it again, with the folder there, clears them.
- Editing your module and reloading it brings a caution and a difference too, since the first import read the old text. Restarting and running from the top clears them.
- A statement is watched for its first 200,000 or so steps. After that, and in threads, forked workers, deep recursion or a debugger, code is taken to use every variable, and to import every module of yours, that it could have.
- A value that can't be inspected, such as a generator, an open file or a connection, counts as changed by any cell that uses it, even to look. So does an installed package's value if looking fills a cache, as `G.degree` does in a networkx graph.
- A cell that reads a variable and then sets it anew is taken to have changed the old value in place too, unless that's its last step and the value is small and was unchanged, as in `a = sorted(a)`.
- A change in place may reach any variable that was made from the same changeable value, as `backup = list(rows)` is from `rows`. If that's used further down, `compare` can't tell until the cell has run with it there, made by the same cells in the same way.
- If recording can't see how a logged file was named, as when a shell command writes it, you always get the caution that a copy may not protect it.
- Seeding `random` in the starting cell, below the script, brings a false caution that `<random>` was unset.
- A script that changes your module, even a cache in it, depends on its own earlier runs.
- The latest import is the one that's needed, even if an earlier one would do, so deleting or moving it is a difference. That goes for a submodule, for two cells that import the same name, and for two that import a module which changes another. With the last, `compare` may also be unable to tell.
- `import src.feat` and `from src import K` get hold of the whole package, so they depend on a change to any of its modules. Once the variable `src` has been changed, a use of it needs each later cell that set it.

### Limits of speed
Recording delays each cell. These figures were measured with a million rows in memory, and a second list of the same rows doubles the first of them.

| The rows | A cell that uses them | A cell that doesn't |
|-|-|-|
| Lists of two strings | 0.8 s | 0.02 s |
| Dicts of three values | 1.4 s | 0.02 s |
| Objects with two attributes | 2 s | 0.04 s |

A slow statement takes about 0.1 s longer, and each logged file is read through at the start and whenever it changes.

A star import can be very slow, since each function that it brings has its module's values looked through again. With 60 functions beside a million rows, `from helpers import *` took a minute and a half, and so did each cell that called one. Use `import helpers` there.

On a log of a million runs (330 MB), each command took 3 to 7 seconds and up to 1.5 GB of memory.
