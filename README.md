# howmade

How was that result made? `howmade` records a log of a notebook's cell runs, and traces a file, a variable or a run's output back through the exact values that fed it, including cells that have since been edited or deleted. It prints a Python script that repeats those runs, and explains where running today's notebook from the top would use different inputs.

Build it with `stet release -o out/howmade`, and put out/ on your PATH.

## Try it
In a copy of examples/:

    howmade runs heights.jsonl
    howmade trace heights.jsonl heights.ipynb --file clean.csv
    howmade replay heights.jsonl heights.ipynb --file clean.csv > replay.py
    python3 replay.py
    howmade compare heights.jsonl heights.ipynb --file clean.csv

The last one prints, among other things:

    Cell 8 (save) would read variable cm from cell 6 (convert).
      Run 11 read it from run 10 (cell filter), which is further down, at cell 9.

- **The result** is `--file PATH`, `--var NAME`, or `--run N` for what a run displayed. `--after N` takes a file or a variable as it was after run N. `runs` lists the numbers.
- **`trace` and `replay`** don't need the notebook. With it, they mark the runs whose cells were edited or deleted.
- **`--reuse PATH`** lets `trace` and `replay` take a file from the disk, and leave out the runs that were needed only to make it, as with `--file clean.csv --reuse staged.csv`. It may be given several times. A run that's needed for anything else stays, even the one that wrote the file. A trace marks a read whose writer was left out as `reused`, and the script lists the file among those that it reads. PATH is named as for `--file`, and is refused if no run in the trace without `--reuse` reads it. The disk isn't looked at, but you get a caution if the log shows that the file has changed since, or that the replay overwrites it. **After either caution the result may differ,** even in a copy of the folder, so drop that `--reuse`.
- **The script** starts a new interpreter at each restart, and uses IPython if it's installed, so that magics work. A run that failed has to fail in the same way again, and the others have to finish, or the script stops and exits with 1, as it does if a run ends the interpreter. It writes the files that those runs wrote, so **run it in a copy of the notebook's folder**. A copy doesn't protect a file that a run spelled as `../data/a.csv` or `/p/a.csv`, even if it's in the folder, or one that it reached through a link. You get a caution for each of those that it writes, even if an earlier run opened it. **If recording can't see how a logged file was named, as when a shell command writes it, you always get that caution.** A run that reads by such a name gets the real file too, and not the copy's, with no caution. `howmade` itself runs nothing and changes no file.
- **A replayed failure** has to match the log's message as well as its kind. Their first lines are compared, without the spaces at their ends. Any two addresses such as `0x7f3a` count as equal, and so do the log's folder and the replay's. The kind is enough for a syntax error, or if the log has no message. **A match doesn't prove that the run got as far** as it did, since a loop can fail with the same words on an earlier item. To waive one run's message, delete `, message='…'` from the end of its step in the script.
- **`compare`** exits with 0 if the notebook would use the same code and inputs, 1 if it finds a difference, and 3 if the log can't tell, as when a cell has never run on the inputs that it would get. Such a cell doesn't matter below a `--run` result, or below a recorded `--var` that nothing can change in place, such as a string, if no cell down there has a way to set it. If it expects a cell to fail, but the log doesn't show what a cell above it would do, it says that the notebook "may stop", which isn't a difference. It takes the same code with the same inputs to give the same values, so it can't see unseeded random numbers, the clock, or an outside change that isn't in the log yet. Nor can it see that a cell depends on whether two equal values are one object, as `a is b` does, or that moving a cell would bring it a change to a module's own state that it didn't get in the log, a `_` of your own in place of a displayed value, or a variable that it looked for in vain through `globals()` or in unwatched code.
- **A change in place** may reach any variable that was made from the same changeable value, as `backup = list(rows)` is from `rows`. If such a variable is used further down, `compare` can't tell, unless the cell has run with that variable there, made by the same cells in the same way. Restarting and running from the top settles it.
- Every command exits with 2 for a bad argument, log or notebook.

## Recording
In the notebook's folder:

    howmade record log.jsonl > record.py

Then make this the notebook's first cell, or paste the script there:

    %run record.py

From then on, each run is appended to log.jsonl as it ends. It needs IPython or Jupyter on Python 3.11 or later, and not Windows. It prints nothing unless it refuses to start, or has to stop. After it has stopped, restart the interpreter to record again. Keep log.jsonl.seen with the log: it says what the files last held, so that a change between interpreters is noticed.

Besides your own variables, a recorded log has these:
- `_` and `_5` for a displayed value, and `_05`, which marks the run that displayed it.
- `<random>` and `<numpy.random>` for the shared random numbers, `<cwd>` for the working folder, and `<sys.path>`. Drawing from `random` with no seed brings a caution that `<random>` was unset.
- `<state of config>` for your module config, if a run imports it and changes it, if another module changes it as that loads, or if it's loaded from a changed module's values. Where the log can't say what changed it, an import reads an unset `<module config>`, which brings a caution and a difference.
- `<import of src.data>`, which any import of that submodule sets, and `src.data`, which `import src.data` sets beside `src`.

**Your own package,** with or without an `__init__.py`, is followed a module at a time. Importing one submodule changes no other, and needs no earlier import. But a run can also reach a submodule through the package, as in `src.data.load()`, without importing it. Recording can't tell which earlier import it relies on, so there's one rule: **a run needs the latest import of each submodule that it may have reached.**
- It may have reached those that its code names, as `src.data`. If it uses the package in any other way, it may have reached all that were loaded. `getattr(src, name)`, `f(src)`, `from src import *` with no `__all__`, and a value that holds `src` all count.
- If the variable `src` was set by `import src.data`, and only imports have touched it since, that's the import which `src.data` needs. Otherwise it's the latest of any form, even inside a function or another module, and the run needs the cell that last set `src` too.

**Logging a message** changes nothing, whether or not it's shown. Setting a level or adding a handler does, even the one that a first `logging.info(…)` adds by itself. A logger that writes to a file, or keeps its messages, is changed by each one.

### Limits
What's said above holds within these limits, and those of `compare` under "Try it".

**The delay**, measured with a million rows in memory:

| The rows | A cell that uses them | A cell that doesn't |
|-|-|-|
| Lists of two strings | 0.8 s | 0.02 s |
| Dicts of three values | 1.4 s | 0.02 s |
| Objects with two attributes | 2 s | 0.04 s |

A second list of the same rows doubles the first figure. A slow statement also takes about 0.1 s longer, and each logged file is read through at the start and whenever it changes. **A star import can be very slow,** since each function that it brings has its module's values looked through again. With 60 functions beside a million rows, `from helpers import *` took a minute and a half, and so did each cell that called one. Use `import helpers` there.

**Recording gives up a lock** that you hold by `fcntl.lockf` on a logged file, so another process can take it.

**What recording can't see.** A replay that depends on one of these may differ, stop or write a real file with no caution, and `compare` may call a notebook the same.
- What a shell command or another process reads, and the files that it writes if they aren't in the log yet. The same goes for a package that opens files from C, as pyarrow and h5py may, and for a database that sqlite3 attaches.
- What an open sqlite3 connection reads of another's later writes, and some writes through `mmap`.
- Who changed a file while a cell was running. That's put down to the cell, even if you edited the file by hand.
- When a file that's left open is flushed, if no variable leads to it. A replay that has the run which opened a file, but not the one that closed it, may also flush it over a later version.
- Listing a folder, or asking whether a file exists, as a failed import does.
- State inside installed packages, such as pyplot's current figure, `decimal`'s precision, `%env`, `%store`, `%autoreload`, a `__future__` import, a class's list of subclasses, and shared random numbers other than `random`'s and NumPy's. A replay stops at `%store`, which it can't run. A plain assignment such as `os.environ["A"] = "1"` does count as a change to `os`, though not for a module of yours that reads it, and `+=` doesn't count.
- A variable that a package looks up by its name, as in a formula or in SQL. `eval`, `globals()`, a magic's `$x` and a query's `@x` are seen.
- The clock, the network, `input()`, unseeded random numbers, and the order of a set of strings. A first draw gets no caution if its cell has the word `seed`.
- The variables that your functions use in a thread which a package starts from C.
- A variable that's reached through the module `__main__`, or through a `globals()` that's kept inside another value, or that's used after `%run` of an .ipy file inside the same block.
- A module of yours that's reached through `sys.modules`, or that unwatched code imports by another name for `import_module`. A change to a very large value in one can be missed too. So can the need for a submodule's import, if the same statement imports it later through other code, or calls a function that's cut short before its own import of it.
- What a module of yours used or did as it first loaded, such as the working folder, a seed, or a value that it copied from a module beside the notebook which has since changed, if a replay or the notebook has only a later import of it. A replay may also reload an older version of a module that it has just rewritten.
- Code that runs between cells, such as a widget's callback or a thread that's left running, any files that the starting cell uses above the script, and its changes to `sys.path`. Variables from before the starting cell count as unset, which does bring a caution.
- That a cell above now sets `_`, for a run that used it as the last displayed value.

**Where it logs too much.** A statement is watched for its first 200,000 or so steps. After that, and in threads, forked workers, deep recursion or a debugger, code is taken to use every variable, and to import every module of yours, that it could have. A value that can't be inspected, such as a generator, an open file or a connection, counts as changed by any cell that uses it, even to look. A script that changes your module, even a cache in it, depends on its own earlier runs. A replay then has more runs than it needs, and `compare` may find a difference that doesn't matter. A cell that reads a variable and then sets it anew is taken to have changed the old value in place too, unless that's its last step and the value is small and was unchanged, as in `a = sorted(a)`.
- Looking at an installed package's value changes it if that fills a cache, as `G.degree` does in a networkx graph.
- Seeding `random` in the starting cell, below the script, brings a false caution that `<random>` was unset.
- The latest import is the one that's needed, even if an earlier one would do. So deleting or moving it is a difference. That goes for the rule about submodules, for two cells that import the same name, and for two that import a module which changes another. With the last, `compare` may also be unable to tell.
- `import src.feat` and `from src import K` get hold of the whole package, so they depend on a change to any of its modules. Once the variable `src` has been changed, a use of it needs each later cell that set it.

**Older recordings,** made before the log had `holders` and `in_place`, still open and can be continued. Make record.py again first. Their runs keep these faults, and so does a handwritten log without those fields, until you restart and run the notebook from the top:
- A run may lack what its threads read. A replay can then give another result with no caution, and `compare` can miss a deleted cell.
- `compare` takes a change in place to reach just the variables that it did in the log, so it can say "same" of a notebook that would also change a backup.
- A run reads every variable that held what it changed. A replay then has cells that only looked, and `compare` can say that the notebook would stop without one.

Those made before it had `defaults` keep their answers too, and so these faults, until you do the same:
- A replay may lack the caution that a copy doesn't protect a file, if that was opened by an earlier run, written by a shell command or reached through a link.
- A run may lack a module that a script or a function imported again, or a file that was left open. It needs a folder to be absent even with `exist_ok=True`.
- `compare` can say "same" below a cell that replaces a built-in or changes the working folder.

So do those made before it had `imported`:
- A replay may lack the import of a submodule, or of one that changed its package, and `compare` can say "same" without it.
- Loading a submodule, or a logger's first message, may count as a change. `compare` then finds a difference that doesn't matter.

## The log
It has one JSON object on each line, oldest first. You can also write it by hand.

    {"event": "folder", "path": "/home/ada/heights"}
    {"event": "run", "cell": "load", "code": "df = pd.read_csv('raw.csv')", "reads": {"variables": ["pd"], "files": ["raw.csv"]}, "changes": {"variables": ["df"]}}
    {"event": "restart"}
    {"event": "outside", "files": ["raw.csv"]}
    {"event": "run", "code": "df.head()", "reads": {"variables": ["df"]}, "error": "NameError: name 'df' is not defined"}

| A run's field | What it holds |
|-|-|
| `code` | The text that ran. The other fields may be left out. |
| `cell` | The cell's id in the .ipynb file. Without it, an edit can't be told from a deletion. |
| `reads` | The `variables` and `files` from before the run that it used or tried to use, even through a function that it called. A file that had to be absent, as for `os.mkdir` but not with `exist_ok=True`, counts. |
| `defaults` | What it used as Python provides it, since no run had set that name: a built-in such as `sum`, or `<cwd>`, `<sys.path>`, `<state of NAME>` or `<import of NAME>`. These feed nothing, but a cell above that sets one gives this cell new inputs. |
| `changes` | Those that it set, changed or deleted. A change in place, an append or a deletion goes in `reads` too, except for a holder. |
| `holders` | Those of the changed variables that it didn't use, and that merely held a value which it changed in place, as `b` does for `a.append(1)` after `b = a`. The run doesn't depend on them. A later read of one depends on this run, and on those that made its value before. |
| `in_place` | Those that it read and changed, and whose old values it may have changed in place, as `a.sort()` does and `a = sorted(a)` doesn't. |
| `fixed` | Those that it left with nothing that could be changed in place, such as a number, a string or an installed module. |
| `imported` | Those that it set just by importing your unchanged package, such as `src` and `src.data`. For `compare`, a cell that sets or changes `src` in any other way changes `src.data` too. A run without this field, even an empty one, counts as older. |
| `if_missing` | Those of the changed files that are folders which it made only because they weren't there, as with `exist_ok=True`. A run that found them there counts as doing the same. |
| `unprotected` | The files that it wrote, or tried to, in a way that a copy of the folder may not protect. A change whose name leads out of the folder counts without this. |
| `could_set` | The variables that its text could set or delete on any inputs, with `*` for any at all, as for a magic or `exec`. It's left out if the run failed, or left a way for later cells to set one, such as a function with `global`. |
| `error` | If it failed, the exception's name, such as `KeyError` or `json.JSONDecodeError`, and then any message after a colon. Anything else, such as `ValueError('a')`, is damage. An error counts even if a magic such as `%%time` only showed it. The lists have what it did before that. |

**An outside change** names files that no logged run changed, such as a newer download. It has to name one, and to come after a run. Later reads are tied to it, and a replay takes that version as an input, with a caution if it's gone. A `--file` that was last changed outside is refused, with any `--after` that finds a run's version.

**The folder** is the notebook's. Its line may be left out, but if it's there, it has to come first and have an absolute path.
- Relative names start from that folder, in `--file` too. So in /p, a.csv, /p/a.csv and ../p/a.csv are one file. A file inside the folder is shown by its relative name, and one outside by its absolute name.
- Without the line, a log is refused if an absolute name ends with a relative one, as /p/a.csv does with a.csv or ../p/a.csv, and some run changed either.
- Links and `~` aren't followed, so a file that's named both through one and directly counts as two. Only `unprotected` can say that a write went through a link.
- The log's relative names must start from the notebook's folder, even after a cell changes the working folder.

## What's proved, and what's tested
The proofs take the log's word for what each run read and changed, and nothing about the recorder is proved. **If the log misses a read or a change, a replay or a "same" can be wrong with no warning.** The proofs don't rule out a crash either.

These jobs are only tested, and the rules below rely on them:
- Reading the command line, the notebook and each single line of the log, including its folder and an error's kind.
- Matching the spellings of a file's name, and telling which spellings lead out of the folder and which logs need a folder.
- Printing the answers, including a trace's `reused` marks, and choosing the exit code.

**Proved of the log**
- It's refused if a line can't be read, if the folder isn't first, or if an outside change comes before any run. No other line is called damage. If it's accepted, every run, restart and outside change is kept, in order.
- Each read is tied to the latest earlier write that it could have seen. A variable is never tied to a write from before a restart, and a file's tie ignores restarts. No read is tied to a write from before an outside change that preceded it.

**Proved of a trace or a replay**
- A result is refused exactly if the log doesn't have it, or it was last changed outside. Any `--after` that the refusal suggests does find a run's version.
- The chosen runs end with the one that made the result. They are every run that fed it, failed or not, and no other, each once and in order. Reading a holder brings in the runs that made its value, but merely changing it doesn't.
- Each chosen run reads from the same run as it did in the log, unless it reads a file that was changed outside or is reused.
- `--reuse` leaves out just the runs that were needed only to make the named files. It never adds a run, and those that stay keep their order. It's refused exactly if it names a file that no run would read without it.
- The script has a step for each chosen run, in order, and two runs share an interpreter exactly if they did in the log. Quoting a run's text and its failure in its step, and what Python does with the script, are only tested.
- The inputs and the cautions are exactly those that NOTES.md calls for, with `--reuse` too. If there's no caution, then as far as the log shows:
  - Each file that the replay writes is written last by the same run as in the log.
  - All that it reads is either made by the replay, or is a file that's still as the run found it and that the replay doesn't overwrite.

**Proved of `compare`**

It first works out what each of today's cells would do, from the logged runs of its text. A cell is *in doubt* if those don't settle it. A cell that has finished, but only on other inputs, isn't in doubt.
- A cell that isn't in doubt either has only comments, or is taken to act like a logged run of its exact text. That run didn't have today's inputs if a cell above sets one of its `defaults`. If that run finished on today's inputs, then every finish on them changed the same things, and only an interruption has stopped the cell on them since. Those finishes may differ in which variables a change in place reached, in the names of displayed values and of imported submodules, and in the folders that were made if missing. An older run and a newer one may also differ in the state of modules, and in variables that the older one read.
- Given what the cells are taken to do, the verdict is "same" exactly if all of these hold:
  - The cell that would make the result has the same text, inputs and outcome as the run that did, all the way back. No cell counts as repeating an interrupted run, or a newly recorded one that read `<module NAME>`. A holder also has to have had the same value before each change.
  - No cell above it is expected to fail.
  - No cell is in doubt or would get inputs that it has never run on, apart from those below a result that they can't touch.
- A stop counts as a difference only if no cell above it is in doubt, and as "may stop" only if one is.
- If no cell would make the result from the same text and inputs, at least one difference is listed.

A cell's inputs here are just those that its logged run lists, as reads or as defaults. Nothing proves that it would use no others in today's order. These parts of `compare` are only tested:
- Which of today's variables a change in place would reach, and when that puts a cell in doubt.
- Which results the cells below can't touch.
- Which cells change a name such as `src.data`, and which imports would keep a change from above.
- Telling comments from code, numbering displayed values, and matching an older recording's runs with newer ones.
- That the listed differences are the right ones, and that a cell isn't doubted without need.

**Only tested**
- A toy interpreter runs random sessions, with and without ids, some with a folder and many spellings of each file, and then their replay scripts and their notebooks. What happens is checked against the replays, inputs, cautions, verdicts, stops and the reads that `compare` blames, for `--file`, `--var`, `--after` and `--run`. Some of its cells depend on their data, some runs fail by chance, and some files change outside. Some sessions have a built-in that cells replace. Replays that reuse files are run on the disk that the session left.
- A second toy has variables that share values, and checks replays and the verdict "same" against what really happens.
- Example tests cover the command line, the exit codes, reading the notebook, telling comments from code, reading an error's kind, and the wording.
- Scripts are run in Python, and in IPython if that's installed. There they're checked against random sessions of IPython itself, and with errors under its magics. Random pairs of messages check which failures they go past.
- The recorder is Python, so nothing about it is proved. It's run in real IPython 8.12 on Python 3.11, on Linux, with the heights example and with cells whose reads and changes are known. Random sessions have to compute the same with and without it, and their replays have to repeat them. So do 55 mixes of threads or processes and ways to use a variable. In random sessions that share rows, a notebook that's called the same has to give the same values, and cells that only looked are deleted. Replays of 20 ways to write a file, by 10 routes, are run in a copy while the real files are watched. Other scripts try many ways to leave a file open, to import a module again, to replace a built-in and to make a folder. Six layouts of your modules are crossed with ways to import them, 32 ways to reach a submodule have to keep its import, and loggers are crossed with messages and settings. Random sessions with a package are checked against their replays, and against really running their notebooks with cells deleted. **It hasn't been run under Jupyter's kernel, or with NumPy or pandas,** though it has code for them.
- Size: the tests use a log of 100,000 runs. By hand, a million runs (330 MB) took 3 to 7 seconds and up to 1.5 GB of memory for each command.
