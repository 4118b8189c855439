# howmade

How was that result made? `howmade` reads the log of a notebook's cell runs, and traces a file, a variable or a run's output back through the exact values that fed it, including cells that have since been edited or deleted. It prints a Python script that repeats those runs, and explains where running today's notebook from the top would use different inputs.

Build it with `stet release -o out/howmade`, and put out/ on your PATH.

## Try it
In a copy of examples/:

    howmade runs heights.jsonl
    howmade trace heights.jsonl heights.ipynb --file clean.csv
    howmade replay heights.jsonl heights.ipynb --file clean.csv > replay.py
    python3 replay.py
    howmade compare heights.jsonl heights.ipynb --file clean.csv

The last one prints, among other things:

    Cell 8 (save) would read variable cm from cell 6 (convert).
      Run 11 read it from run 10 (cell filter), which is further down, at cell 9.

- **The result** is `--file PATH`, `--var NAME`, or `--run N` for what a run displayed. `--after N` takes a file or a variable as it was after run N. `runs` lists the numbers.
- **`trace` and `replay`** don't need the notebook. With it, they mark the runs whose cells were edited or deleted.
- **The script** starts a new interpreter at each restart, and uses IPython if it's installed, so that magics work. A run that failed has to fail with the same kind of exception again, and the others have to finish, or the script stops. It writes the files that those runs wrote, so **run it in a copy of the notebook's folder**. `howmade` itself runs nothing and changes no file.
- **`compare`** exits with 0 if the notebook would use the same code and inputs, 1 if it wouldn't, and 3 if the log can't tell, as when a cell has never run. It takes the same code with the same inputs to give the same values, so it can't see unseeded random numbers, the clock, or a file that was changed outside the notebook.
- Every command exits with 2 for a bad argument, log or notebook.

## The log
It has one JSON object on each line, oldest first. `howmade` doesn't record it.

    {"event": "run", "cell": "load", "code": "df = pd.read_csv('raw.csv')", "reads": {"variables": ["pd"], "files": ["raw.csv"]}, "changes": {"variables": ["df"]}}
    {"event": "restart"}
    {"event": "run", "code": "df.head()", "reads": {"variables": ["df"]}, "error": "NameError: name 'df' is not defined"}

| A run's field | What it holds |
|-|-|
| `code` | The text that ran. The other fields may be left out. |
| `cell` | The cell's id in the .ipynb file. Without it, an edit can't be told from a deletion. |
| `reads` | The `variables` and `files` from before the run that it used or tried to use, even through a function that it called. |
| `changes` | Those that it set, changed or deleted. A change in place, an append or a deletion goes in `reads` too. |
| `error` | If it failed, the exception's name, and then any message after a colon. The lists have what it did before that. |

## What's proved, and what's tested
Proved, for the runs and restarts that were read from the log:
- Each read is tied to the latest earlier write that it could have seen. A variable is never tied to a write from before a restart, and a file's tie ignores restarts.
- The runs that are chosen for a replay end with the one that made the result. They are every run that fed it, failed or not, and no other, each once and in order.
- Leaving the other runs out doesn't change which write any of them reads.

Only tested:
- Reading the log and the notebook, and all that's printed.
- The script, with its restarts and its quoting. The tests run it in Python, and in IPython if that's installed.
- The cautions, and all of `compare`. Its verdicts and the replays are checked against a toy interpreter that runs random sessions.
- Size: the tests use a log of 100,000 runs. By hand, a million runs (330 MB) took under 5 seconds for each command, and `compare` took 1 GB of memory.
