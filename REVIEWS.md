# Reviews

## 2027-01-09, of commit 0d0cbd3
I recorded about 50 short sessions in IPython 8.12 on Python 3.11, ran their replays in a copy of the folder, and checked `compare` by really running the notebook from the top. They had moved and deleted cells, magics, my own modules, shared values, open files, SQLite and links. I also tried `--reuse` (spellings, repeats, typos, changed files), damaged and empty logs, control characters, and notebooks of up to 2,000 cells that share one list (11 s for `compare`). I found no bug in `--reuse`, or in an answer for a handwritten log.

### Bugs, worst first
Each session begins with `%run record.py`, which is run 1 and the notebook's first cell. The numbers below are the runs.

**1. `compare` says "same" when a cell above now replaces a built-in name.**

    2  ys = [round(x) for x in (1.26, 2.51)]
    3  def round(x): return int(x)

The notebook has 3 above 2. `compare --var ys` mustn't exit with 0 (NOTES.md, rule 5), since `ys` was `[1, 3]` and from the top it's `[1, 2]`. It exits with 0, and says "would make variable ys from the same code and inputs". It does so too when `sum = 0` is put above `total = sum(xs)`, where the notebook stops with a TypeError, and when `from math import *` is put above `n = pow(2, 70) + 1`, where `n` changes.

**2. `compare` says "same" when a cell above now changes the working folder.** Here a.txt holds `old`, and new/a.txt holds `new`.

    2  text = open('a.txt').read()
    3  %cd new

The notebook has 3 above 2. `compare --var text` mustn't exit with 0 (rule 5), since from the top the cell reads another file, and `text` is `'new'`. It exits with 0, assuming only that "File a.txt hasn't changed". `os.chdir` does the same. So does `sys.path.insert(0, 'new')` above `import helpers`, with a helpers.py in each folder. README.md says that the log has both `<cwd>` and `<sys.path>`.

**3. A file that was left open is traced to the wrong run.**

    2  rows = ['a', 'b']
    3  f = open('train.csv', 'w'); n = f.write(','.join(rows))
    4  with open('test.csv', 'w') as f: f.write('z')

train.csv holds `a,b`, so its replay needs runs 2 and 3 (rules 3 and 11). `trace --file train.csv` says "File train.csv came from run 4. Repeating it takes 1 of the log's 4 runs", with no caution. With train.csv removed, the replay exits with 0 and doesn't make it. With cells 2 and 3 deleted, `compare` exits with 0, though no cell would write the file.

**4. A write to an SQLite database in WAL mode isn't seen.** Here a.db has `pragma journal_mode=wal`, and a table t whose x is 1.

    2  import sqlite3; con = sqlite3.connect('a.db')
    3  con.execute('update t set x = x*10'); con.commit()
    4  x = con.execute('select x from t').fetchall()

`x` is `[(10,)]`. With the interpreter still open, `replay --var x` should caution that a.db has changed, and `compare` should exit with 1, as both do in the default journal mode (rules 5 and 11; README.md says that sqlite3 is seen). There's no caution, the replay gives `[(100,)]`, and `compare` exits with 0. If run 4 reads through a new connection, the trace leaves out the update, and says "read file a.db as it was before the log began".

**5. A read is missed after `%run` of an .ipy file inside a block.** Here s.ipy holds `y = 1`.

    2  k = 6
    3  z = k
    4  k = 7
    5  if z:
           %run s.ipy
           x = y + k

`x` is 8, so its replay needs run 4 (rules 3 and 11). The replay leaves that out and prints `x = 7`, with no caution. With cell 4 deleted, `compare` exits with 0. Both are right if the file is s.py.

**6. A replay leaves out `from __future__ import annotations`.**

    2  from __future__ import annotations
    3  class Node:
           def add(self, other: Node): pass
    4  x = Node.__name__

`replay --var x` has no caution, so it should repeat `x` (rule 11). It stops at run 3 with a NameError. With cell 2 deleted, `compare` exits with 0, though the notebook stops there too.

**7. An unseeded draw gets no caution if its cell has the word `seed`.** After `import random`, run `seed = 42; x = random.random()`. README.md promises a caution that `<random>` was unset, and it comes without `seed = 42`. Here there's none, and the replay gives another `x`.

**8. Deleting a cell that only looked at a graph is called a difference.** Run `import networkx as nx`, `G = nx.path_graph(3)`, `print(G.degree)` and `x = G.number_of_nodes()`, and delete the `print`. `compare --var x` shouldn't find a difference (rule 13). It exits with 1, and blames that cell.

### Known gaps that could hurt, for the owner to decide
README.md or NOTES.md names each of these. I tried them all.
- **A cache that's chosen by `os.path.exists`.** A cell computes `x` and saves a file if that's absent, and otherwise loads it. The replay and the notebook then load it, and can give another `x`. There's no caution, and `compare` exits with 0. This is a common way to write a slow step.
- **A reused file that was edited after the last logged run** gives another result, with no caution. If the log shows the change, or a kept run overwrites the file, the result differs with a caution, and the replay still exits with 0. That's NOTES.md's open question.
- **What a shell command reads.** After `x = !cat s` and a later write to s, the replay gives the later contents, with no caution.
- **State inside packages.** A replay leaves out `decimal.getcontext().prec = 3`, and `os.environ['A'] += '2'`, and gives another value with no caution. `compare` exits with 0 if those cells are deleted. A user may well take the second for the "plain assignment" that README.md says is seen.
- **A variable that was looked for and wasn't there.** `n = globals().get('limit', 10)` gave 10. With `limit = 5` put above it, `n` is 5, and `compare` exits with 0. README.md says that `globals()` is seen, but also that a read is of a variable "from before the run".
- **A failure with the same words on an earlier item.** After an edit to its input that wasn't logged, a loop that had failed on its fourth item failed on its second. The replay said "as it did in the log", and exited with 0 with a shorter list.
- **`os.makedirs('out', exist_ok=True)`** counts as needing out to be absent, the first time. So a result that needs anything from that cell gets a caution about "the original file out", and `compare` exits with 1 for a notebook that would repeat it.
