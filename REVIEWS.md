# Reviews

## 2027-01-09, of commit 0d0cbd3
I recorded about 50 short sessions in IPython 8.12 on Python 3.11, ran their replays in a copy of the folder, and checked `compare` by really running the notebook from the top. They had moved and deleted cells, magics, my own modules, shared values, open files, SQLite and links. I also tried `--reuse` (spellings, repeats, typos, changed files), damaged and empty logs, control characters, and notebooks of up to 2,000 cells that share one list (11 s for `compare`). I found no bug in `--reuse`, or in an answer for a handwritten log.

### Bugs, worst first
Each session begins with `%run record.py`, which is run 1 and the notebook's first cell. The numbers below are the runs.

**1. `compare` says "same" when a cell above now replaces a built-in name.**

    2  ys = [round(x) for x in (1.26, 2.51)]
    3  def round(x): return int(x)

The notebook has 3 above 2. `compare --var ys` mustn't exit with 0 (NOTES.md, rule 5), since `ys` was `[1, 3]` and from the top it's `[1, 2]`. It exits with 0, and says "would make variable ys from the same code and inputs". It does so too when `sum = 0` is put above `total = sum(xs)`, where the notebook stops with a TypeError, and when `from math import *` is put above `n = pow(2, 70) + 1`, where `n` changes.

**2. `compare` says "same" when a cell above now changes the working folder.** Here a.txt holds `old`, and new/a.txt holds `new`.

    2  text = open('a.txt').read()
    3  %cd new

The notebook has 3 above 2. `compare --var text` mustn't exit with 0 (rule 5), since from the top the cell reads another file, and `text` is `'new'`. It exits with 0, assuming only that "File a.txt hasn't changed". `os.chdir` does the same. So does `sys.path.insert(0, 'new')` above `import helpers`, with a helpers.py in each folder. README.md says that the log has both `<cwd>` and `<sys.path>`.

**3. A file that was left open is traced to the wrong run.**

    2  rows = ['a', 'b']
    3  f = open('train.csv', 'w'); n = f.write(','.join(rows))
    4  with open('test.csv', 'w') as f: f.write('z')

train.csv holds `a,b`, so its replay needs runs 2 and 3 (rules 3 and 11). `trace --file train.csv` says "File train.csv came from run 4. Repeating it takes 1 of the log's 4 runs", with no caution. With train.csv removed, the replay exits with 0 and doesn't make it. With cells 2 and 3 deleted, `compare` exits with 0, though no cell would write the file.

**4. A write to an SQLite database in WAL mode isn't seen.** Here a.db has `pragma journal_mode=wal`, and a table t whose x is 1.

    2  import sqlite3; con = sqlite3.connect('a.db')
    3  con.execute('update t set x = x*10'); con.commit()
    4  x = con.execute('select x from t').fetchall()

`x` is `[(10,)]`. With the interpreter still open, `replay --var x` should caution that a.db has changed, and `compare` should exit with 1, as both do in the default journal mode (rules 5 and 11; README.md says that sqlite3 is seen). There's no caution, the replay gives `[(100,)]`, and `compare` exits with 0. If run 4 reads through a new connection, the trace leaves out the update, and says "read file a.db as it was before the log began".

**5. A read is missed after `%run` of an .ipy file inside a block.** Here s.ipy holds `y = 1`.

    2  k = 6
    3  z = k
    4  k = 7
    5  if z:
           %run s.ipy
           x = y + k

`x` is 8, so its replay needs run 4 (rules 3 and 11). The replay leaves that out and prints `x = 7`, with no caution. With cell 4 deleted, `compare` exits with 0. Both are right if the file is s.py.

**6. A replay leaves out `from __future__ import annotations`.**

    2  from __future__ import annotations
    3  class Node:
           def add(self, other: Node): pass
    4  x = Node.__name__

`replay --var x` has no caution, so it should repeat `x` (rule 11). It stops at run 3 with a NameError. With cell 2 deleted, `compare` exits with 0, though the notebook stops there too.

**7. An unseeded draw gets no caution if its cell has the word `seed`.** After `import random`, run `seed = 42; x = random.random()`. README.md promises a caution that `<random>` was unset, and it comes without `seed = 42`. Here there's none, and the replay gives another `x`.

**8. Deleting a cell that only looked at a graph is called a difference.** Run `import networkx as nx`, `G = nx.path_graph(3)`, `print(G.degree)` and `x = G.number_of_nodes()`, and delete the `print`. `compare --var x` shouldn't find a difference (rule 13). It exits with 1, and blames that cell.

### Known gaps that could hurt, for the owner to decide
README.md or NOTES.md names each of these. I tried them all.
- **A cache that's chosen by `os.path.exists`.** A cell computes `x` and saves a file if that's absent, and otherwise loads it. The replay and the notebook then load it, and can give another `x`. There's no caution, and `compare` exits with 0. This is a common way to write a slow step.
- **A reused file that was edited after the last logged run** gives another result, with no caution. If the log shows the change, or a kept run overwrites the file, the result differs with a caution, and the replay still exits with 0. That's NOTES.md's open question.
- **What a shell command reads.** After `x = !cat s` and a later write to s, the replay gives the later contents, with no caution.
- **State inside packages.** A replay leaves out `decimal.getcontext().prec = 3`, and `os.environ['A'] += '2'`, and gives another value with no caution. `compare` exits with 0 if those cells are deleted. A user may well take the second for the "plain assignment" that README.md says is seen.
- **A variable that was looked for and wasn't there.** `n = globals().get('limit', 10)` gave 10. With `limit = 5` put above it, `n` is 5, and `compare` exits with 0. README.md says that `globals()` is seen, but also that a read is of a variable "from before the run".
- **A failure with the same words on an earlier item.** After an edit to its input that wasn't logged, a loop that had failed on its fourth item failed on its second. The replay said "as it did in the log", and exited with 0 with a shorter list.
- **`os.makedirs('out', exist_ok=True)`** counts as needing out to be absent, the first time. So a result that needs anything from that cell gets a caution about "the original file out", and `compare` exits with 1 for a notebook that would repeat it.

## 2027-01-09, a second review, of commit a822053
The code is as in the review above, so its bugs stand and aren't repeated. I looked elsewhere: the starting cell, the ways to load my own modules, edits during a run, what a copy of the folder protects, `%store` and `%autoreload`, locks, mapped files, and the recorder's delay. I recorded about 90 short sessions in IPython 8.12, ran their replays in a copy, and ran most of their notebooks from the top. I found nothing wrong with `await`, `%reset`, `%%capture`, `%timeit`, `%%prun`, generators, zip files, logging, or saving by a rename. With 100,000 files in one log, each cell took 1 s longer, and `compare` took up to 7 s. I didn't try `--reuse` or handwritten logs again.

### Bugs, worst first
Run 1 is `%run record.py`, unless it's shown. "Rule" means one of NOTES.md's.

**1. A replay in a copy changes the real database, without the caution for that.** The folder is /p, and a.db already has a table t whose x is 1.

    2  import sqlite3; con = sqlite3.connect('/p/a.db')
    3  con.execute('update t set x = x*10'); con.commit()
    4  x = con.execute('select x from t').fetchall()

README.md promises a caution for each file that's written by a name like /p/a.db, and it comes if runs 2 and 3 are one cell. Here `replay --var x` says only that it needs the original a.db, and to run it in a copy. I did, and the real table went from 10 to 100. `!echo more >> /p/a.txt`, on a file that's in the log, gets no caution at all, and the replay adds to the real file again.

**2. My own module isn't read if a script or another module imports it a second time.** Here config.py holds `K = 1`, and s.py holds `import config` and `x = config.K`.

    2  %run s.py
    3  %run s.py
       (config.py is edited to K = 22, and another cell runs, so the log has the change)

`x` is 1, so `replay --var x` should caution that config.py has changed, and `compare` should exit with 1 (rules 5 and 11). Both do so without run 3. With it, there's no caution, the replay gives 22, and `compare` exits with 0. So it goes with a second `importlib.import_module('config')`. And if model.py has `def f(): import config; return config.K`:

    2  import model
    3  import config; config.K = 5
    4  x = model.f()

`x` is 5. The replay leaves out run 3 and gives 1, with no caution. With cell 3 deleted, `compare` exits with 0.

**3. A change to `sys.path` in the starting cell is lost.** Here helpers.py holds `K = 0`, and lib/helpers.py holds `K = 1`.

    1  %run record.py
       import sys; sys.path.insert(0, 'lib')
    2  import helpers; x = helpers.K

`x` is 1, so its replay needs run 1 (rules 3 and 11). The replay leaves that out and gives 0, with no caution. With only lib/helpers.py, it stops with a ModuleNotFoundError. It's right if that line has a cell of its own.

**4. A file that I edit while any cell is running is put down to that cell.**

    2  with open('s.csv', 'w') as f: f.write('v1')
    3  import time; time.sleep(2)        (meanwhile, another program writes v2 to s.csv)
    4  x = open('s.csv').read()

No run made that version, so it's an outside change, and `compare --var x` mustn't exit with 0 for these cells (rule 5). It does, though `x` was `'v2'` and from the top it's `'v1'`. `trace --file s.csv` says "File s.csv came from run 3", and the replay of `x` has the sleep, which in real use would be a slow step. README.md's limits don't mention this.

**5. A replay runs an older version of a module that it has just rewritten.** The runs are over a second apart, and PYTHONDONTWRITEBYTECODE isn't set.

    2  %%writefile helpers.py
       K = 1
    3  import helpers, importlib
    4  %%writefile helpers.py
       K = 2
    5  importlib.reload(helpers); x = helpers.K

`x` is 2, and so should the replay's be (rule 11). It has runs 2 to 5 and no caution, and gave 1 in three tries of three.

**6. Importing a module again loses what the first import needed, or repeats what it did.** Only lib/ has helpers.py.

    2  %cd lib
    3  import helpers
    4  %cd ..
    5  from helpers import K as x

The replay of `x` needs run 3 (rules 3 and 11). It leaves that out, has no caution, and stops with a ModuleNotFoundError. With cell 3 deleted, `compare` exits with 0, though the notebook stops too. A `sys.path.insert` and `pop` around the first import does the same. And if helpers.py calls `random.seed(42)` at its top, then after `import helpers`, `import random; random.seed(1)` and `from helpers import draw; x = draw()`, the replay gives 0.639… for 0.134…, with no caution.

**7. A trivial cell takes a minute and a half after a star import.** Here helpers.py has a table of a million two-string rows, and 60 one-line functions that don't use it. After `from helpers import *`, which took 93 s, `x = f1(1)` took 93 s too. README.md gives 0.8 s for a cell that uses such rows, and `x = helpers.f1(1)` took 1.7 s after `import helpers`.

**8. A replay can't run `%store`.** In `ipython` itself, run `x = 41` and `%store x`, restart, and run `%store -r x` and `y = x + 1`. The replay of `y` should give 42, or have a caution (rule 11; README.md says that magics work). It has none, leaves out `x = 41`, and stops with "Line magic function `%store` not found".

**9. Four more reads or changes are missed.** Each replay gives another value with no caution, against rule 11, and README.md's limits name none of them. Each time `compare` also exits with 0 for a notebook without the cell that was missed.
- **An attached database.** One run makes b.db with a 1 in t. The next sets `x` from `select x from b.t`, after `attach 'b.db' as b` on a `:memory:` connection. A third updates b.db to 2. The replay has only the second, and gives `[(2,)]` for `[(1,)]`.
- **A large value in my own module.** helpers.py has `rows = list(range(200000))`. After `from helpers import rows`, `import helpers; helpers.rows.append(1)` and `x = len(rows)`, it gives 200000 for 200001. With 200 rows it's right.
- **A second write to a mapped file.** A run writes `aaaa` to a, and another maps it as `m` with `mmap`. Then come `m[0] = 66`, a pause of over 2 s, any cell, `m[1] = 67; m.flush()` and `x = open('a').read()`. It gives `'Baaa'` for `'BCaa'`.
- **A subclass.** After `class Model: pass`, `class Tree(Model): pass` and `x = [c.__name__ for c in Model.__subclasses__()]`, it gives `[]` for `['Tree']`.

**10. Recording gives up my lock on a file.** Run `f = open('lk', 'w'); fcntl.lockf(f, fcntl.LOCK_EX)`. In the next cell, start a process that asks for that lock without waiting. It should be refused, as it is without the recorder (rule 10). It gets the lock.

**11. `compare` says "same" when a cell above now sets `_`.** Run `2 + 3`, `x = _` and `for _ in range(3): pass`, and move the loop above the other two. `compare --var x` mustn't exit with 0 (rule 5), since `x` was 5 and from the top it's 2. It exits with 0.

**12. Seeding in the starting cell brings a false caution.** Put `import random; random.seed(1)` below `%run record.py` in run 1, and then run `x = random.random()`. The replay repeats `x`, and README.md keeps this caution for a draw with no seed. It cautions that run 1 read `<random>`, "which no run had set".

### Known gaps that could hurt, for the owner to decide
README.md names each of these in general terms. I tried them all.
- **`%autoreload 2`.** Write helpers.py with `%%writefile`, import `f` from it, rewrite it, and run `x = f()`. The replay leaves out the cell that turned reloading on, and gives the old `f`'s value with no caution. `compare` exits with 0 if that cell is deleted. It's "state inside installed packages", but very many notebooks begin with it.
- **A folder that's a link.** If data/ is a link to a folder elsewhere, and the copy keeps it as one, as `cp -r` does, a replay that writes data/a changes the real file. There's no caution that the copy doesn't protect it.
- **Files that a `multiprocessing.Pool` reads,** even in my own function. The replay leaves out the run that wrote the file, and reads a later version with no caution.
- **`os.environ['A'] = '1'`, read by my own module.** README.md says that the assignment is seen. But a later `helpers.f()` that reads it doesn't depend on it, so the replay gives `None` for `'1'`, and `compare` exits with 0 if the cell is deleted.
