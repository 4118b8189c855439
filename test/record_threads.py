#!/usr/bin/env python3
"""The variables that a cell uses through its threads."""
import itertools
from kernel import Kernel, check, expect_replayed, expect_verdict, record

DEFINE, CHANGE = "k = 1\ndef f(x): return x * k", "k = 3"


@check
def a_pool_that_one_statement_opens_and_closes_reads_variables():
    start = "from concurrent.futures import ThreadPoolExecutor"
    work = "with ThreadPoolExecutor() as pool: r = list(pool.map(f, [1, 2]))"
    record(start, DEFINE, CHANGE, work)
    expect_replayed("r", [3, 6])
    expect_verdict(0, "r", start, DEFINE, CHANGE, work)
    assert "is no longer in the notebook:\n  - k = 3\n" in expect_verdict(1, "r", start, DEFINE, work)


IMPORTS = """
import _thread, asyncio, multiprocessing, queue, threading
from concurrent.futures import ProcessPoolExecutor, ThreadPoolExecutor
from multiprocessing.pool import ThreadPool
"""

# Each way to have job() called elsewhere, as one or more cells that leave its answer in r.
WAYS = [
    ["with ThreadPoolExecutor() as pool: r = pool.submit(job).result()"],
    ["with ThreadPool(2) as pool: r = pool.apply(job)"],
    ["with multiprocessing.Pool(1) as pool: r = pool.apply(job)"],
    ["with ProcessPoolExecutor(1) as pool: r = pool.submit(job).result()"],
    ["%%time\nwith ThreadPoolExecutor() as pool: r = pool.submit(job).result()"],
    ["def go():\n    with ThreadPoolExecutor() as pool: return pool.submit(job).result()", "r = go()"],
    ["pool = ThreadPoolExecutor(1); pool.submit(int).result();", "with pool: r = pool.submit(job).result()"],
    ["out = []\nt = threading.Thread(target=lambda: out.append(job()))\nt.start()\nt.join()\n[r] = out"],
    ["def go():\n    global r\n    r = job()\nt = threading.Timer(0, go)", "if t: t.start(); t.join()"],
    ["out = queue.SimpleQueue()\n"
     "if _thread.start_new_thread(lambda: out.put(job()), ()): r = out.get(timeout=30)"],
    ["with ThreadPool(1) as pool: r = pool.apply(lambda: asyncio.run(asyncio.to_thread(job)))"],
]

# Each way for job() to depend on k.
JOBS = [
    "def job(): return k",
    "def inner(): return k\ndef job(): return inner()",
    "class Job:\n    def __call__(self): return k\njob = Job()",
    "def job(): return globals()['k']",
    "def job(): return eval('k')",
]


@check
def a_replay_repeats_a_result_whichever_thread_or_process_worked_it_out():
    cells, results = [IMPORTS], []
    for number, (way, job) in enumerate(itertools.product(WAYS, JOBS), 1):
        cells += [f"k = 0\n{job}", *way[:-1], f"k = {number}", way[-1], f"r{number} = r"]
        results.append(f"r{number}")
    record(*cells, f"found = [{', '.join(results)}]")
    expect_replayed("found", list(range(1, len(results) + 1)))


@check
def a_variable_that_a_thread_lacked_is_read():
    with Kernel() as kernel:
        kernel.run(IMPORTS + JOBS[0])
        kernel.expect("variables", (WAYS[0][0], "ThreadPoolExecutor job k", "pool"))
