#!/usr/bin/env python3
"""The variables that a cell uses through its threads."""
from kernel import check, expect_replayed, expect_verdict, record

DEFINE, CHANGE = "k = 1\ndef f(x): return x * k", "k = 3"


@check
def a_pool_that_one_statement_opens_and_closes_reads_variables():
    start = "from concurrent.futures import ThreadPoolExecutor"
    work = "with ThreadPoolExecutor() as pool: r = list(pool.map(f, [1, 2]))"
    record(start, DEFINE, CHANGE, work)
    expect_replayed("r", [3, 6])
    expect_verdict(0, "r", start, DEFINE, CHANGE, work)
    assert "is no longer in the notebook:\n  - k = 3\n" in expect_verdict(1, "r", start, DEFINE, work)
