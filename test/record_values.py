#!/usr/bin/env python3
"""Changes in place, and that looking for them changes nothing."""
from kernel import Kernel, check, entries, expect_replayed, write

SETUP = """
import abc, array, collections, copy, dataclasses, datetime, decimal, enum, io, pathlib, random, re, types
class Plain(abc.ABC):
    def __init__(self): self.n = 0
class Slotted:
    __slots__ = ('n',)
class Text(str): pass
@dataclasses.dataclass
class Row:
    cells: list[int]
Color = enum.Enum('Color', 'red green')
Pair = collections.namedtuple('Pair', 'a b')
def counter():
    n = [0]
    return lambda step: n.append(step) if step else n
"""

# A value, a way to look at it, and a way to change it.
KINDS = [
    ("[[1, 2], [3]]", "len(v), sorted(v)", "v[1].insert(0, v[0].pop())"),
    ("[1]", "v", "v[0] = 1.0"),
    ("[-1, 0.0]", "sum(v)", "v[0] = -2"),
    ("[[]]", "v == v", "v[0] = []"),
    ("{'a': 1}", "list(v.items())", "v['b'] = v.pop('a')"),
    ("{1, 'a', None}", "1 in v", "v.remove('a')"),
    ("collections.OrderedDict(a=1, b=1)", "list(v)", "v.move_to_end('a')"),
    ("collections.defaultdict(list)", "v.get(1)", "v[1]"),
    ("collections.Counter('aab')", "v.most_common()", "v['a'] += 1"),
    ("collections.deque([1, 2])", "v[0]", "v.rotate()"),
    ("bytearray(2)", "bytes(v)", "v[1] = 1"),
    ("memoryview(array.array('d', [1]))", "v.tolist()", "v[0] = 2"),
    ("Plain()", "vars(v), copy.copy(v)", "v.n = 1"),
    ("Slotted()", "hasattr(v, 'n')", "v.n = 1"),
    ("Text('a')", "v.upper()", "v.n = 1"),
    ("Row([Color.red, re.compile('a'), range(2), len])", "repr(v)", "v.cells[0] = Color.green"),
    ("Pair([], decimal.Decimal(1))", "v._asdict()", "v.a.append(v)"),
    ("[datetime.date(2020, 1, 1)]", "hash(v[0])", "v[0] = v[0].replace(day=2); v[0] = v[0].replace(day=3)"),
    ("types.SimpleNamespace(path=pathlib.Path('a'))", "str(v.path), hash(v.path)", "v.path /= 'b'"),
    ("random.Random(1)", "v.getstate()", "v.random()"),
    ("io.StringIO('a')", "v.getvalue()", "v.read()"),
    ("counter()", "v(0)", "v(1)"),
    ("type('T', (), {})", "v()", "v.n = 1"),
    ("__import__('helper')", "v.seen", "v.see()"),
    ("[[n] for n in range(60_000)]", "len(v)", "v[-1][0] = 0"),
]


@check
def a_change_reaches_every_holder_and_a_look_reaches_none():
    write("helper.py", "seen = []\ndef see(): seen.append(1)")
    with Kernel() as kernel:
        kernel.run(SETUP)
        for value, look, change in KINDS:
            assert kernel.run(f"v = same = {value}\nholder = {{'k': [v]}}") == ""
            assert kernel.changes(f"{look};") == [], look
            assert kernel.changes(f"{change};") == ["holder", "same", "v"], change
            assert entries()[-1]["holders"] == ["holder", "same"] and entries()[-1]["in_place"] == ["v"], change
            kernel.expect("variables", ("holder['new'] = 1", "holder", "holder"))


@check
def setting_a_variable_is_told_from_changing_its_old_value():
    with Kernel() as kernel:
        for value, code, is_in_place in [
            ("[[2], [1]]", "v = sorted(v)", False),
            ("[[2], [1]]", "v = v", False),
            ("[[2], [1]]", "del v", False),
            ("(1, 'a')", "v += (2,)", False),
            ("[[2], [1]]", "v += [[3]]", True),
            ("[[2], [1]]", "v = list(v); v[0].clear()", True),
            ("[[2], [1]]", "v.pop(); del v", True),
            ("[{2}, {1}]", "v = [row.pop() for row in v]", True),
            ("[[n] for n in range(60_000)]", "v[0].clear(); v = None", True),
        ]:
            kernel.run(f"v = {value}")
            kernel.run(code)
            assert entries()[-1].get("in_place", []) == ["v"] * is_in_place, code


@check
def a_variable_is_fixed_if_nothing_in_it_can_change():
    with Kernel() as kernel:
        kernel.run("import datetime; a = 'a'; b = (1, datetime.date.min); c = (1, []); d = lambda: 1; e = iter(a)")
        assert entries()[-1]["fixed"] == ["a", "b", "datetime"]


@check
def a_large_value_is_changed_through_a_small_part():
    with Kernel() as kernel:
        kernel.run("rows = [[n] for n in range(60_000)]; first = rows[0]")
        kernel.expect("variables", ("first.append(1); first = None", "first", "first rows"))
        kernel.run("x = rows[0]")
    expect_replayed("x", [0, 1])


@check
def what_cannot_be_inspected_is_changed_by_use_unless_it_is_a_module():
    with Kernel() as kernel:
        kernel.expect(
            "variables",
            ("import math; g = (n for n in range(9)); box = [g]; other = iter('ab')", "", "box g math other"),
            ("x = next(g)", "g", "box g x"),
            ("x = math.floor(next(box[0]))", "box math", "box g x"),
        )
    expect_replayed("x", 1)


@check
def a_compiled_function_is_not_changed_by_use():
    with Kernel() as kernel:
        if kernel.run("from yaml._yaml import get_version") == "":  # It's written in Cython, as much of pandas is.
            assert kernel.changes("get_version();") == []


@check
def a_file_that_stays_open_is_used_through_its_variable():
    write("raw", "1\n2\n")
    with Kernel() as kernel:
        kernel.expect(
            "files",
            ("source, out = open('raw'), open('out', 'w')", "raw", "out"),
            ("out.write(source.readline());", "raw", ""),
            ("out.close()", "out", "out"),
        )


@check
def a_function_that_a_package_calls_is_read():
    with Kernel() as kernel:
        kernel.run("def twice(line): return line * 2\nget_ipython().register_magic_function(twice)")
        kernel.expect("variables", ("x = %twice a", "twice", "x"))


@check
def looking_calls_nothing_of_mine_and_keeps_nothing_alive():
    with Kernel() as kernel:
        kernel.run("""
calls = []
hooks = 'getattribute hash eq repr len iter bool reduce reduce_ex getstate getnewargs sizeof'.split()
spies = {f'__{name}__': lambda *args, name=name: calls.append(name) for name in hooks}
Meta = type('Meta', (type,), spies)
values = [Meta('Spy', (base,), spies)() for base in (object, list, dict, str, int)]
spy = values[0]
class Noisy:
    def __del__(self): calls.append('dropped')
noisy, out = Noisy(), open('out', 'w')
out.write('flushed')
calls.clear()
""")
        assert kernel.run("noisy = out = None\nprint(calls, open('out').read())") == "['dropped'] flushed\n"
        kernel.run("box = []")
        assert kernel.run("box.append(Noisy()); box = None; print(len(calls))") == "2\n"
