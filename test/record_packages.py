#!/usr/bin/env python3
"""My own package, whose modules several cells import."""
from kernel import START, Kernel, check, compare, expect_replayed, expect_verdict, howmade, record, write


def write_package(**more):
    modules = {"__init__": "", "data": "def load(): return [3, 1, 2]", "feat": "def top(): return 3", **more}
    for name, text in modules.items():
        write(f"src/{name}.py", text)


def expect_not_same(name, *cells):
    told = compare(name, START, *cells)
    assert told.returncode in (1, 3), (cells, told.stdout, told.stderr)


DATA, FEAT = "from src.data import load", "from src.feat import top"


@check
def an_import_that_nothing_needs_may_be_deleted_or_moved():
    write_package()
    record(DATA, FEAT, "r = top()")
    expect_verdict(0, "r", FEAT, "r = top()")
    expect_verdict(0, "r", FEAT, DATA, "r = top()")
    expect_replayed("r", 3)
    assert DATA not in howmade("replay", "log", "--var", "r").stdout


for first in [DATA, f"{DATA}\n{FEAT}"]:
    @check
    def a_cell_of_imports_may_run_again():
        write_package()
        record(first, f"{DATA}\n{FEAT}", "r = top()")
        expect_verdict(0, "r", f"{DATA}\n{FEAT}", "r = top()")


@check
def a_submodule_that_is_reached_through_its_package_needs_its_import():
    write_package()
    cells = [DATA, "import src", "r = src.data.load()"]
    record(*cells)
    expect_replayed("r", [3, 1, 2])
    expect_verdict(0, "r", *cells)
    expect_not_same("r", *cells[1:])


@check
def a_plugin_that_changes_its_package_is_needed():
    write_package(__init__="K = 1", plugin="import src; src.K = 5")
    cells = ["import src.plugin", "from src import K as r"]
    record(*cells)
    expect_replayed("r", 5)
    expect_verdict(0, "r", *cells)
    expect_not_same("r", cells[1])


SLOW = "for n in range(300_000): abs(n); (lambda: 0)()"
FILES = {
    "src#/data.py": "K = 5",
    "src#/late.py": "import src#\nK = src#.data.K",
    "src#/tools.py": """
import src#
def get(): return src#.data.K
def get_from(package): return package.data.K
def get_later():
    import src# as package
    return package.data.K
def get_unless(is_needed):
    if is_needed: from src#.data import K
    return src#.data.K
""",
    "s#.py": "import src#\nr# = src#.data.K",
    "slow#.py": f"{SLOW}\nimport src#\nr# = src#.data.K",
}

# Each is a cell that gets hold of the package, and one that reaches data through it without importing that.
REACHES = [
    ("import src#", "r# = src#.data.K"),
    ("import src# as s#", "r# = s#.data.K"),
    ("import src#.tools", "r# = src#.data.K"),
    ("pass", "import src#; r# = src#.data.K; del src#"),
    ("pass", "if True: import src# as s#; r# = s#.data.K; del s#"),
    ("import src#", "if not src#.__name__: import src#.data\nr# = src#.data.K"),
    ("import src#", "if True: r# = src#.data.K; import src#.data"),
    ("import src#", "r# = getattr(src#, 'DATA'.lower()).K"),
    ("import src#", "r# = vars(src#)['data'].K"),
    ("import src#", "r# = src#.__dict__['data'].K"),
    ("import src#", "r# = int('{0.data.K}'.format(src#))"),
    ("import src#", "r# = globals()['src#'].data.K"),
    ("import src#", "r# = eval('src#.data.K')"),
    ("import src#", "r# = !echo {src#.data.K}\nr# = int(r#[0])"),
    ("import src#", f"%%time\n{SLOW}\nr# = src#.data.K"),
    ("import src#; box# = {'it': src#}", "r# = box#['it'].data.K"),
    ("import src#\ndef f#(): return src#.data.K", "r# = f#()"),
    ("import src#\ndef f#(package=src#): return package.data.K", "r# = f#()"),
    ("import src#, multiprocessing.pool as mp", "with mp.ThreadPool(1) as p#: r# = p#.apply(lambda: src#.data.K)"),
    ("import importlib", "r# = importlib.import_module('src#').data.K"),
    ("pass", "r# = __import__('src#.tools').data.K"),
    ("pass", "from src# import *; r# = data.K; del data"),
    ("pass", "%run s#.py"),
    ("pass", "%run slow#.py"),
    ("pass", "from src#.late import K as r#"),
    ("import src#.tools as t#", "r# = t#.get()"),
    ("import src#.tools as t#", "r# = t#.src#.data.K"),
    ("import src#.tools as t#", "r# = (lambda module: module.src#.data.K)(t#)"),
    ("import src#.tools as t#, src#", "r# = t#.get_from(src#)"),
    ("from src#.tools import get_later as f#", "r# = f#()"),
    ("from src#.tools import get_unless as f#", "r# = f#(False)"),
    ("from src#.tools import get as f#", f"%%time\n{SLOW}\nr# = f#()"),
]

for has_init, is_held_first in [(True, True), (True, False), (False, True), (False, False)]:
    @check
    def the_import_is_needed_however_the_submodule_is_reached():
        ways = []
        for number, (hold, reach) in enumerate(REACHES):
            def fill(text):
                return text.replace("#", str(number))

            for path, text in {**FILES, **({"src#/__init__.py": ""} if has_init else {})}.items():
                write(fill(path), fill(text))
            loading = "from src#.data import K"
            ways.append([*map(fill, (hold, loading, reach) if is_held_first else (loading, hold, reach))])

        record(*(cell for way in ways for cell in way), f"found = [{', '.join(f'r{n}' for n in range(len(ways)))}]")
        expect_replayed("found", [5] * len(ways))
        for number, way in enumerate(ways):
            loading = way[is_held_first]
            rest = [cell for cell in way if cell != loading]
            expect_verdict(0, f"r{number}", *way)
            expect_not_same(f"r{number}", *rest)
            expect_not_same(f"r{number}", *rest, loading)


# Each is a module that has K, a cell that makes that 5, and what the cell needs in plugin.py.
CHANGES = [
    (module, cell, plugin.replace("@", module))
    for module in ("src#", "src#.config", "config#")
    for cell, plugin in [
        ("import src#.plugin", "import @; @.K = 5"),
        ("from src#.plugin import x", "import @ as it; x = it.K = 5; del it"),
        ("import src#.main as main#", "from @ import change; change()"),
        ("from src#.plugin import x; x()", "def x():\n    from @ import change\n    change()"),
    ]
]

for start in ["pass", "import @", "from @ import K", "from src#.feat import top"]:
    @check
    def a_change_to_my_module_is_needed_wherever_it_is_made():
        ways = []
        for number, (module, change, plugin) in enumerate(CHANGES):
            def fill(text):
                return text.replace("@", module).replace("#", str(number))

            config = "K = 1\ndef change():\n    global K\n    K = 5"
            files = {"__init__": config, "config": config, "plugin": plugin, "main": "from . import plugin"}
            for name, text in {**files, "feat": "import @\ndef top(): return @.K", "../config#": config}.items():
                write(fill(f"src#/{name}.py"), fill(text))
            uses = ["from @ import K as a#", "import @; b# = @.K", "from src#.feat import top; c# = top()"]
            ways.append([*map(fill, [start, change, *uses, "r# = [a#, b#, c#]"])])

        record(*(cell for way in ways for cell in way))
        for number, way in enumerate(ways):
            expect_verdict(0, f"r{number}", *way)
            for result in "abc":
                assert f"| {way[1]}\n" in howmade("trace", "log", "--var", f"{result}{number}").stdout, (result, way)
                expect_not_same(f"{result}{number}", way[0], *way[2:])
        record(*(cell for way in ways for cell in way), f"found = [{', '.join(f'r{n}' for n in range(len(ways)))}]")
        expect_replayed("found", [[5] * 3] * len(ways))


@check
def an_import_that_is_moved_above_may_be_found():
    write_package()
    for look in ["r = hasattr(src, 'data')", "try: r = src.data.load()\nexcept AttributeError: r = None"]:
        record("import src", look, DATA)
        expect_verdict(0, "r", "import src", look, DATA)
        expect_not_same("r", "import src", DATA, look)


for use in ["r = src.feat.top()", "r = src.K"]:
    @check
    def a_cell_that_sets_or_changes_the_package_counts_wherever_it_is_moved():
        write_package(__init__="K = 1", data="rows = []", feat="import src.data\ndef top(): return src.K, src.data.rows[:]")
        imports = ["from src.data import rows", "import src.data", "import src.feat"]
        for change in ["src.K = 5", "src.data.rows.append(1)", "rows.append(2)", "src = None", "del src"]:
            record(*imports, use, change)
            expect_verdict(0, "r", *imports, use, change)
            expect_verdict(1, "r", *imports, change, use)
            if "src" not in change.split():
                expect_not_same("r", *imports[:2], change, imports[2], use)


@check
def a_submodule_is_loaded_before_a_change_to_what_it_was_built_on():
    write_package(data="rows = [1]", feat="import src\nN = len(src.data.rows)")
    cells = ["import src.data", "import src.feat as f", "src.data.rows.append(2)", "from src.feat import N as r"]
    record(*cells)
    expect_replayed("r", 1)
    expect_not_same("r", cells[0], *cells[2:])


for plugin in ["import src.plugin", "from src.plugin import x", "import outer"]:
    @check
    def a_plugin_may_be_imported_again_but_not_moved():
        write_package(__init__="K = 1", plugin="import src; x = src.K = 5")
        write("outer.py", "import src.plugin")
        record("import src", "early = src.K", "import src.data", plugin)
        expect_not_same("early", "import src", plugin, "early = src.K")
        record("import src", "early = src.K", plugin, plugin, "r = src.K", "from src import K")
        for name in ("r", "K"):
            expect_replayed(name, 5)
            expect_verdict(0, name, "import src", plugin, "r = src.K", "from src import K")
            expect_not_same(name, "import src", "r = src.K", "from src import K", plugin)
        expect_not_same("early", "import src", plugin, "early = src.K")


for module in ["src", "src.config", "config"]:
    @check
    def a_change_that_is_moved_above_an_import_is_not_the_same():
        write_package(__init__="K = 1", config="K = 1")
        write("config.py", "K = 1")
        cells = [f"import {module} as held", f"from {module} import K as r", f"import {module} as it; it.K = 5"]
        record(*cells)
        expect_verdict(0, "r", *cells)
        expect_not_same("r", cells[0], cells[2], cells[1])


@check
def a_submodule_may_replace_a_value_in_its_package():
    write_package(__init__="data = 5")
    record(DATA, "from src import data", "r = data.load()")
    expect_replayed("r", [3, 1, 2])


@check
def a_script_may_change_a_folder_that_it_is_the_first_to_import():
    write("src/data.py", "")
    write("s.py", "import src; src.K = 5; del src")
    record("%run s.py", "from src import K as r")
    expect_replayed("r", 5)


@check
def an_edit_counts_only_for_the_submodules_that_it_went_into():
    write_package(other="from .data import load")
    cells = [DATA, FEAT, "r = top()", "from src.other import load; s = load()", "import src", "t = src.data.load()"]
    with Kernel() as kernel:
        kernel.run(DATA)
        kernel.run(FEAT)
        write("src/data.py", "def load(): return []")
        for cell in cells[1:]:
            kernel.run(cell)
    expect_replayed("r", 3)
    expect_verdict(0, "r", *cells[1:3])
    for name in "st":
        assert "needs the original file src/data.py" in howmade("replay", "log", "--var", name).stderr
        expect_verdict(1, name, *cells)


@check
def a_submodule_may_be_too_slow_to_watch_as_it_loads():
    write_package(data=f"{SLOW}\ndef load(): return 1", feat=f"{SLOW}\ndef top(): return 3")
    for imports in [["import src.data", "import src.feat"], ["import src.feat", "import src.data"]]:
        record(*imports, "r = src.feat.top()", *imports)
        for notebook in [["import src.feat"], imports, imports[::-1]]:
            expect_verdict(0, "r", *notebook, "r = src.feat.top()")

    record("import src.data", "import src.feat\nr = src.feat.top()")
    expect_verdict(0, "r", "import src.feat\nr = src.feat.top()")
    record(DATA, "import src.feat\nr = src.data.load()")
    expect_replayed("r", 1)
