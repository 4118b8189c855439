#!/usr/bin/env python3
"""My own modules, when code imports one that Python has loaded already."""
from kernel import START, Kernel, check, compare, expect_replayed, expect_verdict, howmade, record, write


@check
def importing_my_module_again_needs_its_files_or_its_state():
    write("lib/helper.py", "from deeper import n\nseen = []")
    write("lib/deeper.py", "n = int(open('n').read())")
    write("n", "3")
    with Kernel() as kernel:
        kernel.run("import sys; sys.path.append('lib')")
        kernel.expect(
            "files",
            ("import deeper", "lib/deeper.py n", ""),
            *[(code, "lib/deeper.py lib/helper.py n", "") for code in ("import helper", "from helper import n")],
        )
        expect_replayed("n", 3)
        kernel.run("helper.seen.append(1)")
        kernel.run("from helper import seen")
        expect_replayed("seen", [1])

        write("lib/deeper.py", "n = 4")
        kernel.run("from deeper import n")
    assert "needs the original file lib/deeper.py" in howmade("replay", "log", "--var", "n").stderr


for cell in ["%run s.py", "import importlib; r = importlib.import_module('config').K"]:
    @check
    def a_module_that_is_imported_again_reads_its_file():
        write("config.py", "K = 1")
        write("s.py", "import config; r = config.K")
        with Kernel() as kernel:
            kernel.run(cell)
            kernel.run(cell)
            expect_verdict(0, "r", cell)
            write("config.py", "K = 22")
            kernel.run("pass")
        assert "needs the original file config.py" in howmade("replay", "log", "--var", "r").stderr
        expect_verdict(1, "r", cell)


@check
def a_function_that_imports_a_module_reads_what_was_assigned_into_it():
    write("config.py", "K = 1")
    write("model.py", "def f(): import config; return config.K")
    cells = ["import model", "import config; config.K = 5", "r = model.f()"]
    record(*cells)
    expect_replayed("r", 5)
    expect_verdict(0, "r", *cells)
    expect_verdict(1, "r", cells[0], cells[2])


SLOW = "for n in range(300_000): abs(n); (lambda: 0)()"
FILES = {
    "s#.py": "import config#\nr# = config#.K",
    "slow#.py": f"def f():\n    import config#\n    return config#.K\n{SLOW}\nr# = f()",
    "outer#.py": "def f():\n    import model#\n    return model#.f()",
    "set#.py": f"{SLOW}\nimport config# as c\nc.K += 4\ndel c",
    "finder#.py": "import importlib\ndef find(name): return importlib.import_module(name).K",
    "model#.py": f"""
def f():
    from config# import K
    return K
def slowly():
    {SLOW}
    return f()
def add(n):
    import config#
    config#.K += n
class Model:
    K = property(lambda self: f())
""",
    "pkg#/__init__.py": "",
    "pkg#/model.py": "def f():\n    from .config import K\n    return K",
}

# Each is a cell to run once, and one that then gets K from config#. A # stands for the way's number.
WAYS = [
    ("pass", "%run s#.py"),
    ("pass", "%run -i s#.py"),
    ("pass", "%run -m s#"),
    ("pass", "%run slow#.py"),
    ("import runpy", "r# = runpy.run_path('s#.py')['r#']"),
    ("pass", "r# = __import__('config#').K"),
    ("from importlib import import_module as load", "r# = load('config' + '#').K"),
    ("import importlib", f"%%time\n{SLOW}\nr# = importlib.import_module('config#').K"),
    ("import pickle", "r# = pickle.loads(b'cconfig#\\nK\\n.')"),
    ("import model#", "r# = model#.f()"),
    ("import finder#", "r# = finder#.find('config#')"),
    ("import model#", "r# = model#.slowly()"),
    ("from model# import Model; m# = Model()", "r# = m#.K"),
    ("import outer#", "r# = outer#.f()"),
    ("import outer#", f"%%time\n{SLOW}\nr# = outer#.f()"),
    ("import model#; from multiprocessing.pool import ThreadPool", "with ThreadPool(1) as p#: r# = p#.apply(model#.f)"),
    ("from pkg#.model import f as f#", "r# = f#()"),
]


def prepare(number, *texts):
    """Writes a way's own files, and returns its config's path and then the texts, with their numbers."""
    def fill(text):
        return text.replace("config#", "pkg#.config" if is_inner else "config#").replace("#", str(number))

    is_inner = "pkg#" in WAYS[number][0]
    for path, text in FILES.items():
        write(fill(path), fill(text))
    write(config := fill("config#").replace(".", "/") + ".py", "K = 1")
    return config, *map(fill, texts)


@check
def an_edit_to_my_module_is_noticed_however_it_was_imported_again():
    with Kernel() as kernel:
        for number, way in enumerate(WAYS):
            config, start, use, name = prepare(number, *way, "r#")
            for cell in (start, use, use):
                kernel.run(cell)
            assert howmade("replay", "log", "--var", name).stderr == "", use
            write(config, "K = 22")
            kernel.run("pass")
            assert f"needs the original file {config}" in howmade("replay", "log", "--var", name).stderr, use
            expect_verdict(1, name, start, use)

            # It still has the old module, which nothing from the top would.
            assert kernel.run(f"{use}\nprint({name})").startswith("1\n"), use
            kernel.run(use)
            assert "caution" in howmade("replay", "log", "--var", name).stderr, use
            expect_verdict(1, name, start, use)


for change in ["import config# as c#; c#.K += 4", "%run set#.py", "import model# as other#; other#.add(4)"]:
    @check
    def a_change_to_my_module_is_replayed_however_it_was_imported_again():
        ways = [prepare(number, way[0], change, way[1])[1:] for number, way in enumerate(WAYS)]
        cells = [cell for way in ways for cell in way]
        record(*cells, f"found = [{', '.join(f'r{number}' for number in range(len(ways)))}]")
        expect_replayed("found", [5] * len(ways))
        for number, (_, changing, use) in enumerate(ways):
            expect_verdict(0, f"r{number}", *cells)
            told = compare(f"r{number}", START, *(cell for cell in cells if cell != changing))
            assert told.returncode == 1 and f"  - {changing}\n" in told.stdout, (use, told.stdout)


@check
def a_run_that_undoes_a_change_still_needed_it():
    write("config.py", "items = []")
    write("model.py", "def take():\n    import config\n    return config.items.pop()")
    record("import config, model", "config.items.append(5)", "r = model.take()")
    expect_replayed("r", 5)


@check
def a_run_depends_only_on_the_modules_that_it_imported():
    write("config.py", "K = 1")
    write("model.py", "def f(): import config\ndef g(): return 2")
    record("import model", "import config; config.K = 5", "r = model.g()")
    expect_verdict(0, "r", "import model", "r = model.g()")


@check
def a_module_that_failed_to_load_or_was_unloaded_is_loaded_afresh():
    with Kernel() as kernel:
        for text in ["1 / 0", "K = 1", "K = 22"]:
            write("config.py", text)
            kernel.run("from config import K")
            kernel.run("import sys; sys.modules.pop('config', None);")
    expect_replayed("K", 22)


for loading in [
    ["import pkg", "import pkg.plugin"],
    ["import pkg", "import pkg; import pkg.plugin"],
    ["import pkg; import pkg.plugin"],
    ["from pkg import K", "from pkg.plugin import K"],
]:
    @check
    def a_submodule_may_change_its_package_as_it_loads():
        write("pkg/__init__.py", "K = 1")
        write("pkg/plugin.py", "import pkg; K = pkg.K = 5")
        record(*loading, "from pkg import K as r")
        expect_replayed("r", 5)
