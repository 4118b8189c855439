#!/usr/bin/env python3
"""However my unchanged modules are laid out and imported, an import that nothing needs makes no difference."""
import itertools
from kernel import check, expect_replayed, expect_verdict, howmade, record, write

# Where the modules are, and which folders have an __init__.py, with what in it. A # stands for the case's number.
LAYOUTS = [
    ("", {}),
    ("src#.", {"src#": ""}),
    ("src#.", {}),
    ("src#.", {"src#": "from .data# import load\nfrom . import feat#"}),
    ("src#.inner.", {"src#": "K = 1", "src#/inner": ""}),
    ("src#.inner.", {"src#": ""}),
]

# In these, @ stands for where the modules are.
FEATURES = [
    "def top(): return 3",
    "from @data# import load\ndef top(): return max(load())",
    "import @data#\nBEST = max(@data#.load())\ndef top(): return min(BEST, max(@data#.load()))",
    "def top():\n    import @data#\n    return max(@data#.load())",
    "from . import data#\ndef top(): return max(data#.load())",
]

# A way to import data, one to import feat, and then a use of that.
STYLES = [
    ("from @data# import load", "from @feat# import top as top#", "r# = top#()"),
    ("import @data#", "import @feat#", "r# = @feat#.top()"),
    ("import @data# as d#", "import @feat# as f#", "r# = f#.top()"),
    ("import @data#", "from @feat# import *", "r# = top()"),
    ("from @data# import load", "import @feat#", "r# = (lambda: @feat#.top())()"),
]


def cases(place, inits):
    """Writes the files for each case, and gives its two imports, its use and its result."""
    for number, (feature, style) in enumerate(itertools.product(FEATURES if place else FEATURES[:-1], STYLES)):
        def fill(text):
            return text.replace("@", place).replace("#", str(number))

        for module, text in {"@data#": "def load(): return [3, 1, 2]", "@feat#": feature}.items():
            write(fill(module).replace(".", "/") + ".py", fill(text))
        for folder, text in inits.items():
            write(fill(f"{folder}/__init__.py"), fill(text))
        yield *map(fill, style), f"r{number}"


for layout in LAYOUTS:
    @check
    def it_may_be_deleted_or_moved():
        for is_first in (True, False):
            found = list(cases(*layout))
            record(*(
                cell for data, feat, use, _ in found for cell in ((data, feat, use) if is_first else (feat, data, use))
            ), f"found = {{{', '.join(result for *_, result in found)}}}")
            expect_replayed("found", {3})
            for data, feat, use, result in found:
                for notebook in [(feat, use), (data, feat, use), (feat, data, use), (feat, use, data)]:
                    expect_verdict(0, result, *notebook)
                assert f"| {data}\n" not in howmade("trace", "log", "--var", result).stdout

    @check
    def it_may_run_again():
        found = [(data, f"{data}\n{feat}", use, result) for data, feat, use, result in cases(*layout)]
        for session in [(1, 1, 2), (0, 1, 2), (1, 2, 1), (1, 2, 1, 2)]:
            record(*(case[at] for case in found for at in session))
            for _, both, use, result in found:
                expect_verdict(0, result, both, use)
