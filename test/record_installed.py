#!/usr/bin/env python3
"""An installed module keeps what earlier runs put into it, even when it's imported again."""
from kernel import Kernel, check, expect_replayed, record


@check
def a_package_keeps_the_submodules_of_earlier_runs():
    with Kernel() as kernel:
        for code in ["import xml.dom.pulldom", "import xml.etree", "x = xml.dom.pulldom.COMMENT"]:
            kernel.run(code)
    expect_replayed("x", "'COMMENT'")


@check
def assigning_into_a_module_changes_it():
    with Kernel() as kernel:
        kernel.expect(
            "variables",
            *[("import os, os as same; os.mark = 'a'", "", "os same")] * 2,
            ("same.environ['MARK'] = 'b'", "same", "os same"),
            ("import os", "os", "os"),
            ("x = os.mark + os.environ['MARK']", "os", "x"),
        )
    expect_replayed("x", "'ab'")

    record("import os", "os.mark = 'a'", "import os as other; other.mark = other.mark + 'b'", "x = other.mark")
    expect_replayed("x", "'ab'")
