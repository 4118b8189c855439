"""Displayed values, which a later run may reuse as _, __, _5 or Out[5].

A run that displays one also changes a mark, such as _05 for IPython's fifth run, which tells
`compare` that those names depend on the count.
"""
import re


class Displays:
    def __init__(self):
        self.order = []  # names such as _5, oldest first

    def meant_by(self, name):
        """The names that stand in the log for one of IPython's, or None if it stands for itself."""
        if name in ("Out", "_oh"):
            return self.order
        if name in ("__", "___"):
            return self.order[-len(name):]  # A replay has to display just as many.
        if found := re.fullmatch(r"Out\[(\d+)]", name):
            return [f"_{found[1]}"]
        return None

    def take_in(self, count, name):
        """Notes that run `count` displayed a value, which IPython keeps as `name`. Returns its mark."""
        self.order.append(name)
        return f"_0{count}"
