"""Displayed values, which a later run may reuse as _, __, _5 or Out[5].

Most are never reused, and then the run that displayed one shouldn't feed a result. So a change in
place changes _5 without reading it. Instead, each run that displays or changes such a value also
changes a mark of its own, such as _05 for IPython's fifth run. A reuse reads the marks that it needs.
"""
import re


class Displays:
    def __init__(self):
        self.order = []  # names such as _5, oldest first
        self.marks = {}  # for each of those and for _, the marks of the runs that made its value

    def meant_by(self, name):
        """The names that stand in the log for one of IPython's, or None if it stands for itself."""
        if name in ("Out", "_oh"):
            return self.order
        if name in ("__", "___"):
            return self.order[-len(name):]  # A replay has to display just as many.
        if found := re.fullmatch(r"Out\[(\d+)]", name):
            return [f"_{found[1]}"]
        return None

    def earlier_marks(self, names):
        """The last run to make each value is already tied by its name."""
        return {mark for name in names for mark in self.marks.get(name, [])[:-1]}

    def take_in(self, count, shown, changes, altered):
        """Notes what run `count` did, and returns its mark in a set, if it needs one."""
        mark = f"_0{count}"
        for name in changes:
            self.marks.pop(name, None)
        for name in altered & self.marks.keys():
            self.marks[name].append(mark)
        for name in shown:
            self.marks[name] = [mark]
        self.order += shown - {"_"}
        return {mark} if shown or altered & self.marks.keys() else set()
