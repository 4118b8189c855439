"""What runs put into a module, even an installed one, that a later import of it finds still there.

In each of these, the second run only sets a variable, and yet has to read it as the first run left it:

    import urllib.request        import os; os.mark = 1
    import urllib.parse          import os

A run that makes the same additions again doesn't need the one that made them before.
"""
from .values import identity


class Additions:
    def __init__(self):
        self.submodules = set()  # such as urllib.parse, that this run has imported
        self.assignments = set()  # each module that it has assigned into, as its identity and the code that did it
        self.earlier_submodules, self.earlier_assignments = set(), set()  # the same, for the runs before it

    def note_import(self, module):
        if "." in module:
            self.submodules.add(module)

    def note_assignment(self, module, code):
        self.assignments.add((identity(module), code))

    def assigned_into(self):
        """The identities of the modules that this run has assigned into."""
        return {module for module, _ in self.assignments}

    def keeping_submodules(self, variables):
        """Those whose packages have a submodule that only an earlier run imported."""
        return variables & {name.partition(".")[0] for name in self.earlier_submodules - self.submodules}

    def keeping_assignments(self, variables, snapshots):
        """Those that hold a module which other code has assigned into."""
        modules = {module for module, _ in self.earlier_assignments - self.assignments}
        return {name for name in variables & snapshots.keys() if snapshots[name].identity in modules}

    def end_run(self, variables):
        """A submodule counts only if its package is among the `variables` that the run set."""
        self.earlier_submodules.update(name for name in self.submodules if name.partition(".")[0] in variables)
        self.earlier_assignments |= self.assignments
        self.submodules, self.assignments = set(), set()
