"""`import src.data` and `import src.feat` both set the variable src, though a run may use only one of them.

So in the log each also sets a part of it, such as src.data, which a run that uses just that reads in place of src.
That lasts until src is set or changed by anything but an import.
"""
import collections

from ..bytecode import STAR, STORE
from .known import is_package, scope_named, top_of


class PartUse:
    def __init__(self, modules, variables):
        self.modules, self.variables = modules, variables
        self.parts = modules.parts_by_variable
        self.imported = set()  # the names in the run's imports that have no `from` or `as`
        self.read = collections.defaultdict(set)  # the parts that it read, by their variables
        self.whole = set()  # the variables that it used in some other way
        self.stored = set()  # by its earlier statements

    def note_import(self, wanted):
        if wanted.item == STAR:  # It passes on the packages that the module imported.
            self.imported |= self.modules.keys() & scope_named(wanted.module)
        elif wanted.item is None and wanted.variable in (None, wanted.module):
            self.imported.add(wanted.module)

    def note_path(self, path):
        """Takes in a path from one of the notebook's variables. Returns the part that it goes through, if any."""
        root = path[0]
        if root not in self.variables.reads or root in self.stored:
            return None
        for end in range(len(path), 1, -1):
            if (part := ".".join(path[:end])) in self.parts.get(root, ()):
                self.read[root].add(part)
                return part
        self.whole.add(root)

    def note_whole(self, variable):
        self.whole.add(variable)

    def begin_statement(self):
        """The last one has finished, so it made its imports even if it wasn't watched."""
        for name in self.packages_set():
            self.variables.note(STORE, name)
        self.stored = set(self.variables.stored)

    def packages_set(self):
        """The variables that the run's imports have left with the user's packages."""
        stored = filter(self.variables.has_set, filter(is_package, self.imported))
        return {name for name in stored if self.modules.name_of(self.variables.namespace.get(name)) == name}

    def packages_set_afresh(self):
        """Those of them whose old values had nothing that the import would keep."""
        is_same, namespace = self.variables.is_same, self.variables.namespace
        return {name for name in self.packages_set() if name in self.parts or not is_same(name, namespace[name])}

    def finish(self, outcome, whole, is_unchanged, sure):
        """Returns the variables' outcome with the parts in it, and what goes in the log's `imported`."""
        whole = self.whole | whole | outcome.in_place
        packages = self.packages_set()
        replaced = {name for name in self.read.keys() - whole if name in packages or name not in outcome.changes}
        reads = (outcome.reads - replaced).union(*self.read.values())

        imported = set()
        for name in outcome.changes:
            earlier = self.parts.pop(name, set())
            if name in packages - reads:
                self.parts[name] = set()
                if is_unchanged(name):
                    parts = {part for part in self.imported & sure if top_of(part) == name and part != name}
                    self.parts[name] = earlier | parts
                    imported |= {name, *parts}
        return outcome._replace(reads=reads, changes=outcome.changes | imported), imported
