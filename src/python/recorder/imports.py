"""The user's own modules. Python loads one once, but a replay may leave out the run that did."""
import sys

from .bytecode import IMPORT, names, nested
from .values import identity, scope_of


def package_of(name):
    return name.partition(".")[0]


def modules_of(package):
    return [module for name, module in list(sys.modules.items()) if package_of(name) == package]


class Package:
    def __init__(self):
        self.sources = {}  # the files that loading it read, with their contents then
        self.digest = None  # of its modules just after that
        self.is_as_loaded = True


class ImportUse:
    def __init__(self, packages, files, variables):
        self.packages, self.files, self.variables = packages, files, variables
        self.earlier = set(packages)
        self.loading = set()  # the modules' files, in this statement

    def digest(self, package):
        return [self.variables.variables.snapshot(module).digest for module in modules_of(package)]

    def check(self, names):
        for name in names:
            package = self.packages[name]
            is_edited = any(self.files.disk.look(path) != contents for path, contents in package.sources.items())
            if is_edited or self.digest(name) != package.digest:
                package.is_as_loaded = False

    def on_load(self, code):
        if not self.loading:
            self.check(self.packages)  # A new submodule is about to change its package.
        self.loading.add(code.co_filename)
        for inner in nested(code):
            self.variables.imports |= names(inner, IMPORT)

    def end_statement(self):
        imported = self.packages.keys() & map(package_of, self.variables.imports)
        if not self.loading:
            self.check(imported)
        for name in imported & self.earlier:
            self.import_again(name)

        for name, module in list(sys.modules.items()) if self.loading else ():
            if scope_of(module).get("__file__") in self.loading:
                package = self.packages.setdefault(package_of(name), Package())
                package.sources.update((path, self.files.disk.look(path)) for path in self.files.imported)
                package.digest = self.digest(package_of(name))
        self.loading, self.variables.imports = set(), set()

    def import_again(self, name):
        if self.packages[name].is_as_loaded:
            for path in self.packages[name].sources:
                self.files.read(path)
                self.files.imported.add(path)
        else:
            # Loading it afresh won't do. If no variable leads to it, a name that's unset brings a caution.
            scopes = {identity(scope_of(module)) for module in modules_of(name)}
            holders = {holder for holder, old in self.variables.before.items() if not scopes.isdisjoint(old.parts)}
            self.variables.reads |= holders or {f"<module {name}>"}
