"""The user's own modules. Python loads one once, but a replay may leave out the run that did.

They're followed by package, which for most is a single module.
"""
import functools, importlib, sys, weakref

from .bytecode import ANY_MODULE, IMPORT, IMPORT_BY_CALL, OWN_PACKAGE, names, nested
from .values import identity, scope_of

IMPORTER = vars(importlib._bootstrap)
LOADED_EVENT = "howmade.loaded"

# What a run that imports a package again depends on: its files, the log's <state of NAME>, or its variables.
AS_LOADED, LOGGED, CHANGED = "as loaded", "logged", "changed"


def package_of(name):
    return name.partition(".")[0]


def modules_of(package):
    return {name: module for name, module in list(sys.modules.items()) if package_of(name) == package}


def scopes_of(package):
    return {identity(scope_of(module)) for module in modules_of(package).values()}


class Package:
    def __init__(self):
        self.sources = {}  # the files that loading it read, with their contents then
        self.code = {}  # its modules' own, by their files
        self.digests = {}  # of its modules, when they were last looked at
        self.state = AS_LOADED


class ImportUse:
    def __init__(self, packages, files, variables):
        self.packages, self.files, self.variables = packages, files, variables
        self.earlier = set(packages)
        self.found = {}  # the state of each that the run has come to, as it was then
        self.imported, self.altered = set(), set()
        self.settled = set()  # the imports whose reads have been noted
        self.extended = set()  # those that have gained a submodule since the statement that loaded them
        self.called = {}  # the code of the user's modules and scripts that ran, by its identity
        self.loaded = set()  # in this statement
        self.loading = {}  # by module, a reference that raises an event when it has loaded

    def take_digests(self, name):
        """Returns whether one of the package's modules has changed since the last time."""
        package, snapshot = self.packages[name], self.variables.variables.snapshot
        old, package.digests = package.digests, {key: snapshot(module).digest for key, module in modules_of(name).items()}
        return not old.items() <= package.digests.items()

    def come_to(self, name):
        """The sooner the better, since the run may go on to change the package, or to undo a change."""
        if name in self.packages and name not in self.found:
            if not modules_of(name):  # It failed to load, or has been unloaded.
                del self.packages[name]
                self.earlier.discard(name)
                return
            if self.take_digests(name):
                self.packages[name].state = CHANGED
            self.found[name] = self.packages[name].state

    def note(self, module):
        for name in list(self.packages) if module == ANY_MODULE else [package_of(module)]:
            self.come_to(name)
            self.imported.add(name)

    def note_code(self, code, *actions):
        for module in names(code, *actions):
            if module == OWN_PACKAGE:
                for name in [name for name, package in list(self.packages.items()) if code.co_filename in package.code]:
                    self.note(name)
            else:
                self.note(module)

    def on_call(self, frame):
        """Python has no event for importing a module that it has loaded, so this goes by the code that runs."""
        code = frame.f_code
        if frame.f_globals is IMPORTER:
            if code.co_name == "_find_and_load":
                self.note(frame.f_locals["name"])
        elif identity(code) not in self.called and not self.variables.variables.is_installed(code.co_filename):
            if not code.co_filename.startswith(("<frozen ", "<howmade ")):
                self.called[identity(code)] = code
                self.note_code(code, IMPORT)

    def assume(self, codes, may_call):
        """Takes in code that wasn't watched, and the functions of the user's modules that it may have called."""
        codes, done = [*codes], set()
        if may_call:
            codes += [*self.called.values(), *(code for used in self.variables.used() for code in used.other_functions)]
        while codes:
            for inner in nested(codes.pop()):
                self.note_code(inner, IMPORT, IMPORT_BY_CALL)
            for name in self.imported.intersection(self.packages) - done if may_call else ():
                codes += self.packages[name].code.values()
                done.add(name)

    def is_edited(self, name):
        return any(self.files.disk.look(path) != contents for path, contents in self.packages[name].sources.items())

    def on_load(self, code):
        for key, module in list(sys.modules.items()):
            if scope_of(module).get("__file__") == code.co_filename:
                self.begin_loading(key, package_of(key))
                self.packages[package_of(key)].code[code.co_filename] = code
        for inner in nested(code):
            self.note_code(inner, IMPORT)
            self.variables.imports |= names(inner, IMPORT)

    def begin_loading(self, module, name):
        package = self.packages.setdefault(name, Package())
        if package.digests and name not in self.loaded and module not in package.digests:
            self.extended.add(name)
            self.settled.discard(name)
        if name not in self.found:
            self.come_to(name)
        elif not self.is_loading(name) and self.take_digests(name):
            self.altered.add(name)
        if package.state == AS_LOADED and self.is_edited(name):
            package.state = self.found[name] = CHANGED

        # Python drops a module's lock once it has loaded. What the statement does after that is a change.
        lock = IMPORTER["_module_locks"].get(module, lambda: None)()
        self.loading[module] = lock and weakref.ref(lock, functools.partial(sys.audit, LOADED_EVENT, module))
        self.loaded.add(name)

    def is_loading(self, name):
        return name in map(package_of, self.loading)

    def on_loaded(self, module):
        self.loading.pop(module, None)
        if (name := package_of(module)) in self.packages and not self.is_loading(name):
            self.take_digests(name)

    def end_statement(self):
        for module in list(self.loading):
            self.on_loaded(module)
        for module in self.variables.imports:
            self.note(module)
        for name in self.earlier & (self.imported | self.extended) - self.settled:
            self.import_again(name)
            self.settled.add(name)
        for name in self.loaded:
            self.packages[name].sources.update((path, self.files.disk.look(path)) for path in self.files.imported)
        self.loaded, self.variables.imports = set(), set()

    def import_again(self, name):
        package, scopes = self.packages[name], scopes_of(name)
        if self.found[name] == AS_LOADED and self.is_edited(name):
            package.state = self.found[name] = CHANGED

        holders = set()
        if self.found[name] == CHANGED or name in self.extended:  # A new submodule may build on the others.
            holders = {holder for holder, old in self.variables.before.items() if not scopes.isdisjoint(old.parts)}
        if self.found[name] == LOGGED:
            self.variables.reads.add(f"<state of {name}>")
        elif holders or self.found[name] == CHANGED:
            # Loading it afresh won't do. If no variable leads to it, a name that's unset brings a caution.
            self.variables.reads |= holders or {f"<module {name}>"}
        else:
            for path in package.sources:
                self.files.read(path)
                self.files.imported.add(path)

    def finish(self):
        """Returns a name for each package that the run has changed, unless a variable shows that."""
        changes = set()
        for name in self.found:
            if self.take_digests(name) or name in self.altered | self.extended:
                scopes, values = scopes_of(name), set(self.variables.variables.snapshots.values())
                is_held = any(len(scopes.intersection(value.parts)) == len(scopes) for value in values)
                self.packages[name].state = CHANGED if is_held else LOGGED
                if not is_held:
                    changes.add(f"<state of {name}>")
        return changes
