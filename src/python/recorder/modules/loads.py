"""What happens to the user's modules in one run: which it loads, and which it or their loading changes."""
import functools, importlib, os, sys, weakref

from .known import AS_LOADED, CHANGED_BY_IMPORTER, CHANGED_OTHERWISE
from .known import Module, import_of, is_package, scope_named, state_of, top_of
from ..values import identity, scope_of

IMPORTER = vars(importlib._bootstrap)
LOADED_EVENT = "howmade.loaded"


def lock_of(name):
    return IMPORTER["_module_locks"].get(name, lambda: None)()


def names_of(code):
    """The module that's about to run this code. Its file may have been loaded under other names too."""
    named = [name for name, module in list(sys.modules.items()) if scope_of(module).get("__file__") == code.co_filename]
    return [*filter(lock_of, named)] or named


def has_attributes(folder):
    """One with no __init__.py loads with none, so it has been changed."""
    scope = scope_named(folder)
    own = [key for key in scope if not key.startswith("__") and f"{folder}.{key}" not in sys.modules]
    return scope.get("__file__") is None and bool(own)


class Load:
    """The loading of a module, with that of those which it loads in turn."""

    def __init__(self, name):
        self.name = name
        self.tops = set()  # the packages that it has come to
        self.loaded = {}  # by name
        self.changed = set()  # the modules whose <state of NAME> it sets
        self.earlier = {}  # those that had changed before it, with the log's names for that, or None if it has none
        self.versions = {}  # as it left them


class LoadUse:
    """Its sets have the names of modules. A package's modules are all looked at together."""

    def __init__(self, modules, files, variables):
        self.modules, self.files, self.variables = modules, files, variables
        self.tops = set()  # the packages that the run has come to
        self.found = {}  # the state of each of their modules, as it was then
        self.new = set()  # those that it has loaded for the first time
        self.by_code = set()  # those that its own code has changed
        self.by_imports = set()  # those that its imports have changed, or would have in a replay
        self.loads = []  # in this statement
        self.loading = {}  # by module, the number of files read before it, and a reference that tells when it's done
        self.holders_of = functools.cache(self.holders_of)

    def look_at(self, top):
        """Returns the package's modules that have changed since the last time."""
        folders = self.modules.discover(top)
        self.new.update(folders)
        self.by_code.update(filter(has_attributes, folders))
        settled = [name for name in self.modules.under(top) if self.modules[name].digest]
        return self.modules.take_digests(settled + folders)

    def come_to(self, top):
        """The sooner the better, since the run may go on to change the package, or to undo a change."""
        visited = self.loads[-1].tops if self.loading else self.tops
        if top in visited:
            return
        changed = self.look_at(top)
        if top in self.tops:
            self.by_code |= changed
        else:
            for name in changed:
                self.modules[name].state = CHANGED_OTHERWISE
            self.found.update((name, self.modules[name].state) for name in self.modules.under(top))
        self.tops.add(top)
        visited.add(top)
        for module in [self.modules[name] for name in self.modules.under(top)]:
            for other in {*filter(is_package, module.leads_to), *module.changed_through}:
                self.come_to(top_of(other))

    def state(self, name):
        return self.found.get(name, self.modules[name].state)

    def holders_of(self, name):
        """Loading it afresh won't do. If no variable leads to it, a name that's unset brings a caution."""
        scope = identity(scope_named(name))
        holders = {holder for holder, old in self.variables.before.items() if scope in old.parts}
        return frozenset(holders or {f"<module {name}>"}) | import_of(name)

    def state_reads(self, name):
        """The log's names for the changes that the run found in a module."""
        if self.state(name) == CHANGED_OTHERWISE:
            return self.holders_of(name)
        return {state_of(name)} | import_of(name) if self.state(name) == CHANGED_BY_IMPORTER else set()

    def begin(self, name, code):
        if not self.loading:
            self.loads.append(Load(name))

        # Python drops a module's lock once it has loaded. What the statement does after that is a change.
        lock = lock_of(name)
        reference = lock and weakref.ref(lock, functools.partial(sys.audit, LOADED_EVENT, name))
        self.loading[name] = len(self.files.imported), reference

        old, module, loaded = self.modules.get(name), Module(name, code), self.loads[-1].loaded
        if old and old.scope == module.scope:  # It's being reloaded.
            self.come_to(top_of(name))
            module.state = self.found[name] = CHANGED_OTHERWISE if old.is_edited(self.files.disk.look) else old.state
            module.version = old.version + 1
        else:
            self.found.pop(name, None)
            self.new.add(name)
        self.modules[name] = loaded[name] = module
        self.come_to(top_of(name))
        for outer in self.loading.keys() - {name}:
            loaded[outer].always_imports.add(name)
            loaded[outer].built_on.add(name)

    def end(self, name):
        load, (start, _) = self.loads[-1], self.loading.pop(name)
        paths = {os.path.abspath(load.loaded[name].code.co_filename), *self.files.imported[start:]}
        load.loaded[name].sources = {path: self.files.disk.look(path) for path in paths}

        # What goes on among modules that import each other happens whichever is imported, so it's no change.
        if not self.loading:
            self.find_changes(load)
        elif (together := self.modules.imported_with([name])).isdisjoint(self.loading):
            self.take_first_digests(together)

    def take_first_digests(self, names):
        self.modules.take_digests([name for name in names if name in self.modules and not self.modules[name].digest])

    def find_changes(self, load):
        changed = set().union(*map(self.look_at, load.tops))
        self.take_first_digests(load.loaded)
        load.versions = {name: module.version for name, module in self.modules.items()}
        for name in self.modules:
            if name in self.by_code:
                load.earlier[name] = None
            elif reads := {state_of(name)} if name in self.by_imports else self.state_reads(name):
                load.earlier[name] = reads
        if changed:
            load.changed = changed & self.modules.used_by(load.loaded.values()) | {load.name}
            self.pass_on(load.changed, changed - load.changed)
            self.by_imports |= load.changed

    def pass_on(self, changed, bystanders):
        """A run is logged alike whichever other modules happen to be loaded, and to share what it changed."""
        for name in bystanders:
            if causes := changed & self.modules.keys():
                self.modules[name].changed_through |= causes
            else:
                self.modules[name].state = CHANGED_OTHERWISE

    def settle(self, load):
        """Once all that a load imported is known. A module that was built on a changed one counts as changed too."""
        modules, touched = self.modules, load.earlier.keys() | load.changed
        for name, module in load.loaded.items():
            for other in modules.used_by([module]):
                module.sources = modules[other].sources | module.sources
            if touched and touched & modules.in_hand_with(module.built_on):
                load.changed.add(name)
        load.changed &= modules.keys()
        self.by_imports |= load.changed

        in_hand = modules.in_hand_with(load.changed.union(*(module.built_on for module in load.loaded.values())))
        load.earlier = {name: reads for name, reads in load.earlier.items() if name in in_hand}
        load.versions = {name: load.versions.get(name) for name in [*load.changed, *load.earlier]}
        if load.changed and load.name in self.new and None not in load.earlier.values():
            load.loaded[load.name].load = load

    def repeat(self, load):
        """If all is as a load left it, then importing its module again stands in for it. Returns what that reads."""
        for name in load.versions:
            self.come_to(top_of(name))
        if load.versions != {name: self.modules[name].version for name in load.versions.keys() & self.modules}:
            return set()
        earlier = {name: reads for name, reads in load.earlier.items() if name not in self.by_imports}
        if not all(reads <= self.state_reads(name) for name, reads in earlier.items()):
            return set()
        self.found.update(dict.fromkeys(load.changed, AS_LOADED))
        self.by_imports |= load.changed
        return set().union(*earlier.values())

    def look_again(self, imported):
        """Finds what the run's own code has changed."""
        self.by_code.update(*map(self.look_at, list(self.tops)))
        self.by_code &= self.modules.keys()
        bystanders = self.by_code - imported - self.by_imports - self.new
        self.by_code -= bystanders
        self.pass_on(self.by_code, bystanders)

    def finish(self):
        """Returns a name for each module that the run has changed."""
        for name in self.modules.keys() & (self.by_code | self.by_imports):
            self.modules[name].state = CHANGED_BY_IMPORTER
        return set(map(state_of, self.by_code | self.by_imports))
