"""Python's loading of the user's modules in one run: which files that reads, and which modules it changes."""
import collections, functools, importlib, os, sys, weakref

from ..values import scope_of
from .known import CHANGED_OTHERWISE, Module, state_of, top_of

IMPORTER = vars(importlib._bootstrap)
LOADED_EVENT = "howmade.loaded"

# What's kept of a load that involved a change, for Loads.repeat. The fields are as in a Load.
FirstImport = collections.namedtuple("FirstImport", "changed found_changed versions")


def lock_of(name):
    return IMPORTER["_module_locks"].get(name, lambda: None)()


def names_of(code):
    """The module that's about to run this code. Its file may have been loaded under other names too."""
    named = [name for name, module in list(sys.modules.items()) if scope_of(module).get("__file__") == code.co_filename]
    return [*filter(lock_of, named)] or named


class Load:
    """The loading of a module, with that of those which it loads in turn."""

    def __init__(self, name):
        self.name = name
        self.loaded = {}  # by name
        self.changed = set()  # the modules whose <state of NAME> it sets
        self.found_changed = {}  # those that had changed before it, with the log's names for that
        self.found_changed_by_code = set()  # those that this very run's code had, for which the log has no name yet
        self.versions = {}  # as it left them


class Loads:
    def __init__(self, modules, changes, files):
        self.modules, self.changes, self.files = modules, changes, files
        self.loads = []  # in this statement
        self.loading = {}  # by module, the number of files read before it, and a reference that tells when it's done

    def loaded(self):
        """The modules that this statement has loaded, by name."""
        return {name: module for load in self.loads for name, module in load.loaded.items()}

    def begin(self, name, code):
        if not self.loading:
            self.loads.append(Load(name))
            self.changes.begin_load()

        # Python drops a module's lock once it has loaded. What the statement does after that is a change.
        lock = lock_of(name)
        reference = lock and weakref.ref(lock, functools.partial(sys.audit, LOADED_EVENT, name))
        self.loading[name] = len(self.files.imported), reference

        old, module, loaded = self.modules.get(name), Module(name, code), self.loads[-1].loaded
        if old and old.scope == module.scope:  # It's being reloaded.
            self.changes.come_to(top_of(name))
            module.state = CHANGED_OTHERWISE if old.is_edited(self.files.disk.look) else old.state
            module.version = old.version + 1
            self.changes.note_reload(name, module.state)
        else:
            self.changes.note_new(name)
        self.modules[name] = loaded[name] = module
        self.changes.come_to(top_of(name))
        for outer in self.loading.keys() - {name}:
            loaded[outer].always_imports.add(name)
            loaded[outer].built_on.add(name)

    def end(self, name, notes):
        """The `notes` are of the statement's imports so far, some of which this module made."""
        load, (start, _) = self.loads[-1], self.loading.pop(name)
        module = load.loaded[name]
        for note in notes:
            if name in note.loaders:
                module.built_on |= (named := self.modules.named_by(note.wanted) - {name})
                module.always_imports |= named if note.is_sure else set()
        paths = {os.path.abspath(module.code.co_filename), *self.files.imported[start:]}
        module.sources = {path: self.files.disk.look(path) for path in paths}

        # What goes on among modules that import each other happens whichever is imported, so it's no change.
        if not self.loading:
            self.find_changes(load)
        elif (together := self.modules.imported_with([name])).isdisjoint(self.loading):
            self.take_first_digests(together)

    def take_first_digests(self, names):
        self.modules.take_digests([name for name in names if name in self.modules and not self.modules[name].digest])

    def find_changes(self, load):
        changes, changed = self.changes, self.changes.end_load()
        self.take_first_digests(load.loaded)
        load.versions = {name: module.version for name, module in self.modules.items()}
        for name in self.modules:
            if name in changes.by_code:
                load.found_changed_by_code.add(name)
            elif reads := {state_of(name)} if name in changes.by_imports else changes.state_reads(name):
                load.found_changed[name] = reads
        if changed:
            load.changed = changed & self.modules.used_by(load.loaded.values()) | {load.name}
            changes.pass_on(load.changed, changed - load.changed)
            changes.note_changed_by_imports(load.changed)

    def end_statement(self, notes):
        """Returns its loads, which are still to be settled."""
        for name in reversed(list(self.loading)):
            self.end(name, notes)
        loads, self.loads = self.loads, []
        return loads

    def settle(self, load):
        """This waits for the statement's end, when all that each module was built on is known."""
        for module in load.loaded.values():
            for other in self.modules.used_by([module]):
                module.sources = self.modules[other].sources | module.sources
        self.find_built_on_changes(load)
        self.keep_first_import(load)

    def find_built_on_changes(self, load):
        """A module that was built on a changed one counts as changed too, since loading it afresh wouldn't give it.

        Say that model.py has `from config import K`:

            1  import config; config.K = 5        changes <state of config>
            2  import model                       reads that, and changes <state of model>
        """
        if touched := load.found_changed.keys() | load.found_changed_by_code | load.changed:
            for name, module in load.loaded.items():
                if touched & self.modules.in_hand_with(module.built_on):
                    load.changed.add(name)
        load.changed &= self.modules.keys()
        self.changes.note_changed_by_imports(load.changed)

    def keep_first_import(self, load):
        """Only what the load could get at is kept. If this run's code had changed any of that, it can't be repeated."""
        in_hand = self.modules.in_hand_with(load.changed.union(*(module.built_on for module in load.loaded.values())))
        if load.changed and load.name in self.changes.new and in_hand.isdisjoint(load.found_changed_by_code):
            found_changed = {name: reads for name, reads in load.found_changed.items() if name in in_hand}
            versions = {name: load.versions.get(name) for name in [*load.changed, *found_changed]}
            load.loaded[load.name].first_import = FirstImport(load.changed, found_changed, versions)

    def repeat(self, first):
        """If all is as a module's first import left it, importing it again stands in for that. Returns what it reads.

        Say that plugin.py has `import config; config.K = 5`:

            1  import plugin                      changes <state of config> and <state of plugin>
            2  import plugin                      changes them too, and doesn't need run 1
            3  import config; config.K = 6        reads and changes <state of config>
            4  import plugin                      needs runs 2 and 3

        Python does nothing at run 2. But a replay that left out run 1 would load the module there, to the same effect.
        One that loaded it at run 4 would end with K at 5.
        """
        for name in first.versions:
            self.changes.come_to(top_of(name))
        if first.versions != {name: self.modules[name].version for name in first.versions.keys() & self.modules}:
            return set()

        # It needs the changes that the first import found, unless this run's other imports have made them.
        needed = {name: reads for name, reads in first.found_changed.items() if name not in self.changes.by_imports}
        if not all(reads <= self.changes.state_reads(name) for name, reads in needed.items()):
            return set()
        self.changes.note_as_if_loaded(first.changed)
        return set().union(*needed.values())
