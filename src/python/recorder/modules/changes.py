"""Which of the user's modules one run changes, and which it found changed already.

A change shows as a new digest. Taking those is slow, so it's done only for the packages that the run comes to.
"""
import functools, sys

from ..values import identity
from .known import AS_LOADED, CHANGED_BY_IMPORTER, CHANGED_OTHERWISE
from .known import import_of, is_package, scope_named, state_of, top_of


def has_attributes(folder):
    """One with no __init__.py loads with none, so it has been changed."""
    scope = scope_named(folder)
    own = [key for key in scope if not key.startswith("__") and f"{folder}.{key}" not in sys.modules]
    return scope.get("__file__") is None and bool(own)


class Changes:
    """Its sets have the names of modules. A package's modules are all looked at together."""

    def __init__(self, modules, snapshots):
        self.modules, self.snapshots = modules, snapshots  # of the variables, from before the run
        self.tops = set()  # the packages that the run has come to
        self.visited = self.tops  # the same, or during a load, those that the load has come to
        self.found = {}  # the state of each of their modules, as it was then
        self.new = set()  # those that it has loaded for the first time
        self.by_code = set()  # those that its own code has changed, as `config.K = 5` does
        self.by_imports = set()  # those that its imports have changed, or would have in a replay
        self.holders_of = functools.cache(self.holders_of)

    def by_run(self):
        return self.by_code | self.by_imports

    def state(self, name):
        return self.found.get(name, self.modules[name].state)

    def state_reads(self, name):
        """The log's names for the changes that the run found in a module."""
        if self.state(name) == CHANGED_OTHERWISE:
            return self.holders_of(name)
        return {state_of(name)} | import_of(name) if self.state(name) == CHANGED_BY_IMPORTER else set()

    def holders_of(self, name):
        """Loading it afresh won't do. If no variable leads to it, a name that's unset brings a caution."""
        scope = identity(scope_named(name))
        holders = {holder for holder, old in self.snapshots.items() if scope in old.parts}
        return frozenset(holders or {f"<module {name}>"}) | import_of(name)

    def look_at(self, top):
        """Returns the package's modules that have changed since the last time."""
        folders = self.modules.discover(top)
        self.new.update(folders)
        self.by_code.update(filter(has_attributes, folders))
        settled = [name for name in self.modules.under(top) if self.modules[name].digest]
        return self.modules.take_digests(settled + folders)

    def blame_code(self, tops):
        """Puts any new change in these packages down to the run's own code."""
        self.by_code.update(*map(self.look_at, list(tops)))

    def come_to(self, top):
        """The sooner the better, since the run may go on to change the package, or to undo a change."""
        if top in self.visited:
            return
        if top in self.tops:
            self.blame_code([top])
        else:
            for name in self.look_at(top):
                self.modules[name].state = CHANGED_OTHERWISE
            self.found.update((name, self.modules[name].state) for name in self.modules.under(top))
        self.tops.add(top)
        self.visited.add(top)
        for module in [self.modules[name] for name in self.modules.under(top)]:
            for other in {*filter(is_package, module.leads_to), *module.changed_through}:
                self.come_to(top_of(other))

    def note_new(self, name):
        self.found.pop(name, None)
        self.new.add(name)

    def note_reload(self, name, state):
        self.found[name] = state

    def begin_load(self):
        """It comes to each package afresh, so that it isn't blamed for what the run's code did before it."""
        self.visited = set()

    def end_load(self):
        """Returns the modules that changed during it."""
        tops, self.visited = self.visited, self.tops
        return set().union(*map(self.look_at, tops))

    def note_changed_by_imports(self, names):
        self.by_imports |= names

    def note_as_if_loaded(self, names):
        """A replay of the run would find these as loaded, and its imports would then change them."""
        self.found.update(dict.fromkeys(names, AS_LOADED))
        self.by_imports |= names

    def pass_on(self, changed, bystanders):
        """A run is logged alike whichever other modules happen to be loaded, and to share what it changed."""
        for name in bystanders:
            if causes := changed & self.modules.keys():
                self.modules[name].changed_through |= causes
            else:
                self.modules[name].state = CHANGED_OTHERWISE

    def look_again(self, imported):
        """Finds what the run's own code has changed. Only the modules that it `imported` are logged for that."""
        self.blame_code(self.tops)
        self.by_code &= self.modules.keys()
        bystanders = self.by_code - imported - self.by_imports - self.new
        self.by_code -= bystanders
        self.pass_on(self.by_code, bystanders)

    def finish(self):
        """Returns the log's name for each module that the run has changed."""
        for name in self.modules.keys() & self.by_run():
            self.modules[name].state = CHANGED_BY_IMPORTER
        return set(map(state_of, self.by_run()))
