"""What a replay needs for one run's imports to find the user's modules as they did: files, or earlier runs."""
import functools

from .known import AS_LOADED, import_of, state_of, top_of


class Needs:
    """Its sets have the names of modules, apart from `reads`, which has the log's. It reads files through FileUse."""

    def __init__(self, modules, changes, loads, files):
        self.modules, self.changes, self.loads, self.files = modules, changes, loads, files
        self.surely_imported = set()  # those that a replay of the run would import
        self.depended_on = set()  # those whose values it may have used through an import, or that it changed
        self.reads = set()
        self.has_searched = False  # whether a replay would look for one that's loaded here already
        self.look = functools.cache(files.disk.look)  # as files are when a statement ends

    def forget_files(self):
        self.look.cache_clear()

    def note_sure_import(self, named):
        imported = self.modules.imported_with(named) - self.surely_imported
        self.surely_imported |= imported
        for module in [module for name, module in self.modules.items() if name in imported and module.first_import]:
            if not module.is_edited(self.look):
                self.reads |= self.loads.repeat(module.first_import)

    def note_loaded(self, loaded):
        """A replay of a statement that `loaded` these would also load those that they found loaded."""
        for name in self.modules.used_by(loaded.values()) - loaded.keys() - self.changes.new:
            self.read_files(name)
        self.surely_imported |= self.modules.imported_with(loaded) | self.changes.new

    def note_reached(self, submodules):
        """The run reached these through their package, so it needs their latest imports."""
        self.reads.update(*map(import_of, submodules))

    def note_failure(self, ever_changed):
        """The run may have stopped short of an import, so it stands in for none that it didn't load."""
        self.surely_imported = self.modules.keys() & self.changes.new
        self.reads |= set(map(state_of, self.changes.by_imports)) & ever_changed

    def depend_on(self, name):
        """Reads what a replay needs for the module to be as the run found it."""
        if name in self.depended_on:
            return
        self.depended_on.add(name)
        self.changes.come_to(top_of(name))
        self.reads.update(*map(self.changes.state_reads, self.modules.in_hand_with([name])))
        if name in self.modules.keys() - self.changes.new:
            if self.changes.state(name) == AS_LOADED:
                self.read_files(name)
            if not self.may_load_here(name):
                self.reads |= import_of(name)

    def read_files(self, name):
        if self.modules[name].is_edited(self.look):
            self.reads |= self.changes.holders_of(name)
        else:
            self.has_searched = True
            for path in self.modules[name].sources:
                self.files.read(path)

    def may_load_here(self, name):
        """Whether a replay may load it at this run, and not before those that changed it or what it used."""
        changes = self.changes
        if name in changes.new or (name in changes.by_imports and changes.state(name) == AS_LOADED):
            return True
        used = self.modules.closure([name], lambda module: module.built_on | module.needed_submodules)
        return not self.modules[name].changed_through and all(changes.state(each) == AS_LOADED for each in used)

    def imports_made(self):
        """The names such as <import of src.data> that the run sets. It can't stand in for an import that it needed."""
        imported = self.modules.keys() & (self.surely_imported | self.changes.new)
        return set().union(*map(import_of, filter(self.may_load_here, imported))) - self.reads
