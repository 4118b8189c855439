"""The user's modules that one run imports. Python loads one once, but a replay may leave out the run that did."""
import collections, functools

from .parts import PartUse
from ..bytecode import ANY_MODULE, IMPORT, IMPORT_BY_CALL, WHOLE, Import, imports_in, nested, sure_imports
from .changes import Changes
from .loads import IMPORTER, Loads, names_of
from .known import AS_LOADED, absolute, import_of, is_package, parent_of, scope_named, state_of, top_of
from .submodules import SubmoduleUse
from ..values import identity

# An import that the run made, or may have made, in loading the modules in `loaders`.
Note = collections.namedtuple("Note", "wanted is_sure loaders")

# What a run's imports mean for its variables and for the state that it shares.
Survey = collections.namedtuple("Survey", [
    "reads",  # the log's names, such as <state of config>
    "set_afresh",  # the variables that an import has set to the user's package, and that kept nothing
    "grown",  # those that hold a package which has gained a submodule
    "stand_ins",  # for those packages' scopes, as they would be without that
    "has_searched",  # whether a replay would look for a module on the disk
])


class ImportUse:
    """Its sets have the names of modules, apart from `reads`, which has the log's."""

    def __init__(self, modules, files, variables):
        self.modules, self.files, self.variables = modules, files, variables
        self.changes = Changes(modules, variables.before)
        self.loads = Loads(modules, self.changes, files)
        self.parts = PartUse(modules, variables)
        self.submodules = SubmoduleUse(modules, variables, self.parts)
        self.notes = {}  # in this statement, in order
        self.depended_on = set()  # the modules whose values the run may have taken
        self.sure = set()  # those that a replay of it would import
        self.reads = set()
        self.has_searched = False  # whether a replay of it would look for one
        self.called = {}  # the code of the user's modules and scripts that ran, by its identity
        self.followed = set()  # the same identities, since the statement or the latest module began
        self.look = functools.cache(files.disk.look)  # as files are when a statement ends

    def note(self, wanted, is_sure, loaders=None):
        for name in list(self.modules) if wanted.module == ANY_MODULE else [wanted.module]:
            self.changes.come_to(top_of(name))
        loaders = tuple(self.loads.loading if loaders is None else loaders)
        self.notes[Note(wanted, is_sure and wanted.module != ANY_MODULE, loaders)] = None

    def note_code(self, code, scope):
        """Takes in code that has begun to run."""
        self.submodules.note_code(code, scope, self.loads.loading)
        for wanted in imports_in(code, IMPORT):
            self.note(absolute(wanted, scope.get("__package__")), wanted in sure_imports(code))

    def on_call(self, frame):
        """Python has no event for importing a module that it has loaded, so this goes by the code that runs."""
        code = frame.f_code
        if frame.f_globals is IMPORTER:
            if code.co_name == "_gcd_import" and frame.f_back.f_code.co_name in ("import_module", "__import__"):
                if type(name := frame.f_locals["name"]) is str:
                    wanted = Import("." * frame.f_locals["level"] + name, WHOLE)
                    self.note(absolute(wanted, frame.f_locals["package"]), is_sure=True)
        elif identity(code) not in self.followed and not self.variables.variables.is_installed(code.co_filename):
            if not code.co_filename.startswith(("<frozen ", "<howmade ")):
                self.followed.add(identity(code))
                self.called[identity(code)] = code
                self.note_code(code, frame.f_globals)

    def on_load(self, code):
        for name in names_of(code):
            self.loads.begin(name, code)
            self.note_code(code, scope_named(name))
        self.followed = {identity(code)}
        for wanted in (wanted for inner in nested(code) for wanted in imports_in(inner, IMPORT)):
            self.changes.come_to(top_of(wanted.module))
            self.variables.note(IMPORT, wanted)

    def on_loaded(self, name):
        if name in self.loads.loading:
            self.loads.end(name, self.notes)

    def assume(self, begun, codes, may_call):
        """Takes in code that wasn't watched, and the functions of the user's modules that it may have called."""
        for code in begun:
            self.note_code(code, self.variables.namespace)
        if may_call:
            held = [code for used in self.variables.used() for code in used.other_functions]
            codes = [*codes, *self.called.values(), *held]
        for code in [*begun, *codes]:
            self.assume_code(code, ())

        taken = self.depended_on.union(*(self.modules.named_by(note.wanted) for note in self.notes)) if may_call else ()
        loaders = {name: [] for name in self.modules.callable_from(self.modules.in_hand_with(taken))}
        for loader in self.loads.loaded() if begun or codes else ():
            for name in self.modules.callable_from([loader]):
                loaders.setdefault(name, []).append(loader)
        for name, code in [(name, self.modules[name].code) for name in loaders if self.modules[name].code]:
            self.assume_code(code, loaders[name])

    def assume_code(self, code, loaders):
        scope = self.modules.scope_for(code)
        for inner in nested(code):
            self.submodules.note_code(inner, scope, loaders)
            for wanted in imports_in(inner, IMPORT, IMPORT_BY_CALL):
                self.note(absolute(wanted, scope.get("__package__")), False, loaders)

    def end_statement(self):
        loaded, loads = self.loads.loaded(), self.loads.end_statement(self.notes)
        for name in filter(is_package, {note.wanted.module for note in self.notes} - self.modules.keys()):
            self.changes.blame_code([top_of(name)])

        self.look.cache_clear()
        earlier = self.sure | self.changes.new
        for note in self.notes:
            named = self.modules.named_by(note.wanted)
            for loader in note.loaders:
                loaded[loader].built_on |= named - {loader}
            if note.is_sure:
                self.make_sure(named)
                if not note.loaders:
                    self.parts.note_import(note.wanted)
            for name in named:
                self.depend_on(name)
        for load in loads:
            self.loads.settle(load)
            for name in load.changed:
                self.depend_on(name)
        for name in self.modules.used_by(loaded.values()) - loaded.keys() - self.changes.new:
            self.read_files(name)
        self.sure |= self.modules.imported_with(loaded) | self.changes.new
        self.submodules.end_statement(self.notes, earlier, self.sure)
        self.notes, self.followed = {}, set()

    def make_sure(self, named):
        imported = self.modules.imported_with(named) - self.sure
        self.sure |= imported
        for module in [module for name, module in self.modules.items() if name in imported and module.first_import]:
            if not module.is_edited(self.look):
                self.reads |= self.loads.repeat(module.first_import)

    def depend_on(self, name):
        """Reads what a replay needs for the module to be as the run found it."""
        if name in self.depended_on:
            return
        self.depended_on.add(name)
        self.changes.come_to(top_of(name))
        self.reads.update(*map(self.changes.state_reads, self.modules.in_hand_with([name])))
        if name in self.modules.keys() - self.changes.new:
            if self.changes.state(name) == AS_LOADED:
                self.read_files(name)
            if not self.is_as_loaded(name):
                self.reads |= import_of(name)

    def read_files(self, name):
        if self.modules[name].is_edited(self.look):
            self.reads |= self.changes.holders_of(name)
        else:
            self.has_searched = True
            for path in self.modules[name].sources:
                self.files.read(path)

    def is_as_loaded(self, name):
        """Whether a replay may load it at this run, and not before those that changed it or what it used."""
        if name in self.changes.new or (name in self.changes.by_imports and self.changes.state(name) == AS_LOADED):
            return True
        used = self.modules.closure([name], lambda module: module.built_on | module.needed_submodules)
        return not self.modules[name].changed_through and all(self.changes.state(each) == AS_LOADED for each in used)

    def survey(self, has_failed):
        """Looks at the modules once the run has ended. It may find that the run reads more files."""
        self.submodules.finish(self.sure)
        self.reads.update(*map(import_of, self.submodules.needed))
        imported = self.sure | self.modules.imported_with(self.depended_on)
        self.changes.look_again(imported | self.submodules.reached_by_attribute)
        for name in list(self.changes.by_code):
            self.depend_on(name)
        if has_failed:  # It may have stopped short of an import.
            self.sure = self.modules.keys() & self.changes.new
            self.reads |= set(map(state_of, self.changes.by_imports)) & self.variables.variables.ever_changed
        packages = set(map(parent_of, self.changes.new))
        return Survey(
            self.reads,
            set_afresh=self.parts.packages_set_afresh(),
            grown={name for name, old in self.variables.before.items() if old.modules & packages},
            stand_ins=self.modules.without_links(self.changes.new - self.changes.by_run()),
            has_searched=self.has_searched or bool(self.changes.new or self.files.imported),
        )

    def is_unchanged(self, package):
        """Whether all that's in it is as loaded."""
        changed = self.changes.by_run()
        in_hand = self.modules.in_hand_with([package])
        return all(self.changes.state(name) == AS_LOADED and name not in changed for name in in_hand)

    def finish(self, outcome):
        """Adds to the variables' outcome. Also returns what goes in the log's `imported`."""
        outcome, imported = self.parts.finish(outcome, self.reads, self.is_unchanged, self.sure)
        modules, in_hand = self.modules, self.modules.in_hand_with(self.depended_on)
        held = in_hand.union(*(modules[name].leads_to for name in in_hand))
        held.update(*(used.modules for used in outcome.used))
        defaults = set(map(state_of, modules.keys() & held)).union(*map(import_of, self.submodules.absent))

        # A run that needed an earlier import of a module doesn't stand in for it.
        as_loaded = filter(self.is_as_loaded, modules.keys() & (self.sure | self.changes.new))
        loaded = set().union(*map(import_of, as_loaded))
        return outcome._replace(
            defaults=outcome.defaults | (defaults - self.variables.variables.ever_changed),
            changes=outcome.changes | self.changes.finish() | (loaded - self.reads),
        ), imported
