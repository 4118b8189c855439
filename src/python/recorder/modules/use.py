"""The user's own modules, in one run. Python loads a module once, but a replay may leave out the run that did.

So the log has to say what each import would need if it came first. Each file here answers one question:

    known.py       What are the modules, and how do they lead to each other? The rest begin afresh with each run.
    imports.py     Which imports did a statement make, or might it have?
    loads.py       Which of them really loaded a module, and what did that read and change?
    changes.py     Which modules did the run change, and which did it find changed?
    submodules.py  Which submodules did it reach through their package, as in src.data.load(), with no import?
    parts.py       Does it need the variable src, or just the import that brought src.data?
    needs.py       Given all that, which files and which of the log's names does it read?

This file puts their answers together, as each statement ends and as the run does.
"""
import collections

from .changes import Changes
from .imports import Imports
from .known import AS_LOADED, import_of, is_package, parent_of, state_of, top_of
from .loads import Loads
from .needs import Needs
from .parts import PartUse
from .submodules import SubmoduleUse

# What a run's imports mean for its variables and for the state that it shares.
Survey = collections.namedtuple("Survey", [
    "reads",  # the log's names, such as <state of config>
    "set_afresh",  # the variables that an import has set to the user's package, and that kept nothing
    "grown",  # those that hold a package which has gained a submodule
    "stand_ins",  # for those packages' scopes, as they would be without that
    "has_searched",  # whether a replay would look for a module on the disk
])


class ModuleUse:
    """`ever_changed` has the log's names that earlier runs have changed."""

    def __init__(self, modules, files, variables, ever_changed):
        self.modules, self.files, self.variables, self.ever_changed = modules, files, variables, ever_changed
        self.changes = Changes(modules, variables.before)
        self.loads = Loads(modules, self.changes, files)
        self.needs = Needs(modules, self.changes, self.loads, files)
        self.parts = PartUse(modules, variables)
        self.submodules = SubmoduleUse(modules, variables, self.parts)
        self.imports = Imports(modules, variables, self.changes, self.loads, self.needs, self.submodules)

    def begin_statement(self):
        self.parts.begin_statement()

    def end_statement(self):
        changes, needs = self.changes, self.needs
        notes, loaded = self.imports.end_statement(), self.loads.loaded()
        loads = self.loads.end_statement(notes)

        # A folder with no __init__.py has loaded unseen.
        for name in filter(is_package, {note.wanted.module for note in notes} - self.modules.keys()):
            changes.blame_code([top_of(name)])

        needs.forget_files()
        earlier = needs.surely_imported | changes.new
        for note in notes:
            self.take_in(note, loaded)
        for load in loads:
            self.loads.settle(load)
            for name in load.changed:
                needs.depend_on(name)
        needs.note_loaded(loaded)
        self.submodules.end_statement(notes, earlier, needs.surely_imported)

    def take_in(self, note, loaded):
        named = self.modules.named_by(note.wanted)
        for loader in note.loaders:
            loaded[loader].built_on |= named - {loader}
        if note.is_sure:
            self.needs.note_sure_import(named)
            if not note.loaders:
                self.parts.note_import(note.wanted)
        for name in named:
            self.needs.depend_on(name)

    def survey(self, has_failed):
        """Looks at the modules once the run has ended. It may find that the run reads more files."""
        changes, needs = self.changes, self.needs
        self.submodules.finish(needs.surely_imported)
        needs.note_reached(self.submodules.needed)
        imported = needs.surely_imported | self.modules.imported_with(needs.depended_on)
        changes.look_again(imported | self.submodules.reached_by_attribute)
        for name in list(changes.by_code):
            needs.depend_on(name)
        if has_failed:
            needs.note_failure(self.ever_changed)

        packages = set(map(parent_of, changes.new))
        return Survey(
            needs.reads,
            set_afresh=self.parts.packages_set_afresh(),
            grown={name for name, old in self.variables.before.items() if old.modules & packages},
            stand_ins=self.modules.without_links(changes.new - changes.by_run()),
            has_searched=needs.has_searched or bool(changes.new or self.files.imported),
        )

    def finish(self, outcome):
        """Adds to the variables' outcome. Also returns what goes in the log's `imported`."""
        outcome, imported = self.parts.finish(outcome, self.needs.reads, self.is_unchanged, self.needs.surely_imported)
        defaults, imports = self.defaults(outcome.used), self.needs.imports_made()
        states = self.changes.finish()  # This moves the modules' states on, so it comes after all that goes by them.
        outcome = outcome._replace(defaults=outcome.defaults | defaults, changes=outcome.changes | states | imports)
        return outcome, imported

    def is_unchanged(self, package):
        """Whether all that's in it is as loaded."""
        changed, in_hand = self.changes.by_run(), self.modules.in_hand_with([package])
        return all(self.changes.state(name) == AS_LOADED and name not in changed for name in in_hand)

    def defaults(self, used):
        """The states and imports that no run has set, and that this one would have noticed."""
        modules, in_hand = self.modules, self.modules.in_hand_with(self.needs.depended_on)
        held = in_hand.union(*(modules[name].leads_to for name in in_hand), *(value.modules for value in used))
        states = set(map(state_of, modules.keys() & held))
        return states.union(*map(import_of, self.submodules.absent)) - self.ever_changed
