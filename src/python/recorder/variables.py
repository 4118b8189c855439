"""The notebook's variables, and which of them one run reads and changes."""
import builtins, collections, functools, re, sys, types

from .additions import Additions
from .bytecode import ASSIGN_INTO, DELETE, IMPORT, LOAD, LOAD_ALL, MENTION, STORE, STORE_ALL, names, nested, settable
from .displays import Displays
from .values import LARGE, Snapshot, identity

# Python and IPython keep these up themselves.
BOOKKEEPING = re.compile(
    r"__(name|doc|file|cached|package|loader|spec|builtins?|annotations|warningregistry|nonzero)__"
)

# A replay can't repeat these. They're never logged as changed, so reading one brings a caution.
HISTORY = re.compile(r"_i{1,3}|_i\d+|_ih|_oh|_dh|_exit_code")

PROVIDED = ("get_ipython", "exit", "quit", "open")

# Sets of names, as the log has them, and then the snapshots of the values that the run used, and its code's words.
Outcome = collections.namedtuple("Outcome", "reads defaults changes holders in_place fixed could_set used words")


def is_name(name):
    return type(name) is str and name.isprintable() and bool(name.strip()) and not BOOKKEEPING.fullmatch(name)


def is_builtin(name):
    return name in vars(builtins) or name in PROVIDED


class Variables:
    def __init__(self, shell, disk):
        self.shell, self.namespace = shell, shell.user_ns
        self.ever_changed = set()  # the names that this interpreter's runs have changed in the log, <cwd> included
        self.is_installed = functools.cache(disk.is_installed)
        self.additions = Additions()
        self.displays = Displays()
        self.snapshots = {}
        self.refresh(set(), set())

    def refresh(self, used, stored):
        """Takes new snapshots. A large value keeps its last, unless it shares a part with one that was used."""
        old, values, taken = self.snapshots, self.current(), {}
        touched = {old[name] for name in (used | stored) & old.keys()}
        if idle := {snapshot for snapshot in old.values() if snapshot.size > LARGE} - touched:
            parts = set().union(*(snapshot.parts for snapshot in {old[name] for name in used & old.keys()}))
            idle = {snapshot for snapshot in idle if not parts or parts.isdisjoint(snapshot.parts)}

        for name, value in values.items():
            if old.get(name) in idle and old[name].identity == identity(value):
                taken[identity(value)] = old[name]
        for value in values.values():
            if identity(value) not in taken:
                taken[identity(value)] = self.snapshot(value)
        self.snapshots = {name: taken[identity(value)] for name, value in values.items()}

    def snapshot(self, value, stand_ins=None):
        return Snapshot(value, self.namespace, self.is_installed, stand_ins or {})

    def current(self):
        return {name: value for name, value in list(self.namespace.items()) if self.is_mine(name, value)}

    def is_mine(self, name, value):
        if name in ("_", "__", "___") and type(value) is str and not value:  # as IPython first sets them
            return False
        if name in (*PROVIDED, "In", "Out", "__", "___"):
            return not self.is_from_ipython(name, value)
        return is_name(name) and not HISTORY.fullmatch(name)

    def is_from_ipython(self, name, value):
        return name in self.shell.user_ns_hidden and self.shell.user_ns_hidden[name] is value


class VariableUse:
    def __init__(self, variables):
        self.variables, self.namespace, self.additions = variables, variables.namespace, variables.additions
        self.before = variables.snapshots
        self.called = set()  # the identities of the code of the notebook's functions that ran
        self.reads, self.stored = set(), set()
        self.defaults = set()  # the built-ins that it used, since no variable had their names
        self.intact = None  # a variable whose value was unchanged when the last statement ended by replacing it
        self.assumed = {}  # what unwatched code may have stored, and whether it must have unless it failed
        self.executed = []
        self.star_imports = []
        self.scripts = []  # the variables of the scripts that %run copies to the notebook

    def note(self, action, name):
        if action == LOAD_ALL:
            for each in self.before:
                self.note(LOAD, each)
        elif action == ASSIGN_INTO:
            if issubclass(type(value := self.namespace.get(name)), types.ModuleType):
                self.additions.note_assignment(value, self.executed[-1])
        elif action == IMPORT:
            self.additions.note_import(name.module)
        elif action == STORE_ALL:
            self.star_imports.append(name)
        elif is_name(name):
            if action in (LOAD, DELETE) or (action == MENTION and (name in self.before or is_builtin(name))):
                if name not in self.stored and not self.is_replaced(name):
                    self.read(name)
            if action == STORE or (action == DELETE and name in self.namespace):
                self.stored.add(name)

    def is_replaced(self, name):
        value = self.namespace.get(name)
        return name in self.namespace and self.variables.is_mine(name, value) and not self.is_same(name, value)

    def has_set(self, name):
        """Even if the code that did so wasn't watched."""
        return name in self.stored or self.assumed.get(name) or self.is_replaced(name)

    def is_same(self, name, value):
        return name in self.before and self.before[name].identity == identity(value)

    def is_known(self, name):
        return name in self.before or name in self.variables.ever_changed

    def read(self, name):
        if (variable := name.partition("[")[0]) in self.before:  # The user may have an Out of her own.
            is_new = variable not in self.reads
            self.reads.add(variable)
            if is_new and self.before[variable].identity == identity(self.namespace):  # It's a saved globals().
                self.note(LOAD_ALL, None)
        elif (displayed := self.variables.displays.meant_by(name)) is not None:
            self.reads.update(displayed)
        elif self.is_known(name) or not is_builtin(name):
            self.reads.add(name)
        else:
            self.defaults.add(name)

    def before_last_store(self, name):
        """Keeping the old value to look at later could delay what it does when it's dropped."""
        old, value = self.before.get(name), self.namespace.get(name)
        if name in self.reads and self.is_same(name, value) and old.size <= LARGE and not old.opaque:
            if not old.is_fixed() and self.variables.snapshot(value).digest == old.digest:
                self.intact = name

    def assume(self, code, loaded, skipped, stored):
        """Takes in code that wasn't watched, and that ran after the names in `stored` had been set."""
        for name in (self.before.keys() | loaded if names(code, LOAD_ALL) else loaded) - stored:
            is_ipythons = is_name(name) and name.partition("[")[0] in self.variables.shell.user_ns_hidden
            if self.is_known(name) or is_ipythons or is_builtin(name):
                self.read(name)
        for name in names(code, STORE) & self.before.keys():
            self.assumed[name] = self.assumed.get(name) or name not in skipped
        for action in (ASSIGN_INTO, IMPORT, STORE_ALL):
            for name in names(code, action):
                self.note(action, name)

    def end_statement(self):
        """A star import or %run sets many variables at once, perhaps to the values that they had."""
        for module in filter(None, map(sys.modules.get, self.star_imports)):
            public = [name for name in vars(module) if not name.startswith("_")]
            self.stored.update(self.namespace.keys() & vars(module).get("__all__", public))
        for script in self.scripts:
            self.stored.update(name for name in script.keys() & self.namespace if script[name] is self.namespace[name])
        self.star_imports, self.scripts = [], []
        self.stored.update(filter(self.is_replaced, self.assumed))

    def used(self):
        return {self.before[name] for name in self.reads & self.before.keys()}

    def functions(self):
        """The code of those that the run has defined, or could have reached through what it read."""
        held = [code for used in self.used() for code in used.functions.values()]
        return [inner for code in held + self.executed for inner in nested(code) if inner.co_name != "<module>"]

    def words(self):
        """The names and strings in the code that the run may have run."""
        codes = self.executed + self.functions()
        return {word for code in codes for word in code.co_names + code.co_consts if type(word) is str}

    def finish(self, count, has_failed, modules, files):
        """Returns the outcome of IPython's run `count`, given the surveys of the user's modules and files."""
        # These reads come before the new snapshots, since a large value only gets one if it was used.
        self.reads |= modules.reads
        self.read_called_functions()
        self.store_assumed(has_failed)
        self.variables.refresh(self.reads, self.stored | modules.grown)
        before, after = self.before, self.variables.snapshots

        # Setting a variable can depend on what it held. Dropping a file flushes what earlier runs wrote through it.
        assigned, dropped = self.assigned(after), self.dropped_files(after)
        self.reads.update(name for name, old in dropped.items() if old.writable & files.filled)
        self.reads |= self.additions.keeping_submodules(assigned - modules.set_afresh)
        self.reads |= self.additions.keeping_assignments(assigned & before.keys(), after)

        # Dropping a file also counts as touching it, since that decides when its other holders will flush it.
        touched = [*self.used(), *dropped.values()]
        alterations = Alterations(self.variables, before, touched, self.additions.assigned_into(), modules)
        outcome = self.outcome(assigned | self.displayed(count, assigned), alterations, has_failed)
        self.additions.end_run(assigned)
        return outcome

    def read_called_functions(self):
        """A package can call a function that it was given earlier, as IPython does with a user's magic."""
        if unexplained := self.called.difference(map(identity, self.functions())):
            self.reads.update(name for name, old in self.before.items() if unexplained & old.functions.keys())

    def store_assumed(self, has_failed):
        """If one of these has the value that it had, there's no telling whether it was set again. So it's read too."""
        self.reads.update(name for name in self.assumed.keys() - self.stored if has_failed or not self.assumed[name])
        self.stored.update(self.assumed)

    def assigned(self, after):
        """The variables that the run was seen to set or delete, and those that have new values."""
        seen = {name for name in self.stored if is_name(name) and not HISTORY.fullmatch(name)}
        before = self.before
        return seen | {name for name in after if name not in before or before[name].identity != after[name].identity}

    def dropped_files(self, after):
        """The variables that held a file open for writing, and that the run has set anew or deleted."""
        def is_kept(name, old):
            new = after.get(name)  # A new value may have been given the old one's identity.
            return new and new.identity == old.identity and (new.writable == old.writable or name not in self.stored)

        return {name: old for name, old in self.before.items() if old.writable and not is_kept(name, old)}

    def displayed(self, count, assigned):
        """The names under which IPython has kept what the run displayed, and its mark."""
        for name in assigned & self.namespace.keys():
            if re.fullmatch(r"_\d+", name) and self.variables.is_from_ipython(name, value := self.namespace[name]):
                mark = self.variables.displays.take_in(count, name)
                return {name, mark, "_"} if self.namespace.get("_") is value else {name, mark}
        return set()

    def outcome(self, assigned, alterations, has_failed):
        """Any other variable has vanished, as at a %reset, or has its old value, which may have been altered."""
        before, after, used = self.before, self.variables.snapshots, self.used()
        vanished = before.keys() - assigned - after.keys()
        altered = set(filter(alterations.is_altered, before.keys() - assigned - vanished))
        changes = assigned | vanished | altered

        # Only a variable shows what has been assigned into a module, so a run that imports one for that reads it.
        imported = self.additions.assigned_into() - {value.identity for value in used}
        reads = self.reads | {name for name in altered if before[name].identity in imported}
        reads |= vanished - {"_", *self.variables.displays.order}

        replaced = (reads & changes & before.keys()) - altered - {self.intact}
        held = [code for name in changes & after.keys() for code in after[name].functions.values()]
        return Outcome(
            reads,
            self.defaults,
            changes,
            holders=altered - reads,
            in_place=(altered & reads).union(filter(alterations.may_be_altered, replaced)),
            fixed={name for name in changes & after.keys() if after[name].is_fixed()},
            could_set=None if has_failed else settable(self.executed + held),  # A failed run has statements unseen.
            used=used,
            words=self.words(),
        )


class Alterations:
    """Which of the variables' old values a run has changed in place. It used or dropped those in `touched`."""

    def __init__(self, variables, before, touched, assigned_into, modules):
        self.variables, self.before, self.after = variables, before, variables.snapshots
        self.opaque = set().union(*(value.opaque for value in touched))  # These count as changed by any use.
        self.assigned_into = assigned_into
        self.grown, self.stand_ins = modules.grown, modules.stand_ins

    def is_altered(self, name):
        """For a value that's still in its variable."""
        old, new = self.before[name], self.after[name]
        if name in self.grown:  # A submodule that has merely been loaded is no change to what holds its package.
            new = self.variables.snapshot(self.variables.namespace[name], self.stand_ins)
        return old.digest != new.digest or not old.opaque.isdisjoint(self.opaque) or old.identity in self.assigned_into

    def may_be_altered(self, name):
        """For a variable that the run has set or deleted. An old value that wasn't seen to go may have been."""
        old, new = self.before[name], self.after.get(name)
        return not old.is_fixed() and (new is None or new.identity != old.identity or self.is_altered(name))
