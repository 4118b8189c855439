"""The notebook's variables, and which of them one run reads and changes."""
import builtins, re, sys

from .bytecode import DELETE, LOAD, LOAD_ALL, MENTION, STORE, STORE_ALL

# As good as id(), which raises an audit event at each call.
identity = object.__hash__

# Python and IPython keep these up themselves.
BOOKKEEPING = re.compile(
    r"__(name|doc|file|cached|package|loader|spec|builtins?|annotations|warningregistry|nonzero)__"
)

# A replay can't repeat these. They're never logged as changed, so reading one brings a caution.
HISTORY = re.compile(r"_i{1,3}|_i\d+|_ih|_oh|_dh|_exit_code")

PROVIDED = ("get_ipython", "exit", "quit", "open")


def is_name(name):
    return type(name) is str and name.isprintable() and bool(name.strip()) and not BOOKKEEPING.fullmatch(name)


class Variables:
    def __init__(self, shell):
        self.shell, self.namespace = shell, shell.user_ns
        self.logged = set()  # those that a run of this interpreter has changed
        self.identities = {name: identity(value) for name, value in self.current().items()}

    def current(self):
        return {name: value for name, value in list(self.namespace.items()) if self.is_mine(name, value)}

    def is_mine(self, name, value):
        if name in ("_", "__", "___") and type(value) is str and not value:  # as IPython first sets them
            return False
        if name in (*PROVIDED, "In", "Out", "__", "___"):
            return not self.is_from_ipython(name, value)
        return is_name(name) and not HISTORY.fullmatch(name)

    def is_from_ipython(self, name, value):
        return name in self.shell.user_ns_hidden and self.shell.user_ns_hidden[name] is value


class VariableUse:
    def __init__(self, variables):
        self.variables, self.namespace = variables, variables.namespace
        self.before = variables.identities
        self.reads, self.stored = set(), set()
        self.star_imports = []
        self.scripts = []  # the variables of the scripts that %run copies to the notebook

    def note(self, action, name):
        if action == LOAD_ALL:
            for each in self.before:
                self.note(LOAD, each)
        elif action == STORE_ALL:
            self.star_imports.append(name)
        elif is_name(name):
            if action in (LOAD, DELETE) or (action == MENTION and name in self.before):
                if not self.is_replaced(name):
                    self.read(name)
            if action == STORE or (action == DELETE and name in self.namespace):
                self.stored.add(name)

    def is_replaced(self, name):
        value = self.namespace.get(name)
        return name in self.namespace and self.variables.is_mine(name, value) and not self.is_same(name, value)

    def is_same(self, name, value):
        return self.before.get(name) == identity(value)

    def is_known(self, name):
        return name in self.before or name in self.variables.logged

    def read(self, name):
        is_builtin = name in vars(builtins) or name in PROVIDED
        if name not in self.stored and (self.is_known(name) or not is_builtin):
            self.reads.add(name)

    def end_statement(self):
        """A star import or %run sets many variables at once, perhaps to the values that they had."""
        for module in filter(None, map(sys.modules.get, self.star_imports)):
            public = [name for name in vars(module) if not name.startswith("_")]
            self.stored.update(self.namespace.keys() & vars(module).get("__all__", public))
        for script in self.scripts:
            self.stored.update(name for name in script.keys() & self.namespace if script[name] is self.namespace[name])
        self.star_imports, self.scripts = [], []

    def finish(self):
        """Returns the names of the variables that were read, and of those that were changed."""
        values = self.variables.current()
        changes = {name for name in self.stored if is_name(name) and not HISTORY.fullmatch(name)}
        changes.update(name for name, value in values.items() if not self.is_same(name, value))
        altered = self.before.keys() - values.keys() - changes

        self.variables.identities = {name: identity(value) for name, value in values.items()}
        self.variables.logged |= changes | altered
        return self.reads | altered, changes | altered
