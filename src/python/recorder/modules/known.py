"""What's known of the user's loaded modules, and how they lead to each other. This lasts from run to run."""
import functools, sys

from ..bytecode import ANY_MODULE, IMPORT, IMPORT_BY_CALL, STAR, imports_in, nested
from ..values import identity, is_my_scope, scope_of

# A module's state decides what a run reads if it imports the module again.
AS_LOADED = "as loaded"  # It reads the module's files.
CHANGED_BY_IMPORTER = "changed by importer"  # A run imported it and changed it, so it reads <state of NAME>.
CHANGED_OTHERWISE = "changed otherwise"  # It was changed through a variable, so it reads those that hold it.


def top_of(name):
    return name.partition(".")[0]


def parent_of(name):
    return name.rpartition(".")[0]


def scope_named(name):
    return scope_of(sys.modules.get(name))


def is_package(name):
    return "__path__" in scope_named(name)


def state_of(name):
    return f"<state of {name}>"


def import_of(name):
    """As a set, since only a submodule has such a name in the log."""
    return {f"<import of {name}>"} if "." in name else set()


def absolute(wanted, package):
    name = wanted.module.lstrip(".")
    if name == wanted.module or type(package) is not str:
        return wanted
    base = package.rsplit(".", len(wanted.module) - len(name) - 1)[0]
    return wanted._replace(module=f"{base}.{name}" if name else base)


class Module:
    """Its sets have the names of other modules."""

    def __init__(self, name, code):
        self.code = code  # None if it wasn't seen to run any, as a folder with no __init__.py doesn't
        self.scope, self.package = identity(scope_named(name)), scope_named(name).get("__package__")
        itself = sys.modules.get(name)  # If its package had another value of its name, `from` doesn't load it.
        self.is_hidden = scope_named(parent_of(name)).get(name.rpartition(".")[2], itself) is not itself
        self.sources = {}  # the files that loading it read, with their contents then

        # What happened as it loaded. The examples are its own text.
        self.always_imports = {parent_of(name)}  # those that importing it is sure to import
        self.built_on = set()  # those whose values it may have used, as in `from config import K`
        self.needed_submodules = set()  # those that it used without importing them, as in `import src; src.data.K`

        # What its values hold now.
        self.leads_to = set()  # those that they lead to in any way, even as a function does to its globals
        self.wraps = set()  # those of them that are inside a value, as in `box = [src]`, where no use can be followed

        # How it has changed since.
        self.changed_through = set()  # those that share a value with it, which a run changed without importing this one
        self.digest, self.version = None, 0  # when it was last looked at, and the number of changes so far
        self.state = AS_LOADED
        self.first_import = None  # if loading it involved a change, and importing it again may stand in for that

    def is_edited(self, look):
        return any(look(path) != contents for path, contents in self.sources.items())

    @functools.cached_property
    def all_imports(self):
        """Even those in its functions."""
        codes = nested(self.code) if self.code else ()
        return {absolute(wanted, self.package) for code in codes for wanted in imports_in(code, IMPORT, IMPORT_BY_CALL)}


class Modules(dict):
    """By name. Python links a submodule to its package as an attribute, but each is followed by itself."""

    def __init__(self, variables):
        self.variables, self.is_installed = variables, variables.is_installed
        self.parts_by_variable = {}  # such as src.data, for each variable that an import of its package last set

    def closure(self, names, step):
        found, waiting = set(), [*names]
        while waiting:
            if (name := waiting.pop()) in self and name not in found:
                found.add(name)
                waiting += step(self[name])
        return found

    def imported_with(self, names):
        return self.closure(names, lambda module: module.always_imports)

    def used_by(self, modules):
        def step(module):
            return module.always_imports | module.built_on

        return self.closure(set().union(*map(step, modules)), step)

    def callable_from(self, names):
        return self.closure(names, lambda module: module.built_on.union(*map(self.named_by, module.all_imports)))

    def in_hand_with(self, names):
        """To hold a package is to hold all its submodules."""
        children = {}
        for name in self:
            children.setdefault(parent_of(name), []).append(name)
        return self.closure(names, lambda module: [
            *module.changed_through, *(child for held in module.leads_to for child in children.pop(held, ()))
        ])

    def under(self, top):
        return [name for name in self if top_of(name) == top]

    def scope_for(self, code):
        """A script's globals are taken to be the notebook's, to which %run copies them."""
        for name, module in self.items():
            if module.code and module.code.co_filename == code.co_filename:
                return scope_named(name)
        return self.variables.namespace

    def name_of_scope(self, scope):
        name = scope.get("__name__")
        return name if type(name) is str and name in self and scope_named(name) is scope else None

    def name_of(self, value):
        return self.name_of_scope(scope_of(value))

    def bound_by(self, wanted):
        """The module that an import puts in its variable, if any."""
        return self.name_of(scope_named(wanted.module).get(wanted.item)) if wanted.item else wanted.module

    def is_linked(self, name):
        link = scope_named(parent_of(name)).get(name.rpartition(".")[2])
        return name in self and link is not None and link is sys.modules.get(name)

    def named_by(self, wanted):
        """The modules that an import takes something from, or takes whole."""
        if wanted.module == ANY_MODULE:
            return set(self)
        name, scope = wanted.module, scope_named(wanted.module)
        while name and name not in self and name in sys.modules:  # It may be compiled, in the user's package.
            name = parent_of(name)
        if wanted.item == STAR and type(scope.get("__all__")) in (list, tuple):
            return self.keys() & {name, *(f"{name}.{item}" for item in scope["__all__"] if type(item) is str)}
        inner = f"{name}.{wanted.item}"
        if inner in self and not self[inner].is_hidden and (self.is_linked(inner) or wanted.item not in scope):
            return {inner}
        return self.keys() & {name}

    def without_links(self, names):
        """Stand-ins for the scopes of these submodules' packages, by the scopes' identities."""
        found = {}
        for name in filter(self.is_linked, names):
            scope = scope_named(parent_of(name))
            if identity(scope) not in found:
                found[identity(scope)] = dict(scope)
            del found[identity(scope)][name.rpartition(".")[2]]
        return found

    def discover(self, top):
        """A folder with no __init__.py raises no event as it loads. Returns those that are new."""
        if not is_package(top) or not is_my_scope(scope_named(top), self.is_installed):
            return []
        found = [name for name in list(sys.modules) if top_of(name) == top and name not in self and is_package(name)]
        self.update((name, Module(name, None)) for name in found)
        return found

    def take_digests(self, names):
        """Returns those that have changed since the last time."""
        changed, stand_ins = set(), self.without_links(list(self))
        for name in names:
            if name not in sys.modules:  # It failed to load, or has been unloaded.
                del self[name]
                continue
            module, snapshot = self[name], self.variables.snapshot(sys.modules[name], stand_ins)
            if module.digest not in (None, snapshot.digest):
                module.version += 1
                changed.add(name)
            module.digest = snapshot.digest
            module.leads_to, module.wraps = snapshot.modules, snapshot.wrapped_modules
        return changed
