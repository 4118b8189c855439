"""The submodules that a run reaches through their package, as src.data, and so needs an import of."""
import collections, contextlib, functools, os, sys

from ..bytecode import IMPORT, LOAD_ALL, STAR, STORE_ALL, WHOLE, imports_before, imports_in, names, paths
from .known import absolute, is_package, scope_named
from ..values import identity


def possible_submodules(package):
    folders, found = scope_named(package)["__path__"], set()
    for folder in folders if type(folders) is list else getattr(folders, "_path", ()):
        with contextlib.suppress(OSError, TypeError):
            stems = (os.fsdecode(file).removesuffix(".py") for file in os.listdir(folder))
            found.update(f"{package}.{stem}" for stem in stems if stem.isidentifier() and not stem.startswith("__"))
    return found


class Ran:
    """Code that ran, or may have. Keeping its scope could delay what a value there does when it's dropped."""

    def __init__(self, code, scope, namespace, modules):
        self.code, self.package, self.is_from_cell = code, scope.get("__package__"), scope is namespace
        self.owner = modules.name_of_scope(scope)
        self.globals = {name: modules.name_of(scope[name]) for name in code.co_names if name in scope}
        self.loaders = set()  # the modules in whose loading it ran


class SubmoduleUse:
    """Its sets have the names of modules."""

    def __init__(self, modules, variables, parts):
        self.modules, self.variables, self.parts = modules, variables, parts
        self.ran = {}  # in this statement, by the code's identity
        self.needed = set()  # those that the run doesn't import itself, or not in time
        self.reached_by_attribute = set()  # all those on a path such as src.data.load, imported or not
        self.absent = set()  # those that it might have found, had they been imported
        self.followed = set()  # the variables whose use has been followed
        self.has_read_all = False  # as through globals()
        self.possible_submodules = functools.cache(possible_submodules)

    def note_code(self, code, scope, loaders=()):
        if identity(code) not in self.ran:
            self.ran[identity(code)] = Ran(code, scope, self.variables.namespace, self.modules)
        self.ran[identity(code)].loaders.update(loaders)

    def end_statement(self, notes, earlier, sure):
        """The run has imported the modules in `sure`. It had those in `earlier` by the time that it needed them."""
        modules, ran, self.ran = self.modules, self.ran.values(), {}
        if not any(map(is_package, modules)):
            return

        bound = collections.defaultdict(set)  # An import's variable may be a local, or be gone by now.
        for each in ran:
            for wanted in imports_in(each.code, IMPORT):
                bound[each.code.co_filename, wanted.variable].add(modules.bound_by(absolute(wanted, each.package)))
        for each in ran:
            self.follow_code(each, bound, earlier, sure)

        for wanted, _, loaders in notes:
            for name in modules.named_by(wanted):
                is_whole = wanted.item == WHOLE or (wanted.item == STAR and "__all__" not in scope_named(name))
                starts = modules[name].wraps | ({name} if is_whole and is_package(name) else set())
                loaded_with = {name} | modules.used_by([modules[name]])
                needs = set().union(*(modules[each].needed_submodules for each in loaded_with))
                self.need(self.take_whole(starts) | needs, loaders, sure | modules.imported_with([name]))

    def follow_code(self, ran, bound, earlier, sure):
        def imported(imports):
            named = (name for wanted in imports for name in self.modules.named_by(absolute(wanted, ran.package)))
            return self.modules.imported_with(named)

        self.has_read_all |= ran.is_from_cell and bool(names(ran.code, LOAD_ALL))
        own = [absolute(wanted, ran.package) for wanted in imports_in(ran.code, IMPORT)]
        for offset, path, is_global in paths(ran.code):
            part = self.parts.note_path(path) if ran.is_from_cell and is_global else None
            starts = [(name, path[1:]) for name in bound.get((ran.code.co_filename, path[0]), ())]
            for start, attributes in starts + (self.starts_of(ran, path) if is_global else []):
                if start in self.modules and (missing := self.follow(start, attributes, own)):
                    missing -= self.modules.imported_with([ran.owner, part])
                    missing -= imported(imports_before(ran.code).get(offset, ()))
                    self.need(missing, ran.loaders, earlier | (sure - imported(own)))

    def starts_of(self, ran, path):
        """The modules that a path from a global may start at, each with the attributes that are then taken."""
        root, variables = path[0], self.variables
        if ran.owner:
            return [(ran.owner, path)]
        if not ran.is_from_cell:  # A star import may have brought a script a package since it began.
            return [(ran.globals.get(root, root if names(ran.code, STORE_ALL) else None), path[1:])]
        if root not in variables.reads and not variables.has_set(root):
            return []
        self.followed.add(root)
        before, after = self.module_read_as(root), self.modules.name_of(variables.namespace.get(root))
        return [(name, path[1:]) for name in {before, after}]

    def module_read_as(self, variable):
        if variable in self.variables.reads and (old := self.variables.before.get(variable)):
            return next((name for name in old.modules if identity(sys.modules.get(name)) == old.identity), None)

    def follow(self, name, attributes, imports):
        """Returns the submodules on the way, apart from those that come with an earlier module on it."""
        missing, passed = set(), []
        for attribute in attributes:
            if attribute == "__dict__":
                break
            passed.append(name)
            self.reached_by_attribute.add(name)
            if self.modules.is_linked(inner := f"{name}.{attribute}"):
                missing |= {inner} - self.modules.imported_with(passed)
            elif is_package(name) and attribute not in scope_named(name):
                if not any(f"{wanted.module}.".startswith(f"{inner}.") for wanted in imports):
                    self.absent |= {inner} & self.possible_submodules(name)
            if (name := self.modules.name_of(scope_named(name).get(attribute))) is None:
                return missing
        return missing | (self.take_whole([name]) - self.modules.imported_with(passed))

    def take_whole(self, names):
        """There's no telling which submodules are used, so it needs them all."""
        in_hand = self.modules.in_hand_with(names)
        self.reached_by_attribute |= in_hand
        self.absent.update(*map(self.possible_submodules, filter(is_package, in_hand)))
        return set(filter(self.modules.is_linked, in_hand)) - self.modules.imported_with(names)

    def need(self, missing, loaders, imported):
        for loader in self.modules.keys() & loaders:
            self.modules[loader].needed_submodules |= missing
        self.needed |= missing - imported

    def finish(self, sure):
        """A variable may hold a module where no path shows it, or have been read in a way that no path does."""
        for variable in self.variables.reads & self.variables.before.keys():
            starts = self.variables.before[variable].wrapped_modules
            if self.has_read_all or variable not in self.followed:
                starts = starts | {self.module_read_as(variable)}
                self.parts.note_whole(variable)
            if starts := self.modules.keys() & starts:
                self.need(self.take_whole(starts), (), sure)
        self.absent -= self.modules.keys()
