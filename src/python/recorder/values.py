"""Snapshots of values, to tell whether they've been changed in place.

Taking one mustn't change what cells compute. So it calls no method that the user could have written,
and keeps no value alive that might do something, such as flush a file, when it's dropped.
"""
import array, builtins, collections, functools, gc, hashlib, io, itertools, marshal, random, sys, types, weakref

from .disk import inode_of

# As good as id(), which raises an audit event at each call.
identity = object.__hash__
about = type.__getattribute__

LARGE = 100_000  # objects, where 100 bytes of a buffer count as one

# These lists are of types written in C. Any other such type can't be inspected.
CONTAINERS = {"list", "tuple", "set", "frozenset", "dict", *(
    f"collections.{name}" for name in ("deque", "defaultdict", "OrderedDict")
)}
WRAPPERS = set("""
    object method builtin_function_or_method builtin_method method-wrapper cell property staticmethod classmethod
    slice mappingproxy dict_keys dict_values dict_items types.SimpleNamespace functools.partial
    functools._lru_cache_wrapper operator.itemgetter operator.attrgetter operator.methodcaller
""".split())
CONSTANTS = set("""
    range code getset_descriptor member_descriptor method_descriptor classmethod_descriptor wrapper_descriptor
    _collections._tuplegetter collections._tuplegetter types.GenericAlias types.UnionType re.Pattern re.Match
    _struct.Struct decimal.Decimal datetime.date datetime.time datetime.datetime datetime.timedelta
    datetime.timezone zoneinfo.ZoneInfo numpy.number numpy.bool numpy.bool_ numpy.character numpy.datetime64
    numpy.dtype numpy.ufunc numpy._ArrayFunctionDispatcher
""".split())

# These lead into the interpreter, whose state changes with every run.
MACHINERY = set("""
    frame traceback logging.Manager traitlets.config.configurable.Configurable ipykernel.iostream.OutStream
    _frozen_importlib.ModuleSpec _frozen_importlib_external._NamespacePath
""".split())

# Their values fill caches when they're merely looked at, and leave those out of what they pickle.
# Other packages aren't asked, since pickling may have effects.
CACHING_PACKAGES = ("pathlib.", "pandas.", "pyarrow.")


def scope_of(module):
    """Unlike vars(), this doesn't wake a module that loads lazily."""
    return object.__getattribute__(module, "__dict__") if issubclass(type(module), types.ModuleType) else {}


def is_my_scope(scope, is_installed):
    path, folders = scope.get("__file__"), scope.get("__path__")
    if type(path) is str:
        return not is_installed(path)
    if full_name(type(folders)) == "_frozen_importlib_external._NamespacePath":  # It has no __init__.py.
        return not all(map(is_installed, folders._path))
    return scope.get("__name__") in (None, "__main__")


def full_name(kind):
    return f"{about(kind, '__module__')}.{about(kind, '__qualname__')}".removeprefix("builtins.")


def native_base(kind):
    """The nearest class with fields that Python code didn't declare."""
    while (base := about(kind, "__base__")) is not None:
        members = about(kind, "__dict__")
        declared = sum(type(member) is types.MemberDescriptorType for member in members.values())
        fields = declared if "__slots__" in members else 0
        fields += sum(bool(about(kind, at)) > bool(about(base, at)) for at in ("__dictoffset__", "__weakrefoffset__"))
        is_python = about(kind, "__flags__") & 0x300 == 0x200  # It's on the heap, and isn't immutable.
        if about(kind, "__basicsize__") - about(base, "__basicsize__") > 8 * fields * is_python:
            break
        kind = base
    return kind


def by_type(values):
    """Returns a hash of the values' types in order, and the values in groups of one type."""
    keys = tuple(map(type, values))
    if any(about(meta, "__hash__") is not identity for meta in set(map(type, keys))):
        keys = tuple(map(identity, keys))
    if len(set(keys)) == 1:
        return hash(keys), [values]
    groups = collections.defaultdict(list)
    for key, value in zip(keys, values):
        groups[key].append(value)
    return hash(keys), groups.values()


class Snapshot:
    """`stand_ins` has dicts to go through in place of others, by the others' identities."""

    def __init__(self, value, namespace, is_installed, stand_ins):
        self.identity = identity(value)
        self.size = 0
        self.parts = array.array("q")  # the identities of all that could change in it
        self.opaque = set()  # those of the parts that can't be inspected
        self.constants = []  # These are kept, so that no other value can be given one's identity.
        self.functions = {}  # the code of the notebook's functions that it holds, by its identity
        self.other_functions = []  # that of the functions of the user's modules and scripts
        self.modules = set()  # the names of the user's modules that it leads to
        self.wrapped_modules = set()  # those of them that are inside another value, and not just a module's global
        self.readable, self.writable = set(), set()  # the inodes of the files that it has open
        self.digest = Inspection(self, namespace, is_installed, stand_ins).digest_of(value)

    def is_fixed(self):
        """Whether it has nothing that could be changed in place, apart from installed packages."""
        return len(self.parts) == len(self.constants) and not self.opaque


class Inspection:
    """Goes through a value a level at a time, so that the loops over a million rows run in C."""

    def __init__(self, snapshot, namespace, is_installed, stand_ins):
        self.snapshot, self.namespace, self.is_installed, self.stand_ins = snapshot, namespace, is_installed, stand_ins
        self.summary = hashlib.sha256()
        self.pickled = []
        self.scopes = {}  # of the user's modules, by their names
        self.mentions = collections.Counter()  # of those modules themselves, by their identities
        shared = [namespace, vars(builtins), sys.modules, sys.__stdout__, sys.__stderr__, random.random.__self__]
        self.seen = set(map(identity, shared))

    def digest_of(self, value):
        self.is_lasting = True
        self.walk([value])

        # What's made for pickling is new each time, so its identity means nothing.
        self.is_lasting, done = False, 0
        while rest := self.pickled[done:]:
            done += len(rest)
            self.walk(rest)
        self.find_modules(value)
        return self.summary.digest()

    def find_modules(self, value):
        self.snapshot.modules = set(self.scopes)
        if self.mentions:
            scopes = [self.stand_ins.get(identity(scope), scope) for scope in self.scopes.values()]
            bound = itertools.chain([value], *(list(scope.values()) for scope in scopes))
            wrapped = self.mentions - collections.Counter(map(identity, bound))
            self.snapshot.wrapped_modules = {name for name in self.scopes if identity(sys.modules.get(name)) in wrapped}

    def add(self, plain):
        self.summary.update(marshal.dumps(plain, 2))  # Later versions depend on reference counts.

    def walk(self, level):
        while level:
            self.snapshot.size += len(level)
            order, groups = by_type(level)
            self.add(order)
            level = []
            for group in groups:
                try:
                    level += self.visit(type(group[0]), group)
                except MemoryError:
                    raise
                except Exception:
                    self.snapshot.opaque.update(map(identity, group))

    def visit(self, kind, group):
        """Sums up values of one type, and returns what they hold."""
        if kind is str or kind is bytes:
            self.add(hash(tuple(group)))
            return []
        if any(kind is plain for plain in (int, float, bool, complex, types.NoneType)):
            self.add(group)
            return []

        identities = array.array("q", map(identity, group))
        if self.is_lasting:
            self.summary.update(identities)
        bases = set(map(full_name, about(kind, "__mro__")))
        if bases & MACHINERY:
            return []

        fresh = dict(zip(identities, group))
        for known in self.seen.intersection(fresh):
            del fresh[known]
        self.seen.update(fresh)
        if issubclass(kind, (type, types.ModuleType)):
            fresh = {key: value for key, value in fresh.items() if self.is_mine(value)}
        if kind is not tuple:
            self.snapshot.parts.extend(fresh)
        if issubclass(kind, types.ModuleType):
            for module in filter(self.is_mine, group):
                self.mentions[identity(module)] += 1
                self.come_to(scope_of(module))
        fresh.update((key, stand_in) for key, stand_in in self.stand_ins.items() if key in fresh)

        group = list(fresh.values())
        if not group:
            return []
        if full_name(kind).startswith(CACHING_PACKAGES):
            self.pickled += [value.__reduce_ex__(4) for value in group]
            return []

        # The attributes come first, since asking for a __dict__ can move them into it.
        attributes = self.attributes(kind, group)
        if "logging.Logger" in bases:
            self.pass_over_level_caches(attributes)
        return attributes + self.contents(kind, native_base(kind), group)

    def pass_over_level_caches(self, loggers):
        """Any message may fill a logger's cache. It only repeats the levels, and that of logging.disable()."""
        self.seen.update(identity(logger.get("_cache")) for logger in loggers)
        self.add(sys.modules["logging"].root.manager.disable)

    def is_mine(self, value):
        """Whether a class or a module is the user's."""
        if issubclass(type(value), type):
            name = about(value, "__module__")
            return name == "__main__" or (name in sys.modules and self.is_mine(sys.modules[name]))
        return is_my_scope(scope_of(value), self.is_installed)

    def come_to(self, scope):
        if type(name := scope.get("__name__")) is str:
            self.scopes[name] = scope

    def attributes(self, kind, group):
        for base in () if issubclass(kind, type) else about(kind, "__mro__"):
            getter = about(base, "__dict__").get("__dict__")
            if type(getter) in (types.GetSetDescriptorType, types.MemberDescriptorType):
                return list(map(getter.__get__, group))
        return []

    def contents(self, kind, native, group):
        name = full_name(native)
        if name in CONTAINERS:
            self.summary.update(array.array("q", map(native.__len__, group)))
            keys = itertools.chain.from_iterable(map(dict.keys, group)) if issubclass(native, dict) else []
            return [*keys, *gc.get_referents(*group)]
        if name in WRAPPERS or issubclass(native, (BaseException, types.ModuleType)):
            return gc.get_referents(*group)
        is_compiled_function = "cython_function" in name  # Each version of Cython has a type of its own.
        if CONSTANTS.isdisjoint(map(full_name, about(native, "__mro__"))) and not is_compiled_function:
            return [kind, *(part for value in group for part in self.contents_of_one(native, name, value))]

        if self.is_lasting and kind is native:
            self.snapshot.constants += group
        else:
            self.add(list(map(native.__repr__, group)))
        return [] if kind is native else [kind]

    def contents_of_one(self, native, name, value):
        if issubclass(native, type):
            caches = ("__slotnames__", "__annotations__", "_abc_impl")
            members = [member for member in about(value, "__dict__").items() if member[0] not in caches]
            return [*itertools.chain(*members), *about(value, "__bases__")]

        match name:
            case "int" | "float" | "complex" | "str" | "bytes":
                return native.__getnewargs__(value)
            case "function":
                scope = value.__globals__ if is_my_scope(value.__globals__, self.is_installed) else None
                if value.__globals__ is self.namespace:
                    self.snapshot.functions[identity(value.__code__)] = value.__code__
                elif scope is not None:
                    self.snapshot.other_functions.append(value.__code__)
                    self.come_to(scope)
                return [value.__code__, value.__defaults__, value.__kwdefaults__, value.__closure__, scope]
            case "bytearray" | "array.array":
                return self.add_buffer(value)
            case "memoryview":
                return [value.obj]
            case "numpy.ndarray":
                plain, base = native.view(value, native), native.base.__get__(value)
                self.add([plain.shape, plain.strides, str(plain.dtype)])
                if plain.dtype.hasobject:
                    columns = [plain[field] for field in plain.dtype.names] if plain.dtype.names else [plain]
                    return [base, *itertools.chain(*(column.ravel().tolist() for column in columns))]
                return self.add_buffer(plain.tobytes("A")) if base is None else [base]
            case "_random.Random":
                self.add(native.getstate(value))
            case "_io.StringIO" | "_io.BytesIO":
                self.add(hash((native.getvalue(value), native.tell(value))))
            case "_thread.lock" | "_thread.RLock":
                self.add(native.__repr__(value))
            case "weakref.ReferenceType":
                return [weakref.ref.__call__(value)]
            case _:
                if native is io.FileIO and not native.closed.__get__(value):
                    if native.readable(value):
                        self.snapshot.readable.add(inode_of(native.fileno(value)))
                    if native.writable(value):
                        self.snapshot.writable.add(inode_of(native.fileno(value)))
                self.snapshot.opaque.add(identity(value))
                return gc.get_referents(value)
        return []

    def add_buffer(self, buffer):
        with memoryview(buffer) as view:
            self.snapshot.size += view.nbytes // 100
            self.add(view.nbytes)
            self.summary.update(view)
        return []
