"""What compiled code would do with the notebook's variables."""
import collections, dis, functools, inspect, itertools, re, types

LOAD, STORE, DELETE = "load", "store", "delete"
MENTION = "mention"  # It may be looked up by its name in a string.
IMPORT = "import"  # The name is an Import.
IMPORT_BY_CALL = "import by call"  # The same for import_module, whose calls are seen if they're watched.
ASSIGN_INTO = "assign into"  # as in name.a.b = 1 or name.a["b"] = 1
LOAD_ALL = "load all"
STORE_ALL = "store all"  # The name is a module's, as in `from name import *`.

# In a class's body, or under exec, a name may belong to the frame and not to the notebook.
Use = collections.namedtuple("Use", "action name may_be_local", defaults=[False])

# A relative module keeps its dots. The item is what follows `from module import`, if anything.
Import = collections.namedtuple("Import", "module item variable", defaults=[None, None])
ANY_MODULE = "*"  # for a name that's worked out
STAR, WHOLE = "*", ""  # The second is the item of a call, which returns the module itself.

IMPORTERS = {"__import__": IMPORT, "import_module": IMPORT_BY_CALL}
ACTIONS = {"LOAD": LOAD, "STORE": STORE, "DELETE": DELETE}
MAGICS_THAT_TAKE_NAMES = {"store", "pinfo", "pinfo2", "pdoc", "pdef", "psource", "save", "page"}

# Code that names one of these may set a variable that it doesn't name.
INDIRECT = set("""
    exec eval get_ipython user_ns globals locals vars __main__ modules f_globals f_locals __globals__
""".split())


def instructions(code):
    """By the offset where each begins, which is that of its first prefix."""
    found, start = {}, None
    for instruction in dis.get_instructions(code):
        start = instruction.offset if start is None else start
        if instruction.opname != "EXTENDED_ARG":
            found[start], start = instruction, None
    return found


@functools.lru_cache(maxsize=4096)
def uses(code):
    """Maps an offset to what its instruction does with variables, if anything."""
    steps = [step for step in instructions(code).items() if step[1].opname not in ("PRECALL", "PUSH_NULL")]
    texts = {constant for constant in code.co_consts if isinstance(constant, str)}
    if "run_line_magic" in code.co_names and texts & MAGICS_THAT_TAKE_NAMES:
        mention = r"\w+"
    else:
        mention = r"@(\w+)" if {"query", "eval"} & set(code.co_names) else None  # as in df.query("cm < @limit")

    found, module = {}, None
    for at, (offset, step) in enumerate(steps):
        verb, _, scope = step.opname.partition("_")
        ahead = [following for _, following in steps[at + 1:at + 8]]
        here = []
        if verb in ACTIONS and scope in ("NAME", "GLOBAL"):
            name = step.argval
            if verb == "LOAD" and name == "Out" and type(number := use_of_item(ahead).name) is int:
                name = f"Out[{number}]"
            here.append(Use(ACTIONS[verb], name, scope == "NAME"))
            next_names = " ".join(following.opname for following in ahead)
            if verb == "LOAD" and re.match(r"(LOAD_ATTR )*(STORE_ATTR|LOAD_\w+ STORE_SUBSCR)", next_names):
                here.append(Use(ASSIGN_INTO, name, scope == "NAME"))
            getters = ("globals", "locals", "vars", "dir") if scope == "NAME" else ("globals",)
            if verb == "LOAD" and step.argval in getters and (ahead[0].opname, ahead[0].arg) == ("CALL", 0):
                here.append(use_of_item(ahead[1:]))
        elif step.opname == "LOAD_ATTR" and step.argval in ("user_ns", "user_global_ns"):
            here.append(use_of_item(ahead))
        elif step.opname == "LOAD_CONST" and mention and isinstance(step.argval, str):
            here += [Use(MENTION, name) for name in re.findall(mention, step.argval)]
        elif step.opname == "IMPORT_NAME":
            dots, items = (earlier.argval for _, earlier in steps[at - 2:at])
            module = "." * dots + step.argval
            following = (steps[later][1] for later in range(at + 1, len(steps)))
            stores = (operands(later)[0] for later in following if later.opname.startswith("STORE_"))
            if not items and "." in module and ahead[0].opname != "IMPORT_FROM":  # Its variable gets the package.
                made = [Import(module), Import(module.partition(".")[0], None, next(stores))]
            else:
                made = [Import(module, item, None if item == STAR else next(stores)) for item in items or [None]]
            here += [Use(IMPORT, wanted) for wanted in made]
        elif step.opname == "IMPORT_STAR" or step.argrepr == "INTRINSIC_IMPORT_STAR":
            here.append(Use(STORE_ALL, module))
        if verb == "LOAD" and scope in ("NAME", "GLOBAL", "ATTR", "METHOD") and step.argval in IMPORTERS:
            called = module_named(ahead)
            returned = called.partition(".")[0] if step.argval == "__import__" else called
            here += [Use(IMPORTERS[step.argval], wanted) for wanted in (Import(called), Import(returned, WHOLE))]
        if here:
            found[offset] = here
    return found


def operands(step):
    """Python 3.13 has instructions that name two locals."""
    return step.argval if type(step.argval) is tuple else (step.argval,)


@functools.lru_cache(maxsize=4096)
def paths(code):
    """Each load of a name, as its offset, a path such as ("src", "data", "load"), and whether it may be a global."""
    steps, found = list(instructions(code).items()), []
    for at, (offset, step) in enumerate(steps):
        if re.search("LOAD_(NAME|GLOBAL|FAST|DEREF|CLASSDEREF|FROM_DICT)", step.opname):
            following = (steps[later][1] for later in range(at + 1, len(steps)))
            taken = itertools.takewhile(lambda later: later.opname.endswith(("_ATTR", "_METHOD")), following)
            *others, name = operands(step)
            is_global = step.opname.endswith(("NAME", "GLOBAL", "GLOBALS"))
            found += [(offset, (other,), False) for other in others]
            found.append((offset, (name, *(later.argval for later in taken)), is_global))
        for use in uses(code).get(offset, ()):
            if use.action in (LOAD, MENTION) and use.name != step.argval:  # as in globals()["src"]
                found.append((offset, (use.name,), True))
    return found


def use_of_item(ahead):
    """What's done with globals() or Out. Unless that's plain from the next instructions, it may be anything."""
    match [step.opname for step in ahead[:2]]:
        case ["LOAD_CONST", "BINARY_SUBSCR"]:
            return Use(LOAD, ahead[0].argval)
        case ["LOAD_CONST", "STORE_SUBSCR"]:
            return Use(STORE, ahead[0].argval)
    return Use(LOAD_ALL, None)


def module_named(ahead):
    """Which module a call would import, from the instructions that follow its function's."""
    match [step.opname for step in ahead[:2]], ahead[0].argval:
        case ["LOAD_CONST", "CALL"], str(module):
            return module
    return ANY_MODULE


def names(code, *actions):
    return {use.name for found in uses(code).values() for use in found if use.action in actions}


def imports_in(code, *actions):
    """In order."""
    return [use.name for found in uses(code).values() for use in found if use.action in actions]


def last_store(code):
    """The offset and the name, if the last thing that a statement does is to set or delete a variable."""
    for offset, step in reversed(instructions(code).items()):
        if step.opname not in ("LOAD_CONST", "RETURN_VALUE", "RETURN_CONST"):
            return (offset, step.argval) if step.opname in ("STORE_NAME", "DELETE_NAME") else (None, None)


def nested(code):
    """The code, and that of each function or class that it defines."""
    yield code
    for constant in code.co_consts:
        if isinstance(constant, types.CodeType):
            yield from nested(constant)


def settable(codes):
    """The variables that these could set or delete on any inputs, with "*" for any at all.

    It's None if they leave a way for later cells to set one, such as a function with `global`.
    """
    found = set()
    for code in (inner for outer in codes for inner in nested(outer)):
        is_indirect = names(code, STORE_ALL) or not INDIRECT.isdisjoint(code.co_names)
        stored = {"*"} if is_indirect else names(code, STORE, DELETE)
        if names(code, LOAD_ALL) or (stored and code.co_flags & inspect.CO_OPTIMIZED):
            return None
        found |= stored
    return found


def successors(code):
    """Maps each offset to those that may run next. None stands for returning."""
    steps, handlers, found = instructions(code), dis.Bytecode(code).exception_entries, {}
    for (offset, step), following in zip(steps.items(), [*list(steps)[1:], None]):
        found[offset] = [handler.target for handler in handlers if handler.start <= offset < handler.end]
        if step.opcode in dis.hasjrel:
            found[offset].append(step.argval)
        if step.opname in ("RETURN_VALUE", "RETURN_CONST"):
            found[offset].append(None)
        elif not step.opname.startswith(("JUMP_FORWARD", "JUMP_BACKWARD", "RAISE", "RERAISE")):
            found[offset].append(following)
    return found


@functools.lru_cache(maxsize=256)
def imports_before(code):
    """Maps each offset to the imports that are on every way to it. None stands for returning."""
    after, found, waiting = successors(code), {0: frozenset()}, [0]
    while waiting:
        done = found[offset := waiting.pop()]
        if made := [use.name for use in uses(code).get(offset, ()) if use.action == IMPORT]:
            done = done.union(made)
        for following in after.get(offset, ()):
            if following not in found or not found[following] <= done:
                found[following] = found[following] & done if following in found else done
                waiting.append(following)
    return found


def sure_imports(code):
    return imports_before(code).get(None, ())


def needed_from(code, start):
    """The names that the code may load from `start` on before it stores them, and those that it may not store."""
    after, loaded, skipped = successors(code), set(), set()
    for name in names(code, LOAD, MENTION, DELETE, STORE):
        reached, waiting = set(), [max(offset for offset in after if offset <= start)]
        while waiting:
            offset = waiting.pop()
            actions = {use.action for use in uses(code).get(offset, ()) if use.name == name}
            if offset is None:
                skipped.add(name)
            elif offset not in reached and STORE not in actions:
                if actions:
                    loaded.add(name)
                reached.add(offset)
                waiting += after[offset]
    return loaded, skipped
