# IPython is used if it's installed, so that magics such as %time work.
import sys

# As in Jupyter, the working folder comes after the standard library and before other packages.
paths = [path for path in sys.path if path]
at = next((at for at, path in enumerate(paths) if path.endswith("-packages")), len(paths))
sys.path[:] = paths[:at] + [""] + paths[at:]

import ast, json, os, re, traceback, types

folder = sys.argv.pop()
try:
    from IPython.core.interactiveshell import InteractiveShell
except ImportError:
    sys.modules["__main__"] = cells = types.ModuleType("__main__")
    variables = vars(cells)

    def is_shown(last, code):
        rest = code.encode().splitlines()[last.end_lineno - 1][last.end_col_offset:]
        return isinstance(last, ast.Expr) and not rest.lstrip().startswith(b";")

    def execute(code, label, output):
        body = ast.parse(code, label).body
        shown = [body.pop()] if body and is_shown(body[-1], code) else []
        exec(compile(ast.Module(body, []), label, "exec"), variables)
        exec(compile(ast.Interactive(shown), label, "single"), variables)
else:
    # Magics such as %%time and %run only show an error, and don't pass it on.
    errors = []

    class Shell(InteractiveShell):
        def enable_gui(self, gui=None): pass
        def showsyntaxerror(self, *args, **options): errors.append(sys.exc_info()[1])

        def showtraceback(self, exc_tuple=None, *args, **options):
            if exc_tuple:  # A value couldn't be displayed, which doesn't stop its cell.
                traceback.print_exception(*exc_tuple)
            else:
                errors.append(sys.exc_info()[1])

    shell = Shell.instance(ipython_dir=folder)
    variables = shell.user_ns

    def execute(code, label, output):
        # These decide which Out[n] a value becomes, and whether a semicolon hides it.
        shell.execution_count += output - shell.displayhook.prompt_count
        shell.history_manager.input_hist_parsed[:] = [shell.transform_cell(code)]
        errors.clear()
        shell.run_cell(code).raise_error()
        if errors:
            raise errors[0]

with open(os.path.join(folder, "steps.json")) as file:
    log_folder, steps = json.load(file)

# These patterns match what may differ in a message: an address, and a folder that begins a path.
# The working folder is taken now, since a cell may change it.
varying = [r"(?<!\d)0x[0-9a-fA-F]+"]
if log_folder:
    varying.append("|".join(
        rf"(?<![\w.~-])(?:{re.escape(os.path.join(path, ''))}|{re.escape(path)}(?![\w/-]|\.\w))"
        for path in dict.fromkeys([log_folder, os.getcwd()])
    ))


# Turns the log's message into a pattern. Replacing the folders in both messages would go wrong when
# one folder is inside the other.
def is_same_message(logged, line):
    def widen(found):
        return f"(?:{varying[found.lastindex - 1]})" if found.lastindex else re.escape(found[0])

    pattern = re.sub("".join(f"({part})|" for part in varying) + ".", widen, logged.strip())
    return re.fullmatch(pattern, line) is not None


def ending(kind, message):
    return f"failed with {kind}: {message}" if message else f"failed with {kind}" if kind else "finished"


for step in steps:
    if "show" in step:
        name = step["show"]
        print(f"{name} = {variables[name]!r}" if name in variables else f"{name} is not defined")
        continue

    label, expected, message = f"run {step['run']}", step["fails"], step["message"]
    outcome, line, matches = None, None, expected is None
    try:
        execute(step["code"], label, step["output"])
    except BaseException as error:
        outcome = type(error).__name__
        if not outcome.isidentifier():  # as the recorder logs it
            outcome = "_" + re.sub(r"\W", "_", outcome, flags=re.ASCII)
        matches = outcome == expected
        if matches and message is not None:
            line = str(error).partition("\n")[0].strip()
            matches = is_same_message(message, line)
        if not matches:
            traceback.print_exc()

    # Going on after a different outcome could save a wrong result over the right one.
    if not matches:
        sys.exit(f"replay: {label} {ending(outcome, line)}, but in the log it {ending(expected, message)}")
    if outcome:
        print(f"replay: {label} failed with {outcome}, as it did in the log", file=sys.stderr)

# An exit code of 0 doesn't show that it got here, since a run may call os._exit(0).
os.mkdir(os.path.join(folder, "finished"))
