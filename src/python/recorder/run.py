"""One run, from its first statement to its entry in the log."""
import ast, contextlib, os, re, threading

from .bytecode import LOAD, MENTION, Import
from .copies import Descriptors, Protection, WorkingFolder
from .disk import Disk
from .files import FileUse, is_importer, spelled
from .logfile import Trouble
from .modules.known import Modules
from .modules.loads import LOADED_EVENT
from .modules.use import ModuleUse
from .shared import CWD, CWD_EVENTS, SharedUse
from .variables import Variables, VariableUse, is_name
from .watcher import Watcher

WORKER_EVENTS = ("os.fork", "_thread.start_new_thread", "_thread.start_joinable_thread")
PROGRAM_EVENTS = ("os.fork", "os.forkpty", "os.posix_spawn", "os.system", "subprocess.Popen")
EVENTS = {
    *FileUse.HANDLERS, *WORKER_EVENTS, *PROGRAM_EVENTS, *CWD_EVENTS,
    "exec", "pickle.find_class", "sys.settrace", "os.chdir", LOADED_EVENT,
}


def describe(error):
    """An exception as the log has it. A message that can't be had as text is left out."""
    kind = type(error).__name__
    if not kind.isidentifier():  # The log would be refused. A replay renames it in the same way.
        kind = "_" + re.sub(r"\W", "_", kind, flags=re.ASCII)
    with contextlib.suppress(Exception):
        if message := str(error).encode().decode():
            return f"{kind}: {message}"
    return kind


def listed(**kinds):
    return {kind: sorted(names) for kind, names in kinds.items() if names}


class Session:
    """What lasts from one run of an interpreter to the next."""

    def __init__(self, shell, log):
        self.own_threads = set(threading.enumerate())  # the interpreter's, which run none of the user's code
        self.disk = Disk(log, shell.profile_dir.location)
        self.working_folder, self.descriptors = WorkingFolder(log.folder), Descriptors()
        self.variables = Variables(shell, self.disk)
        self.modules = Modules(self.variables)


class Run:
    def __init__(self, cell, session):
        self.cell, self.session = cell, session
        session.working_folder.note_text(cell.raw_cell)
        self.protection = Protection(session.disk, session.working_folder, session.descriptors)
        self.files = FileUse(session.disk, self.protection)
        self.variables = VariableUse(session.variables)
        self.ever_changed = session.variables.ever_changed
        self.modules = ModuleUse(session.modules, self.files, self.variables, self.ever_changed)
        self.imports = self.modules.imports
        self.shared = SharedUse(session.disk, session.working_folder)
        self.watcher = None
        self.shown_error = None
        self.trouble = None  # why this run can't be logged
        self.variables.note(MENTION, cell.raw_cell.strip())  # It may be a macro, which IPython expands.

    def on_event(self, event, args, caller):
        if event in PROGRAM_EVENTS:
            self.protection.on_program()
        if event == "exec":
            if caller.f_code.co_qualname == "InteractiveShell.run_code":
                self.end_statement()
                self.modules.begin_statement()
                self.watcher = Watcher(args[0], self.variables, self.shared, self.imports, self.session.own_threads)
                self.watcher.start()
            elif is_importer(caller):
                if os.path.isfile(path := args[0].co_filename) and self.session.disk.is_mine(path):
                    self.imports.on_load(args[0])
            elif self.watcher and self.watcher.unwatched:
                self.watcher.stray.add(args[0])
        elif event == LOADED_EVENT:
            self.imports.on_loaded(args[0])
        elif event == "sys.settrace":
            if self.watcher:
                self.watcher.let_go(caller)
        elif event in WORKER_EVENTS:
            if self.watcher:
                self.watcher.has_workers = True
        elif event in CWD_EVENTS:
            self.shared.reads.add(CWD)
        elif event == "os.chdir":
            path = spelled(args[0]) or "."
            if not os.path.isabs(path):
                self.shared.reads.add(CWD)
            if os.path.isdir(path):
                self.session.working_folder.note_move(path)
        elif event == "pickle.find_class":
            if args[0] == "__main__":
                self.variables.note(LOAD, args[1].partition(".")[0])
            else:
                self.imports.note(Import(args[0], args[1].partition(".")[0]), is_sure=True)
        else:
            FileUse.HANDLERS[event](self.files, caller, *args)

    def end_statement(self):
        if self.watcher:
            self.watcher.finish()
            self.modules.end_statement()

    def catch_up(self, shell):
        """The starting cell was already running, so what it has done is worked out from its text."""
        if self.cell.store_history and len(shell.history_manager.input_hist_raw) <= 2:  # It's the first.
            for name in self.variables.before.keys() - shell.user_ns_hidden:
                del self.variables.before[name]
        code = compile(shell.transform_cell(self.cell.raw_cell), "<cell>", "exec", ast.PyCF_ALLOW_TOP_LEVEL_AWAIT)
        self.watcher = Watcher(code, self.variables, self.shared, self.imports, self.session.own_threads)
        self.shared.catch_up(code)

    def finish(self, result, count):
        """Returns the run's entry for the log."""
        self.end_statement()
        if self.trouble:
            raise Trouble(self.trouble)
        raised = result.error_in_exec if result.error_before_exec is None else result.error_before_exec
        error = self.shown_error if raised is None else raised
        has_failed = error is not None
        if type(error) is NameError and self.watcher and (self.watcher.unwatched or self.watcher.has_workers):
            self.variables.note(LOAD, error.name)

        # The variables depend on the modules and on the files: importing a changed module reads those that hold it,
        # and so does flushing a file. But it goes the other way too, since a value that the run used may hold a module
        # or an open file. So those two are surveyed before the variables are finished, and are finished afterwards.
        module_survey, file_survey = self.modules.survey(has_failed), self.files.survey()
        variables = self.variables.finish(count, has_failed, module_survey, file_survey)
        variables, imported = self.modules.finish(variables)
        files = self.files.finish(file_survey, variables.used)

        has_used_files = files.reads or files.changes or self.files.has_found_folder
        shared = self.shared.finish(self.ever_changed, variables.words, has_used_files, module_survey.has_searched)

        # This comes last, since the steps above go by what only earlier runs have changed.
        self.ever_changed |= variables.changes | shared.changes
        return self.entry(variables, imported, files, shared, error)

    def entry(self, variables, imported, files, shared, error):
        entry = {
            "event": "run",
            "cell": str(getattr(self.cell, "cell_id", None) or "").strip(),
            "code": self.cell.raw_cell,
            "reads": listed(variables=variables.reads | shared.reads, files=files.reads),
            "changes": listed(variables=variables.changes | shared.changes, files=files.changes),
            "holders": sorted(variables.holders),
            "in_place": sorted(variables.in_place),
            "fixed": sorted(variables.fixed),
            "if_missing": sorted(files.if_missing),
            "unprotected": sorted(files.unprotected),
            "error": None if error is None else describe(error),
        }
        entry = {field: value for field, value in entry.items() if value}

        # These are written even if they're empty. Without the first two, a run counts as older.
        entry["defaults"] = sorted(filter(is_name, variables.defaults | shared.defaults))
        entry["imported"] = sorted(imported)
        if variables.could_set is not None:
            entry["could_set"] = sorted(filter(is_name, variables.could_set))
        return entry
