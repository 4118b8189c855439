"""The files that one run reads and changes, from Python's audit events.

An event comes before its operation, and nothing says how that went. So a file counts as changed if
its contents turn out to differ, or if it was written by an operation that had no reason to fail.

disk.py says what the files hold, and copies.py which of the writes a copy of the folder would protect.
"""
import collections, contextlib, importlib.util, os, pathlib, urllib.parse

from .disk import inode_of, is_inside, open_for_writing

Outcome = collections.namedtuple("Outcome", "reads changes if_missing unprotected")

# The files as a run left them: the old contents of those that differ, and the inodes that it put something in.
Survey = collections.namedtuple("Survey", "differing filled")

FOLDER_MAKERS = (os.makedirs.__code__, pathlib.Path.mkdir.__code__)


def is_writable(path):
    if os.path.lexists(path):
        return os.path.isfile(path) and os.access(path, os.W_OK)
    parent = os.path.dirname(path)
    return os.path.isdir(parent) and os.access(parent, os.W_OK)


def source_of(path):
    """An import opens a module's cached bytecode, and its source only if that's stale."""
    with contextlib.suppress(ValueError):
        return importlib.util.source_from_cache(path) if path.endswith(".pyc") else None


def is_for_traceback(frame):
    """Showing an error or a warning reads source files, but nothing is computed from them."""
    while frame and frame.f_code.co_name not in ("showtraceback", "showsyntaxerror", "_showwarnmsg"):
        frame = frame.f_back
    return frame is not None


def module_being_run(frame):
    """The file of the innermost module whose top level is running, unless that's a cell."""
    while frame and frame.f_code.co_name != "<module>":
        frame = frame.f_back
    return frame.f_code.co_filename if frame and frame.f_globals.get("__spec__") else None


def is_importer(frame):
    return frame.f_code.co_filename.startswith("<frozen importlib")


def mkdir_options(frame):
    """An event doesn't say that a folder may exist already, but the function that raised it does."""
    return frame.f_locals if frame.f_code in FOLDER_MAKERS else {}


def tree(path):
    """What to add to a path to name it, and each thing below it."""
    yield ""
    if not os.path.islink(path):
        for parent, folders, files in os.walk(path):
            yield from (os.path.join(parent, name)[len(path):] for name in folders + files)


def spelled(path, folder_descriptor=-1):
    """A path from an event as text, or None if it doesn't name a file."""
    with contextlib.suppress(TypeError, OSError):
        text = os.fsdecode(path)
        if text and "\0" not in text:
            is_relative_to_descriptor = folder_descriptor is not None and folder_descriptor >= 0
            parent = os.readlink(f"/proc/self/fd/{folder_descriptor}") if is_relative_to_descriptor else ""
            return str(pathlib.PurePath(parent, text))  # This keeps a `..`, which may follow a link.


class FileUse:
    """Its sets have absolute paths."""

    def __init__(self, disk, protection):
        self.disk, self.protection = disk, protection
        self.reads = set()
        self.written = set()  # by an operation that had no reason to fail, even if they hold what they did
        self.replaced = set()  # Nothing is left of what these held before the run.
        self.imported = []  # the reads that went into loading the user's modules, in order
        self.created = set()  # These were absent.
        self.if_missing = set()  # the folders among them that could as well have been there
        self.has_found_folder = False  # whether it would have made one that was there already
        self.left_open = {inode for _, inode in open_for_writing()}  # by earlier runs

    def locate(self, spelling, caller, is_write):
        """Returns a file's absolute path if it's the user's."""
        if caller.f_code.co_name.startswith("_rmtree"):  # Its own event has covered the whole tree.
            return None
        if spelling and "__pycache__" in spelling.split("/"):
            spelling = None if is_write else source_of(spelling)
        try:
            path = spelling and os.path.abspath(spelling)
        except FileNotFoundError:  # The working folder has been removed.
            return None

        return path if path and self.disk.is_mine(path) and not self.is_package_setup(path, caller) else None

    def find(self, spelling, caller, is_write=False):
        """The same, and notes what it holds so far."""
        path = self.locate(spelling, caller, is_write)
        if path and path not in self.disk.seen:
            self.disk.seen[path] = self.disk.look(path)
        if path and is_write:
            self.protection.on_write(path, spelling)
        return path

    def is_package_setup(self, path, frame):
        """As it's imported, an installed package may use settings and caches of its own anywhere."""
        module = module_being_run(frame)
        return module and self.disk.is_installed(module) and not is_inside(path, self.disk.folder)

    def read(self, path):
        if path and path not in self.replaced:
            self.reads.add(path)

    def replace(self, path):
        if path:
            self.written.add(path)
            self.replaced.add(path)

    def on_open(self, caller, name, _mode, flags):
        if is_for_traceback(caller) or os.path.isdir(spelled(name) or ""):
            return
        is_write = flags & (os.O_WRONLY | os.O_RDWR | os.O_CREAT)
        path = self.find(spelled(name), caller, is_write)
        if not path:
            return

        can_write = is_write and is_writable(path)
        if flags & os.O_EXCL:
            self.read(path)
            if can_write and not os.path.lexists(path):
                self.created.add(path)
                self.replace(path)
        elif can_write and flags & os.O_TRUNC:
            self.replace(path)
        else:
            self.read(path)
            module = module_being_run(caller)
            if is_importer(caller) or (module and not self.disk.is_installed(module)):
                self.imported.append(path)
            if can_write and flags & os.O_APPEND:
                self.written.add(path)

    def on_rename(self, caller, source, target, source_folder, target_folder):
        source, target = spelled(source, source_folder), spelled(target, target_folder)
        if not (source and target):
            return
        can_move = os.path.lexists(source) and is_writable(os.path.abspath(target))
        for rest in tree(source):
            path = self.find(source + rest, caller, True)
            self.read(path)
            if can_move:
                self.replace(path)
                self.replace(self.find(target + rest, caller, True))
            else:
                self.read(self.find(target + rest, caller, True))

    def on_alter(self, caller, name, folder=-1):
        path = self.find(spelled(name, folder), caller, True)
        self.read(path)
        self.protection.on_attempt(path)

    def on_mkdir(self, caller, name, _mode, folder):
        spelling, options = spelled(name, folder), mkdir_options(caller)
        may_exist = options.get("exist_ok") is True
        if may_exist and os.path.isdir(spelling or ""):
            self.has_found_folder |= bool(self.locate(spelling, caller, True))
            return
        path = self.find(spelling, caller, True)
        is_absent = path and not os.path.lexists(path)
        if not (may_exist and is_absent and (is_writable(path) or options.get("parents") is True)):
            self.read(path)
        if is_absent and is_writable(path):
            if path not in self.reads and path not in self.written:
                self.if_missing.add(path)
            self.created.add(path)
            self.replace(path)

    def on_rmtree(self, caller, name, folder=None):
        if top := spelled(name, folder):
            for rest in tree(top):
                self.on_alter(caller, top + rest)

    def on_connect(self, caller, name):
        name = spelled(name) or ""
        if name.startswith("file:"):
            name = urllib.parse.unquote(urllib.parse.urlsplit(name).path)
        if name != ":memory:" and (path := self.find(name, caller, True)):
            self.disk.databases.add(path)
            self.read(path)

    HANDLERS = {
        "open": on_open,
        "os.rename": on_rename,
        "os.remove": on_alter,
        "os.rmdir": on_alter,
        "os.truncate": lambda self, caller, name, _size: self.on_alter(caller, name),
        "os.link": lambda self, caller, _source, name, _source_folder, folder: self.on_alter(caller, name, folder),
        "os.symlink": lambda self, caller, _source, name, folder: self.on_alter(caller, name, folder),
        "os.mkdir": on_mkdir,
        "shutil.rmtree": on_rmtree,
        "sqlite3.connect": on_connect,
    }

    def survey(self):
        """Looks at the files once the run has ended."""
        differing = self.disk.refresh()
        found = {path: self.disk.seen[path] for path in self.written | differing.keys()}
        filled = {inode_of(path) for path, contents in found.items() if isinstance(contents, list) and contents[0]}
        return Survey(differing, filled)

    def finish(self, survey, used):
        """Returns the files' names, as the log has them. The run used the values in `used`."""
        self.read_through(used)
        self.read_if_built_on(survey.differing)
        self.forget_temporary(self.written - survey.differing.keys())

        changes, name_of = self.written | survey.differing.keys(), self.disk.log.name_of
        names = {path: name_of(path, self.protection.spellings.get(path)) for path in changes}
        return Outcome(
            reads=list(map(name_of, self.reads)),
            changes=list(names.values()),
            if_missing=[names[path] for path in self.if_missing & changes],
            unprotected=list(map(name_of, self.protection.finish(changes))),
        )

    def read_through(self, values):
        """An earlier run had opened the files that these hold."""
        readable = set().union(*(value.readable for value in values))
        for path in self.disk.seen if readable else ():
            if inode_of(path) in readable:
                self.read(path)

    def read_if_built_on(self, differing):
        """A change needs the old file if that was left open, or if something unseen deleted it or added to it."""
        for path, old in differing.items():
            if inode_of(path) in self.left_open:
                self.read(path)
            if path not in self.written and (self.disk.seen[path] is None or self.disk.has_grown_from(path, old)):
                self.read(path)

    def forget_temporary(self, unchanged):
        """A temporary file has another name each time, and is no part of any result."""
        for path in sorted(unchanged - self.disk.log.names.keys()):
            if self.disk.seen[path] is None and self.created & {path, os.path.dirname(path)}:
                self.created.add(path)
                self.reads.discard(path)
                self.written.discard(path)
                del self.disk.seen[path]
