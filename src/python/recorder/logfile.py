"""The log, which one interpreter at a time appends to."""
import contextlib, fcntl, json, os, stat


class Trouble(Exception):
    """A reason not to record, in words for the user."""


class Log:
    def __init__(self, name, folder):
        self.name, self.folder = name, folder
        self.path = os.path.realpath(os.path.join(folder, name))
        self.seen_path = self.path + ".seen"
        self.has_folder = self.was_recorded = False
        self.run_count = 0
        self.names = {}  # a name for each file in the log, by its absolute path
        self.descriptor = os.open(self.path, os.O_RDWR | os.O_APPEND | os.O_CREAT, 0o666)
        self.opened = os.fstat(self.descriptor)
        try:
            self.lock()
            self.begin()
        except BaseException:
            self.close()
            raise

        # A child that outlived this interpreter would otherwise keep the lock.
        os.register_at_fork(after_in_child=self.close)

    def lock(self):
        if not stat.S_ISREG(self.opened.st_mode):
            raise Trouble(f"{self.name} isn't a file")
        try:
            fcntl.flock(self.descriptor, fcntl.LOCK_EX | fcntl.LOCK_NB)
        except BlockingIOError:
            raise Trouble(f"another interpreter is recording to {self.name}") from None

    def begin(self):
        """Checks what the log has so far, and adds the folder or a restart."""
        with open(self.path, "rb") as file:
            contents = file.read()
        self.size = len(contents)
        self.was_recorded = b'\n{"event":"run",' in contents

        is_new = True
        for entry in self.entries(contents):
            is_new = False
            if entry.get("event") == "folder":
                if os.path.realpath(entry["path"]) != self.folder:
                    raise Trouble(f"{self.name} names another folder, {entry['path']}, and this is {self.folder}")
            self.take_in(entry)

        if contents and not contents.endswith(b"\n"):
            self.write("\n")
        self.append({"event": "folder", "path": self.folder} if is_new else {"event": "restart"})

    def entries(self, contents):
        lines = contents.removeprefix(b"\xef\xbb\xbf").rstrip().split(b"\n")
        for number, line in enumerate(lines, 1):
            try:
                if line.strip():
                    yield json.loads(line)
            except ValueError:
                problem = "ends in a cut line" if number == len(lines) else f"is damaged at line {number}"
                raise Trouble(f"{self.name} {problem}") from None

    def take_in(self, entry):
        self.has_folder |= entry["event"] == "folder"
        self.run_count += entry["event"] == "run"
        for part in (entry, entry.get("reads", {}), entry.get("changes", {})):
            for name in part.get("files", []):
                self.names.setdefault(os.path.normpath(os.path.join(self.folder, name)), name)

    def owns(self, path):
        return path in (self.path, self.seen_path)

    def name_of(self, path, spelling=None):
        """A write keeps a `spelling` that leads out of the folder, so that a replay of it gets a caution."""
        relative = os.path.relpath(path, self.folder)
        if relative.isspace():
            relative = "./" + relative

        # Without the folder, two names for a file would count as two files, or get the log refused.
        if not self.has_folder:
            return self.names.get(path, relative)
        return spelling or (path if relative.split("/")[0] == ".." else relative)

    def append(self, entry):
        separators = (",", ":") if entry["event"] == "run" else None  # `was_recorded` goes by this.
        self.write(json.dumps(entry, ensure_ascii=False, separators=separators) + "\n")
        self.take_in(entry)

    def save_seen(self, seen):
        """Keeps the files' contents beside the log, for the next interpreter."""
        with open(self.seen_path + ".new", "w") as file:
            file.write(json.dumps({"runs": self.run_count, "files": seen}))
        os.replace(self.seen_path + ".new", self.seen_path)

    def load_seen(self):
        """They're no use unless they're from after the log's last run."""
        with contextlib.suppress(FileNotFoundError, ValueError), open(self.seen_path) as file:
            saved = json.load(file)
            if saved["runs"] == self.run_count:
                return saved["files"]
        return {}

    def write(self, text):
        data = text.encode()
        found = os.stat(self.path)
        if not (self.is_open() and os.path.samestat(found, self.opened) and found.st_size == self.size):
            raise Trouble(f"something else has closed, changed or replaced {self.name}")
        if os.write(self.descriptor, data) < len(data):
            os.ftruncate(self.descriptor, self.size)
            raise Trouble(f"{self.name} has no room for another line")
        self.size += len(data)

    def is_open(self):
        """A cell may have closed the descriptor, and been given its number for a file of its own."""
        with contextlib.suppress(OSError):
            return os.path.samestat(os.fstat(self.descriptor), self.opened)
        return False

    def close(self):
        if self.is_open():
            os.close(self.descriptor)
        self.descriptor = -1
