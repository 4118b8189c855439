"""Which files are the user's, and what each logged one held when it was last seen.

This lasts from run to run, and knows nothing of who used a file. That's for files.py to say.
"""
import contextlib, fcntl, hashlib, os, re, site, stat, sys, sysconfig, time

FOLDER, SPECIAL, UNREADABLE, FORGOTTEN = "folder", "special", "unreadable", "forgotten"

# Some disks keep times to two seconds, so a file that's newer than this can change and keep its times.
TICK_NS = 2 * 10**9

WAL_HEADER = re.compile(b"SQLite format 3\0..\2", re.DOTALL)


def is_inside(path, folder):
    return os.path.join(path, "").startswith(os.path.join(folder, ""))


def inode_of(file):
    """Takes a path or a descriptor, and returns None if there's no such file."""
    with contextlib.suppress(OSError):
        found = os.stat(file)
        return found.st_dev, found.st_ino


def open_for_writing():
    """This process's descriptors that can write, each with its file's inode."""
    found = set()
    for descriptor in map(int, os.listdir("/dev/fd")):
        with contextlib.suppress(OSError):  # The listing's own is closed by now.
            if fcntl.fcntl(descriptor, fcntl.F_GETFL) & (os.O_WRONLY | os.O_RDWR):
                found.add((descriptor, inode_of(descriptor)))
    return found


class Disk:
    """A file's contents are its size and digest, one of the words above, or None if it's absent."""

    def __init__(self, log, profile):
        self.log, self.folder = log, log.folder
        self.settled = {}  # the contents of the files that can't change without their stamps
        self.databases = set()
        self.in_wal_mode = set()  # the databases whose commits go to a second file first
        self.kept_open = {}

        installed = [sysconfig.get_path(name) for name in ("stdlib", "platstdlib", "purelib", "platlib", "scripts")]
        installed += [site.getusersitepackages(), os.path.join(sys.prefix, "pyvenv.cfg"), profile, "/proc", "/sys"]
        installed += [path for path in sys.path if path.endswith(".zip") and is_inside(path, sys.base_prefix)]
        self.installed = tuple(os.path.join(os.path.realpath(path), "") for path in installed)

        saved = log.load_seen()
        self.seen = {  # each logged file's contents, by its absolute path
            path: saved[path] if path in saved else self.presume(path) for path in log.names if self.is_mine(path)
        }

    def presume(self, path):
        """What a logged file held, if that wasn't saved.

        A handwritten log is trusted unless the file is clearly newer. Copying a folder writes its
        files in any order.
        """
        is_newer = os.path.isfile(path) and os.stat(path).st_mtime_ns > self.log.opened.st_mtime_ns + TICK_NS
        return FORGOTTEN if is_newer or self.log.was_recorded else self.look(path)

    def is_installed(self, path):
        real = os.path.join(os.path.realpath(path), "")
        return real.startswith(self.installed) or "/site-packages/" in real or "/dist-packages/" in real

    def is_mine(self, path):
        if path.startswith("/dev/") and not path.startswith("/dev/shm/"):
            return False
        return not (self.is_installed(path) or self.log.owns(os.path.realpath(path)))

    def parts_of(self, path):
        """The files that hold its contents."""
        with contextlib.suppress(OSError):
            if path in self.in_wal_mode and os.path.getsize(commits := os.path.realpath(path) + "-wal"):
                return [path, commits]
        return [path]

    def stamp(self, path):
        """This changes with a write, even if the contents don't."""
        with contextlib.suppress(OSError):
            return [
                (found.st_ino, found.st_size, found.st_mtime_ns) if stat.S_ISREG(found.st_mode) else SPECIAL
                for found in map(os.stat, self.parts_of(path))
            ]

    def look(self, path):
        contents = self.look_at_part(path)
        if path in self.in_wal_mode and isinstance(contents, list):
            return [*contents, *map(self.look_at_part, self.parts_of(path)[1:])]
        return contents

    def look_at_part(self, path):
        try:
            found = os.stat(path)
            if not stat.S_ISREG(found.st_mode):
                return FOLDER if stat.S_ISDIR(found.st_mode) else SPECIAL

            stamp = (found.st_ino, found.st_size, found.st_mtime_ns, found.st_ctime_ns)
            known, contents = self.settled.get(path, (None, None))
            if known != stamp:
                is_settled = time.time_ns() - found.st_ctime_ns > TICK_NS
                contents = [found.st_size, self.digest(path, found.st_size)]
                self.settled[path] = (stamp if is_settled else None, contents)
            return contents
        except (FileNotFoundError, NotADirectoryError):
            return None
        except OSError:
            return UNREADABLE

    def digest(self, path, size):
        """Of the file's first `size` bytes."""
        key = (path, os.stat(path).st_ino)
        file = self.kept_open.get(key) or open(path, "rb", buffering=0)
        try:
            if WAL_HEADER.match(os.pread(file.fileno(), 19, 0)):
                self.in_wal_mode.add(path)
            summary = hashlib.sha256()
            for at in range(0, size, 2**20):
                summary.update(os.pread(file.fileno(), min(size - at, 2**20), at))
            return summary.hexdigest()
        finally:
            # Closing any descriptor of a file gives up the locks that SQLite holds on it.
            if path in self.databases:
                self.kept_open[key] = file
            else:
                file.close()

    def has_grown_from(self, path, old):
        new = self.seen[path]
        if not (isinstance(old, list) and isinstance(new, list)):
            return False
        return 0 < old[0] < new[0] and self.digest(path, old[0]) == old[1]

    def refresh(self):
        """Looks at every logged file again, and returns the old contents of those that have changed."""
        old, self.seen = self.seen, {path: self.look(path) for path in list(self.seen)}
        return {path: old[path] for path, contents in self.seen.items() if contents != old[path]}

    def log_outside_changes(self):
        if changed := self.refresh():
            self.log.append({"event": "outside", "files": sorted(map(self.log.name_of, changed))})
            self.log.save_seen(self.seen)
