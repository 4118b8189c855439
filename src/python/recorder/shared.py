"""State that runs share, though no variable holds it. The log has it under names such as <random>."""
import collections, contextlib, os, pickle, random, sys

RANDOM, NUMPY_RANDOM, CWD, PATH = "<random>", "<numpy.random>", "<cwd>", "<sys.path>"

GENERATOR = random.random.__self__

# Apart from opening a file, these are the usual ways to depend on the working folder.
CWD_EVENTS = ("os.listdir", "os.scandir", "os.system", "os.forkpty", "os.posix_spawn", "subprocess.Popen")
CWD_WORDS = set("""
    getcwd cwd pwd abspath realpath relpath absolute resolve exists isfile isdir is_file is_dir stat getsize
""".split())

Outcome = collections.namedtuple("Outcome", "reads defaults changes")


def probe(disk, working_folder):
    found = {RANDOM: GENERATOR.getstate(), NUMPY_RANDOM: None, CWD: None}
    with contextlib.suppress(KeyError, AttributeError):
        found[NUMPY_RANDOM] = pickle.dumps(sys.modules["numpy.random"].get_state(legacy=False))
    with contextlib.suppress(FileNotFoundError):
        found[CWD] = (os.getcwd(), working_folder.is_anchored)
    folders = dict.fromkeys(path for path in sys.path if type(path) is str)
    found[PATH] = [path for path in folders if not (os.path.isabs(path) and disk.is_installed(path))]
    return found


class SharedUse:
    def __init__(self, disk, working_folder):
        self.disk, self.working_folder = disk, working_folder
        self.before = probe(disk, working_folder)
        self.reads = set()
        self.is_seeded = False

    def catch_up(self, starting_cell):
        del self.before[PATH]  # %run has added the script's folder for the moment.
        if "seed" in starting_cell.co_names:
            self.before[RANDOM] = self.before[NUMPY_RANDOM] = None

    def on_random_call(self, frame):
        """A run that seeds before it draws doesn't depend on earlier draws."""
        method = frame.f_code.co_name
        if method in ("seed", "setstate", "getstate") and not self.is_seeded and frame.f_locals["self"] is GENERATOR:
            is_seed = frame.f_locals.get("a") is not None or method == "setstate"
            if is_seed and GENERATOR.getstate() == self.before[RANDOM]:
                self.is_seeded = True
            else:
                self.reads.add(RANDOM)

    def finish(self, ever_changed, words, has_used_files, has_searched):
        """Earlier runs changed the names in `ever_changed`. To search for a module is to use <cwd> and <sys.path>."""
        after = probe(self.disk, self.working_folder)
        changes = {name for name, state in after.items() if state != self.before.get(name, state)}
        for name in changes & {RANDOM, NUMPY_RANDOM}:
            # Where the seeding can't be watched, a first use that mentions it is taken to begin with it.
            is_first_seed = name not in ever_changed and ("seed" in words or self.before[name] is None)
            if not (is_first_seed or (name == RANDOM and self.is_seeded)):
                self.reads.add(name)
        if self.is_seeded:
            changes.add(RANDOM)

        if has_searched or has_used_files or words & CWD_WORDS:
            self.reads.add(CWD)
        if has_searched or {"sys", "path"} <= words:
            self.reads.add(PATH)

        # A replay starts with the same folders, but with other random numbers, which calls for a caution.
        defaults = self.reads & ({CWD, PATH} - ever_changed)
        return Outcome(self.reads - defaults, defaults, changes)
