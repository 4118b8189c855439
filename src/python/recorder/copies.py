"""Which writes may reach the real files, even if they're replayed in a copy of the folder.

A write is protected only if the file was seen to be opened by a name that follows the copy. That can
depend on earlier runs in two ways, which WorkingFolder and Descriptors remember.
"""
import itertools, os, re

from .disk import inode_of, open_for_writing


def is_through_link(spelling):
    return any(map(os.path.islink, itertools.accumulate(spelling.split("/"), "{}/{}".format)))


class WorkingFolder:
    """A replay starts in its copy, but a move such as `%cd /data` anchors it to a real folder."""

    def __init__(self, top):
        self.top = top  # the notebook's folder
        self.is_anchored = False  # whether a replay in a copy would be in this very working folder
        self.was_anchored = {top: False}  # the same, for each folder that it has been in
        self.has_typed_top = False  # whether a cell's text has spelled out the notebook's folder

    def note_text(self, code):
        if re.search(rf"""[/'"]{re.escape(os.path.basename(self.top))}(?![\w.-])""", code):
            self.has_typed_top = True

    def note_move(self, path):
        """An absolute path to an earlier working folder came from os.getcwd(), unless it may have been typed."""
        target = os.path.realpath(path)
        if os.path.isabs(path):
            is_anchored = self.has_typed_top or self.was_anchored.get(target, True)
        else:
            is_anchored = self.from_top(path).split("/")[0] in ("", "..")
        self.is_anchored = self.was_anchored[target] = is_anchored or is_through_link(path)

    def from_top(self, spelling):
        """How a replay would reach a path, starting in its copy of the folder."""
        if not os.path.isabs(spelling):
            here = os.getcwd() if self.is_anchored else os.path.relpath(os.getcwd(), self.top)
            spelling = os.path.join(here, spelling)
        return os.path.normpath(spelling)


class Descriptors(dict):
    """Whether a copy protects each file that runs have left open for writing, by its descriptor and inode."""

    def forget_closed(self):
        for closed in self.keys() - open_for_writing():
            del self[closed]

    def by_inode(self):
        """A file is protected only if all of its descriptors are."""
        found = {}
        for (_, inode), is_protected in self.items():
            found[inode] = found.get(inode, True) and is_protected
        return found


class Protection:
    """One run's writes, as FileUse tells it of them."""

    def __init__(self, disk, working_folder, descriptors):
        self.disk, self.working_folder, self.descriptors = disk, working_folder, descriptors
        self.spellings = {}  # of the names that lead out of the folder
        self.named = {}  # the files that the run has named to write, and whether each name was protected
        self.stamps = {}  # A change to a file from this stamp on isn't protected.
        self.unprotected = set()
        descriptors.forget_closed()
        self.held = descriptors.by_inode()  # the same as `named`, for the files that earlier runs left open

    def on_write(self, path, spelling):
        if inode_of(path) in self.held:
            self.descriptors.forget_closed()  # A closed descriptor's number is given out again.
        whole = self.working_folder.from_top(spelling)
        if whole.startswith(("/", "../")):
            self.spellings[path] = whole
        is_protected = path not in self.spellings and not is_through_link(spelling)
        self.named[path] = self.named.get(path, True) and is_protected
        if self.named[path]:
            self.check_stamp(path)
        else:
            self.take_stamps({path})

    def on_attempt(self, path):
        """For what may have done nothing so far, such as removing a file that's absent, but may in a replay."""
        if not self.named.get(path, True):
            self.unprotected.add(path)

    def on_program(self):
        """Another process may write any file, by any name."""
        self.take_stamps(self.disk.seen.keys())

    def take_stamps(self, paths):
        self.stamps.update({path: self.disk.stamp(path) for path in paths - self.stamps.keys()})

    def check_stamp(self, path):
        if path in self.stamps and self.stamps.pop(path) != self.disk.stamp(path):
            self.unprotected.add(path)

    def finish(self, changes):
        """Returns the paths of the unprotected writes."""
        for path in list(self.stamps):
            self.check_stamp(path)
        for path in changes:
            found = {self.named.get(path), self.held.get(inode_of(path))}
            if False in found or True not in found:
                self.unprotected.add(path)
        self.note_left_open()
        return self.unprotected & self.disk.seen.keys()

    def note_left_open(self):
        paths = {inode_of(path): path for path in self.named}
        for descriptor, inode in open_for_writing() - self.descriptors.keys():
            if path := paths.get(inode):
                self.descriptors[descriptor, inode] = self.named[path]
                if path not in self.disk.databases:  # What was written to it may not have been flushed yet.
                    self.on_attempt(path)
            elif inode in self.held:  # It's a duplicate, such as mmap makes.
                self.descriptors[descriptor, inode] = self.held[inode]
