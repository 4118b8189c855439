"""Which of one run's writes may reach the real files, even if it's replayed in a copy of the folder.

A write is protected only if the file was seen to be opened by a name that follows the copy.
"""
import os

from .disk import inode_of, is_through_link, open_for_writing


class Protection:
    def __init__(self, disk):
        self.disk = disk
        self.spellings = {}  # of the names that lead out of the folder
        self.named = {}  # the files that the run has named to write, and whether each name was protected
        self.stamps = {}  # A change to a file from this stamp on isn't protected.
        self.unprotected = set()
        self.forget_closed()
        self.held = {}  # the same as `named`, for the inodes that earlier runs left open
        for (_, inode), is_protected in disk.descriptors.items():
            self.held[inode] = self.held.get(inode, True) and is_protected

    def forget_closed(self):
        still_open = open_for_writing() & self.disk.descriptors.keys()
        self.disk.descriptors = {key: self.disk.descriptors[key] for key in still_open}

    def on_write(self, path, spelling):
        if inode_of(path) in self.held:
            self.forget_closed()  # A closed descriptor's number is given out again.
        whole = self.disk.from_folder(spelling)
        if whole.startswith(("/", "../")):
            self.spellings[path] = whole
        is_protected = path not in self.spellings and not is_through_link(spelling)
        self.named[path] = self.named.get(path, True) and is_protected
        if self.named[path]:
            self.check_stamp(path)
        else:
            self.take_stamps({path})

    def on_attempt(self, path):
        """For what may have done nothing so far, such as removing a file that's absent, but may in a replay."""
        if not self.named.get(path, True):
            self.unprotected.add(path)

    def on_program(self):
        """Another process may write any file, by any name."""
        self.take_stamps(self.disk.seen.keys())

    def take_stamps(self, paths):
        self.stamps.update({path: self.disk.stamp(path) for path in paths - self.stamps.keys()})

    def check_stamp(self, path):
        if path in self.stamps and self.stamps.pop(path) != self.disk.stamp(path):
            self.unprotected.add(path)

    def finish(self, changes):
        """Returns the paths of the unprotected writes."""
        disk = self.disk
        for path in list(self.stamps):
            self.check_stamp(path)
        for path in changes:
            found = {self.named.get(path), self.held.get(inode_of(path))}
            if False in found or True not in found:
                self.unprotected.add(path)

        paths = {inode_of(path): path for path in self.named}
        for descriptor, inode in open_for_writing() - disk.descriptors.keys():
            if path := paths.get(inode):
                disk.descriptors[descriptor, inode] = self.named[path]
                if path not in disk.databases:  # What was written to it may not have been flushed yet.
                    self.on_attempt(path)
            elif inode in self.held:  # It's a duplicate, such as mmap makes.
                disk.descriptors[descriptor, inode] = self.held[inode]
        return self.unprotected & disk.seen.keys()
