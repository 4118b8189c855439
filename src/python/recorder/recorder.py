"""Follows IPython's runs, and logs each one as it ends."""
import contextlib, functools, os, sys, threading

from .disk import Disk
from .files import FileUse
from .logfile import Log, Trouble

EVENTS = {*FileUse.HANDLERS}

recorder = None  # An interpreter has one for life, even if it has stopped.


def start(name):
    global recorder
    try:
        shell = sys.modules["IPython"].get_ipython() if "IPython" in sys.modules else None
        if shell is None:
            raise Trouble("this isn't IPython or Jupyter")
        if recorder is None:
            recorder = Recorder(shell, Log(name, os.getcwd()))
        elif recorder.has_stopped:
            raise Trouble("a run of this interpreter wasn't logged. Restart it first")
        elif recorder.log.path not in (os.path.realpath(os.path.join(at, name)) for at in (recorder.log.folder, "")):
            raise Trouble(f"this interpreter already records to {recorder.log.name}")
    except Exception as error:
        print(f"howmade: not recording to {name}: {reason(error)}.", file=sys.stderr)


def reason(error):
    return str(error) if isinstance(error, Trouble) else describe(error)


def describe(error):
    """An exception as the log has it. A message that can't be had as text is left out."""
    with contextlib.suppress(Exception):
        if message := str(error).encode().decode():
            return f"{type(error).__name__}: {message}"
    return type(error).__name__


def listed(**kinds):
    return {kind: sorted(names) for kind, names in kinds.items() if names}


class Run:
    def __init__(self, cell, disk):
        self.cell = cell
        self.files = FileUse(disk)
        self.shown_error = None
        self.trouble = None  # why this run can't be logged


class Recorder:
    def __init__(self, shell, log):
        self.shell, self.log = shell, log
        self.run = None
        self.has_stopped = False
        self.lock = threading.RLock()  # A cell's threads open files too.
        self.is_in_event = False  # So does the recorder.
        with self.stopping_on_failure():
            self.disk = Disk(log, shell.profile_dir.location)
            self.disk.log_outside_changes()
            self.attach()
            if cells := self.running_cells():
                self.begin(cells[-1])

    def attach(self):
        self.shell.events.register("pre_run_cell", self.before_cell)
        self.shell.events.register("post_run_cell", self.after_cell)
        self.shell.showtraceback = self.noting_errors(self.shell.showtraceback)
        self.shell.showsyntaxerror = self.noting_errors(self.shell.showsyntaxerror)
        os.register_at_fork(after_in_child=self.stop)

        # This can't be removed, and is called for every id(), so it has to be quick.
        def audit(event, args):
            if event in EVENTS and (run := self.run):
                self.on_event(run, event, args, sys._getframe().f_back)

        sys.addaudithook(audit)

    def on_event(self, run, event, args, caller):
        with self.lock:
            if self.is_in_event or run is not self.run or caller is None:
                return
            try:
                self.is_in_event = True
                FileUse.HANDLERS[event](run.files, caller, *args)
            except Exception as error:  # It would otherwise be raised in the user's code.
                run.trouble = describe(error)
            finally:
                self.is_in_event = False

    def stop(self):
        self.run, self.has_stopped = None, True
        self.log.close()

    @contextlib.contextmanager
    def stopping_on_failure(self):
        """After a gap in the log, later reads would be tied to the wrong writes."""
        try:
            yield
        except BaseException as error:
            self.stop()
            print(
                f"howmade: recording has stopped: {reason(error)}. This run may be missing from {self.log.name}, "
                "and no later run of this interpreter will be logged.",
                file=sys.stderr,
            )

    def running_cells(self):
        """The innermost first. A magic such as %%capture runs a cell inside the user's."""
        cells, frame = [], sys._getframe()
        while frame := frame.f_back:
            if frame.f_code.co_qualname == "InteractiveShell.run_cell_async":
                cells.append(frame.f_locals["info"])
        return cells

    def noting_errors(self, show):
        """Magics such as %%time only show an error. This counts the same ones as a replay does."""
        @functools.wraps(show)
        def show_and_note(*args, **options):
            run, error = self.run, sys.exc_info()[1]
            is_display_error = isinstance(args[0] if args else options.get("exc_tuple"), tuple)
            if run and error is not None and not is_display_error:
                run.shown_error = run.shown_error or describe(error)
            return show(*args, **options)

        return show_and_note

    def before_cell(self, info):
        if not self.has_stopped and len(self.running_cells()) == 1:
            with self.stopping_on_failure():
                self.begin(info)

    def after_cell(self, result):
        if self.run and not self.running_cells():
            with self.stopping_on_failure():
                self.end(result)

    def begin(self, cell):
        if self.run:
            raise Trouble("the last run's end wasn't reported")
        self.disk.log_outside_changes()
        self.run = Run(cell, self.disk)

    def end(self, result):
        with self.lock:
            run, self.run = self.run, None
        if run.trouble:
            raise Trouble(run.trouble)
        raised = result.error_in_exec if result.error_before_exec is None else result.error_before_exec
        error = run.shown_error if raised is None else describe(raised)
        files_read, files_changed = run.files.finish()

        entry = {"event": "run"}
        if cell_id := getattr(run.cell, "cell_id", None):
            entry["cell"] = str(cell_id)
        entry["code"] = run.cell.raw_cell
        if reads := listed(files=files_read):
            entry["reads"] = reads
        if changes := listed(files=files_changed):
            entry["changes"] = changes
        if error:
            entry["error"] = error
        self.log.append(entry)
        self.log.save_seen(self.disk.seen)
