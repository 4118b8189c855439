"""Follows IPython's runs, and logs each one as it ends."""
import contextlib, functools, os, sys, threading

from .logfile import Log, Trouble
from .run import EVENTS, Run, Session, describe

recorder = None  # An interpreter has one for life, even if it has stopped.


def start(name):
    global recorder
    try:
        shell = sys.modules["IPython"].get_ipython() if "IPython" in sys.modules else None
        if shell is None:
            raise Trouble("this isn't IPython or Jupyter")
        if recorder is None:
            recorder = Recorder(shell, Log(name, os.getcwd()))
        elif recorder.has_stopped:
            raise Trouble("a run of this interpreter wasn't logged. Restart it first")
        elif recorder.log.path not in (os.path.realpath(os.path.join(at, name)) for at in (recorder.log.folder, "")):
            raise Trouble(f"this interpreter already records to {recorder.log.name}")
    except Exception as error:
        print(f"howmade: not recording to {name}: {reason(error)}.", file=sys.stderr)


def reason(error):
    return str(error) if isinstance(error, Trouble) else describe(error)


class Recorder:
    def __init__(self, shell, log):
        self.shell, self.log = shell, log
        self.run = None
        self.has_stopped = False
        self.lock = threading.RLock()  # A cell's threads open files too.
        self.is_in_event = False  # So does the recorder.
        with self.stopping_on_failure():
            self.session = Session(shell, log)
            self.session.disk.log_outside_changes()
            self.attach()
            if cells := self.running_cells():
                self.begin(cells[-1])
                self.run.catch_up(shell)

    def attach(self):
        self.shell.events.register("pre_run_cell", self.before_cell)
        self.shell.events.register("post_run_cell", self.after_cell)
        self.shell.showtraceback = self.noting_errors(self.shell.showtraceback)
        self.shell.showsyntaxerror = self.noting_errors(self.shell.showsyntaxerror)
        os.register_at_fork(after_in_child=self.stop)

        # This can't be removed, and is called for every id(), so it has to be quick.
        def audit(event, args):
            if event in EVENTS and (run := self.run):
                self.on_event(run, event, args, sys._getframe().f_back)

        sys.addaudithook(audit)

    def on_event(self, run, event, args, caller):
        with self.lock:
            if self.is_in_event or run is not self.run or caller is None:
                return
            try:
                self.is_in_event = True
                run.on_event(event, args, caller)
            except Exception as error:  # It would otherwise be raised in the user's code.
                run.trouble = describe(error)
            finally:
                self.is_in_event = False

    def stop(self):
        run, self.run, self.has_stopped = self.run, None, True
        if run and run.watcher:
            run.watcher.stop()
        self.log.close()

    @contextlib.contextmanager
    def stopping_on_failure(self):
        """After a gap in the log, later reads would be tied to the wrong writes."""
        try:
            yield
        except BaseException as error:
            self.stop()
            print(
                f"howmade: recording has stopped: {reason(error)}. This run may be missing from {self.log.name}, "
                "and no later run of this interpreter will be logged.",
                file=sys.stderr,
            )

    def running_cells(self):
        """The innermost first. A magic such as %%capture runs a cell inside the user's."""
        cells, frame = [], sys._getframe()
        while frame := frame.f_back:
            if frame.f_code.co_qualname == "InteractiveShell.run_cell_async":
                cells.append(frame.f_locals["info"])
        return cells

    def noting_errors(self, show):
        """Magics such as %%time only show an error. This counts the same ones as a replay does."""
        @functools.wraps(show)
        def show_and_note(*args, **options):
            is_display_error = isinstance(args[0] if args else options.get("exc_tuple"), tuple)
            if self.run and self.run.shown_error is None and not is_display_error:
                self.run.shown_error = sys.exc_info()[1]
            return show(*args, **options)

        return show_and_note

    def before_cell(self, info):
        if not self.has_stopped and len(self.running_cells()) == 1:
            with self.stopping_on_failure():
                self.begin(info)

    def after_cell(self, result):
        if self.run and not self.running_cells():
            with self.stopping_on_failure():
                self.end(result)

    def begin(self, cell):
        if self.run:
            raise Trouble("the last run's end wasn't reported")
        self.session.disk.log_outside_changes()
        self.run = Run(cell, self.session)

    def end(self, result):
        with self.lock:
            run, self.run = self.run, None
        self.log.append(run.finish(result, result.execution_count or self.shell.execution_count))
        self.log.save_seen(self.session.disk.seen)
