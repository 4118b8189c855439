"""Watches the user's code as it runs, an instruction at a time, to see which variables it uses.

Watching is slow, and can't be done in other threads or under a debugger. Code that isn't watched is
taken to use every variable that it could have.
"""
import builtins, inspect, random, sys, threading

from .bytecode import DELETE, IMPORT, LOAD, MENTION, STORE, last_store, names, needed_from, nested, uses
from .values import identity

BUDGET = 200_000  # calls and instructions for each statement, which take about a twentieth of a second

# Not every Python has an audit event for a new thread, so code that names one of these is taken to start one.
THREAD_STARTERS = {"start_new", "start_new_thread", "_start_new_thread", "_start_joinable_thread"}


class Watcher:
    """IPython runs a cell as a series of top-level statements, and each has a watcher."""

    def __init__(self, statement, variables, shared, imports, own_threads):
        self.shared, self.imports, self.own_threads = shared, imports, own_threads
        self.statement, self.variables, self.namespace = statement, variables, variables.namespace
        self.stored_before = set(variables.stored)
        self.tracer, self.budget, self.calls = self.on_call, BUDGET, 0
        self.is_watching = False
        self.has_workers = self.has_other_threads()  # Threads or processes may run the user's code.
        self.top_level = [statement]  # It's joined by the code that a magic or exec runs at the top level.
        self.followed = set()  # the notebook's code that ran
        self.unseen = {}  # for each function, the uses that haven't been reached yet
        self.unwatched = [(statement, 0)]  # top-level code, with the offset where watching ended
        self.stray = set()  # code that was executed unwatched, perhaps with the notebook's variables
        self.last_offset, self.last_name = last_store(statement)
        variables.executed.append(statement)
        variables.intact = None  # This statement may still reach that value.

    def has_other_threads(self):
        return not self.own_threads.issuperset(threading.enumerate())

    def start(self):
        if sys.gettrace() is None:
            sys._getframe().f_trace_opcodes = True  # Python 3.12 reports none unless this comes first.
            sys.settrace(self.tracer)
            self.is_watching, self.unwatched = True, []

    def on_call(self, frame, _event, _argument):
        self.budget -= 1
        self.calls += 1
        scope, code = frame.f_globals, frame.f_code
        if not self.is_watching:
            return self.stop()
        if self.budget <= 0 or (self.calls % 64 == 0 and is_deep()):
            return self.give_up(frame)
        if not THREAD_STARTERS.isdisjoint(code.co_names):
            self.has_workers = True
        if scope is self.namespace:
            return self.follow(frame)
        if self.imports.modules or code.co_name == "<module>":
            self.imports.on_call(frame)
        if scope is random.__dict__:
            self.shared.on_random_call(frame)
        elif code.co_name == "<module>":
            if "_oh" in scope:  # IPython fills in a magic's $x or {x} from a copy of the variables.
                for inner in nested(code):
                    for name in names(inner, LOAD):
                        self.variables.note(MENTION, name)
            elif scope.get("__name__") == "__main__":
                self.variables.scripts.append(scope)

    def follow(self, frame):
        code, own = frame.f_code, None
        self.followed.add(code)
        if code.co_flags & inspect.CO_OPTIMIZED:
            self.variables.called.add(identity(code))
            if code not in self.unseen:
                self.unseen[code] = dict(uses(code))
            if not (unseen := self.unseen[code]):
                return None
        else:
            self.budget -= 200  # It's new code, which has to be taken apart.
            self.variables.executed.append(code)
            unseen = dict(uses(code))
            if frame.f_locals is self.namespace:
                self.top_level.append(code)
            else:
                own = frame.f_locals

        def on_step(frame, event, _argument):
            self.budget -= 1
            if event == "return":
                release(frame)
                if code is self.statement and not code.co_flags & inspect.CO_COROUTINE:
                    self.stop()
            elif self.budget <= 0:
                self.give_up(frame)
            elif event == "opcode":
                for action, name, may_be_local in unseen.pop(frame.f_lasti, ()):
                    if action == IMPORT:
                        self.imports.note(name, is_sure=True)
                    if not may_be_local or own is None or (action == LOAD and not has_key(own, name)):
                        self.variables.note(action, name)
                if code is self.statement and frame.f_lasti == self.last_offset:
                    self.variables.before_last_store(self.last_name)
                frame.f_trace_opcodes = bool(unseen)

        frame.f_trace, frame.f_trace_lines, frame.f_trace_opcodes = on_step, False, True
        return on_step

    def give_up(self, frame):
        self.let_go(frame)
        self.stop()

    def let_go(self, frame):
        """Leaves the frames that are running, as it has to before another tracer takes over."""
        if not self.is_watching:
            return
        self.is_watching = False
        while frame:
            if frame.f_globals is self.namespace:
                release(frame)
                if frame.f_code in self.top_level:
                    self.unwatched.append((frame.f_code, max(frame.f_lasti, 0)))
                else:
                    self.stray.add(frame.f_code)
            frame = frame.f_back
        if not any(code is self.statement for code, _ in self.unwatched):  # It's waiting at an `await`.
            self.unwatched.append((self.statement, 0))

    def stop(self):
        self.is_watching = False
        if sys.gettrace() is self.tracer:
            sys.settrace(None)

    def finish(self):
        if self.is_watching and sys.gettrace() is not self.tracer:  # An interruption has ended the tracing.
            self.unwatched = [(code, 0) for code in self.top_level]
        self.stop()
        self.has_workers |= self.has_other_threads()
        self.assume_the_rest()
        for code in self.followed:
            self.imports.note_watched(code)
        self.variables.end_statement()

    def assume_the_rest(self):
        variables = self.variables
        for code, start in self.unwatched:
            variables.assume(code, *needed_from(code, start), variables.stored)

        # A statement that names nothing, such as a slow import, has no way to call the user's functions.
        may_call = (self.unwatched or self.has_workers) and any(names(code, LOAD) for code in nested(self.statement))
        stored = self.stored_before if self.has_workers else variables.stored
        stray, done = {inner for code in self.stray for inner in nested(code)}, set()
        while codes := stray.union(variables.functions() if may_call else ()) - done:
            for code in codes:
                loaded = names(code, LOAD, MENTION, DELETE)
                if self.has_workers and loaded & {"eval", "exec"}:  # The code that a worker gives them isn't seen.
                    loaded = variables.before.keys() | vars(builtins).keys()
                variables.assume(code, loaded, names(code, STORE), stored)
            done |= codes
        self.imports.assume([code for code, _ in self.unwatched], done, may_call)


def is_deep():
    """The watcher's own calls mustn't be what overflows the stack."""
    try:
        return bool(sys._getframe(sys.getrecursionlimit() // 4))
    except ValueError:
        return False


def has_key(mapping, name):
    """Asking anything but a dict could run the user's code."""
    return issubclass(type(mapping), dict) and dict.__contains__(mapping, name)


def release(frame):
    frame.f_trace, frame.f_trace_lines, frame.f_trace_opcodes = None, True, False
