"""Watches the user's code as it runs, an instruction at a time, to see which variables it uses."""
import inspect, sys

from .bytecode import LOAD, MENTION, names, nested, uses
from .values import identity


class Watcher:
    """IPython runs a cell as a series of top-level statements, and each has a watcher."""

    def __init__(self, statement, variables):
        self.statement, self.variables, self.namespace = statement, variables, variables.namespace
        self.unseen = {}  # for each function, the uses that haven't been reached yet
        self.tracer = self.on_call
        sys._getframe().f_trace_opcodes = True  # Python 3.12 reports none unless this comes first.
        sys.settrace(self.tracer)

    def on_call(self, frame, _event, _argument):
        scope, code = frame.f_globals, frame.f_code
        if scope is self.namespace:
            return self.follow(frame)
        if code.co_name == "<module>":
            if "_oh" in scope:  # IPython fills in a magic's $x or {x} from a copy of the variables.
                for inner in nested(code):
                    for name in names(inner, LOAD):
                        self.variables.note(MENTION, name)
            elif scope.get("__name__") == "__main__":
                self.variables.scripts.append(scope)

    def follow(self, frame):
        code = frame.f_code
        if code.co_flags & inspect.CO_OPTIMIZED:
            if code not in self.unseen:
                self.unseen[code] = dict(uses(code))
            self.variables.called.add(identity(code))
            unseen, own = self.unseen[code], None
            if not unseen:
                return None
        else:
            unseen, own = dict(uses(code)), None if frame.f_locals is self.namespace else frame.f_locals

        def on_step(frame, event, _argument):
            if event == "opcode":
                for action, name, may_be_local in unseen.pop(frame.f_lasti, ()):
                    if not may_be_local or own is None or (action == LOAD and not has_key(own, name)):
                        self.variables.note(action, name)
                frame.f_trace_opcodes = bool(unseen)
            elif event == "return":
                release(frame)
                if code is self.statement and not code.co_flags & inspect.CO_COROUTINE:
                    self.stop()

        frame.f_trace, frame.f_trace_lines, frame.f_trace_opcodes = on_step, False, True
        return on_step

    def stop(self):
        if sys.gettrace() is self.tracer:
            sys.settrace(None)

    def finish(self):
        self.stop()
        self.variables.end_statement()


def has_key(mapping, name):
    """Asking anything but a dict could run the user's code."""
    return issubclass(type(mapping), dict) and dict.__contains__(mapping, name)


def release(frame):
    frame.f_trace, frame.f_trace_lines, frame.f_trace_opcodes = None, True, False
