"""The imports that a statement makes, or may have made. The watcher and the audit events tell it of them."""
import collections

from ..bytecode import ANY_MODULE, IMPORT, IMPORT_BY_CALL, WHOLE, Import, imports_in, nested, sure_imports
from ..values import identity
from .known import absolute, scope_named, top_of
from .loads import IMPORTER, names_of

# An import that the run made, or may have made, in loading the modules in `loaders`.
Note = collections.namedtuple("Note", "wanted is_sure loaders")


class Imports:
    def __init__(self, modules, variables, changes, loads, needs, submodules):
        self.modules, self.variables = modules, variables
        self.changes, self.loads, self.needs, self.submodules = changes, loads, needs, submodules
        self.notes = {}  # in this statement, in order
        self.called = {}  # the code of the user's modules and scripts that ran, by its identity
        self.followed = set()  # the same identities, since the statement or the latest module began

    def note(self, wanted, is_sure, loaders=None):
        for name in list(self.modules) if wanted.module == ANY_MODULE else [wanted.module]:
            self.changes.come_to(top_of(name))
        loaders = tuple(self.loads.loading if loaders is None else loaders)
        self.notes[Note(wanted, is_sure and wanted.module != ANY_MODULE, loaders)] = None

    def note_code(self, code, scope):
        """Takes in code that has begun to run."""
        self.submodules.note_code(code, scope, self.loads.loading)
        for wanted in imports_in(code, IMPORT):
            self.note(absolute(wanted, scope.get("__package__")), wanted in sure_imports(code))

    def note_watched(self, code):
        """Takes in the notebook's own code, whose imports were noted as they were reached."""
        self.submodules.note_code(code, self.variables.namespace)

    def on_call(self, frame):
        """Python has no event for importing a module that it has loaded, so this goes by the code that runs."""
        code = frame.f_code
        if frame.f_globals is IMPORTER:
            if code.co_name == "_gcd_import" and frame.f_back.f_code.co_name in ("import_module", "__import__"):
                if type(name := frame.f_locals["name"]) is str:
                    wanted = Import("." * frame.f_locals["level"] + name, WHOLE)
                    self.note(absolute(wanted, frame.f_locals["package"]), is_sure=True)
        elif identity(code) not in self.followed and not self.modules.is_installed(code.co_filename):
            if not code.co_filename.startswith(("<frozen ", "<howmade ")):
                self.followed.add(identity(code))
                self.called[identity(code)] = code
                self.note_code(code, frame.f_globals)

    def on_load(self, code):
        for name in names_of(code):
            self.loads.begin(name, code)
            self.note_code(code, scope_named(name))
        self.followed = {identity(code)}
        for wanted in (wanted for inner in nested(code) for wanted in imports_in(inner, IMPORT)):
            self.changes.come_to(top_of(wanted.module))
            self.variables.note(IMPORT, wanted)

    def on_loaded(self, name):
        if name in self.loads.loading:
            self.loads.end(name, self.notes)

    def assume(self, begun, codes, may_call):
        """Takes in code that wasn't watched, and the functions of the user's modules that it may have called."""
        for code in begun:
            self.note_code(code, self.variables.namespace)
        if may_call:
            held = [code for used in self.variables.used() for code in used.other_functions]
            codes = [*codes, *self.called.values(), *held]
        for code in [*begun, *codes]:
            self.assume_code(code, ())

        named = (self.modules.named_by(note.wanted) for note in self.notes)
        in_hand = self.modules.in_hand_with(self.needs.depended_on.union(*named) if may_call else ())
        loaders = {name: [] for name in self.modules.callable_from(in_hand)}
        for loader in self.loads.loaded() if begun or codes else ():
            for name in self.modules.callable_from([loader]):
                loaders.setdefault(name, []).append(loader)
        for name, code in [(name, self.modules[name].code) for name in loaders if self.modules[name].code]:
            self.assume_code(code, loaders[name])

    def assume_code(self, code, loaders):
        scope = self.modules.scope_for(code)
        for inner in nested(code):
            self.submodules.note_code(inner, scope, loaders)
            for wanted in imports_in(inner, IMPORT, IMPORT_BY_CALL):
                self.note(absolute(wanted, scope.get("__package__")), False, loaders)

    def end_statement(self):
        """Returns its notes."""
        notes, self.notes, self.followed = self.notes, {}, set()
        return notes
