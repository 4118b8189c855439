# Runs with LOG, REPLAY_MARK and SOURCES set, in a namespace of its own, so that it leaves no variable behind.
import sys, types

# A replay starts each interpreter with a command that begins with script.stet's replay_mark.
is_replay = any(REPLAY_MARK in word[:40] for word in getattr(sys, "orig_argv", []))

if sys.version_info < (3, 11) or sys.platform == "win32":
    print("howmade: not recording, since that needs Python 3.11 or later, on Linux or macOS.", file=sys.stderr)
elif not is_replay:
    # The modules outlive this script, so that starting again finds the recorder that's running.
    if "_howmade" not in sys.modules:
        for name, source in SOURCES.items():
            module = sys.modules[f"_howmade.{name}"] = types.ModuleType(f"_howmade.{name}")
            module.__package__ = module.__name__.rpartition(".")[0]
            exec(compile(source, f"<howmade {name}>", "exec"), vars(module))
        sys.modules["_howmade"] = types.ModuleType("_howmade")

    sys.modules["_howmade.recorder"].start(LOG)
