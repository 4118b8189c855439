// Writes the script that records a log from inside the notebook's interpreter.
import ./script { block, quoted, replay_mark }

const loader: Str = embed "python/recorder/loader.py"
const logfile: Str = embed "python/recorder/logfile.py"
const disk: Str = embed "python/recorder/disk.py"
const copies: Str = embed "python/recorder/copies.py"
const files: Str = embed "python/recorder/files.py"
const bytecode: Str = embed "python/recorder/bytecode.py"
const values: Str = embed "python/recorder/values.py"
const displays: Str = embed "python/recorder/displays.py"
const additions: Str = embed "python/recorder/additions.py"
const variables: Str = embed "python/recorder/variables.py"
const watcher: Str = embed "python/recorder/watcher.py"
const shared: Str = embed "python/recorder/shared.py"
const known: Str = embed "python/recorder/modules/known.py"
const changes: Str = embed "python/recorder/modules/changes.py"
const loads: Str = embed "python/recorder/modules/loads.py"
const parts: Str = embed "python/recorder/modules/parts.py"
const submodules: Str = embed "python/recorder/modules/submodules.py"
const needs: Str = embed "python/recorder/modules/needs.py"
const imports: Str = embed "python/recorder/modules/imports.py"
const module_use: Str = embed "python/recorder/modules/use.py"
const run: Str = embed "python/recorder/run.py"
const recorder: Str = embed "python/recorder/recorder.py"

// The recorder's Python modules. Each comes after those that it imports.
const modules: List<(Str, Str)> = [
  ("logfile", logfile),
  ("disk", disk),
  ("copies", copies),
  ("files", files),
  ("bytecode", bytecode),
  ("values", values),
  ("displays", displays),
  ("additions", additions),
  ("variables", variables),
  ("watcher", watcher),
  ("shared", shared),
  ("modules.known", known),
  ("modules.changes", changes),
  ("modules.loads", loads),
  ("modules.parts", parts),
  ("modules.submodules", submodules),
  ("modules.needs", needs),
  ("modules.imports", imports),
  ("modules.use", module_use),
  ("run", run),
  ("recorder", recorder),
]

pub fn write(log: Str) -> Text {
  var text = "# Run this in the notebook's first cell. From then on, howmade logs each run.\n"
  text += "exec({block(loader.trim_end())}, \{'LOG': {quoted(log)}, "
  text += "'REPLAY_MARK': {quoted(replay_mark)}, 'SOURCES': \{\n"
  for (name, source) in modules { text += "\n{quoted(name)}: {block(source.trim_end())},\n" }
  text + "}})\n"
}
