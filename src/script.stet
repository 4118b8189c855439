// Writes a plan as a Python script. Each run's code is a string in it, and isn't pasted in, so
// that it runs exactly as it was typed, and so that a restart can be a real one.
import ./history { History, Run }
import ./notebook { Notebook }
import ./plan { Plan }
import ./wording

const opening: Str = embed "python/opening.py"
const interpreter: Str = embed "python/interpreter.py"
const closing: Str = embed "python/closing.py"

// Begins the command that starts each of a replay's interpreters. The recorder looks for it there,
// and stays quiet. Don't reword it or move it: record.py files and replay scripts that were made
// earlier have these very words, and have to work with new ones.
pub const replay_mark: Str = "# Runs one session's steps."

pub fn write(history: History, plan: Plan, today: Notebook? = none) -> Text {
  // Between its fixed parts, the script has each step of the plan, in order, and nothing else.
  claim if every step in 0..plan.runs.size { step_text(history, plan, step, today) returns _ } {
    result
      == header(history, plan)
        + range_list(0, plan.runs.size)
          .flat_map(step => step_text(history, plan, step, today).bytes)
        + footer(history, plan)
  }

  var script = header(history, plan)
  for step in 0..plan.runs.size {
    invariant script
      == header(history, plan)
        + range_list(0, step).flat_map(done => step_text(history, plan, done, today).bytes)

    script += step_text(history, plan, step, today)
  }

  script + footer(history, plan)
}

fn step_text(history: History, plan: Plan, step: Size, today: Notebook?) -> Text {
  claim result.starts_with("\nrestart()\n") == plan.restarts_before(history, step)

  // It runs the logged text, whatever today's notebook has.
  claim result.ends_with(run_call(history, plan.runs[step]))

  at = plan.runs[step]
  start: Str = if plan.restarts_before(history, step) { "\nrestart()\n\n# " } else { "\n# " }
  "{start}{wording.heading(history, at, today)}\n{run_call(history, at)}"
}

fn run_call(history: History, at: Size) -> Text {
  run = history.runs[at]
  failure = if run.exception() is some(name) { ", fails={quoted(name)}" } else { "" }
  message = if message_to_match(run) is some(line) { ", message={quoted(line)}" } else { "" }
  output = if run.output_number() is some(number) { ", output={number}" } else { "" }
  "run({history.number(at)}, {block(run.code)}{failure}{message}{output})\n"
}

// The first line of a failed run's message. A syntax error's is left out, since it holds the name
// that the interpreter gave the cell.
fn message_to_match(run: Run) -> Str? {
  if try run.exception() is "SyntaxError" | "IndentationError" | "TabError" { return none }
  message = try (try run.error).cut(':').1
  if message.is_blank() { none } else { message.cut('\n').0.trim() }
}

fn footer(history: History, plan: Plan) -> Text {
  var text = ""
  if plan.name is some(name) and name.kind == :variable { text += "\nshow({quoted(name.text)})\n" }
  text += "\n\n# The rest of this script runs the steps above, in a new interpreter after each restart.\n"
  text += "LOG_FOLDER = {history.folder.map(path => quoted(path)) else "None"}\n"
  command = "{replay_mark}\n{interpreter.trim_end()}"
  text + "INTERPRETER = {block(command)}\n\n{closing}"
}

fn header(history: History, plan: Plan) -> Text {
  // Python takes an encoding from the first two lines, so the user's names stay out of them.
  var lines: List<Text> = ["#!/usr/bin/env python3", "#", "# {wording.summary(history, plan)}"]
  lines.push(
    "# Run this in a copy of the notebook's folder, since it writes the files that those runs wrote."
  )
  files = Set.of(plan.inputs.map(input => input.file))
  for file in files { lines.push("# It reads {wording.name(file)}.") }
  for caution in plan.cautions { lines.push("# Caution: {wording.caution(history, caution)}") }
  lines.join("\n") + "\n\n{opening}\n"
}

// A Python string of `code` between two line breaks. It's raw if it can be, which is easier to
// read.
pub fn block(code: Str) -> Text {
  is_plain = code.chars.all(c => c is '\n' | '\t' or not c.is_unsafe_to_print())
  if is_plain and not code.contains("'''") { return "r'''\n{code}\n'''" }
  "'''\n{code.split('\n').map(escaped).join("\n")}\n'''"
}

pub fn quoted(text: Str) -> Text { "'{escaped(text)}'" }

fn escaped(text: Str) -> Text {
  var result = ""
  for c in text.chars {
    if c.is_unsafe_to_print() {
      result += "\\U{Int(c).hex(8)}"
    } else {
      if c is '\\' | '\'' { result.push('\\') }
      result.push_char(c)
    }
  }

  result
}
