// Writes a plan as a Python script. Each run's code is a string in it, and isn't pasted in, so
// that it runs exactly as it was typed, and so that a restart can be a real one.
import ./history { History }
import ./notebook { Notebook }
import ./plan { Plan }
import ./wording

const opening: Str = embed "python/opening.py"
const interpreter: Str = embed "python/interpreter.py"
const closing: Str = embed "python/closing.py"

pub fn write(history: History, plan: Plan, today: Notebook? = none) -> Text {
  var script = header(history, plan) + "\n{opening}\n"
  for step, at in plan.runs {
    run = history.runs[at]
    if plan.restarts_before(history, step) { script += "\nrestart()\n" }
    failure = if run.exception() is some(name) { ", fails={quoted(name)}" } else { "" }
    script += "\n# {wording.heading(history, at, today)}\n"
    script += "run({at + 1}, {block(run.code)}{failure})\n"
  }

  if plan.name is some(name) and name.kind == :variable {
    script += "\nshow({quoted(name.text)})\n"
  }

  script += "\n\n# The rest of this script runs the steps above, in a new interpreter after each restart.\n"
  script + "INTERPRETER = {block(interpreter.trim_end())}\n\n{closing}"
}

fn header(history: History, plan: Plan) -> Text {
  // Python takes an encoding from the first two lines, so the user's names stay out of them.
  var lines: List<Text> = ["#!/usr/bin/env python3", "#", "# {wording.summary(history, plan)}"]
  lines.push(
    "# Run this in a copy of the notebook's folder, since it writes the files that those runs wrote."
  )
  for input in plan.inputs { lines.push("# It reads {wording.name(input)}.") }
  for caution in plan.cautions { lines.push("# Caution: {wording.caution(caution)}") }
  lines.join("\n") + "\n"
}

// A Python string of `code` between two line breaks. It's raw if it can be, which is easier to
// read.
fn block(code: Str) -> Text {
  is_plain = code.chars.all(c => c is '\n' | '\t' or not c.is_unsafe_to_print())
  if is_plain and not code.contains("'''") { return "r'''\n{code}\n'''" }
  "'''\n{code.split('\n').map(escaped).join("\n")}\n'''"
}

fn quoted(text: Str) -> Text { "'{escaped(text)}'" }

fn escaped(text: Str) -> Text {
  var result = ""
  for c in text.chars {
    if c.is_unsafe_to_print() {
      result += "\\U{Int(c).hex(8)}"
    } else {
      if c is '\\' | '\'' { result.push('\\') }
      result.push_char(c)
    }
  }

  result
}
