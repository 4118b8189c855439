// What the commands `runs` and `trace` print.
import unicode
import ./history { History, Kind, Name }
import ./notebook { Notebook }
import ./plan { Input, Plan }
import ./wording

// Lists every run on a line, to help choose one.
pub fn list_runs(history: History) -> Text {
  var rows: List<List<Text>> = [["Run", "Cell", "Changed", "Code"]]
  for at, run in history.runs {
    if at > 0 and history.sessions[at - 1] != history.sessions[at] { rows.push(["", "(restart)"]) }
    changed = Kind.all.flat_map(kind => names_or_count(run.changes, kind)).join(", ")
    if run.is_outside {
      rows.push(["", "(outside)", changed])
    } else {
      outcome = if run.error is none { "" } else { "(failed) " }
      code = outcome + first_line(run.code)
      rows.push(["{history.number(at)}", run.cell_id else "", changed, code])
    }
  }

  if history.sessions.last() is some(last) and last != history.session {
    rows.push(["", "(restart)"])
  }

  unicode.format_table(rows, [:right])
}

// Every row is padded to the widest, and a star import can set hundreds of variables.
const most_names = 5

fn names_or_count(names: [Name], kind: Kind) -> List<Text> {
  texts: List<Text> = names.filter(name => name.kind == kind).map(name => name.text)
  if texts.size <= most_names { texts } else { ["{texts.size} {kind.name}s"] }
}

fn first_line(code: Str) -> Text {
  (first, rest) = code.trim().cut('\n')
  if rest is none { first } else { "{first.trim_end()} ..." }
}

// Lists the runs behind a result, each with its code and the source of everything that it read.
pub fn list_trace(history: History, plan: Plan, today: Notebook?) -> Text {
  reused = plan.reused_inputs(history)
  var text = wording.summary(history, plan) + "\n"
  for step, at in plan.runs {
    run = history.runs[at]
    if plan.restarts_before(history, step) { text += "\nRestart\n" }
    text += "\n{wording.heading(history, at, today)}\n"
    text += wording.code(run.code, "  |")
    for name in run.reads {
      writer = history.source_before(at, name)
      how: Str = match writer {
        some(source) if history.runs[source].has_holder(name) => ", which changed it in place"
        some(_) if not reused.is_empty() and reused.has(Input { file: name, change: writer }) =>
          ", reused"
        else => ""
      }

      text += "  read {wording.name(name)} {wording.source(history, name, writer)}{how}\n"
    }

    if not run.changes.is_empty() {
      text += "  changed {run.changes.map(wording.name).join(", ")}\n"
    }

    if run.error is some(error) { text += "  then failed with {wording.safe(error)}\n" }
  }

  if not plan.cautions.is_empty() { text += "\n" }
  for caution in plan.cautions { text += "Caution: {wording.caution(history, caution)}\n" }
  text
}
