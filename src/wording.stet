// How runs, names and code are shown. Text from the user's files passes through here, so that it
// can't control a terminal or break out of a comment in the replay script.
import printf
import unicode
import ./history { History, Name }

pub fn safe(text: Str) -> Text { printf.replace_control_chars(text) }

// Lists every run on a line, to help choose one.
pub fn list_runs(history: History) -> Text {
  var rows: List<List<Text>> = [["Run", "Cell", "Changed", "Code"]]
  for at, run in history.runs {
    if at > 0 and history.sessions[at - 1] != history.sessions[at] { rows.push(["", "(restart)"]) }
    outcome = if run.error is none { "" } else { "(failed) " }
    changed = run.changes.map(name => name.text).join(", ")
    rows.push(["{at + 1}", run.cell_id else "", changed, outcome + first_line(run.code)])
  }

  if history.sessions.last() is some(last) and last != history.session {
    rows.push(["", "(restart)"])
  }

  unicode.format_table(rows, [:right])
}

fn first_line(code: Str) -> Text {
  (first, rest) = code.trim().cut('\n')
  if rest is none { first } else { "{first.trim_end()} ..." }
}
