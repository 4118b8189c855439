// Reads the log, which has one JSON object on each line, for a run or a restart.
import json { Json }
import ./history { History, Name, Run }

type Entry = run(LoggedRun) | restart

type Filled = Text where not it.is_blank(), "can't be blank"

data LoggedRun {
  code: Text,
  cell: Filled?,
  reads: LoggedNames = LoggedNames {},
  changes: LoggedNames = LoggedNames {},
  error: Filled?,
}

data LoggedNames { variables: List<Filled> = [], files: List<Filled> = [] }

Entry is Json { tag = :member("event") }

pub data BadLine { line_number: Int, reason: Text }

type Line = blank | run(Run) | restart | damaged(reason: Text)

pub fn parse(contents: [u8]) -> History {
  spec lines = (contents.strip_prefix("\u{feff}") else contents).parts('\n')

  // A log is refused if any line is damaged, and only then.
  claim if succeeds {
    every line in lines { read_line(line) is not :damaged(_) }
  }

  claim if fails BadLine { line_number: number, .. } {
    1 <= number <= lines.size and read_line(lines[number - 1]) is :damaged(_)
  }

  // No run or restart is left out, or moved.
  claim if succeeds { is_history_of(result, lines.map(line => read_line(line))) }

  var history = History.new(), line_number = 0
  spec var done = List<Line>()
  for line in (contents.strip_prefix("\u{feff}") else contents).split('\n') {
    invariant line_number <= lines.size and _rest.remaining() == lines[line_number..]
    invariant done.size == line_number and every at in 0..line_number {
      read_line(lines[at]) returns _
        and read_line(lines[at]) == done[at]
        and done[at] is not :damaged(_)
    }

    invariant is_history_of(history, done)

    line_number += 1
    spec done = done + [read_line(line)]
    match take read_line(line) {
      :blank => {}
      :run(run) => history.add(run)
      :restart => history.restart()
      :damaged(reason) => fail BadLine { line_number, reason }
    }
  }

  history
}

spec fn is_history_of(history: History, lines: [Line]) -> Bool {
  history.session == lines.count(line => line is :restart)
    and history.runs == lines.filter_map(line => if line is :run(run) { some(run) } else { none })
    and history.sessions == sessions_of(lines)
}

// For each run, the number of restarts above it.
spec fn sessions_of(lines: [Line]) -> [Int] {
  last = lines.last() else return []
  above = lines[..lines.size - 1]
  sessions_of(above) + if last is :run(_) { [above.count(line => line is :restart)] } else { [] }
}

fn read_line(line: [u8]) -> Line {
  claim (result is :blank) == line.trim().is_empty()

  if line.trim().is_empty() { return :blank }

  // Strict, because skipping a misspelled "changes" would silently drop a run from the replay.
  entry = json.decode_strict<Entry>(line) catch e { return :damaged(explain(e)) }
  match entry {
    :run(logged) => :run(logged.to_run())
    :restart => :restart
  }
}

// The library's own message may count lines, but it has seen only this one.
fn explain(error: json.Error) -> Text {
  reason = "{error.reason}".trim_prefix("line 1: ")
  if error.path.is_empty() { reason } else { "\"{error.path}\": {reason}" }
}

fn LoggedRun.to_run(self) -> Run {
  Run {
    code: @code,
    cell_id: @cell,
    reads: @reads.to_names(),
    changes: @changes.to_names(),
    error: @error,
  }
}

// Sorted and without repeats, so that two runs' lists can be compared.
fn LoggedNames.to_names(self) -> List<Name> {
  var names = @variables.map(text => Name { kind: :variable, text }) + @files.map(file_name)
  names.sort_by(name => (Int(name.kind), name.text[..]))
  names.dedup()
  names
}

// Gives one name to spellings such as ./data/a.csv and data//a.csv. It doesn't look at the disk.
pub fn file_name(path: Str) -> Name {
  var parts = List<Str>()
  for part in path.split('/') {
    if part == "" or part == "." { continue }
    if part == ".." and parts.last() is some(parent) and parent != ".." {
      _ = parts.pop()
    } else if part != ".." or not path.starts_with("/") {  // The root is its own parent.
      parts.push(part)
    }
  }

  root = if path.starts_with("/") { "/" } else if parts.is_empty() { "." } else { "" }
  Name { kind: :file, text: root + parts.join("/") }
}
