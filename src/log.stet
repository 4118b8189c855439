// Reads the log, which has one JSON object on each line, for a run or a restart.
import json { Json }
import ./history { History, Name, Run }

type Entry = run(LoggedRun) | restart

type Filled = Text where not it.is_blank(), "can't be blank"

data LoggedRun {
  code: Text,
  cell: Filled?,
  reads: LoggedNames = LoggedNames {},
  changes: LoggedNames = LoggedNames {},
  error: Filled?,
}

data LoggedNames { variables: List<Filled> = [], files: List<Filled> = [] }

Entry is Json { tag = :member("event") }

pub data BadLine { line_number: Int, reason: Text }

pub fn parse(contents: [u8]) -> History {
  var history = History.new(), line_number = 0
  for line in (contents.strip_prefix("\u{feff}") else contents).split('\n') {
    line_number += 1
    if line.trim().is_empty() { continue }

    // Strict, because skipping a misspelled "changes" would silently drop a run from the replay.
    entry = json.decode_strict<Entry>(line) catch e {
      fail BadLine { line_number, reason: explain(e) }
    }

    match entry {
      :run(logged) => history.add(logged.to_run())
      :restart => history.restart()
    }
  }

  history
}

// The library's own message may count lines, but it has seen only this one.
fn explain(error: json.Error) -> Text {
  reason = "{error.reason}".trim_prefix("line 1: ")
  if error.path.is_empty() { reason } else { "\"{error.path}\": {reason}" }
}

fn LoggedRun.to_run(self) -> Run {
  Run {
    code: @code,
    cell_id: @cell,
    reads: @reads.to_names(),
    changes: @changes.to_names(),
    error: @error,
  }
}

// Sorted and without repeats, so that two runs' lists can be compared.
fn LoggedNames.to_names(self) -> List<Name> {
  var names = @variables.map(text => Name { kind: :variable, text }) + @files.map(file_name)
  names.sort_by(name => (Int(name.kind), name.text[..]))
  names.dedup()
  names
}

// Gives one name to spellings such as ./data/a.csv and data//a.csv. It doesn't look at the disk.
pub fn file_name(path: Str) -> Name {
  var parts = List<Str>()
  for part in path.split('/') {
    if part == "" or part == "." { continue }
    if part == ".." and parts.last() is some(parent) and parent != ".." {
      _ = parts.pop()
    } else if part != ".." or not path.starts_with("/") {  // The root is its own parent.
      parts.push(part)
    }
  }

  root = if path.starts_with("/") { "/" } else if parts.is_empty() { "." } else { "" }
  Name { kind: :file, text: root + parts.join("/") }
}
