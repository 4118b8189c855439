// Reads the log, which has one JSON object on each line, for a run, a restart or an outside change.
// The first may give the notebook's folder.
import json { Json }
import unicode
import ./history { History, Name, Run, in_order }

type Entry = run(LoggedRun) | restart | folder(LoggedFolder) | outside(LoggedOutside)

type Filled = Text where not it.is_blank(), "can't be blank"

type Failure = Text
  where it.cut(':').0.trim().split('.').all(part => part == "<locals>" or is_python_name(part)),
    "has to be an exception's name, with any message after a colon"

// Ranges of code points, as the first and last of each.
const name_starts: List<Int> = unicode.property_ranges("XID_Start") else panic("it's Unicode's")
const name_parts: List<Int> = unicode.property_ranges("XID_Continue") else panic("it's Unicode's")

fn is_python_name(text: Str) -> Bool {
  first = text.chars.first() else return false
  (first == '_' or is_in(name_starts, first)) and text.chars.all(c => is_in(name_parts, c))
}

fn is_in(ranges: [Int], c: Char) -> Bool {
  at = ranges.partition_point(bound => bound < Int(c))
  at % 2 == 1 or ranges.get(at) == Int(c)
}

data LoggedRun {
  code: Text,
  cell: Filled?,
  reads: LoggedNames = LoggedNames {},
  changes: LoggedNames = LoggedNames {},
  defaults: List<Filled>?,
  holders: List<Filled> = [],
  in_place: List<Filled> = [],
  fixed: List<Filled> = [],
  imported: List<Filled>?,
  if_missing: List<Filled> = [],
  unprotected: List<Filled> = [],
  could_set: List<Filled>?,
  error: Failure?,
}
  where changes.has_all(holders), "a holder has to be among the changes",
    changes.has_all(fixed), "a fixed variable has to be among the changes",
    changes.has_all(imported else []), "an imported variable has to be among the changes",
    if_missing.is_empty() or Set.of(changes.files).has_all(Set.of(if_missing)),
    "a folder that was made if missing has to be among the changes",
    changes.has_all(in_place) and reads.has_all(in_place),
    "a variable that was changed in place has to be among the reads and the changes"

data LoggedNames { variables: List<Filled> = [], files: List<Filled> = [] }

fn LoggedNames.has_all(self, variables: [Filled]) -> Bool {
  variables.is_empty() or Set.of(@variables).has_all(Set.of(variables))
}

data LoggedFolder { path: AbsolutePath }

data LoggedOutside { files: SomeFiles }

type SomeFiles = List<Filled> where not it.is_empty(), "has to name a file"

type AbsolutePath = Text where it.starts_with("/"), "has to be absolute"

Entry is Json { tag = :member("event") }

pub data BadLine { line_number: Int, reason: Text }

// Two names that may be one file. Only the folder could say.
pub data UnclearNames { absolute: Name, relative: Name }

type Line = blank | folder(Text) | run(Run) | restart | damaged(reason: Text)

pub fn parse(contents: [u8]) -> History {
  spec lines = (contents.strip_prefix("\u{feff}") else contents).parts('\n')
  spec given = find_folder(contents.strip_prefix("\u{feff}") else contents)

  // A log is refused if any line is damaged. The only other reason is that it needs a folder.
  claim if succeeds {
    every at, line in lines { not is_damage(read_line(line, given), lines[..at], given) }
  }

  claim if fails BadLine { line_number: number, .. } {
    1 <= number <= lines.size
      and is_damage(read_line(lines[number - 1], given), lines[..number - 1], given)
  }

  claim if fails UnclearNames { .. } { given is none }

  // No run, restart or outside change is left out, or moved.
  claim if succeeds {
    result.folder == given and is_history_of(result, lines.map(line => read_line(line, given)))
  }

  body = contents.strip_prefix("\u{feff}") else contents
  folder = find_folder(body)
  var history = History.new(folder), line_number = 0, has_begun = false
  spec var done = List<Line>()
  for line in body.split('\n') {
    invariant line_number <= lines.size and _rest.remaining() == lines[line_number..]
    invariant done.size == line_number and every at in 0..line_number {
      read_line(lines[at], folder) returns _
        and read_line(lines[at], folder) == done[at]
        and not is_damage(done[at], lines[..at], folder)
    }

    invariant has_begun == any above in lines[..line_number] { not above.trim().is_empty() }
    invariant history.runs.is_empty() == not has_run(lines[..line_number], folder)
    invariant history.folder == folder and is_history_of(history, done)

    line_number += 1
    spec done = done + [read_line(line, folder)]
    match take read_line(line, folder) {
      :blank => continue
      :folder(_) => if has_begun {
        fail BadLine { line_number, reason: "the folder has to be on the first line" }
      }
      :run(run) => {
        if run.is_outside and history.runs.is_empty() {
          fail BadLine { line_number, reason: "an outside change has to come after a run" }
        }

        history.add(run)
      }
      :restart => history.restart()
      :damaged(reason) => fail BadLine { line_number, reason }
    }

    has_begun = true
  }

  if folder is none and find_unclear_names(history.runs) is some(names) { fail names }
  history
}

spec fn is_damage(line: Line, above: [[u8]], folder: Text?) -> Bool {
  match line {
    :damaged(_) => true
    :folder(_) => any other in above { not other.trim().is_empty() }
    :run(run) => run.is_outside and not has_run(above, folder)
    :blank | :restart => false
  }
}

spec fn has_run(lines: [[u8]], folder: Text?) -> Bool {
  any line in lines { read_line(line, folder) is :run(_) }
}

spec fn is_history_of(history: History, lines: [Line]) -> Bool {
  history.session == lines.count(line => line is :restart)
    and history.runs == lines.filter_map(line => if line is :run(run) { some(run) } else { none })
    and history.sessions == sessions_of(lines)
}

// For each run, the number of restarts above it.
spec fn sessions_of(lines: [Line]) -> [Int] {
  last = lines.last() else return []
  above = lines[..lines.size - 1]
  sessions_of(above) + if last is :run(_) { [above.count(line => line is :restart)] } else { [] }
}

fn find_folder(body: [u8]) -> Text? {
  first = try body.split('\n').first_where(line => not line.trim().is_empty())
  if read_line(first, none) is :folder(path) { path } else { none }
}

fn read_line(line: [u8], folder: Text?) -> Line {
  claim (result is :blank) == line.trim().is_empty()

  if line.trim().is_empty() { return :blank }

  // Strict, because skipping a misspelled "changes" would silently drop a run from the replay.
  entry = json.decode_strict<Entry>(line) catch e { return :damaged(explain(e)) }
  match entry {
    :folder(logged) => :folder(tidied(logged.path))
    :run(logged) => :run(logged.to_run(folder))
    :outside(logged) => :run(Run.outside(LoggedNames { files: logged.files }.to_names(folder)))
    :restart => :restart
  }
}

// The library's own message may count lines, but it has seen only this one.
fn explain(error: json.Error) -> Text {
  reason = "{error.reason}".trim_prefix("line 1: ")
  if error.path.is_empty() { reason } else { "\"{error.path}\": {reason}" }
}

fn LoggedRun.to_run(self, folder: Text?) -> Run {
  leading_out = @changes.files.filter(path => file_name(path, none).leads_out_of_folder())
  Run {
    code: @code,
    cell_id: @cell,
    reads: @reads.to_names(folder),
    changes: @changes.to_names(folder),
    holders: LoggedNames { variables: @holders }.to_names(folder),
    in_place: LoggedNames { variables: @in_place }.to_names(folder),
    fixed: LoggedNames { variables: @fixed }.to_names(folder),
    if_missing: LoggedNames { files: @if_missing }.to_names(folder),
    defaults: @defaults.map(variables => LoggedNames { variables }.to_names(folder)),
    imported: @imported.map(variables => LoggedNames { variables }.to_names(folder)),
    could_set: @could_set.map(variables => LoggedNames { variables }.to_names(folder)),
    unprotected: LoggedNames { files: leading_out + @unprotected }.to_names(folder),
    error: @error,
  }
}

fn LoggedNames.to_names(self, folder: Text?) -> List<Name> {
  in_order(
    @variables.map(text => Name { kind: :variable, text })
      + @files.map(path => file_name(path, folder))
  )
}

// Gives one name to all the spellings of a file. If the history has a `folder`, that name is
// relative for a file inside it, and absolute for any other.
pub fn file_name(path: Str, folder: Text?) -> Name {
  base = folder else return Name { kind: :file, text: tidied(path) }
  full = if path.starts_with("/") { tidied(path) } else { tidied("{base}/{path}") }
  inside = base.trim_suffix("/") + "/"  // The root already ends with a slash.
  Name { kind: :file, text: if full == base { "." } else { full.trim_prefix(inside) } }
}

// Drops the detours from a path such as ./data//x/../a.csv. It doesn't look at the disk.
fn tidied(path: Str) -> Text {
  var parts = List<Str>()
  for part in path.split('/') {
    if part == "" or part == "." { continue }
    if part == ".." and parts.last() is some(parent) and parent != ".." {
      _ = parts.pop()
    } else if part != ".." or not path.starts_with("/") {  // The root is its own parent.
      parts.push(part)
    }
  }

  root = if path.starts_with("/") { "/" } else if parts.is_empty() { "." } else { "" }
  root + parts.join("/")
}

// Finds an absolute name that ends with a relative one. Files that no run changed have no ties to
// miss, so one of the two has to be a change.
fn find_unclear_names(runs: [Run]) -> UnclearNames? {
  var changed = Endings {}, used = Endings {}
  for run in runs {
    changed.add(run.changes)
    used.add(run.changes)
    used.add(run.reads)
  }

  for run in runs {
    if (used.find_in(run.changes) else changed.find_in(run.reads)) is some(names) { return names }
  }

  none
}

// Relative file names, by what's left of each without its leading `..`.
type Endings { paths: Map<Str, Str> = Map() }

fn Endings.add(edit self, names: [Name]) {
  from names

  for name in names {
    if name.kind != :file or name.text.starts_with("/") { continue }
    var ending: Str = name.text
    while ending.strip_prefix("../") is some(rest) { ending = rest }
    @paths[ending] = name.text
  }
}

// Finds an absolute file name that has one of these endings, in whole parts.
fn Endings.find_in(self, names: [Name]) -> UnclearNames? {
  for absolute in names {
    if absolute.kind != :file { continue }
    var rest = absolute.text.strip_prefix("/")
    while rest is some(ending) {
      if @paths.get(ending) is some(text) {
        return UnclearNames { absolute, relative: Name { kind: :file, text } }
      }

      rest = ending.cut('/').1
    }
  }

  none
}
