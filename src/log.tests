test "a log has runs and restarts" {
  history = parse("""
    \{"event": "run", "cell": "a", "code": "x = 1", "changes": \{"variables": ["y", "x", "y"]}}

    \{"event": "restart"}
    \{"code": "f()", "reads": \{"files": ["./a.csv"]}, "error": "NameError", "event": "run"}
    """)

  x = Name { kind: :variable, text: "x" }
  y = Name { kind: :variable, text: "y" }
  expect history.runs == [
    Run { code: "x = 1", cell_id: "a", changes: [x, y] },
    Run { code: "f()", reads: [Name { kind: :file, text: "a.csv" }], error: "NameError" },
  ]
  expect history.sessions == [0, 1]
}

test "an empty log, a byte-order mark and Windows line endings are accepted" {
  expect parse("").runs.is_empty()
  expect parse("\u{feff}" + `{"event": "run", "code": ""}` + "\r\n\r\n").runs.size == 1
}

test "a damaged line is refused" {
  line = each(
    `{"event": "run", "code": "x = 1", "chan`,
    `{"event": "run", "code": "x = 1", "writes": {"variables": ["x"]}}`,
    `{"event": "run", "code": "x = 1", "changes": {"vars": ["x"]}}`,
    `{"event": "run", "code": "x = 1", "changes": {"files": [""]}}`,
    `{"event": "run", "code": "x = 1", "changes": {"variables": ["x"]}, "changes": {}}`,
    `{"event": "run", "code": "x = 1", "error": ""}`,
    `{"event": "run", "code": "x = 1", "changes": {"files": ["x"]}, "holders": ["x"]}`,
    `{"event": "run", "code": "x = 1", "changes": {"variables": ["x"]}, "in_place": ["x"]}`,
    `{"event": "run", "code": "x = 1", "reads": {"variables": ["x"]}, "in_place": ["x"]}`,
    `{"event": "run", "code": "x = 1", "fixed": ["x"]}`,
    `{"event": "run", "code": "x = 1", "imported": ["x"]}`,
    `{"event": "run", "code": "x = 1", "changes": {"variables": ["x"]}, "if_missing": ["x"]}`,
    `{"event": "run"}`,
    `{"event": "reboot"}`,
    `{"event": "restart", "code": "x = 1"}`,
    `{"event": "restart"} {"event": "restart"}`,
    `[]`,
  )

  expect parse(`{"event": "restart"}` + "\n\n{line}\n") fails BadLine { line_number: 3, .. }
}

test "the folder has to be absolute, and to have only blank lines above it" {
  expect parse("\u{feff} \r\n\n" + folder_line("/p/./q/")).folder == "/p/q"
  expect parse(folder_line(each("", "p", "../p", "~/p"))) fails BadLine { line_number: 1, .. }
  expect parse(`{"event": "folder"}`) fails BadLine { line_number: 1, .. }

  above: Text = each(`{"event": "restart"}` + "\n", line_using("a", true), folder_line("/p"))
  expect parse(above + "\n" + folder_line("/p")) fails BadLine { line_number: 3, .. }
}

test "a run that spells a file in two ways lists it once, and either can make it unprotected" {
  line = `{"event": "run", "code": "", "changes": {"files": ["b", "a", "/p/a", "~/c", "s3://d"]}}`
  run = parse(folder_line("/p") + line).runs[0]
  expect run.changes.map(name => name.text) == ["a", "b", "s3:/d", "~/c"]
  expect run.unprotected.map(name => name.text) == ["a", "s3:/d", "~/c"]
}

const outside_a = `{"event": "outside", "files": ["a"]}`

test "an outside change has to name a file, and to come after a run" {
  rest = each("", `, "files": []`, `, "files": [" "]`, `, "files": ["a"], "variables": ["x"]`)
  damaged = `{"event": "outside"` + rest + "}"
  expect parse(line_using("a", true) + damaged) fails BadLine { line_number: 2, .. }

  above: Text = each("\n", `{"event": "restart"}` + "\n", folder_line("/p"))
  expect parse(above + outside_a) fails BadLine { line_number: 2, .. }
}

test "an outside change's names count as changed, in telling whether a log needs a folder" {
  expect parse(line_using("/p/a", false) + outside_a) fails UnclearNames { .. }
}

test "a misspelled field is named" {
  expect parse("\n" + `{"event":"run","code":"x","write":1}`) fails BadLine {
    line_number: 2,
    reason: `"write": the name at column 27 isn't allowed here`,
  }
}

test "a log that's cut short keeps every whole line or is refused" (size: u16) {
  whole: [u8] = example_log
  cut = whole[..Int(size) % whole.size]
  history = parse(cut) catch _ { return }
  expect history.runs.size + history.session == cut.split('\n').filter(l => l.size > 0).size
}

const example_log: [u8] = embed "../examples/heights.jsonl"

test "a file has one name, however it's spelled" {
  expect file_name(each("d/a.csv", "./d//a.csv", "d/./a.csv", "d/x/../a.csv"), none).text
    == "d/a.csv"
  expect file_name("../../a.csv", none).text == "../../a.csv"
  expect file_name("/d/a.csv", none).text == "/d/a.csv"
  expect file_name("d/..", none).text == "."
}

type Part = a | b | ab | empty | here | up

fn spelled(parts: [Part]) -> Text {
  parts
    .map(part => match part {
      :a => "a"
      :b => "b"
      :ab => "ab"
      :empty => ""
      :here => "."
      :up => ".."
    })
    .join("/")
}

// Where a path leads from a folder, on a disk that has no links.
fn destination(from: [Text], path: Str) -> List<Text> {
  var folder: List<Text> = if path.starts_with("/") { [] } else { copy from }
  for part in path.split('/') {
    if part == ".." { _ = folder.pop() } else if part != "" and part != "." { folder.push(part) }
  }

  folder
}

test "two paths get one name exactly if they lead to one place" (
  first: List<Part>,
  second: List<Part>,
) {
  from = List.filled_by(first.size + second.size + 1, depth => "folder {depth}")
  is_one_place = destination(from, spelled(first)) == destination(from, spelled(second))
  expect (file_name(spelled(first), none) == file_name(spelled(second), none)) == is_one_place
}

test "a name is outside the folder exactly if it leads out of it" (parts: List<Part>) {
  from = List.filled_by(parts.size + 1, depth => "folder {depth}")
  is_inside = destination(from, spelled(parts)).first_items(from.size) == from
  expect file_name(spelled(parts), none).leads_out_of_folder() == not is_inside
}

test "so is one in the home folder or on a server" {
  expect file_name(each("~/a.csv", "s3://bucket/a.csv"), none).leads_out_of_folder()
  expect not file_name(each("~a.csv", "..a.csv", "12:30.csv"), none).leads_out_of_folder()
}

test "there's nothing above the root" { expect file_name("/d/../../a.csv", none).text == "/a.csv" }

fn folder_line(path: Str) -> Text { "\{\"event\": \"folder\", \"path\": \"{path}\"}\n" }

// A run that lists one file, as a change or else as a read.
fn line_using(path: Str, is_change: Bool) -> Text {
  field: Str = if is_change { "changes" } else { "reads" }
  "\{\"event\": \"run\", \"code\": \"\", \"{field}\": \{\"files\": [\"{path}\"]}}\n"
}

test "given the folder, a file's name depends only on where it leads" (
  folder: List<Part>,
  parts: List<Part>,
  is_change: Bool,
) {
  root = "/{spelled(folder)}"
  from = destination([], root)
  for start in ["./", "/", "{root}/", "../".repeat(from.size) + "{from.join("/")}/"] {
    path = start + spelled(parts)
    place = destination(from, path)
    expected: Text = if place == from {
      "."
    } else if place.starts_with(from) {
      place[from.size..].join("/")
    } else {
      "/{place.join("/")}"
    }

    run = parse(folder_line(root) + line_using(path, is_change)).runs[0]
    expect run.reads + run.changes == [Name { kind: :file, text: expected }]
  }
}

// Whether the notebook could be in a folder from which both names lead to one file. A name such as
// . or .. has no part of its own to go by.
fn may_be_one_file(absolute: Str, relative: Str) -> Bool {
  place = destination([], absolute)
  for shared in 0..place.size {
    for depth in 0..=relative.count("..") {
      from = place[..shared] + List.filled(depth, "elsewhere")
      if destination(from, relative) == place { return true }
    }
  }

  false
}

data Use { is_absolute: Bool, parts: [Part; 3], is_change: Bool }

fn Use.path(self) -> Text {
  (if @is_absolute { "/" } else { "./" }) + spelled(@parts)
}

test "without the folder, a log is refused exactly if a change may have two names" (
  uses: [Use; 4],
) {
  is_unclear = uses.any(first => uses.any(second => {
    first.is_absolute
      and not second.is_absolute
      and (first.is_change or second.is_change)
      and may_be_one_file(first.path(), second.path())
  }))

  log = uses.map(use => line_using(use.path(), use.is_change)).join("")
  if is_unclear { expect parse(log) fails _ } else { expect parse(log).runs.size == uses.size }
}

test "the names have to end alike in whole parts, and be files" {
  changed = line_using("/p/d/a.csv", true)
  relative = each("a.csv", "d/a.csv", "../../p/d/a.csv")
  expect parse(changed + line_using(relative, false)) fails UnclearNames {
    absolute: Name { kind: :file, text: "/p/d/a.csv" },
    relative: Name { kind: :file, text: relative },
  }

  other = each(".csv", "p/a.csv", "q/p/d/a.csv", "d", ".", "..", "/d/a.csv")
  variable = `{"event": "run", "code": "", "changes": {"variables": ["a.csv"]}}`
  expect parse(changed + line_using(other, true) + variable).runs.size == 3
}

test "given the folder, no names are refused" (uses: [Use; 4]) {
  log = uses.map(use => line_using(use.path(), use.is_change)).join("")
  expect parse(folder_line("/a") + log).runs.size == uses.size
}

// What may stand between the dots of an exception's name, and what may not.
table Piece  | text: Str   | is_name: Bool {
  plain      | "KeyError"  | true
  private    | "_e2"       | true
  accented   | "Échec"     | true
  devanagari | "त्रुटि"      | true
  middle_dot | "col·lapse" | true
  locals     | "<locals>"  | true
  empty      | ""          | false
  number     | "2e"        | false
  spaced     | "a b"       | false
  called     | "f('a')"    | false
  hyphenated | "a-b"       | false
  dashed     | "a—b"       | false
  unclosed   | "<locals"   | false
  anonymous  | "<lambda>"  | false
}

test "an error is accepted exactly if it begins with a dotted name, whose last part is its kind" (
  before: List<Piece>,
  last: Piece,
  message: Text?,
) {
  pieces = before.first_items(2) + [last]
  name = pieces.map(piece => piece.text).join(".")
  error = each("", " ") + name + each("", " \t") + (message.map(text => ":{text}") else "")
  line = `{"event": "run", "code": "", "error": ` + json.encode(error) + "}"
  if pieces.all(piece => piece.is_name) {
    expect parse(line).runs[0].exception() == last.text
  } else {
    expect parse(line) fails BadLine { line_number: 1, .. }
  }
}
