test "a log has runs and restarts" {
  history = parse("""
    \{"event": "run", "cell": "a", "code": "x = 1", "changes": \{"variables": ["y", "x", "y"]}}

    \{"event": "restart"}
    \{"code": "f()", "reads": \{"files": ["./a.csv"]}, "error": "NameError", "event": "run"}
    """)

  x = Name { kind: :variable, text: "x" }
  y = Name { kind: :variable, text: "y" }
  expect history.runs == [
    Run { code: "x = 1", cell_id: "a", changes: [x, y] },
    Run { code: "f()", reads: [Name { kind: :file, text: "a.csv" }], error: "NameError" },
  ]
  expect history.sessions == [0, 1]
}

test "an empty log, a byte-order mark and Windows line endings are accepted" {
  expect parse("").runs.is_empty()
  expect parse("\u{feff}" + `{"event": "run", "code": ""}` + "\r\n\r\n").runs.size == 1
}

test "a damaged line is refused" {
  line = each(
    `{"event": "run", "code": "x = 1", "chan`,
    `{"event": "run", "code": "x = 1", "writes": {"variables": ["x"]}}`,
    `{"event": "run", "code": "x = 1", "changes": {"vars": ["x"]}}`,
    `{"event": "run", "code": "x = 1", "changes": {"files": [""]}}`,
    `{"event": "run", "code": "x = 1", "changes": {"variables": ["x"]}, "changes": {}}`,
    `{"event": "run", "code": "x = 1", "error": ""}`,
    `{"event": "run"}`,
    `{"event": "reboot"}`,
    `{"event": "restart", "code": "x = 1"}`,
    `{"event": "restart"} {"event": "restart"}`,
    `[]`,
  )

  expect parse(`{"event": "restart"}` + "\n\n{line}\n") fails BadLine { line_number: 3, .. }
}

test "a misspelled field is named" {
  expect parse("\n" + `{"event":"run","code":"x","write":1}`) fails BadLine {
    line_number: 2,
    reason: `"write": the name at column 27 isn't allowed here`,
  }
}

test "a log that's cut short keeps every whole line or is refused" (size: u16) {
  whole: [u8] = example_log
  cut = whole[..Int(size) % whole.size]
  history = parse(cut) catch _ { return }
  expect history.runs.size + history.session == cut.split('\n').filter(l => l.size > 0).size
}

const example_log: [u8] = embed "../examples/heights.jsonl"

test "a file has one name, however it's spelled" {
  expect file_name(each("d/a.csv", "./d//a.csv", "d/./a.csv", "d/x/../a.csv")).text == "d/a.csv"
  expect file_name("../../a.csv").text == "../../a.csv"
  expect file_name("/d/a.csv").text == "/d/a.csv"
  expect file_name("d/..").text == "."
}

type Part = a | b | empty | here | up

fn spelled(parts: [Part]) -> Text {
  parts
    .map(part => match part {
      :a => "a"
      :b => "b"
      :empty => ""
      :here => "."
      :up => ".."
    })
    .join("/")
}

// Where a path leads from a folder, on a disk that has no links.
fn destination(from: [Text], path: Str) -> List<Text> {
  var folder: List<Text> = if path.starts_with("/") { [] } else { copy from }
  for part in path.split('/') {
    if part == ".." { _ = folder.pop() } else if part != "" and part != "." { folder.push(part) }
  }

  folder
}

test "two paths get one name exactly if they lead to one place" (
  first: List<Part>,
  second: List<Part>,
) {
  from = List.filled_by(first.size + second.size + 1, depth => "folder {depth}")
  is_one_place = destination(from, spelled(first)) == destination(from, spelled(second))
  expect (file_name(spelled(first)) == file_name(spelled(second))) == is_one_place
}

test "a name is outside the folder exactly if it leads out of it" (parts: List<Part>) {
  from = List.filled_by(parts.size + 1, depth => "folder {depth}")
  is_inside = destination(from, spelled(parts)).first_items(from.size) == from
  expect file_name(spelled(parts)).is_outside_folder() == not is_inside
}

test "so is one in the home folder or on a server" {
  expect file_name(each("~/a.csv", "s3://bucket/a.csv")).is_outside_folder()
  expect not file_name(each("~a.csv", "..a.csv", "12:30.csv")).is_outside_folder()
}

test "there's nothing above the root" { expect file_name("/d/../../a.csv").text == "/a.csv" }
