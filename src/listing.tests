import ./helpers { history_of }
import ./plan

// The table of runs, where the first changed many variables and files.
fn list_after_changing(variables: Size, files: Size) -> Text {
  names = List.filled_by(variables, at => "v{at}") + List.filled_by(files, at => "{at}.png")
  list_runs(history_of(["many: ->\n{names.join(" ")}", "load: -> x"]))
}

test "a star import doesn't push the code off the screen" {
  expect list_after_changing(900, 1).lines() == [
    "Run  Cell  Changed               Code",
    "  1  many  900 variables, 0.png  many: -> ...",
    "  2  load  x                     load: -> x",
  ]
}

test "rows fit a screen, however many short names a run changed" (variables: u8, files: u8) {
  expect list_after_changing(variables, files).lines().all(line => line.size <= 100)
}

test "a trace says if a value was only changed by the run that it's tied to" {
  history = history_of(["a: -> x h", "b: x -> x & h", "c: h x ->"])
  expect list_trace(history, plan.make(history, :output(3)), none).lines().last_items(2) == [
    "  read variable h from run 2 (cell b), which changed it in place",
    "  read variable x from run 2 (cell b)",
  ]
}
