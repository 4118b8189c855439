// A short way to write a history or a notebook in a test.
import ./history { History, Name, Run }
import ./notebook { Cell, Notebook }

// A word with a dot in it is a file, and any other is a variable.
pub fn name(word: Str) -> Name {
  Name { kind: if word.contains(".") { :file } else { :variable }, text: word }
}

// Each line is "restart", or a run such as "save: df -> out.csv", which has the cell's id, what it
// read and what it changed. That much is its code. A variable in capitals is fixed. "&" after that
// makes it a change in place, and is followed by any holders. "! KeyError" at the end makes it a
// failed run. "outside a.csv" is an outside change.
pub fn history_of(lines: [Str]) -> History {
  var history = History.new()
  for line in lines {
    if line == "restart" {
      history.restart()
    } else if line.strip_prefix("outside ") is some(files) {
      history.add(Run.outside(files.words().map(name)))
    } else {
      history.add(run_of(line))
    }
  }

  history
}

// Each line is a cell, written as a run of it would be.
pub fn notebook_of(lines: [Str]) -> Notebook {
  var cells = List<Cell>()
  for at, line in lines {
    cells.push(Cell { number: at + 1, id: run_of(line).cell_id, code: line })
  }

  Notebook(cells)
}

pub fn run_of(line: Str) -> Run {
  (start, error) = line.cut_text(" ! ")
  (code, held) = start.cut_text(" &")
  (cell_id, some(effects)) = code.cut(':') else panic("a run begins with its cell's id")
  (before, some(after)) = effects.cut_text("->") else panic("a run has an arrow")
  (reads, own) = (before.words().map(name), after.words().map(name))
  holders = (held else "").words().map(name)
  in_place = own.filter(changed => held is not none and reads.has(changed))
  fixed = own.filter(changed => changed.text == changed.text.upper_ascii())
  Run { code, cell_id, reads, changes: own + holders, holders, in_place, fixed, error }
}
