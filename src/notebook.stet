// Today's notebook, and what has become of each logged run's cell.
import json
import ./history { Run }

// `number` counts from 1 at the top of the notebook, and includes the cells that aren't code.
pub data Cell { number: Int, id: Text?, code: Text }

// A cell is known by its position in `cells`, which has only the code cells.
pub type Notebook {
  pub readonly cells: List<Cell> = [],
  by_id: Map<Text, Size> = Map(),
  by_code: Map<Text, Size> = Map(),  // the first cell with each text
}
  claim every id, at in @by_id { at < @cells.size and @cells[at].id == id }
  claim every code, at in @by_code { at < @cells.size and @cells[at].code == code }
  claim every cell in @cells {
    @by_code.has(cell.code) and if cell.id is some(id) { @by_id.has(id) }
  }

pub type Fate =
  | kept(cell: Size)
  | edited(cell: Size)
  | deleted
  | gone  // It was edited or deleted, and there are no ids to say which.

pub fn Notebook.new(take cells: List<Cell>) -> Notebook {
  claim result.cells == old cells

  var by_id = Map<Text, Size>(), by_code = Map<Text, Size>()
  for at, cell in cells {
    if cell.id is some(id) { _ = by_id.get_or_insert(id, at) }
    _ = by_code.get_or_insert(cell.code, at)
  }

  Notebook { cells, by_id, by_code }
}

spec fn has_id_of(cell: Cell, run: Run) -> Bool { cell.id is not none and cell.id == run.cell_id }

// Text counts for more than an id, since cutting and pasting a cell gives it a new id.
pub fn Notebook.fate_of(self, run: Run) -> Fate {
  claim (result is :kept(_)) == any cell in @cells { cell.code == run.code }
  claim if result is :kept(at) { at < @cells.size and @cells[at].code == run.code }
  claim if result is :edited(at) { at < @cells.size and has_id_of(@cells[at], run) }
  claim if result is :deleted | :gone {
    every cell in @cells { not has_id_of(cell, run) }
  }

  own: Size? = if run.cell_id is some(id) { @by_id.get(id) } else { none }
  if own is some(cell) and @cells[cell].code == run.code { return :kept(cell) }
  if @by_code.get(run.code) is some(cell) { return :kept(cell) }
  if own is some(cell) { return :edited(cell) }
  if run.cell_id is none or (@by_id.is_empty() and not @cells.is_empty()) {
    :gone
  } else {
    :deleted
  }
}

// Returns the cell that a run came from, edited or not.
pub fn Notebook.cell_for(self, run: Run) -> Size? {
  match @fate_of(run) {
    :kept(cell) | :edited(cell) => cell
    :deleted | :gone => none
  }
}

// Whether a run may have come from cell `at`. There are several such cells if they all have its
// text, and none has its id too.
pub spec fn Notebook.may_be_cell_of(self, at: Size, run: Run) -> Bool {
  if @cells.find_where(cell => cell.code == run.code and has_id_of(cell, run)) is some(own) {
    return at == own
  }

  at < @cells.size and (@cells[at].code == run.code or @cell_for(run) == at)
}

pub fn Notebook.cells_for(self, run: Run) -> List<Size> {
  claim result.is_sorted() and every at: Size { result.has(at) == @may_be_cell_of(at, run) }

  var copies = List<Size>()
  for at, cell in @cells {
    invariant copies.is_sorted() and every other: Size {
      copies.has(other) == (other < at and @cells[other].code == run.code)
    }

    invariant every other in 0..at {
      not (@cells[other].code == run.code and has_id_of(@cells[other], run))
    }

    if cell.code != run.code { continue }
    if cell.id is not none and cell.id == run.cell_id { return [at] }
    copies.push(at)
  }

  if copies.is_empty() and @cell_for(run) is some(edited) { [edited] } else { copies }
}

// Reads an .ipynb file of format 4. Cells have ids from format 4.5 on.
pub fn parse(contents: [u8]) -> Notebook {
  // A plot's saved output may hold NaN, which strict JSON doesn't allow.
  document = json.parse(json.make_strict(contents, :null))
  var cells = List<Cell>(), number = 0
  for cell in document.at("cells").items() {
    number += 1
    if cell.at("cell_type").text() != "code" { continue }
    cells.push(Cell { number, id: cell.at("id").opt_text(), code: source_text(cell.at("source")) })
  }

  Notebook(cells)
}

fn source_text(source: json.Node) -> Text {
  if source.value() is :text(whole) { return whole }
  source.list(f: line => line.text()).join("")
}
