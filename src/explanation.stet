// What the command `compare` prints.
import diff
import ./comparison { Comparison, Difference, OtherInput, Stop }
import ./forecast { Doubt, Forecast }
import ./notebook { Notebook }
import ./plan { Plan }
import ./wording { capitalized }

type Explainer { plan: read Plan, notebook: read Notebook, forecast: read Forecast }

pub fn explain(plan: Plan, notebook: Notebook, forecast: Forecast, comparison: Comparison) -> Text {
  explainer = Explainer { plan, notebook, forecast }
  var paragraphs: List<Text> = [explainer.headline(comparison)]
  if comparison.possible_stop is some(stop) {
    paragraphs.push(explainer.stop(stop, is_sure: false))
  }

  for difference in comparison.differences { paragraphs.push(explainer.difference(difference)) }
  paragraphs.append(explainer.unknowns(comparison))
  if comparison.differences.is_empty() { paragraphs.append(explainer.assumptions(comparison)) }
  paragraphs.join("\n")
}

fn Explainer.headline(self, comparison: Comparison) -> Text {
  result = wording.result_of(@forecast.history, @plan)
  match comparison.verdict() {
    :same => "Run from the top, the notebook would make {result} from the same code and inputs.\n"
    :unknown =>
      "The log can't tell whether the notebook, run from the top, would repeat {result}.\n"
    :different => {
      hedge = if comparison.doubts.is_empty() { "" } else { ", as far as the log shows" }
      "Run from the top, the notebook would not make {result} in the same way{hedge}.\n"
    }
  }
}

fn Explainer.difference(self, difference: Difference) -> Text {
  runs = @forecast.history.runs
  match difference {
    :stop(stop) => @stop(stop, is_sure: true)
    :removed(run) => "{capitalized(@run(run))} is no longer in the notebook:\n"
      + wording.code(runs[run].code, "  -")
    :edited(run, cell) => "{capitalized(@cell(cell))} has been edited since run {@number(run)}:\n"
      + changed_lines(runs[run].code, @notebook.cells[cell].code)
    :other_input(input) => @other_input(input)
    :other_outcome(run, cell) => {
      outcome = if runs[run].error is some(error) {
        "failed with {wording.safe(error)}"
      } else if runs[run].unexplained_module() is some(module) {
        "read {wording.name(module)}, which wasn't as a fresh import would find it"
      } else {
        "finished"
      }

      "{capitalized(@cell(cell))} has the code and inputs of run {@number(run)}, but isn't expected to do the same.\n"
        + "  That run {outcome}\n"
    }
    :other_maker(result, _, none) =>
      "No cell in the notebook is known to write {wording.name(result)}.\n"
    :other_maker(result, run, some(cell)) =>
      "{capitalized(wording.name(result))} would come from {@cell(cell)}.\n"
        + "  It came from {@run(run)}{@whereabouts(run, @notebook.cells.size)}.\n"
  }
}

fn Explainer.stop(self, stop: Stop, is_sure: Bool) -> Text {
  (verb, link): (Str, Str) = if is_sure { ("would", "since no") } else { ("may", "unless a") }
  start = "The notebook {verb} stop at {@cell(stop.cell)}"
  match stop.cause {
    :failed(run) => {
      error = @forecast.history.runs[run].error else panic("only a failed run foretells a failure")
      "{start}. With the same inputs, run {@number(run)} failed:\n  {wording.safe(error)}\n"
    }
    :unset(variable) => "{start}, {link} cell above it sets {wording.name(variable)}.\n"
  }
}

fn Explainer.other_input(self, input: OtherInput) -> Text {
  then = wording.source(@forecast.history, input.name, input.then)
  why = if input.then is some(source) { @whereabouts(source, input.cell) } else { "" }
  "{capitalized(@cell(input.cell))} would read {wording.name(input.name)} {@source_today(input.now)}.\n"
    + "  Run {@number(input.run)} read it {then}{why}.\n"
}

fn Explainer.source_today(self, step: Size?) -> Text {
  source = step else return "before anything has set it"
  if @forecast.history.runs[source].is_outside {
    return "as {wording.changed_outside(@forecast.history, source)}"
  }

  cell = @forecast.cell_of(source) else return "as {@run(source)} left it on the disk"
  "from {@cell(cell)}"
}

// Says why the cell of run `source` wouldn't supply cell `reader`.
fn Explainer.whereabouts(self, source: Size, reader: Size) -> Text {
  if @forecast.history.runs[source].is_outside { return "" }
  cell = @notebook.cell_for(@forecast.history.runs[source])
    else return ", which is no longer in the notebook"
  number = @notebook.cells[cell].number
  if cell == reader {
    ", an earlier run of the same cell"
  } else if cell > reader {
    ", which is further down, at cell {number}"
  } else {
    ", which is at cell {number}"
  }
}

// The cells that the log can't speak for.
fn Explainer.unknowns(self, comparison: Comparison) -> List<Text> {
  var lines = comparison.doubts.map(((cell, doubt)) => @doubt(cell, doubt))

  // After a difference, new inputs further down are no news.
  if comparison.differences.is_empty() {
    for cell in comparison.untried {
      if cell == comparison.possible_stop?.cell { continue }
      lines.push("{capitalized(@cell(cell))} {@new_inputs(cell)}. It's taken to finish as before.")
    }
  }

  section("The log doesn't show what these cells would do:", lines)
}

fn Explainer.new_inputs(self, cell: Size) -> Text {
  (history, step) = (@forecast.history, @forecast.step_of(cell))
  if @forecast.bases[cell] is :same_text(run)
      and history.replaced_default(run, step) is some(name) {
    source = @source_today(history.source_before(step, name))
    return "would read {wording.name(name)} {source}, where run {@number(run)} used Python's own"
  }

  "has only finished with other inputs"
}

fn Explainer.doubt(self, cell: Size, doubt: Doubt) -> Text {
  reason = match doubt {
    :varying(run) =>
      "has changed different things on different runs. It's taken to be like run {@number(run)}"
    :may_lack(run, variable) => "has sometimes needed {wording.name(variable)}, which no cell above it sets. It's taken to be like run {@number(run)}"
    :failed_since(run, failure) => "failed in run {@number(failure)}, with inputs that had worked before. It's taken to be like run {@number(run)}"
    :may_reach(run, variable) => "changes a value in place, which may reach {wording.name(variable)}, and hasn't run with that as it would be here. It's taken to be like run {@number(run)}"
    :shared_otherwise(run) => "would get values that may be shared in another way than in run {@number(run)}, which changed one in place"
    :may_keep(run, variable) => "imports {wording.name(variable)}, which would keep a change from a cell above, and hasn't run that way. It's taken to be like run {@number(run)}"
    :unfinished(run) => "has never finished. It's taken to be like run {@number(run)}"
    :earlier_edit(run) => "hasn't run since it was edited. It's taken to be like run {@number(run)}"
    :never_ran => "has never run. It's taken to change nothing"
  }

  "{capitalized(@cell(cell))} {reason}."
}

// What finding no difference rests on.
fn Explainer.assumptions(self, comparison: Comparison) -> List<Text> {
  // A version that's gone can't be what today's notebook rests on.
  gone = Set.of(@plan.cautions.filter_map(caution => if caution is :changed_input(input, _) {
    some(input)
  } else {
    none
  }))

  var lines = List<Text>()
  for input in @plan.inputs {
    if gone.has(input) { continue }
    again = if input.change is none { "" } else { " again" }
    lines.push("{capitalized(wording.name(input.file))} hasn't changed{again}.")
  }

  for leftover in comparison.leftovers {
    lines.push(
      "{capitalized(wording.name(leftover.file))} is still as run {@number(leftover.run)} left it. "
        + "No cell writes it before {@cell(leftover.cell)} reads it."
    )
  }

  section("This assumes that:", lines)
}

// Makes one paragraph, or none if there are no lines.
fn section(title: Str, lines: [Text]) -> List<Text> {
  if lines.is_empty() { return [] }
  ["{title}\n" + lines.map(line => "  {line}\n").join("")]
}

fn Explainer.number(self, run: Size) -> Size { @forecast.history.number(run) }

fn Explainer.run(self, run: Size) -> Text { wording.run(@forecast.history, run) }

fn Explainer.cell(self, at: Size) -> Text {
  cell = @notebook.cells[at]
  if cell.id is some(id) { "cell {cell.number} ({wording.safe(id)})" } else { "cell {cell.number}" }
}

const context_lines = 2

fn changed_lines(before: Str, after: Str) -> Text {
  var text = ""
  for row in diff.lines(before + "\n", after + "\n", context_lines) {
    lines: Text = if row.kind == :collapsed { "..." } else { row.text.utf8_lossy() }
    text += wording.code(lines, "  {row.kind.mark()}")
  }

  text
}
