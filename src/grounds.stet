// What the log has to show before a cell is called anything but a guess. Only proofs use this.
part of forecast

// Whether the first `logged` runs bear out `basis`, for a cell at `step` that has this code.
spec fn is_grounded(history: History, logged: Size, step: Size, code: Str, basis: Basis) -> Bool {
  match basis {
    :no_code => has_no_code(code)
    :same_inputs(like) => like < logged
      and is_run_of(history, like, code)
      and has_same_inputs(history, like, step)
      and if history.runs[like].error is none {
        every run in 0..logged {
          if is_run_of(history, run, code) and has_same_inputs(history, run, step) {
            bears_out(history, logged, step, run, like)
          }
        }
      } else {
        not is_fluke(history, logged, step, like)
      }
    :same_text(like) => like < logged
      and is_finish_of(history, like, code)
      and every run in 0..logged {
        if is_run_of(history, run, code) { agrees(history, logged, step, run, like) }
      }
    :guess(_) => true
  }
}

// Whether `run`, which had the inputs of `step`, leaves finished run `like` as the last word on
// them.
spec fn bears_out(history: History, logged: Size, step: Size, run: Size, like: Size) -> Bool {
  run < history.runs.size
    and like < history.runs.size
    and if history.runs[run].error is none {
      history.runs[run].effects() == history.runs[like].effects()
        or history.runs[run].differs_in_reach_from(history.runs[like])
        or older.differ_only_in_age(history.runs[run], history.runs[like])
    } else {
      history.runs[run].was_interrupted() or (run < like and is_fluke(history, logged, step, run))
    }
}

// Whether `run` gives no reason to doubt that the cell at `step` would finish as run `like` did.
spec fn agrees(history: History, logged: Size, step: Size, run: Size, like: Size) -> Bool {
  run < history.runs.size
    and like < history.runs.size
    and if history.runs[run].error is none {
      not has_same_inputs(history, run, step)
        and history.runs[run].effects() == history.runs[like].effects()
        and lacks_variable(history, run, step) == lacks_variable(history, like, step)
    } else {
      not has_same_inputs(history, run, step) or is_fluke(history, logged, step, run)
    }
}

// Whether the log shows that run `failed`, which had the inputs of `step`, didn't fail because of
// them.
spec fn is_fluke(history: History, logged: Size, step: Size, failed: Size) -> Bool {
  run = history.runs.get(failed) else return false
  run.was_interrupted() or any other in 0..logged {
    is_finish_of(history, other, run.code) and has_same_values(history, other, step, run.reads)
  }
}

// Whether a cell's step does what its basis says.
spec fn follows(history: History, step: Run, basis: Basis) -> Bool {
  match basis {
    :no_code => step.reads.is_empty() and step.changes.is_empty() and step.error is none
    :same_inputs(like) | :same_text(like) => history.runs.get(like) is some(run)
      and step.reads == run.reads
      and (any count: Int { step.changes == run.changes_as(count) + step.holders })
      and step.error == run.error
    :guess(_) => true
  }
}

spec fn is_run_of(history: History, run: Size, code: Str) -> Bool {
  run < history.runs.size and history.runs[run].code == code
}

spec fn is_finish_of(history: History, run: Size, code: Str) -> Bool {
  is_run_of(history, run, code) and history.runs[run].error is none
}

spec fn has_same_inputs(history: History, run: Size, step: Size) -> Bool {
  run < history.runs.size
    and has_same_values(history, run, step, history.runs[run].reads)
    and history.keeps_defaults(run, step)
}

spec fn has_same_values(history: History, run: Size, step: Size, names: [Name]) -> Bool {
  every name in names {
    twins.left_alike(history, name, history.source_of(run, name), history.source_of(step, name))
  }
}

// Whether something that was set when `run` read it would be unset at `step`.
pub spec fn lacks_variable(history: History, run: Size, step: Size) -> Bool {
  run < history.runs.size and any name in history.runs[run].reads {
    history.source_of(run, name) is not none
      and history.source_of(step, name) is none
      and not name.is_shared_state()
  }
}

// Later cells don't change what the log shows about a cell.
proof fn grounds_last(
  before: History,
  after: History,
  logged: Size,
  step: Size,
  code: Str,
  basis: Basis,
) {
  require after.continues(before) and logged <= step <= before.runs.size
  require every name: Name { after.source_of(step, name) == before.source_of(step, name) }
  require is_grounded(before, logged, step, code, basis)
  claim is_grounded(after, logged, step, code, basis)

  prove every run in 0..logged {
    every name: Name {
      twins.left_alike(after, name, after.source_of(run, name), after.source_of(step, name))
        == twins.left_alike(before, name, before.source_of(run, name), before.source_of(step, name))
    }
  } by {
    twins.likeness_lasts(
      before,
      after,
      name,
      before.source_of(run, name),
      before.source_of(step, name),
    )
  }

  prove every run in 0..logged {
    every other in 0..logged {
      has_same_values(after, other, step, after.runs[run].reads)
        == has_same_values(before, other, step, before.runs[run].reads)
    }
  }

  prove every run in 0..logged {
    has_same_inputs(after, run, step) == has_same_inputs(before, run, step)
      and lacks_variable(after, run, step) == lacks_variable(before, run, step)
      and is_run_of(after, run, code) == is_run_of(before, run, code)
      and is_finish_of(after, run, code) == is_finish_of(before, run, code)
  }

  prove every run in 0..logged {
    is_fluke(after, logged, step, run) == is_fluke(before, logged, step, run)
  }
}
