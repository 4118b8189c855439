// Finds the runs that a run depended on.
import ./history { History, Name }

// Whether run `reader` read a value that run `writer` wrote. An outside change is an input instead.
spec fn feeds(history: History, writer: Size, reader: Size) -> Bool {
  reader < history.runs.size and any name in history.runs[reader].reads {
    history.is_latest(writer, name, reader, history.sessions[reader])
      and not history.runs[writer].is_outside
  }
}

// Returns run `last` and every run that fed it, directly or not, in the order that they ran.
pub fn runs_behind(history: History, last: Size) -> List<Size> {
  require last < history.runs.size
  claim result.last() == last and every i in 1..result.size { result[i - 1] < result[i] }

  // No run is missing.
  claim every reader in result {
    every writer in 0..reader {
      if feeds(history, writer, reader) { result.has(writer) }
    }
  }

  // No run is there without a reason.
  claim every writer in result {
    writer == last or any reader in result { feeds(history, writer, reader) }
  }

  is_needed = mark_needed(history, last)
  var runs = List<Size>()
  for run in 0..last + 1 {
    invariant every kept in runs { kept < run and is_needed[kept] }
    invariant every earlier in 0..run {
      if is_needed[earlier] { runs.has(earlier) }
    }

    if is_needed[run] { runs.push(run) }
  }

  runs
}

// Leaving the other runs out never hands a run a different value: the latest write that it can
// see among the kept runs is the one that it saw in the log. If it saw an outside change, no kept
// run comes between the two, and `plan` cautions about any that comes before.
pub proof fn replay_reads_the_same(history: History, last: Size, reader: Size, name: Name) {
  require last < history.runs.size and reader <= last
  require runs_behind(history, last).has(reader) and history.runs[reader].reads.has(name)

  spec kept = runs_behind(history, last)
  spec session = history.sessions[reader]
  claim match history.source_before(reader, name) {
    some(source) => (kept.has(source) or history.runs[source].is_outside) and every other in kept {
      if other < reader and history.is_visible(other, name, session) { other <= source }
    }
    none => every other in kept {
      other >= reader or not history.is_visible(other, name, session)
    }
  }
}

// A write comes before its readers, so one pass from the end finds them all.
fn mark_needed(history: History, last: Size) -> List<Bool> {
  proved require last < history.runs.size
  claim result.size == last + 1 and result[last]
  claim has_sources(history, result, 0) and has_reasons(history, result, 0)

  var is_needed = List.filled(last + 1, false)
  is_needed[last] = true
  for reader in reverse 0..last + 1 {
    // The marks are exactly those that the runs passed so far call for.
    invariant has_sources(history, is_needed, reader) and has_reasons(history, is_needed, reader)

    if is_needed[reader] { mark_sources(history, reader, edit is_needed) }
  }

  is_needed
}

// The marked runs from `first` on have all their sources marked.
spec fn has_sources(history: History, marks: [Bool], first: Size) -> Bool {
  every reader in first..marks.size {
    every writer in 0..reader {
      if marks[reader] and feeds(history, writer, reader) { marks[writer] }
    }
  }
}

// Each marked run but the last feeds a marked run from `first` on.
spec fn has_reasons(history: History, marks: [Bool], first: Size) -> Bool {
  every writer in 0..marks.size - 1 {
    if marks[writer] {
      any reader in first..marks.size { marks[reader] and feeds(history, writer, reader) }
    }
  }
}

fn mark_sources(history: History, reader: Size, edit marks: List<Bool>) {
  proved require reader < marks.size <= history.runs.size
  claim marks.size == (old marks).size
  claim every writer in 0..marks.size {
    marks[writer] == ((old marks)[writer] or feeds(history, writer, reader))
  }

  reads = history.runs[reader].reads
  for name in reads {
    if history.source_before(reader, name) is some(writer) and not history.runs[writer].is_outside {
      marks[writer] = true
    }
  }
}
