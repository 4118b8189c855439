// Finds the runs that a run depended on.
import ./history { History, Name }

pub type Files = Set<Name> where it.all(name => name.kind == :file)

// Whether run `writer` went into the value of `name` that run `at` found, or else left. An outside
// change is an input instead.
spec fn made(history: History, writer: Size, name: Name, at: Size, end: Int) -> Bool {
  at < history.runs.size
    and history.went_into(writer, name, end, history.sessions[at])
    and not history.runs[writer].is_outside
}

// Whether run `writer` went into something that run `reader` read, and that isn't reused.
spec fn feeds(history: History, writer: Size, reader: Size, reused: Files) -> Bool {
  reader < history.runs.size and any name in history.runs[reader].reads {
    not reused.has(name) and made(history, writer, name, reader, reader)
  }
}

// Whether run `writer` is `last`, or went into what that left in `chosen`.
spec fn makes_result(history: History, writer: Size, last: Size, chosen: Name?) -> Bool {
  writer == last or (chosen is some(name) and made(history, writer, name, last, last + 1))
}

// Returns run `last` and every run that fed it, or fed what it left in `chosen`, directly or not,
// in the order that they ran. A read of a `reused` file isn't followed.
pub fn runs_behind(
  history: History,
  last: Size,
  chosen: Name? = none,
  reused: Files = Set(),
) -> List<Size> {
  require last < history.runs.size
  claim result.last() == last and every i in 1..result.size { result[i - 1] < result[i] }

  // No run is missing.
  claim every writer in 0..last {
    if makes_result(history, writer, last, chosen) { result.has(writer) }
  }

  claim every reader in result {
    every writer in 0..reader {
      if feeds(history, writer, reader, reused) { result.has(writer) }
    }
  }

  // No run is there without a reason.
  claim every writer in result {
    makes_result(history, writer, last, chosen)
      or any reader in result { feeds(history, writer, reader, reused) }
  }

  is_needed = mark_needed(history, last, chosen, reused)
  var runs = List<Size>()
  for run in 0..last + 1 {
    invariant every kept in runs { kept < run and is_needed[kept] }
    invariant every earlier in 0..run {
      if is_needed[earlier] { runs.has(earlier) }
    }

    if is_needed[run] { runs.push(run) }
  }

  runs
}

// Leaving the other runs out never hands a run a different value: the latest write that it can
// see among the kept runs is the one that it saw in the log. If it saw an outside change, or a run
// that's left out because the file is reused, no kept run comes between the two, and `plan`
// cautions about any that comes before.
pub proof fn replay_reads_the_same(
  history: History,
  last: Size,
  chosen: Name?,
  reused: Files,
  reader: Size,
  name: Name,
) {
  require last < history.runs.size and reader <= last
  require runs_behind(history, last, chosen, reused).has(reader)
    and history.runs[reader].reads.has(name)

  spec kept = runs_behind(history, last, chosen, reused)
  spec session = history.sessions[reader]
  claim match history.source_before(reader, name) {
    some(source) => (kept.has(source) or history.runs[source].is_outside or reused.has(name))
      and every other in kept {
        if other < reader and history.is_visible(other, name, session) { other <= source }
      }
    none => every other in kept {
      other >= reader or not history.is_visible(other, name, session)
    }
  }
}

// Reusing files never adds a run. Both lists are in the log's order, so it moves none either.
pub proof fn reuse_adds_no_run(
  history: History,
  last: Size,
  chosen: Name?,
  reused: Files,
  run: Size,
) {
  require last < history.runs.size and runs_behind(history, last, chosen, reused).has(run)
  claim runs_behind(history, last, chosen).has(run)
  decreases last - run

  spec kept = runs_behind(history, last, chosen, reused)
  if kept.first_where(other => feeds(history, run, other, reused)) is some(reader) {
    reuse_adds_no_run(history, last, chosen, reused, reader)
  }
}

// A holder, after the run that changed it.
data Held { run: Size, name: Name }

// A write comes before its readers, so one pass from the end finds them all.
fn mark_needed(history: History, last: Size, chosen: Name?, reused: Files) -> List<Bool> {
  proved require last < history.runs.size
  claim result.size == last + 1
  claim has_sources(history, result, chosen, reused, 0)
    and has_reasons(history, result, chosen, reused, 0)

  var is_needed = List.filled(last + 1, false), followed = Set<Held>()
  is_needed[last] = true
  if chosen is some(name) {
    mark_makers(history, name, history.source_after(last, name), edit is_needed, edit followed)
  }

  for reader in reverse 0..last + 1 {
    // The marks are exactly those that the runs passed so far call for.
    invariant has_sources(history, is_needed, chosen, reused, reader)
    invariant has_reasons(history, is_needed, chosen, reused, reader)

    if is_needed[reader] {
      mark_sources(history, reader, reused, edit is_needed, edit followed)
    }
  }

  is_needed
}

// The result's makers are marked, and so are the sources of the marked runs from `first` on.
spec fn has_sources(
  history: History,
  marks: [Bool],
  chosen: Name?,
  reused: Files,
  first: Size,
) -> Bool {
  (every writer in 0..marks.size {
    if makes_result(history, writer, marks.size - 1, chosen) { marks[writer] }
  })
    and every reader in first..marks.size {
      every writer in 0..reader {
        if marks[reader] and feeds(history, writer, reader, reused) { marks[writer] }
      }
    }
}

// Each marked run makes the result, or feeds a marked run from `first` on.
spec fn has_reasons(
  history: History,
  marks: [Bool],
  chosen: Name?,
  reused: Files,
  first: Size,
) -> Bool {
  every writer in 0..marks.size {
    if marks[writer] {
      makes_result(history, writer, marks.size - 1, chosen) or any reader in first..marks.size {
        marks[reader] and feeds(history, writer, reader, reused)
      }
    }
  }
}

// All that went into these holders is marked.
spec fn are_marked(history: History, followed: Set<Held>, marks: [Bool]) -> Bool {
  every held in followed {
    every writer in 0..marks.size {
      if made(history, writer, held.name, held.run, held.run + 1) { marks[writer] }
    }
  }
}

fn mark_sources(
  history: History,
  reader: Size,
  reused: Files,
  edit marks: List<Bool>,
  edit followed: Set<Held>,
) {
  proved require reader < marks.size <= history.runs.size and are_marked(history, followed, marks)
  claim marks.size == (old marks).size and are_marked(history, followed, marks)
  claim every writer in 0..marks.size {
    marks[writer] == ((old marks)[writer] or feeds(history, writer, reader, reused))
  }

  reads = history.runs[reader].reads
  for at, name in reads {
    invariant marks.size == (old marks).size and every writer in 0..marks.size {
      marks[writer]
        == ((old marks)[writer] or any done in reads[..at] {
          not reused.has(done) and made(history, writer, done, reader, reader)
        })
    }

    if reused.has(name) { continue }
    mark_makers(history, name, history.source_before(reader, name), edit marks, edit followed)
  }
}

// Marks the runs that went into what `source` left in `name`. Remembering the holders that it has
// followed keeps a long log from taking quadratic time.
fn mark_makers(
  history: History,
  name: Name,
  source: Size?,
  edit marks: List<Bool>,
  edit followed: Set<Held>,
) {
  proved require marks.size <= history.runs.size and are_marked(history, followed, marks)
  proved require if source is some(at) { at < marks.size and history.runs[at].changes.has(name) }
  claim marks.size == (old marks).size and are_marked(history, followed, marks)
  claim every writer in 0..marks.size {
    marks[writer]
      == ((old marks)[writer] or (source is some(at) and made(history, writer, name, at, at + 1)))
  }

  var next = source
  while next is some(run) and not history.runs[run].is_outside {
    invariant marks.size == (old marks).size
    invariant if next is some(end) {
      source is some(at)
        and end < marks.size
        and history.went_into(end, name, at + 1, history.sessions[at])
    }

    // The makers that come after `next` are marked, and there are no others if it's none.
    invariant every writer in 0..marks.size {
      marks[writer]
        == ((old marks)[writer]
          or (source is some(at)
            and made(history, writer, name, at, at + 1)
            and writer > (next else -1)))
    }

    invariant every held in followed {
      (old followed).has(held)
        or (held.name == name
          and held.run > (next else -1)
          and source is some(at)
          and made(history, held.run, name, at, at + 1))
    }

    marks[run] = true
    if not history.runs[run].has_holder(name) or not followed.add(Held { run, name }) { return }
    next = history.source_before(run, name)
  }
}
