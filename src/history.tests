const df = Name { kind: :variable, text: "df" }
const csv = Name { kind: :file, text: "df" }

test "a read sees the latest earlier write, and never its own run's" {
  var history = History.new()
  history.add(Run { code: "df = 1", changes: [df] })
  history.add(Run { code: "df = 2", changes: [df] })
  history.add(Run { code: "df += 1", reads: [df], changes: [df] })
  expect history.source_before(0, df) is none
  expect history.source_before(2, df) == 1
  expect history.source_after(2, df) == 2
  expect history.source_now(df) == 2
  expect history.source_now(csv) is none
}

test "a restart loses variables and keeps files" {
  var history = History.new()
  history.add(Run { code: "both", changes: [df, csv] })
  history.restart()
  expect history.source_now(df) is none
  history.add(Run { code: "read", reads: [df, csv] })
  expect history.source_before(1, df) is none
  expect history.source_before(1, csv) == 0
  expect history.source_after(0, df) == 0
}

test "a failed run's changes are seen like any others" {
  var history = History.new()
  history.add(Run { code: "df = 1", changes: [df] })
  history.add(Run { code: "df = 2; 1 / 0", changes: [df], error: "ZeroDivisionError" })
  history.add(Run { code: "1 / 0; df = 3", error: "ZeroDivisionError" })
  expect history.source_now(df) == 1
}

// The claims on twins and cautions use these two as they are, so only this checks them.
test "an error's kind is the last part of the name before its message" {
  (error, kind) = each(
    ("KeyError", "KeyError"),
    ("KeyError: 'a.b': c", "KeyError"),
    (" json.decoder.JSONDecodeError : line 1.", "JSONDecodeError"),
    ("ValueError: KeyboardInterrupt", "ValueError"),
    ("KeyboardInterrupt: ", "KeyboardInterrupt"),
  )

  run = Run { code: "f()", error }
  expect run.exception() == kind and run.was_interrupted() == (kind == "KeyboardInterrupt")
  expect Run { code: "f()" }.exception() is none
}

test "only a run with the recorder's mark has names that change with IPython's count" {
  shown = Name { kind: :variable, text: "_5" }
  handwritten = Run { code: "df", changes: [shown, df] }
  expect handwritten.effects() == [shown, df] and handwritten.changes_as(2) == [shown, df]

  others = ["_05", "_15"].map(text => Name { kind: :variable, text })
  recorded = Run { code: "df", changes: others + [shown, df] }
  expect recorded.effects() == [df]
  expect recorded.changes_as(2).map(name => name.text) == ["_02", "_15", "_2", "df"]
}
