import ./helpers { history_of, name }
import ./plan

test "code is raw unless it has three quotes or a control character" {
  expect block(`x = '\d'`) == "r'''\n" + `x = '\d'` + "\n'''"
  expect block("'''\\\na") == "'''\n" + `\'\'\'\\` + "\na\n'''"
  expect block("a\r\nb") == "'''\n" + `a\U0000000d` + "\nb\n'''"
}

test "a script has the old text, its restarts and its failures" {
  history = history_of(["a: -> t.csv", "restart", "b: t.csv -> x ! m.Oops: 1.5", "a: -> u.csv"])
  script = write(history, plan.make(history, :value(name("x"), none)))
  expect script.contains("""
    run(1, r'''
    a: -> t.csv
    ''')

    restart()

    # Run 2 (cell b)
    run(2, r'''
    b: t.csv -> x
    ''', fails='Oops', message='1.5')

    show('x')
    """)
  expect not script.contains("u.csv")
}

test "a failure has its message's first line, unless it has no message or is a syntax error" {
  (error, arguments) = each(
    ("KeyError:  'a': b \r\nc", `fails='KeyError', message='\'a\': b'`),
    ("ValueError: \nlater", "fails='ValueError', message=''"),
    ("ElementTree.ParseError: no element", "fails='ParseError', message='no element'"),
    ("KeyError", "fails='KeyError'"),
    ("KeyError: \n", "fails='KeyError'"),
    ("SyntaxError: invalid syntax (12.py, line 1)", "fails='SyntaxError'"),
    ("IndentationError: unexpected indent (12.py, line 1)", "fails='IndentationError'"),
    ("TabError: inconsistent use of tabs (12.py, line 1)", "fails='TabError'"),
  )

  expect run_call(history_of(["a: -> x ! {error}"]), 0).ends_with("\n''', {arguments})\n")
}

test "a run that IPython numbered keeps its number" {
  history = history_of(["a: -> _ _12 _x 7 _30.csv"])
  expect write(history, plan.make(history, :output(1))).contains("\n''', output=12)\n")
}

test "a name can't break out of a comment" {
  history = history_of(["a\nevil(): -> x"])
  expect write(history, plan.make(history, :output(1))).lines().all(line => line != "evil())")
}

test "a script numbers its steps past an outside change, and names each input file once" {
  history = history_of(["a: t.csv -> x", "outside t.csv", "b: x t.csv -> x"])
  script = write(history, plan.make(history, :output(2)))
  expect script.contains("# Run 2 (cell b)\nrun(2, r'''\nb: ")
  expect script.count("# It reads file t.csv.\n") == 1
}
