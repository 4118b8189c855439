import ./helpers { history_of, name }
import ./plan

test "code is raw unless it has three quotes or a control character" {
  expect block(`x = '\d'`) == "r'''\n" + `x = '\d'` + "\n'''"
  expect block("'''\\\na") == "'''\n" + `\'\'\'\\` + "\na\n'''"
  expect block("a\r\nb") == "'''\n" + `a\U0000000d` + "\nb\n'''"
}

test "a script has the old text, its restarts and its failures" {
  history = history_of(["a: -> t.csv", "restart", "b: t.csv -> x ! m.Oops: 1.5", "a: -> u.csv"])
  script = write(history, plan.make(history, :value(name("x"), none)))
  expect script.contains("""
    run(1, r'''
    a: -> t.csv
    ''')

    restart()

    # Run 2 (cell b)
    run(2, r'''
    b: t.csv -> x
    ''', fails='Oops')

    show('x')
    """)
  expect not script.contains("u.csv")
}

test "a run that IPython numbered keeps its number" {
  history = history_of(["a: -> _ _12 _x 7 _30.csv"])
  expect write(history, plan.make(history, :output(1))).contains("\n''', output=12)\n")
}

test "a name can't break out of a comment" {
  history = history_of(["a\nevil(): -> x"])
  expect write(history, plan.make(history, :output(1))).lines().all(line => line != "evil())")
}
