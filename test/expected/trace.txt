File clean.csv came from run 11 (cell save). Repeating it takes 10 of the log's 12 runs.

Run 1 (cell imports)
  | import csv
  changed variable csv

Run 2 (cell load)
  | rows = list(csv.reader(open("raw.csv")))[1:]
  read variable csv from run 1 (cell imports)
  read file raw.csv as it was before the log began
  changed variable rows

Run 3 (cell dedupe), since deleted
  | rows = sorted(set(map(tuple, rows)))
  read variable rows from run 2 (cell load)
  changed variable rows

Run 4 (cell stage)
  | with open("staged.csv", "w") as out:
  |     csv.writer(out).writerows(rows)
  read variable csv from run 1 (cell imports)
  read variable rows from run 3 (cell dedupe)
  changed variable out, file staged.csv

Restart

Run 5 (cell imports)
  | import csv
  changed variable csv

Run 6 (cell reload)
  | rows = list(csv.reader(open("staged.csv")))
  read variable csv from run 5 (cell imports)
  read file staged.csv from run 4 (cell stage)
  changed variable rows

Run 8 (cell convert), since edited
  | cm = {}
  | for name, inches in rows:
  |     cm[name] = round(int(inches) * 2.54)
  read variable rows from run 6 (cell reload)
  changed variable cm, variable inches, variable name
  then failed with ValueError: invalid literal for int() with base 10: 'unknown'

Run 9 (cell limit)
  | limit = 250
  changed variable limit

Run 10 (cell filter)
  | cm = {name: h for name, h in cm.items() if h < limit}
  read variable cm from run 8 (cell convert)
  read variable limit from run 9 (cell limit)
  changed variable cm

Run 11 (cell save)
  | with open("clean.csv", "w") as out:
  |     csv.writer(out).writerows(cm.items())
  read variable cm from run 10 (cell filter)
  read variable csv from run 5 (cell imports)
  changed variable out, file clean.csv
