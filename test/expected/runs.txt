Run  Cell       Changed           Code
  1  imports    csv               import csv
  2  load       rows              rows = list(csv.reader(open("raw.csv")))[1:]
  3  dedupe     rows              rows = sorted(set(map(tuple, rows)))
  4  stage      out, staged.csv   with open("staged.csv", "w") as out: ...
     (restart)
  5  imports    csv               import csv
  6  reload     rows              rows = list(csv.reader(open("staged.csv")))
  7  peek                         len(rows)
  8  convert    cm, inches, name  (failed) cm = {} ...
  9  limit      limit             limit = 250
 10  filter     cm                cm = {name: h for name, h in cm.items() if h < limit}
 11  save       out, clean.csv    with open("clean.csv", "w") as out: ...
 12  convert    cm, inches, name  cm = {} ...
