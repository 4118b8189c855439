Run from the top, the notebook would not make file clean.csv in the same way.

Run 3 (cell dedupe) is no longer in the notebook:
  - rows = sorted(set(map(tuple, rows)))

Cell 4 (stage) would read variable rows from cell 3 (load).
  Run 4 read it from run 3 (cell dedupe), which is no longer in the notebook.

Cell 6 (convert) has been edited since run 8:
    cm = {}
    for name, inches in rows:
  -     cm[name] = round(int(inches) * 2.54)
  +     if inches.isdigit():
  +         cm[name] = round(int(inches) * 2.54)

Cell 8 (save) would read variable cm from cell 6 (convert).
  Run 11 read it from run 10 (cell filter), which is further down, at cell 9.
