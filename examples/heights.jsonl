{"event": "run", "cell": "imports", "code": "import csv", "changes": {"variables": ["csv"]}}
{"event": "run", "cell": "load", "code": "rows = list(csv.reader(open(\"raw.csv\")))[1:]", "reads": {"variables": ["csv"], "files": ["raw.csv"]}, "changes": {"variables": ["rows"]}}
{"event": "run", "cell": "dedupe", "code": "rows = sorted(set(map(tuple, rows)))", "reads": {"variables": ["rows"]}, "changes": {"variables": ["rows"]}}
{"event": "run", "cell": "stage", "code": "with open(\"staged.csv\", \"w\") as out:\n    csv.writer(out).writerows(rows)", "reads": {"variables": ["csv", "rows"]}, "changes": {"variables": ["out"], "files": ["staged.csv"]}}
{"event": "restart"}
{"event": "run", "cell": "imports", "code": "import csv", "changes": {"variables": ["csv"]}}
{"event": "run", "cell": "reload", "code": "rows = list(csv.reader(open(\"staged.csv\")))", "reads": {"variables": ["csv"], "files": ["staged.csv"]}, "changes": {"variables": ["rows"]}}
{"event": "run", "cell": "peek", "code": "len(rows)", "reads": {"variables": ["rows"]}}
{"event": "run", "cell": "convert", "code": "cm = {}\nfor name, inches in rows:\n    cm[name] = round(int(inches) * 2.54)", "reads": {"variables": ["rows"]}, "changes": {"variables": ["cm", "name", "inches"]}, "error": "ValueError: invalid literal for int() with base 10: 'unknown'"}
{"event": "run", "cell": "limit", "code": "limit = 250", "changes": {"variables": ["limit"]}}
{"event": "run", "cell": "filter", "code": "cm = {name: h for name, h in cm.items() if h < limit}", "reads": {"variables": ["cm", "limit"]}, "changes": {"variables": ["cm"]}}
{"event": "run", "cell": "save", "code": "with open(\"clean.csv\", \"w\") as out:\n    csv.writer(out).writerows(cm.items())", "reads": {"variables": ["csv", "cm"]}, "changes": {"variables": ["out"], "files": ["clean.csv"]}}
{"event": "run", "cell": "convert", "code": "cm = {}\nfor name, inches in rows:\n    if inches.isdigit():\n        cm[name] = round(int(inches) * 2.54)", "reads": {"variables": ["rows"]}, "changes": {"variables": ["cm", "name", "inches"]}}
