// Lines of a log that several of these tests use.
pub const in_folder_p = `{"event": "folder", "path": "/p"}`
pub const load_text = `{"event": "run", "cell": "load", "code": "text = open('raw.csv').read()", "reads": {"files": ["raw.csv"]}, "changes": {"variables": ["text"]}}`
pub const stage_raw = `{"event": "run", "cell": "stage", "code": "open('staged.csv', 'w').write(open('raw.csv').read())", "reads": {"files": ["raw.csv"]}, "changes": {"files": ["staged.csv"]}}`
pub const replace_raw = `{"event": "outside", "files": ["raw.csv"]}`
