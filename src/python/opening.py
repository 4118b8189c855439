sessions = [[]]


def run(number, code, fails=None):
    sessions[-1].append({"run": number, "code": code[1:-1], "fails": fails})


def show(variable):
    sessions[-1].append({"show": variable})


def restart():
    sessions.append([])
