sessions = [[]]


def run(number, code, fails=None, output=0):
    sessions[-1].append({"run": number, "code": code[1:-1], "fails": fails, "output": output})


def show(variable):
    sessions[-1].append({"show": variable})


def restart():
    sessions.append([])
