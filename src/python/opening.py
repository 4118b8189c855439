sessions = [[]]


def run(number, code, fails=None, message=None, output=0):
    step = {"run": number, "code": code[1:-1], "fails": fails, "message": message, "output": output}
    sessions[-1].append(step)


def show(variable):
    sessions[-1].append({"show": variable})


def restart():
    sessions.append([])
