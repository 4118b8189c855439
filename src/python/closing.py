if __name__ == "__main__":
    import sys

    sys.path.append(sys.path.pop(0))  # A file beside this script mustn't replace a standard module.
    import json, os, subprocess, tempfile

    for steps in sessions:
        with tempfile.TemporaryDirectory() as folder:
            with open(os.path.join(folder, "steps.json"), "w") as file:
                json.dump([LOG_FOLDER, steps], file)
            code = subprocess.call([sys.executable, "-c", INTERPRETER, folder])
            if code != 0 or not os.path.exists(os.path.join(folder, "finished")):
                sys.exit("replay: stopped, so the result was not repeated")
