# Writes a map and runs the built program, $PROGRAM, on it. The scripts beside this one share it.
import json
import os
import subprocess
import sys

MAP, OUTPUT = "map.json", "output.txt"


def feature(number, label, priority=0, **site):
    return {"id": f"f{number:07}", "label": label, "priority": priority, "font": "f", **site}


# `text_size` is the font's height and the width of every character. The features are written one
# at a time, to keep the script's own memory low.
def save(features, max_labels=None, text_size=(300, 170), **grid):
    fonts = {"f": {"height": text_size[0], "default_width": text_size[1]}}
    limit = {"max_labels": max_labels} if max_labels else {}
    head = json.dumps({"grid": grid, **limit, "fonts": fonts}).removesuffix("}")
    with open(MAP, "w") as file:
        file.write(head + ', "features": [')
        file.writelines(("," if i else "") + json.dumps(it) for i, it in enumerate(features))
        file.write("]}")


# Runs a command on the saved map, and records its CPU time and its peak memory. The peak can't read
# lower than the script's own, so what was printed stays in a file, until the next run.
class Run:
    def __init__(self, command, *sheets, piped=False, output=OUTPUT, exit_code=0):
        arguments = [os.environ["PROGRAM"], command, "-" if piped else MAP, *sheets]
        with open(output, "wb") as file:
            child = subprocess.Popen(arguments, stdin=subprocess.PIPE, stdout=file, stderr=subprocess.PIPE)
        with child.stdin, open(MAP, "rb") as source:
            if piped:
                child.stdin.write(source.read())

        self.output = output
        self.errors = child.stderr.read()
        _, status, usage = os.wait4(child.pid, 0)
        assert os.waitstatus_to_exitcode(status) == exit_code, (arguments, status, self.errors)
        self.seconds = usage.ru_utime + usage.ru_stime
        self.megabytes = usage.ru_maxrss * (1 if sys.platform == "darwin" else 1024) / 10**6

    def printed(self):
        with open(self.output, "rb") as file:
            return file.read()

    def sheets(self):
        return [json.loads(line) for line in self.printed().splitlines()]

    def last_sheet(self):
        with open(self.output, "rb") as file:
            for line in file:
                last = line
        return json.loads(last)
