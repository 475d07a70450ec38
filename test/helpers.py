"""What the scripts share: a drawing's file, its printed sheet, and the program on a terminal."""
import fcntl
import json
import os
import pty
import random
import re
import select
import struct
import subprocess
import termios

PROGRAM = os.environ["PROGRAM"]


def random_drawing(size):
    rng = random.Random(1)
    return ["".join(rng.choices("#.", k=size)) for _ in range(size)]


def write_drawing(path, drawing, **limits):
    warp, weft = ["gold"] * len(drawing[0]), ["moss"] * len(drawing)
    with open(path, "w") as file:
        json.dump({"drawing": drawing, "warp": warp, "weft": weft, "limits": limits}, file)


def saved_drawing(path):
    with open(path) as file:
        return json.load(file)["drawing"]


def print_sheet(path):
    return subprocess.check_output([PROGRAM, "--print", path], encoding="utf-8")


def weave(sheet):
    """Returns the rows that a loom weaves when it's set up as the sheet says."""
    threading = " ".join(re.findall(r"^Shaft([ \d]+)$", sheet, re.M)).split()
    pedaling = " ".join(re.findall(r"^Pedal([ \d+]+)$", sheet, re.M)).split()
    verb, moved, left = ("lowers", ".", "#") if "pedals lower" in sheet else ("raises", "#", ".")
    ties = re.findall(rf"^Pedal (\d+) {verb} (.*)$", sheet, re.M)
    tied = {pedal: set(re.findall(r"\d+", shafts)) for pedal, shafts in ties}
    lifts = [set().union(*(tied[pedal] for pedal in press.split("+"))) for press in pedaling]
    return ["".join(moved if shaft in lift else left for shaft in threading) for lift in lifts]


class Window:
    """The program on a terminal of its own, once it has drawn its first screen."""

    def __init__(self, home, path, rows=24, columns=80):
        self.keyboard, terminal = pty.openpty()
        fcntl.ioctl(terminal, termios.TIOCSWINSZ, struct.pack("4H", rows, columns, 0, 0))
        self.program = subprocess.Popen(
            [PROGRAM, path],
            stdin=terminal,
            stdout=terminal,
            stderr=terminal,
            env={"HOME": home, "TERM": "xterm"},
            start_new_session=True,
            preexec_fn=lambda: fcntl.ioctl(0, termios.TIOCSCTTY, 0),
        )
        os.close(terminal)
        self.type(b"", until=b"Shafts")

    def type(self, keys, until=b""):
        os.write(self.keyboard, keys)
        screen = b""
        while until not in screen:
            assert select.select([self.keyboard], [], [], 20)[0], f"it didn't show {until}"
            screen += os.read(self.keyboard, 65536)

    def read_until_quiet(self):
        while select.select([self.keyboard], [], [], 0.2)[0]:
            os.read(self.keyboard, 65536)

    def close(self):
        os.close(self.keyboard)

    def kill(self):
        self.program.kill()
        self.program.wait()
        self.close()
