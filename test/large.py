#!/usr/bin/env python3
"""Takes a random drawing as wide as a whole warp through every mode of the built program, kills it
once it has saved a merge, and then weaves by the printed instructions. It does that for pedals that
raise, and again for pedals that lower."""
import fcntl
import json
import os
import pty
import random
import re
import select
import struct
import subprocess
import termios
import time

SIZE = 1000
PROGRAM = os.environ["PROGRAM"]
os.environ["HOME"] = os.getcwd()  # The earlier copies go there.
EVERY_MODE = b"nbB" b"vhk\rxymmmrrr\x1b" b"c\x1b" b"w\x1b" b"i\x1b" b"m\tn\r"


def saved_drawing(path="large.json"):
    with open(path) as file:
        return json.load(file)["drawing"]


def type_until_saved(keys, before):
    keyboard, terminal = pty.openpty()
    fcntl.ioctl(terminal, termios.TIOCSWINSZ, struct.pack("4H", 50, 160, 0, 0))
    program = subprocess.Popen([PROGRAM, "large.json"], stdin=terminal, stdout=terminal)
    os.close(terminal)
    try:
        screen = b""
        while b"Shafts" not in screen:
            screen += os.read(keyboard, 65536)
        os.write(keyboard, keys)

        deadline = time.monotonic() + 55
        while saved_drawing() == before:
            assert time.monotonic() < deadline, "nothing was saved"
            while select.select([keyboard], [], [], 0.2)[0]:
                os.read(keyboard, 65536)
    finally:
        program.kill()
        program.wait()


def weave(sheet):
    threading = " ".join(re.findall(r"^Shaft([ \d]+)$", sheet, re.M)).split()
    pedaling = " ".join(re.findall(r"^Pedal([ \d]+)$", sheet, re.M)).split()
    verb, moved, left = ("lowers", ".", "#") if "pedals lower" in sheet else ("raises", "#", ".")
    ties = re.findall(rf"^Pedal (\d+) {verb} (.*)$", sheet, re.M)
    tied = {pedal: set(re.findall(r"\d+", shafts)) for pedal, shafts in ties}
    return [
        "".join(moved if shaft in tied[pedal] else left for shaft in threading) for pedal in pedaling
    ]


random.seed(1)
drawing = ["".join(random.choices("#.", k=SIZE)) for _ in range(SIZE)]
with open("large.json", "w") as file:
    colors = ["gold"] * SIZE
    json.dump({"drawing": drawing, "warp": colors, "weft": colors, "limits": {}}, file)

type_until_saved(EVERY_MODE, drawing)
merged = saved_drawing()
assert len(set(zip(*merged))) == SIZE - 1
assert saved_drawing("loom-earlier/1-large.json") == drawing

sheet = subprocess.check_output([PROGRAM, "--print", "large.json"], encoding="utf-8")
assert f"on {SIZE - 1} shafts" in sheet
assert weave(sheet) == merged

# The loom's four shafts go to the two merged ends and the first three others.
listed = re.search(r"^Ends without a shaft: [\d,\s]+", sheet, re.M)[0]
assert len(set(re.findall(r"\d+", listed))) == SIZE - 5
assert max(len(line) for line in listed.splitlines()) <= 78

type_until_saved(b"d" + EVERY_MODE, merged)
sheet = subprocess.check_output([PROGRAM, "--print", "large.json"], encoding="utf-8")
assert "pedals lower" in sheet and f"on {SIZE - 2} shafts" in sheet
assert weave(sheet) == saved_drawing()
assert saved_drawing("loom-earlier/2-large.json") == merged
