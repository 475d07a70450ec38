#!/usr/bin/env python3
"""Takes a random drawing as wide as a whole warp through every mode of the built program, kills it
once it has saved a merge, and then weaves by the printed instructions. It does that for pedals that
raise, and again for pedals that lower."""
import os
import re
import time

from helpers import Window, print_sheet, random_drawing, saved_drawing, weave, write_drawing

SIZE = 1000
PATH = "large.json"
EVERY_MODE = b"nbB" b"vhk\rxymmmrrr\x1b" b"c\x1b" b"w\x1b" b"i\x1b" b"m\tn\r"


def type_until_saved(keys, before):
    window = Window(os.getcwd(), PATH, rows=50, columns=160)
    try:
        window.type(keys)
        deadline = time.monotonic() + 55
        while saved_drawing(PATH) == before:
            assert time.monotonic() < deadline, "nothing was saved"
            window.read_until_quiet()
    finally:
        window.kill()


drawing = random_drawing(SIZE)
write_drawing(PATH, drawing)
type_until_saved(EVERY_MODE, drawing)
merged = saved_drawing(PATH)
assert len(set(zip(*merged))) == SIZE - 1
assert saved_drawing("loom-earlier/1-large.json") == drawing

sheet = print_sheet(PATH)
assert f"on {SIZE - 1} shafts" in sheet
assert weave(sheet) == merged

# The loom's four shafts go to the two merged ends and the first three others.
listed = re.search(r"^Ends without a shaft: [\d,\s]+", sheet, re.M)[0]
assert len(set(re.findall(r"\d+", listed))) == SIZE - 5
assert max(len(line) for line in listed.splitlines()) <= 78

type_until_saved(b"d" + EVERY_MODE, merged)
sheet = print_sheet(PATH)
assert "pedals lower" in sheet and f"on {SIZE - 2} shafts" in sheet
assert weave(sheet) == saved_drawing(PATH)
assert saved_drawing("loom-earlier/2-large.json") == merged
