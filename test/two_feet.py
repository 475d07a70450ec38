#!/usr/bin/env python3
"""Prints drawings of up to 1,000 by 1,000 for two feet with the built program, for pedals that
raise and that lower, weaves by the instructions, and times the search."""
import random
import re
import resource

from helpers import print_sheet, weave, write_drawing

SIZE = 1000

# A key may take half a second longer, and Enter on a merge makes two searches.
SECONDS_TO_SEARCH = 0.25

FOUND = "two pedals at once."
NONE_FITS = "No tie-up fits, even with two feet."
CUT_SHORT = "No tie-up was found for two feet, but there may be one."


def timed_sheet(drawing, pedals, feet, shed):
    """Returns the sheet, and the least processor time that it took in three runs."""
    write_drawing("large.json", drawing, pedals=pedals, feet=feet, shed=shed, longest_float=SIZE)
    sheets, times = set(), []
    for _ in range(3):
        before = resource.getrusage(resource.RUSAGE_CHILDREN).ru_utime
        sheets.add(print_sheet("large.json"))
        times.append(resource.getrusage(resource.RUSAGE_CHILDREN).ru_utime - before)
    assert len(sheets) == 1, "the same drawing got different sheets"
    return sheets.pop(), min(times)


def check(name, picks, ends, pedals, verdict):
    """A pick's bits are the ends that it moves."""
    for shed, moved, left in ("rising", "#", "."), ("sinking", ".", "#"):
        case = (name, shed)
        drawing = [f"{pick:0{ends}b}".replace("1", moved).replace("0", left) for pick in picks]
        _, time_for_one = timed_sheet(drawing, pedals, "one", shed)
        sheet, time_for_two = timed_sheet(drawing, pedals, "two", shed)
        assert verdict in sheet, case
        assert weave(sheet) == drawing, case
        assert max(map(len, re.findall(r"^(?:Pick|Pedal)[ \d+]+$", sheet, re.M))) <= 78, case
        assert time_for_two - time_for_one < SECONDS_TO_SEARCH, (case, time_for_one, time_for_two)


random.seed(1)
noise = [random.getrandbits(SIZE) for _ in range(SIZE)]
check("noise on a small loom", noise, SIZE, 6, NONE_FITS)
check("noise on a huge loom", noise, SIZE, SIZE - 1, CUT_SHORT)
check("each pick within the next", [(2 << pick) - 1 for pick in range(SIZE)], SIZE, 500, CUT_SHORT)
check("nearly every lift of ten shafts", random.sample(range(1024), SIZE), 10, 100, FOUND)

unions = [random.choice(noise[:120]) | random.choice(noise[:120]) for _ in range(SIZE - 120)]
check("woven with two feet", noise[:120] + unions, SIZE, 120, FOUND)
