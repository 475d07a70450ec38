#!/usr/bin/env python3
"""Leaves the built program in the ways that only a real terminal and real signals can show, and
looks for the drawing afterward."""
import os
import signal
import subprocess
import tempfile
import time

from helpers import Window, print_sheet, random_drawing, saved_drawing, write_drawing

FLIPPED = ".#..##..##.."  # The starter's first pick, once Space has flipped its first cell.


def new_home():
    return os.path.abspath(tempfile.mkdtemp(dir="."))


def first_pick(path):
    return saved_drawing(path)[0]


def close_after_another_writes():
    home = new_home()
    path = f"{home}/scarf.json"
    window = Window(home, path)
    window.type(b" \x13", until=b"5 of 4")
    while not os.path.exists(path):
        assert window.program.poll() is None
        time.sleep(0.01)
    with open(path, "w") as file:
        file.write("theirs")

    window.close()
    assert window.program.wait(20) == -signal.SIGHUP
    with open(path) as file:
        assert file.read() == "theirs"
    sheet = print_sheet(f"{home}/loom-rescued/1-scarf.json")
    assert sheet.startswith("One repeat is 12 ends × 12 picks, on 5 shafts and 5 pedals.")


def home_with_a_drawing():
    home = new_home()
    write_drawing(f"{home}/scarf.json", ["#."])
    return home, f"{home}/scarf.json"


def close_after_a_slip():
    home, path = home_with_a_drawing()
    window = Window(home, path)
    assert os.listdir(home) == ["scarf.json"]
    window.type(b" ", until=b"Shafts: 1")
    window.close()
    assert window.program.wait(20) == -signal.SIGHUP
    assert first_pick(path) == ".." and first_pick(f"{home}/loom-earlier/1-scarf.json") == "#."


def quit_with_nowhere_for_a_copy():
    home, path = home_with_a_drawing()
    open(f"{home}/loom-earlier", "w").close()
    window = Window(home, path)
    window.type(b" q", until=b"no earlier copy was kept")
    assert window.program.wait(20) == 0 and first_pick(path) == ".."
    window.close()


def quit_after_looking_at_a_pipe():
    home, path = home_with_a_drawing()
    os.mkfifo(f"{home}/pipe")
    writer = subprocess.Popen(["cp", path, f"{home}/pipe"])
    window = Window(home, f"{home}/pipe")
    try:
        writer.wait(20)
        time.sleep(1.5)  # By now it has looked for changes to the file.
        window.type(b"q", until=b"\x1b[?1049l")
        assert window.program.wait(20) == 0
    finally:
        window.kill()


def quit_after_a_pipe_takes_its_place():
    home, path = home_with_a_drawing()
    window = Window(home, path)
    try:
        window.type(b" \x13i", until=b"THREADING")  # By then, Ctrl-S has saved it.
        os.mkfifo(f"{home}/pipe")
        os.replace(f"{home}/pipe", path)
        window.type(b"q", until=b"can't save the drawing")
        assert window.program.wait(20) == 1
        assert first_pick(f"{home}/loom-rescued/1-scarf.json") == ".."
    finally:
        window.kill()


def close_many_at_once():
    home = new_home()
    windows = [Window(home, "missing/scarf.json") for _ in range(8)]
    for added, window in enumerate(windows, 1):
        window.type(b"e" * added, until=b"%d ends" % (12 + added))

    for window in windows:
        window.close()
    for window in windows:
        window.program.wait(20)
    widths = [len(first_pick(f"{home}/loom-rescued/{at}-scarf.json")) for at in range(1, 9)]
    assert sorted(widths) == list(range(13, 21)) and len(os.listdir(f"{home}/loom-rescued")) == 8


def close_while_it_is_busy():
    home = new_home()
    path = f"{home}/large.json"
    write_drawing(path, random_drawing(1000))
    window = Window(home, path)
    with open(path, "w") as file:
        file.write("theirs")
    window.type(b"e", until=b"Not saved")
    window.type(b"L" * 600)  # These take it several seconds.
    time.sleep(0.3)
    window.close()
    window.program.wait(120)
    assert os.path.exists(f"{home}/loom-rescued/1-large.json"), "the drawing was lost"
    assert len(first_pick(f"{home}/loom-rescued/1-large.json")) == 1001


def signal_while_it_leaves(keys, second, can_save):
    home = new_home()
    path = f"{home}/scarf.json" if can_save else "missing/scarf.json"
    window = Window(home, path)
    window.type(b" ", until=b"5 of 4")
    window.type(keys, until=b"\x1b[?1049l")  # It has given the screen back.
    deadline = time.monotonic() + 20
    while window.program.poll() is None:
        assert time.monotonic() < deadline, "it didn't end"
        window.program.send_signal(second)
        time.sleep(0.0001)

    window.close()
    kept = path if can_save else f"{home}/loom-rescued/1-scarf.json"
    assert os.path.exists(kept), f"{keys} and then {second.name} lost the drawing"
    assert first_pick(kept) == FLIPPED


close_after_another_writes()
close_after_a_slip()
quit_with_nowhere_for_a_copy()
quit_after_looking_at_a_pipe()
quit_after_a_pipe_takes_its_place()
close_many_at_once()
close_while_it_is_busy()
for keys in [b"q", b"\x03"]:
    for second in [signal.SIGINT, signal.SIGHUP, signal.SIGTERM, signal.SIGQUIT]:
        for can_save in [False, True]:
            signal_while_it_leaves(keys, second, can_save)
