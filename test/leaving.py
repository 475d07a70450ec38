#!/usr/bin/env python3
"""Leaves the built program in the ways that only a real terminal and real signals can show, and
looks for the drawing afterward."""
import fcntl
import json
import os
import pty
import random
import select
import signal
import struct
import subprocess
import tempfile
import termios
import time

PROGRAM = os.environ["PROGRAM"]
FLIPPED = ".#..##..##.."  # The starter's first pick, once Space has flipped its first cell.


class Window:
    def __init__(self, home, path):
        self.keyboard, terminal = pty.openpty()
        fcntl.ioctl(terminal, termios.TIOCSWINSZ, struct.pack("4H", 24, 80, 0, 0))
        self.program = subprocess.Popen(
            [PROGRAM, path],
            stdin=terminal,
            stdout=terminal,
            stderr=terminal,
            env={"HOME": home, "TERM": "xterm"},
            start_new_session=True,
            preexec_fn=lambda: fcntl.ioctl(0, termios.TIOCSCTTY, 0),
        )
        os.close(terminal)
        self.type(b"", until=b"Shafts")

    def type(self, keys, until):
        os.write(self.keyboard, keys)
        screen = b""
        while until not in screen:
            assert select.select([self.keyboard], [], [], 20)[0], f"it didn't show {until}"
            screen += os.read(self.keyboard, 65536)

    def close(self):
        os.close(self.keyboard)


def new_home():
    return os.path.abspath(tempfile.mkdtemp(dir="."))


def first_pick(path):
    with open(path) as file:
        return json.load(file)["drawing"][0]


def close_after_another_writes():
    home = new_home()
    path = f"{home}/scarf.json"
    window = Window(home, path)
    window.type(b" \x13", until=b"5 of 4")
    while not os.path.exists(path):
        assert window.program.poll() is None
        time.sleep(0.01)
    with open(path, "w") as file:
        file.write("theirs")

    window.close()
    assert window.program.wait(20) == -signal.SIGHUP
    with open(path) as file:
        assert file.read() == "theirs"
    sheet = subprocess.check_output([PROGRAM, "--print", f"{home}/loom-rescued/1-scarf.json"])
    assert sheet.decode().startswith("One repeat is 12 ends × 12 picks, on 5 shafts and 5 pedals.")


def home_with_a_drawing():
    home = new_home()
    with open(f"{home}/scarf.json", "w") as file:
        json.dump({"drawing": ["#."], "warp": ["gold"] * 2, "weft": ["moss"], "limits": {}}, file)
    return home, f"{home}/scarf.json"


def close_after_a_slip():
    home, path = home_with_a_drawing()
    window = Window(home, path)
    assert os.listdir(home) == ["scarf.json"]
    window.type(b" ", until=b"Shafts: 1")
    window.close()
    assert window.program.wait(20) == -signal.SIGHUP
    assert first_pick(path) == ".." and first_pick(f"{home}/loom-earlier/1-scarf.json") == "#."


def quit_with_nowhere_for_a_copy():
    home, path = home_with_a_drawing()
    open(f"{home}/loom-earlier", "w").close()
    window = Window(home, path)
    window.type(b" q", until=b"no earlier copy was kept")
    assert window.program.wait(20) == 0 and first_pick(path) == ".."
    window.close()


def quit_after_looking_at_a_pipe():
    home, path = home_with_a_drawing()
    os.mkfifo(f"{home}/pipe")
    writer = subprocess.Popen(["cp", path, f"{home}/pipe"])
    window = Window(home, f"{home}/pipe")
    try:
        writer.wait(20)
        time.sleep(1.5)  # By now it has looked for changes to the file.
        window.type(b"q", until=b"\x1b[?1049l")
        assert window.program.wait(20) == 0
    finally:
        window.program.kill()
        window.close()


def quit_after_a_pipe_takes_its_place():
    home, path = home_with_a_drawing()
    window = Window(home, path)
    try:
        window.type(b" \x13i", until=b"THREADING")  # By then, Ctrl-S has saved it.
        os.mkfifo(f"{home}/pipe")
        os.replace(f"{home}/pipe", path)
        window.type(b"q", until=b"can't save the drawing")
        assert window.program.wait(20) == 1
        assert first_pick(f"{home}/loom-rescued/1-scarf.json") == ".."
    finally:
        window.program.kill()
        window.close()


def close_many_at_once():
    home = new_home()
    windows = [Window(home, "missing/scarf.json") for _ in range(8)]
    for added, window in enumerate(windows, 1):
        window.type(b"e" * added, until=b"%d ends" % (12 + added))

    for window in windows:
        window.close()
    for window in windows:
        window.program.wait(20)
    widths = [len(first_pick(f"{home}/loom-rescued/{at}-scarf.json")) for at in range(1, 9)]
    assert sorted(widths) == list(range(13, 21)) and len(os.listdir(f"{home}/loom-rescued")) == 8


def close_while_it_is_busy():
    home = new_home()
    path = f"{home}/large.json"
    random.seed(1)
    drawing = ["".join(random.choices("#.", k=1000)) for _ in range(1000)]
    with open(path, "w") as file:
        colors = ["gold"] * 1000
        json.dump({"drawing": drawing, "warp": colors, "weft": colors, "limits": {}}, file)

    window = Window(home, path)
    with open(path, "w") as file:
        file.write("theirs")
    window.type(b"e", until=b"Not saved")
    os.write(window.keyboard, b"L" * 600)  # These take it several seconds.
    time.sleep(0.3)
    window.close()
    window.program.wait(120)
    assert os.path.exists(f"{home}/loom-rescued/1-large.json"), "the drawing was lost"
    assert len(first_pick(f"{home}/loom-rescued/1-large.json")) == 1001


def signal_while_it_leaves(keys, second, can_save):
    home = new_home()
    path = f"{home}/scarf.json" if can_save else "missing/scarf.json"
    window = Window(home, path)
    window.type(b" ", until=b"5 of 4")
    window.type(keys, until=b"\x1b[?1049l")  # It has given the screen back.
    deadline = time.monotonic() + 20
    while window.program.poll() is None:
        assert time.monotonic() < deadline, "it didn't end"
        window.program.send_signal(second)
        time.sleep(0.0001)

    window.close()
    kept = path if can_save else f"{home}/loom-rescued/1-scarf.json"
    assert os.path.exists(kept), f"{keys} and then {second.name} lost the drawing"
    assert first_pick(kept) == FLIPPED


close_after_another_writes()
close_after_a_slip()
quit_with_nowhere_for_a_copy()
quit_after_looking_at_a_pipe()
quit_after_a_pipe_takes_its_place()
close_many_at_once()
close_while_it_is_busy()
for keys in [b"q", b"\x03"]:
    for second in [signal.SIGINT, signal.SIGHUP, signal.SIGTERM, signal.SIGQUIT]:
        for can_save in [False, True]:
            signal_while_it_leaves(keys, second, can_save)
