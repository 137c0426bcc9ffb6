#!/usr/bin/env python3
"""Saves a million faces again, with a pause, while the built program encodes them."""
import os
import signal
import subprocess
import time
from pathlib import Path

PROGRAM = os.environ["PROGRAM"]
FIRST_PART = 5_000_000


def version(lines, stretch):
    """The coordinates have a fixed width, so a mix of two versions is a sound mesh too."""
    points = (map(float, line.split()[1:]) for line in lines if line[0] == "v")
    vertices = ["v %+.6f %+.6f %+.6f\n" % (stretch * x, y, z) for x, y, z in points]
    return "".join(vertices + [line for line in lines if line[0] == "f"]).encode()


def save(part, at):
    with open("in.obj", "r+b") as file:
        file.seek(at)
        file.write(part)


def has_opened(process):
    try:
        return any(os.readlink(link).endswith("in.obj") for link in (process / "fd").iterdir())
    except FileNotFoundError:
        return False


def has_read_all(process):
    return int((process / "io").read_text().split()[1]) >= len(old)


def encoded(text):
    subprocess.run([PROGRAM, "encode", "--weld", "-", "-o", "whole.peel"], input=text, check=True)
    return Path("whole.peel").read_bytes()


def check(at_first, is_time, go_on):
    """Stops the program when it's time, so that the save goes on at just that point."""
    Path("in.obj").write_bytes(at_first)
    Path("out.peel").write_text("as it was")
    time.sleep(0.05)  # A file's time only changes every few milliseconds.
    child = subprocess.Popen([PROGRAM, "encode", "--weld", "in.obj", "-o", "out.peel"])
    while child.poll() is None and not is_time(Path(f"/proc/{child.pid}")):
        pass
    child.send_signal(signal.SIGSTOP)
    go_on()
    child.send_signal(signal.SIGCONT)
    assert (child.wait(), Path("out.peel").read_bytes()) in allowed, "neither version was stored"


if not os.path.exists("/proc/self/io"):
    Path(os.environ["SKIP_FILE"]).write_text("it watches the program through /proc")
    raise SystemExit

lines = subprocess.check_output([PROGRAM, "sample", "pear", "--detail", "224"], text=True).splitlines(True)
old, new = version(lines, 1), version(lines, 2)
allowed = [(0, encoded(old)), (0, encoded(new)), (2, b"as it was")]

# The save begins during the run, and is still paused when that ends.
check(old, has_opened, lambda: save(new[:FIRST_PART], 0))
check(old, has_opened, lambda: os.truncate("in.obj", 0))

# It began before the run, and only goes on once all of the file has been read.
check(new[:FIRST_PART] + old[FIRST_PART:], has_read_all, lambda: save(new[FIRST_PART:], FIRST_PART))
