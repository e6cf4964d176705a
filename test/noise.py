#!/usr/bin/env python3
"""Floods `dispatch` with each kind of bad line, whether or not anyone reads its complaints."""
import os
import re
import subprocess
import threading
import time

with open("county.map", "w") as file:
    file.write("salt 100\nroad Elm Yard Mill 500 1\ndepot Yard\ntruck Ada 500\ntruck Bo 500\n")

ignored = [b"x y", b"\xff", b"Ada sang", b"Ada open Oak", b"Ada arrived Oak", b"Ada refilled 501"]
refused = [b"office send Bo Elm to Mill"]
too_long = [b"z" * 5000] + ignored * 100


def peak_kilobytes_after(plow, lines, repeats):
    """The report that follows the noise is answered, however many complaints are waiting."""
    noise = b"".join(line + b"\n" for line in lines)
    plow.stdin.write(noise * repeats + b"Ada ping\n")
    plow.stdin.flush()
    assert plow.stdout.readline() == b"Ada stop: not checked in\n"
    return int(re.search(r"VmHWM:\s*(\d+)", open(f"/proc/{plow.pid}/status").read())[1])


def flood(lines, is_read):
    command = [os.environ["PROGRAM"], "dispatch", "county.map"]
    plow = subprocess.Popen(command, stdin=subprocess.PIPE, stdout=subprocess.PIPE, stderr=subprocess.PIPE)
    watchdog = threading.Timer(60, plow.kill)
    watchdog.daemon = True
    watchdog.start()
    complaints = []
    reader = threading.Thread(target=lambda: complaints.extend(plow.stderr), daemon=True)
    if is_read:
        reader.start()

    few, many = 30_000 // len(lines), 600_000 // len(lines)
    before = peak_kilobytes_after(plow, lines, few)
    after = peak_kilobytes_after(plow, lines, many)
    if after > before + 10_000:
        plow.kill()
    assert after <= before + 10_000, (lines[0][:30], is_read, before, after)

    # Another kind of complaint gets through, and each bad line is either named or counted.
    plow.stdout.close()
    plow.stdin.write(b"Ada ping\n")
    plow.stdin.flush()
    if not is_read:
        time.sleep(0.2)
        reader.start()
    assert plow.wait() == 3
    reader.join()

    text = b"".join(complaints).decode()
    named = len(re.findall(r"^plow: (?:ignored line \d+|can't send Bo): ", text, re.M))
    counted = sum(map(int, re.findall(r"^plow: (\d+) more complaints? (?:were|was) dropped$", text, re.M)))
    assert named >= 10_000 and named + counted == (few + many) * len(lines), (named, counted)
    assert "plow: can't send the orders: " in text


for lines in (ignored, refused, too_long, ignored + refused):
    for is_read in (False, True):
        flood(lines, is_read)
