#!/usr/bin/env python3
"""Floods `dispatch` with noise, which mustn't take its memory or hold up its reports and timers."""
import re
import threading
import time

from harness import ELM, peak_megabytes, say, start, write_map

elm = write_map("elm.map", ELM)
elm_with_bo = write_map("elm-with-bo.map", [*ELM, "truck Bo 500"])


def nobody_reads_the_complaints():
    """Radio noise fills standard error, while deadlines are still kept and the pass still ends."""
    plow = start("dispatch", elm, "--silence", "1s", "--give-up", "1s")
    say(plow, "Ada ready Yard 500\n" + "zzz\n" * 5000)
    assert "Ada stop: fell silent\nall done\n" in plow.stdout.read() and plow.wait() == 1


def noise_with_no_line_ending():
    """A line of 500 MB takes no memory to speak of, and the next one is read."""
    plow = start("dispatch", elm)
    for _ in range(500):
        say(plow, "z" * 1_000_000)
    say(plow, "\nAda ready Yard 500\n")
    assert plow.stdout.readline().startswith("Ada job ")
    assert peak_megabytes(plow) < 100
    assert plow.communicate()[1] == "plow: ignored line 1: it's too long\n"


def noise_that_never_ends():
    """The pass is given up on time, though its input is always ready and never ends a line."""
    with open("/dev/zero") as noise:
        plow = start("dispatch", elm, "--give-up", "200ms", stdin=noise)
    try:
        assert "no truck could do what remains" in plow.communicate(timeout=5)[0]
    finally:
        plow.kill()


def millions_of_bad_lines():
    """They come faster than even a file takes their complaints."""
    with open("complaints", "w") as file:
        plow = start("dispatch", elm, stderr=file)
    say(plow, "x y\n" * 8_000_000 + "Ada ready Yard 500\n")
    assert plow.stdout.readline().startswith("Ada job ")
    peak = peak_megabytes(plow)
    plow.kill()
    assert peak < 100, peak


def peak_megabytes_after(plow, lines, repeats):
    """The report that follows the noise is answered, however many complaints are waiting."""
    noise = b"".join(line + b"\n" for line in lines)
    say(plow, noise * repeats + b"Ada ping\n")
    assert plow.stdout.readline() == b"Ada stop: not checked in\n"
    return peak_megabytes(plow)


def a_flood_of(lines, is_read):
    """Memory doesn't grow with these bad lines, whether or not anyone reads the complaints."""
    plow = start("dispatch", elm_with_bo, text=False)
    complaints = []
    reader = threading.Thread(target=lambda: complaints.extend(plow.stderr), daemon=True)
    if is_read:
        reader.start()

    few, many = 30_000 // len(lines), 600_000 // len(lines)
    before = peak_megabytes_after(plow, lines, few)
    after = peak_megabytes_after(plow, lines, many)
    if after > before + 10:
        plow.kill()
    assert after <= before + 10, (lines[0][:30], is_read, before, after)

    # Another kind of complaint gets through, and each bad line is either named or counted.
    plow.stdout.close()
    say(plow, b"Ada ping\n")
    if not is_read:
        time.sleep(0.2)
        reader.start()
    assert plow.wait() == 3
    reader.join()

    text = b"".join(complaints).decode()
    named = len(re.findall(r"^plow: (?:ignored line \d+|can't send Bo): ", text, re.M))
    counted = sum(map(int, re.findall(r"^plow: (\d+) more complaints? (?:were|was) dropped$", text, re.M)))
    assert named >= 10_000 and named + counted == (few + many) * len(lines), (named, counted)
    assert "plow: can't send the orders: " in text


def floods_of_each_kind():
    ignored = [b"x y", b"\xff", b"Ada sang", b"Ada open Oak", b"Ada arrived Oak", b"Ada refilled 501"]
    refused = [b"office send Bo Elm to Mill"]
    too_long = [b"z" * 5000] + ignored * 100
    for lines in (ignored, refused, too_long, ignored + refused):
        for is_read in (False, True):
            a_flood_of(lines, is_read)


nobody_reads_the_complaints()
noise_with_no_line_ending()
noise_that_never_ends()
millions_of_bad_lines()
floods_of_each_kind()
