#!/usr/bin/env python3
"""Stops `dispatch` while it has reports in hand. Only a real clock makes those take time."""
import os
import random
import re
import select
import signal
import time
from subprocess import DEVNULL

import grid
from harness import start


def start_with_reports_in_hand(county, reports, *options, stdout=DEVNULL):
    """Returns once the reports have all been read. Its input stays open."""
    for name in ("night", "account"):
        if os.path.exists(name):
            os.remove(name)
    source, sink = os.pipe()
    os.write(sink, "".join(reports).encode())
    plow = start("dispatch", county, "--account", "account", *options, stdin=source, stdout=stdout)
    while select.select([source], [], [], 0)[0]:
        assert plow.poll() is None
        time.sleep(0.001)
    return plow


def complaints_at_exit(plow):
    """A development build adds notes of its own."""
    return [line for line in plow.communicate(timeout=20)[1].splitlines() if not line.startswith("note: ")]


def a_signal_just_after_a_burst():
    lanes = grid.write_map("county.map", trucks=60)
    reports = [f"T{n} ready J19_19 6000\n" for n in range(60)]
    reports += [f"T{n} cleared {lanes[n]} 5000\n" for n in range(60)]
    plow = start_with_reports_in_hand("county.map", reports, "--journal", "night")
    plow.send_signal(signal.SIGTERM)
    assert complaints_at_exit(plow) == [] and plow.returncode == 1
    assert open("night").read().count('"heard"') == 120
    assert "Cleared: 60 lanes," in open("account").read()


def any_stop(rng, county, lanes, signals, slow_reports, has_end=False):
    """Each report is heard in order or counted, and none is counted before 3 seconds are up.

    Returns whether any were. With no signals, the output is lost.
    T0 is free and shut in, so each `blocked` and `open` is slow.
    """
    slow = [f"office {'open' if n % 2 else 'blocked'} H1_1\n" for n in range(slow_reports)]
    cleared = [f"T1 cleared {lane} 0\n" for lane in rng.sample(lanes, rng.randrange((3400 - slow_reports) // 2))]
    reports = ["office blocked H0_0\n", "office blocked V0_0\n", "T0 ready J0_0 0\n", "T1 ping\n", *slow, *cleared]
    reports += ["office end\n", "T1 cleared H0_0 to J0_1 0\n"] * has_end
    part = rng.choice(["", "T1 cleared V0_0 to J1_0 59"])
    options = rng.choice([[], ["--journal", "night"]])

    reader, writer = os.pipe()
    if signals:
        plow = start_with_reports_in_hand(county, [*reports, part], *options)
    else:
        os.close(reader)
        plow = start_with_reports_in_hand(county, [*reports, part], *options, stdout=writer)
    stopped = time.monotonic()
    for kind in signals:
        plow.send_signal(kind)
        time.sleep(0.3)
    complaints = complaints_at_exit(plow)
    took = time.monotonic() - stopped
    assert plow.returncode == (1 if signals else 3), plow.returncode

    count = re.search(r"^plow: (\d+) (reports weren't|report wasn't) heard$", "\n".join(complaints), re.M)
    assert (2.5 if count else 0) < took < 10, (count, took)
    heard = reports[: len(reports) - int(count[1])] if count else reports
    has_ended = "office end\n" in heard
    if has_ended:
        heard = heard[: heard.index("office end\n")]

    expected = [count[0]] if count else []
    if part and not has_ended:
        expected.append(f"plow: ignored line {len(reports) + 1}: it was only partly read")
    assert [line for line in complaints if "can't send the orders" not in line] == expected, complaints
    assert f"Cleared: {sum(' cleared ' in report for report in heard):,} lane" in open("account").read()
    if options:
        assert re.findall(r'"heard":"(.*?)"', open("night").read()) == [report.strip() for report in heard]
    return bool(count)


def stops_with_few_reports_in_hand(rng):
    lanes = grid.write_map("county.map", trucks=60)
    for signals in ([signal.SIGTERM], [signal.SIGINT], [signal.SIGHUP], []):
        for _ in range(3):
            any_stop(rng, "county.map", lanes, signals, rng.randrange(200))
    for _ in range(3):
        any_stop(rng, "county.map", lanes, [], rng.randrange(200), has_end=True)


def stops_with_more_reports_than_time(rng):
    """In a county of this size, the reports would take a quarter of a minute or more."""
    lanes = grid.write_map("huge.map", trucks=2, side=300)
    for signals in ([signal.SIGTERM], [signal.SIGINT, signal.SIGINT], []):
        assert any_stop(rng, "huge.map", lanes, signals, 3300)


draws = random.Random(1)
a_signal_just_after_a_burst()
stops_with_few_reports_in_hand(draws)
stops_with_more_reports_than_time(draws)
