#!/usr/bin/env python3
"""Stops `dispatch` while it has reports in hand. Only a real clock makes those take time."""
import os
import select
import signal
import subprocess
import time

import grid

lanes = grid.write_map("county.map", trucks=60)


def start(reports, *options):
    """Returns once the reports have all been read. Its input stays open."""
    for name in ("night", "account"):
        if os.path.exists(name):
            os.remove(name)
    source, sink = os.pipe()
    os.write(sink, "".join(reports).encode())
    command = [os.environ["PROGRAM"], "dispatch", "county.map", "--account", "account", *options]
    plow = subprocess.Popen(command, stdin=source, stdout=subprocess.DEVNULL, stderr=subprocess.PIPE, text=True)
    while select.select([source], [], [], 0)[0]:
        assert plow.poll() is None
        time.sleep(0.001)
    return plow


def a_signal_just_after_a_burst():
    reports = [f"T{n} ready J19_19 6000\n" for n in range(60)]
    reports += [f"T{n} cleared {lanes[n]} 5000\n" for n in range(60)]
    plow = start(reports, "--journal", "night")
    plow.send_signal(signal.SIGTERM)
    assert plow.communicate(timeout=20)[1] == "" and plow.returncode == 1
    assert open("night").read().count('"heard"') == 120
    assert "Cleared: 60 lanes," in open("account").read()


a_signal_just_after_a_burst()
