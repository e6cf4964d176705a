#!/usr/bin/env python3
"""Times a fleet of 700 trucks. The limits are on processor time, since the scripts run side by side."""
import hashlib
import os
import resource
import subprocess

import grid


def run(*arguments, seconds, reports=""):
    def limit():
        resource.setrlimit(resource.RLIMIT_CPU, (seconds, seconds))

    command = [os.environ["PROGRAM"], *arguments]
    done = subprocess.run(command, input=reports, capture_output=True, text=True, preexec_fn=limit)
    assert done.returncode in (0, 1) and "plow:" not in done.stderr, (done.returncode, done.stderr)
    return done.stdout


def a_whole_pass():
    grid.write_map("county.map", trucks=700)
    output = run("rehearse", "county.map", "--radio", seconds=30)
    traffic = [line.split(" ", 1)[1] for line in output.split("\n\n")[0].splitlines()]

    # This is the traffic of the planner that asked every free truck at every report.
    digest = hashlib.sha256("".join(line + "\n" for line in traffic).encode()).hexdigest()
    assert digest == "6f8844d7ff6fced55938745ae07c39a76598a2f83ab82fad8962c2220d03d52d", digest


def an_idle_fleet(last_roads, reports, salt_of):
    """Only the last roads remain. Whatever keeps the fleet from them, 7,000 `ready` lines are quick."""
    lanes = grid.write_map("county.map", trucks=700, highway="1")
    with open("county.map", "a") as file:
        file.write("\n".join(["", "truck Big 9000", *last_roads]))

    def orders(lines):
        output = run("dispatch", "county.map", reports="\n".join(lines), seconds=10)
        return output.split("all done")[0]

    before = [f"Big cleared {lane} 0" for lane in lanes] + reports
    calls = [f"T{n} ready J19_19 {salt_of(n)}" for n in range(700)]
    assert orders(before + calls * 10) == orders(before)


def plenty(n):
    return 3000 + n


def too_little(n):
    return n % 20


dry_depots = []
for depot in ("J19_57", "J57_19", "J57_57"):
    dry_depots += [f"Big ready {depot} 0", "Big refilled 0", "Big down"]
for n in range(700):
    dry_depots += [f"T{n} ready J19_19 {too_little(n)}", f"T{n} refilled {too_little(n)}"]

a_whole_pass()

last = "road Last J0_0 Gate 350 1"
an_idle_fleet([last], ["Big ready Gate 9000"], plenty)
an_idle_fleet([last], ["office blocked Last"], plenty)
an_idle_fleet([last], dry_depots, too_little)
an_idle_fleet(["road Heavy J0_0 Gate 200000 1"], [], plenty)

# Here the work is beyond a street with no way back.
ramp, ramp_done = "road Ramp J0_0 Gate 350 1 one-way", ["Big cleared Ramp to Gate 0"]
far, out = "road Far Gate Farm 350 1", "road Out Gate Border 350 1 one-way"
an_idle_fleet([ramp, far, out], ramp_done + ["Big ready Gate 9000"], plenty)
an_idle_fleet([ramp, far], ramp_done + dry_depots, too_little)
an_idle_fleet([ramp, "road Heavy Gate Farm 200000 1"], ramp_done, plenty)
