#!/usr/bin/env python3
"""Times a fleet of 700 trucks.

The limits are on processor time, since the scripts run side by side. They're meant for the
optimized build that `stet test --thorough --scripts` makes.
"""
import hashlib

import grid
from harness import run

# The SHA-256 of the whole pass's radio traffic, without its times. It was taken from a planner with
# no shortcuts, so a change that's only for speed or tidiness has to keep it. Renew it only when the
# orders or the made-up drivers are meant to change: get the other tests to pass, copy the new
# digest from this script's failure, and say in the commit why the traffic differs.
TRAFFIC_DIGEST = "6f8844d7ff6fced55938745ae07c39a76598a2f83ab82fad8962c2220d03d52d"


def a_whole_pass():
    grid.write_map("county.map", trucks=700)
    output, _ = run("rehearse", "county.map", "--radio", cpu_seconds=30)
    traffic = [line.split(" ", 1)[1] for line in output.split("\n\n")[0].splitlines()]
    digest = hashlib.sha256("".join(line + "\n" for line in traffic).encode()).hexdigest()
    assert digest == TRAFFIC_DIGEST, f"the traffic has changed, and its digest is now {digest}"


def an_idle_fleet(last_roads, reports, salt_of):
    """Only the last roads remain. Whatever keeps the fleet from them, 7,000 `ready` lines are quick."""
    lanes = grid.write_map("idle.map", trucks=700, highway="1", more_lines=["truck Big 9000", *last_roads])

    def orders(lines):
        output, _ = run("dispatch", "idle.map", reports=lines, cpu_seconds=10)
        return output.split("all done")[0]

    before = [f"Big cleared {lane} 0" for lane in lanes] + reports
    calls = [f"T{n} ready J19_19 {salt_of(n)}" for n in range(700)]
    assert orders(before + calls * 10) == orders(before)


def plenty(n):
    return 3000 + n


def too_little(n):
    return n % 20


def every_depot_found_dry():
    reports = []
    for depot in ("J19_57", "J57_19", "J57_57"):
        reports += [f"Big ready {depot} 0", "Big refilled 0", "Big down"]
    for n in range(700):
        reports += [f"T{n} ready J19_19 {too_little(n)}", f"T{n} refilled {too_little(n)}"]
    return reports


def idle_with_the_last_work_at_home():
    last = "road Last J0_0 Gate 350 1"
    an_idle_fleet([last], ["Big ready Gate 9000"], plenty)
    an_idle_fleet([last], ["office blocked Last"], plenty)
    an_idle_fleet([last], every_depot_found_dry(), too_little)
    an_idle_fleet(["road Heavy J0_0 Gate 200000 1"], [], plenty)


def idle_with_the_last_work_beyond_a_street_with_no_way_back():
    ramp, ramp_done = "road Ramp J0_0 Gate 350 1 one-way", ["Big cleared Ramp to Gate 0"]
    far, out = "road Far Gate Farm 350 1", "road Out Gate Border 350 1 one-way"
    an_idle_fleet([ramp, far, out], ramp_done + ["Big ready Gate 9000"], plenty)
    an_idle_fleet([ramp, far], ramp_done + every_depot_found_dry(), too_little)
    an_idle_fleet([ramp, "road Heavy Gate Farm 200000 1"], ramp_done, plenty)


a_whole_pass()
idle_with_the_last_work_at_home()
idle_with_the_last_work_beyond_a_street_with_no_way_back()
