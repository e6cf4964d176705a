#!/usr/bin/env python3
"""Rehearses and resumes a county of 22,752 lanes and 60 trucks. An argument sets the grid's side."""
import os
import random
import subprocess
import sys

side = int(sys.argv[1]) if len(sys.argv) > 1 else 80
rng = random.Random(1)
lines = ["salt 60"]
lanes = 0


def add_road(start, end, street):
    """Every 20th street is a wide highway, every 5th a main road, and a few others are one-way."""
    global lanes
    kind = "1 wide" if street % 20 == 10 else "2" if street % 5 == 0 else "3"
    if kind == "3" and street % 4 == 2 and street < side - 1:
        kind += " one-way"
        if street % 8 == 2:
            start, end = end, start
    lanes += 1 if "one-way" in kind else 2
    lines.append(f"road R{len(lines)} {start} {end} {rng.randint(100, 600)} {kind}")


for a in range(side):
    for b in range(side - 1):
        add_road(f"J{a}_{b}", f"J{a}_{b + 1}", a)
        add_road(f"J{b}_{a}", f"J{b + 1}_{a}", a)

quarters = (side // 4, 3 * side // 4)
lines += [f"depot J{a}_{b}" for a in quarters for b in quarters]
lines += [f"truck T{n} {rng.choice((3000, 6000))}" for n in range(3 * side // 4)]
with open("large.map", "w") as file:
    file.write("\n".join(lines))

command = [os.environ["PROGRAM"], "rehearse", "large.map", "--trouble", "1"]
account = subprocess.run(command, check=True, capture_output=True, text=True).stdout.splitlines()
print("\n".join(account[:5]))
assert account[2].startswith(f"Cleared: {lanes:,} lanes"), account[2]

cleared_km, idle_km = (float(account[n].split()[-2]) for n in (2, 4))
# This only catches a regression: at the usual size, seeds 1 to 8 give 1.06 to 1.33 times as far.
assert side != 80 or idle_km < 1.4 * cleared_km, idle_km

# The account lists lanes in the order that they were cleared.
priorities = [int(row.split()[3]) for row in account[7 : 7 + lanes]]
last = {priority: position for position, priority in enumerate(priorities)}
assert last[1] < last[2] < last[3] and last[2] < lanes / 2, last

# A pass that's paused near its end resumes in time, and gives the orders of one that never was.
traffic = subprocess.run([*command, "--radio"], check=True, capture_output=True, text=True).stdout
reports = [line.split(" < ")[1] for line in traffic.splitlines(keepends=True) if " < " in line]


def dispatch(reports, *options, timeout=None):
    command = [os.environ["PROGRAM"], "dispatch", "large.map", *options]
    run = subprocess.run(command, input="".join(reports), capture_output=True, text=True, timeout=timeout)
    assert run.returncode in (0, 1) and "plow:" not in run.stderr, run.stderr
    return run.stdout


files = ["--journal", "night", "--account", "account"]
orders = dispatch(reports[:-200], *files) + dispatch(reports[-200:], *files, "--resume", timeout=10)
steady = dispatch(reports, "--journal", "steady", "--account", "steady-account")
assert orders == steady

# The office makes 2,000 sends at once. Each gets a `then` or a complaint, and after a pause every
# truck still has all its steps, in order. No road is wide here, or each truck would have a `meet`.
with open("large.map", "w") as file:
    file.write("\n".join(lines).replace(" wide", ""))
trucks = [line.split()[1:] for line in lines if line.startswith("truck ")]
roads = [line.split() for line in lines if line.startswith("road ")]
check_ins = [f"{name} ready J0_0 {salt}\n" for name, salt in trucks]
sends = [f"office send {rng.choice(trucks)[0]} {road[1]} to {road[3]}\n" for road in rng.choices(roads, k=2000)]
files = ["--journal", "sent", "--account", "sent-account"]
before = dispatch(check_ins, *files)
run = subprocess.run(
    [os.environ["PROGRAM"], "dispatch", "large.map", *files, "--resume"],
    input="".join(sends), capture_output=True, text=True,
)
given, refused = run.stdout.count(" then from "), run.stderr.count("plow: can't send ")
assert given + refused == len(sends) and min(given, refused) > 0, (given, refused)


def steps_by_truck(orders):
    steps = {}
    for order in orders.splitlines():
        steps.setdefault(order.split()[0], []).extend(order.split(": ")[1].split(", "))
    return steps


assert steps_by_truck(dispatch(check_ins, *files, "--resume")) == steps_by_truck(before + run.stdout)

# Here 20 more trucks are on an island that's soon done, and stand by while the rest works.
if side == 80:
    lines += ["road Causeway Pier Light 100 1", "depot Pier"]
    lines += [f"truck U{n} 3000" for n in range(20)]
    with open("large.map", "w") as file:
        file.write("\n".join(lines))
    subprocess.run(command, check=True, stdout=subprocess.DEVNULL, timeout=120)
