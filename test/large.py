#!/usr/bin/env python3
"""Rehearses and resumes a county of 22,752 lanes and 60 trucks. An argument sets the grid's side."""
import random
import sys

from harness import run, write_map

USUAL_SIDE = 80


def uneven_county(rng, side):
    """Every 20th street is a wide highway, every 5th a main road, and a few others are one-way."""
    lines = ["salt 60"]

    def add_road(start, end, street):
        kind = "1 wide" if street % 20 == 10 else "2" if street % 5 == 0 else "3"
        if kind == "3" and street % 4 == 2 and street < side - 1:
            kind += " one-way"
            if street % 8 == 2:
                start, end = end, start
        lines.append(f"road R{len(lines)} {start} {end} {rng.randint(100, 600)} {kind}")

    for a in range(side):
        for b in range(side - 1):
            add_road(f"J{a}_{b}", f"J{a}_{b + 1}", a)
            add_road(f"J{b}_{a}", f"J{b + 1}_{a}", a)

    quarters = (side // 4, 3 * side // 4)
    lines += [f"depot J{a}_{b}" for a in quarters for b in quarters]
    lines += [f"truck T{n} {rng.choice((3000, 6000))}" for n in range(3 * side // 4)]
    return lines


def lines_of(kind, county):
    """The words of each of the map's lines of that kind."""
    return [line.split() for line in county if line.startswith(f"{kind} ")]


def rehearse(map_name, *options, seconds=None):
    output, _ = run("rehearse", map_name, "--trouble", "1", *options, exit_codes=[0], seconds=seconds)
    return output


def dispatch(map_name, reports, *options, seconds=None):
    orders, _ = run("dispatch", map_name, *options, reports=reports, seconds=seconds)
    return orders


def a_rehearsal_clears_every_lane_by_priority(county, is_usual_size):
    lanes = sum(1 if "one-way" in road else 2 for road in lines_of("road", county))
    account = rehearse(write_map("rehearsed.map", county)).splitlines()
    print("\n".join(account[:5]))
    assert account[2].startswith(f"Cleared: {lanes:,} lanes"), account[2]

    cleared_km, idle_km = (float(account[n].split()[-2]) for n in (2, 4))
    # This only catches a regression: at the usual size, seeds 1 to 8 give 1.06 to 1.33 times as far.
    assert not is_usual_size or idle_km < 1.4 * cleared_km, idle_km

    # The account lists lanes in the order that they were cleared.
    priorities = [int(row.split()[3]) for row in account[7 : 7 + lanes]]
    last = {priority: position for position, priority in enumerate(priorities)}
    assert last[1] < last[2] < last[3] and last[2] < lanes / 2, last


def a_pause_near_the_end(county):
    """The pass resumes in time, and gives the orders of one that never paused."""
    name = write_map("paused.map", county)
    reports = [line.split(" < ")[1] for line in rehearse(name, "--radio").splitlines() if " < " in line]
    files = ["--journal", "night", "--account", "account"]
    orders = dispatch(name, reports[:-200], *files)
    orders += dispatch(name, reports[-200:], *files, "--resume", seconds=10)
    assert orders == dispatch(name, reports, "--journal", "steady", "--account", "steady-account")


def steps_by_truck(orders):
    steps = {}
    for order in orders.splitlines():
        steps.setdefault(order.split()[0], []).extend(order.split(": ")[1].split(", "))
    return steps


def two_thousand_sends(county, rng):
    """Each gets a `then` or a complaint, and after a pause every truck has all its steps, in order."""
    # No road is wide here, or each truck would have a `meet`.
    name = write_map("narrow.map", [line.replace(" wide", "") for line in county])
    trucks = lines_of("truck", county)
    check_ins = [f"{truck} ready J0_0 {salt}" for _, truck, salt in trucks]
    roads = rng.choices(lines_of("road", county), k=2000)
    sends = [f"office send {rng.choice(trucks)[1]} {road[1]} to {road[3]}" for road in roads]

    files = ["--journal", "sent", "--account", "sent-account"]
    before = dispatch(name, check_ins, *files)
    orders, complaints = run("dispatch", name, *files, "--resume", reports=sends, may_complain=True)
    given, refused = orders.count(" then from "), complaints.count("plow: can't send ")
    assert given + refused == len(sends) and min(given, refused) > 0, (given, refused)
    assert steps_by_truck(dispatch(name, check_ins, *files, "--resume")) == steps_by_truck(before + orders)


def trucks_stand_by_on_an_island(county):
    """With 20 more trucks, some start on an island that's soon done. They don't slow the rest."""
    island = ["road Causeway Pier Light 100 1", "depot Pier", *(f"truck U{n} 3000" for n in range(20))]
    rehearse(write_map("island.map", county + island), seconds=120)


def main(side):
    rng = random.Random(1)
    county = uneven_county(rng, side)
    a_rehearsal_clears_every_lane_by_priority(county, is_usual_size=side == USUAL_SIDE)
    a_pause_near_the_end(county)
    two_thousand_sends(county, rng)
    if side == USUAL_SIDE:
        trucks_stand_by_on_an_island(county)


main(int(sys.argv[1]) if len(sys.argv) > 1 else USUAL_SIDE)
