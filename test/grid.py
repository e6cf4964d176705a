"""A county for the timed scripts. It's a square grid of two-way roads, with four depots.

Every 20th street is a highway, and every 5th a main road. At the usual size it has 22,800 lanes.
"""
import harness


def write_map(name, trucks, side=76, highway="1 wide", more_lines=()):
    """Returns the grid's lanes that aren't wide, as a report names them."""
    lines, lanes = ["salt 60"], []
    for a in range(side):
        kind = highway if a % 20 == 10 else "2" if a % 5 == 0 else "3"
        for b in range(side - 1):
            across = (f"H{a}_{b}", f"J{a}_{b}", f"J{a}_{b + 1}")
            down = (f"V{a}_{b}", f"J{b}_{a}", f"J{b + 1}_{a}")
            for road, start, end in (across, down):
                lines.append(f"road {road} {start} {end} 350 {kind}")
                if "wide" not in kind:
                    lanes += [f"{road} to {end}", f"{road} to {start}"]

    lines += [f"depot J{a}_{b}" for a in (19, 57) for b in (19, 57)]
    lines += [f"truck T{n} 6000" for n in range(trucks)]
    harness.write_map(name, [*lines, *more_lines])
    return lanes
