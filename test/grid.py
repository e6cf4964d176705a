"""The county of the second review, which has 22,800 lanes at its usual size."""


def write_map(name, trucks, side=76, highway="1 wide"):
    """Returns the lanes that aren't wide, as a report names them."""
    lines, lanes = ["salt 60"], []
    for a in range(side):
        kind = highway if a % 20 == 10 else "2" if a % 5 == 0 else "3"
        for b in range(side - 1):
            across = (f"H{a}_{b}", f"J{a}_{b}", f"J{a}_{b + 1}")
            down = (f"V{a}_{b}", f"J{b}_{a}", f"J{b + 1}_{a}")
            for road, start, end in (across, down):
                lines.append(f"road {road} {start} {end} 350 {kind}")
                if "wide" not in kind:
                    lanes += [f"{road} to {end}", f"{road} to {start}"]

    lines += [f"depot J{a}_{b}" for a in (19, 57) for b in (19, 57)]
    lines += [f"truck T{n} 6000" for n in range(trucks)]
    with open(name, "w") as file:
        file.write("\n".join(lines))
    return lanes
