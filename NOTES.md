# Notes

## Open questions
SPEC.md is a short brief, so these were decided without the owner.
- **How do trucks talk to the command?** By lines of text: reports on standard input and orders on standard output, for a radio gateway or a person to relay.
- **What is a lane on a wide road?** Each direction is one lane, and it takes a report from both trucks. If only one finishes, a pair does it again.
- **Should priority give way to distance?** It doesn't. A truck crosses the county for a better priority, and drives over lesser lanes without plowing them, which adds idle distance.
- **Does a pass outlive the command?** No. A new run begins with every lane uncleared, and the account's file is the record of the old one.

## Rules that must always hold
1. A lane counts as cleared only when a truck reports finishing it in that direction, and then it stays cleared.
2. No assignment needs more salt than the truck carries.
3. A two-plow road starts only when both trucks have arrived.
4. A truck that waits for its partner is freed within its waiting limit.
5. A route is connected, and never goes the wrong way or down a road that's known to be blocked.
6. No lane is in two trucks' hands at once, unless they plow it side by side.
7. No work is lost: what a silent, broken or blocked truck held goes to the others. Freed work and free trucks are matched at once, without another `ready`.

## Other rules
- A report of a cleared lane counts even if it's late, or the lane wasn't that truck's. Whoever holds the lane is then stopped.
- Any other report that doesn't fit a truck's job stops that truck. A report that's repeated straight away is ignored.
- A truck that says `ready` where its job begins is sent the job again.
- A truck keeps its job for as long as it's heard from, if only by a `blocked` or an `open`. To take work from one that's stuck, enter `down` in its name.
- A truck's waiting limit is `--wait`, plus that again for each time it has waited in vain since its last `go`. After such a wait it gets a job on its own, if there is one.
- A truck whose partner drops out first finishes the wide lane that it's on, and any plowing of its own.
- A truck that still says `arrived` 30 seconds after its `go` has missed it, and is stopped.
- A wide lane is passed over while no partner has salt to spare for it, so lesser lanes may be cleared first.
- A truck goes for salt when it lacks enough for its next lane, or is under half full at a depot or before a trip with no way back. It isn't sent again until its salt has changed.
- A street with no way back is left until the lanes that the truck would leave behind are cleared, or until the pass would otherwise be given up.
- A truck that's bound down a street with no way back takes the nearest lane, whatever its priority.
- A blocked road is shut in both directions, until someone says that it's open.
- Idle distance is the driving that was reported or implied, so it misses what a silent truck drove.
- A lane's salt is rounded up to a whole kilogram, and a report of more salt than the truck holds when full is ignored.
