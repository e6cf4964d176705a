# Notes

## Open questions
SPEC.md is a short brief, so these were decided without the owner.
- **How do trucks talk to the command?** By lines of text: reports on standard input and orders on standard output, for a radio gateway or a person to relay.
- **What is a lane on a wide road?** Each direction is one lane, and it takes a report from both trucks. If only one finishes, a pair does it again.
- **Does a pass outlive the command?** No. A new run begins with every lane uncleared.

## Rules that must always hold
1. A lane counts as cleared only when a truck reports finishing it in that direction, and then it stays cleared.
2. No assignment needs more salt than the truck carries.
3. A two-plow road starts only when both trucks have arrived.
4. A truck that waits for its partner is freed within its waiting limit.
5. A route is connected, and never goes the wrong way or down a road that's known to be blocked.
6. No lane is in two trucks' hands at once, unless they plow it side by side.
7. No work is lost: what a silent, broken or blocked truck held goes to the others.
