# plow

Dispatches a county's snowplows until every lane is cleared once. It hands out short connected
stretches by road priority, pairs trucks for wide roads, sends them for salt, and takes work back
when a truck falls silent, breaks down, runs low or meets a blocked road. It ends with an account of
when each lane was cleared, the distance driven idle and what remains.

    stet release -o out/plow                         # build it
    out/plow check examples/valley.map               # say what a map has
    out/plow rehearse examples/valley.map --radio    # watch a pass with made-up drivers
    out/plow dispatch examples/valley.map --account tonight.txt

`dispatch` reads the trucks' reports on standard input and prints their orders, so connect it to a
radio gateway, or type `Ada ready Yard 600` yourself. It ends when every lane is cleared, when no
truck has had work for `--give-up` (30m), at the end of its input, or at Ctrl-C. The account follows
the orders, or with `--account` goes in a new file that's also saved each minute. `--stretch` (3000
metres), `--silence` (10m) and `--wait` (20m) set the other limits.

The exit code is 0 if every lane is cleared, 1 if some remain, 2 if it couldn't start, and 3 if
orders or the account couldn't be written. An account that has nowhere else to go is printed on
standard error, and so is the reason for any report that's ignored.

## The map
    salt 80                            # kg for each km of lane. This line comes first
    road High Yard Mill 1800 1 wide    # name, from, to, metres and priority (1 is first)
    road Elm Mill Yard 400 2 one-way
    depot Yard                         # a junction of a road above
    truck Ada 600                      # kg of salt when full

A road joins two junctions and has a name of its own, so a long street is several roads. Each
direction is a lane, such as `High to Mill`. On a wide lane, both trucks spread the lane's salt.

## The radio
| A truck says | When |
|-|-|
| `Ada ready Yard 600` | it's at a junction with no job and 600 kg: at the start, after a `stop` or a repair, and now and then while it has nothing to do |
| `Ada cleared Elm to Yard 568` | it has plowed a lane, and has 568 kg left |
| `Ada drove High to Mill` | it has driven a lane without plowing. The job's next report implies this |
| `Ada arrived Yard` | it's waiting at a wide lane. It repeats this until it hears `go` or `stop` |
| `Ada refilled 600` | it has loaded salt |
| `Ada ping` | it's moving or loading, and would otherwise be silent for too long |
| `Ada down` | it has broken down |
| `Ada blocked Elm`, `Ada open Elm` | a road is shut, or open again. `office` can say these too |

| An order | The truck should |
|-|-|
| `Ada job from Yard: drive High to Mill, plow Elm to Yard` | do those steps, if it's at Yard with no job. Another step is `refill at Yard` |
| `Ada then from Yard: meet Bo for High to Mill` | add those steps, if its job ends at Yard. At a `meet` it says `arrived` and waits |
| `Ada go High to Mill with Bo` | plow that lane beside Bo |
| `Ada stop: road blocked` | drop its job, finish and report the lane that it's on, and say `ready` |
| `all done` | go home |

## What's proved
These are about the reports as they were read, and the orders before they're turned into text.
- A lane is cleared only by a report of finishing that lane, and then keeps its time. A wide lane
  takes a report from both trucks that are on record as having started it.
- The work that a truck holds never needs more salt than is on record for it, and each new reading
  that it reports goes on record unless the truck is stopped. Its work is connected, and has no wide
  lane to plow alone. New assignments are checked for this as they're made, and a bad one would stop
  the program.
- A report is answered with `go` only if it says that one truck has arrived at the lane, and the
  other has already said so and is still waiting for it.
- After each review of the fleet, no truck has waited or been silent on a job past its limit, or has
  a blocked road ahead of it. A truck that loses its work in a review is told to stop, and the next
  review is due no later than any waiting truck's limit. That reviews happen on time is only tested.

It's checked as each assignment is made that no other truck holds its lanes, apart from a partner.

## What's only tested
Everything else: reading maps and reports, the choice of work, that `go` does get sent and its pair
put on record, that the pass finishes, the account, and the timers, pipes and signals.
Rehearsals on generated maps are audited from their radio traffic, and have to clear every lane
despite mishaps. The scripts in test/ use real pipes, and a county of 22,752 lanes.

Routes are chosen greedily, and priority comes before distance. In that county the trucks drive a
little further idle than they plow.
