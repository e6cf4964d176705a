# plow

The snow has stopped, and every lane in the county has to be cleared once. That's a *pass*, and plow
is its dispatcher. It reads a map of the roads, listens to the trucks' reports, and answers with
orders. It hands out short connected stretches by road priority, pairs trucks for wide roads and
sends them for salt. When a truck falls silent, breaks down, runs low or meets a blocked road, its
work goes to the others. The pass ends with an account of when each lane was cleared, how far the
trucks drove idle and what remains.

## A first pass
Build the program with `stet release -o out/plow`. The map in examples/village.map has two roads and
two trucks. High is wide, so it takes two plows side by side.

    salt 100                                  # kg for each km of lane
    road High Yard Mill 1000 1 wide one-way   # 1,000 metres, priority 1
    road Elm Mill Yard 400 2
    depot Yard
    truck Ada 600                             # kg of salt when full
    truck Bo 600

`dispatch` reads the reports on standard input. Here are all the reports of one short night.

    out/plow dispatch examples/village.map <<EOF
    Ada ready Yard 600
    Bo ready Yard 600
    Bo arrived Yard
    Ada cleared Elm to Mill 560
    Ada cleared Elm to Yard 520
    Ada arrived Yard
    Ada cleared High to Mill 420
    Bo cleared High to Mill 500
    EOF

It prints the orders, and then the account. Only your times will differ.

    Ada job from Yard: plow Elm to Mill, plow Elm to Yard
    Bo job from Yard: meet Ada for High to Mill
    Ada then from Yard: meet Bo for High to Mill
    Ada go High to Mill with Bo
    Bo go High to Mill with Ada
    all done

    The pass ended: every lane is cleared.
    From 2027-01-09T22:00:00Z to 2027-01-09T22:00:00Z
    Cleared: 3 lanes, 1.800 km
    Remaining: 0 lanes, 0.000 km
    Driven idle: 0.000 km

    CLEARED       PRIORITY  WHEN                  BY
    Elm to Mill   2         2027-01-09T22:00:00Z  Ada
    Elm to Yard   2         2027-01-09T22:00:00Z  Ada
    High to Mill  1         2027-01-09T22:00:00Z  Ada and Bo

    TRUCK  LANES  IDLE      REFILLS  STATE
    Ada    3      0.000 km  0        free at Mill
    Bo     1      0.000 km  0        free at Mill

Ada checks in at Yard with 600 kg of salt. She has no partner for High yet, so she's given Elm. When
Bo checks in, both are booked for High, and they're told to go once both have arrived. To see each
answer as it comes, leave out `<<EOF` and type the reports yourself.

## The commands
| Command | What it does |
|-|-|
| `plow check MAP` | It says what the map has, or what's wrong with it. |
| `plow rehearse MAP` | It runs a pass with made-up drivers, without waiting, and prints the account. |
| `plow dispatch MAP` | It runs a real pass. Connect its input and output to a radio gateway. |
| `plow account MAP JOURNAL` | It prints the account as of a journal's last entry, even while the pass runs. |

`dispatch` and `rehearse` take four limits.

| Option | Default | What it limits |
|-|-|-|
| `--stretch` | 3000 | One assignment plows at most this many metres, unless it's a single lane. |
| `--silence` | 10m | A truck that has a job loses it if it's silent for this long. |
| `--wait` | 20m | A truck is freed once it has waited this long for its partner. |
| `--give-up` | 30m | The pass ends once no truck has had work for this long. |

To watch a larger pass, run `out/plow rehearse examples/valley.map --radio`, which prints each report
and order. `--trouble` sets the drivers' chance of a mishap, and `--seed` chooses which they have. A
rehearsal needs `--silence` and `--wait` of a minute or more.

The exit code is 0 if every lane is cleared, 1 if some remain, 2 if the command couldn't start, and 3
if `dispatch` couldn't write its orders, its account or the end of its journal. The other commands
exit with 101 if their output is lost.

## The map
A map has four kinds of line, and `#` begins a comment.

    salt 80                            # kg for each km of lane. This line comes first
    road High Yard Mill 1800 1 wide    # name, from, to, metres and priority (1 is first)
    road Elm Mill Yard 400 2 one-way
    depot Yard                         # a junction of a road above
    truck Ada 600                      # kg of salt when full

A road joins two junctions and has a name of its own, so a long street is several roads. It may be
`one-way`, `wide` or both, and only a one-way road may end where it begins. Each direction is a lane,
such as `High to Mill`. On a wide lane, both trucks spread the lane's salt.

A map needs a depot and a truck. A name is one word with no comma or colon, and no truck may be
called `all` or `office`.

A depot is dry once a refill there leaves a truck under half full, and until one leaves a truck at
least half full. Trucks go to other depots if they can, and the account names the dry ones.

## The radio
Each report and each order is one line of text.

| A truck says | When |
|-|-|
| `Ada ready Yard 600` | it's at a junction with no job and 600 kg: at the start, after a `stop` or a repair, and now and then while it has nothing to do |
| `Ada cleared Elm to Yard 568` | it has plowed a lane, and has 568 kg left |
| `Ada drove High to Mill` | it has driven a lane without plowing. The job's next report implies this |
| `Ada arrived Yard` | it's waiting at a wide lane. It repeats this until it hears `go` or `stop` |
| `Ada refilled 600` | it has loaded salt |
| `Ada ping` | it's moving or loading, and would otherwise be silent for too long |
| `Ada copy` | it has heard `stop: radio check`. At any other time this is a `ping` that also shows that it can hear |
| `Ada down` | it has broken down |
| `Ada blocked Elm`, `Ada open Elm` | a road is shut, or open again. `office` can say these too |
| `office send Ada Spur to Farm` | the office wants Ada to plow that lane, as below |
| `office end` | the office wants the pass to end at once. No truck can say this |

| An order | The truck should |
|-|-|
| `Ada job from Yard: drive High to Mill, plow Elm to Yard` | do those steps, if it's at Yard with no job. Another step is `refill at Yard` |
| `Ada then from Yard: meet Bo for High to Mill` | add those steps, if its job ends at Yard. At a `meet` it says `arrived` and waits |
| `Ada go High to Mill with Bo` | plow that lane beside Bo |
| `Ada stop: road blocked` | drop its job, finish and report the lane that it's on, and say `ready` |
| `Ada stop: radio check` | do the same, but say `copy` first |
| `all done` | go home |

A truck may be able to send but not hear. So once it has been sent three `job` lines, new or
repeated, since it last said `drove`, `cleared`, `arrived`, `refilled` or `copy`, its next `ready`
gets a radio check. Its work goes to the others, and it gets no more until it says `copy`. Entering
`down` doesn't end that.

## Sending a truck
`office send Ada Spur to Farm` gives Ada that lane at once, whatever its priority. A free truck gets
a `job`, and one with a job gets a `then` from where it ends, so several sends are done in the order
given. The steps drive a shortest way over open roads, and plow that lane alone. From then on it's
like any other work: it survives a pause or a crash, and if the truck is stopped the lane goes back
to its usual priority.

**A send may take a street with no way back,** even if that leaves work behind.

A send is refused, with `plow: can't send Ada:` and the reason on standard error, if:
- the truck isn't checked in, is stopped, or has a `meet` or `refill` to finish
- the lane is cleared, wide, or already in some truck's job to plow
- the lane's road is blocked, or no open way leads there
- the truck lacks the salt for both the lane and the work that it has.

## Running a real pass
    out/plow dispatch examples/valley.map --account tonight.txt --journal tonight.journal

With `--account`, the account goes in a new file, which is also saved each minute. Otherwise it
follows the orders. If it has nowhere else to go, it's printed on standard error.

The pass ends when every lane is cleared, when it's given up, or at `office end`, and what's said
after that isn't heard. It also stops at the end of the input, at a signal such as Ctrl-C, or when its
orders can't be written. A run without `--resume` starts a new pass with every lane uncleared.

When a signal or lost output stops `dispatch`, it first hears every whole report that it has read, in
order. Any that it can't get to in 3 seconds are counted in one complaint, such as
`plow: 12 reports weren't heard`. A line that's only partly read is ignored, with a complaint.

A report that can't be read is ignored, and the reason is given on standard error. A line of over
4,096 bytes, not counting its LF or CR LF, is ignored whole. No report waits for standard error. While
10,000 complaints about ignored lines or refused sends are waiting to be written, further ones are
only counted. Once there's room it says how many, as in `plow: 500 more complaints were dropped`. No
other kind of complaint is dropped for this.

### Pausing and resuming
`--journal FILE` records the pass in a new file, which a working disk has within a second. With a
journal, a signal, the end of input or lost output only pauses the pass. `all done` isn't sent, so
the trucks carry on.

Add `--resume` to continue the journal's pass, as often as you like.
- After a pause or a crash it answers as if it had never stopped, and resends nothing. A wait for a
  partner runs on during the gap, but silence and giving up count from the resume. If the clock has
  gone back, time continues from the last entry.
- After `all done` the crews have gone home. Each truck has to say `ready` again, and no depot is
  dry. If every lane is cleared, it only gives `all done` and the account again.
- `--stretch` and the time limits aren't remembered, so give them again. They may differ, and jobs
  already given stand.
- `--account` may replace an account that this pass wrote, but no other file.

### When the journal fails
If the disk fails or hangs, `dispatch` complains, goes on, and catches up when it can.

A journal that's moved, replaced or overwritten during the pass counts as a failed write. `dispatch`
leaves the file alone, and exits with 3 unless the right contents come back. It notices at its next
write, and only if the last saved entry is no longer in its place. So an edit that changes an earlier
entry and not its length gets no complaint until the journal is read.

A resume drops a last entry that was cut short. It's refused, and no file is changed, if the journal
is missing, otherwise damaged or in use, or if the map differs in more than comments, blank lines and
spacing.

A resume is also refused if it would replace an account that shows as cleared any lane that the
journal doesn't, as after a run whose journal couldn't be written. Give the account another name,
and the lanes that the journal lacks count as uncleared.

## Known limits
These can cost a county time or lanes.
- Routes are chosen greedily, and priority comes before distance. In the large county of the tests,
  the trucks drive a little further idle than they plow.
- Freed work goes to the first free truck in the map that can do it, however far off it is.
- A fork of streets with no way back can leave a town unplowed. A truck takes the nearest of them,
  even if it's a dead end and another leads to a whole town. Check such a map with `rehearse`, and
  have a truck check in beyond the fork.
- A blocked road can hold trucks idle behind a one-way exit. They wait for it to open for as long as
  any other truck has work.
- A truck that's half full isn't sent on from an empty depot, so a lane that takes over half a load
  can remain while another depot has salt. Split such a road.
- A salt reading that wobbles at a dry depot can keep the pass open, since each change sends the
  truck to refill again.
- A `stop` cancels a send with no complaint, and a send can strand a truck beyond a street with no
  way back. While every truck has a `meet`, as is usual early on, none can be sent.

These concern the program's input, output and files.
- At the end of input, a last line that's cut short is believed, so `Ada refilled 600` may be heard
  as `Ada refilled 6`.
- A save replaces whatever has come to be at the account's name.
- A dispatcher that's suspended past `--silence` stops the trucks that have jobs as silent, though
  their reports may be waiting in its input.
- A signal while the last output is being written kills the program, and complaints that are unread
  5 seconds after the end are dropped.

## What's proved
A proof covers every input, where a test only tries some. The rules below are proved of the
dispatcher's decisions, and each says where its proof stops. Reading reports and printing orders are
only tested, and so is the step from the planner's choice of a job to the list of orders.

These hold whenever it answers a timer, or any report but a send.
- **Clearing.** A lane is cleared only by a report of finishing that lane, and then keeps its time.
  A wide lane takes a report from both trucks of the pair that was last told `go` there. The pass
  ends as "every lane is cleared" when that's so, and never before.
- **Salt.** The work that a truck holds never needs more salt than is on record for it, and each new
  reading that it reports goes on record unless the truck is stopped. No other message changes that
  record, and the planner never offers more.
- **Dry depots.** A report that finishes a refill step makes that depot dry if the truck is under
  half full, and not dry otherwise. No other report or timer changes which are dry. Where trucks are
  then sent is only tested.
- **Radio checks.** A `ready` gets a radio check just when three jobs are on record as unanswered,
  and leaves the truck with no work until it says `copy`. Each new job adds to that count, as does
  each `ready` after which a truck keeps its job, and no `ready`, `ping` or `down` lowers it. That
  progress restarts the count, and that such a truck can't keep the pass open, are only tested.
- **Pairs.** A report is answered with `go` only if it says that one truck has arrived at the lane,
  and the other has already said so and is still waiting for it. The second arrival brings that `go`
  if the truck has reported all its earlier plowing, unless one of the two is stopped for cause, as
  below.
- **Waits, silence and blocked roads.** Each `blocked` and `open` goes on record, and anything that
  a truck says counts as hearing from it. A truck that says `arrived` has its wait timed, or has
  just been told `go`, or is told to stop. After each answer, no truck has waited or been silent on
  a job past its limit, or has a blocked road or a cleared lane still to do. The pass asks to be
  woken no later than any truck's limit. That the command does wake it then is only tested.
- **One lane, one truck.** No lane is in two trucks' hands, unless each is to plow it beside the
  other. The planner never offers a lane that another truck holds.
- **No work is lost.** A truck keeps each lane that it's to plow until it reports that lane or is
  told to stop, and every `stop` is in the pass's answer. A timer, or someone else's message, stops
  a truck only for cause: it's past a limit, its road is blocked, its lane is cleared, or its
  partner no longer has their lane. Whenever a truck, lane, road or depot may have come free, the
  planner is asked in the same answer. That it then finds the work is only tested. The pass is never
  given up while a truck has a job.

These hold whenever it answers a send.
- **Sending.** A send is refused if any reason under "Sending a truck" holds, though that its way
  is open is checked as it runs. If it's carried out, its first order has that truck plow that lane
  and no other, straight after the work that it had, and the planner is asked in the same answer.
  That no send is refused without such a reason, that the complaint names the right one, and that
  the way is a shortest one are only tested.
- **No harm from a send.** No truck is stopped, and each keeps its steps, in their order. The rules
  on salt in hand and on one lane, one truck still hold. No lane, road or depot changes. A send
  that's refused leaves the pass exactly as it was.

These hold when it replays a journal and resumes. That the entries reach the disk, read back, and
give the same pass is only tested. That includes whether the pass was paused or had ended.
- **Replaying.** No entry undoes a clearing or changes its time or trucks, and only a line that was
  heard on the radio can clear a lane. A report clears only the lane that it says is finished. That
  each line is replayed as what it says, so that a send clears nothing, is only tested. The rules on
  salt in hand and on one lane, one truck hold of the replayed jobs too.
- **Resuming.** It keeps the cleared and half-finished lanes and the blocked roads. After a pause or
  a crash, it changes nothing about a truck but when its silence counts from, and keeps the dry
  depots. After any other ending, no truck is checked in or holds work, and no depot is dry.

## What's checked as it runs
Each new assignment is checked to be connected, to use no blocked road, and to plow no lane that's
cleared and no wide lane alone. A bad one would stop the program. It's proved that a truck's work
stays that way afterward, but it's only tested that the planner never offers a bad one. A replay
checks the journal's jobs in the same way, and that the other orders are those that it would give
now. It refuses the journal if they aren't.

## What's only tested
Everything else is only tested. That includes reading maps and reports, one-way streets, the choice
of work, which reports stop their own truck, that the pass finishes, and the account. It also includes
the journal's file, which accounts a resume may replace, the limit on complaints, the timers, pipes
and signals, and which reports are heard or counted at a stop.

**An auditor follows generated passes** from their radio traffic alone. Besides the rules above, it
checks that no job passes over a better priority or leaves work behind except as NOTES.md allows,
that no free truck is left with work it could do, that trucks go to the right depots, and that the
printed account matches what was said. It counts a wide lane as such work only if two trucks in
reach have the salt for it now, and a lane beyond a street with no way back only if NOTES.md lets
the truck go there.

In some of those passes the drivers have mishaps, depots run out, or trucks only ever say `ready`. In
others they say anything at all, don't keep repeating `ready`, and are sent anywhere by the office.
Some are stopped, replayed and resumed along the way. Where every junction is in reach and the salt
lasts, every lane has to be cleared in the end.

**The scenes in src/scenes/** run the whole command on a simulated machine, where it meets kills,
power cuts, and disks that fill, fail or hang.

**The scripts in test/** run the built program on real pipes. They give it a line of 500 MB, flood it
with bad lines, and stop it with reports in hand. They pause and resume a county of 22,752 lanes near
its end, and again after 2,000 sends. They also rehearse 700 trucks on 22,800 lanes, which takes about
11 seconds, and run the first pass above.

To check it all, run `stet prove --thorough` and then `stet test --thorough --scripts`. NOTES.md has
the rules that must always hold, and the finer ones that this page leaves out.
