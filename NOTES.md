# Notes

## Open questions
None.

## Rules that must always hold

### Lanes and jobs
1. A lane counts as cleared only when a truck reports finishing it in that direction, and then it stays cleared.
2. A route is connected, and never goes the wrong way or down a road that's known to be blocked.
3. No lane is in two trucks' hands at once, unless they plow it side by side.
4. No work is lost: what a silent, broken or blocked truck held goes to the others. Freed work and free trucks are matched at once, without another `ready`.
5. A truck that only ever says `ready` can't keep a lane, or keep the pass open, forever.
6. A send takes no work from any truck, and one that's refused changes nothing.

### Wide roads
7. A two-plow road starts only when both trucks have arrived.
8. A truck that waits for its partner is freed within its waiting limit, or on resuming if that passed in the gap.

### Salt
9. No assignment needs more salt than the truck carries.
10. A free truck that's under half full, and lacks the salt for its next lane, is never left standing while it may drive to a depot that isn't dry. Nor is it sent between dry depots forever.

### Stopping and resuming
11. However the dispatcher stops, a working disk loses at most the last second of the journal. A lane cleared before that stays cleared, with its time and trucks, and work that was given or sent before that is still that truck's.
12. Pausing and resuming between any two reports, with the same options and no timer falling due, changes no order, and nothing in the final account but times.
13. A resume never clears a lane that no truck reported, and never replaces an account with one that lacks any of its cleared lanes.
14. Unless the dispatcher is killed, each report that it reads before the pass ends is heard, or is owned up to on standard error.

### Slow disks and noise
15. No order or timer waits for the journal, even if its disk hangs.
16. Memory doesn't grow with the number of bad lines, whether or not anyone reads the complaints.

## Other rules

### Reports
- A report of a cleared lane counts even if it's late, or the lane wasn't that truck's, unless the lane is wide and the truck isn't of its last pair. Whoever holds the lane is then stopped. Any other report that doesn't fit a truck's job stops that truck.
- A report that's repeated straight away is ignored. That goes for the same `refilled` from the next depot too, so that truck's next `ready` there gets `stop: off its route` first, and then the refill again in the same answer.
- A blocked road is shut in both directions, until someone says that it's open.
- Idle distance is the driving that was reported or implied, so it misses what a silent truck drove. A stopped truck's reports imply only the driving that came next in its job.

### Stops and radio checks
- A truck that says `ready` where its job begins is sent the job again, until that calls for a radio check. A send's `job` line counts toward one like any other, and no `then` line does.
- Short of a radio check, a truck keeps its job for as long as it's heard from, if only by a `ping`, a `blocked` or an `open`. A send doesn't count as hearing from it. To take work from one that's stuck, enter `down` in its name.
- A stopped truck is told again at each report until it says `ready`, and keeps the pass open while it's heard moving. One that's down doesn't keep it open, and its `ping` goes unanswered.
- A truck in a radio check is like any other stopped truck, though its `ready` doesn't keep the pass open, and it still owes its `copy` after the crews have gone home. Between its `copy` and its `ready` it's still told `radio check` at each report, and a `copy` in answer is never answered.

### Priority
- A truck crosses the county for a better priority, and drives over lesser lanes without plowing them. But a wide lane is passed over while no partner has salt to spare for it, so lesser lanes may be cleared first.

### Wide roads
- If only one truck finishes a wide lane, a pair does it again. Once that pair has its `go`, the old pair's late reports don't count, even if both finish.
- A truck's waiting limit is `--wait`, plus that again for each time it has waited in vain since its last `go`. After such a wait it gets a job on its own, if there is one.
- A truck whose partner drops out first finishes the wide lane that it's on, and any plowing of its own.
- A truck that still says `arrived` 30 seconds after its `go` has missed it, and is stopped.

### Salt
- A lane's salt is rounded up to a whole kilogram, and a report of more salt than the truck holds when full is ignored.
- A truck goes for salt when it lacks enough for its next lane, or is under half full at a depot that isn't dry or before a trip with no way back. One that's booked as a partner goes first only in the last case. Half is rounded down to a whole kilogram here, but not for a dry depot.
- A truck whose salt is unchanged since its last refill plows what it can, even down a street with no way back. It's sent again only if it's under half full and lacks enough for its next lane, and only to a depot that isn't dry.
- A truck takes the nearest depot that isn't dry, or the nearest of all if those that it may use are dry. It uses one beyond a street with no way back only if it has none left to try on its own side, so it tries a dry one there before it leaves for one that has salt.
- When a depot turns dry, or is no longer dry, jobs already given stand.

### Streets with no way back
- No truck takes such a street, even in passing, until the lanes that it could do and return from there are cleared, including those behind a blocked road. Nor does a truck that has the salt for the street drive it unplowed, unless another truck holds it, so at a wide one it waits for a partner.
- That gives way when the pass would otherwise be given up. Trucks then leave the places where they stand, and pass through others only if no truck would get a job without that.
- A truck that's bound down such a street takes the nearest lane, whatever its priority.
- A send overrides all of these rules, and the truck doesn't load salt first.

### Sends
- A `meet` is unfinished until the truck reports that lane cleared, so a truck that has been told `go` can't be sent yet.
- Other jobs that a send makes possible follow in the same answer. One may book the sent truck as a partner, and further sends to it are then refused until it has finished that `meet`.
- A send that's refused isn't recorded in the journal, and isn't tried again later.

### Complaints and the end of a pass
- A line that's too long gets its complaint when it ends.
- In the 3 seconds after a signal or lost output, further signals are ignored and the pass isn't given up, but a report can still end it. The office's lines count as reports, even an `office end` that isn't reached.
- Reports that have been read but not heard when the pass is given up are counted in a complaint, as at a signal.

### The account
- A save of the account that takes over a minute counts as failed.
- A resume knows an account as this pass's by its digest in the journal, so a copy counts and an edited one doesn't. Since a journal can lose its last entries, a file also counts if it has a name that the pass was saving to, gives the second at which the pass began, and is later than the last account on record for that name.
- A resume compares the account's cleared lanes with the journal's by name alone, so a lane that was cleared again takes the journal's time and trucks.

### The journal
- Starting waits until the journal has been created or read, even if its disk has hung, since a refusal may give no orders. A journal that can't be created, can't be opened for writing or has no whole entry is refused.
- After that, a write that fails is tried again twice a second, with one complaint, and a word when it has caught up. A journal that's removed or cut counts as a failed write. A write that takes over 5 seconds gets a complaint too, and at the end the journal has 5 seconds to catch up.
- Whatever follows the journal's last finished sync may be garbled by a power cut, so it's dropped from the first bad entry on, and its orders are forgotten. A truck that follows a lost order is stopped at its next report that doesn't fit, and a wide lane whose `go` was lost is done again.
