# Notes

## Open questions
None.

## Rules that must always hold
1. A lane counts as cleared only when a truck reports finishing it in that direction, and then it stays cleared.
2. No assignment needs more salt than the truck carries.
3. A two-plow road starts only when both trucks have arrived.
4. A truck that waits for its partner is freed within its waiting limit, or on resuming if that passed in the gap.
5. A route is connected, and never goes the wrong way or down a road that's known to be blocked.
6. No lane is in two trucks' hands at once, unless they plow it side by side.
7. No work is lost: what a silent, broken or blocked truck held goes to the others. Freed work and free trucks are matched at once, without another `ready`.
8. A free truck that's under half full, and lacks the salt for its next lane, is never left standing while it may drive to a depot that isn't dry. Nor is it sent between dry depots forever.
9. A truck that only ever says `ready` can't keep a lane, or keep the pass open, forever.
10. However the dispatcher stops, a working disk loses at most the last second of the journal. A lane cleared before that stays cleared, with its time and trucks, and resuming never clears a lane that no truck reported.
11. Pausing and resuming between any two reports, with the same options and no timer falling due, changes no order, and nothing in the final account but times.
12. No order or timer waits for the journal, even if its disk hangs.
13. A send takes no work from any truck, and one that's refused changes nothing.
14. Work that was sent is still that truck's after a pause or crash, like any other job.
15. A resume never replaces an account with one that lacks any of its cleared lanes.
16. Unless the dispatcher is killed, each report that it reads before the pass ends is heard, or is owned up to on standard error.
17. Memory doesn't grow with the number of bad lines, whether or not anyone reads the complaints.

## Other rules
- Priority comes before distance. A truck crosses the county for a better priority, and drives over lesser lanes without plowing them.
- A run without `--resume` begins with every lane uncleared, and the account's file is the record of the old one.
- Each direction of a wide road is one lane, and takes a report from both trucks. If only one finishes, a pair does it again.
- A stopped pair's late reports don't clear a wide lane once another pair has been told `go` there, even if both of the old pair finish.
- A report of a cleared lane counts even if it's late, or the lane wasn't that truck's, unless the lane is wide and the truck isn't of its last pair. Whoever holds the lane is then stopped.
- Any other report that doesn't fit a truck's job stops that truck. A report that's repeated straight away is ignored.
- A stopped truck is told again at each report until it says `ready`, and keeps the pass open while it's heard moving. One that's down doesn't keep it open, and its `ping` goes unanswered.
- A truck that says `ready` where its job begins is sent the job again, until that calls for a radio check. `then` lines don't count toward one.
- A truck in a radio check is otherwise like any stopped truck, though its `ready` doesn't keep the pass open. Between its `copy` and its `ready` it's still told `radio check` at each report, and a `copy` in answer is never answered.
- Short of a radio check, a truck keeps its job for as long as it's heard from, if only by a `ping`, a `blocked` or an `open`. To take work from one that's stuck, enter `down` in its name.
- A truck's waiting limit is `--wait`, plus that again for each time it has waited in vain since its last `go`. After such a wait it gets a job on its own, if there is one.
- A truck whose partner drops out first finishes the wide lane that it's on, and any plowing of its own.
- A truck that still says `arrived` 30 seconds after its `go` has missed it, and is stopped.
- A wide lane is passed over while no partner has salt to spare for it, so lesser lanes may be cleared first.
- A truck goes for salt when it lacks enough for its next lane, or is under half full at a depot that isn't dry or before a trip with no way back. A truck that's booked as a partner goes first only in the last case. Half is rounded down to a whole kilogram here, but not for a dry depot.
- It takes the nearest depot that isn't dry, or the nearest of all if those that it may use are dry. It uses one beyond a street with no way back only if it has none left to try on its own side.
- A truck whose salt is unchanged since its last refill plows what it can. It's sent again only if it's under half full and lacks enough for its next lane, and only to a depot that isn't dry.
- A refill that leaves a truck at least half full doesn't make the depot dry, even if it gave nothing. So a lane that takes over half a load can remain while another depot has salt.
- A truck tries a dry depot on its own side before it leaves for good, even for one that has salt. One that has just had a short load takes a street with no way back if it has the salt for it, without visiting a second depot.
- During a pass, only a refill step of a truck's job makes a depot dry or not, and jobs already given stand. The same `refilled` twice running is a repeat, even from the next depot, so that truck's next `ready` there gets `stop: off its route` first, and then the refill again in the same answer.
- No truck takes a street with no way back, even in passing, until the lanes that it could do and return from there are cleared. Those behind a blocked road count.
- A truck that has the salt for such a street doesn't drive it unplowed, unless another truck holds it. At a wide one it waits for a partner.
- Those two rules give way when the pass would otherwise be given up. Trucks then leave the places where they stand, and pass through others only if no truck would get a job without that.
- A truck that's bound down a street with no way back takes the nearest lane, whatever its priority. At a fork of such streets it takes the nearest, even a dead end.
- A send overrides all the rules on streets with no way back, so the truck doesn't load salt first, and may leave work behind that no other can reach.
- A send is refused unless the truck's salt covers both the work that it holds and the lane. The office can send another truck, or this one once it has refilled.
- A `meet` is unfinished until the truck reports that lane cleared, so a truck that has been told `go` can't be sent yet.
- A send doesn't count as hearing from the truck, and its `job` line counts toward a radio check like any other.
- Other jobs that a send makes possible follow in the same answer. One may book the sent truck as a partner, and further sends to it are then refused until it has finished that `meet`.
- A blocked road is shut in both directions, until someone says that it's open.
- Idle distance is the driving that was reported or implied, so it misses what a silent truck drove. A stopped truck's reports imply only the driving that came next in its job.
- A save of the account that takes over a minute counts as failed. Complaints that nobody has read 5 seconds after the end are dropped.
- Trucks talk to the command by lines of text, as README.md describes. A line that's too long gets its complaint when it ends.
- Checking each new assignment as the program runs is enough, and a bad one stops the program.
- A lane's salt is rounded up to a whole kilogram, and a report of more salt than the truck holds when full is ignored.
- Only the office can say `end`, and what's said after it isn't heard.
- In the 3 seconds after a signal or lost output, further signals are ignored and the pass isn't given up, but a report can still end it. The office's lines count as reports, even an `office end` that isn't reached.
- Reports that have been read but not heard when the pass is given up are counted in a complaint, as at a signal.
- The one complaint about a partly read line is kept, however many others are waiting.
- Starting waits until the journal has been created or read, even if its disk has hung, since a refusal may give no orders. Nothing waits for it after that.
- An account is known as this pass's by its digest in the journal, so a copy counts and an edited one doesn't. Since a journal can lose its last entries, a file also counts if it has a name that the pass was saving to, gives the second at which the pass began, and is later than the last account on record for that name.
- A resume compares the account's cleared lanes with the journal's by name alone, so a lane that was cleared again takes the journal's time and trucks.
- A send that's refused isn't recorded in the journal, and isn't tried again later.
- A journal that can't be created, or opened for writing, is a refusal. After that, a failed write is tried again twice a second, with one complaint, and a word when it has caught up. A write that takes over 5 seconds gets a complaint too, and at the end the journal has 5 seconds to catch up.
- A journal that's removed or cut during the pass counts as a failed write, like one that's moved or overwritten.
- Whatever follows the journal's last finished sync may be garbled by a power cut, so it's dropped from the first bad entry on. A journal with no whole entry is refused.
- Orders whose entries were lost are forgotten. A truck that follows one is stopped at its next report that doesn't fit, and a wide lane whose `go` was lost is done again.
- When the crews have gone home, a truck that owed a `copy` still owes it.
