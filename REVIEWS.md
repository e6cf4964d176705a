# Reviews

## 2027-01-09, at b8d798f
**No bug found.** These were tried on the built program:
- 2,500 random passes against a separate model of the drivers, with blocked roads, breakdowns,
  14,719 sends carried out, 106,110 refused and 57,198 pauses. Each send was refused just when
  README.md says, and otherwise took a shortest way. The orders were those of a pass that never
  paused, and the account had the right lane count and idle distance.
- 150 passes of random reports, with limits of a few milliseconds, kills, and other limits at each
  resume. Every journal replayed, and gave the saved account unless the run was killed.
- 6,000 rehearsals on random maps. All ended, and those with every junction in reach were cleared.
- Eight counties of about 22,800 lanes, with one-way spurs, a town with no depot, or trucks too small
  for most lanes. The slowest rehearsal took 13 s. Kills during a flood of sends or reports lost
  under 0.1 s of the journal.
- A terminal, a socket, closed and full outputs, `nohup`, the orders piped back in, links, one file
  named twice, a journal that's cut or moved, and names such as `to`, `send` and `東`.

### For the owner to decide
README.md or NOTES.md allows each of these, but each could hurt. The worst is first.
1. **A resume can wipe out the only record of cleared lanes, without a word.** With `--journal` and
   `--account`, move the journal away, report two lanes cleared, end the input and move it back. That
   run complains and exits with 3, and its account has both lanes. `--resume` with the same options
   then replaces that account with one that says `Cleared: 0 lanes`, and gives no complaint. So does
   a journal that was cut short after the pass. Should it refuse, or keep the fuller account?
2. **Any stop cancels a send, and the office gets no complaint.** On examples/valley.map, say
   `Ada ready Yard 600`, `office send Ada Pond to Cabins`, `office blocked Bridge` and
   `Ada ready Yard 600`. Ada is stopped, and her new job leaves out Pond, though Quarry is open. The
   ticket asks for that, but the office may believe that help is on its way. Should it be told?
3. **The trucks at hand may all be refused.** On that map, once Ada and Bo have both said `ready` at
   Yard with 600 kg, each has a `meet`, so neither can be sent. A truck is also refused if its job
   leaves it too little salt, as in NOTES.md's open question: give Ada a capacity of 150 kg, and the
   send above is refused though Pond takes only 72. Should a send be able to displace other work?
4. **A send can strand a truck, with no warning.** A county's only truck was sent past a one-way
   ramp. It drove the ramp unplowed, and the pass was given up with that and two lanes behind it
   under snow. Should the office be told when there's no way back?
5. **The two traps that README.md gives in bold under "The map" are real.** At a fork, a truck took a
   dead end of 100 m and left a priority 1 town. A truck with 350 of 600 kg got nothing at its depot,
   and left two 400 kg lanes without trying the second depot. Should `check` warn of such maps?

## 2027-01-09, at 8de60f3
This one looked where the first didn't, and **found three bugs.** None broke a rule on salt, pairs or
clearing. These were tried on the built program:
- 30,000 rehearsals on small maps with many one-way and wide roads. None of the 18,202 that were given
  up left a lane that its free trucks could still have reached and salted, even by way of a depot.
- Counties of 22,800 lanes with 1 to 1,000 trucks, all wide roads, a priority for each road, or
  `--trouble 25`. Also a grid of one-way streets alone, and a single road of 3,000 parts.
- Time limits from 1us to 999999d with a resume after each, odd file names, both outputs in one file,
  the save after a minute, floods of noise, and lines cut short.
- Files overwritten during a pass, signals with reports waiting, and a dispatcher that's suspended.

### Bugs
1. **A journal that's overwritten during the pass is lost without a complaint.** Copying a longer
   file over it does that, as does rewriting it in place with CR LF endings.

       (echo 'Ada ready Yard 600'; yes 'Ada ping' | head -200) |
         plow dispatch examples/valley.map --journal old
       (echo 'Ada ready Yard 600'; echo 'Ada cleared Bridge to Square 552'; sleep 1; cp old j
        echo 'Ada cleared Bridge to Mill 504'; sleep 1) | plow dispatch examples/valley.map --journal j

   NOTES.md says that a journal that's replaced counts as a failed write, so the second run should
   complain and exit with 3, as it does with `mv` for `cp`. It says nothing, reports a pause with two
   lanes cleared, and exits with 1. Then `--resume` and `account` both refuse the journal, with
   `it's damaged at line 5`, so the office learns too late that the pass can't go on.
2. **A large fleet makes a rehearsal take minutes, and can delay reports by seconds.** This prints a
   county of 22,800 lanes, or 8,000 km, with the number of trucks that it's given:

       import sys
       print("salt 60")
       for a in range(76):
           kind = "1 wide" if a % 20 == 10 else "2" if a % 5 == 0 else "3"
           for b in range(75):
               print(f"road H{a}_{b} J{a}_{b} J{a}_{b+1} 350 {kind}")
               print(f"road V{a}_{b} J{b}_{a} J{b+1}_{a} 350 {kind}")
       for j in ("19_19", "19_57", "57_19", "57_57"): print(f"depot J{j}")
       for t in range(int(sys.argv[1])): print(f"truck T{t} 6000")

   In a release build, `rehearse --radio` took 1.3 s with 60 trucks, 11 s with 250, 134 s with 500
   and 451 s with 700. Seconds should do, since the last has only three times the reports of the
   first. No document limits the fleet, and 700 trucks is one for each 11 km of lane.

   `dispatch` shows it late in a pass. With 700 trucks checked in and little left to hand out, it
   answered about 80 `ready` lines a second. A `cleared` that came behind 600 of them was still
   unheard after 3 s, and a pause then lost it, as in the third question below.
3. **After the same `refilled` from the next depot, `ready` gets a stop.** This one is slight. The map
   has `salt 100`, `road A Yard Barn 1000 1`, depots at both ends and `truck Ada 600`. Say
   `Ada ready Yard 0`, `Ada refilled 0`, `Ada refilled 0` (now at Barn) and `Ada ready Barn 0`.
   NOTES.md says that she's "told to refill again at its next `ready`". She's told
   `stop: off its route`, though she kept to it, and gets the refill only after a second `ready`.

### For the owner to decide
No document rules these out, but each could hurt. The worst is first.
1. **One blocked road can keep trucks idle for as long as any other has work.** Yard is joined to Mill
   by the two-way Drive and the one-way Gate, and priority 1 roads lie beyond Mill. Say
   `Cy ready Mill 600`, `office blocked Drive`, `Ada ready Yard 600` and `Bo ready Yard 600`. Ada and
   Bo get nothing while Cy has a job, however far past `--give-up`. They wait for Drive, though they
   could come back to it as soon as it opened. Should a blocked road hold trucks in that case?
2. **Freed work goes to the first free truck in the map, however far off it is.** Cy broke down at a
   priority 1 street, where Bo stood free. Ada got it, with 30 km to drive. Should the nearest go?
3. **A pause drops reports that were read but not yet answered, without a word.** With 500 trucks,
   SIGTERM just after a burst of 1,500 reports left 72 in the journal and none in the pipe. Any lane
   that the rest had cleared would be plowed again. Should it answer them first, or say how many?
4. **A salt reading that wobbles can keep the pass open.** With every depot dry, a truck that said
   `refilled 100` and then `ready Yard 99` was told to refill there 20 times running, well past
   `--give-up`. Should so small a change count as "unchanged"?
5. **A last line that's cut short is believed.** If the gateway dies partway through
   `Ada refilled 600`, the end of input makes it `Ada refilled 6`. The depot is then dry, in the journal
   too. Should a line with no ending be ignored?
6. **A save replaces whatever is at the account's name.** A file that was moved there during the pass
   was overwritten, and so was another pass's account. Should a save check first, as a resume does?
7. **A dispatcher that's suspended for longer than `--silence` stops every truck that has a job,**
   though their pings are waiting in its input. Should it read those first, or excuse the gap?
8. **Some extremes are costly.** Noise with line endings takes memory even if standard error is a file
   or /dev/null: 150 MB for 500 MB of random bytes, and 1.3 GB in 2.5 s of `yes junk`. With `salt 0`,
   one priority and the largest `--stretch`, a rehearsal of 22,800 lanes hadn't ended after 240 s.
