# Reviews

## 2027-01-09, at b8d798f
**No bug found.** These were tried on the built program:
- 2,500 random passes against a separate model of the drivers, with blocked roads, breakdowns,
  14,719 sends carried out, 106,110 refused and 57,198 pauses. Each send was refused just when
  README.md says, and otherwise took a shortest way. The orders were those of a pass that never
  paused, and the account had the right lane count and idle distance.
- 150 passes of random reports, with limits of a few milliseconds, kills, and other limits at each
  resume. Every journal replayed, and gave the saved account unless the run was killed.
- 6,000 rehearsals on random maps. All ended, and those with every junction in reach were cleared.
- Eight counties of about 22,800 lanes, with one-way spurs, a town with no depot, or trucks too small
  for most lanes. The slowest rehearsal took 13 s. Kills during a flood of sends or reports lost
  under 0.1 s of the journal.
- A terminal, a socket, closed and full outputs, `nohup`, the orders piped back in, links, one file
  named twice, a journal that's cut or moved, and names such as `to`, `send` and `東`.

### For the owner to decide
README.md or NOTES.md allows each of these, but each could hurt. The worst is first.
1. **A resume can wipe out the only record of cleared lanes, without a word.** With `--journal` and
   `--account`, move the journal away, report two lanes cleared, end the input and move it back. That
   run complains and exits with 3, and its account has both lanes. `--resume` with the same options
   then replaces that account with one that says `Cleared: 0 lanes`, and gives no complaint. So does
   a journal that was cut short after the pass. Should it refuse, or keep the fuller account?
2. **Any stop cancels a send, and the office gets no complaint.** On examples/valley.map, say
   `Ada ready Yard 600`, `office send Ada Pond to Cabins`, `office blocked Bridge` and
   `Ada ready Yard 600`. Ada is stopped, and her new job leaves out Pond, though Quarry is open. The
   ticket asks for that, but the office may believe that help is on its way. Should it be told?
3. **The trucks at hand may all be refused.** On that map, once Ada and Bo have both said `ready` at
   Yard with 600 kg, each has a `meet`, so neither can be sent. A truck is also refused if its job
   leaves it too little salt, as in NOTES.md's open question: give Ada a capacity of 150 kg, and the
   send above is refused though Pond takes only 72. Should a send be able to displace other work?
4. **A send can strand a truck, with no warning.** A county's only truck was sent past a one-way
   ramp. It drove the ramp unplowed, and the pass was given up with that and two lanes behind it
   under snow. Should the office be told when there's no way back?
5. **The two traps that README.md gives in bold under "The map" are real.** At a fork, a truck took a
   dead end of 100 m and left a priority 1 town. A truck with 350 of 600 kg got nothing at its depot,
   and left two 400 kg lanes without trying the second depot. Should `check` warn of such maps?
