# Reviews

## 2027-01-07, after standby

**No bug found.** All of this went through programs that import the package, as a user's would:
- 160,000 pairs of boats against 70-digit arithmetic, with collisions built from their answers, near-parallel courses, the grid's corners, and limits from 0 to the largest Int. Every answer was the nearest whole number, and no warning that was due was missed.
- Fleets of 5 to 600 radios for 40 minutes, with noise, repeated frames, restarts, and changes of pace and standby at each threshold. All 787,000 reports kept to their pace, announced slot and expiry. In each fleet, one boat's choices were worked out again from what it had heard, and all were fair.
- Empty, short, doubled, stuck and 10 MB frames, and 4,095 contacts at one distance in four tasks at once.
- Harbors of 90 to 1,000 boats, README.md's two examples, and its table of arrivals.

### For the owner to decide
The spec, a ticket or the notes allow each of these, but each could hurt a user. The worst are first. Warnings are for 100 m and 300 s.

1. **A warning can clear while the danger is unknown.** A boat is heard 200 m off, heading straight for us at 10 knots, and then goes unheard. The warning ends at 39 seconds, when its estimate passes us, though it may have slowed and still be coming. One that's heard at 1,600 m is a warning, 57 m off, at age 11,999, and is gone in the next slot.
2. **A very near boat may give no warning.** There's none for two tugs 20 m apart and head on at 0.9 knots each, even with ours on standby, though they meet in 22 seconds. There's none for a boat 5 m abeam at our own 10 knots, or one at our very position, since neither is closing. Nor is there one for a boat 150 m off at 10 knots that reports a hard turn toward us.
3. **A stale fix looks fresh.** A boat whose caller stopped calling `set_fix` ten minutes ago is still `:current` to the others, at its old position. So is an old frame that's heard again: one from two minutes before moved a boat from 200 m to 1,000 m, and cleared its warning. Anyone can send a report under any number.
4. **An overloaded harbor can lose near boats too.** README.md's table is for a square of 20 km. With 150 boats at the quickest pace in a square of 300 m, 57% of reports from within 200 m arrived, and a boat 141 m away became `:lost`. With 1,000 moored boats in a square of 2 km, 99.7% arrived, but a boat 197 m away went unheard for over four minutes.
5. **A boat can take a near boat's slot when a free one exists.** If the only free slot is the one that it has just vacated, it moves anyway, even onto a boat 10 m away. It did so at all 8 expiries in 20 minutes. SPEC.md's rule doesn't have this exception, though NOTES.md does.
6. **A radio that has heard nothing still joins.** With every slot missed, and so given to `hear_noise`, it first transmitted in slot 3,061, knowing no one's reservations.
7. **Noise in a far boat's slot doesn't protect it.** In a full window, a slot that a boat 9 km away had reserved was taken first, though the last cycle had only noise there, which could be two near boats.
8. **Two boats with one number never see each other,** and nothing says so. With the same seed too, all 177 of their reports in an hour clashed.
9. **A course of 360 panics in the caller,** as it builds the `Fix`. A compass reading of 359.6 rounds to that, and README.md doesn't give a fix's ranges.
10. **Standby can come too late, and can be left on.** A moored boat's next report was up to 848 slots away, and standby doesn't bring it forward. From 1 knot to under 7, standby doubles the slots that a boat uses, which the ticket didn't ask for. That's the open question in NOTES.md.

NOTES.md says that a warning's limits are compared with the rounded answers, which isn't quite so for the present distance. We make 10 knots on course 0, and a boat at (100, 9) makes 9.9. It shows as closing and 100 m away, yet there's no warning for 100 m and 60 s. It's really 100.4 m away, and the lookout's ticket allows either answer within a meter.
