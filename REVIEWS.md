# Reviews

## 2027-01-07, after standby

**No bug found.** All of this went through programs that import the package, as a user's would:
- 160,000 pairs of boats against 70-digit arithmetic, with collisions built from their answers, near-parallel courses, the grid's corners, and limits from 0 to the largest Int. Every answer was the nearest whole number, and no warning that was due was missed.
- Fleets of 5 to 600 radios for 40 minutes, with noise, repeated frames, restarts, and changes of pace and standby at each threshold. All 787,000 reports kept to their pace, announced slot and expiry. In each fleet, one boat's choices were worked out again from what it had heard, and all were fair.
- Empty, short, doubled, stuck and 10 MB frames, and 4,095 contacts at one distance in four tasks at once.
- Harbors of 90 to 1,000 boats, README.md's two examples, and its table of arrivals.

### For the owner to decide
The spec, a ticket or the notes allow each of these, but each could hurt a user. The worst are first. Warnings are for 100 m and 300 s.

1. **A warning can clear while the danger is unknown.** A boat is heard 200 m off, heading straight for us at 10 knots, and then goes unheard. The warning ends at 39 seconds, when its estimate passes us, though it may have slowed and still be coming. One that's heard at 1,600 m is a warning, 57 m off, at age 11,999, and is gone in the next slot.
2. **A very near boat may give no warning.** There's none for two tugs 20 m apart and head on at 0.9 knots each, even with ours on standby, though they meet in 22 seconds. There's none for a boat 5 m abeam at our own 10 knots, or one at our very position, since neither is closing. Nor is there one for a boat 150 m off at 10 knots that reports a hard turn toward us.
3. **A stale fix looks fresh.** A boat whose caller stopped calling `set_fix` ten minutes ago is still `:current` to the others, at its old position. So is an old frame that's heard again: one from two minutes before moved a boat from 200 m to 1,000 m, and cleared its warning. Anyone can send a report under any number.
4. **An overloaded harbor can lose near boats too.** README.md's table is for a square of 20 km. With 150 boats at the quickest pace in a square of 300 m, 57% of reports from within 200 m arrived, and a boat 141 m away became `:lost`. With 1,000 moored boats in a square of 2 km, 99.7% arrived, but a boat 197 m away went unheard for over four minutes.
5. **A boat can take a near boat's slot when a free one exists.** If the only free slot is the one that it has just vacated, it moves anyway, even onto a boat 10 m away. It did so at all 8 expiries in 20 minutes. SPEC.md's rule doesn't have this exception, though NOTES.md does.
6. **A radio that has heard nothing still joins.** With every slot missed, and so given to `hear_noise`, it first transmitted in slot 3,061, knowing no one's reservations.
7. **Noise in a far boat's slot doesn't protect it.** In a full window, a slot that a boat 9 km away had reserved was taken first, though the last cycle had only noise there, which could be two near boats.
8. **Two boats with one number never see each other,** and nothing says so. With the same seed too, all 177 of their reports in an hour clashed.
9. **A course of 360 panics in the caller,** as it builds the `Fix`. A compass reading of 359.6 rounds to that, and README.md doesn't give a fix's ranges.
10. **Standby can come too late, and can be left on.** A moored boat's next report was up to 848 slots away, and standby doesn't bring it forward. From 1 knot to under 7, standby doubles the slots that a boat uses, which the ticket didn't ask for. That's the open question in NOTES.md.

NOTES.md says that a warning's limits are compared with the rounded answers, which isn't quite so for the present distance. We make 10 knots on course 0, and a boat at (100, 9) makes 9.9. It shows as closing and 100 m away, yet there's no warning for 100 m and 60 s. It's really 100.4 m away, and the lookout's ticket allows either answer within a meter.

## 2027-01-07, a second look

**No bug found.** This review looked at the simulated harbor, and at what several radios do to each other, through programs that import the package:
- 3.9 million deliveries against exact fractions, with ranges from 0 to the largest, boats at one position or at the grid's edges, and launches and moves during the run. Their 63,905 frames were read by a separate decoder. All agreed.
- 120 boats sailing straight through each other, with ranges of 2 km and 30 km, against their true tracks. At each range, all 34,620 warnings that were clearly due were given, and no distance was 2 m out.
- 20 million frames with 3 to 7 bit flips or four bytes overwritten, of which no changed one was read. Two tugs that kept changing pace and standby for 30 days, and never clashed. All 4,096 boat numbers under six patterns of seeds, with no two schedules alike.
- A release of the package, and of a program that imports it. Optimized, development and Python builds gave the same frames and lookout numbers. JavaScript and wasm builds compile, but weren't run.

### For the owner to decide
These go on from the list above, worst first. The spec or the notes allow each. The first two come from one rule in NOTES.md: a slot with noise is taken only after every known owner's, however near that owner is.

11. **Missing slots, handled as README.md says, sends a boat onto its neighbor's slot.** Two tugs at 10 knots are 50 m apart, alone on the channel. After 15 minutes, boat 0 misses one minute, and calls `hear_noise` for each slot of it. They then clashed in 137 of 500 seeds, for up to 7 minutes after. Without those `hear_noise` calls, it was 2 of 500. Missing just 10 seconds gave 33, against 0. With both moored and seed 367, boat 1 went unheard for 4,046 slots, and so was `:lost` while both radios were working again.
12. **A distant crowd makes two near tugs drown each other.** The tugs are 50 m apart at 10 knots, and 500 boats at the quickest pace are in a square of 2 km, 10 km away. Then 99% of slots are noise to the tugs. In 5 of 10 seeds they took each other's slots, and lost 6% to 33% of each other's reports over 30 minutes. Every loss was a clash between those two, and the crowd drowned none. Moored, and with a crowd of 1,000, one went unheard for two minutes. With a crowd of 200, nothing was lost.
13. **Two boats that join a full harbor together can clash in every report, and not just the first.** Six moored tugs, 20 m apart, were switched on together in the demo's harbor of 300, at (-4000, 0). Two neighbors chose the same slot for each of their first 12 reports, so neither had the other as a contact until over five minutes after switching on. That happened at 1 of 17 berths. In other trials with 150 boats or fewer, every tug heard its neighbors within two minutes.
14. **Our own stale fix hides a collision.** We make 10 knots straight at a stopped boat 400 m away, and our caller stops calling `set_fix`. That boat stays `:current` at 400 m, with no warning for 100 m and 30 s, right through the moment when we'd hit it. Item 3 is about what the others see.
15. **A ninth far owner protects a slot better than a near boat does.** Half of the slots were reserved by a boat 10 m away, and the rest by boats 9 km away. With eight of those in each, the radio took the far slots, and with nine it took the near boat's. That was with made-up frames, several to a slot, so it should be rare.

## What the owner decided
Items 1, 11 and 12 are fixed. So are the boats abeam and at our very position in item 2, and the boat at 100.4 m. A warning still ends when its contact is dropped. Standby keeps its pace at every speed (item 10), and the rest stay as they are. NOTES.md has today's rules.
