# Notes

## Open questions about the spec
None.

## Rules that must always hold
1. A boat listens for a full cycle before it first transmits.
2. A boat never takes a slot that it knows to be reserved while its window has a free one, quiet or not, other than the one that it has just given up. If it must, it takes the one whose known owner is farthest away.
3. A boat never holds a slot past the expiry that it announced, so no clash lasts.
4. A boat never falls silent or surprises the others: each report says exactly when its next one comes.
5. Speeding up or turning never makes a boat report less often.
6. Every report fits one slot, and is read just as it was sent. A damaged one is refused.
7. A radio's memory is fixed in size, and nothing that it hears can crash it. Asking about contacts allocates nothing, and the work in a slot doesn't grow with their number.
8. A contact never looks fresher than it is. Its fix, age and standing follow from the last good report heard from that boat, however long the radio runs.
9. No contact that calls for a warning goes uncounted, or is left out of a list in favor of a later one.
10. The lookout changes nothing that a boat sends: the same number, seed and inputs give the frames that they would without it.
11. A report sent on standby at under 1 knot is followed by the next in under 250 slots.
12. A radio that's never put on standby, and never given noise or a damaged frame, sends the frames that it did before there was standby, given the same number, seed and inputs.
13. Unless both boats are under 1 knot, every contact that's shown within the distance is a warning.
14. While our own fix is unchanged, an overdue or lost contact is a warning if its last report was one when it was heard.

## Other rules that a user would notice

### Slots
- A boat may not choose again, in the very next cycle, the slot whose reservation has just expired, even if every other slot in the window is occupied. It can't hear while it transmits, so staying could let a clash last forever.
- "Occupied" in SPEC.md means reserved. A slot that no boat was heard to reserve is free, even if it had noise or a damaged frame a cycle before. A reserved slot that had noise counts as its owner's.
- A boat takes the first of these that its window has: a free slot that was quiet, a free one that had noise or a damaged frame, the farthest known owner's, and one whose owner is unknown because of a ninth boat.
- A slot that several boats share is as far away as the nearest of them.
- Missed slots count toward the first cycle of listening, so a boat whose receiver was off for all of it still joins.
- A change of pace starts with the boat's next report, since that one's slot is already announced. For a moored boat, that's up to 21 seconds away.
- A boat that slows down uses each extra slot once more, to announce that it's giving it up. So a reservation may end before its announced expiry.
- A boat's first report is the only one that isn't announced, so two boats that join together can clash.
- A boat that hears another announce a slot that it holds keeps that slot until it expires, since the other may be reusing it on purpose.
- An owner's distance is from where it was last heard, in any slot.
- The map has room for eight boats in each slot. A ninth makes the slot's owner unknown for as long as that boat announced, even if it leaves early.
- Equally good slots are chosen between at random. The same boat number, seed and inputs always give the same frames.
- A report that has the radio's own boat number reserves slots like any other, but never makes a contact.

### Standby
- A boat on standby reports 12 times a minute at any speed, and 24 while turning at 30° a minute or more.
- A radio starts off standby, and only its caller changes that. Asking for what's already so changes nothing.
- Going on or off standby is a change of pace, so all that counts is which it is when a report is sent. It doesn't bring a boat's first report forward.
- A report doesn't say whether its boat is on standby, so a stopped boat on standby counts as under 1 knot for warnings.

### The lookout
- Every other boat whose report is read becomes a contact, even during the first cycle, and there's room for all 4,095. Each report replaces that boat's last. Noise and damaged frames never make or refresh one.
- A contact's age is 0 in the slot where it was heard. It's current up to and including the slot that it announced, and then overdue, whatever the reason. It's lost from age 2,400, and dropped at 12,000.
- Dropping a contact doesn't end its reservations.
- A contact, even a lost one, is estimated to have gone straight along its course at its speed for its age, whatever its rate of turn. That may be beyond the area that a report can name.
- Our own latest fix is where we are now, however long ago it was set.
- A contact is closing if its distance is shrinking now, so one that's exactly at its nearest isn't. If it isn't closing, its least distance is the present one, at 0 seconds.
- A contact that's shown within the distance asked about is a warning at 0 seconds, closing or not. One that's farther is a warning if it will come within that distance in the time asked about. There's none when both boats are under 1 knot.
- A current contact is judged by its estimate alone. If an overdue or lost one gives no warning by its estimate, it's judged again as though its last report had only just been heard, against our latest fix. A warning from that has those seconds, but shows the contact as it is now.
- Answers are rounded to the nearest meter and second, and a warning's limits are compared with those. So a boat that just misses the distance, by under half a meter, is warned of for when it's nearest.
- Contacts are listed nearest first and warnings soonest first, by the whole numbers shown and then by lower boat number. The caller's room gets as many from the front as fit, any of it that's left over is emptied, and the count is of them all.
