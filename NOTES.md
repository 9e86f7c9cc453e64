# Notes

## Rules that must always hold
1. A boat listens for a full cycle before it first transmits.
2. A boat takes the first of these that its window has: a free slot that was quiet a cycle before, a free one that had noise or a damaged frame, the farthest known owner's, and one whose owner is unknown because of a ninth boat. "Occupied" in SPEC.md means reserved, so noise neither occupies a free slot nor frees a reserved one. The exception is the slot that the boat has just given up, which it never takes in the very next cycle. It can't hear while it transmits, so staying could let a clash last forever.
3. A boat never holds a slot past the expiry that it announced, so no clash lasts.
4. A boat never falls silent or surprises the others: each report says exactly when its next one comes.
5. Speeding up or turning never makes a boat report less often.
6. A report sent on standby at under 1 knot is followed by the next in under 250 slots.
7. Every report fits one slot, and is read just as it was sent. A damaged one is refused.
8. A radio's memory is fixed in size, and nothing that it hears can crash it. Asking about contacts allocates nothing, and the work in a slot doesn't grow with their number.
9. The same boat number, seed and inputs always give the same frames, and no frame depends on the lookout.
10. A contact never looks fresher than it is. Its fix, age and standing follow from the last good report heard from that boat, however long the radio runs.
11. Unless both boats are under 1 knot, every contact that's shown within the distance is a warning.
12. While our own fix is unchanged, an overdue or lost contact is a warning if its last report was one when it was heard.
13. No contact that calls for a warning goes uncounted, or is left out of a list in favor of a later one.

## Other rules that a user would notice

### Slots and pace
- All that counts for a boat's pace is its fix and standby when a report is sent. Neither brings its first report forward.
- A boat that slows down uses each extra slot once more, to announce that it's giving it up.
- A boat that hears another announce a slot that it holds keeps that slot until it expires, since the other may be reusing it on purpose.
- A report that has the radio's own boat number reserves slots like any other.

### The lookout
- A boat becomes a contact even while the radio is in its first cycle, and there's room for all 4,095.
- A contact's age is 0 in the slot where it was heard. It's overdue after the slot that it announced whatever the reason, even if we were transmitting then.
- Dropping a contact doesn't end its reservations.
- A contact's estimate ignores its rate of turn, goes on once it's lost, and may be beyond the area that a report can name.
- A warning's limits are compared with the rounded answers. So a boat that just misses the distance, by under half a meter, is warned of for when it's nearest.
