# Notes

## Open questions about the spec
- **May a boat choose again the slot whose reservation has just expired?** We say no, not in the very next cycle, even if every other slot in the window is occupied. A boat can't hear while it transmits, so it doesn't know that slot to be free, and staying would let a clash last forever. So that one slot is left out of the selection window. In crowded simulated harbors, about a third of the times that a boat takes an occupied slot, it knows of nobody else in the one that it has just left. Letting it stay would spare those owners, but would renew a reservation that it said was over.
- **Is a slot free if something was heard in it that couldn't be read?** We say it's occupied for the next cycle, by an unknown owner. Since the spec says "farthest known owner", it's taken only if the window has neither a free slot nor a known owner. If a boat that was heard has also reserved that slot, it counts as that boat's, though the noise may have come from a nearer one. In crowded simulated harbors, 8% of such slots that were taken had a boat at under half the known owner's distance, against 7% of those without noise. They could be taken last instead, but then a nearer known owner would lose its slot.
- **How far away is a slot that several boats share?** We say as far as the nearest of them, since that's the boat that reuse would harm most.
- **Do missed slots count toward the first cycle of listening?** We say yes, since the caller reports them as noise. The boat avoids those slots if it can, but one whose receiver was off for the whole cycle still joins, having heard nothing. Making it wait would take a separate call for a missed slot.

## Rules that must always hold
1. A boat listens for a full cycle before it first transmits.
2. A boat takes an occupied slot only when its selection window has no free one, and then it takes the one whose known owner is farthest away.
3. A boat never holds a slot past the expiry that it announced, so no clash lasts.
4. A boat never falls silent or surprises the others: each report says exactly when its next one comes.
5. Speeding up or turning never makes a boat report less often.
6. Every report fits one slot, and is read just as it was sent. A damaged one is refused.
7. A radio's memory is fixed in size, and nothing that it hears can crash it.

## Other rules that a user would notice
- A change of pace starts with the boat's next report, since that one's slot is already announced. For a moored boat, that's up to 21 seconds away.
- A boat that slows down uses each extra slot once more, to announce that it's giving it up. So a reservation may end before its announced expiry.
- A boat's first report is the only one that isn't announced, so two boats that join together can clash.
- A boat that hears another announce a slot that it holds keeps that slot until it expires, since the other may be reusing it on purpose.
- An owner's distance is from where it was last heard, in any slot.
- The map has room for eight boats in each slot. A ninth makes the slot's owner unknown for as long as that boat announced, even if it leaves early.
- Equally good slots are chosen between at random. The same boat number, seed and inputs always give the same frames.
- A report that has the radio's own boat number is treated like any other.
