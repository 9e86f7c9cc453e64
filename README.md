# harborradio

A radio layer with which tugs share their positions on one channel, with nobody in charge. Each boat listens, maps the slots that others have reserved, and announces its own choices inside its reports. It also keeps a lookout for the boats around it. The package has the radio itself, and a simulated harbor to run radios in.

## Using it

    stet add path/to/harborradio tugs/harborradio

A `Radio` has no clock or antenna of its own. Call `next_slot` as each slot begins. If it returns a frame, send that, and otherwise pass what you receive to `hear`.

```stet
import tugs/harborradio { Fix, Position, Radio }
import tugs/harborradio/channel { slots_per_cycle }

fn main() {
  var ada = Radio.new(1, Fix { position: Position { east: 0, north: 0 } }, 7)
  var bea = Radio.new(2, Fix { position: Position { east: 800, north: -150 }, speed: 45 }, 7)

  for _ in 0..2 * slots_per_cycle {
    match (ada.next_slot(), bea.next_slot()) {
      (none, none) => {}
      (some(frame), none) => pass_on(frame, edit bea)
      (none, some(frame)) => pass_on(frame, edit ada)
      (some(_), some(_)) => {}  // They clashed, and neither can tell.
    }
  }
}

fn pass_on(frame: [u8], edit radio: Radio) {
  // A damaged frame has already been noted as noise, so it's safe to carry on.
  report = radio.hear(frame) catch _ { return }
  Console.print("tug {radio.boat} sees tug {report.boat} at {report.fix.position.east} m east")
}
```

| Call | What it does |
|-|-|
| `Radio.new(boat, fix, seed)` | Switches a radio on. Each boat needs its own number, from 0 to 4095. |
| `set_fix(fix)` | Updates the position in meters, the speed in tenths of a knot, the course and the rate of turn. |
| `set_standby(is_on_standby)` | Puts the boat on standby, or takes it off. The field `is_on_standby` says which it is. |
| `next_slot()` | Begins a slot, and returns the frame to send in it, if any. |
| `hear(bytes)` | Takes in a frame and returns its report, or fails if it's damaged. |
| `hear_noise()` | Records a signal that gave no frame. |

The radio tells time by counting calls, so never skip one. For a slot that you missed, call `next_slot`, drop any frame, and call `hear_noise`. A missed slot still counts toward the first cycle of listening, so create the radio once your receiver is working.

A stopped tug that's about to move can go on standby, so that it isn't taken for moored. That starts with its next report, which can be 21 seconds away, so ask ahead of time. It stays on standby until you take it off, even once it's under way.

For a whole fleet, use `Harbor` in `tugs/harborradio/harbor`, which models range and collisions, and has `set_fix` and `set_standby` for each boat. demo/main.stet uses it to follow one tug through a job, to warn two tugs on crossing courses, and then to crowd the harbor:

    stet build demo/main.stet -o tmp/demo && tmp/demo

## Keeping a lookout

Every other boat that a radio hears becomes a contact. You supply the room for a list, and get as many from the front as fit, with a count of them all. Room that's left over is set to none.

```stet
import tugs/harborradio { Fix, Position, Radio, Report, Warning }

fn main() {
  var radio = Radio.new(1, Fix { position: Position { east: 0, north: 0 }, speed: 100 }, 7)
  crossing = Fix { position: Position { east: 1000, north: 1100 }, speed: 100, course: 270 }
  _ = radio.next_slot()
  _ = radio.hear(Report { boat: 8, fix: crossing, cycles_left: 3, next_in: 200 }.encode())

  // Who will be within 100 m in the next 300 s? This prints "tug 8 (current): 100 m in 194 s".
  var room: [Warning?; 4] = [none; 4]
  count = radio.warnings(100, 300, edit room)
  for entry in room {
    warning = entry else break
    contact = warning.contact
    Console.print("tug {contact.boat} ({contact.standing}): 100 m in {warning.seconds} s")
  }

  if count > room.size { Console.print("and {count - room.size} more") }
}
```

**Warnings assume straight courses, and can't cover a boat that isn't heard.** A boat that turns or changes speed is misplaced until its next report, and one that's out of range, switched off or always drowned out is never a contact. Your own position is the latest `set_fix`, so keep that up to date.

| Call | What it gives |
|-|-|
| `contact(boat)` | That boat's `Contact`, or none. |
| `contacts(edit room)` | The contacts, nearest first. |
| `warnings(meters, seconds, edit room)` | The contacts that are within that distance, or will be within that time, soonest first. Each `Warning` has its `contact`, and the `seconds` until it's within the distance. That's 0 if its `distance` is at most `meters`, closing or not. There's none when both boats are under 1 knot, even on standby. |

| A contact's | Is |
|-|-|
| `boat`, `fix`, `age` | Its number, its last reported fix, and the slots since that was heard. |
| `standing` | `:current` through the slot that it announced for its next report, then `:overdue`, and `:lost` from age 2,400. It's dropped at age 12,000. |
| `estimate` | Where it is now, if it has held its course and speed. |
| `distance`, `is_closing` | How far that is from you, and whether that's shrinking. |
| `least_distance`, `seconds_to_least` | The nearest that it will come, and when. If it isn't closing, those are its distance now and 0. |

A boat that goes unheard may have slowed, and still be coming when its estimate has passed you. So if an overdue or lost contact gives no warning by its estimate, it's judged again as though its last report had only just been heard, against your latest fix. A warning from that has those `seconds`, which don't count down, while its `contact` keeps its true age, standing, estimate and distances. A current contact is judged by its estimate alone.

**Such a warning may be for a boat that has long passed, and it ends when the contact is dropped,** five minutes after it was last heard. That doesn't mean that the boat is clear. It's listed by its `seconds` like any other, so it can come ahead of a current boat's.

Answers are rounded to whole meters and seconds, and ties in a list go to the lower boat number.

## The channel

- A cycle is one minute, of 2,400 slots. A report is 16 bytes with its checksum, laid out as report.stet describes. Boats have to agree on when slots begin, but not on their numbers.
- A boat reports 3 times a minute under 1 knot, 6 times under 7 knots, and otherwise 12 times. On standby it reports 12 times at any speed, so it doesn't report less as it moves off. Turning at 30° a minute or more doubles any of those. A report doesn't say whether its boat is on standby.
- Each report's slot is chosen in a window of 50, and kept for a random 3 to 8 cycles. The report says how many of those are left, and how many slots ahead the boat's next report is.
- A slot is free if no boat was heard to reserve it. A boat takes a free one that was quiet a cycle before if it can, and otherwise one that had noise or a damaged frame.
- A window with no free slot gives up its farthest known owner's, and a slot that boats share is as far as the nearest of them. So as a harbor fills, boats lose their distant neighbors first. These are the demo's shares of reports that arrive, where 100 boats use every slot:

| Boats | 0-1 km | 1-3 km | 3-10 km | Farther |
|-:|-:|-:|-:|-:|
| 90 | 100.0% | 100.0% | 100.0% | 99.9% |
| 150 | 100.0% | 96.4% | 59.2% | 39.2% |
| 300 | 99.8% | 82.7% | 18.8% | 4.1% |

A radio is about 195 KB. With a report in every slot, it takes about 45 ns a slot (bench/main.stet). That doesn't grow with the number of contacts, since each slot looks at just one of them, and each report at one more. A list uses 32 KB of stack, and takes about half a millisecond for all 4,095 boats (test/full_lookout.stet).

## What's proved

These hold however the boat moves, whenever it goes on or off standby, and whatever it hears. The laws about a radio's whole life are in laws/.

**When a boat transmits**
- It's silent for its first full cycle, and sends its first report within 850 slots after that.
- It never holds a slot past the announced expiry: if it uses a slot in two cycles running, it announces fewer cycles left the second time, and after announcing 0 it's silent there in the next cycle.
- Each report has the boat's number and latest fix, and the next one comes exactly in the slot that it announces.

**Which slot it takes**
- If it announces that it's keeping a slot, it uses that slot in the next cycle. It may then give it up early.
- It takes a reserved slot only if the window has no free one, quiet or not, and then no slot there has a farther known owner. It takes a noisy free slot only if there's no quiet one. The exception to both is the slot that it has just given up, which it won't take in the next cycle even if that's the only free one.
- It counts a slot as free exactly when no boat that it heard still has it reserved, and as quiet exactly when there was also no noise or damaged frame in it a cycle before. Everything that the radio was given to hear counts, from the moment that it was switched on (laws/reservations.stet).
- A slot's known owner is the nearest of the boats that have it reserved, measured from where each was last heard to where this boat is now.

**How often it reports**
- The paces and their thresholds are those above. More speed or a harder turn never gives a slower pace, on standby or off, and nor does going on standby. For a boat that isn't on standby, reaching 1 knot, 7 knots or 30° a minute at least doubles it.
- The gap after a report is within 49 slots of what the pace calls for, such as 751 to 849 at 3 a minute. It may be shorter for a cycle after the boat's last report at a quicker pace.
- A report that's sent on standby is followed by the next in under 250 slots.
- A new radio isn't on standby. Only `set_standby` changes that, and it changes nothing else in the radio.

**The lookout**
- A contact's fix, age and standing are just what the last good report from that boat calls for, however long the radio runs. There's a contact exactly when another boat's report was read in the last 12,000 slots.
- A list's count is of all the boats that belong in it. The room has the first of those, once each, in order of the meters or seconds shown.
- If either boat makes at least 1 knot, a contact whose `distance` is at most yours is a warning at 0 seconds, closing or not. At those speeds, a farther one is warned of if its `least_distance` is at most your distance, and its `seconds_to_least` is under your time.
- While your own fix is unchanged, an overdue or lost contact is a warning if its last report was one when it was heard, for the same distance and time.
- A contact whose `least_distance` is over your distance is warned of only if it's overdue or lost, and its last report, taken as just heard, would bring it within that distance.
- There's never a warning when both boats are under 1 knot, and none shows more seconds than you asked about.
- No frame depends on a radio's contacts.

These rules take the lookout's numbers as given. **It's only tested that distances, times and `is_closing` are right,** and that includes a warning's `seconds`. So it's also only tested that the first warning is really the soonest, that none comes too early, and that you're warned of a boat which comes within your distance in time but is nearest later.

**Frames and memory**
- A frame fits one slot at 9,600 bits a second, and is read back as the report that was sent.
- A frame is refused if it has the wrong size, or if just one of its bytes has changed. Wider damage could get past the checksum.
- A radio never panics, and none of its nine calls allocates. But your own code panics if it builds a `Fix` outside the ranges in fix.stet, such as one with a course of 360.

### Where the proofs stop
- They're about one radio and what it's given. A boat that it never heard may be using a slot that it thinks free, and an owner may have moved since it was heard. The caller has to call `next_slot` once in every slot.
- A contact's age is the time since its report was heard. The fix in that report may be older, if the other boat hasn't kept it up to date.
- If more than eight boats have reserved one slot at once, it may count as occupied by an unknown owner, until the extra boats' announced expiry. It's then taken last. So it may be passed over, but it's never wrongly thought free, or farther than it is.
- A slot is judged when it's chosen, which is in the report before, or for the first report, just before its window opens. What's heard after that doesn't move it.
- They assume the claims of Stet's own libraries, which supply the checksum and the random numbers. The compiler checks allocation in this package's native build, and not in an importer's.

## What's only tested

- A sample frame is refused with any two of its bits flipped, and an impossible field is refused under a good checksum.
- A frame has the layout that report.stet describes.
- Six long runs with no noise or standby give the very frames that were recorded for them. Noise in all of their free slots changes none.
- Standby changes no frame at 10 knots, or if it's put on and taken off again between two reports.
- Estimates, distances, times and whether a boat is closing, against a plain version with 200-bit numbers. The code uses floats, and treats a gap of under a ten-trillionth of the distance as none. So a boat that close to its nearest point isn't closing, and one that dips only that far inside a warning's distance is timed as just touching it.
- A window has all of its 50 slots to choose from, a slot is kept for 3 to 8 cycles, expiries are staggered, and equally good slots are chosen evenly.
- Clashes break up after a cold start and when two fleets meet, and close boats still hear each other in an overloaded harbor. Two tugs 50 m apart get at least 99% of each other's reports with a crowd 10 km away (test/distant_crowd.stet), and clash in at most 10 of 500 seeds after one misses a minute (test/missed_minute.stet). Those depend on chance, and on the simulated channel.
- The simulated harbor itself, against a plain version of the channel, and with up to 4,096 boats. It checks at run time that each frame which a radio made can be read, and that `set_fix` and `set_standby` name a boat that was launched.
