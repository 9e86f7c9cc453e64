# harborradio

This package lets tugs share their positions on one radio channel, with no base station and nobody in charge. Each boat works out for itself when to transmit, keeps track of the boats that it hears, and can warn its skipper of those that will come too near.

The package decides what to send and when, and your program supplies the clock and the antenna. It also has a simulated harbor, so that you can try a fleet of radios without either.

## How it works

- Time is cut into **slots** of 25 ms, and one boat can transmit in each. Boats have to agree on when slots begin, but not on their numbers. If two transmit in the same slot, they **clash**, and a listener may get only **noise**.
- A **cycle** is one minute, or 2,400 slots. Each slot comes around again in every cycle.
- A **fix** is a boat's position, speed, course and rate of turn. A **report** has the boat's number and its fix, and is sent in one slot as a **frame** of 16 bytes.
- A report also makes **reservations**. It says for how many more cycles the boat will keep this slot, and how many slots ahead its next report is. A slot is **free** if no boat was heard to reserve it.
- A boat's **pace** is how often it reports, which rises as it speeds up or turns.

A new radio listens for a full cycle, to learn which slots are reserved. It then chooses a slot for each report from a **window** of 50, and keeps it for a random 3 to 8 cycles. Reservations expire at different times, and a boat always moves to another slot when its own does, so two boats that clash without knowing it soon part.

A boat takes a free slot that was quiet a cycle before if it can, and otherwise a free one that had noise or a damaged frame. If its window has no free slot, it takes the one whose known owner is farthest away. So as a harbor fills, boats lose their distant neighbors first.

## Running a radio

Make a program, and add this package to it:

    stet new tugboat tool empty
    cd tugboat
    stet add path/to/harborradio tugs/harborradio

Call `next_slot` as each slot begins. If it returns a frame, send that, and otherwise pass what you receive to `hear`. This program runs two radios for two minutes, and carries their frames from one to the other. Put it in src/main.stet, and run `stet run src/main.stet`.

```stet
import tugs/harborradio { Fix, Position, Radio }
import tugs/harborradio/channel { slots_per_cycle }

fn main() {
  var ada = Radio.new(1, Fix { position: Position { east: 0, north: 0 } }, 7)
  var bea = Radio.new(2, Fix { position: Position { east: 800, north: -150 }, speed: 45 }, 7)

  for _ in 0..2 * slots_per_cycle {
    match (ada.next_slot(), bea.next_slot()) {
      (none, none) => {}
      (some(frame), none) => pass_on(frame, edit bea)
      (none, some(frame)) => pass_on(frame, edit ada)
      (some(_), some(_)) => {}  // They clashed, and neither can tell.
    }
  }
}

fn pass_on(frame: [u8], edit radio: Radio) {
  // A damaged frame has already been noted as noise, so it's safe to carry on.
  report = radio.hear(frame) catch _ { return }
  Console.print("tug {radio.boat} sees tug {report.boat} at {report.fix.position.east} m east")
}
```

Both tugs spend the first minute listening, so all of this comes from the second. Tug 2 is under way, and reports more often than tug 1.

```text
tug 2 sees tug 1 at 0 m east
tug 1 sees tug 2 at 800 m east
tug 1 sees tug 2 at 800 m east
tug 2 sees tug 1 at 0 m east
tug 1 sees tug 2 at 800 m east
tug 1 sees tug 2 at 800 m east
tug 2 sees tug 1 at 0 m east
tug 1 sees tug 2 at 800 m east
```

| Call | What it does |
|-|-|
| `Radio.new(boat, fix, seed)` | It switches a radio on. Each boat needs its own number, from 0 to 4095. The seed is for its random choices, and boats may share one. |
| `set_fix(fix)` | It sets the fix that the boat reports from now on. |
| `set_standby(is_on_standby)` | It puts the boat on standby, which is described below, or takes it off. The field `is_on_standby` says which it is. |
| `next_slot()` | It begins a slot, and returns the frame to send in it, if any. |
| `hear(bytes)` | It takes in a frame and returns its report, or fails if the frame is damaged. |
| `hear_noise()` | It records a signal that gave no frame. |

The radio tells time by counting calls of `next_slot`, so never skip one. For a slot that you missed, call `next_slot`, drop any frame, and call `hear_noise`. A missed slot still counts toward the first cycle of listening, so create the radio once your receiver is working.

### A fix

| Field | Unit | Range |
|-|-|-|
| `position.east`, `position.north` | meters from an origin that the fleet agrees on | -1,048,576 to 1,048,575 |
| `speed` | tenths of a knot | 0 to 511 |
| `course` | degrees clockwise from north | 0 to 359 |
| `turn_rate` | degrees a minute, and negative to port | -1,024 to 1,023 |

The last three are 0 if you leave them out. Your program panics if it builds a `Fix` outside these ranges, so **a course of 360 must be given as 0.**

### Pace and standby

A boat reports 3 times a minute under 1 knot, 6 times under 7 knots, and otherwise 12 times. A stopped tug that's about to move can go on **standby**, and then reports 12 times a minute at any speed. Turning at 30° a minute or more doubles any of those, so the quickest pace is 24.

A change of pace starts with the boat's next report, whose slot is already announced. For a moored boat that can be 21 seconds away, so ask for standby ahead of time. The boat stays on standby until you take it off, even once it's under way. A report doesn't say whether its boat is on standby.

## Keeping a lookout

Every other boat that a radio hears becomes a **contact**, and a **warning** names one that is or will be too near. To get a list of either, you supply the room for it. You get as many from the front as fit, with a count of them all, and room that's left over is set to none.

```stet
import tugs/harborradio { Fix, Position, Radio, Report, Warning }

fn main() {
  var radio = Radio.new(1, Fix { position: Position { east: 0, north: 0 }, speed: 100 }, 7)

  // This stands in for a frame from tug 8, which is heading west across our bow.
  crossing = Fix { position: Position { east: 1000, north: 1100 }, speed: 100, course: 270 }
  _ = radio.next_slot()
  _ = radio.hear(Report { boat: 8, fix: crossing, cycles_left: 3, next_in: 200 }.encode())

  // Who will be within 100 m in the next 300 s?
  var room: [Warning?; 4] = [none; 4]
  count = radio.warnings(100, 300, edit room)
  for entry in room {
    warning = entry else break
    contact = warning.contact
    Console.print("tug {contact.boat} ({contact.standing}): 100 m in {warning.seconds} s")
  }

  if count > room.size { Console.print("and {count - room.size} more") }
}
```

It prints this:

```text
tug 8 (current): 100 m in 194 s
```

**Warnings assume straight courses, and can't cover a boat that isn't heard.** A boat that turns or changes speed is misplaced until its next report, and one that's out of range, switched off or always drowned out is never a contact. Your own position is the latest `set_fix`, so keep that up to date.

| Call | What it gives |
|-|-|
| `contact(boat)` | It gives that boat's `Contact`, or none. |
| `contacts(edit room)` | It lists the contacts, nearest first. |
| `warnings(meters, seconds, edit room)` | It lists the contacts that are within that distance, or will be within that time, soonest first. Each `Warning` has its `contact`, and the `seconds` until it's within the distance. That's 0 if its `distance` is at most `meters`, closing or not. There's no warning when both boats are under 1 knot, even on standby. |

| A contact's field | What it says |
|-|-|
| `boat`, `fix`, `age` | These are its number, its last reported fix, and the slots since that was heard. |
| `standing` | It's `:current` through the slot that it announced for its next report, then `:overdue`, and `:lost` from age 2,400. It's dropped at age 12,000. |
| `estimate` | This is where it is now, if it has held its course and speed. |
| `distance`, `is_closing` | These say how far that is from you, and whether the distance is shrinking. |
| `least_distance`, `seconds_to_least` | These say how near it will come, and when. If it isn't closing, they're its distance now and 0. |

A boat that goes unheard may have slowed, and still be coming when its estimate has passed you. So if an overdue or lost contact gives no warning by its estimate, it's judged again as though its last report had only just been heard, against your latest fix. A warning from that has those `seconds`, which don't count down, while its `contact` keeps its true age, standing, estimate and distances. A current contact is judged by its estimate alone.

**Such a warning may be for a boat that has long passed, and it ends when the contact is dropped,** five minutes after it was last heard. That doesn't mean that the boat is clear. It's listed by its `seconds` like any other, so it can come ahead of a current boat's.

Answers are rounded to whole meters and seconds, and ties in a list go to the lower boat number.

## Simulating a harbor

`Harbor`, in `tugs/harborradio/harbor`, runs a whole fleet of radios, and models range and clashes. It has `set_fix` and `set_standby` for each boat. The demo uses it to follow one tug through a job, to warn two tugs on crossing courses, and then to crowd the harbor. Run it from this package's folder:

    stet build demo/main.stet -o tmp/demo && tmp/demo

It ends with the shares of reports that arrive, by the distance between the boats:

```text
boats    0-1 km    1-3 km   3-10 km   farther
   50    100.0%    100.0%    100.0%    100.0%
   90    100.0%    100.0%    100.0%     99.9%
  150    100.0%     96.4%     59.2%     39.2%
  300     99.8%     82.7%     18.8%      4.1%
```

## Limits

- That table is for boats at the quickest pace in a square of 20 km, where 100 boats use every slot. A small, overloaded harbor loses near boats' reports too.
- Nothing announces a boat's first report, so two boats that join together can clash. If the harbor is full, they may not hear each other for minutes.
- Two boats with one number never see each other, and nothing says so.
- A repeated or forged frame is believed. The checksum only guards against damage.

## Size and speed

A radio is about 197 KB. With a report in every slot, it takes about 35 to 40 ns a slot, depending on the machine (bench/main.stet). That doesn't grow with the number of contacts, since each slot looks at just one of them, and each report at one more. A list uses 32 KB of stack. Listing all 4,095 boats as contacts and again as warnings takes about 0.8 ms in all (test/full_lookout.stet).

## What's proved

The compiler proves that these hold however the boat moves, whenever it goes on or off standby, and whatever it hears.

**When a boat transmits**
- It's silent for its first full cycle, and sends its first report within 850 slots after that.
- It never holds a slot past the announced expiry: if it uses a slot in two cycles running, it announces fewer cycles left the second time, and after announcing 0 it's silent there in the next cycle.
- Each report has the boat's number and latest fix, and the next one comes exactly in the slot that it announces.

**Which slot it takes**
- If it announces that it's keeping a slot, it uses that slot in the next cycle. It may then give it up early.
- It takes a reserved slot only if the window has no free one, quiet or not, and then no slot there has a farther known owner. It takes a noisy free slot only if there's no quiet one. The exception to both is the slot that it has just given up, which it won't take in the next cycle even if that's the only free one.
- It counts a slot as free exactly when no boat that it heard still has it reserved, and as quiet exactly when there was also no noise or damaged frame in it a cycle before. Everything that the radio was given to hear counts, from the moment that it was switched on.
- A slot's known owner is the nearest of the boats that have it reserved, measured from where each was last heard, in any slot, to where this boat is now.

**How often it reports**
- The paces and their thresholds are those above. More speed or a harder turn never gives a slower pace, on standby or off, and nor does going on standby. For a boat that isn't on standby, reaching 1 knot, 7 knots or 30° a minute at least doubles it.
- The gap after a report is within 49 slots of what the pace calls for, such as 751 to 849 at 3 a minute. It may be shorter for a cycle after the boat's last report at a quicker pace.
- A report that's sent on standby is followed by the next in under 250 slots.
- A new radio isn't on standby. Only `set_standby` changes that, and it changes nothing else in the radio.

**The lookout**
- A contact's fix, age and standing are just what the last good report from that boat calls for, however long the radio runs. There's a contact exactly when another boat's report was read in the last 12,000 slots.
- A list's count is of all the boats that belong in it. The room has the first of those, once each, in order of the meters or seconds shown.
- If either boat makes at least 1 knot, a contact whose `distance` is at most yours is a warning at 0 seconds, closing or not. At those speeds, a farther one is warned of if its `least_distance` is at most your distance, and its `seconds_to_least` is under your time.
- While your own fix is unchanged, an overdue or lost contact is a warning if its last report was one when it was heard, for the same distance and time.
- A contact whose `least_distance` is over your distance is warned of only if it's overdue or lost, and its last report, taken as just heard, would bring it within that distance.
- There's never a warning when both boats are under 1 knot, and none shows more seconds than you asked about.
- No frame depends on a radio's contacts.

These rules take the lookout's numbers as given. **It's only tested that distances, times and `is_closing` are right,** and that includes a warning's `seconds`. So it's also only tested that the first warning is really the soonest, that none comes too early, and that you're warned of a boat which comes within your distance in time but is nearest later.

**Frames and memory**
- A frame fits one slot at 9,600 bits a second, and is read back as the report that was sent.
- A frame is refused if it has the wrong size, or if just one of its bytes has changed. Wider damage could get past the checksum.
- A radio never panics, and none of its nine calls allocates. That doesn't cover your own code, which panics if it builds a `Fix` that's out of range.

### Where the proofs stop
- They're about one radio and what it's given. A boat that it never heard may be using a slot that it thinks free, and an owner may have moved since it was heard. The caller has to call `next_slot` once in every slot.
- A contact's age is the time since its report was heard. The fix in that report may be older, if the other boat hasn't kept it up to date.
- If more than eight boats have reserved one slot at once, it may count as occupied by an unknown owner, until the extra boats' announced expiry, even if they leave early. It's then taken last. So it may be passed over, but it's never wrongly thought free, or farther than it is.
- A slot is judged when it's chosen, which is in the report before, or for the first report, just before its window opens. What's heard after that doesn't move it.
- They assume the claims of Stet's own libraries, which supply the checksum and the random numbers. The compiler checks allocation in this package's native build, and not in an importer's.

## What's only tested

- A sample frame is refused with any two of its bits flipped, and an impossible field is refused under a good checksum.
- A frame has the layout that report.stet describes.
- Six long runs with no noise or standby give the very frames that were recorded for them. Noise in all of their free slots changes none, and a radio that misses every slot sends what one that hears nothing does.
- Standby changes no frame at 10 knots, or if it's put on and taken off again between two reports.
- Estimates, distances, times and whether a boat is closing agree with a plain version with 200-bit numbers. The code uses floats, and treats a gap of under a ten-trillionth of the distance as none. So a boat that close to its nearest point isn't closing, and one that dips only that far inside a warning's distance is timed as just touching it.
- A window has all of its 50 slots to choose from, a slot is kept for 3 to 8 cycles, expiries are staggered, and equally good slots are chosen evenly.
- Clashes break up after a cold start and when two fleets meet, and close boats still hear each other in an overloaded harbor. Two tugs 50 m apart get at least 99% of each other's reports with a crowd 10 km away (test/distant_crowd.stet), and clash in at most 10 of 500 seeds after one misses a minute (test/missed_minute.stet). Those depend on chance, and on the simulated channel.
- The simulated harbor agrees with a plain version of the channel, and runs with up to 4,096 boats. It checks at run time that each frame which a radio made can be read, and that `set_fix` and `set_standby` name a boat that was launched.

## Working on the package

Run `stet prove --thorough` to check the proofs, and `stet test --thorough --scripts` to run the tests. NOTES.md has the rules that must always hold, and some finer ones that aren't given here.

- The running code is in the top folder, and harborradio.stet is the place to start. A claim about one function is written in that function or beside it.
- The laws about a radio's whole life are in laws/. They say when a boat transmits (transmit_times.stet), which slot it takes (slot_choice.stet and reservations.stet) and what its contacts show (contacts.stet). Their lemmas are in laws/lemmas/, and the prover saves its long searches in proofs/found/.
- A module's tests are beside it, and the long runs are scripts in test/. They build their fixes and reports with test/samples.stet.
