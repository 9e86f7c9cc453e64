# harborradio

A radio layer with which tugs share their positions on one channel, with nobody in charge. Each boat listens, maps the slots that others have reserved, and announces its own choices inside its reports. The package has the radio itself, and a simulated harbor to run radios in.

## Using it

    stet add path/to/harborradio tugs/harborradio

A `Radio` has no clock or antenna of its own. Call `next_slot` as each slot begins. If it returns a frame, send that, and otherwise pass what you receive to `hear`.

```stet
import tugs/harborradio { Fix, Position, Radio }
import tugs/harborradio/channel { slots_per_cycle }

fn main() {
  var ada = Radio.new(1, Fix { position: Position { east: 0, north: 0 } }, 7)
  var bea = Radio.new(2, Fix { position: Position { east: 800, north: -150 }, speed: 45 }, 7)

  for _ in 0..2 * slots_per_cycle {
    match (ada.next_slot(), bea.next_slot()) {
      (none, none) => {}
      (some(frame), none) => pass_on(frame, edit bea)
      (none, some(frame)) => pass_on(frame, edit ada)
      (some(_), some(_)) => {}  // They clashed, and neither can tell.
    }
  }
}

fn pass_on(frame: [u8], edit radio: Radio) {
  // A damaged frame has already been noted as noise, so it's safe to carry on.
  report = radio.hear(frame) catch _ { return }
  Console.print("tug {radio.boat} sees tug {report.boat} at {report.fix.position.east} m east")
}
```

| Call | What it does |
|-|-|
| `Radio.new(boat, fix, seed)` | Switches a radio on. Each boat needs its own number, from 0 to 4095. |
| `set_fix(fix)` | Updates the position in meters, the speed in tenths of a knot, the course and the rate of turn. |
| `next_slot()` | Begins a slot, and returns the frame to send in it, if any. |
| `hear(bytes)` | Takes in a frame and returns its report, or fails if it's damaged. |
| `hear_noise()` | Records a signal that gave no frame. |

The radio tells time by counting calls, so never skip one. For a slot that you missed, call `next_slot`, drop any frame, and call `hear_noise`.

For a whole fleet, use `Harbor` in `tugs/harborradio/harbor`, which models range and collisions. demo/main.stet uses it to follow one tug through a job, and then to crowd the harbor:

    stet build demo/main.stet -o tmp/demo && tmp/demo

## The channel

- A cycle is one minute, of 2,400 slots. A report is 16 bytes with its checksum, laid out as report.stet describes. Boats have to agree on when slots begin, but not on their numbers.
- A boat reports 3 times a minute under 1 knot, 6 times under 7 knots, and otherwise 12 times. Turning at 30° a minute or more doubles that.
- Each report's slot is chosen in a window of 50, and kept for a random 3 to 8 cycles. The report says how many of those are left, and how many slots ahead the boat's next report is.
- A window with no free slot gives up its farthest known owner's. So as a harbor fills, boats lose their distant neighbors first. These are the demo's shares of reports that arrive, where 100 boats use every slot:

| Boats | 0-1 km | 1-3 km | 3-10 km | Farther |
|-:|-:|-:|-:|-:|
| 90 | 100.0% | 100.0% | 100.0% | 99.9% |
| 150 | 99.9% | 97.4% | 60.6% | 37.9% |
| 300 | 99.8% | 83.2% | 18.9% | 3.3% |

A radio is about 42 KB. With a report in every slot, it takes about 40 ns a slot (bench/main.stet).

## What's proved

These hold however the boat moves and whatever it hears.

- A boat is silent for its first full cycle, and sends its first report within 850 slots after that.
- It takes a slot that its map shows as occupied only if the window has no free one, and then no known owner there is farther away. The slot that it has just vacated doesn't count as part of the window. Keeping the map up to date and measuring distances are only tested.
- It never holds a slot past the announced expiry: if it uses a slot in two cycles running, it announces fewer cycles left the second time, and after announcing 0 it's silent there in the next cycle.
- Each report has the boat's latest fix, and the next one comes exactly in the slot that it announces, less than 50 slots later than its pace calls for.
- More speed or a harder turn never gives a slower pace. The thresholds, and that the pace rises at all, are only tested.
- A frame fits one slot at 9,600 bits a second, and is read back as the report that was sent.
- A radio never panics, and `next_slot`, `hear` and `hear_noise` never allocate.

## What's only tested

- Damaged frames are refused, including each flip of one or two bits in a sample.
- The map never shows a slot as free while a boat that it heard still holds it.
- Expiries are staggered, and a boat that slows down hands back its extra slots within a cycle.
- Clashes break up after a cold start and when two fleets meet, and close boats still hear each other in an overloaded harbor. Those depend on chance, and on the simulated channel.
- The simulated harbor itself, with up to 4,096 boats.
