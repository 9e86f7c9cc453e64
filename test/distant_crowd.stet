// Two tugs are 50 m apart, and a crowd 10 km away turns nearly every other slot into noise. The
// tugs should go on hearing each other.

import parallel
import random

import harborradio/channel { slots_per_cycle }
import harborradio/harbor { Harbor }

import ./samples { fix_at, quickest_at }

const crowd = 500
const seeds = 10
const least_share = 0.99

data TooFewArrived { seed: Int }

// Returns the share of the reports between the tugs that arrive, from minute 10 to minute 40.
fn share_that_arrives(seed: Int) -> F64 {
  var harbor = Harbor.new(30_000, seed), rng = random.new(seed)
  ada = harbor.launch(fix_at(0, 0, speed: 100))
  bea = harbor.launch(fix_at(50, 0, speed: 100))
  for _ in 0..crowd {
    _ = harbor.launch(quickest_at(rng.between(9000, 11_000), rng.between(-1000, 1000)))
  }

  for _ in 0..10 * slots_per_cycle {
    harbor.next_slot(_ => {})
  }

  tugs = [ada, bea]
  var sent = 0, received = 0
  for _ in 0..30 * slots_per_cycle {
    harbor.next_slot(delivery => if tugs.has(delivery.from) and tugs.has(delivery.to) {
      sent += 1
      received += Int(delivery.was_received)
    })
  }

  F64(received) / F64(sent)
}

fn main() {
  shares = parallel.filled_by(seeds, seed => share_that_arrives(seed))
  percents = shares.map(share => "{(100.0 * share).to_fixed(1)}%")
  Console.print("the tugs' reports that arrived, by seed: {percents.join(" ")}")
  for seed, share in shares {
    if not (share >= least_share) { fail TooFewArrived { seed } }
  }
}
