// Runs both counts on a series of made-up ships, at their first port.
import ./call { Call }
import ./compare { Comparison, Counts }
import ./made_up { Design }

pub data PastLastSeed {}
pub data ShipTally { seed: Int, on_board: Size, leaving: Size, counts: Counts }

// Each comparison goes to `show` as soon as it's made, with its seed, and only its tally is kept.
pub fn run<E>(
  design: Design,
  first_seed: u32,
  ships: u32,
  show: fn(Int, Comparison) fails E,
) -> List<ShipTally> {
  last_seed = Int(first_seed) + ships - 1
  if last_seed > u32.max_value() { fail PastLastSeed {} }

  var tallies = List<ShipTally>()
  for seed in Int(first_seed)..=last_seed {
    call = Call(made_up.make_ship(design, seed), made_up.first_port)
    compared = compare.both_counts(call)
    show(seed, compared)
    tallies.push(ShipTally {
      seed,
      on_board: call.arriving.containers.size,
      leaving: compared.bill.unloading.cargo.size,
      counts: compared.counts(),
    })
  }

  tallies
}
