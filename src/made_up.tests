import ./compare { both_counts }

const feeder = Design { bays: 3, rows: 7, tiers: 4, is_plain: false }

expect port_to_starboard(4) == [4, 2, 1, 3]
expect port_to_starboard(5) == [4, 2, 0, 1, 3]

test "a seed decides the ship" {
  expect make_ship(feeder, 1).containers == make_ship(feeder, 1).containers
  expect make_ship(feeder, 1).containers != make_ship(feeder, 2).containers
}

test "the counts agree on a plain ship" (seed: u32) {
  compared = both_counts(make_ship(Design { ..feeder, is_plain: true }, seed), first_port)
  expect compared.lifts.covers.is_empty() and compared.extra.is_empty()
}

test "other ships have extra lifts, in the hold and on deck" {
  var extra = List<Container>()
  for seed in 0..20 {
    extra.append(both_counts(make_ship(feeder, seed), first_port).extra)
  }

  expect extra.any(container => container.position.is_on_deck())
  expect extra.any(container => not container.position.is_on_deck())
}

test "the longest, widest and tallest ships can be numbered" {
  (bays, rows) = each((250, 1), (1, 98), (1, 99))
  expect make_ship(Design { bays, rows, tiers: 9, is_plain: false }, 1).containers.size
    >= 8 * bays * rows
}
