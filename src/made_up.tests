import ./call { Call }
import ./compare { both_counts }

const feeder = Design { bays: 3, rows: 7, tiers: 4, is_plain: false }

expect port_to_starboard(4) == [4, 2, 1, 3]
expect port_to_starboard(5) == [4, 2, 0, 1, 3]

test "a seed decides the ship" {
  expect make_ship(feeder, 1).containers == make_ship(feeder, 1).containers
  expect make_ship(feeder, 1).containers != make_ship(feeder, 2).containers
}

test "the counts agree on a plain ship" (seed: u32) {
  compared = both_counts(Call(make_ship(Design { ..feeder, is_plain: true }, seed), first_port))
  expect compared.bill.covers.is_empty() and compared.extra.is_empty()
}

test "ships that aren't plain have extra lifts, in the hold and on deck" {
  var extra = List<Container>()
  for seed in 0..20 {
    extra.append(both_counts(Call(make_ship(feeder, seed), first_port)).extra)
  }

  expect extra.any(container => container.position.is_on_deck(80))
  expect extra.any(container => not container.position.is_on_deck(80))
}

test "the longest, widest and tallest ships can be numbered" {
  (bays, rows) = each((250, 1), (1, 98), (1, 99))
  expect make_ship(Design { bays, rows, tiers: 9, is_plain: false }, 1).containers.size
    >= 8 * bays * rows
}

test "a made-up ship could be stowed" (seed: u32, tiers: Tiers, is_plain: Bool) {
  expect_stowable(Design { ..feeder, tiers, is_plain }, seed)
}

test "the smallest, longest and widest made-up ships could be stowed" {
  (bays, rows) = each((1, 1), (250, 1), (1, 98), (1, 99))
  expect_stowable(Design { bays, rows, tiers: each(1, 9), is_plain: false }, 1)
}

// This uses none of the stower's constants or helpers, so that it can't share their mistakes.
fn expect_stowable(design: Design, seed: Int) {
  made = make_ship(design, seed)
  hatches = expect_covered_once(made, design)
  places = Set.of(made.containers.map(container => container.position))
  for place in places {
    long_bay = place.bay / 4 * 4 + 2
    expect place.bay % 4 != 0 and hatches.has((long_bay, place.row))

    floor = if place.tier >= 80 { 82 } else { 2 }
    expect place.tier % 2 == 0 and floor <= place.tier < floor + 2 * design.tiers
    if place.tier > floor { expect is_supported(place, places, design.is_plain) }
  }
}

// A box stands on one of its own length. Unless the ship is plain, a long box may stand on two
// short ones instead.
fn is_supported(place: Position, places: Set<Position>, is_plain: Bool) -> Bool {
  below = Position { ..place, tier: place.tier - 2 }
  if places.has(below) { return true }

  not is_plain
    and place.bay % 2 == 0
    and places.has(Position { ..below, bay: place.bay - 1 })
    and places.has(Position { ..below, bay: place.bay + 1 })
}

// Each row of each long bay has one cover. Returns those bays and rows.
fn expect_covered_once(made: Ship, design: Design) -> Set<(Int, Int)> {
  first_row = 1 - design.rows % 2
  var hatches = Set<(Int, Int)>()
  for cover in made.covers {
    bay = cover.first_bay
    expect cover.last_bay == bay and bay % 4 == 2 and bay < 4 * design.bays
    for row in cover.rows {
      expect first_row <= row < first_row + design.rows
      expect not hatches.has((bay, row))
      hatches.add((bay, row))
    }
  }

  expect hatches.size == design.bays * design.rows
  hatches
}
