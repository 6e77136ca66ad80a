import random
import sim
import tasks
import ./count
import ./position { Position }
import ./ship { Ship }
import ./small_ships { SmallBox, SmallCover, SmallDeck, parse_ship, small_ship }
import ./small_voyages { SmallTrip, small_voyage }

fn mixed_stack() -> Ship {
  parse_ship("box X 010182 HERE\nbox SHORT 010184 ON\nbox LONG 020186 ON")
}

test "the extra lifts are those that the old count missed" {
  comparison = both_counts(Call(mixed_stack(), "HERE"))
  expect comparison.old_count == 1
  expect comparison.extra.map(container => container.id) == ["LONG"]
}

// One stack on deck, from the bottom up. It's all for HERE, and the boxes that are named are kept.
fn stack_keeping(kept: [Text]) -> Call {
  var ship = Ship(80)
  for (id, tier) in [("LOW", 82), ("MIDDLE", 84), ("TOP", 86)] {
    position = Position { bay: 1, row: 1, tier }
    ship.add_container(Container { id, position, destination: "HERE", is_kept: kept.has(id) })
  }

  Call(ship, "HERE")
}

test "neither count clears a way to a kept box" {
  compared = both_counts(stack_keeping(["LOW", "MIDDLE", "TOP"]))
  expect compared.bill.unloading.cargo.is_empty()
  expect compared.bill.restows.is_empty() and compared.old_count == 0
}

test "both counts bill a kept box just if it's in the way of cargo that does leave" {
  compared = both_counts(stack_keeping(["LOW", "TOP"]))
  expect compared.bill.unloading.cargo.map(container => container.id) == ["MIDDLE"]
  expect compared.bill.restows.map(container => container.id) == ["TOP"]
  expect compared.old_count == 1
}

test "an impossible answer from Go isn't reported as a count" {
  sim.allow_panics(1)
  OldModule.restows.answer_next(["SHORT", each("SHORT", "X", "STRANGER")])
  expect tasks.isolated(
    () => both_counts(Call(mixed_stack(), "HERE")).old_count
  ) fails tasks.StopReport { .. }
}

test "Go bills just what's straight above the cargo" (
  boxes: List<SmallBox>,
  covers: List<SmallCover>,
  deck: SmallDeck,
) {
  expect_old_rule(small_ship(boxes, covers, deck))
}

// Small ships have only the first few bays and rows.
test "Go tells apart stacks whose numbers look alike, all over the ship" (seed: u32) {
  var ship = Ship(80), rng = random.new(seed)
  for bay in [1, 10, 101, 110, 257, 998] {
    for row in [0, 1, 10, 11, 99] {
      for tier in [99, 1, 80, 10, 79] {
        ship.add_container(Container {
          id: "B{ship.containers.size}",
          position: Position { bay, row, tier },
          destination: if rng.chance(0.2) { "HERE" } else { "HERE2" },
        })
      }
    }
  }

  expect_old_rule(ship)
}

fn expect_old_rule(ship: Ship) {
  straight_above = ship.containers.filter(
    upper => upper.destination != "HERE" and ship.containers.any(lower => {
      lower.destination == "HERE"
        and lower.position.bay == upper.position.bay
        and lower.position.row == upper.position.row
        and lower.position.tier < upper.position.tier
    })
  )
  expect old_restows(Call(ship, "HERE")) == straight_above.map(container => container.id)
  expect both_counts(Call(ship, "HERE")).old_count == straight_above.size
}

test "both counts agree on deck stacks of equal-length boxes when no hatch needs opening" (
  boxes: List<SmallBox>,
  covers: List<SmallCover>,
  deck: SmallDeck,
  is_row_long: [Bool; 3],
) {
  plain = boxes.filter(box => {
    if box.level >= 0 { (box.bay % 2 == 0) == is_row_long[box.row] } else { not box.is_leaving }
  })

  ship = small_ship(plain, covers, deck)
  expect old_restows(Call(ship, "HERE"))
    == count.lifts(ship, :unloading("HERE")).restows.map(container => container.id)
}

test "both counts agree on a plain stack, while its neighbors mix lengths and open a hatch" {
  ship = parse_ship("""
    cover SHUT 02 01,03
    box HOLD 010102 ON
    box X 020182 HERE
    box PLAIN 020184 ON
    box Y 010382 HERE
    box MIXED 020384 ON
    cover OPEN 02 02,04
    box Z 020202 HERE
    box CARRIED 020482 ON
    """)
  compared = both_counts(Call(ship, "HERE"))
  expect old_restows(Call(ship, "HERE")) == ["PLAIN"]
  expect compared.bill.restows.map(container => container.id) == ["PLAIN", "MIXED", "CARRIED"]
  expect compared.extra.map(container => container.id) == ["MIXED", "CARRIED"]
}

test "an extra lift on deck is over a box of another length, or a cover that's lifted" (
  boxes: [SmallBox; 12],
  deck: SmallDeck,
) {
  ship = small_ship(
    boxes,
    [
      SmallCover { bays: (1, 3), rows: [0, 1] },
      SmallCover { bays: (1, 3), rows: [2] },
      SmallCover { bays: (5, 6), rows: [0] },
      SmallCover { bays: (5, 6), rows: [1, 2] },
    ],
    deck,
  )
  compared = both_counts(Call(ship, "HERE"))
  for place in compared.extra.map(container => container.position) {
    if place.tier < deck { continue }
    is_mixed = ship.containers.any(lower => {
      lower.position.row == place.row
        and (lower.position.bay - place.bay).abs() == 1
        and deck <= lower.position.tier < place.tier
    })

    is_opened = compared.bill.covers.any(cover => {
      cover.rows.has(place.row) and cover.first_bay - 1 <= place.bay <= cover.last_bay + 1
    })

    expect is_mixed or is_opened
  }
}

test "with no cover, a deck stack is in the way of a hold that doesn't line up with it" {
  ship = parse_ship("box X {each("010102", "040102")} HERE\nbox DECK 020182 ON")
  expect both_counts(Call(ship, "HERE")).extra.map(container => container.id) == ["DECK"]
}

test "at a call, Go bills just what stays straight above leaving cargo or a load" (
  trips: [SmallTrip; 24],
  covers: List<SmallCover>,
  deck: SmallDeck,
) {
  voyage = small_voyage(trips, covers, deck)
  for index in 0..3 {
    call = Call.of_voyage(voyage, index)
    leaving =
      call.arriving.containers.filter(box => box.destination == call.here and not box.is_kept)
    straight_above = call.arriving.containers.filter(
      upper => not leaving.has(upper) and voyage.manifest.boxes_and_loads().any(lower => {
        (leaving.has(lower) or lower.origin == call.here)
          and lower.position.bay == upper.position.bay
          and lower.position.row == upper.position.row
          and lower.position.tier < upper.position.tier
      })
    )
    expect old_restows(call) == straight_above.map(container => container.id)
    expect both_counts(call).old_count == straight_above.size
  }
}
