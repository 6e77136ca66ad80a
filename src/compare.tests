import sim
import tasks
import ./plan
import ./small_ships { SmallBox, SmallCover, small_ship }

fn mixed_stack() -> Ship {
  plan.parse("box X 010182 HERE\nbox SHORT 010184 ON\nbox LONG 020186 ON")
}

test "the extra lifts are those that the old count missed" {
  comparison = both_counts(mixed_stack(), "HERE")
  expect comparison.old_count == 1
  expect comparison.extra.map(container => container.id) == ["LONG"]
}

test "an impossible answer from Go isn't reported as a count" {
  sim.allow_panics(1)
  OldModule.restows.answer_next(["SHORT", each("SHORT", "X", "STRANGER")])
  expect tasks.isolated(() => both_counts(mixed_stack(), "HERE").old_count) fails tasks.StopReport {
    ..,
  }
}

test "Go bills just what's straight above the cargo" (
  boxes: List<SmallBox>,
  covers: List<SmallCover>,
) {
  ship = small_ship(boxes, covers)
  straight_above = ship.containers.filter(
    upper => upper.destination != "HERE" and ship.containers.any(lower => {
      lower.destination == "HERE"
        and lower.position.bay == upper.position.bay
        and lower.position.row == upper.position.row
        and lower.position.tier < upper.position.tier
    })
  )
  expect old_restows(ship, "HERE") == straight_above.map(container => container.id)
  expect both_counts(ship, "HERE").old_count == straight_above.size
}

test "both agree on deck stacks of equal-length boxes when no hatch needs opening" (
  boxes: List<SmallBox>,
  covers: List<SmallCover>,
  is_row_long: [Bool; 3],
) {
  plain = boxes.filter(box => {
    if box.tier >= 80 { (box.bay % 2 == 0) == is_row_long[box.row] } else { not box.is_leaving }
  })

  ship = small_ship(plain, covers)
  expect old_restows(ship, "HERE")
    == count.lifts(ship, "HERE").restows.map(container => container.id)
}
