// What follows from the rule in count.stet.
import ./count { Lifts, comes_off, is_higher, is_over, lifts, must_lift }
import ./piece { Piece }
import ./position { Column, fore_end }
import ./ship { Container, Cover, Ship }

// The crane never meets something that the count left on board.
pub proof fn nothing_is_left_in_the_way(ship: Ship, here: Str, upper: Piece, lower: Piece) {
  require upper.is_on(ship), is_over(upper, lower, ship.deck)

  claim if comes_off(lifts(ship, here), lower) { comes_off(lifts(ship, here), upper) }
}

// Nobody pays for a needless lift: a container that stays is billed just if it blocks some cargo.
pub proof fn restows_block_cargo(ship: Ship, here: Str, upper: Container) {
  claim lifts(ship, here).restows.has(upper)
    == (ship.containers.has(upper)
      and upper.destination != here
      and blocks_cargo(ship, here, :container(upper)))

  lifts_start_at_cargo(ship, here, :container(upper))
}

// This follows from the law above, but it would still catch a slip in `blocks`.
pub proof fn no_restow_without_cargo_below(ship: Ship, here: Str, upper: Container) {
  claim if lifts(ship, here).restows.has(upper) { has_cargo_below(ship, here, :container(upper)) }

  restows_block_cargo(ship, here, upper)
}

pub proof fn lifted_covers_block_cargo(ship: Ship, here: Str, cover: Cover) {
  claim lifts(ship, here).covers.has(cover)
    == (ship.covers.has(cover) and blocks_cargo(ship, here, :cover(cover)))

  lifts_start_at_cargo(ship, here, :cover(cover))
}

// Whether `upper` is over `bottom`, or over something on board that blocks it.
pub spec fn blocks(ship: Ship, upper: Piece, bottom: Container) -> Bool {
  decreases upper.height(ship.deck)

  claim if result { is_higher(upper, :container(bottom), ship.deck) }

  is_over(upper, :container(bottom), ship.deck) or any lower: Piece {
    lower.is_on(ship) and is_over(upper, lower, ship.deck) and blocks(ship, lower, bottom)
  }
}

pub spec fn blocks_cargo(ship: Ship, here: Str, upper: Piece) -> Bool {
  any cargo in ship.containers { cargo.destination == here and blocks(ship, upper, cargo) }
}

spec fn has_cargo_below(ship: Ship, here: Str, upper: Piece) -> Bool {
  any cargo in ship.containers {
    cargo.destination == here and is_higher(upper, :container(cargo), ship.deck)
  }
}

// The old count's rule. That the Go code follows it is tested in compare.tests.
spec fn old_rule_bills(ship: Ship, here: Str, upper: Container) -> Bool {
  upper.destination != here and is_straight_above_cargo(ship, here, upper)
}

spec fn is_straight_above_cargo(ship: Ship, here: Str, upper: Container) -> Bool {
  any lower in ship.containers {
    lower.destination == here and is_straight_above(upper, lower)
  }
}

spec fn is_straight_above(upper: Container, lower: Container) -> Bool {
  upper.position.bay == lower.position.bay
    and upper.position.row == lower.position.row
    and upper.position.tier > lower.position.tier
}

pub proof fn old_restows_are_still_billed(ship: Ship, here: Str, upper: Container) {
  require ship.containers.has(upper), old_rule_bills(ship, here, upper)

  claim lifts(ship, here).restows.has(upper)

  straight_above_is_lifted(ship, here, upper)
}

spec fn opens_no_hatch(ship: Ship, here: Str) -> Bool {
  every container in ship.containers {
    if container.destination == here { container.position.is_on_deck(ship.deck) }
  }
}

// On deck, no long box shares floor space with a short one.
spec fn has_uniform_deck_stacks(ship: Ship) -> Bool {
  every upper in ship.containers {
    every lower in ship.containers {
      if lower.position.is_on_deck(ship.deck)
          and is_over(:container(upper), :container(lower), ship.deck) {
        upper.position.is_long() == lower.position.is_long()
      }
    }
  }
}

pub proof fn counts_agree_on_plain_decks(ship: Ship, here: Str, upper: Container) {
  require opens_no_hatch(ship, here), has_uniform_deck_stacks(ship), ship.containers.has(upper)

  claim lifts(ship, here).restows.has(upper) == old_rule_bills(ship, here, upper)

  straight_above_is_lifted(ship, here, upper)
  lifts_go_straight_up(ship, here, :container(upper))
}

// It's on deck, and so far as the deck goes, all that's under it has the same length.
spec fn is_on_uniform_stack(ship: Ship, upper: Container) -> Bool {
  upper.position.is_on_deck(ship.deck) and every lower in ship.containers {
    if lower.position.is_on_deck(ship.deck)
        and is_over(:container(upper), :container(lower), ship.deck) {
      upper.position.is_long() == lower.position.is_long()
    }
  }
}

// No cover under it is lifted. Where there's no cover, nothing comes up from the hold.
spec fn is_on_shut_hatch(ship: Ship, found: Lifts, upper: Container) -> Bool {
  every column: Column {
    if upper.position.fills(column) { stays_shut(ship, found, column) }
  }
}

spec fn stays_shut(ship: Ship, found: Lifts, column: Column) -> Bool {
  if any cover in ship.covers { Piece.cover(cover).fills(column) } {
    every cover in found.covers { not Piece.cover(cover).fills(column) }
  } else {
    every box in ship.containers {
      if box.position.fills(column) and comes_off(found, :container(box)) {
        box.position.is_on_deck(ship.deck)
      }
    }
  }
}

// This is about one stack. The others may mix lengths, and their hatches may open.
pub proof fn counts_agree_on_a_plain_stack(ship: Ship, here: Str, upper: Container) {
  require ship.containers.has(upper), is_on_uniform_stack(ship, upper)
  require is_on_shut_hatch(ship, lifts(ship, here), upper)

  claim lifts(ship, here).restows.has(upper) == old_rule_bills(ship, here, upper)

  straight_above_is_lifted(ship, here, upper)
  shut_hatch_is_undisturbed(ship, here, upper)
  stack_is_lifted_straight_up(ship, here, upper)
}

spec fn is_deck_box(ship: Ship, piece: Piece) -> Bool {
  piece is :container(box) and box.position.is_on_deck(ship.deck)
}

spec fn has_only_deck_lifts_below(ship: Ship, here: Str, upper: Container) -> Bool {
  every lower: Piece {
    if lower.is_on(ship)
        and is_over(:container(upper), lower, ship.deck)
        and must_lift(ship, here, lower) {
      is_deck_box(ship, lower)
    }
  }
}

proof fn shut_hatch_is_undisturbed(ship: Ship, here: Str, upper: Container) {
  require is_on_shut_hatch(ship, lifts(ship, here), upper)

  claim has_only_deck_lifts_below(ship, here, upper)
}

proof fn stack_is_lifted_straight_up(ship: Ship, here: Str, upper: Container) {
  require ship.containers.has(upper), is_on_uniform_stack(ship, upper)
  require has_only_deck_lifts_below(ship, here, upper)
  decreases upper.position.tier

  claim if must_lift(ship, here, :container(upper)) { is_plain_lift(ship, here, :container(upper)) }

  prove every lower in ship.containers {
    if is_over(:container(upper), :container(lower), ship.deck)
        and must_lift(ship, here, :container(lower)) {
      is_straight_above_cargo(ship, here, upper)
    }
  } by {
    prove is_straight_above(upper, lower)
    stack_is_lifted_straight_up(ship, here, lower)
  }
}

pub proof fn lifts_start_at_cargo(ship: Ship, here: Str, upper: Piece) {
  decreases upper.height(ship.deck)

  claim must_lift(ship, here, upper) == (upper.leaves_at(here) or blocks_cargo(ship, here, upper))

  prove every lower: Piece {
    if is_over(upper, lower, ship.deck) {
      must_lift(ship, here, lower) == (lower.leaves_at(here) or blocks_cargo(ship, here, lower))
    }
  } by {
    lifts_start_at_cargo(ship, here, lower)
  }
}

proof fn straight_above_is_lifted(ship: Ship, here: Str, upper: Container) {
  claim if is_straight_above_cargo(ship, here, upper) { must_lift(ship, here, :container(upper)) }

  spec column = Column { bay: fore_end(upper.position.bay), row: upper.position.row }
  prove every lower in ship.containers {
    if lower.destination == here and is_straight_above(upper, lower) {
      Piece.container(upper).fills(column)
        and Piece.container(lower).fills(column)
        and must_lift(ship, here, :container(lower))
    }
  }
}

proof fn lifts_go_straight_up(ship: Ship, here: Str, upper: Piece) {
  require opens_no_hatch(ship, here), has_uniform_deck_stacks(ship)
  decreases upper.height(ship.deck)

  claim if upper.is_on(ship) and must_lift(ship, here, upper) { is_plain_lift(ship, here, upper) }

  prove every lower: Piece {
    if lower.is_on(ship) and is_over(upper, lower, ship.deck) and must_lift(ship, here, lower) {
      is_plain_lift(ship, here, lower)
    }
  } by {
    if is_over(upper, lower, ship.deck) { lifts_go_straight_up(ship, here, lower) }
  }
}

spec fn is_plain_lift(ship: Ship, here: Str, lifted: Piece) -> Bool {
  lifted is :container(container)
    and container.position.is_on_deck(ship.deck)
    and (container.destination == here or is_straight_above_cargo(ship, here, container))
}
