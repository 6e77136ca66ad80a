// What follows from the rule in count.stet.
import ./count { Lifts, comes_off, is_higher, is_over, lifts, must_lift }
import ./piece { Job, Piece }
import ./position { Column, fore_end }
import ./ship { Container, Cover, Ship }

// The crane never meets something that the count left on board.
pub proof fn nothing_is_left_in_the_way(ship: Ship, job: Job, upper: Piece, lower: Piece) {
  require upper.is_on(ship), is_over(upper, lower, ship.deck)

  claim if comes_off(lifts(ship, job), lower) { comes_off(lifts(ship, job), upper) }
}

// Nobody pays for a needless lift: a container that stays is billed just if it blocks some cargo.
pub proof fn restows_block_cargo(ship: Ship, job: Job, upper: Container) {
  claim lifts(ship, job).restows.has(upper)
    == (ship.containers.has(upper)
      and not job.moves(upper)
      and blocks_cargo(ship, job, :container(upper)))

  lifts_start_at_cargo(ship, job, :container(upper))
}

// This follows from the law above, but it would still catch a slip in `blocks`.
pub proof fn no_restow_without_cargo_below(ship: Ship, job: Job, upper: Container) {
  claim if lifts(ship, job).restows.has(upper) { has_cargo_below(ship, job, :container(upper)) }

  restows_block_cargo(ship, job, upper)
}

pub proof fn lifted_covers_block_cargo(ship: Ship, job: Job, cover: Cover) {
  claim lifts(ship, job).covers.has(cover)
    == (ship.covers.has(cover) and blocks_cargo(ship, job, :cover(cover)))

  lifts_start_at_cargo(ship, job, :cover(cover))
}

// Whether `upper` is over `bottom`, or over something on board that blocks it.
pub spec fn blocks(ship: Ship, upper: Piece, bottom: Container) -> Bool {
  decreases upper.height(ship.deck)

  claim if result { is_higher(upper, :container(bottom), ship.deck) }

  is_over(upper, :container(bottom), ship.deck) or any lower: Piece {
    lower.is_on(ship) and is_over(upper, lower, ship.deck) and blocks(ship, lower, bottom)
  }
}

pub spec fn blocks_cargo(ship: Ship, job: Job, upper: Piece) -> Bool {
  any cargo in ship.containers { job.moves(cargo) and blocks(ship, upper, cargo) }
}

spec fn has_cargo_below(ship: Ship, job: Job, upper: Piece) -> Bool {
  any cargo in ship.containers {
    job.moves(cargo) and is_higher(upper, :container(cargo), ship.deck)
  }
}

// The old count's rule. That the Go code follows it is tested in compare.tests.
pub spec fn old_rule_bills(ship: Ship, job: Job, upper: Container) -> Bool {
  not job.moves(upper) and is_straight_above_cargo(ship, job, upper)
}

spec fn is_straight_above_cargo(ship: Ship, job: Job, upper: Container) -> Bool {
  any lower in ship.containers { job.moves(lower) and is_straight_above(upper, lower) }
}

spec fn is_straight_above(upper: Container, lower: Container) -> Bool {
  upper.position.bay == lower.position.bay
    and upper.position.row == lower.position.row
    and upper.position.tier > lower.position.tier
}

pub proof fn old_restows_are_still_billed(ship: Ship, job: Job, upper: Container) {
  require ship.containers.has(upper), old_rule_bills(ship, job, upper)

  claim lifts(ship, job).restows.has(upper)

  straight_above_is_lifted(ship, job, upper)
}

pub spec fn opens_no_hatch(ship: Ship, job: Job) -> Bool {
  every container in ship.containers {
    if job.moves(container) { container.position.is_on_deck(ship.deck) }
  }
}

// On deck, no long box shares floor space with a short one.
pub spec fn has_uniform_deck_stacks(ship: Ship) -> Bool {
  every upper in ship.containers {
    every lower in ship.containers {
      if lower.position.is_on_deck(ship.deck)
          and is_over(:container(upper), :container(lower), ship.deck) {
        upper.position.is_long() == lower.position.is_long()
      }
    }
  }
}

pub proof fn counts_agree_on_plain_decks(ship: Ship, job: Job, upper: Container) {
  require opens_no_hatch(ship, job), has_uniform_deck_stacks(ship), ship.containers.has(upper)

  claim lifts(ship, job).restows.has(upper) == old_rule_bills(ship, job, upper)

  straight_above_is_lifted(ship, job, upper)
  lifts_go_straight_up(ship, job, :container(upper))
}

// It's on deck, and so far as the deck goes, all that's under it has the same length.
pub spec fn is_on_uniform_stack(ship: Ship, upper: Container) -> Bool {
  upper.position.is_on_deck(ship.deck) and every lower in ship.containers {
    if lower.position.is_on_deck(ship.deck)
        and is_over(:container(upper), :container(lower), ship.deck) {
      upper.position.is_long() == lower.position.is_long()
    }
  }
}

// No cover under it is lifted. Where there's no cover, nothing comes up from the hold.
pub spec fn is_on_shut_hatch(ship: Ship, found: Lifts, upper: Container) -> Bool {
  every column: Column {
    if upper.position.fills(column) { stays_shut(ship, found, column) }
  }
}

spec fn stays_shut(ship: Ship, found: Lifts, column: Column) -> Bool {
  if any cover in ship.covers { Piece.cover(cover).fills(column) } {
    every cover in found.covers { not Piece.cover(cover).fills(column) }
  } else {
    every box in ship.containers {
      if box.position.fills(column) and comes_off(found, :container(box)) {
        box.position.is_on_deck(ship.deck)
      }
    }
  }
}

// This is about one stack. The others may mix lengths, and their hatches may open.
pub proof fn counts_agree_on_a_plain_stack(ship: Ship, job: Job, upper: Container) {
  require ship.containers.has(upper), is_on_uniform_stack(ship, upper)
  require is_on_shut_hatch(ship, lifts(ship, job), upper)

  claim lifts(ship, job).restows.has(upper) == old_rule_bills(ship, job, upper)

  straight_above_is_lifted(ship, job, upper)
  shut_hatch_is_undisturbed(ship, job, upper)
  stack_is_lifted_straight_up(ship, job, upper)
}

spec fn is_deck_box(ship: Ship, piece: Piece) -> Bool {
  piece is :container(box) and box.position.is_on_deck(ship.deck)
}

spec fn has_only_deck_lifts_below(ship: Ship, job: Job, upper: Container) -> Bool {
  every lower: Piece {
    if lower.is_on(ship)
        and is_over(:container(upper), lower, ship.deck)
        and must_lift(ship, job, lower) {
      is_deck_box(ship, lower)
    }
  }
}

proof fn shut_hatch_is_undisturbed(ship: Ship, job: Job, upper: Container) {
  require is_on_shut_hatch(ship, lifts(ship, job), upper)

  claim has_only_deck_lifts_below(ship, job, upper)
}

proof fn stack_is_lifted_straight_up(ship: Ship, job: Job, upper: Container) {
  require ship.containers.has(upper), is_on_uniform_stack(ship, upper)
  require has_only_deck_lifts_below(ship, job, upper)
  decreases upper.position.tier

  claim if must_lift(ship, job, :container(upper)) { is_plain_lift(ship, job, :container(upper)) }

  prove every lower in ship.containers {
    if is_over(:container(upper), :container(lower), ship.deck)
        and must_lift(ship, job, :container(lower)) {
      is_straight_above_cargo(ship, job, upper)
    }
  } by {
    stack_is_lifted_straight_up(ship, job, lower)
  }
}

pub proof fn lifts_start_at_cargo(ship: Ship, job: Job, upper: Piece) {
  decreases upper.height(ship.deck)

  claim must_lift(ship, job, upper) == (upper.is_cargo_for(job) or blocks_cargo(ship, job, upper))

  prove every lower: Piece {
    if is_over(upper, lower, ship.deck) {
      must_lift(ship, job, lower) == (lower.is_cargo_for(job) or blocks_cargo(ship, job, lower))
    }
  } by {
    lifts_start_at_cargo(ship, job, lower)
  }
}

proof fn straight_above_is_lifted(ship: Ship, job: Job, upper: Container) {
  claim if is_straight_above_cargo(ship, job, upper) { must_lift(ship, job, :container(upper)) }

  spec column = Column { bay: fore_end(upper.position.bay), row: upper.position.row }
  prove every lower in ship.containers {
    if job.moves(lower) and is_straight_above(upper, lower) {
      Piece.container(upper).fills(column)
        and Piece.container(lower).fills(column)
        and must_lift(ship, job, :container(lower))
    }
  }
}

proof fn lifts_go_straight_up(ship: Ship, job: Job, upper: Piece) {
  require opens_no_hatch(ship, job), has_uniform_deck_stacks(ship)
  decreases upper.height(ship.deck)

  claim if upper.is_on(ship) and must_lift(ship, job, upper) { is_plain_lift(ship, job, upper) }

  prove every lower: Piece {
    if lower.is_on(ship) and is_over(upper, lower, ship.deck) and must_lift(ship, job, lower) {
      is_plain_lift(ship, job, lower)
    }
  } by {
    if is_over(upper, lower, ship.deck) { lifts_go_straight_up(ship, job, lower) }
  }
}

spec fn is_plain_lift(ship: Ship, job: Job, lifted: Piece) -> Bool {
  lifted is :container(container)
    and container.position.is_on_deck(ship.deck)
    and (job.moves(container) or is_straight_above_cargo(ship, job, container))
}
