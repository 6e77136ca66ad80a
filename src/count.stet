// The new count, which follows mixed lengths and hatch covers.
import ./piece { Job, Piece, bottom_up }
import ./position { Column, Tier }
import ./ship { Container, Cover, Ship, has_distinct_ids, has_distinct_names }

// Whether `upper` is anywhere over `lower`, even by half its length.
pub spec fn is_over(upper: Piece, lower: Piece, deck: Tier) -> Bool {
  is_higher(upper, lower, deck)
    and any column: Column { upper.fills(column) and lower.fills(column) }
}

pub spec fn is_higher(upper: Piece, lower: Piece, deck: Tier) -> Bool {
  claim result == (upper.height(deck) > lower.height(deck))

  match (upper, lower) {
    (:container(a), :container(b)) => a.position.tier > b.position.tier
    (:container(a), :cover(_)) => a.position.tier >= deck
    (:cover(_), :container(b)) => b.position.tier < deck
    (:cover(_), :cover(_)) => false
  }
}

// The rule: a piece is lifted if it's the job's cargo, or is over something that's lifted.
pub spec fn must_lift(ship: Ship, job: Job, upper: Piece) -> Bool {
  decreases upper.height(ship.deck)

  upper.is_cargo_for(job) or any lower: Piece {
    lower.is_on(ship) and is_over(upper, lower, ship.deck) and must_lift(ship, job, lower)
  }
}

// All that the crane lifts for one job, in the plan's order. The ship's deck says how high the
// covers lay.
pub data Lifts { cargo: List<Container>, restows: List<Container>, covers: List<Cover>, deck: Tier }

pub spec fn comes_off(found: Lifts, piece: Piece) -> Bool {
  match piece {
    :container(container) => found.cargo.has(container) or found.restows.has(container)
    :cover(cover) => found.covers.has(cover)
  }
}

pub fn lifts(ship: Ship, job: Job) -> Lifts {
  claim never panics
  claim result.deck == ship.deck

  // The sizes of all three lists are printed, so none of them may have a repeat.
  claim has_distinct_ids(result.cargo)
  claim has_distinct_ids(result.restows)
  claim has_distinct_names(result.covers)

  claim every container in result.restows { not job.moves(container) }
  claim every container: Container {
    result.cargo.has(container) == (ship.containers.has(container) and job.moves(container))
  }

  claim every container: Container {
    result.restows.has(container)
      == (ship.containers.has(container)
        and not job.moves(container)
        and must_lift(ship, job, :container(container)))
  }

  claim every cover: Cover {
    result.covers.has(cover) == (ship.covers.has(cover) and must_lift(ship, job, :cover(cover)))
  }

  lowest = lowest_lifts(ship, job)
  Lifts {
    cargo: ship.containers.filter(container => job.moves(container)),
    restows: ship.containers.filter(container => {
      not job.moves(container) and is_in_the_way(:container(container), lowest, ship.deck)
    }),
    covers: ship.covers.filter(cover => is_in_the_way(:cover(cover), lowest, ship.deck)),
    deck: ship.deck,
  }
}

// Returns the height of the lowest lift in each column that has one. Only lower pieces decide
// whether a piece is lifted, so one pass from the bottom finds them all.
fn lowest_lifts(ship: Ship, job: Job) -> Map<Column, Int> {
  claim every upper: Piece {
    must_lift(ship, job, upper)
      == (upper.is_cargo_for(job) or is_over_a_mark(upper, result, ship.deck))
  }

  pieces = bottom_up(ship)
  var lowest = Map<Column, Int>()
  for at, next in pieces {
    // Each mark was made by a piece that must be lifted.
    invariant marks_only_lifts(ship, job, pieces[..at], lowest)

    // Each such piece so far has a mark, at or below it, in all of its columns.
    invariant marks_all_lifts(ship, job, pieces[..at], lowest)

    proof marks_decide(ship, job, pieces[..at], lowest, next)
    if next.is_cargo_for(job) or is_in_the_way(next, lowest, ship.deck) {
      mark_lifted(edit lowest, next, ship.deck)
    }
  }

  prove every upper: Piece {
    must_lift(ship, job, upper)
      == (upper.is_cargo_for(job) or is_over_a_mark(upper, lowest, ship.deck))
  } by {
    marks_decide(ship, job, pieces, lowest, upper)
  }

  lowest
}

fn mark_lifted(edit lowest: Map<Column, Int>, lifted: Piece, deck: Tier) {
  claim every column: Column {
    if lifted.fills(column) and not (old lowest).has(column) {
      lowest.get(column) == lifted.height(deck)
    } else {
      lowest.get(column) == (old lowest).get(column)
    }
  }

  for column in lifted.columns() {
    if not lowest.has(column) { lowest[column] = lifted.height(deck) }
  }
}

fn is_in_the_way(upper: Piece, lowest: Map<Column, Int>, deck: Tier) -> Bool {
  claim result == is_over_a_mark(upper, lowest, deck)

  upper.columns().any(column => lowest.get(column) is some(height) and height < upper.height(deck))
}

spec fn is_over_a_mark(upper: Piece, lowest: Map<Column, Int>, deck: Tier) -> Bool {
  any column: Column {
    upper.fills(column) and lowest.get(column) is some(height) and height < upper.height(deck)
  }
}

spec fn marks_only_lifts(ship: Ship, job: Job, done: [Piece], lowest: Map<Column, Int>) -> Bool {
  every column: Column {
    if lowest.get(column) is some(height) {
      any lower in done {
        lower.fills(column) and lower.height(ship.deck) == height and must_lift(ship, job, lower)
      }
    }
  }
}

spec fn marks_all_lifts(ship: Ship, job: Job, done: [Piece], lowest: Map<Column, Int>) -> Bool {
  every lower in done {
    every column: Column {
      if lower.fills(column) and must_lift(ship, job, lower) {
        lowest.get(column) is some(height) and height <= lower.height(ship.deck)
      }
    }
  }
}

// Once everything lower than a piece is done, the marks say whether it's lifted.
proof fn marks_decide(ship: Ship, job: Job, done: [Piece], lowest: Map<Column, Int>, upper: Piece) {
  require marks_only_lifts(ship, job, done, lowest), marks_all_lifts(ship, job, done, lowest)
  require every lower in done { lower.is_on(ship) }
  require every lower: Piece {
    if lower.is_on(ship) and lower.height(ship.deck) < upper.height(ship.deck) { done.has(lower) }
  }

  claim must_lift(ship, job, upper)
    == (upper.is_cargo_for(job) or is_over_a_mark(upper, lowest, ship.deck))
}
