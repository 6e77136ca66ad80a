// The count doesn't depend on how the deck is numbered.
import ./count { is_over, lifts, must_lift }
import ./piece { Job, Piece }
import ./position { Position, Tier }
import ./ship { Container, Cover, Ship }

// It's the same box once the deck has moved. One on deck has moved as far as the deck did, and one
// in the hold is where it was, and is still beneath the deck.
pub spec fn is_moved_box(box: Container, deck: Tier, moved: Container, moved_deck: Tier) -> Bool {
  moved == Container { ..box, position: Position { ..box.position, tier: moved.position.tier } }
    and if box.position.tier >= deck {
      moved.position.tier - moved_deck == box.position.tier - deck
    } else {
      moved.position.tier == box.position.tier and moved.position.tier < moved_deck
    }
}

pub spec fn is_moved_ship(ship: Ship, moved: Ship) -> Bool {
  moved.covers == ship.covers
    and moved.containers.size == ship.containers.size
    and every index in 0..ship.containers.size {
      is_moved_box(ship.containers[index], ship.deck, moved.containers[index], moved.deck)
    }
}

pub proof fn moving_the_deck_changes_no_restow(ship: Ship, moved: Ship, job: Job, index: Size) {
  require is_moved_ship(ship, moved), index < ship.containers.size

  claim lifts(ship, job).restows.has(ship.containers[index])
    == lifts(moved, job).restows.has(moved.containers[index])

  spec box = Piece.container(ship.containers[index])
  spec moved_box = Piece.container(moved.containers[index])
  lifts_survive_a_move(ship, moved, job, box, moved_box)  // No lift is lost.
  lifts_survive_a_move(moved, ship, job, moved_box, box)  // None is gained.
}

pub proof fn moving_the_deck_changes_no_cover(ship: Ship, moved: Ship, job: Job, cover: Cover) {
  require is_moved_ship(ship, moved)

  claim lifts(ship, job).covers.has(cover) == lifts(moved, job).covers.has(cover)

  lifts_survive_a_move(ship, moved, job, :cover(cover), :cover(cover))  // No lift is lost.
  lifts_survive_a_move(moved, ship, job, :cover(cover), :cover(cover))  // None is gained.
}

spec fn is_moved_piece(piece: Piece, deck: Tier, moved: Piece, moved_deck: Tier) -> Bool {
  match (piece, moved) {
    (:container(box), :container(moved_box)) => is_moved_box(box, deck, moved_box, moved_deck)
    else => piece == moved
  }
}

proof fn lifts_survive_a_move(ship: Ship, moved: Ship, job: Job, upper: Piece, moved_upper: Piece) {
  require is_moved_ship(ship, moved), is_moved_piece(upper, ship.deck, moved_upper, moved.deck)
  decreases upper.height(ship.deck)

  claim if must_lift(ship, job, upper) { must_lift(moved, job, moved_upper) }

  prove every lower: Piece {
    if lower.is_on(ship) and is_over(upper, lower, ship.deck) and must_lift(ship, job, lower) {
      must_lift(moved, job, moved_upper)
    }
  } by {
    spec moved_lower = if lower is :container(box) and ship.containers.find(box) is some(index) {
      Piece.container(moved.containers[index])
    } else {
      lower
    }

    lifts_survive_a_move(ship, moved, job, lower, moved_lower)
  }
}
