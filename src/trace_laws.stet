// What the traces say about the ship. A Tracer only knows what's lifted, so these laws join its
// claims to the count's.
import ./count { comes_off, is_over, lifts }
import ./laws { blocks, lifts_start_at_cargo, nothing_is_left_in_the_way, restows_block_cargo }
import ./piece { Job, Piece }
import ./ship { Container, Ship }
import ./tracing { Route, is_trace, is_within, leads_down, names_within, times_named }

// Nobody is billed for a lift that can't be explained.
pub proof fn every_restow_has_a_trace(ship: Ship, job: Job, restow: Container, routes: [Route]) {
  require is_trace(routes, restow, lifts(ship, job)), lifts(ship, job).restows.has(restow)

  claim any route in routes { route.cargo.size > 0 }

  restows_block_cargo(ship, job, restow)
  spec blocked = ship.containers.first_where(cargo => is_blocked_cargo(ship, job, restow, cargo))
  if blocked is some(cargo) {
    traces_name_just_the_blocked_cargo(ship, job, restow, routes, cargo)
  }
}

pub proof fn traces_name_just_the_blocked_cargo(
  ship: Ship,
  job: Job,
  restow: Container,
  routes: [Route],
  cargo: Container,
) {
  require is_trace(routes, restow, lifts(ship, job))

  claim times_named(routes, cargo) == if is_blocked_cargo(ship, job, restow, cargo) { 1 } else { 0 }

  if is_blocked_cargo(ship, job, restow, cargo) {
    blocked_cargo_is_within_reach(ship, job, restow, :container(restow), 0, cargo)
  } else {
    prove every route in routes { not route.cargo.has(cargo) } by {
      if is_way_down(ship, restow, route.via, :container(cargo)) {
        way_down_blocks(ship, restow, route.via, :container(cargo), cargo)
      }
    }
  }
}

// The other way may go through anything on board.
pub proof fn routes_are_shortest_ways_down(
  ship: Ship,
  job: Job,
  restow: Container,
  routes: [Route],
  route: Route,
  cargo: Container,
  other: List<Piece>,
) {
  require is_trace(routes, restow, lifts(ship, job)), routes.has(route), route.cargo.has(cargo)

  claim is_way_down(ship, restow, route.via, :container(cargo))
  claim if is_way_down(ship, restow, other, :container(cargo)) { route.via.size <= other.size }

  if is_way_down(ship, restow, other, :container(cargo)) and other.size < route.via.size {
    way_down_is_lifted(ship, job, restow, other, :container(cargo))
    named_by_one_route(routes, route, cargo)
  }
}

spec fn is_blocked_cargo(ship: Ship, job: Job, restow: Container, cargo: Container) -> Bool {
  ship.containers.has(cargo) and job.moves(cargo) and blocks(ship, :container(restow), cargo)
}

spec fn is_way_down(ship: Ship, top: Container, via: [Piece], bottom: Piece) -> Bool {
  leads_down(top, via, bottom, ship.deck) and every step in via { step.is_on(ship) }
}

// Each step goes down, so no way has more steps than the restow's height.
proof fn blocked_cargo_is_within_reach(
  ship: Ship,
  job: Job,
  restow: Container,
  upper: Piece,
  steps: Size,
  cargo: Container,
) {
  require ship.containers.has(cargo), job.moves(cargo), blocks(ship, upper, cargo)
  require lifts(ship, job) returns _
  require steps + upper.height(ship.deck) <= Piece.container(restow).height(ship.deck)
  require upper == :container(restow)
    or (comes_off(lifts(ship, job), upper)
      and is_within(lifts(ship, job), restow, upper, steps - 1))
  decreases upper.height(ship.deck)

  claim any total: Size {
    is_within(lifts(ship, job), restow, :container(cargo), total)
  }

  prove if is_over(upper, :container(cargo), ship.deck) {
    is_within(lifts(ship, job), restow, :container(cargo), steps)
  }

  prove every lower: Piece {
    if lower.is_on(ship) and is_over(upper, lower, ship.deck) and blocks(ship, lower, cargo) {
      any total: Size {
        is_within(lifts(ship, job), restow, :container(cargo), total)
      }
    }
  } by {
    lifts_start_at_cargo(ship, job, lower)
    blocked_cargo_is_within_reach(ship, job, restow, lower, steps + 1, cargo)
  }
}

proof fn way_down_blocks(ship: Ship, top: Container, via: [Piece], lower: Piece, cargo: Container) {
  require is_way_down(ship, top, via, lower),
    lower == :container(cargo) or (lower.is_on(ship) and blocks(ship, lower, cargo))

  claim blocks(ship, :container(top), cargo)

  if via.last() is some(last) { way_down_blocks(ship, top, via[..via.size - 1], last, cargo) }
}

proof fn way_down_is_lifted(ship: Ship, job: Job, top: Container, via: [Piece], bottom: Piece) {
  require is_way_down(ship, top, via, bottom), comes_off(lifts(ship, job), bottom)

  claim is_within(lifts(ship, job), top, bottom, via.size)

  if via.last() is some(last) {
    // All that's over a lifted piece is lifted too, so the Tracer knows every step of the way.
    nothing_is_left_in_the_way(ship, job, last, bottom)
    way_down_is_lifted(ship, job, top, via[..via.size - 1], last)
  }
}

proof fn named_by_one_route(routes: [Route], route: Route, cargo: Container) {
  require times_named(routes, cargo) <= 1, routes.has(route), route.cargo.has(cargo)

  claim every other in routes {
    if other.cargo.has(cargo) { other.via.size == route.via.size }
  }
}
