// Follows a restow down to the cargo that it blocks.
part proofs/tracing

import ./count { Lifts, comes_off, is_over }
import ./piece { Piece }
import ./position { Column, Tier }
import ./ship { Container, has_distinct_ids }

// The restow is over the first piece in `via`, each of those is over the next, and the last is over
// all of `cargo`. If `via` is empty, the restow is over the cargo itself.
pub data Route { via: List<Piece>, cargo: List<Container> }

// Whether `top` is over the first piece in `via`, and so on down to `bottom`.
pub spec fn leads_down(top: Container, via: [Piece], bottom: Piece, deck: Tier) -> Bool {
  last = via.last() else return is_over(:container(top), bottom, deck)
  is_over(last, bottom, deck) and leads_down(top, via[..via.size - 1], last, deck)
}

// Whether there's a way down from `top` to `bottom` through no more than `steps` lifted pieces.
pub spec fn is_within(lifts: Lifts, top: Container, bottom: Piece, steps: Int) -> Bool {
  decreases steps + 1

  if steps < 0 { return false }
  is_over(:container(top), bottom, lifts.deck) or any last: Piece {
    comes_off(lifts, last)
      and is_over(last, bottom, lifts.deck)
      and is_within(lifts, top, last, steps - 1)
  }
}

pub type Tracer {
  pub readonly lifts: ProofOnly<Lifts>,
  deck: Tier,
  lifted: List<Piece>,  // The cargo comes first.
  cargo_count: Size,
  by_column: Map<Column, List<Size>>,  // Indexes into `lifted`.
}
  claim @deck == @lifts.deck
  claim every piece: Piece { @lifted.has(piece) == comes_off(@lifts, piece) }
  claim @cargo_count == @lifts.cargo.size and @cargo_count <= @lifted.size
  claim every index in 0..@cargo_count { @lifted[index] == :container(@lifts.cargo[index]) }
  claim is_index_of(@by_column, @lifted)

spec fn is_index_of(by_column: Map<Column, List<Size>>, pieces: [Piece]) -> Bool {
  every column: Column {
    every index: Size {
      is_listed(by_column, column, index) == (index < pieces.size and pieces[index].fills(column))
    }
  }
}

spec fn is_listed(by_column: Map<Column, List<Size>>, column: Column, index: Size) -> Bool {
  by_column.get(column) is some(indexes) and indexes.has(index)
}

pub fn Tracer.new(lifts: Lifts) -> Tracer {
  claim result.lifts == lifts

  var lifted = (lifts.cargo + lifts.restows).map(container => Piece.container(container))
  lifted.append(lifts.covers.map(cover => Piece.cover(cover)))

  by_column = index_by_column(lifted)
  Tracer {
    lifts: proof_only(lifts),
    deck: lifts.deck,
    lifted,
    cargo_count: lifts.cargo.size,
    by_column,
  }
}

fn index_by_column(pieces: [Piece]) -> Map<Column, List<Size>> {
  claim is_index_of(result, pieces)

  var by_column = Map<Column, List<Size>>()
  for index, next in pieces { list_in_columns(edit by_column, next.columns(), index) }

  by_column
}

fn list_in_columns(edit by_column: Map<Column, List<Size>>, columns: [Column], added: Size) {
  claim every column: Column {
    every index: Size {
      is_listed(by_column, column, index)
        == (is_listed(old by_column, column, index) or (index == added and columns.has(column)))
    }
  }

  for column in columns { by_column.get_or_insert(column, []).push(added) }
}

// A route that's true of the ship: it goes down through what's lifted, and ends at some cargo.
pub spec fn is_real(route: Route, restow: Container, lifts: Lifts) -> Bool {
  route.cargo.size > 0
    and route.via.all(step => comes_off(lifts, step))
    and every cargo in route.cargo {
      lifts.cargo.has(cargo) and leads_down(restow, route.via, :container(cargo), lifts.deck)
    }
}

// Whether one of the routes gets to that cargo through no more than `steps` pieces.
pub spec fn names_within(routes: [Route], cargo: Container, steps: Int) -> Bool {
  any route in routes { route.cargo.has(cargo) and route.via.size <= steps }
}

pub spec fn times_named(routes: [Route], cargo: Container) -> Int {
  routes.sum(route => route.cargo.count_of(cargo))
}

// Any cargo that can be reached is named, by a route that's as short as any.
spec fn misses_nothing(routes: [Route], restow: Container, lifts: Lifts) -> Bool {
  every cargo in lifts.cargo {
    every steps: Size {
      if is_within(lifts, restow, :container(cargo), steps) { names_within(routes, cargo, steps) }
    }
  }
}

spec fn repeats_nothing(routes: [Route], lifts: Lifts) -> Bool {
  not has_distinct_ids(lifts.cargo)
    or every cargo in lifts.cargo { times_named(routes, cargo) <= 1 }
}

// All that `Tracer.routes` promises. The laws in trace_laws.stet follow from it.
pub spec fn is_trace(routes: [Route], restow: Container, lifts: Lifts) -> Bool {
  routes.all(route => is_real(route, restow, lifts))
    and misses_nothing(routes, restow, lifts)
    and repeats_nothing(routes, lifts)
}

// Names each container of cargo that the restow blocks once, by a shortest route. A box that's only
// lifted for the call's other job has no routes.
pub fn Tracer.routes(self, restow: Container) -> List<Route> {
  claim never panics
  claim is_trace(result, restow, @lifts)

  var routes = List<Route>(), seen = Set<Size>(), waiting = Deque<List<Size>>()
  waiting.push_back([])
  while waiting.pop_front() is some(via) {
    // The search only takes real steps.
    invariant every path in waiting.items() { @is_path(restow, path) }
    invariant every route in routes { is_real(route, restow, @lifts) }

    // It misses nothing, and sees each piece first by a shortest path.
    invariant is_shortest_first(waiting.items())
    invariant @is_frontier(restow, seen, waiting.items())
    invariant @names_seen_cargo(restow, seen, routes)

    // It names cargo only when it first sees it.
    invariant @names_cargo_once(seen, routes)

    spec seen_before = seen
    spec rest = waiting.items()
    upper = if via.last() is some(index) { @lifted[index] } else { Piece.container(restow) }
    found = mark_unseen(edit seen, @lifted_under(upper))
    proof step_keeps_paths(self, restow, via, rest, found)
    proof step_keeps_order(via, rest, found)
    proof step_keeps_frontier(self, restow, seen_before, seen, via, rest, found)
    queue_steps(edit waiting, via, found)

    spec routes_before = routes
    if @route_to(via, found) is some(route) {
      proof route_is_real(self, restow, via, found, route)
      routes.push(route)
    }

    proof step_names_cargo(self, restow, seen_before, seen, routes_before, routes, via.size)
  }

  prove every index in 0..@cargo_count {
    every steps: Size {
      if is_within(@lifts, restow, @lifted[index], steps) { seen.has(index) }
    }
  } by {
    near_pieces_are_seen(self, restow, seen, [], steps)
  }

  routes
}

fn Tracer.lifted_under(self, upper: Piece) -> List<Size> {
  claim every index: Size { result.has(index) == @is_under(index, upper) }

  upper.columns().flat_map(column => {
    indexes = @by_column.get(column) else return List<Size>()
    indexes.filter(index => @lifted[index].height(@deck) < upper.height(@deck))
  })
}

spec fn Tracer.is_under(self, index: Size, upper: Piece) -> Bool {
  index < @lifted.size and is_over(upper, @lifted[index], @deck)
}

// Returns those that hadn't been seen.
fn mark_unseen(edit seen: Set<Size>, indexes: [Size]) -> List<Size> {
  claim every index: Size {
    seen.has(index) == ((old seen).has(index) or indexes.has(index))
  }

  claim every index: Size {
    result.has(index) == (indexes.has(index) and not (old seen).has(index))
  }

  claim every index: Size { result.count_of(index) <= 1 }

  var unseen = List<Size>()
  for index in indexes {
    if seen.add(index) { unseen.push(index) }
  }

  unseen
}

fn queue_steps(edit waiting: Deque<List<Size>>, via: [Size], found: [Size]) {
  claim waiting.items() == old waiting.items() + found.map(index => via + [index])

  for index in found { waiting.push_back(via + [index]) }
}

// Returns none if nothing that was found is cargo.
fn Tracer.route_to(self, via: [Size], found: [Size]) -> Route? {
  proved require every index in via { index < @lifted.size }

  claim match result {
    some(route) => @is_route_to(route, via, found) and @adds_no_repeats(route.cargo, found)
    none => every index in found { index >= @cargo_count }
  }

  var cargo = List<Container>()
  for at, index in found {
    invariant @adds_no_repeats(cargo, found[..at])

    if index < @cargo_count and @lifted[index] is :container(container) { cargo.push(container) }
  }

  if cargo.is_empty() { return none }
  Route { via: via.map(index => @lifted[index]), cargo }
}
