// Why the breadth-first search in `Tracer.routes` meets its claims. A path is a list of indexes
// into the tracer's `lifted`, from just under the restow downward.
part of tracing

spec fn Tracer.end_of(self, restow: Container, path: [Size]) -> Piece {
  if path.last() is some(index) and index < @lifted.size {
    @lifted[index]
  } else {
    :container(restow)
  }
}

spec fn Tracer.is_path(self, restow: Container, path: [Size]) -> Bool {
  claim if result {
    every index in path { index < @lifted.size }
  }

  last = path.last() else return true
  before = path[..path.size - 1]
  @is_path(restow, before) and @is_under(last, @end_of(restow, before))
}

proof fn step_keeps_paths(
  tracer: Tracer,
  restow: Container,
  via: [Size],
  rest: [[Size]],
  found: [Size],
) {
  require tracer.is_path(restow, via), every path in rest { tracer.is_path(restow, path) }
  require every index in found { tracer.is_under(index, tracer.end_of(restow, via)) }

  claim every path in rest + found.map(index => via + [index]) { tracer.is_path(restow, path) }
}

proof fn path_leads_down(tracer: Tracer, restow: Container, path: [Size]) {
  require tracer.is_path(restow, path)

  claim every bottom: Piece {
    if is_over(tracer.end_of(restow, path), bottom, tracer.deck) {
      leads_down(restow, path.map(index => tracer.lifted[index]), bottom, tracer.deck)
    }
  }

  if path.size > 0 { path_leads_down(tracer, restow, path[..path.size - 1]) }
}

spec fn Tracer.is_route_to(self, route: Route, via: [Size], found: [Size]) -> Bool {
  via.all(index => index < @lifted.size)
    and route.via == via.map(index => @lifted[index])
    and route.cargo.size > 0
    and every cargo: Container {
      route.cargo.has(cargo) == any index in found { @lifts.cargo.get(index) == cargo }
    }
}

proof fn route_is_real(
  tracer: Tracer,
  restow: Container,
  via: [Size],
  found: [Size],
  route: Route,
) {
  require tracer.is_path(restow, via), tracer.is_route_to(route, via, found)
  require every index in found { tracer.is_under(index, tracer.end_of(restow, via)) }

  claim is_real(route, restow, tracer.lifts)

  path_leads_down(tracer, restow, via)
}

// The paths are in order of length, and differ by one step at most.
spec fn is_shortest_first(queue: [[Size]]) -> Bool {
  every i in 0..queue.size {
    every j in 0..i { queue[j].size <= queue[i].size <= queue[j].size + 1 }
  }
}

proof fn step_keeps_order(via: [Size], rest: [[Size]], found: [Size]) {
  require is_shortest_first([via] + rest)

  claim every path in rest { via.size <= path.size }
  claim is_shortest_first(rest + found.map(index => via + [index]))
}

// The restow, and each piece that's been seen, has been searched or is queued by a shortest path.
spec fn Tracer.is_frontier(self, restow: Container, seen: Set<Size>, queue: [[Size]]) -> Bool {
  (@is_searched(seen, :container(restow)) or (queue.size == 1 and queue[0].size == 0))
    and every index in 0..@lifted.size {
      if seen.has(index) {
        @is_searched(seen, @lifted[index]) or @is_queued(restow, queue, index)
      }
    }
}

spec fn Tracer.is_searched(self, seen: Set<Size>, upper: Piece) -> Bool {
  every index: Size {
    if @is_under(index, upper) { seen.has(index) }
  }
}

spec fn Tracer.is_queued(self, restow: Container, queue: [[Size]], index: Size) -> Bool {
  any path in queue {
    path.last() == index and @is_as_far_as(restow, index, path.size - 1)
  }
}

// Every way down to that piece goes through at least `least` others.
spec fn Tracer.is_as_far_as(self, restow: Container, index: Size, least: Int) -> Bool {
  index < @lifted.size and every steps: Size {
    if is_within(@lifts, restow, @lifted[index], steps) { least <= steps }
  }
}

// All that's nearer than the queued paths can lead to has been seen. With an empty queue, that's
// all that the restow blocks.
proof fn near_pieces_are_seen(
  tracer: Tracer,
  restow: Container,
  seen: Set<Size>,
  queue: [[Size]],
  steps: Size,
) {
  require tracer.is_frontier(restow, seen, queue)
  require every path in queue { steps < path.size }
  decreases steps

  claim every index in 0..tracer.lifted.size {
    if is_within(tracer.lifts, restow, tracer.lifted[index], steps) { seen.has(index) }
  }

  if steps > 0 { near_pieces_are_seen(tracer, restow, seen, queue, steps - 1) }
}

proof fn unseen_piece_is_far(
  tracer: Tracer,
  restow: Container,
  seen: Set<Size>,
  queue: [[Size]],
  index: Size,
  depth: Int,
) {
  require tracer.is_frontier(restow, seen, queue), every path in queue { depth <= path.size }
  require index < tracer.lifted.size, not seen.has(index)

  claim tracer.is_as_far_as(restow, index, depth)

  prove every steps: Size {
    if steps < depth {
      not is_within(tracer.lifts, restow, tracer.lifted[index], steps)
    }
  } by {
    near_pieces_are_seen(tracer, restow, seen, queue, steps)
  }
}

proof fn step_keeps_frontier(
  tracer: Tracer,
  restow: Container,
  before: Set<Size>,
  seen: Set<Size>,
  via: [Size],
  rest: [[Size]],
  found: [Size],
) {
  require tracer.is_frontier(restow, before, [via] + rest)
  require every path in rest { via.size <= path.size }
  require every index: Size { seen.has(index) == (before.has(index) or found.has(index)) }
  require every index: Size {
    found.has(index)
      == (tracer.is_under(index, tracer.end_of(restow, via)) and not before.has(index))
  }

  claim every index in found { tracer.is_as_far_as(restow, index, via.size) }
  claim tracer.is_frontier(restow, seen, rest + found.map(index => via + [index]))

  prove every index in found { tracer.is_as_far_as(restow, index, via.size) } by {
    unseen_piece_is_far(tracer, restow, before, [via] + rest, index, via.size)
  }
}

spec fn Tracer.names_seen_cargo(self, restow: Container, seen: Set<Size>, routes: [Route]) -> Bool {
  every index in 0..@cargo_count {
    every steps: Size {
      if seen.has(index) and is_within(@lifts, restow, @lifted[index], steps) {
        names_within(routes, @lifts.cargo[index], steps)
      }
    }
  }
}

proof fn step_names_cargo(
  tracer: Tracer,
  restow: Container,
  seen_before: Set<Size>,
  seen: Set<Size>,
  routes_before: [Route],
  routes: [Route],
  depth: Int,
) {
  require tracer.names_seen_cargo(restow, seen_before, routes_before)
  require every route in routes_before { routes.has(route) }
  require every index in 0..tracer.cargo_count {
    if seen.has(index) and not seen_before.has(index) {
      tracer.is_as_far_as(restow, index, depth)
        and names_within(routes, tracer.lifts.cargo[index], depth)
    }
  }

  claim tracer.names_seen_cargo(restow, seen, routes)
}

spec fn Tracer.names_cargo_once(self, seen: Set<Size>, routes: [Route]) -> Bool {
  not has_distinct_ids(@lifts.cargo) or every index in 0..@cargo_count {
    times_named(routes, @lifts.cargo[index]) <= Int(seen.has(index))
  }
}

spec fn Tracer.adds_no_repeats(self, cargo: [Container], found: [Size]) -> Bool {
  not has_distinct_ids(@lifts.cargo) or every index in 0..@cargo_count {
    cargo.count_of(@lifts.cargo[index]) == found.count_of(index)
  }
}
