import ./ship { Ship }
import ./small_ships { SmallBox, SmallCover, SmallDeck, parse_ship, small_ship }

test "a deck box is traced through a cover and a long box" {
  ship = parse_ship("cover H 03 01,03\nbox X 010102 HERE\nbox LONG 020104 ON\nbox DECK 030382 ON")
  [cargo, long, deck] = ship.containers else panic("there are three")
  expect Tracer(count.lifts(ship, :unloading("HERE"))).routes(deck)
    == [Route { via: [:cover(ship.covers[0]), :container(long)], cargo: [cargo] }]
}

test "a box on two covers is traced through the one that's straight over the cargo" {
  (place, nearest) = each(("010102", 0), ("030102", 1))
  ship = parse_ship("""
    cover FORE 01 01,03
    cover AFT 03 01,03
    box X {place} HERE
    box LONG 020104 ON
    box DECK 020382 ON
    """)
  [cargo, _, deck] = ship.containers else panic("there are three")
  expect Tracer(count.lifts(ship, :unloading("HERE"))).routes(deck)
    == [Route { via: [:cover(ship.covers[nearest])], cargo: [cargo] }]
}

// A restow blocks some cargo if it would have to be lifted for that cargo alone.
fn blocks(ship: Ship, restow: Container, cargo: Container) -> Bool {
  var alone = Ship(ship.deck)
  for cover in ship.covers { alone.add_cover(cover) }
  for container in ship.containers {
    alone.add_container(Container { ..container, destination: container.id })
  }

  count.lifts(alone, :unloading(cargo.id)).restows.any(container => container.id == restow.id)
}

test "each restow is traced to all the cargo that it blocks, once, by the fewest real steps" (
  boxes: [SmallBox; 24],
  covers: List<SmallCover>,
  deck: SmallDeck,
) {
  ship = small_ship(boxes, covers, deck)
  lifts = count.lifts(ship, :unloading("HERE"))
  tracer = Tracer(lifts)
  for restow in lifts.restows {
    routes = tracer.routes(restow)
    traced = routes.flat_map(route => route.cargo.map(cargo => cargo.id))
    blocked = lifts.cargo.filter(cargo => blocks(ship, restow, cargo)).map(cargo => cargo.id)
    expect not traced.is_empty()
    expect traced.sorted() == blocked.sorted()
    for route in routes {
      expect_real_steps(ship, restow, route)
      expect_no_shortcut(ship, restow, route)
    }
  }
}

fn expect_real_steps(ship: Ship, restow: Container, route: Route) {
  for cargo in route.cargo {
    steps = [Piece.container(restow)] + route.via + [Piece.container(cargo)]
    for at in 1..steps.size {
      expect steps[at - 1].height(ship.deck) > steps[at].height(ship.deck)
      expect steps[at - 1].columns().any(column => steps[at].columns().has(column))
    }
  }
}

fn expect_no_shortcut(ship: Ship, restow: Container, route: Route) {
  var reached: List<Piece> = [:container(restow)]
  for _ in route.via {
    reached = piece.bottom_up(ship).filter(lower => reached.any(upper => {
      upper.height(ship.deck) > lower.height(ship.deck)
        and upper.columns().any(column => lower.columns().has(column))
    }))

    expect not route.cargo.any(cargo => reached.has(:container(cargo)))
  }
}

test "a box that's over nothing lifted has no routes" {
  ship = parse_ship("box X 010184 HERE\nbox FREE {each("010182", "020182", "030186")} ON")
  expect Tracer(count.lifts(ship, :unloading("HERE"))).routes(ship.containers[1]).is_empty()
}
