import ./position { Bay, Position }

fn box(id: Name, bay: Bay, tier: Tier, origin: Name?, destination: Name) -> Container {
  Container { id, position: Position { bay, row: 1, tier }, destination, origin }
}

// It calls at A, B and C.
fn voyage_with(containers: [Container]) -> Voyage {
  var calls = Calls()
  calls.add("A")
  calls.add("B")
  calls.add("C")

  var manifest = Manifest(80, calls)
  for container in containers { manifest.add_container(container) }
  Voyage(manifest)
}

test "each leg has the boxes that are then on board, in the plan's order" {
  voyage = voyage_with([
    box("LATE", 2, 82, "B", "FAR"),
    box("THROUGH", 2, 86, none, "C"),
    box("EARLY", 1, 82, none, "A"),
    box("SHORT", 3, 82, "A", "B"),
  ])
  (leg, ids) = each((0, "THROUGH EARLY"), (1, "THROUGH SHORT"), (2, "LATE THROUGH"), (3, "LATE"))
  expect voyage.ship_on(leg).containers.map(container => container.id).join(" ") == ids
}

test "a load has to fit with the boxes that stay, and not with those that have left" {
  (bay, tier) = each((1, 82), (2, 82), (4, 84))
  load = box("LOAD", bay, tier, "B", "FAR")
  _ = voyage_with([load, box("GONE", 2, 82, none, each("A", "B"))])
  expect voyage_with([load, box("STAYS", 2, 82, each<Name?>(none, "A", "B"), "C")]) fails Misfit {
    ..,
  }
}

test "a load doesn't fit in the place of a kept box" {
  kept = Container { ..box("KEPT", 2, 82, none, "A"), is_kept: true }
  expect voyage_with([kept, box("LOAD", 1, 82, each<Name?>("A", "B"), "C")]) fails Misfit {
    load: "LOAD",
    ..,
  }
}

test "the load that's refused is the first by call, and then in the plan's order" {
  expect voyage_with([
    box("LATER", 1, 82, "B", "FAR"),
    box("FITS", 3, 82, "A", "FAR"),
    box("FIRST", 3, 82, "A", "FAR"),
    box("SECOND", 1, 82, "A", "FAR"),
    box("STAYS", 1, 82, none, "FAR"),
  ]) fails Misfit { load: "FIRST", .. }
}
