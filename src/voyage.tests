import ./samples { box, calls_at }

fn voyage_with(containers: [Container]) -> Voyage {
  var manifest = Manifest(80, calls_at(["A", "B", "C"]))
  for container in containers { manifest.add_container(container) }
  Voyage(manifest)
}

test "each leg has the boxes that are then on board, in the plan's order" {
  voyage = voyage_with([
    box("LATE", 2, 82, from: "B", to: "FAR"),
    box("THROUGH", 2, 86, to: "C"),
    box("EARLY", 1, 82, to: "A"),
    box("SHORT", 3, 82, from: "A", to: "B"),
  ])
  (leg, ids) = each((0, "THROUGH EARLY"), (1, "THROUGH SHORT"), (2, "LATE THROUGH"), (3, "LATE"))
  expect voyage.ship_on(leg).containers.map(container => container.id).join(" ") == ids
}

test "a load has to fit with the boxes that stay, and not with those that have left" {
  (bay, tier) = each((1, 82), (2, 82), (4, 84))
  load = box("LOAD", bay, tier, from: "B", to: "FAR")
  _ = voyage_with([load, box("GONE", 2, 82, to: each("A", "B"))])
  expect voyage_with([
    load,
    box("STAYS", 2, 82, from: each<Name?>(none, "A", "B"), to: "C"),
  ]) fails Misfit { .. }
}

test "a load doesn't fit in the place of a kept box" {
  kept = box("KEPT", 2, 82, to: "A", is_kept: true)
  expect voyage_with([
    kept,
    box("LOAD", 1, 82, from: each<Name?>("A", "B"), to: "C"),
  ]) fails Misfit { load: "LOAD", .. }
}

test "the load that's refused is the first by call, and then in the plan's order" {
  expect voyage_with([
    box("LATER", 1, 82, from: "B", to: "FAR"),
    box("FITS", 3, 82, from: "A", to: "FAR"),
    box("FIRST", 3, 82, from: "A", to: "FAR"),
    box("SECOND", 1, 82, from: "A", to: "FAR"),
    box("STAYS", 1, 82, to: "FAR"),
  ]) fails Misfit { load: "FIRST", .. }
}
