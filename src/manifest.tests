import ./calls { RouteMistake }
import ./position { Position }
import ./ship { Name }

fn one_call() -> Manifest {
  var calls = Calls()
  calls.add("HERE")
  Manifest(80, calls)
}

// Every one of these has the same place.
fn box(id: Name, origin: Name?) -> Container {
  Container { id, position: Position { bay: 1, row: 1, tier: 82 }, destination: "ON", origin }
}

fn cover(name: Name) -> Cover { Cover { name, first_bay: 1, last_bay: 1, rows: [1] } }

test "loads are listed among the boxes, but take no place on the ship as it arrives" {
  var manifest = one_call()
  manifest.add_container(box("FIRST", "HERE"))
  manifest.add_container(box("BOX", none))
  manifest.add_container(box("LAST", "HERE"))
  expect manifest.add_container(box("SECOND", none)) fails Conflict.same_place(_, _)
  expect manifest.add_container(box("LOST", "FAR")) fails RouteMistake.not_a_call("FAR")
  expect manifest.containers.map(container => container.id) == ["FIRST", "BOX", "LAST"]
  expect manifest.ship.containers == [box("BOX", none)]
}

test "boxes, loads and covers share one set of names" {
  var manifest = one_call()
  manifest.add_container(box("BOX", none))
  manifest.add_container(box("LOAD", "HERE"))
  manifest.add_cover(cover("COVER"))

  name: Name = each("BOX", "LOAD", "COVER")
  expect manifest.add_container(box(name, none)) fails Conflict.repeated(_)
  expect manifest.add_container(box(name, "HERE")) fails Conflict.repeated(_)
  expect manifest.add_cover(cover(name)) fails Conflict.repeated(_)
}
