import ./calls { RouteMistake }
import ./samples { box, calls_at }
import ./ship { Name }

fn one_call() -> Manifest { Manifest(80, calls_at(["HERE"])) }

fn cover(name: Name) -> Cover { Cover { name, first_bay: 1, last_bay: 1, rows: [1] } }

test "loads are listed among the boxes, but take no place on the ship as it arrives" {
  var manifest = one_call()
  manifest.add_container(box("FIRST", from: "HERE"))
  manifest.add_container(box("BOX"))
  manifest.add_container(box("LAST", from: "HERE"))
  expect manifest.add_container(box("SECOND")) fails Conflict.same_place(_, _)
  expect manifest.add_container(box("LOST", from: "FAR")) fails RouteMistake.not_a_call("FAR")
  expect manifest.boxes_and_loads().map(container => container.id) == ["FIRST", "BOX", "LAST"]
  expect manifest.arriving.containers == [box("BOX")]
}

test "boxes, loads and covers share one set of names" {
  var manifest = one_call()
  manifest.add_container(box("BOX"))
  manifest.add_container(box("LOAD", from: "HERE"))
  manifest.add_cover(cover("COVER"))

  name: Name = each("BOX", "LOAD", "COVER")
  expect manifest.add_container(box(name)) fails Conflict.repeated(_)
  expect manifest.add_container(box(name, from: "HERE")) fails Conflict.repeated(_)
  expect manifest.add_cover(cover(name)) fails Conflict.repeated(_)
}

test "keeping marks just the boxes and loads that are named, on the ship too" {
  var manifest = one_call()
  manifest.add_container(box("KEPT"))
  manifest.add_container(box("LOAD", from: "HERE"))
  manifest.add_container(box("OTHER", tier: 84))
  manifest.keep(Set.of<Text>(["LOAD", "KEPT", "NOBODY"]))
  expect manifest.boxes_and_loads().map(container => container.is_kept) == [true, true, false]
  expect manifest.arriving.containers == [box("KEPT", is_kept: true), box("OTHER", tier: 84)]
}
