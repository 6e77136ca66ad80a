import ./samples { box }

expect read_name("nlRtm") == "NLRTM"
expect read_name("") is none
expect read_name("a b") is none

test "a name is kept whole, so long ones that begin alike aren't confused" (length: u8) {
  expect read_name("{"a".repeat(length)}z") == "{"A".repeat(length)}Z"
}

test "a long box may rest across two short ones, but not share a place with either" {
  var ship = Ship(80)
  ship.add_container(box("SHORT", each(1, 3), 82))
  expect ship.add_container(box("LONG", 2, 82)) fails :same_place(_, _)
  ship.add_container(box("LONG", 2, 84))
  expect ship.add_container(box("THIRD", each(1, 2, 3), 84)) fails :same_place(_, _)
  expect ship.containers.size == 2
}

test "a name is used once" {
  var ship = Ship(80)
  cover = Cover { name: "H1", first_bay: 1, last_bay: 3, rows: [1] }
  ship.add_cover(cover)
  ship.add_container(box("A", 1, 82))
  expect ship.add_cover(cover) fails :repeated("H1")
  expect ship.add_container(box("A", 3, 82)) fails :repeated("A")
}

test "long boxes in a stack line up, though the deck needn't line up with the hold" {
  var ship = Ship(80)
  ship.add_container(box("A", 4, 2))
  expect ship.add_container(box("B", each(2, 6), 4)) fails :staggered(_, _)
  ship.add_container(box("B", 4, 4))
  ship.add_container(box("C", 2, 82))
}

test "the ship's own deck says which long boxes have to line up" {
  deck = each(3, 50, 72, 80, 82, 98)
  var ship = Ship(deck)
  ship.add_container(box("HOLD", 2, deck - 1))
  ship.add_container(box("DECK", 4, deck))
  expect ship.add_container(box("LOW", 4, deck - 2)) fails :staggered(_, _)
  expect ship.add_container(box("HIGH", 6, deck + 1)) fails :staggered(_, _)
}
