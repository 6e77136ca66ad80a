import ./position { Position }
import ./small_ships { parse_ship }

// Takes a plan with semicolons between its lines.
fn lifts_for(lines: Str) -> Lifts {
  lifts(parse_ship(lines.replace(";", "\n")), :unloading("HERE"))
}

fn billed(lines: Str) -> Text {
  lifts_for(lines).restows.map(container => container.id).join(" ")
}

expect lifts(Ship(80), :unloading("HERE")).restows.is_empty()

test "only what stays above the cargo is billed, and only once" {
  expect billed("box D 010188 ON; box A 010182 HERE; box C 010186 HERE; box B 010184 ON") == "D B"
  expect billed("box A 010182 ON; box B 010184 HERE; box C 010386 ON; box D 030186 ON") == ""
}

test "a long box is lifted for either short box beneath it, or both" {
  (fore, aft) = each(("HERE", "ON"), ("ON", "HERE"), ("HERE", "HERE"))
  expect billed("box A 010182 {fore}; box B 030182 {aft}; box LONG 020184 ON") == "LONG"
}

test "a long box takes along what's on its other end, but not what's under it" {
  expect billed("box A 010182 HERE; box B 030182 ON; box LONG 020184 ON; box C 030186 ON")
    == "LONG C"
}

test "neighboring long bays don't touch" {
  expect billed("box A 020182 HERE; box B 060184 ON; box C 050186 ON") == ""
}

test "opening a hatch clears every stack on its cover, and no other" {
  found = lifts_for(
    "cover H1 02 01,03; cover H2 02 02; box CARGO 010102 HERE; box HOLD 020304 ON;"
      + "box FAR 030382 ON; box OTHER 020282 ON; box AFT 050182 ON; box OFF 010382 HERE"
  )
  expect found.restows.map(container => container.id) == ["FAR"]
  expect found.covers.map(cover => cover.name) == ["H1"]
}

test "cargo on deck opens no hatch" {
  found = lifts_for("cover H 02 01,03; box A 020180 HERE; box B 020382 ON; box C 020102 ON")
  expect found.restows.is_empty() and found.covers.is_empty()
}

test "a restow in the hold can open a second cover" {
  expect billed(
    "cover F 01 01; cover A 03 01,03; box X 010102 HERE; box LONG 020104 ON; box D 030382 ON"
  ) == "LONG D"
}

test "a stack across two covers comes off for either, without opening the other" {
  expect billed(
    "cover P 02 02,00; cover S 02 00,01; box X 020102 HERE; box MID 020082 ON; box D 020282 ON"
  ) == "MID"
}

test "a cover carries its stacks in the last bays, rows and tiers" {
  expect billed(
    "deck 80; cover H 998 98,99; box X 9999979 HERE; box A 9979880 ON; box B 9989999 ON"
  ) == "A B"
}

test "a cover is lifted once, in any bay, however much cargo is under it" {
  bay = each(2, 98, 102, 998)
  found = lifts_for(
    "cover H {bay} 01,03,01; box A {(bay - 1).zero_pad(2)}0102 HERE;"
      + "box B {bay.zero_pad(2)}0104 HERE; box C {bay.zero_pad(2)}0302 HERE"
  )
  expect found.cargo.map(container => container.id) == ["A", "B", "C"]
  expect found.covers.map(cover => cover.name) == ["H"]
}

test "the lowest deck has no hold, and the highest has one tier" {
  ship = "cover H 02 01,03; box X 020101 HERE; box A 020398 ON; box B 020399 ON"
  expect billed("deck 1; {ship}") == ""
  expect billed("deck 2; {ship}") == "A B"
  expect billed("deck 99; {ship}") == "B"
}

test "a load is reached as cargo is, and only at the port where it comes aboard" {
  var ship = parse_ship("cover H 02 01,03\nbox DECK 020382 ON\nbox BESIDE 020304 HERE")
  place = Position { bay: 1, row: 1, tier: 2 }
  ship.add_container(Container { id: "LOAD", position: place, destination: "ON", origin: "HERE" })

  found = lifts(ship, :loading("HERE"))
  expect found.cargo.map(container => container.id) == ["LOAD"]
  expect found.restows.map(container => container.id) == ["DECK"]
  expect found.covers == ship.covers
  expect lifts(ship, :loading("ON")) == Lifts { cargo: [], restows: [], covers: [], deck: 80 }
}
