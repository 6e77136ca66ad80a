test "Go decodes a position, or says why it can't" {
  expect OldModule.decode("0140382") == Position { bay: 14, row: 3, tier: 82 }
  expect OldModule.decode("000382") fails glue.LibraryError { message: "bays are numbered from 01" }
}

test "Go reads back every position that's printed" (position: Position) {
  expect OldModule.decode("{position}") == position
}

test "Go counts what's straight above the cargo" {
  containers = [
    OldContainer { id: "CARGO", position: "010182", destination: "HERE" },
    OldContainer { id: "SHORT", position: "010184", destination: "ON" },
    OldContainer { id: "LONG", position: "020186", destination: "ON" },
  ]
  expect OldModule.restows(containers, "HERE") == ["SHORT"]
}

test "every tier 00 is told both ends of the range" (place: Position) {
  code = "{each(place.bay, 0).zero_pad(each(2, 3))}{place.row.zero_pad(2)}00"
  expect OldModule.decode(code) fails glue.LibraryError {
    message: "tiers are numbered from 01 to 99",
  }
}

// A seventh digit belongs to the bay, so this isn't tier 102.
expect OldModule.decode("0201102") == Position { bay: 20, row: 11, tier: 2 }
