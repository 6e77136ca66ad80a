// Generated ships for tests. They're crowded, so that things often overlap, and may be odd in any
// way that a plan can be, with gaps in stacks, open holds and covers that share rows.
import ./plan
import ./position { Position, Tier }
import ./ship { Container, Cover, Ship }

pub type SmallBay = Int where 1 <= it <= 6
pub type SmallRow = Int where 0 <= it <= 2

// A box's level is how many tiers it is above the deck's lowest, so it's negative in the hold.
pub type SmallLevel = Int where -3 <= it <= 3
pub type SmallDeck = Tier where 4 <= it <= 96  // This leaves room for every level.

pub data SmallBox { bay: SmallBay, row: SmallRow, level: SmallLevel, is_leaving: Bool }
pub data SmallCover { bays: (SmallBay, SmallBay), rows: List<SmallRow> } where rows.size > 0

// Cargo leaves at HERE. A box that the ship refuses is left ashore.
pub fn small_ship(boxes: [SmallBox], covers: [SmallCover], deck: SmallDeck) -> Ship {
  var ship = Ship(deck)
  for index, box in boxes {
    ship.add_container(Container {
      id: "B{index}",
      position: Position { bay: box.bay, row: box.row, tier: deck + box.level },
      destination: if box.is_leaving { "HERE" } else { "ON" },
    }) catch _ {}
  }

  for index, cover in covers {
    (a, b) = cover.bays
    ship.add_cover(Cover {
      name: "H{index}",
      first_bay: min(a, b),
      last_bay: max(a, b),
      rows: cover.rows.map(row => row),
    })
  }

  ship
}

// Reads a plan that has no `calls` line.
pub fn parse_ship(text: Str) -> Ship {
  manifest = plan.parse(text).manifest
  expect manifest.calls.ports.is_empty()
  manifest.arriving
}
