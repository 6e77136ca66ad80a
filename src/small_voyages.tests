// Generated voyages for tests, on ships like those of small_ships.tests.
import ./manifest { Manifest }
import ./position { Position }
import ./samples { calls_at }
import ./ship { Container, Name }
import ./small_ships { SmallBay, SmallCover, SmallDeck, SmallLevel, SmallRow, small_ship }
import ./voyage { Voyage }
import ./voyage_model { Model }

pub const small_calls: List<Name> = ["P", "Q", "R"]
const destinations: List<Name> = ["P", "Q", "R", "FAR"]

type SmallLeg = Int where 0 <= it <= 3

// The box is on board from the lower of its legs to the higher. One from leg 0 isn't a load.
pub data SmallTrip {
  bay: SmallBay,
  row: SmallRow,
  level: SmallLevel,
  legs: (SmallLeg, SmallLeg),
  coins: (Bool, Bool),  // It's kept if both are true, so most boxes still leave.
}

pub fn SmallTrip.container(self, index: Size, deck: SmallDeck) -> Container {
  first_leg = min(@legs.0, @legs.1)
  Container {
    id: "B{index}",
    position: Position { bay: @bay, row: @row, tier: deck + @level },
    destination: destinations[max(@legs.0, @legs.1)],
    origin: if first_leg == 0 { none } else { small_calls[first_leg - 1] },
    is_kept: @coins.0 and @coins.1,
  }
}

// A box that doesn't fit with those before it is left ashore.
pub fn small_voyage(trips: [SmallTrip], covers: [SmallCover], deck: SmallDeck) -> Voyage {
  var manifest = Manifest(deck, calls_at(small_calls))
  for cover in small_ship([], covers, deck).covers { manifest.add_cover(cover) }

  var voyage = Voyage(manifest)
  for index, trip in trips {
    var longer = voyage.manifest
    longer.add_container(trip.container(index, deck)) catch _ { continue }
    voyage = Voyage(longer) catch _ { continue }
  }

  voyage
}

// Its boxes may not all fit. It starts with a cover, so that its plan is never empty.
pub fn small_model(trips: [SmallTrip], covers: [SmallCover], deck: SmallDeck) -> Model {
  Model {
    calls: small_calls,
    boxes: List.filled_by(trips.size, index => trips[index].container(index, deck)),
    covers: small_ship([], [SmallCover { bays: (1, 1), rows: [0] }] + covers, deck).covers,
    deck,
  }
}
