// Builders for tests that write their boxes and calls by hand.
import ./calls { Calls }
import ./position { Bay, Position, Tier }
import ./ship { Container, Name }

// It's in row 01, so two that are given no bay or tier have the same place.
pub fn box(
  id: Name = "BOX",
  bay: Bay = 1,
  tier: Tier = 82,
  from: Name? = none,
  to: Name = "ON",
  is_kept: Bool = false,
) -> Container {
  Container { id, position: Position { bay, row: 1, tier }, destination: to, origin: from, is_kept }
}

pub fn calls_at(ports: [Name]) -> Calls {
  var made = Calls()
  for name in ports { made.add(name) }
  made
}
