// The new count beside the old one.
import ./count { Lifts }
import ./old_module { OldContainer, OldModule }
import ./ship { Container, Ship }

// `extra` has the restows that the old count missed.
pub data Comparison { lifts: Lifts, old_count: Size, extra: List<Container> }

pub fn both_counts(ship: Ship, here: Str) -> Comparison {
  old_ids = old_restows(ship, here)
  billed_before = Set.of(old_ids)
  lifts = count.lifts(ship, here)
  extra = lifts.restows.filter(container => not billed_before.has(container.id))

  // Nothing is proved of the Go code, so its answer is checked.
  if old_ids.size + extra.size != lifts.restows.size {
    panic("the old count billed a container twice, or one that isn't in the way")
  }

  Comparison { lifts, old_count: old_ids.size, extra }
}

pub fn old_restows(ship: Ship, here: Str) -> List<Text> {
  containers = ship.containers.map(container => OldContainer {
    id: container.id,
    position: "{container.position}",
    destination: container.destination,
  })

  OldModule.restows(containers, here)
}
