// The new count beside the old one.
import ./count { Lifts }
import ./old_module { OldContainer, OldModule }
import ./ship { Container, Ship, has_distinct_ids }

// `extra` has the restows that the old count missed.
pub type Comparison {
  pub readonly lifts: Lifts,
  pub readonly old_count: Size,
  pub readonly extra: List<Container>,
}
  claim every container in @extra { @lifts.restows.has(container) }

pub fn both_counts(ship: Ship, here: Str) -> Comparison {
  claim result.lifts == count.lifts(ship, :unloading(here))
  claim has_distinct_ids(result.extra)
  claim any old_restows(asked_ship, asked_port) returned old_ids {
    asked_ship.containers == ship.containers and asked_port == here and is_beside(result, old_ids)
  }

  side_by_side(old_restows(ship, here), count.lifts(ship, :unloading(here)))
}

// The old count is the size of its list, and the extra lifts are the restows that aren't in it.
spec fn is_beside(compared: Comparison, old_ids: [Text]) -> Bool {
  compared.old_count == old_ids.size and every container: Container {
    compared.extra.has(container)
      == (compared.lifts.restows.has(container) and not old_ids.has(container.id))
  }
}

fn side_by_side(old_ids: [Text], take lifts: Lifts) -> Comparison {
  claim result.lifts == lifts and is_beside(result, old_ids)
  claim if has_distinct_ids(lifts.restows) { has_distinct_ids(result.extra) }

  billed_before = Set.of(old_ids)
  extra = lifts.restows.filter(container => not billed_before.has(container.id))

  // Nothing is proved of the Go code, so its answer is checked.
  if old_ids.size + extra.size != lifts.restows.size {
    panic("the old count billed a container twice, or one that isn't in the way")
  }

  Comparison { lifts, old_count: old_ids.size, extra }
}

pub fn old_restows(ship: Ship, here: Str) -> List<Text> {
  containers = ship.containers.map(container => OldContainer {
    id: container.id,
    position: "{container.position}",
    destination: container.destination,
  })

  OldModule.restows(containers, here)
}
