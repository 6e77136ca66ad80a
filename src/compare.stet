// The new count beside the old one.
import ./call { Bill, Call }
import ./old_module { OldContainer, OldModule }
import ./ship { Container, has_distinct_ids }

// `extra` has the restows that the old count missed.
pub type Comparison {
  pub readonly bill: Bill,
  pub readonly old_count: Size,
  pub readonly extra: List<Container>,
}
  claim every container in @extra { @bill.restows.has(container) }

// A comparison's figures, which can be kept for a table without its lists.
pub data Counts { covers: Size, old_count: Size, new_count: Size }

pub fn Comparison.counts(self) -> Counts {
  Counts { covers: @bill.covers.size, old_count: @old_count, new_count: @bill.restows.size }
}

pub fn both_counts(call: Call) -> Comparison {
  claim result.bill == call.bill()
  claim has_distinct_ids(result.extra)
  claim any old_restows(asked) returned old_ids {
    identical(asked, call) and is_beside(result, old_ids)
  }

  side_by_side(old_restows(call), call.bill())
}

// The old count is the size of its list, and the extra lifts are the restows that aren't in it.
spec fn is_beside(compared: Comparison, old_ids: [Text]) -> Bool {
  compared.old_count == old_ids.size and every container: Container {
    compared.extra.has(container)
      == (compared.bill.restows.has(container) and not old_ids.has(container.id))
  }
}

fn side_by_side(old_ids: [Text], take bill: Bill) -> Comparison {
  claim result.bill == bill and is_beside(result, old_ids)
  claim if has_distinct_ids(bill.restows) { has_distinct_ids(result.extra) }

  billed_before = Set.of(old_ids)
  extra = bill.restows.filter(container => not billed_before.has(container.id))

  // Nothing is proved of the Go code, so its answer is checked.
  if old_ids.size + extra.size != bill.restows.size {
    panic("the old count billed a container twice, or one that isn't in the way")
  }

  Comparison { bill, old_count: old_ids.size, extra }
}

pub fn old_restows(call: Call) -> List<Text> {
  // A kept box is passed with no destination, so that it's cargo for no port.
  var containers = call.arriving.containers.map(box => {
    old_container(box, if box.is_kept { "" } else { box.destination })
  })

  // The Go code only knows of unloading, so a load is passed as cargo that leaves from its place.
  if call.sailing is some(sailing) {
    for box in sailing.containers {
      if box.origin == call.here { containers.push(old_container(box, call.here)) }
    }
  }

  OldModule.restows(containers, call.here)
}

fn old_container(box: Container, destination: Str) -> OldContainer {
  OldContainer { id: box.id, position: "{box.position}", destination }
}
