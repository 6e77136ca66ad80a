// All that a voyage's plan lists. Whether a load fits depends on lines that may come after it, so
// that's left to voyage.stet.
import ./calls { Calls }
import ./position { Tier }
import ./ship { Conflict, Container, Cover, Ship, clash, has_distinct_ids, is_taken }

pub type Manifest {
  pub readonly calls: Calls,
  pub readonly ship: Ship,                        // As it arrives at the first call.
  pub readonly containers: List<Container> = [],  // Its boxes and the loads, in the plan's order.
  names: Set<Text> = Set(),
}
  claim @ship.containers == @containers.filter(container => container.origin is none)
  claim every container in @containers { @calls.can_carry(container) }
  claim has_distinct_ids(@containers)
  claim every container in @containers {
    every cover in @ship.covers { container.id != cover.name }
  }
  claim every name: Text {
    @names.has(name) == is_taken(name, @containers, @ship.covers)
  }

pub fn Manifest.new(deck: Tier, take calls: Calls) -> Manifest {
  claim result.calls.ports == calls.ports and result.ship.deck == deck
  claim result.containers.is_empty() and result.ship.covers.is_empty()

  Manifest { calls, ship: Ship(deck) }
}

pub fn Manifest.add_cover(edit self, cover: Cover) {
  claim never panics
  claim @ship.covers == if succeeds { old @ship.covers + [cover] } else { old @ship.covers }
  claim @containers == old @containers
  claim @calls.ports == old @calls.ports and @ship.deck == old @ship.deck
  claim fails == is_taken(cover.name, old @containers, old @ship.covers)

  if @names.has(cover.name) { fail Conflict.repeated(cover.name) }
  @ship.add_cover(cover)
  @names.add(cover.name)
}

pub fn Manifest.add_container(edit self, take container: Container) {
  claim never panics
  claim @containers == if succeeds { old @containers + [container] } else { old @containers }
  claim @ship.covers == old @ship.covers
  claim @calls.ports == old @calls.ports and @ship.deck == old @ship.deck
  claim fails
    == (is_taken(container.id, old @containers, old @ship.covers)
      or not @calls.can_carry(container)
      or (container.origin is none and any other in old @ship.containers {
        clash(container.position, other.position, @ship.deck)
      }))

  if @names.has(container.id) { fail Conflict.repeated(container.id) }
  @calls.check_route(container)
  if container.origin is none { @ship.add_container(container) }
  @names.add(container.id)
  @containers.push(container)
}
