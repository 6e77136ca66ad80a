// All that a voyage's plan lists. Whether a load fits depends on lines that may come after it, so
// that's left to voyage.stet.
import ./calls { Calls }
import ./position { Tier }
import ./ship { Conflict, Container, Cover, Ship, clash, has_distinct_ids, is_taken }

pub type Manifest {
  pub readonly calls: Calls,
  pub readonly arriving: Ship,  // At the first call, so it has no loads.
  // In the plan's order.
  pub readonly boxes_and_loads: List<Container> = [],
  names: Set<Text> = Set(),
}
  claim @arriving.containers == @boxes_and_loads.filter(container => container.origin is none)
  claim every container in @boxes_and_loads { @calls.can_carry(container) }
  claim has_distinct_ids(@boxes_and_loads)
  claim every container in @boxes_and_loads {
    every cover in @arriving.covers { container.id != cover.name }
  }
  claim every name: Text {
    @names.has(name) == is_taken(name, @boxes_and_loads, @arriving.covers)
  }

pub fn Manifest.new(deck: Tier, take calls: Calls) -> Manifest {
  claim result.calls.ports == calls.ports and result.arriving.deck == deck
  claim result.boxes_and_loads.is_empty() and result.arriving.covers.is_empty()

  Manifest { calls, arriving: Ship(deck) }
}

pub fn Manifest.add_cover(edit self, cover: Cover) {
  claim never panics
  claim @arriving.covers
    == if succeeds { old @arriving.covers + [cover] } else { old @arriving.covers }
  claim @boxes_and_loads == old @boxes_and_loads
  claim @calls.ports == old @calls.ports and @arriving.deck == old @arriving.deck
  claim fails == is_taken(cover.name, old @boxes_and_loads, old @arriving.covers)

  if @names.has(cover.name) { fail Conflict.repeated(cover.name) }
  @arriving.add_cover(cover)
  @names.add(cover.name)
}

pub fn Manifest.add_container(edit self, take container: Container) {
  claim never panics
  claim @boxes_and_loads
    == if succeeds { old @boxes_and_loads + [container] } else { old @boxes_and_loads }
  claim @arriving.covers == old @arriving.covers
  claim @calls.ports == old @calls.ports and @arriving.deck == old @arriving.deck
  claim fails
    == (is_taken(container.id, old @boxes_and_loads, old @arriving.covers)
      or not @calls.can_carry(container)
      or (container.origin is none and any other in old @arriving.containers {
        clash(container.position, other.position, @arriving.deck)
      }))

  if @names.has(container.id) { fail Conflict.repeated(container.id) }
  @calls.check_route(container)
  if container.origin is none { @arriving.add_container(container) }
  @names.add(container.id)
  @boxes_and_loads.push(container)
}
