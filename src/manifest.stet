// All that a plan lists. Whether a load fits depends on lines that may come after it, so that's
// left to voyage.stet.
import ./calls { Calls }
import ./open_holds { lacks_cover }
import ./position { Tier }
import ./ship { Conflict, Container, Cover, Ship, are_marked, clash, has_distinct_ids, is_taken }

pub type Manifest {
  pub readonly calls: Calls,    // It has no ports if the plan has no `calls` line.
  pub readonly arriving: Ship,  // At the first call, so it has no loads.
  load_ids: Set<Text> = Set(),
  // Until there's a load, the ship's own list serves, which saves a copy of every box.
  with_loads: List<Container>? = none,
}
  claim @arriving.containers == @boxes_and_loads().filter(container => container.origin is none)
  claim every container in @boxes_and_loads() { @calls.can_carry(container) }
  claim has_distinct_ids(@boxes_and_loads())
  claim every container in @boxes_and_loads() {
    every cover in @arriving.covers { container.id != cover.name }
  }
  claim every name: Text {
    @load_ids.has(name)
      == any load in @boxes_and_loads() { load.id == name and load.origin is not none }
  }

// They're in the plan's order.
pub fn Manifest.boxes_and_loads(self) -> [Container] {
  if @with_loads is some(listed) { listed } else { @arriving.containers }
}

pub fn Manifest.new(deck: Tier, take calls: Calls) -> Manifest {
  claim result.calls.ports == calls.ports and result.arriving.deck == deck
  claim result.boxes_and_loads().is_empty() and result.arriving.covers.is_empty()

  Manifest { calls, arriving: Ship(deck) }
}

pub fn Manifest.add_cover(edit self, cover: Cover) {
  claim never panics
  claim @arriving.covers
    == if succeeds { old @arriving.covers + [cover] } else { old @arriving.covers }
  claim @boxes_and_loads() == old @boxes_and_loads()
  claim @calls.ports == old @calls.ports and @arriving.deck == old @arriving.deck
  claim fails == is_taken(cover.name, old @boxes_and_loads(), old @arriving.covers)

  if @has_name(cover.name) { fail Conflict.repeated(cover.name) }
  @arriving.add_cover(cover)
}

pub fn Manifest.add_container(edit self, take container: Container) {
  claim never panics
  claim @boxes_and_loads()
    == if succeeds { old @boxes_and_loads() + [container] } else { old @boxes_and_loads() }
  claim @arriving.covers == old @arriving.covers
  claim @calls.ports == old @calls.ports and @arriving.deck == old @arriving.deck
  claim fails
    == (is_taken(container.id, old @boxes_and_loads(), old @arriving.covers)
      or not @calls.can_carry(container)
      or (container.origin is none and any other in old @arriving.containers {
        clash(container.position, other.position, @arriving.deck)
      }))

  if container.origin is none { @add_box(container) } else { @add_load(container) }
}

fn Manifest.add_box(edit self, take box: Container) {
  proved require box.origin is none

  if @load_ids.has(box.id) { fail Conflict.repeated(box.id) }
  @arriving.add_container(box)
  if edit @with_loads is some(listed) {
    listed.push(@arriving.containers[@arriving.containers.size - 1])
  }
}

fn Manifest.add_load(edit self, take load: Container) {
  proved require load.origin is not none

  // If there's no `calls` line, a load is refused for that, even if its id is taken too.
  if not @calls.ports.is_empty() and @has_name(load.id) { fail Conflict.repeated(load.id) }
  @calls.check_route(load)

  @load_ids.add(load.id)
  var listed = @with_loads.take() else copy @arriving.containers
  listed.push(load)
  @with_loads = listed
}

// The boxes and loads that have these ids will never leave.
pub fn Manifest.keep(edit self, ids: Set<Text>) {
  claim are_marked(old @boxes_and_loads(), @boxes_and_loads(), ids)
  claim @arriving.covers == old @arriving.covers
  claim @calls.ports == old @calls.ports and @arriving.deck == old @arriving.deck

  @arriving.keep(ids)
  if edit @with_loads is some(listed) {
    spec before = listed
    ship.mark_kept(edit listed, ids)
    proof arriving_boxes_are_marked(before, listed, ids)
  }
}

// It makes no difference whether the loads are left out before marking, or after.
proof fn arriving_boxes_are_marked(before: [Container], after: [Container], ids: Set<Text>) {
  require are_marked(before, after, ids)

  claim are_marked(
    before.filter(box => box.origin is none),
    after.filter(box => box.origin is none),
    ids,
  )

  if before.size > 0 {
    arriving_boxes_are_marked(before[..before.size - 1], after[..before.size - 1], ids)
  }
}

fn Manifest.has_name(self, name: Str) -> Bool {
  claim result == is_taken(name, @boxes_and_loads(), @arriving.covers)

  @load_ids.has(name) or @arriving.has_name(name)
}

pub fn Manifest.is_empty(self) -> Bool {
  @boxes_and_loads().is_empty() and @arriving.covers.is_empty()
}

// The boxes and loads that lack a cover, in the plan's order.
pub fn Manifest.uncovered(self) -> List<Container> {
  claim result
    == @boxes_and_loads().filter(box => lacks_cover(box, @arriving.covers, @arriving.deck))

  open_holds.uncovered(@boxes_and_loads(), @arriving.covers, @arriving.deck)
}

pub fn Manifest.into_arriving(take self) -> Ship { @arriving }
