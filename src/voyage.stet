// A manifest whose loads all fit, and the ship on each of its legs. A plan with no `calls` line is
// a voyage with no calls, whose only leg is the ship as it arrives.
import ./calls { Calls }
import ./manifest { Manifest }
import ./ship { Conflict, Container, Name, Ship, clash, has_distinct_ids }

pub type Voyage { pub readonly manifest: Manifest }
  claim every leg in 0..=@manifest.calls.ports.size { fits_on(@manifest, leg) }

// `kept` is the box in the load's way, if that would have left by then had it not been kept.
pub data Misfit { load: Name, conflict: Conflict, kept: Name? }

// No two boxes that are on board on that leg clash.
spec fn fits_on(manifest: Manifest, leg: Size) -> Bool {
  every a in manifest.boxes_and_loads() {
    every b in manifest.boxes_and_loads() {
      if a != b and manifest.calls.is_aboard(a, leg) and manifest.calls.is_aboard(b, leg) {
        not clash(a.position, b.position, manifest.arriving.deck)
      }
    }
  }
}

// Fails with the first load that doesn't fit, by call and then in the plan's order.
pub fn Voyage.new(take manifest: Manifest) -> Voyage {
  claim never panics
  claim succeeds == every leg in 0..=manifest.calls.ports.size { fits_on(manifest, leg) }
  claim if succeeds { identical(result.manifest, manifest) }

  for index in 0..manifest.calls.ports.size {
    invariant every leg in 0..=index { fits_on(manifest, leg) }

    check_loads(manifest, index)
  }

  Voyage { manifest }
}

fn check_loads(manifest: Manifest, index: Size) {
  proved require index < manifest.calls.ports.size, fits_on(manifest, index)

  claim never panics
  claim succeeds == fits_on(manifest, index + 1)

  calls = manifest.calls
  loads = manifest.boxes_and_loads().filter(container => container.origin == calls.ports[index])
  if loads.is_empty() { return }

  staying = manifest.boxes_and_loads().filter(container => {
    calls.is_aboard(container, index) and calls.is_aboard(container, index + 1)
  })

  var on_board = stow(manifest, staying, index)
  for at, load in loads {
    invariant on_board.containers == staying + loads[..at]
    invariant on_board.covers == manifest.arriving.covers
      and on_board.deck == manifest.arriving.deck

    prove manifest.boxes_and_loads().has(load) and calls.is_aboard(load, index + 1)
    prove every other in on_board.containers {
      other.id != load.id
        and manifest.boxes_and_loads().has(other)
        and calls.is_aboard(other, index + 1)
    }

    on_board.add_container(load) catch conflict {
      fail Misfit { load: load.id, conflict, kept: kept_in_the_way(conflict, calls, index + 1) }
    }
  }
}

// A box that's on board after its own port can only be a kept one.
fn kept_in_the_way(conflict: Conflict, calls: Calls, leg: Size) -> Name? {
  other = match conflict {
    :same_place(_, box) | :staggered(_, box) => box
    :repeated(_) => return none
  }

  if calls.has_left(other.destination, leg) { other.id } else { none }
}

// The ship on the first leg, without the cost of stowing it again.
pub fn Voyage.into_arriving(take self) -> Ship { @manifest.into_arriving() }

// Its boxes are in the plan's order.
pub fn Voyage.ship_on(self, leg: Size) -> Ship {
  proved require leg <= @manifest.calls.ports.size

  claim never panics
  claim @has_on_leg(result, leg)

  stow(@manifest, @containers_on(leg), leg)
}

pub spec fn Voyage.has_on_leg(self, on_board: Ship, leg: Size) -> Bool {
  on_board.deck == @manifest.arriving.deck
    and on_board.covers == @manifest.arriving.covers
    and on_board.containers
      == @manifest.boxes_and_loads().filter(container => @manifest.calls.is_aboard(container, leg))
}

pub fn Voyage.containers_on(self, leg: Size) -> List<Container> {
  @manifest.boxes_and_loads().filter(container => @manifest.calls.is_aboard(container, leg))
}

fn stow(manifest: Manifest, containers: [Container], leg: Size) -> Ship {
  proved require fits_on(manifest, leg), has_distinct_ids(containers)
  proved require every container in containers {
    manifest.boxes_and_loads().has(container) and manifest.calls.is_aboard(container, leg)
  }

  claim never panics
  claim result.deck == manifest.arriving.deck and result.covers == manifest.arriving.covers
  claim result.containers == containers

  var on_board = Ship(manifest.arriving.deck)
  for cover in manifest.arriving.covers {
    on_board.add_cover(cover) catch _ { panic("a manifest has no name twice") }
  }

  for container in containers {
    on_board.add_container(container) catch _ { panic("the boxes on this leg fit") }
  }

  on_board
}
