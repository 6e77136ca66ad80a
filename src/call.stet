// A ship's call at one port, and all that's lifted there.
import ./count { Lifts, lifts }
import ./ship { Container, Cover, Name, Ship, has_distinct_ids, has_distinct_names }
import ./voyage { Voyage }

pub type Call {
  pub readonly here: Name,
  pub readonly arriving: Ship,
  pub readonly sailing: Ship?,  // This is none if nothing loads, as there's nothing to reach on it.
}
  claim if @sailing is some(sailing) { is_same_ship(@arriving, sailing, @here) }

// They differ only by the cargo that leaves here and the loads that come aboard.
spec fn is_same_ship(arriving: Ship, sailing: Ship, here: Str) -> Bool {
  sailing.deck == arriving.deck
    and sailing.covers == arriving.covers
    and (every box in arriving.containers {
      sailing.containers.has(box) == (box.destination != here or box.is_kept)
    })
    and every box in sailing.containers { arriving.containers.has(box) == (box.origin != here) }
}

// A call that's no part of a voyage, so the ship only unloads.
pub fn Call.new(take arriving: Ship, take here: Name) -> Call {
  claim identical(result.arriving, arriving) and result.here == here and result.sailing is none

  Call { here, arriving, sailing: none }
}

pub fn Call.of_voyage(voyage: Voyage, index: Size) -> Call {
  proved require index < voyage.manifest.calls.ports.size

  claim never panics
  claim is_call_of(result, voyage, index)

  here = voyage.manifest.calls.ports[index]
  has_loads = voyage.manifest.boxes_and_loads().any(container => container.origin == here)
  Call {
    here,
    arriving: voyage.ship_on(index),
    sailing: if has_loads { voyage.ship_on(index + 1) } else { none },
  }
}

pub spec fn is_call_of(call: Call, voyage: Voyage, index: Size) -> Bool {
  voyage.manifest.calls.ports.get(index) == call.here
    and voyage.has_on_leg(call.arriving, index)
    and (call.sailing is none)
      == voyage.manifest.boxes_and_loads().all(box => box.origin != call.here)
    and if call.sailing is some(sailing) { voyage.has_on_leg(sailing, index + 1) }
}

// The boxes for this port that stay on board, in the plan's order.
pub fn Call.kept(self) -> List<Container> {
  claim has_distinct_ids(result)
  claim every box: Container {
    result.has(box) == (@arriving.containers.has(box) and box.destination == @here and box.is_kept)
  }

  @arriving.containers.filter(container => container.is_kept and container.destination == @here)
}

// One lift serves both jobs, so `restows` and `covers` have those of either, once, in the plan's
// order.
pub data Bill { unloading: Lifts, loading: Lifts, restows: List<Container>, covers: List<Cover> }

pub fn Call.bill(self) -> Bill {
  claim never panics
  claim lifts(@arriving, :unloading(@here)) returns _
  claim result.unloading == lifts(@arriving, :unloading(@here))
  claim match @sailing {
    some(sailing) => lifts(sailing, :loading(@here)) returns _
      and result.loading == lifts(sailing, :loading(@here))
    none => result.loading == Lifts { cargo: [], restows: [], covers: [], deck: @arriving.deck }
  }

  claim has_distinct_ids(result.restows)
  claim has_distinct_names(result.covers)
  claim every box: Container {
    result.restows.has(box)
      == (result.unloading.restows.has(box) or result.loading.restows.has(box))
  }

  claim every cover: Cover {
    result.covers.has(cover)
      == (result.unloading.covers.has(cover) or result.loading.covers.has(cover))
  }

  unloading = lifts(@arriving, :unloading(@here))
  sailing = @sailing else {
    loading = Lifts { cargo: [], restows: [], covers: [], deck: @arriving.deck }
    return Bill { restows: unloading.restows, covers: unloading.covers, unloading, loading }
  }

  loading = lifts(sailing, :loading(@here))
  restows = Set.of(unloading.restows + loading.restows)
  covers = Set.of(unloading.covers + loading.covers)
  Bill {
    unloading,
    loading,
    restows: @arriving.containers.filter(container => restows.has(container)),
    covers: @arriving.covers.filter(cover => covers.has(cover)),
  }
}
