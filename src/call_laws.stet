// The laws of one job, joined into laws of a whole call.
import ./call { Bill, Call }
import ./count { is_over }
import ./deck_laws { is_moved_ship }
import ./laws { blocks, blocks_cargo, is_on_shut_hatch, is_on_uniform_stack, old_rule_bills }
import ./piece { Piece }
import ./ship { Container, Cover }
import ./trace_laws
import ./tracing { Route, is_trace }

pub proof fn a_call_moves_just_its_own_cargo(call: Call, box: Container) {
  claim call.bill().unloading.cargo.has(box)
    == (call.arriving.containers.has(box) and box.destination == call.here and not box.is_kept)
  claim call.bill().loading.cargo.has(box)
    == (call.sailing is some(sailing) and sailing.containers.has(box) and box.origin == call.here)
}

spec fn stays(call: Call, box: Container) -> Bool {
  call.arriving.containers.has(box) and (box.destination != call.here or box.is_kept)
}

spec fn is_handled(bill: Bill, piece: Piece) -> Bool {
  match piece {
    :container(box) =>
      bill.unloading.cargo.has(box) or bill.loading.cargo.has(box) or bill.restows.has(box)
    :cover(cover) => bill.covers.has(cover)
  }
}

// It makes no difference which job lifted the lower piece.
pub proof fn nothing_is_left_in_the_way(call: Call, upper: Piece, lower: Piece) {
  require upper.is_on(call.arriving) or (call.sailing is some(sailing) and upper.is_on(sailing))
  require is_over(upper, lower, call.arriving.deck)

  claim if is_handled(call.bill(), lower) { is_handled(call.bill(), upper) }
}

spec fn blocks_cargo_or_a_load(call: Call, upper: Piece) -> Bool {
  blocks_cargo(call.arriving, :unloading(call.here), upper)
    or (call.sailing is some(sailing) and blocks_cargo(sailing, :loading(call.here), upper))
}

pub proof fn restows_block_cargo_or_a_load(call: Call, box: Container) {
  claim call.bill().restows.has(box)
    == (stays(call, box) and blocks_cargo_or_a_load(call, :container(box)))

  // Each job's restows block that job's cargo.
  laws.restows_block_cargo(call.arriving, :unloading(call.here), box)
  if call.sailing is some(sailing) { laws.restows_block_cargo(sailing, :loading(call.here), box) }
}

pub proof fn lifted_covers_block_cargo_or_a_load(call: Call, cover: Cover) {
  claim call.bill().covers.has(cover)
    == (call.arriving.covers.has(cover) and blocks_cargo_or_a_load(call, :cover(cover)))

  laws.lifted_covers_block_cargo(call.arriving, :unloading(call.here), cover)
  if call.sailing is some(sailing) {
    // A cover that's lifted for loading blocks a load.
    laws.lifted_covers_block_cargo(sailing, :loading(call.here), cover)
  }
}

// Whatever is lifted blocks a load, or a box for this port that isn't kept.
pub proof fn nothing_is_lifted_only_for_a_kept_box(call: Call, upper: Piece) {
  require match upper {
    :container(box) => call.bill().restows.has(box)
    :cover(cover) => call.bill().covers.has(cover)
  }

  claim (any box in call.arriving.containers {
    box.destination == call.here and not box.is_kept and blocks(call.arriving, upper, box)
  })
    or (call.sailing is some(sailing)
      and any box in sailing.containers { box.origin == call.here and blocks(sailing, upper, box) })

  match upper {
    :container(box) => restows_block_cargo_or_a_load(call, box)
    :cover(cover) => lifted_covers_block_cargo_or_a_load(call, cover)
  }
}

pub proof fn no_trace_of_unloading_ends_at_a_kept_box(
  call: Call,
  restow: Container,
  to_cargo: [Route],
) {
  require is_trace(to_cargo, restow, call.bill().unloading)

  claim every route in to_cargo { route.cargo.all(box => not box.is_kept) }
}

// That the Go code is asked so, and answers so, is tested in compare.tests.
spec fn old_rule_bills_at(call: Call, box: Container) -> Bool {
  old_rule_bills(call.arriving, :unloading(call.here), box)
    or (call.sailing is some(sailing) and old_rule_bills(sailing, :loading(call.here), box))
}

pub proof fn old_restows_are_still_billed(call: Call, box: Container) {
  require stays(call, box), old_rule_bills_at(call, box)

  claim call.bill().restows.has(box)

  if old_rule_bills(call.arriving, :unloading(call.here), box) {
    laws.old_restows_are_still_billed(call.arriving, :unloading(call.here), box)
  } else if call.sailing is some(sailing) {
    laws.old_restows_are_still_billed(sailing, :loading(call.here), box)
  }
}

pub proof fn counts_agree_on_plain_decks(call: Call, box: Container) {
  require stays(call, box)
  require laws.opens_no_hatch(call.arriving, :unloading(call.here))
  require laws.has_uniform_deck_stacks(call.arriving)
  require if call.sailing is some(sailing) {
    laws.opens_no_hatch(sailing, :loading(call.here)) and laws.has_uniform_deck_stacks(sailing)
  }

  claim call.bill().restows.has(box) == old_rule_bills_at(call, box)

  laws.counts_agree_on_plain_decks(call.arriving, :unloading(call.here), box)
  if call.sailing is some(sailing) {
    laws.counts_agree_on_plain_decks(sailing, :loading(call.here), box)
  }
}

// The stack has to be plain both as the ship arrives and as it sails.
pub proof fn counts_agree_on_a_plain_stack(call: Call, box: Container) {
  require stays(call, box), is_on_uniform_stack(call.arriving, box)
  require is_on_shut_hatch(call.arriving, call.bill().unloading, box)
  require if call.sailing is some(sailing) {
    is_on_uniform_stack(sailing, box) and is_on_shut_hatch(sailing, call.bill().loading, box)
  }

  claim call.bill().restows.has(box) == old_rule_bills_at(call, box)

  laws.counts_agree_on_a_plain_stack(call.arriving, :unloading(call.here), box)
  if call.sailing is some(sailing) {
    laws.counts_agree_on_a_plain_stack(sailing, :loading(call.here), box)
  }
}

pub spec fn is_moved_call(call: Call, moved: Call) -> Bool {
  moved.here == call.here
    and is_moved_ship(call.arriving, moved.arriving)
    and match (call.sailing, moved.sailing) {
      (some(sailing), some(moved_sailing)) => is_moved_ship(sailing, moved_sailing)
      (none, none) => true
      else => false
    }
}

pub proof fn moving_the_deck_changes_no_restow(call: Call, moved: Call, index: Size) {
  require is_moved_call(call, moved), index < call.arriving.containers.size

  claim call.bill().restows.has(call.arriving.containers[index])
    == moved.bill().restows.has(moved.arriving.containers[index])

  deck_laws.moving_the_deck_changes_no_restow(
    call.arriving,
    moved.arriving,
    :unloading(call.here),
    index,
  )
  if call.sailing is some(sailing)
      and moved.sailing is some(moved_sailing)
      and sailing.containers.find(call.arriving.containers[index]) is some(later) {
    deck_laws.moving_the_deck_changes_no_restow(sailing, moved_sailing, :loading(call.here), later)
  }
}

pub proof fn moving_the_deck_changes_no_cover(call: Call, moved: Call, cover: Cover) {
  require is_moved_call(call, moved)

  claim call.bill().covers.has(cover) == moved.bill().covers.has(cover)

  deck_laws.moving_the_deck_changes_no_cover(
    call.arriving,
    moved.arriving,
    :unloading(call.here),
    cover,
  )
  if call.sailing is some(sailing) and moved.sailing is some(moved_sailing) {
    deck_laws.moving_the_deck_changes_no_cover(sailing, moved_sailing, :loading(call.here), cover)
  }
}

// What each half of the trace names is in trace_laws.stet, whose laws hold for either job.
pub proof fn every_restow_has_a_trace(
  call: Call,
  restow: Container,
  to_cargo: [Route],
  to_loads: [Route],
) {
  require call.bill().restows.has(restow)
  require is_trace(to_cargo, restow, call.bill().unloading)
  require is_trace(to_loads, restow, call.bill().loading)

  claim any route in to_cargo + to_loads { route.cargo.size > 0 }

  if call.bill().unloading.restows.has(restow) {
    trace_laws.every_restow_has_a_trace(call.arriving, :unloading(call.here), restow, to_cargo)
  } else if call.sailing is some(sailing) {
    trace_laws.every_restow_has_a_trace(sailing, :loading(call.here), restow, to_loads)
  }
}
