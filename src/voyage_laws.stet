// No box is lost or made up on a voyage, and its bills don't depend on how the deck is numbered.
import ./call { Call, is_call_of }
import ./call_laws { is_moved_call }
import ./deck_laws { is_moved_box }
import ./ship { Container, Ship }
import ./voyage { Voyage }

pub proof fn a_box_is_on_board_from_its_start_until_its_port(
  voyage: Voyage,
  leg: Size,
  ship: Ship,
  box: Container,
) {
  require leg <= voyage.manifest.calls.ports.size, voyage.has_on_leg(ship, leg)

  spec behind = voyage.manifest.calls.ports[..leg]
  claim ship.containers.has(box)
    == (voyage.manifest.boxes_and_loads().has(box)
      and (box.origin is none or any name in behind { box.origin == name })
      and (box.is_kept or not behind.has(box.destination)))
}

pub proof fn a_box_is_moved_just_at_its_own_ports(
  voyage: Voyage,
  index: Size,
  call: Call,
  box: Container,
) {
  require is_call_of(call, voyage, index)

  claim call.bill().unloading.cargo.has(box)
    == (voyage.manifest.boxes_and_loads().has(box)
      and box.destination == call.here
      and not box.is_kept)
  claim call.bill().loading.cargo.has(box)
    == (voyage.manifest.boxes_and_loads().has(box) and box.origin == call.here)
}

pub proof fn no_box_leaves_twice(
  voyage: Voyage,
  index: Size,
  call: Call,
  later_index: Size,
  later: Call,
  box: Container,
) {
  require is_call_of(call, voyage, index), is_call_of(later, voyage, later_index)
  require index < later_index

  claim not (call.bill().unloading.cargo.has(box) and later.bill().unloading.cargo.has(box))
}

pub proof fn only_boxes_kept_or_for_no_call_are_left_on_board(voyage: Voyage, box: Container) {
  claim voyage.containers_on(voyage.manifest.calls.ports.size).has(box)
    == (voyage.manifest.boxes_and_loads().has(box)
      and (box.is_kept or not voyage.manifest.calls.ports.has(box.destination)))
}

pub proof fn a_kept_box_never_leaves(voyage: Voyage, index: Size, call: Call, box: Container) {
  require is_call_of(call, voyage, index), box.is_kept

  claim not call.bill().unloading.cargo.has(box)
  claim if call.arriving.containers.has(box) { voyage.containers_on(index + 1).has(box) }
}

pub proof fn a_kept_box_is_listed_just_at_its_own_port(
  voyage: Voyage,
  index: Size,
  call: Call,
  box: Container,
) {
  require is_call_of(call, voyage, index)

  claim call.kept().has(box)
    == (voyage.manifest.boxes_and_loads().has(box) and box.destination == call.here and box.is_kept)
}

pub proof fn a_restow_both_arrives_and_sails(
  voyage: Voyage,
  index: Size,
  call: Call,
  box: Container,
) {
  require is_call_of(call, voyage, index), call.bill().restows.has(box)

  claim voyage.containers_on(index).has(box) and voyage.containers_on(index + 1).has(box)
  claim box.origin != call.here and (box.destination != call.here or box.is_kept)
}

spec fn is_moved_voyage(voyage: Voyage, moved: Voyage) -> Bool {
  moved.manifest.calls.ports == voyage.manifest.calls.ports
    and moved.manifest.arriving.covers == voyage.manifest.arriving.covers
    and are_moved(
      voyage,
      voyage.manifest.boxes_and_loads(),
      moved,
      moved.manifest.boxes_and_loads(),
    )
}

spec fn are_moved(
  voyage: Voyage,
  boxes: [Container],
  moved: Voyage,
  moved_boxes: [Container],
) -> Bool {
  moved_boxes.size == boxes.size and every index in 0..boxes.size {
    is_moved_box(
      boxes[index],
      voyage.manifest.arriving.deck,
      moved_boxes[index],
      moved.manifest.arriving.deck,
    )
  }
}

// By the laws in call_laws.stet, the two calls then lift the same boxes and covers.
pub proof fn moving_the_deck_moves_each_call(
  voyage: Voyage,
  moved: Voyage,
  index: Size,
  call: Call,
  moved_call: Call,
) {
  require is_moved_voyage(voyage, moved)
  require is_call_of(call, voyage, index), is_call_of(moved_call, moved, index)

  claim is_moved_call(call, moved_call)

  legs_are_moved(
    voyage,
    voyage.manifest.boxes_and_loads(),
    moved,
    moved.manifest.boxes_and_loads(),
    index,
  )
  legs_are_moved(
    voyage,
    voyage.manifest.boxes_and_loads(),
    moved,
    moved.manifest.boxes_and_loads(),
    index + 1,
  )
}

proof fn legs_are_moved(
  voyage: Voyage,
  boxes: [Container],
  moved: Voyage,
  moved_boxes: [Container],
  leg: Size,
) {
  require moved.manifest.calls.ports == voyage.manifest.calls.ports
  require are_moved(voyage, boxes, moved, moved_boxes)

  claim are_moved(
    voyage,
    boxes.filter(box => voyage.manifest.calls.is_aboard(box, leg)),
    moved,
    moved_boxes.filter(box => moved.manifest.calls.is_aboard(box, leg)),
  )

  if boxes.size > 0 {
    legs_are_moved(voyage, boxes[..boxes.size - 1], moved, moved_boxes[..boxes.size - 1], leg)
  }
}
