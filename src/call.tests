import ./piece { Piece, bottom_up }
import ./small_ships { SmallCover, SmallDeck }
import ./small_voyages { SmallTrip, small_voyage }

test "a call lifts just what stays and is over a load, leaving cargo or another lift" (
  trips: [SmallTrip; 24],
  covers: List<SmallCover>,
  deck: SmallDeck,
) {
  voyage = small_voyage(trips, covers, deck)
  for index in 0..3 {
    call = Call.of_voyage(voyage, index)
    bill = call.bill()
    leaving =
      call.arriving.containers.filter(box => box.destination == call.here and not box.is_kept)
    loads = voyage.manifest.boxes_and_loads().filter(box => box.origin == call.here)
    expect bill.unloading.cargo == leaving and bill.loading.cargo == loads

    billed =
      bill.restows.map(box => Piece.container(box)) + bill.covers.map(cover => Piece.cover(cover))
    moved = billed + (leaving + loads).map(box => Piece.container(box))
    in_the_way = bottom_up(call.arriving).filter(upper => {
      not upper.is_cargo_for(:unloading(call.here)) and moved.any(lower => {
        upper.height(deck) > lower.height(deck)
          and upper.columns().any(column => lower.columns().has(column))
      })
    })

    expect Set.of(billed) == Set.of(in_the_way) and billed.size == in_the_way.size
  }
}
