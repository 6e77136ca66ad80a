// Finds the boxes in the hold that lack a cover. Some holds really are open, but if a cover was
// only forgotten, the deck stacks on it go unbilled.
import ./piece { Piece }
import ./position { Column, Tier }
import ./ship { Container, Cover }

// It's in the hold, and some part of it is under no cover.
pub spec fn lacks_cover(box: Container, covers: [Cover], deck: Tier) -> Bool {
  box.position.tier < deck and any column: Column {
    box.position.fills(column) and not is_covered(column, covers)
  }
}

spec fn is_covered(column: Column, covers: [Cover]) -> Bool {
  any cover in covers { Piece.cover(cover).fills(column) }
}

pub fn uncovered(boxes: [Container], covers: [Cover], deck: Tier) -> List<Container> {
  claim result == boxes.filter(box => lacks_cover(box, covers, deck))

  var covered = Set<Column>()
  for at, cover in covers {
    invariant every column: Column { covered.has(column) == is_covered(column, covers[..at]) }

    covered.extend(Piece.cover(cover).columns())
  }

  boxes.filter(box => {
    not box.position.is_on_deck(deck)
      and box.position.columns().any(column => not covered.has(column))
  })
}
