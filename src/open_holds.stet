// Finds the boxes in the hold that lack a cover. Some holds really are open, but if a cover was
// only forgotten, the deck stacks on it go unbilled.
import ./piece { Piece }
import ./position { Column, Tier }
import ./ship { Container, Cover }

pub fn uncovered(boxes: [Container], covers: [Cover], deck: Tier) -> List<Container> {
  var covered = Set<Column>()
  for cover in covers { covered.extend(Piece.cover(cover).columns()) }

  boxes.filter(box => {
    not box.position.is_on_deck(deck)
      and box.position.columns().any(column => not covered.has(column))
  })
}
