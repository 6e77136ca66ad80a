// Anything that a crane can lift. The count treats containers and covers alike: each takes some
// columns of floor space, at some height.
import ./position { Column, Tier, aft_end, fore_end }
import ./ship { Container, Cover, Ship }

pub type Piece = container(Container) | cover(Cover)

pub Piece is Shown {
  fn text(self) -> Text {
    match self {
      :container(container) => "{container}"
      :cover(cover) => "cover {cover.name}"
    }
  }
}

pub spec fn Piece.is_on(self, ship: Ship) -> Bool {
  match self {
    :container(container) => ship.containers.has(container)
    :cover(cover) => ship.covers.has(cover)
  }
}

// The crane's work at a port. Unloading is counted on the ship as it arrives, and loading on the
// ship as it sails, since a load's place is reached just as if the load were to come out of it.
pub type Job = unloading(Text) | loading(Text)

// Whether the container is this job's cargo.
pub fn Job.moves(self, container: Container) -> Bool {
  match self {
    :unloading(here) => container.leaves_at(here)
    :loading(here) => container.origin is some(origin) and origin == here
  }
}

pub fn Piece.is_cargo_for(self, job: Job) -> Bool {
  self is :container(container) and job.moves(container)
}

pub spec fn Piece.fills(self, column: Column) -> Bool {
  match self {
    :container(container) => container.position.fills(column)
    :cover(cover) => spans(cover, column)
  }
}

spec fn spans(cover: Cover, column: Column) -> Bool {
  cover.rows.any(row => row == column.row)
    and column.bay % 2 == 1
    and cover.first_bay - 1 <= column.bay <= cover.last_bay + 1
}

pub fn Piece.columns(self) -> List<Column> {
  claim every column: Column { result.has(column) == @fills(column) }

  // A trace looks at every piece in each of these, so repeats would multiply its work.
  claim result.all_distinct(column => column)

  match self {
    :container(container) => container.position.columns()
    :cover(cover) => columns_under(cover)
  }
}

fn columns_under(cover: Cover) -> List<Column> {
  claim every column: Column { result.has(column) == spans(cover, column) }
  claim result.all_distinct(column => column)

  rows = Set.of(cover.rows).keys()
  var columns = List<Column>()
  for bay in fore_end(cover.first_bay)..aft_end(cover.last_bay) + 1 {
    invariant every column: Column {
      columns.has(column) == (spans(cover, column) and column.bay < bay)
    }

    if bay % 2 == 1 { columns.append(rows.map(row => Column { bay, row })) }
  }

  columns
}

// Tiers are doubled, to leave room for the covers between the hold and the deck.
pub fn Piece.height(self, deck: Tier) -> Int {
  match self {
    :container(container) => 2 * container.position.tier
    :cover(_) => 2 * deck - 1
  }
}

// Everything on the ship, lowest first.
pub fn bottom_up(ship: Ship) -> List<Piece> {
  claim every piece: Piece { result.has(piece) == piece.is_on(ship) }
  claim every i in 0..result.size {
    every j in 0..i { result[j].height(ship.deck) <= result[i].height(ship.deck) }
  }

  var pieces = ship.containers.map(container => Piece.container(container))
  pieces.append(ship.covers.map(cover => Piece.cover(cover)))
  pieces.sort_by(piece => piece.height(ship.deck))
  pieces
}
