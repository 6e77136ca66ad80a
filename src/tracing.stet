// Follows a restow down to the cargo that it blocks.
import ./count { Lifts }
import ./piece { Piece }
import ./position { Column }
import ./ship { Container }

// The restow is over the first piece in `via`, each of those is over the next, and the last is over
// all of `cargo`. If `via` is empty, the restow is over the cargo itself.
pub data Route { via: List<Piece>, cargo: List<Container> }

pub type Tracer {
  lifted: List<Piece>,  // The cargo comes first.
  cargo_count: Size,
  by_column: Map<Column, List<Size>>,  // Indexes into `lifted`.
}

pub fn Tracer.new(lifts: Lifts) -> Tracer {
  var lifted = (lifts.cargo + lifts.restows).map(container => Piece.container(container))
  lifted.append(lifts.covers.map(cover => Piece.cover(cover)))

  var by_column = Map<Column, List<Size>>()
  for index, next in lifted {
    for column in next.columns() { by_column.get_or_insert(column, []).push(index) }
  }

  Tracer { lifted, cargo_count: lifts.cargo.size, by_column }
}

// Names each container of cargo that the restow blocks once, by a shortest route.
pub fn Tracer.routes(self, restow: Container) -> List<Route> {
  var routes = List<Route>(), seen = Set<Size>(), waiting = Deque<List<Size>>()
  waiting.push_back([])
  while waiting.pop_front() is some(via) {
    upper = if via.last() is some(index) { @lifted[index] } else { Piece.container(restow) }
    var cargo = List<Container>()
    for index in @lifted_under(upper) {
      if seen.has(index) { continue }
      seen.add(index)
      waiting.push_back(via + [index])
      if index < @cargo_count and @lifted[index] is :container(container) { cargo.push(container) }
    }

    if not cargo.is_empty() {
      routes.push(Route { via: via.map(index => @lifted[index]), cargo })
    }
  }

  routes
}

fn Tracer.lifted_under(self, upper: Piece) -> List<Size> {
  upper.columns().flat_map(column => {
    indexes = @by_column.get(column) else panic("only a piece that's lifted can be traced")
    indexes.filter(index => @lifted[index].height() < upper.height())
  })
}
