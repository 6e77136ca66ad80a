// The ports of a voyage, and when each box is on board.
import ./ship { Container, Name }

pub type Calls { pub readonly ports: List<Name> = [], indexes: Map<Text, Size> = Map() }
  claim every i in 0..@ports.size { @indexes.get(@ports[i]) == i }
  claim every name: Name { @indexes.get(name) == @ports.find(name) }

pub type RouteMistake = called_twice(Name) | not_a_call(Name) | not_onward(from: Name, to: Name)

pub RouteMistake is Shown {
  fn text(self) -> Text {
    match self {
      :called_twice(name) => "the ship calls at {name} twice"
      :not_a_call(name) => "{name} isn't in a 'calls' line, so nothing can load there"
      :not_onward(from, to) => "{to} doesn't come after {from}, where this box loads"
    }
  }
}

pub fn Calls.new() -> Calls {
  claim result.ports.is_empty()

  Calls {}
}

pub fn Calls.add(edit self, take name: Name) {
  claim @ports == if succeeds { old @ports + [name] } else { old @ports }
  claim fails == (old @ports).has(name)

  if @indexes.has(name) { fail RouteMistake.called_twice(name) }
  @indexes[name] = @ports.size
  @ports.push(name)
}

pub fn Calls.find(self, name: Name) -> Size? {
  claim result == @ports.find(name)

  @indexes.get(name)
}

// A load comes aboard at a call, and is for a later one or for a port that isn't a call.
pub spec fn Calls.can_carry(self, container: Container) -> Bool {
  origin = container.origin else return true
  @ports.find(origin) is some(from)
    and every index in 0..=from { @ports[index] != container.destination }
}

pub fn Calls.check_route(self, container: Container) {
  claim succeeds == @can_carry(container)

  origin = container.origin else return
  from = @find(origin) else fail RouteMistake.not_a_call(origin)
  if @find(container.destination) is some(to) and to <= from {
    fail RouteMistake.not_onward(from: origin, to: container.destination)
  }
}

// A leg is numbered by how many calls the ship has made. So it arrives at the call with index i on
// leg i, and sails from there on leg i + 1.
pub fn Calls.is_aboard(self, container: Container, leg: Size) -> Bool {
  has_come = if container.origin is some(origin) { @has_left(origin, leg) } else { true }
  has_come and (container.is_kept or not @has_left(container.destination, leg))
}

pub fn Calls.has_left(self, name: Name, leg: Size) -> Bool {
  @find(name) is some(index) and index < leg
}
