// The boxes that are restowed more than once on a voyage.
import ./ship { Container, Name }

pub data Repeat { container: Container, ports: List<Name> }

// The ports where each box has been restowed so far, by its id.
pub type RestowLog { ports_by_id: Map<Text, List<Name>> }

pub fn RestowLog.new() -> RestowLog { RestowLog { ports_by_id: Map() } }

pub fn RestowLog.add(edit self, here: Name, restows: [Container]) {
  for container in restows { @ports_by_id.get_or_insert(container.id, []).push(here) }
}

// They're in the order of `containers`.
pub fn RestowLog.repeats(self, containers: [Container]) -> List<Repeat> {
  containers.filter_map(container => {
    ports = try @ports_by_id.get(container.id)
    if ports.size > 1 { Repeat { container, ports } } else { none }
  })
}
