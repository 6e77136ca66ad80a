// What's on board. A Ship refuses a container that couldn't be where it's said to be.
import ./position { Bay, Column, Position, Row, Tier }

// The name of a container, a cover or a port. It's kept in capitals, so that cargo for "nlrtm"
// can't be billed as a restow at "NLRTM".
pub type Name = Text where is_name(it)

fn is_name(text: Str) -> Bool {
  text.size > 0 and text.bytes.all(byte => byte is 'A'..='Z' | '0'..='9' | '-' | '_')
}

pub fn read_name(text: Str) -> Name? { Name.of(text.upper_ascii()) }

// A load has an origin, which is the port where it comes aboard. Any other box starts on board.
pub data Container {
  id: Name,
  position: Position,
  destination: Name,
  origin: Name? = none,
  is_kept: Bool = false,  // Its port won't take it, so it never leaves.
}

pub fn Container.leaves_at(self, here: Str) -> Bool { @destination == here and not @is_kept }

// Marks the boxes that have these ids as kept, and changes nothing else.
pub fn mark_kept(edit boxes: List<Container>, ids: Set<Text>) {
  claim are_marked(old boxes, boxes, ids)

  for edit box in boxes {
    if ids.has(box.id) { box.is_kept = true }
  }
}

pub spec fn are_marked(before: [Container], after: [Container], ids: Set<Text>) -> Bool {
  after.size == before.size and every i in 0..before.size {
    after[i] == Container { ..before[i], is_kept: before[i].is_kept or ids.has(before[i].id) }
  }
}

pub Container is Shown {
  fn text(self) -> Text { "{@id} at {@position}" }
}

// A hatch cover closes the hold, and carries the deck stacks, in these bays and rows.
pub data Cover { name: Name, first_bay: Bay, last_bay: Bay, rows: List<Row> }
  where first_bay <= last_bay and rows.size > 0

pub type Conflict =
  | repeated(Name)
  | same_place(Container, Container)
  | staggered(Container, Container)

pub Conflict is Shown {
  fn text(self) -> Text {
    match self {
      :repeated(name) => "{name} is listed twice"
      :same_place(added, other) => "{added} overlaps {other}"
      :staggered(added, other) => "{added} and {other} are long boxes that don't line up"
    }
  }
}

pub type Ship {
  pub readonly deck: Tier,
  pub readonly containers: List<Container> = [],
  pub readonly covers: List<Cover> = [],
  names: Set<Text> = Set(),
  // These two hold indexes into `containers`. The Bool is true on deck.
  occupants: Map<(Column, Tier), Size> = Map(),
  long_boxes: Map<(Column, Bool), Size> = Map(),
}
  claim has_distinct_ids(@containers)
  claim has_distinct_names(@covers)
  claim every a in @containers {
    every b in @containers { a == b or not overlap(a.position, b.position) }
  }
  claim every a in @containers {
    every b in @containers { not are_staggered(a.position, b.position, @deck) }
  }

  // The lookups have everything that's on board.
  claim every container in @containers { @names.has(container.id) }
  claim every cover in @covers { @names.has(cover.name) }
  claim every container in @containers { is_occupied(container.position, @occupants) }
  claim every container in @containers {
    is_indexed(container.position, @long_boxes, @containers, @deck)
  }

  // They have nothing else, so a good plan isn't refused.
  claim every name in @names { is_taken(name, @containers, @covers) }
  claim has_only_occupants(@occupants, @containers)
  claim has_only_long_boxes(@long_boxes, @containers, @deck)

spec fn overlap(a: Position, b: Position) -> Bool {
  a.tier == b.tier and any column: Column { a.fills(column) and b.fills(column) }
}

spec fn are_staggered(a: Position, b: Position, deck: Tier) -> Bool {
  a.is_long() and b.bay == a.bay + 2 and a.row == b.row and a.is_on_deck(deck) == b.is_on_deck(deck)
}

pub spec fn clash(a: Position, b: Position, deck: Tier) -> Bool {
  overlap(a, b) or are_staggered(a, b, deck) or are_staggered(b, a, deck)
}

pub spec fn is_taken(name: Str, containers: [Container], covers: [Cover]) -> Bool {
  containers.any(container => container.id == name) or covers.any(cover => cover.name == name)
}

spec fn is_occupied(place: Position, occupants: Map<(Column, Tier), Size>) -> Bool {
  every column: Column {
    if place.fills(column) { occupants.has((column, place.tier)) }
  }
}

spec fn has_only_occupants(occupants: Map<(Column, Tier), Size>, containers: [Container]) -> Bool {
  every key: (Column, Tier) {
    if occupants.get(key) is some(index) {
      index < containers.size
        and containers[index].position.fills(key.0)
        and containers[index].position.tier == key.1
    }
  }
}

spec fn has_only_long_boxes(
  long_boxes: Map<(Column, Bool), Size>,
  containers: [Container],
  deck: Tier,
) -> Bool {
  every key: (Column, Bool) {
    if long_boxes.get(key) is some(index) {
      index < containers.size
        and containers[index].position.is_long()
        and containers[index].position.fills(key.0)
        and containers[index].position.is_on_deck(deck) == key.1
    }
  }
}

// Each column of a long box leads to a box with the same bay.
spec fn is_indexed(
  place: Position,
  long_boxes: Map<(Column, Bool), Size>,
  containers: [Container],
  deck: Tier,
) -> Bool {
  every column: Column {
    if place.is_long() and place.fills(column) {
      long_boxes.get((column, place.is_on_deck(deck))) is some(index)
        and index < containers.size
        and containers[index].position.bay == place.bay
    }
  }
}

pub spec fn has_distinct_ids(containers: [Container]) -> Bool {
  every i in 0..containers.size {
    every j in 0..i { containers[i].id != containers[j].id }
  }
}

pub spec fn has_distinct_names(covers: [Cover]) -> Bool {
  every i in 0..covers.size {
    every j in 0..i { covers[i].name != covers[j].name }
  }
}

pub fn Ship.new(deck: Tier) -> Ship {
  claim result.deck == deck and result.containers.is_empty() and result.covers.is_empty()

  Ship { deck }
}

pub fn Ship.has_name(self, name: Str) -> Bool {
  claim result == is_taken(name, @containers, @covers)

  @names.has(name)
}

pub fn Ship.add_cover(edit self, take cover: Cover) {
  claim never panics
  claim @covers == if succeeds { old @covers + [cover] } else { old @covers }
  claim @containers == old @containers and @deck == old @deck
  claim fails == is_taken(cover.name, old @containers, old @covers)

  if @names.has(cover.name) { fail Conflict.repeated(cover.name) }
  @names.add(cover.name)
  @covers.push(cover)
}

pub fn Ship.add_container(edit self, take container: Container) {
  claim never panics
  claim @containers == if succeeds { old @containers + [container] } else { old @containers }
  claim @covers == old @covers and @deck == old @deck
  claim fails
    == (is_taken(container.id, old @containers, old @covers)
      or any other in old @containers { clash(container.position, other.position, @deck) })

  if @names.has(container.id) { fail Conflict.repeated(container.id) }
  if @find_clash(container) is some(conflict) { fail conflict }

  place = container.position
  occupy(edit @occupants, place, @containers.size)
  if place.is_long() {
    index_long_box(edit @long_boxes, place, @containers.size, @deck)
  }

  @names.add(container.id)
  @containers.push(container)
}

pub fn Ship.keep(edit self, ids: Set<Text>) {
  claim are_marked(old @containers, @containers, ids)
  claim @covers == old @covers and @deck == old @deck

  mark_kept(edit @containers, ids)
}

fn occupy(edit occupants: Map<(Column, Tier), Size>, place: Position, index: Size) {
  claim every key: (Column, Tier) {
    if place.fills(key.0) and key.1 == place.tier {
      occupants.get(key) == index
    } else {
      occupants.get(key) == (old occupants).get(key)
    }
  }

  for column in place.columns() { occupants[(column, place.tier)] = index }
}

fn index_long_box(
  edit long_boxes: Map<(Column, Bool), Size>,
  place: Position,
  index: Size,
  deck: Tier,
) {
  claim every key: (Column, Bool) {
    if place.fills(key.0) and key.1 == place.is_on_deck(deck) {
      long_boxes.get(key) == index
    } else {
      long_boxes.get(key) == (old long_boxes).get(key)
    }
  }

  for column in place.columns() { long_boxes[(column, place.is_on_deck(deck))] = index }
}

fn Ship.find_clash(self, container: Container) -> Conflict? {
  claim (result is none)
    == every other in @containers { not clash(container.position, other.position, @deck) }

  place = container.position
  for column in place.columns() {
    if @occupants.get((column, place.tier)) is some(index) {
      return :same_place(container, @containers[index])
    }

    // A box stands on its corners, so one long box can't be stacked half over another.
    if place.is_long() and @long_boxes.get((column, place.is_on_deck(@deck))) is some(index) {
      other = @containers[index]
      if other.position.bay != place.bay { return :staggered(container, other) }
    }
  }

  none
}
