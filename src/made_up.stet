// Made-up ships. Each is stowed so that the nearest port's cargo is on top, apart from a few boxes
// that went wherever there was room.
import random { Rng }
import ./position { Bay, Position, Row, Tier, usual_deck }
import ./ship { Container, Cover, Name, Ship }

pub const first_port: Str = "NLRTM"
const ports: List<Name> = [first_port, "DEHAM", "GBFXT", "BEANR", "FRLEH"]

// Boxes are at even tiers, and a stack's first is 2 above its floor. So a deck stack starts at 82,
// though `usual_deck` counts every tier from 80 as on deck.
const hold_stack_bottom = 2
const deck_stack_bottom = 82

const rows_per_cover = 4
const chance_of_short_boxes = 0.4
const chance_of_any_port = 0.04

// These are as many as positions can number.
pub type LongBays = Int where 1 <= it <= 250
pub type Rows = Int where 1 <= it <= 99
pub type Tiers = Int where 1 <= it <= 9

// A plain ship has no stack of mixed lengths, and nothing in its holds for the first port.
pub data Design { bays: LongBays, rows: Rows, tiers: Tiers, is_plain: Bool }

type Stower { design: Design, rng: Rng, ship: Ship }

// A stack is planned to run from the farthest port at its bottom to the nearest at its top. Both
// are indexes into `ports`.
data Stack { bay: Bay, row: Row, bottom: Tier, nearest: Int, farthest: Int }

pub fn make_ship(design: Design, seed: Int) -> Ship {
  var stower = Stower { design, rng: random.new(seed), ship: Ship(usual_deck) }
  rows = port_to_starboard(design.rows)
  for index in 0..design.bays {
    for block in rows.chunks(rows_per_cover) {
      stower.stow_block(4 * index + 2, block) catch _ {
        panic("each box has its own name and place")
      }
    }
  }

  stower.ship
}

// There's only a row 00 if the number of rows is odd.
fn port_to_starboard(count: Rows) -> List<Row> {
  var rows = List<Row>()
  for pair in reverse 0..count / 2 { rows.push(2 * pair + 2) }
  if count % 2 == 1 { rows.push(0) }
  for pair in 0..count / 2 { rows.push(2 * pair + 1) }
  rows
}

// Adds a cover, with the stacks under it and on it.
fn Stower.stow_block(edit self, bay: Bay, rows: [Row]) {
  @ship.add_cover(Cover { name: "H{@ship.covers.size + 1}", first_bay: bay, last_bay: bay, rows })

  last = ports.size - 1
  at_cover = @rng.between(@nearest_allowed(hold_stack_bottom), last)
  for row in rows {
    @stow_stack(Stack { bay, row, bottom: hold_stack_bottom, nearest: at_cover, farthest: last })

    @stow_stack(Stack { bay, row, bottom: deck_stack_bottom, nearest: 0, farthest: at_cover })
  }
}

fn Stower.nearest_allowed(self, tier: Tier) -> Int {
  if @design.is_plain and tier < deck_stack_bottom { 1 } else { 0 }
}

// Short boxes go at the bottom, in pairs, since a long box has no corners in its middle to hold
// one.
fn Stower.stow_stack(edit self, stack: Stack) {
  height = @rng.between(@design.tiers / 2, @design.tiers)
  var short_tiers = 0
  if @rng.chance(chance_of_short_boxes) {
    short_tiers = if @design.is_plain { height } else { @rng.between(0, height) }
  }

  var planned = stack.farthest
  for level in 0..height {
    planned = @rng.between(max(planned - 1, stack.nearest), planned)
    place = Position { bay: stack.bay, row: stack.row, tier: stack.bottom + 2 * level }
    if level < short_tiers {
      @stow_box(Position { ..place, bay: stack.bay - 1 }, planned)
      @stow_box(Position { ..place, bay: stack.bay + 1 }, planned)
    } else {
      @stow_box(place, planned)
    }
  }
}

fn Stower.stow_box(edit self, place: Position, planned: Int) {
  var call = planned
  if @rng.chance(chance_of_any_port) {
    call = @rng.between(@nearest_allowed(place.tier), ports.size - 1)
  }

  id = "C{(@ship.containers.size + 1).zero_pad(4)}"

  // allow(slow-guard): an id has only a few characters.
  @ship.add_container(Container { id, position: place, destination: ports[call] })
}
