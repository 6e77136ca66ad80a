// A slow, plain version of a voyage, written from the rules in README.md and NOTES.md. It sails the
// ship from port to port, and uses none of the program's functions, so that it can't share their
// mistakes.
import ./position { Position }
import ./ship { Container, Cover, Name }

pub data Model { calls: List<Name>, boxes: List<Container>, covers: List<Cover>, deck: Int }

pub data ModelCall {
  here: Name,
  leaving: Size,
  loading: Size,
  covers: Size,
  old_count: Size,
  restows: List<Container>,
  kept: List<Container>,
  sailing: Size,
}

// There's a reason for each box that's in its way, and any of them may be given.
pub data Refused { box: Container, reasons: List<Text> }

// Makes this a plan that's no voyage: it has no `calls` line, and so no loads.
pub fn Model.remove_calls(edit self) {
  @calls.clear()
  @boxes.retain(box => box.origin is none)
}

pub fn Model.leave_misfits_ashore(edit self) {
  _ = @sail() catch refused {
    @boxes.retain(box => box != refused.box)
    return @leave_misfits_ashore()
  }
}

pub fn Model.sail(self) -> List<ModelCall> {
  var on_board = List<Container>(), made = List<ModelCall>()
  @load(edit on_board, @boxes.filter(box => box.origin is none), [])
  for index, here in @calls {
    arriving = on_board
    leaving = arriving.filter(box => box.destination == here and not box.is_kept)
    staying = arriving.filter(box => not leaving.has(box))
    loads = @boxes.filter(box => box.origin == here)
    on_board = copy staying
    @load(edit on_board, loads, @calls[..index + 1])

    lifted = @names_lifted(arriving, leaving) + @names_lifted(on_board, loads)
    made.push(ModelCall {
      here,
      leaving: leaving.size,
      loading: loads.size,
      covers: @covers.count(cover => lifted.has(cover.name)),
      old_count: staying.count(
        box => (leaving + loads).any(cargo => is_straight_above(box, cargo))
      ),
      restows: @boxes.filter(box => staying.has(box) and lifted.has(box.id)),
      kept: @boxes.filter(box => staying.has(box) and box.destination == here),
      sailing: on_board.size,
    })
  }

  made
}

fn Model.load(self, edit on_board: List<Container>, boxes: [Container], called: [Name]) {
  for box in boxes {
    in_the_way = on_board.filter(other => @clash(box.position, other.position))
    if in_the_way.size > 0 {
      fail Refused { box, reasons: in_the_way.map(other => @reason(box, other, called)) }
    }

    on_board.push(box)
  }
}

fn Model.reason(self, box: Container, other: Container, called: [Name]) -> Text {
  clash = if box.position.tier == other.position.tier {
    "{box} overlaps {other}"
  } else {
    "{box} and {other} are long boxes that don't line up"
  }

  if not called.has(other.destination) { return clash }
  index = @plan().lines().find("keep {other.id}") else panic("it would have left otherwise")
  "{clash} (line {index + 1} keeps {other.id} on board)"
}

fn Model.clash(self, a: Position, b: Position) -> Bool {
  if a.row != b.row { return false }
  match (a.bay - b.bay).abs() {
    0 | 1 => a.tier == b.tier
    2 => a.bay % 2 == 0 and (a.tier >= @deck) == (b.tier >= @deck)
    else => false
  }
}

fn is_straight_above(upper: Container, lower: Container) -> Bool {
  (a, b) = (upper.position, lower.position)
  a.bay == b.bay and a.row == b.row and a.tier > b.tier
}

data Thing { name: Text, first_bay: Int, last_bay: Int, rows: List<Int>, height: F64 }

fn Thing.reaches(self, bay: Int) -> Bool { @first_bay - 1 <= bay <= @last_bay + 1 }

fn Thing.is_over(self, lower: Thing) -> Bool {
  @height > lower.height
    and @rows.any(row => lower.rows.has(row))
    and [1, 3, 5, 7].any(bay => @reaches(bay) and lower.reaches(bay))
}

fn Model.names_lifted(self, on_board: [Container], cargo: [Container]) -> List<Text> {
  things = on_board.map(box => {
    Position { bay, row, tier } = box.position
    Thing { name: box.id, first_bay: bay, last_bay: bay, rows: [row], height: F64(tier) }
  })
    + @covers.map(cover => Thing {
      name: cover.name,
      first_bay: cover.first_bay,
      last_bay: cover.last_bay,
      rows: cover.rows.map(row => row),
      height: F64(@deck) - 0.5,
    })

  var lifted = things.filter(thing => cargo.any(box => box.id == thing.name))
  loop {
    more =
      things.filter(upper => not lifted.has(upper) and lifted.any(lower => upper.is_over(lower)))
    if more.is_empty() { return lifted.map(thing => thing.name) }
    lifted.append(more)
  }
}

// What `count` prints for this call.
pub fn ModelCall.bill(self) -> Text {
  loading = if @loading > 0 { " {@loading} loading," } else { "" }
  "{@here}: {@leaving.with_noun("container")} leaving,{loading} "
    + "{@covers.with_noun("hatch cover")} to lift\nRestows: {@restows.size}\n"
    + @restows.map(box => "  {box}\n").join("")
    + kept_list(@kept)
}

pub fn kept_list(kept: [Container]) -> Text {
  if kept.is_empty() { return "" }
  "Kept on board: {kept.size}\n" + kept.map(box => "  {box}\n").join("")
}

// What `voyage` prints for these calls, but with one space between the words of each line.
pub fn Model.voyage_lines(self, made: [ModelCall]) -> List<Text> {
  repeats = @boxes.filter_map(box => {
    ports = made.filter(call => call.restows.has(box)).map(call => call.here)
    if ports.size > 1 { "{box}: {ports.join(", ")}" } else { none }
  })

  var lines: List<Text> = ["Port Leaving Loading Covers Old New Extra"]
  for call in made { lines.push(table_row(call.here, [call])) }
  lines.push(table_row("Total", made))
  lines.push("Still on board: {made[made.size - 1].sailing}")
  lines.push("Restowed more than once: {repeats.size}")
  lines + repeats
}

fn table_row(label: Str, made: [ModelCall]) -> Text {
  old_count = made.sum(call => call.old_count)
  new_count = made.sum(call => call.restows.size)
  "{label} {made.sum(call => call.leaving)} {made.sum(call => call.loading)} "
    + "{made.sum(call => call.covers)} {old_count} {new_count} {new_count - old_count}"
}

// What comes with each of this plan's bills, on standard error.
pub fn Model.warning(self) -> Text {
  uncovered = @boxes.filter(box => {
    Position { bay, row, tier } = box.position
    halves = [1, 3, 5, 7].filter(odd => (odd - bay).abs() <= 1)
    tier < @deck and not halves.all(half => {
      @covers.any(
        cover => cover.rows.has(row) and cover.first_bay - 1 <= half <= cover.last_bay + 1
      )
    })
  })

  first = uncovered.first() else return ""
  "restows: warning: hold boxes with no cover: {uncovered.size}, first {first}\n"
}

// The boxes come first, so a box's line follows from its index.
pub fn Model.plan(self) -> Text {
  var text = ""
  for box in @boxes {
    text.add(match box.origin {
      some(origin) => "load {box.id} {box.position} {origin} {box.destination}\n"
      none => "box {box.id} {box.position} {box.destination}\n"
    })
  }

  for cover in @covers {
    rows = cover.rows.map(row => "{row}").join(",")
    text.add("cover {cover.name} {cover.first_bay}-{cover.last_bay} {rows}\n")
  }

  for box in reverse @boxes {
    if box.is_kept { text.add("keep {box.id}\n") }
  }

  if not @calls.is_empty() { text.add("calls {@calls.join(" ")}\n") }
  text + "deck {@deck}\n"
}
