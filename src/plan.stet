// A stowage plan as text. It has a line for each cover and each container, and may have one for the
// deck.
import unicode
import ./old_module { OldModule }
import ./position { Bay, Row, Tier, usual_deck }
import ./ship { Container, Cover, Name, Ship }

const highest_hold_tier = 49  // A `deck` line lifts this limit.

pub data BadLine { number: Int, reason: Text }
pub data Empty {}

type Mistake { reason: Text }

pub fn format(on_board: Ship) -> Text {
  var text = ""
  if on_board.deck != usual_deck or on_board.containers.any(needs_deck_line) {
    text.add("deck {on_board.deck}\n")
  }

  for cover in on_board.covers {
    bays = "{cover.first_bay.zero_pad(2)}-{cover.last_bay.zero_pad(2)}"
    rows = cover.rows.map(row => row.zero_pad(2)).join(",")
    text.add("cover {cover.name} {bays} {rows}\n")
  }

  for container in on_board.containers {
    text.add("box {container.id} {container.position} {container.destination}\n")
  }

  text
}

pub fn parse(plan: Str) -> Ship {
  claim if succeeds { result.containers.size + result.covers.size > 0 }

  lines = plan.trim_prefix("\u{feff}").lines()

  // The other lines can't be judged without the deck, so it's read first.
  var deck: Tier? = none
  read_each(lines, line => read_deck(edit deck, line))

  var on_board = Ship(deck else usual_deck)
  read_each(lines, line => add_line(edit on_board, line, is_deck_given: deck is not none))

  // This is what comes from a pipe whose writer failed. A ship with no cargo still has covers.
  if on_board.containers.is_empty() and on_board.covers.is_empty() { fail Empty {} }
  on_board
}

fn read_each(lines: [Str], read_line: fn(Str) fails Mistake | ship.Conflict) {
  for index, line in lines {
    read_line(line) catch e {
      reason = match e {
        Mistake(mistake) => mistake.reason
        ship.Conflict(conflict) => "{conflict}"
      }

      fail BadLine { number: index + 1, reason }
    }
  }
}

fn read_deck(edit deck: Tier?, line: Str) {
  (content, _comment) = line.cut('#')
  if content.words().first() != "deck" { return }

  if deck is not none {
    fail Mistake { reason: "a plan may only have one 'deck' line" }
  }

  [_, tier] = content.words().list() else {
    check_line_breaks(line)  // If it has run into the next line, that's the thing to mend.
    fail Mistake { reason: "expected 'deck TIER'" }
  }

  deck = parse_tier(tier)
}

fn add_line(edit on_board: Ship, line: Str, is_deck_given: Bool) {
  check_line_breaks(line)

  (content, _comment) = line.cut('#')
  match content.words().list() {
    [] | ["deck", _] => {}
    ["box", id, code, destination] => {
      box = parse_box(id, code, destination)
      if not is_deck_given and needs_deck_line(box) {
        fail Mistake {
          reason: "tier {box.position.tier} is too high for a hold, so add a 'deck TIER' line "
            + "to say where the deck begins",
        }
      }

      on_board.add_container(box)
    }
    ["cover", name, bays, rows] => on_board.add_cover(parse_cover(name, bays, rows))
    else => fail Mistake {
      reason: "expected 'box ID POSITION PORT' or 'cover NAME BAYS ROWS' or 'deck TIER'",
    }
  }
}

// It's beneath the usual deck, but no hold is that deep.
fn needs_deck_line(box: Container) -> Bool { highest_hold_tier < box.position.tier < usual_deck }

// An editor may show a line with a break in it as several, and a comment on one would hide the
// rest.
fn check_line_breaks(line: Str) {
  if unicode.trim(line).chars.any(is_line_break) {
    fail Mistake { reason: "lines have to end with LF or CR LF" }
  }
}

fn is_line_break(char: Char) -> Bool { char is '\n'..='\r' | '\u{85}' | '\u{2028}' | '\u{2029}' }

fn parse_box(id: Str, code: Str, destination: Str) -> Container {
  place = OldModule.decode(code) catch e { fail Mistake { reason: e.message } }
  Container { id: parse_name(id), position: place, destination: parse_name(destination) }
}

fn parse_cover(name: Str, bays: Str, rows: Str) -> Cover {
  (first, last) = bays.cut('-')
  first_bay = parse_bay(first)
  last_bay = parse_bay(last else first)
  if first_bay > last_bay {
    fail Mistake { reason: "the bays {bays} are in the wrong order" }
  }

  Cover { name: parse_name(name), first_bay, last_bay, rows: rows.split(',').map(parse_row) }
}

fn parse_name(text: Str) -> Name {
  ship.read_name(text)
    else fail Mistake { reason: "'{text}' may only have letters, digits, - and _" }
}

fn parse_bay(text: Str) -> Bay {
  if text.parse_digits(10) is some(number) and Bay.of(number) is some(bay) { return bay }
  fail Mistake { reason: "'{text}' isn't a bay from 01 to 999" }
}

fn parse_row(text: Str) -> Row {
  if text.parse_digits(10) is some(number) and Row.of(number) is some(row) { return row }
  fail Mistake { reason: "'{text}' isn't a row from 00 to 99" }
}

fn parse_tier(text: Str) -> Tier {
  if text.parse_digits(10) is some(number) and Tier.of(number) is some(tier) { return tier }
  fail Mistake { reason: "'{text}' isn't a tier from 01 to 99" }
}
