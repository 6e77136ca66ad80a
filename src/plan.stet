// A stowage plan as text, with a line for each cover and each container.
import unicode
import ./old_module { OldModule }
import ./position { Bay, Row, usual_deck }
import ./ship { Container, Cover, Name, Ship }

pub data BadLine { number: Int, reason: Text }

type Mistake { reason: Text }

pub fn format(on_board: Ship) -> Text {
  var text = ""
  for cover in on_board.covers {
    bays = "{cover.first_bay.zero_pad(2)}-{cover.last_bay.zero_pad(2)}"
    rows = cover.rows.map(row => row.zero_pad(2)).join(",")
    text.add("cover {cover.name} {bays} {rows}\n")
  }

  for container in on_board.containers {
    text.add("box {container.id} {container.position} {container.destination}\n")
  }

  text
}

pub fn parse(plan: Str) -> Ship {
  var on_board = Ship(usual_deck)
  for index, line in plan.trim_prefix("\u{feff}").lines() {
    add_line(edit on_board, line) catch e {
      reason = match e {
        Mistake(mistake) => mistake.reason
        ship.Conflict(conflict) => "{conflict}"
      }

      fail BadLine { number: index + 1, reason }
    }
  }

  on_board
}

fn add_line(edit on_board: Ship, line: Str) {
  // An editor may show this as several lines, and a comment on one would hide the rest.
  if unicode.trim(line).chars.any(is_line_break) {
    fail Mistake { reason: "lines have to end with LF or CR LF" }
  }

  (content, _comment) = line.cut('#')
  match content.words().list() {
    [] => {}
    ["box", id, code, destination] => on_board.add_container(parse_box(id, code, destination))
    ["cover", name, bays, rows] => on_board.add_cover(parse_cover(name, bays, rows))
    else => fail Mistake { reason: "expected 'box ID POSITION PORT' or 'cover NAME BAYS ROWS'" }
  }
}

fn is_line_break(char: Char) -> Bool { char is '\n'..='\r' | '\u{85}' | '\u{2028}' | '\u{2029}' }

fn parse_box(id: Str, code: Str, destination: Str) -> Container {
  place = OldModule.decode(code) catch e { fail Mistake { reason: e.message } }
  Container { id: parse_name(id), position: place, destination: parse_name(destination) }
}

fn parse_cover(name: Str, bays: Str, rows: Str) -> Cover {
  (first, last) = bays.cut('-')
  first_bay = parse_bay(first)
  last_bay = parse_bay(last else first)
  if first_bay > last_bay {
    fail Mistake { reason: "the bays {bays} are in the wrong order" }
  }

  Cover { name: parse_name(name), first_bay, last_bay, rows: rows.split(',').map(parse_row) }
}

fn parse_name(text: Str) -> Name {
  ship.read_name(text)
    else fail Mistake { reason: "'{text}' may only have letters, digits, - and _" }
}

fn parse_bay(text: Str) -> Bay {
  if text.parse_digits(10) is some(number) and Bay.of(number) is some(bay) { return bay }
  fail Mistake { reason: "'{text}' isn't a bay from 01 to 999" }
}

fn parse_row(text: Str) -> Row {
  if text.parse_digits(10) is some(number) and Row.of(number) is some(row) { return row }
  fail Mistake { reason: "'{text}' isn't a row from 00 to 99" }
}
