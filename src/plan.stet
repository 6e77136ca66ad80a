// A stowage plan as text. It has a line for each cover and each container, and may have one for the
// deck, one for a voyage's calls, and any number that keep a box on board.
import unicode
import ./calls { Calls, RouteMistake }
import ./manifest { Manifest }
import ./old_module { OldModule }
import ./piece { Piece }
import ./position { Bay, Row, Tier, usual_deck }
import ./ship { Container, Cover, Name, Ship }
import ./voyage { Voyage }

const highest_hold_tier = 49  // A `deck` line lifts this limit.

pub data BadLine { number: Int, reason: Text }
pub data Empty {}

type Mistake { reason: Text }

// The first `keep` line for each id, in the plan's order.
type KeepLines = Map<Text, Int>

pub fn format(on_board: Ship) -> Text {
  var text = ""
  if on_board.deck != usual_deck or on_board.containers.any(needs_deck_line) {
    text.add("deck {on_board.deck}\n")
  }

  for cover in on_board.covers {
    bays = "{cover.first_bay.zero_pad(2)}-{cover.last_bay.zero_pad(2)}"
    rows = cover.rows.map(row => row.zero_pad(2)).join(",")
    text.add("cover {cover.name} {bays} {rows}\n")
  }

  for container in on_board.containers {
    text.add("box {container.id} {container.position} {container.destination}\n")
    if container.is_kept { text.add("keep {container.id}\n") }
  }

  text
}

// A plan with no `calls` line is read as a voyage that has no calls, and so no loads.
pub fn parse(plan: Str) -> Voyage {
  claim if succeeds {
    result.manifest.boxes_and_loads.size + result.manifest.arriving.covers.size > 0
  }

  lines = plan.trim_prefix("\u{feff}").lines()

  // The other lines can't be judged without the deck and the calls, so those are read first.
  var deck: Tier? = none, calls: Calls? = none
  read_each(lines, (_, line) => read_deck(edit deck, line))
  read_each(lines, (_, line) => read_calls(edit calls, line))
  keeps = find_keeps(lines)

  voyage = read_voyage(lines, deck, keeps, calls else Calls())

  // This is what comes from a pipe whose writer failed. A ship with no cargo still has covers.
  if voyage.manifest.is_empty() { fail Empty {} }
  voyage
}

fn read_voyage(lines: [Str], deck: Tier?, keeps: KeepLines, take calls: Calls) -> Voyage {
  var manifest = Manifest(deck else usual_deck, calls), load_lines = Map<Text, Int>()
  read_each(lines, (number, line) => match take parse_piece(line, deck, keeps) {
    some(:container(container)) => {
      if container.origin is not none { load_lines[container.id] = number }
      manifest.add_container(container)
    }
    some(:cover(cover)) => manifest.add_cover(cover)
    none => {}
  })

  check_keeps(keeps, manifest.boxes_and_loads)
  Voyage(manifest) catch misfit {
    number = load_lines.get(misfit.load) else panic("each load has a line")
    var reason = "{misfit.conflict}"
    if misfit.kept is some(id) {
      keep_line = keeps.get(id) else panic("each kept box has a 'keep' line")
      reason.add(" (line {keep_line} keeps {id} on board)")
    }

    fail BadLine { number, reason }
  }
}

fn read_each(lines: [Str], read_line: fn(Int, Str) fails Mistake | ship.Conflict | RouteMistake) {
  for index, line in lines {
    number = index + 1
    read_line(number, line) catch e {
      reason = match e {
        Mistake(mistake) => mistake.reason
        ship.Conflict(conflict) => "{conflict}"
        RouteMistake(mistake) => "{mistake}"
      }

      fail BadLine { number, reason }
    }
  }
}

fn read_deck(edit deck: Tier?, line: Str) {
  (content, _comment) = line.cut('#')
  if content.words().first() != "deck" { return }

  if deck is not none {
    fail Mistake { reason: "a plan may only have one 'deck' line" }
  }

  [_, tier] = content.words().list() else {
    check_line_breaks(line)  // If it has run into the next line, that's the thing to mend.
    fail Mistake { reason: "expected 'deck TIER'" }
  }

  deck = parse_tier(tier)
}

fn read_calls(edit calls: Calls?, line: Str) {
  (content, _comment) = line.cut('#')
  if content.words().first() != "calls" { return }

  if calls is not none {
    fail Mistake { reason: "a plan may only have one 'calls' line" }
  }

  check_line_breaks(line)  // If it has run into the next line, that line's words aren't ports.
  words = content.words().list()
  if words.size < 2 { fail Mistake { reason: "expected 'calls PORT...'" } }

  var given = Calls()
  for word in words[1..] { given.add(parse_name(word)) }
  calls = given
}

// This passes over a bad `keep` line, which parse_piece reports in its turn.
fn find_keeps(lines: [Str]) -> KeepLines {
  var keeps = KeepLines()
  for index, line in lines {
    (content, _comment) = line.cut('#')
    if content.words().first() != "keep" { continue }

    if content.words().list() is [_, word] and ship.read_name(word) is some(id) {
      if not keeps.has(id) { keeps[id] = index + 1 }
    }
  }

  keeps
}

fn check_keeps(keeps: KeepLines, containers: [Container]) {
  found = Set.of(containers.filter(box => box.is_kept).map(box => box.id))
  for id, number in keeps {
    if not found.has(id) {
      fail BadLine { number, reason: "{id} isn't a box or a load, so it can't be kept" }
    }
  }
}

// Returns none for a line that's blank, or that has been read already.
fn parse_piece(line: Str, deck: Tier?, keeps: KeepLines) -> Piece? {
  check_line_breaks(line)

  (content, _comment) = line.cut('#')
  box = match content.words().list() {
    [] | ["deck", _] | ["calls", ..] => return none
    ["keep", id] => {
      _ = parse_name(id)
      return none
    }
    ["cover", name, bays, rows] => return :cover(parse_cover(name, bays, rows))
    ["box", id, code, destination] => parse_box(id, code, destination)
    ["load", id, code, origin, destination] => Container {
      ..parse_box(id, code, destination),
      origin: parse_name(origin),
    }
    else => fail Mistake {
      reason: "expected 'box ID POSITION PORT' or 'cover NAME BAYS ROWS' or 'deck TIER' "
        + "or 'calls PORT...' or 'load ID POSITION FROM TO' or 'keep ID'",
    }
  }

  if deck is none and needs_deck_line(box) {
    fail Mistake {
      reason: "tier {box.position.tier} is too high for a hold, so add a 'deck TIER' line "
        + "to say where the deck begins",
    }
  }

  :container(Container { ..box, is_kept: keeps.has(box.id) })
}

// It's beneath the usual deck, but no hold is that deep.
fn needs_deck_line(box: Container) -> Bool { highest_hold_tier < box.position.tier < usual_deck }

// An editor may show a line with a break in it as several, and a comment on one would hide the
// rest.
fn check_line_breaks(line: Str) {
  if unicode.trim(line).chars.any(is_line_break) {
    fail Mistake { reason: "lines have to end with LF or CR LF" }
  }
}

fn is_line_break(char: Char) -> Bool { char is '\n'..='\r' | '\u{85}' | '\u{2028}' | '\u{2029}' }

fn parse_box(id: Str, code: Str, destination: Str) -> Container {
  place = OldModule.decode(code) catch e { fail Mistake { reason: e.message } }
  Container { id: parse_name(id), position: place, destination: parse_name(destination) }
}

fn parse_cover(name: Str, bays: Str, rows: Str) -> Cover {
  (first, last) = bays.cut('-')
  first_bay = parse_bay(first)
  last_bay = parse_bay(last else first)
  if first_bay > last_bay {
    fail Mistake { reason: "the bays {bays} are in the wrong order" }
  }

  Cover { name: parse_name(name), first_bay, last_bay, rows: rows.split(',').map(parse_row) }
}

fn parse_name(text: Str) -> Name {
  ship.read_name(text)
    else fail Mistake { reason: "'{text}' may only have letters, digits, - and _" }
}

fn parse_bay(text: Str) -> Bay {
  if text.parse_digits(10) is some(number) and Bay.of(number) is some(bay) { return bay }
  fail Mistake { reason: "'{text}' isn't a bay from 01 to 999" }
}

fn parse_row(text: Str) -> Row {
  if text.parse_digits(10) is some(number) and Row.of(number) is some(row) { return row }
  fail Mistake { reason: "'{text}' isn't a row from 00 to 99" }
}

fn parse_tier(text: Str) -> Tier {
  if text.parse_digits(10) is some(number) and Tier.of(number) is some(tier) { return tier }
  fail Mistake { reason: "'{text}' isn't a tier from 01 to 99" }
}
