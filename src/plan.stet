// A stowage plan as text. It has a line for each cover and each container, and may have one for the
// deck, one for a voyage's calls, and any number that keep a box on board.
import unicode
import ./calls { Calls, RouteMistake }
import ./manifest { Manifest }
import ./old_module { OldModule }
import ./position { Bay, Row, Tier, usual_deck }
import ./ship { Container, Cover, Name, Ship }
import ./voyage { Voyage }

const highest_hold_tier = 49  // A `deck` line lifts this limit.

pub data BadLine { number: Int, reason: Text }
pub data Empty {}

type Mistake { reason: Text }

// Each line is read in one of these turns, which its first word decides.
type Turn = deck | calls | others

// What the lines have listed, and the line numbers that a later step may have to blame. Both maps
// go by a box's id, in the plan's order.
type Listing {
  manifest: Manifest,
  load_lines: Map<Text, Int> = Map(),
  first_keep_lines: Map<Text, Int> = Map(),
}

pub fn format(on_board: Ship) -> Text {
  var text = ""
  if on_board.deck != usual_deck or on_board.containers.any(needs_deck_line) {
    text.add("deck {on_board.deck}\n")
  }

  for cover in on_board.covers {
    bays = "{cover.first_bay.zero_pad(2)}-{cover.last_bay.zero_pad(2)}"
    rows = cover.rows.map(row => row.zero_pad(2)).join(",")
    text.add("cover {cover.name} {bays} {rows}\n")
  }

  for container in on_board.containers {
    text.add("box {container.id} {container.position} {container.destination}\n")
    if container.is_kept { text.add("keep {container.id}\n") }
  }

  text
}

// A plan with no `calls` line is read as a voyage that has no calls, and so no loads.
pub fn parse(plan: Str) -> Voyage {
  claim if succeeds {
    result.manifest.boxes_and_loads().size + result.manifest.arriving.covers.size > 0
  }

  lines = plan.trim_prefix("\u{feff}").lines()

  // A plan is refused at its first mistake, so these steps are the order of mistakes. The deck and
  // the calls come first, since the other lines can't be judged without them. `read_each` has the
  // order within a line.
  deck = read_deck(lines)
  calls = read_calls(lines)
  var listing = read_others(lines, deck, calls)
  listing.mark_kept_boxes()
  voyage = listing.fit_loads()

  // This is what comes from a pipe whose writer failed. A ship with no cargo still has covers.
  if voyage.manifest.is_empty() { fail Empty {} }
  voyage
}

// Passes on the number and words of each line that's read in this turn, and blames that line for
// any mistake in them.
fn read_each(
  lines: [Str],
  turn: Turn,
  read_words: fn(Int, [Str]) fails Mistake | ship.Conflict | RouteMistake,
) {
  var has_read_one = false
  for index, line in lines {
    number = index + 1
    (content, _comment) = line.cut('#')
    first_word = content.words().first()
    own_turn: Turn = match first_word {
      some("deck") => :deck
      some("calls") => :calls
      else => :others
    }

    if own_turn == turn and turn != :others and has_read_one {
      fail BadLine { number, reason: "a plan may only have one '{turn.name}' line" }
    }

    // A `deck` line of two words still gives its tier, so a break in it waits among the others.
    break_turn = if own_turn == :deck and content.words().count() == 2 { :others } else { own_turn }
    if break_turn == turn and has_stray_break(line) {
      fail BadLine { number, reason: "lines have to end with LF or CR LF" }
    }

    if own_turn != turn or first_word is none { continue }

    has_read_one = true
    read_words(number, content.words().list()) catch e {
      reason = match e {
        Mistake(mistake) => mistake.reason
        ship.Conflict(conflict) => "{conflict}"
        RouteMistake(mistake) => "{mistake}"
      }

      fail BadLine { number, reason }
    }
  }
}

// An editor may show a line with a break in it as several, and a comment on one would hide the
// rest.
fn has_stray_break(line: Str) -> Bool { unicode.trim(line).chars.any(is_line_break) }

fn is_line_break(char: Char) -> Bool { char is '\n'..='\r' | '\u{85}' | '\u{2028}' | '\u{2029}' }

fn read_deck(lines: [Str]) -> Tier? {
  var deck: Tier? = none
  read_each(lines, :deck, (_, words) => {
    [_, tier] = words else fail Mistake { reason: "expected 'deck TIER'" }
    deck = parse_tier(tier)
  })

  deck
}

fn read_calls(lines: [Str]) -> Calls {
  var calls = Calls()
  read_each(lines, :calls, (_, words) => {
    if words.size < 2 { fail Mistake { reason: "expected 'calls PORT...'" } }
    for word in words[1..] { calls.add(parse_name(word)) }
  })

  calls
}

fn read_others(lines: [Str], deck: Tier?, take calls: Calls) -> Listing {
  var listing = Listing { manifest: Manifest(deck else usual_deck, calls) }
  read_each(lines, :others, (number, words) => match words {
    ["cover", name, bays, rows] => listing.manifest.add_cover(parse_cover(name, bays, rows))
    ["box", id, code, destination] => {
      box = parse_box(id, code, destination)
      check_tier(box, deck)
      listing.manifest.add_container(box)
    }
    ["load", id, code, origin, destination] => {
      load = Container { ..parse_box(id, code, destination), origin: parse_name(origin) }
      check_tier(load, deck)
      listing.load_lines[load.id] = number
      listing.manifest.add_container(load)
    }
    ["keep", id] => {
      _ = listing.first_keep_lines.get_or_insert(parse_name(id), number)
    }
    else => fail Mistake {
      reason: "expected 'box ID POSITION PORT' or 'cover NAME BAYS ROWS' or 'deck TIER' "
        + "or 'calls PORT...' or 'load ID POSITION FROM TO' or 'keep ID'",
    }
  })

  listing
}

fn Listing.mark_kept_boxes(edit self) {
  @manifest.keep(Set.of(@first_keep_lines.keys()))

  found =
    Set.of(@manifest.boxes_and_loads().filter_map(box => if box.is_kept { box.id } else { none }))
  for id, number in @first_keep_lines {
    if not found.has(id) {
      fail BadLine { number, reason: "{id} isn't a box or a load, so it can't be kept" }
    }
  }
}

fn Listing.fit_loads(take self) -> Voyage {
  Voyage(take @manifest) catch misfit {
    number = @load_lines.get(misfit.load) else panic("each load has a line")
    var reason = "{misfit.conflict}"
    if misfit.kept is some(id) {
      keep_line = @first_keep_lines.get(id) else panic("each kept box has a 'keep' line")
      reason.add(" (line {keep_line} keeps {id} on board)")
    }

    fail BadLine { number, reason }
  }
}

fn check_tier(box: Container, deck: Tier?) {
  if deck is none and needs_deck_line(box) {
    fail Mistake {
      reason: "tier {box.position.tier} is too high for a hold, so add a 'deck TIER' line "
        + "to say where the deck begins",
    }
  }
}

// It's beneath the usual deck, but no hold is that deep.
fn needs_deck_line(box: Container) -> Bool { highest_hold_tier < box.position.tier < usual_deck }

fn parse_box(id: Str, code: Str, destination: Str) -> Container {
  place = OldModule.decode(code) catch e { fail Mistake { reason: e.message } }
  Container { id: parse_name(id), position: place, destination: parse_name(destination) }
}

fn parse_cover(name: Str, bays: Str, rows: Str) -> Cover {
  (first, last) = bays.cut('-')
  first_bay = parse_bay(first)
  last_bay = parse_bay(last else first)
  if first_bay > last_bay {
    fail Mistake { reason: "the bays {bays} are in the wrong order" }
  }

  Cover { name: parse_name(name), first_bay, last_bay, rows: rows.split(',').map(parse_row) }
}

fn parse_name(text: Str) -> Name {
  ship.read_name(text)
    else fail Mistake { reason: "'{text}' may only have letters, digits, - and _" }
}

fn parse_bay(text: Str) -> Bay {
  if text.parse_digits(10) is some(number) and Bay.of(number) is some(bay) { return bay }
  fail Mistake { reason: "'{text}' isn't a bay from 01 to 999" }
}

fn parse_row(text: Str) -> Row {
  if text.parse_digits(10) is some(number) and Row.of(number) is some(row) { return row }
  fail Mistake { reason: "'{text}' isn't a row from 00 to 99" }
}

fn parse_tier(text: Str) -> Tier {
  if text.parse_digits(10) is some(number) and Tier.of(number) is some(tier) { return tier }
  fail Mistake { reason: "'{text}' isn't a tier from 01 to 99" }
}
