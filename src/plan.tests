import ./position { Position }
import ./small_ships { SmallBox, SmallCover, SmallDeck, parse_ship, small_ship }

fn refusal(plan: Str) -> BadLine? {
  _ = parse(plan) catch BadLine(bad) { return bad }
  none
}

test "a plan has covers and boxes, among comments and blank lines" {
  parsed =
    parse_ship("\u{feff}# Bay 2\r\ncover h1 01-03 02,00\r\n\r\n\tbox  a1 0020082 nlrtm # reefer")
  expect parsed.covers == [Cover { name: "H1", first_bay: 1, last_bay: 3, rows: [2, 0] }]
  expect parsed.containers == [
    Container { id: "A1", position: Position { bay: 2, row: 0, tier: 82 }, destination: "NLRTM" },
  ]
}

// A break that has nothing after it, or nothing before it, hides nothing.
expect parse_ship("# Bay 1\r\r\n\u{c}box A 010182 ON\r").containers.size == 1

expect parse("") fails Empty {}
expect parse("# nothing was written\n\ndeck 72\n") fails Empty {}

expect parse_ship("cover H 06 1").covers
  == [Cover { name: "H", first_bay: 6, last_bay: 6, rows: [1] }]

const unknown_line: Str = "expected 'box ID POSITION PORT' or 'cover NAME BAYS ROWS' or 'deck TIER' or 'calls PORT...' or 'load ID POSITION FROM TO' or 'keep ID'"

test "a mistake is reported with its line" {
  (line, reason) = each(
    ("box B 010184", unknown_line),
    ("box B 1-1-84 ON", "a position is six or seven digits, for bay, row and tier"),
    ("box B 010100 ON", "tiers are numbered from 01 to 99"),
    ("box B 010184 O.N", "'O.N' may only have letters, digits, - and _"),
    ("box a 010184 ON", "A is listed twice"),
    ("cover a 02 01", "A is listed twice"),
    ("box B 020182 ON", "B at 020182 overlaps A at 010182"),
    ("cover H 03-01 01", "the bays 03-01 are in the wrong order"),
    ("cover H 01- 01", "'' isn't a bay from 01 to 999"),
    ("cover H 00 01", "'00' isn't a bay from 01 to 999"),
    ("cover H 02 01,100", "'100' isn't a row from 00 to 99"),
    ("deck", "expected 'deck TIER'"),
    ("deck # 72", "expected 'deck TIER'"),
    ("deck 72 74", "expected 'deck TIER'"),
    ("deck 72\rbox B 010184 ON", "lines have to end with LF or CR LF"),
    ("deck 72 # Bay 1\rbox B 010184 ON", "lines have to end with LF or CR LF"),
    ("deck 00", "'00' isn't a tier from 01 to 99"),
    ("deck 100", "'100' isn't a tier from 01 to 99"),
    ("deck +72", "'+72' isn't a tier from 01 to 99"),
    ("calls # X", "expected 'calls PORT...'"),
    ("calls X Y x", "the ship calls at X twice"),
    ("calls X,Y", "'X,Y' may only have letters, digits, - and _"),
    ("calls X\rbox B 010184 ON", "lines have to end with LF or CR LF"),
    ("load B 010184 X ON", "X isn't in a 'calls' line, so nothing can load there"),
    ("keep", unknown_line),
    ("keep A ON", unknown_line),
    ("keep A.", "'A.' may only have letters, digits, - and _"),
    ("keep\rA", "lines have to end with LF or CR LF"),
    ("keep A # Bay 1\rkeep B", "lines have to end with LF or CR LF"),
    ("keep on", "ON isn't a box or a load, so it can't be kept"),
  )
  expect refusal("box A 010182 ON\n\n{line}") == BadLine { number: 3, reason }
}

expect parse("box A 020182 ON\nbox B 040184 ON") fails BadLine {
  number: 2,
  reason: "B at 040184 and A at 020182 are long boxes that don't line up",
}

test "the deck begins at 80, unless a line says otherwise" {
  expect parse_ship("box deck 010182 deck # deck 72").deck == 80
  expect parse_ship("\u{feff}deck 072\r\nbox A 010182 ON").deck == 72

  tier = each(1..=99)
  expect parse_ship("box A 010182 ON\n\tdeck  {tier}# deck 5").deck == tier
}

test "a box at a tier from 50 to 79 needs a deck line, and any will do" {
  tier = each(1..=99)
  plan = "cover H 01 01\nbox A 0101{tier.zero_pad(2)} ON"
  if 50 <= tier <= 79 {
    expect parse(plan) fails BadLine { number: 2, .. }
  } else {
    expect parse_ship(plan).containers.size == 1
  }

  for deck in [1, 72, 80, 99] {
    expect parse_ship("{plan}\ndeck {deck}").containers.size == 1
  }
}

test "a box that needs a deck line is reported in its turn" {
  expect parse("junk\nbox A 010172 ON") fails BadLine { number: 1, .. }
  expect parse("box A 010172 ON\njunk") fails BadLine { number: 1, .. }
}

test "the first mistake in a deck line is reported ahead of any other" {
  other = each("junk", "box A 010172 ON", "box A 010100 ON", "# Bay 1\rbox A 010182 ON")
  wrong = each("deck", "deck 0", "deck 72 74")
  expect parse("{other}\n{wrong}\ndeck 72\n{wrong}") fails BadLine { number: 2, .. }
  expect parse("{other}\ndeck 72\n{wrong}\n{wrong}") fails BadLine { number: 3, .. }
}

expect parse("deck 72\nbox A 020172 ON\nbox A 020174 ON\ndeck 72") fails BadLine {
  number: 4,
  reason: "a plan may only have one 'deck' line",
}

// A break in its comment leaves the deck known, so that mistake waits its turn.
expect parse("junk\ndeck 72 # Bay 1\rbox A 010182 ON") fails BadLine { number: 1, .. }

test "a stray line break is its line's first mistake, apart from a repeat or a bad deck tier" {
  (lines, reason) = each(
    ("junk\ndeck 72 74 # a\rb", "lines have to end with LF or CR LF"),
    ("junk\ncalls # a\rb", "lines have to end with LF or CR LF"),
    ("junk\ncalls X X # a\rb", "lines have to end with LF or CR LF"),
    ("\njunk # a\rb", "lines have to end with LF or CR LF"),
    ("junk\ndeck 0 # a\rb", "'0' isn't a tier from 01 to 99"),
    ("deck 72\ndeck 72 74 # a\rb", "a plan may only have one 'deck' line"),
    ("calls X\ncalls X # a\rb", "a plan may only have one 'calls' line"),
  )
  expect refusal(lines) == BadLine { number: 2, reason }
}

test "a deck line says which of the long boxes before it have to line up" {
  expect parse("box A 020172 ON\nbox B 040182 ON\ndeck 72") fails BadLine {
    number: 2,
    reason: "B at 040182 and A at 020172 are long boxes that don't line up",
  }

  expect parse_ship("box A 020180 ON\nbox B 040182 ON\ndeck 82").containers.size == 2
}

test "a plan reads back as it was written" (
  boxes: List<SmallBox>,
  covers: List<SmallCover>,
  deck: SmallDeck,
) {
  written = small_ship(boxes, covers, each(80, deck))
  if boxes.is_empty() and covers.is_empty() {
    expect parse(format(written)) fails Empty {}
    return
  }

  parsed = parse_ship(format(written))
  expect parsed.deck == written.deck
  expect parsed.containers == written.containers and parsed.covers == written.covers
}

test "a cover in any bays and rows reads back as it was written" (
  a: Bay,
  b: Bay,
  row: Row,
  others: List<Row>,
) {
  var written = Ship(80)
  written.add_cover(Cover {
    name: "H_1-A",
    first_bay: min(a, b),
    last_bay: max(a, b),
    rows: others + [row],
  })

  expect parse_ship(format(written)).covers == written.covers
}

// All that Unicode counts as the end of a line, and so all that an editor may show as one.
table Ending          | chars: Str | is_allowed: Bool {
  lf                  | "\n"       | true
  cr_lf               | "\r\n"     | true
  cr                  | "\r"       | false
  vertical_tab        | "\u{b}"    | false
  form_feed           | "\u{c}"    | false
  next_line           | "\u{85}"   | false
  line_separator      | "\u{2028}" | false
  paragraph_separator | "\u{2029}" | false
}

type LineKind = box | cover | comment
data Line { kind: LineKind, has_remark: Bool, ending: Ending }

test "no box or cover is dropped, however the lines end" (lines: [Line; 4]) {
  var plan = ""
  for index, line in lines {
    plan.add(match line.kind {
      :box => "box B{index} 010{index}82 ON"
      :cover => "cover H{index} 01 0{index}"
      :comment => "# Row {index}"
    })

    if line.has_remark { plan.add(" # checked") }
    plan.add(line.ending.chars)
  }

  parsed = parse_ship(plan) catch e {
    match e {
      BadLine(bad) => expect lines.find_where(line => not line.ending.is_allowed) == bad.number - 1
      Empty(_) => expect lines.all(line => line.kind is :comment)
    }

    return
  }

  expect parsed.containers.size == lines.count(line => line.kind is :box)
  expect parsed.covers.size == lines.count(line => line.kind is :cover)
}

test "a voyage's lines may come anywhere, and its boxes keep their order" {
  voyage = parse("load w 020176 x far # wine\nbox T 020172 Y\n\tcalls  x y# z\ndeck 72")
  place = Position { bay: 2, row: 1, tier: 76 }
  expect voyage.manifest.calls.ports == ["X", "Y"] and voyage.manifest.arriving.deck == 72
  expect voyage.manifest.boxes_and_loads() == [
    Container { id: "W", position: place, destination: "FAR", origin: "X" },
    Container { id: "T", position: Position { ..place, tier: 72 }, destination: "Y" },
  ]
}

expect parse("calls X Y\ndeck 72") fails Empty {}
expect parse("calls X\nload A 010182 X Y").manifest.calls.ports == ["X"]
expect parse("calls X\ncover H 02 01").manifest.calls.ports == ["X"]

test "a mistake in a voyage is reported with its line" {
  (line, reason) = each(
    ("calls X Y", "a plan may only have one 'calls' line"),
    ("load B 010184 X", unknown_line),
    ("load B 010100 X ON", "tiers are numbered from 01 to 99"),
    ("load B 010184 X. ON", "'X.' may only have letters, digits, - and _"),
    ("load a 010184 Y ON", "A is listed twice"),
    ("load B 010184 ON FAR", "ON isn't in a 'calls' line, so nothing can load there"),
    ("load B 010184 Y y", "Y doesn't come after Y, where this box loads"),
    ("load B 010184 Y X", "X doesn't come after Y, where this box loads"),
    ("load B 010182 X ON", "B at 010182 overlaps A at 020182"),
    ("load B 040184 X ON", "B at 040184 and A at 020182 are long boxes that don't line up"),
    ("box B 030182 ON", "B at 030182 overlaps A at 020182"),
  )
  expect refusal("calls X Y\nbox A 020182 Y\n{line}") == BadLine { number: 3, reason }
}

test "a load at a tier from 50 to 79 needs a deck line" {
  plan = "calls X\nload A 0101{each(50, 79)} X ON"
  expect parse(plan) fails BadLine { number: 2, .. }
  expect parse("{plan}\ndeck 80").manifest.calls.ports == ["X"]
}

test "mistakes come in the order of deck, calls, other lines, and loads that don't fit" {
  lines = [
    "calls X Y",
    "load AT_Y 010182 Y ON",
    "load AT_X 030182 X ON",
    "box STAYS 020182 ON",
    "load STAYS 010184 X ON",
    "junk",
    "calls X",
    "deck 0",
  ]
  (size, number) = each((8, 8), (7, 7), (6, 5), (4, 3))
  expect refusal(lines[..size].join("\n"))?.number == number
}

test "keep lines may come anywhere, in capitals or not, and more than once" {
  lines = "\u{feff}keep a\r\nbox A 010182 X\nbox keep 010184 keep # keep keep\nbox C 010186 X\n"
    + "\tkeep  c# refused\nkeep A"
  expect parse_ship(lines).containers.map(box => box.is_kept) == [true, false, true]

  voyage = parse("{lines}\nkeep d\nload D 010188 X Y\ncalls X Y")
  expect voyage.manifest.calls.ports == ["X", "Y"]
  expect voyage.manifest.boxes_and_loads().map(box => box.is_kept) == [true, false, true, true]
}

test "a bad keep line is reported in its turn" {
  (calls, wrong) = (each("", "calls X"), each("keep", "keep A B", "keep A."))
  expect parse("junk\n{wrong}\n{calls}") fails BadLine { number: 1, .. }
  expect parse("{wrong}\njunk\n{calls}") fails BadLine { number: 1, .. }
  expect parse("{wrong}\n{each("deck 0", "calls")}\n{calls}") fails BadLine { number: 2, .. }
}

test "the first keep line that names no box is reported after the other lines' mistakes" {
  plan = "{each("", "calls X")}\nkeep A\nkeep Z\nkeep H\nkeep z\ncover H 02 01\nbox A 010182 X"
  expect parse(plan) fails BadLine { number: 3, .. }
  expect parse(plan.replace("Z", "A")) fails BadLine { number: 4, .. }
  expect parse("{plan}\n{each("junk", "keep", "box B 010182 X")}") fails BadLine { number: 8, .. }
}

test "a keep line for no box is reported ahead of a load that doesn't fit, and of an empty plan" {
  plan = "calls X Y\nbox A 010182 X\nload B 010182 X Y\nkeep A"
  expect parse(plan) fails BadLine {
    number: 3,
    reason: "B at 010182 overlaps A at 010182 (line 4 keeps A on board)",
  }

  expect parse("{plan}\nkeep C") fails BadLine { number: 5, .. }
  expect parse("{each("", "calls X")}\nkeep A") fails BadLine { number: 2, .. }
}

expect parse("calls X Y\nkeep A\nload A 010182 Y {each("X", "Y")}") fails BadLine { number: 3, .. }

test "a kept box reads back as it was written" {
  written = parse_ship("keep B\nbox A 010182 X\nbox B 010184 X")
  expect parse_ship(format(written)).containers == written.containers
}

test "a refusal names a keep line just when the plan would be accepted without it" {
  trips: List<Text> = ["P", "Q", "FAR", "P Q", "P FAR", "Q FAR"]
  (a, b, place) = (trips[each(0..6)], trips[each(0..6)], each("020182", "030182", "040184"))
  kind_of_a = if a.has(' ') { "load" } else { "box" }
  kind_of_b = if b.has(' ') { "load" } else { "box" }
  plan = "calls P Q\n{kind_of_a} A 020182 {a}\n{kind_of_b} B {place} {b}\nkeep A\nkeep B"

  bad = refusal(plan) else panic("kept boxes never make room")
  for (id, number) in [("A", 4), ("B", 5)] {
    is_why = refusal(plan.replace("keep {id}", "")) is none
    expect bad.reason.ends_with(" (line {number} keeps {id} on board)") == is_why
  }
}
