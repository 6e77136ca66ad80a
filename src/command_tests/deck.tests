// Decks that don't begin at 80.
import server/scenarios { CommandResult, run_command }
import /src/main { commands, refused_port, with_tool }
import /src/position { Position }
import /src/ship { Container, Ship }
import /src/small_ships { SmallBox, SmallCover, SmallDeck, small_ship }
import /src/small_voyages { SmallTrip, small_model }
import /src/voyage_model { Model }

const low_deck: Str = """
  cover H 02 01,03
  box COFFEE 020102 NLRTM
  box TOYS 020172 DEHAM
  box SHOES 020372 DEHAM
  box BOOKS 020374 DEHAM
  """

test "a deck that's numbered from 72 isn't taken for the hold" with scenarios {
  expected = """
    NLRTM: 1 container leaving, 1 hatch cover to lift
    Restows: 3
      TOYS at 020172
      SHOES at 020372
      BOOKS at 020374

    """
  with_tool(() => {
    expect run_command("count - --port NLRTM", input: low_deck) == CommandResult {
      exit_code: 1,
      stderr: "restows: line 3: tier 72 is too high for a hold, so add a 'deck TIER' line "
        + "to say where the deck begins\n",
    }

    expect run_command("count - --port NLRTM", input: "deck 72\n{low_deck}")
      == CommandResult { stdout: expected }
  })
}

test "cargo on a low deck lifts no cover" with scenarios {
  input = """
    cover H 02 01,03
    box TEA 020172 NLRTM
    box TOYS 020174 DEHAM
    box SHOES 020372 DEHAM
    box BOOKS 020382 DEHAM
    deck 72 # a very large ship
    """
  expected = """
    NLRTM: 1 container leaving, 0 hatch covers to lift
    Old count: 1
    New count: 1
    Extra lifts: 0

    """
  with_tool(() => {
    expect run_command("compare - --port NLRTM", input: input) == CommandResult { stdout: expected }
  })
}

test "under a high deck, tier 80 is in the hold" with scenarios {
  input = """
    deck 82
    cover H 02 01,03
    box COFFEE 020180 NLRTM
    box PAPER 020378 DEHAM
    box SHOES 020382 DEHAM
    """
  expected = """
    NLRTM: 1 container leaving, 1 hatch cover to lift
    Old count: 0
    New count: 1
    Extra lifts: 1
      SHOES at 020382
        is over cover H, which is over COFFEE at 020180

    """
  with_tool(() => {
    expect run_command("compare - --port NLRTM", input: input) == CommandResult { stdout: expected }
  })
}

// One way to number a ship's tiers. The hold's highest is `hold_top`, and the deck's lowest `deck`.
data Numbering { hold_top: Int, deck: SmallDeck } where 3 <= hold_top < deck

const usual_numbering = Numbering { hold_top: 6, deck: 80 }

fn Numbering.boxes(self, drawn: Ship) -> List<Container> {
  drawn.containers.map(box => {
    level = box.position.tier - drawn.deck
    tier = if level >= 0 { @deck + level } else { @hold_top + 1 + level }
    Container { ..box, position: Position { ..box.position, tier } }
  })
}

// The boxes come first, and there's no `deck` line.
fn Numbering.lines(self, drawn: Ship) -> List<Text> {
  @boxes(drawn).map(box => "box {box.id} {box.position} {box.destination}")
    + drawn.covers.map(cover => {
      "cover {cover.name} {cover.first_bay}-{cover.last_bay} {cover.rows.map(row => "{row}").join(",")}"
    })
}

// What a command prints for the ship as it's usually numbered, with this numbering's positions.
fn Numbering.right_answer(self, drawn: Ship, command: Str) -> CommandResult {
  if drawn.containers.all(box => box.destination == "ON") { return refused_port("HERE") }

  usual = run_command(command, input: usual_numbering.lines(drawn).join("\n"))
  expect usual.exit_code == 0

  with_positions(usual, usual_numbering.boxes(drawn), @boxes(drawn))
}

fn with_positions(take answer: CommandResult, from: [Container], to: [Container]) -> CommandResult {
  for index, box in from {
    answer.stdout = answer.stdout.replace("{box}", "{to[index]}")
    answer.stderr = answer.stderr.replace("{box}", "{to[index]}")
  }

  answer
}

test "wherever a plan says that its deck begins, only the printed positions change" (
  boxes: [SmallBox; 16],
  covers: List<SmallCover>,
  deck: SmallDeck,
  gap: u8,
  deck_line: u8,
) with scenarios {
  drawn = small_ship(boxes, covers, 80)
  numbering = Numbering { hold_top: max(deck - 1 - gap, 3), deck }
  var lines = numbering.lines(drawn)
  lines.insert(deck_line % (lines.size + 1), "deck {deck}")
  with_tool(() => {
    for command in commands {
      expect run_command(command, input: lines.join("\n")) == numbering.right_answer(drawn, command)
    }
  })
}

type LowDeck = Int where 50 <= it <= 80
type LowHoldTop = Int where 3 <= it <= 49

test "a plan with no deck line is billed rightly, or refused at the first box that's in doubt" (
  boxes: [SmallBox; 16],
  covers: List<SmallCover>,
  deck: LowDeck,
  hold_top: LowHoldTop,
) with scenarios {
  drawn = small_ship(boxes, covers, 80)
  numbering = Numbering { hold_top, deck }
  in_doubt = numbering.boxes(drawn).find_where(box => deck <= box.position.tier < 80)
  with_tool(() => {
    for command in commands {
      answer = run_command(command, input: numbering.lines(drawn).join("\n"))
      if in_doubt is some(index) {
        expect answer.exit_code == 1 and answer.stdout == ""
        expect answer.stderr.starts_with("restows: line {index + 1}: ")
        expect answer.stderr.contains("add a 'deck TIER' line")
      } else {
        expect answer == numbering.right_answer(drawn, command)
      }
    }
  })
}

test "wherever a voyage's deck begins, only the printed positions change" (
  trips: [SmallTrip; 24],
  covers: List<SmallCover>,
  deck: SmallDeck,
) with scenarios {
  var low = small_model(trips, covers, deck)
  low.leave_misfits_ashore()
  high = Model {
    ..low,
    deck: 96,
    boxes: low.boxes.map(box => {
      tier = box.position.tier + if box.position.tier >= deck { 96 - deck } else { 0 }
      Container { ..box, position: Position { ..box.position, tier } }
    }),
  }

  with_tool(() => {
    for command in ["compare - --port Q --all", "voyage -"] {
      answer = run_command(command, input: low.plan())
      expect answer.exit_code == 0 and answer.stderr == low.warning()
      expect run_command(command, input: high.plan())
        == with_positions(answer, low.boxes, high.boxes)
    }
  })
}
