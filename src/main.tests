import server/scenarios { CommandResult, run_command, write_file }
import ./small_ships { SmallBox, SmallCover, SmallDeck, small_ship }
import ./small_voyages { SmallTrip, small_calls, small_model }

const example: [u8] = embed "../examples/bay.plan"
const example_voyage: [u8] = embed "../examples/voyage.plan"

pub fn with_tool(scene: fn()) {
  scenarios.run(
    main,
    autostart: false,
    files: [("bay.plan", example), ("voyage.plan", example_voyage)],
    scene,
  )
}

pub const commands: List<Text> = ["count - --port HERE", "compare - --port HERE --all"]

pub const refused_as_empty = CommandResult { exit_code: 1, stderr: "restows: the plan is empty\n" }

pub fn refused_port(here: Str) -> CommandResult {
  CommandResult {
    exit_code: 2,
    stderr: "restows: no box is for --port {here}, so add a 'calls PORT...' line "
      + "if it's really meant (see --help)\n",
  }
}

test "count lists the restows" with scenarios {
  expected = """
    NLRTM: 3 containers leaving, 1 hatch cover to lift
    Restows: 4
      PAPER at 020104
      TOYS at 020182
      SHOES at 020382
      CHAIRS at 020284

    """
  with_tool(() => {
    expect run_command("count bay.plan --port NLRTM") == CommandResult { stdout: expected }
  })
}

test "cargo isn't billed because of how its port is capitalized" with scenarios {
  with_tool(() => {
    expect run_command("count - --port Nlrtm", input: "box A 010182 NLRTM\nbox B 010184 nlrtm")
      == CommandResult {
        stdout: "NLRTM: 2 containers leaving, 0 hatch covers to lift\nRestows: 0\n",
      }
  })
}

test "both commands give the same answer however the port is capitalized" with scenarios {
  command = each("count", "compare")
  with_tool(() => {
    expect run_command("{command} bay.plan --port nlRtm")
      == run_command("{command} bay.plan --port NLRTM")
  })
}

test "a bad plan exits with 1, and a missing one or a bad option with 2" with scenarios {
  with_tool(() => {
    expect run_command("count - --port X", input: "box A 010182 X\nbox B 020182 X")
      == CommandResult {
        exit_code: 1,
        stderr: "restows: line 2: B at 020182 overlaps A at 010182\n",
      }

    expect run_command("count lost --port X")
      == CommandResult { exit_code: 2, stderr: "restows: \"lost\": no such file or folder\n" }
    expect run_command("count bay.plan").exit_code == 2
    expect run_command("count bay.plan --port A,B").exit_code == 2
  })
}

test "a byte that isn't UTF-8 is only allowed in a comment" with scenarios {
  with_tool(() => {
    write_file("comment", "box A 010182 X # ".bytes + [0xe9])
    expect run_command("count comment --port X")
      == CommandResult { stdout: "X: 1 container leaving, 0 hatch covers to lift\nRestows: 0\n" }

    write_file("port", "box A 010182 X".bytes + [0xe9])
    expect run_command("count port --port X") == CommandResult {
      exit_code: 1,
      stderr: "restows: line 1: 'X\u{fffd}' may only have letters, digits, - and _\n",
    }
  })
}

test "a plan whose lines end with CR alone isn't taken for an empty ship" with scenarios {
  input = "# Bay 1\rbox A 010182 X\rbox B 010184 ON\r"
  with_tool(() => {
    expect run_command("count - --port X", input: input) == CommandResult {
      exit_code: 1,
      stderr: "restows: line 1: lines have to end with LF or CR LF\n",
    }
  })
}

test "compare traces each extra lift" with scenarios {
  expected = """
    NLRTM: 3 containers leaving, 1 hatch cover to lift
    Old count: 2
    New count: 4
    Extra lifts: 2
      SHOES at 020382
        is over cover STARBOARD, which is over COFFEE at 020102
      CHAIRS at 020284
        is over TEA at 010282, RICE at 030282

    """
  with_tool(() => {
    expect run_command("compare bay.plan --port NLRTM") == CommandResult { stdout: expected }
  })
}

test "a trace has a line for each route, which names every step" with scenarios {
  input = """
    cover H 03 01,03
    box DEEP 010102 X
    box LONG 020104 ON
    box NEAR 010382 X
    box DECK 020384 ON
    """
  expected = """
    X: 2 containers leaving, 1 hatch cover to lift
    Old count: 0
    New count: 2
    Extra lifts: 2
      LONG at 020104
        is over DEEP at 010102
      DECK at 020384
        is over NEAR at 010382
        is over cover H, which is over LONG at 020104, which is over DEEP at 010102

    """
  with_tool(() => {
    expect run_command("compare - --port X", input: input) == CommandResult {
      stdout: expected,
      stderr: "restows: warning: hold boxes with no cover: 2, first DEEP at 010102\n",
    }
  })
}

test "a long list of cargo is cut short, except with --all" with scenarios {
  input = "box A 010182 X\nbox B 010184 X\nbox C 030182 X\nbox D 030184 X\nbox LONG 020186 ON"
  start = "is over A at 010182, B at 010184, C at 030182"
  with_tool(() => {
    expect run_command("compare - --port X", input: input).stdout.ends_with("{start} and 1 more\n")
    expect run_command("compare - --port X --all", input: input).stdout
      .ends_with("{start}, D at 030184\n")
  })
}

test "a made-up plan can be compared" with scenarios {
  with_tool(() => {
    made = run_command("make --plain --seed 3")
    expect not made.stdout.contains("deck")

    compared = run_command("compare - --port NLRTM", input: made.stdout)
    expect compared.stdout.ends_with("Extra lifts: 0\n")
    expect not compared.stdout.contains("New count: 0")
  })
}

test "trial tabulates the ships that make prints, and can trace them" with scenarios {
  totals = """
    Seed   On board  Leaving  Covers  Old  New  Extra
    3           342       52       1    7   21     14
    4           355       82       2    5   24     19
    Total       697      134       3   12   45     33

    """
  with_tool(() => {
    expect run_command("trial --seed 3 --ships 2") == CommandResult { stdout: totals }

    var traces = ""
    for seed in [3, 4] {
      made = run_command("make --seed {seed}").stdout
      compared = run_command("compare - --port NLRTM", input: made).stdout
      traces.add("Seed {seed} at {compared}\n")
    }

    expect traces.contains("Old count: 7\nNew count: 21\nExtra lifts: 14\n")
    expect run_command("trial --seed 3 --ships 2 --trace").stdout == traces + totals
  })
}

test "trial --all traces in full, with or without --trace" with scenarios {
  yard = "--seed 3 --tiers 9"  // This ship has a trace that's long enough to be cut short.
  with_tool(() => {
    totals = run_command("trial {yard} --ships 1").stdout
    made = run_command("make {yard}").stdout
    short = run_command("compare - --port NLRTM", input: made).stdout
    full = run_command("compare - --port NLRTM --all", input: made).stdout
    expect short.contains(" more\n") and not full.contains(" more\n")

    for (options, traces) in [("--trace", short), ("--all", full), ("--trace --all", full)] {
      expect run_command("trial {yard} --ships 1 {options}")
        == CommandResult { stdout: "Seed 3 at {traces}\n{totals}" }
    }
  })
}

test "trial doesn't count past the last seed" with scenarios {
  with_tool(() => {
    expect run_command("trial --seed 4294967295 --ships 2 --trace") == CommandResult {
      exit_code: 2,
      stderr: "restows: --ships counts past the last seed, which is 4294967295 (see --help)\n",
    }
  })
}

test "trial runs just if make can print every one of its ships" with scenarios {
  (first, ships) = (each(0, 4294967293, 4294967294, 4294967295), each(1..=3))
  yard = "--bays 1 --rows 1"
  with_tool(() => {
    made = List.filled_by(ships, index => run_command("make {yard} --seed {first + index}"))
    tried = run_command("trial {yard} --seed {first} --ships {ships}")
    if made.all(result => result.exit_code == 0) {
      expect tried.exit_code == 0 and tried.stdout.contains("\n{first + ships - 1} ")
    } else {
      expect tried.exit_code == 2 and tried.stdout == ""
    }
  })
}

test "a plan that make failed to write isn't billed as an empty ship" with scenarios {
  with_tool(() => {
    made = run_command("make --tiers 10")
    expect made.exit_code == 2
    expect run_command("count - --port NLRTM", input: made.stdout) == refused_as_empty
  })
}

table PlanLine | text: Str {
  blank        | ""
  spaces       | " \t\r"
  comment      | "# box A 010182 HERE"
  deck         | "deck 72"
  cover        | "cover H 02 01,03"
  box          | "box A 010182 HERE"
  junk         | "junk"
}

test "a plan is billed just if it has a box or a cover, and no mistake" (
  drawn: List<PlanLine>,
  has_byte_order_mark: Bool,
) with scenarios {
  lines = Set.of(drawn).keys()  // A repeat would be a mistake of its own.
  start = if has_byte_order_mark { "\u{feff}" } else { "" }
  input = start + lines.map(line => line.text).join("\n")
  with_tool(() => {
    for command in commands {
      answer = run_command(command, input: input)
      if lines.find(:junk) is some(index) {
        expect answer.exit_code == 1 and answer.stdout == ""
        expect answer.stderr.starts_with("restows: line {index + 1}: ")
      } else if lines.has(:box) or lines.has(:cover) {
        expect answer.exit_code == 0 and answer.stdout.starts_with("HERE: ")
      } else {
        expect answer == refused_as_empty
      }
    }
  })
}

test "a plan with only covers is an empty ship" with scenarios {
  with_tool(() => {
    expect run_command("count - --port NLRTM", input: "cover H 02 01,03\n") == CommandResult {
      stdout: "NLRTM: 0 containers leaving, 0 hatch covers to lift\nRestows: 0\n",
    }
  })
}

test "a call's traces go to its leaving cargo, and then to its loads" with scenarios {
  input = """
    calls NLRTM DEHAM
    cover H 06 01,03
    box TEA 010182 DEHAM
    box RICE 030182 NLRTM
    box CHAIRS 020184 GBFXT
    box BOOKS 060382 GBFXT
    box PAPER 100184 GBFXT
    load WINE 030182 DEHAM GBFXT
    load OIL 050102 DEHAM GBFXT
    load SALT 100182 DEHAM GBFXT
    """
  expected = """
    DEHAM: 1 container leaving, 3 loading, 1 hatch cover to lift
    Old count: 1
    New count: 3
    Extra lifts: 2
      CHAIRS at 020184
        is over TEA at 010182
        will be over WINE at 030182
      BOOKS at 060382
        will be over cover H, which is over OIL at 050102

    """
  with_tool(() => {
    expect run_command("compare - --port DEHAM", input: input) == CommandResult { stdout: expected }
  })
}

test "a route to a load goes through other loads, and not through cargo that has left"
    with scenarios {
  input = """
    calls X
    box GONE 020184 X
    load NEW 020186 X ON
    load DEEP 010182 X ON
    box TOP 030188 ON
    """
  expected = """
    X: 1 container leaving, 2 loading, 0 hatch covers to lift
    Old count: 0
    New count: 1
    Extra lifts: 1
      TOP at 030188
        is over GONE at 020184
        will be over NEW at 020186
        will be over NEW at 020186, which is over DEEP at 010182

    """
  with_tool(() => {
    expect run_command("compare - --port X", input: input) == CommandResult { stdout: expected }
  })
}

test "a later call bills what's then on board, in the plan's order" with scenarios {
  input = """
    load WINE 020176 nlrtm GBFXT
    box TEA 020172 DEHAM
    box TOYS 020174 GBFXT
    box RICE 020176 NLRTM
    box SOAP 020372 NLRTM
    load OIL 040372 NLRTM GBFXT
    load SALT 020178 GBFXT USNYC
    calls nlrtm deham gbfxt
    deck 72
    """
  expected = """
    DEHAM: 1 container leaving, 0 hatch covers to lift
    Restows: 2
      WINE at 020176
      TOYS at 020174

    """
  with_tool(() => {
    expect run_command("count - --port deham", input: input) == CommandResult { stdout: expected }
  })
}

test "the whole voyage is checked, whichever port is asked for" with scenarios {
  input = """
    calls NLRTM DEHAM GBFXT
    box TEA 020182 USNYC
    load WINE 020182 GBFXT USNYC
    load OIL 010182 DEHAM USNYC
    """
  command = each("count - --port NLRTM", "compare - --port USNYC")
  with_tool(() => {
    expect run_command(command, input: input) == CommandResult {
      exit_code: 1,
      stderr: "restows: line 4: OIL at 010182 overlaps TEA at 020182\n",
    }
  })
}

test "a port that isn't a call is a wrong option" with scenarios {
  command = "{each("count", "compare")} - --port GBFXT"
  with_tool(() => {
    expect run_command(command, input: "calls NLRTM DEHAM\nbox TEA 020182 GBFXT\n")
      == CommandResult {
        exit_code: 2,
        stderr: "restows: --port GBFXT isn't in the plan's 'calls' line (see --help)\n",
      }
  })
}

test "voyage totals every call, and lists what's restowed more than once" with scenarios {
  expected = """
    Port   Leaving  Loading  Covers  Old  New  Extra
    NLRTM        1        0       1    1    2      1
    DEHAM        1        1       1    0    1      1
    GBFXT        1        0       0    0    0      0
    Total        3        1       2    1    3      2
    Still on board: 1
    Restowed more than once: 1
      SHOES at 020382: NLRTM, DEHAM

    """
  with_tool(() => {
    expect run_command("voyage voyage.plan") == CommandResult { stdout: expected }
  })
}

test "a box isn't billed where it's loaded, or where it leaves" with scenarios {
  input = """
    calls NLRTM DEHAM
    cover H 02 01
    load TOYS 020182 NLRTM DEHAM
    load COFFEE 020102 NLRTM DEHAM
    """
  expected = """
    Port   Leaving  Loading  Covers  Old  New  Extra
    NLRTM        0        2       1    0    0      0
    DEHAM        2        0       1    0    0      0
    Total        2        2       2    0    0      0
    Still on board: 0
    Restowed more than once: 0

    """
  with_tool(() => {
    expect run_command("voyage -", input: input) == CommandResult { stdout: expected }
  })
}

test "a load for an earlier call is reported ahead of one that doesn't fit" with scenarios {
  input = """
    calls NLRTM DEHAM
    box TEA 020182 USNYC
    load WINE 020182 NLRTM DEHAM
    load OIL 020184 DEHAM NLRTM
    """
  with_tool(() => {
    expect run_command("voyage -", input: input) == CommandResult {
      exit_code: 1,
      stderr: "restows: line 4: NLRTM doesn't come after DEHAM, where this box loads\n",
    }
  })
}

test "voyage asks for a calls line, if nothing else is wrong" with scenarios {
  with_tool(() => {
    expect run_command("voyage -", input: "box TEA 020182 NLRTM\n") == CommandResult {
      exit_code: 1,
      stderr: "restows: add a 'calls PORT...' line to say where the ship calls\n",
    }

    expect run_command("voyage -", input: "box A 020182 X\nbox A 020184 X")
      == CommandResult { exit_code: 1, stderr: "restows: line 2: A is listed twice\n" }
    expect run_command("voyage -", input: each("", "calls X")) == refused_as_empty
  })
}

test "a voyage is billed as the slow model bills it" (
  trips: [SmallTrip; 24],
  covers: List<SmallCover>,
  deck: SmallDeck,
) with scenarios {
  var model = small_model(trips, covers, deck)
  model.leave_misfits_ashore()
  (made, input) = (model.sail(), model.plan())
  with_tool(() => {
    for call in made {
      expect run_command("count - --port {call.here}", input: input)
        == CommandResult { stdout: call.bill(), stderr: model.warning() }
    }

    printed = run_command("voyage -", input: input).stdout
    expect printed.lines().map(line => line.words().list().join(" ")) == model.voyage_lines(made)
  })
}

test "a voyage is refused just where the slow model refuses it" (
  trips: [SmallTrip; 8],
  deck: SmallDeck,
) with scenarios {
  model = small_model(trips, [], deck)
  with_tool(() => {
    answer = run_command("count - --port P", input: model.plan())
    _ = model.sail() catch refused {
      index = model.boxes.find(refused.box) else panic("it's one of the boxes")
      expect answer.exit_code == 1 and answer.stdout == ""
      expect refused.reasons.any(reason => answer.stderr == "restows: line {index + 1}: {reason}\n")
      return
    }

    expect answer.exit_code == 0
  })
}

test "a row that's left out of a cover is warned of" with scenarios {
  input = """
    cover H 02 01
    box COFFEE 020102 NLRTM
    box TEA 020302 DEHAM
    box SHOES 020382 DEHAM
    """
  with_tool(() => {
    expect run_command("count - --port NLRTM", input: input) == CommandResult {
      stdout: "NLRTM: 1 container leaving, 1 hatch cover to lift\nRestows: 0\n",
      stderr: "restows: warning: hold boxes with no cover: 1, first TEA at 020302\n",
    }
  })
}

test "the warning counts loads and half-covered boxes, and no box on deck" with scenarios {
  input = """
    deck 72
    calls NLRTM DEHAM
    cover H 01 01
    cover FORE 05 03
    cover AFT 07 03
    box TOYS 090172 DEHAM
    box SALT 060302 DEHAM
    load WINE 020102 DEHAM USNYC
    box TEA 010102 NLRTM
    box RICE 090170 NLRTM
    """
  expected = """
    NLRTM: 2 containers leaving, 1 hatch cover to lift
    Old count: 1
    New count: 1
    Extra lifts: 0

    """
  with_tool(() => {
    expect run_command("compare - --port NLRTM", input: input) == CommandResult {
      stdout: expected,
      stderr: "restows: warning: hold boxes with no cover: 2, first WINE at 020102\n",
    }
  })
}

// With so few boxes, many of these ships are wholly covered.
test "a bill comes with the warning just when a hold box lacks a cover" (
  trips: [SmallTrip; 4],
  covers: List<SmallCover>,
  deck: SmallDeck,
  is_voyage: Bool,
) with scenarios {
  var model = small_model(trips, covers, deck)
  if not is_voyage { model.remove_calls() }
  model.leave_misfits_ashore()
  input = model.plan()
  with_tool(() => {
    for command in ["count - --port P", "compare - --port R", "voyage -"] {
      answer = run_command(command, input: input)
      if answer.exit_code == 0 {
        expect answer.stderr == model.warning()
      } else {
        expect not is_voyage and not answer.stderr.contains("warning")
      }
    }
  })
}

test "losing a cover line never changes a made-up ship's bill with no warning" (seed: u32, pick: u8)
    with scenarios {
  with_tool(() => {
    made = run_command("make --seed {seed} --bays 2 --tiers {each(1, 4)}").stdout
    covers = made.lines().filter(line => line.starts_with("cover "))
    due = run_command("count - --port NLRTM", input: "calls NLRTM\n{made}")
    expect due.exit_code == 0 and due.stderr == ""

    rest = made.replace(covers[pick % covers.size], "")
    billed = run_command("count - --port NLRTM", input: "calls NLRTM\n{rest}")
    expect billed == due or billed.stderr.starts_with("restows: warning: ")
  })
}

test "a mistyped port is a wrong option, and isn't billed 0" with scenarios {
  command = "{each("count", "compare")} - --port NLRMT"
  with_tool(() => {
    expect run_command(command, input: "box A 020182 NLRTM\nbox B 020184 DEHAM\n")
      == refused_port("NLRMT")
  })
}

test "a port with no box is billed if it's a call, and a plan's own mistakes come first"
    with scenarios {
  (command, input) = ("count - --port NLRMT", "box A 020182 NLRTM\n")
  with_tool(() => {
    expect run_command(command, input: input + "calls NLRMT") == CommandResult {
      stdout: "NLRMT: 0 containers leaving, 0 hatch covers to lift\nRestows: 0\n",
    }

    answer = run_command(command, input: input + each("junk", "keep B", "box B 020182 DEHAM"))
    expect answer.exit_code == 1 and answer.stderr.starts_with("restows: line 2: ")
  })
}

test "a kept box counts as a box for its port" with scenarios {
  input = "box HELD 020182 NLRTM\nbox B 020184 DEHAM\nkeep HELD\n"
  expected = """
    NLRTM: 0 containers leaving, 0 hatch covers to lift
    Old count: 0
    New count: 0
    Extra lifts: 0
    Kept on board: 1
      HELD at 020182

    """
  with_tool(() => {
    expect run_command("compare - --port nlrtm", input: input) == CommandResult { stdout: expected }
  })
}

test "tier 100 is told where tiers stop" with scenarios {
  input = "box A 020198 NLRTM\nbox B 0201100 DEHAM\n"
  with_tool(() => {
    expect run_command("count - --port NLRMT", input: input) == CommandResult {
      exit_code: 1,
      stderr: "restows: line 2: tiers are numbered from 01 to 99\n",
    }
  })
}
