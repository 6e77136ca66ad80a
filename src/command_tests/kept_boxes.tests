// Boxes that a `keep` line holds on board.
import server/scenarios { CommandResult, run_command }
import /src/main { refused_port, with_tool }
import /src/ship { Container }
import /src/small_ships { SmallCover, SmallDeck }
import /src/small_voyages { SmallTrip, small_calls, small_model }
import /src/voyage_model { Model }

test "no cover is lifted for a kept box" with scenarios {
  input = """
    cover H 02 01,03
    box COFFEE 020102 NLRTM
    box TOYS 020182 DEHAM
    box SHOES 020382 DEHAM
    box TEA 010282 NLRTM
    box RICE 030282 NLRTM
    box CHAIRS 020284 DEHAM
    keep COFFEE
    """
  expected = """
    NLRTM: 2 containers leaving, 0 hatch covers to lift
    Restows: 1
      CHAIRS at 020284
    Kept on board: 1
      COFFEE at 020102

    """
  with_tool(() => {
    expect run_command("count - --port NLRTM", input: input) == CommandResult { stdout: expected }
  })
}

test "no trace ends at a kept box, and they're listed in the plan's order" with scenarios {
  input = """
    cover H 02 01,03
    box COFFEE 020102 NLRTM
    box TOYS 020182 DEHAM
    box SHOES 020382 DEHAM
    box TEA 010282 NLRTM
    box RICE 030282 NLRTM
    box CHAIRS 020284 DEHAM
    keep TEA
    keep COFFEE
    """
  expected = """
    NLRTM: 1 container leaving, 0 hatch covers to lift
    Old count: 0
    New count: 1
    Extra lifts: 1
      CHAIRS at 020284
        is over RICE at 030282
    Kept on board: 2
      COFFEE at 020102
      TEA at 010282

    """
  with_tool(() => {
    expect run_command("compare - --port NLRTM", input: input) == CommandResult { stdout: expected }
  })
}

test "a kept box is like any other before its port, and sails on after it" with scenarios {
  input = """
    calls NLRTM DEHAM GBFXT
    box OIL 020182 NLRTM
    box TOYS 020184 DEHAM
    box NUTS 020282 GBFXT
    box SHOES 020284 DEHAM
    box BEER 020382 DEHAM
    box PAPER 020384 GBFXT
    box STEEL 020482 USNYC
    keep TOYS
    keep SHOES
    keep BEER
    keep STEEL
    """
  bill = """
    NLRTM: 1 container leaving, 0 hatch covers to lift
    Restows: 1
      TOYS at 020184

    """
  totals = """
    Port   Leaving  Loading  Covers  Old  New  Extra
    NLRTM        1        0       0    1    1      0
    DEHAM        0        0       0    0    0      0
    GBFXT        2        0       0    1    1      0
    Total        3        0       0    2    2      0
    Still on board: 4
    Restowed more than once: 0

    """
  with_tool(() => {
    expect run_command("count - --port NLRTM", input: input) == CommandResult { stdout: bill }
    expect run_command("voyage -", input: input) == CommandResult { stdout: totals }
  })
}

test "a kept load still comes aboard" with scenarios {
  input = """
    keep wine
    keep Tiles
    keep WINE
    calls NLRTM DEHAM
    cover H 02 01,03
    box TILES 020302 DEHAM
    load WINE 020102 NLRTM DEHAM
    box SHOES 020382 USNYC
    """
  bill = """
    DEHAM: 0 containers leaving, 0 hatch covers to lift
    Restows: 0
    Kept on board: 2
      TILES at 020302
      WINE at 020102

    """
  totals = """
    Port   Leaving  Loading  Covers  Old  New  Extra
    NLRTM        0        1       1    0    1      1
    DEHAM        0        0       0    0    0      0
    Total        0        1       1    0    1      1
    Still on board: 3
    Restowed more than once: 0

    """
  with_tool(() => {
    expect run_command("count - --port DEHAM", input: input) == CommandResult { stdout: bill }
    expect run_command("voyage -", input: input) == CommandResult { stdout: totals }
  })
}

test "a kept box that's straight over leaving cargo is billed in both counts" with scenarios {
  input = "box CARGO 020182 NLRTM\nbox HELD 020184 NLRTM\nkeep HELD\n"
  heading = "NLRTM: 1 container leaving, 0 hatch covers to lift\n"
  kept = "Kept on board: 1\n  HELD at 020184\n"
  with_tool(() => {
    expect run_command("count - --port NLRTM", input: input)
      == CommandResult { stdout: "{heading}Restows: 1\n  HELD at 020184\n{kept}" }
    expect run_command("compare - --port NLRTM", input: input)
      == CommandResult { stdout: "{heading}Old count: 1\nNew count: 1\nExtra lifts: 0\n{kept}" }
  })
}

test "a kept box that's over leaving cargo or a load is billed, and is still listed"
    with scenarios {
  input = """
    calls X
    box TEA 010182 X
    box OVER_TEA 020184 X
    box TOP 030186 ON
    box OVER_WINE 010384 X
    load WINE 010382 X ON
    keep OVER_TEA
    keep OVER_WINE
    """
  expected = """
    X: 1 container leaving, 1 loading, 0 hatch covers to lift
    Old count: 1
    New count: 3
    Extra lifts: 2
      OVER_TEA at 020184
        is over TEA at 010182
      TOP at 030186
        is over OVER_TEA at 020184, which is over TEA at 010182
    Kept on board: 2
      OVER_TEA at 020184
      OVER_WINE at 010384

    """
  with_tool(() => {
    expect run_command("compare - --port X", input: input) == CommandResult { stdout: expected }
  })
}

test "keeping a box is like giving it a made-up port, apart from the list" (
  trips: [SmallTrip; 24],
  covers: List<SmallCover>,
  deck: SmallDeck,
  is_voyage: Bool,
) with scenarios {
  var model = small_model(trips, covers, deck)
  if not is_voyage { model.remove_calls() }
  model.leave_misfits_ashore()
  rerouted = Model {
    ..model,
    boxes: model.boxes.map(box => {
      if box.is_kept { Container { ..box, destination: "NOWHERE", is_kept: false } } else { box }
    }),
  }

  command = "compare - --port Q --all"
  kept = model.boxes.filter(box => box.is_kept and box.destination == "Q")
  with_tool(() => {
    answer = run_command(command, input: model.plan())
    if not is_voyage and model.boxes.size > 0 and model.boxes.all(box => box.destination != "Q") {
      expect answer == refused_port("Q")
      return
    }

    // Rerouting may leave no box for Q, so a plan that's no voyage gets Q as its only call.
    rerouted_plan = Model { ..rerouted, calls: if is_voyage { small_calls } else { ["Q"] } }.plan()
    stdout = run_command(command, input: rerouted_plan).stdout
    expect answer
      == CommandResult { stdout: stdout + voyage_model.kept_list(kept), stderr: model.warning() }
  })
}

test "a keep line that names no box is refused, unless another line is wrong" with scenarios {
  no_box = """
    calls NLRTM DEHAM
    cover H 02 01
    box TOYS 020182 DEHAM
    load WINE 020182 NLRTM DEHAM
    keep H
    keep NOBODY
    """
  bad_line = "keep NOBODY\nbox TEA 010282 NLRTM\nkeep TEA NLRTM\nbox TEA 030282 NLRTM\n"
  with_tool(() => {
    expect run_command("voyage -", input: no_box) == CommandResult {
      exit_code: 1,
      stderr: "restows: line 5: H isn't a box or a load, so it can't be kept\n",
    }

    answer = run_command("count - --port NLRTM", input: bad_line)
    expect answer.exit_code == 1 and answer.stdout == ""
    expect answer.stderr.starts_with("restows: line 3: expected ")
  })
}

test "a load that doesn't fit is told which line keeps the box in its way" with scenarios {
  input = "calls A B\nbox HELD 020182 B\nload W 020182 B C\nkeep HELD\n"
  with_tool(() => {
    expect run_command("count - --port {each("A", "B")}", input: input) == CommandResult {
      exit_code: 1,
      stderr: "restows: line 3: W at 020182 overlaps HELD at 020182 (line 4 keeps HELD on board)\n",
    }
  })
}

test "a long load that doesn't line up with a kept box is told that box's first keep line"
    with scenarios {
  input = "calls A B C\nkeep held\nbox HELD 020182 A\nload W 040184 B C\nkeep HELD\n"
  with_tool(() => {
    expect run_command("voyage -", input: input) == CommandResult {
      exit_code: 1,
      stderr: "restows: line 4: W at 040184 and HELD at 020182 are long boxes that don't line up "
        + "(line 2 keeps HELD on board)\n",
    }
  })
}
