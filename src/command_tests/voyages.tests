// Plans that have a `calls` line.
import server/scenarios { CommandResult, run_command }
import /src/main { refused_as_empty, with_tool }
import /src/small_ships { SmallCover, SmallDeck }
import /src/small_voyages { SmallTrip, small_model }

test "voyage totals every call, and lists what's restowed more than once" with scenarios {
  expected = """
    Port   Leaving  Loading  Covers  Old  New  Extra
    NLRTM        1        0       1    1    2      1
    DEHAM        1        1       1    0    1      1
    GBFXT        1        0       0    0    0      0
    Total        3        1       2    1    3      2
    Still on board: 1
    Restowed more than once: 1
      SHOES at 020382: NLRTM, DEHAM

    """
  with_tool(() => {
    expect run_command("voyage voyage.plan") == CommandResult { stdout: expected }
  })
}

test "a later call bills what's then on board, in the plan's order" with scenarios {
  input = """
    load WINE 020176 nlrtm GBFXT
    box TEA 020172 DEHAM
    box TOYS 020174 GBFXT
    box RICE 020176 NLRTM
    box SOAP 020372 NLRTM
    load OIL 040372 NLRTM GBFXT
    load SALT 020178 GBFXT USNYC
    calls nlrtm deham gbfxt
    deck 72
    """
  expected = """
    DEHAM: 1 container leaving, 0 hatch covers to lift
    Restows: 2
      WINE at 020176
      TOYS at 020174

    """
  with_tool(() => {
    expect run_command("count - --port deham", input: input) == CommandResult { stdout: expected }
  })
}

test "a box isn't billed where it's loaded, or where it leaves" with scenarios {
  input = """
    calls NLRTM DEHAM
    cover H 02 01
    load TOYS 020182 NLRTM DEHAM
    load COFFEE 020102 NLRTM DEHAM
    """
  expected = """
    Port   Leaving  Loading  Covers  Old  New  Extra
    NLRTM        0        2       1    0    0      0
    DEHAM        2        0       1    0    0      0
    Total        2        2       2    0    0      0
    Still on board: 0
    Restowed more than once: 0

    """
  with_tool(() => {
    expect run_command("voyage -", input: input) == CommandResult { stdout: expected }
  })
}

test "a voyage is billed as the slow model bills it" (
  trips: [SmallTrip; 24],
  covers: List<SmallCover>,
  deck: SmallDeck,
) with scenarios {
  var model = small_model(trips, covers, deck)
  model.leave_misfits_ashore()
  (made, input) = (model.sail(), model.plan())
  with_tool(() => {
    for call in made {
      expect run_command("count - --port {call.here}", input: input)
        == CommandResult { stdout: call.bill(), stderr: model.warning() }
    }

    printed = run_command("voyage -", input: input).stdout
    expect printed.lines().map(line => line.words().list().join(" ")) == model.voyage_lines(made)
  })
}

test "voyage asks for a calls line, if nothing else is wrong" with scenarios {
  with_tool(() => {
    expect run_command("voyage -", input: "box TEA 020182 NLRTM\n") == CommandResult {
      exit_code: 1,
      stderr: "restows: add a 'calls PORT...' line to say where the ship calls\n",
    }

    expect run_command("voyage -", input: "box A 020182 X\nbox A 020184 X")
      == CommandResult { exit_code: 1, stderr: "restows: line 2: A is listed twice\n" }
    expect run_command("voyage -", input: each("", "calls X")) == refused_as_empty
  })
}

test "the whole voyage is checked, whichever port is asked for" with scenarios {
  input = """
    calls NLRTM DEHAM GBFXT
    box TEA 020182 USNYC
    load WINE 020182 GBFXT USNYC
    load OIL 010182 DEHAM USNYC
    """
  command = each("count - --port NLRTM", "compare - --port USNYC")
  with_tool(() => {
    expect run_command(command, input: input) == CommandResult {
      exit_code: 1,
      stderr: "restows: line 4: OIL at 010182 overlaps TEA at 020182\n",
    }
  })
}

test "a load for an earlier call is reported ahead of one that doesn't fit" with scenarios {
  input = """
    calls NLRTM DEHAM
    box TEA 020182 USNYC
    load WINE 020182 NLRTM DEHAM
    load OIL 020184 DEHAM NLRTM
    """
  with_tool(() => {
    expect run_command("voyage -", input: input) == CommandResult {
      exit_code: 1,
      stderr: "restows: line 4: NLRTM doesn't come after DEHAM, where this box loads\n",
    }
  })
}

test "a voyage is refused just where the slow model refuses it" (
  trips: [SmallTrip; 8],
  deck: SmallDeck,
) with scenarios {
  model = small_model(trips, [], deck)
  with_tool(() => {
    answer = run_command("count - --port P", input: model.plan())
    _ = model.sail() catch refused {
      index = model.boxes.find(refused.box) else panic("it's one of the boxes")
      expect answer.exit_code == 1 and answer.stdout == ""
      expect refused.reasons.any(reason => answer.stderr == "restows: line {index + 1}: {reason}\n")
      return
    }

    expect answer.exit_code == 0
  })
}
