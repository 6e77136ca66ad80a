// How `compare` traces each extra lift.
import server/scenarios { CommandResult, run_command, write_file }
import /src/main { with_tool }

test "compare traces each extra lift" with scenarios {
  expected = """
    NLRTM: 3 containers leaving, 1 hatch cover to lift
    Old count: 2
    New count: 4
    Extra lifts: 2
      SHOES at 020382
        is over cover STARBOARD, which is over COFFEE at 020102
      CHAIRS at 020284
        is over TEA at 010282, RICE at 030282

    """
  with_tool(() => {
    expect run_command("compare bay.plan --port NLRTM") == CommandResult { stdout: expected }
  })
}

test "a trace has a line for each route, which names every step" with scenarios {
  input = """
    cover H 03 01,03
    box DEEP 010102 X
    box LONG 020104 ON
    box NEAR 010382 X
    box DECK 020384 ON
    """
  expected = """
    X: 2 containers leaving, 1 hatch cover to lift
    Old count: 0
    New count: 2
    Extra lifts: 2
      LONG at 020104
        is over DEEP at 010102
      DECK at 020384
        is over NEAR at 010382
        is over cover H, which is over LONG at 020104, which is over DEEP at 010102

    """
  with_tool(() => {
    expect run_command("compare - --port X", input: input) == CommandResult {
      stdout: expected,
      stderr: "restows: warning: hold boxes with no cover: 2, first DEEP at 010102\n",
    }
  })
}

test "a long list of cargo is cut short, except with --all" with scenarios {
  input = "box A 010182 X\nbox B 010184 X\nbox C 030182 X\nbox D 030184 X\nbox LONG 020186 ON"
  start = "is over A at 010182, B at 010184, C at 030182"
  with_tool(() => {
    expect run_command("compare - --port X", input: input).stdout.ends_with("{start} and 1 more\n")
    expect run_command("compare - --port X --all", input: input).stdout
      .ends_with("{start}, D at 030184\n")
  })
}

test "each line of a trace is cut short by itself, also where it goes through a cover"
    with scenarios {
  plan = "\u{feff}# Bay 2\r\ncover H 02 01,03\r\nbox A 010102 X\r\nbox B 030102 X\r\n"
    + "box C 010104 X\r\nbox D 030104 X\r\nbox LONG 020106 ON\r\nbox DECK 020382 ON\r\n"
  (option, ending) = each(("", " and 1 more"), (" --all", ", D at 030104"))
  expected = """
    X: 4 containers leaving, 1 hatch cover to lift
    Old count: 0
    New count: 2
    Extra lifts: 2
      LONG at 020106
        is over A at 010102, C at 010104, B at 030102{ending}
      DECK at 020382
        is over cover H, which is over A at 010102, C at 010104, B at 030102{ending}

    """
  with_tool(() => {
    write_file("ship.plan", plan)
    expect run_command("compare ship.plan --port X{option}") == CommandResult { stdout: expected }
  })
}

test "a call's traces go to its leaving cargo, and then to its loads" with scenarios {
  input = """
    calls NLRTM DEHAM
    cover H 06 01,03
    box TEA 010182 DEHAM
    box RICE 030182 NLRTM
    box CHAIRS 020184 GBFXT
    box BOOKS 060382 GBFXT
    box PAPER 100184 GBFXT
    load WINE 030182 DEHAM GBFXT
    load OIL 050102 DEHAM GBFXT
    load SALT 100182 DEHAM GBFXT
    """
  expected = """
    DEHAM: 1 container leaving, 3 loading, 1 hatch cover to lift
    Old count: 1
    New count: 3
    Extra lifts: 2
      CHAIRS at 020184
        is over TEA at 010182
        will be over WINE at 030182
      BOOKS at 060382
        will be over cover H, which is over OIL at 050102

    """
  with_tool(() => {
    expect run_command("compare - --port DEHAM", input: input) == CommandResult { stdout: expected }
  })
}

test "a route to a load goes through other loads, and not through cargo that has left"
    with scenarios {
  input = """
    calls X
    box GONE 020184 X
    load NEW 020186 X ON
    load DEEP 010182 X ON
    box TOP 030188 ON
    """
  expected = """
    X: 1 container leaving, 2 loading, 0 hatch covers to lift
    Old count: 0
    New count: 1
    Extra lifts: 1
      TOP at 030188
        is over GONE at 020184
        will be over NEW at 020186
        will be over NEW at 020186, which is over DEEP at 010182

    """
  with_tool(() => {
    expect run_command("compare - --port X", input: input) == CommandResult { stdout: expected }
  })
}
