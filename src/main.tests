import server/scenarios { CommandResult, run_command, write_file }

const example: [u8] = embed "../examples/bay.plan"
const example_voyage: [u8] = embed "../examples/voyage.plan"

pub fn with_tool(scene: fn()) {
  scenarios.run(
    main,
    autostart: false,
    files: [("bay.plan", example), ("voyage.plan", example_voyage)],
    scene,
  )
}

pub const commands: List<Text> = ["count - --port HERE", "compare - --port HERE --all"]

pub const refused_as_empty = CommandResult { exit_code: 1, stderr: "restows: the plan is empty\n" }

pub fn refused_port(here: Str) -> CommandResult {
  CommandResult {
    exit_code: 2,
    stderr: "restows: no box is for --port {here}, so add a 'calls PORT...' line "
      + "if it's really meant (see --help)\n",
  }
}

test "count lists the restows" with scenarios {
  expected = """
    NLRTM: 3 containers leaving, 1 hatch cover to lift
    Restows: 4
      PAPER at 020104
      TOYS at 020182
      SHOES at 020382
      CHAIRS at 020284

    """
  with_tool(() => {
    expect run_command("count bay.plan --port NLRTM") == CommandResult { stdout: expected }
  })
}

test "a bad plan exits with 1, and a missing one or a bad option with 2" with scenarios {
  with_tool(() => {
    expect run_command("count - --port X", input: "box A 010182 X\nbox B 020182 X")
      == CommandResult {
        exit_code: 1,
        stderr: "restows: line 2: B at 020182 overlaps A at 010182\n",
      }

    expect run_command("count lost --port X")
      == CommandResult { exit_code: 2, stderr: "restows: \"lost\": no such file or folder\n" }
    expect run_command("count bay.plan").exit_code == 2
    expect run_command("count bay.plan --port A,B").exit_code == 2
  })
}

test "a byte that isn't UTF-8 is only allowed in a comment" with scenarios {
  with_tool(() => {
    write_file("comment", "box A 010182 X # ".bytes + [0xe9])
    expect run_command("count comment --port X")
      == CommandResult { stdout: "X: 1 container leaving, 0 hatch covers to lift\nRestows: 0\n" }

    write_file("port", "box A 010182 X".bytes + [0xe9])
    expect run_command("count port --port X") == CommandResult {
      exit_code: 1,
      stderr: "restows: line 1: 'X\u{fffd}' may only have letters, digits, - and _\n",
    }
  })
}

test "a plan whose lines end with CR alone isn't taken for an empty ship" with scenarios {
  input = "# Bay 1\rbox A 010182 X\rbox B 010184 ON\r"
  with_tool(() => {
    expect run_command("count - --port X", input: input) == CommandResult {
      exit_code: 1,
      stderr: "restows: line 1: lines have to end with LF or CR LF\n",
    }
  })
}

test "compare traces each extra lift" with scenarios {
  expected = """
    NLRTM: 3 containers leaving, 1 hatch cover to lift
    Old count: 2
    New count: 4
    Extra lifts: 2
      SHOES at 020382
        is over cover STARBOARD, which is over COFFEE at 020102
      CHAIRS at 020284
        is over TEA at 010282, RICE at 030282

    """
  with_tool(() => {
    expect run_command("compare bay.plan --port NLRTM") == CommandResult { stdout: expected }
  })
}

test "a trace has a line for each route, which names every step" with scenarios {
  input = """
    cover H 03 01,03
    box DEEP 010102 X
    box LONG 020104 ON
    box NEAR 010382 X
    box DECK 020384 ON
    """
  expected = """
    X: 2 containers leaving, 1 hatch cover to lift
    Old count: 0
    New count: 2
    Extra lifts: 2
      LONG at 020104
        is over DEEP at 010102
      DECK at 020384
        is over NEAR at 010382
        is over cover H, which is over LONG at 020104, which is over DEEP at 010102

    """
  with_tool(() => {
    expect run_command("compare - --port X", input: input) == CommandResult {
      stdout: expected,
      stderr: "restows: warning: hold boxes with no cover: 2, first DEEP at 010102\n",
    }
  })
}

test "a long list of cargo is cut short, except with --all" with scenarios {
  input = "box A 010182 X\nbox B 010184 X\nbox C 030182 X\nbox D 030184 X\nbox LONG 020186 ON"
  start = "is over A at 010182, B at 010184, C at 030182"
  with_tool(() => {
    expect run_command("compare - --port X", input: input).stdout.ends_with("{start} and 1 more\n")
    expect run_command("compare - --port X --all", input: input).stdout
      .ends_with("{start}, D at 030184\n")
  })
}

test "a made-up plan can be compared" with scenarios {
  with_tool(() => {
    made = run_command("make --plain --seed 3")
    expect not made.stdout.contains("deck")

    compared = run_command("compare - --port NLRTM", input: made.stdout)
    expect compared.stdout.ends_with("Extra lifts: 0\n")
    expect not compared.stdout.contains("New count: 0")
  })
}

test "trial tabulates the ships that make prints, and can trace them" with scenarios {
  totals = """
    Seed   On board  Leaving  Covers  Old  New  Extra
    3           342       52       1    7   21     14
    4           355       82       2    5   24     19
    Total       697      134       3   12   45     33

    """
  with_tool(() => {
    expect run_command("trial --seed 3 --ships 2") == CommandResult { stdout: totals }

    var traces = ""
    for seed in [3, 4] {
      made = run_command("make --seed {seed}").stdout
      compared = run_command("compare - --port NLRTM", input: made).stdout
      traces.add("Seed {seed} at {compared}\n")
    }

    expect traces.contains("Old count: 7\nNew count: 21\nExtra lifts: 14\n")
    expect run_command("trial --seed 3 --ships 2 --trace").stdout == traces + totals
  })
}

test "trial --all traces in full, with or without --trace" with scenarios {
  yard = "--seed 3 --tiers 9"  // This ship has a trace that's long enough to be cut short.
  with_tool(() => {
    totals = run_command("trial {yard} --ships 1").stdout
    made = run_command("make {yard}").stdout
    short = run_command("compare - --port NLRTM", input: made).stdout
    full = run_command("compare - --port NLRTM --all", input: made).stdout
    expect short.contains(" more\n") and not full.contains(" more\n")

    for (options, traces) in [("--trace", short), ("--all", full), ("--trace --all", full)] {
      expect run_command("trial {yard} --ships 1 {options}")
        == CommandResult { stdout: "Seed 3 at {traces}\n{totals}" }
    }
  })
}

test "trial doesn't count past the last seed" with scenarios {
  with_tool(() => {
    expect run_command("trial --seed 4294967295 --ships 2 --trace") == CommandResult {
      exit_code: 2,
      stderr: "restows: --ships counts past the last seed, which is 4294967295 (see --help)\n",
    }
  })
}

test "trial runs just if make can print every one of its ships" with scenarios {
  (first, ships) = (each(0, 4294967293, 4294967294, 4294967295), each(1..=3))
  yard = "--bays 1 --rows 1"
  with_tool(() => {
    made = List.filled_by(ships, index => run_command("make {yard} --seed {first + index}"))
    tried = run_command("trial {yard} --seed {first} --ships {ships}")
    if made.all(result => result.exit_code == 0) {
      expect tried.exit_code == 0 and tried.stdout.contains("\n{first + ships - 1} ")
    } else {
      expect tried.exit_code == 2 and tried.stdout == ""
    }
  })
}

test "a plan that make failed to write isn't billed as an empty ship" with scenarios {
  with_tool(() => {
    made = run_command("make --tiers 10")
    expect made.exit_code == 2
    expect run_command("count - --port NLRTM", input: made.stdout) == refused_as_empty
  })
}

table PlanLine | text: Str {
  blank        | ""
  spaces       | " \t\r"
  comment      | "# box A 010182 HERE"
  deck         | "deck 72"
  cover        | "cover H 02 01,03"
  box          | "box A 010182 HERE"
  junk         | "junk"
}

test "a plan is billed just if it has a box or a cover, and no mistake" (
  drawn: List<PlanLine>,
  has_byte_order_mark: Bool,
) with scenarios {
  lines = Set.of(drawn).keys()  // A repeat would be a mistake of its own.
  start = if has_byte_order_mark { "\u{feff}" } else { "" }
  input = start + lines.map(line => line.text).join("\n")
  with_tool(() => {
    for command in commands {
      answer = run_command(command, input: input)
      if lines.find(:junk) is some(index) {
        expect answer.exit_code == 1 and answer.stdout == ""
        expect answer.stderr.starts_with("restows: line {index + 1}: ")
      } else if lines.has(:box) or lines.has(:cover) {
        expect answer.exit_code == 0 and answer.stdout.starts_with("HERE: ")
      } else {
        expect answer == refused_as_empty
      }
    }
  })
}

test "a plan with only covers is an empty ship" with scenarios {
  with_tool(() => {
    expect run_command("count - --port NLRTM", input: "cover H 02 01,03\n") == CommandResult {
      stdout: "NLRTM: 0 containers leaving, 0 hatch covers to lift\nRestows: 0\n",
    }
  })
}

test "a call's traces go to its leaving cargo, and then to its loads" with scenarios {
  input = """
    calls NLRTM DEHAM
    cover H 06 01,03
    box TEA 010182 DEHAM
    box RICE 030182 NLRTM
    box CHAIRS 020184 GBFXT
    box BOOKS 060382 GBFXT
    box PAPER 100184 GBFXT
    load WINE 030182 DEHAM GBFXT
    load OIL 050102 DEHAM GBFXT
    load SALT 100182 DEHAM GBFXT
    """
  expected = """
    DEHAM: 1 container leaving, 3 loading, 1 hatch cover to lift
    Old count: 1
    New count: 3
    Extra lifts: 2
      CHAIRS at 020184
        is over TEA at 010182
        will be over WINE at 030182
      BOOKS at 060382
        will be over cover H, which is over OIL at 050102

    """
  with_tool(() => {
    expect run_command("compare - --port DEHAM", input: input) == CommandResult { stdout: expected }
  })
}

test "a route to a load goes through other loads, and not through cargo that has left"
    with scenarios {
  input = """
    calls X
    box GONE 020184 X
    load NEW 020186 X ON
    load DEEP 010182 X ON
    box TOP 030188 ON
    """
  expected = """
    X: 1 container leaving, 2 loading, 0 hatch covers to lift
    Old count: 0
    New count: 1
    Extra lifts: 1
      TOP at 030188
        is over GONE at 020184
        will be over NEW at 020186
        will be over NEW at 020186, which is over DEEP at 010182

    """
  with_tool(() => {
    expect run_command("compare - --port X", input: input) == CommandResult { stdout: expected }
  })
}

test "tier 100 is told where tiers stop" with scenarios {
  input = "box A 020198 NLRTM\nbox B 0201100 DEHAM\n"
  with_tool(() => {
    expect run_command("count - --port NLRMT", input: input) == CommandResult {
      exit_code: 1,
      stderr: "restows: line 2: tiers are numbered from 01 to 99\n",
    }
  })
}
