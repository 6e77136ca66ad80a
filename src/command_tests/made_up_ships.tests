// The commands `make` and `trial`.
import server/scenarios { CommandResult, run_command }
import /src/main { with_tool }

test "make prints the covers, and then each stack from the bottom" with scenarios {
  expected = """
    cover H1 02-02 02,01
    box C0001 020202 FRLEH
    box C0002 020204 FRLEH
    box C0003 010282 DEHAM
    box C0004 030282 DEHAM
    box C0005 020284 DEHAM
    box C0006 020102 FRLEH
    box C0007 020104 FRLEH
    box C0008 010182 DEHAM
    box C0009 030182 DEHAM

    """
  with_tool(() => {
    expect run_command("make --seed 5 --bays 1 --rows 2 --tiers 2")
      == CommandResult { stdout: expected }
  })
}

test "a made-up plan can be compared" with scenarios {
  with_tool(() => {
    made = run_command("make --plain --seed 3")
    expect not made.stdout.contains("deck")

    compared = run_command("compare - --port NLRTM", input: made.stdout)
    expect compared.stdout.ends_with("Extra lifts: 0\n")
    expect not compared.stdout.contains("New count: 0")
  })
}

test "trial tabulates the ships that make prints, and can trace them" with scenarios {
  totals = """
    Seed   On board  Leaving  Covers  Old  New  Extra
    3           342       52       1    7   21     14
    4           355       82       2    5   24     19
    Total       697      134       3   12   45     33

    """
  with_tool(() => {
    expect run_command("trial --seed 3 --ships 2") == CommandResult { stdout: totals }

    var traces = ""
    for seed in [3, 4] {
      made = run_command("make --seed {seed}").stdout
      compared = run_command("compare - --port NLRTM", input: made).stdout
      traces.add("Seed {seed} at {compared}\n")
    }

    expect traces.contains("Old count: 7\nNew count: 21\nExtra lifts: 14\n")
    expect run_command("trial --seed 3 --ships 2 --trace").stdout == traces + totals
  })
}

test "trial --all traces in full, with or without --trace" with scenarios {
  yard = "--seed 3 --tiers 9"  // This ship has a trace that's long enough to be cut short.
  with_tool(() => {
    totals = run_command("trial {yard} --ships 1").stdout
    made = run_command("make {yard}").stdout
    short = run_command("compare - --port NLRTM", input: made).stdout
    full = run_command("compare - --port NLRTM --all", input: made).stdout
    expect short.contains(" more\n") and not full.contains(" more\n")

    for (options, traces) in [("--trace", short), ("--all", full), ("--trace --all", full)] {
      expect run_command("trial {yard} --ships 1 {options}")
        == CommandResult { stdout: "Seed 3 at {traces}\n{totals}" }
    }
  })
}

test "trial doesn't count past the last seed" with scenarios {
  with_tool(() => {
    expect run_command("trial --seed 4294967295 --ships 2 --trace") == CommandResult {
      exit_code: 2,
      stderr: "restows: --ships counts past the last seed, which is 4294967295 (see --help)\n",
    }
  })
}

test "trial runs just if make can print every one of its ships" with scenarios {
  (first, ships) = (each(0, 4294967293, 4294967294, 4294967295), each(1..=3))
  yard = "--bays 1 --rows 1"
  with_tool(() => {
    made = List.filled_by(ships, index => run_command("make {yard} --seed {first + index}"))
    tried = run_command("trial {yard} --seed {first} --ships {ships}")
    if made.all(result => result.exit_code == 0) {
      expect tried.exit_code == 0 and tried.stdout.contains("\n{first + ships - 1} ")
    } else {
      expect tried.exit_code == 2 and tried.stdout == ""
    }
  })
}
