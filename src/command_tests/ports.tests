// Which ports `count` and `compare` will bill, and how they may be written.
import server/scenarios { CommandResult, run_command }
import /src/main { refused_port, with_tool }

test "cargo isn't billed because of how its port is capitalized" with scenarios {
  with_tool(() => {
    expect run_command("count - --port Nlrtm", input: "box A 010182 NLRTM\nbox B 010184 nlrtm")
      == CommandResult {
        stdout: "NLRTM: 2 containers leaving, 0 hatch covers to lift\nRestows: 0\n",
      }
  })
}

test "count and compare each give the same answer however the port is capitalized" with scenarios {
  command = each("count", "compare")
  with_tool(() => {
    expect run_command("{command} bay.plan --port nlRtm")
      == run_command("{command} bay.plan --port NLRTM")
  })
}

test "a port that isn't a call is a wrong option" with scenarios {
  command = "{each("count", "compare")} - --port GBFXT"
  with_tool(() => {
    expect run_command(command, input: "calls NLRTM DEHAM\nbox TEA 020182 GBFXT\n")
      == CommandResult {
        exit_code: 2,
        stderr: "restows: --port GBFXT isn't in the plan's 'calls' line (see --help)\n",
      }
  })
}

test "a mistyped port is a wrong option, and isn't billed 0" with scenarios {
  command = "{each("count", "compare")} - --port NLRMT"
  with_tool(() => {
    expect run_command(command, input: "box A 020182 NLRTM\nbox B 020184 DEHAM\n")
      == refused_port("NLRMT")
  })
}

test "a port with no box is billed if it's a call, and a plan's own mistakes come first"
    with scenarios {
  (command, input) = ("count - --port NLRMT", "box A 020182 NLRTM\n")
  with_tool(() => {
    expect run_command(command, input: input + "calls NLRMT") == CommandResult {
      stdout: "NLRMT: 0 containers leaving, 0 hatch covers to lift\nRestows: 0\n",
    }

    answer = run_command(command, input: input + each("junk", "keep B", "box B 020182 DEHAM"))
    expect answer.exit_code == 1 and answer.stderr.starts_with("restows: line 2: ")
  })
}

test "a kept box counts as a box for its port" with scenarios {
  input = "box HELD 020182 NLRTM\nbox B 020184 DEHAM\nkeep HELD\n"
  expected = """
    NLRTM: 0 containers leaving, 0 hatch covers to lift
    Old count: 0
    New count: 0
    Extra lifts: 0
    Kept on board: 1
      HELD at 020182

    """
  with_tool(() => {
    expect run_command("compare - --port nlrtm", input: input) == CommandResult { stdout: expected }
  })
}
