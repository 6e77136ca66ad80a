// The first tests of the commands, and the helpers for the rest, which are in command_tests/.
import server/scenarios { CommandResult, run_command, write_file }

const example: [u8] = embed "../examples/bay.plan"
const example_voyage: [u8] = embed "../examples/voyage.plan"

pub fn with_tool(scene: fn()) {
  scenarios.run(
    main,
    autostart: false,
    files: [("bay.plan", example), ("voyage.plan", example_voyage)],
    scene,
  )
}

pub const commands: List<Text> = ["count - --port HERE", "compare - --port HERE --all"]

pub const refused_as_empty = CommandResult { exit_code: 1, stderr: "restows: the plan is empty\n" }

pub fn refused_port(here: Str) -> CommandResult {
  CommandResult {
    exit_code: 2,
    stderr: "restows: no box is for --port {here}, so add a 'calls PORT...' line "
      + "if it's really meant (see --help)\n",
  }
}

test "count lists the restows" with scenarios {
  expected = """
    NLRTM: 3 containers leaving, 1 hatch cover to lift
    Restows: 4
      PAPER at 020104
      TOYS at 020182
      SHOES at 020382
      CHAIRS at 020284

    """
  with_tool(() => {
    expect run_command("count bay.plan --port NLRTM") == CommandResult { stdout: expected }
  })
}

test "a bad plan exits with 1, and a missing one or a bad option with 2" with scenarios {
  with_tool(() => {
    expect run_command("count - --port X", input: "box A 010182 X\nbox B 020182 X")
      == CommandResult {
        exit_code: 1,
        stderr: "restows: line 2: B at 020182 overlaps A at 010182\n",
      }

    expect run_command("count lost --port X")
      == CommandResult { exit_code: 2, stderr: "restows: \"lost\": no such file or folder\n" }
    expect run_command("count bay.plan").exit_code == 2
    expect run_command("count bay.plan --port A,B").exit_code == 2
  })
}
