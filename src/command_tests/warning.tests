// The warning that a box in the hold is under no cover.
import server/scenarios { CommandResult, run_command }
import /src/main { with_tool }
import /src/small_ships { SmallCover, SmallDeck }
import /src/small_voyages { SmallTrip, small_model }

test "a row that's left out of a cover is warned of" with scenarios {
  input = """
    cover H 02 01
    box COFFEE 020102 NLRTM
    box TEA 020302 DEHAM
    box SHOES 020382 DEHAM
    """
  with_tool(() => {
    expect run_command("count - --port NLRTM", input: input) == CommandResult {
      stdout: "NLRTM: 1 container leaving, 1 hatch cover to lift\nRestows: 0\n",
      stderr: "restows: warning: hold boxes with no cover: 1, first TEA at 020302\n",
    }
  })
}

test "the warning counts loads and half-covered boxes, and no box on deck" with scenarios {
  input = """
    deck 72
    calls NLRTM DEHAM
    cover H 01 01
    cover FORE 05 03
    cover AFT 07 03
    box TOYS 090172 DEHAM
    box SALT 060302 DEHAM
    load WINE 020102 DEHAM USNYC
    box TEA 010102 NLRTM
    box RICE 090170 NLRTM
    """
  expected = """
    NLRTM: 2 containers leaving, 1 hatch cover to lift
    Old count: 1
    New count: 1
    Extra lifts: 0

    """
  with_tool(() => {
    expect run_command("compare - --port NLRTM", input: input) == CommandResult {
      stdout: expected,
      stderr: "restows: warning: hold boxes with no cover: 2, first WINE at 020102\n",
    }
  })
}

// With so few boxes, many of these ships are wholly covered.
test "a bill comes with the warning just when a hold box lacks a cover" (
  trips: [SmallTrip; 4],
  covers: List<SmallCover>,
  deck: SmallDeck,
  is_voyage: Bool,
) with scenarios {
  var model = small_model(trips, covers, deck)
  if not is_voyage { model.remove_calls() }
  model.leave_misfits_ashore()
  input = model.plan()
  with_tool(() => {
    for command in ["count - --port P", "compare - --port R", "voyage -"] {
      answer = run_command(command, input: input)
      if answer.exit_code == 0 {
        expect answer.stderr == model.warning()
      } else {
        expect not is_voyage and not answer.stderr.contains("warning")
      }
    }
  })
}

test "losing a cover line never changes a made-up ship's bill with no warning" (seed: u32, pick: u8)
    with scenarios {
  with_tool(() => {
    made = run_command("make --seed {seed} --bays 2 --tiers {each(1, 4)}").stdout
    covers = made.lines().filter(line => line.starts_with("cover "))
    due = run_command("count - --port NLRTM", input: "calls NLRTM\n{made}")
    expect due.exit_code == 0 and due.stderr == ""

    rest = made.replace(covers[pick % covers.size], "")
    billed = run_command("count - --port NLRTM", input: "calls NLRTM\n{rest}")
    expect billed == due or billed.stderr.starts_with("restows: warning: ")
  })
}
