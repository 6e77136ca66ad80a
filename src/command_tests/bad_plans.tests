// Plans that are refused, for a mistake or for being empty.
import server/scenarios { CommandResult, run_command, write_file }
import /src/main { commands, refused_as_empty, with_tool }

test "a byte that isn't UTF-8 is only allowed in a comment" with scenarios {
  with_tool(() => {
    write_file("comment", "box A 010182 X # ".bytes + [0xe9])
    expect run_command("count comment --port X")
      == CommandResult { stdout: "X: 1 container leaving, 0 hatch covers to lift\nRestows: 0\n" }

    write_file("port", "box A 010182 X".bytes + [0xe9])
    expect run_command("count port --port X") == CommandResult {
      exit_code: 1,
      stderr: "restows: line 1: 'X\u{fffd}' may only have letters, digits, - and _\n",
    }
  })
}

test "a plan whose lines end with CR alone isn't taken for an empty ship" with scenarios {
  input = "# Bay 1\rbox A 010182 X\rbox B 010184 ON\r"
  with_tool(() => {
    expect run_command("count - --port X", input: input) == CommandResult {
      exit_code: 1,
      stderr: "restows: line 1: lines have to end with LF or CR LF\n",
    }
  })
}

test "a line break in a calls line is reported ahead of one in a good deck line" with scenarios {
  input = "junk\ndeck 72 # Bay 2\rbox A 020172 X\ncalls X Y # Bay 6\rbox B 060172 X\n"
  with_tool(() => {
    expect run_command("voyage -", input: input) == CommandResult {
      exit_code: 1,
      stderr: "restows: line 3: lines have to end with LF or CR LF\n",
    }
  })
}

test "a load whose id is taken is refused for that, unless there's no calls line" with scenarios {
  input = "box A 020182 X\nload A 020184 X Y\n"
  with_tool(() => {
    expect run_command("count - --port P", input: input + "calls P\n")
      == CommandResult { exit_code: 1, stderr: "restows: line 2: A is listed twice\n" }
    expect run_command("count - --port X", input: input) == CommandResult {
      exit_code: 1,
      stderr: "restows: line 2: X isn't in a 'calls' line, so nothing can load there\n",
    }
  })
}

test "tier 100 is told where tiers stop" with scenarios {
  input = "box A 020198 NLRTM\nbox B 0201100 DEHAM\n"
  with_tool(() => {
    expect run_command("count - --port NLRMT", input: input) == CommandResult {
      exit_code: 1,
      stderr: "restows: line 2: tiers are numbered from 01 to 99\n",
    }
  })
}

test "a plan that make failed to write isn't billed as an empty ship" with scenarios {
  with_tool(() => {
    made = run_command("make --tiers 10")
    expect made.exit_code == 2
    expect run_command("count - --port NLRTM", input: made.stdout) == refused_as_empty
  })
}

test "a plan with only covers is an empty ship" with scenarios {
  with_tool(() => {
    expect run_command("count - --port NLRTM", input: "cover H 02 01,03\n") == CommandResult {
      stdout: "NLRTM: 0 containers leaving, 0 hatch covers to lift\nRestows: 0\n",
    }
  })
}

table PlanLine | text: Str {
  blank        | ""
  spaces       | " \t\r"
  comment      | "# box A 010182 HERE"
  deck         | "deck 72"
  cover        | "cover H 02 01,03"
  box          | "box A 010182 HERE"
  junk         | "junk"
}

test "a plan is billed just if it has a box or a cover, and no mistake" (
  drawn: List<PlanLine>,
  has_byte_order_mark: Bool,
) with scenarios {
  lines = Set.of(drawn).keys()  // A repeat would be a mistake of its own.
  start = if has_byte_order_mark { "\u{feff}" } else { "" }
  input = start + lines.map(line => line.text).join("\n")
  with_tool(() => {
    for command in commands {
      answer = run_command(command, input: input)
      if lines.find(:junk) is some(index) {
        expect answer.exit_code == 1 and answer.stdout == ""
        expect answer.stderr.starts_with("restows: line {index + 1}: ")
      } else if lines.has(:box) or lines.has(:cover) {
        expect answer.exit_code == 0 and answer.stdout.starts_with("HERE: ")
      } else {
        expect answer == refused_as_empty
      }
    }
  })
}
