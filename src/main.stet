import cli
import io
import system
import ./compare
import ./count
import ./plan
import ./report
import ./ship { Name, Ship }

// Counts the containers that have to be lifted aside to unload a ship.
type Command =
  | count(Call)            // list the restows to bill
  | compare(Call, Detail)  // run the old and new counts, and trace each extra lift

// A ship's call at a port.
data Call {
  plan: cli.FileOrDash,  // the stowage plan, or - for standard input
  here: PortName,        // the port where the ship is unloading
}

data Detail {
  names_all: Bool,  // name all the cargo in a trace, and not just the first few
}

Command is cli.Cli
Detail is cli.Cli { names_all as "--all" }
Call is cli.Cli { plan as "PLAN", here as "--port PORT" }

type PortName = Text where ship.read_name(it) is not none, "may only have letters, digits, - and _"

fn Call.port_name(self) -> Name { ship.read_name(@here) else panic("a PortName is a name") }

fn Call.read_ship(self) -> Ship {
  // A stray byte does no harm in a comment, and anywhere else its line is refused.
  plan.parse(io.reader_or_stdin(@plan.path()).read_all().utf8_lossy())
}

fn run(command: Command) {
  match command {
    :count(call) => {
      here = call.port_name()
      io.write_stdout(report.bill(count.lifts(call.read_ship(), here), here))
    }
    :compare(call, detail) => {
      here = call.port_name()
      compared = compare.both_counts(call.read_ship(), here)
      io.write_stdout(report.comparison(compared, here, detail.names_all))
    }
  }
}

fn main() -> u8 {
  command = cli.read<Command>("restows") catch e { return cli.report(e) }
  run(command) catch e {
    return match e {
      plan.BadLine(line) =>
        io.report(1, "restows: line {line.number}: {system.unquoted_line(line.reason)}")
      io.Error(reason) => io.report(2, "restows: {reason}")
    }
  }

  0
}
