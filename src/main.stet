import cli
import io
import system
import ./compare
import ./made_up { Design }
import ./plan
import ./port_choice { WrongPort }
import ./report
import ./sailing { NoCalls }
import ./ship { Name }
import ./trial { PastLastSeed }
import ./voyage { Voyage }

// Counts the containers that have to be lifted aside to unload and load a ship.
type Command =
  | count(CallOptions)              // list the restows to bill
  | compare(CallOptions, Detail)    // run the old and new counts, and trace each extra lift
  | voyage(VoyageOptions)           // total both counts for every call of a voyage
  | make(Shipyard)                  // print the plan of a made-up ship, whose first port is NLRTM
  | trial(Trial, Shipyard, Detail)  // compare the two counts on made-up ships

// A ship's call at a port.
data CallOptions {
  plan: cli.FileOrDash,  // the stowage plan, or - for standard input
  here: PortName,        // the port where the ship is calling
}

data VoyageOptions {
  plan: cli.FileOrDash,  // the stowage plan, with a calls line, or - for standard input
}

data Detail {
  names_all: Bool,  // name all the cargo in a trace, and not just the first few
}

data Shipyard {
  seed: u32 = 1,               // the same seed makes the same ship
  bays: made_up.LongBays = 6,  // its length, in 40-foot bays
  rows: made_up.Rows = 8,      // its width
  tiers: made_up.Tiers = 4,    // the tallest stack, in the hold and again on deck
  is_plain: Bool,              // mix no lengths in a stack, and put nothing for NLRTM in the holds
}

data Trial {
  ships: ShipCount = 10,  // how many ships, with seeds counting up from --seed
  shows_traces: Bool,     // trace each ship's extra lifts too
}

Command is cli.Cli
Trial is cli.Cli { shows_traces as "--trace" }
Shipyard is cli.Cli { is_plain as "--plain" }
Detail is cli.Cli { names_all as "--all" }
CallOptions is cli.Cli { plan as "PLAN", here as "--port PORT" }
VoyageOptions is cli.Cli { plan as "PLAN" }

type ShipCount = u32 where it >= 1
type PortName = Text where ship.read_name(it) is not none, "may only have letters, digits, - and _"

fn CallOptions.port_name(self) -> Name { ship.read_name(@here) else panic("a PortName is a name") }

fn read_plan(file: cli.FileOrDash) -> Voyage {
  // A stray byte does no harm in a comment, and anywhere else its line is refused.
  plan.parse(io.reader_or_stdin(file.path()).read_all().utf8_lossy())
}

// Each command that bills a plan does it through this, so that none can leave out the warning.
fn print_bill<E>(file: cli.FileOrDash, bill_for: fn(take Voyage) -> Text fails E) {
  voyage = read_plan(file)
  warning = report.warning(voyage.manifest.uncovered())
  io.write_stdout(bill_for(voyage))
  if warning is some(line) { io.print_error("restows: {line}") }
}

fn Shipyard.design(self) -> Design {
  Design { bays: @bays, rows: @rows, tiers: @tiers, is_plain: @is_plain }
}

fn print_trial(options: Trial, yard: Shipyard, detail: Detail) {
  tallies = trial.run(yard.design(), yard.seed, options.ships, (seed, compared) => {
    if options.shows_traces or detail.names_all {
      traced = report.comparison(compared, made_up.first_port, detail.names_all)
      io.write_stdout("Seed {seed} at {traced}\n")
    }
  })

  io.write_stdout(report.trial_table(tallies))
}

fn run(command: Command) {
  // A bill comes with the warning exactly when a hold box lacks a cover.
  claim if succeeds {
    every read_plan(_) returned voyage {
      (io.print_error called) == (voyage.manifest.uncovered().size > 0)
    }
  }

  claim if fails { io.print_error never called }

  match command {
    :count(options) => print_bill(options.plan, voyage => {
      call = port_choice.call_at(voyage, options.port_name())
      report.restows(call.bill(), call.here) + report.kept(call.kept())
    })
    :compare(options, detail) => print_bill(options.plan, voyage => {
      call = port_choice.call_at(voyage, options.port_name())
      traced = report.comparison(compare.both_counts(call), call.here, detail.names_all)
      traced + report.kept(call.kept())
    })
    :voyage(options) =>
      print_bill(options.plan, voyage => report.voyage_table(sailing.sail(voyage)))
    :make(yard) => io.write_stdout(plan.format(made_up.make_ship(yard.design(), yard.seed)))
    :trial(options, yard, detail) => print_trial(options, yard, detail)
  }
}

fn wrong_option(message: LogLine) -> u8 { cli.report(cli.invalid("restows", message)) }

fn main() -> u8 {
  command = cli.read<Command>("restows") catch e { return cli.report(e) }
  run(command) catch e {
    return match e {
      plan.BadLine(line) =>
        io.report(1, "restows: line {line.number}: {system.unquoted_line(line.reason)}")
      plan.Empty(_) => io.report(1, "restows: the plan is empty")
      NoCalls(_) => io.report(1, "restows: add a 'calls PORT...' line to say where the ship calls")
      WrongPort(:not_a_call(here)) => wrong_option("--port {here} isn't in the plan's 'calls' line")
      WrongPort(:has_no_box(here)) => wrong_option(
        "no box is for --port {here}, so add a 'calls PORT...' line if it's really meant"
      )
      PastLastSeed(_) =>
        wrong_option("--ships counts past the last seed, which is {u32.max_value()}")
      io.Error(reason) => io.report(2, "restows: {reason}")
    }
  }

  0
}
