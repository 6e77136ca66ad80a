// The text that the commands print.
import unicode
import ./call { Bill }
import ./compare { Comparison }
import ./tracing { Route, Tracer }

// A cover can be over dozens of containers, which would be repeated for each box on it.
const cargo_per_line = 3

pub fn restows(bill: Bill, here: Str) -> Text {
  var text = heading(bill, here) + "Restows: {bill.restows.size.with_commas()}\n"
  for container in bill.restows { text.add("  {container}\n") }
  text
}

fn heading(bill: Bill, here: Str) -> Text {
  var text = "{here}: {bill.unloading.cargo.size.with_noun("container")} leaving, "
  if not bill.loading.cargo.is_empty() {
    text.add("{bill.loading.cargo.size.with_commas()} loading, ")
  }

  text + "{bill.covers.size.with_noun("hatch cover")} to lift\n"
}

pub fn comparison(compared: Comparison, here: Str, names_all: Bool) -> Text {
  var text = heading(compared.bill, here)
  text.add("Old count: {compared.old_count.with_commas()}\n")
  text.add("New count: {compared.bill.restows.size.with_commas()}\n")
  text.add("Extra lifts: {compared.extra.size.with_commas()}\n")

  unloading = Tracer(compared.bill.unloading)
  loading = Tracer(compared.bill.loading)
  for container in compared.extra {
    text.add("  {container}\n")
    for route in unloading.routes(container) {
      text.add("    is over {describe(route, names_all)}\n")
    }

    for route in loading.routes(container) {
      text.add("    will be over {describe(route, names_all)}\n")
    }
  }

  text
}

fn describe(route: Route, names_all: Bool) -> Text {
  var text = ""
  for step in route.via { text.add("{step}, which is over ") }

  named = route.cargo.first_items(if names_all { route.cargo.size } else { cargo_per_line })
  text.add(named.map(container => "{container}").join(", "))
  if named.size < route.cargo.size { text.add(" and {route.cargo.size - named.size} more") }
  text
}

// One ship's line in a trial.
pub data Tally {
  seed: Int,
  on_board: Int,
  leaving: Int,
  covers: Int,
  old_count: Int,
  new_count: Int,
}

pub fn Tally.new(seed: Int, on_board: Int, compared: Comparison) -> Tally {
  Tally {
    seed,
    on_board,
    leaving: compared.bill.unloading.cargo.size,
    covers: compared.bill.covers.size,
    old_count: compared.old_count,
    new_count: compared.bill.restows.size,
  }
}

pub fn trial(tallies: [Tally]) -> Text {
  var rows: List<List<Text>> = [["Seed", "On board", "Leaving", "Covers", "Old", "New", "Extra"]]
  for tally in tallies { rows.push(total_row("{tally.seed}", [tally])) }
  rows.push(total_row("Total", tallies))
  unicode.format_table(rows, [:left, :right, :right, :right, :right, :right, :right])
}

fn total_row(label: Str, tallies: [Tally]) -> List<Text> {
  [
    label,
    tallies.sum(tally => tally.on_board).with_commas(),
    tallies.sum(tally => tally.leaving).with_commas(),
    tallies.sum(tally => tally.covers).with_commas(),
    tallies.sum(tally => tally.old_count).with_commas(),
    tallies.sum(tally => tally.new_count).with_commas(),
    tallies.sum(tally => tally.new_count - tally.old_count).with_commas(),
  ]
}
