// The text that the commands print.
import unicode
import ./call { Bill }
import ./compare { Comparison, Counts }
import ./sailing { VoyageTally }
import ./ship { Container }
import ./tracing { Route, Tracer }
import ./trial { ShipTally }

// A cover can be over dozens of containers, which would be repeated for each box on it.
const cargo_per_line = 3

pub fn restows(bill: Bill, here: Str) -> Text {
  var text = heading(bill, here) + "Restows: {bill.restows.size.with_commas()}\n"
  for container in bill.restows { text.add("  {container}\n") }
  text
}

fn heading(bill: Bill, here: Str) -> Text {
  var text = "{here}: {bill.unloading.cargo.size.with_noun("container")} leaving, "
  if not bill.loading.cargo.is_empty() {
    text.add("{bill.loading.cargo.size.with_commas()} loading, ")
  }

  text + "{bill.covers.size.with_noun("hatch cover")} to lift\n"
}

pub fn comparison(compared: Comparison, here: Str, names_all: Bool) -> Text {
  var text = heading(compared.bill, here)
  text.add("Old count: {compared.old_count.with_commas()}\n")
  text.add("New count: {compared.bill.restows.size.with_commas()}\n")
  text.add("Extra lifts: {compared.extra.size.with_commas()}\n")

  unloading = Tracer(compared.bill.unloading)
  loading = Tracer(compared.bill.loading)
  for container in compared.extra {
    text.add("  {container}\n")
    for route in unloading.routes(container) {
      text.add("    is over {describe(route, names_all)}\n")
    }

    for route in loading.routes(container) {
      text.add("    will be over {describe(route, names_all)}\n")
    }
  }

  text
}

fn describe(route: Route, names_all: Bool) -> Text {
  var text = ""
  for step in route.via { text.add("{step}, which is over ") }

  named = route.cargo.first_items(if names_all { route.cargo.size } else { cargo_per_line })
  text.add(named.map(container => "{container}").join(", "))
  if named.size < route.cargo.size { text.add(" and {route.cargo.size - named.size} more") }
  text
}

pub fn kept(containers: [Container]) -> Text {
  if containers.is_empty() { return "" }

  var text = "Kept on board: {containers.size.with_commas()}\n"
  for container in containers { text.add("  {container}\n") }
  text
}

pub fn warning(uncovered: [Container]) -> Text? {
  first = try uncovered.first()
  "warning: hold boxes with no cover: {uncovered.size.with_commas()}, first {first}"
}

pub fn trial_table(ships: [ShipTally]) -> Text {
  boxes: List<Figures> = [
    Figures { heading: "On board", values: ships.map(tally => tally.on_board) },
    Figures { heading: "Leaving", values: ships.map(tally => tally.leaving) },
  ]
  counts = count_columns(ships.map(tally => tally.counts))
  tabulate("Seed", ships.map(tally => "{tally.seed}"), boxes + counts)
}

pub fn voyage_table(sailed: VoyageTally) -> Text {
  boxes: List<Figures> = [
    Figures { heading: "Leaving", values: sailed.calls.map(tally => tally.leaving) },
    Figures { heading: "Loading", values: sailed.calls.map(tally => tally.loading) },
  ]
  counts = count_columns(sailed.calls.map(tally => tally.counts))
  var text = tabulate("Port", sailed.calls.map(tally => "{tally.here}"), boxes + counts)
  text.add("Still on board: {sailed.still_on_board.with_commas()}\n")
  text.add("Restowed more than once: {sailed.repeats.size.with_commas()}\n")
  for repeat in sailed.repeats {
    text.add("  {repeat.container}: {repeat.ports.join(", ")}\n")
  }

  text
}

// A column of a table, with a value for each row.
data Figures { heading: Text, values: List<Int> }

fn count_columns(rows: [Counts]) -> List<Figures> {
  [
    Figures { heading: "Covers", values: rows.map(row => row.covers) },
    Figures { heading: "Old", values: rows.map(row => row.old_count) },
    Figures { heading: "New", values: rows.map(row => row.new_count) },
    Figures { heading: "Extra", values: rows.map(row => row.new_count - row.old_count) },
  ]
}

// There's a row for each label, and then one of totals.
fn tabulate(label_heading: Str, labels: [Text], columns: [Figures]) -> Text {
  var rows: List<List<Text>> = [cells(label_heading, columns, column => column.heading)]
  for index, label in labels {
    rows.push(cells(label, columns, column => column.values[index].with_commas()))
  }

  rows.push(cells("Total", columns, column => column.values.sum().with_commas()))
  unicode.format_table(rows, [unicode.Align.left] + columns.map(_ => unicode.Align.right))
}

fn cells(label: Str, columns: [Figures], cell: fn(Figures) -> Text) -> List<Text> {
  var row: List<Text> = [label]
  for column in columns { row.push(cell(column)) }
  row
}
