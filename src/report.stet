// The text that the commands print.
import unicode
import ./call { Bill, Call }
import ./compare { Comparison }
import ./repeats { Repeat }
import ./ship { Container }
import ./tracing { Route, Tracer }

// A cover can be over dozens of containers, which would be repeated for each box on it.
const cargo_per_line = 3

pub fn restows(bill: Bill, here: Str) -> Text {
  var text = heading(bill, here) + "Restows: {bill.restows.size.with_commas()}\n"
  for container in bill.restows { text.add("  {container}\n") }
  text
}

fn heading(bill: Bill, here: Str) -> Text {
  var text = "{here}: {bill.unloading.cargo.size.with_noun("container")} leaving, "
  if not bill.loading.cargo.is_empty() {
    text.add("{bill.loading.cargo.size.with_commas()} loading, ")
  }

  text + "{bill.covers.size.with_noun("hatch cover")} to lift\n"
}

pub fn comparison(compared: Comparison, here: Str, names_all: Bool) -> Text {
  var text = heading(compared.bill, here)
  text.add("Old count: {compared.old_count.with_commas()}\n")
  text.add("New count: {compared.bill.restows.size.with_commas()}\n")
  text.add("Extra lifts: {compared.extra.size.with_commas()}\n")

  unloading = Tracer(compared.bill.unloading)
  loading = Tracer(compared.bill.loading)
  for container in compared.extra {
    text.add("  {container}\n")
    for route in unloading.routes(container) {
      text.add("    is over {describe(route, names_all)}\n")
    }

    for route in loading.routes(container) {
      text.add("    will be over {describe(route, names_all)}\n")
    }
  }

  text
}

fn describe(route: Route, names_all: Bool) -> Text {
  var text = ""
  for step in route.via { text.add("{step}, which is over ") }

  named = route.cargo.first_items(if names_all { route.cargo.size } else { cargo_per_line })
  text.add(named.map(container => "{container}").join(", "))
  if named.size < route.cargo.size { text.add(" and {route.cargo.size - named.size} more") }
  text
}

pub fn kept(containers: [Container]) -> Text {
  if containers.is_empty() { return "" }

  var text = "Kept on board: {containers.size.with_commas()}\n"
  for container in containers { text.add("  {container}\n") }
  text
}

pub fn warning(uncovered: [Container]) -> Text? {
  first = try uncovered.first()
  "warning: hold boxes with no cover: {uncovered.size.with_commas()}, first {first}"
}

// A line of a table, for one ship of a trial or one call of a voyage.
pub data Tally {
  label: Text,
  on_board: Int,
  leaving: Int,
  loading: Int,
  covers: Int,
  old_count: Int,
  new_count: Int,
}

pub fn Tally.new(take label: Text, call: Call, compared: Comparison) -> Tally {
  Tally {
    label,
    on_board: call.arriving.containers.size,
    leaving: compared.bill.unloading.cargo.size,
    loading: compared.bill.loading.cargo.size,
    covers: compared.bill.covers.size,
    old_count: compared.old_count,
    new_count: compared.bill.restows.size,
  }
}

pub fn trial(tallies: [Tally]) -> Text {
  tabulate(["Seed", "On board", "Leaving"], tallies, tally => (tally.on_board, tally.leaving))
}

pub fn voyage(tallies: [Tally], still_on_board: Size, repeats: [Repeat]) -> Text {
  var text =
    tabulate(["Port", "Leaving", "Loading"], tallies, tally => (tally.leaving, tally.loading))
  text.add("Still on board: {still_on_board.with_commas()}\n")
  text.add("Restowed more than once: {repeats.size.with_commas()}\n")
  for repeat in repeats {
    text.add("  {repeat.container}: {repeat.ports.join(", ")}\n")
  }

  text
}

// The tables differ in their first three columns, which are the label and two counts of boxes.
fn tabulate(headings: List<Text>, tallies: [Tally], boxes: fn(Tally) -> (Int, Int)) -> Text {
  var rows: List<List<Text>> = [headings + ["Covers", "Old", "New", "Extra"]]
  for tally in tallies { rows.push(total_row(tally.label, [tally], boxes)) }
  rows.push(total_row("Total", tallies, boxes))
  unicode.format_table(rows, [:left, :right, :right, :right, :right, :right, :right])
}

fn total_row(label: Str, tallies: [Tally], boxes: fn(Tally) -> (Int, Int)) -> List<Text> {
  [
    label,
    tallies.sum(tally => boxes(tally).0).with_commas(),
    tallies.sum(tally => boxes(tally).1).with_commas(),
    tallies.sum(tally => tally.covers).with_commas(),
    tallies.sum(tally => tally.old_count).with_commas(),
    tallies.sum(tally => tally.new_count).with_commas(),
    tallies.sum(tally => tally.new_count - tally.old_count).with_commas(),
  ]
}
