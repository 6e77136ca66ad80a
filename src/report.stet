// The text that the commands print.
import ./count { Lifts }

pub fn bill(lifts: Lifts, here: Str) -> Text {
  var text = heading(lifts, here) + "Restows: {lifts.restows.size.with_commas()}\n"
  for container in lifts.restows { text.add("  {container}\n") }
  text
}

fn heading(lifts: Lifts, here: Str) -> Text {
  cargo = lifts.cargo.size.with_noun("container")
  covers = lifts.covers.size.with_noun("hatch cover")
  "{here}: {cargo} leaving, {covers} to lift\n"
}
