// The way into the terminal's older Go module, which is in legacy/.
import glue
import ./position { Position }

pub data OldContainer { id: Text, position: Text, destination: Text }

pub port OldModule {
  decode(code: Str) readonly -> Position fails glue.LibraryError

  // Returns the ids of the containers that the old count bills.
  restows(containers: [OldContainer], here: Str) readonly -> List<Text>
}
