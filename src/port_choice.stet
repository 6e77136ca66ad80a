// Decides which ports of a plan can be billed.
import ./call { Call }
import ./ship { Name }
import ./voyage { Voyage }

pub type WrongPort = not_a_call(Name) | has_no_box(Name)

// With no `calls` line, any port that's accepted is billed as if it were the first.
pub fn call_at(take voyage: Voyage, take here: Name) -> Call {
  claim succeeds == can_be_meant(here, voyage)
  claim if succeeds { result.here == here }

  calls = voyage.manifest.calls
  if not calls.ports.is_empty() {
    index = calls.find(here) else fail WrongPort.not_a_call(here)
    return Call.of_voyage(voyage, index)
  }

  arriving = voyage.into_arriving()
  boxes = arriving.containers
  if not boxes.is_empty() and boxes.all(box => box.destination != here) {
    fail WrongPort.has_no_box(here)
  }

  Call(arriving, here)
}

// A port that the plan gives no reason to call at is likely to be mistyped.
spec fn can_be_meant(here: Name, voyage: Voyage) -> Bool {
  if voyage.manifest.calls.ports.size > 0 { return voyage.manifest.calls.ports.has(here) }

  boxes = voyage.manifest.boxes_and_loads()
  boxes.size == 0 or any box in boxes { box.destination == here }
}
