// Sails a voyage, and runs both counts at each of its calls.
import ./call { Call }
import ./compare { Counts }
import ./repeats { Repeat, RestowLog }
import ./ship { Name }
import ./voyage { Voyage }

pub data NoCalls {}
pub data CallTally { here: Name, leaving: Size, loading: Size, counts: Counts }
pub data VoyageTally { calls: List<CallTally>, still_on_board: Size, repeats: List<Repeat> }

pub fn sail(voyage: Voyage) -> VoyageTally {
  last_leg = voyage.manifest.calls.ports.size
  if last_leg == 0 { fail NoCalls {} }

  var calls = List<CallTally>(), log = RestowLog()
  for index in 0..last_leg {
    call = Call.of_voyage(voyage, index)
    compared = compare.both_counts(call)
    log.add(call.here, compared.bill.restows)
    calls.push(CallTally {
      here: call.here,
      leaving: compared.bill.unloading.cargo.size,
      loading: compared.bill.loading.cargo.size,
      counts: compared.counts(),
    })
  }

  VoyageTally {
    calls,
    still_on_board: voyage.containers_on(last_leg).size,
    repeats: log.repeats(voyage.manifest.boxes_and_loads()),
  }
}
