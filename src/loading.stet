// How long a screen takes to load over the link, and the chain of requests that's responsible.
import ./link { Link, Micros, Timing, Transfer }

// A request in the chain. `ready` is when the last of the values that it needs arrived.
pub data Leg { request: Size, ready: Micros, timing: Timing }

pub data Loading { time: Micros, chain: List<Leg> }

// The chain ends with the required response that arrives last, and each of its requests follows the
// one that it waited for longest.
pub fn of(link: Link, transfers: [Transfer]) -> Loading {
  timings = link.replay(transfers)
  var last: Size? = none
  for index, transfer in transfers {
    if transfer.is_required
        and (last is not some(latest) or timings[index].arrived > timings[latest].arrived) {
      last = index
    }
  }

  request = last else return Loading { time: 0, chain: [] }
  Loading { time: timings[request].arrived, chain: chain_to(request, transfers, timings) }
}

fn chain_to(request: Size, transfers: [Transfer], timings: [Timing]) -> List<Leg> {
  timing = timings[request]
  need = transfers[request].needs.max_by(need => timings[need].arrived)
    else return [Leg { request, ready: 0, timing }]
  chain_to(need, transfers, timings) + [Leg { request, ready: timings[need].arrived, timing }]
}
