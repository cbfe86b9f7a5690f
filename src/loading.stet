// How long a screen takes to load over the connection, and the chain of requests that's
// responsible.
import ./connection { Connection, Micros, Timing, Transfer }

// A request in the chain. `ready` is when the last of the values that it needs arrived.
pub data Leg { request: Size, ready: Micros, timing: Timing }

pub data Loading { time: Micros, chain: List<Leg> }

// The chain starts when the screen opens, and each later leg when the last response that it needs
// arrives. So the legs' times add up to the last one's arrival.
spec fn is_unbroken(chain: [Leg], transfers: [Transfer], timings: [Timing]) -> Bool {
  every at, leg in chain {
    timings.get(leg.request) == leg.timing
      and transfers.get(leg.request) is some(transfer)
      and if at == 0 {
        leg.ready == 0 and transfer.needs.is_empty()
      } else {
        leg.ready == chain[at - 1].timing.arrived and transfer.needs.has(chain[at - 1].request)
      }
      and every need in transfer.needs {
        timings.get(need) is some(timing) and timing.arrived <= leg.ready
      }
  }
}

// The chain ends with the required response that arrives last, and each of its requests follows the
// one that it waited for longest.
pub fn of(connection: Connection, transfers: [Transfer]) -> Loading {
  // The screen has loaded when, and not before, all of its required responses have arrived.
  claim every index, timing in connection.replay(transfers) {
    if transfers[index].is_required { timing.arrived <= result.time }
  }

  claim if result.chain.last() is some(leg) {
    leg.timing.arrived == result.time and transfers[leg.request].is_required
  } else {
    result.time == 0
  }

  claim is_unbroken(result.chain, transfers, connection.replay(transfers))

  timings = connection.replay(transfers)
  var last: Size? = none
  for index, transfer in transfers {
    invariant every earlier in 0..index {
      if transfers[earlier].is_required {
        last is some(latest) and timings[earlier].arrived <= timings[latest].arrived
      }
    }

    if transfer.is_required
        and (last is not some(latest) or timings[index].arrived > timings[latest].arrived) {
      last = index
    }
  }

  request = last else return Loading { time: 0, chain: [] }
  Loading { time: timings[request].arrived, chain: chain_to(request, transfers, timings) }
}

fn chain_to(request: Size, transfers: [Transfer], timings: [Timing]) -> List<Leg> {
  claim result.size > 0 and result[result.size - 1].request == request
  claim is_unbroken(result, transfers, timings)

  timing = timings[request]
  need = transfers[request].needs.max_by(need => timings[need].arrived)
    else return [Leg { request, ready: 0, timing }]
  chain_to(need, transfers, timings) + [Leg { request, ready: timings[need].arrived, timing }]
}
