// The model of a slow link that a phone's requests share.
//
// A request is ready once the responses that it needs have arrived, and is sent when one of the
// phone's slots is free, in the order that requests became ready. Its response begins a round trip
// later, and then takes an equal share of the link with the others that are arriving.
import json { Json }

// The model counts in whole microseconds, from when the screen is opened.
pub type Micros = Int where it >= 0

pub type Positive = Int where it >= 1, "must be at least 1"

// The defaults are a poor 3G connection.
pub data Link {
  kbps: Positive = 400,
  round_trip_ms: u32 = 400,
  max_parallel: Positive = 6,  // the most requests that the phone has open at once
}

pub Link is Json

// `needs` has the positions of the transfers whose values go into this one's request. One that
// isn't required takes its share of the link, but the screen doesn't wait for it.
pub data Transfer { needs: List<Size>, bytes: Size, is_required: Bool = true }

pub data Timing { sent: Micros, first_byte: Micros, arrived: Micros, bytes: Size }

// Returns how long these bytes take when they have the link to themselves.
fn Link.time_alone(self, bytes: Size) -> Micros { (bytes * 8000).ceil_div(@kbps) }

// A request that has been sent. `left` is how long the rest of its response would take alone.
data Flight { index: Size, bytes: Size, sent: Micros, first_byte: Micros, left: Micros }

// Shares the link until a response ends or another begins, and returns that time.
fn share_link(edit flights: List<Flight>, now: Micros) -> Micros {
  arriving = flights.filter(flight => flight.first_byte <= now)
  next_start = flights.map(flight => flight.first_byte).filter(time => time > now).min()
  least_left = arriving.map(flight => flight.left).min() else return next_start else now

  // Shares are whole microseconds, so a response may join less than one for each sharer late.
  var share = least_left
  if next_start is some(start) { share = min(share, (start - now).ceil_div(arriving.size)) }
  for edit flight in flights {
    if flight.first_byte <= now { flight.left -= share }
  }

  now + share * arriving.size
}

// Returns, for each transfer, the positions of those that need it.
fn find_dependents(transfers: [Transfer]) -> List<List<Size>> {
  var dependents = List.filled(transfers.size, List<Size>())
  for index, transfer in transfers {
    for need in transfer.needs {
      if dependents[need].last() != index { dependents[need].push(index) }
    }
  }

  dependents
}

// Returns each transfer's timing. A transfer may only need earlier ones.
pub fn Link.replay(self, transfers: [Transfer]) -> List<Timing> {
  require every index, transfer in transfers {
    every need in transfer.needs { need < index }
  }

  dependents = find_dependents(transfers)
  var timings = List<Timing?>.filled(transfers.size, none)
  var ready = Deque<Size>(), flights = List<Flight>(), now: Micros = 0
  for index, transfer in transfers {
    if transfer.needs.is_empty() { ready.push_back(index) }
  }

  while not (ready.is_empty() and flights.is_empty()) {
    if flights.size < @max_parallel and ready.pop_front() is some(index) {
      bytes = transfers[index].bytes
      first_byte = now + Int(@round_trip_ms) * 1000
      flights.push(Flight { index, bytes, sent: now, first_byte, left: @time_alone(bytes) })
    } else if flights.find_where(flight => flight.first_byte <= now and flight.left == 0)
        is some(at) {
      Flight { index, bytes, sent, first_byte, .. } = flights.remove(at)
      timings[index] = Timing { sent, first_byte, arrived: now, bytes }
      for next in dependents[index] {
        if transfers[next].needs.all(need => timings[need] is not none) { ready.push_back(next) }
      }
    } else {
      now = share_link(edit flights, now)
    }
  }

  timings.map(timing => timing else panic("transfers only need earlier ones, so all arrive"))
}
