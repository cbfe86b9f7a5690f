// The model of a slow link that a phone's requests share.
//
// A request is ready once the responses that it needs have arrived, and is sent when one of the
// phone's slots is free, in the order that requests became ready. Its response begins a round trip
// later, and then takes an equal share of the link with the others that are arriving.
import json { Json }

// The model counts in whole microseconds, from when the screen is opened.
pub type Micros = Int where it >= 0

pub type Positive = Int where it >= 1, "must be at least 1"

// The defaults are a poor 3G connection.
pub data Link {
  kbps: Positive = 400,
  round_trip_ms: u32 = 400,
  max_parallel: Positive = 6,  // the most requests that the phone has open at once
}

pub Link is Json

// `needs` has the positions of the transfers whose values go into this one's request. One that
// isn't required takes its share of the link, but the screen doesn't wait for it.
pub data Transfer { needs: List<Size>, bytes: Size, is_required: Bool = true }

pub data Timing { sent: Micros, first_byte: Micros, arrived: Micros, bytes: Size }

// Returns how long these bytes take when they have the link to themselves.
fn Link.time_alone(self, bytes: Size) -> Micros {
  claim (result - 1) * @kbps < bytes * 8000 <= result * @kbps

  (bytes * 8000).ceil_div(@kbps)
}

// A request that has been sent. `left` is how long the rest of its response would take alone.
data Flight { index: Size, bytes: Size, sent: Micros, first_byte: Micros, left: Micros }

// Shares the link until a response ends or another begins, and returns that time.
fn share_link(edit flights: List<Flight>, now: Micros) -> Micros {
  claim result >= now and flights.size == (old flights).size
  claim every at, flight in flights { flight == Flight { ..(old flights)[at], left: flight.left } }

  // The responses that are arriving get equal shares of the time that passes.
  claim every at, flight in flights {
    arriving = (old flights).count(other => other.first_byte <= now)
    share = (old flights)[at].left - flight.left
    if flight.first_byte <= now { share * arriving == result - now } else { share == 0 }
  }

  arriving = flights.filter(flight => flight.first_byte <= now)
  next_start = flights.map(flight => flight.first_byte).filter(time => time > now).min()
  least_left = arriving.map(flight => flight.left).min() else return next_start else now

  // Shares are whole microseconds, so a response may join less than one for each sharer late.
  var share = least_left
  if next_start is some(start) { share = min(share, (start - now).ceil_div(arriving.size)) }
  for edit flight in flights {
    if flight.first_byte <= now { flight.left -= share }
  }

  now + share * arriving.size
}

// Returns, for each transfer, the positions of those that need it.
fn find_dependents(transfers: [Transfer]) -> List<List<Size>> {
  var dependents = List.filled(transfers.size, List<Size>())
  for index, transfer in transfers {
    for need in transfer.needs { dependents[need].push(index) }
  }

  dependents
}

// A request is `released` from when its needs have arrived, while it's queued or in flight.
type Stage = waiting | released | arrived(Timing)

spec fn needs_met(transfer: Transfer, stages: [Stage], time: Int) -> Bool {
  every need in transfer.needs {
    stages.get(need) is some(:arrived(timing)) and timing.arrived <= time
  }
}

// A replay that's under way. `queue` has the requests that are ready and have no slot yet.
type Replay {
  link: Link,
  transfers: [Transfer],
  stages: List<Stage>,
  queue: Deque<Size> = Deque(),
  flights: List<Flight> = [],
  now: Micros = 0,
}
  claim @stages.size == @transfers.size
  claim every index in @queue {
    index < @stages.size
      and @stages[index] is :released
      and needs_met(@transfers[index], @stages, @now)
  }
  claim every flight in @flights {
    flight.index < @stages.size
      and @stages[flight.index] is :released
      and flight.bytes == @transfers[flight.index].bytes
      and flight.first_byte == flight.sent + @link.round_trip_ms * 1000
      and needs_met(@transfers[flight.index], @stages, flight.sent)
  }
  claim every index, stage in @stages {
    if stage is :arrived(timing) {
      timing.first_byte <= timing.arrived <= @now
        and timing.bytes == @transfers[index].bytes
        and timing.first_byte == timing.sent + @link.round_trip_ms * 1000
        and needs_met(@transfers[index], @stages, timing.sent)
    }
  }

  // No request is made twice.
  claim every i in 0..@queue.size {
    every j in 0..i { @queue[i] != @queue[j] }
  }
  claim every i in 0..@flights.size {
    every j in 0..i { @flights[i].index != @flights[j].index }
  }
  claim every flight in @flights {
    every index in @queue { flight.index != index }
  }

fn Replay.release_if_ready(edit self, index: Size) {
  if @stages[index] is :waiting
      and @transfers[index].needs.all(need => @stages[need] is :arrived(_)) {
    @stages[index] = :released
    @queue.push_back(index)
  }
}

// Sends the request that has been queued longest, if a slot is free, and returns whether it did.
fn Replay.send(edit self) -> Bool {
  if @flights.size >= @link.max_parallel { return false }
  index = @queue.pop_front() else return false
  prove every i in 0..@queue.size { @queue[i] == (old @queue)[i + 1] }
  bytes = @transfers[index].bytes
  first_byte = @now + Int(@link.round_trip_ms) * 1000
  @flights.push(Flight { index, bytes, sent: @now, first_byte, left: @link.time_alone(bytes) })
  true
}

// Ends a flight whose response is complete, if there is one, and returns its transfer's position.
fn Replay.land(edit self) -> Size? {
  at = try @flights.find_where(flight => flight.first_byte <= @now and flight.left == 0)
  Flight { index, bytes, sent, first_byte, .. } = @flights.remove(at)
  @stages[index] = :arrived(Timing { sent, first_byte, arrived: @now, bytes })
  index
}

fn Replay.advance(edit self) { @now = share_link(edit @flights, @now) }

// Returns each transfer's timing. A transfer may only need earlier ones.
pub fn Link.replay(self, transfers: [Transfer]) -> List<Timing> {
  require every index, transfer in transfers {
    every need in transfer.needs { need < index }
  }

  claim result.size == transfers.size

  // No request starts before the values that it needs have arrived.
  claim every index, transfer in transfers {
    every need in transfer.needs { result[need].arrived <= result[index].sent }
  }

  // Every request pays for a round trip before its response begins.
  claim every index, timing in result {
    timing.bytes == transfers[index].bytes
      and timing.sent + @round_trip_ms * 1000 == timing.first_byte <= timing.arrived
  }

  dependents = find_dependents(transfers)
  var replay = Replay { link: self, transfers, stages: List.filled(transfers.size, Stage.waiting) }
  for index in 0..transfers.size { replay.release_if_ready(index) }
  loop {
    if replay.send() { continue }
    if replay.flights.is_empty() { break }
    if replay.land() is some(index) {
      for next in dependents[index] { replay.release_if_ready(next) }
    } else {
      replay.advance()
    }
  }

  replay.stages.map(stage => {
    if stage is :arrived(timing) {
      timing
    } else {
      panic("transfers only need earlier ones, so all arrive")
    }
  })
}
