// The model of a slow connection that a phone's requests share.
//
// A request is ready once the responses that it needs have arrived, and is sent when one of the
// phone's slots is free, in the order that requests became ready. Its response begins a round trip
// later, and then takes an equal share of the connection with the others that are arriving. A
// response that's cached needs none of that, and arrives as soon as it's ready.
import json { Json }

// The model counts in whole microseconds, from when the screen is opened.
pub type Micros = Int where it >= 0

pub type Positive = Int where it >= 1, "must be at least 1"

// The defaults are a poor 3G connection.
pub data Connection {
  kbps: Positive = 400,
  round_trip_ms: u32 = 400,
  max_parallel: Positive = 6,  // the most requests that the phone has open at once
}

pub Connection is Json

// `needs` has the positions of the transfers whose values go into this one's request. One that
// isn't required takes its share of the connection, but the screen doesn't wait for it.
pub data Transfer {
  needs: List<Size>,
  bytes: Size,
  is_required: Bool = true,
  is_cached: Bool = false,
}

pub data Timing { sent: Micros, first_byte: Micros, arrived: Micros, bytes: Size }

// How long these bytes take when they have the connection to themselves.
spec fn connection_time(connection: Connection, bytes: Int) -> Int {
  opaque

  claim (result - 1) * connection.kbps < bytes * 8000 <= result * connection.kbps

  (bytes * 8000).ceil_div(connection.kbps)
}

// A cached response takes no time and no bytes. Any other pays for a round trip before it begins.
spec fn is_timing_of(connection: Connection, transfer: Transfer, timing: Timing) -> Bool {
  if transfer.is_cached {
    timing.bytes == 0 and timing.sent == timing.first_byte == timing.arrived
  } else {
    timing.bytes == transfer.bytes
      and timing.sent + connection.round_trip_ms * 1000 == timing.first_byte <= timing.arrived
  }
}

// The connection's time that a response takes up, if it lies wholly within this period.
spec fn time_within(connection: Connection, timing: Timing, start: Int, end: Int) -> Int {
  if start <= timing.first_byte and timing.arrived <= end {
    connection_time(connection, timing.bytes)
  } else {
    0
  }
}

fn Connection.time_alone(self, bytes: Size) -> Micros {
  claim result == connection_time(self, bytes)

  (bytes * 8000).ceil_div(@kbps)
}

// A request that has been sent. Its response takes `needed` of the connection's time, and has `had`
// some.
data Flight {
  index: Size,
  bytes: Size,
  sent: Micros,
  first_byte: Micros,
  needed: Micros,
  had: Micros = 0,
} where had <= needed

spec fn had_since(flights: [Flight], start: Int) -> Int {
  flights.sum(flight => if start <= flight.first_byte { flight.had } else { 0 })
}

// Giving a share to each arriving response adds no more than all of the shares to `had_since`.
proof fn shares_add_up(before: [Flight], after: [Flight], now: Int, share: Int, start: Int) {
  require share >= 0, before.size == after.size
  require every at, flight in after {
    flight.first_byte == before[at].first_byte
      and flight.had == before[at].had + if flight.first_byte <= now { share } else { 0 }
  }

  claim had_since(after, start)
    <= had_since(before, start)
      + if start <= now { share * before.count(flight => flight.first_byte <= now) } else { 0 }

  if before.size > 0 {
    shares_add_up(before[..before.size - 1], after[..after.size - 1], now, share, start)
  }
}

// Shares the connection until a response ends or another begins, and returns that time.
fn share_connection(edit flights: List<Flight>, now: Micros) -> Micros {
  claim result >= now and flights.size == (old flights).size
  claim every at, flight in flights { flight == Flight { ..(old flights)[at], had: flight.had } }

  // The responses that are arriving get equal shares of the time that passes.
  claim every at, flight in flights {
    arriving = (old flights).count(other => other.first_byte <= now)
    share = flight.had - (old flights)[at].had
    if flight.first_byte <= now { share * arriving == result - now } else { share == 0 }
  }

  claim every start: Int {
    had_since(flights, start)
      <= had_since(old flights, start) + if start <= now { result - now } else { 0 }
  }

  arriving = flights.filter(flight => flight.first_byte <= now)
  next_start = flights.map(flight => flight.first_byte).filter(time => time > now).min()
  least_left = arriving.map(flight => flight.needed - flight.had).min()
    else return next_start else panic("a request is in flight")

  // Shares are whole microseconds, so a response may join less than one for each sharer late.
  var share = least_left
  if next_start is some(start) { share = min(share, (start - now).ceil_div(arriving.size)) }
  for edit flight in flights {
    if flight.first_byte <= now { flight.had += share }
  }

  prove every start: Int {
    had_since(flights, start)
      <= had_since(old flights, start) + if start <= now { share * arriving.size } else { 0 }
  } by {
    shares_add_up(old flights, flights, now, share, start)
  }

  now + share * arriving.size
}

// Returns, for each transfer, the positions of those that need it.
fn find_dependents(transfers: [Transfer]) -> List<List<Size>> {
  var dependents = List.filled(transfers.size, List<Size>())
  for index, transfer in transfers {
    for need in transfer.needs { dependents[need].push(index) }
  }

  dependents
}

// A request is `released` from when its needs have arrived, while it's queued or in flight.
type Stage = waiting | released | arrived(Timing)

spec fn needs_met(transfer: Transfer, stages: [Stage], time: Int) -> Bool {
  every need in transfer.needs {
    stages.get(need) is some(:arrived(timing)) and timing.arrived <= time
  }
}

spec fn arrived_within(connection: Connection, stages: [Stage], start: Int, end: Int) -> Int {
  stages.sum(stage => if stage is :arrived(timing) {
    time_within(connection, timing, start, end)
  } else {
    0
  })
}

// A replay that's under way. `queue` has the requests that are ready and have no slot yet.
type Replay {
  connection: Connection,
  transfers: [Transfer],
  stages: List<Stage>,
  queue: Deque<Size> = Deque(),
  flights: List<Flight> = [],
  now: Micros = 0,
}
  claim @stages.size == @transfers.size
  claim @flights.size <= @connection.max_parallel
  claim every index in @queue {
    index < @stages.size
      and @stages[index] is :released
      and not @transfers[index].is_cached
      and needs_met(@transfers[index], @stages, @now)
  }
  claim every flight in @flights {
    flight.index < @stages.size
      and @stages[flight.index] is :released
      and not @transfers[flight.index].is_cached
      and flight.bytes == @transfers[flight.index].bytes
      and flight.needed == connection_time(@connection, flight.bytes)
      and flight.first_byte == flight.sent + @connection.round_trip_ms * 1000
      and needs_met(@transfers[flight.index], @stages, flight.sent)
  }
  claim every index, stage in @stages {
    if stage is :arrived(timing) {
      timing.arrived <= @now
        and is_timing_of(@connection, @transfers[index], timing)
        and needs_met(@transfers[index], @stages, timing.sent)
    }
  }

  // The connection's time is never given out twice.
  claim every start: Int, end: Int {
    arrived_within(@connection, @stages, start, end)
        + (if end >= @now { had_since(@flights, start) } else { 0 })
      <= max(min(end, @now) - start, 0)
  }

  // No request is made twice.
  claim every i in 0..@queue.size {
    every j in 0..i { @queue[i] != @queue[j] }
  }
  claim every i in 0..@flights.size {
    every j in 0..i { @flights[i].index != @flights[j].index }
  }
  claim every flight in @flights {
    every index in @queue { flight.index != index }
  }

// Returns whether the response has just come from the cache, so that others may be ready too.
fn Replay.release_if_ready(edit self, index: Size) -> Bool {
  is_ready =
    @stages[index] is :waiting and @transfers[index].needs.all(need => @stages[need] is :arrived(_))
  if not is_ready { return false }
  if @transfers[index].is_cached {
    @stages[index] = :arrived(Timing { sent: @now, first_byte: @now, arrived: @now, bytes: 0 })
    return true
  }

  @stages[index] = :released
  @queue.push_back(index)
  false
}

// Releases, in their order, all that this arrival makes ready, even by way of cached responses.
fn Replay.release_after(edit self, arrival: Size, dependents: [List<Size>]) {
  claim @connection == old @connection and identical(@transfers, old @transfers)

  var candidates = Heap.of(dependents[arrival], (a, b) => a < b)
  while candidates.pop((a, b) => a < b) is some(index) {
    if not @release_if_ready(index) { continue }
    for next in dependents[index] { candidates.push(next, (a, b) => a < b) }
  }
}

// Sends the request that has been queued longest, if a slot is free, and returns whether it did.
fn Replay.send(edit self) -> Bool {
  if @flights.size >= @connection.max_parallel { return false }
  index = @queue.pop_front() else return false
  prove every i in 0..@queue.size { @queue[i] == (old @queue)[i + 1] }
  bytes = @transfers[index].bytes
  first_byte = @now + Int(@connection.round_trip_ms) * 1000
  @flights.push(Flight {
    index,
    bytes,
    sent: @now,
    first_byte,
    needed: @connection.time_alone(bytes),
  })

  true
}

// Ends a flight whose response is complete, if there is one, and returns its transfer's position.
fn Replay.land(edit self) -> Size? {
  at = try @flights.find_where(flight => flight.first_byte <= @now and flight.had == flight.needed)
  Flight { index, bytes, sent, first_byte, .. } = @flights.remove(at)
  @stages[index] = :arrived(Timing { sent, first_byte, arrived: @now, bytes })
  index
}

fn Replay.advance(edit self) { @now = share_connection(edit @flights, @now) }

// Returns each transfer's timing. A transfer may only need earlier ones.
pub fn Connection.replay(self, transfers: [Transfer]) -> List<Timing> {
  require every index, transfer in transfers {
    every need in transfer.needs { need < index }
  }

  claim result.size == transfers.size

  // No request starts before the values that it needs have arrived.
  claim every index, transfer in transfers {
    every need in transfer.needs { result[need].arrived <= result[index].sent }
  }

  claim every index, timing in result { is_timing_of(self, transfers[index], timing) }

  // No response arrives before the values in its path, even from the cache.
  claim every index, transfer in transfers {
    every need in transfer.needs { result[need].arrived <= result[index].arrived }
  }

  // In no period does the connection carry more than it has time for.
  claim every start: Int, end: Int {
    if start <= end {
      result.sum(timing => time_within(self, timing, start, end)) <= end - start
    }
  }

  dependents = find_dependents(transfers)
  var replay = Replay {
    connection: self,
    transfers,
    stages: List.filled(transfers.size, Stage.waiting),
  }

  for index in 0..transfers.size { _ = replay.release_if_ready(index) }
  loop {
    if replay.send() { continue }
    if replay.flights.is_empty() { break }
    if replay.land() is some(index) {
      replay.release_after(index, dependents)
    } else {
      replay.advance()
    }
  }

  timings = replay.stages.map(stage => {
    if stage is :arrived(timing) {
      timing
    } else {
      panic("transfers only need earlier ones, so all arrive")
    }
  })

  prove every start: Int, end: Int {
    timings.sum(timing => time_within(self, timing, start, end))
      == arrived_within(self, replay.stages, start, end)
  }

  timings
}
