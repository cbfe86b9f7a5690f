// At 8 kbps, a byte takes a millisecond.
const slow = Connection { kbps: 8, round_trip_ms: 100 }

fn transfer(bytes: Size, needs: [Size] = []) -> Transfer { Transfer { needs: copy needs, bytes } }

fn arrivals_ms(connection: Connection, transfers: [Transfer]) -> List<F64> {
  connection.replay(transfers).map(timing => F64(timing.arrived) / 1000.0)
}

test "a chain pays for a round trip at each step" {
  expect arrivals_ms(slow, []) == []
  expect arrivals_ms(slow, [transfer(50), transfer(0, [0]), transfer(20, [1, 0, 1])])
    == [150.0, 250.0, 370.0]
}

test "transfers that overlap share the connection, and speed up when one ends" {
  expect arrivals_ms(slow, [transfer(100), transfer(100)]) == [300.0, 300.0]
  expect arrivals_ms(slow, [transfer(100), transfer(300)]) == [300.0, 500.0]
}

test "a response that begins later slows one that's under way" {
  expect arrivals_ms(slow, [transfer(1000), transfer(50), transfer(100, [1])])
    == [1250.0, 200.0, 500.0]
}

test "requests wait for a slot in the order that they became ready" {
  one_at_a_time = Connection { ..slow, max_parallel: 1 }
  expect arrivals_ms(one_at_a_time, [transfer(10), transfer(10, [0]), transfer(10)])
    == [110.0, 330.0, 220.0]
}

fn cached(needs: [Size]) -> Transfer { Transfer { ..transfer(500, needs), is_cached: true } }

test "a cached response arrives with its values, though every slot is taken" {
  transfers = [transfer(10), transfer(10), cached([]), cached([0, 2]), cached([3])]
  expect arrivals_ms(Connection { ..slow, max_parallel: 1 }, transfers)
    == [110.0, 220.0, 0.0, 110.0, 110.0]
}

test "a request doesn't lose its turn because its values were cached" {
  transfers = [transfer(10), cached([0]), transfer(10, [1]), transfer(10, [0])]
  expect arrivals_ms(Connection { ..slow, max_parallel: 1 }, transfers)
    == [110.0, 110.0, 220.0, 330.0]
}

type Small = Int where 0 <= it <= 12
data Sketch { bytes: Small, first_need: u8?, second_need: u8? }

fn transfers_of(sketches: [Sketch]) -> List<Transfer> {
  var transfers = List<Transfer>()
  for index, sketch in sketches.first_items(12) {
    needs: List<Size> = [sketch.first_need, sketch.second_need].filter_map(need => if index == 0 {
      none
    } else {
      Size.of(Int(try need) % index)
    })

    transfers.push(transfer(sketch.bytes, needs))
  }

  transfers
}

// The spec's words, a microsecond at a time, for a phone with a slot for every request.
fn plain_arrivals(round_trip: Int, transfers: [Transfer]) -> List<Int> {
  var arrived = List<Int?>.filled(transfers.size, none)
  var left = transfers.map(each_one => F64(each_one.bytes)), now = 0
  while arrived.has(none) {
    var arriving = List<Size>()
    for index, each_one in transfers {
      has_begun = now >= round_trip
        and each_one.needs.all(need => arrived[need] is some(time) and time + round_trip <= now)
      if arrived[index] is not none or not has_begun { continue }
      if left[index] < 1e-9 { arrived[index] = now } else { arriving.push(index) }
    }

    for index in arriving { left[index] -= 0.01 / F64(arriving.size) }
    now += 1
  }

  arrived.filter_map(time => time)
}

test "the replay matches a plain model" (sketches: List<Sketch>, has_latency: Bool) {
  transfers = transfers_of(sketches)
  connection = Connection {
    kbps: 80,
    round_trip_ms: if has_latency { 1 } else { 0 },
    max_parallel: 12,
  }

  expected = plain_arrivals(Int(connection.round_trip_ms) * 1000, transfers)
  for index, timing in connection.replay(transfers) {
    // Both round to microseconds, differently. A byte takes 100 of them.
    expect (timing.arrived - expected[index]).abs() <= 4 * transfers.size
  }
}

test "needs, slots and capacity are respected, and nothing waits without cause" (
  sketches: List<Sketch>,
  slots: Small,
  round_trip_ms: Small,
) {
  transfers = transfers_of(sketches)
  connection = Connection { kbps: 8, round_trip_ms: u32(round_trip_ms), max_parallel: slots + 1 }
  timings = connection.replay(transfers)
  for index, timing in timings {
    ready = transfers[index].needs.map(need => timings[need].arrived).max() else 0
    expect timing.sent >= ready
    expect timings.count(other => other.sent <= timing.sent < other.arrived)
      <= connection.max_parallel
    if timing.sent > ready {
      expect timings.count(other => other.sent < timing.sent <= other.arrived)
        >= connection.max_parallel
    }

    for last in timings.filter(other => other.arrived >= timing.first_byte) {
      inside = timings.filter(other => {
        other.first_byte >= timing.first_byte and other.arrived <= last.arrived
      })

      expect inside.sum(other => other.bytes) * 1000 <= last.arrived - timing.first_byte
    }
  }
}

test "the other requests go just as if the cached ones had never been wanted" (
  sketches: List<Sketch>,
  is_cached: [Bool; 12],
  slots: Small,
  round_trip_ms: Small,
) {
  connection = Connection { kbps: 8, round_trip_ms: u32(round_trip_ms), max_parallel: slots + 1 }
  var transfers = transfers_of(sketches), others = List<Transfer>()

  // For each transfer, the positions in `others` of the responses that it arrives with.
  var stand_ins = List<List<Size>>()
  for index, edit one in transfers {
    one.is_cached = is_cached[index]
    needs = one.needs.flat_map(need => stand_ins[need])
    stand_ins.push(if one.is_cached { needs } else { [others.size] })
    if not one.is_cached { others.push(transfer(one.bytes, needs)) }
  }

  expected = connection.replay(others)
  for index, timing in connection.replay(transfers) {
    expect timing.arrived == (stand_ins[index].map(at => expected[at].arrived).max() else 0)
  }
}
