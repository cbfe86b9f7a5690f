// At 8 kbps, a byte takes a millisecond.
const slow = Connection { kbps: 8, round_trip_ms: 100 }

test "the chain follows the need that arrived last" {
  loading = of(slow, [
    Transfer { needs: [], bytes: 10 },
    Transfer { needs: [], bytes: 50 },
    Transfer { needs: [0, 1], bytes: 30 },
    Transfer { needs: [0], bytes: 5 },
  ])
  expect loading.time == 290_000
  expect loading.chain.map(leg => (leg.request, leg.ready)) == [(1, 0), (2, 160_000)]
}

test "an optional read slows the screen, but isn't waited for" {
  loading = of(slow, [
    Transfer { needs: [], bytes: 50 },
    Transfer { needs: [], bytes: 5000, is_required: false },
  ])
  expect loading.time == 200_000 and loading.chain.map(leg => leg.request) == [0]
}

test "the wait for a slot is a part of its leg" {
  twice = List.filled(2, Transfer { needs: [], bytes: 10 })
  timing = Timing { sent: 110_000, first_byte: 210_000, arrived: 220_000, bytes: 10 }
  expect of(Connection { ..slow, max_parallel: 1 }, twice).chain
    == [Leg { request: 1, ready: 0, timing }]
}
