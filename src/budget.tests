import ./samples { screen_of, visit_of }

// At 8 kbps, a byte takes a millisecond.
const slow = Connection { kbps: 8, round_trip_ms: 100 }

fn home() -> Screen {
  screen_of([
    `{"name": "me", "path": "/me"}`,
    `{"name": "card", "path": "/c/{me.id}"}`,
    `{"name": "ads", "path": "/ads/{card.kind}", "optional": true}`,
  ])
}

test "a budget can be met exactly, and each visit has its own" {
  whole = visit_of(home(), [("/me", `{"id":1}`), ("/c/1", `{"kind":2}`), ("/ads/2", "")])
  exact = Screen { ..home(), budget: 238ms, repeat_budget: 238ms }
  expect judge(slow, exact, whole, whole) is :passed(times) and times.first.time == 238_000
  expect judge(slow, Screen { ..exact, budget: 237ms }, whole, whole) is :over_budget(_)
  expect judge(slow, Screen { ..exact, repeat_budget: 237ms }, whole, whole) is :over_budget(_)
}

test "a required read that fails on either visit fails the screen, and an optional one doesn't" {
  no_ads = visit_of(home(), [("/me", `{"id":1}`), ("/c/1", each(`{"kind":2}`, `{}`))])
  broken = visit_of(home(), [("/me", each(`{"id":9}`, `{}`, "<html>"))])
  expect judge(slow, home(), no_ads, no_ads) is :passed(_)
  expect judge(slow, home(), broken, no_ads) is :read_failed
  expect judge(slow, home(), no_ads, broken) is :read_failed
}
