import ./budget
import ./fetch
import ./samples { screen_of, visit_of }

// At 8 kbps, a byte takes a millisecond. The samples' heads take 10.
const slow = Link { kbps: 8, round_trip_ms: 100, max_parallel: 2 }

// The same visit again, with nothing modified.
fn unchanged(take visit: Visit) -> Visit {
  for edit request in visit.requests {
    content = request.reply.content() else continue
    request.reply = fetch.Reply { ..request.reply, body_bytes: 0, outcome: :not_modified(content) }
  }

  visit
}

fn savings_of(home: Screen, bodies: [(Str, Str)], max_fields: Positive = 10) -> Savings {
  first = visit_of(home, bodies)
  repeat = unchanged(first)
  verdict = budget.judge(slow, home, first, repeat)
  times = verdict.times() else panic("the screen loads")
  Study { link: slow, screen: home, first, repeat, times }.savings([home], max_fields)
}

fn outline(savings: Savings) -> List<Text> {
  savings.suggestions.map(
    one => "{one.change} {one.saving.first / 1000} {one.saving.repeat / 1000}"
  )
}

test "a request for each item is worth batching, and more so embedding" {
  home = screen_of([
    `{"name": "ids", "path": "/ids"}`,
    `{"name": "cards", "for_each": "ids[]", "path": "/c/{item}"}`,
  ])
  savings = savings_of(home, [("/ids", "[1,1,1,1]"), ("/c/1", "12345")])

  // The first visit takes 119 + 2 * 130 ms, and the repeat 110 + 2 * 120 ms.
  expect outline(savings) == ["embed(1, 0) 240 240", "one_response 240 240", "batch([1]) 130 130"]
}

test "fields are ranked by the wait that they cause, and not by their size" {
  home = screen_of([
    `{"name": "me", "path": "/me", "shows": []}`,
    `{"name": "ads", "path": "/ads/{me.id}", "shows": [], "optional": true}`,
  ])
  bodies: [(Str, Str)] = [
    ("/me", `{"id":1,"a":1,"bio":"0123456789"}`),
    ("/ads/1", `{"banner":"01234567890123456789012345678901234567890123456789"}`),
  ]
  savings = savings_of(home, bodies)
  expect savings.fields.map(one => (one.field.text(), one.json_bytes, one.saving)) == [
    ("bio", 19, Saving { first: 19_000, repeat: 0 }),
    ("a", 6, Saving { first: 6_000, repeat: 0 }),
    ("banner", 62, Saving { first: 0, repeat: 0 }),
  ]
  expect outline(savings) == ["trim(0) 25 0", "trim_all 25 0"]

  fewer = savings_of(home, bodies, max_fields: 1)
  expect fewer.fields.size == 2 and fewer.unlisted == 1 and fewer.suggestions == savings.suggestions
}

test "a field that only the repeat visit gets is listed, unless another screen uses it" {
  home = screen_of([`{"name": "me", "path": "/me", "shows": []}`])
  other = screen_of([`{"name": "me", "path": "/me", "shows": ["pin"]}`])
  first = visit_of(home, [("/me", `{"a":1}`)])
  repeat = visit_of(home, [("/me", `{"a":1,"news":2,"pin":3}`)])
  verdict = budget.judge(slow, home, first, repeat)
  times = verdict.times() else panic("the screen loads")
  savings = Study { link: slow, screen: home, first, repeat, times }.savings([home, other], 10)
  expect savings.fields.map(one => (one.field.text(), one.saving))
    == [("a", Saving { first: 5_000, repeat: 6_000 }), ("news", Saving { first: 0, repeat: 9_000 })]
  expect outline(savings) == ["trim(0) 5 15"]
}

test "reads that wait for the same thing can be batched" {
  home = screen_of([
    `{"name": "a", "path": "/x"}`,
    `{"name": "b", "path": "/x"}`,
    `{"name": "c", "path": "/x"}`,
  ])
  expect outline(savings_of(home, [("/x", "1")]))
    == ["batch([0, 1, 2]) 120 120", "one_response 120 120"]
}

data Sketch { first_need: u8?, second_need: u8?, is_list: Bool, is_optional: Bool }

test "whatever a screen's shape, one response takes one round trip" (sketches: List<Sketch>) {
  var reads: List<Text> = [`{"name": "r0", "path": "/x"}`], singles: List<Int> = [0]
  var required: List<Int> = [0]
  for sketch in sketches.first_items(6) {
    var path = "/x?", extra = ""
    if sketch.first_need is some(pick) { path.add("a=\{r{singles[Int(pick) % singles.size]}[0]}") }
    if sketch.second_need is some(pick) and sketch.is_list {
      path.add("&b=\{item}")
      extra = ", \"for_each\": \"r{required[Int(pick) % required.size]}[]\""
    }

    if not sketch.is_optional { required.push(reads.size) }
    if not sketch.is_optional and extra.is_empty() { singles.push(reads.size) }
    reads.push(
      "\{\"name\": \"r{reads.size}\", \"path\": \"{path}\", \"optional\": {sketch.is_optional}{extra}}"
    )
  }

  home = screen_of(reads.map(text => text[..]))
  first =
    visit_of(home, ["/x", "/x?", "/x?a=1", "/x?&b=1", "/x?a=1&b=1"].map(path => (path, "[1,1]")))
  verdict = budget.judge(slow, home, first, first)
  times = verdict.times() else panic("the screen loads")
  study = Study { link: slow, screen: home, first, repeat: first, times }
  droppable = List.filled(reads.size, Set<Field>())
  expect study.saving(List.filled(reads.size, Remedy {})) == Saving { first: 0, repeat: 0 }
  for suggestion in study.savings([home], 1).suggestions {
    expect suggestion.saving.first < times.first.time
  }

  if required.size == reads.size {
    expect study.time_with(first, study.remedies(:one_response, droppable))
      == (110 + 5 * first.requests.size) * 1000
  }
}
