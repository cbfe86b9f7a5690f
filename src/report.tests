import ./budget
import ./fetch { Reply }
import ./samples { Move, Resource, Shape, api, path_of, reply_of, screen_of, visit_of, visits_to }

// The numbers of milliseconds in this line, in order.
fn times_in(row: Str) -> List<Int> {
  words = row.replace(",", "").replace(")", "").words().map(word => Text(word))
  var times = List<Int>()
  for at in 1..words.size {
    if words[at] == "ms" {
      times.push(words[at - 1].to_int() else panic("a number comes first"))
    }
  }

  times
}

type Slots = Int where 1 <= it <= 3

test "the printed chain adds up to the printed time, which is over its budget just when it fails" (
  kbps: u8,
  round_trip_ms: u8,
  slots: Slots,
  padding: u8,
) {
  connection = Connection { kbps: Int(kbps) + 1, round_trip_ms, max_parallel: slots }
  home = screen_of([
    `{"name": "ids", "path": "/ids"}`,
    `{"name": "ads", "path": "/ads", "optional": true}`,
    `{"name": "cards", "for_each": "ids[]", "path": "/c/{item}"}`,
    `{"name": "banks", "for_each": "cards.bank", "path": "/b/{item}"}`,
  ])
  bank = "x".repeat(padding)
  visit = visit_of(home, [("/ids", "[1,1,1]"), ("/c/1", `{"bank":2}`), ("/b/2", bank)])
  verdict = budget.judge(connection, home, visit, visit)
  times = verdict.times() else panic("the screen loads")

  rows = of_visit("First", home, visit, times.first, home.budget).lines().map(row => times_in(row))
  [total, allowed] = rows[0] else panic("the first line has the time and the budget")
  expect rows[2..].map(row => row.size) == [3, 3, 3]
  expect rows[2..].sum(row => row.sum()) == total
  expect (total > allowed) == (verdict is :over_budget(_))

  // No budget of fewer whole milliseconds would do.
  expect (total - 1) * 1000 < times.first.time <= total * 1000
}

test "a saving is never overstated" {
  expect [1999, 0, -1].map(saving => ms(saving)) == ["1 ms", "0 ms", "-1 ms"]
}

test "an optional read's line ends with what it's counted as, whichever request broke off" {
  (is_optional, broken) = (each(false, true), each("/c/1", "/c/2", "neither"))
  home = screen_of([
    `{"name": "ids", "path": "/ids"}`,
    `{"name": "cards", "for_each": "ids[]", "path": "/c/{item}", ` + "\"optional\": {is_optional}}",
  ])
  missing = visit_of(home, [("/ids", "[1,2]")])
  cut = visit.perform(api, home, path => if path == "/ids" {
    reply_of("[1,2]")
  } else {
    Reply { is_counted_as_limit: path == broken, outcome: :failed("why") }
  })

  text = if each(false, true) { problems(home, cut, missing) } else { problems(home, missing, cut) }
  counted = if is_optional and broken != "neither" { " (counted as 16 MiB)" } else { "" }
  expect text.ends_with(" (and 1 more){counted}\n")
}

test "what comes from the cache is counted apart from the requests, and marked in the chain" {
  reads = [`{"name": "me", "path": "/me"}`, `{"name": "card", "path": "/c/{me.id}"}`]
  home = Screen { ..screen_of(reads), repeat_after_s: 60 }
  (first, repeat) = visits_to(home, (path, _) => Resource {
    body: `{"id":1}`,
    cache_control: if path == "/me" { "max-age=61" } else { "" },
  })

  verdict = budget.judge(Connection { kbps: 8, round_trip_ms: 100 }, home, first, repeat)
  times = verdict.times() else panic("the screen loads")
  expect of_visit("Repeat", home, repeat, times.repeat, 1s).lines() == [
    "  Repeat visit: 300 ms (budget 1,000 ms), 1 request (1 not modified), 1 from the cache, 200 bytes",
    "    chain  request   bytes  queued  round trip  transfer",
    "    me     /me      cached    0 ms        0 ms      0 ms",
    "    card   /c/1        200    0 ms      100 ms    200 ms",
  ]
}

// What a request gets: an error, or an object with this one member.
type Answer = failure | null | json(Shape)
type Answers = List<Answer> where it.size <= 3

fn body_of(answer: Answer) -> Text? {
  match answer {
    :failure => none
    :null => `{"a":null}`
    :json(shape) => "\{\"a\":{shape.json()}}"
  }
}

fn is_warned(home: Screen, first: Visit, repeat: Visit) -> Bool {
  of_screen(home, first, repeat, :read_failed).contains("Warning")
}

test "a read's responses on both visits get the warning that they would as items of one" (
  answers: [Answers; 2],
  shown: List<Move>,
) {
  name = "a" + path_of(shown)
  apart = screen_of([
    `{"name": "ids", "path": "/ids"}`,
    `{"name": "c", "for_each": "ids[]", "path": "/{item}", ` + "\"shows\": [\"{name}\"]}",
  ])
  visits = answers.map(own => visit.perform(api, apart, path => {
    at = path[1..].to_int() else return reply_of("{List.filled_by(own.size, id => id)}")
    reply_of(body_of(own[at]) else return Reply { outcome: :failed("status 500") })
  }))

  together = screen_of(["\{\"name\": \"c\", \"path\": \"/c\", \"shows\": [\"[].{name}\"]}"])
  items = (answers[0] + answers[1]).filter_map(answer => body_of(answer))
  whole = visit_of(together, [("/c", "[{items.join(",")}]")])
  expect is_warned(apart, visits[0], visits[1]) == is_warned(together, whole, whole)
}
