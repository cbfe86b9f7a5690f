import ./samples { Resource, history_of, screen_of, visits_to }

fn home() -> Screen {
  reads = [
    `{"name": "ids", "path": "/ids"}`,
    `{"name": "logos", "for_each": "ids[]", "path": "/l/{item}", "optional": true}`,
  ]
  Screen { ..screen_of(reads), repeat_after_s: 60 }
}

// The lists are the ids on each visit, and the logos are served in this order.
fn visits(earlier: Str, later: Str, logos: [Resource]) -> (Visit, Visit) {
  var served = 0
  visits_to(home(), (path, is_repeat) => {
    if path == "/ids" {
      return Resource { body: if is_repeat { later } else { earlier } }
    }

    served += 1
    logos[served - 1]
  })
}

fn is_suggested(earlier: Str, later: Str, logos: [Resource]) -> Bool {
  (first, repeat) = visits(earlier, later, logos)
  may_suggest(home(), first, repeat, 1, history_of(first, repeat))
}

test "a picture may be cached just if its body stays the same, with or without an ETag" {
  (is_untagged, later) = (each(false, true), each("GIF-a", "GIF-b"))
  logos = ["GIF-a", later].map(body => Resource { body, is_untagged })
  expect is_suggested("[1]", "[1]", logos) == (later == "GIF-a")
}

test "it isn't suggested if either visit's response forbids it, even a 304" {
  plain = Resource { body: "GIF" }
  forbidding = Resource { ..plain, cache_control: each("no-store", "no-cache") }
  expect not is_suggested("[1]", "[1]", each([plain, forbidding], [forbidding, plain]))

  // A path that's new would still be asked for.
  expect is_suggested("[1]", "[1,2]", [plain, plain, forbidding])
}

test "it isn't suggested if a path changed within a visit" {
  (earlier, later, bodies): (Str, Str, List<Str>) = each(
    ("[1,1]", "[1]", ["a", "b", "b"]),
    ("[1,2,2]", "[1]", ["a", "a", "b", "a"]),
    ("[1]", "[1,2,2]", ["a", "a", "a", "b"]),
  )
  expect not is_suggested(earlier, later, bodies.map(body => Resource { body }))
}

test "it isn't suggested if a response that would be cached failed" {
  var (first, repeat) = visits("[1]", "[1,2]", List.filled(3, Resource { body: "GIF" }))
  failed = each(1, 2)
  repeat.requests[failed].reply.outcome = :failed("status 500")
  expect may_suggest(home(), first, repeat, 1, history_of(first, repeat)) == (failed == 2)
}

test "only the read's own responses are taken as fresh, and not a path that's new" {
  (first, repeat) = visits("[1]", "[2,1]", List.filled(3, Resource { body: "GIF" }))
  expect transfers_if_fresh(home(), first, repeat, 1).map(one => one.is_cached)
    == [false, false, true]
}
