// Screens and visits for the tests of other modules.
import ./description
import ./fetch { Content, Reply }
import ./screen { Screen }
import ./visit { Visit }

pub fn screen_of(reads: [Str]) -> Screen {
  source = `{"screens": [{"name": "home", "budget_ms": 900, "reads": [` + reads.join(",") + "]}]}"
  parsed = description.parse(source) catch e { panic("{e.message}") }
  parsed.screens[0]
}

// Visits a server that has these bodies at these paths. Its headers take 10 bytes.
pub fn visit_of(screen: Screen, bodies: [(Str, Str)]) -> Visit {
  visit.perform(screen, path => {
    (_, body) = bodies.first_where(entry => entry.0 == path)
      else return Reply { head_bytes: 10, outcome: :failed("status 404") }
    reply_of(body)
  })
}

pub fn reply_of(body: Str) -> Reply {
  content = Content { wire_bytes: body.size, document: fetch.parse_json(body) }
  Reply { head_bytes: 10, body_bytes: body.size, outcome: :downloaded(Frozen.of(content)) }
}
