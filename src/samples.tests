// Screens and visits for the tests of other modules.
import codec
import sha256
import web
import ./caching { History }
import ./description
import ./fetch { Content, Reply, Server, Validators }
import ./field { Field, Step }
import ./screen { Screen }
import ./visit { Visit }

pub fn screen_of(reads: [Str]) -> Screen {
  source = `{"screens": [{"name": "home", "budget_ms": 900, "reads": [` + reads.join(",") + "]}]}"
  parsed = description.parse(source) catch e { panic("{e.message}") }
  parsed.screens[0]
}

pub const api = web.site("https://api.example")

pub fn server_at(url: Url) -> Server {
  (site, origin) = (web.site(url), web.origin_site(url)) catch _ { panic("it's an address") }
  Server { client: web.Client { site }, origin }
}

// Visits a server that has these bodies at these paths. Its headers take 10 bytes.
pub fn visit_of(screen: Screen, bodies: [(Str, Str)]) -> Visit {
  visit.perform(api, screen, path => {
    (_, body) = bodies.first_where(entry => entry.0 == path)
      else return Reply { head_bytes: 10, outcome: :failed("status 404") }
    reply_of(body)
  })
}

pub fn reply_of(body: Str) -> Reply {
  content = Content {
    wire_bytes: body.size,
    digest: sha256.sha256(body),
    document: fetch.parse_json(body),
    validators: Validators { etag: body },
  }

  Reply { head_bytes: 10, body_bytes: body.size, outcome: :downloaded(Frozen.of(content)) }
}

// What a server has at a path. Unless it `is_untagged`, its ETag is made from its body.
pub data Resource { body: Text, cache_control: Text = "", is_untagged: Bool = false }

// Every head is padded to 200 bytes, for a 304 too.
pub fn Resource.answer(self, if_none_match: Str?) -> web.SendResult {
  tag = codec.hex(sha256.sha256(@body))
  var headers: List<(Str, Str)> = [("cache-control", @cache_control)]
  if not @is_untagged { headers.push(("etag", tag)) }
  padding = "x".repeat(200 - web.Headers.of(headers + [("pad", "")]).head.size)
  headers.push(("pad", padding))
  if not @is_untagged and if_none_match == tag {
    web.reply(304, "", headers)
  } else {
    web.reply(200, @body, headers)
  }
}

// Makes both visits to a server, a request at a time. `serve` is given each path, and whether it's
// the repeat.
pub fn visits_to(screen: Screen, serve: fn(Str, Bool) -> Resource) -> (Visit, Visit) {
  first = visit.follow(api, screen, (_, paths) => {
    paths.map(path => ask(screen, path, none, serve(path, false)))
  })

  cache = first.cache()
  repeat = visit.follow(api, screen, (_, paths) => {
    paths.map(path => ask(screen, path, cache.get(path), serve(path, true)))
  })

  (first, repeat)
}

fn ask(screen: Screen, path: Str, cached: Frozen<Content>?, resource: Resource) -> Reply {
  tag = cached?.validators.etag
  with web.Http = web.FakeHttp { replies: [resource.answer(tag)] } {
    server = server_at("https://api.example")
    fetch.get_again(server, path, cached, screen.repeat_after_s)
  }
}

pub fn history_of(first: Visit, repeat: Visit) -> History {
  var history = History {}
  history.record(first)
  history.record(repeat)
  history
}

// With so few names, generated fields often meet the generated JSON.
pub type Name = a | b
pub type Shape = number(u8) | list(List<Shape>) | object(a: Shape?, b: Shape?)
pub type Move = member(Name) | items | first

pub fn Shape.json(self) -> Text {
  match self {
    :number(n) => "{n}"
    :list(items) => "[{items.map(item => item.json()).join(",")}]"
    :object(a, b) => {
      members = [a.map(value => `"a":` + value.json()), b.map(value => `"b":` + value.json())]
      "\{{members.filter_map(member => member).join(",")}}"
    }
  }
}

pub fn without(shape: Shape, steps: [Step]) -> Shape {
  match (shape, steps) {
    (:list(items), [:items, ..]) => :list(items.map(item => without(item, steps[1..])))
    (:object(_, b), [:member("a")]) => :object(none, b)
    (:object(a, _), [:member("b")]) => :object(a, none)
    (:object(some(a), b), [:member("a"), ..]) => :object(without(a, steps[1..]), b)
    (:object(a, some(b)), [:member("b"), ..]) => :object(a, without(b, steps[1..]))
    else => shape
  }
}

pub fn values_at(wanted: Field, body: Str) -> List<Text>? {
  document = fetch.parse_json(body) else panic("it's JSON")
  (try wanted.find(document.root())).map(node => node.json())
}

// Returns the rest of a field's name, such as `.a[].b`.
pub fn path_of(moves: [Move]) -> Text {
  moves.first_items(3)
    .map(move => match move {
      :member(name) => ".{name.name}"
      :items => "[]"
      :first => "[0]"
    })
    .join("")
}

// Whether a message has a name from the code, such as `max_output` or `Request.timeout`.
pub fn names_code(message: Str) -> Bool {
  message.replace("SCREENS_TOKEN", "").words().any(word => {
    word.has('_') or word.split('.').list()[1..].any(rest => rest.get(0) is some('a'..='z'))
  })
}
