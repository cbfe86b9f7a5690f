import ./samples {
  Move, Resource, Shape, api, path_of, reply_of, screen_of, server_at, visit_of, visits_to,
}

const me = `{"name": "me", "path": "/me"}`
const cards = `{"name": "cards", "for_each": "me.cards[]", "path": "/c/{item.id}?in={me.region}"}`
const banks = `{"name": "banks", "for_each": "cards.bank", "path": "/b/{item}"}`

fn outline(visit: Visit) -> List<Text> {
  visit.requests.map(request => "{request.path} {request.needs}")
}

test "values feed later requests, which need the responses that they came from" {
  visit = visit_of(screen_of([me, cards, banks]), [
    ("/me", `{"region": "", "cards": [{"id": 12345678901234567890}, {"id": "a/b é&"}]}`),
    ("/c/12345678901234567890?in=", `{"bank": null}`),
    ("/c/a%2Fb%20%C3%A9%26?in=", `{"bank": true}`),
    ("/b/true", "a picture"),
  ])
  expect outline(visit)
    == ["/me []", "/c/12345678901234567890?in= [0]", "/c/a%2Fb%20%C3%A9%26?in= [0]", "/b/true [2]"]
  for position in 0..3 { expect visit.problems(position) == [] }
}

test "a request can need several reads" {
  both = `{"name": "both", "path": "/{rates[1]}/{me.id}"}`
  visit = visit_of(screen_of([me, `{"name": "rates", "path": "/rates"}`, both]), [
    ("/me", `{"id": 1}`),
    ("/rates", `["KES", "UGX"]`),
  ])
  expect outline(visit) == ["/me []", "/rates []", "/UGX/1 [1, 0]"]
}

test "an empty list makes no requests, and isn't a failure" {
  visit = visit_of(screen_of([me, cards, banks]), [("/me", `{"cards": []}`)])
  expect outline(visit) == ["/me []"] and visit.unmade == []
}

test "with once_per_path, the first item that gives a path asks for it, for all later reads" {
  home = screen_of([
    me,
    `{"name": "cards", "for_each": "me.cards[]", "path": "/c/{item}"}`,
    `{"name": "banks", "for_each": "cards.bank", "path": "/b/{item}", "once_per_path": true}`,
    `{"name": "logos", "for_each": "banks.logo", "path": "/l/{item}", "once_per_path": false}`,
  ])
  visit = visit_of(home, [
    ("/me", `{"cards": [1, 2, 3]}`),
    ("/c/1", `{"bank": 5}`),
    ("/c/2", `{"bank": "5"}`),
    ("/c/3", `{"bank": 6}`),
    ("/b/5", `{"logo": 9}`),
    ("/b/6", `{"logo": 9}`),
  ])
  expect outline(visit)[4..] == ["/b/5 [1]", "/b/6 [3]", "/l/9 [4]", "/l/9 [5]"]
}

table Broken  | body: Str                                | reason: Str {
  no_list     | `{"region": 1}`                          | "/me has no cards[]"
  no_id       | `{"region": 1, "cards": [{}]}`           | "an item from /me has no id"
  null_region | `{"region": null, "cards": [{"id": 1}]}` | "/me has no region"
  empty_id    | `{"region": 1, "cards": [{"id": ""}]}`   | "the id of an item from /me is empty"
  list        | `{"region": [], "cards": [{"id": 1}]}`   | "the region of /me isn't a string, a number or a boolean"
  html        | "<html>"                                 | "it needs me, which failed"
}

test "a request isn't made without its values, nor are those that follow it" {
  broken = each(Broken.all)
  visit = visit_of(screen_of([me, cards, banks]), [("/me", broken.body)])
  expect outline(visit) == ["/me []"]
  expect visit.problems(1) == [broken.reason]
  expect visit.problems(2) == ["it needs cards, which failed"]
}

test "when one item fails, the others' chains go on, and the reads have failed" {
  visit = visit_of(screen_of([me, cards, banks]), [
    ("/me", `{"region": 1, "cards": [{"id": 1}, {"id": 2}]}`),
    ("/c/2?in=1", `{"bank": 5}`),
    ("/b/5", ""),
  ])
  expect outline(visit) == ["/me []", "/c/1?in=1 [0]", "/c/2?in=1 [0]", "/b/5 [2]"]
  expect visit.problems(1) == ["GET /c/1?in=1: status 404"]
  expect visit.problems(2) == ["it needs cards, which failed"]
}

test "a list that's been replaced by something else fails its read, even among good ones" {
  home = screen_of([me, `{"name": "cards", "for_each": "me.banks[].cards[]", "path": "/c/{item}"}`])
  body = `{"banks": [{"cards": [1]}, {"cards": {"error": "down"}}]}`
  visit = visit_of(home, [("/me", body), ("/c/1", "")])
  expect visit.problems(1) == ["part of the banks[].cards[] of /me has another shape"]
}

// What an app's own loops would reach, or none if they'd meet a value of the wrong kind.
fn reached(shape: Shape, moves: [Move]) -> List<Shape>? {
  move = moves.first() else return [shape]
  inside: List<Shape> = match (shape, move) {
    (:list(items), :items) => items
    (:list(items), :first) => items.first_items(1)
    (:object(a, b), :member(name)) => [if name is :a { a } else { b }].filter_map(value => value)
    else => return none
  }

  var values = List<Shape>()
  for value in inside { values.append(try reached(value, moves[1..])) }
  values
}

test "for_each makes the requests that an app would, or else fails" (
  shapes: List<Shape>,
  drawn: [Move; 2],
) {
  moves = [Move.items] + drawn[..each(0..=2)]
  home =
    screen_of([me, `{"name": "c", "path": "/c/{item}", "for_each": "me` + path_of(moves) + `"}`])
  body = Shape.list(shapes)
  visit = perform(api, home, _ => reply_of(body.json()))
  expected = reached(body, moves)
  if visit.problems(1).is_empty() {
    expect expected.map(values => values.map(value => "/c/{value.json()}"))
      == visit.requests[1..].map(request => request.path)
  } else if expected is some(values) {
    expect values.is_empty() or values.any(value => value is not :number(_))
  }
}

test "a shown field isn't said to be lacking if any item has it" {
  visit = visit_of(screen_of([me]), [("/me", `[{"payee": "p1"}, {"payee": {"id": 2}}]`)])
  expect not lacks(visit, visit, 0, Field { steps: [:items, :member("payee"), :member("id")] })
  expect lacks(visit, visit, 0, Field { steps: [:items, :member("payee"), :items] })
}

test "each request keeps its own reply, in whatever order they come" (delays_ms: [u8; 6]) {
  home = screen_of([
    `{"name": "ids", "path": "/ids"}`,
    `{"name": "cards", "for_each": "ids[]", "path": "/c/{item}"}`,
    banks,
  ])
  visit = perform(api, home, path => {
    var body: Text = "[0,1,2,3,4,5]"
    if path.strip_prefix("/c/")?.to_int() is some(id) {
      _ = tasks.sleep(Duration.from_ms(delays_ms[id]))
      body = "\{\"bank\": {10 + id}}"
    }

    reply_of(body)
  })

  expect outline(visit)[7..] == List.filled_by(6, id => "/b/{10 + id} [{1 + id}]")
}

test "a response whose fields are shown has to be JSON" {
  visit = visit_of(screen_of([`{"name": "me", "path": "/me", "shows": ["a"]}`]), [("/me", "<p>")])
  expect visit.problems(0) == ["GET /me: the response isn't JSON"]
}

// Whether these moves start at a member that the object has.
fn starts_in(a: Shape?, b: Shape?, moves: [Move]) -> Bool {
  moves.first() is some(:member(name)) and (if name is :a { a } else { b }) is not none
}

test "a read fails just when it gets an object with members, and none that the screen wants" (
  body: Shape,
  shown: List<Move>,
  fed: List<Move>,
) {
  field = path_of(shown).trim_prefix(".")
  home = screen_of([
    "\{\"name\": \"me\", \"path\": \"/me\", \"shows\": [\"{field}\"]}",
    `{"name": "c", "path": "/c/{item}", "for_each": "me` + path_of(fed) + `"}`,
  ])
  is_error = not shown.is_empty()
    and body is :object(a, b)
    and body != :object(none, none)
    and not starts_in(a, b, shown)
    and not starts_in(a, b, fed)
  expect visit_of(home, [("/me", body.json())]).problems(0).is_empty() == not is_error
}

test "a repeat visit follows the values that it gets, and only checks what it has seen" {
  var http = web.FakeHttp {
    replies: [
      web.reply(200, `{"id": 1}`, [("etag", "me-1")]),
      web.reply(200, `{"id": 1}`, [("etag", "card-1")]),
      web.reply(200, "", [("etag", "bank-1")]),
      web.reply(304),
      web.reply(200, `{"id": 2}`, [("etag", "card-2")]),
      web.reply(200, ""),
    ],
  }

  home = screen_of([
    me,
    `{"name": "card", "path": "/c/{me.id}"}`,
    `{"name": "bank", "path": "/b/{card.id}"}`,
  ])
  with web.Http = edit http {
    (_, repeat) = first_and_repeat(server_at("https://api.example"), home)
    expect outline(repeat) == ["/me []", "/c/1 [0]", "/b/2 [1]"]
  }

  expect http.sent.map(sent => sent.header("if-none-match"))
    == [none, none, none, "me-1", "card-1", none]
}

test "a repeat doesn't ask for a path whose last copy is fresh, and follows its values" {
  (wait, last, asked): (Int?, Str, Size) =
    each((59, "max-age=60", 0), (59, "no-store", 2), (60, "max-age=60", 3), (none, "max-age=60", 3))
  var http = web.FakeHttp {
    replies: [
      web.reply(200, `{"id": 1}`, [("cache-control", "max-age=60")]),
      web.reply(200, "", [("cache-control", "max-age=60")]),
      web.reply(200, "", [("cache-control", last)]),
    ] + List.filled(3, web.reply(200, `{"id": 1}`)),
  }

  reads = [me, `{"name": "a", "path": "/c/{me.id}"}`, `{"name": "b", "path": "/c/1"}`]
  home = Screen { ..screen_of(reads), repeat_after_s: wait }
  with web.Http = edit http {
    (first, repeat) = first_and_repeat(server_at("https://api.example"), home)
    expect outline(repeat) == ["/me []", "/c/1 [0]", "/c/1 []"]
    expect not first.requests.any(request => request.reply.is_from_cache)
    expect repeat.requests.count(request => not request.reply.is_from_cache) == asked
  }

  expect http.sent.size == 3 + asked
}

test "a response from the cache is checked like any other" {
  reads = [me, `{"name": "named", "path": "/me", "shows": ["name"]}`]
  home = Screen { ..screen_of(reads), repeat_after_s: 0 }
  (_, repeat) = visits_to(home, (_, _) => Resource { body: "<p>", cache_control: "max-age=1" })
  expect repeat.problems(0) == [] and repeat.problems(1) == ["GET /me: the response isn't JSON"]
  expect repeat.requests.all(request => request.reply.is_from_cache)
}

const photo = `{"name": "photo", "path": "{me.photo}"}`

test "a link needs the response that holds it, and can feed later reads" {
  home = screen_of([
    me,
    `{"name": "pages", "for_each": "me.pages[]", "path": "{item.href}", "shows": ["owner"]}`,
    `{"name": "owners", "for_each": "pages.owner", "path": "{item}", "once_per_path": true}`,
    `{"name": "files", "for_each": "pages.owner", "path": "/files/{item}"}`,
  ])
  visit = visit_of(home, [
    ("/me", `{"pages": [{"href": "/p?n=1"}, {"href": "/p?n=2"}]}`),
    ("/p?n=1", `{"owner": "/o/é"}`),
    ("/p?n=2", `{"owner": "/o/%C3%A9#a"}`),
  ])
  expect outline(visit)[1..] == [
    "/p?n=1 [0]",
    "/p?n=2 [0]",
    "/o/%C3%A9 [1]",
    "/files/%2Fo%2F%C3%A9 [1]",
    "/files/%2Fo%2F%25C3%25A9%23a [2]",
  ]
}

test "a link that can't be followed makes no request, and the response that gave it is named" {
  (value, reason): (Str, Str) = each(
    ("null", "/me has no photo"),
    ("true", "the photo of /me isn't a link that begins with /, http:// or https://"),
    (`["/a"]`, "the photo of /me isn't a link that begins with /, http:// or https://"),
    (`"/%252e%252e/a"`, "the photo of /me is a link that can't be asked for as it's written"),
  )
  visit = visit_of(screen_of([me, photo]), [("/me", "\{\"photo\": {value}}")])
  expect outline(visit) == ["/me []"] and visit.problems(1) == [reason]
}

test "links to another server fail their read for one reason, and the reads that need it too" {
  home = screen_of([
    me,
    `{"name": "pages", "for_each": "me[]", "path": "{item}"}`,
    `{"name": "owners", "for_each": "pages.owner", "path": "/o/{item}"}`,
  ])
  visit = visit_of(home, [("/me", `["/gone", "https://cdn.example/a", "https://cdn.example/b"]`)])
  expect visit.problems(1) == [
    "the value of an item from /me is a link to another server than --server",
    "GET /gone: status 404",
  ]
  expect visit.problems(2) == ["it needs pages, which failed"]
}

test "what's wrong with a read's links is listed in their order, wherever they point" {
  home = screen_of([me, `{"name": "logos", "for_each": "me[]", "path": "{item}"}`])
  (cdn, relative) = (`"https://cdn.example/a"`, `"a.png"`)
  away = "the value of an item from /me is a link to another server than --server"
  no_link = "the value of an item from /me isn't a link that begins with /, http:// or https://"
  (links, reasons): (List<Str>, List<Str>) =
    each(([cdn, relative, cdn], [away, no_link]), ([relative, cdn, relative], [no_link, away]))
  visit = visit_of(home, [("/me", "[\"/gone\", {links.join(",")}]")])
  expect visit.problems(1) == (reasons + ["GET /gone: status 404"]).map(reason => Text(reason))
}

test "each response that holds a link to another server is named, even if they share a request" {
  home = screen_of([
    me,
    `{"name": "pages", "for_each": "me[]", "path": "/p/{item}"}`,
    `{"name": "logos", "for_each": "pages[]", "path": "{item}", "once_per_path": true}`,
  ])
  cdn = `["https://cdn.example/a"]`
  visit = visit_of(home, [("/me", "[1,2,3]"), ("/p/1", cdn), ("/p/2", "\{}"), ("/p/3", cdn)])
  expect outline(visit)[4..] == ["https://cdn.example:443/a [1]"]
  expect visit.problems(2) == [
    "the value of an item from /p/1 is a link to another server than --server",
    "/p/2 has no []",
    "the value of an item from /p/3 is a link to another server than --server",
  ]
}

test "one item's bad link fails the read, and the others are still followed" {
  home = screen_of([me, `{"name": "logos", "for_each": "me[]", "path": "{item.logo}"}`])
  visit = visit_of(home, [("/me", `[{"logo": "1.png"}, {"logo": "/2.png"}]`), ("/2.png", "")])
  expect outline(visit) == ["/me []", "/2.png [0]"]
  expect visit.problems(1) is [reason] and reason.starts_with("the logo of an item from /me isn't")
}

// Links with the same `address` lead to one place, and the last two lead nowhere.
table Logo     | link: Str                           | address: Str? | bytes: Size {
  here         | `"/1.png"`                          | "here"        | 203
  cdn          | `"https://cdn.example/1.png"`       | "cdn"         | 16 << 20
  respelled    | `"HTTPS://CDN.example:443/1.png#a"` | "cdn"         | 16 << 20
  no_scheme    | `"//me@cdn.example/a/../1.png"`     | "cdn"         | 16 << 20
  other_query  | `"https://cdn.example/1.png?a"`     | "query"       | 16 << 20
  other_scheme | `"http://api.example/1.png"`        | "scheme"      | 16 << 20
  other_port   | `"https://api.example:80/1.png"`    | "port"        | 16 << 20
  relative     | `"1.png"`                           | none          | 0
  number       | "7"                                 | none          | 0
}

type Logos = List<Logo> where it.size <= 6

test "each link that a phone would follow is a request, of 16 MiB if it's to another server" (
  lists: [Logos; 2],
  is_once: Bool,
) {
  home = screen_of([
    me,
    `{"name": "logos", "for_each": "me[]", "path": "{item}", "optional": true, `
      + "\"once_per_path\": {is_once}}",
  ])
  (first, repeat) = visits_to(home, (path, is_repeat) => {
    expect path is "/me" | "/1.png"
    links = lists[if is_repeat { 1 } else { 0 }].map(logo => logo.link)
    body: Text = if path == "/me" { "[{links.join(",")}]" } else { "GIF" }
    Resource { body, is_untagged: true }
  })

  for at, visit in [first, repeat] {
    var followed = List<Logo>()
    for logo in lists[at] {
      is_asked_for = is_once and followed.any(earlier => earlier.address == logo.address)
      if logo.address is not none and not is_asked_for { followed.push(logo) }
    }

    requests = visit.requests[1..]
    expect requests.map(request => request.reply.head_bytes + request.reply.body_bytes)
      == followed.map(logo => Int(logo.bytes))
    expect requests.all(request => request.needs == [0])
    expect visit.is_counted_as_limit(1) == followed.any(logo => logo is not :here)
  }
}
