import ./samples { Move, Shape, path_of, screen_of, values_at, without }
import ./unused { content_of, me, profile, unused_in }

test "a trimmed size leaves out those fields alone, and keeps the server's spacing" {
  dropped = Set.of(unused_in([screen_of([me])], profile).keys())
  trimmed = `{"name":{"first":"A"}}`.size
  expect size_without(content_of(profile), dropped) == trimmed
  expect size_without(content_of(profile + " ".repeat(100)), dropped) == trimmed + 100
  expect size_without(content_of("a picture"), dropped) == 9
}

test "dropping a field doesn't save the spacing or the escapes of those that stay" {
  kept = each(`"name":{"first":"\u1230\u120b\u121d"}`, `"name": {    "first":    "A"    }`)
  body = "\{{kept},\"photo\":\"{"x".repeat(100)}\"}"
  dropped = Set.of(unused_in([screen_of([me])], body).keys())
  expect size_without(content_of(body), dropped) == "\{{kept}}".size
}

test "text that compresses well saves little" {
  body = `{"name":{"first":"A"},"padding":"` + "x".repeat(10_000) + `"}`
  packed = Content { ..content_of(body), wire_bytes: gzip.compress(body).size, is_gzipped: true }
  dropped = Set.of(unused_in([screen_of([me])], body).keys())
  expect size_without(packed, dropped) == gzip.compress(`{"name":{"first":"A"}}`).size
}

test "JSON that's very deep, or repeats a name, is measured" {
  body = `{"id":1,"id":2,"name":` + "[".repeat(500) + "]".repeat(500) + "}"
  unused = unused_in([screen_of([me])], body)
  expect unused.values() == [14]
  expect size_without(content_of(body), Set.of(unused.keys())) == body.size - 14
}

test "trimming never changes a value that feeds a request" (shape: Shape, moves: List<Move>) {
  path = path_of(moves)
  home = screen_of([
    `{"name": "me", "path": "/me", "shows": []}`,
    `{"name": "next", "path": "/next/{item}", "for_each": "me` + path + `"}`,
  ])
  body = shape.json()
  document = fetch.parse_json(body) else panic("it's JSON")
  trimmed = text_without(document.root(), Set.of(unused_in([home], body).keys()))
  wanted = home.reads[1].inputs()[0].field
  expect values_at(wanted, trimmed) == values_at(wanted, body)
}

// The ways that servers write the same values. `indent` is added at each level, after `line_end`.
table Style | space: Str | comma: Str | line_end: Str | indent: Str {
  compact   | ""         | ","        | ""            | ""
  spaced    | " "        | ", "       | ""            | ""
  indented  | " "        | ","        | "\n"          | "    "
  tabbed    | " "        | ","        | "\r\n"        | "\t"
}

// An odd number is written as a string, and the name b with an escape.
fn written(shape: Shape, style: Style, depth: Size = 0) -> Text {
  (open, close, parts): (Str, Str, List<Text>) = match shape {
    :number(n) => return if n % 2 == 0 { "{n}.0e0" } else { `"\u00e9 \"}], \\"` }
    :list(items) => ("[", "]", items.map(item => written(item, style, depth + 1)))
    :object(a, b) => (
      "\{",
      "}",
      [(`"a"`, a), (`"\u0062"`, b)].filter_map(((name, value)) => {
        "{name}:{style.space}{written(try value, style, depth + 1)}"
      }),
    )
  }

  if parts.is_empty() { return "{open}{close}" }
  margin = style.line_end + style.indent.repeat(depth)
  "{open}{parts.map(part => margin + style.indent + part).join(style.comma)}{margin}{close}"
}

fn size_sent(body: Str, is_gzipped: Bool) -> Size {
  if is_gzipped { gzip.compress(body).size } else { body.size }
}

test "however a server writes its JSON, a trimmed size is what it would send" (
  shape: Shape,
  style: Style,
  shown: List<Move>,
  is_gzipped: Bool,
) {
  home = screen_of([`{"name": "me", "path": "/me", "shows": ["a` + path_of(shown) + `"]}`])
  whole = Shape.object(shape, shape)
  body = written(whole, style)
  content = Content { ..content_of(body), wire_bytes: size_sent(body, is_gzipped), is_gzipped }
  found = unused_in([home], body).keys()
  for dropped in found.map(name => copy [name][..]) + [found] {
    var trimmed = whole
    for name in dropped { trimmed = without(trimmed, name.steps) }
    expect size_without(content, Set.of(dropped))
      == min(size_sent(written(trimmed, style), is_gzipped), content.wire_bytes)
  }
}

const odd_json = ` { "a\"\\" : [ ] , "id":[[1 ,null],{ }],"\ud83d":"\ud83d", "name" :{"é":-1E+2}} `

test "odd JSON is still JSON once it's trimmed, and the same if nothing is" (at: u8, byte: u8) {
  var body = copy odd_json.bytes
  if each(false, true) { body[Int(at) % body.size] = byte }
  document = fetch.parse_json(body) else return
  dropped = Set.of(unused_in([screen_of([me])], body.utf8_lossy()).keys())
  expect fetch.parse_json(text_without(document.root(), dropped)) is not none
  expect text_without(document.root(), Set()).bytes == body.trim()
}

test "JSON is kept as it's written, even below the depth that's parsed" {
  depth = each(97..103)
  inside = each(` "\u00e9" `, ` null , 1.0 `, ` { "a" : "\u00e9" } `)
  body = "[ ".repeat(depth) + inside + " ]".repeat(depth)
  document = fetch.parse_json(body) else panic("it's JSON")
  expect text_without(document.root(), Set()) == body
}
