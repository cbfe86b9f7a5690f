import ./samples { names_code }

fn with_reads(reads: Str) -> Text {
  `{"screens": [{"name": "home", "budget_ms": 900, "reads": [` + reads + "]}]}"
}

fn complaint(source: Str) -> Text {
  _ = parse(source) catch e { return e.message }
  "accepted"
}

const me = `{"name": "me", "path": "/me", "shows": ["name"]}`
const cards = `{"name": "cards", "for_each": "me.cards[]", "path": "/c/{item.id}?in={me.region}"}`

test "a description becomes reads that name their inputs" {
  parsed = parse(with_reads("{me}, {cards}"))
  expect parsed.connection == Connection { kbps: 400, round_trip_ms: 400, max_parallel: 6 }
  [home] = parsed.screens else panic("there's one screen")
  expect home.budget == 900ms and home.repeat_budget == 900ms
  expect home.reads.map(one => one.shows) == [[parse_field("name")], [Field {}]]
  expect home.reads[1].inputs().map(input => "{input.source} {input.field.text()}")
    == ["0 cards[].id", "0 region"]
}

table Flaw       | members: Str                           | complaint: Str {
  unknown_read   | `"path": "/{you.id}"`                  | "no read above it is named you"
  itself         | `"path": "/{x.id}"`                    | "no read above it is named x"
  no_name        | `"path": "/{}"`                        | `{} doesn't start with a read's name`
  list           | `"path": "/{me.ids[]}"`                | `{me.ids[]} stands for several values`
  many_responses | `"path": "/{cards.id}"`                | `{cards.id} stands for several values`
  no_list        | `"path": "/{item}"`                    | "for_each and an"
  no_item        | `"path": "/a", "for_each": "me.ids[]"` | "for_each and an"
  needs_optional | `"path": "/{ads.id}"`                  | "it's required, so it can't need the optional read ads"
  unclosed       | `"path": "/{me.id"`                    | "its path lacks a }"
  space          | `"path": "/a b"`                       | "its path has a character"
  fragment       | `"path": "/a#b"`                       | "its path has a character"
  other_host     | `"path": "//evil.example/a"`           | "its path has to start with one /"
  whole_url      | `"path": "http://evil.example/"`       | "its path has to start with one /"
  value_first    | `"path": "{me.link}?size=2"`           | "its path has to start with one /"
  two_values     | `"path": "{me.link}{me.id}"`           | "its path has to start with one /"
  many_links     | `"path": "{me.photos[]}"`              | `{me.photos[]} stands for several values, so go through them with for_each`
  optional_link  | `"path": "{ads.link}"`                 | "it's required, so it can't need the optional read ads"
  climbs         | `"path": "/a/../b"`                    | "its path has to start with one /"
  bad_field      | `"path": "/a", "shows": ["a..b"]`      | "a..b isn't a field"
}

test "a read that makes no sense is refused, by name" {
  flaw = each(Flaw.all)
  ads = `{"name": "ads", "path": "/ads", "optional": true}`
  expect complaint(with_reads("{me}, {cards}, {ads}, \{\"name\": \"x\", {flaw.members}}"))
    .starts_with("screen home: read x: {flaw.complaint}")
}

test "once_per_path has to be true or false, on a read with for_each" {
  flawed = each(
    cards.replace(`"path"`, "\"once_per_path\": {each(`"yes"`, "1", "null")}, \"path\""),
    "\{\"name\": \"x\", \"path\": \"/x\", \"once_per_path\": {each(true, false)}}",
  )
  expect complaint(with_reads("{me}, {flawed}")).contains("once_per_path")
}

// The description has these keys at its top, and its screen has those.
fn with_keys(top: Str, own: Str) -> Text {
  "\{{top}" + with_reads(me)[1..].replace(`"budget_ms"`, own + `"budget_ms"`)
}

test "a screen's own repeat_after_s takes the place of the description's" {
  (none_set, long, zero) = ("", `"repeat_after_s": 9000000000, `, `"repeat_after_s": 0, `)
  (top, own, wait): (Str, Str, Int?) = each(
    (none_set, none_set, none),
    (long, none_set, 9_000_000_000),
    (none_set, zero, 0),
    (long, zero, 0),
  )
  expect parse(with_keys(top, own)).screens[0].repeat_after_s == wait
}

test "repeat_after_s has to be a whole number of seconds, wherever it's given" {
  bad = "\"repeat_after_s\": {each("-1", "1.5", `"60"`, "true", "null", "1e99")}, "
  (top, own) = each((bad, ""), ("", bad), (bad, `"repeat_after_s": 0, `))
  expect complaint(with_keys(top, own)).contains("repeat_after_s")
}

test "names are distinct, and there's something to wait for" {
  expect complaint(with_reads("{me}, {me}")) == "screen home: read me: that name is taken"
  expect complaint(with_reads(`{"name": "item", "path": "/"}`)).contains("kept for the items")
  expect complaint(with_reads("")) == "screen home: it has no required read"
  expect complaint(`{"screens": []}`) == "there are no screens"
  home = `{"name": "home", "budget_ms": 1, "reads": [` + me + "]}"
  expect complaint("\{\"screens\": [{home}, {home}]}") == "two screens are named home"
}

test "a misspelled key or an impossible connection is refused" {
  expect complaint(with_reads(`{"name": "a", "path": "/", "show": []}`)).contains("show")
  expect complaint(`{"link": {"kbps": 0}, "screens": []}`).contains("must be at least 1")
}

test "headers can't carry credentials or change what's measured" {
  name = each("Authorization", "If-None-Match", "range", "Accept-Encoding", "host", "a b")
  source = "\{\"headers\": \{\"{name}\": \"x\"}, {with_reads(me)[1..]}"
  expect complaint(source).starts_with("header {name}: ")
}

table Header    | spelling: Str         | advice: Str {
  authorization | "authorization"       | "SCREENS_TOKEN"
  proxy         | "proxy-authorization" | "SCREENS_TOKEN"
  punctuated    | "proxy_authorization" | "SCREENS_TOKEN"
  cookie        | "cookie"              | "SCREENS_TOKEN"
  dpop          | "dpop"                | "SCREENS_TOKEN"
  host          | "host"                | "--server"
  spaced        | "a b"                 | "its name"
}

test "a refused header gets the user's own words, whatever its case and its value" (
  header: Header,
  capitals: Size,
  value: Text,
) {
  at = capitals % (header.spelling.size + 1)
  name = header.spelling[..at].upper_ascii() + header.spelling[at..]
  source = "\{\"headers\": \{\"{name}\": {json.quote("secret{value}")}}, {with_reads(me)[1..]}"
  expect complaint(source).strip_prefix("header {name}: ") is some(advice)
    and advice.contains(header.advice)
    and not advice.contains("secret")
    and not names_code(advice)
}

test "a damaged description is refused or read, without a panic" (position: u16, new_byte: u8) {
  var source = copy with_reads("{me}, {cards}").bytes
  source[Int(position) % source.size] = new_byte
  parsed = parse(source) catch _ { return }
  expect parsed.screens.size == 1
}
