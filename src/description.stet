// Reads the file in which developers describe their screens, and refuses one that makes no sense.
import json { Json }
import web
import ./endpoint
import ./field { Field }
import ./freshness { Seconds }
import ./connection { Connection }
import ./screen { Input, Piece, Read, Screen }

pub data Description { connection: Connection, headers: List<(Text, Text)>, screens: List<Screen> }
pub data Mistake { message: Text }

type Name = Text where not it.is_blank(), "can't be blank"

data DescriptionJson is Json {
  link: Connection = Connection {},
  headers: Map<Text, Text> = Map(),
  repeat_after_s: Seconds??,
  screens: List<ScreenJson>,
}

data ScreenJson is Json {
  name: Name,
  budget_ms: u32,
  repeat_budget_ms: u32?,
  repeat_after_s: Seconds??,
  reads: List<ReadJson>,
}

// A read that doesn't say what it shows, such as a picture, is taken to show all of its response.
data ReadJson is Json {
  name: Name,
  path: Text,
  for_each: Text?,
  once_per_path: Bool??,
  shows: List<Text> = [""],
  optional: Bool = false,
}

// In a path, this stands for the value that `for_each` has reached.
const item_name = "item"

fn mistake(take message: Text) -> Mistake { Mistake { message } }

// Returns the value of a key that may be left out, but not set to null.
fn unless_null<T>(key: Str, take given: T??) -> T? {
  value = try take given
  if value is none { fail mistake("{key} can't be null") }
  value
}

pub fn parse(source: [u8]) -> Description fails Mistake {
  given = json.decode_strict<DescriptionJson>(source) catch e { fail mistake("{e}") }
  if given.screens.is_empty() { fail mistake("there are no screens") }

  repeat_after_s = unless_null("repeat_after_s", given.repeat_after_s)
  var screens = List<Screen>()
  for described in given.screens {
    if screens.any(other => other.name == described.name) {
      fail mistake("two screens are named {described.name}")
    }

    screens.push(parse_screen(described, repeat_after_s) catch e {
      fail mistake("screen {described.name}: {e.message}")
    })
  }

  for name, value in given.headers { check_header(name, value) }
  Description {
    connection: given.link,
    headers: given.headers.map((name, value) => (name, value)),
    screens,
  }
}

const punctuation = ascii_set_where(c => not c.is_letter() and not c.is_digit())

fn check_header(name: Str, value: Str) {
  lower = name.lower_ascii()
  if lower.starts_with("if-") or lower == "range" or lower == "accept-encoding" {
    fail mistake("header {name}: it would change what's measured")
  }

  // A server may take any punctuation in a name for a hyphen.
  if lower.split_in(punctuation).list().join("-") is "authorization" | "proxy-authorization"
      | "cookie" | "dpop" {
    fail mistake(
      "header {name}: a description can't hold a credential. To send a bearer token, set SCREENS_TOKEN"
    )
  }

  if lower == "host" { fail mistake("header {name}: the host comes from --server") }
  web.Request { headers: [(name, "x")] }.check() catch _ {
    fail mistake("header {name}: its name isn't one that HTTP allows")
  }

  web.Request { headers: [(name, value)] }.check() catch reason {
    fail mistake("header {name}: {reason}")
  }
}

fn parse_screen(given: ScreenJson, usual_wait: Seconds?) -> Screen {
  if given.reads.all(described => described.optional) { fail mistake("it has no required read") }

  var reads = List<Read>()
  for described in given.reads {
    reads.push(parse_read(described, reads) catch e {
      fail mistake("read {described.name}: {e.message}")
    })
  }

  Screen {
    name: given.name,
    budget: Duration.from_ms(given.budget_ms),
    repeat_budget: Duration.from_ms(given.repeat_budget_ms else given.budget_ms),
    repeat_after_s: unless_null("repeat_after_s", given.repeat_after_s) else usual_wait,
    reads,
  }
}

fn parse_read(given: ReadJson, earlier: [Read]) -> Read {
  if given.name == item_name { fail mistake("that name is kept for the items of for_each") }
  if earlier.any(other => other.name == given.name) { fail mistake("that name is taken") }

  path = parse_path(given.path, earlier)
  for_each = given.for_each.map(text => parse_input(text, earlier))
  shows = given.shows.map(text => parse_field(text))
  if path.any(piece => piece is :of_item(_)) != (for_each is not none) {
    fail mistake("for_each and an \{item} in the path go together")
  }

  if given.once_per_path is not none and for_each is none {
    fail mistake("once_per_path needs for_each")
  }

  parsed = Read {
    name: given.name,
    path,
    pattern: endpoint.pattern_of(path),
    is_link: path is [:value(_) | :of_item(_)],
    for_each,
    is_once_per_path: unless_null("once_per_path", given.once_per_path) else false,
    shows,
    is_required: not given.optional,
  }

  for input in parsed.inputs() {
    source = earlier[input.source]
    if parsed.is_required and not source.is_required {
      fail mistake("it's required, so it can't need the optional read {source.name}")
    }
  }

  parsed
}

fn parse_field(text: Str) -> Field {
  field.parse(text) else fail mistake("{text} isn't a field, such as accounts[].balance")
}

// Splits a reference such as `me.card.id` into the name that it starts with, and the field.
fn parse_reference(text: Str) -> (Text, Field) {
  steps = parse_field(text).steps
  [:member(name), ..] = steps else fail mistake("\{{text}} doesn't start with a read's name")
  (name, Field { steps: steps[1..] })
}

// Only earlier reads can be named, so reads can't need each other in a circle.
fn parse_input(text: Str, earlier: [Read]) -> Input {
  (name, wanted) = parse_reference(text)
  source = earlier.find_where(other => other.name == name)
    else fail mistake("no read above it is named {name}")
  Input { source, field: wanted }
}

fn parse_placeholder(text: Str, earlier: [Read]) -> Piece {
  (name, wanted) = parse_reference(text)
  several = mistake("\{{text}} stands for several values, so go through them with for_each")
  if wanted.names_many() { fail several }
  if name == item_name { return :of_item(wanted) }

  input = parse_input(text, earlier)
  if earlier[input.source].for_each is not none { fail several }
  :value(input)
}

const path_characters = ascii_set_where(c => c > ' ' and c < 127 and not "\"#<>\\}".has(c))

fn parse_path(path: Str, earlier: [Read]) -> List<Piece> {
  var pieces = List<Piece>(), rest = path, sample = ""
  loop {
    (text, after) = rest.cut('{')
    if not text.bytes.all(byte => path_characters.has(byte)) {
      fail mistake("its path has a character that has to be percent-encoded")
    }

    pieces.push(:text(text))
    sample.add(text)
    (inside, some(next)) = (after else break).cut('}') else fail mistake("its path lacks a }")
    pieces.push(parse_placeholder(inside, earlier))
    sample.add("x")
    rest = next
  }

  // One value and nothing else is a link, which says for itself where it starts.
  if pieces is [:text(""), value, :text("")] { return [value] }
  if Url.inside("/", sample) is none {
    fail mistake("its path has to start with one /, and can't have . or .. as a part")
  }

  pieces
}
