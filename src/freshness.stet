// Reads from a response's headers how long a phone may use it without asking again.
import time
import web

pub type Seconds = Int where it >= 0, "must be 0 or more"

// Each list has a number of seconds for each time that the value was given, or none where it can't
// be read.
pub data Terms {
  is_forbidden: Bool = false,  // by `no-store`, `no-cache` or `Vary: *`
  max_ages: List<Int?> = [],
  ages: List<Int?> = [],
  expiries: List<Int?> = [],
  dates: List<Int?> = [],
}

// The lifetime is more than the age and the wait together, and nothing forbids using the response.
pub spec fn allows(terms: Terms, wait: Int) -> Bool {
  not terms.is_forbidden
    and if terms.ages.size == 0 {
      outlasts(terms, wait)
    } else {
      is_settled(terms.ages) and terms.ages[0] is some(age) and outlasts(terms, age + wait)
    }
}

spec fn outlasts(terms: Terms, seconds: Int) -> Bool {
  if terms.max_ages.size > 0 {
    is_settled(terms.max_ages) and terms.max_ages[0] is some(lifetime) and lifetime > seconds
  } else {
    is_settled(terms.expiries)
      and is_settled(terms.dates)
      and terms.expiries[0] is some(expiry)
      and terms.dates[0] is some(date)
      and expiry - date > seconds
  }
}

spec fn is_settled(values: [Int?]) -> Bool {
  values.size > 0 and every value in values { value == values[0] }
}

pub fn Terms.is_fresh_after(self, wait: Seconds) -> Bool {
  claim result == allows(self, wait)

  // However they're repeated, no max-age that the server gave has run out, at any age that it gave.
  claim every given in @max_ages {
    if result {
      given is some(limit) and every stated in @ages { stated is some(age) and age + wait < limit }
    }
  }

  lifetime = @lifetime() else return false
  age = if @ages.is_empty() { 0 } else { sole(@ages) else return false }
  not @is_forbidden and lifetime - age > wait
}

fn Terms.lifetime(self) -> Int? {
  if @max_ages.is_empty() { (try sole(@expiries)) - (try sole(@dates)) } else { sole(@max_ages) }
}

// Returns none if the value is missing, unreadable or given twice differently.
fn sole(values: [Int?]) -> Int? {
  first = try values.first()
  if values.all(value => value == first) { first } else { none }
}

// `now` only settles the century of a date whose year has two digits.
pub fn terms_of(headers: web.Headers, now: Moment) -> Terms {
  var terms = Terms {}
  for (name, value) in headers.raw() {
    match name.lower_ascii() {
      "cache-control" => terms.add_directives(value)
      "vary" => if value.split(',').any(one => one.trim() == "*") { terms.is_forbidden = true }
      "age" => terms.ages.push(seconds_in(value.trim()))
      "expires" => terms.expiries.push(time.parse_http(value.trim(), now)?.seconds())
      "date" => terms.dates.push(time.parse_http(value.trim(), now)?.seconds())
      else => {}
    }
  }

  terms
}

// HTTP has a cache take a number that's too large for it as the largest that it can hold.
fn seconds_in(digits: [u8]) -> Int? { try digits.parse_size_clamped() }

const name_characters =
  ascii_set_where(c => c > ' ' and c < 127 and not "\"(),/:;<=>?@[\\]\{}".has(c))

fn Terms.add_directives(edit self, line: [u8]) {
  // A quote that's never closed could hide a `no-cache`.
  directives = split_directives(line) else {
    @is_forbidden = true
    return
  }

  for directive in directives {
    end = directive.skip(0, name_characters)
    name = directive[..end].lower_ascii()
    if name == "no-store" or name == "no-cache" { @is_forbidden = true }
    if name == "max-age" { @max_ages.push(argument_in(directive[end..])) }
  }
}

// Reads `=60` or `="60"`.
fn argument_in(rest: [u8]) -> Int? {
  argument = try rest.strip_prefix("=")
  seconds_in(argument.strip_prefix("\"")?.strip_suffix("\"") else argument)
}

// Splits at the commas that aren't in quotes. Returns none if a quote isn't closed.
fn split_directives(line: [u8]) -> List<[u8]>? {
  var directives = List<[u8]>(), start = 0, is_quoted = false, is_escaped = false
  for at, byte in line {
    if is_escaped {
      is_escaped = false
    } else if byte == '"' {
      is_quoted = not is_quoted
    } else if is_quoted {
      is_escaped = byte == '\\'
    } else if byte == ',' {
      directives.push(line[start..at].trim())
      start = at + 1
    }
  }

  directives.push(line[start..].trim())
  if is_quoted { none } else { directives }
}
