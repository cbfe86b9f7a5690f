// Decides which reads are of one endpoint, and so share their fields. Two paths are if all of their
// segments match: they're the same, either has a value in it, or both have a digit.
import web
import ./address
import ./screen { Piece, Read }

// What's between two of a path's slashes, decoded. One with a digit is taken for an id, so all of
// those are alike.
pub type Segment = numbered | named(List<u8>)

// The segments of a path, before its query.
pub type Endpoint = List<Segment>

// The same for a described path, in which a segment that has a value is none.
pub type Pattern = List<Segment?>

// Where a read's links led, which only its visits can tell. Unless it `is_whole`, the app may also
// go where they didn't.
pub data Trace { endpoints: List<Endpoint> = [], is_whole: Bool = false }

// The spec functions here say what the claims mean, so they mustn't call the code that they check.
//
// The path with a { for each value.
spec fn outline_of(path: [Piece]) -> [u8] {
  path.flat_map(piece => if piece is :text(text) { text.bytes } else { ['{'] })
}

// What's between a path's slashes, before its query.
spec fn path_parts(path: [Piece]) -> [[u8]] {
  outline_of(path).cut('?').0.parts('/').filter(part => part.size > 0)
}

spec fn decoded(part: [u8]) -> [u8] { part.percent_decoded(false) else part }

spec fn has_digit(part: [u8]) -> Bool {
  any byte in part { '0' <= byte <= '9' }
}

// Two decoded segments match if they're the same, or both have a digit.
spec fn are_alike(a: [u8], b: [u8]) -> Bool { a == b or (has_digit(a) and has_digit(b)) }

spec fn stands_for(segment: Segment, part: [u8]) -> Bool {
  if has_digit(part) { segment is :numbered } else { segment is :named(bytes) and bytes == part }
}

spec fn stand_for_path(segments: [Segment?], path: [Piece]) -> Bool {
  segments.size == path_parts(path).size and every index, part in path_parts(path) {
    if segments[index] is some(segment) {
      not part.has('{') and stands_for(segment, decoded(part))
    } else {
      part.has('{')
    }
  }
}

pub spec fn are_one_endpoint(a: Read, b: Read) -> Bool {
  opaque

  if a.is_link {
    any endpoint in a.trace.endpoints { reaches(b, endpoint) }
  } else if b.is_link {
    any endpoint in b.trace.endpoints { reaches(a, endpoint) }
  } else {
    have_matching_paths(a, b)
  }
}

spec fn reaches(described: Read, endpoint: Endpoint) -> Bool {
  opaque

  if described.is_link { return described.trace.endpoints.has(endpoint) }
  path_parts(described.path).size == endpoint.size
    and every index, mine in path_parts(described.path) {
      mine.has('{') or stands_for(endpoint[index], decoded(mine))
    }
}

spec fn have_matching_paths(a: Read, b: Read) -> Bool {
  opaque

  path_parts(a.path).size == path_parts(b.path).size and every index, mine in path_parts(a.path) {
    theirs = path_parts(b.path)[index]
    mine.has('{') or theirs.has('{') or are_alike(decoded(mine), decoded(theirs))
  }
}

// Whether the two reads may be answered by the same code on the server, whatever their queries.
pub fn is_shared(one: Read, other: Read) -> Bool {
  claim result == are_one_endpoint(one, other)
  claim if one.path == other.path and not one.is_link and not other.is_link { result }
  claim if one.is_link and other.is_link and one.trace == other.trace {
    result or one.trace.endpoints.is_empty()
  }

  if one.is_link { return reaches_any(other, one.trace.endpoints) }
  if other.is_link { return reaches_any(one, other.trace.endpoints) }

  if one.pattern.size != other.pattern.size { return false }
  for index, segment in one.pattern {
    if segment is some(a) and other.pattern[index] is some(b) and a != b { return false }
  }

  true
}

fn reaches_any(reader: Read, endpoints: [Endpoint]) -> Bool {
  claim result == any endpoint in endpoints { reaches(reader, endpoint) }

  if reader.is_link {
    own = Set.of(reader.trace.endpoints)
    return endpoints.any(endpoint => own.has(endpoint))
  }

  for endpoint in endpoints {
    is_match = reader.pattern.size == endpoint.size and every index, segment in reader.pattern {
      segment is not some(known) or known == endpoint[index]
    }

    prove is_match == reaches(reader, endpoint)
    if is_match { return true }
  }

  false
}

pub fn is_pattern_of(pattern: [Segment?], path: [Piece]) -> Bool {
  claim if result { stand_for_path(pattern, path) }

  pattern == pattern_of(path)
}

pub fn pattern_of(path: [Piece]) -> Pattern {
  claim stand_for_path(result, path)

  var outline = ""
  for at, piece in path {
    invariant outline.bytes == outline_of(path[..at])

    outline.add(if piece is :text(text) { text[..] } else { "\{" })
  }

  parts_of(outline).map(part => if part.has('{') { none } else { segment_of(part) })
}

// Returns the endpoint of a path that a link led to. It's below the site's own path if it can be,
// as a described one is, even if its query or its spelling made it a whole address.
pub fn of_link(site: web.Site, path: Str) -> Endpoint {
  whole = parts_of(path).map(part => segment_of(part))
  base = parts_of(address.home_of(site)).map(part => segment_of(part))
  is_below = not path.starts_with("/") and whole.first_items(base.size) == base
  if is_below { whole[base.size..] } else { whole }
}

fn parts_of(path: Str) -> List<Str> {
  path.cut('?').0.split('/').filter(part => not part.is_empty())
}

// A server takes a%40b and a@b for the same.
fn segment_of(written: Str) -> Segment {
  bytes = written.bytes.percent_decode() else copy written.bytes
  if bytes.any(byte => byte.is_digit()) { :numbered } else { :named(bytes) }
}
