// A screen's reads, and how the values of one feed the paths of others.
import ./address { Endpoint, Segment }
import ./field { Field }
import ./freshness { Seconds }

// A field of the response to the read at position `source` in the same screen.
pub data Input { source: Size, field: Field }

// A part of a path: text that's sent as it is, a value from an earlier read, or a field of the item
// that the read is being made for.
pub type Piece = text(Text) | value(Input) | of_item(Field)

// Where a read's links led, which only its visits can tell. Unless it `is_whole`, the app may also
// go where they didn't.
pub data Trace { endpoints: List<Endpoint> = [], is_whole: Bool = false }

// With `for_each`, the read is one request for each value that it names. With
// `is_once_per_path` too, a value makes none if an earlier one gave the same path. With `is_link`,
// the path is one value, which is followed and not encoded. `segments` is kept because each read's
// path is compared with every other's.
pub data Read {
  name: Text,
  path: List<Piece>,
  segments: List<Segment?>,
  is_link: Bool = false,
  trace: Trace = Trace {},
  for_each: Input? = none,
  is_once_per_path: Bool = false,
  shows: List<Field> = [],
  is_required: Bool = true,
}
  where (for_each is not none) == path.any(piece => piece is :of_item(_))
    and (for_each is not none or not is_once_per_path)
    and (not is_link or path is [:value(_) | :of_item(_)])
    and are_segments_of(segments, path)

// Without `repeat_after_s`, the repeat visit takes nothing from the cache.
pub data Screen {
  name: Text,
  budget: Duration,
  repeat_budget: Duration,
  repeat_after_s: Seconds? = none,
  reads: List<Read>,
} where are_in_order(reads)

// A read only takes values from those above it, and a required one only from required ones.
fn are_in_order(reads: [Read]) -> Bool {
  claim result == every position, described in reads {
    every source: Size {
      if takes_from(described, source) {
        source < position and (reads[source].is_required or not described.is_required)
      }
    }
  }

  every position, described in reads {
    described.sources()
      .all(source => source < position and (reads[source].is_required or not described.is_required))
  }
}

// The spec functions here say what the claims mean, so they mustn't call the code that they check.
//
// Whether this field of the response to the read at `source` goes into the reader's path.
pub spec fn feeds(source: Size, wanted: Field, reader: Read) -> Bool {
  any piece in reader.path {
    match piece {
      :text(_) => false
      :value(input) => input.source == source and input.field == wanted
      :of_item(inner) => reader.for_each is some(list)
        and list.source == source
        and wanted.steps == list.field.steps + inner.steps
    }
  }
}

// Whether the reader takes any value from the read at `source`.
pub spec fn takes_from(reader: Read, source: Int) -> Bool {
  (reader.for_each is some(list) and list.source == source)
    or any piece in reader.path { piece is :value(input) and input.source == source }
}

// The path with a { for each value.
spec fn pattern_of(path: [Piece]) -> [u8] {
  path.flat_map(piece => if piece is :text(text) { text.bytes } else { ['{'] })
}

// What's between a path's slashes, before its query.
spec fn path_parts(path: [Piece]) -> [[u8]] {
  pattern_of(path).cut('?').0.parts('/').filter(part => part.size > 0)
}

spec fn decoded(part: [u8]) -> [u8] { part.percent_decoded(false) else part }

spec fn has_digit(part: [u8]) -> Bool {
  any byte in part { '0' <= byte <= '9' }
}

// Two decoded segments match if they're the same, or both have a digit.
spec fn are_alike(a: [u8], b: [u8]) -> Bool { a == b or (has_digit(a) and has_digit(b)) }

spec fn stands_for(segment: Segment, part: [u8]) -> Bool {
  if has_digit(part) { segment is :numbered } else { segment is :named(bytes) and bytes == part }
}

spec fn stand_for_path(segments: [Segment?], path: [Piece]) -> Bool {
  segments.size == path_parts(path).size and every index, part in path_parts(path) {
    if segments[index] is some(segment) {
      not part.has('{') and stands_for(segment, decoded(part))
    } else {
      part.has('{')
    }
  }
}

pub spec fn are_one_endpoint(a: Read, b: Read) -> Bool {
  opaque

  if a.is_link {
    any endpoint in a.trace.endpoints { reaches(b, endpoint) }
  } else if b.is_link {
    any endpoint in b.trace.endpoints { reaches(a, endpoint) }
  } else {
    have_matching_paths(a, b)
  }
}

spec fn reaches(described: Read, endpoint: Endpoint) -> Bool {
  opaque

  if described.is_link { return described.trace.endpoints.has(endpoint) }
  path_parts(described.path).size == endpoint.size
    and every index, mine in path_parts(described.path) {
      mine.has('{') or stands_for(endpoint[index], decoded(mine))
    }
}

spec fn have_matching_paths(a: Read, b: Read) -> Bool {
  opaque

  path_parts(a.path).size == path_parts(b.path).size and every index, mine in path_parts(a.path) {
    theirs = path_parts(b.path)[index]
    mine.has('{') or theirs.has('{') or are_alike(decoded(mine), decoded(theirs))
  }
}

// Returns the field of an earlier response that goes into this piece of the path, if any does.
pub fn Read.input_of(self, piece: Piece) -> Input? {
  match piece {
    :text(_) => none
    :value(input) => input
    :of_item(inner) => {
      list = try @for_each
      Input { source: list.source, field: Field { steps: list.field.steps + inner.steps } }
    }
  }
}

pub fn Read.inputs(self) -> List<Input> { @path.filter_map(piece => @input_of(piece)) }

// Returns the positions of the reads that this one needs, in order.
pub fn Read.sources(self) -> List<Size> {
  claim every source: Size { result.has(source) == takes_from(self, source) }

  Set.of(@inputs().map(input => input.source)).keys().sorted()
}

// Whether the response to the read at this position has to be JSON, because fields of it are named.
pub fn Screen.looks_inside(self, position: Size) -> Bool {
  @reads[position].names_fields()
    or @reads.any(later => later.inputs().any(input => input.source == position))
}

pub fn Read.names_fields(self) -> Bool { @shows.any(shown => not shown.steps.is_empty()) }

// Returns the fields that this read takes from the one at `source`.
pub fn Read.taken_from(self, source: Size) -> List<Field> {
  claim every wanted: Field { result.has(wanted) == feeds(source, wanted, self) }

  @inputs().filter(input => input.source == source).map(input => input.field)
}

// Whether the two reads may be answered by the same code on the server, whatever their queries.
pub fn Read.shares_endpoint(self, other: Read) -> Bool {
  claim result == are_one_endpoint(self, other)
  claim if @path == other.path and not @is_link and not other.is_link { result }
  claim if @is_link and other.is_link and @trace == other.trace {
    result or @trace.endpoints.is_empty()
  }

  if @is_link { return other.reaches_any(@trace.endpoints) }
  if other.is_link { return @reaches_any(other.trace.endpoints) }

  if @segments.size != other.segments.size { return false }
  for index, segment in @segments {
    if segment is some(a) and other.segments[index] is some(b) and a != b { return false }
  }

  true
}

fn Read.reaches_any(self, endpoints: [Endpoint]) -> Bool {
  claim result == any endpoint in endpoints { reaches(self, endpoint) }

  if @is_link {
    own = Set.of(@trace.endpoints)
    return endpoints.any(endpoint => own.has(endpoint))
  }

  for endpoint in endpoints {
    is_match = @segments.size == endpoint.size and every index, segment in @segments {
      segment is not some(known) or known == endpoint[index]
    }

    prove is_match == reaches(self, endpoint)
    if is_match { return true }
  }

  false
}

pub fn Read.may_lead_anywhere(self) -> Bool { @is_link and not @trace.is_whole }

pub fn Screen.has_links(self) -> Bool { @reads.any(described => described.is_link) }

fn are_segments_of(segments: [Segment?], path: [Piece]) -> Bool {
  claim if result { stand_for_path(segments, path) }

  segments == segments_of(path)
}

// A segment that has a value in it is none.
pub fn segments_of(path: [Piece]) -> List<Segment?> {
  claim stand_for_path(result, path)

  var pattern = ""
  for at, piece in path {
    invariant pattern.bytes == pattern_of(path[..at])

    pattern.add(if piece is :text(text) { text[..] } else { "\{" })
  }

  pattern.cut('?').0
    .split('/')
    .filter(segment => not segment.is_empty())
    .map(segment => if segment.has('{') { none } else { address.segment_of(segment) })
}
