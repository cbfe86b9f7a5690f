// A screen's reads, and how the values of one feed the paths of others.
import ./field { Field }

// A field of the response to the read at position `source` in the same screen.
pub data Input { source: Size, field: Field }

// A part of a path: text that's sent as it is, a value from an earlier read, or a field of the item
// that the read is being made for.
pub type Piece = text(Text) | value(Input) | of_item(Field)

// With `for_each`, the read is one request for each value that it names.
pub data Read {
  name: Text,
  path: List<Piece>,
  for_each: Input? = none,
  shows: List<Field> = [],
  is_required: Bool = true,
}

pub data Screen { name: Text, budget: Duration, repeat_budget: Duration, reads: List<Read> }

// Returns the field of an earlier response that goes into this piece of the path, if any does.
pub fn Read.input_of(self, piece: Piece) -> Input? {
  match piece {
    :text(_) => none
    :value(input) => input
    :of_item(inner) => {
      list = try @for_each
      Input { source: list.source, field: Field { steps: list.field.steps + inner.steps } }
    }
  }
}

pub fn Read.inputs(self) -> List<Input> { @path.filter_map(piece => @input_of(piece)) }

// Returns the positions of the reads that this one needs, in order.
pub fn Read.sources(self) -> List<Size> {
  Set.of(@inputs().map(input => input.source)).keys().sorted()
}

// Whether the response to the read at this position has to be JSON, because fields of it are named.
pub fn Screen.looks_inside(self, position: Size) -> Bool {
  @reads[position].shows.any(shown => not shown.steps.is_empty())
    or @reads.any(later => later.inputs().any(input => input.source == position))
}

// Whether the two reads may be answered by the same code on the server, whatever their queries.
pub fn Read.shares_endpoint(self, other: Read) -> Bool {
  claim if @path == other.path { result }

  mine = @segments()
  theirs = other.segments()
  if mine.size != theirs.size { return false }
  for index, segment in mine {
    if segment is some(a) and theirs[index] is some(b) and a != b { return false }
  }

  true
}

// A segment that has a value in it is none.
fn Read.segments(self) -> List<Text?> {
  pattern = @path.map(piece => if piece is :text(text) { text[..] } else { "\{" }).join("")
  pattern.cut('?').0
    .split('/')
    .filter(segment => not segment.is_empty())
    .map(segment => if segment.has('{') { none } else { Text(segment) })
}
