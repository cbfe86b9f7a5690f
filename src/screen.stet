// A screen's reads, and how the values of one feed the paths of others.
import ./endpoint { Pattern, Trace }
import ./field { Field }
import ./freshness { Seconds }

// A field of the response to the read at position `source` in the same screen.
pub data Input { source: Size, field: Field }

// A part of a path: text that's sent as it is, a value from an earlier read, or a field of the item
// that the read is being made for.
pub type Piece = text(Text) | value(Input) | of_item(Field)

// With `for_each`, the read is one request for each value that it names. With
// `is_once_per_path` too, a value makes none if an earlier one gave the same path. With `is_link`,
// the path is one value, which is followed and not encoded. `pattern` is kept because each read's
// path is compared with every other's.
pub data Read {
  name: Text,
  path: List<Piece>,
  pattern: Pattern,
  is_link: Bool = false,
  trace: Trace = Trace {},
  for_each: Input? = none,
  is_once_per_path: Bool = false,
  shows: List<Field> = [],
  is_required: Bool = true,
}
  where (for_each is not none) == path.any(piece => piece is :of_item(_))
    and (for_each is not none or not is_once_per_path)
    and (not is_link or path is [:value(_) | :of_item(_)])
    and endpoint.is_pattern_of(pattern, path)

// Without `repeat_after_s`, the repeat visit takes nothing from the cache.
pub data Screen {
  name: Text,
  budget: Duration,
  repeat_budget: Duration,
  repeat_after_s: Seconds? = none,
  reads: List<Read>,
} where are_in_order(reads)

// A read only takes values from those above it, and a required one only from required ones.
fn are_in_order(reads: [Read]) -> Bool {
  claim result == every position, described in reads {
    every source: Size {
      if takes_from(described, source) {
        source < position and (reads[source].is_required or not described.is_required)
      }
    }
  }

  every position, described in reads {
    described.sources()
      .all(source => source < position and (reads[source].is_required or not described.is_required))
  }
}

// The spec functions here say what the claims mean, so they mustn't call the code that they check.
//
// Whether this field of the response to the read at `source` goes into the reader's path.
pub spec fn feeds(source: Size, wanted: Field, reader: Read) -> Bool {
  any piece in reader.path {
    match piece {
      :text(_) => false
      :value(input) => input.source == source and input.field == wanted
      :of_item(inner) => reader.for_each is some(list)
        and list.source == source
        and wanted.steps == list.field.steps + inner.steps
    }
  }
}

// Whether the reader takes any value from the read at `source`.
pub spec fn takes_from(reader: Read, source: Int) -> Bool {
  (reader.for_each is some(list) and list.source == source)
    or any piece in reader.path { piece is :value(input) and input.source == source }
}

// Returns the field of an earlier response that goes into this piece of the path, if any does.
pub fn Read.input_of(self, piece: Piece) -> Input? {
  match piece {
    :text(_) => none
    :value(input) => input
    :of_item(inner) => {
      list = try @for_each
      Input { source: list.source, field: Field { steps: list.field.steps + inner.steps } }
    }
  }
}

pub fn Read.inputs(self) -> List<Input> { @path.filter_map(piece => @input_of(piece)) }

// Returns the positions of the reads that this one needs, in order.
pub fn Read.sources(self) -> List<Size> {
  claim every source: Size { result.has(source) == takes_from(self, source) }

  Set.of(@inputs().map(input => input.source)).keys().sorted()
}

// Whether the response to the read at this position has to be JSON, because fields of it are named.
pub fn Screen.looks_inside(self, position: Size) -> Bool {
  @reads[position].names_fields()
    or @reads.any(later => later.inputs().any(input => input.source == position))
}

pub fn Read.names_fields(self) -> Bool { @shows.any(shown => not shown.steps.is_empty()) }

// Returns the fields that this read takes from the one at `source`.
pub fn Read.taken_from(self, source: Size) -> List<Field> {
  claim every wanted: Field { result.has(wanted) == feeds(source, wanted, self) }

  @inputs().filter(input => input.source == source).map(input => input.field)
}

pub fn Read.may_lead_anywhere(self) -> Bool { @is_link and not @trace.is_whole }

pub fn Screen.has_links(self) -> Bool { @reads.any(described => described.is_link) }
