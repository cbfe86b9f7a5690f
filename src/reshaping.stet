// The ways that a server could trim or join a screen's responses.
import ./field { Field }
import ./remedy { Remedy, can_apply, can_batch }
import ./screen { Screen, takes_from }
import ./visit { Visit }

// Reads are given by their positions. `embed` puts a read's response inside that of `host`.
pub type Reshaping =
  | trim(read: Size)
  | batch(reads: List<Size>)
  | embed(read: Size, host: Size)
  | trim_all
  | one_response

pub spec fn is_possible(screen: Screen, change: Reshaping) -> Bool {
  change is not :batch(positions) or every one in positions {
    every other in positions { can_batch(screen, one, other) }
  }
}

// Returns the trims and joins that are worth trying, leaving out any that another would repeat.
pub fn worth_trying(
  screen: Screen,
  first: Visit,
  repeat: Visit,
  droppable: [Set<Field>],
) -> List<Reshaping> {
  claim every change in result { is_possible(screen, change) }

  var changes = List<Reshaping>(), by_sources = Map<List<Size>, List<Size>>()
  for position, described in screen.reads {
    invariant every sources, siblings in by_sources {
      every sibling in siblings {
        sibling < position and every source: Size {
          sources.has(source) == takes_from(screen.reads[sibling], source)
        }
      }
    }

    if not droppable[position].is_empty() { changes.push(:trim(position)) }
    if first.contents(position).size > 1 or repeat.contents(position).size > 1 {
      changes.push(:batch([position]))
    }

    if described.is_required {
      sources = described.sources()
      if sources.last() is some(host) { changes.push(:embed(position, host)) }
      by_sources.get_or_insert(sources, []).push(position)
    }
  }

  // Reads that wait for the same responses can be asked for together.
  for _, siblings in by_sources {
    if siblings.size > 1 { changes.push(:batch(siblings)) }
  }

  if droppable.count(fields => not fields.is_empty()) > 1 { changes.push(:trim_all) }
  if screen.reads.count(described => described.is_required) > 1 { changes.push(:one_response) }
  changes
}

pub fn Reshaping.remedies(self, screen: Screen, droppable: [Set<Field>]) -> List<Remedy> {
  claim if is_possible(screen, self) { can_apply(screen, result) }
  claim result.size == screen.reads.size
  claim every position, remedy in result {
    every name in remedy.dropped { droppable.get(position) is some(names) and names.has(name) }
  }

  var remedies = List.filled(screen.reads.size, Remedy {})
  match self {
    :trim(position) => remedies[position].dropped = droppable[position]
    :batch(positions) => for position in positions {
      invariant remedies.size == screen.reads.size
      invariant every at, remedy in remedies { remedy.joining is :alone or positions.has(at) }

      remedies[position].joining = :batched
    }
    :embed(position, _) => remedies[position].joining = :embedded
    :trim_all => for position, fields in droppable { remedies[position].dropped = fields }
    :one_response => for position, described in screen.reads {
      if not described.is_required { continue }
      remedies[position] = Remedy {
        dropped: droppable[position],
        joining: if described.sources().is_empty() { :batched } else { :embedded },
      }
    }
  }

  remedies
}
