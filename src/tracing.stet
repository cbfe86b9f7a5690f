// Records where a screen's links led, so that they have a say in which fields are unused.
import ./endpoint { Trace }
import ./screen { Screen }
import ./visit { Visit, is_unmade }

pub fn traced(screen: Screen, first: Visit, repeat: Visit) -> Screen {
  claim is_traced(screen, first, repeat, result)

  var known = copy screen
  for position, described in screen.reads {
    if described.is_link {
      known.reads[position].trace = trace_of(first, repeat, position)
    }
  }

  known
}

// `known` is the described screen, and each of its links has the trace of these visits.
pub spec fn is_traced(screen: Screen, first: Visit, repeat: Visit, known: Screen) -> Bool {
  is_described_by(known, screen) and every position, own in known.reads {
    if own.is_link { is_trace_of(first, repeat, position, own.trace) }
  }
}

pub spec fn is_described_by(known: Screen, screen: Screen) -> Bool {
  known.reads.size == screen.reads.size and every position, described in screen.reads {
    own = known.reads[position]
    own.path == described.path
      and own.is_link == described.is_link
      and own.for_each == described.for_each
      and own.shows == described.shows
  }
}

// It has the endpoint of each of the read's requests to the server. It's only whole if there are
// some, and the read never lacked a link that it could follow.
spec fn is_trace_of(first: Visit, repeat: Visit, position: Size, trace: Trace) -> Bool {
  (every request in first.requests + repeat.requests {
    if request.read == position and request.destination is :server {
      trace.endpoints.has(endpoint.of_link(first.site, request.path))
    }
  })
    and trace.is_whole
      == (trace.endpoints.size > 0
        and not lacked_a_link(first, position)
        and not lacked_a_link(repeat, position))
}

spec fn lacked_a_link(visit: Visit, position: Size) -> Bool {
  is_unmade(visit, position) or any request in visit.requests {
    request.read == position and request.destination is :elsewhere(_)
  }
}

fn trace_of(first: Visit, repeat: Visit, position: Size) -> Trace {
  claim is_trace_of(first, repeat, position, result)

  endpoints = (first.requests + repeat.requests)
    .filter(request => request.read == position and request.destination is :server)
    .map(request => endpoint.of_link(first.site, request.path))
  Trace {
    is_whole: not (endpoints.is_empty() or has_gaps(first, position) or has_gaps(repeat, position)),
    endpoints: Set.of(endpoints).keys(),
  }
}

fn has_gaps(visit: Visit, position: Size) -> Bool {
  claim result == lacked_a_link(visit, position)

  visit.unmade.any(one => one.read == position)
    or visit.requests.any(
      request => request.read == position and request.destination is :elsewhere(_)
    )
}
