// Works out a visit's transfers as they'd be if the server trimmed or joined some responses.
import ./fetch { Reply }
import ./field { Field }
import ./joining { Call, Joined, Joining, keeps_needs }
import ./screen { Screen, takes_from }
import ./trimming
import ./visit { Visit, is_visit_of }

// What's changed about one read.
pub data Remedy { dropped: Set<Field> = Set(), joining: Joining = :alone }

// What a change costs the repeat's requests, by their positions in the visit. Those in `unknown`
// are in a response that the phone has no copy of. Those in `downloads` take the sizes that they
// had on the first visit, since they're no longer fresh or no longer get a 304.
pub data Uncached { unknown: Set<Size> = Set(), downloads: Map<Size, Reply> = Map() }

// Reads can only be asked for together if all of their values come from above the first of them.
pub spec fn can_batch(screen: Screen, one: Int, other: Int) -> Bool {
  screen.reads.get(one) is some(described) and every source: Size {
    if takes_from(described, source) { source < other }
  }
}

pub spec fn can_apply(screen: Screen, remedies: [Remedy]) -> Bool {
  remedies.size == screen.reads.size and every one, remedy in remedies {
    every other, its_remedy in remedies {
      if remedy.joining is :batched and its_remedy.joining is :batched {
        can_batch(screen, one, other)
      }
    }
  }
}

// Returns the visit's transfers as they'd be with these remedies.
pub fn apply(
  screen: Screen,
  visit: Visit,
  remedies: [Remedy],
  uncached: Uncached = Uncached {},
) -> Joined {
  proved require is_visit_of(screen, visit) and can_apply(screen, remedies)

  // Whatever is batched, a request still waits for the values that it needs.
  claim result.carriers.size == visit.requests.size
  claim every index, request in visit.requests {
    carrier = result.carriers[index]
    result.transfers.get(carrier) is some(transfer)
      and keeps_needs(
        request.needs,
        remedies[request.read].joining,
        carrier,
        transfer.needs,
        result.carriers,
      )
      and (transfer.is_required or not screen.reads[request.read].is_required)
  }

  // No response comes from the cache if it has a part that didn't.
  claim every index, request in visit.requests {
    request.reply.is_from_cache or not result.transfers[result.carriers[index]].is_cached
  }

  // A response only loses the fields that are dropped from its own read.
  claim before trimming.size_without(content, dropped) {
    any request in visit.requests {
      request.reply.content() is some(own)
        and identical(own, content)
        and identical(dropped, remedies[request.read].dropped)
    }
  }

  // No response counts as not modified if something that's left in it has changed.
  claim before joining.join(parts) {
    parts.size == visit.requests.size and every index, request in visit.requests {
      parts[index].is_modified
        or request.reply.outcome is :not_modified(_)
        or (request.reply.outcome is :downloaded(content)
          and request.reply.replaced is some(cached)
          and trimming.are_same_without(cached, content, remedies[request.read].dropped))
    }
  }

  calls = List.filled_by(visit.requests.size, index => {
    request = visit.requests[index]
    remedy = remedies[request.read]
    measured = uncached.downloads.get(index) else request.reply
    Call {
      needs: request.needs,
      head_bytes: measured.head_bytes,
      body_bytes: request.reply.content()
          .map(content => trimming.size_without(content, remedy.dropped))
        else measured.body_bytes,
      is_modified: uncached.unknown.has(index) or is_modified(request.reply, remedy.dropped),
      is_cached: request.reply.is_from_cache and not uncached.downloads.has(index),
      is_required: screen.reads[request.read].is_required,
      joining: remedy.joining,
    }
  })

  prove every index, request in visit.requests {
    calls[index].needs == request.needs
      and (request.reply.is_from_cache or not calls[index].is_cached)
      and calls[index].joining == remedies[request.read].joining
      and calls[index].is_required == screen.reads[request.read].is_required
  }

  joining.join(calls)
}

// Whether the body would be sent if the server dropped these fields. This takes a new ETag to be
// made from the body, unless the body that came with it is the same.
fn is_modified(reply: Reply, dropped: Set<Field>) -> Bool {
  :downloaded(content) = reply.outcome else return reply.outcome is :failed(_)
  cached = reply.replaced else return true
  dropped.is_empty()
    or not trimming.are_same_without(cached, content, dropped)
    or trimming.are_same_without(cached, content, Set())
}
