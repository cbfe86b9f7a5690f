// Decides whether a server can be told to let a read be cached, and what the repeat would then be.
import ./budget
import ./connection { Transfer }
import ./screen { Screen }
import ./visit { Visit }

// The digests of the bodies that each path has had, on any screen.
pub data History { digests: Map<Text, Set<[u8; 32]>> = Map() }

spec fn History.has(self, path: Text, digest: [u8; 32]) -> Bool {
  @digests.get(path) is some(known) and known.has(digest)
}

// It has the body of each of the visit's responses that didn't fail.
pub spec fn History.covers(self, visit: Visit) -> Bool {
  every request in visit.requests {
    if request.reply.content() is some(content) { @has(request.path, content.digest) }
  }
}

// A path that this read asked for, on either visit, has had two different bodies.
pub spec fn was_seen_to_change(
  history: History,
  first: Visit,
  repeat: Visit,
  position: Size,
) -> Bool {
  any own in first.requests + repeat.requests {
    own.read == position and any a: [u8; 32], b: [u8; 32] {
      a != b and history.has(own.path, a) and history.has(own.path, b)
    }
  }
}

pub fn History.record(edit self, visit: Visit) {
  claim @covers(visit)
  claim every earlier: Visit {
    if (old self).covers(earlier) { @covers(earlier) }
  }

  for request in visit.requests {
    content = request.reply.content() else continue
    @digests.get_or_insert(request.path, Set()).add(content.digest)
  }
}

fn History.has_changed(self, path: Str) -> Bool {
  @digests.get(path) is some(known) and known.size > 1
}

pub fn may_suggest(
  screen: Screen,
  first: Visit,
  repeat: Visit,
  position: Size,
  history: History,
) -> Bool {
  claim if result {
    screen.repeat_after_s is not none and not was_seen_to_change(history, first, repeat, position)
  }

  if screen.repeat_after_s is none { return false }

  requests = first.requests + repeat.requests
  if requests.any(request => request.read == position and history.has_changed(request.path)) {
    return false
  }

  cache = first.cache()
  repeat.requests.all(request => {
    kept = cache.get(request.path) else return true
    request.read != position
      or (request.reply.outcome is not :failed(_)
        and not request.reply.forbids_caching
        and not kept.terms.is_forbidden)
  })
}

// Returns the repeat's transfers, taking as fresh each of this read's whose path the first visit
// got.
pub fn transfers_if_fresh(
  screen: Screen,
  first: Visit,
  repeat: Visit,
  position: Size,
) -> List<Transfer> {
  cache = first.cache()
  var transfers = budget.transfers_of(screen, repeat)
  for index, request in repeat.requests {
    if request.read == position and cache.has(request.path) { transfers[index].is_cached = true }
  }

  transfers
}
