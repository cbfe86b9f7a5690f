// Decides whether a server can be told to let a read be cached, and what the repeat would then be.
import ./budget
import ./link { Transfer }
import ./screen { Screen }
import ./visit { Request, Visit }

// A path that this read asked for had two different bodies, on either visit and for any read.
pub spec fn was_seen_to_change(first: Visit, repeat: Visit, position: Size) -> Bool {
  any own in first.requests + repeat.requests {
    own.read == position and has_two_bodies(first.requests + repeat.requests, own.path)
  }
}

spec fn has_two_bodies(requests: [Request], path: Str) -> Bool {
  any one in requests {
    any other in requests {
      one.path == path
        and other.path == path
        and digest_of(one) is some(a)
        and digest_of(other) is some(b)
        and a != b
    }
  }
}

spec fn digest_of(request: Request) -> [u8; 32]? { request.reply.content()?.digest }

pub fn may_suggest(screen: Screen, first: Visit, repeat: Visit, position: Size) -> Bool {
  claim if result {
    screen.repeat_after_s is not none and not was_seen_to_change(first, repeat, position)
  }

  if screen.repeat_after_s is none { return false }

  requests = first.requests + repeat.requests
  changed = changed_paths(requests)
  if requests.any(request => request.read == position and changed.has(request.path)) {
    return false
  }

  cache = first.cache()
  repeat.requests.all(request => {
    kept = cache.get(request.path) else return true
    request.read != position
      or (request.reply.outcome is not :failed(_)
        and not request.reply.forbids_caching
        and not kept.terms.is_forbidden)
  })
}

fn changed_paths(requests: [Request]) -> Set<Text> {
  claim every path: Text { result.has(path) == has_two_bodies(requests, path) }

  var digests = Map<Text, [u8; 32]>(), changed = Set<Text>()
  for at, request in requests {
    invariant every path, digest in digests {
      any done in 0..at {
        requests[done].path == path and digest_of(requests[done]) == digest
      }
    }

    invariant every done in 0..at {
      if digest_of(requests[done]) is some(digest) {
        changed.has(requests[done].path) or digests.get(requests[done].path) == digest
      }
    }

    invariant every path in changed { has_two_bodies(requests, path) }

    content = request.reply.content() else continue
    if digests.get_or_insert(request.path, content.digest) != content.digest {
      changed.add(request.path)
    }
  }

  changed
}

// Returns the repeat's transfers, taking as fresh each of this read's whose path the first visit
// got.
pub fn transfers_if_fresh(
  screen: Screen,
  first: Visit,
  repeat: Visit,
  position: Size,
) -> List<Transfer> {
  cache = first.cache()
  var transfers = budget.transfers_of(screen, repeat)
  for index, request in repeat.requests {
    if request.read == position and cache.has(request.path) { transfers[index].is_cached = true }
  }

  transfers
}
