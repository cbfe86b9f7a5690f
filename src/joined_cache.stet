// Works out what a phone would have of a batched or embedded response when it comes back. It only
// has one if the first visit got one with the same parts, in the same order.
import ./fetch { Content, Reply }
import ./field { Field }
import ./joining { Joined }
import ./remedy { Remedy, Uncached, can_apply }
import ./screen { Screen }
import ./trimming
import ./visit { Request, Visit, is_visit_of }

// Finds the repeat's requests that would be in a response that the phone doesn't have, or has to
// ask for again.
pub fn uncached(screen: Screen, first: Visit, repeat: Visit, remedies: [Remedy]) -> Uncached {
  proved require is_visit_of(screen, first) and is_visit_of(screen, repeat)
  proved require can_apply(screen, remedies)

  var found = Uncached {}
  if remedies.all(one => one.joining is :alone) { return found }

  // The repeat only checks a path's last copy, so a response that has a different one isn't known.
  (earlier, cache) = (remedy.apply(screen, first, remedies), first.cache())
  known = responses_of_only(first, earlier, request => {
    last = cache.get(request.path) else return true
    is_copy_of(request.reply, last, remedies[request.read].dropped)
  })

  fresh = responses_of_only(first, earlier, request => {
    fetch.from_cache(request.reply.content(), screen.repeat_after_s) is not none
  })

  later = remedy.apply(screen, repeat, remedies)
  paths = paths_by_carrier(repeat, later)
  (is_known, was_fresh) =
    (paths.map(parts => known.has(parts)), paths.map(parts => fresh.has(parts)))
  downloads = first.downloads()
  for index, request in repeat.requests {
    carrier = later.carriers[index]
    if later.transfers[carrier].is_cached and was_fresh[carrier] { continue }
    if not is_known[carrier] { found.unknown.add(index) }
    if request.reply.is_from_cache
        or (request.reply.outcome is :not_modified(_) and not is_known[carrier]) {
      found.downloads[index] =
        downloads.get(request.path) else panic("only what the first visit got can be not modified")
    }
  }

  found
}

// Returns the paths in each of a visit's responses whose parts all pass this test.
fn responses_of_only(visit: Visit, joined: Joined, passes: fn(Request) -> Bool) -> Set<List<Text>> {
  var paths = paths_by_carrier(visit, joined)
  for index, request in visit.requests {
    if not passes(request) { paths[joined.carriers[index]].clear() }
  }

  Set.of(paths.filter(parts => not parts.is_empty()))
}

// A fresh copy may have no validator, and then only its body tells.
fn is_copy_of(reply: Reply, last: Content, dropped: Set<Field>) -> Bool {
  content = reply.content() else return false
  is_same = if last.validators.is_empty() {
    content.digest == last.digest
  } else {
    content.validators.matches(last.validators)
  }

  is_same or trimming.are_same_without(content, last, dropped)
}

fn paths_by_carrier(visit: Visit, joined: Joined) -> List<List<Text>> {
  var paths = List.filled(joined.transfers.size, List<Text>())
  for index, request in visit.requests { paths[joined.carriers[index]].push(request.path) }
  paths
}
