// Works out the visits that a screen would make if a read had `once_per_path`. It follows the
// chains again, and answers each request from what was measured, so the server is asked nothing
// more.
import ./budget
import ./fetch { Content, Reply }
import ./screen { Screen }
import ./visit { Visit }

// Returns none if the read wants no path twice, or the measurements don't show the screen loading.
pub fn visits_if_set(
  screen: Screen,
  first: Visit,
  repeat: Visit,
  position: Size,
) -> (Visit, Visit)? {
  if not wants_a_path_twice(first, position) and not wants_a_path_twice(repeat, position) {
    return none
  }

  var changed = copy screen
  changed.reads[position].is_once_per_path = true
  new_first = visit.follow(first.site, changed, (reader, paths) => {
    replies_to(first, reader, paths).map(reply => reply else panic("it only makes fewer requests"))
  })

  (cache, downloads, latest) = (new_first.cache(), first.downloads(), latest_replies(first, repeat))
  var is_measured = true
  new_repeat = visit.follow(first.site, changed, (reader, paths) => {
    measured = replies_to(repeat, reader, paths)
    List.filled_by(paths.size, at => {
      path = paths[at]
      if fetch.from_cache(cache.get(path), screen.repeat_after_s) is some(reply) { return reply }
      seen = measured[at] else latest.get(path) else {
        is_measured = false
        return Reply { outcome: :failed("neither visit asked for it") }
      }

      answer_for(cache.get(path), seen, downloads.get(path))
    })
  })

  if is_measured and not budget.has_failed(changed, new_repeat) {
    (new_first, new_repeat)
  } else {
    none
  }
}

fn wants_a_path_twice(visit: Visit, position: Size) -> Bool {
  paths = visit.requests.filter(request => request.read == position).map(request => request.path)
  Set.of(paths).size < paths.size
}

// Gives a read's nth request for a path what the server answered to its nth in this visit, if any.
fn replies_to(visit: Visit, position: Size, paths: [Text]) -> List<Reply?> {
  var waiting = Map<Text, Deque<Reply>>()
  for request in visit.requests {
    if request.read == position and not request.reply.is_from_cache {
      waiting.get_or_insert(request.path, Deque()).push_back(request.reply)
    }
  }

  paths.map(path => waiting.get_or_insert(path, Deque()).pop_front())
}

// Returns the server's last word on each path. One that the repeat didn't ask for counts as
// unchanged.
fn latest_replies(first: Visit, repeat: Visit) -> Map<Text, Reply> {
  var latest = Map<Text, Reply>()
  for path, download in first.downloads() { latest[path] = as_not_modified(download) }
  for request in repeat.requests {
    if not request.reply.is_from_cache { latest[request.path] = request.reply }
  }

  latest
}

fn as_not_modified(download: Reply) -> Reply {
  content = download.content() else panic("a download has content")
  Reply { head_bytes: download.head_bytes, outcome: :not_modified(content) }
}

// `seen` answered a phone that had the first visit's last `download`. One that asks once may have
// `kept` an earlier copy, or none, and this returns what it would get.
fn answer_for(kept: Frozen<Content>?, seen: Reply, download: Reply?) -> Reply {
  content = seen.content() else return seen
  is_current = kept is some(own) and own.validators.matches(content.validators)
  if seen.outcome is :not_modified(_) and not is_current {
    download else panic("only what the first visit got can be not modified")
  } else if seen.replaced is not none and is_current {
    as_not_modified(seen)
  } else {
    seen
  }
}
