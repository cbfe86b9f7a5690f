// Works out what each change would save, by replaying the visits with that change made.
import ./asking_once
import ./budget { Times }
import ./caching { History, was_seen_to_change }
import ./fetch { Content, Reply }
import ./field { Field }
import ./joining { Call, Joined, Joining, keeps_needs }
import ./link { Link, Positive }
import ./loading
import ./screen { Screen, takes_from }
import ./tracing
import ./unused { is_unused }
import ./visit { Visit, is_visit_of }

// Reads are given by their positions. `embed` puts a read's response inside that of `host`.
pub type Change =
  | trim(read: Size)
  | batch(reads: List<Size>)
  | embed(read: Size, host: Size)
  | trim_all
  | one_response
  | ask_once(read: Size)
  | cache(read: Size)

// In microseconds. It's negative if the change would make a visit slower.
pub data Saving { first: Int, repeat: Int }

pub data Suggestion { change: Change, saving: Saving }
pub data UnusedField { read: Size, field: Field, json_bytes: Int, saving: Saving }

// Both lists start with what saves most. `unlisted` counts the other unused fields.
pub data Savings { fields: List<UnusedField>, unlisted: Size, suggestions: List<Suggestion> }

// What was measured of a screen that loaded.
pub data Study {
  link: Link,
  screen: read Screen,
  first: read Visit,
  repeat: read Visit,
  times: read Times,
}

// What's changed about one read.
data Remedy { dropped: Set<Field> = Set(), joining: Joining = :alone }

// What a change costs the repeat's requests, by their positions in the visit. Those in `unknown`
// are in a response that the phone has no copy of. Those in `downloads` take the sizes that they
// had on the first visit, since they're no longer fresh or no longer get a 304.
data Uncached { unknown: Set<Size> = Set(), downloads: Map<Size, Reply> = Map() }

spec fn Study.has_true_visits(self) -> Bool {
  is_visit_of(@screen, @first) and is_visit_of(@screen, @repeat)
}

// Reads can only be asked for together if all of their values come from above the first of them.
spec fn can_batch(screen: Screen, one: Int, other: Int) -> Bool {
  screen.reads.get(one) is some(described) and every source: Size {
    if takes_from(described, source) { source < other }
  }
}

spec fn can_apply(screen: Screen, remedies: [Remedy]) -> Bool {
  remedies.size == screen.reads.size and every one, remedy in remedies {
    every other, its_remedy in remedies {
      if remedy.joining is :batched and its_remedy.joining is :batched {
        can_batch(screen, one, other)
      }
    }
  }
}

spec fn is_possible(screen: Screen, change: Change) -> Bool {
  change is not :batch(positions) or every one in positions {
    every other in positions { can_batch(screen, one, other) }
  }
}

// Whether no screen uses these fields of the read at this position.
spec fn are_unused(screens: [Screen], screen: Screen, position: Int, names: Set<Field>) -> Bool {
  screen.reads.get(position) is some(target)
    and every name in names { is_unused(screens, target, name) }
}

spec fn drop_only_unused(screens: [Screen], screen: Screen, remedies: [Remedy]) -> Bool {
  every position, remedy in remedies { are_unused(screens, screen, position, remedy.dropped) }
}

// With gzip, a field with less JSON may cost more, so this many of a read's largest are timed, even
// if fewer are listed. Timing them all would take a map with many keys quadratic time.
const fields_to_time = 100

// Lists up to `max_fields` of each read's unused fields. `screens` is all of the app's, with
// their links traced, and `history` is the whole run's.
pub fn Study.savings(self, screens: [Screen], history: History, max_fields: Positive) -> Savings {
  proved require @has_true_visits()
  proved require if @traced() returns known { screens.has(known) }

  // No field that any screen shows or feeds to a request is listed, or trimmed for any saving.
  claim every one in result.fields {
    @traced().reads.get(one.read) is some(target) and is_unused(screens, target, one.field)
  }

  claim before Study.saving(_, remedies) { drop_only_unused(screens, @traced(), remedies) }

  claim every one in result.suggestions { one.saving.first > 0 or one.saving.repeat > 0 }

  // Caching is never suggested for a read whose response was seen to change.
  claim every one in result.suggestions {
    if one.change is :cache(position) {
      @screen.repeat_after_s is not none
        and not was_seen_to_change(history, @first, @repeat, position)
    }
  }

  var fields = List<UnusedField>(), unlisted: Size = 0, droppable = List<Set<Field>>()
  own = @traced()
  for position, described in own.reads {
    invariant droppable.size == position
    invariant every done, names in droppable { are_unused(screens, own, done, names) }
    invariant every one in fields {
      own.reads.get(one.read) is some(target) and is_unused(screens, target, one.field)
    }

    found = unused.find(screens, described, @first.contents(position), @repeat.contents(position))
    largest = found.entry_list().sorted_by(entry => -entry.value)
    var timed = List<UnusedField>()
    for entry in largest.first_items(max(max_fields, fields_to_time)) {
      invariant every one in timed {
        one.read == position and is_unused(screens, described, one.field)
      }

      var remedies = List.filled(@screen.reads.size, Remedy {})
      remedies[position].dropped.add(entry.key)
      timed.push(UnusedField {
        read: position,
        field: entry.key,
        json_bytes: entry.value,
        saving: @saving(remedies),
      })
    }

    timed.sort_by(one => (-one.saving.first - one.saving.repeat, -one.saving.first))
    fields.extend(timed.first_items(max_fields))
    unlisted += max(found.size - max_fields, 0)
    droppable.push(Set.of(found.keys()))
  }

  var suggestions = @changes(droppable)
    .map(change => Suggestion { change, saving: @saving(@remedies(change, droppable)) })
  for position in 0..@screen.reads.size {
    if @saving_if_asked_once(position) is some(saving) {
      suggestions.push(Suggestion { change: :ask_once(position), saving })
    }

    if @saving_if_cached(position, history) is some(saving) {
      suggestions.push(Suggestion { change: :cache(position), saving })
    }
  }

  suggestions.retain(one => one.saving.first > 0 or one.saving.repeat > 0)
  suggestions.sort_by(one => (-one.saving.first, -one.saving.repeat))
  fields.sort_by(one => (-one.saving.first, -one.saving.repeat))
  Savings { fields, unlisted, suggestions }
}

fn Study.traced(self) -> Screen { tracing.traced(@screen, @first, @repeat) }

fn Study.saving_if_asked_once(self, position: Size) -> Saving? {
  (first, repeat) = try asking_once.visits_if_set(@screen, @first, @repeat, position)
  Saving {
    first: @times.first.time - loading.of(@link, budget.transfers_of(@screen, first)).time,
    repeat: @times.repeat.time - loading.of(@link, budget.transfers_of(@screen, repeat)).time,
  }
}

fn Study.saving_if_cached(self, position: Size, history: History) -> Saving? {
  if not caching.may_suggest(@screen, @first, @repeat, position, history) { return none }
  transfers = caching.transfers_if_fresh(@screen, @first, @repeat, position)
  Saving { first: 0, repeat: @times.repeat.time - loading.of(@link, transfers).time }
}

// Returns the trims and joins that are worth trying, leaving out any that another would repeat.
fn Study.changes(self, droppable: [Set<Field>]) -> List<Change> {
  claim every change in result { is_possible(@screen, change) and change is not :cache(_) }

  var changes = List<Change>(), by_sources = Map<List<Size>, List<Size>>()
  for position, described in @screen.reads {
    invariant every change in changes { is_possible(@screen, change) and change is not :cache(_) }
    invariant every sources, siblings in by_sources {
      every sibling in siblings {
        sibling < position and every source: Size {
          sources.has(source) == takes_from(@screen.reads[sibling], source)
        }
      }
    }

    if not droppable[position].is_empty() { changes.push(:trim(position)) }
    if @first.contents(position).size > 1 or @repeat.contents(position).size > 1 {
      changes.push(:batch([position]))
    }

    if described.is_required {
      sources = described.sources()
      if sources.last() is some(host) { changes.push(:embed(position, host)) }
      by_sources.get_or_insert(sources, []).push(position)
    }
  }

  // Reads that wait for the same responses can be asked for together.
  for _, siblings in by_sources {
    if siblings.size > 1 { changes.push(:batch(siblings)) }
  }

  if droppable.count(fields => not fields.is_empty()) > 1 { changes.push(:trim_all) }
  if @screen.reads.count(described => described.is_required) > 1 { changes.push(:one_response) }
  changes
}

fn Study.remedies(self, change: Change, droppable: [Set<Field>]) -> List<Remedy> {
  claim if is_possible(@screen, change) { can_apply(@screen, result) }
  claim result.size == @screen.reads.size
  claim every position, remedy in result {
    every name in remedy.dropped { droppable.get(position) is some(names) and names.has(name) }
  }

  var remedies = List.filled(@screen.reads.size, Remedy {})
  match change {
    :trim(position) => remedies[position].dropped = droppable[position]
    :batch(positions) => for position in positions {
      invariant remedies.size == @screen.reads.size
      invariant every at, remedy in remedies { remedy.joining is :alone or positions.has(at) }

      remedies[position].joining = :batched
    }
    :embed(position, _) => remedies[position].joining = :embedded
    :trim_all => for position, fields in droppable { remedies[position].dropped = fields }
    :one_response => for position, described in @screen.reads {
      if not described.is_required { continue }
      remedies[position] = Remedy {
        dropped: droppable[position],
        joining: if described.sources().is_empty() { :batched } else { :embedded },
      }
    }
    :ask_once(_) | :cache(_) => {}  // No response is trimmed or joined.
  }

  remedies
}

fn Study.saving(self, remedies: [Remedy]) -> Saving {
  proved require @has_true_visits() and can_apply(@screen, remedies)

  // A saving is the measured time, less that of the same visit with the remedies.
  claim result.first
    == @times.first.time - loading.of(@link, @joined(@first, remedies).transfers).time
  claim result.repeat
    == @times.repeat.time
      - loading.of(@link, @joined(@repeat, remedies, @uncached(remedies)).transfers).time

  Saving {
    first: @times.first.time - @time_with(@first, remedies),
    repeat: @times.repeat.time - @time_with(@repeat, remedies, @uncached(remedies)),
  }
}

// A joined response is only in the cache if the first visit got one with the same parts, in the
// same order. Finds the repeat's requests that are in one that isn't.
fn Study.uncached(self, remedies: [Remedy]) -> Uncached {
  proved require @has_true_visits() and can_apply(@screen, remedies)

  var uncached = Uncached {}
  if remedies.all(remedy => remedy.joining is :alone) { return uncached }

  earlier = @joined(@first, remedies)
  (known, fresh) = (@cached_paths(earlier, remedies), @fresh_paths(earlier))
  joined = @joined(@repeat, remedies)
  paths = paths_by_carrier(@repeat, joined)
  (is_known, was_fresh) =
    (paths.map(parts => known.has(parts)), paths.map(parts => fresh.has(parts)))
  downloads = @first.downloads()
  for index, request in @repeat.requests {
    carrier = joined.carriers[index]
    if joined.transfers[carrier].is_cached and was_fresh[carrier] { continue }
    if not is_known[carrier] { uncached.unknown.add(index) }
    if request.reply.is_from_cache
        or (request.reply.outcome is :not_modified(_) and not is_known[carrier]) {
      uncached.downloads[index] =
        downloads.get(request.path) else panic("only what the first visit got can be not modified")
    }
  }

  uncached
}

// Returns the paths in each of the first visit's responses whose parts are all still fresh.
fn Study.fresh_paths(self, joined: Joined) -> Set<List<Text>> {
  var paths = paths_by_carrier(@first, joined)
  for index, request in @first.requests {
    if fetch.from_cache(request.reply.content(), @screen.repeat_after_s) is none {
      paths[joined.carriers[index]].clear()
    }
  }

  Set.of(paths.filter(parts => not parts.is_empty()))
}

// Returns the paths in each of the first visit's responses. The repeat only checks a path's last
// copy, so a response that has a different one is left out.
fn Study.cached_paths(self, joined: Joined, remedies: [Remedy]) -> Set<List<Text>> {
  proved require @has_true_visits() and can_apply(@screen, remedies)

  cache = @first.cache()
  var paths = paths_by_carrier(@first, joined)
  for index, request in @first.requests {
    last = cache.get(request.path) else continue
    if not is_copy_of(request.reply, last, remedies[request.read].dropped) {
      paths[joined.carriers[index]].clear()
    }
  }

  Set.of(paths.filter(parts => not parts.is_empty()))
}

// The first of the conditions is the ETag, or else the date. A fresh copy may have neither.
fn is_copy_of(reply: Reply, last: Content, dropped: Set<Field>) -> Bool {
  content = reply.content() else return false
  is_same = if last.conditions.is_empty() {
    content.digest == last.digest
  } else {
    content.conditions.first() == last.conditions.first()
  }

  is_same or unused.are_same_without(content, last, dropped)
}

fn paths_by_carrier(visit: Visit, joined: Joined) -> List<List<Text>> {
  var paths = List.filled(joined.transfers.size, List<Text>())
  for index, request in visit.requests { paths[joined.carriers[index]].push(request.path) }
  paths
}

fn Study.time_with(
  self,
  visit: Visit,
  remedies: [Remedy],
  uncached: Uncached = Uncached {},
) -> Int {
  proved require is_visit_of(@screen, visit) and can_apply(@screen, remedies)

  loading.of(@link, @joined(visit, remedies, uncached).transfers).time
}

// Returns the visit's transfers as they'd be with these remedies.
fn Study.joined(
  self,
  visit: Visit,
  remedies: [Remedy],
  uncached: Uncached = Uncached {},
) -> Joined {
  proved require is_visit_of(@screen, visit) and can_apply(@screen, remedies)

  // Whatever is batched, a request still waits for the values that it needs.
  claim result.carriers.size == visit.requests.size
  claim every index, request in visit.requests {
    carrier = result.carriers[index]
    result.transfers.get(carrier) is some(transfer)
      and keeps_needs(
        request.needs,
        remedies[request.read].joining,
        carrier,
        transfer.needs,
        result.carriers,
      )
      and (transfer.is_required or not @screen.reads[request.read].is_required)
  }

  // No response comes from the cache if it has a part that didn't.
  claim every index, request in visit.requests {
    request.reply.is_from_cache or not result.transfers[result.carriers[index]].is_cached
  }

  // A response only loses the fields that are dropped from its own read.
  claim before unused.size_without(content, dropped) {
    any request in visit.requests {
      request.reply.content() is some(own)
        and identical(own, content)
        and identical(dropped, remedies[request.read].dropped)
    }
  }

  // No response counts as not modified if something that's left in it has changed.
  claim before joining.join(parts) {
    parts.size == visit.requests.size and every index, request in visit.requests {
      parts[index].is_modified
        or request.reply.outcome is :not_modified(_)
        or (request.reply.outcome is :downloaded(content)
          and request.reply.replaced is some(cached)
          and unused.are_same_without(cached, content, remedies[request.read].dropped))
    }
  }

  calls = List.filled_by(visit.requests.size, index => {
    request = visit.requests[index]
    remedy = remedies[request.read]
    measured = uncached.downloads.get(index) else request.reply
    Call {
      needs: request.needs,
      head_bytes: measured.head_bytes,
      body_bytes: request.reply.content()
          .map(content => unused.size_without(content, remedy.dropped))
        else measured.body_bytes,
      is_modified: uncached.unknown.has(index) or is_modified(request.reply, remedy.dropped),
      is_cached: request.reply.is_from_cache and not uncached.downloads.has(index),
      is_required: @screen.reads[request.read].is_required,
      joining: remedy.joining,
    }
  })

  prove every index, request in visit.requests {
    calls[index].needs == request.needs
      and (request.reply.is_from_cache or not calls[index].is_cached)
      and calls[index].joining == remedies[request.read].joining
      and calls[index].is_required == @screen.reads[request.read].is_required
  }

  joining.join(calls)
}

// Whether the body would be sent if the server dropped these fields. This takes a new ETag to be
// made from the body, unless the body that came with it is the same.
fn is_modified(reply: Reply, dropped: Set<Field>) -> Bool {
  :downloaded(content) = reply.outcome else return reply.outcome is :failed(_)
  cached = reply.replaced else return true
  dropped.is_empty()
    or not unused.are_same_without(cached, content, dropped)
    or unused.are_same_without(cached, content, Set())
}
