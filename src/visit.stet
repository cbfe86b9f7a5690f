// One opening of a screen: follows its chains of reads, putting values into the paths that need
// them.
part visit_rules

import json
import tasks
import web
import ./address
import ./fetch { Content, Reply, Server }
import ./field { Field }
import ./screen { Input, Piece, Read, Screen, feeds, takes_from }

// `read` is a position in the screen's reads. `needs` has the positions, in the visit, of the
// requests whose values went into `path`.
pub data Request {
  read: Size,
  path: Text,
  needs: List<Size>,
  destination: Destination,
  reply: Reply,
}

// A link to another server isn't followed, but a phone would make that request, so it's recorded as
// one that failed. It has several `links` if `once_per_path` made one request for them all.
pub type Destination = server | elsewhere(links: Faults)

// What's wrong with one of a read's values. `turn` keeps a read's faults in the order of its
// values.
pub data Fault { turn: Size, reason: Text }
pub type Faults = List<Fault> where it.size > 0

pub data Unmade { read: Size, fault: Fault }

// The requests are in the order of their reads, and their paths are below `site` unless they're
// whole addresses. `unmade` says why any others couldn't be made.
pub data Visit { site: web.Site, requests: List<Request> = [], unmade: List<Unmade> = [] }

data Planned { path: Text = "", needs: List<Size> = [], destination: Destination = :server }
data NoValue { reason: Text }

// How a value goes into a path: percent-encoded, or as a link in a response from this site.
type Filling = encoded | link(web.Site)

// This only decides how long the tool takes. The model has its own limit.
const max_real_requests = 4

// Opens the screen with an empty cache, and then again with what the first visit kept.
pub fn first_and_repeat(server: Server, screen: Screen) -> (Visit, Visit) {
  proved require server.client.retry is none

  claim is_visit_of(screen, result.0) and is_visit_of(screen, result.1)

  // What a path may take from the cache is the first visit's copy of it, after the screen's wait.
  claim every fetch.get_again(_, path, cached, wait) returned _ {
    wait == screen.repeat_after_s and identical(cached, result.0.cache().get(path))
  }

  site = server.client.site
  first = perform(site, screen, path => fetch.get(server, path, none))
  cache = first.cache()
  (
    first,
    perform(site, screen, path => {
      fetch.get_again(server, path, cache.get(path), screen.repeat_after_s)
    }),
  )
}

// Returns the last content that came for each path.
pub fn Visit.cache(self) -> Map<Text, Frozen<Content>> {
  claim every path, content in result {
    any request in @requests {
      request.path == path and identical(request.reply.content(), some(content))
    }
  }

  var cache = Map<Text, Frozen<Content>>()
  for request in @requests {
    if request.reply.content() is some(content) { cache[request.path] = content }
  }

  cache
}

// Returns the last reply that brought each path's content.
pub fn Visit.downloads(self) -> Map<Text, Reply> {
  downloads = @requests.filter(request => request.reply.outcome is :downloaded(_))
  Map.of(downloads, request => (request.path, request.reply))
}

pub fn perform(site: web.Site, screen: Screen, get: fn(Str) -> Reply) -> Visit {
  claim is_visit_of(screen, result)

  follow(site, screen, (_, paths) => {
    tasks.map(paths, max_tasks: max_real_requests, path => get(path))
  })
}

// `answer` is given each read's position and its paths at this site, and returns a reply for each.
pub fn follow(site: web.Site, screen: Screen, answer: fn(Size, [Text]) -> List<Reply>) -> Visit {
  claim is_visit_of(screen, result)

  var visit = Visit { site }
  for position in 0..screen.reads.size {
    // The record is true for the reads so far, and has no request of a later one.
    invariant every done in 0..position { was_followed(screen, visit, done) }
    invariant every request in visit.requests { request.read < position }
    invariant every request in visit.requests { not kept_error_object(screen, request) }
    invariant is_sorted_by_read(visit.requests) and has_its_needs(screen, visit.requests)

    spec before = visit
    planned = visit.plan(screen, position)
    paths = planned.filter(one => one.destination is :server).map(one => one.path)
    answers = answer(position, paths)
    var answered = 0
    for index, Planned { path, needs, destination } in planned {
      invariant visit.requests.size == before.requests.size + index
      invariant before.requests.is_prefix_of(visit.requests)
      invariant every request in visit.requests { not kept_error_object(screen, request) }

      reply = match destination {
        :server => checked(screen, position, answers[answered])
        :elsewhere(links) => fetch.failure_of_unknown_size(links[0].reason)
      }

      if destination is :server { answered += 1 }
      visit.requests.push(Request { read: position, path, needs, destination, reply })
    }

    proof one_more_read(screen, position, before, planned, visit)
  }

  visit
}

// Fails a reply whose content isn't what the read at this position is for.
fn checked(screen: Screen, position: Size, take reply: Reply) -> Reply {
  claim if body_of(result) is some(root) { not is_error_object(screen, position, root) }
  claim result.is_from_cache == (old reply).is_from_cache

  content = reply.content() else return reply
  if content.document is some(document) {
    if has_only_other_members(screen, position, document.root()) {
      reply.outcome = :failed("the response has none of the fields that are shown")
    }
  } else if screen.looks_inside(position) {
    reply.outcome = :failed("the response isn't JSON")
  }

  reply
}

// An empty object isn't taken for an error, since many servers leave out what's null.
fn has_only_other_members(screen: Screen, position: Size, root: json.Node) -> Bool {
  claim result == is_error_object(screen, position, root)

  described = screen.reads[position]
  described.names_fields()
    and root.as_object() is some(members)
    and members.count() > 0
    and not described.shows.any(shown => shown.begins_in(root))
    and not screen.reads.any(
      later => later.taken_from(position).any(taken => taken.begins_in(root))
    )
}

// Returns what the read at this position got.
pub fn Visit.contents(self, position: Size) -> List<Frozen<Content>> {
  @requests.filter_map(request => if request.read == position {
    request.reply.content()
  } else {
    none
  })
}

// Whether the read at this position got responses, and none on either visit has this field.
pub fn lacks(first: Visit, repeat: Visit, position: Size, wanted: Field) -> Bool {
  contents = first.contents(position) + repeat.contents(position)
  wanted.is_absent(contents.filter_map(content => content.document?.root()))
}

// Whether any response to the read at this position couldn't be measured.
pub fn Visit.is_counted_as_limit(self, position: Size) -> Bool {
  @requests.any(request => request.read == position and request.reply.is_counted_as_limit)
}

// Returns all that went wrong with the read at this position: each fault of its values once, and
// then each failure at the server.
pub fn Visit.problems(self, position: Size) -> List<Text> {
  claim result.is_empty()
    == (not is_unmade(self, position) and every request in @requests {
      request.read != position or request.reply.outcome is not :failed(_)
    })

  var faults = @unmade.filter(one => one.read == position).map(one => one.fault)
  var failures = List<Text>()
  for at, request in @requests {
    invariant (faults.is_empty() and failures.is_empty())
      == (not is_unmade(self, position) and every done in @requests[..at] {
        done.read != position or done.reply.outcome is not :failed(_)
      })

    if request.read == position and request.reply.outcome is :failed(reason) {
      match request.destination {
        :server => failures.push("GET {request.path}: {reason}")
        :elsewhere(links) => faults.extend(links)
      }
    }
  }

  faults.sort_by(fault => fault.turn)
  Set.of(faults.map(fault => fault.reason)).keys() + failures
}

// Returns the requests that a read can make, and records why it can't make any others.
fn Visit.plan(edit self, screen: Screen, position: Size) -> List<Planned> {
  claim identical(@requests, old @requests) and identical(@site, old @site)
  claim (old @unmade).is_prefix_of(@unmade)
  claim every one in result { is_planned(@site, screen.reads[position], @requests, one) }
  claim is_unmade(self, position) or is_complete(@site, screen.reads[position], @requests, result)

  described = screen.reads[position]
  var planned = List<Planned>(), faults = List<Fault>()
  if described.for_each is some(list) {
    if not @problems(list.source).is_empty() {
      faults.push(Fault { turn: 0, reason: source_failed(screen, list).reason })
    }

    for index, request in @requests {
      // Until there's a fault to record, no response has failed and no item has been passed over.
      invariant if faults.is_empty() {
        every other in @requests {
          other.read != list.source or other.reply.outcome is not :failed(_)
        }
      }

      invariant if faults.is_empty() {
        planned.size == @requests[..index].sum(source => item_count(source, list))
      }

      invariant every done in 0..index {
        if faults.is_empty() and @requests[done].read == list.source {
          values_in(@requests[done], list.field) is some(found)
            and covers(@site, described, @requests, done, found, planned)
        }
      }

      if request.read != list.source { continue }
      content = request.reply.content() else continue
      items = list.field.find(root_of(content)) else {
        reason = why_not_found(list.field, root_of(content), request.path)
        faults.push(Fault { turn: planned.size + faults.size, reason })
        continue
      }

      prove identical(values_in(request, list.field), some(items))
      spec so_far = planned
      spec was_whole = faults.is_empty()
      for at, item in items {
        invariant so_far.is_prefix_of(planned)
        invariant if faults.is_empty() {
          was_whole
            and planned.size == so_far.size + at
            and covers(@site, described, @requests, index, items[..at], planned)
        }

        turn = planned.size + faults.size
        one = @fill_path(screen, described, (index, item), turn) catch e {
          if is_new(e.reason, faults) { faults.push(Fault { turn, reason: e.reason }) }
          continue
        }

        prove is_planned(@site, described, @requests, one)
        planned.push(one)
      }
    }
  } else {
    planned.push(@fill_path(screen, described, none, turn: 0)) catch e {
      faults.push(Fault { turn: 0, reason: e.reason })
    }
  }

  prove if faults.is_empty() { has_one_for_each_value(@site, described, @requests, planned) }
  if described.is_once_per_path {
    firsts = first_for_each_path(planned)
    proof no_path_is_lost(@site, described, @requests, planned, firsts)
    prove every kept in firsts { is_planned(@site, described, @requests, kept) } by {
      same_request_is_planned(@site, described, @requests, planned, kept)
    }

    planned = firsts
  }

  for fault in take faults { @unmade.push(Unmade { read: position, fault }) }
  planned
}

fn first_for_each_path(planned: [Planned]) -> List<Planned> {
  claim result.all_distinct(one => one.path)
  claim every one in planned {
    any kept in result { kept.path == one.path }
  }

  claim every kept in result {
    planned.first_where(one => one.path == kept.path) is some(first)
      and is_same_request(first, kept)
  }

  var firsts = List<Planned>(), places = Map<Text, Size>()
  for at, one in planned {
    // Adding links to a request leaves it the same request.
    invariant every kept in firsts {
      planned[..at].first_where(other => other.path == kept.path) is some(first)
        and is_same_request(first, kept)
    }

    if places.get(one.path) is some(place) {
      firsts[place].destination.add_links(one.destination)
    } else {
      places[one.path] = firsts.size
      firsts.push(one)
    }
  }

  firsts
}

fn Destination.add_links(edit self, other: Destination) {
  claim (self is :server) == (old self is :server)

  if edit self is :elsewhere(links) and other is :elsewhere(more) {
    for link in more {
      if is_new(link.reason, links) { links.push(link) }
    }
  }
}

// A long list's items often fail alike, and a reason is only reported once.
fn is_new(reason: Str, faults: [Fault]) -> Bool { faults.last()?.reason != reason }

fn source_failed(screen: Screen, input: Input) -> NoValue {
  NoValue { reason: "it needs {screen.reads[input.source].name}, which failed" }
}

fn why_not_found(wanted: Field, root: json.Node, origin: Str) -> Text {
  if wanted.is_absent([root]) {
    "{origin} has no {wanted.text()}"
  } else {
    "part of the {wanted.text()} of {origin} has another shape"
  }
}

fn root_of(content: Content) -> json.Node {
  (content.document else panic("a response that feeds others has failed unless it's JSON")).root()
}

// `item` is where `for_each` has got to, with the position of the request that it came from.
fn Visit.fill_path(
  self,
  screen: Screen,
  described: Read,
  item: (Size, json.Node)?,
  turn: Size,
) -> Planned {
  claim if succeeds {
    is_filled(filling_of(@site, described), described.path, @requests, item, result)
  }

  filling: Filling = if described.is_link { :link(@site) } else { :encoded }
  var planned = Planned {}
  for at, piece in described.path {
    invariant is_filled(filling, described.path[..at], @requests, item, planned)

    match piece {
      :text(text) => planned.path.add(text)
      :of_item(wanted) => {
        (index, node) = item else panic("a description can't name an item without for_each")
        planned.add_value(filling, wanted, node, "an item from {@requests[index].path}", turn)
        planned.needs.push_unique(index)
      }
      :value(input) => {
        index = @requests.find_where(request => request.read == input.source)
          else fail source_failed(screen, input)
        content = @requests[index].reply.content() else fail source_failed(screen, input)
        planned.add_value(filling, input.field, root_of(content), @requests[index].path, turn)
        planned.needs.push_unique(index)
      }
    }
  }

  planned
}

fn Planned.add_value(
  edit self,
  filling: Filling,
  wanted: Field,
  root: json.Node,
  origin: Str,
  turn: Size,
) {
  claim @needs == old @needs
  claim if succeeds {
    wanted.find(root)?.first() is some(node)
      and value_at(filling, node) is some(text)
      and @path.bytes == (old @path).bytes + text
      and (@destination is :server)
        == (old @destination is :server and not leads_elsewhere(filling, node))
  }

  name = if wanted.steps.is_empty() { "value" } else { wanted.text() }
  node = wanted.find(root)?.first() else fail NoValue { reason: "{origin} has no {name}" }
  if filling is :link(site) {
    lead = if node.value() is :text(link) { address.lead(site, link) } else { :not_a_link }
    problem = match lead {
      :path(led_to) => return @path.add(led_to)
      :other_server(led_to) => {
        reason = "the {name} of {origin} is a link to another server than --server"
        @destination = :elsewhere([Fault { turn, reason }])
        return @path.add(led_to)
      }
      :not_a_link => "isn't a link that begins with /, http:// or https://"
      :unsendable => "is a link that can't be asked for as it's written"
    }

    fail NoValue { reason: "the {name} of {origin} {problem}" }
  }

  value: Text = match node.value() {
    :text(text) | :number(text) => text
    :bool(flag) => "{flag}"
    else => fail NoValue { reason: "the {name} of {origin} isn't a string, a number or a boolean" }
  }

  // With an empty id, /accounts/{id} would name the whole collection.
  if value.is_empty() and not @path.has('?') {
    fail NoValue { reason: "the {name} of {origin} is empty" }
  }

  @path.add(value.percent_encode())
}
