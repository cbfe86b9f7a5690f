// What the claims about a visit mean. Of the code, these only call `Field.find` and
// `address.lead`.
part of visit

// The record of a visit is true to the screen's description.
pub spec fn is_visit_of(screen: Screen, visit: Visit) -> Bool {
  is_sorted_by_read(visit.requests)
    and has_its_needs(screen, visit.requests)
    and (every request in visit.requests { not kept_error_object(screen, request) })
    and every position in 0..screen.reads.size { was_followed(screen, visit, position) }
}

// The request is recorded as a success, though it got an error object.
pub spec fn kept_error_object(screen: Screen, request: Request) -> Bool {
  body_of(request.reply) is some(root) and is_error_object(screen, request.read, root)
}

// The read shows fields by name, and this is an object that has members, none of which begins a
// field that's shown or that a later read takes.
spec fn is_error_object(screen: Screen, position: Size, root: json.Node) -> Bool {
  opaque

  screen.reads.get(position) is some(described)
    and (any shown in described.shows { shown.steps.size > 0 })
    and root.as_object() is some(members)
    and members.count() > 0
    and every wanted: Field {
      if described.shows.has(wanted)
          or any later in screen.reads { feeds(position, wanted, later) } {
        wanted.steps.first() is not some(:member(name)) or root.get(name) is none
      }
    }
}

pub spec fn is_sorted_by_read(requests: [Request]) -> Bool {
  every index, request in requests {
    every other in 0..index { requests[other].read <= request.read }
  }
}

pub spec fn has_its_needs(screen: Screen, requests: [Request]) -> Bool {
  every index, request in requests {
    screen.reads.get(request.read) is some(described)
      and are_needs_of(described, requests[..index], request.needs)
  }
}

// A request needs an earlier response from each read that it takes values from, and from no other.
pub spec fn are_needs_of(described: Read, earlier: [Request], needs: [Size]) -> Bool {
  (every need in needs {
    need < earlier.size and takes_from(described, earlier[need].read)
  })
    and every source: Size {
      if takes_from(described, source) {
        any need in needs { earlier[need].read == source }
      }
    }
}

// The read's requests are the described ones, and none is left out unless the record says so.
spec fn was_followed(screen: Screen, visit: Visit, position: Size) -> Bool {
  earlier = visit.requests.filter(request => request.read < position)
  screen.reads.get(position) is some(described)
    and earlier.is_prefix_of(visit.requests)
    and (every one in made_by(visit.requests, position) {
      is_planned(visit.site, described, earlier, one)
    })
    and (is_unmade(visit, position) or made_every_request(screen, visit, position))
}

pub spec fn is_unmade(visit: Visit, position: Size) -> Bool {
  any one in visit.unmade { one.read == position }
}

pub spec fn made_every_request(screen: Screen, visit: Visit, position: Size) -> Bool {
  screen.reads.get(position) is some(described)
    and is_complete(
      visit.site,
      described,
      visit.requests.filter(request => request.read < position),
      made_by(visit.requests, position),
    )
}

spec fn is_complete(site: web.Site, described: Read, earlier: [Request], made: [Planned]) -> Bool {
  opaque

  if described.is_once_per_path {
    has_one_for_each_path(site, described, earlier, made)
  } else {
    has_one_for_each_value(site, described, earlier, made)
  }
}

// No path is asked for twice, and none that a value of the read's `for_each` gives is left out.
spec fn has_one_for_each_path(
  site: web.Site,
  described: Read,
  earlier: [Request],
  made: [Planned],
) -> Bool {
  opaque

  list = described.for_each else return made.size == 1
  made.all_distinct(one => one.path) and every index, source in earlier {
    if source.read == list.source {
      values_in(source, list.field) is some(items) and every item in items {
        any one in made {
          one.path.bytes
            == path_for(filling_of(site, described), described.path, earlier, (index, item))
        }
      }
    }
  }
}

// A read makes one request, or else one for each value that its `for_each` names, in each response
// to its source.
spec fn has_one_for_each_value(
  site: web.Site,
  described: Read,
  earlier: [Request],
  made: [Planned],
) -> Bool {
  opaque

  list = described.for_each else return made.size == 1
  made.size == earlier.sum(source => item_count(source, list)) and every index, source in earlier {
    if source.read == list.source {
      values_in(source, list.field) is some(items)
        and covers(site, described, earlier, index, items, made)
    }
  }
}

spec fn item_count(source: Request, list: Input) -> Int {
  if source.read == list.source and values_in(source, list.field) is some(items) {
    items.size
  } else {
    0
  }
}

spec fn covers(
  site: web.Site,
  described: Read,
  earlier: [Request],
  index: Size,
  items: [json.Node],
  made: [Planned],
) -> Bool {
  every item in items {
    any one in made {
      is_filled(filling_of(site, described), described.path, earlier, (index, item), one)
    }
  }
}

spec fn made_by(requests: [Request], position: Size) -> [Planned] {
  requests.filter(request => request.read == position).map(request => Planned {
    path: request.path,
    needs: request.needs,
    destination: request.destination,
  })
}

// The request is the read's only one, or is for a value that its `for_each` names.
spec fn is_planned(site: web.Site, described: Read, earlier: [Request], planned: Planned) -> Bool {
  opaque

  list = described.for_each
    else return is_filled(filling_of(site, described), described.path, earlier, none, planned)
  any index, source in earlier {
    source.read == list.source
      and values_in(source, list.field) is some(items)
      and any item in items {
        is_filled(filling_of(site, described), described.path, earlier, (index, item), planned)
      }
  }
}

spec fn is_same_request(a: Planned, b: Planned) -> Bool {
  a.path == b.path
    and a.needs == b.needs
    and (a.destination is :server) == (b.destination is :server)
}

// The path is the described one with its values put in, and the needs are just the responses that
// those came from. It goes to the server unless it's a link to another.
spec fn is_filled(
  filling: Filling,
  pieces: [Piece],
  earlier: [Request],
  item: (Size, json.Node)?,
  planned: Planned,
) -> Bool {
  opaque

  planned.path.bytes == path_for(filling, pieces, earlier, item)
    and (every piece in pieces {
      text_of(filling, piece, earlier, item) is not none
        and if origin_of(piece, earlier, item) is some(index) { planned.needs.has(index) }
    })
    and every need in planned.needs {
      any piece in pieces { origin_of(piece, earlier, item) == need }
    }
    and (planned.destination is :elsewhere(_)) == any piece in pieces {
      node_of(piece, earlier, item) is some(node) and leads_elsewhere(filling, node)
    }
}

spec fn path_for(
  filling: Filling,
  pieces: [Piece],
  earlier: [Request],
  item: (Size, json.Node)?,
) -> [u8] {
  pieces.flat_map(piece => text_of(filling, piece, earlier, item) else [])
}

// The position of the request whose response has this piece's value.
spec fn origin_of(piece: Piece, earlier: [Request], item: (Size, json.Node)?) -> Size? {
  match piece {
    :text(_) => none
    :value(input) => earlier.find_where(request => request.read == input.source)
    :of_item(_) => (try item).0
  }
}

spec fn text_of(
  filling: Filling,
  piece: Piece,
  earlier: [Request],
  item: (Size, json.Node)?,
) -> [u8]? {
  if piece is :text(text) {
    text.bytes
  } else {
    value_at(filling, try node_of(piece, earlier, item))
  }
}

spec fn node_of(piece: Piece, earlier: [Request], item: (Size, json.Node)?) -> json.Node? {
  match piece {
    :text(_) => none
    :value(input) =>
      input.field.find(try body_of(earlier[try origin_of(piece, earlier, item)].reply))?.first()
    :of_item(wanted) => wanted.find((try item).1)?.first()
  }
}

spec fn leads_elsewhere(filling: Filling, node: json.Node) -> Bool {
  filling is :link(site)
    and node.value() is :text(link)
    and address.lead(site, link) is :other_server(_)
}

spec fn filling_of(site: web.Site, described: Read) -> Filling {
  if described.is_link { :link(site) } else { :encoded }
}

spec fn value_at(filling: Filling, node: json.Node) -> [u8]? {
  value = node.value()
  if filling is :link(site) {
    return if value is :text(link)
        and address.lead(site, link) is :path(path) | :other_server(path) {
      path.bytes
    } else {
      none
    }
  }

  match value {
    :text(text) | :number(text) => text.bytes.url_coded()
    :bool(flag) => (if flag { "true" } else { "false" }).bytes.url_coded()
    else => none
  }
}

spec fn values_in(request: Request, wanted: Field) -> List<json.Node>? {
  wanted.find(try body_of(request.reply))
}

spec fn body_of(reply: Reply) -> json.Node? {
  match reply.outcome {
    :downloaded(content) | :not_modified(content) => (try content.document).root()
    :failed(_) => none
  }
}

// Recording a read's requests changes nothing that the reads before it depend on.
proof fn one_more_read(
  screen: Screen,
  position: Size,
  before: Visit,
  planned: [Planned],
  after: Visit,
) {
  require position < screen.reads.size and identical(before.site, after.site)
  require every request in before.requests { request.read < position }
  require is_sorted_by_read(before.requests) and has_its_needs(screen, before.requests)
  require every done in 0..position { was_followed(screen, before, done) }
  require every one in planned {
    is_planned(before.site, screen.reads[position], before.requests, one)
  }

  require before.unmade.is_prefix_of(after.unmade)
  require is_unmade(after, position)
    or is_complete(before.site, screen.reads[position], before.requests, planned)
  require after.requests.size == before.requests.size + planned.size
  require before.requests.is_prefix_of(after.requests)
  require every at, one in planned {
    request = after.requests[before.requests.size + at]
    request.read == position
      and request.path == one.path
      and request.needs == one.needs
      and request.destination == one.destination
  }

  claim is_sorted_by_read(after.requests) and has_its_needs(screen, after.requests)
  claim every done in 0..=position { was_followed(screen, after, done) }

  prove every index, request in after.requests {
    screen.reads.get(request.read) is some(described)
      and are_needs_of(described, after.requests[..index], request.needs)
  } by {
    if index >= before.requests.size {
      planned_has_its_needs(
        before.site,
        screen.reads[position],
        before.requests,
        planned[index - before.requests.size],
      )
    } else {
      prove identical(after.requests[..index], before.requests[..index])
      prove identical(request, before.requests[index])
    }
  }

  added = after.requests[before.requests.size..]
  prove identical(after.requests, before.requests + added)
  prove every request in added { request.read == position }
  prove every done in 0..position { was_followed(screen, after, done) } by {
    filter_none(added, request => request.read < done)
    filter_none(added, request => request.read == done)
    prove identical(
      after.requests.filter(request => request.read < done),
      before.requests.filter(request => request.read < done),
    )
    prove identical(
      after.requests.filter(request => request.read == done),
      before.requests.filter(request => request.read == done),
    )
    prove was_followed(screen, before, done)
    prove if is_unmade(before, done) { is_unmade(after, done) }
  }

  prove identical(after.requests.filter(request => request.read < position), before.requests)
  prove identical(after.requests.filter(request => request.read == position), added)
  prove made_by(after.requests, position) == planned
  prove was_followed(screen, after, position)
}

proof fn planned_has_its_needs(
  site: web.Site,
  described: Read,
  earlier: [Request],
  planned: Planned,
) {
  require is_planned(site, described, earlier, planned)

  claim are_needs_of(described, earlier, planned.needs)
}

proof fn no_path_is_lost(
  site: web.Site,
  described: Read,
  earlier: [Request],
  planned: [Planned],
  kept: [Planned],
) {
  require described.for_each is not none and kept.all_distinct(one => one.path)
  require every one in planned {
    any first in kept { first.path == one.path }
  }

  claim if has_one_for_each_value(site, described, earlier, planned) {
    has_one_for_each_path(site, described, earlier, kept)
  }
}

proof fn same_request_is_planned(
  site: web.Site,
  described: Read,
  earlier: [Request],
  planned: [Planned],
  kept: Planned,
) {
  require every one in planned { is_planned(site, described, earlier, one) }
  require any one in planned { is_same_request(one, kept) }

  claim is_planned(site, described, earlier, kept)
}
