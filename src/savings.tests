import gzip
import random
import ./budget { Verdict }
import ./fetch { Content, Reply }
import ./freshness { Terms }
import ./report
import ./samples {
  Move, Resource, Shape, api, history_of, path_of, reply_of, screen_of, values_at, visit_of,
  visits_to, without,
}
import ./visit

// At 8 kbps, a byte takes a millisecond. The samples' heads take 10.
const slow = Connection { kbps: 8, round_trip_ms: 100, max_parallel: 2 }

// The same visit again, with nothing modified.
fn unchanged(take visit: Visit) -> Visit {
  for edit request in visit.requests {
    content = request.reply.content() else continue
    request.reply = Reply { ..request.reply, body_bytes: 0, outcome: :not_modified(content) }
  }

  visit
}

fn and_unchanged(first: Visit) -> (Visit, Visit) { (first, unchanged(first)) }

type Slots = Int where 1 <= it <= 3

// A screen's two visits, as they're timed on the slow connection.
data Measured {
  connection: Connection,
  home: Screen,
  first: Visit,
  repeat: Visit,
  verdict: Verdict,
}

fn measure(home: Screen, visits: (Visit, Visit), slots: Slots = 2) -> Measured {
  (connection, (first, repeat)) = (Connection { ..slow, max_parallel: slots }, visits)
  Measured {
    connection,
    home,
    first,
    repeat,
    verdict: budget.judge(connection, home, first, repeat),
  }
}

fn Measured.study(self) -> Study {
  times = @verdict.times() else panic("the screen loads")
  Study { connection: @connection, screen: @home, first: @first, repeat: @repeat, times }
}

// The `others` are described, but not visited.
fn Measured.savings(self, max_fields: Positive = 10, others: [Screen] = []) -> Savings {
  @study().savings([@study().traced()] + others, history_of(@first, @repeat), max_fields)
}

// How much faster the changed screen really is.
fn Measured.saved_by(self, changed: Measured) -> Saving {
  (before, after) = (@study(), changed.study())
  Saving {
    first: before.times.first.time - after.times.first.time,
    repeat: before.times.repeat.time - after.times.repeat.time,
  }
}

fn savings_of(home: Screen, bodies: [(Str, Str)], max_fields: Positive = 10) -> Savings {
  measure(home, and_unchanged(visit_of(home, bodies))).savings(max_fields)
}

// The cards are read for each of the ids, and show this field, or else all that they have.
fn cards_screen(shows: Str = "", wait: Int? = none) -> Screen {
  home = screen_of([
    `{"name": "ids", "path": "/ids"}`,
    `{"name": "cards", "for_each": "ids[]", "path": "/c/{item}", ` + "\"shows\": [\"{shows}\"]}",
  ])
  Screen { ..home, repeat_after_s: wait }
}

fn outline(savings: Savings) -> List<Text> {
  savings.suggestions.map(one => {
    change = if one.change is :reshape(way) { "{way}" } else { "{one.change}" }
    "{change} {one.saving.first / 1000} {one.saving.repeat / 1000}"
  })
}

test "a request for each item is worth batching, and more so embedding" {
  home = cards_screen()
  savings = savings_of(home, [("/ids", "[1,1,1,1]"), ("/c/1", "12345")])

  // The first visit takes 119 + 2 * 130 ms, and the repeat 110 + 2 * 120 ms.
  expect outline(savings)
    == ["embed(1, 0) 240 240", "one_response 240 240", "ask_once(1) 145 130", "batch([1]) 130 130"]
}

test "fields are ranked by the wait that they cause, and not by their size" {
  home = screen_of([
    `{"name": "me", "path": "/me", "shows": []}`,
    `{"name": "ads", "path": "/ads/{me.id}", "shows": [], "optional": true}`,
  ])
  bodies: [(Str, Str)] = [
    ("/me", `{"id":1,"a":1,"bio":"0123456789"}`),
    ("/ads/1", `{"banner":"01234567890123456789012345678901234567890123456789"}`),
  ]
  savings = savings_of(home, bodies)
  expect savings.fields.map(one => (one.field.text(), one.json_bytes, one.saving)) == [
    ("bio", 19, Saving { first: 19_000, repeat: 0 }),
    ("a", 6, Saving { first: 6_000, repeat: 0 }),
    ("banner", 62, Saving { first: 0, repeat: 0 }),
  ]
  expect outline(savings) == ["trim(0) 25 0", "trim_all 25 0"]

  fewer = savings_of(home, bodies, max_fields: 1)
  expect fewer.fields.size == 2 and fewer.unlisted == 1 and fewer.suggestions == savings.suggestions
}

// Returns the savings for a response that's sent with gzip, and has a field for each of these.
fn gzipped_savings(values: [Text], max_fields: Positive) -> Savings {
  members = List.filled_by(values.size, at => "\"f{at}\":\"{values[at]}\"")
  body = "\{{members.join(",")}}"
  wire_bytes = gzip.compress(body).size
  content = Content { wire_bytes, is_gzipped: true, document: fetch.parse_json(body) }
  home = screen_of([`{"name": "me", "path": "/me", "shows": []}`])
  first = visit.perform(api, home, _ => {
    Reply { body_bytes: wire_bytes, outcome: :downloaded(Frozen.of(content)) }
  })

  measure(home, (first, first)).savings(max_fields)
}

// Text that doesn't compress well, unless the same seed has been used before it.
fn noise(seed: u8, size: Size) -> Text {
  var rng = random.new(seed)
  List.filled_by(size, _ => rng.below(16).hex(1)).join("")
}

test "the field that costs most is listed, though larger ones compress to nothing" {
  savings = gzipped_savings(List.filled(10, "x".repeat(500)) + [noise(1, 400)], max_fields: 10)
  expect savings.fields[0].field.text() == "f10" and savings.unlisted == 1
}

type Limit = Int where 1 <= it <= 4
data Filler { seed: Limit, size: u8, repeats: Limit }

test "a shorter list of fields is the top of the whole list" (fillers: List<Filler>, limit: Limit) {
  values = fillers.first_items(12).map(one => noise(u8(one.seed), one.size).repeat(one.repeats))
  whole = gzipped_savings(values, max_fields: 12).fields
  shorter = gzipped_savings(values, limit)
  expect whole.size == values.size and whole.map(one => -one.saving.first).is_sorted()
  expect shorter.fields == whole.first_items(limit)
  expect shorter.unlisted == whole.size - shorter.fields.size
}

test "fields are picked by both savings together, and ordered by the first" {
  home = screen_of([`{"name": "me", "path": "/me", "shows": []}`])
  (earlier, later) =
    (`{"at":1,"large":"0123456789","small":"0"}`, `{"at":2,"large":"0123456789","small":"0"}`)
  visits =
    visits_to(home, (_, is_repeat) => Resource { body: if is_repeat { later } else { earlier } })
  (limit, names): (Positive, Str) = each((1, "at"), (2, "large at"), (3, "large small at"))
  expect measure(home, visits).savings(limit).fields.map(one => one.field.text()).join(" ") == names
}

test "a field that only the repeat visit gets is listed, unless another screen uses it" {
  home = screen_of([`{"name": "me", "path": "/me", "shows": []}`])
  other = screen_of([`{"name": "me", "path": "/me", "shows": ["pin"]}`])
  first = visit_of(home, [("/me", `{"a":1}`)])
  repeat = visit_of(home, [("/me", `{"a":1,"news":2,"pin":3}`)])
  savings = measure(home, (first, repeat)).savings(others: [other])
  expect savings.fields.map(one => (one.field.text(), one.saving))
    == [("a", Saving { first: 5_000, repeat: 6_000 }), ("news", Saving { first: 0, repeat: 9_000 })]
  expect outline(savings) == ["trim(0) 5 15"]
}

test "reads that wait for the same thing can be batched" {
  home = screen_of([
    `{"name": "a", "path": "/x"}`,
    `{"name": "b", "path": "/x"}`,
    `{"name": "c", "path": "/x"}`,
  ])
  expect outline(savings_of(home, [("/x", "1")]))
    == ["batch([0, 1, 2]) 120 120", "one_response 120 120"]
}

test "a batch for a list that has changed is sent whole, though none of its items has changed" {
  home = cards_screen()
  card = "x".repeat(500)
  first = visit_of(home, [("/ids", "[1,1,1,1]"), ("/c/1", card)])
  var repeat = unchanged(visit_of(home, [("/ids", "[1,1,1]"), ("/c/1", card)]))
  repeat.requests[0].reply = reply_of("[1,1,1]")
  savings = measure(home, (first, repeat)).savings(1)

  // The three cards take 120 + 110 ms to check, and 110 + 1,500 ms to send.
  expect outline(savings).has("batch([1]) 130 -1380")
}

test "a response is sent whole on the repeat if what was embedded in it has gone" {
  home = screen_of([
    `{"name": "ids", "path": "/ids"}`,
    `{"name": "me", "path": "/me"}`,
    `{"name": "cards", "for_each": "ids[]", "path": "/c/{item}/{me.id}"}`,
  ])
  me = `{"id":1}`
  first = visit_of(home, [("/ids", "[1]"), ("/me", me), ("/c/1/1", "card")])
  var repeat = unchanged(visit_of(home, [("/ids", "[]"), ("/me", me)]))
  repeat.requests[0].reply = reply_of("[]")
  measured = measure(home, (first, repeat))
  study = measured.study()
  embedded = Reshaping.embed(2, 1).remedies(home, List.filled(3, Set<Field>()))
  expect study.saving(embedded).repeat == -me.size * 1000
}

data Sketch { first_need: u8?, second_need: u8?, is_list: Bool, is_optional: Bool }

test "whatever a screen's shape, one response takes one round trip" (sketches: List<Sketch>) {
  var reads: List<Text> = [`{"name": "r0", "path": "/x"}`], singles: List<Int> = [0]
  var required: List<Int> = [0]
  for sketch in sketches.first_items(6) {
    var path = "/x?", extra = ""
    if sketch.first_need is some(pick) { path.add("a=\{r{singles[Int(pick) % singles.size]}[0]}") }
    if sketch.second_need is some(pick) and sketch.is_list {
      path.add("&b=\{item}")
      extra = ", \"for_each\": \"r{required[Int(pick) % required.size]}[]\""
    }

    if not sketch.is_optional { required.push(reads.size) }
    if not sketch.is_optional and extra.is_empty() { singles.push(reads.size) }
    reads.push(
      "\{\"name\": \"r{reads.size}\", \"path\": \"{path}\", \"optional\": {sketch.is_optional}{extra}}"
    )
  }

  home = screen_of(reads.map(text => text[..]))
  first =
    visit_of(home, ["/x", "/x?", "/x?a=1", "/x?&b=1", "/x?a=1&b=1"].map(path => (path, "[1,1]")))
  measured = measure(home, (first, first))
  study = measured.study()
  droppable = List.filled(reads.size, Set<Field>())
  expect study.saving(List.filled(reads.size, Remedy {})) == Saving { first: 0, repeat: 0 }
  for suggestion in measured.savings(1).suggestions {
    expect suggestion.saving.first < study.times.first.time
  }

  if required.size == reads.size {
    expect study.time_with(first, Reshaping.one_response.remedies(home, droppable))
      == (110 + 5 * first.requests.size) * 1000
  }
}

// The tests below make each suggested change for real, visit the changed server, and expect the
// promised saving to the microsecond. They change it without the code that works out the savings.

// The shapes answer the screen's reads, in order.
fn visit_shapes(home: Screen, shapes: [Shape]) -> Visit {
  visit.perform(api, home, path => {
    position = ["/me", "/c/", "/ad/"].find_where(start => path.starts_with(start))
      else panic("it's described")
    reply_of(shapes[position].json())
  })
}

test "a server that drops the fields saves what was promised, and the app misses nothing" (
  profile: Shape,
  card: Shape,
  shown: List<Move>,
  fed: List<Move>,
  slots: Slots,
) {
  home = screen_of([
    `{"name": "me", "path": "/me", "shows": []}`,
    `{"name": "cards", "for_each": "me.a[]", "path": "/c/{item}", "shows": ["a`
      + path_of(shown)
      + `"]}`,
    `{"name": "ads", "for_each": "me.b`
      + path_of(fed)
      + `", "path": "/ad/{item}", "optional": true}`,
  ])
  shapes: List<Shape> = [
    :object(:list([:number(1), :number(2)]), profile),
    :object(card, card),
    card,
  ]
  first = visit_shapes(home, shapes)
  measured = measure(home, and_unchanged(first), slots)
  savings = measured.savings(1000)

  var promises = savings.fields.map(one => (copy [one][..], one.saving))
  for one in savings.suggestions {
    if one.change is :reshape(:trim(position)) {
      promises.push((savings.fields.filter(listed => listed.read == position), one.saving))
    }

    if one.change is :reshape(:trim_all) { promises.push((savings.fields, one.saving)) }
  }

  expect savings.suggestions.any(one => one.change == :reshape(:trim(1)))
  for (dropped, saving) in promises {
    var trimmed = copy shapes
    for one in dropped {
      trimmed[one.read] = without(trimmed[one.read], one.field.steps)
    }

    after = visit_shapes(home, trimmed)
    expect measured.saved_by(measure(home, and_unchanged(after), slots)) == saving
    expect after.requests.map(request => request.path)
      == first.requests.map(request => request.path)
    wanted = home.reads[1].shows[0]
    expect values_at(wanted, trimmed[1].json()) == values_at(wanted, shapes[1].json())
  }
}

// What the lists of ids hold on the repeat visit. On the first, they're the same.
table Ids   | list: Str   | count: Size {
  same      | "[1, 2, 3]" | 3
  fewer     | "[1, 3]"    | 2
  reordered | "[3, 2, 1]" | 3
}

// A read whose response is all shown. `each_of` is the read whose ids it's made for. `check_bytes`
// is the size of its 304, which is only known to be smaller than its usual head if it got one.
data Route {
  needs: List<Size>,
  each_of: Size?,
  bytes: Size,
  repeat_bytes: Size,
  check_bytes: Size,
  has_changed: Bool,
  is_fresh: Bool,
  is_required: Bool,
}

// The reads keep their positions as their names, so one that's been merged away is none.
type App = List<Route?>

data Draft {
  picks: [u8?; 2],
  is_list: Bool,
  bytes: u8,
  has_changed: Bool,
  is_fresh: Bool,
  is_optional: Bool,
}

fn app_of(drafts: [Draft], ids: Ids) -> App {
  var app: App = [], sources = List<Size>()
  for position, draft in drafts {
    needs = draft.picks.filter_map(pick => if sources.is_empty() {
      none
    } else {
      sources[Int(try pick) % sources.size]
    })

    each_of = if draft.is_list { needs.first() } else { none }
    is_required = position == 0 or not draft.is_optional
    app.push(Route {
      needs,
      each_of,
      bytes: draft.bytes,
      repeat_bytes: draft.bytes,
      check_bytes: if draft.is_fresh { 10 } else { 7 },
      has_changed: draft.has_changed and not draft.is_fresh,
      is_fresh: draft.is_fresh,
      is_required,
    })

    if each_of is some(source) and ids is not :same and edit app[source] is some(list) {
      list.has_changed = true
      list.is_fresh = false
    }

    if is_required and each_of is none { sources.push(position) }
  }

  app
}

fn screen_for(app: App) -> Screen {
  var reads = List<Text>()
  for position, slot in app {
    route = slot else continue
    var path = "/{position}?" + route.needs.map(need => "\{r{need}.id}").join(""), extra = ""
    if route.each_of is some(source) {
      path.add("\{item}")
      extra = ", \"for_each\": \"r{source}.ids[]\""
    }

    reads.push(
      "\{\"name\": \"r{position}\", \"path\": \"{path}\", \"optional\": {not route.is_required}{extra}}"
    )
  }

  Screen { ..screen_of(reads.map(text => text[..])), repeat_after_s: 60 }
}

// `repeat_ids` is none on the first visit.
fn visit_app(app: App, repeat_ids: Ids? = none) -> Visit {
  visit.perform(api, screen_for(app), path => {
    route =
      app[path[1..].cut('?').0.to_int() else panic("it's a position")] else panic("it's there")
    document = fetch.parse_json("\{\"id\": 1, \"ids\": {(repeat_ids else Ids.same).list}}")
    bytes = if repeat_ids is none { route.bytes } else { route.repeat_bytes }
    terms = Terms { max_ages: [if route.is_fresh { 61 } else { 60 }] }
    digest = [if repeat_ids is not none and route.has_changed { u8(1) } else { 0 }; 32]
    content = Frozen.of(Content { wire_bytes: bytes, digest, document, terms })
    if repeat_ids is not none and route.is_fresh {
      Reply { is_from_cache: true, outcome: :not_modified(content) }
    } else if repeat_ids is not none and not route.has_changed {
      Reply { head_bytes: route.check_bytes, outcome: :not_modified(content) }
    } else {
      Reply { head_bytes: 10, body_bytes: bytes, outcome: :downloaded(content) }
    }
  })
}

fn measure_app(app: App, ids: Ids, slots: Slots) -> Measured {
  measure(screen_for(app), (visit_app(app), visit_app(app, ids)), slots)
}

// Has the route at `host` send, in one response, all that those at `positions` did.
fn merged(take app: App, host: Size, positions: [Size], ids: Ids) -> App {
  var whole = Route {
    needs: [],
    each_of: none,
    bytes: 0,
    repeat_bytes: 0,
    check_bytes: 0,
    has_changed: false,
    is_fresh: true,
    is_required: false,
  }

  for position in positions {
    part = app[position].take() else panic("it's there")
    whole.needs.extend(part.needs.filter(need => not positions.has(need)))
    whole.bytes += part.bytes * if part.each_of is none { 1 } else { 3 }
    whole.repeat_bytes += part.bytes * if part.each_of is none { 1 } else { ids.count }
    has_other_items = part.each_of is not none and ids is not :same
    whole.has_changed = whole.has_changed or part.has_changed or has_other_items
    whole.check_bytes = max(whole.check_bytes, part.check_bytes)
    whole.is_fresh = whole.is_fresh and part.is_fresh and not has_other_items
    whole.is_required = whole.is_required or part.is_required
  }

  app[host] = whole
  for edit slot in app {
    edit route = slot else continue
    route.needs = route.needs.map(need => if positions.has(need) { host } else { need })
    if route.each_of is some(source) and positions.has(source) { route.each_of = host }
  }

  app
}

fn made_fresh(take app: App, position: Size) -> App {
  edit route = app[position] else panic("it's there")
  expect not route.has_changed
  route.is_fresh = true
  app
}

type Drafts = List<Draft> where 1 <= it.size <= 7

test "a server that batches, embeds or allows caching saves what was promised" (
  drafts: Drafts,
  slots: Slots,
  ids: Ids,
) {
  app = app_of(drafts, ids)
  measured = measure_app(app, ids, slots)
  savings = measured.savings(1)

  required =
    List.filled_by(app.size, at => Size(at)).filter(at => measured.home.reads[at].is_required)
  var changes = savings.suggestions.map(one => one.change)
  changes.push_unique(:reshape(:one_response))
  for position, slot in app {
    route = slot else continue
    if not route.has_changed { changes.push_unique(:cache(position)) }
    if route.each_of is not none { changes.push_unique(:reshape(:batch([position]))) }
    if route.is_required and route.needs.max() is some(host) {
      changes.push_unique(:reshape(:embed(position, host)))
    }
  }

  for change in changes {
    changed = match change {
      :reshape(:batch(positions)) => merged(app, positions[0], positions, ids)
      :reshape(:embed(position, host)) => merged(app, host, [host, position], ids)
      :reshape(:one_response) => merged(app, 0, required, ids)
      :cache(position) => made_fresh(app, position)
      :ask_once(_) => panic("every id is different")
      :reshape(:trim(_) | :trim_all) => panic("every field is shown")
    }

    real = measured.saved_by(measure_app(changed, ids, slots))
    promised = savings.suggestions.first_where(one => one.change == change)?.saving
    expect promised == if real.first > 0 or real.repeat > 0 { some(real) } else { none }
  }
}

// What a server has on one visit. The ids are positions in `cards`. If there's an `older` card,
// the first id's request gets that, as if it changed during the visit.
data Wallet { ids: List<Size>, cards: List<Shape>, older: Shape? = none }

fn Wallet.body(self, path: Str) -> Text {
  if path == "/ids" { return "{@ids}" }
  if path == "/all" {
    var cards = @ids.map(id => @cards[id])
    if @older is some(card) { cards[0] = card }
    return "{@ids}" + cards.map(card => card.json()).join("")
  }

  @cards[path.trim_prefix("/c/").to_int() else panic("it's an id")].json()
}

fn Wallet.dropping(take self, fields: [UnusedField]) -> Wallet {
  for one in fields {
    @cards = @cards.map(card => without(card, one.field.steps))
    @older = @older.map(card => without(card, one.field.steps))
  }

  self
}

fn measure_wallets(home: Screen, earlier: Wallet, later: Wallet, slots: Slots) -> Measured {
  var served = 0
  visits = visits_to(home, (path, is_repeat) => {
    served += 1
    if is_repeat { return Resource { body: later.body(path) } }
    if served == 2 and earlier.older is some(card) { return Resource { body: card.json() } }
    Resource { body: earlier.body(path) }
  })

  measure(home, visits, slots)
}

// A member of a card. Unless it `changes`, the repeat visit gets the first's value.
data Slot { first: u8?, repeat: u8?, changes: Bool }

fn card_of(slots: [Slot; 3], is_repeat: Bool) -> Shape {
  values = slots.map(slot => {
    (if is_repeat and slot.changes { slot.repeat } else { slot.first }).map(n => Shape.number(n))
  })

  :object(:object(values[0], values[1]), values[2])
}

test "a server that makes its ETags from what's left saves what was promised" (
  drawn: [[Slot; 3]; 2],
  slots: Slots,
) {
  home = cards_screen("a.a")
  cards = drawn.map(card => card_of(card, is_repeat: false))
  earlier = each(Wallet { ids: [0, 1], cards }, Wallet { ids: [0, 0], cards, older: cards[1] })
  later = Wallet {
    ids: each([0, 1], [1, 0], [0], [0, 0]),
    cards: drawn.map(card => card_of(card, is_repeat: true)),
  }

  measured = measure_wallets(home, earlier, later, slots)
  savings = measured.savings()

  var promises = savings.fields.map(one => (home, copy [one][..], some(one.saving)))
  whole = screen_of([`{"name": "all", "path": "/all"}`])
  for (screen, change) in [
    (home, Change.reshape(:trim(1))),
    (whole, Change.reshape(:one_response)),
  ] {
    promised = savings.suggestions.first_where(one => one.change == change)?.saving
    promises.push((screen, savings.fields, promised))
  }

  for (screen, dropped, promised) in promises {
    after = measure_wallets(screen, earlier.dropping(dropped), later.dropping(dropped), slots)
    real = measured.saved_by(after)
    expect promised == real or (promised is none and real.first <= 0 and real.repeat <= 0)
  }
}

test "a batch is sent whole if the first one had an older copy of a part that it asks for twice" {
  home = cards_screen("a")
  (card, older) = (`{"a":1,"b":1}`, each(`{"a":0,"b":1}`, `{"a":1,"b":0}`))
  var served = 0
  (first, repeat) = visits_to(home, (path, _) => {
    served += 1
    Resource { body: if path == "/ids" { "[1,1]" } else if served == 2 { older } else { card } }
  })

  measured = measure(home, (first, repeat))
  study = measured.study()
  droppable: List<Set<Field>> = [Set(), Set.of([Field { steps: [:member("b")] }])]
  (batch, whole) = (
    Reshaping.batch([1]).remedies(home, droppable),
    Reshaping.one_response.remedies(home, droppable),
  )
  head = repeat.requests[0].reply.head_bytes
  expect study.time_with(repeat, batch, study.uncached(batch))
    == (200 + 2 * head + 2 * card.size) * 1000

  // Once it's trimmed, the older copy only differs if it does in what's shown.
  bodies = if older.contains(`"a":0`) { `[1,1]{"a":1}{"a":1}`.size } else { 0 }
  expect study.time_with(repeat, whole, study.uncached(whole)) == (100 + head + bodies) * 1000
}

test "trimming a fresh response saves nothing on the repeat" {
  home = cards_screen("a", wait: 60)
  (first, repeat) = visits_to(home, (path, _) => if path == "/ids" {
    Resource { body: "[1]" }
  } else {
    Resource { body: `{"a":1,"b":1}`, cache_control: "max-age=61" }
  })

  savings = measure(home, (first, repeat)).savings(1)
  expect savings.fields[0].saving == Saving { first: 6_000, repeat: 0 }
  expect outline(savings).has("trim(1) 6 0")
}

test "a batch is fresh if each copy in the first one was, even one that has been replaced since" {
  home = cards_screen("a", wait: 60)
  (cache_control, older, is_untagged) =
    (each("max-age=61", "max-age=60"), each(`{"a":0}`, `{"a":1}`), each(false, true))
  var served = 0
  (first, repeat) = visits_to(home, (path, _) => {
    served += 1
    match served {
      2 => Resource { body: older, cache_control, is_untagged }
      3 => Resource { body: `{"a":1}`, cache_control: "max-age=61", is_untagged }
      else => Resource { body: "[1,1]" }
    }
  })

  measured = measure(home, (first, repeat))
  study = measured.study()
  droppable = List.filled(2, Set<Field>())
  bodies = if older == `{"a":1}` { 0 } else { 14 }
  expect study.saving(Reshaping.batch([1]).remedies(home, droppable)).repeat
    == if cache_control == "max-age=61" { 0 } else { -(300 + bodies) * 1000 }

  // In the list, which is asked for, the cards are only unchanged if both copies were the same.
  expect study.saving(Reshaping.embed(1, 0).remedies(home, droppable)).repeat
    == if bodies == 0 { 0 } else { -(5 + bodies) * 1000 }
}

// The ways to write a link to /c/1.
table Spelling | before: Str           | after: Str {
  plain        | ""                    | ""
  whole        | "https://api.example" | ""
  no_scheme    | "//API.example:443"   | "#top"
  dotted       | "/x/.."               | ""
}

data Card { id: Limit, spelling: Spelling }
type Cards = List<Card> where it.size <= 5

// Returns the report on a screen that reads `path` for each card in the list of each visit.
fn report_of_cards(path: Str, options: Str, lists: [Cards; 2], terms: Str, slots: Slots) -> Text {
  reads = screen_of([
    `{"name": "me", "path": "/me"}`,
    "\{\"name\": \"cards\", \"for_each\": \"me[]\", \"path\": \"{path}\", {options}}",
    `{"name": "banks", "for_each": "cards.bank", "path": "/b/{item}", "optional": true}`,
  ])
  home = Screen { ..reads, repeat_after_s: 60 }
  visits = visits_to(home, (asked, is_repeat) => {
    if asked != "/me" {
      return Resource { body: "\{\"bank\": {asked[3..]}, \"pin\": 0}", cache_control: terms }
    }

    items = lists[if is_repeat { 1 } else { 0 }].map(card => {
      "\{\"id\": {card.id}, \"link\": \"{card.spelling.before}/c/{card.id}{card.spelling.after}\"}"
    })

    Resource { body: "[{items.join(",")}]" }
  })

  measured = measure(home, visits, slots)
  report.of_screen(home, measured.first, measured.repeat, measured.verdict)
    + report.of_savings(home, measured.savings())
}

test "a read by link has the times and the savings of one that describes the same paths" (
  lists: [Cards; 2],
  is_once: Bool,
  is_optional: Bool,
  is_fresh: Bool,
  slots: Slots,
) {
  options = "\"shows\": [], \"once_per_path\": {is_once}, \"optional\": {is_optional}"
  terms = if is_fresh { "max-age=61" } else { "" }
  expect report_of_cards(`{item.link}`, options, lists, terms, slots)
    == report_of_cards(`/c/{item.id}`, options, lists, terms, slots)
}
