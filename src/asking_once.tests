import ./samples { Resource, screen_of, visits_to }

type Id = Int where 0 <= it <= 2
type Ids = List<Id> where it.size <= 5

// A version of a payee, which names its logo.
data Payee { logo: Id, is_fresh: Bool }

// On the first visit, a payee is `older` when it's first asked for, and `current` after that.
data Server {
  ids: Ids,
  repeat_ids: Ids,
  older: [Payee; 3],
  current: [Payee; 3],
  repeat_logos: [Id; 3],
  has_fresh_logos: Bool,
  is_untagged: Bool,
}

fn Server.resource(self, take body: Text, is_fresh: Bool) -> Resource {
  Resource {
    body,
    cache_control: if is_fresh { "max-age=61" } else { "" },
    is_untagged: @is_untagged,
  }
}

fn Server.visits(self, home: Screen) -> (Visit, Visit) {
  var asked = Set<Text>()
  visits_to(home, (path, is_repeat) => {
    id = path.cut_last('/').1?.to_int()
      else return @resource("{if is_repeat { @repeat_ids } else { @ids }}", is_fresh: false)

    if path.starts_with("/logos/") { return @resource("GIF".repeat(id + 1), @has_fresh_logos) }
    var payee = if is_repeat or asked.has(path) { @current[id] } else { @older[id] }
    asked.add(path)

    // A change to what's fresh would be one that nobody could have measured.
    if is_repeat and not payee.is_fresh { payee.logo = @repeat_logos[id] }
    @resource("\{\"logo\": {payee.logo}}", payee.is_fresh)
  })
}

fn home_with(payees_once: Bool, logos_once: Bool, wait: Int? = 60) -> Screen {
  home = screen_of([
    `{"name": "ids", "path": "/ids"}`,
    `{"name": "payees", "for_each": "ids[]", "path": "/payees/{item}", `
      + "\"once_per_path\": {payees_once}}",
    `{"name": "logos", "for_each": "payees.logo", "path": "/logos/{item}", `
      + "\"once_per_path\": {logos_once}}",
  ])
  Screen { ..home, repeat_after_s: wait }
}

test "the visits are those that really setting once_per_path makes" (
  server: Server,
  is_other_set: Bool,
  has_wait: Bool,
) {
  (position, wait): (Size, Int?) = (each(1, 2), if has_wait { 60 } else { none })
  home = home_with(position != 1 and is_other_set, position != 2 and is_other_set, wait)
  real =
    server.visits(home_with(position == 1 or is_other_set, position == 2 or is_other_set, wait))
  (first, repeat) = server.visits(home)
  promised = visits_if_set(home, first, repeat, position) else (first, repeat)
  expect budget.transfers_of(home, promised.0) == budget.transfers_of(home, real.0)
  expect budget.transfers_of(home, promised.1) == budget.transfers_of(home, real.1)
}

test "it isn't timed if the phone would ask for something that was never measured" {
  reads = [
    `{"name": "me", "path": "/me"}`,
    `{"name": "payees", "for_each": "me.ids[]", "path": "/payees/{item}"}`,
    `{"name": "logos", "for_each": "payees.logo", "path": "/logos/{item}?v={me.v}", "optional": true}`,
  ]
  home = Screen { ..screen_of(reads), repeat_after_s: 60 }
  version = each(1, 2)
  var served = 0
  (first, repeat) = visits_to(home, (path, is_repeat) => {
    served += 1
    if path == "/me" {
      Resource { body: "\{\"ids\": [1, 1], \"v\": {if is_repeat { version } else { 1 }}}" }
    } else {
      Resource { body: "\{\"logo\": {served}}", cache_control: "max-age=61" }
    }
  })

  expect (visits_if_set(home, first, repeat, 1) is none) == (version == 2)
}
