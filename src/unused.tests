import ./fetch
import ./samples { screen_of }

pub fn content_of(body: Str) -> Content {
  Content { wire_bytes: body.size, document: fetch.parse_json(body) }
}

// Returns what's unused in the response to the first screen's first read.
pub fn unused_in(screens: [Screen], body: Str) -> Map<Field, Int> {
  find(screens, screens[0].reads[0], [Frozen.of(content_of(body))], [])
}

fn names(unused: Map<Field, Int>) -> Text { unused.map((name, _) => name.text()).join(" ") }

pub const profile =
  `{"id":1,"name":{"first":"A","last":"B"},"cards":[{"id":2,"pan":"x"},{"id":3,"pan":"yy"}]}`

pub const me = `{"name": "me", "path": "/users/me", "shows": ["name.first"]}`

test "what's neither shown nor fed is unused, and an object is named whole" {
  unused = unused_in([screen_of([me])], profile)
  expect names(unused) == "id name.last cards"
  expect unused.values() == [7, 11, 49]
}

test "showing an object uses all of it, and saying nothing uses everything" {
  expect names(unused_in([screen_of([me.replace(".first", "")])], profile)) == "id cards"
  expect unused_in([screen_of([`{"name": "me", "path": "/me"}`])], profile).is_empty()
}

test "a field that feeds a request is used, even by an optional read, or from one item" {
  fed = each(
    `{"name": "c", "for_each": "me.cards[]", "path": "/c/{item.id}?for={me.id}"}`,
    `{"name": "c", "for_each": "me.cards[].id", "path": "/c/{me.id}/{item}", "optional": true}`,
    `{"name": "c", "path": "/c/{me.id}/{me.cards[0].id}"}`,
  )
  expect names(unused_in([screen_of([me, fed])], profile)) == "name.last cards[].pan"
}

test "another screen's use of the same endpoint counts" {
  other = screen_of([
    `{"name": "session", "path": "/session"}`,
    `{"name": "user", "path": "/users/{session.user}/?full=1", "shows": ["name.last"]}`,
    `{"name": "inbox", "path": "/inbox/{user.id}"}`,
    `{"name": "team", "path": "/teams/me", "shows": ["cards"]}`,
  ])
  expect names(unused_in([screen_of([me]), other], profile)) == "cards"
}

test "a field is used however the other screen spells the path" {
  (mine, theirs) = each(("/users/a@b", "/users/a%40b"), ("/caf%C3%A9", "/caf%c3%a9"))
  home = screen_of([me.replace("/users/me", mine)])
  other = screen_of([
    "\{\"name\": \"user\", \"path\": \"{theirs}\", \"shows\": []}",
    `{"name": "inbox", "path": "/inbox/{user.id}"}`,
  ])
  expect names(unused_in([home, other], profile)) == "name.last cards"
}
