import ./samples { reply_of, screen_of, server_at }
import ./unused

const profile = `{"id":1,"name":"A","phone":2}`

// Visits a server whose /links has this list on each visit. Its other paths have a profile.
fn traced_at(server: Url, reads: [Str], links: Str, on_repeat: Str? = none) -> Screen {
  screen = screen_of([`{"name": "links", "path": "/links"}`] + reads)
  visits = [links, on_repeat else links].map(body => {
    visit.perform(server_at(server).client.site, screen, path => {
      reply_of(if path == "/links" { body } else { profile })
    })
  })

  traced(screen, visits[0], visits[1])
}

// Returns what's unused in a profile that the first screen's last read gets.
fn unused_of(screens: [Screen]) -> Text {
  target = screens[0].reads.last() else panic("it has reads")
  content = reply_of(profile).content() else panic("it's a success")
  unused.find(screens, target, [content], []).map((name, _) => name.text()).join(" ")
}

const api: Url = "https://api.example"
const shows_name = `{"name": "user", "path": "/users/7", "shows": ["name"]}`
const shows_phone = `{"name": "led", "for_each": "links[]", "path": "{item}", "shows": ["phone"]}`
const shows_all = `{"name": "led", "for_each": "links[]", "path": "{item}"}`
const takes_id = `{"name": "inbox", "for_each": "led.id", "path": "/inbox/{item}"}`

test "a link uses the fields of the endpoints that it led to, on either visit" {
  (links, on_repeat, expected): (Str, Str, Str) = each(
    (`["/a", "/users/7"]`, `["/a"]`, ""),
    (`["/a"]`, `["https://api.example/us%65rs/7/?full=1"]`, ""),
    (`["/teams/7", "/users", "/users/7/photo"]`, `[]`, "id phone"),
  )
  other = traced_at(api, [shows_phone, takes_id], links, on_repeat)
  by_link = traced_at(api, [shows_phone.replace("phone", "name")], `["/users/7"]`)
  by_value = screen_of([`{"name": "a", "path": "/a"}`, shows_name.replace("7", `{a.id}`)])
  expect unused_of([each(screen_of([shows_name]), by_link, by_value), other]) == expected
}

test "a link's own unused fields are found, and described reads have a say in them" {
  own = traced_at(api, [shows_phone], `["/users/7"]`)
  expect unused_of([own]) == "id name"
  expect unused_of([own, screen_of([shows_name])]) == "id"
}

test "a link's endpoint goes by the path of --server, whatever the query" {
  server: Url = each("https://api.example/v1", "https://api.example/v1/?key=1")
  (links, expected) =
    each((`["/v1/users/7"]`, ""), (`["/v%31//users/7"]`, ""), (`["/users/7"]`, "id phone"))
  expect unused_of([screen_of([shows_name]), traced_at(server, [shows_all], links)]) == expected
}

test "a link that wasn't followed keeps the fields that it names from being unused anywhere" {
  links = each("<html>", "[]", "[null]", `["/a", "users/7"]`, `["/a", "//cdn.example/users/7"]`)
  home = screen_of([shows_name])
  expect unused_of([home, traced_at(api, [shows_phone, takes_id], links)]) == ""
  expect unused_of([home, traced_at(api, [shows_all], links)]) == "id phone"
}

test "a link to another server reads no endpoint of this one" {
  other = traced_at("http://10.0.0.1", [shows_all], `["http://10.0.0.1:81/users/7"]`)
  expect unused_of([screen_of([shows_name]), other]) == "id phone"
}

// The segments of one kind all match, and no others do.
table Word      | text: Str | kind: Str {
  number        | "1"       | "id"
  other_number  | "90"      | "id"
  mixed         | "p_7f"    | "id"
  escaped_digit | "%38"     | "id"
  name          | "ann"     | "ann"
  escaped_name  | "%61nn"   | "ann"
  spaced        | "a%20b"   | "a b"
  arabic_digit  | "%D9%A3"  | "٣"
}

type Words = List<Word> where 1 <= it.size <= 3

// Returns a screen whose last read shows a field at this path below /v1. A link may have another
// version.
fn reading(words: [Word], shown: Str, link_base: Str?) -> Screen {
  path = words.map(word => "/{word.text}").join("")
  base = link_base
    else return screen_of([shows_name.replace("/users/7", path).replace(`"name"]`, "\"{shown}\"]")])
  traced_at("https://api.example/v1", [shows_phone.replace("phone", shown)], "[\"{base}{path}\"]")
}

test "however two paths are reached, they share their fields just if their segments all match" (
  mine: Words,
  changes: [Word?; 3],
) {
  theirs = List.filled_by(mine.size, at => changes[at] else mine[at])
  (own_base, other_base): (Str?, Str?) = (each(none, "/v1"), each(none, "/v1", "/v2"))
  is_shared = mine.map(word => Text(word.kind)) == theirs.map(word => Text(word.kind))
  expect unused_of([reading(mine, "name", own_base), reading(theirs, "phone", other_base)])
    == if is_shared { "id" } else { "id phone" }
}
