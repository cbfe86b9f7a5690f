import ./fetch
import ./samples { server_at }

fn lead_from(server: Url, link: Str) -> Lead { lead(server_at(server).client.site, link) }

fn lead_of(link: Str) -> Lead { lead_from("https://api.example", link) }

test lead_of {
  "/photos/7.png?size=2&sig=a%2Fb#top" => :path("/photos/7.png?size=2&sig=a%2Fb")
  "/photos/José A.png?é= "             => :path("/photos/Jos%C3%A9%20A.png?%C3%A9=%20")
  "/100%/%c3%a9|[1]/~~a?%zz&&'+/../"   => :path("/100%/%c3%a9|[1]/~~a?%zz&&'+/../")
  "/a%2Fb//c/?"                        => :path("/a%2Fb//c/?")
  `/"a"\<b>?c\d`                       => :path("/%22a%22/%3Cb%3E?c%5Cd")
  "/a/./b/../%2E%2e/../c#?\n"          => :path("/c")
  "https://api.example/a"              => :path("/a")
  "HTTPS://API.example:443/A"          => :path("/A")
  "//api.example/a"                    => :path("/a")
  "https://api.example"                => :path("/")
  "https://api.example?page=2"         => :path("/?page=2")
}

test "anything else isn't a link" {
  value =
    each("", "7", "photos/7.png", "./7.png", "?page=2", "#top", " /a", "https:/a", "ftp://a/b")
  expect lead_of(value) == :not_a_link and lead_of("data:image/png;base64,AAAA") == :not_a_link
}

test "a link to another scheme, host or port isn't followed" {
  link = each(
    "https://cdn.example/a",
    "http://api.example/a",
    "http://api.example:443/a",
    "https://api.example:8443/a",
    "https://api.example.evil.example/a",
    "https://api.example@evil.example/a",
    `https://evil.example\@api.example/a`,
    "//evil.example/a",
    `/\evil.example/a`,
  )
  expect lead_of(link) is :other_server(_)
}

test "nor is one that can't be sent as it's written" {
  link = each(
    "https://",
    "//",
    "///evil.example/a",
    "/\t/evil.example/a",
    "/a\r\nx-evil: 1",
    "https://api.example:99999/a",
    "https://me:secret@api.example/a",
    "/.//a",
    "/a%2F..%2Fb",
    "/%252e%252e/a",
    "/a%00",
  )
  expect lead_of(link) == :unsendable
}

test "a link goes by the path that would describe it, or else by its whole address" {
  (server, link, path): (Url, Str, Text) = each(
    ("http://a.example/v1", "/v1/7.png", "/7.png"),
    ("http://a.example/v1/", "http://A.example:80/v1/7.png", "/7.png"),
    ("http://a.example/v1", "/v1", "/"),
    ("http://a.example/v1?key=1", "/v1/7.png?key=1&size=2", "/7.png?size=2"),
    ("http://a.example/v1", "/7.png", "http://a.example/7.png"),
    ("http://a.example/v1", "//A.example:80/v1/../7.png", "http://a.example/7.png"),
    ("http://a.example/v1", "/v12/7.png", "http://a.example/v12/7.png"),
    ("http://a.example/v1", "/v1//7.png", "http://a.example/v1//7.png"),
    ("http://a.example/v1", "/v1/", "http://a.example/v1/"),
    ("http://a.example/v1?key=1", "/v1/7.png", "http://a.example/v1/7.png"),
  )
  expect lead_from(server, link) == :path(path)
}

table Scrap | text: Str {
  slash     | "/"
  backslash | "\\"
  base      | "/v1"
  host      | "api.example"
  at        | "@"
  dot       | "."
  dots      | ".."
  query     | "?"
  key       | "key=1"
  ampersand | "&"
  fragment  | "#"
  semicolon | ";"
  space     | " "
  tildes    | "~~"
  percent   | "%"
  twice     | "%25"
  hex_dot   | "2e"
  hex_slash | "2F"
  hex_hash  | "23"
  hex_zero  | "00"
  overlong  | "c0"
}

type Scraps = List<Scrap> where it.size <= 7

// Returns the addresses that following the link asks for.
fn asked_for(server: Url, link: Str) -> List<Text> {
  :path(path) = lead_from(server, link) else return []
  var http = web.FakeHttp {}
  with web.Http = edit http { _ = fetch.get(server_at(server), path, none) }
  expect http.sent.size == 1
  http.sent.map(sent => sent.url)
}

test "a link that's followed is sent to the server, whatever path and query --server has" (
  scraps: Scraps,
  rest: Text,
) {
  link =
    each("/", "/v1", "https://") + scraps.map(scrap => scrap.text).join("") + each("", rest[..])
  asked = asked_for("https://api.example", link)
  expect asked.all(address => address.starts_with("https://api.example/") and not address.has('#'))
  expect asked_for("https://api.example/v1", link) == asked
  expect asked_for("https://api.example/v1/?key=1", link) == asked
  expect asked_for("https://api.example?key=1", link) == asked
}
