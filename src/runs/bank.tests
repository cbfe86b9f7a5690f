// The fake server for tests that run the whole tool. `serve` says what it has at a path, and any
// other path gets a 404.
import codec
import sha256
import server/scenarios { FakeResponse, PeerRequest, Peers }

// `if_unchanged`, if there is one, answers a request that has the response's ETag, or else its
// date.
pub data Page { response: FakeResponse, if_unchanged: FakeResponse? = none }

pub shared type Bank { seen: List<PeerRequest> = [], pages: Map<Text, List<Page>> = Map() }

pub Bank is Peers {
  fn respond(edit self, request: PeerRequest) -> FakeResponse {
    expect request.route[0] == "GET"
    turn = @seen.count(earlier => earlier.route == request.route)
    @seen.push(request)
    pages = @pages.get(path_of(request)) else return FakeResponse { status: 404 }
    pages[min(turn, pages.size - 1)].answer(request)
  }
}

pub fn Bank.new() -> Bank { Bank {} }

fn Bank.put(edit self, path: Str, pages: [Page]) { @pages[path] = pages }

with Peers = Bank()

fn path_of(request: PeerRequest) -> Text { "/" + request.route[1..].join("/") }

fn Page.answer(self, request: PeerRequest) -> FakeResponse {
  headers = Map.of_pairs(@response.headers)
  is_unchanged = if headers.get("etag") is some(tag) {
    request.header("if-none-match") == tag
  } else {
    headers.get("Last-Modified") is some(date) and request.header("if-modified-since") == date
  }

  if is_unchanged { @if_unchanged else @response } else { @response }
}

// The path gets each of these pages in turn, whatever its query, and from then on the last.
pub fn serve(path: Str, pages: [Page]) { Peers.put(path, pages) }

pub fn requests_seen() -> List<PeerRequest> { Peers.seen }

pub fn paths_seen() -> List<Text> { requests_seen().map(request => path_of(request)) }

// The usual page, whose times are easy to work out. Its body is padded to `size` with spaces, and
// its head to 200 bytes, for a 304 too. `lines` has headers such as `Age: 5`, and the ETag is made
// from the body.
pub fn page(body: Str, lines: Str = "", size: Size = 100, has_etag: Bool = true) -> Page {
  var headers = lines.lines().map(line => {
    (name, some(value)) = line.cut_text(": ") else panic("it's a header")
    (Text(name), Text(value))
  })

  padded = body.pad_end(size)
  if has_etag {
    headers.push(("etag", codec.hex(sha256.sha256(padded)[..4])))
  }

  Page {
    response: with_full_head(FakeResponse { headers, body: padded }),
    if_unchanged: with_full_head(FakeResponse { status: 304, headers }),
  }
}

// It has a head of 200 bytes, and no body.
pub fn error_page(status: Int) -> Page {
  Page { response: with_full_head(FakeResponse { status, body: "" }) }
}

pub const redirect = Page {
  response: FakeResponse { status: 302, headers: [("location", "/rates")] },
}

fn with_full_head(take response: FakeResponse) -> FakeResponse {
  response.headers.push(("content-type", "a/b"))

  // The fake adds a status line and headers of its own.
  length = if response.status == 304 { "" } else { "content-length: {response.body.size}\r\n" }
  lines = (response.headers + [("p", "")]).map(((name, value)) => "{name}: {value}\r\n")
  response.headers.push(("p", "x".repeat(200 - 37 - length.size - lines.join("").size)))
  response
}
