import net
import tls
import ./samples { Shape, names_code, server_at }

with web.Http = web.FakeHttp {}

fn get_answered(take answer: web.SendResult, cached: Frozen<Content>? = none) -> Reply {
  web.Http.replies.push(answer)
  get(server_at("https://api.example/v1"), "/me?x=1", cached)
}

fn answer_gzipped(take body: List<u8>, encoding: Str = "gzip") -> web.SendResult {
  :response(web.Response {
    status: 200,
    headers: web.Headers.of([("content-encoding", encoding)]),
    body,
  })
}

test "a read is a GET below the server's address" {
  reply = get_answered(web.reply(200, `{"id": 7}`))
  expect reply.body_bytes == 9 and reply.content()?.document?.json() == `{"id":7}`
  expect web.Http.sent.map(sent => "{sent.method} {sent.url}")
    == ["GET https://api.example/v1/me?x=1"]
}

test "a whole address is asked for as it is, and only at the server's origin" {
  server = server_at("https://api.example/v1?key=1")
  for path in ["https://api.example/a?b", "https://cdn.example/a", "http://api.example/a", "/a"] {
    _ = get(server, path, none)
  }

  expect web.Http.sent.map(sent => sent.url)
    == ["https://api.example/a?b", "https://api.example/v1/a?key=1"]
}

test "a compressed response is measured as it was sent, and read as it was meant" {
  text = "[{"1,".repeat(500)}1]"
  packed = gzip.compress(text)
  reply = get_answered(answer_gzipped(packed))
  expect reply.body_bytes == packed.size and reply.content()?.document?.json() == text
  expect get_answered(answer_gzipped(copy packed[..packed.size - 3])).outcome is :failed(_)
}

test "a body that unpacks past the limit is too large, and takes the bytes that came" {
  packed = gzip.compress("x".repeat(max_body_bytes + 1))
  reply = get_answered(answer_gzipped(packed))
  expect reply.outcome is :failed("the response is too large once unpacked")
  expect reply.body_bytes == packed.size and not reply.is_counted_as_limit
}

test "a body has the same digest however it's packed, and another body has another" {
  packed = get_answered(answer_gzipped(gzip.compress("GIF-a"))).content()?.digest
  body = each("GIF-a", "GIF-b")
  expect (get_answered(web.reply(200, body)).content()?.digest == packed) == (body == "GIF-a")
}

test "x-gzip is read as gzip" {
  reply = get_answered(answer_gzipped(gzip.compress("[1]"), "x-gzip"))
  expect reply.content()?.document?.json() == "[1]"
}

test "however gzip is spelled, a whole or a cut-off body is taken the same way" (
  shape: Shape,
  capitals: [Bool; 6],
  lost: u8?,
) {
  name = each("gzip", "x-gzip")
  spelled = List.filled_by(name.size, at => {
    letter = name[at..at + 1]
    if capitals[at] { letter.upper_ascii() } else { letter.lower_ascii() }
  })

  packed = gzip.compress(shape.json())
  body = packed[..packed.size - Int(lost else 0) % packed.size]
  (usual, other) =
    (get_answered(answer_gzipped(body)), get_answered(answer_gzipped(body, spelled.join(""))))
  expect summary(other) == summary(usual)
}

fn summary(reply: Reply) -> Text {
  if reply.outcome is :failed(reason) { return reason }
  content = reply.content() else panic("it hasn't failed")
  "{content.wire_bytes} {content.is_gzipped} {content.document?.json() else "no JSON"}"
}

test "a picture has no document, and a 204 is a null" {
  expect get_answered(web.reply(200, "GIF89a")).content() is some(picture)
    and picture.document is none
  expect get_answered(web.reply(204)).content()?.document?.json() == "null"
}

test "a repeat sends both validators, and a 304 keeps the content" {
  date = "Sat, 09 Jan 2027 08:00:00 GMT"
  first = get_answered(web.reply(200, "[1]", [("ETag", `W/"a"`), ("Last-Modified", date)]))
  repeat = get_answered(web.reply(304), first.content())
  expect repeat.outcome is :not_modified(content) and content.wire_bytes == 3
  expect repeat.body_bytes == 0
  expect web.Http.sent.map(sent => sent.header("if-none-match")) == [none, `W/"a"`]
  expect web.Http.sent[1].header("if-modified-since") == date
}

test "two copies are one version by their ETags, or by their dates if neither has one" {
  tagged = Validators { etag: "a", last_modified: "Monday" }
  dated = Validators { last_modified: "Monday" }
  expect tagged.matches(Validators { ..tagged, last_modified: "Friday" }) and dated.matches(dated)
  expect not tagged.matches(Validators { ..tagged, etag: "b" })
  expect not tagged.matches(dated) and not dated.matches(tagged)
  expect not dated.matches(Validators { last_modified: "Friday" })
  expect not Validators {}.matches(Validators {})
}

test "what may not be stored, or has no validator, is asked for in full" {
  headers: List<(Str, Str)> = each([], [("etag", "a"), ("cache-control", "private, No-Store")])
  first = get_answered(web.reply(200, "[1]", headers))
  expect get_answered(web.reply(304), first.content()).outcome is :failed("status 304")
  expect web.Http.sent[1].header("if-none-match") is none
}

test "an error, a redirect or silence is a failure" {
  answer = each(
    web.reply(500),
    web.reply(404),
    web.reply(302, "", [("location", "/elsewhere")]),
    web.reply(304),
    web.reply(200, "x", [("content-encoding", "br")]),
    web.SendResult.timed_out,
  )
  expect get_answered(answer).outcome is :failed(_)
}

test "a range of a response isn't the response" {
  answer = web.reply(206, "abc", [("content-range", "bytes 0-2/900000")])
  expect get_answered(answer).outcome is :failed("status 206")
}

// The server gave no length, and hung up after these bytes.
fn answer_unmarked(headers: [(Str, Str)], body: [u8], status: u16 = 200) -> web.SendResult {
  :response(web.Response {
    status,
    headers: web.Headers.of(headers),
    body: copy body,
    maybe_truncated: true,
  })
}

test "JSON that has no length is read just when all of it has come" (shape: Shape, cut: u16) {
  text = each("[{shape.json()}]", "\{\"a\": {shape.json()}}")
  kind: Str? = each(none, "application/json", "Application/vnd.api+JSON ; charset=utf-8")
  var headers = List<(Str, Str)>(), body = copy text.bytes
  if kind is some(name) { headers.push(("content-type", name)) }
  if each(false, true) {
    headers.push(("content-encoding", "gzip"))
    body = gzip.compress(text)
  }

  expect get_answered(answer_unmarked(headers, body)).content()?.document is not none

  // With no bytes and no headers, nothing says that there was to be more.
  size = max(Int(cut) % body.size, if headers.is_empty() { 1 } else { 0 })
  reply = get_answered(answer_unmarked(headers, body[..size]))
  expect reply.outcome is :failed(_) and reply.is_counted_as_limit
}

const json_type: List<(Str, Str)> = [("content-type", "application/json")]
const every_token = "\u{feff}" + `{"a": [true, false, -1.5e+3, null], "é\u00e9\ud83d\ude00\n": {}}`

test "JSON that has no length counts as the limit wherever it stops, even in an error" {
  body = every_token.bytes[..each(1..every_token.size)]
  reply = get_answered(answer_unmarked(json_type, body, each(200, 500)))
  expect reply.outcome is :failed(_) and reply.is_counted_as_limit
  expect reply.head_bytes + reply.body_bytes == 16 << 20
}

test "a body that stops short fails for its status first, and else for what it lacks" {
  packed = gzip.compress("[1,2,3]")
  (headers, body, lack): (List<(Str, Str)>, [u8], Str) = each(
    (json_type, "[1,".bytes, "the response has no length, and isn't whole JSON"),
    ([("content-encoding", "gzip")], packed[..12], "the response can't be decompressed: "),
  )
  status: u16 = each(200, 206, 302, 500)
  expect get_answered(answer_unmarked(headers, body, status)).outcome is :failed(reason)
    and if status == 200 { reason.starts_with(lack) } else { reason == "status {status}" }
}

test "a body that has no length isn't counted as the limit unless it's seen to stop short" {
  (answer, bytes) = each(
    (answer_unmarked([], "[1, oops]"), 9),
    (answer_unmarked(json_type, "<html>"), 6),
    (answer_unmarked(json_type, "[1]", 500), 3),
    (answer_unmarked(json_type, "", 404), 0),
    (answer_unmarked([("content-encoding", "gzip")], "this is not gzip at all"), 23),
  )
  reply = get_answered(answer)
  expect reply.outcome is :failed(_) and reply.body_bytes == bytes and not reply.is_counted_as_limit
}

test "a body with no length fails if TLS isn't closed, and is the limit" {
  response = web.Response {
    status: 200,
    url: "https://api.example/v1/me?x=1",
    body: copy each("[1,", "[1]", "GIF89a").bytes,
    maybe_truncated: true,
    may_have_dropped: true,
  }

  reply = get_answered(
    each(web.SendResult.response(response), web.SendResult.truncated(200, :unmarked_end))
  )
  expect reply.outcome is :failed(_) and reply.head_bytes + reply.body_bytes == 16 << 20
}

test "what isn't JSON needs no length" {
  (headers, body): (List<(Str, Str)>, Str) = each(
    ([], "GIF89a"),
    ([("content-type", "text/plain")], "[draft] Terms"),
    ([("content-type", "application/x-ndjson")], "\{}\n\{}\n"),
  )
  expect get_answered(answer_unmarked(headers, body)).outcome is :downloaded(_)
}

test "a path that climbs isn't sent" {
  server = server_at("https://api.example/v1")
  expect get(server, each("/a/../b", "/a/..%2Fb", "//b"), none).outcome is :failed(_)
  expect web.Http.sent.is_empty()
}

test "however a call ends, the reason names nothing from the code" (
  cut: web.Truncation,
  excess: web.TooLarge,
) {
  // The other causes need a proxy, a redirect, a rate limit or a package, and the tool has none.
  answer = each(
    web.SendResult.truncated(200, cut),
    web.SendResult.too_large(200, excess),
    web.SendResult.timed_out,
    web.SendResult.lost(each(:no_response, :bad_headers)),
    web.SendResult.not_sent(
      each(
        :denied,
        :refused(each(net.NotConnected.all)),
        :timed_out,
        :untrusted(each(tls.CertificateError.all)),
        :tls_mismatch,
        :tls_unavailable,
        :peer_closed,
        :too_many,
        :needs_client_certificate,
      )
    ),
  )
  expect get_answered(answer).outcome is :failed(reason) and not names_code(reason)
}

test "however gzip is damaged, the reason names nothing from the code" (at: u8, byte: u8) {
  var packed = gzip.compress("[1,2,3]".repeat(9))
  packed[Int(at) % packed.size] = byte
  if get_answered(answer_gzipped(packed)).outcome is :failed(reason) {
    expect not names_code(reason)
  }
}

table Scrap   | text: Str {
  dot         | "."
  escaped_dot | "%2e"
  twice       | "%252E"
  overlong    | "%c0%ae"
  zero        | "\u{0}"
  slash       | "/"
  backslash   | "\\"
  semicolon   | ";"
  letter      | "a"
}

test "whatever a value is, it's either sent or said to lead outside the path" (
  scraps: List<Scrap>,
) {
  value = scraps.first_items(4).map(scrap => scrap.text).join("")
  reply = get(server_at("https://api.example"), "/c/{value.percent_encode()}", none)
  expect reply.outcome is :failed(reason)
    and reason
      == if web.Http.sent.is_empty() {
        "a value would lead outside the described path"
      } else {
        "status 404"
      }
}
