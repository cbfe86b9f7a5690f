// Makes one read against the test server, and measures what came over the wire.
import gzip
import json
import sha256
import web
import ./address
import ./freshness { Seconds, Terms }

// This is the HTTP client's usual limit.
pub const max_body_mib = 16
const max_body_bytes = max_body_mib << 20

// `client` is at --server. `origin` is its scheme, host and port, for links outside its path.
pub data Server { client: web.Client, origin: web.Site }

// What the app has after a successful read. `wire_bytes` is the body's size as it was sent.
pub data Content {
  wire_bytes: Size,
  is_gzipped: Bool = false,
  digest: [u8; 32] = [0; 32],  // of the unpacked body
  document: json.Doc? = none,  // none if it isn't JSON
  margins: Margins = Margins {},
  validators: Validators = Validators {},
  terms: Terms = Terms {},
}

// What a phone sends back, to ask whether a response has changed. It has neither after `no-store`.
pub data Validators { etag: Text? = none, last_modified: Text? = none }

pub fn Validators.is_empty(self) -> Bool { @etag is none and @last_modified is none }

// Whether a server would take both for one version. The dates only count if neither has an ETag.
pub fn Validators.matches(self, other: Validators) -> Bool {
  if @etag is not none or other.etag is not none { return @etag == other.etag }
  @last_modified is not none and @last_modified == other.last_modified
}

// What an unpacked body has around its JSON, which a document leaves out.
pub data Margins { before: List<u8> = [], after: List<u8> = [] }

pub type Outcome = downloaded(Frozen<Content>) | not_modified(Frozen<Content>) | failed(Text)

// A response that's an error has sizes too, since it takes up the connection like any other.
pub data Reply {
  head_bytes: Size = 0,
  body_bytes: Size = 0,
  is_counted_as_limit: Bool = false,  // the body's real size isn't known
  is_from_cache: Bool = false,        // nothing was asked, so it's taken as not modified
  forbids_caching: Bool = false,      // by its own headers, which a 304 has too
  outcome: Outcome,
  replaced: Frozen<Content>? = none,  // what was cached, if its ETag was sent and another came back
}

pub fn Reply.content(self) -> Frozen<Content>? {
  match @outcome {
    :downloaded(content) | :not_modified(content) => content
    :failed(_) => none
  }
}

const leads_outside = "a value would lead outside the described path"
const bad_gzip = "the response can't be decompressed"
const unfinished_json = "the response has no length, and isn't whole JSON"

const tls_not_closed =
  "the response has no length, and may be cut off, since the server didn't close TLS properly"

fn failure(take reason: Text) -> Reply { Reply { outcome: :failed(reason) } }

pub fn failure_of_unknown_size(take reason: Text) -> Reply {
  Reply { body_bytes: max_body_bytes, is_counted_as_limit: true, outcome: :failed(reason) }
}

// Returns the phone's copy if it's still fresh after the wait. With no wait, nothing is.
pub fn from_cache(cached: Frozen<Content>?, wait: Seconds?) -> Reply? {
  claim (result is not none) == may_reuse(cached, wait)
  claim if result is some(reply) {
    reply.is_from_cache
      and reply.head_bytes + reply.body_bytes == 0
      and identical(reply.content(), cached)
  }

  content = try cached
  if not content.terms.is_fresh_after(try wait) { return none }
  Reply { is_from_cache: true, outcome: :not_modified(content) }
}

spec fn may_reuse(cached: Frozen<Content>?, wait: Seconds?) -> Bool {
  cached is some(content) and wait is some(seconds) and freshness.allows(content.terms, seconds)
}

// Reads a path again, `wait` seconds after `cached` came.
pub fn get_again(server: Server, path: Str, cached: Frozen<Content>?, wait: Seconds?) -> Reply {
  proved require server.client.retry is none

  // A response comes from the cache just when the server allowed it to be kept that long.
  claim result.is_from_cache == may_reuse(cached, wait)
  claim if result.is_from_cache {
    identical(result.content(), cached) and web.Client.send never called
  }

  from_cache(cached, wait) else get(server, path, cached)
}

// A phone would download nothing more: it's no redirect, and if it has no length, nothing says that
// it may have been cut off.
spec fn is_all_there_is(response: web.Response) -> Bool {
  (response.status / 100 != 3 or response.status == 304)
    and if response.maybe_truncated {
      why_short(response) is none
        and not (response.url.starts_with("https:") and response.may_have_dropped)
    }
}

// The read is conditional if there's a `cached` response that can be checked. `path` is below
// --server, or is a whole address at its origin.
pub fn get(server: Server, path: Str, cached: Frozen<Content>?) -> Reply {
  proved require server.client.retry is none

  // A read only succeeds if the server answers it with a 2xx that isn't for just a range, or with a
  // 304 for what's cached.
  claim if result.outcome is not :failed(_) {
    any web.Client.send(_, _, _) returned answer {
      answer is :response(response)
        and (200 <= response.status < 300 or (response.status == 304 and cached is not none))
        and response.status != 206
    }
  }

  // A whole response is measured as it came, even if the read fails. Any other answer counts as no
  // less than the largest that could be read, unless the client refused the path itself.
  claim every web.Client.send(_, _, request) returned answer {
    if answer is :response(response) and is_all_there_is(response) {
      result.head_bytes == response.headers.head.size and result.body_bytes == response.body.size
    } else {
      (answer is :invalid(why) and why.starts_with("its path"))
        or (result.is_counted_as_limit and result.body_bytes >= request.max_body)
    }
  }

  // The client is asked once. If a kept connection closes with no answer, it asks on a new one.
  claim web.Client.send.calls.size <= 1
  claim not result.is_from_cache

  (site, target): (web.Site, Text) = if path.starts_with("/") {
    (server.client.site, path)
  } else {
    (server.origin, address.target_at(server.origin, path) else return failure(leads_outside))
  }

  url = Url.inside("/", target) else return failure(leads_outside)
  client = web.Client { ..server.client, site }

  // The client isn't asked to decompress, since the size on the wire would be lost.
  var headers: List<(Str, Str)> = [("accept-encoding", "gzip")]
  if cached is some(content) {
    if content.validators.etag is some(tag) { headers.push(("if-none-match", tag)) }
    if content.validators.last_modified is some(date) { headers.push(("if-modified-since", date)) }
  }

  // A body with no length is wanted however it ends, to see whether it stops short.
  sent =
    client.send(url, web.Request { headers, max_body: max_body_bytes, allow_close_delimited: true })
  match sent {
    :response(response) => reply_from(response, cached)
    // The client refuses more paths than `Url.inside` does, and only its words say that it has.
    :invalid(why) if why.starts_with("its path") => failure(leads_outside)
    else => failure_of_unknown_size(why_failed(sent))
  }
}

fn reply_from(response: web.Response, cached: Frozen<Content>?) -> Reply {
  if why_unmeasured(response) is some(reason) { return failure_of_unknown_size(reason) }

  Reply {
    head_bytes: response.headers.head.size,
    body_bytes: response.body.size,
    forbids_caching: freshness.terms_of(response.headers, response.received_at).is_forbidden,
    outcome: interpret(response, cached),
    replaced: if cached is some(content) and has_another_etag(response, content) {
      cached
    } else {
      none
    },
  }
}

// Returns none unless a phone would have more to download than this response.
fn why_unmeasured(response: web.Response) -> Text? {
  if response.maybe_truncated {
    if why_short(response) is some(lack) { return status_error(response) else lack }
    if response.may_have_dropped and response.url.starts_with("https:") { return tls_not_closed }
  }

  is_redirect = 300 <= response.status <= 399 and response.status != 304
  if is_redirect { status_error(response) } else { none }
}

// Returns none for a success. A 206 has only a range of the response, and none was asked for.
fn status_error(response: web.Response) -> Text? {
  is_success = 200 <= response.status <= 299 and response.status != 206
  if is_success { none } else { "status {response.status}" }
}

// The client's own words are replaced wherever they name its settings, which the user doesn't have.
fn why_failed(sent: web.SendResult) -> Text {
  match sent {
    :not_sent(:timed_out) => "not sent, because connecting to the server took too long"
    :too_large(_, :headers) => "the response's headers are too large"
    :too_large(_, _) => "the response is too large"
    :truncated(status, :timed_out | :stalled | :out_of_time) =>
      "responded with {status}, but the body didn't end within --timeout"
    :truncated(_, :unmarked_end) => tls_not_closed
    else => sent.describe()
  }
}

fn interpret(response: web.Response, cached: Frozen<Content>?) -> Outcome {
  if response.status == 304 and cached is some(content) and not content.validators.is_empty() {
    return :not_modified(content)
  }

  if status_error(response) is some(reason) { return :failed(reason) }

  encoding = encoding_of(response)
  is_gzipped = encoding is "gzip" | "x-gzip"
  if not is_gzipped and encoding != "identity" {
    return :failed("the response is encoded with {encoding}, which wasn't asked for")
  }

  (document, margins, digest) = if response.status == 204 {
    read_body("null")
  } else if is_gzipped {
    read_body(gzip.decompress(response.body, max_output: max_body_bytes) catch e {
      if e is :too_big { return :failed("the response is too large once unpacked") }
      return :failed("{bad_gzip}: {e}")
    })
  } else {
    read_body(response.body)
  }

  // A body with no length looks whole wherever it ends, unless gzip or JSON shows that it isn't.
  if response.maybe_truncated and not is_gzipped and document is none and seems_json(response) {
    return :failed(unfinished_json)
  }

  :downloaded(Frozen.of(Content {
    wire_bytes: response.body.size,
    is_gzipped,
    digest,
    document,
    margins,
    validators: validators_of(response),
    terms: freshness.terms_of(response.headers, response.received_at),
  }))
}

fn encoding_of(response: web.Response) -> Text {
  (response.header("content-encoding") else "identity").lower_ascii()
}

// Returns none unless the body is the beginning of gzip or JSON, without the rest.
fn why_short(response: web.Response) -> Text? {
  // Only a success has to have a body.
  if response.status == 204 or (response.body.is_empty() and not response.ok()) { return none }

  match encoding_of(response) {
    "gzip" | "x-gzip" => {
      _ = gzip.decompress(response.body, max_output: max_body_bytes) catch e {
        return if e is :truncated { "{bad_gzip}: {e}" } else { none }
      }

      none
    }
    "identity" if seems_json(response) and is_unfinished_json(response.body) => unfinished_json
    else => none
  }
}

// The parser blames the end of the text, or else the start of a word or a number that it ends in.
fn is_unfinished_json(body: [u8]) -> Bool {
  text = (body.strip_prefix(byte_order_mark) else body).trim_partial_char()
  _ = json.parse_with(text, lenient) catch e {
    rest = text[(e.offset else return false)..]
    return ["true", "false", "null"].any(word => word.starts_with(rest))
      or rest.all(byte => "0123456789+-.eE".has(byte))
  }

  false
}

fn seems_json(response: web.Response) -> Bool {
  content_type = response.header("content-type")
    else return response.body.trim_start().first() is some('{' | '[')
  media_type = content_type.cut(';').0.trim().lower_ascii()
  media_type == "application/json" or media_type.ends_with("+json")
}

const byte_order_mark = "\u{feff}"

fn read_body(body: [u8]) -> (json.Doc?, Margins, [u8; 32]) {
  digest = sha256.sha256(body)
  document = parse_json(body) else return (none, Margins {}, digest)
  start = body.size - (body.strip_prefix(byte_order_mark) else body).trim_start().size
  (document, Margins { before: body[..start], after: body[body.trim_end().size..] }, digest)
}

// This accepts what an app's parser would, such as a repeated name.
const lenient = json.Options { allow_duplicates: true, keep_deeper_raw: true }

pub fn parse_json(body: [u8]) -> json.Doc? {
  json.parse_with(body, lenient) catch _ { none }
}

fn validators_of(response: web.Response) -> Validators {
  may_keep = response.headers.all("cache-control").all(line => {
    line.split(',').all(directive => not directive.trim().equals_no_case_ascii("no-store"))
  })

  if not may_keep { return Validators {} }
  Validators { etag: response.header("etag"), last_modified: response.header("last-modified") }
}

fn has_another_etag(response: web.Response, cached: Content) -> Bool {
  tag = response.headers.bytes("etag") else return false
  cached.validators.etag is some(sent) and sent.bytes != tag
}
