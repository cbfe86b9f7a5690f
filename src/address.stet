// Works out where a link in a response leads.
import url
import web

// `path` is the one that a description would give for the same request. If none would, as for a
// link outside the path of --server, it's the whole address. So each request has just one name,
// as does each address at another server.
pub type Lead = path(Text) | not_a_link | other_server(Text) | unsendable

const as_written = ascii_set_where(c => c > ' ' and c < 127 and not "\"<>\\".has(c))

// `site` is where the response that holds the link came from.
pub fn lead(site: web.Site, link: Str) -> Lead {
  if not ["/", "http://", "https://"].any(start => link.lower_ascii().starts_with(start)) {
    return :not_a_link
  }

  wanted = link.cut('#').0
  if wanted.bytes.any(byte => byte < ' ' or byte == 127) { return :unsendable }

  // A browser takes a backslash before the query for a slash.
  query_at = wanted.find_or_end('?')
  encoded = (wanted[..query_at].replace("\\", "/") + wanted[query_at..]).percent_encode(as_written)
  home = home_of(site)
  resolved = url.resolve_as_written(home, encoded) else return :unsendable
  parts = Url.raw_parts(resolved) else return :unsendable
  own = Url.raw_parts(home) else panic("a site has an address")
  target = parts.target()
  if origin_of(parts) != origin_of(own) { return :other_server(origin_of(parts) + target) }
  if parts.userinfo is not none or not can_send(target) { return :unsendable }

  scheme = own.scheme else panic("a site has a scheme")
  :path(described_path(site, own.path, target) else "{scheme}://{own.host_and_port}{target}")
}

pub fn home_of(site: web.Site) -> Text { site.address_of("/") else panic("any site has this path") }

// Returns the scheme, the host and the port, spelled in one way.
fn origin_of(parts: UrlParts) -> Text {
  (scheme, host) = ((parts.scheme else "").lower_ascii(), (parts.host else "").lower_ascii())
  "{scheme}://{host}:{parts.port else if scheme == "https" { 443 } else { 80 }}"
}

// The client refuses a path that a server could decode into another, but only as it's being sent.
// `path_safe` changes the same parts, and those that begin with ~~, which are harmless.
fn can_send(target: Str) -> Bool {
  Url.inside("/", target) is not none
    and target.cut('?').0
      .replace("~", "-")
      .split('/')
      .all(part => { part.is_empty() or web.path_safe(part) == part })
}

// Returns the path that asks for just this target, once the client has added the site's own path
// and query to it.
fn described_path(site: web.Site, base: Str, target: Str) -> Text? {
  below = "/" + (try target.strip_prefix(base.trim_suffix("/"))).trim_prefix("/")
  query = "?{site.own_query()}"
  [below, below.replace("{query}&", "?"), Text(below.trim_suffix(query))].first_where(path => {
    sent = site.address_for(path) catch _ { return false }
    target_at(site, Str(sent)) == target
  })
}

// Returns the path and query of a whole address, or none if it's at another server.
pub fn target_at(site: web.Site, address: Str) -> Text? {
  parts = try Url.raw_parts(address)
  if origin_of(parts) == origin_of(try Url.raw_parts(home_of(site))) {
    parts.target()
  } else {
    none
  }
}
