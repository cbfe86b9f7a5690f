# Notes

## Open questions about the spec
There are none.

## Rules that must always hold
1. No request starts, and no cached response arrives, before the responses that hold its values or its
   link have arrived.
2. Transfers that overlap share the connection equally, and never get more than it can carry. A cached
   response takes none of it.
3. A field that feeds another request, or is displayed, is never called unused, even at a path that
   differs only in segments that both have a digit.
4. A screen never passes if a required read failed, or got an error object, in any request of either
   visit. That's an object that has members, none of which the read shows by name or a later read takes.
5. The chain that's blamed is a real one, and its steps add up to the loading time.
6. The tool only reads: it sends nothing but GETs, and only to the server that I named.
7. A request that can't be measured never counts as smaller than a whole response could be. That's when
   its response is known to have broken off, no readable head came, it was redirected, it came by https
   with no length and no proper close, or its link leads to another server.
8. No saving counts a response as not modified if something that's left in it has changed.
9. A response never comes from the cache unless the server allowed it to be kept that long.
10. Caching is never suggested for a read whose response any screen saw change.
11. A read by link takes the same time as one that describes the same path from the same response.

## Other rules

### Descriptions
- `repeat_after_s` and `once_per_path` can't be null, and `once_per_path` needs `for_each` even if
  it's `false`.
- Every screen needs a required read.
- `headers` can't hold HTTP's own credentials (`authorization`, `proxy-authorization`, `cookie` and
  `dpop`, however they're punctuated), `host`, conditions, `range` or `accept-encoding`. A credential
  is refused with a pointer to `SCREENS_TOKEN`, and `host` with one to `--server`, and the value is
  never printed. A key in another header, such as `x-api-key`, is sent as it is.

### Values and links
- A value that's part of a path has to be a string, a number or a boolean. A read fails if its value is
  missing or null, or would leave the described path, as `..`, `%2e%2e` or an empty value before the `?`
  would. A described path that has `%252e%252e` or `%00` in it fails with the same words.
- `for_each` skips nulls, and items that lack a member which others in that response have. An empty
  list makes no requests. A response that lacks the field altogether fails the read, and so does one
  in which any item has another shape, such as an object in place of a list.
- A link is asked for as it's written, without any `#` part, and with spaces and characters that aren't
  ASCII percent-encoded. The report, the cache and `once_per_path` go by the path that it leads to.
- In a link, as in a browser, `//host/a` names a host, a backslash before the query is a slash, and `.`
  and `..` are resolved, even in `/a/%2E%2E/b`, which leads to `/b`. `"`, `<` and `>` are
  percent-encoded, and so are a backslash in the query and a space at the end. The query of `--server`
  isn't added.
- A link with a control character can't be followed, and takes nothing, wherever it points.
- A link to the server can't be followed if it has a user name, or if its path, once it's resolved,
  begins with `//` or still hides a `..` or a zero byte in escapes, as `/a%2F..%2Fb`, `/%252e%252e/a`
  and `/a%00` do.
- A link goes by the path that would describe the same request, so with a `--server` that ends in
  `/v1`, `/v1/a.png` is `/a.png`. If no path would, it goes by its whole address. Links whose
  percent-escapes differ are different paths.
- A link to another server counts on each visit as a request to that address, so `once_per_path` applies.
- Two links to another server are one address if they only differ in the case of the scheme and host, a
  default port, a user name, `.` and `..`, or the `#` part. A read's line gives their reason once for
  each response that held them.

### Responses
- A read is tried once, except that it's sent again if an HTTP connection that was kept from an earlier
  read closes with no answer, which looks the same as an idle one timing out.
- A read fails if its body is over 16 MiB once it's unpacked, has an encoding other than `gzip`,
  `x-gzip` or `identity`, or isn't JSON when fields of it are named. A 204 counts as `null`.
- A body that's sent with no length fails if it's meant as JSON or gzip and isn't whole, even at no
  bytes. It's meant as JSON if its content type says so, or it has none and opens with a bracket.
- Such a body only counts as 16 MiB if it stops short, and isn't an error with no body at all. Any other
  that ends with an ordinary close takes the bytes that came, even JSON or gzip that's wrong before its
  end. So a cut-off picture with no length passes.
- An error object fails its read even if `shows` has `""`, for the whole response, beside its fields.
  Only the reads of its own screen count as taking values from it.

### The repeat and the cache
- Each screen's first visit starts with an empty cache. If it gets a path twice, the last copy is kept,
  and its headers alone say whether it's fresh. A response that failed its read isn't kept.
- A copy isn't fresh if a value that's needed is missing, unreadable or given twice differently. A
  `max-age` may be in quotes. `no-cache` counts even if it names headers, and so does a quote that's
  never closed, since it could hide one. Other directives make no difference.
- A repeat sends `If-None-Match` and `If-Modified-Since` from the first response, unless that said
  `no-store`. It follows the values that it gets, so a path that's new is asked for in full. An
  ETag that isn't UTF-8 isn't sent back.

### Times
- Requests that become ready because of the same arrival, or at the start, are sent in the order of
  their reads, even if some had their values from the cache.
- An optional read competes with the required ones for the connection, even if it fails. If a value
  would lead outside its described path, it takes just a slot for a round trip.
- Times are printed rounded up to a millisecond, and savings rounded down. A time that equals its
  budget passes.

### Unused fields
- A field that's used in one item of a list is used in all of them.
- The rule for endpoints takes in the path of `--server`, so if that's `/v1`, a link to `/v2/me` shares
  the fields of the described `/me`.
- A read's 100 largest unused fields are timed, or `--fields` of them if that's more. Those that are
  listed are in the order of the first visit's saving, and then the repeat's.
- A field's "JSON bytes" are counted as compact JSON, so they may be fewer than were sent.

### Savings
- A trimmed response keeps the server's own spacing and escapes. With gzip its size is an estimate:
  the measured size, scaled by how much that text shrinks when the tool compresses it.
- Trimmed bodies are compared to the byte, so other spacing or another order of members is a change.
- A saving that drops fields counts a repeat's response as not modified, with its measured head and no
  body, if it was asked for with the first visit's ETag and came whole with another, and the two
  unpacked bodies differ only in those fields.
- Savings are timed with the requests that count as 16 MiB, so they can be far too large beside one. A
  batch of a read takes in its links to another server.
- A batched or embedded response is sent whole on a repeat if it has other parts or another order. If a
  path changed between two requests of the first visit, the earlier part counts as changed.
- A batched or embedded response is only fresh if each copy that was in it on the first visit still is.
  If it's asked for, its fresh parts count as unchanged, at their first visit's sizes, heads included.
  Trimming a fresh response saves nothing on the repeat.
- `let … be cached` takes as fresh each of that read's repeat responses whose path the first visit got.
  It isn't offered if one of those failed, or if there's a `no-store`, `no-cache` or `Vary: *` on the
  copy that was kept or on the repeat's response, even a 304. A change within one visit holds it back
  too. Another query is another path.
- `ask once for each path of …` replays both visits from what was measured, with `once_per_path` set.
  If a path changed during the first visit, the phone then keeps the earlier copy, and may ask for
  something that the repeat didn't. That counts as unchanged, with its first visit's head. If neither
  visit asked for it, the change can't be timed and isn't listed.

### The report
- No screen is reported until all that have links have been visited. One that has a `repeat_after_s`,
  and any after it, is only reported once every screen has been.
- A screen whose required read failed, on either visit, gets no times or savings.
- An optional read's line ends with `(counted as 16 MiB)` if any of its responses counts as that, on
  either visit, whichever failure it names.
- A shown field that no response has gets a warning, and doesn't by itself fail the screen. A read's
  responses that didn't fail, from both visits, are judged together, like the items of one list. So if
  one has an `address` with no `town`, another's null `address` doesn't excuse `address.town`.
