# Notes

## Open questions about the spec
- **Should a link with a control character count as 16 MiB if it names another server?** A browser would
  drop a stray newline and download it. Here it fails as a link that can't be asked for as it's written,
  and such a link takes nothing, wherever it points.

## Rules that must always hold
1. No request starts before the values that it needs have arrived.
2. Transfers that overlap share the link equally, and never get more than it can carry.
3. A field that feeds another request, or is displayed, is never called unused.
4. A screen with a failed required read never passes its budget.
5. The chain that's blamed is a real one, and its steps add up to the loading time.
6. The tool only reads: it sends nothing but GETs, and only to the server that I named.
7. A screen never passes if a required read got an error object, in any request of either visit.
   That's an object that has members, none of which the read shows by name or a later read takes.
8. A response that's known to have broken off never counts as smaller than a whole one could be.
9. No saving counts a response as not modified if something that's left in it has changed.
10. A response never comes from the cache unless the server allowed it to be kept that long.
11. A cached response takes none of the link, and never arrives before the values in its path.
12. Caching is never suggested for a read whose response any screen saw change.
13. A link is never asked for before the response that holds it has arrived.
14. A read by link takes the same time as one that describes the same path from the same response.
15. A field that's shown or fed on is never called unused at a path that differs only in segments
    that both have a digit.
16. An optional request never counts as smaller than a whole response could be if no readable head
    came, it was redirected, it came by https with no length and no proper close, or its link leads to
    another server.

## Other rules
- The server's own time doesn't count, so long as it answers within `--timeout`.
- Every screen has a say in what's unused. A field is unused only if no read of its endpoint, on any
  described screen, shows it or feeds on it. So no screen is reported until all that have links have
  been visited.
- A read is required unless it's marked `optional`. A screen has loaded when its required reads have
  arrived, though optional ones compete with them for the link.
- Each screen's first visit starts with an empty cache. If it gets a path twice, the last copy is kept,
  and its headers alone say whether it's fresh. A response that failed its read isn't kept.
- A copy isn't fresh if a value that's needed is missing, unreadable or given twice differently. A
  `max-age` may be in quotes. `no-cache` counts even if it names headers, and so does a quote that's
  never closed, since it could hide one. Other directives make no difference.
- `repeat_after_s` and `once_per_path` can't be null, and `once_per_path` needs `for_each` even if
  it's `false`.
- Requests that become ready because of the same arrival, or at the start, are sent in the order of
  their reads, even if some had their values from the cache.
- A repeat sends `If-None-Match` and `If-Modified-Since` from the first response, unless that said
  `no-store`. It follows the values that it gets, so a path that's new is asked for in full. An
  ETag that isn't UTF-8 isn't sent back.
- A read is tried once, except that it's sent again if a connection that was kept from an earlier
  read closes with no answer, which looks the same as an idle one timing out.
- A read fails on anything but a 2xx or a 304 that was asked for. So does a 206, and a redirect isn't
  followed. It also fails if its body is over 16 MiB, packed or unpacked, has an encoding other than
  `gzip`, `x-gzip` or `identity`, or isn't JSON when fields of it are named. A 204 counts as `null`.
- A body that's sent with no length fails if it's meant as JSON or gzip and isn't whole, even at no
  bytes. It's meant as JSON if its content type says so, or it has none and opens with a bracket.
- A screen whose required read failed, on either visit, gets no times or savings.
- A failed optional read still takes its bytes of the link. If a value would lead outside its described
  path, it takes just a slot for a round trip.
- A response counts as 16 MiB, head included, if its body is over that as it's sent, ends before its
  length or its last chunk, stalls or is reset. So does JSON or gzip with no length that stops short,
  unless it's an error with no body at all. An optional read's line ends with `(counted as 16 MiB)` if
  any of its responses does, on either visit, whichever failure it names.
- Savings are timed with those 16 MiB too, so they can be far too large beside such a request. A batch of
  a read takes in its links to another server.
- Any other body with no length that ends with an ordinary close takes the bytes that came, even JSON
  or gzip that's wrong before its end. So a cut-off picture with no length passes. By https it fails,
  and counts as 16 MiB, unless TLS was closed properly.
- A required read can't need an optional one, and every screen needs a required read.
- A value that's part of a path has to be a string, a number or a boolean, and is percent-encoded. A
  read fails if its value is missing or null, or would leave the described path, as `..`, `%2e%2e` or
  an empty value before the `?` would. A described path that has `%252e%252e` or `%00` in it fails
  with the same words.
- A path that's one value and nothing else is a link. As in a browser, `//host/a` names a host, `.` and
  `..` are resolved, a backslash before the query is a slash, and `"`, `<` and `>` are percent-encoded.
  So are a backslash in the query and a space at the end. The query of `--server` isn't added.
- A link to another server is never followed. One to the same scheme, host and port is, with the
  headers and the token, even outside the path of `--server`.
- Two links to another server are one address if they only differ in the case of the scheme and host, a
  default port, a user name, `.` and `..`, or the `#` part. A read's line gives their reason once for
  each response that held them.
- A link reads the endpoint of each path that it led to, as if that were described. If its read made no
  request, or lacked a link that it could follow, the fields that it shows by name or feeds on count as
  used at every endpoint. Showing the whole response doesn't, or one missing picture would hide every
  unused field.
- A link can't be followed if it has a user name or a control character, or if its path begins with
  `//` or hides a `..` or a zero byte in escapes.
- A link goes by the path that would describe the same request, so with a `--server` that ends in
  `/v1`, `/v1/a.png` is `/a.png`. If no path would, it goes by its whole address. Links whose
  percent-escapes differ are different paths.
- `for_each` skips nulls, and items that lack a member which others in that response have. An empty
  list makes no requests. A response that lacks the field altogether fails the read, and so does one
  in which any item has another shape, such as an object in place of a list.
- A shown field that no response has gets a warning, and doesn't by itself fail the screen. A read's
  responses that didn't fail, from both visits, are judged together, like the items of one list. So if
  one has an `address` with no `town`, another's null `address` doesn't excuse `address.town`.
- An error object fails its read even if `shows` has `""`, for the whole response, beside its fields.
  Only the reads of its own screen count as taking values from it.
- Two reads share an endpoint if their paths match, leaving out the query and percent-encoding, where
  a segment with a value in it matches any other, and so do two that both have a digit. That includes
  the path of `--server`, so if it's `/v1`, a link to `/v2/me` shares the fields of the described `/me`.
  A field that's used in one item of a list is used in all of them.
- A trimmed response keeps the server's own spacing and escapes. With gzip its size is an estimate:
  the measured size, scaled by how much that text shrinks when the tool compresses it. A field's
  "JSON bytes" are counted as compact JSON, so they may be fewer than were sent.
- A trim is timed on its own read. If `/accounts/1` and `/accounts/2` each show 200 ms for a field,
  removing it from both saves 400 ms, which only "trim every unused field" shows.
- A batch's parts aren't compressed together, so with gzip its saving is too low where they're alike.
- Trimmed bodies are compared to the byte, so other spacing or another order of members is a change.
- A batched or embedded response has one head, and is sent whole on a repeat if any part changed, or
  it has other parts or another order. So a saving can be negative. A change that helps neither visit
  isn't listed. If a path changed between two requests of the first visit, the earlier part counts as
  changed.
- A batched or embedded response is only fresh if each copy that was in it on the first visit still is.
  If it's asked for, its fresh parts count as unchanged, at their first visit's sizes, heads included.
  Trimming a fresh response saves nothing on the repeat.
- `let … be cached` is held back by a `no-store`, `no-cache` or `Vary: *` on the copy that was kept or
  on the repeat's response, even a 304. A path was "seen to change" if any two of its responses in the
  whole run didn't fail and had different unpacked bodies, even within one visit. So a screen that has a
  `repeat_after_s`, and any after it, is only reported once every screen has been visited.
- `ask once for each path of …` replays both visits from what was measured, with `once_per_path` set.
  If a path changed during the first visit, the phone then keeps the earlier copy, and may ask for
  something that the repeat didn't. That counts as unchanged, with its first visit's head. If neither
  visit asked for it, the change can't be timed and isn't listed.
- A read's 100 largest unused fields are timed, or `--fields` of them if that's more. It lists those
  with the largest sum of both savings, in the order of the first visit's saving and then the repeat's.
- Times are printed rounded up to a millisecond, and savings rounded down. A time that equals its
  budget passes.
- `headers` can't hold HTTP's own credentials (`authorization`, `proxy-authorization`, `cookie` and
  `dpop`, however they're punctuated), `host`, conditions, `range` or `accept-encoding`. A credential
  is refused with a pointer to `SCREENS_TOKEN`, and `host` with one to `--server`, and the value is
  never printed. A key in another header, such as `x-api-key`, is sent as it is.
- A message speaks of the description, the options or the server, and names nothing from the code.
