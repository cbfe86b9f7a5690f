# Screens on a Slow Connection

Finds the round trips and unused fields that keep people waiting on a slow link. You describe each
screen's reads. The tool performs them against a test server, repeats them conditionally, and
replays the measured sizes through a model of the link. It reports first and repeat loading times,
the chain responsible, and what trimming fields, batching requests, asking once or caching would save.

## Try it

    stet build
    python3 demo/server.py 8765 &
    sleep 1
    tmp/main demo/screens.json --server http://127.0.0.1:8765
    kill $!

Part of what it prints:

    home: FAIL, over budget
      First visit: 3,889 ms (budget 3,000 ms), 13 requests, 35,115 bytes
        chain     request              bytes    queued  round trip  transfer
        me        /me                  7,162      0 ms      600 ms    573 ms
        payments  /wallets/7/payments  5,872      0 ms      600 ms    235 ms
        payees    /payees/10             202  1,265 ms      600 ms     16 ms
      Repeat visit: 1,209 ms (budget 3,000 ms), 3 requests (3 not modified), 10 from the cache, 224 bytes
      Unused fields, and what dropping each would save:
        read      field            JSON bytes   first  repeat
        me        id_photo             12,014  362 ms    0 ms
      Changes, and what each would save by itself:
        change                                               first  repeat
        embed payees in payments                          1,848 ms   -2 ms
        batch payees into one request                     1,243 ms    0 ms
        let me be cached                                      0 ms  603 ms

The demo's description has `"repeat_after_s": 3600`, and `"once_per_path": true` on `payees`. Take the
second out, and the report also says what `ask once for each path of payees` would save.

`--timeout 30s` gives the server longer than 10 s for each read, and `--fields 50` lists more than
the 10 unused fields of each read that cost most over both visits. `SCREENS_TOKEN`, if it's set, is
sent as a bearer token, by https or to this machine only.

It exits with 0 if every screen passes, 1 if any is over budget or has a failed required read, 2 for
a bad option or description, and 3 if the report couldn't be written.

## Describing screens

The description is JSON. [demo/screens.json](demo/screens.json) is a whole one.

| Key | Meaning |
|-|-|
| `link` | Optional: `kbps` (400), `round_trip_ms` (400) and `max_parallel` (6), the most requests that the phone has open at once |
| `headers` | Optional headers for every read, such as `{"accept-language": "sw"}` |
| `repeat_after_s` | Optional: the whole seconds between the two visits, which the tool doesn't really wait. With it, the repeat takes what's still fresh from the cache. Without it, everything is asked for again |
| `screens` | Each has a `name`, `reads` and a `budget_ms`, and may have a `repeat_budget_ms` or its own `repeat_after_s` |

| A read's key | Meaning |
|-|-|
| `name` | What later reads call it |
| `path` | What to GET, below the server's address. `{me.wallet_id}` is a value from the read named `me`, which has to be above this one. A path that's one value and nothing else is [a link](#links) |
| `for_each` | Makes one request for each value, as in `payments.items[]`. The path then has `{item}` or `{item.payee_id}` |
| `once_per_path` | If `true`, a read with `for_each` asks for each path once on each visit, for the first item that gives it. Later reads see just those responses |
| `shows` | The fields that are displayed. Without it, the whole response is, as for a picture. `[]` means none |
| `optional` | If `true`, the screen doesn't wait for the read, and may pass without it |

A field is written as `card.label`, `items[].cents` for every item, `items[0].id` for one, or
`[].id` if the response is a list. A backslash lets a name hold a dot or a bracket. Showing an
object shows all that's in it.

A read whose `shows` names fields fails if a response is a JSON object that has members, and none of
them begins a shown field or a value that a later read takes. That catches a 200 with
`{"error": "session expired"}`, but it has limits. A sign-in page passes for a read that names no
fields, an error beside a shown member passes, and a sound response that leaves out every named
member fails.

### Links

If `/me` has `"photo": "/photos/7.png?sig=a%2Fb"`, and each payee has a `logo` like it, these follow
them:

    {"name": "photo", "path": "{me.photo}"},
    {"name": "logos", "for_each": "payees.items[]", "path": "{item.logo}", "optional": true}

A link is a string that begins with `/`, or is a whole `http://` or `https://` address. It leads where
it would in a browser, so it isn't put after the path of `--server`. It's asked for as it's written,
without any `#` part, and with spaces and characters that aren't ASCII percent-encoded. The report,
the cache and `once_per_path` go by the path that it leads to. That's shown as you would describe it,
or as a whole address if you couldn't, as when it's outside the path of `--server`.

A relative link such as `logos/3.png` can't be followed. Nor can one to another scheme, host or port
than `--server`'s, such as a CDN's. Those, and any value that isn't a link, fail the read, and
nothing is sent. A value that's only part of a path, as in `/files/{me.photo}`, is percent-encoded whole.

### Endpoints

A field is only unused if no read of the same endpoint, on any screen, shows it or takes a value from
it. A link counts as a read of each path that it led to. Two paths are one endpoint if all of their
segments match, once they're percent-decoded and without the query. Two segments match if they're the
same, if either has a value in it, such as `{item.id}`, or if both have a digit (0 to 9).

So `/payees/1` and `/payees/p_7f` share their fields. The rule has limits: `/payees/ann` and
`/payees/bo` are still two endpoints, so check for such ids before you remove a field. And `/v1/me` and
`/v2/me` are one, so a field that either uses isn't listed for the other.

## The model

A request is sent once the values that it needs have arrived and the phone has a free slot. Its
response begins a round trip later, and shares the link equally with the others that are arriving.
A response's size is its head and its body as they were sent, with gzip if the server offers it.
The model leaves out connecting, uploads, chunk framing and trailers, TCP's slow start, lost packets,
and the time that the server and the phone take, so a real phone on such a link will be somewhat
slower.

A request that can't be measured fails, and is counted as 16 MiB, head included, since a phone would
still download something. If it's optional, its read's line ends with `(counted as 16 MiB)`. That's when:
- Its response is over 16 MiB, or is known to have broken off or stalled. That includes JSON or gzip
  that has no length and stops short.
- No readable head comes, as when it's later than `--timeout`, or the connection is refused or closed.
- It gets a 3xx other than 304.
- It comes by https with no length, and TLS isn't closed properly.
- Its link leads to another scheme, host or port. It's never sent, but on each visit it counts as a
  request to that address, so `once_per_path` applies.

So a true time needs the picture on the test server. Other failures can still make a screen look faster
than it is: a 404 or a 500 takes just its own bytes, and a missing value, a relative link, a link that
can't be asked for as it's written or a value that's no link takes nothing.

With `repeat_after_s`, the repeat takes the first visit's copy of a path from the cache if its lifetime
is more than its `Age` plus that wait. The lifetime is `max-age`, or else `Expires` minus `Date`. A
copy with `no-store`, `no-cache` or `Vary: *` is never fresh, and nothing is guessed from
`Last-Modified`. A cached response takes no slot, round trip or bytes, and arrives the moment that the
values in its path have.

The cache only helps the repeat. A path that's wanted twice in one visit is asked for twice, even if
the first response could be kept, unless its read has `once_per_path` or the repeat has it fresh.
`once_per_path` works within one read, so two reads that want the same path each ask for it.

Each saving comes from replaying the visits with that one change made, so savings don't add up. To
*batch* is to make one request in place of several. To *embed* is to send a read inside the response
that it depends on, which saves its round trip. Either is only fresh if all of its parts are, and the
first visit had the same parts in the same order. So embedding a cached logo in a list that changes
makes the repeat slower, which shows as a negative saving.

`ask once for each path of payees` is what setting `once_per_path` on that read would save, with the
later requests that it spares.

`let payees be cached` needs `repeat_after_s`, and takes as fresh each of that read's repeat responses
whose path the first visit got. It isn't offered if one of those failed or has `no-store`, `no-cache`
or `Vary: *`, or if any of the read's paths was seen to change, on this screen or any other. Another
query is another path. A few visits can't show that a response never changes, so how long it may be
kept is yours to decide.

A saving that drops fields counts a repeat's response as not modified, with its measured head and no
body, if it was asked for with the first visit's ETag and came whole with another, and the two
unpacked bodies differ only in those fields. This takes the ETag to be made from the body. If your
server makes it from a version or a time, it would still send the response.

## What's proved, and what's only tested

The proofs start from the description as it was parsed, and end before the report is worded. They
don't rule out a crash. They also rely on these jobs, which are only tested:
- Reading the description, and wording the report.
- Finding a field in a response, and working out where a link leads and whether it can be followed.
- Asking the server for the path that was worked out, and recording each reply with its own request.
- Telling whether two bodies are the same, and cutting fields out of one.

### Proved

Requests:
- Every request is a GET with no body, with retries and redirects off.
- A request's path is the described one with its values put in, or the one that its link leads to.
- A request only succeeds with a 2xx other than 206, or a 304 for something that the phone has.
- A whole response is measured as its head and its body, even if it's an error, unless it's a redirect
  or came by https with no length and no proper close of TLS.
- Those, and any request that got no whole response, count as no less than the size limit, unless a
  value would have led outside its path. Noticing that JSON or gzip stops short is only tested, and so
  is counting a link to another server that way.

Times, in the model:
- A request depends on just the responses that its values or its link came from, and isn't sent before
  they have arrived. That holds for batching and embedding too, except that a request doesn't wait for
  the response that it's embedded in.
- Responses that are arriving together get equal shares of the link, and never more than it can carry.
  No more than `max_parallel` requests are open at once.
- The loading time is when the last required response arrives. Its chain runs from the screen's opening
  to that moment with no gap, and each request in it follows the one that it waited for longest.

Passing:
- A screen never passes unless each required read made all of its requests on both visits, and none
  failed. A fresh copy stands for a request, and with `once_per_path`, one for each path is enough.
- A screen never passes if a required read got an error in place of its shown fields, by the rule in
  [Describing screens](#describing-screens), which has limits.
- If no required read failed, a screen passes just when both times are within their budgets. That a
  sound response never fails its read is only tested.
- A run on a description exits with 0 only if every screen was visited twice, and passed.

The cache:
- When the repeat looks in the cache, it uses the first visit's copy of that path just when the screen
  has a `repeat_after_s` and the copy is fresh by the rule in [The model](#the-model). The server then
  isn't asked. It's only tested that the repeat looks for every path, that the last copy is the one
  that's kept, and that the headers are read rightly.
- A cached response takes no slot, time or bytes of the link, and never arrives before the values in
  its path. That it arrives no later is only tested.
- Caching is never suggested without `repeat_after_s`, or for a read that asked for a path at which two
  responses that didn't fail had different bodies, on any screen, earlier or later. The other reasons
  to leave it out are only tested, and so is offering it when there's none.

Unused fields:
- A field that any described screen shows, or uses for a request, is never listed as unused or dropped
  for a saving **at that endpoint**. Nor is a field that holds it or is inside it.
- Two described paths share an endpoint just when the rule in [Endpoints](#endpoints) says so, which has
  limits. A link counts as the endpoint of each path that it led to.
- If a link's read made no request, or lacked a link, the fields that it shows by name or that later
  reads take from it are kept at every endpoint. Leaving out `shows` keeps none that way.
- Naming a response's fields, turning a link's path into an endpoint by that rule, and finding all the
  fields that are unused are only tested.

Savings:
- A change is only listed if it saves time on at least one visit. How much it saves is only tested.
- Trimming never makes a response larger.
- A batched or embedded response has the largest of its parts' heads, and all of their bodies if any
  has changed. It's only cached if every part was. Noticing that it has other parts on the repeat is
  only tested.
- A trim, a batch or an embedding only counts a response as not modified if it got a 304, was fresh, or
  differs from the phone's copy only in the fields that are dropped.

### Checked at run time

- The tool reads only the description, and connects only to the host and port of `--server`. A link may
  lead outside the path of `--server`, and is still sent the headers and the token.
- A read only takes values from reads above it, and a required one only from required ones. One with
  `for_each` has an `{item}` in its path.

### Only tested

- The savings, against a server that really makes each change. On generated screens without gzip,
  every trim, batch and embedding comes true to the microsecond, and the last two also when a list
  changes between the visits or some parts are fresh. So does letting a read be cached, and so do trims
  when fields change, on a server that makes its ETags from the body. On the demo's real server, with
  gzip, one trim, one batch and two embeddings come true to within 3%, and caching to a millisecond.
  Trimmed sizes are also compared, to the byte, with generated JSON that's spaced, indented or escaped.
  [NOTES.md](NOTES.md) has two cases where a saving is too low.
- The saving of asking once, against really setting `once_per_path`, on generated servers whose
  responses change within and between the visits.
- That a read by link gets the same times and savings as one that describes the same paths, on
  generated screens, and that a real server is asked for a link as it's written.
- That the listed fields are the costliest, and that `for_each` finds what an app's loops would.
- The warning about a shown field that none of a read's responses has, on either visit.
- That nothing in the model waits without cause, against a plain simulation.
- That messages name nothing from the code. Stet's runtime may add its own line on standard error when
  a host isn't found or a TLS handshake fails.
- The measured sizes, against the bytes that a real server wrote, and conditional repeats.

The largest runs tested are a screen of 10,000 requests or links and a response of nearly 16 MiB, which take
a few seconds each. With 100 unused fields, a response that large takes over half a minute. One that
changes between the visits takes up to twice as long, since both copies are trimmed and compared.
A description of 200 screens with 10 reads each takes about a second, or three if all of its reads are
of one endpoint.
