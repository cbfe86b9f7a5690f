# Screens on a Slow Connection

An app that feels quick in the office can crawl on a rural connection. This command finds out why, and
what would help most.

You describe the requests that each screen makes, and the fields that it displays. The tool makes those
requests against your test server, once as a new user and once as a returning one. It then replays the
measured sizes through a model of a slow connection. It reports how long each screen takes to load,
which chain of requests is responsible, and what you would save by dropping fields, joining requests or
caching.

## An example

[demo/home.json](demo/home.json) describes one screen. It reads `/me`, and then the payments of the
wallet that `/me` names. It displays a name and some amounts, and has to load within 1,500 ms.

    {
      "link": {"kbps": 200, "round_trip_ms": 600, "max_parallel": 4},
      "screens": [{
        "name": "home",
        "budget_ms": 1500,
        "reads": [
          {"name": "me", "path": "/me", "shows": ["name"]},
          {"name": "payments", "path": "/wallets/{me.wallet_id}/payments", "shows": ["items[].cents"]}
        ]
      }]
    }

These commands build the tool, and run it against a small demo server:

    stet build
    python3 demo/server.py 8765 &
    sleep 1
    tmp/main demo/home.json --server http://127.0.0.1:8765
    kill $!

The tool prints this report:

    Link: 200 kbit/s, 600 ms round trip, 4 requests at once

    home: FAIL, over budget
      First visit: 1,722 ms (budget 1,500 ms), 2 requests, 13,034 bytes
        chain     request              bytes  queued  round trip  transfer
        me        /me                  7,162    0 ms      600 ms    287 ms
        payments  /wallets/7/payments  5,872    0 ms      600 ms    235 ms
      Repeat visit: 1,207 ms (budget 1,500 ms), 2 requests (2 not modified), 167 bytes
        chain     request              bytes  queued  round trip  transfer
        me        /me                     85    0 ms      600 ms      4 ms
        payments  /wallets/7/payments     82    0 ms      600 ms      3 ms
      Unused fields, and what dropping each would save:
        read      field             JSON bytes   first  repeat
        me        id_photo              12,014  278 ms    0 ms
        payments  items[].receipt        9,756  224 ms    0 ms
        payments  items[].payee_id         157    2 ms    0 ms
        me        phone                     23    0 ms    0 ms
      Changes, and what each would save by itself:
        change                                               first  repeat
        send all that's required as one trimmed response  1,110 ms  603 ms
        embed payments in me                                604 ms  603 ms
        trim every unused field                             505 ms    0 ms
        trim the unused fields of me                        279 ms    0 ms
        trim the unused fields of payments                  226 ms    0 ms

    0 of 1 screen passed
        screen     first    repeat  result
        home    1,722 ms  1,207 ms  FAIL, over budget

### How to read the report

- **The verdict** follows the screen's name. A screen passes if none of its required reads failed, and
  both visits are within their budgets. Any failed reads and warnings are listed just below it.
- **The first visit** starts with an empty cache. **The repeat visit** asks whether each response has
  changed. Here neither has, so it downloads little, but it still pays for two round trips.
- **The chain** is the series of requests that the screen waited for. Each spends some time queued for
  a free slot, then a round trip, and then its transfer. Those times add up to the loading time.
- **The unused fields** are those that no described screen displays or uses for a request. Dropping
  `id_photo` would save 278 ms on the first visit, which is enough to meet the budget.
- **The changes** start with the one that saves most on the first visit. Each is timed by itself, so
  the savings don't add up. A negative saving means that the visit would be slower.
- **The summary** at the end lists the screens that never loaded, and then the others from the slowest.

The report can suggest these changes:

| Change | Meaning |
|-|-|
| trim | The server leaves out the unused fields |
| batch | The app makes one request in place of several |
| embed | The server sends a read inside the response that it depends on, which saves its round trip |
| send all that's required as one trimmed response | The server does all three, for every required read |
| ask once for each path | The app doesn't repeat a path within one read, as with `once_per_path`. That also spares the requests that would follow from the repeats |
| let … be cached | The server lets the phone keep the read's responses until the repeat. This needs `repeat_after_s` |

[demo/screens.json](demo/screens.json) is a larger description for the same server. It has a request
for each item of a list, an optional picture and a cache.

## Running it on your own app

Write a description, and give the tool its path and your test server's address, as above.

- `--timeout 30s` gives the server longer than the usual 10 s for each read.
- `--fields 50` lists more than the 10 unused fields of each read that cost most over both visits.
- `SCREENS_TOKEN`, if it's set, is sent as a bearer token, by https or to this machine only.

The tool exits with 0 if every screen passes, and with 1 if any is over budget or has a failed required
read. It exits with 2 for a bad option or description, and with 3 if the report couldn't be written.

### Describing screens

The description is JSON.

| Key | Meaning |
|-|-|
| `link` | Optional: the slow connection. It has `kbps` (400), `round_trip_ms` (400) and `max_parallel` (6), the most requests that the phone has open at once |
| `headers` | Optional headers for every read, such as `{"accept-language": "sw"}` |
| `repeat_after_s` | Optional: the whole seconds between the two visits, which the tool doesn't really wait. With it, the repeat takes what's still fresh from the cache. Without it, everything is asked for again |
| `screens` | Each has a `name`, `reads` and a `budget_ms`, and may have a `repeat_budget_ms` or its own `repeat_after_s` |

| A read's key | Meaning |
|-|-|
| `name` | What later reads call it |
| `path` | What to GET, below the server's address. `{me.wallet_id}` is a value from the read named `me`, which has to be above this one. A path that's one value and nothing else is [a link](#links) |
| `for_each` | Makes one request for each value, as in `payments.items[]`. The path then has `{item}` or `{item.payee_id}` |
| `once_per_path` | If `true`, a read with `for_each` asks for each path once on each visit, for the first item that gives it. Later reads see just those responses |
| `shows` | The fields that are displayed. Without it, the whole response is, as for a picture. `[]` means none |
| `optional` | If `true`, the screen doesn't wait for the read, and may pass without it |

A field is written as `card.label`, `items[].cents` for every item, `items[0].id` for one, or
`[].id` if the response is a list. A backslash lets a name hold a dot or a bracket. Showing an
object shows all that's in it.

### Links

If `/me` has `"photo": "/photos/7.png?sig=a%2Fb"`, and each payee has a `logo` like it, these reads
follow them:

    {"name": "photo", "path": "{me.photo}"},
    {"name": "logos", "for_each": "payees.items[]", "path": "{item.logo}", "optional": true}

A link is a string that begins with `/`, or is a whole `http://` or `https://` address. It leads where
it would in a browser, so it isn't put after the path of `--server`. A value that's only part of a path,
as in `/files/{me.photo}`, isn't a link, and is percent-encoded whole.

## How it decides

**Times.** A request is sent once the values that it needs have arrived and the phone has a free slot.
Its response begins a round trip later, and shares the connection equally with the others that are
arriving. A response's size is its head and its body as they were sent, with gzip if the server offers
it. A request that can't be measured fails, and counts as 16 MiB, since a phone would still download
something.

**Errors.** A read whose `shows` names fields fails if it gets an error object, such as
`{"error": "session expired"}`, even with a 200. That's a JSON object that has members, none of which
begins a shown field or a value that a later read takes.

**Freshness.** With `repeat_after_s`, the repeat takes the first visit's copy of a path from the cache
if its lifetime is more than its `Age` plus that wait. The lifetime is `max-age`, or else `Expires`
minus `Date`. A copy with `no-store`, `no-cache` or `Vary: *` is never fresh, and nothing is guessed
from `Last-Modified`.

**Endpoints.** A field is only unused if no read of the same endpoint, on any screen, shows it or takes
a value from it. Two paths are one endpoint if all of their segments match, once they're percent-decoded
and without the query. Two segments match if they're the same, if either has a value in it, such as
`{item.id}`, or if both have a digit (0 to 9). So `/payees/1` and `/payees/p_7f` share their fields.

[NOTES.md](NOTES.md) has the rules for the corner cases.

## What's proved

The proofs start from the description as it was parsed, and end before the report is worded. They don't
rule out a crash, and they rely on the jobs that are [only tested](#whats-only-tested).

Requests:
- Every request is a GET with no body, with retries and redirects off.
- A request's path is the described one with its values put in, or the one that its link leads to.
- A request only succeeds with a 2xx other than 206, or a 304 for something that the phone has.
- A whole response is measured as its head and its body, even if it's an error, unless it's a redirect
  or came by https with no length and no proper close of TLS.
- Those two, and any request to the server that got no whole response, count as no less than the size
  limit, unless a value would have led outside its path.

Times, in the model:
- A request depends on just the responses that its values or its link came from, and isn't sent before
  they have arrived. That holds for batching and embedding too, except that a request doesn't wait for
  the response that it's embedded in.
- Responses that are arriving together get equal shares of the connection, and never more than it can
  carry. No more than `max_parallel` requests are open at once.
- The loading time is when the last required response arrives. Its chain runs from the screen's opening
  to that moment with no gap, and each request in it follows the one that it waited for longest.

Passing:
- A screen never passes unless each required read made all of its requests on both visits, and none
  failed. A fresh copy stands for a request, and with `once_per_path`, one for each path is enough.
- A screen never passes if a required read got an error object.
- If no required read failed, a screen passes just when both times are within their budgets.
- A run on a description exits with 0 only if every screen was visited twice, and passed.

The cache:
- When the repeat looks in the cache, it uses the first visit's copy of that path just when the screen
  has a `repeat_after_s` and the copy is fresh. The server then isn't asked.
- A cached response takes no slot, time or bytes of the connection, and never arrives before the values
  in its path.
- Caching is never suggested without `repeat_after_s`, or for a read that asked for a path at which two
  responses that didn't fail had different bodies, on any screen, earlier or later.

Unused fields:
- A field that any described screen shows, or uses for a request, is never listed as unused or dropped
  for a saving **at that endpoint**. Nor is a field that holds it or is inside it.
- Two described paths share an endpoint just when the rule above says so. A link counts as the endpoint
  of each path that it led to.
- If a link's read made no request, or lacked a link that it could follow, the fields that it shows by
  name or that later reads take from it are kept at every endpoint.

Savings:
- A change is only listed if it saves time on at least one visit.
- Trimming never makes a response larger.
- A batched or embedded response has the largest of its parts' heads, and all of their bodies if any
  has changed. It's only cached if every part was.
- A trim, a batch or an embedding only counts a response as not modified if it got a 304, was fresh, or
  differs from the phone's copy only in the fields that are dropped.

## What's checked on every run

- The tool reads only the description, and connects only to the host and port of `--server`.
- A read only takes values from reads above it, and a required one only from required ones. One with
  `for_each` has an `{item}` in its path.

## What's only tested

Descriptions and the report:
- The description is read rightly, and the report says what was worked out.
- Messages name nothing from the code.

Requests:
- A field is found in a response, and `for_each` finds what an app's loops would.
- A link leads where it would in a browser, is refused if it can't be followed, and is sent to a real
  server as it's written.
- The server is asked for the path that was worked out, and each reply is recorded with its own request.
- The measured sizes are the bytes that a real server wrote, and the repeats are conditional.
- JSON or gzip that stops short is noticed. A link to another server fails, and counts as 16 MiB.
- A sound response doesn't fail its read.

Times and the cache:
- Nothing in the model waits without cause, and a cached response arrives as soon as its values have.
  The times are compared with a plain simulation.
- A read by link gets the same times and savings as one that describes the same paths.
- The repeat looks in the cache for every path, the last copy is the one that's kept, and its headers
  are read rightly.
- Caching isn't suggested if a response failed or forbids it, and is suggested if nothing holds it back.

Unused fields:
- A response's fields are named rightly, all the unused ones are found, and the costliest are listed.
- A link's path is turned into an endpoint by the same rule as a described one.
- A shown field that none of a read's responses has, on either visit, gets a warning.

Savings:
- How much a change saves is tested against a server that really makes it. On generated screens without
  gzip, every trim, batch and embedding comes true to the microsecond, and the last two also when a list
  changes between the visits or some parts are fresh. So does letting a read be cached, and so do trims
  when fields change, on a server that makes its ETags from the body.
- On the demo's real server, with gzip, one trim, one batch and two embeddings come true to within 3%,
  and caching to a millisecond.
- The saving of asking once is compared with really setting `once_per_path`, on generated servers whose
  responses change within and between the visits.
- Fields are cut out of a body rightly, and two bodies are told apart. Trimmed sizes are compared, to the
  byte, with generated JSON that's spaced, indented or escaped.
- A batched or embedded response that has other parts on the repeat is noticed.

## Limits

Times:
- The model leaves out connecting, uploads, chunk framing and trailers, TCP's slow start, lost packets,
  and the time that the server and the phone take. So a real phone will be somewhat slower.
- The cache only helps the repeat. A path that's wanted twice in one visit is asked for twice, even if
  the first response could be kept, unless its read has `once_per_path` or the repeat has it fresh.
- `once_per_path` works within one read, so two reads that want the same path each ask for it.

Failures:
- An error can pass for a sound response. A sign-in page passes for a read that names no fields, and so
  does an error beside a shown member. `{"data":null,"errors":[…]}` passes for a read that shows fields
  of `data`.
- A sound response that leaves out every named member fails.
- A relative link such as `logos/3.png` can't be followed. Nor can one to another scheme, host or port
  than `--server`'s, such as a CDN's. Those, and any value that isn't a link, fail the read, and nothing
  is sent.
- A request counts as 16 MiB, head included, if its response is larger than that, broke off or stalled,
  or is a 3xx other than 304. So does one that gets no readable head within `--timeout`, one that comes
  by https with no length and no proper close of TLS, and a link to another server. So a true time needs
  the pictures on the test server.
- Optional requests that count as 16 MiB hold their slots. So a list of logos on a CDN can put minutes
  on a later required read.
- Other failures can make a screen look faster than it is. A 404 or a 500 takes just its own bytes. A
  missing value, a relative link, a link that can't be asked for as it's written and a value that's no
  link take nothing.

Unused fields:
- `/payees/ann` and `/payees/bo` are two endpoints, so check for ids without a digit before you remove a
  field.
- `/v1/me` and `/v2/me` are one endpoint, so a field that either uses isn't listed for the other.
- A link that wasn't followed keeps no field from being called unused if its read leaves out `shows` and
  feeds no other.

Savings:
- Dropping a field can show a loss on the first visit, since the requests that wait for a slot then go
  at other moments, and may overlap less well. That's no reason to keep the field.
- A batched or embedded response is only fresh if all of its parts are, and the first visit had the same
  parts in the same order. So embedding a cached logo in a list that changes makes the repeat slower.
- A saving that drops fields takes the server's ETag to be made from the body. If your server makes it
  from a version or a time, it would still send a response that the saving counts as not modified.
- A saving can be too low. With gzip, a batch's parts aren't compressed together. And a trim is timed on
  its own read, so if two reads each show 200 ms for one field, only "trim every unused field" shows 400.
- A few visits can't show that a response never changes, so how long it may be cached is yours to decide.

Running it:
- A link may lead outside the path of `--server`, and is still sent the headers and the token.
- Stet's runtime may add its own line on standard error when a host isn't found or a TLS handshake fails.
- The largest runs tested are a screen of 10,000 requests or links and a response of nearly 16 MiB, which
  take a few seconds each. With 100 unused fields, a response that large takes over half a minute. One
  that changes between the visits takes up to twice as long, since both copies are trimmed and compared.
- A description of 200 screens with 10 reads each takes about a second, or three if all of its reads are
  of one endpoint.
