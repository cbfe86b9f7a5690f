// These tests run the real main against a fake payments API, on a simulated network.
import web
import server/scenarios {
  Behavior, CommandResult, FakeResponse, Peers, peer_address, run_command, set_peer,
  set_peer_behavior, start_command, write_file,
}
import ./runs/apps {
  App, AppLink, AppRead, AppScreen, me, one_screen, passing_rows, photo, rows_of, run_app,
  several_screens, write_app,
}
import ./runs/bank { Bank, Page, error_page, page, paths_seen, requests_seen, serve }

with scenarios
with Peers = Bank()

// Its head isn't padded, and its ETag never changes.
fn versioned(take body: Text, repeat_status: Int = 304) -> Page {
  Page {
    response: FakeResponse { headers: [("etag", `"1"`)], body },
    if_unchanged: FakeResponse { status: repeat_status },
  }
}

const profile = `{"id": 7, "name": "Amina", "biography": "` + "x".repeat(2000) + `"}`

fn serve_cards() {
  serve("/rates", [Page { response: FakeResponse { body: `{"buy": 129}` } }])
  serve("/me", [versioned(profile)])
  cards = `[{"id": "a", "label": "Savings"}, {"id": "b", "label": "Shop"}]`
  serve("/users/7/cards", [versioned(cards)])
  for id in ["a", "b"] {
    serve("/cards/{id}", [versioned(`{"cents": 1200, "ledger": "` + "y".repeat(500) + `"}`)])
  }
}

const redirect = Page { response: FakeResponse { status: 302, headers: [("location", "/rates")] } }

const cards_app = App {
  link: AppLink { kbps: 8, round_trip_ms: 100 },
  headers: Map.of_pairs([(Text("accept-language"), Text("sw"))]),
  screens: [
    AppScreen { name: "rates", budget_ms: 500, reads: [AppRead { name: "rates", path: "/rates" }] },
    AppScreen {
      budget_ms: 5000,
      repeat_budget_ms: 1000,
      reads: [
        AppRead { ..me, shows: ["name"] },
        AppRead { name: "cards", path: `/users/{me.id}/cards`, shows: ["[].label"] },
        AppRead {
          name: "balances",
          for_each: "cards[]",
          path: `/cards/{item.id}`,
          shows: ["cents"],
        },
        AppRead { name: "offers", path: "/offers", optional: true },
      ],
    },
  ],
}

// The scene is given the arguments that run the tool on app.json, against the bank.
fn with_tool(scene: fn(Str)) {
  arguments = "app.json --server {peer_address("bank")}"
  scenarios.run(main, autostart: false, () => scene(arguments))
}

const whole_report: Str = embed "../test/report.txt"

test "the whole report" {
  with_tool(arguments => {
    serve_cards()
    expect run_app(arguments, cards_app) == CommandResult { stdout: whole_report }
  })
}

test "a shown field that no response has is pointed out, and --fields shortens the list" {
  with_tool(arguments => {
    serve_cards()
    var app = cards_app
    app.screens[1].reads[0].shows = ["nmae"]
    expect run_app("{arguments} --fields {Int.max_value()}", app).stdout.contains("JSON bytes")
    run = run_app("{arguments} --fields 1", app)
    expect run.exit_code == 0
    expect run.stdout.contains("  Warning: me shows nmae, but no response has it\n")
    expect run.stdout.contains("    and 1 other unused field, which a larger --fields would list\n")
  })
}

test "a screen that's over its budget exits with 1" {
  with_tool(arguments => {
    serve_cards()
    var app = cards_app
    edit home = app.screens[1]
    if each(false, true) { home.repeat_budget_ms = 300 } else { home.budget_ms = 300 }
    run = run_app(arguments, app)
    expect run.exit_code == 1 and run.stdout.contains("home: FAIL, over budget")
    expect run.stdout.contains("rates: pass")
  })
}

test "a failed required read fails its screen alone, however it fails" {
  with_tool(arguments => {
    serve_cards()
    set_peer_behavior(
      "bank",
      each(
        Behavior { path: "/cards/b", response: :status(500) },
        Behavior { path: "/cards/b", response: :drop },
        Behavior { path: "/cards/b", delay: 3s },
        Behavior { path: "/cards/b", body: "<html>" },
      ),
    )
    run = run_app("{arguments} --timeout 2s", cards_app)
    expect run.exit_code == 1 and run.stderr == ""
    expect run.stdout.contains(
      "home: FAIL, a required read failed\n  Required read balances failed: GET /cards/b: "
    )
    expect run.stdout.contains("1 of 2 screens passed")
  })
}

test "an optional response that's too large to read still slows the others" {
  with_tool(arguments => {
    serve_cards()
    set_peer_behavior("bank", Behavior { path: "/offers", body: "x".repeat((16 << 20) + 1) })
    run = run_app(arguments, cards_app)
    expect run.stdout.contains(
      "Optional read offers failed: GET /offers: the response is too large (counted as 16 MiB)\n"
    )
    expect run.exit_code == 1 and run.stdout.contains("home: FAIL, over budget")
  })
}

test "an optional response that stalls still slows the others" {
  with_tool(arguments => {
    serve_cards()
    set_peer_behavior("bank", Behavior {
      path: "/offers",
      body: "x".repeat(100),
      send_duration: 1m,
    })

    run = run_app(arguments, cards_app)
    expect run.exit_code == 1 and run.stdout.contains("home: FAIL, over budget")
    expect run.stdout.lines().any(line => {
      line.starts_with("  Optional read offers failed: ") and line.ends_with(" (counted as 16 MiB)")
    })
  })
}

test "a redirect fails the read, and isn't followed" {
  with_tool(arguments => {
    serve_cards()
    serve("/moved", [redirect])
    var app = cards_app
    app.screens[0].reads[0].path = "/moved"
    run = run_app(arguments, app)
    expect run.exit_code == 1
    expect run.stdout.contains("Required read rates failed: GET /moved: status 302")
    expect requests_seen().count(request => request.route[1] == "moved") == 2
    expect not requests_seen().any(request => request.route[1] == "rates")
  })
}

test "a read that fails only when it's repeated fails the screen" {
  with_tool(arguments => {
    serve_cards()
    serve("/me", [versioned(profile, repeat_status: 500)])
    run = run_app(arguments, cards_app)
    expect run.exit_code == 1
    expect run.stdout.contains("Required read me failed on the repeat visit: GET /me: status 500")
  })
}

test "whatever the network does, a pass means that every required read was answered twice" {
  with_tool(arguments => {
    serve_cards()
    write_app(cards_app)
    run = simulate(() => run_command(arguments))
    if run.exit_code == 0 {
      for last in ["rates", "me", "cards", "a", "b"] {
        expect requests_seen().count(request => request.route.last() == last) >= 2
      }
    }
  })
}

test "the token and the headers go with every read, and the token isn't printed" {
  with_tool(arguments => {
    serve_cards()
    run = run_app("SCREENS_TOKEN=placeholder-token {arguments}", cards_app)
    expect run.exit_code == 0 and not run.stdout.contains("placeholder-token")
    expect requests_seen().size == 12
    for request in requests_seen() {
      expect request.header("authorization") == "Bearer placeholder-token"
      expect request.header("accept-language") == "sw"
    }
  })
}

test "a bad description or option exits with 2, before anything is sent" {
  with_tool(arguments => {
    write_app(cards_app)
    expect run_command("app.json").exit_code == 2
    expect run_command("app.json --server ftp://x").stderr
      == "screens: --server has to be an http:// or https:// address\n"
    expect run_command("app.json --server http://x/a/../b").stderr
      .starts_with("screens: --server can't have")
    expect run_command("{arguments} --timeout 0s").exit_code == 2
    expect run_command("{arguments} --fields 0").exit_code == 2
    expect run_command("SCREENS_TOKEN=placeholder app.json --server http://10.0.0.1").stderr
      .contains("is only sent by https or to this machine")
    expect run_command(arguments.replace("app.json", "nothing.json")).exit_code == 2

    var app = cards_app
    app.screens[1].reads[1].path = `/users/{you.id}/cards`
    expect run_app(arguments, app) == CommandResult {
      exit_code: 2,
      stderr: "screens: app.json: screen home: read cards: no read above it is named you\n",
    }

    expect requests_seen().is_empty()
  })
}

table Refused   | header: Str     | value: Str        | advice: Str {
  cookie        | "cookie"        | "session=abc"     | "SCREENS_TOKEN"
  authorization | "Authorization" | "Bearer abc"      | "SCREENS_TOKEN"
  host          | "host"          | "api.example.com" | "--server"
  range         | "range"         | "bytes=0-9"       | "measured"
}

test "a header that can't be sent is refused with what to use instead, and without its value" {
  with_tool(arguments => {
    header = each(Refused.all)
    headers = Map.of_pairs([(Text(header.header), Text(header.value))])
    run = run_app(arguments, App { ..cards_app, headers })
    expect run.exit_code == 2 and run.stdout == ""
    expect run.stderr.contains(header.advice) and not run.stderr.contains(header.value)
  })
}

test "a value that a server could decode into a dot segment isn't sent" {
  with_tool(arguments => {
    id = each("%2e%2e", "..", "%252E", "%c0%ae", `a\u0000`)
    serve("/wallet", [page("\{\"id\": \"{id}\"}")])
    run = run_app(arguments, one_screen([wallet, card]))
    expect run.exit_code == 1 and requests_seen().size == 2
    expect run.stdout.contains(": a value would lead outside the described path\n")
  })
}

test "a report that can't be written exits with 3" {
  with_tool(arguments => {
    serve_cards()
    write_app(cards_app)
    process = start_command(arguments)
    process.close_output()
    expect process.wait_for_exit(1m) == 3
  })
}

const wallet = AppRead { name: "wallet", path: "/wallet", shows: ["balance", "items[].cents"] }
const card = AppRead { name: "card", path: `/cards/{wallet.id}` }
const expired = `{"error":"session expired"}`
const nothing_shown = "the response has none of the fields that are shown"

test "an error in place of the shown fields fails the screen, on either visit" {
  with_tool(arguments => {
    (first, when) = each((expired, ""), (`{"balance":5,"items":[]}`, " on the repeat visit"))
    serve("/wallet", [page(first), page(expired)])
    run = run_app(arguments, one_screen([wallet]))
    expect run.exit_code == 1
    expect run.stdout.contains(
      "  Required read wallet failed{when}: GET /wallet: {nothing_shown}\n\n0 of 1 screen passed"
    )
  })
}

test "a response that's empty, isn't an object or has a shown member isn't an error" {
  with_tool(arguments => {
    body =
      each(`{}`, "null", "[1]", `{"balance":null}`, `{"items":[]}`, `{"balance":5,"error":"x"}`)
    serve("/wallet", [page(body)])
    expect run_app(arguments, one_screen([wallet])).exit_code == 0
  })
}

test "a response that only has what a later read takes isn't an error" {
  with_tool(arguments => {
    serve("/wallet", [page(`{"id":7}`)])
    serve("/cards/7", [page(`{}`)])
    expect run_app(arguments, one_screen([wallet, card])).exit_code == 0
  })
}

test "an error for one item fails its read, and isn't listed as unused" {
  with_tool(arguments => {
    is_optional = each(false, true)
    serve("/ids", [page("[1,2,3]")])
    for id in 1..=2 { serve("/payees/{id}", [page(`{"name":"A"}`)]) }
    serve("/payees/3", [page(`{"error":"rate limited"}`)])
    run = run_app(arguments, one_screen([
      AppRead { name: "ids", path: "/ids" },
      AppRead {
        name: "payees",
        for_each: "ids[]",
        path: `/payees/{item}`,
        shows: ["name"],
        optional: is_optional,
      },
    ]))
    kind = if is_optional { "Optional" } else { "Required" }
    expect run.exit_code == if is_optional { 0 } else { 1 }
    expect run.stdout.contains("  {kind} read payees failed: GET /payees/3: {nothing_shown}\n")
    expect not run.stdout.contains("error")
  })
}

fn feed_body(time: Str, letter: Str = "x", id: Str = "") -> Text {
  "\{\"text\":\"{letter}{"x".repeat(19_999)}\",\"at\":\"{time}\"{id}}"
}

fn tagged(take body: Text, tag: Str) -> FakeResponse {
  FakeResponse { headers: if tag.is_empty() { [] } else { [("etag", "\"{tag}\"")] }, body }
}

// On the default connection, the feed's body takes 400 ms. The server never answers with a 304.
fn feed_report(arguments: Str, first: FakeResponse, repeat: FakeResponse) -> List<Text> {
  serve("/feed", [Page { response: first }, Page { response: repeat }])
  feed = AppRead { name: "feed", path: "/feed", shows: ["text"] }
  passing_rows(arguments, App { ..one_screen([feed]), link: none })
}

test "dropping a timestamp saves the download that it causes" {
  with_tool(arguments => {
    rows =
      feed_report(arguments, tagged(feed_body("10:00:01"), "a"), tagged(feed_body("10:00:02"), "b"))
    expect rows.has("feed at 16 0 ms 400 ms")
    expect rows.has("trim the unused fields of feed 0 ms 400 ms")
    expect rows.has("home 803 ms 803 ms pass")
  })
}

test "two fields that change only save the download together" {
  with_tool(arguments => {
    rows = feed_report(
      arguments,
      tagged(feed_body("10:00:01", id: `,"id":1`), "a"),
      tagged(feed_body("10:00:02", id: `,"id":2`), "b"),
    )
    expect rows.has("feed at 16 0 ms 0 ms") and rows.has("feed id 7 0 ms 0 ms")
    expect rows.has("trim the unused fields of feed 0 ms 400 ms")
  })
}

test "dropping a timestamp saves no download that has another cause" {
  with_tool(arguments => {
    (earlier, later) = (feed_body("10:00:01"), feed_body("10:00:02"))
    unstored = FakeResponse {
      headers: [("etag", `"a"`), ("cache-control", "no-store")],
      body: earlier,
    }

    (first, repeat) = each(
      (tagged(earlier, "a"), tagged(feed_body("10:00:02", letter: "y"), "b")),
      (tagged(earlier, "a"), tagged(later + "\n", "b")),
      (tagged(earlier, "a"), tagged(" " + later, "b")),
      (tagged(earlier, "a"), tagged("\u{feff}" + later, "b")),
      (tagged(earlier, ""), tagged(later, "")),
      (tagged(earlier, ""), tagged(later, "b")),
      (tagged(earlier, "a"), tagged(later, "")),
      (tagged(earlier, "a"), tagged(later, "a")),
      (tagged(earlier, "a"), tagged(earlier, "a")),
      (tagged(earlier, "a"), tagged(earlier, "b")),
      (unstored, tagged(later, "b")),
    )
    expect feed_report(arguments, first, repeat).has("feed at 16 0 ms 0 ms")
  })
}

fn me_page(lines: Str = "Cache-Control: max-age=300", name: Str = "A") -> Page {
  page("\{\"wallet_id\": 7, \"name\": \"{name}\"}", lines)
}

fn payments_page(ids: [Int], note: Str = "") -> Page {
  items = ids.map(id => "\{\"payee_id\": {id}}").join(",")
  page("\{\"items\": [{items}], \"note\": \"{note}\"}", "Cache-Control: no-cache", size: 300)
}

fn serve_payments() {
  serve("/me", [me_page()])
  serve("/wallets/7/payments", [payments_page([1, 1, 2, 1])])
  for id in 1..=3 {
    serve("/payees/{id}", [page("\{\"id\": {id}}", "Cache-Control: max-age=86400")])
    serve("/logos/{id}", [page("GIF89a")])
  }
}

const payments = AppRead { name: "payments", path: `/wallets/{me.wallet_id}/payments` }

const payees = AppRead {
  name: "payees",
  for_each: "payments.items[]",
  path: `/payees/{item.payee_id}`,
}

const payees_once = AppRead { ..payees, once_per_path: true }

test "the repeat only asks for what's no longer fresh" {
  with_tool(arguments => {
    serve_payments()
    (wait, own_wait, asked, repeat): (Int?, Int?, Size, Str) = each(
      (none, none, 12, "1,600 ms, 6 requests (6 not modified), 1,200 bytes"),
      (299, none, 7, "300 ms, 1 request (1 not modified), 5 from the cache, 200 bytes"),
      (299, 300, 8, "600 ms, 2 requests (2 not modified), 4 from the cache, 400 bytes"),
    )
    var app = one_screen([me, payments, payees], wait: wait)
    app.screens[0].repeat_after_s = own_wait
    rows = passing_rows(arguments, app)
    expect rows.has("First visit: 2,400 ms, 6 requests, 2,000 bytes")
    expect rows.has("Repeat visit: {repeat}") and requests_seen().size == asked
  })
}

test "caching is suggested for what could be kept longer, and doesn't change" {
  with_tool(arguments => {
    serve_payments()
    (wait, own_wait, name): (Int?, Int?, Str) =
      each((299, 300, "A"), (299, 300, "B"), (none, none, "A"))
    serve("/me", [me_page(), me_page(name: name)])
    var app = one_screen([me, payments, payees], wait: wait)
    app.screens[0].repeat_after_s = own_wait
    rows = passing_rows(arguments, app)
    expect rows.filter(row => row.contains("be cached")).join("")
      == if wait is not none and name == "A" { "let me be cached 0 ms 300 ms" } else { "" }
  })
}

const today = "\nDate: Sat, 09 Jan 2027 08:00:00 GMT"

test "these headers keep a response fresh for over a minute" {
  with_tool(arguments => {
    lines = each(
      "Cache-Control: max-age=61",
      "Cache-Control: private, MAX-AGE=61, must-revalidate",
      "Cache-Control: max-age=100\nAge: 39",
      "Expires: Sat, 09 Jan 2027 08:01:01 GMT" + today,
      "Expires: Saturday, 09-Jan-27 08:01:01 GMT" + today,
    )
    serve("/me", [me_page(lines)])
    expect passing_rows(arguments, one_screen([me], wait: 60))
      .has("Repeat visit: 0 ms, 0 requests, 1 from the cache, 0 bytes")
  })
}

test "these headers don't keep a response fresh for over a minute" {
  with_tool(arguments => {
    lines = each(
      "Cache-Control: max-age=60",
      "Cache-Control: max-age=100\nAge: 40",
      "Cache-Control: max-age=0\nExpires: Sun, 10 Jan 2027 08:00:00 GMT" + today,
      "Cache-Control: s-maxage=999",
      "Cache-Control: max-age=999\nCache-Control: no-cache",
      "Cache-Control: max-age=999, max-age=998",
      "Cache-Control: max-age=soon",
      "Expires: 0" + today,
      "Expires: Fri, 01 Jan 2100 00:00:00 GMT",
      "Last-Modified: Fri, 09 Jan 2026 08:00:00 GMT" + today,
    )
    serve("/me", [me_page(lines)])
    expect passing_rows(arguments, one_screen([me], wait: 60))
      .has("Repeat visit: 300 ms, 1 request (1 not modified), 200 bytes")
  })
}

test "asking once for each payee saves what was promised" {
  with_tool(arguments => {
    serve_payments()
    expect passing_rows(arguments, one_screen([me, payments, payees]))
      .has("ask once for each path of payees 700 ms 500 ms")

    rows = passing_rows(arguments, one_screen([me, payments, payees_once]))
    expect rows.has("First visit: 1,700 ms, 4 requests, 1,400 bytes")
    expect rows.has("home 1,700 ms 1,100 ms pass")
    expect not rows.any(row => row.starts_with("ask once"))
  })
}

test "asking once for each payee saves the requests that follow from the others too" {
  with_tool(arguments => {
    serve_payments()
    logos = AppRead { name: "logos", for_each: "payees.id", path: `/logos/{item}` }
    rows = passing_rows(arguments, one_screen([me, payments, payees, logos]))
    expect rows.has("home 3,800 ms 2,600 ms pass")
    expect rows.has("ask once for each path of payees 1,400 ms 1,000 ms")
    expect requests_seen().count(request => request.route[1] == "logos") == 8

    expect passing_rows(arguments, one_screen([me, payments, payees_once, logos]))
      .has("home 2,400 ms 1,600 ms pass")
    expect requests_seen().count(request => request.route[1] == "logos") == 8 + 4
  })
}

test "embedding cached payees in a changing list makes the repeat slower" {
  with_tool(arguments => {
    serve_payments()
    serve("/wallets/7/payments", [payments_page([1, 1, 2, 1]), payments_page([1, 1, 2, 1], "new")])
    rows = passing_rows(arguments, one_screen([me, payments, payees_once], wait: 299))
    expect rows.has("Repeat visit: 600 ms, 1 request, 3 from the cache, 500 bytes")
    expect rows.has("embed payees in payments 500 ms -200 ms")
    expect rows.has("batch payees into one request 200 ms 0 ms")
  })
}

test "one new payee is asked for alone, but makes a whole batch be sent" {
  with_tool(arguments => {
    serve_payments()
    serve("/wallets/7/payments", [payments_page([1, 1, 2, 1]), payments_page([1, 1, 2, 3])])
    rows = passing_rows(arguments, one_screen([me, payments, payees_once], wait: 299))
    expect rows.find("Repeat visit: 1,000 ms, 2 requests, 3 from the cache, 800 bytes") is some(at)
      and rows[at + 2..at + 5] == [
        "me /me cached 0 ms 0 ms 0 ms",
        "payments /wallets/7/payments 500 0 ms 100 ms 500 ms",
        "payees /payees/3 300 0 ms 100 ms 300 ms",
      ]
    expect rows.has("embed payees in payments 500 ms 100 ms")
    expect rows.has("batch payees into one request 200 ms -200 ms")
  })
}

test "a bad repeat_after_s or once_per_path exits with 2, and is named" {
  with_tool(arguments => {
    // An App can't hold these values.
    plain = `{"name": "me", "path": "/me"}`
    cards =
      `{"name": "cards", "for_each": "me.cards[]", "path": "/cards/{item}", "once_per_path": "yes"}`
    (top, own, reads, key): (Str, Str, Text, Str) = each(
      (`"repeat_after_s": -1, `, "", plain, "repeat_after_s"),
      ("", `"repeat_after_s": 1.5, `, plain, "repeat_after_s"),
      ("", "", `{"name": "me", "path": "/me", "once_per_path": true}`, "once_per_path"),
      ("", "", "{plain}, {cards}", "once_per_path"),
    )
    write_file(
      "app.json",
      "\{{top}\"screens\": [\{\"name\": \"home\", \"budget_ms\": 1000, {own}\"reads\": [{reads}]}]}",
    )
    run = run_command(arguments)
    expect run.exit_code == 2 and run.stdout == "" and run.stderr.contains(key)
  })
}

fn serve_photo(value: Str, base: Str = "") {
  serve("{base}/me", [page("\{\"photo\": {value}}")])
  serve("{base}/photos/7.png", [page("GIF89a")])
}

test "a link is timed, and can be embedded" {
  with_tool(arguments => {
    base = each("", "/v1")
    serve_photo("\"{base}/photos/7.png?size=2&sig=a%2Fb#top\"", base)
    rows = passing_rows("{arguments}{base}", one_screen([me, photo]))
    expect rows.has("First visit: 800 ms, 2 requests, 600 bytes")
    expect rows.has("photo /photos/7.png?size=2&sig=a%2Fb 300 0 ms 100 ms 300 ms")
    expect rows.has("home 800 ms 600 ms pass") and rows.has("embed photo in me 300 ms 300 ms")
    expect paths_seen()[..2] == ["{base}/me", "{base}/photos/7.png"]
  })
}

test "a link outside the path of --server isn't taken for the path below it" {
  with_tool(arguments => {
    serve_photo(`"/photos/7.png"`, "/v1")
    serve("/photos/7.png", [page("GIF87a", "Cache-Control: max-age=61")])
    below = AppRead { name: "below", path: "/photos/7.png" }
    _ = passing_rows(
      "SCREENS_TOKEN=placeholder {arguments}/v1",
      one_screen([me, below, photo], wait: 60),
    )
    expect paths_seen()
      == ["/v1/me", "/v1/photos/7.png", "/photos/7.png", "/v1/me", "/v1/photos/7.png"]
    expect requests_seen().all(request => request.header("authorization") == "Bearer placeholder")
  })
}

test "a value that isn't a link to the server fails its read, and nothing is sent" {
  with_tool(arguments => {
    elsewhere = "\"{peer_address("cdn")}/photos/7.png\""
    value: Str = each("7", `""`, `"photos/7.png"`, `"data:image/png;base64,AAAA"`, elsewhere[..])
    serve_photo(value)
    run = run_app(arguments, one_screen([me, photo]))
    expect run.exit_code == 1
    expect run.stdout.contains("  Required read photo failed: the photo of /me ")

    rows = passing_rows(arguments, one_screen([me, AppRead { ..photo, optional: true }]))
    traffic = if value == elsewhere { "2 requests, 16,777,516" } else { "1 request, 300" }
    expect rows.has("First visit: 400 ms, {traffic} bytes")
    expect paths_seen() == List.filled(4, Text("/me"))
  })
}

test "a link's read fails with the read that holds the link" {
  with_tool(_ => {
    run = run_app(no_server, one_screen([me, photo]))
    expect run.exit_code == 1
      and run.stdout.contains(
        "  Required read me failed: GET /me: not sent, because the connection failed: connection refused\n"
          + "  Required read photo failed: it needs me, which failed\n\n0 of 1 screen passed\n"
      )
  })
}

const payee_list = AppRead { name: "payees", path: "/payees", shows: ["items[].name"] }
const logo_links = AppRead { name: "logos", for_each: "payees.items[].logo", path: `{item}` }

fn serve_logos(lines: Str = "") {
  links: List<Text> = [
    `"/logos/1.png"`,
    "\"{peer_address("bank")}/logos/1.png\"",
    `"/logos/2.png"`,
    "null",
  ]
  items = List.filled_by(4, id => "\{\"id\":{id},\"name\":\"A\",\"logo\":{links[id]}}")
  serve("/payees", [page("\{\"items\":[{items.join(",")}]}", size: 300)])
  for id in 1..=2 { serve("/logos/{id}.png", [page("GIF89a", lines)]) }
}

test "asking once and the cache go by where a link leads, however it's written" {
  with_tool(arguments => {
    serve_logos()
    rows = passing_rows(arguments, one_screen([payee_list, logo_links]))
    expect rows.has("First visit: 1,700 ms, 4 requests, 1,400 bytes")
    expect rows.has("home 1,700 ms 1,100 ms pass")
    expect rows.has("ask once for each path of logos 400 ms 300 ms")
    expect rows.filter(row => row.starts_with("payees items[]"))
      == ["payees items[].id 28 28 ms 0 ms"]

    once = AppRead { ..logo_links, once_per_path: true }
    expect passing_rows(arguments, one_screen([payee_list, once]))
      .has("First visit: 1,300 ms, 3 requests, 1,100 bytes")

    serve_logos("Cache-Control: max-age=86400")
    expect passing_rows(arguments, one_screen([payee_list, logo_links], wait: 60))
      .has("Repeat visit: 300 ms, 1 request (1 not modified), 3 from the cache, 200 bytes")
  })
}

test "a field that a later screen shows through a link isn't unused" {
  with_tool(arguments => {
    serve("/users/7", [page(`{"id": 7, "name": "A", "phone": 1}`)])
    serve("/me", [page(`{"user": "/users/7"}`)])
    app = several_screens([
      [showing("user", "/users/7", ["name"])],
      [me, showing("user", `{me.user}`, ["phone"])],
      [showing("user", "/users/7", [])],
    ])
    rows = passing_rows(arguments, app).map(row => row.words().list().first_items(2).join(" "))
    expect rows.filter(
      row => row.ends_with(": pass") or (row.starts_with("user ") and not row.has('/'))
    ) == ["s0: pass", "user id", "s1: pass", "user id", "s2: pass", "user id"]
  })
}

// Returns the read and the name of each unused field that's listed, on any screen.
fn unused_in(run: CommandResult) -> List<Text> {
  var listed = List<Text>()
  for section in run.stdout.split_text("  Unused fields").list()[1..] {
    for row in section.lines()[2..] {
      if not row.starts_with("    ") { break }
      listed.push(row.words().list()[..2].join(" "))
    }
  }

  listed.sorted()
}

fn showing(name: Str, path: Str, take shows: List<Text>) -> AppRead {
  AppRead { name, path, shows }
}

test "links to two accounts share their fields" {
  with_tool(arguments => {
    serve("/me", [page(`{"account":"/accounts/1","savings":"/accounts/2"}`)])
    for id in 1..=2 {
      serve("/accounts/{id}", [page(`{"name":"A","statement":"/statements/1","terms":"x"}`)])
    }

    serve("/statements/1", [page(`{}`)])
    app = one_screen([
      me,
      showing("a", `{me.account}`, ["name"]),
      showing("b", `{me.savings}`, []),
      AppRead { name: "c", path: `{b.statement}` },
    ])
    expect unused_in(run_app(arguments, app)) == ["a terms", "b terms"]
  })
}

const payment = `{"cents":1,"memo":"m","terms":"x"}`

test "two screens share the fields of a link that leads to a new id each time" {
  with_tool(arguments => {
    serve("/me", List.filled_by(4, id => page("\{\"latest\":\"/pay/{id}\"}")))
    for id in 0..4 { serve("/pay/{id}", [page(payment)]) }
    app = several_screens([
      [me, showing("a", `{me.latest}`, ["cents"])],
      [me, showing("b", `{me.latest}`, ["memo"])],
    ])
    expect unused_in(run_app(arguments, app)) == ["a terms", "b terms"]
  })
}

test "described paths share their fields just if the segments that differ both have a digit" {
  with_tool(arguments => {
    for path in ["p_7f", "8", "ann", "bo", "a b", "1"] { serve("/payees/{path}", [page(payment)]) }
    for path in ["/cards/1", "/v1/me", "/v2/me"] { serve(path, [page(payment)]) }
    (one, other, is_shared) = each(
      ("/payees/p_7f", "/payees/%38", true),
      ("/v1/me", "/v2/me", true),
      ("/payees/ann", "/payees/bo", false),
      ("/payees/a%20b", "/payees/1", false),
      ("/payees/1", "/cards/1", false),
    )
    app = several_screens([[showing("a", one, ["cents"])], [showing("b", other, ["memo"])]])
    expect unused_in(run_app(arguments, app)).join(", ")
      == if is_shared { "a terms, b terms" } else { "a memo, a terms, b cents, b terms" }
  })
}

test "a picture with a digit in its name hides no unused field of a path without one" {
  with_tool(arguments => {
    serve("/me", [page(`{"photo":"/7.png","terms":"x"}`)])
    serve("/7.png", [page("GIF89a")])
    expect unused_in(run_app(arguments, one_screen([showing("me", "/me", []), photo])))
      == ["me terms"]
  })
}

const feed_of_me = AppRead { name: "feed", path: `/feed/{me.id}` }

// Runs a screen that takes 1,700 ms, unless its optional photo at this link competes with its feed.
fn run_beside_photo(arguments: Str, link: Str) -> CommandResult {
  serve("/me", [page("\{\"id\": 7, \"photo\": {link}}")])
  serve("/feed/7", [page("[]", size: 1000)])
  reads = [me, feed_of_me, AppRead { ..photo, optional: true }]
  run_app("{arguments} --timeout 2s", one_screen(reads, budget_ms: 2000, wait: 60))
}

type Unmeasured = elsewhere | late | closed | redirected

test "a photo that wasn't measured counts as 16 MiB, so a slow screen doesn't pass" {
  with_tool(arguments => {
    (kind, cdn) = (each(Unmeasured.all), "{peer_address("cdn")}/7.png")
    served = match kind {
      :elsewhere | :late => Page { response: FakeResponse { delay_ms: 3000 } }
      :closed => Page { response: FakeResponse { status: 0 } }
      :redirected => redirect
    }

    serve("/7.png", [served])
    run = run_beside_photo(arguments, if kind is :elsewhere { "\"{cdn}\"" } else { `"/7.png"` })
    expect run.stdout.contains("visit: 2,900 ms (budget 2,000 ms), 3 requests, 16,778,716 bytes\n")
    expect run.stdout.contains("Repeat visit: 800 ms") and run.exit_code == 1

    reason = match kind {
      :elsewhere => "the photo of /me is a link to another server than --server"
      :late => "GET /7.png: {web.SendResult.timed_out.describe()}"
      :closed => "GET /7.png: {web.SendResult.lost(:no_response).describe()}"
      :redirected => "GET /7.png: status 302"
    }

    expect run.stdout.contains("  Optional read photo failed: {reason} (counted as 16 MiB)\n")
    expect requests_seen().all(request => request.peer == "bank") and not paths_seen().has("/rates")
  })
}

test "asking once for a picture on another server saves what was promised" {
  with_tool(arguments => {
    logo = "\"{peer_address("cdn")}/1.png\""
    serve("/me", [page("\{\"id\": 7, \"logos\": [{logo}, {logo}]}")])
    serve("/feed/7", [page("[]", size: 1000)])
    logos = AppRead { name: "logos", for_each: "me.logos[]", path: `{item}`, optional: true }
    once = one_screen([me, AppRead { ..logos, once_per_path: true }, feed_of_me])
    expect passing_rows(arguments, once).has("home 2,900 ms 800 ms pass")

    // Two logos take both slots, so the feed waits for them.
    rows = rows_of(run_app(arguments, one_screen([me, logos, feed_of_me], wait: 60)))
    expect rows.has("home 33,556,232 ms 33,555,132 ms FAIL, over budget")
    expect rows.has("ask once for each path of logos 33,553,332 ms 33,554,332 ms")
  })
}

test "an error takes its own bytes, and a value that leads nowhere takes none" {
  with_tool(arguments => {
    (link, status, first) = each(
      (`"/7.png"`, 404, "1,900 ms (budget 2,000 ms), 3 requests, 1,700 bytes"),
      (`"/7.png"`, 500, "1,900 ms (budget 2,000 ms), 3 requests, 1,700 bytes"),
      ("null", 404, "1,700 ms (budget 2,000 ms), 2 requests, 1,500 bytes"),
      (`"photos/7.png"`, 404, "1,700 ms (budget 2,000 ms), 2 requests, 1,500 bytes"),
    )
    serve("/7.png", [error_page(status)])
    run = run_beside_photo(arguments, link)
    expect run.exit_code == 0 and run.stdout.contains("First visit: {first}\n")
    expect run.stdout.contains("Optional read photo failed")
      and not run.stdout.contains("counted as")
  })
}

const no_server = "app.json --server http://127.0.0.1:9"
const refused = "not sent, because the connection failed: connection refused"

test "with no server, only an optional read that would be asked for is counted as 16 MiB" {
  with_tool(_ => {
    banner = AppRead { name: "banner", path: "/banner.png" }
    (second, line): (AppRead, Text) = each(
      (
        AppRead { ..banner, optional: true },
        "Optional read banner failed: GET /banner.png: {refused} (counted as 16 MiB)",
      ),
      (
        AppRead { ..photo, optional: true },
        "Optional read photo failed: it needs me, which failed",
      ),
      (banner, "Required read banner failed: GET /banner.png: {refused}"),
    )
    app = App { ..one_screen([AppRead { ..me, shows: ["name"] }, second]), link: none }
    run = run_app(no_server, app)
    expect run.exit_code == 1
      and run.stdout.lines() == [
        "Link: 400 kbit/s, 400 ms round trip, 6 requests at once",
        "",
        "home: FAIL, a required read failed",
        "  Required read me failed: GET /me: {refused}",
        "  {line}",
        "",
        "0 of 1 screen passed",
        "    screen  first  repeat  result",
        "    home        -       -  FAIL, a required read failed",
      ]
  })
}

// Returns the warnings for payees that are Ann and Bo, with these members on each visit.
fn warnings_for(arguments: Str, shown: Str, ids: [Str], ann: [Str], bo: Str) -> List<Text> {
  serve("/payees", ids.map(list => page("\{\"ids\":{list}}")))
  serve("/payees/1", ann.map(member => page("\{\"name\":\"Ann\",{member}}")))
  serve("/payees/2", [page("\{\"name\":\"Bo\",{bo}}")])
  app = one_screen([
    showing("list", "/payees", []),
    AppRead { ..showing("payees", `/payees/{item}`, ["name", shown]), for_each: "list.ids[]" },
  ])
  run = run_app(arguments, app)
  expect run.exit_code == 0
  run.stdout.lines().filter(line => line.contains("Warning")).map(line => Text(line))
}

const city = `"address":{"city":"Kisumu"}`
const no_address = `"address":null`

test "a null, an empty list or an empty first visit doesn't hide a misnamed field" {
  with_tool(arguments => {
    (shown, ids, ann, bo): (Str, List<Str>, Str, Str) = each(
      ("address.town", ["[1,2]"], city, no_address),
      ("address.town", ["[]", "[1]"], city, no_address),
      ("cards[].lable", ["[1,2]"], `"cards":[{"label":"x"}]`, `"cards":[]`),
    )
    expect warnings_for(arguments, shown, ids, [ann], bo)
      == ["  Warning: payees shows {shown}, but no response has it"]
  })
}

test "there's no warning if every address is null, or the repeat has the field" {
  with_tool(arguments => {
    town = `"address":{"city":"Kisumu","town":"K"}`
    (ann, bo): (List<Str>, Str) =
      each(([no_address], no_address), ([city, town], no_address), ([city, town], city))
    expect warnings_for(arguments, "address.town", ["[1,2]"], ann, bo) == []
  })
}

// A rate that's none is a 500.
fn rate_page(value: Int?) -> Page { page("\{\"rate\":{value else return error_page(500)}}") }

// Returns each screen's line about caching, with single spaces, or "" if it has none.
fn caching_lines(run: CommandResult) -> List<Text> {
  run.stdout.split_text("\n\ns").list()[1..].map(section => {
    (section.lines().first_where(line => line.contains("be cached")) else "").words()
      .list()
      .join(" ")
  })
}

const rate = AppRead { name: "rate", path: "/rate" }

test "caching isn't suggested for a rate that changes on either screen, or between them" {
  with_tool(arguments => {
    serve("/rate", each([1, 2, 2, 2], [1, 1, 1, 2], [1, 1, 2, 2]).map(n => rate_page(n)))
    expect caching_lines(run_app(arguments, several_screens([[rate], [rate]], wait: 60)))
      == ["", ""]
  })
}

test "another screen's errors, or its changes at another query, don't hold caching back" {
  with_tool(arguments => {
    (rates, first, second): (List<Int?>, Str, Str) =
      each(([none, none, 3], "/rate", "/rate"), ([1, 2, 3], "/rate?c=KES", "/rate?c=USD"))
    serve("/rate", rates.map(n => rate_page(n)))
    reads = [first, second].map(path => copy [AppRead { ..rate, path }][..])
    run = run_app(arguments, several_screens(reads, wait: 60))
    expect caching_lines(run) == ["", "let rate be cached 0 ms 300 ms"]
  })
}

type Rate = Int where 1 <= it <= 2
type Currency = kes | usd

// A screen that reads one currency's rate, and what it gets on each visit.
data RateScreen { currency: Currency, rates: [Rate?; 2], is_by_link: Bool, has_wait: Bool }

test "caching is suggested just for a path that no screen, earlier or later, saw change" (
  screens: [RateScreen; 3],
) {
  with_tool(arguments => {
    serve("/me", [page(`{"kes": "/rate/kes", "usd": "/rate/usd"}`, "Cache-Control: no-cache")])
    for currency in Currency.all {
      readers = screens.filter(one => one.currency == currency)
      serve("/rate/{currency}", readers.flat_map(one => one.rates.map(n => rate_page(n))))
    }

    var app = several_screens(screens.map(one => {
      path = if one.is_by_link { "\{me.{one.currency}}" } else { "/rate/{one.currency}" }
      copy [me, AppRead { ..rate, path }][..]
    }))

    for at, one in screens {
      if one.has_wait { app.screens[at].repeat_after_s = 60 }
    }

    lines = caching_lines(run_app(arguments, app))
    for at, own in screens {
      readers = screens.filter(one => one.currency == own.currency)
      seen = Set.of(readers.flat_map(one => one.rates.filter_map(n => n)))
      is_safe = own.has_wait and own.rates.all(n => n is not none) and seen.size == 1
      expect lines[at].starts_with("let rate be cached") == is_safe
    }
  })
}

test "with no server, screens that wait for each other are all reported" {
  with_tool(_ => {
    reads: List<List<AppRead>> = [
      [AppRead { name: "payee", path: "/payees/1", shows: ["name"] }],
      [AppRead { name: "payee", path: "/payees/2", shows: ["town"] }],
    ]
    run = run_app(no_server, several_screens(reads, wait: 60))
    expect run.exit_code == 1
      and run.stdout.lines()[1..] == [
        "",
        "s0: FAIL, a required read failed",
        "  Required read payee failed: GET /payees/1: {refused}",
        "",
        "s1: FAIL, a required read failed",
        "  Required read payee failed: GET /payees/2: {refused}",
        "",
        "0 of 2 screens passed",
        "    screen  first  repeat  result",
        "    s0          -       -  FAIL, a required read failed",
        "    s1          -       -  FAIL, a required read failed",
      ]
  })
}
