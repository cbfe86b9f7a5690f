// Whole runs that say what trimming, asking once, batching and embedding would save.
import server/scenarios { FakeResponse, Peers }
import ../main { with_tool }
import ./apps { App, AppRead, me, one_screen, passing_rows }
import ./bank { Bank, Page, page, requests_seen, serve }
import ./fixtures { payees, payees_once, payments, payments_page, serve_payments }

with scenarios
with Peers = Bank()

fn feed_body(time: Str, letter: Str = "x", id: Str = "") -> Text {
  "\{\"text\":\"{letter}{"x".repeat(19_999)}\",\"at\":\"{time}\"{id}}"
}

fn tagged(take body: Text, tag: Str) -> FakeResponse {
  FakeResponse { headers: if tag.is_empty() { [] } else { [("etag", "\"{tag}\"")] }, body }
}

// On the default connection, the feed's body takes 400 ms. The server never answers with a 304.
fn feed_report(arguments: Str, first: FakeResponse, repeat: FakeResponse) -> List<Text> {
  serve("/feed", [Page { response: first }, Page { response: repeat }])
  feed = AppRead { name: "feed", path: "/feed", shows: ["text"] }
  passing_rows(arguments, App { ..one_screen([feed]), link: none })
}

test "dropping a timestamp saves the download that it causes" {
  with_tool(arguments => {
    rows =
      feed_report(arguments, tagged(feed_body("10:00:01"), "a"), tagged(feed_body("10:00:02"), "b"))
    expect rows.has("feed at 16 0 ms 400 ms")
    expect rows.has("trim the unused fields of feed 0 ms 400 ms")
    expect rows.has("home 803 ms 803 ms pass")
  })
}

test "two fields that change only save the download together" {
  with_tool(arguments => {
    rows = feed_report(
      arguments,
      tagged(feed_body("10:00:01", id: `,"id":1`), "a"),
      tagged(feed_body("10:00:02", id: `,"id":2`), "b"),
    )
    expect rows.has("feed at 16 0 ms 0 ms") and rows.has("feed id 7 0 ms 0 ms")
    expect rows.has("trim the unused fields of feed 0 ms 400 ms")
  })
}

test "dropping a timestamp saves no download that has another cause" {
  with_tool(arguments => {
    (earlier, later) = (feed_body("10:00:01"), feed_body("10:00:02"))
    unstored = FakeResponse {
      headers: [("etag", `"a"`), ("cache-control", "no-store")],
      body: earlier,
    }

    (first, repeat) = each(
      (tagged(earlier, "a"), tagged(feed_body("10:00:02", letter: "y"), "b")),
      (tagged(earlier, "a"), tagged(later + "\n", "b")),
      (tagged(earlier, "a"), tagged(" " + later, "b")),
      (tagged(earlier, "a"), tagged("\u{feff}" + later, "b")),
      (tagged(earlier, ""), tagged(later, "")),
      (tagged(earlier, ""), tagged(later, "b")),
      (tagged(earlier, "a"), tagged(later, "")),
      (tagged(earlier, "a"), tagged(later, "a")),
      (tagged(earlier, "a"), tagged(earlier, "a")),
      (tagged(earlier, "a"), tagged(earlier, "b")),
      (unstored, tagged(later, "b")),
    )
    expect feed_report(arguments, first, repeat).has("feed at 16 0 ms 0 ms")
  })
}

test "asking once for each payee saves what was promised" {
  with_tool(arguments => {
    serve_payments()
    expect passing_rows(arguments, one_screen([me, payments, payees]))
      .has("ask once for each path of payees 700 ms 500 ms")

    rows = passing_rows(arguments, one_screen([me, payments, payees_once]))
    expect rows.has("First visit: 1,700 ms, 4 requests, 1,400 bytes")
    expect rows.has("home 1,700 ms 1,100 ms pass")
    expect not rows.any(row => row.starts_with("ask once"))
  })
}

test "asking once for each payee saves the requests that follow from the others too" {
  with_tool(arguments => {
    serve_payments()
    logos = AppRead { name: "logos", for_each: "payees.id", path: `/logos/{item}` }
    rows = passing_rows(arguments, one_screen([me, payments, payees, logos]))
    expect rows.has("home 3,800 ms 2,600 ms pass")
    expect rows.has("ask once for each path of payees 1,400 ms 1,000 ms")
    expect requests_seen().count(request => request.route[1] == "logos") == 8

    expect passing_rows(arguments, one_screen([me, payments, payees_once, logos]))
      .has("home 2,400 ms 1,600 ms pass")
    expect requests_seen().count(request => request.route[1] == "logos") == 8 + 4
  })
}

test "embedding cached payees in a changing list makes the repeat slower" {
  with_tool(arguments => {
    serve_payments()
    serve("/wallets/7/payments", [payments_page([1, 1, 2, 1]), payments_page([1, 1, 2, 1], "new")])
    rows = passing_rows(arguments, one_screen([me, payments, payees_once], wait: 299))
    expect rows.has("Repeat visit: 600 ms, 1 request, 3 from the cache, 500 bytes")
    expect rows.has("embed payees in payments 500 ms -200 ms")
    expect rows.has("batch payees into one request 200 ms 0 ms")
  })
}

test "one new payee is asked for alone, but makes a whole batch be sent" {
  with_tool(arguments => {
    serve_payments()
    serve("/wallets/7/payments", [payments_page([1, 1, 2, 1]), payments_page([1, 1, 2, 3])])
    rows = passing_rows(arguments, one_screen([me, payments, payees_once], wait: 299))
    expect rows.find("Repeat visit: 1,000 ms, 2 requests, 3 from the cache, 800 bytes") is some(at)
      and rows[at + 2..at + 5] == [
        "me /me cached 0 ms 0 ms 0 ms",
        "payments /wallets/7/payments 500 0 ms 100 ms 500 ms",
        "payees /payees/3 300 0 ms 100 ms 300 ms",
      ]
    expect rows.has("embed payees in payments 500 ms 100 ms")
    expect rows.has("batch payees into one request 200 ms -200 ms")
  })
}

test "a batched or embedded response is checked by its date if there's no ETag" {
  with_tool(arguments => {
    for (path, body) in [("/ids", "[1,2]"), ("/cards/1", "1"), ("/cards/2", "2")] {
      serve(path, [page(body, "Last-Modified: Sat, 09 Jan 2027 08:00:00 GMT", has_etag: false)])
    }

    reads = [
      AppRead { name: "ids", path: "/ids" },
      AppRead { name: "cards", for_each: "ids[]", path: `/cards/{item}` },
    ]
    rows = passing_rows(arguments, one_screen(reads, budget_ms: 2000))
    expect rows.has("home 1,100 ms 800 ms pass")
    expect rows.has(
      "Repeat visit: 800 ms (budget 2,000 ms), 3 requests (3 not modified), 600 bytes"
    )
    expect rows.has("batch cards into one request 200 ms 200 ms")
    expect rows.has("embed cards in ids 500 ms 500 ms")
  })
}
