// Whole runs with requests that count as 16 MiB, and with failures that don't.
import web
import server/scenarios {
  Behavior, CommandResult, FakeResponse, Peers, peer_address, set_peer_behavior,
}
import ../main { with_tool }
import ./apps {
  App, AppRead, me, no_server, one_screen, passing_rows, photo, refused, rows_of, run_app,
}
import ./bank { Bank, Page, error_page, page, paths_seen, redirect, requests_seen, serve }
import ./fixtures { cards_app, feed_of_me, serve_cards }

with scenarios
with Peers = Bank()

test "an optional response that's too large to read still slows the others" {
  with_tool(arguments => {
    serve_cards()
    set_peer_behavior("bank", Behavior { path: "/offers", body: "x".repeat((16 << 20) + 1) })
    run = run_app(arguments, cards_app)
    expect run.stdout.contains(
      "Optional read offers failed: GET /offers: the response is too large (counted as 16 MiB)\n"
    )
    expect run.exit_code == 1 and run.stdout.contains("home: FAIL, over budget")
  })
}

test "an optional response that stalls still slows the others" {
  with_tool(arguments => {
    serve_cards()
    set_peer_behavior("bank", Behavior {
      path: "/offers",
      body: "x".repeat(100),
      send_duration: 1m,
    })

    run = run_app(arguments, cards_app)
    expect run.exit_code == 1 and run.stdout.contains("home: FAIL, over budget")
    expect run.stdout.lines().any(line => {
      line.starts_with("  Optional read offers failed: ") and line.ends_with(" (counted as 16 MiB)")
    })
  })
}

// Runs a screen that takes 1,700 ms, unless its optional photo at this link competes with its feed.
fn run_beside_photo(arguments: Str, link: Str) -> CommandResult {
  serve("/me", [page("\{\"id\": 7, \"photo\": {link}}")])
  serve("/feed/7", [page("[]", size: 1000)])
  reads = [me, feed_of_me, AppRead { ..photo, optional: true }]
  run_app("{arguments} --timeout 2s", one_screen(reads, budget_ms: 2000, wait: 60))
}

type Unmeasured = elsewhere | late | closed | redirected

test "a photo that wasn't measured counts as 16 MiB, so a slow screen doesn't pass" {
  with_tool(arguments => {
    (kind, cdn) = (each(Unmeasured.all), "{peer_address("cdn")}/7.png")
    served = match kind {
      :elsewhere | :late => Page { response: FakeResponse { delay_ms: 3000 } }
      :closed => Page { response: FakeResponse { status: 0 } }
      :redirected => redirect
    }

    serve("/7.png", [served])
    run = run_beside_photo(arguments, if kind is :elsewhere { "\"{cdn}\"" } else { `"/7.png"` })
    expect run.stdout.contains("visit: 2,900 ms (budget 2,000 ms), 3 requests, 16,778,716 bytes\n")
    expect run.stdout.contains("Repeat visit: 800 ms") and run.exit_code == 1

    reason = match kind {
      :elsewhere => "the photo of /me is a link to another server than --server"
      :late => "GET /7.png: {web.SendResult.timed_out.describe()}"
      :closed => "GET /7.png: {web.SendResult.lost(:no_response).describe()}"
      :redirected => "GET /7.png: status 302"
    }

    expect run.stdout.contains("  Optional read photo failed: {reason} (counted as 16 MiB)\n")
    expect requests_seen().all(request => request.peer == "bank") and not paths_seen().has("/rates")
  })
}

test "an error takes its own bytes, and a value that leads nowhere takes none" {
  with_tool(arguments => {
    (link, status, first) = each(
      (`"/7.png"`, 404, "1,900 ms (budget 2,000 ms), 3 requests, 1,700 bytes"),
      (`"/7.png"`, 500, "1,900 ms (budget 2,000 ms), 3 requests, 1,700 bytes"),
      ("null", 404, "1,700 ms (budget 2,000 ms), 2 requests, 1,500 bytes"),
      (`"photos/7.png"`, 404, "1,700 ms (budget 2,000 ms), 2 requests, 1,500 bytes"),
    )
    serve("/7.png", [error_page(status)])
    run = run_beside_photo(arguments, link)
    expect run.exit_code == 0 and run.stdout.contains("First visit: {first}\n")
    expect run.stdout.contains("Optional read photo failed")
      and not run.stdout.contains("counted as")
  })
}

const logos = AppRead { name: "logos", for_each: "me.logos[]", path: `{item}`, optional: true }

test "a link to another port that's given twice is one request and one reason, before a 404's" {
  with_tool(arguments => {
    logo = "\"{peer_address("cdn")}/1.png\""
    serve("/me", [page("\{\"id\":7,\"logos\":[{logo},{logo},\"/gone\"]}")])
    serve("/feed/7", [page("[]")])
    serve("/gone", [error_page(404)])
    reads = [me, feed_of_me, AppRead { ..logos, once_per_path: true }]
    rows = passing_rows(arguments, one_screen(reads, budget_ms: 2000))
    expect rows.has("First visit: 1,100 ms (budget 2,000 ms), 4 requests, 16,778,016 bytes")
    expect rows.has("home 1,100 ms 800 ms pass")
    expect rows.has(
      "Optional read logos failed: the value of an item from /me is a link to another server than "
        + "--server (and 1 more) (counted as 16 MiB)"
    )
    expect requests_seen().all(request => request.peer == "bank")
  })
}

test "with no server, only an optional read that would be asked for is counted as 16 MiB" {
  with_tool(_ => {
    banner = AppRead { name: "banner", path: "/banner.png" }
    (second, line): (AppRead, Text) = each(
      (
        AppRead { ..banner, optional: true },
        "Optional read banner failed: GET /banner.png: {refused} (counted as 16 MiB)",
      ),
      (
        AppRead { ..photo, optional: true },
        "Optional read photo failed: it needs me, which failed",
      ),
      (banner, "Required read banner failed: GET /banner.png: {refused}"),
    )
    app = App { ..one_screen([AppRead { ..me, shows: ["name"] }, second]), link: none }
    run = run_app(no_server, app)
    expect run.exit_code == 1
      and run.stdout.lines() == [
        "Link: 400 kbit/s, 400 ms round trip, 6 requests at once",
        "",
        "home: FAIL, a required read failed",
        "  Required read me failed: GET /me: {refused}",
        "  {line}",
        "",
        "0 of 1 screen passed",
        "    screen  first  repeat  result",
        "    home        -       -  FAIL, a required read failed",
      ]
  })
}

test "asking once for a picture on another server saves what was promised" {
  with_tool(arguments => {
    logo = "\"{peer_address("cdn")}/1.png\""
    serve("/me", [page("\{\"id\": 7, \"logos\": [{logo}, {logo}]}")])
    serve("/feed/7", [page("[]", size: 1000)])
    once = one_screen([me, AppRead { ..logos, once_per_path: true }, feed_of_me])
    expect passing_rows(arguments, once).has("home 2,900 ms 800 ms pass")

    // Two logos take both slots, so the feed waits for them.
    rows = rows_of(run_app(arguments, one_screen([me, logos, feed_of_me], wait: 60)))
    expect rows.has("home 33,556,232 ms 33,555,132 ms FAIL, over budget")
    expect rows.has("ask once for each path of logos 33,553,332 ms 33,554,332 ms")
  })
}
