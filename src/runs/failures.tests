// Whole runs in which a read fails, or gets an error in place of its fields.
import server/scenarios { Behavior, Peers, run_command, set_peer_behavior }
import ../main { with_tool }
import ./apps {
  App, AppConnection, AppRead, me, no_server, one_screen, photo, refused, run_app, several_screens,
  write_app,
}
import ./bank { Bank, page, redirect, requests_seen, serve }
import ./fixtures { cards_app, payees, profile, serve_cards, versioned }

with scenarios
with Peers = Bank()

test "a failed required read fails its screen alone, however it fails" {
  with_tool(arguments => {
    serve_cards()
    set_peer_behavior(
      "bank",
      each(
        Behavior { path: "/cards/b", response: :status(500) },
        Behavior { path: "/cards/b", response: :drop },
        Behavior { path: "/cards/b", delay: 3s },
        Behavior { path: "/cards/b", body: "<html>" },
      ),
    )
    run = run_app("{arguments} --timeout 2s", cards_app)
    expect run.exit_code == 1 and run.stderr == ""
    expect run.stdout.contains(
      "home: FAIL, a required read failed\n  Required read balances failed: GET /cards/b: "
    )
    expect run.stdout.contains("1 of 2 screens passed")
  })
}

test "a redirect fails the read, and isn't followed" {
  with_tool(arguments => {
    serve_cards()
    serve("/moved", [redirect])
    var app = cards_app
    app.screens[0].reads[0].path = "/moved"
    run = run_app(arguments, app)
    expect run.exit_code == 1
    expect run.stdout.contains("Required read rates failed: GET /moved: status 302")
    expect requests_seen().count(request => request.route[1] == "moved") == 2
    expect not requests_seen().any(request => request.route[1] == "rates")
  })
}

test "a read that fails only when it's repeated fails the screen" {
  with_tool(arguments => {
    serve_cards()
    serve("/me", [versioned(profile, repeat_status: 500)])
    run = run_app(arguments, cards_app)
    expect run.exit_code == 1
    expect run.stdout.contains("Required read me failed on the repeat visit: GET /me: status 500")
  })
}

test "whatever the network does, a pass means that every required read was answered twice" {
  with_tool(arguments => {
    serve_cards()
    write_app(cards_app)
    run = simulate(() => run_command(arguments))
    if run.exit_code == 0 {
      for last in ["rates", "me", "cards", "a", "b"] {
        expect requests_seen().count(request => request.route.last() == last) >= 2
      }
    }
  })
}

test "a link's read fails with the read that holds the link" {
  with_tool(_ => {
    run = run_app(no_server, one_screen([me, photo]))
    expect run.exit_code == 1
      and run.stdout.contains(
        "  Required read me failed: GET /me: not sent, because the connection failed: connection refused\n"
          + "  Required read photo failed: it needs me, which failed\n\n0 of 1 screen passed\n"
      )
  })
}

test "a failure goes down the whole chain, to an optional read's links" {
  with_tool(_ => {
    reads = [
      me,
      AppRead {
        name: "cards",
        for_each: "me.cards[]",
        path: `/cards/{item.id}`,
        once_per_path: true,
      },
      AppRead { name: "logos", for_each: "cards.logo", path: `{item}`, optional: true },
    ]
    link = AppConnection { kbps: 1200, round_trip_ms: 250, max_parallel: 1 }
    run = run_app(no_server, App { ..one_screen(reads, budget_ms: 1000), link })
    expect run.exit_code == 1
      and run.stdout.lines() == [
        "Link: 1,200 kbit/s, 250 ms round trip, 1 request at once",
        "",
        "home: FAIL, a required read failed",
        "  Required read me failed: GET /me: {refused}",
        "  Required read cards failed: it needs me, which failed",
        "  Optional read logos failed: it needs cards, which failed",
        "",
        "0 of 1 screen passed",
        "    screen  first  repeat  result",
        "    home        -       -  FAIL, a required read failed",
      ]
  })
}

test "with no server, screens that wait for each other are all reported" {
  with_tool(_ => {
    reads: List<List<AppRead>> = [
      [AppRead { name: "payee", path: "/payees/1", shows: ["name"] }],
      [AppRead { name: "payee", path: "/payees/2", shows: ["town"] }],
    ]
    run = run_app(no_server, several_screens(reads, wait: 60))
    expect run.exit_code == 1
      and run.stdout.lines()[1..] == [
        "",
        "s0: FAIL, a required read failed",
        "  Required read payee failed: GET /payees/1: {refused}",
        "",
        "s1: FAIL, a required read failed",
        "  Required read payee failed: GET /payees/2: {refused}",
        "",
        "0 of 2 screens passed",
        "    screen  first  repeat  result",
        "    s0          -       -  FAIL, a required read failed",
        "    s1          -       -  FAIL, a required read failed",
      ]
  })
}

const wallet = AppRead { name: "wallet", path: "/wallet", shows: ["balance", "items[].cents"] }
const card = AppRead { name: "card", path: `/cards/{wallet.id}` }
const expired = `{"error":"session expired"}`
const nothing_shown = "the response has none of the fields that are shown"

test "a value that a server could decode into a dot segment isn't sent" {
  with_tool(arguments => {
    id = each("%2e%2e", "..", "%252E", "%c0%ae", `a\u0000`)
    serve("/wallet", [page("\{\"id\": \"{id}\"}")])
    run = run_app(arguments, one_screen([wallet, card]))
    expect run.exit_code == 1 and requests_seen().size == 2
    expect run.stdout.contains(": a value would lead outside the described path\n")
  })
}

test "an error in place of the shown fields fails the screen, on either visit" {
  with_tool(arguments => {
    (first, when) = each((expired, ""), (`{"balance":5,"items":[]}`, " on the repeat visit"))
    serve("/wallet", [page(first), page(expired)])
    run = run_app(arguments, one_screen([wallet]))
    expect run.exit_code == 1
    expect run.stdout.contains(
      "  Required read wallet failed{when}: GET /wallet: {nothing_shown}\n\n0 of 1 screen passed"
    )
  })
}

test "a response that's empty, isn't an object or has a shown member isn't an error" {
  with_tool(arguments => {
    body =
      each(`{}`, "null", "[1]", `{"balance":null}`, `{"items":[]}`, `{"balance":5,"error":"x"}`)
    serve("/wallet", [page(body)])
    expect run_app(arguments, one_screen([wallet])).exit_code == 0
  })
}

test "a response that only has what a later read takes isn't an error" {
  with_tool(arguments => {
    serve("/wallet", [page(`{"id":7}`)])
    serve("/cards/7", [page(`{}`)])
    expect run_app(arguments, one_screen([wallet, card])).exit_code == 0
  })
}

test "an error for one item fails its read, and isn't listed as unused" {
  with_tool(arguments => {
    is_optional = each(false, true)
    serve("/ids", [page("[1,2,3]")])
    for id in 1..=2 { serve("/payees/{id}", [page(`{"name":"A"}`)]) }
    serve("/payees/3", [page(`{"error":"rate limited"}`)])
    run = run_app(arguments, one_screen([
      AppRead { name: "ids", path: "/ids" },
      AppRead {
        name: "payees",
        for_each: "ids[]",
        path: `/payees/{item}`,
        shows: ["name"],
        optional: is_optional,
      },
    ]))
    kind = if is_optional { "Optional" } else { "Required" }
    expect run.exit_code == if is_optional { 0 } else { 1 }
    expect run.stdout.contains("  {kind} read payees failed: GET /payees/3: {nothing_shown}\n")
    expect not run.stdout.contains("error")
  })
}
