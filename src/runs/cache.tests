// Whole runs with a wait: what the repeat takes from the cache, and when caching is suggested.
import server/scenarios { CommandResult, Peers }
import ../main { with_tool }
import ./apps { AppRead, me, one_screen, passing_rows, run_app, several_screens }
import ./bank { Bank, Page, error_page, page, requests_seen, serve }
import ./fixtures { me_page, payees, payments, serve_payments }

with scenarios
with Peers = Bank()

test "the repeat only asks for what's no longer fresh" {
  with_tool(arguments => {
    serve_payments()
    (wait, own_wait, asked, repeat): (Int?, Int?, Size, Str) = each(
      (none, none, 12, "1,600 ms, 6 requests (6 not modified), 1,200 bytes"),
      (299, none, 7, "300 ms, 1 request (1 not modified), 5 from the cache, 200 bytes"),
      (299, 300, 8, "600 ms, 2 requests (2 not modified), 4 from the cache, 400 bytes"),
    )
    var app = one_screen([me, payments, payees], wait: wait)
    app.screens[0].repeat_after_s = own_wait
    rows = passing_rows(arguments, app)
    expect rows.has("First visit: 2,400 ms, 6 requests, 2,000 bytes")
    expect rows.has("Repeat visit: {repeat}") and requests_seen().size == asked
  })
}

const today = "\nDate: Sat, 09 Jan 2027 08:00:00 GMT"

test "these headers keep a response fresh for over a minute" {
  with_tool(arguments => {
    lines = each(
      "Cache-Control: max-age=61",
      "Cache-Control: private, MAX-AGE=61, must-revalidate",
      "Cache-Control: max-age=100\nAge: 39",
      "Expires: Sat, 09 Jan 2027 08:01:01 GMT" + today,
      "Expires: Saturday, 09-Jan-27 08:01:01 GMT" + today,
    )
    serve("/me", [me_page(lines)])
    expect passing_rows(arguments, one_screen([me], wait: 60))
      .has("Repeat visit: 0 ms, 0 requests, 1 from the cache, 0 bytes")
  })
}

test "these headers don't keep a response fresh for over a minute" {
  with_tool(arguments => {
    lines = each(
      "Cache-Control: max-age=60",
      "Cache-Control: max-age=100\nAge: 40",
      "Cache-Control: max-age=0\nExpires: Sun, 10 Jan 2027 08:00:00 GMT" + today,
      "Cache-Control: s-maxage=999",
      "Cache-Control: max-age=999\nCache-Control: no-cache",
      "Cache-Control: max-age=999, max-age=998",
      "Cache-Control: max-age=soon",
      "Expires: 0" + today,
      "Expires: Fri, 01 Jan 2100 00:00:00 GMT",
      "Last-Modified: Fri, 09 Jan 2026 08:00:00 GMT" + today,
    )
    serve("/me", [me_page(lines)])
    expect passing_rows(arguments, one_screen([me], wait: 60))
      .has("Repeat visit: 300 ms, 1 request (1 not modified), 200 bytes")
  })
}

test "caching is suggested for what could be kept longer, and doesn't change" {
  with_tool(arguments => {
    serve_payments()
    (wait, own_wait, name): (Int?, Int?, Str) =
      each((299, 300, "A"), (299, 300, "B"), (none, none, "A"))
    serve("/me", [me_page(), me_page(name: name)])
    var app = one_screen([me, payments, payees], wait: wait)
    app.screens[0].repeat_after_s = own_wait
    rows = passing_rows(arguments, app)
    expect rows.filter(row => row.contains("be cached")).join("")
      == if wait is not none and name == "A" { "let me be cached 0 ms 300 ms" } else { "" }
  })
}

// A rate that's none is a 500.
fn rate_page(value: Int?) -> Page { page("\{\"rate\":{value else return error_page(500)}}") }

// Returns each screen's line about caching, with single spaces, or "" if it has none.
fn caching_lines(run: CommandResult) -> List<Text> {
  run.stdout.split_text("\n\ns").list()[1..].map(section => {
    (section.lines().first_where(line => line.contains("be cached")) else "").words()
      .list()
      .join(" ")
  })
}

const rate = AppRead { name: "rate", path: "/rate" }

test "caching isn't suggested for a rate that changes on either screen, or between them" {
  with_tool(arguments => {
    serve("/rate", each([1, 2, 2, 2], [1, 1, 1, 2], [1, 1, 2, 2]).map(n => rate_page(n)))
    expect caching_lines(run_app(arguments, several_screens([[rate], [rate]], wait: 60)))
      == ["", ""]
  })
}

test "another screen's errors, or its changes at another query, don't hold caching back" {
  with_tool(arguments => {
    (rates, first, second): (List<Int?>, Str, Str) =
      each(([none, none, 3], "/rate", "/rate"), ([1, 2, 3], "/rate?c=KES", "/rate?c=USD"))
    serve("/rate", rates.map(n => rate_page(n)))
    reads = [first, second].map(path => copy [AppRead { ..rate, path }][..])
    run = run_app(arguments, several_screens(reads, wait: 60))
    expect caching_lines(run) == ["", "let rate be cached 0 ms 300 ms"]
  })
}

type Rate = Int where 1 <= it <= 2
type Currency = kes | usd

// A screen that reads one currency's rate, and what it gets on each visit.
data RateScreen { currency: Currency, rates: [Rate?; 2], is_by_link: Bool, has_wait: Bool }

test "caching is suggested just for a path that no screen, earlier or later, saw change" (
  screens: [RateScreen; 3],
) {
  with_tool(arguments => {
    serve("/me", [page(`{"kes": "/rate/kes", "usd": "/rate/usd"}`, "Cache-Control: no-cache")])
    for currency in Currency.all {
      readers = screens.filter(one => one.currency == currency)
      serve("/rate/{currency}", readers.flat_map(one => one.rates.map(n => rate_page(n))))
    }

    var app = several_screens(screens.map(one => {
      path = if one.is_by_link { "\{me.{one.currency}}" } else { "/rate/{one.currency}" }
      copy [me, AppRead { ..rate, path }][..]
    }))

    for at, one in screens {
      if one.has_wait { app.screens[at].repeat_after_s = 60 }
    }

    lines = caching_lines(run_app(arguments, app))
    for at, own in screens {
      readers = screens.filter(one => one.currency == own.currency)
      seen = Set.of(readers.flat_map(one => one.rates.filter_map(n => n)))
      is_safe = own.has_wait and own.rates.all(n => n is not none) and seen.size == 1
      expect lines[at].starts_with("let rate be cached") == is_safe
    }
  })
}
