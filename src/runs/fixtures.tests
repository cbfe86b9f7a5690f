// The apps, and their servers' pages, that the tests of several subjects share.
import server/scenarios { FakeResponse, Peers }
import ./apps { App, AppConnection, AppRead, AppScreen, me }
import ./bank { Bank, Page, page, serve }

with scenarios
with Peers = Bank()

pub const cards_app = App {
  link: AppConnection { kbps: 8, round_trip_ms: 100 },
  headers: Map.of_pairs([(Text("accept-language"), Text("sw"))]),
  screens: [
    AppScreen { name: "rates", budget_ms: 500, reads: [AppRead { name: "rates", path: "/rates" }] },
    AppScreen {
      budget_ms: 5000,
      repeat_budget_ms: 1000,
      reads: [
        AppRead { ..me, shows: ["name"] },
        AppRead { name: "cards", path: `/users/{me.id}/cards`, shows: ["[].label"] },
        AppRead {
          name: "balances",
          for_each: "cards[]",
          path: `/cards/{item.id}`,
          shows: ["cents"],
        },
        AppRead { name: "offers", path: "/offers", optional: true },
      ],
    },
  ],
}

pub fn serve_cards() {
  serve("/rates", [Page { response: FakeResponse { body: `{"buy": 129}` } }])
  serve("/me", [versioned(profile)])
  cards = `[{"id": "a", "label": "Savings"}, {"id": "b", "label": "Shop"}]`
  serve("/users/7/cards", [versioned(cards)])
  for id in ["a", "b"] {
    serve("/cards/{id}", [versioned(`{"cents": 1200, "ledger": "` + "y".repeat(500) + `"}`)])
  }
}

pub const profile = `{"id": 7, "name": "Amina", "biography": "` + "x".repeat(2000) + `"}`

// Its head isn't padded, and its ETag never changes.
pub fn versioned(take body: Text, repeat_status: Int = 304) -> Page {
  Page {
    response: FakeResponse { headers: [("etag", `"1"`)], body },
    if_unchanged: FakeResponse { status: repeat_status },
  }
}

pub const payments = AppRead { name: "payments", path: `/wallets/{me.wallet_id}/payments` }

pub const payees = AppRead {
  name: "payees",
  for_each: "payments.items[]",
  path: `/payees/{item.payee_id}`,
}

pub const payees_once = AppRead { ..payees, once_per_path: true }

pub fn serve_payments() {
  serve("/me", [me_page()])
  serve("/wallets/7/payments", [payments_page([1, 1, 2, 1])])
  for id in 1..=3 {
    serve("/payees/{id}", [page("\{\"id\": {id}}", "Cache-Control: max-age=86400")])
    serve("/logos/{id}", [page("GIF89a")])
  }
}

pub fn me_page(lines: Str = "Cache-Control: max-age=300", name: Str = "A") -> Page {
  page("\{\"wallet_id\": 7, \"name\": \"{name}\"}", lines)
}

pub fn payments_page(ids: [Int], note: Str = "") -> Page {
  items = ids.map(id => "\{\"payee_id\": {id}}").join(",")
  page("\{\"items\": [{items}], \"note\": \"{note}\"}", "Cache-Control: no-cache", size: 300)
}

pub const feed_of_me = AppRead { name: "feed", path: `/feed/{me.id}` }
