{
  "link": {"kbps": 200, "round_trip_ms": 600, "max_parallel": 4},
  "screens": [
    {
      "name": "home",
      "budget_ms": 3000,
      "reads": [
        {"name": "me", "path": "/me", "shows": ["name"]},
        {"name": "payments", "path": "/wallets/{me.wallet_id}/payments", "shows": ["items[].cents"]},
        {"name": "payees", "for_each": "payments.items[]", "path": "/payees/{item.payee_id}", "shows": ["name"]},
        {"name": "banner", "path": "/banner.png", "optional": true}
      ]
    },
    {
      "name": "profile",
      "budget_ms": 1500,
      "repeat_budget_ms": 800,
      "reads": [{"name": "me", "path": "/me", "shows": ["name", "phone"]}]
    }
  ]
}
