{
  "link": {"kbps": 200, "round_trip_ms": 600, "max_parallel": 4},
  "repeat_after_s": 3600,
  "screens": [
    {
      "name": "home",
      "budget_ms": 3000,
      "reads": [
        {"name": "me", "path": "/me", "shows": ["name"]},
        {"name": "payments", "path": "/wallets/{me.wallet_id}/payments", "shows": ["items[].cents"]},
        {
          "name": "payees",
          "for_each": "payments.items[]",
          "once_per_path": true,
          "path": "/payees/{item.payee_id}",
          "shows": ["name"]
        },
        {"name": "banner", "path": "/banner.png", "optional": true}
      ]
    },
    {
      "name": "profile",
      "budget_ms": 1500,
      "repeat_budget_ms": 800,
      "repeat_after_s": 30,
      "reads": [{"name": "me", "path": "/me", "shows": ["name", "phone"]}]
    }
  ]
}
