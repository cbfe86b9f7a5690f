{
  "link": {"kbps": 200, "round_trip_ms": 600, "max_parallel": 4},
  "screens": [{
    "name": "home",
    "budget_ms": 1500,
    "reads": [
      {"name": "me", "path": "/me", "shows": ["name"]},
      {"name": "payments", "path": "/wallets/{me.wallet_id}/payments", "shows": ["items[].cents"]}
    ]
  }]
}
