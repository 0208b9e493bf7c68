{
  "max_running": 4,
  "calendars": {
    "office": { "closed_on": ["saturday", "sunday"], "holidays": ["2027-01-01"] }
  },
  "jobs": {
    "rate": {
      "command": ["./rate"],
      "first_date": "2026-12-30",
      "calendar": "office",
      "inputs": {
        "calls": {},
        "roaming": { "optional": true },
        "tariff": { "carry_days": 31 }
      },
      "outputs": ["rated"],
      "time_limit_minutes": 60
    },
    "balance": {
      "command": ["./balance"],
      "first_date": "2026-12-30",
      "calendar": "office",
      "inputs": { "rated": {} },
      "outputs": ["balances"],
      "needs_previous_day": true
    }
  }
}
