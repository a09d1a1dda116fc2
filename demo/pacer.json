{
  "monthly_budget": 3000.00,
  "time_zone": "UTC",
  "weekday_curve": {"mon": 3, "tue": 3, "wed": 3, "thu": 3, "fri": 2, "sat": 1, "sun": 1},
  "poll_seconds": 10,
  "probe_seconds": 1,
  "platforms": {"search": "http://127.0.0.1:8700"},
  "campaigns": [
    {"name": "spring", "platform": "search", "id": "101", "share": 2,
     "page": "http://127.0.0.1:8700/pages/spring", "page_must_contain": "Sign up"},
    {"name": "brand", "platform": "search", "id": "102",
     "page": "http://127.0.0.1:8700/pages/brand"}
  ]
}
