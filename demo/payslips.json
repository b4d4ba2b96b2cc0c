[
  {"from": "2026-12-01", "to": "2026-12-15", "regular": "7.25"}
]
