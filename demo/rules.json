{
  "time_zone": "America/New_York",
  "overtime": { "daily_after": "8:00", "weekly_after": "40:00", "double_time_after": "12:00" },
  "rounding": { "minutes": 15 },
  "paid_breaks_up_to": "0:20"
}
