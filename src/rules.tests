const every_rule: Str = """
  \{
    "time_zone": "Europe/London",
    "week_starts_on": "thursday",
    "day_starts_at": "04:30",
    "overtime": \{"daily_after": "7:30", "weekly_after": "37:30", "double_time_after": "11:00"},
    "rounding": \{"minutes": 6, "clock_in": "up", "clock_out": "down", "breaks": "nearest"},
    "paid_breaks_up_to": "0:20",
    "longest_shift": "13:05",
    "longest_break": "1:10",
    "roster_tolerance": "0:45"
  }
  """

test "every rule is read as it's written" {
  given = parse(every_rule)
  expect given.calendar.zone.name() == "Europe/London"
  expect given.calendar.week_starts_on == :thursday
  expect given.calendar.day_starts_at == time.TimeOfDay.of(4, 30, 0)
  expect given.overtime == Overtime {
    daily_after: Length { minutes: 450 },
    weekly_after: Length { minutes: 2250 },
    double_time_after: Length { minutes: 660 },
  }

  expect given.rounding
    == Rounding { minutes: 6, clock_in: :up, clock_out: :down, breaks: :nearest }
  expect given.paid_breaks_up_to == 20m
  expect given.longest_shift == 13h + 5m
  expect given.longest_break == 1h + 10m
  expect given.roster_tolerance == 45m
}

test "a rule that's left out has the README's default" {
  given = parse(`{"time_zone": "UTC"}`)
  expect given.calendar.week_starts_on == :monday
  expect given.calendar.day_starts_at == time.TimeOfDay.of(0, 0, 0)
  expect given.overtime
    == Overtime { daily_after: none, weekly_after: none, double_time_after: none }
  expect given.rounding.minutes == 1
  expect given.paid_breaks_up_to is none
  expect given.roster_tolerance == 15m
  expect given.longest_shift == 16h
  expect given.longest_break == 2h
  expect parse(`{"time_zone": "UTC", "rounding": {"minutes": 5}}`).rounding
    == Rounding { minutes: 5, clock_in: :nearest, clock_out: :nearest, breaks: :exact }
}

test "a mistake in the rules is refused" {
  expect parse(`{"time_zone": "Nowhere"}`) fails error.Error { .. }

  mistake = each(
    `"overtme": {}`,
    `"overtime": {"weekly_after": 40}`,
    `"overtime": {"week_after": "40:00"}`,
    `"rounding": {"minutes": 0}`,
    `"rounding": {"minutes": 7}`,
    `"week_starts_on": "someday"`,
    `"longest_shift": "0:00"`,
  )
  expect parse("\{\"time_zone\": \"UTC\", {mistake}}") fails json.Error { .. }
}
