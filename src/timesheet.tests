import ./helpers { punches_of, rules_with }
import ./length { Length }

// Lists each week's regular time, overtime and double time.
fn hours(text: Str, members: Str = "", zone_name: Str = "UTC") -> Text {
  given = rules_with(members, zone_name)
  sheet = Timesheet(shifts.rebuild(punches_of(text), given.longest_shift), given)
  sheet.weeks()
    .map(week => {
      Category.all
        .map(category => "{Length { minutes: sheet.minutes_in(week, category) }}")
        .join(" ")
    })
    .join(", ")
}

const day: Str = "A in 14 08:53, A break 14 12:02, A back 14 12:22, A out 14 17:07"

test "a break is only paid if the rules say so" {
  expect hours(day) == "7:54 0:00 0:00"
  expect hours(day, `"paid_breaks_up_to": "0:19"`) == "7:54 0:00 0:00"
  expect hours(day, `"paid_breaks_up_to": "0:20"`) == "8:14 0:00 0:00"
}

test "each kind of punch is rounded its own way" {
  expect hours(day, `"rounding": {"minutes": 15}`) == "7:40 0:00 0:00"
  expect hours(day, `"rounding": {"minutes": 15, "breaks": "nearest"}`) == "7:45 0:00 0:00"
  expect hours(day, `"rounding": {"minutes": 15, "clock_in": "down"}`) == "7:55 0:00 0:00"
  expect hours(day, `"rounding": {"minutes": 15, "clock_out": "up"}`) == "7:55 0:00 0:00"
}

test "rounding goes by the local clock" {
  // In Kathmandu these are 08:55 and 09:50.
  expect hours("A in 14 03:10, A out 14 04:05", `"rounding": {"minutes": 30}`, "Asia/Kathmandu")
    == "1:00 0:00 0:00"
}

test "rounding never makes time negative, or pays for a minute twice" {
  inward = `"rounding": {"minutes": 15, "clock_in": "up", "clock_out": "down"}`
  expect hours("A in 14 09:01, A out 14 09:14", inward) == ""
  expect hours("A in 14 09:01, A break 14 09:02, A back 14 09:05, A out 14 10:00", inward)
    == "0:45 0:00 0:00"

  outward = `"rounding": {"minutes": 15, "clock_in": "down", "clock_out": "up"}`
  expect hours("A in 14 09:00, A out 14 10:01, B in 14 10:14, B out 14 11:00", outward)
    == "2:00 0:00 0:00"
}

test "overtime is worked out after rounding, over all stores" {
  members = `"rounding": {"minutes": 15}, "overtime": {"daily_after": "8:00"}`
  expect hours("A in 20 09:05, A out 20 15:00, B in 20 20:00, B out 21 01:10", members)
    == "8:00 2:00 0:00, 1:15 0:00 0:00"
}

test "a shift with no clock-out only has the hours up to its break" {
  expect hours("A in 14 09:00") == ""
  expect hours("A in 14 09:00, A break 14 12:00, A back 14 12:30") == "3:00 0:00 0:00"
}

test "a night is split where the rules begin a day and a week" {
  night = "A in 19 20:00, A out 20 06:00"
  members = `"day_starts_at": "04:00", "overtime": {"daily_after": "7:00"}`
  expect hours(night, members) == "9:00 1:00 0:00"
  expect hours(night, members + `, "week_starts_on": "sunday"`) == "7:00 1:00 0:00, 2:00 0:00 0:00"
}
