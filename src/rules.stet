// The rules that the worker supplies, in a JSON file.
import error
import json { Json }
import time
import tzdata
import ./calendar { Calendar, Weekday }
import ./length { Length }
import ./pay { Overtime }
import ./rounding { Rounding }

pub data Rules {
  calendar: Calendar,
  overtime: Overtime,
  rounding: Rounding,
  paid_breaks_up_to: Duration?,
  longest_shift: Duration,
  roster_tolerance: Duration,
}

data RulesFile is Json {
  time_zone: Text,
  week_starts_on: Weekday = :monday,
  day_starts_at: time.TimeOfDay = time.TimeOfDay { hour: 0, minute: 0, second: 0, ms: 0 },
  overtime: Overtime = Overtime {},
  rounding: Rounding = Rounding { minutes: 1 },
  paid_breaks_up_to: Length? = none,
  longest_shift: Length = Length { minutes: 16 * 60 },
  roster_tolerance: Length = Length { minutes: 15 },
} where longest_shift.minutes > 0, "longest_shift must be more than 0:00"

// A name that isn't known is refused, since a misspelled rule would silently change the hours.
pub fn parse(source: [u8]) -> Rules {
  file = json.decode_strict<RulesFile>(source)
  zone = tzdata.load(file.time_zone)
    else fail error.other("time_zone must name a time zone, such as America/New_York")

  Rules {
    calendar: Calendar {
      zone,
      week_starts_on: file.week_starts_on,
      day_starts_at: file.day_starts_at,
    },
    overtime: file.overtime,
    rounding: file.rounding,
    paid_breaks_up_to: file.paid_breaks_up_to.map(length => 1m * length.minutes),
    longest_shift: 1m * file.longest_shift.minutes,
    roster_tolerance: 1m * file.roster_tolerance.minutes,
  }
}

test "a mistake in the rules is refused" {
  expect parse(`{"time_zone": "UTC"}`).longest_shift == 16h
  expect parse(`{"time_zone": "Nowhere"}`) fails error.Error { .. }

  mistake = each(
    `"overtme": {}`,
    `"overtime": {"weekly_after": 40}`,
    `"overtime": {"week_after": "40:00"}`,
    `"rounding": {"minutes": 0}`,
    `"rounding": {"minutes": 7}`,
    `"week_starts_on": "someday"`,
    `"longest_shift": "0:00"`,
  )
  expect parse("\{\"time_zone\": \"UTC\", {mistake}}") fails json.Error { .. }
}
