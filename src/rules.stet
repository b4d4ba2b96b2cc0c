// The rules that the worker supplies, in a JSON file.
import error
import json { Json }
import time
import tzdata
import ./calendar { Calendar, Weekday }
import ./length { Length }
import ./pay { Overtime }
import ./rounding { Rounding }

pub data Rules {
  calendar: Calendar,
  overtime: Overtime,
  rounding: Rounding,
  paid_breaks_up_to: Duration?,
  longest_shift: Duration,
  longest_break: Duration,
  roster_tolerance: Duration,
}

data RulesFile is Json {
  time_zone: Text,
  week_starts_on: Weekday = :monday,
  day_starts_at: time.TimeOfDay = time.TimeOfDay { hour: 0, minute: 0, second: 0, ms: 0 },
  overtime: Overtime = Overtime {},
  rounding: Rounding = Rounding { minutes: 1 },
  paid_breaks_up_to: Length? = none,
  longest_shift: Length = Length { minutes: 16 * 60 },
  longest_break: Length = Length { minutes: 2 * 60 },
  roster_tolerance: Length = Length { minutes: 15 },
} where longest_shift.minutes > 0, "longest_shift must be more than 0:00"

// A name that isn't known is refused, since a misspelled rule would silently change the hours.
pub fn parse(source: [u8]) -> Rules {
  claim if succeeds {
    last json.decode_strict<RulesFile> returned written and follows(result, written)
  }

  file = json.decode_strict<RulesFile>(source)
  zone = tzdata.load(file.time_zone)
    else fail error.other("time_zone must name a time zone, such as America/New_York")

  Rules {
    calendar: Calendar {
      zone,
      week_starts_on: file.week_starts_on,
      day_starts_at: file.day_starts_at,
    },
    overtime: file.overtime,
    rounding: file.rounding,
    paid_breaks_up_to: file.paid_breaks_up_to.map(length => 1m * length.minutes),
    longest_shift: 1m * file.longest_shift.minutes,
    longest_break: 1m * file.longest_break.minutes,
    roster_tolerance: 1m * file.roster_tolerance.minutes,
  }
}

spec fn follows(rules: Rules, file: RulesFile) -> Bool {
  rules.calendar.week_starts_on == file.week_starts_on
    and rules.calendar.day_starts_at == file.day_starts_at
    and rules.overtime == file.overtime
    and rules.rounding == file.rounding
    and rules.paid_breaks_up_to == file.paid_breaks_up_to.map(length => 1m * length.minutes)
    and rules.longest_shift == 1m * file.longest_shift.minutes
    and rules.longest_break == 1m * file.longest_break.minutes
    and rules.roster_tolerance == 1m * file.roster_tolerance.minutes
}
