// What the tests share. Their week begins on Monday, 14 December 2026.
import time
import tzdata
import ./calendar { Calendar, Minute, Weekday, minute_of }

// Reads a time in UTC, such as "2026-12-14 09:00", or "14 09:00" for one in that same month.
// Seconds are optional.
pub fn moment(text: Str) -> Moment {
  dated = if text.has('-') { "{text}" } else { "2026-12-{text}" }
  seconds = if text.count(":") == 1 { ":00" } else { "" }
  time.parse("{dated.replace(" ", "T")}{seconds}Z") else panic("that isn't a time")
}

pub fn minute(text: Str) -> Minute { minute_of(moment(text)) }

pub fn calendar_in(
  zone_name: Str,
  week_starts_on: Weekday = :monday,
  day_starts_at: Str = "00:00",
) -> Calendar {
  Calendar {
    zone: tzdata.load(zone_name) else panic("that isn't a zone"),
    week_starts_on,
    day_starts_at: time.TimeOfDay.parse(day_starts_at) else panic("that isn't a time of day"),
  }
}
