// What the tests share. Their week begins on Monday, 14 December 2026.
import time
import tzdata
import ./calendar { Calendar, Minute, Weekday, minute_of }
import ./punches { Kind, Punch }
import ./roster { Rostered, Slot, Standing }
import ./rules { Rules }

// Reads a time in UTC, such as "2026-12-14 09:00", or "14 09:00" for one in that same month.
// Seconds are optional.
pub fn moment(text: Str) -> Moment {
  dated = if text.has('-') { "{text}" } else { "2026-12-{text}" }
  seconds = if text.count(":") == 1 { ":00" } else { "" }
  time.parse("{dated.replace(" ", "T")}{seconds}Z") else panic("that isn't a time")
}

pub fn minute(text: Str) -> Minute { minute_of(moment(text)) }

pub fn calendar_in(
  zone_name: Str,
  week_starts_on: Weekday = :monday,
  day_starts_at: Str = "00:00",
) -> Calendar {
  Calendar {
    zone: tzdata.load(zone_name) else panic("that isn't a zone"),
    week_starts_on,
    day_starts_at: time.TimeOfDay.parse(day_starts_at) else panic("that isn't a time of day"),
  }
}

// Reads punches such as "Mall in 14 09:00, Mall break 14 12:00", whose ids are p1, p2 and so on.
pub fn punches_of(text: Str) -> List<Punch> {
  var punches = List<Punch>()
  if text.is_empty() { return punches }
  for item in text.split(',') {
    [store, word, date, time_of_day] = item.words().list() else panic("that isn't a punch")
    kind: Kind = match word {
      "in" => :clock_in
      "break" => :break_start
      "back" => :break_end
      "out" => :clock_out
      else => panic("that isn't a kind of punch")
    }

    punches.push(Punch {
      id: "p{punches.size + 1}",
      store,
      kind,
      at: moment("{date} {time_of_day}"),
    })
  }

  punches
}

// Makes rules from the members of a JSON object.
pub fn rules_with(members: Str = "", zone_name: Str = "UTC") -> Rules {
  comma = if members.is_empty() { "" } else { "," }
  rules.parse("\{\"time_zone\": \"{zone_name}\"{comma}{members}}") catch e { panic("{e}") }
}

// Reads a roster such as "Mall 14 09:00 14 17:00 own", whose ids are s1, s2 and so on.
pub fn roster_of(text: Str) -> List<Rostered> {
  var planned = List<Rostered>()
  if text.is_empty() { return planned }
  for item in text.split(',') {
    [store, start_date, start_time, end_date, end_time, word] =
      item.words().list() else panic("that isn't a rostered shift")
    slot = Slot {
      id: "s{planned.size + 1}",
      store,
      start: moment("{start_date} {start_time}"),
      end: moment("{end_date} {end_time}"),
    }

    planned.push(Rostered {
      slot,
      standing: Standing.from_name(word) else panic("no such standing"),
    })
  }

  planned
}
