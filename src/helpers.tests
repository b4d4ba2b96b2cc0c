// What the tests share. Their week begins on Monday, 14 December 2026.
import time
import tzdata
import ./calendar { Calendar, Minute, Weekday, minute_of }
import ./history { History, Records, SeenEarly, Worker }
import ./punches { Kind, Punch }
import ./questions { Question }
import ./report
import ./roster { Rostered, Slot, Standing }
import ./rules { Rules }
import ./timesheet
import ./visits

// ## Times, rules and records, from text

// Reads a time in UTC, such as "2026-12-14 09:00", or "14 09:00" for one in that same month.
// Seconds are optional.
pub fn moment(text: Str) -> Moment {
  dated = if text.has('-') { "{text}" } else { "2026-12-{text}" }
  seconds = if text.count(":") == 1 { ":00" } else { "" }
  time.parse("{dated.replace(" ", "T")}{seconds}Z") else panic("that isn't a time")
}

pub fn minute(text: Str) -> Minute { minute_of(moment(text)) }

pub fn date_of(text: Str) -> time.Date { time.Date.parse(text) else panic("that isn't a date") }

pub fn calendar_in(
  zone_name: Str,
  week_starts_on: Weekday = :monday,
  day_starts_at: Str = "00:00",
) -> Calendar {
  Calendar {
    zone: tzdata.load(zone_name) else panic("that isn't a zone"),
    week_starts_on,
    day_starts_at: time.TimeOfDay.parse(day_starts_at) else panic("that isn't a time of day"),
  }
}

// Reads punches such as "Mall in 14 09:00, Mall break 14 12:00", whose ids are p1, p2 and so on.
pub fn punches_of(text: Str) -> List<Punch> {
  var punches = List<Punch>()
  if text.is_empty() { return punches }
  for item in text.split(',') {
    [store, word, date, time_of_day] = item.words().list() else panic("that isn't a punch")
    kind: Kind = match word {
      "in" => :clock_in
      "break" => :break_start
      "back" => :break_end
      "out" => :clock_out
      else => panic("that isn't a kind of punch")
    }

    punches.push(Punch {
      id: "p{punches.size + 1}",
      store,
      kind,
      at: moment("{date} {time_of_day}"),
    })
  }

  punches
}

// Makes rules from the members of a JSON object.
pub fn rules_with(members: Str = "", zone_name: Str = "UTC") -> Rules {
  comma = if members.is_empty() { "" } else { "," }
  rules.parse("\{\"time_zone\": \"{zone_name}\"{comma}{members}}") catch e { panic("{e}") }
}

// Reads a roster such as "Mall 14 09:00 14 17:00 own", whose ids are s1, s2 and so on.
pub fn roster_of(text: Str) -> List<Rostered> {
  var planned = List<Rostered>()
  if text.is_empty() { return planned }
  for item in text.split(',') {
    [store, start_date, start_time, end_date, end_time, word] =
      item.words().list() else panic("that isn't a rostered shift")
    slot = Slot {
      id: "s{planned.size + 1}",
      store,
      start: moment("{start_date} {start_time}"),
      end: moment("{end_date} {end_time}"),
    }

    planned.push(Rostered {
      slot,
      standing: Standing.from_name(word) else panic("no such standing"),
    })
  }

  planned
}

// ## Drawn records

pub type Store = mall | quay
pub type FewHours = Int where 1 <= it <= 3
pub type SeveralHours = Int where 1 <= it <= 8

// A punch has its hour, and a rostered shift has its first hour and its length. Each test draws
// the hours from a range of its own.
pub type GridPunch = (Store, Kind, Int)
pub type GridShift = (Store, Int, FewHours, Standing)

// Puts drawn punches and rostered shifts on the hour, so that they often touch, overlap or tie.
pub data HourGrid { start: Moment }

pub const from_midnight = HourGrid { start: moment("14 00:00") }
pub const from_morning = HourGrid { start: moment("14 09:00") }
pub const from_evening = HourGrid { start: moment("14 18:00") }

pub fn HourGrid.at(self, hour: Int) -> Moment { @start + 1h * hour }

pub fn HourGrid.punches(self, drawn: [GridPunch]) -> List<Punch> {
  List.filled_by(drawn.size, id => {
    (store, kind, hour) = drawn[id]
    Punch { id: "{id}", store: store.name, kind, at: @at(hour) }
  })
}

pub fn HourGrid.roster(self, drawn: [GridShift]) -> List<Rostered> {
  List.filled_by(drawn.size, id => {
    (store, first, hours, standing) = drawn[id]
    slot = Slot { id: "{id}", store: store.name, start: @at(first), end: @at(first + hours) }
    Rostered { slot, standing }
  })
}

// ## Histories and their reports

pub fn new_history() -> History { History(Worker { clock: "ann", roster: "ann" }) }

pub fn records_of(punched: Str, rostered: Str) -> Records {
  Records {
    punches: Map.of(punches_of(punched), punch => (punch.id, punch)),
    roster: Map.of(roster_of(rostered), each => (each.slot.id, each)),
  }
}

// Each run has its time and the punches that it found. They all find the same roster.
pub fn history_after(runs: [(Str, Str)], rostered: Str) -> History {
  var kept = new_history()
  for (at, punched) in runs { kept.add_run(moment(at), records_of(punched, rostered)) }
  kept
}

pub fn report_after(runs: [(Str, Str)], rostered: Str, members: Str = "") -> Text {
  report.render(history_after(runs, rostered), rules_with(members))
}

// Shortens each run of spaces to one.
pub fn squeezed(line: Str) -> Text { line.words().list().join(" ") }

// ## Questions

pub fn questions_on(
  punches: [Punch],
  planned: [Rostered],
  now: Moment,
  given: Rules,
) -> List<Question> {
  worked = timesheet.shifts_until(now, punches, given)
  questions.ask(punches, SeenEarly(), visits.match_up(worked, planned), planned, now, given)
}

pub const nine_to_five: Str = "A 14 09:00 14 17:00 own"

// Returns the text of each question.
pub fn asked(punched: Str, rostered: Str, now: Str = "31 00:00", members: Str = "") -> List<Text> {
  questions_on(punches_of(punched), roster_of(rostered), moment(now), rules_with(members))
    .map(question => question.text)
}
