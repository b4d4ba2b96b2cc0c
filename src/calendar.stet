// The employer's workdays and pay weeks, which follow the clocks of one time zone.
import json { Json }
import time
import zone

// A time that a service may report. It leaves room to work out the dates around it in any zone.
pub type Instant = Moment where 1 <= time.date(it).year <= 9998, "must be in the years 1 to 9998"

// A workday that the worker may name, with the same room around it.
pub type WorkDate = time.Date where 1 <= it.year <= 9998, "must be in the years 1 to 9998"

// A time, as the number of minutes since the start of 1970 in UTC.
pub type Minute = Int

// The minutes from `start` up to, but not including, `end`.
pub data Span { start: Minute, end: Minute }

// Drops the seconds, as the face of a time clock does.
pub fn minute_of(moment: Moment) -> Minute { moment.seconds().floor_div(60) }

pub fn moment_of(minute: Minute) -> Moment { Moment.from_seconds(minute * 60) }

pub type Weekday = monday | tuesday | wednesday | thursday | friday | saturday | sunday
pub Weekday is Json

pub data Calendar { zone: zone.Zone, week_starts_on: Weekday, day_starts_at: time.TimeOfDay }

// `week` is the first date of the pay week, and `end` is when the next workday begins.
pub data Workday { date: time.Date, week: time.Date, end: Minute }

pub fn Calendar.workday(self, minute: Minute) -> Workday {
  claim @start_of(result.date) <= minute < result.end
  claim result.end == @end_of(result.date)
  claim @is_week_of(result.week, result.date)

  // A workday that doesn't begin at midnight runs into the next date, and a clock change can carry
  // it into the one after that.
  var date = @zone.to_local(moment_of(minute)).date
  while minute < @start_of(date) { date = plus_days(date, -1) }

  loop {
    next = plus_days(date, 1)
    end = @start_of(next)
    if minute < end { return Workday { date, week: @week_of(date), end } }
    date = next
  }
}

// Returns the first date of the pay week that has this moment.
pub fn Calendar.week_at(self, moment: Moment) -> time.Date { @workday(minute_of(moment)).week }

// Returns the date of the workday that has this moment.
pub fn Calendar.date_at(self, moment: Moment) -> time.Date { @workday(minute_of(moment)).date }

// On the day of a clock change, the workday begins the first time that the clocks show its hour, or
// when they would have shown it if they skip it.
pub fn Calendar.start_of(self, date: time.Date) -> Minute {
  match @zone.to_moment(zone.LocalTime { date, time: @day_starts_at }) {
    :unique(moment) | :ambiguous(moment, _) | :skipped(_, moment) => minute_of(moment)
  }
}

pub spec fn Calendar.end_of(self, date: time.Date) -> Minute {
  @start_of(time.date_of_epoch_day(time.epoch_day(date) + 1))
}

// A pay week begins on the weekday that the rules name, and has seven dates.
pub spec fn Calendar.is_week_of(self, week: time.Date, date: time.Date) -> Bool {
  time.weekday_of(week) == Int(@week_starts_on) + 1
    and 0 <= time.epoch_day(date) - time.epoch_day(week) < 7
}

pub fn Calendar.week_of(self, date: time.Date) -> time.Date {
  claim @is_week_of(result, date)

  days_into_week = (date.weekday() - 1 - Int(@week_starts_on)).floor_mod(7)
  plus_days(date, -days_into_week)
}

// Writes a local date and time, such as "Mon 2026-12-14 09:00".
pub fn Calendar.show(self, moment: Moment) -> Text { "{@show_date(moment)} {@show_time(moment)}" }

pub fn Calendar.show_date(self, moment: Moment) -> Text { @zone.format("%a %F", moment) }

pub fn Calendar.show_range(self, start: Moment, end: Moment) -> Text {
  is_same_date = @zone.to_local(start).date == @zone.to_local(end).date
  "{@show(start)} to {if is_same_date { @show_time(end) } else { @show(end) }}"
}

// A time that the clocks show twice is followed by its zone, as in "01:30 EST".
pub fn Calendar.show_time(self, moment: Moment) -> Text {
  is_repeated = @zone.to_moment(@zone.to_local(moment)) is :ambiguous(_, _)
  @zone.format(if is_repeated { "%R %Z" } else { "%R" }, moment)
}

fn plus_days(date: time.Date, days: Int) -> time.Date {
  date.plus_days(days) else panic("no time is near the ends of the calendar")
}
