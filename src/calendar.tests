import tzdata
import ./helpers { calendar_in, minute, moment }

fn describe(day: Workday) -> Text {
  "{day.date} in {day.week}, until {zone.format("%d %H:%M", moment_of(day.end))}"
}

test "a workday ends at local midnight" {
  new_york = calendar_in("America/New_York")
  expect describe(new_york.workday(minute("14 04:59")))
    == "2026-12-13 in 2026-12-07, until 14 05:00"
  expect describe(new_york.workday(minute("14 05:00")))
    == "2026-12-14 in 2026-12-14, until 15 05:00"
}

test "days and weeks can begin at other times" {
  late = calendar_in("UTC", :sunday, "04:00")
  expect describe(late.workday(minute("20 03:59"))) == "2026-12-19 in 2026-12-13, until 20 04:00"
  expect describe(late.workday(minute("20 04:00"))) == "2026-12-20 in 2026-12-20, until 21 04:00"
}

test "a week begins on the day that's named" {
  weekday = each(Weekday.all)
  week = calendar_in("UTC", weekday).week_at(moment("{each(14..21)} 12:00"))
  expect zone.format("%A", week.start_of_day()).lower_ascii() == weekday.name
}

test "a workday begins just once when the clocks repeat or skip its hour" {
  london = calendar_in("Europe/London", :monday, "01:30")
  expect london.workday(minute("2026-10-25 00:29")).date.day == 24
  expect london.workday(minute("2026-10-25 00:30")).date.day == 25
  expect london.workday(minute("2026-10-25 01:15")).date.day == 25  // It's 01:15 again.
  expect london.workday(minute("2027-03-28 01:29")).date.day == 27
  expect london.workday(minute("2027-03-28 01:30")).date.day == 28
}

test "a workday lasts past a second midnight if the clocks skip its end" {
  // The clocks go from 23:00 on Saturday to 00:00, at 01:00 in UTC.
  nuuk = calendar_in("America/Nuuk", :saturday, "23:30")
  expect describe(nuuk.workday(minute("2027-03-28 {each("00:59", "01:00", "01:29")}")))
    == "2027-03-26 in 2027-03-20, until 28 01:30"
  expect describe(nuuk.workday(minute("2027-03-28 01:30")))
    == "2027-03-27 in 2027-03-27, until 29 00:30"
}

// In 2011, Samoa skipped a whole date.
test "workdays follow one another without overlap, around the clock changes of every zone" {
  year = each(2011, 2027)
  day_starts_at = each("00:00", "02:30", "23:30")
  for zone_name in tzdata.names() {
    local = calendar_in(zone_name, :monday, day_starts_at)
    var after = moment("{year}-01-01 00:00")
    while local.zone.next_change(after) is some(change) and time.date(change).year == year {
      var day = local.workday(minute_of(change) - 120)
      for at in minute_of(change) - 90..=minute_of(change) + 120 by 30 {
        next = local.workday(at)
        expect if at < day.end { next == day } else { next.date > day.date }
        day = next
      }

      after = change
    }
  }
}

// If one did, workdays could go backward, and counting the hours would panic.
test "no workday begins before the previous one, at any clock change of any zone up to 2040" {
  day_starts_at = each("00:00", "02:30", "23:30")
  for zone_name in tzdata.names() {
    local = calendar_in(zone_name, :monday, day_starts_at)
    var after = moment("0001-01-01 00:00")
    while local.zone.next_change(after) is some(change) and time.date(change).year <= 2040 {
      dates = List.filled_by(5, days => plus_days(time.date(change), days - 2))
      expect dates.map(date => local.start_of(date)).is_sorted()
      after = change
    }
  }
}

test "seconds are dropped" {
  expect minute_of(moment("14 09:00:59")) == minute("14 09:00")
  expect minute_of(moment("1969-12-31 23:59:59.5")) == -1
}

test "times are shown as the local clocks show them" {
  new_york = calendar_in("America/New_York")
  expect new_york.show_range(moment("14 14:00"), moment("14 22:00"))
    == "Mon 2026-12-14 09:00 to 17:00"
  expect new_york.show_range(moment("2026-11-01 02:00"), moment("2026-11-01 06:30"))
    == "Sat 2026-10-31 22:00 to Sun 2026-11-01 01:30 EST"
}

type AnyDay = Int where 0 <= it < 3_651_000
type ZoneName = Int where 0 <= it < 4

test "any time that a service may report has a workday" (day: AnyDay, name: ZoneName) {
  zone_name = ["Pacific/Kiritimati", "Pacific/Apia", "America/Adak", "Australia/Lord_Howe"][name]
  odd = calendar_in(zone_name, :sunday, "23:30")
  for at in [minute("0001-01-01 00:00") + day * 1440, minute("9998-12-31 23:59") - day * 1440] {
    workday = odd.workday(at)
    expect at < workday.end <= at + 48 * 60
    expect 0 <= time.days_between(workday.week, workday.date) < 7 and workday.week.weekday() == 7
  }
}
