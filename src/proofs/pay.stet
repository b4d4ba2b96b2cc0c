// Why the running totals are those of the slices so far.
part of pay

spec fn Counter.has_counted(self, slices: [Slice], calendar: Calendar) -> Bool {
  day = @day else return slices.size == 0
  calendar.is_week_of(day.week, day.date)
    and @today == time_on(day.date, slices)
    and @regular_this_week == regular_in(day.week, slices)
    and every slice in slices {
      time.epoch_day(slice.date) <= time.epoch_day(day.date)
        and time.epoch_day(slice.week) <= time.epoch_day(day.week)
    }
}

// What counting one more slice does to the totals.
spec fn is_counting_step(
  before: Counter,
  after: Counter,
  slice: Slice,
  overtime: Overtime,
) -> Bool {
  day = after.day else return false
  today = if before.day?.date == slice.date { before.today } else { 0 }
  regular = if before.day?.week == slice.week { before.regular_this_week } else { 0 }
  minutes = slice.span.end - slice.span.start
  day.date == slice.date
    and day.week == slice.week
    and time.epoch_day(before.day?.date else day.date) <= time.epoch_day(day.date)
    and has_its_category(slice, overtime, today, regular)
    and after.today == today + minutes
    and after.regular_this_week == regular + if slice.category is :regular { minutes } else { 0 }
}

proof fn counting_goes_on(
  slices: [Slice],
  slice: Slice,
  before: Counter,
  after: Counter,
  overtime: Overtime,
  calendar: Calendar,
) {
  require before.has_counted(slices, calendar), is_counting_step(before, after, slice, overtime)
  require calendar.is_week_of(slice.week, slice.date)
  claim after.has_counted(slices + [slice], calendar)
  claim has_its_category(
    slice,
    overtime,
    time_on(slice.date, slices),
    regular_in(slice.week, slices),
  )

  // Days and weeks only go forward, so a new one has no slices yet, and its total starts at zero.
  if before.day is some(day) {
    time.epoch_day_round_trip(day.date)
    time.epoch_day_round_trip(day.week)
    time.epoch_day_round_trip(slice.date)
    time.epoch_day_round_trip(slice.week)
    prove time.epoch_day(day.week) <= time.epoch_day(slice.week)
    prove day.date == slice.date or time_on(slice.date, slices) == 0
    prove day.week == slice.week or regular_in(slice.week, slices) == 0
  }
}
