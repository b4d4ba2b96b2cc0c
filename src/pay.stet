// Puts each worked minute in one pay category.
part proofs/pay

import json { Json }
import time
import ./calendar { Calendar, Minute, Span, Workday }
import ./length { Length }

pub table Category | title: Str {
  regular          | "Regular"
  overtime         | "Overtime"
  double_time      | "Double time"
}

// A limit that's left out doesn't apply. The weekly one only counts regular time, so that a minute
// of daily overtime doesn't also bring weekly overtime closer.
pub data Overtime {
  daily_after: Length? = none,
  weekly_after: Length? = none,
  double_time_after: Length? = none,
}

pub Overtime is Json

// A run of worked minutes that are all in one category and one workday.
pub data Slice { span: Span, date: time.Date, week: time.Date, category: Category }

// Divides the time that was worked into slices. The spans may overlap, and come in any order.
pub fn classify(worked: [Span], overtime: Overtime, calendar: Calendar) -> List<Slice> {
  // A minute that was worked is in exactly one slice, and any other minute is in none.
  claim every minute: Minute {
    times_counted(result, minute) == if is_worked(worked, minute) { 1 } else { 0 }
  }

  claim follows_rules(result, overtime, calendar)

  in_order = worked.sorted_by(span => span.start)
  var slices = List<Slice>(), counter = Counter {}
  var counted_until = Int.min_value()
  for done, span in in_order {
    invariant every earlier in in_order[..done] { earlier.end <= max(earlier.start, counted_until) }

    var start = max(span.start, counted_until)
    while start < span.end {
      invariant start == max(span.start, counted_until)
      invariant every minute: Minute {
        times_counted(slices, minute)
          == if minute < counted_until and is_worked(worked, minute) { 1 } else { 0 }
      }

      invariant follows_rules(slices, overtime, calendar)
      invariant every earlier in slices { earlier.span.end <= counted_until }

      // The running totals are the sums of the slices in the latest day and week.
      invariant counter.has_counted(slices, calendar)

      spec counter_before = counter
      slice = counter.first_slice(Span { start, end: span.end }, overtime, calendar)
      proof counting_goes_on(slices, slice, counter_before, counter, overtime, calendar)
      slices.push(slice)
      start = slice.span.end
      counted_until = start
    }
  }

  slices
}

pub spec fn is_worked(worked: [Span], minute: Minute) -> Bool {
  any span in worked { span.start <= minute < span.end }
}

pub spec fn times_counted(slices: [Slice], minute: Minute) -> Int {
  slices.count(slice => slice.span.start <= minute < slice.span.end)
}

// The slices are in order of time, and each has the workday, week and category of all its minutes.
pub spec fn follows_rules(slices: [Slice], overtime: Overtime, calendar: Calendar) -> Bool {
  every at, slice in slices {
    earlier = slices[..at]
    is_in_its_workday(slice, calendar)
      and has_its_category(
        slice,
        overtime,
        time_on(slice.date, earlier),
        regular_in(slice.week, earlier),
      )
      and every other in earlier { other.span.end <= slice.span.start }
  }
}

spec fn is_in_its_workday(slice: Slice, calendar: Calendar) -> Bool {
  calendar.start_of(slice.date) <= slice.span.start < slice.span.end <= calendar.end_of(slice.date)
    and calendar.is_week_of(slice.week, slice.date)
}

// `today` and `regular` are the totals as the slice begins.
spec fn has_its_category(slice: Slice, overtime: Overtime, today: Int, regular: Int) -> Bool {
  every later in 0..slice.span.end - slice.span.start {
    more_regular = if slice.category is :regular { later } else { 0 }
    slice.category == category_after(overtime, today + later, regular + more_regular)
  }
}

spec fn time_on(date: time.Date, slices: [Slice]) -> Int {
  slices.sum(slice => if slice.date == date { slice.span.end - slice.span.start } else { 0 })
}

spec fn regular_in(week: time.Date, slices: [Slice]) -> Int {
  slices.sum(slice => {
    is_counted = slice.week == week and slice.category is :regular
    if is_counted { slice.span.end - slice.span.start } else { 0 }
  })
}

// How much has been worked so far, in all stores together.
type Counter { day: Workday? = none, today: Int = 0, regular_this_week: Int = 0 }

// Counts the start of a span, up to the end of the workday or a change of category.
fn Counter.first_slice(edit self, span: Span, overtime: Overtime, calendar: Calendar) -> Slice {
  require span.start < span.end
  claim result.span.start == span.start < result.span.end <= span.end
  claim is_in_its_workday(result, calendar)
  claim is_counting_step(old self, self, result, overtime)

  // Only the latest day and week have totals, so going back to an earlier one would lose its own.
  day = calendar.workday(span.start)
  if @day is some(previous) and time.days_between(previous.date, day.date) < 0 {
    panic("the time zone puts workdays out of order")
  }

  if @day?.date != day.date { @today = 0 }
  if @day?.week != day.week { @regular_this_week = 0 }
  @day = day

  available = min(span.end, day.end) - span.start
  (category, minutes) = overtime.next_category(@today, @regular_this_week, available)
  @today += minutes
  if category is :regular { @regular_this_week += minutes }
  counted = Span { start: span.start, end: span.start + minutes }
  Slice { span: counted, date: day.date, week: day.week, category }
}

// Returns the category of the next minute, and how many of the `available` minutes share it.
fn Overtime.next_category(self, today: Int, regular: Int, available: Int) -> (Category, Int) {
  require available > 0
  claim 0 < result.1 <= available
  claim every later in 0..result.1 {
    result.0 == category_after(self, today + later, regular + later)
  }

  before_double_time = minutes_within(@double_time_after, today, available)
  if before_double_time <= 0 { return (:double_time, available) }

  within_day = minutes_within(@daily_after, today, before_double_time)
  before_overtime = minutes_within(@weekly_after, regular, within_day)
  if before_overtime <= 0 { (:overtime, before_double_time) } else { (:regular, before_overtime) }
}

// Returns how many of the `wanted` minutes fit under a limit, which is negative once it's passed.
fn minutes_within(limit: Length?, used: Int, wanted: Int) -> Int {
  if limit is some(length) { min(wanted, length.minutes - used) } else { wanted }
}

// The category of a minute that follows this much work today, and this much regular time this week.
spec fn category_after(overtime: Overtime, today: Int, regular: Int) -> Category {
  if has_reached(overtime.double_time_after, today) {
    :double_time
  } else if has_reached(overtime.daily_after, today)
      or has_reached(overtime.weekly_after, regular) {
    :overtime
  } else {
    :regular
  }
}

spec fn has_reached(limit: Length?, minutes: Int) -> Bool {
  limit is some(length) and minutes >= length.minutes
}
