// Adds up the expected hours, from the punches and the worker's rules alone.
import time
import ./calendar { Minute, Span, minute_of }
import ./pay { Category, Slice }
import ./punches { Punch }
import ./rules { Rules }
import ./shifts { Shift, Stretch }

// A punch that's dated after `now` can't be a record of work, so it's left out.
pub fn shifts_until(now: Moment, punches: [Punch], rules: Rules) -> List<Shift> {
  shifts.rebuild(punches.filter(punch => punch.at <= now), rules.longest_shift)
}

pub type Timesheet { minutes: Map<(time.Date, Category), Int> }

pub fn Timesheet.new(worked: [Shift], rules: Rules) -> Timesheet {
  spans = worked.flat_map(shift => paid_spans(shift, rules))
  add_up(pay.classify(spans, rules.overtime, rules.calendar))
}

// Lists the weeks that have any hours.
pub fn Timesheet.weeks(self) -> List<time.Date> {
  Set.of(@minutes.keys().map(((week, _)) => week)).keys()
}

pub fn Timesheet.minutes_in(self, week: time.Date, category: Category) -> Int {
  @minutes.get((week, category)) else 0
}

pub fn Timesheet.total(self, week: time.Date) -> Int {
  Category.all.sum(category => @minutes_in(week, category))
}

fn add_up(slices: [Slice]) -> Timesheet {
  // Each slice goes toward its own week and category, and no other.
  claim every key: (time.Date, Category) {
    (result.minutes.get(key) else 0) == minutes_under(key, slices)
  }

  var minutes = Map<(time.Date, Category), Int>()
  for done, slice in slices {
    invariant every key: (time.Date, Category) {
      (minutes.get(key) else 0) == minutes_under(key, slices[..done])
    }

    minutes.get_or_insert((slice.week, slice.category), 0) += slice.span.end - slice.span.start
  }

  Timesheet { minutes }
}

spec fn minutes_under(key: (time.Date, Category), slices: [Slice]) -> Int {
  slices.sum(slice => {
    if (slice.week, slice.category) == key { slice.span.end - slice.span.start } else { 0 }
  })
}

// Returns the shift's work and paid breaks, after rounding.
fn paid_spans(shift: Shift, rules: Rules) -> List<Span> {
  // Nothing is paid but the time between two punches in a row, give or take the rounding.
  claim every span in result {
    any at in 1..shift.punches.size {
      span.start > minute_of(shift.punches[at - 1].at) - rules.rounding.minutes
        and span.end < minute_of(shift.punches[at].at) + rules.rounding.minutes
        and shifts.is_work_or_break(shift.punches[at - 1], shift.punches[at])
    }
  }

  // Rounding can move a clock-in past an early break, or a clock-out to before a late one.
  earliest = paid_as(shift.first(), rules)
  latest = paid_as(shift.last(), rules)

  var spans = List<Span>()
  for stretch in shift.stretches() {
    if not is_paid(stretch, rules) { continue }
    start = max(paid_as(stretch.start, rules), earliest)
    end = min(paid_as(stretch.end, rules), latest)
    if start < end { spans.push(Span { start, end }) }
  }

  spans
}

fn paid_as(punch: Punch, rules: Rules) -> Minute {
  rules.rounding.apply(punch, rules.calendar.zone)
}

// A break's length is taken before rounding, and a long one isn't paid at all.
pub fn is_paid(stretch: Stretch, rules: Rules) -> Bool {
  length = 1m * (minute_of(stretch.end.at) - minute_of(stretch.start.at))
  not stretch.is_break() or (rules.paid_breaks_up_to is some(limit) and length <= limit)
}
