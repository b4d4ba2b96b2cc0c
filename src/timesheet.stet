// Adds up the expected hours, from the punches and the worker's rules alone.
part proofs/timesheet

import time
import ./calendar { Minute, Span, minute_of }
import ./hours { Hours }
import ./pay { Category, Slice }
import ./punches { Punch }
import ./rules { Rules }
import ./shifts { Shift, Stretch }

// A punch that's dated after `now` can't be a record of work, so it's left out.
pub fn shifts_until(now: Moment, punches: [Punch], rules: Rules) -> List<Shift> {
  claim every punch: Punch {
    shifts.times_used(result, punch) == if punch.at <= now { punches.count_of(punch) } else { 0 }
  }

  claim every shift in result {
    shifts.is_whole_shift(shift, punches.filter(punch => punch.at <= now), rules.longest_shift)
  }

  shifts.rebuild(punches.filter(punch => punch.at <= now), rules.longest_shift)
}

// `slices` says which minutes are behind the figures.
pub type Timesheet { minutes: Map<(time.Date, Category), Int>, slices: ProofOnly<List<Slice>> }
  // Each slice goes toward its own week and category, and no other.
  claim every key: (time.Date, Category) {
    (@minutes.get(key) else 0) == minutes_under(key, @slices)
  }

pub fn Timesheet.new(worked: [Shift], rules: Rules) -> Timesheet {
  // A minute that any shift pays for is counted once, and no other minute is counted.
  claim every minute: Minute {
    is_owed = any shift in worked { pays_for(shift, minute, rules) }
    pay.times_counted(result.slices, minute) == if is_owed { 1 } else { 0 }
  }

  claim pay.follows_rules(result.slices, rules.overtime, rules.calendar)

  // So figures by workday, which come from `slices_of`, have the same minutes and categories.
  claim result.slices == slices_of(worked, rules)

  add_up(slices_of(worked, rules))
}

// Returns the expected minutes, each in its workday, week and category.
pub fn slices_of(worked: [Shift], rules: Rules) -> List<Slice> {
  spans = worked.flat_map(shift => paid_spans(shift, rules))
  pay.classify(spans, rules.overtime, rules.calendar)
}

// Lists the weeks that have any hours.
pub fn Timesheet.weeks(self) -> List<time.Date> {
  claim every key: (time.Date, Category) { minutes_under(key, @slices) == 0 or result.has(key.0) }

  Set.of(@minutes.keys().map(((week, _)) => week)).keys()
}

pub fn Timesheet.minutes_in(self, week: time.Date, category: Category) -> Int {
  claim result == minutes_under((week, category), @slices)

  @minutes.get((week, category)) else 0
}

pub fn Timesheet.total(self, week: time.Date) -> Int {
  claim result
    == @slices.sum(slice => if slice.week == week { slice.span.end - slice.span.start } else { 0 })

  Category.all.sum(category => @minutes_in(week, category))
}

pub fn Timesheet.hours_in(self, week: time.Date) -> Hours {
  claim every category: Category { result.minutes_in(category) == @minutes_in(week, category) }
  claim result.total() == @total(week)

  Hours {
    regular: @minutes_in(week, :regular),
    overtime: @minutes_in(week, :overtime),
    double_time: @minutes_in(week, :double_time),
  }
}

fn add_up(slices: [Slice]) -> Timesheet {
  claim result.slices == slices

  var minutes = Map<(time.Date, Category), Int>()
  for done, slice in slices {
    invariant every key: (time.Date, Category) {
      (minutes.get(key) else 0) == minutes_under(key, slices[..done])
    }

    minutes.get_or_insert((slice.week, slice.category), 0) += slice.span.end - slice.span.start
  }

  Timesheet { minutes, slices: proof_only(slices) }
}

spec fn minutes_under(key: (time.Date, Category), slices: [Slice]) -> Int {
  slices.sum(slice => {
    if (slice.week, slice.category) == key { slice.span.end - slice.span.start } else { 0 }
  })
}

// Whether the shift, taken alone, counts for at least a minute after rounding.
pub fn is_counted(shift: Shift, rules: Rules) -> Bool {
  claim result == any minute: Minute { pays_for(shift, minute, rules) }

  spans = paid_spans(shift, rules)
  prove every span in spans {
    if span.start < span.end { pays_for(shift, span.start, rules) }
  }

  spans.any(span => span.start < span.end)
}

// Returns the shift's work and paid breaks, after rounding.
fn paid_spans(shift: Shift, rules: Rules) -> List<Span> {
  // Nothing is paid but the time between two punches in a row, give or take the rounding.
  claim every span in result {
    any at in 1..shift.punches.size {
      span.start > minute_of(shift.punches[at - 1].at) - rules.rounding.minutes
        and span.end < minute_of(shift.punches[at].at) + rules.rounding.minutes
        and shifts.is_work_or_break(shift.punches[at - 1], shift.punches[at])
    }
  }

  claim every minute: Minute {
    pay.is_worked(result, minute) == pays_for(shift, minute, rules)
  }

  // Rounding can move a clock-in past an early break, or a clock-out to before a late one.
  earliest = paid_as(shift.first(), rules)
  latest = paid_as(shift.last(), rules)

  var spans = List<Span>()
  stretches = shift.stretches()
  for done, stretch in stretches {
    invariant every minute: Minute {
      pay.is_worked(spans, minute)
        == (earliest <= minute < latest and any earlier in stretches[..done] {
          is_work_or_paid_break(earlier.start, earlier.end, rules)
            and is_between(earlier.start, earlier.end, minute, rules)
        })
    }

    prove is_paid(stretch, rules) == is_work_or_paid_break(stretch.start, stretch.end, rules)
    if not is_paid(stretch, rules) { continue }
    start = max(paid_as(stretch.start, rules), earliest)
    end = min(paid_as(stretch.end, rules), latest)
    if start < end { spans.push(Span { start, end }) }
  }

  spans
}

// After rounding, the minute is within the shift, and within its work or one of its paid breaks.
pub spec fn pays_for(shift: Shift, minute: Minute, rules: Rules) -> Bool {
  is_between(shift.first(), shift.last(), minute, rules) and any at in 1..shift.punches.size {
    start = shift.punches[at - 1]
    end = shift.punches[at]
    is_work_or_paid_break(start, end, rules) and is_between(start, end, minute, rules)
  }
}

spec fn is_between(start: Punch, end: Punch, minute: Minute, rules: Rules) -> Bool {
  local = rules.calendar.zone
  rules.rounding.paid_minute(start, local) <= minute < rules.rounding.paid_minute(end, local)
}

spec fn is_work_or_paid_break(start: Punch, end: Punch, rules: Rules) -> Bool {
  match (start.kind, end.kind) {
    (:clock_in | :break_end, :break_start | :clock_out) => true
    (:break_start, :break_end) => {
      rules.paid_breaks_up_to is some(limit)
        and 1m * (minute_of(end.at) - minute_of(start.at)) <= limit
    }
    else => false
  }
}

fn paid_as(punch: Punch, rules: Rules) -> Minute {
  rules.rounding.apply(punch, rules.calendar.zone)
}

// A break's length is taken before rounding, and a long one isn't paid at all.
pub fn is_paid(stretch: Stretch, rules: Rules) -> Bool {
  length = 1m * stretch.minutes()
  not stretch.is_break() or (rules.paid_breaks_up_to is some(limit) and length <= limit)
}
