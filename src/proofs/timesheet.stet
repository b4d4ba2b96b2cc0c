// What must never happen to the worker, all the way from the punches to the hours.
part of timesheet

// Whatever the rules and the other punches are, a minute between a clock-in and its clock-out is
// counted once, unless it's near enough to either to be rounded away.
pub proof fn no_work_goes_missing(
  punches: [Punch],
  start: Punch,
  end: Punch,
  minute: Minute,
  now: Moment,
  rules: Rules,
) {
  require start.kind is :clock_in, end.kind is :clock_out, start.store == end.store
  require punches.count_of(start) == 1, punches.has(end)
  require start.at < end.at <= now, end.at - start.at <= rules.longest_shift
  require every other in punches {
    if other.store == start.store and start.at <= other.at <= end.at {
      other == start or other == end
    }
  }

  require minute_of(start.at) + rules.rounding.minutes - 1 <= minute
  require minute <= minute_of(end.at) - rules.rounding.minutes
  claim if Timesheet.new(shifts_until(now, punches, rules), rules) returns sheet {
    pay.times_counted(sheet.slices, minute) == 1
  }

  worked = shifts_until(now, punches, rules)
  past = punches.filter(punch => punch.at <= now)
  used_means_held(worked)
  prove past.count_of(start) == 1 and past.has(end)
  if worked.first_where(shift => shift.punches.has(start)) is some(shift) {
    prove every punch in shift.punches { punches.has(punch) }
    prove shifts.is_whole_shift(shift, past, rules.longest_shift)
    prove shift.first() == start
    prove if shift.punches[1].at > end.at { shift.punches.has(end) }
    prove shift.punches[1] == end and shift.punches.size == 2
    prove pays_for(shift, minute, rules)
  }
}

// A minute is only counted if it's between two past punches at one store, give or take the
// rounding.
pub proof fn no_time_is_made_up(punches: [Punch], minute: Minute, now: Moment, rules: Rules) {
  require rules.longest_shift >= 0s
  claim if Timesheet.new(shifts_until(now, punches, rules), rules) returns sheet {
    pay.times_counted(sheet.slices, minute) == 0 or is_enclosed(minute, punches, now, rules)
  }

  worked = shifts_until(now, punches, rules)
  used_means_held(worked)
  if worked.first_where(shift => pays_for(shift, minute, rules)) is some(shift) {
    paid_means_enclosed(shift, punches, minute, now, rules)
  }
}

spec fn is_enclosed(minute: Minute, punches: [Punch], now: Moment, rules: Rules) -> Bool {
  leeway = rules.rounding.minutes - 1
  any start in punches {
    any end in punches {
      start.store == end.store
        and shifts.is_work_or_break(start, end)
        and start.at <= end.at <= now
        and minute_of(start.at) - leeway <= minute < minute_of(end.at) + leeway
    }
  }
}

proof fn paid_means_enclosed(
  shift: Shift,
  punches: [Punch],
  minute: Minute,
  now: Moment,
  rules: Rules,
) {
  require pays_for(shift, minute, rules), shifts.is_one_visit(shift, rules.longest_shift)
  require every punch in shift.punches { punches.has(punch) and punch.at <= now }
  claim is_enclosed(minute, punches, now, rules)

  prove every punch in shift.punches {
    moved = rules.rounding.paid_minute(punch, rules.calendar.zone) - minute_of(punch.at)
    -rules.rounding.minutes < moved < rules.rounding.minutes
  }
}

proof fn used_means_held(worked: [Shift]) {
  claim every punch: Punch {
    (shifts.times_used(worked, punch) > 0) == any shift in worked { shift.punches.has(punch) }
  }

  claim every punch: Punch { shifts.times_used(worked, punch) >= 0 }

  if worked.size > 0 { used_means_held(worked[..worked.size - 1]) }
}
