// Pairs punches into shifts and breaks. It knows nothing of the roster.
import ./calendar { minute_of }
import ./punches { Kind, Punch, State }

// The punches of one visit to a store, in order. Some may be missing.
pub data Shift { punches: List<Punch> } where not punches.is_empty()

pub fn Shift.first(self) -> read Punch { @punches[0] }
pub fn Shift.last(self) -> read Punch { @punches[@punches.size - 1] }
pub fn Shift.store(self) -> Str { @first().store }

// Groups punches into shifts, in the order that those began. No shift lasts more than `longest`, so
// that Monday's clock-in isn't paired with Tuesday's clock-out when the two between are missing.
pub fn rebuild(punches: [Punch], longest: Duration) -> List<Shift> {
  require longest >= 0s

  // No punch is made up, left out or used twice.
  claim every punch: Punch {
    times_used(result, punch) == punches.count(each => each == punch)
  }

  claim every shift in result { is_whole_shift(shift, punches, longest) }

  var sorted = punches.sorted_by(punch => (punch.store[..], punch.at))
  var shifts = List<Shift>()
  for done in 0..sorted.size {
    invariant is_permutation(sorted, punches) and is_in_order(sorted)
    invariant every other: Punch {
      times_used(shifts, other) == sorted[..done].count(each => each == other)
    }

    invariant (shifts.size == 0) == (done == 0)
    invariant if done > 0 { shifts[shifts.size - 1].last() == sorted[done - 1] }
    invariant every shift in shifts { is_one_visit(shift, longest) and skips_none(shift, punches) }
    invariant if shifts.last() is some(open) {
      every earlier in sorted[..done] {
        is_not_after(earlier, open.first()) or open.punches.has(earlier)
      }
    }

    invariant every at in 0..shifts.size - 1 { goes_to_its_end(shifts[at], punches, longest) }

    state = state_before(sorted[done], shifts, longest)
    settle_tie(edit sorted, done, state)
    punch = sorted[done]

    // No punch lies between this one and the one before it.
    prove if done > 0 {
      every other in punches {
        is_not_after(other, sorted[done - 1]) or is_not_after(punch, other)
      }
    }

    prove punches.has(punch)
    prove if done > 0 and sorted[done - 1] == punch { sorted.count_of(punch) > 1 }
    prove sorted.count_of(punch) == punches.count_of(punch)

    prove if shifts.last() is some(open) {
      every other in punches {
        is_not_after(other, open.first()) or open.punches.has(other) or is_not_after(punch, other)
      }
    }

    prove if shifts.last() is some(open) {
      open.goes_on_to(punch, longest) or goes_to_its_end(open, punches, longest)
    }

    if edit shifts.last() is some(shift) and shift.goes_on_to(punch, longest) {
      shift.punches.push(punch)
    } else {
      shifts.push(Shift { punches: [punch] })
    }
  }

  shifts.sorted_by(shift => shift.first().at)
}

pub spec fn times_used(shifts: [Shift], punch: Punch) -> Int {
  shifts.sum(shift => shift.punches.count(each => each == punch))
}

// Punches are only paired if they belong together, and are never kept apart if they do.
pub spec fn is_whole_shift(shift: Shift, punches: [Punch], longest: Duration) -> Bool {
  is_one_visit(shift, longest)
    and skips_none(shift, punches)
    and goes_to_its_end(shift, punches, longest)
}

pub spec fn is_one_visit(shift: Shift, longest: Duration) -> Bool {
  every at, punch in shift.punches {
    punch.store == shift.first().store
      and punch.at - shift.first().at <= longest
      and every earlier in shift.punches[..at] {
        earlier.at <= punch.at and earlier.kind is not :clock_out and punch.kind is not :clock_in
      }
  }
}

spec fn skips_none(shift: Shift, punches: [Punch]) -> Bool {
  every punch in punches {
    if punch.store == shift.first().store and shift.first().at < punch.at < shift.last().at {
      shift.punches.has(punch)
    }
  }
}

// A shift with no clock-out only leaves out a later punch that's too late, or that follows a new
// clock-in.
spec fn goes_to_its_end(shift: Shift, punches: [Punch], longest: Duration) -> Bool {
  final = shift.last()
  final.kind is :clock_out or every later in punches {
    if later.store == final.store
        and final.at < later.at
        and later.at - shift.first().at <= longest {
      any other in punches {
        other.store == final.store
          and other.kind is :clock_in
          and final.at <= other.at <= later.at
          and (other != final or punches.count_of(final) > 1)
      }
    }
  }
}

spec fn is_not_after(punch: Punch, other: Punch) -> Bool {
  punch.store < other.store or (punch.store == other.store and punch.at <= other.at)
}

spec fn is_in_order(punches: [Punch]) -> Bool {
  every later in 0..punches.size {
    every earlier in 0..later { is_not_after(punches[earlier], punches[later]) }
  }
}

fn Shift.reaches(self, punch: Punch, longest: Duration) -> Bool {
  punch.store == @store() and punch.at - @first().at <= longest
}

fn Shift.goes_on_to(self, punch: Punch, longest: Duration) -> Bool {
  @reaches(punch, longest) and @last().kind is not :clock_out and punch.kind is not :clock_in
}

// What the worker was doing, going by the shifts that come before this punch.
fn state_before(punch: Punch, earlier: [Shift], longest: Duration) -> State {
  shift = earlier.last() else return :off
  if shift.reaches(punch, longest) { shift.last().kind.after } else { :off }
}

// A clock that only records minutes can give several punches the same time. This moves the one that
// makes most sense to `at`.
fn settle_tie(edit sorted: List<Punch>, at: Size, state: State) {
  proved require at < sorted.size and is_in_order(sorted)
  claim is_permutation(sorted, old sorted) and is_in_order(sorted)
  claim sorted[..at] == (old sorted)[..at]

  sorted.swap(at, at + find_next(sorted[at..], state))
}

// Chooses among the punches that are tied for first place.
fn find_next(rest: [Punch], state: State) -> Size {
  proved require rest.size > 0 and is_in_order(rest)
  claim result < rest.size and rest[result].store == rest[0].store and rest[result].at == rest[0].at

  tied = rest[..rest.partition_point(p => p.store == rest[0].store and p.at == rest[0].at)]
  kinds = tied.map(punch => punch.kind)
  kinds.find(next_kind(kinds, state)) else panic("that kind is among the tied ones")
}

fn next_kind(tied: [Kind], state: State) -> Kind {
  claim tied.is_empty() or tied.has(result)

  // If most of them stop work, then work was going on, whatever the earlier punches say.
  may_start_work = 2 * tied.count(kind => kind.before is :working) <= tied.size
  if may_start_work and state is :off and tied.has(:clock_in) { return :clock_in }
  if may_start_work and state is :on_break and tied.has(:break_end) { return :break_end }

  // A break that ends now comes before a clock-out, and one that goes on comes after a clock-in.
  if tied.has(:break_start) and tied.has(:break_end) { return :break_start }
  if tied.has(:break_end) { return :break_end }
  if tied.has(:clock_out) { return :clock_out }
  if tied.has(:clock_in) { :clock_in } else { :break_start }
}

// The time between two punches that belong together, which was either work or a break.
pub data Stretch { start: Punch, end: Punch }

pub fn Stretch.is_break(self) -> Bool { @start.kind is :break_start }

// Its length on the face of the clock, which is without seconds and before rounding.
pub fn Stretch.minutes(self) -> Int { minute_of(@end.at) - minute_of(@start.at) }

// Returns the parts of the shift that are known. Time beside a missing punch isn't among them.
pub fn Shift.stretches(self) -> List<Stretch> {
  claim every stretch in result {
    is_work_or_break(stretch.start, stretch.end) and any at in 1..@punches.size {
      stretch.start == @punches[at - 1] and stretch.end == @punches[at]
    }
  }

  claim every at in 1..@punches.size {
    if is_work_or_break(@punches[at - 1], @punches[at]) {
      any stretch in result {
        stretch.start == @punches[at - 1] and stretch.end == @punches[at]
      }
    }
  }

  var stretches = List<Stretch>()
  for at in 1..@punches.size {
    start = @punches[at - 1]
    end = @punches[at]
    if start.kind.after == end.kind.before and start.kind.after is not :off {
      stretches.push(Stretch { start, end })
    }
  }

  stretches
}

pub spec fn is_work_or_break(start: Punch, end: Punch) -> Bool {
  (start.kind is :clock_in | :break_end and end.kind is :break_start | :clock_out)
    or (start.kind is :break_start and end.kind is :break_end)
}

// A place where punches are missing, which may be either end of a shift.
pub data Gap { after: Punch?, before: Punch?, missing: Text }

pub fn Shift.gaps(self) -> List<Gap> {
  // There's a gap at each place that lacks a punch, and nowhere else.
  claim result.map(gap => (gap.after, gap.before))
    == range_list(0, @punches.size + 1)
      .map(at => (@punches.get(at - 1), @punches.get(at)))
      .filter(((after, before)) => lacks_punch(after, before))

  var gaps = List<Gap>()
  for at in 0..=@punches.size {
    after = @punches.get(at - 1)
    before = @punches.get(at)
    if missing_between(after?.kind.after else :off, before?.kind.before else :off)
        is some(missing) {
      gaps.push(Gap { after, before, missing })
    }
  }

  gaps
}

// `after` is none at the start of a shift, and `before` is none at its end.
spec fn lacks_punch(after: Punch?, before: Punch?) -> Bool {
  if after is some(start) and before is some(end) and is_work_or_break(start, end) { return false }
  (after?.kind else :clock_out) is not :clock_out or (before?.kind else :clock_in) is not :clock_in
}

table missing_between(from: State, to: State) -> Str? {
  :off      | :working  => "clock-in"
  :off      | :on_break => "clock-in and break start"
  :working  | :on_break => "break start"
  :working  | :off      => "clock-out"
  :on_break | :working  => "break end"
  :on_break | :off      => "break end and clock-out"
  _         | _         => none
}
