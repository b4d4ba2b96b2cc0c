// Pairs punches into shifts and breaks. It knows nothing of the roster.
import ./punches { Punch, State }

// The punches of one visit to a store, in order. Some may be missing.
pub data Shift { punches: List<Punch> } where not punches.is_empty()

pub fn Shift.first(self) -> read Punch { @punches[0] }
pub fn Shift.last(self) -> read Punch { @punches[@punches.size - 1] }
pub fn Shift.store(self) -> Str { @first().store }

// Groups punches into shifts, in the order that those began. No shift lasts more than `longest`, so
// that Monday's clock-in isn't paired with Tuesday's clock-out when the two between are missing.
pub fn rebuild(punches: [Punch], longest: Duration) -> List<Shift> {
  require longest >= 0s

  // No punch is made up, left out or used twice.
  claim every punch: Punch {
    times_used(result, punch) == punches.count(each => each == punch)
  }

  claim every shift in result {
    every punch in shift.punches {
      punch.store == shift.punches[0].store and punch.at - shift.punches[0].at <= longest
    }
  }

  sorted = in_order(punches)
  var shifts = List<Shift>()
  for done, punch in sorted {
    invariant every other: Punch {
      times_used(shifts, other) == sorted[..done].count(each => each == other)
    }

    if edit shifts.last() is some(shift) and shift.goes_on_to(punch, longest) {
      shift.punches.push(punch)
    } else {
      shifts.push(Shift { punches: [punch] })
    }
  }

  shifts.sorted_by(shift => shift.first().at)
}

spec fn times_used(shifts: [Shift], punch: Punch) -> Int {
  shifts.sum(shift => shift.punches.count(each => each == punch))
}

fn Shift.goes_on_to(self, punch: Punch, longest: Duration) -> Bool {
  punch.store == @store()
    and @last().kind is not :clock_out
    and punch.kind is not :clock_in
    and punch.at - @first().at <= longest
}

// Sorts by store, and then by time. A clock that only records minutes can give several punches the
// same time, and those are put in an order that makes sense of them.
fn in_order(punches: [Punch]) -> List<Punch> {
  claim is_permutation(result, punches)

  var sorted = punches.sorted_by(punch => (punch.store[..], punch.at, punch.id[..]))
  for at in 0..sorted.size {
    is_same_store = at > 0 and sorted[at - 1].store == sorted[at].store
    state = if is_same_store { sorted[at - 1].kind.after } else { :off }
    sorted.swap(at, at + find_next(sorted[at..], state))
  }

  sorted
}

// Chooses among the punches that are tied for first place.
fn find_next(rest: [Punch], state: State) -> Size {
  tied = rest[..rest.partition_point(p => p.store == rest[0].store and p.at == rest[0].at)]

  // A break that ends at once has to come before a clock-out, and any other after it.
  is_empty_break = state is :working and tied.any(punch => punch.kind is :break_end)
  preferred = tied.find_where(punch => {
    punch.kind == if is_empty_break { :break_start } else { :clock_out }
  })

  if state is :working and preferred is some(found) { return found }
  tied.find_where(punch => punch.kind.before == state) else 0
}

// The time between two punches that belong together, which was either work or a break.
pub data Stretch { start: Punch, end: Punch }

pub fn Stretch.is_break(self) -> Bool { @start.kind is :break_start }

// Returns the parts of the shift that are known. Time beside a missing punch isn't among them.
pub fn Shift.stretches(self) -> List<Stretch> {
  claim every stretch in result {
    is_work_or_break(stretch.start, stretch.end) and any at in 1..@punches.size {
      stretch.start == @punches[at - 1] and stretch.end == @punches[at]
    }
  }

  claim every at in 1..@punches.size {
    if is_work_or_break(@punches[at - 1], @punches[at]) {
      any stretch in result {
        stretch.start == @punches[at - 1] and stretch.end == @punches[at]
      }
    }
  }

  var stretches = List<Stretch>()
  for at in 1..@punches.size {
    start = @punches[at - 1]
    end = @punches[at]
    if start.kind.after == end.kind.before and start.kind.after is not :off {
      stretches.push(Stretch { start, end })
    }
  }

  stretches
}

pub spec fn is_work_or_break(start: Punch, end: Punch) -> Bool {
  (start.kind is :clock_in | :break_end and end.kind is :break_start | :clock_out)
    or (start.kind is :break_start and end.kind is :break_end)
}

// A place where punches are missing, which may be either end of a shift.
pub data Gap { after: Punch?, before: Punch?, missing: Text }

pub fn Shift.gaps(self) -> List<Gap> {
  var gaps = List<Gap>()
  for at in 0..=@punches.size {
    after = @punches.get(at - 1)
    before = @punches.get(at)
    if missing_between(after?.kind.after else :off, before?.kind.before else :off)
        is some(missing) {
      gaps.push(Gap { after, before, missing })
    }
  }

  gaps
}

table missing_between(from: State, to: State) -> Str? {
  :off      | :working  => "clock-in"
  :off      | :on_break => "clock-in and break start"
  :working  | :on_break => "break start"
  :working  | :off      => "clock-out"
  :on_break | :working  => "break end"
  :on_break | :off      => "break end and clock-out"
  _         | _         => none
}
