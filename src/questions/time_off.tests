// The question about work between two rostered shifts.
import /src/helpers {
  FewHours, GridShift, Store, asked, from_evening, moment, questions_on, report_after, rules_with,
}
import /src/punches { Kind, Punch }
import /src/roster { Standing }
import /src/rules { Rules }

test "a night on the clock between two rostered shifts is asked about, in the week that it begins" {
  punched = "Mall in 20 18:00, Mall out 21 10:00"
  rostered = "Mall 20 18:00 20 22:00 own, Mall 21 06:00 21 10:00 taken"
  expect report_after([("22 12:00", punched)], rostered) == """
    Records as of Tue 2026-12-22 12:00

    Expected hours
      Week of     Regular  Overtime  Double time  Total  Before rounding  Before edits  Questions
      2026-12-14     6:00      0:00         0:00   6:00             6:00          6:00          1
      2026-12-21    10:00      0:00         0:00  10:00            10:00         10:00          0

    Shifts
      Date            In     Out    Store  Breaks  Roster
      Sun 2026-12-20  18:00  10:00  Mall   -       18:00-22:00, 06:00-10:00 (taken in a swap)

    Questions
      - You were clocked in at Mall from Sun 2026-12-20 22:00 to Mon 2026-12-21 06:00, between two rostered shifts. It's counted. Are punches missing?

    Edits
      This is the first run, so there's nothing to compare with.

    """
}

test "a short time off, a shift that was given away, or a punched break raises no question" {
  punched = "Mall in 14 09:00, Mall out 14 17:00, Mall in 15 09:00, Mall out 15 20:00, "
    + "Mall in 16 09:00, Mall break 16 14:00, Mall back 16 14:30, Mall out 16 20:00"
  rostered = "Mall 14 09:00 14 12:00 own, Mall 14 14:00 14 17:00 own, "
    + "Mall 15 09:00 15 12:00 own, Mall 15 17:00 15 20:00 given, "
    + "Mall 16 09:00 16 12:00 own, Mall 16 17:00 16 20:00 own"
  expect report_after([("22 12:00", punched)], rostered) == """
    Records as of Tue 2026-12-22 12:00

    Expected hours
      Week of     Regular  Overtime  Double time  Total  Before rounding  Before edits  Questions
      2026-12-14    29:30      0:00         0:00  29:30            29:30         29:30          0

    Shifts
      Date            In     Out    Store  Breaks       Roster
      Mon 2026-12-14  09:00  17:00  Mall   -            09:00-12:00, 14:00-17:00
      Tue 2026-12-15  09:00  20:00  Mall   -            09:00-12:00, 17:00-20:00 (given away in a swap)
      Wed 2026-12-16  09:00  20:00  Mall   14:00-14:30  09:00-12:00, 17:00-20:00

    Questions
      None.

    Edits
      This is the first run, so there's nothing to compare with.

    """
}

test "time off is only asked about if the punches take in all of it" {
  split = "A 14 09:00 14 12:00 own, A 14 17:00 14 20:00 own"
  for (punched, count) in [
    ("A in 14 12:00, A out 14 17:00", 1),
    ("A in 14 09:00, A out 14 12:00, A in 14 12:00, A out 14 20:00", 1),
    ("A in 14 09:00, A break 14 12:00, A back 14 12:00, A out 14 20:00", 1),
    ("A in 14 12:00:01, A out 14 17:00", 0),
    ("A in 14 12:00, A out 14 16:59:59", 0),
    ("A in 14 09:00, A break 14 12:00, A back 14 17:00, A out 14 20:00", 0),
    ("B in 14 09:00, B out 14 20:00", 0),
  ] {
    expect asked(punched, split).count(text => text.contains("between two")) == count
  }
}

// Everything here is within 16 hours, across midnight, and rostered shifts may overlap. Each store
// has a shift that lasts throughout, but for a few extra punches.
type Hour = Int where 0 <= it <= 15
type Plans = List<(Store, Hour, FewHours, Standing)> where it.size <= 6
type ExtraPunches = List<(Store, Kind, Hour)> where it.size <= 3

// Returns the end of the unrostered time that begins at this hour, if it has a shift on each side.
fn end_of_time_off(plans: Plans, store: Store, start: Int) -> Int? {
  var rostered = Set<Int>()
  for (place, first, hours, standing) in plans {
    if place != store or standing is :given | :taking { continue }
    for hour in first..first + hours { _ = rostered.add(hour) }
  }

  if not rostered.has(start - 1) or rostered.has(start) { return none }
  rostered.keys().filter(hour => hour > start).min()
}

fn is_one_stretch_of_work(punches: [Punch], store: Store, start: Moment, end: Moment) -> Bool {
  there = punches.filter(punch => punch.store == store.name).sorted_by(punch => punch.at)
  at = there.find_where(punch => punch.at > start) else return false
  opening = there.get(at - 1) else return false
  opening.kind is :clock_in | :break_end
    and there[at].kind is :break_start | :clock_out
    and there[at].at >= end
}

test "all long work between rostered shifts is asked about, and no other work is" (
  plans: Plans,
  extras: ExtraPunches,
  longest_hours: FewHours,
) {
  // An extra punch takes the place of any other at its store and hour, so that none are tied.
  var kinds = Map<(Store, Int), Kind>()
  for store in Store.all {
    kinds[(store, 0)] = :clock_in
    kinds[(store, 15)] = :clock_out
  }

  for (store, kind, hour) in extras { kinds[(store, hour)] = kind }
  punches = from_evening.punches(kinds.map((place, kind) => (place.0, kind, place.1)))
  planned = from_evening.roster(plans.map(each => GridShift(each)))

  given = Rules { ..rules_with(), longest_break: 1h * longest_hours }
  var expected = List<Text>()
  for start in 0..16 {
    for store in Store.all {
      end = end_of_time_off(plans, store, start) else continue
      if end - start <= longest_hours { continue }
      if not is_one_stretch_of_work(punches, store, from_evening.at(start), from_evening.at(end)) {
        continue
      }

      expected.push(
        "You were clocked in at {store.name} from "
          + "{given.calendar.show_range(from_evening.at(start), from_evening.at(end))}, between two rostered shifts. "
          + "It's counted. Are punches missing?"
      )
    }
  }

  texts = questions_on(punches, planned, moment("31 00:00"), given).map(question => question.text)
  expect texts.filter(text => text.contains("between two")).sorted() == expected.sorted()
}
