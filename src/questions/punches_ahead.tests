// The questions about a punch that's still to come, or that a run saw early.
import /src/helpers { asked, moment, new_history, nine_to_five, report_after, rules_with }
import /src/history { Records }
import /src/punches { Kind, Punch }
import /src/report { render }

test "a punch in the future is asked about" {
  expect asked("A in 14 09:00, A out 14 17:00", nine_to_five, "14 12:00") == [
    "A has no clock-out after the clock-in on Mon 2026-12-14 09:00. That time isn't counted. "
      + "Were you still at work on Mon 2026-12-14 12:00? For reference, the roster had "
      + "Mon 2026-12-14 09:00 to 17:00.",
    "A has a clock-out on Mon 2026-12-14 17:00, which is still to come. It isn't counted. "
      + "Who entered it?",
  ]
  expect asked("A in 14 09:00, A out 14 17:00", nine_to_five, "14 17:00").is_empty()
  expect asked("A out 14 17:00", "", "14 17:00")[0].starts_with("A has no clock-in")
}

// Each run has a time, and finds a punch of some kind and time, or finds it gone. The times are
// five minutes apart, and few, so the punch often stays or comes back. The runs' times needn't be
// in order, since the worker's computer may have had its clock wrong.
type Tick = Int where 0 <= it <= 3
type Runs = List<(Tick, (Kind, Tick)?)> where it.size <= 6

fn at_tick(tick: Tick) -> Moment { moment("14 09:00") + 5m * tick }

test "a punch that any run saw early is asked about for as long as it has that time" (runs: Runs) {
  given = rules_with()
  var kept = new_history()
  for done, (now, found) in runs {
    var records = Records {}, expected = List<Text>()
    if found is some((kind, tick)) {
      records.punches["p"] = Punch { id: "p", store: "A", kind, at: at_tick(tick) }
      start = "  - A has a {kind.title} on {given.calendar.show(at_tick(tick))}, which"
      first = runs[..done].first_where(((then, seen)) => seen?.1 == tick and tick - then > 1)
      if tick > now {
        expected.push("{start} is still to come. It isn't counted. Who entered it?")
      } else if first is some((then, _)) {
        seen_on = given.calendar.show(at_tick(then))
        expected.push("{start} was already there on {seen_on}. Who entered it?")
      }
    }

    kept.add_run(at_tick(now), records)
    lines = render(kept, given).lines().map(line => copy line)
    expect lines.filter(line => line.ends_with("entered it?")) == expected
  }
}

test "a punch that was seen early, and then given another time, is only an edit" {
  runs = [
    ("14 12:00", "Mall in 14 09:00, Mall out 14 17:00"),
    ("14 19:00", "Mall in 14 09:00, Mall out 14 17:40"),
  ]
  expect report_after(runs, "Mall 14 09:00 14 17:00 own") == """
    Records as of Mon 2026-12-14 19:00

    Expected hours
      Week of     Regular  Overtime  Double time  Total  Before rounding  Before edits  Questions
      2026-12-14     8:40      0:00         0:00   8:40             8:40          8:00          0

    Shifts
      Date            In     Out    Store  Breaks  Roster
      Mon 2026-12-14  09:00  17:40  Mall   -       09:00-17:00

    Questions
      None.

    Edits since the last run, on Mon 2026-12-14 12:00
      - The clock-out at Mall on Mon 2026-12-14 17:00 was changed to a clock-out at Mall on Mon 2026-12-14 17:40. Is that right?
      - In the week of 2026-12-14, these edits took regular from 8:00 to 8:40.

    """
}

test "a punch that a run saw early is asked about, even if a run with a later time saw it first" {
  punched = "Mall in 14 09:00, Mall out 14 17:00"
  runs = [
    ("14 18:00", punched),
    ("14 16:54:59", punched),
    ("14 12:00", punched),
    ("14 19:00", punched),
  ]
  rostered = "Mall 14 09:00 14 17:00 own, Mall 15 09:00 15 17:00 own"
  expect report_after(runs, rostered).contains("already there on Mon 2026-12-14 16:54.")
}
