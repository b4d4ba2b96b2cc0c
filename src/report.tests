import ./helpers { moment, new_history, report_after, rules_with }
import ./history { Records }
import ./punches { Kind, Punch }

const two_days: Str = "Mall 14 09:00 14 17:00 own, Mall 15 09:00 15 17:00 own"

test "a break of over two hours is asked about, not counting its seconds" {
  punched = "Mall in 14 09:00, Mall break 14 10:30, Mall back 14 15:15, Mall out 14 17:00, "
    + "Mall in 15 09:00, Mall break 15 12:00, Mall back 15 14:00:59, Mall out 15 17:00"
  expect report_after([("22 12:00", punched)], two_days) == """
    Records as of Tue 2026-12-22 12:00

    Expected hours
      Week of     Regular  Overtime  Double time  Total  Before rounding  Before edits  Questions
      2026-12-14     9:15      0:00         0:00   9:15             9:15          9:15          1

    Shifts
      Date            In     Out    Store  Breaks       Roster
      Mon 2026-12-14  09:00  17:00  Mall   10:30-15:15  09:00-17:00
      Tue 2026-12-15  09:00  17:00  Mall   12:00-14:00  09:00-17:00

    Questions
      - Your break at Mall from Mon 2026-12-14 10:30 to 15:15 lasted 4:45. It's unpaid. Are punches missing?

    Edits
      This is the first run, so there's nothing to compare with.

    """
}

test "a long break isn't asked about if it's paid, and is measured before rounding" {
  punched = "Mall in 14 09:00, Mall break 14 11:00, Mall back 14 11:40, "
    + "Mall break 14 14:00, Mall back 14 14:46, Mall out 14 17:00"
  members = `"longest_break": "0:30", "paid_breaks_up_to": "0:45", `
    + `"rounding": {"minutes": 15, "breaks": "nearest"}`
  expect report_after([("22 12:00", punched)], "Mall 14 09:00 14 17:00 own", members) == """
    Records as of Tue 2026-12-22 12:00

    Expected hours
      Week of     Regular  Overtime  Double time  Total  Before rounding  Before edits  Questions
      2026-12-14     7:15      0:00         0:00   7:15             7:14          7:15          1

    Shifts
      Date            In     Out    Store  Breaks                           Roster
      Mon 2026-12-14  09:00  17:00  Mall   11:00-11:40 (paid), 14:00-14:46  09:00-17:00

    Questions
      - Your break at Mall from Mon 2026-12-14 14:00 to 14:46 lasted 0:46. It's unpaid. Are punches missing?

    Edits
      This is the first run, so there's nothing to compare with.

    """
}

test "a night on the clock between two rostered shifts is asked about, in the week that it begins" {
  punched = "Mall in 20 18:00, Mall out 21 10:00"
  rostered = "Mall 20 18:00 20 22:00 own, Mall 21 06:00 21 10:00 taken"
  expect report_after([("22 12:00", punched)], rostered) == """
    Records as of Tue 2026-12-22 12:00

    Expected hours
      Week of     Regular  Overtime  Double time  Total  Before rounding  Before edits  Questions
      2026-12-14     6:00      0:00         0:00   6:00             6:00          6:00          1
      2026-12-21    10:00      0:00         0:00  10:00            10:00         10:00          0

    Shifts
      Date            In     Out    Store  Breaks  Roster
      Sun 2026-12-20  18:00  10:00  Mall   -       18:00-22:00, 06:00-10:00 (taken in a swap)

    Questions
      - You were clocked in at Mall from Sun 2026-12-20 22:00 to Mon 2026-12-21 06:00, between two rostered shifts. It's counted. Are punches missing?

    Edits
      This is the first run, so there's nothing to compare with.

    """
}

test "a short time off, a shift that was given away, or a punched break raises no question" {
  punched = "Mall in 14 09:00, Mall out 14 17:00, Mall in 15 09:00, Mall out 15 20:00, "
    + "Mall in 16 09:00, Mall break 16 14:00, Mall back 16 14:30, Mall out 16 20:00"
  rostered = "Mall 14 09:00 14 12:00 own, Mall 14 14:00 14 17:00 own, "
    + "Mall 15 09:00 15 12:00 own, Mall 15 17:00 15 20:00 given, "
    + "Mall 16 09:00 16 12:00 own, Mall 16 17:00 16 20:00 own"
  expect report_after([("22 12:00", punched)], rostered) == """
    Records as of Tue 2026-12-22 12:00

    Expected hours
      Week of     Regular  Overtime  Double time  Total  Before rounding  Before edits  Questions
      2026-12-14    29:30      0:00         0:00  29:30            29:30         29:30          0

    Shifts
      Date            In     Out    Store  Breaks       Roster
      Mon 2026-12-14  09:00  17:00  Mall   -            09:00-12:00, 14:00-17:00
      Tue 2026-12-15  09:00  20:00  Mall   -            09:00-12:00, 17:00-20:00 (given away in a swap)
      Wed 2026-12-16  09:00  20:00  Mall   14:00-14:30  09:00-12:00, 17:00-20:00

    Questions
      None.

    Edits
      This is the first run, so there's nothing to compare with.

    """
}

test "a lone punch is set beside your own shift, if you have one there" {
  punched = "Mall in 14 09:00, Mall in 15 09:20, Mall out 16 17:00, Mall in 17 08:55"
  rostered = "Mall 14 09:00 14 13:00 given, Mall 14 09:00 14 17:00 taken, "
    + "Mall 15 09:00 15 17:00 own, Mall 15 09:30 15 13:00 taking, "
    + "Mall 16 09:00 16 17:00 given, Mall 16 13:00 16 17:00 taken, Mall 17 09:00 17 13:00 given"
  expect report_after([("20 12:00", punched)], rostered) == """
    Records as of Sun 2026-12-20 12:00

    Expected hours
      Week of     Regular  Overtime  Double time  Total  Before rounding  Before edits  Questions
      2026-12-14     0:00      0:00         0:00   0:00             0:00          0:00          5

    Shifts
      Date            In     Out    Store  Breaks  Roster
      Mon 2026-12-14  09:00  ?      Mall   -       09:00-17:00 (taken in a swap)
      Tue 2026-12-15  09:20  ?      Mall   -       09:00-17:00
      Wed 2026-12-16  ?      17:00  Mall   -       13:00-17:00 (taken in a swap)
      Thu 2026-12-17  08:55  ?      Mall   -       09:00-13:00 (given away in a swap)

    Questions
      - Mall has no clock-out after the clock-in on Mon 2026-12-14 09:00. That time isn't counted. When was it? For reference, the roster had Mon 2026-12-14 09:00 to 17:00 (taken in a swap).
      - You were rostered at Mall for Tue 2026-12-15 09:00 to 17:00, but weren't clocked in for 0:20 of it. Did you work that time?
      - Mall has no clock-out after the clock-in on Tue 2026-12-15 09:20. That time isn't counted. When was it? The next punch there is beyond the longest_shift in your rules. For reference, the roster had Tue 2026-12-15 09:00 to 17:00.
      - Mall has no clock-in before the clock-out on Wed 2026-12-16 17:00. That time isn't counted. When was it? For reference, the roster had Wed 2026-12-16 13:00 to 17:00 (taken in a swap).
      - Mall has no clock-out after the clock-in on Thu 2026-12-17 08:55. That time isn't counted. When was it? For reference, the roster had Thu 2026-12-17 09:00 to 13:00 (given away in a swap).

    Edits
      This is the first run, so there's nothing to compare with.

    """
}

test "a lone punch is set beside a shift that has no others, and then the nearest" {
  punched = "Mall in 14 09:00, Mall out 14 12:58, Mall out 14 14:55, "
    + "Mall in 15 11:15, Mall in 15 13:02, Mall out 15 17:00, Mall in 16 12:55"
  rostered = "Mall 14 09:00 14 13:00 own, Mall 14 13:30 14 17:30 own, "
    + "Mall 15 09:00 15 13:00 own, Mall 15 13:00 15 17:00 own, "
    + "Mall 16 09:00 16 13:00 own, Mall 16 13:00 16 17:00 own"
  expect report_after([("20 12:00", punched)], rostered) == """
    Records as of Sun 2026-12-20 12:00

    Expected hours
      Week of     Regular  Overtime  Double time  Total  Before rounding  Before edits  Questions
      2026-12-14     7:56      0:00         0:00   7:56             7:56          7:56          6

    Shifts
      Date            In     Out    Store  Breaks  Roster
      Mon 2026-12-14  09:00  12:58  Mall   -       09:00-13:00
      Mon 2026-12-14  ?      14:55  Mall   -       13:30-17:30
      Tue 2026-12-15  11:15  ?      Mall   -       09:00-13:00
      Tue 2026-12-15  13:02  17:00  Mall   -       13:00-17:00
      Wed 2026-12-16  12:55  ?      Mall   -       13:00-17:00

    Questions
      - You were rostered at Mall for Mon 2026-12-14 13:30 to 17:30, but weren't clocked in for 2:35 of it. Did you work that time?
      - Mall has no clock-in before the clock-out on Mon 2026-12-14 14:55. That time isn't counted. When was it? For reference, the roster had Mon 2026-12-14 13:30 to 17:30.
      - You were rostered at Mall for Tue 2026-12-15 09:00 to 13:00, but weren't clocked in for 2:15 of it. Did you work that time?
      - Mall has no clock-out after the clock-in on Tue 2026-12-15 11:15. That time isn't counted. When was it? For reference, the roster had Tue 2026-12-15 09:00 to 13:00.
      - You were rostered at Mall for Wed 2026-12-16 09:00 to 13:00, but it has no punches. Nothing is counted. Did you work it?
      - Mall has no clock-out after the clock-in on Wed 2026-12-16 12:55. That time isn't counted. When was it? For reference, the roster had Wed 2026-12-16 13:00 to 17:00.

    Edits
      This is the first run, so there's nothing to compare with.

    """
}

test "a shift that counts for nothing isn't said to be counted" {
  punched = "Mall break 14 12:00, Mall back 14 12:30, "
    + "Mall out 15 13:00, Mall in 15 13:00, Mall out 15 17:00, "
    + "Mall in 16 09:01, Mall out 16 09:05, Mall break 17 12:00, Mall back 17 12:15"
  members = `"paid_breaks_up_to": "0:20", "rounding": {"minutes": 15}`
  expect report_after([("20 12:00", punched)], "Mall 15 13:00 15 17:00 own", members) == """
    Records as of Sun 2026-12-20 12:00

    Expected hours
      Week of     Regular  Overtime  Double time  Total  Before rounding  Before edits  Questions
      2026-12-14     0:15      0:00         0:00   0:15             0:19          0:15          6

    Shifts
      Date            In     Out    Store  Breaks              Roster
      Mon 2026-12-14  ?      ?      Mall   12:00-12:30         -
      Tue 2026-12-15  13:00  13:00  Mall   -                   -
      Tue 2026-12-15  ?      17:00  Mall   -                   13:00-17:00
      Wed 2026-12-16  09:01  09:05  Mall   -                   -
      Thu 2026-12-17  ?      ?      Mall   12:00-12:15 (paid)  -

    Questions
      - Mall has no clock-in before the break start on Mon 2026-12-14 12:00. That time isn't counted. When was it?
      - Mall has no clock-out after the break end on Mon 2026-12-14 12:30. That time isn't counted. When was it?
      - Mall has no clock-in before the clock-out on Tue 2026-12-15 17:00. That time isn't counted. When was it? For reference, the roster had Tue 2026-12-15 13:00 to 17:00.
      - Mall has no clock-in before the break start on Thu 2026-12-17 12:00. That time isn't counted. When was it?
      - Your shift at Mall from Thu 2026-12-17 12:00 isn't on your roster. It's counted. Does payroll know that you worked it?
      - Mall has no clock-out after the break end on Thu 2026-12-17 12:15. That time isn't counted. When was it?

    Edits
      This is the first run, so there's nothing to compare with.

    """
}

// Each run has a time, and finds a punch of some kind and time, or finds it gone. The times are
// five minutes apart, and few, so the punch often stays or comes back. The runs' times needn't be
// in order, since the worker's computer may have had its clock wrong.
type Tick = Int where 0 <= it <= 3
type Sightings = List<(Tick, (Kind, Tick)?)> where it.size <= 6

fn at_tick(tick: Tick) -> Moment { moment("14 09:00") + 5m * tick }

test "a punch that any run saw early is asked about for as long as it has that time" (
  sightings: Sightings,
) {
  given = rules_with()
  var kept = new_history()
  for done, (now, found) in sightings {
    var records = Records {}, expected = List<Text>()
    if found is some((kind, tick)) {
      records.punches["p"] = Punch { id: "p", store: "A", kind, at: at_tick(tick) }
      start = "  - A has a {kind.title} on {given.calendar.show(at_tick(tick))}, which"
      first = sightings[..done].first_where(((then, seen)) => seen?.1 == tick and tick - then > 1)
      if tick > now {
        expected.push("{start} is still to come. It isn't counted. Who entered it?")
      } else if first is some((then, _)) {
        seen_on = given.calendar.show(at_tick(then))
        expected.push("{start} was already there on {seen_on}. Who entered it?")
      }
    }

    kept.add_run(at_tick(now), records)
    lines = render(kept, given).lines().map(line => copy line)
    expect lines.filter(line => line.ends_with("entered it?")) == expected
  }
}

test "a punch that was seen early, and then given another time, is only an edit" {
  runs = [
    ("14 12:00", "Mall in 14 09:00, Mall out 14 17:00"),
    ("14 19:00", "Mall in 14 09:00, Mall out 14 17:40"),
  ]
  expect report_after(runs, "Mall 14 09:00 14 17:00 own") == """
    Records as of Mon 2026-12-14 19:00

    Expected hours
      Week of     Regular  Overtime  Double time  Total  Before rounding  Before edits  Questions
      2026-12-14     8:40      0:00         0:00   8:40             8:40          8:00          0

    Shifts
      Date            In     Out    Store  Breaks  Roster
      Mon 2026-12-14  09:00  17:40  Mall   -       09:00-17:00

    Questions
      None.

    Edits since the last run, on Mon 2026-12-14 12:00
      - The clock-out at Mall on Mon 2026-12-14 17:00 was changed to a clock-out at Mall on Mon 2026-12-14 17:40. Is that right?
      - In the week of 2026-12-14, these edits took regular from 8:00 to 8:40.

    """
}

test "a punch that a run saw early is asked about, even if a run with a later time saw it first" {
  punched = "Mall in 14 09:00, Mall out 14 17:00"
  runs = [
    ("14 18:00", punched),
    ("14 16:54:59", punched),
    ("14 12:00", punched),
    ("14 19:00", punched),
  ]
  expect report_after(runs, two_days).contains("already there on Mon 2026-12-14 16:54.")
}

test "at one time, the other questions come first, then a break, time off and an early punch" {
  punched = "A in 14 12:00, A out 14 17:00, B break 14 12:00, B back 14 15:00, B out 14 16:00"
  rostered = "A 14 09:00 14 12:00 own, A 14 17:00 14 20:00 own, C 14 12:00 14 13:00 own"
  printed = report_after([("14 11:00", "A in 14 12:00"), ("22 12:00", punched)], rostered)
  at_noon = printed.lines().filter(line => line.contains("2026-12-14 12:00"))
  expect at_noon.map(line => line.words().list()[1..5].join(" ")) == [
    "Your shift at A",
    "B has no clock-in",
    "Your shift at B",
    "You were rostered at",
    "Your break at B",
    "You were clocked in",
    "A has a clock-in",
  ]
}

test "the last shift's missing clock-out is asked about, even if the last run was that night" {
  expect report_after([("14 23:30", "Mall in 14 09:00")], "Mall 14 09:00 14 17:00 own") == """
    Records as of Mon 2026-12-14 23:30

    Expected hours
      Week of     Regular  Overtime  Double time  Total  Before rounding  Before edits  Questions
      2026-12-14     0:00      0:00         0:00   0:00             0:00          0:00          1

    Shifts
      Date            In     Out  Store  Breaks  Roster
      Mon 2026-12-14  09:00  ?    Mall   -       09:00-17:00

    Questions
      - Mall has no clock-out after the clock-in on Mon 2026-12-14 09:00. That time isn't counted. Were you still at work on Mon 2026-12-14 23:30? For reference, the roster had Mon 2026-12-14 09:00 to 17:00.

    Edits
      This is the first run, so there's nothing to compare with.

    """
}

test "a break that lacks a punch is shown, even if it's still going on" {
  punched = "Mall in 14 09:00, Mall break 14 12:00, Mall out 14 17:00, "
    + "Mall in 15 09:00, Mall back 15 12:30, Mall break 15 15:00, Mall back 15 15:15, "
    + "Mall out 15 17:00, Mall in 16 09:00, Mall break 16 12:00"
  rostered = "{two_days}, Mall 16 09:00 16 17:00 own"
  expect report_after([("16 12:10", punched)], rostered) == """
    Records as of Wed 2026-12-16 12:10

    Expected hours
      Week of     Regular  Overtime  Double time  Total  Before rounding  Before edits  Questions
      2026-12-14    10:15      0:00         0:00  10:15            10:15         10:15          3

    Shifts
      Date            In     Out    Store  Breaks                Roster
      Mon 2026-12-14  09:00  17:00  Mall   12:00-?               09:00-17:00
      Tue 2026-12-15  09:00  17:00  Mall   ?-12:30, 15:00-15:15  09:00-17:00
      Wed 2026-12-16  09:00  ?      Mall   12:00-?               09:00-17:00

    Questions
      - Mall has no break end after the break start on Mon 2026-12-14 12:00 and before the clock-out on Mon 2026-12-14 17:00. That time isn't counted. When was it? For reference, the roster had Mon 2026-12-14 09:00 to 17:00.
      - Mall has no break start after the clock-in on Tue 2026-12-15 09:00 and before the break end on Tue 2026-12-15 12:30. That time isn't counted. When was it? For reference, the roster had Tue 2026-12-15 09:00 to 17:00.
      - Mall has no break end and clock-out after the break start on Wed 2026-12-16 12:00. That time isn't counted. Were you still at work on Wed 2026-12-16 12:10? For reference, the roster had Wed 2026-12-16 09:00 to 17:00.

    Edits
      This is the first run, so there's nothing to compare with.

    """
}

test "two starts or two ends in a row are separate breaks, and half a break is never paid" {
  punched = "A in 14 09:00, A break 14 10:00, A break 14 10:05, A back 14 10:10, A back 14 10:15"
  expect report_after([("22 12:00", punched)], "", `"paid_breaks_up_to": "0:20"`)
    .contains("  10:00-?, 10:05-10:10 (paid), ?-10:15  ")
}

// The punches are an hour apart.
type Kinds = List<Kind> where it.size <= 8

test "the shifts' rows show every punch, in order and in the place for its kind" (kinds: Kinds) {
  given = rules_with()
  var punches = List<Punch>()
  for hour, kind in kinds {
    punches.push(Punch { id: "{hour}", store: "A", kind, at: moment("14 09:00") + 1h * hour })
  }

  var shown = List<(Kind, Text)>()
  for visit in visits.match_up(shifts.rebuild(punches, 16h), []) {
    row = shift_row(visit, given)
    shown.push((:clock_in, row[1]))
    for each in row[4].split_text(", ") {
      if each == "-" { continue }
      (start, some(end)) = each.cut('-') else panic("that isn't a break")
      expect (start, end) != ("?", "?")
      shown += [(:break_start, start), (:break_end, end)]
    }

    shown.push((:clock_out, row[2]))
  }

  expect shown.filter(((_, time)) => time != "?")
    == punches.map(punch => (punch.kind, given.calendar.show_time(punch.at)))
}
