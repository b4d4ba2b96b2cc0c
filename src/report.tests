import ./helpers {
  GridPunch, HourGrid, Store, date_of, history_after, moment, new_history, records_of, report_after,
  rules_with, squeezed,
}
import ./history { Records }
import ./punches { Kind, Punch }

const two_days: Str = "Mall 14 09:00 14 17:00 own, Mall 15 09:00 15 17:00 own"

test "a break of over two hours is asked about, not counting its seconds" {
  punched = "Mall in 14 09:00, Mall break 14 10:30, Mall back 14 15:15, Mall out 14 17:00, "
    + "Mall in 15 09:00, Mall break 15 12:00, Mall back 15 14:00:59, Mall out 15 17:00"
  expect report_after([("22 12:00", punched)], two_days) == """
    Records as of Tue 2026-12-22 12:00

    Expected hours
      Week of     Regular  Overtime  Double time  Total  Before rounding  Before edits  Questions
      2026-12-14     9:15      0:00         0:00   9:15             9:15          9:15          1

    Shifts
      Date            In     Out    Store  Breaks       Roster
      Mon 2026-12-14  09:00  17:00  Mall   10:30-15:15  09:00-17:00
      Tue 2026-12-15  09:00  17:00  Mall   12:00-14:00  09:00-17:00

    Questions
      - Your break at Mall from Mon 2026-12-14 10:30 to 15:15 lasted 4:45. It's unpaid. Are punches missing?

    Edits
      This is the first run, so there's nothing to compare with.

    """
}

test "a long break isn't asked about if it's paid, and is measured before rounding" {
  punched = "Mall in 14 09:00, Mall break 14 11:00, Mall back 14 11:40, "
    + "Mall break 14 14:00, Mall back 14 14:46, Mall out 14 17:00"
  members = `"longest_break": "0:30", "paid_breaks_up_to": "0:45", `
    + `"rounding": {"minutes": 15, "breaks": "nearest"}`
  expect report_after([("22 12:00", punched)], "Mall 14 09:00 14 17:00 own", members) == """
    Records as of Tue 2026-12-22 12:00

    Expected hours
      Week of     Regular  Overtime  Double time  Total  Before rounding  Before edits  Questions
      2026-12-14     7:15      0:00         0:00   7:15             7:14          7:15          1

    Shifts
      Date            In     Out    Store  Breaks                           Roster
      Mon 2026-12-14  09:00  17:00  Mall   11:00-11:40 (paid), 14:00-14:46  09:00-17:00

    Questions
      - Your break at Mall from Mon 2026-12-14 14:00 to 14:46 lasted 0:46. It's unpaid. Are punches missing?

    Edits
      This is the first run, so there's nothing to compare with.

    """
}

test "a night on the clock between two rostered shifts is asked about, in the week that it begins" {
  punched = "Mall in 20 18:00, Mall out 21 10:00"
  rostered = "Mall 20 18:00 20 22:00 own, Mall 21 06:00 21 10:00 taken"
  expect report_after([("22 12:00", punched)], rostered) == """
    Records as of Tue 2026-12-22 12:00

    Expected hours
      Week of     Regular  Overtime  Double time  Total  Before rounding  Before edits  Questions
      2026-12-14     6:00      0:00         0:00   6:00             6:00          6:00          1
      2026-12-21    10:00      0:00         0:00  10:00            10:00         10:00          0

    Shifts
      Date            In     Out    Store  Breaks  Roster
      Sun 2026-12-20  18:00  10:00  Mall   -       18:00-22:00, 06:00-10:00 (taken in a swap)

    Questions
      - You were clocked in at Mall from Sun 2026-12-20 22:00 to Mon 2026-12-21 06:00, between two rostered shifts. It's counted. Are punches missing?

    Edits
      This is the first run, so there's nothing to compare with.

    """
}

test "a short time off, a shift that was given away, or a punched break raises no question" {
  punched = "Mall in 14 09:00, Mall out 14 17:00, Mall in 15 09:00, Mall out 15 20:00, "
    + "Mall in 16 09:00, Mall break 16 14:00, Mall back 16 14:30, Mall out 16 20:00"
  rostered = "Mall 14 09:00 14 12:00 own, Mall 14 14:00 14 17:00 own, "
    + "Mall 15 09:00 15 12:00 own, Mall 15 17:00 15 20:00 given, "
    + "Mall 16 09:00 16 12:00 own, Mall 16 17:00 16 20:00 own"
  expect report_after([("22 12:00", punched)], rostered) == """
    Records as of Tue 2026-12-22 12:00

    Expected hours
      Week of     Regular  Overtime  Double time  Total  Before rounding  Before edits  Questions
      2026-12-14    29:30      0:00         0:00  29:30            29:30         29:30          0

    Shifts
      Date            In     Out    Store  Breaks       Roster
      Mon 2026-12-14  09:00  17:00  Mall   -            09:00-12:00, 14:00-17:00
      Tue 2026-12-15  09:00  20:00  Mall   -            09:00-12:00, 17:00-20:00 (given away in a swap)
      Wed 2026-12-16  09:00  20:00  Mall   14:00-14:30  09:00-12:00, 17:00-20:00

    Questions
      None.

    Edits
      This is the first run, so there's nothing to compare with.

    """
}

test "a lone punch is set beside your own shift, if you have one there" {
  punched = "Mall in 14 09:00, Mall in 15 09:20, Mall out 16 17:00, Mall in 17 08:55"
  rostered = "Mall 14 09:00 14 13:00 given, Mall 14 09:00 14 17:00 taken, "
    + "Mall 15 09:00 15 17:00 own, Mall 15 09:30 15 13:00 taking, "
    + "Mall 16 09:00 16 17:00 given, Mall 16 13:00 16 17:00 taken, Mall 17 09:00 17 13:00 given"
  expect report_after([("20 12:00", punched)], rostered) == """
    Records as of Sun 2026-12-20 12:00

    Expected hours
      Week of     Regular  Overtime  Double time  Total  Before rounding  Before edits  Questions
      2026-12-14     0:00      0:00         0:00   0:00             0:00          0:00          5

    Shifts
      Date            In     Out    Store  Breaks  Roster
      Mon 2026-12-14  09:00  ?      Mall   -       09:00-17:00 (taken in a swap)
      Tue 2026-12-15  09:20  ?      Mall   -       09:00-17:00
      Wed 2026-12-16  ?      17:00  Mall   -       13:00-17:00 (taken in a swap)
      Thu 2026-12-17  08:55  ?      Mall   -       09:00-13:00 (given away in a swap)

    Questions
      - Mall has no clock-out after the clock-in on Mon 2026-12-14 09:00. That time isn't counted. When was it? For reference, the roster had Mon 2026-12-14 09:00 to 17:00 (taken in a swap).
      - You were rostered at Mall for Tue 2026-12-15 09:00 to 17:00, but weren't clocked in for 0:20 of it. Did you work that time?
      - Mall has no clock-out after the clock-in on Tue 2026-12-15 09:20. That time isn't counted. When was it? The next punch there is beyond the longest_shift in your rules. For reference, the roster had Tue 2026-12-15 09:00 to 17:00.
      - Mall has no clock-in before the clock-out on Wed 2026-12-16 17:00. That time isn't counted. When was it? For reference, the roster had Wed 2026-12-16 13:00 to 17:00 (taken in a swap).
      - Mall has no clock-out after the clock-in on Thu 2026-12-17 08:55. That time isn't counted. When was it? For reference, the roster had Thu 2026-12-17 09:00 to 13:00 (given away in a swap).

    Edits
      This is the first run, so there's nothing to compare with.

    """
}

test "a lone punch is set beside a shift that has no others, and then the nearest" {
  punched = "Mall in 14 09:00, Mall out 14 12:58, Mall out 14 14:55, "
    + "Mall in 15 11:15, Mall in 15 13:02, Mall out 15 17:00, Mall in 16 12:55"
  rostered = "Mall 14 09:00 14 13:00 own, Mall 14 13:30 14 17:30 own, "
    + "Mall 15 09:00 15 13:00 own, Mall 15 13:00 15 17:00 own, "
    + "Mall 16 09:00 16 13:00 own, Mall 16 13:00 16 17:00 own"
  expect report_after([("20 12:00", punched)], rostered) == """
    Records as of Sun 2026-12-20 12:00

    Expected hours
      Week of     Regular  Overtime  Double time  Total  Before rounding  Before edits  Questions
      2026-12-14     7:56      0:00         0:00   7:56             7:56          7:56          6

    Shifts
      Date            In     Out    Store  Breaks  Roster
      Mon 2026-12-14  09:00  12:58  Mall   -       09:00-13:00
      Mon 2026-12-14  ?      14:55  Mall   -       13:30-17:30
      Tue 2026-12-15  11:15  ?      Mall   -       09:00-13:00
      Tue 2026-12-15  13:02  17:00  Mall   -       13:00-17:00
      Wed 2026-12-16  12:55  ?      Mall   -       13:00-17:00

    Questions
      - You were rostered at Mall for Mon 2026-12-14 13:30 to 17:30, but weren't clocked in for 2:35 of it. Did you work that time?
      - Mall has no clock-in before the clock-out on Mon 2026-12-14 14:55. That time isn't counted. When was it? For reference, the roster had Mon 2026-12-14 13:30 to 17:30.
      - You were rostered at Mall for Tue 2026-12-15 09:00 to 13:00, but weren't clocked in for 2:15 of it. Did you work that time?
      - Mall has no clock-out after the clock-in on Tue 2026-12-15 11:15. That time isn't counted. When was it? For reference, the roster had Tue 2026-12-15 09:00 to 13:00.
      - You were rostered at Mall for Wed 2026-12-16 09:00 to 13:00, but it has no punches. Nothing is counted. Did you work it?
      - Mall has no clock-out after the clock-in on Wed 2026-12-16 12:55. That time isn't counted. When was it? For reference, the roster had Wed 2026-12-16 13:00 to 17:00.

    Edits
      This is the first run, so there's nothing to compare with.

    """
}

test "a shift that counts for nothing isn't said to be counted" {
  punched = "Mall break 14 12:00, Mall back 14 12:30, "
    + "Mall out 15 13:00, Mall in 15 13:00, Mall out 15 17:00, "
    + "Mall in 16 09:01, Mall out 16 09:05, Mall break 17 12:00, Mall back 17 12:15"
  members = `"paid_breaks_up_to": "0:20", "rounding": {"minutes": 15}`
  expect report_after([("20 12:00", punched)], "Mall 15 13:00 15 17:00 own", members) == """
    Records as of Sun 2026-12-20 12:00

    Expected hours
      Week of     Regular  Overtime  Double time  Total  Before rounding  Before edits  Questions
      2026-12-14     0:15      0:00         0:00   0:15             0:19          0:15          6

    Shifts
      Date            In     Out    Store  Breaks              Roster
      Mon 2026-12-14  ?      ?      Mall   12:00-12:30         -
      Tue 2026-12-15  13:00  13:00  Mall   -                   -
      Tue 2026-12-15  ?      17:00  Mall   -                   13:00-17:00
      Wed 2026-12-16  09:01  09:05  Mall   -                   -
      Thu 2026-12-17  ?      ?      Mall   12:00-12:15 (paid)  -

    Questions
      - Mall has no clock-in before the break start on Mon 2026-12-14 12:00. That time isn't counted. When was it?
      - Mall has no clock-out after the break end on Mon 2026-12-14 12:30. That time isn't counted. When was it?
      - Mall has no clock-in before the clock-out on Tue 2026-12-15 17:00. That time isn't counted. When was it? For reference, the roster had Tue 2026-12-15 13:00 to 17:00.
      - Mall has no clock-in before the break start on Thu 2026-12-17 12:00. That time isn't counted. When was it?
      - Your shift at Mall from Thu 2026-12-17 12:00 isn't on your roster. It's counted. Does payroll know that you worked it?
      - Mall has no clock-out after the break end on Thu 2026-12-17 12:15. That time isn't counted. When was it?

    Edits
      This is the first run, so there's nothing to compare with.

    """
}

// Each run has a time, and finds a punch of some kind and time, or finds it gone. The times are
// five minutes apart, and few, so the punch often stays or comes back. The runs' times needn't be
// in order, since the worker's computer may have had its clock wrong.
type Tick = Int where 0 <= it <= 3
type Sightings = List<(Tick, (Kind, Tick)?)> where it.size <= 6

fn at_tick(tick: Tick) -> Moment { moment("14 09:00") + 5m * tick }

test "a punch that any run saw early is asked about for as long as it has that time" (
  sightings: Sightings,
) {
  given = rules_with()
  var kept = new_history()
  for done, (now, found) in sightings {
    var records = Records {}, expected = List<Text>()
    if found is some((kind, tick)) {
      records.punches["p"] = Punch { id: "p", store: "A", kind, at: at_tick(tick) }
      start = "  - A has a {kind.title} on {given.calendar.show(at_tick(tick))}, which"
      first = sightings[..done].first_where(((then, seen)) => seen?.1 == tick and tick - then > 1)
      if tick > now {
        expected.push("{start} is still to come. It isn't counted. Who entered it?")
      } else if first is some((then, _)) {
        seen_on = given.calendar.show(at_tick(then))
        expected.push("{start} was already there on {seen_on}. Who entered it?")
      }
    }

    kept.add_run(at_tick(now), records)
    lines = render(kept, given).lines().map(line => copy line)
    expect lines.filter(line => line.ends_with("entered it?")) == expected
  }
}

test "a punch that was seen early, and then given another time, is only an edit" {
  runs = [
    ("14 12:00", "Mall in 14 09:00, Mall out 14 17:00"),
    ("14 19:00", "Mall in 14 09:00, Mall out 14 17:40"),
  ]
  expect report_after(runs, "Mall 14 09:00 14 17:00 own") == """
    Records as of Mon 2026-12-14 19:00

    Expected hours
      Week of     Regular  Overtime  Double time  Total  Before rounding  Before edits  Questions
      2026-12-14     8:40      0:00         0:00   8:40             8:40          8:00          0

    Shifts
      Date            In     Out    Store  Breaks  Roster
      Mon 2026-12-14  09:00  17:40  Mall   -       09:00-17:00

    Questions
      None.

    Edits since the last run, on Mon 2026-12-14 12:00
      - The clock-out at Mall on Mon 2026-12-14 17:00 was changed to a clock-out at Mall on Mon 2026-12-14 17:40. Is that right?
      - In the week of 2026-12-14, these edits took regular from 8:00 to 8:40.

    """
}

test "a punch that a run saw early is asked about, even if a run with a later time saw it first" {
  punched = "Mall in 14 09:00, Mall out 14 17:00"
  runs = [
    ("14 18:00", punched),
    ("14 16:54:59", punched),
    ("14 12:00", punched),
    ("14 19:00", punched),
  ]
  expect report_after(runs, two_days).contains("already there on Mon 2026-12-14 16:54.")
}

test "at one time, the other questions come first, then a break, time off and an early punch" {
  punched = "A in 14 12:00, A out 14 17:00, B break 14 12:00, B back 14 15:00, B out 14 16:00"
  rostered = "A 14 09:00 14 12:00 own, A 14 17:00 14 20:00 own, C 14 12:00 14 13:00 own"
  printed = report_after([("14 11:00", "A in 14 12:00"), ("22 12:00", punched)], rostered)
  at_noon = printed.lines().filter(line => line.contains("2026-12-14 12:00"))
  expect at_noon.map(line => line.words().list()[1..5].join(" ")) == [
    "Your shift at A",
    "B has no clock-in",
    "Your shift at B",
    "You were rostered at",
    "Your break at B",
    "You were clocked in",
    "A has a clock-in",
  ]
}

test "the last shift's missing clock-out is asked about, even if the last run was that night" {
  expect report_after([("14 23:30", "Mall in 14 09:00")], "Mall 14 09:00 14 17:00 own") == """
    Records as of Mon 2026-12-14 23:30

    Expected hours
      Week of     Regular  Overtime  Double time  Total  Before rounding  Before edits  Questions
      2026-12-14     0:00      0:00         0:00   0:00             0:00          0:00          1

    Shifts
      Date            In     Out  Store  Breaks  Roster
      Mon 2026-12-14  09:00  ?    Mall   -       09:00-17:00

    Questions
      - Mall has no clock-out after the clock-in on Mon 2026-12-14 09:00. That time isn't counted. Were you still at work on Mon 2026-12-14 23:30? For reference, the roster had Mon 2026-12-14 09:00 to 17:00.

    Edits
      This is the first run, so there's nothing to compare with.

    """
}

test "a break that lacks a punch is shown, even if it's still going on" {
  punched = "Mall in 14 09:00, Mall break 14 12:00, Mall out 14 17:00, "
    + "Mall in 15 09:00, Mall back 15 12:30, Mall break 15 15:00, Mall back 15 15:15, "
    + "Mall out 15 17:00, Mall in 16 09:00, Mall break 16 12:00"
  rostered = "{two_days}, Mall 16 09:00 16 17:00 own"
  expect report_after([("16 12:10", punched)], rostered) == """
    Records as of Wed 2026-12-16 12:10

    Expected hours
      Week of     Regular  Overtime  Double time  Total  Before rounding  Before edits  Questions
      2026-12-14    10:15      0:00         0:00  10:15            10:15         10:15          3

    Shifts
      Date            In     Out    Store  Breaks                Roster
      Mon 2026-12-14  09:00  17:00  Mall   12:00-?               09:00-17:00
      Tue 2026-12-15  09:00  17:00  Mall   ?-12:30, 15:00-15:15  09:00-17:00
      Wed 2026-12-16  09:00  ?      Mall   12:00-?               09:00-17:00

    Questions
      - Mall has no break end after the break start on Mon 2026-12-14 12:00 and before the clock-out on Mon 2026-12-14 17:00. That time isn't counted. When was it? For reference, the roster had Mon 2026-12-14 09:00 to 17:00.
      - Mall has no break start after the clock-in on Tue 2026-12-15 09:00 and before the break end on Tue 2026-12-15 12:30. That time isn't counted. When was it? For reference, the roster had Tue 2026-12-15 09:00 to 17:00.
      - Mall has no break end and clock-out after the break start on Wed 2026-12-16 12:00. That time isn't counted. Were you still at work on Wed 2026-12-16 12:10? For reference, the roster had Wed 2026-12-16 09:00 to 17:00.

    Edits
      This is the first run, so there's nothing to compare with.

    """
}

test "two starts or two ends in a row are separate breaks, and half a break is never paid" {
  punched = "A in 14 09:00, A break 14 10:00, A break 14 10:05, A back 14 10:10, A back 14 10:15"
  expect report_after([("22 12:00", punched)], "", `"paid_breaks_up_to": "0:20"`)
    .contains("  10:00-?, 10:05-10:10 (paid), ?-10:15  ")
}

// The punches are an hour apart.
type Kinds = List<Kind> where it.size <= 8

test "the shifts' rows show every punch, in order and in the place for its kind" (kinds: Kinds) {
  given = rules_with()
  var punches = List<Punch>()
  for hour, kind in kinds {
    punches.push(Punch { id: "{hour}", store: "A", kind, at: moment("14 09:00") + 1h * hour })
  }

  var shown = List<(Kind, Text)>()
  for visit in visits.match_up(shifts.rebuild(punches, 16h), []) {
    row = shift_row(visit, given)
    shown.push((:clock_in, row[1]))
    for each in row[4].split_text(", ") {
      if each == "-" { continue }
      (start, some(end)) = each.cut('-') else panic("that isn't a break")
      expect (start, end) != ("?", "?")
      shown += [(:break_start, start), (:break_end, end)]
    }

    shown.push((:clock_out, row[2]))
  }

  expect shown.filter(((_, time)) => time != "?")
    == punches.map(punch => (punch.kind, given.calendar.show_time(punch.at)))
}

// ## Leaving out earlier weeks

fn three_weeks_since(date: Str, slips: Payslips? = none) -> Text {
  punched = "Northgate in 07 09:00, Northgate out 07 17:00, Mall in 09 09:00, Mall in 14 09:00, "
    + "Mall out 14 17:00, Quay in 17 09:00, Quay out 17 17:00, Mall in 22 09:00"
  rostered = "Northgate 07 09:00 07 17:00 own, Mall 09 09:00 09 17:00 own, "
    + "Mall 14 09:00 14 17:00 own, Quay 17 09:00 17 17:00 own, Mall 22 09:00 22 17:00 own"
  kept = history_after([("28 12:00", punched)], rostered)
  render(kept, rules_with(`"overtime": {"weekly_after": "12:00"}`), slips, date_of(date))
}

test "the report begins with the whole week of the date, and its columns fit what's shown" {
  expect three_weeks_since("2026-12-{each(14..=20)}") == """
    Records as of Mon 2026-12-28 12:00
    Showing the weeks from 2026-12-14

    Expected hours
      Week of     Regular  Overtime  Double time  Total  Before rounding  Before edits  Questions
      2026-12-14    12:00      4:00         0:00  16:00            16:00         16:00          0
      2026-12-21     0:00      0:00         0:00   0:00             0:00          0:00          1

    Shifts
      Date            In     Out    Store  Breaks  Roster
      Mon 2026-12-14  09:00  17:00  Mall   -       09:00-17:00
      Thu 2026-12-17  09:00  17:00  Quay   -       09:00-17:00
      Tue 2026-12-22  09:00  ?      Mall   -       09:00-17:00

    Questions
      - Mall has no clock-out after the clock-in on Tue 2026-12-22 09:00. That time isn't counted. When was it? For reference, the roster had Tue 2026-12-22 09:00 to 17:00.

    Edits
      This is the first run, so there's nothing to compare with.

    """
}

test "a date after all of the records leaves nothing" {
  expect three_weeks_since("2027-01-01") == """
    Records as of Mon 2026-12-28 12:00
    Showing the weeks from 2026-12-28

    Expected hours
      None.

    Shifts
      None.

    Questions
      None.

    Edits
      This is the first run, so there's nothing to compare with.

    """
}

test "the payslips' sections stay whole" {
  slips = payslips.parse(`[{"from": "2026-12-01", "to": "2026-12-15", "regular": "15.5"}]`)
  expect three_weeks_since("2026-12-21", slips) == """
    Records as of Mon 2026-12-28 12:00
    Showing the weeks from 2026-12-21

    Expected hours
      Week of     Regular  Overtime  Double time  Total  Before rounding  Before edits  Questions
      2026-12-21     0:00      0:00         0:00   0:00             0:00          0:00          1

    Hours short
      Period                    Regular  Overtime  Double time  Total
      2026-12-01 to 2026-12-15     0:30      0:00         0:00   0:30
      All periods                  0:30      0:00         0:00   0:30

    Payslip for 2026-12-01 to 2026-12-15
      Day             Regular  Overtime  Double time  Total  Before edits  Questions
      Mon 2026-12-07     8:00      0:00         0:00   8:00          8:00          0
      Wed 2026-12-09     0:00      0:00         0:00   0:00          0:00          1
      Mon 2026-12-14     8:00      0:00         0:00   8:00          8:00          0
      Expected          16:00      0:00         0:00  16:00         16:00          1
      Paid              15:30      0:00         0:00  15:30
      Short              0:30      0:00         0:00   0:30

    Not on any payslip
      Day             Regular  Overtime  Double time  Total  Before edits  Questions
      Thu 2026-12-17     4:00      4:00         0:00   8:00          8:00          0
      Tue 2026-12-22     0:00      0:00         0:00   0:00          0:00          1
      Expected           4:00      4:00         0:00   8:00          8:00          1

    Shifts
      Date            In     Out  Store  Breaks  Roster
      Tue 2026-12-22  09:00  ?    Mall   -       09:00-17:00

    Questions
      - Mall has no clock-out after the clock-in on Tue 2026-12-22 09:00. That time isn't counted. When was it? For reference, the roster had Tue 2026-12-22 09:00 to 17:00.

    Edits
      This is the first run, so there's nothing to compare with.

    """
}

test "the cutoff follows the rules, and a night that reaches it is shown without its question" {
  punched = "Mall in 12 20:00, Mall out 12 23:00, Northgate in 13 05:10, Northgate out 13 06:00, "
    + "Quay in 13 07:00, Quay out 13 12:00, Mall in 14 14:00, Mall out 14 18:00"
  rostered =
    "Mall 12 20:00 12 23:00 own, Northgate 13 05:10 13 06:00 own, " + "Mall 14 14:00 14 18:00 own"
  kept = history_after([("21 17:00", punched)], rostered)
  given = rules_with(`"week_starts_on": "sunday", "day_starts_at": "04:00"`, "America/New_York")
  expect render(kept, given, since: date_of("2026-12-13")) == """
    Records as of Mon 2026-12-21 12:00
    Showing the weeks from 2026-12-13

    Expected hours
      Week of     Regular  Overtime  Double time  Total  Before rounding  Before edits  Questions
      2026-12-13     7:00      0:00         0:00   7:00             7:00          7:00          0

    Shifts
      Date            In     Out    Store  Breaks  Roster
      Sun 2026-12-13  02:00  07:00  Quay   -       -
      Mon 2026-12-14  09:00  13:00  Mall   -       09:00-13:00

    Questions
      None.

    Edits
      This is the first run, so there's nothing to compare with.

    """
}

test "a shift or a question at the cutoff is shown, but not a shift that's rounded up to it" {
  punched = "Mall in 13 18:00, Mall out 13 {each("23:59", "23:59:59.999999")}, Quay in 13 20:00, "
    + "Quay out 14 00:00, Mall in 20 09:05, Mall out 20 13:00"
  rostered = "Mall 13 18:00 13 23:59 own, Quay 13 20:00 14 00:00 own, "
    + "Mall 20 09:05 20 13:00 own, Dock 14 00:00 14 04:00 own"
  kept = history_after([("21 12:00", punched)], rostered)
  given = rules_with(`"rounding": {"minutes": 15}`)
  expect render(kept, given, since: date_of("2026-12-20")) == """
    Records as of Mon 2026-12-21 12:00
    Showing the weeks from 2026-12-14

    Expected hours
      Week of     Regular  Overtime  Double time  Total  Before rounding  Before edits  Questions
      2026-12-14     4:00      0:00         0:00   4:00             3:55          4:00          1

    Shifts
      Date            In     Out    Store  Breaks  Roster
      Sun 2026-12-13  20:00  00:00  Quay   -       20:00-00:00
      Sun 2026-12-20  09:05  13:00  Mall   -       09:05-13:00

    Questions
      - You were rostered at Dock for Mon 2026-12-14 00:00 to 04:00, but it has no punches. Nothing is counted. Did you work it?

    Edits
      This is the first run, so there's nothing to compare with.

    """
}

test "an earlier week's question about hours that were lost after the cutoff is shown" {
  punched = "Mall in 12 09:00, Mall in 13 22:00, Mall break 13 23:50, Mall out 14 06:00"
  rostered = "Mall 12 09:00 12 17:00 own, Mall 13 22:00 14 06:00 own"
  kept = history_after([("20 12:00", punched)], rostered)
  expect render(kept, rules_with(), since: date_of("2026-12-14")) == """
    Records as of Sun 2026-12-20 12:00
    Showing the weeks from 2026-12-14

    Expected hours
      None.

    Shifts
      Date            In     Out    Store  Breaks   Roster
      Sun 2026-12-13  22:00  06:00  Mall   23:50-?  22:00-06:00

    Questions
      - Mall has no break end after the break start on Sun 2026-12-13 23:50 and before the clock-out on Mon 2026-12-14 06:00. That time isn't counted. When was it? For reference, the roster had Sun 2026-12-13 22:00 to Mon 2026-12-14 06:00.

    Edits
      This is the first run, so there's nothing to compare with.

    """
}

test "a question that only the roster takes to the cutoff is shown, without its week or its shift" {
  punched = "Mall in 13 22:00, Mall in 15 09:00, Mall out 15 17:00"
  rostered = "Mall 13 22:00 14 06:00 own, Mall 15 09:00 15 17:00 own, "
    + "Quay 13 20:00 14 00:00 own, Dock 13 19:00 13 23:59 own"
  kept = history_after([("20 12:00", punched)], rostered)
  expect render(kept, rules_with(), since: date_of("2026-12-14")) == """
    Records as of Sun 2026-12-20 12:00
    Showing the weeks from 2026-12-14

    Expected hours
      Week of     Regular  Overtime  Double time  Total  Before rounding  Before edits  Questions
      2026-12-14     8:00      0:00         0:00   8:00             8:00          8:00          0

    Shifts
      Date            In     Out    Store  Breaks  Roster
      Tue 2026-12-15  09:00  17:00  Mall   -       09:00-17:00

    Questions
      - You were rostered at Quay for Sun 2026-12-13 20:00 to Mon 2026-12-14 00:00, but it has no punches. Nothing is counted. Did you work it?
      - Mall has no clock-out after the clock-in on Sun 2026-12-13 22:00. That time isn't counted. When was it? For reference, the roster had Sun 2026-12-13 22:00 to Mon 2026-12-14 06:00.

    Edits
      This is the first run, so there's nothing to compare with.

    """
}

test "what rounding carries past the cutoff is counted, though its shift is left out" {
  punched = "Mall in 13 22:00, Mall out 14 04:03"
  kept = history_after([("20 12:00", punched)], "Mall 13 22:00 14 04:00 own")
  given = rules_with(`"day_starts_at": "04:05", "rounding": {"minutes": 15, "clock_out": "up"}`)
  expect render(kept, given, since: date_of("2026-12-14")) == """
    Records as of Sun 2026-12-20 12:00
    Showing the weeks from 2026-12-14

    Expected hours
      Week of     Regular  Overtime  Double time  Total  Before rounding  Before edits  Questions
      2026-12-14     0:10      0:00         0:00   0:10             0:00          0:10          0

    Shifts
      None.

    Questions
      None.

    Edits
      This is the first run, so there's nothing to compare with.

    """
}

test "a punch that was seen early is asked about, even if its week is left out" {
  punched = "Mall in 14 09:00, Mall out 14 17:00"
  kept = history_after([("14 12:00", punched), ("22 12:00", punched)], "")
  expect render(kept, rules_with(), since: date_of("2026-12-21")) == """
    Records as of Tue 2026-12-22 12:00
    Showing the weeks from 2026-12-21

    Expected hours
      None.

    Shifts
      None.

    Questions
      - Mall has a clock-out on Mon 2026-12-14 17:00, which was already there on Mon 2026-12-14 12:00. Who entered it?

    Edits since the last run, on Mon 2026-12-14 12:00
      None.

    """
}

test "a punch that's still to come in an earlier week is asked about if it's over five minutes off" {
  (now, is_asked) = each(("14 16:54:59", true), ("14 16:55", false))
  kept = history_after([(now, "Mall in 14 09:00, Mall out 14 17:00")], "")
  printed = render(kept, rules_with(), since: date_of("2026-12-21"))
  expect printed.contains("still to come") == is_asked
}

test "earlier weeks' edits and their effects are left out, and so is a section with no others" {
  start = "Mall in 07 09:00, Mall in 08 09:00, Mall out 07"
  runs: List<(Str, Str)> = [
    ("15 12:00", "{start} 17:00, Mall in 14 09:00, Mall out 14 17:00, Mall out 08 17:00"),
    ("16 12:00", "{start} 16:00, Mall in 14 09:00, Mall out 14 17:00, Mall out 08 17:00"),
    ("17 12:00", "{start} 16:00, Mall in 14 09:00, Mall out 14 16:50"),
    ("18 12:00", "{start} 16:00, Mall in 14 09:05, Mall out 14 16:50"),
  ]
  rostered = "Mall 07 09:00 07 17:00 own, Mall 08 09:00 08 17:00 own, Mall 14 09:00 14 17:00 own"
  expect render(history_after(runs, rostered), rules_with(), since: date_of("2026-12-14")) == """
    Records as of Fri 2026-12-18 12:00
    Showing the weeks from 2026-12-14

    Expected hours
      Week of     Regular  Overtime  Double time  Total  Before rounding  Before edits  Questions
      2026-12-14     7:45      0:00         0:00   7:45             7:45          8:00          0

    Shifts
      Date            In     Out    Store  Breaks  Roster
      Mon 2026-12-14  09:05  16:50  Mall   -       09:00-17:00

    Questions
      None.

    Edits since the last run, on Thu 2026-12-17 12:00
      - The clock-in at Mall on Mon 2026-12-14 09:00 was changed to a clock-in at Mall on Mon 2026-12-14 09:05. Is that right?
      - In the week of 2026-12-14, these edits took regular from 7:50 to 7:45.

    Earlier edits, noticed on Thu 2026-12-17 12:00
      - The clock-out at Mall on Mon 2026-12-14 17:00 was changed to a clock-out at Mall on Mon 2026-12-14 16:50. Is that right?
      - In the week of 2026-12-14, these edits took regular from 8:00 to 7:50.

    """
}

test "an edit is shown if any of its times, old or new, reaches the cutoff" {
  before = records_of(
    "Mall in 13 09:00, Mall out 13 13:00, Quay in 15 09:00, Quay out 15 12:00",
    "Mall 13 09:00 13 13:00 own, Quay 15 09:00 15 12:00 own, Mall 08 09:00 08 17:00 own, "
      + "Dock 13 22:00 14 02:00 own",
  )
  after = records_of(
    "Mall in 14 09:00, Mall out 14 13:00, Quay in 12 09:00, Quay out 12 12:00",
    "Mall 14 09:00 14 13:00 own, Quay 12 09:00 12 12:00 own",
  )
  var kept = new_history()
  kept.add_run(moment("16 12:00"), before)
  kept.add_run(moment("17 12:00"), after)
  kept.add_run(moment("18 12:00"), after)
  expect render(kept, rules_with(), since: date_of("2026-12-14")) == """
    Records as of Fri 2026-12-18 12:00
    Showing the weeks from 2026-12-14

    Expected hours
      Week of     Regular  Overtime  Double time  Total  Before rounding  Before edits  Questions
      2026-12-14     4:00      0:00         0:00   4:00             4:00          3:00          0

    Shifts
      Date            In     Out    Store  Breaks  Roster
      Mon 2026-12-14  09:00  13:00  Mall   -       09:00-13:00

    Questions
      None.

    Edits since the last run, on Thu 2026-12-17 12:00
      None.

    Earlier edits, noticed on Thu 2026-12-17 12:00
      - The clock-in at Mall on Sun 2026-12-13 09:00 was changed to a clock-in at Mall on Mon 2026-12-14 09:00. Is that right?
      - The clock-out at Mall on Sun 2026-12-13 13:00 was changed to a clock-out at Mall on Mon 2026-12-14 13:00. Is that right?
      - The clock-in at Quay on Tue 2026-12-15 09:00 was changed to a clock-in at Quay on Sat 2026-12-12 09:00. Is that right?
      - The clock-out at Quay on Tue 2026-12-15 12:00 was changed to a clock-out at Quay on Sat 2026-12-12 12:00. Is that right?
      - Your rostered shift at Mall for Sun 2026-12-13 09:00 to 13:00 was moved to Mall for Mon 2026-12-14 09:00 to 13:00. Did you know?
      - Your rostered shift at Quay for Tue 2026-12-15 09:00 to 12:00 was moved to Quay for Sat 2026-12-12 09:00 to 12:00. Did you know?
      - Your rostered shift at Dock for Sun 2026-12-13 22:00 to Mon 2026-12-14 02:00 was removed. Did you know?
      - In the week of 2026-12-14, these edits took regular from 3:00 to 4:00.

    """
}

fn edits_since(date: Str, kept: History) -> List<Text> {
  lines = render(kept, rules_with(), since: date_of(date)).lines().map(line => copy line)
  copy lines[(lines.find_where(line => line.starts_with("Edits")) else panic("it has no edits"))..]
}

test "an earlier week's punch is reported by the run that finds it edited, and not by the next" {
  edited = records_of("A in 07 09:30, A out 07 17:00, B in 08 09:00", "")
  var kept =
    history_after([("15 12:00", "A in 07 09:00, A out 07 17:00")], "A 07 09:00 07 17:00 own")
  kept.add_run(moment("16 12:00"), edited)
  expect edits_since("2026-12-14", kept) == [
    "Edits since the last run, on Tue 2026-12-15 12:00",
    "  - The clock-in at A on Mon 2026-12-07 09:00 was changed to a clock-in at A on "
      + "Mon 2026-12-07 09:30. Is that right?",
    "  - A clock-in at B on Tue 2026-12-08 09:00 was added afterward. Is it right?",
  ]

  kept.add_run(moment("17 12:00"), records_of("A in 07 09:30, A out 07 17:00", ""))
  expect edits_since("2026-12-14", kept) == [
    "Edits since the last run, on Wed 2026-12-16 12:00",
    "  - The clock-in at B on Tue 2026-12-08 09:00 was removed. Why?",
  ]
}

test "what an edit did to a shown week stays, even if the edit is left out" {
  edited = "A in 13 22:00, A out 14 06:00"
  runs = [("15 12:00", "B in 13 22:00, A out 14 06:00"), ("16 12:00", edited), ("17 12:00", edited)]
  expect edits_since("2026-12-14", history_after(runs, ""))[3..] == [
    "Earlier edits, noticed on Wed 2026-12-16 12:00",
    "  - In the week of 2026-12-14, these edits took regular from 0:00 to 6:00.",
  ]
}

// ## A model of leaving out earlier weeks

// All of the records are in the small hours of Monday the 21st, when a week begins at 04:00. Each
// run finds its own punches and rostered shifts, and the first sees those after 01:00 early.
type SmallHour = Int where 1 <= it <= 5
type FoundPunches = List<(Store, Kind, SmallHour)> where it.size <= 5
type FoundSlots = List<(Store, SmallHour)> where it.size <= 2
type Findings = List<(FoundPunches, FoundSlots)> where 1 <= it.size <= 4

fn history_finding(findings: Findings) -> History {
  monday = HourGrid { start: moment("21 00:00") }
  var kept = new_history()
  for run, (punched, slots) in findings {
    rostered = slots.map(((store, hour)) => "{store} 21 0{hour}:00 21 0{hour + 1}:00 own")
    var found = records_of("", rostered.join(","))
    punches = monday.punches(punched.map(each => GridPunch(each)))
    found.punches = Map.of(punches, punch => (punch.id, punch))
    kept.add_run(moment("{21 + run} 01:00"), found)
  }

  kept
}

fn times_in(text: Str) -> List<Text> {
  words = text.split_in(ascii_set(" -.,")).map(word => copy word)
  words.filter(word => word.size == 5 and word[2] == ':')
}

// Goes by the printed words alone. A shift's last column isn't from its punches.
fn is_kept_in_model(line: Str, lines: [Str]) -> Bool {
  if line.contains("2026-12-14") { return false }

  title = lines[0]
  times = times_in(if lines[1].find_bytes("Roster") is some(end) { line[..end] } else { line })
  if title == "Expected hours" or times.is_empty() { return true }
  if line.ends_with("Who entered it?") { return true }
  if title.starts_with("Edits since") and not line.contains("rostered") { return true }
  times.any(each => each >= "04:00")
}

test "leaving out earlier weeks takes just their lines from the report, and changes no others" (
  findings: Findings,
) {
  kept = history_finding(findings)
  given = rules_with(`"day_starts_at": "04:00", "overtime": {"weekly_after": "1:00"}`)
  plain = render(kept, given)

  var expected: List<Text> = [plain.lines()[0], "Showing the weeks from 2026-12-21"]
  for part in plain.split_text("\n\n")[1..] {
    lines = part.lines()
    var body = lines[1..].filter(line => is_kept_in_model(line, lines)).map(squeezed)
    if body.all(line => line.starts_with("Week of ") or line.starts_with("Date ")) {
      if lines[0].starts_with("Earlier edits") { continue }
      body = ["None."]
    }

    expected += ["", lines[0]]
    expected += body
  }

  expect render(kept, given, since: date_of("2026-12-24")).lines().map(squeezed) == expected
}
