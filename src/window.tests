// Cases of what --since leaves out. window_model.tests tries it on drawn records.
import ./helpers { date_of, history_after, moment, new_history, records_of, rules_with }
import ./history { History }
import ./payslips { Payslips }
import ./report { render }

fn three_weeks_since(date: Str, slips: Payslips? = none) -> Text {
  punched = "Northgate in 07 09:00, Northgate out 07 17:00, Mall in 09 09:00, Mall in 14 09:00, "
    + "Mall out 14 17:00, Quay in 17 09:00, Quay out 17 17:00, Mall in 22 09:00"
  rostered = "Northgate 07 09:00 07 17:00 own, Mall 09 09:00 09 17:00 own, "
    + "Mall 14 09:00 14 17:00 own, Quay 17 09:00 17 17:00 own, Mall 22 09:00 22 17:00 own"
  kept = history_after([("28 12:00", punched)], rostered)
  render(kept, rules_with(`"overtime": {"weekly_after": "12:00"}`), slips, date_of(date))
}

test "the report begins with the whole week of the date, and its columns fit what's shown" {
  expect three_weeks_since("2026-12-{each(14..=20)}") == """
    Records as of Mon 2026-12-28 12:00
    Showing the weeks from 2026-12-14

    Expected hours
      Week of     Regular  Overtime  Double time  Total  Before rounding  Before edits  Questions
      2026-12-14    12:00      4:00         0:00  16:00            16:00         16:00          0
      2026-12-21     0:00      0:00         0:00   0:00             0:00          0:00          1

    Shifts
      Date            In     Out    Store  Breaks  Roster
      Mon 2026-12-14  09:00  17:00  Mall   -       09:00-17:00
      Thu 2026-12-17  09:00  17:00  Quay   -       09:00-17:00
      Tue 2026-12-22  09:00  ?      Mall   -       09:00-17:00

    Questions
      - Mall has no clock-out after the clock-in on Tue 2026-12-22 09:00. That time isn't counted. When was it? For reference, the roster had Tue 2026-12-22 09:00 to 17:00.

    Edits
      This is the first run, so there's nothing to compare with.

    """
}

test "a date after all of the records leaves nothing" {
  expect three_weeks_since("2027-01-01") == """
    Records as of Mon 2026-12-28 12:00
    Showing the weeks from 2026-12-28

    Expected hours
      None.

    Shifts
      None.

    Questions
      None.

    Edits
      This is the first run, so there's nothing to compare with.

    """
}

test "the payslips' sections stay whole" {
  slips = payslips.parse(`[{"from": "2026-12-01", "to": "2026-12-15", "regular": "15.5"}]`)
  expect three_weeks_since("2026-12-21", slips) == """
    Records as of Mon 2026-12-28 12:00
    Showing the weeks from 2026-12-21

    Expected hours
      Week of     Regular  Overtime  Double time  Total  Before rounding  Before edits  Questions
      2026-12-21     0:00      0:00         0:00   0:00             0:00          0:00          1

    Hours short
      Period                    Regular  Overtime  Double time  Total
      2026-12-01 to 2026-12-15     0:30      0:00         0:00   0:30
      All periods                  0:30      0:00         0:00   0:30

    Payslip for 2026-12-01 to 2026-12-15
      Day             Regular  Overtime  Double time  Total  Before edits  Questions
      Mon 2026-12-07     8:00      0:00         0:00   8:00          8:00          0
      Wed 2026-12-09     0:00      0:00         0:00   0:00          0:00          1
      Mon 2026-12-14     8:00      0:00         0:00   8:00          8:00          0
      Expected          16:00      0:00         0:00  16:00         16:00          1
      Paid              15:30      0:00         0:00  15:30
      Short              0:30      0:00         0:00   0:30

    Not on any payslip
      Day             Regular  Overtime  Double time  Total  Before edits  Questions
      Thu 2026-12-17     4:00      4:00         0:00   8:00          8:00          0
      Tue 2026-12-22     0:00      0:00         0:00   0:00          0:00          1
      Expected           4:00      4:00         0:00   8:00          8:00          1

    Shifts
      Date            In     Out  Store  Breaks  Roster
      Tue 2026-12-22  09:00  ?    Mall   -       09:00-17:00

    Questions
      - Mall has no clock-out after the clock-in on Tue 2026-12-22 09:00. That time isn't counted. When was it? For reference, the roster had Tue 2026-12-22 09:00 to 17:00.

    Edits
      This is the first run, so there's nothing to compare with.

    """
}

test "the cutoff follows the rules, and a night that reaches it is shown without its question" {
  punched = "Mall in 12 20:00, Mall out 12 23:00, Northgate in 13 05:10, Northgate out 13 06:00, "
    + "Quay in 13 07:00, Quay out 13 12:00, Mall in 14 14:00, Mall out 14 18:00"
  rostered =
    "Mall 12 20:00 12 23:00 own, Northgate 13 05:10 13 06:00 own, " + "Mall 14 14:00 14 18:00 own"
  kept = history_after([("21 17:00", punched)], rostered)
  given = rules_with(`"week_starts_on": "sunday", "day_starts_at": "04:00"`, "America/New_York")
  expect render(kept, given, since: date_of("2026-12-13")) == """
    Records as of Mon 2026-12-21 12:00
    Showing the weeks from 2026-12-13

    Expected hours
      Week of     Regular  Overtime  Double time  Total  Before rounding  Before edits  Questions
      2026-12-13     7:00      0:00         0:00   7:00             7:00          7:00          0

    Shifts
      Date            In     Out    Store  Breaks  Roster
      Sun 2026-12-13  02:00  07:00  Quay   -       -
      Mon 2026-12-14  09:00  13:00  Mall   -       09:00-13:00

    Questions
      None.

    Edits
      This is the first run, so there's nothing to compare with.

    """
}

test "a shift or a question at the cutoff is shown, but not a shift that's rounded up to it" {
  punched = "Mall in 13 18:00, Mall out 13 {each("23:59", "23:59:59.999999")}, Quay in 13 20:00, "
    + "Quay out 14 00:00, Mall in 20 09:05, Mall out 20 13:00"
  rostered = "Mall 13 18:00 13 23:59 own, Quay 13 20:00 14 00:00 own, "
    + "Mall 20 09:05 20 13:00 own, Dock 14 00:00 14 04:00 own"
  kept = history_after([("21 12:00", punched)], rostered)
  given = rules_with(`"rounding": {"minutes": 15}`)
  expect render(kept, given, since: date_of("2026-12-20")) == """
    Records as of Mon 2026-12-21 12:00
    Showing the weeks from 2026-12-14

    Expected hours
      Week of     Regular  Overtime  Double time  Total  Before rounding  Before edits  Questions
      2026-12-14     4:00      0:00         0:00   4:00             3:55          4:00          1

    Shifts
      Date            In     Out    Store  Breaks  Roster
      Sun 2026-12-13  20:00  00:00  Quay   -       20:00-00:00
      Sun 2026-12-20  09:05  13:00  Mall   -       09:05-13:00

    Questions
      - You were rostered at Dock for Mon 2026-12-14 00:00 to 04:00, but it has no punches. Nothing is counted. Did you work it?

    Edits
      This is the first run, so there's nothing to compare with.

    """
}

test "an earlier week's question about hours that were lost after the cutoff is shown" {
  punched = "Mall in 12 09:00, Mall in 13 22:00, Mall break 13 23:50, Mall out 14 06:00"
  rostered = "Mall 12 09:00 12 17:00 own, Mall 13 22:00 14 06:00 own"
  kept = history_after([("20 12:00", punched)], rostered)
  expect render(kept, rules_with(), since: date_of("2026-12-14")) == """
    Records as of Sun 2026-12-20 12:00
    Showing the weeks from 2026-12-14

    Expected hours
      None.

    Shifts
      Date            In     Out    Store  Breaks   Roster
      Sun 2026-12-13  22:00  06:00  Mall   23:50-?  22:00-06:00

    Questions
      - Mall has no break end after the break start on Sun 2026-12-13 23:50 and before the clock-out on Mon 2026-12-14 06:00. That time isn't counted. When was it? For reference, the roster had Sun 2026-12-13 22:00 to Mon 2026-12-14 06:00.

    Edits
      This is the first run, so there's nothing to compare with.

    """
}

test "a question that only the roster takes to the cutoff is shown, without its week or its shift" {
  punched = "Mall in 13 22:00, Mall in 15 09:00, Mall out 15 17:00"
  rostered = "Mall 13 22:00 14 06:00 own, Mall 15 09:00 15 17:00 own, "
    + "Quay 13 20:00 14 00:00 own, Dock 13 19:00 13 23:59 own"
  kept = history_after([("20 12:00", punched)], rostered)
  expect render(kept, rules_with(), since: date_of("2026-12-14")) == """
    Records as of Sun 2026-12-20 12:00
    Showing the weeks from 2026-12-14

    Expected hours
      Week of     Regular  Overtime  Double time  Total  Before rounding  Before edits  Questions
      2026-12-14     8:00      0:00         0:00   8:00             8:00          8:00          0

    Shifts
      Date            In     Out    Store  Breaks  Roster
      Tue 2026-12-15  09:00  17:00  Mall   -       09:00-17:00

    Questions
      - You were rostered at Quay for Sun 2026-12-13 20:00 to Mon 2026-12-14 00:00, but it has no punches. Nothing is counted. Did you work it?
      - Mall has no clock-out after the clock-in on Sun 2026-12-13 22:00. That time isn't counted. When was it? For reference, the roster had Sun 2026-12-13 22:00 to Mon 2026-12-14 06:00.

    Edits
      This is the first run, so there's nothing to compare with.

    """
}

test "what rounding carries past the cutoff is counted, though its shift is left out" {
  punched = "Mall in 13 22:00, Mall out 14 04:03"
  kept = history_after([("20 12:00", punched)], "Mall 13 22:00 14 04:00 own")
  given = rules_with(`"day_starts_at": "04:05", "rounding": {"minutes": 15, "clock_out": "up"}`)
  expect render(kept, given, since: date_of("2026-12-14")) == """
    Records as of Sun 2026-12-20 12:00
    Showing the weeks from 2026-12-14

    Expected hours
      Week of     Regular  Overtime  Double time  Total  Before rounding  Before edits  Questions
      2026-12-14     0:10      0:00         0:00   0:10             0:00          0:10          0

    Shifts
      None.

    Questions
      None.

    Edits
      This is the first run, so there's nothing to compare with.

    """
}

test "a punch that was seen early is asked about, even if its week is left out" {
  punched = "Mall in 14 09:00, Mall out 14 17:00"
  kept = history_after([("14 12:00", punched), ("22 12:00", punched)], "")
  expect render(kept, rules_with(), since: date_of("2026-12-21")) == """
    Records as of Tue 2026-12-22 12:00
    Showing the weeks from 2026-12-21

    Expected hours
      None.

    Shifts
      None.

    Questions
      - Mall has a clock-out on Mon 2026-12-14 17:00, which was already there on Mon 2026-12-14 12:00. Who entered it?

    Edits since the last run, on Mon 2026-12-14 12:00
      None.

    """
}

test "a settled week's early punch and new edit to a punch are shown, but not its edit to the roster" {
  punched = "Mall in 14 09:00, Mall out 14 17:00"
  var kept = history_after([("14 12:00", punched)], "Mall 14 09:00 14 17:00 own")
  kept.add_run(moment("22 12:00"), records_of("Mall in 14 10:00, Mall out 14 17:00", ""))
  expect render(kept, rules_with(), since: date_of("2026-12-21")) == """
    Records as of Tue 2026-12-22 12:00
    Showing the weeks from 2026-12-21

    Expected hours
      None.

    Shifts
      None.

    Questions
      - Mall has a clock-out on Mon 2026-12-14 17:00, which was already there on Mon 2026-12-14 12:00. Who entered it?

    Edits since the last run, on Mon 2026-12-14 12:00
      - The clock-in at Mall on Mon 2026-12-14 09:00 was changed to a clock-in at Mall on Mon 2026-12-14 10:00. Is that right?

    """
}

test "a punch that's still to come in an earlier week is asked about if it's over five minutes off" {
  (now, is_asked) = each(("14 16:54:59", true), ("14 16:55", false))
  kept = history_after([(now, "Mall in 14 09:00, Mall out 14 17:00")], "")
  printed = render(kept, rules_with(), since: date_of("2026-12-21"))
  expect printed.contains("still to come") == is_asked
}

test "earlier weeks' edits and their effects are left out, and so is a section with no others" {
  start = "Mall in 07 09:00, Mall in 08 09:00, Mall out 07"
  runs: List<(Str, Str)> = [
    ("15 12:00", "{start} 17:00, Mall in 14 09:00, Mall out 14 17:00, Mall out 08 17:00"),
    ("16 12:00", "{start} 16:00, Mall in 14 09:00, Mall out 14 17:00, Mall out 08 17:00"),
    ("17 12:00", "{start} 16:00, Mall in 14 09:00, Mall out 14 16:50"),
    ("18 12:00", "{start} 16:00, Mall in 14 09:05, Mall out 14 16:50"),
  ]
  rostered = "Mall 07 09:00 07 17:00 own, Mall 08 09:00 08 17:00 own, Mall 14 09:00 14 17:00 own"
  expect render(history_after(runs, rostered), rules_with(), since: date_of("2026-12-14")) == """
    Records as of Fri 2026-12-18 12:00
    Showing the weeks from 2026-12-14

    Expected hours
      Week of     Regular  Overtime  Double time  Total  Before rounding  Before edits  Questions
      2026-12-14     7:45      0:00         0:00   7:45             7:45          8:00          0

    Shifts
      Date            In     Out    Store  Breaks  Roster
      Mon 2026-12-14  09:05  16:50  Mall   -       09:00-17:00

    Questions
      None.

    Edits since the last run, on Thu 2026-12-17 12:00
      - The clock-in at Mall on Mon 2026-12-14 09:00 was changed to a clock-in at Mall on Mon 2026-12-14 09:05. Is that right?
      - In the week of 2026-12-14, these edits took regular from 7:50 to 7:45.

    Earlier edits, noticed on Thu 2026-12-17 12:00
      - The clock-out at Mall on Mon 2026-12-14 17:00 was changed to a clock-out at Mall on Mon 2026-12-14 16:50. Is that right?
      - In the week of 2026-12-14, these edits took regular from 8:00 to 7:50.

    """
}

test "an edit is shown if any of its times, old or new, reaches the cutoff" {
  before = records_of(
    "Mall in 13 09:00, Mall out 13 13:00, Quay in 15 09:00, Quay out 15 12:00",
    "Mall 13 09:00 13 13:00 own, Quay 15 09:00 15 12:00 own, Mall 08 09:00 08 17:00 own, "
      + "Dock 13 22:00 14 02:00 own",
  )
  after = records_of(
    "Mall in 14 09:00, Mall out 14 13:00, Quay in 12 09:00, Quay out 12 12:00",
    "Mall 14 09:00 14 13:00 own, Quay 12 09:00 12 12:00 own",
  )
  var kept = new_history()
  kept.add_run(moment("16 12:00"), before)
  kept.add_run(moment("17 12:00"), after)
  kept.add_run(moment("18 12:00"), after)
  expect render(kept, rules_with(), since: date_of("2026-12-14")) == """
    Records as of Fri 2026-12-18 12:00
    Showing the weeks from 2026-12-14

    Expected hours
      Week of     Regular  Overtime  Double time  Total  Before rounding  Before edits  Questions
      2026-12-14     4:00      0:00         0:00   4:00             4:00          3:00          0

    Shifts
      Date            In     Out    Store  Breaks  Roster
      Mon 2026-12-14  09:00  13:00  Mall   -       09:00-13:00

    Questions
      None.

    Edits since the last run, on Thu 2026-12-17 12:00
      None.

    Earlier edits, noticed on Thu 2026-12-17 12:00
      - The clock-in at Mall on Sun 2026-12-13 09:00 was changed to a clock-in at Mall on Mon 2026-12-14 09:00. Is that right?
      - The clock-out at Mall on Sun 2026-12-13 13:00 was changed to a clock-out at Mall on Mon 2026-12-14 13:00. Is that right?
      - The clock-in at Quay on Tue 2026-12-15 09:00 was changed to a clock-in at Quay on Sat 2026-12-12 09:00. Is that right?
      - The clock-out at Quay on Tue 2026-12-15 12:00 was changed to a clock-out at Quay on Sat 2026-12-12 12:00. Is that right?
      - Your rostered shift at Mall for Sun 2026-12-13 09:00 to 13:00 was moved to Mall for Mon 2026-12-14 09:00 to 13:00. Did you know?
      - Your rostered shift at Quay for Tue 2026-12-15 09:00 to 12:00 was moved to Quay for Sat 2026-12-12 09:00 to 12:00. Did you know?
      - Your rostered shift at Dock for Sun 2026-12-13 22:00 to Mon 2026-12-14 02:00 was removed. Did you know?
      - In the week of 2026-12-14, these edits took regular from 3:00 to 4:00.

    """
}

fn edits_since(date: Str, kept: History) -> List<Text> {
  lines = render(kept, rules_with(), since: date_of(date)).lines().map(line => copy line)
  copy lines[(lines.find_where(line => line.starts_with("Edits")) else panic("it has no edits"))..]
}

test "an earlier week's punch is reported by the run that finds it edited, and not by the next" {
  edited = records_of("A in 07 09:30, A out 07 17:00, B in 08 09:00", "")
  var kept =
    history_after([("15 12:00", "A in 07 09:00, A out 07 17:00")], "A 07 09:00 07 17:00 own")
  kept.add_run(moment("16 12:00"), edited)
  expect edits_since("2026-12-14", kept) == [
    "Edits since the last run, on Tue 2026-12-15 12:00",
    "  - The clock-in at A on Mon 2026-12-07 09:00 was changed to a clock-in at A on "
      + "Mon 2026-12-07 09:30. Is that right?",
    "  - A clock-in at B on Tue 2026-12-08 09:00 was added afterward. Is it right?",
  ]

  kept.add_run(moment("17 12:00"), records_of("A in 07 09:30, A out 07 17:00", ""))
  expect edits_since("2026-12-14", kept) == [
    "Edits since the last run, on Wed 2026-12-16 12:00",
    "  - The clock-in at B on Tue 2026-12-08 09:00 was removed. Why?",
  ]
}

test "what an edit did to a shown week stays, even if the edit is left out" {
  edited = "A in 13 22:00, A out 14 06:00"
  runs = [("15 12:00", "B in 13 22:00, A out 14 06:00"), ("16 12:00", edited), ("17 12:00", edited)]
  expect edits_since("2026-12-14", history_after(runs, ""))[3..] == [
    "Earlier edits, noticed on Wed 2026-12-16 12:00",
    "  - In the week of 2026-12-14, these edits took regular from 0:00 to 6:00.",
  ]
}
