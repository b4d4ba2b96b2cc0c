import ./helpers { history_after, moment, records_of, rules_with }
import ./payslips
import ./report { render }

test "a payslip is set beside the workdays of its period" {
  punched = "Mall in 14 09:00, Mall out 14 18:00, Mall in 15 09:00, Mall out 15 17:00, "
    + "Quay in 16 09:00, Quay out 16 13:00"
  rostered = "Mall 14 09:00 14 18:00 own, Mall 15 09:00 15 17:00 own, Quay 16 09:00 16 13:00 own"
  kept = history_after([("22 12:00", punched)], rostered)
  given = rules_with(`"overtime": {"daily_after": "8:00"}`)
  slips = `[{"from": "2026-12-01", "to": "2026-12-15", "regular": "16.5"}]`
  expect render(kept, given, payslips.parse(slips)) == """
    Records as of Tue 2026-12-22 12:00

    Expected hours
      Week of     Regular  Overtime  Double time  Total  Before rounding  Before edits  Questions
      2026-12-14    20:00      1:00         0:00  21:00            21:00         21:00          0

    Hours short
      Period                    Regular  Overtime  Double time  Total
      2026-12-01 to 2026-12-15    -0:30      1:00         0:00   0:30
      All periods                 -0:30      1:00         0:00   0:30

    Payslip for 2026-12-01 to 2026-12-15
      Day             Regular  Overtime  Double time  Total  Before edits  Questions
      Mon 2026-12-14     8:00      1:00         0:00   9:00          9:00          0
      Tue 2026-12-15     8:00      0:00         0:00   8:00          8:00          0
      Expected          16:00      1:00         0:00  17:00         17:00          0
      Paid              16:30      0:00         0:00  16:30
      Short             -0:30      1:00         0:00   0:30

    Not on any payslip
      Day             Regular  Overtime  Double time  Total  Before edits  Questions
      Wed 2026-12-16     4:00      0:00         0:00   4:00          4:00          0
      Expected           4:00      0:00         0:00   4:00          4:00          0

    Shifts
      Date            In     Out    Store  Breaks  Roster
      Mon 2026-12-14  09:00  18:00  Mall   -       09:00-18:00
      Tue 2026-12-15  09:00  17:00  Mall   -       09:00-17:00
      Wed 2026-12-16  09:00  13:00  Quay   -       09:00-13:00

    Questions
      None.

    Edits
      This is the first run, so there's nothing to compare with.

    """
}

test "overtime goes by the whole week where a period cuts it, and back pay is added in" {
  punched = "Mall in 14 08:00, Mall out 14 20:00, Mall in 15 08:00, Mall out 15 20:00, "
    + "Quay in 16 08:00, Quay out 16 20:00, Quay in 17 08:00, Quay out 17 21:00"
  rostered = "Mall 14 08:00 14 20:00 own, Mall 15 08:00 15 20:00 own, "
    + "Quay 16 08:00 16 20:00 own, Quay 17 08:00 17 21:00 own"
  kept = history_after([("2027-01-05 12:00", punched)], rostered)
  given = rules_with(`"overtime": {"weekly_after": "40:00", "double_time_after": "12:00"}`)
  slips = """
    [
      \{"from": "2026-12-16", "to": "2026-12-31", "regular": "25"},
      \{"from": "2026-12-01", "to": "2026-12-15", "regular": "24:00"},
      \{"from": "2026-12-16", "to": "2026-12-31", "regular": "-4:00", "overtime": "4.00"}
    ]
    """
  expect render(kept, given, payslips.parse(slips)) == """
    Records as of Tue 2027-01-05 12:00

    Expected hours
      Week of     Regular  Overtime  Double time  Total  Before rounding  Before edits  Questions
      2026-12-14    40:00      8:00         1:00  49:00            49:00         49:00          0

    Hours short
      Period                    Regular  Overtime  Double time  Total
      2026-12-01 to 2026-12-15     0:00      0:00         0:00   0:00
      2026-12-16 to 2026-12-31    -5:00      4:00         1:00   0:00
      All periods                 -5:00      4:00         1:00   0:00

    Payslip for 2026-12-01 to 2026-12-15
      Day             Regular  Overtime  Double time  Total  Before edits  Questions
      Mon 2026-12-14    12:00      0:00         0:00  12:00         12:00          0
      Tue 2026-12-15    12:00      0:00         0:00  12:00         12:00          0
      Expected          24:00      0:00         0:00  24:00         24:00          0
      Paid              24:00      0:00         0:00  24:00
      Short              0:00      0:00         0:00   0:00

    Payslip for 2026-12-16 to 2026-12-31
      Day             Regular  Overtime  Double time  Total  Before edits  Questions
      Wed 2026-12-16    12:00      0:00         0:00  12:00         12:00          0
      Thu 2026-12-17     4:00      8:00         1:00  13:00         13:00          0
      Expected          16:00      8:00         1:00  25:00         25:00          0
      Paid              21:00      4:00         0:00  25:00
      Short             -5:00      4:00         1:00   0:00

    Not on any payslip
      None.

    Shifts
      Date            In     Out    Store  Breaks  Roster
      Mon 2026-12-14  08:00  20:00  Mall   -       08:00-20:00
      Tue 2026-12-15  08:00  20:00  Mall   -       08:00-20:00
      Wed 2026-12-16  08:00  20:00  Quay   -       08:00-20:00
      Thu 2026-12-17  08:00  21:00  Quay   -       08:00-21:00

    Questions
      None.

    Edits
      This is the first run, so there's nothing to compare with.

    """
}

test "a night is split between two periods, and one whose last workday is going on isn't over" {
  punched = "Mall in 16 03:00, Mall out 16 13:00"
  rostered = "Mall 16 03:00 16 13:00 own"
  kept = history_after([("18 08:59", punched)], rostered)
  given =
    rules_with(`"day_starts_at": "04:00", "overtime": {"daily_after": "5:00"}`, "America/New_York")
  slips = """
    [
      \{"from": "2026-12-15", "to": "2026-12-15", "regular": "5", "overtime": "5"},
      \{"from": "2026-12-16", "to": "2026-12-16"},
      \{"from": "2026-12-17", "to": "2026-12-17"}
    ]
    """
  expect render(kept, given, payslips.parse(slips)) == """
    Records as of Fri 2026-12-18 03:59

    Expected hours
      Week of     Regular  Overtime  Double time  Total  Before rounding  Before edits  Questions
      2026-12-14     9:00      1:00         0:00  10:00            10:00         10:00          0

    Hours short
      Period                    Regular  Overtime  Double time  Total
      2026-12-15 to 2026-12-15     0:00     -4:00         0:00  -4:00
      2026-12-16 to 2026-12-16     4:00      0:00         0:00   4:00
      2026-12-17 to 2026-12-17     0:00      0:00         0:00   0:00
      All periods                  4:00     -4:00         0:00   0:00

    Payslip for 2026-12-15 to 2026-12-15
      Day             Regular  Overtime  Double time  Total  Before edits  Questions
      Tue 2026-12-15     5:00      1:00         0:00   6:00          6:00          0
      Expected           5:00      1:00         0:00   6:00          6:00          0
      Paid               5:00      5:00         0:00  10:00
      Short              0:00     -4:00         0:00  -4:00

    Payslip for 2026-12-16 to 2026-12-16
      Day             Regular  Overtime  Double time  Total  Before edits  Questions
      Wed 2026-12-16     4:00      0:00         0:00   4:00          4:00          0
      Expected           4:00      0:00         0:00   4:00          4:00          0
      Paid               0:00      0:00         0:00   0:00
      Short              4:00      0:00         0:00   4:00

    Payslip for 2026-12-17 to 2026-12-17 (not over yet)
      Day       Regular  Overtime  Double time  Total  Before edits  Questions
      Expected     0:00      0:00         0:00   0:00          0:00          0
      Paid         0:00      0:00         0:00   0:00
      Short        0:00      0:00         0:00   0:00

    Not on any payslip
      None.

    Shifts
      Date            In     Out    Store  Breaks  Roster
      Tue 2026-12-15  22:00  08:00  Mall   -       22:00-08:00

    Questions
      None.

    Edits
      This is the first run, so there's nothing to compare with.

    """
}

test "workdays before, between and after the periods are on no payslip, and edits show by day" {
  punched = "Mall in 07 09:00, Mall out 07 13:00, Mall in 14 09:00, Mall out 14 18:00, "
    + "Mall in 15 09:00, Quay in 17 09:00, Quay out 17 17:00, Quay in 21 09:00, "
    + "Quay out 21 12:00"
  edited = "Mall in 07 09:00, Mall out 07 13:00, Mall in 14 09:00, Mall out 14 17:50, "
    + "Mall in 15 09:00, Quay in 17 09:00, Quay out 17 17:00"
  rostered = "Mall 07 09:00 07 13:00 own, Mall 14 09:00 14 18:00 own, "
    + "Mall 15 09:00 15 17:00 own, Quay 17 09:00 17 17:00 own"
  kept = history_after([("22 12:00", punched), ("23 12:00", edited)], rostered)
  given = rules_with()
  slips = """
    [
      \{"from": "2026-12-14", "to": "2026-12-16", "regular": "8.83"},
      \{"from": "2026-12-21", "to": "2026-12-22"}
    ]
    """
  expect render(kept, given, payslips.parse(slips)) == """
    Records as of Wed 2026-12-23 12:00

    Expected hours
      Week of     Regular  Overtime  Double time  Total  Before rounding  Before edits  Questions
      2026-12-07     4:00      0:00         0:00   4:00             4:00          4:00          0
      2026-12-14    16:50      0:00         0:00  16:50            16:50         17:00          1
      2026-12-21     0:00      0:00         0:00   0:00             0:00          3:00          0

    Hours short
      Period                    Regular  Overtime  Double time  Total
      2026-12-14 to 2026-12-16     0:00      0:00         0:00   0:00
      2026-12-21 to 2026-12-22     0:00      0:00         0:00   0:00
      All periods                  0:00      0:00         0:00   0:00

    Payslip for 2026-12-14 to 2026-12-16
      Day             Regular  Overtime  Double time  Total  Before edits  Questions
      Mon 2026-12-14     8:50      0:00         0:00   8:50          9:00          0
      Tue 2026-12-15     0:00      0:00         0:00   0:00          0:00          1
      Expected           8:50      0:00         0:00   8:50          9:00          1
      Paid               8:50      0:00         0:00   8:50
      Short              0:00      0:00         0:00   0:00

    Payslip for 2026-12-21 to 2026-12-22
      Day             Regular  Overtime  Double time  Total  Before edits  Questions
      Mon 2026-12-21     0:00      0:00         0:00   0:00          3:00          0
      Expected           0:00      0:00         0:00   0:00          3:00          0
      Paid               0:00      0:00         0:00   0:00
      Short              0:00      0:00         0:00   0:00

    Not on any payslip
      Day             Regular  Overtime  Double time  Total  Before edits  Questions
      Mon 2026-12-07     4:00      0:00         0:00   4:00          4:00          0
      Thu 2026-12-17     8:00      0:00         0:00   8:00          8:00          0
      Expected          12:00      0:00         0:00  12:00         12:00          0

    Shifts
      Date            In     Out    Store  Breaks  Roster
      Mon 2026-12-07  09:00  13:00  Mall   -       09:00-13:00
      Mon 2026-12-14  09:00  17:50  Mall   -       09:00-18:00
      Tue 2026-12-15  09:00  ?      Mall   -       09:00-17:00
      Thu 2026-12-17  09:00  17:00  Quay   -       09:00-17:00

    Questions
      - Mall has no clock-out after the clock-in on Tue 2026-12-15 09:00. That time isn't counted. When was it? For reference, the roster had Tue 2026-12-15 09:00 to 17:00.

    Edits since the last run, on Tue 2026-12-22 12:00
      - The clock-out at Mall on Mon 2026-12-14 18:00 was changed to a clock-out at Mall on Mon 2026-12-14 17:50. Is that right?
      - The clock-in at Quay on Mon 2026-12-21 09:00 was removed. Why?
      - The clock-out at Quay on Mon 2026-12-21 12:00 was removed. Why?
      - In the week of 2026-12-14, these edits took regular from 17:00 to 16:50.
      - In the week of 2026-12-21, these edits took regular from 3:00 to 0:00.

    """
}

test "the week and the workday both have every run's edits undone" {
  own = "Mall 14 09:00 14 17:00 own"
  var kept = history_after([("14 19:00", "Mall in 14 09:00, Mall out 14 18:00")], own)
  kept.add_run(moment("15 12:00"), records_of("Mall in 14 09:00, Mall out 14 17:30", own))
  with_break = "Mall in 14 09:00, Mall out 14 17:00, Mall break 14 12:00, Mall back 14 12:30:05"
  kept.add_run(moment("21 12:00"), records_of(with_break, "Mall 14 09:00 14 17:00 given"))
  given = rules_with(`"overtime": {"daily_after": "8:00"}`)
  slips = `[{"from": "2026-12-14", "to": "2026-12-20", "regular": "7"}]`
  expect render(kept, given, payslips.parse(slips)) == """
    Records as of Mon 2026-12-21 12:00

    Expected hours
      Week of     Regular  Overtime  Double time  Total  Before rounding  Before edits  Questions
      2026-12-14     7:30      0:00         0:00   7:30             7:30          9:00          1

    Hours short
      Period                    Regular  Overtime  Double time  Total
      2026-12-14 to 2026-12-20     0:30      0:00         0:00   0:30
      All periods                  0:30      0:00         0:00   0:30

    Payslip for 2026-12-14 to 2026-12-20
      Day             Regular  Overtime  Double time  Total  Before edits  Questions
      Mon 2026-12-14     7:30      0:00         0:00   7:30          9:00          1
      Expected           7:30      0:00         0:00   7:30          9:00          1
      Paid               7:00      0:00         0:00   7:00
      Short              0:30      0:00         0:00   0:30

    Not on any payslip
      None.

    Shifts
      Date            In     Out    Store  Breaks       Roster
      Mon 2026-12-14  09:00  17:00  Mall   12:00-12:30  09:00-17:00 (given away in a swap)

    Questions
      - Your shift at Mall from Mon 2026-12-14 09:00 isn't on your roster (given away in a swap). It's counted. Does payroll know that you worked it?

    Edits since the last run, on Tue 2026-12-15 12:00
      - The clock-out at Mall on Mon 2026-12-14 17:30 was changed to a clock-out at Mall on Mon 2026-12-14 17:00. Is that right?
      - A break start at Mall on Mon 2026-12-14 12:00 was added afterward. Is it right?
      - A break end at Mall on Mon 2026-12-14 12:30 and 5 s was added afterward. Is it right?
      - Your rostered shift at Mall for Mon 2026-12-14 09:00 to 17:00 is no longer yours (given away in a swap). Did you know?
      - In the week of 2026-12-14, these edits took regular from 8:00 to 7:30 and overtime from 0:30 to 0:00.

    Earlier edits, noticed on Tue 2026-12-15 12:00
      - The clock-out at Mall on Mon 2026-12-14 18:00 was changed to a clock-out at Mall on Mon 2026-12-14 17:30. Is that right?
      - In the week of 2026-12-14, these edits took overtime from 1:00 to 0:30.

    """
}

test "each figure goes to the nearest minute, and a period is over as its last workday ends" {
  punched = "Mall in 14 08:53, Mall out 14 16:20"
  rostered = "Mall 14 08:53 14 16:20 own"
  kept = history_after([("21 00:00", punched)], rostered)
  given = rules_with(`"rounding": {"minutes": 10}`)
  slips = """
    [
      \{"from": "2026-12-14", "to": "2026-12-20",
        "regular": "7.33", "overtime": "0.025", "double_time": "-0.025"},
      \{"from": "2026-12-14", "to": "2026-12-20", "regular": "0.0083", "overtime": "0.025"},
      \{"from": "2026-12-07", "to": "2026-12-13", "regular": "3:05"}
    ]
    """
  expect render(kept, given, payslips.parse(slips)) == """
    Records as of Mon 2026-12-21 00:00

    Expected hours
      Week of     Regular  Overtime  Double time  Total  Before rounding  Before edits  Questions
      2026-12-14     7:30      0:00         0:00   7:30             7:27          7:30          0

    Hours short
      Period                    Regular  Overtime  Double time  Total
      2026-12-07 to 2026-12-13    -3:05      0:00         0:00  -3:05
      2026-12-14 to 2026-12-20     0:10     -0:04         0:02   0:08
      All periods                 -2:55     -0:04         0:02  -2:57

    Payslip for 2026-12-07 to 2026-12-13
      Day       Regular  Overtime  Double time  Total  Before edits  Questions
      Expected     0:00      0:00         0:00   0:00          0:00          0
      Paid         3:05      0:00         0:00   3:05
      Short       -3:05      0:00         0:00  -3:05

    Payslip for 2026-12-14 to 2026-12-20
      Day             Regular  Overtime  Double time  Total  Before edits  Questions
      Mon 2026-12-14     7:30      0:00         0:00   7:30          7:30          0
      Expected           7:30      0:00         0:00   7:30          7:30          0
      Paid               7:20      0:04        -0:02   7:22
      Short              0:10     -0:04         0:02   0:08

    Not on any payslip
      None.

    Shifts
      Date            In     Out    Store  Breaks  Roster
      Mon 2026-12-14  08:53  16:20  Mall   -       08:53-16:20

    Questions
      None.

    Edits
      This is the first run, so there's nothing to compare with.

    """
}

test "with an empty list, every workday is on no payslip" {
  punched = "Mall in 14 09:00, Mall out 14 18:00, Mall in 15 09:00, Mall out 15 17:00, "
    + "Quay in 16 09:00, Quay out 16 13:00"
  rostered = "Mall 14 09:00 14 18:00 own, Mall 15 09:00 15 17:00 own, Quay 16 09:00 16 13:00 own"
  kept = history_after([("22 12:00", punched)], rostered)
  given = rules_with(`"overtime": {"daily_after": "8:00"}`)
  slips = `[]`
  expect render(kept, given, payslips.parse(slips)) == """
    Records as of Tue 2026-12-22 12:00

    Expected hours
      Week of     Regular  Overtime  Double time  Total  Before rounding  Before edits  Questions
      2026-12-14    20:00      1:00         0:00  21:00            21:00         21:00          0

    Not on any payslip
      Day             Regular  Overtime  Double time  Total  Before edits  Questions
      Mon 2026-12-14     8:00      1:00         0:00   9:00          9:00          0
      Tue 2026-12-15     8:00      0:00         0:00   8:00          8:00          0
      Wed 2026-12-16     4:00      0:00         0:00   4:00          4:00          0
      Expected          20:00      1:00         0:00  21:00         21:00          0

    Shifts
      Date            In     Out    Store  Breaks  Roster
      Mon 2026-12-14  09:00  18:00  Mall   -       09:00-18:00
      Tue 2026-12-15  09:00  17:00  Mall   -       09:00-17:00
      Wed 2026-12-16  09:00  13:00  Quay   -       09:00-13:00

    Questions
      None.

    Edits
      This is the first run, so there's nothing to compare with.

    """
}

test "a period can have every date that there is" {
  kept = history_after([("22 12:00", "A in 14 09:00, A out 14 10:00")], "")
  given = rules_with(`"day_starts_at": "23:59"`, each("Pacific/Kiritimati", "Etc/GMT+12"))
  printed = render(kept, given, payslips.parse(`[{"from": "0000-01-01", "to": "9999-12-31"}]`))
  expect printed.contains("\n  0000-01-01 to 9999-12-31     1:00      0:00         0:00   1:00\n")
  expect printed.contains("\nPayslip for 0000-01-01 to 9999-12-31 (not over yet)\n")
}
