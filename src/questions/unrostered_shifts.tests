// The question about a clocked shift that isn't on the roster.
import /src/helpers { asked, nine_to_five, report_after }

test "extra time on a rostered shift isn't asked about, even if it was given away" {
  expect asked("A in 14 09:00, A out 14 20:00", "{nine_to_five}, A 14 17:00 14 20:00 given")
    .is_empty()
}

test "a shift that isn't on the roster is asked about" {
  expect asked("A in 14 09:00, A out 14 17:00", "A 14 09:00 14 17:00 given") == [
    "Your shift at A from Mon 2026-12-14 09:00 isn't on your roster (given away in a swap). "
      + "It's counted. Does payroll know that you worked it?",
  ]
  expect asked("B in 14 09:00, B out 14 17:00", nine_to_five).size == 2
}

test "an unrostered shift is only asked about if it counts for a minute, alone and after rounding" {
  generous = `"rounding": {"minutes": 15, "clock_in": "down", "clock_out": "up"}`
  for (punched, members, count) in [
    ("B in 14 10:01, B out 14 10:01:59", "", 0),
    ("B in 14 10:01:59, B out 14 10:02", "", 1),
    ("B in 14 10:01, B out 14 10:01:59", generous, 1),
  ] {
    texts = asked("A in 14 09:00, A out 14 17:00, {punched}", nine_to_five, members: members)
    expect texts.count(text => text.contains("isn't on your roster")) == count
  }
}

test "a shift that lacks a punch isn't taken for one that was rostered after its clock-out" {
  expect asked("A in 14 09:00, A back 14 11:00, A out 14 13:00", "A 14 14:00 14 18:00 own") == [
    "A has no break start after the clock-in on Mon 2026-12-14 09:00 and before the break end on "
      + "Mon 2026-12-14 11:00. That time isn't counted. When was it?",
    "Your shift at A from Mon 2026-12-14 09:00 isn't on your roster. It's counted. Does payroll "
      + "know that you worked it?",
    "You were rostered at A for Mon 2026-12-14 14:00 to 18:00, but it has no punches. Nothing is "
      + "counted. Did you work it?",
  ]
}

test "a shift that counts for nothing isn't said to be counted" {
  punched = "Mall break 14 12:00, Mall back 14 12:30, "
    + "Mall out 15 13:00, Mall in 15 13:00, Mall out 15 17:00, "
    + "Mall in 16 09:01, Mall out 16 09:05, Mall break 17 12:00, Mall back 17 12:15"
  members = `"paid_breaks_up_to": "0:20", "rounding": {"minutes": 15}`
  expect report_after([("20 12:00", punched)], "Mall 15 13:00 15 17:00 own", members) == """
    Records as of Sun 2026-12-20 12:00

    Expected hours
      Week of     Regular  Overtime  Double time  Total  Before rounding  Before edits  Questions
      2026-12-14     0:15      0:00         0:00   0:15             0:19          0:15          6

    Shifts
      Date            In     Out    Store  Breaks              Roster
      Mon 2026-12-14  ?      ?      Mall   12:00-12:30         -
      Tue 2026-12-15  13:00  13:00  Mall   -                   -
      Tue 2026-12-15  ?      17:00  Mall   -                   13:00-17:00
      Wed 2026-12-16  09:01  09:05  Mall   -                   -
      Thu 2026-12-17  ?      ?      Mall   12:00-12:15 (paid)  -

    Questions
      - Mall has no clock-in before the break start on Mon 2026-12-14 12:00. That time isn't counted. When was it?
      - Mall has no clock-out after the break end on Mon 2026-12-14 12:30. That time isn't counted. When was it?
      - Mall has no clock-in before the clock-out on Tue 2026-12-15 17:00. That time isn't counted. When was it? For reference, the roster had Tue 2026-12-15 13:00 to 17:00.
      - Mall has no clock-in before the break start on Thu 2026-12-17 12:00. That time isn't counted. When was it?
      - Your shift at Mall from Thu 2026-12-17 12:00 isn't on your roster. It's counted. Does payroll know that you worked it?
      - Mall has no clock-out after the break end on Thu 2026-12-17 12:15. That time isn't counted. When was it?

    Edits
      This is the first run, so there's nothing to compare with.

    """
}
