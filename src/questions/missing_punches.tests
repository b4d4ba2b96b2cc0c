// The question about a punch that a shift lacks.
import /src/helpers { asked, nine_to_five, report_after }

test "a missing punch is asked about, with the roster as no more than a hint" {
  expect asked("A in 14 08:55", nine_to_five) == [
    "A has no clock-out after the clock-in on Mon 2026-12-14 08:55. That time isn't counted. "
      + "When was it? For reference, the roster had Mon 2026-12-14 09:00 to 17:00.",
  ]
  expect asked("A out 14 17:00", "") == [
    "A has no clock-in before the clock-out on Mon 2026-12-14 17:00. That time isn't counted. "
      + "When was it?",
  ]
  expect asked("A in 14 09:00, A break 14 12:00, A out 14 17:00", nine_to_five)[0].starts_with(
    "A has no break end after the break start on Mon 2026-12-14 12:00 and before the clock-out"
  )
}

test "every missing punch has a question, and the questions are in order of time" {
  punched = "A break 14 09:00, A back 14 09:30, A out 15 17:00"
  planned = "{nine_to_five}, B 14 09:15 14 17:00 own"
  expect asked(punched, planned).map(text => text.words().list().first_items(5).join(" ")) == [
    "A has no clock-in before",
    "You were rostered at B",
    "A has no clock-out after",
    "A has no clock-in before",
  ]
}

// Returns what each question asks, without the sentences before it.
fn endings(punched: Str, now: Str, members: Str = "") -> List<Text> {
  asked(punched, nine_to_five, now, members).map(text => {
    copy text.cut('?').0.cut_last('.').1?.trim() else panic("that isn't a question")
  })
}

test "the latest shift may still be going on, until it's older than the longest shift" {
  expect endings("A in 14 09:00", "14 09:00") == ["Were you still at work on Mon 2026-12-14 09:00"]
  expect endings("A in 14 09:00", "15 01:00") == ["Were you still at work on Tue 2026-12-15 01:00"]
  expect endings("A in 14 09:00", "15 01:00:01") == ["When was it"]
  expect endings("A in 14 09:00, B in 14 18:00", "14 19:00")
    == ["When was it", "Were you still at work on Mon 2026-12-14 19:00"]

  // It can be missing an earlier punch too.
  expect endings("A in 14 09:00, A back 14 12:30", "14 13:00")
    == ["When was it", "Were you still at work on Mon 2026-12-14 13:00"]
}

test "the last shift's missing clock-out is asked about, even if the last run was that night" {
  expect report_after([("14 23:30", "Mall in 14 09:00")], "Mall 14 09:00 14 17:00 own") == """
    Records as of Mon 2026-12-14 23:30

    Expected hours
      Week of     Regular  Overtime  Double time  Total  Before rounding  Before edits  Questions
      2026-12-14     0:00      0:00         0:00   0:00             0:00          0:00          1

    Shifts
      Date            In     Out  Store  Breaks  Roster
      Mon 2026-12-14  09:00  ?    Mall   -       09:00-17:00

    Questions
      - Mall has no clock-out after the clock-in on Mon 2026-12-14 09:00. That time isn't counted. Were you still at work on Mon 2026-12-14 23:30? For reference, the roster had Mon 2026-12-14 09:00 to 17:00.

    Edits
      This is the first run, so there's nothing to compare with.

    """
}

test "a shift that's too long to pair says which rule to change" {
  expect asked("A in 14 06:00, A out 14 23:00", "")[0].ends_with("the longest_shift in your rules.")
  expect asked("A in 14 06:00, A in 14 23:00", "")[0].ends_with("When was it?")
  expect asked("A in 14 06:00, B out 14 23:00", "")[0].ends_with("When was it?")
  expect asked("A break 14 06:00, A out 14 23:00", "")[0].ends_with("When was it?")
}

test "a clock-out is missing if it's a minute beyond the longest shift, or still to come" {
  punched = "Mall in 14 06:00, Mall out 14 22:01, Quay in 15 09:00, Quay out 15 17:00"
  expect report_after([("15 12:00", punched)], "Quay 15 09:00 15 17:00 taking") == """
    Records as of Tue 2026-12-15 12:00

    Expected hours
      Week of     Regular  Overtime  Double time  Total  Before rounding  Before edits  Questions
      2026-12-14     0:00      0:00         0:00   0:00             0:00          0:00          4

    Shifts
      Date            In     Out    Store  Breaks  Roster
      Mon 2026-12-14  06:00  ?      Mall   -       -
      Mon 2026-12-14  ?      22:01  Mall   -       -
      Tue 2026-12-15  09:00  ?      Quay   -       09:00-17:00 (a swap to take it isn't approved)

    Questions
      - Mall has no clock-out after the clock-in on Mon 2026-12-14 06:00. That time isn't counted. When was it? The next punch there is beyond the longest_shift in your rules.
      - Mall has no clock-in before the clock-out on Mon 2026-12-14 22:01. That time isn't counted. When was it?
      - Quay has no clock-out after the clock-in on Tue 2026-12-15 09:00. That time isn't counted. Were you still at work on Tue 2026-12-15 12:00? For reference, the roster had Tue 2026-12-15 09:00 to 17:00 (a swap to take it isn't approved).
      - Quay has a clock-out on Tue 2026-12-15 17:00, which is still to come. It isn't counted. Who entered it?

    Edits
      This is the first run, so there's nothing to compare with.

    """
}

test "the rules say how long a shift can be" {
  short = `"longest_shift": "7:59"`
  expect asked("A in 14 09:00, A out 14 17:00", nine_to_five, members: short).size == 2
  expect endings("A in 14 09:00", "14 17:00", short) == ["When was it"]
  expect asked("A in 14 06:00, A out 14 23:00", nine_to_five, members: `"longest_shift": "17:00"`)
    .is_empty()
}
