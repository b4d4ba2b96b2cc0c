import ./helpers { moment, punches_of, roster_of, rules_with }
import ./timesheet

fn asked(punched: Str, rostered: Str, now: Str = "31 00:00") -> List<Text> {
  punches = punches_of(punched)
  planned = roster_of(rostered)
  worked = timesheet.shifts_until(moment(now), punches, rules_with())
  ask(punches, visits.match_up(worked, planned), planned, moment(now), rules_with())
    .map(question => question.text)
}

const monday: Str = "A 14 09:00 14 17:00 own"

test "there's nothing to ask about a shift that was worked as planned" {
  expect asked("A in 14 09:10, A out 14 16:55", monday).is_empty()
}

test "a missing punch is asked about, with the roster as no more than a hint" {
  expect asked("A in 14 08:55", monday) == [
    "A has no clock-out after the clock-in on Mon 2026-12-14 08:55. That time isn't counted. "
      + "When was it? For reference, the roster had Mon 2026-12-14 09:00 to 17:00.",
  ]
  expect asked("A out 14 17:00", "") == [
    "A has no clock-in before the clock-out on Mon 2026-12-14 17:00. That time isn't counted. "
      + "When was it?",
  ]
  expect asked("A in 14 09:00, A break 14 12:00, A out 14 17:00", monday)[0].starts_with(
    "A has no break end after the break start on Mon 2026-12-14 12:00 and before the clock-out"
  )
}

test "a shift that may still be going on isn't missing its clock-out" {
  expect asked("A in 14 09:00", monday, "15 01:00").is_empty()
  expect asked("A in 14 09:00", monday, "15 01:01").size == 1
  expect asked("A in 14 09:00, B in 14 18:00", monday, "14 19:00").size == 1
}

test "a rostered shift with no punches is asked about once it's over, if it's still yours" {
  expect asked("", "A 14 09:00 14 17:00 giving") == [
    "You were rostered at A for Mon 2026-12-14 09:00 to 17:00 (a swap to give it away isn't "
      + "approved), but it has no punches. Nothing is counted. Did you work it?",
  ]
  expect asked("", "A 14 09:00 14 17:00 {each("own", "taken")}").size == 1
  expect asked("", "A 14 09:00 14 17:00 {each("given", "taking")}").is_empty()
  expect asked("", monday, "14 16:59").is_empty()
}

test "a shift that's shorter than the roster's is asked about" {
  expect asked("A in 14 09:10, A out 14 16:54", monday) == [
    "You were rostered at A for Mon 2026-12-14 09:00 to 17:00, but weren't clocked in for 0:16 of "
      + "it. Did you work that time?",
  ]
}

test "a shift that isn't on the roster is asked about" {
  expect asked("A in 14 09:00, A out 14 17:00", "A 14 09:00 14 17:00 given") == [
    "Your shift at A from Mon 2026-12-14 09:00 isn't on your roster (given away in a swap). "
      + "It's counted. Does payroll know that you worked it?",
  ]
  expect asked("B in 14 09:00, B out 14 17:00", monday).size == 2
}

test "being clocked in at two stores at once is asked about" {
  planned = "{monday}, B 14 16:00 14 20:00 own"
  expect asked("A in 14 09:00, A out 14 17:00, B in 14 16:00, B out 14 20:00", planned) == [
    "You were clocked in at both A and B from Mon 2026-12-14 16:00 to 17:00. "
      + "That time is counted once. Where were you?",
  ]
}

test "a punch in the future is asked about" {
  expect asked("A in 14 09:00, A out 14 17:00", monday, "14 12:00") == [
    "A has a clock-out on Mon 2026-12-14 17:00, which is still to come. It isn't counted. "
      + "Who entered it?",
  ]
}

test "a shift that's too long to pair says which rule to change" {
  expect asked("A in 14 06:00, A out 14 23:00", "")[0].ends_with("the longest_shift in your rules.")
  expect asked("A in 14 06:00, A in 14 23:00", "")[0].ends_with("When was it?")
}
