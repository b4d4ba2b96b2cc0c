// The order of the questions, and the one about overlaps. Each other kind has a file in questions/.
import ./helpers {
  SeveralHours, asked, from_midnight, nine_to_five, punches_of, report_after, rules_with,
}

test "there's nothing to ask about a shift that was worked as planned" {
  expect asked("A in 14 09:10, A out 14 16:55", nine_to_five).is_empty()
}

test "at one time, the other questions come first, then a break, time off and an early punch" {
  punched = "A in 14 12:00, A out 14 17:00, B break 14 12:00, B back 14 15:00, B out 14 16:00"
  rostered = "A 14 09:00 14 12:00 own, A 14 17:00 14 20:00 own, C 14 12:00 14 13:00 own"
  printed = report_after([("14 11:00", "A in 14 12:00"), ("22 12:00", punched)], rostered)
  at_noon = printed.lines().filter(line => line.contains("2026-12-14 12:00"))
  expect at_noon.map(line => line.words().list()[1..5].join(" ")) == [
    "Your shift at A",
    "B has no clock-in",
    "Your shift at B",
    "You were rostered at",
    "Your break at B",
    "You were clocked in",
    "A has a clock-in",
  ]
}

test "at one time, an overlap comes first, then each shift's questions, and then the roster's" {
  punched = "Mall in 14 12:00, Mall out 14 17:00, Quay break 14 12:00, Quay back 14 15:00, "
    + "Quay out 14 16:00, Dock in 14 11:30, Dock out 14 12:30"
  rostered = "Mall 14 09:00 14 12:00 own, Mall 14 17:00 14 20:00 own, Dock 14 12:00 14 13:00 own"
  expect report_after([("14 11:00", "Mall in 14 12:00"), ("20 12:00", punched)], rostered) == """
    Records as of Sun 2026-12-20 12:00

    Expected hours
      Week of     Regular  Overtime  Double time  Total  Before rounding  Before edits  Questions
      2026-12-14     5:30      0:00         0:00   5:30             5:30          5:30         11

    Shifts
      Date            In     Out    Store  Breaks       Roster
      Mon 2026-12-14  11:30  12:30  Dock   -            12:00-13:00
      Mon 2026-12-14  12:00  17:00  Mall   -            -
      Mon 2026-12-14  ?      16:00  Quay   12:00-15:00  -

    Questions
      - You were rostered at Mall for Mon 2026-12-14 09:00 to 12:00, but it has no punches. Nothing is counted. Did you work it?
      - You were clocked in at both Dock and Mall from Mon 2026-12-14 12:00 to 12:30. That time is counted once. Where were you?
      - Your shift at Mall from Mon 2026-12-14 12:00 isn't on your roster. It's counted. Does payroll know that you worked it?
      - Quay has no clock-in before the break start on Mon 2026-12-14 12:00. That time isn't counted. When was it?
      - Your shift at Quay from Mon 2026-12-14 12:00 isn't on your roster. It's counted. Does payroll know that you worked it?
      - You were rostered at Dock for Mon 2026-12-14 12:00 to 13:00, but weren't clocked in for 0:30 of it. Did you work that time?
      - Your break at Quay from Mon 2026-12-14 12:00 to 15:00 lasted 3:00. It's unpaid. Are punches missing?
      - You were clocked in at Mall from Mon 2026-12-14 12:00 to 17:00, between two rostered shifts. It's counted. Are punches missing?
      - Mall has a clock-in on Mon 2026-12-14 12:00, which was already there on Mon 2026-12-14 11:00. Who entered it?
      - You were clocked in at both Mall and Quay from Mon 2026-12-14 15:00 to 16:00. That time is counted once. Where were you?
      - You were rostered at Mall for Mon 2026-12-14 17:00 to 20:00, but it has no punches. Nothing is counted. Did you work it?

    Edits since the last run, on Mon 2026-12-14 11:00
      None.

    """
}

// ## Being clocked in at two stores at once

test "being clocked in at two stores at once is asked about" {
  planned = "{nine_to_five}, B 14 16:00 14 20:00 own"
  expect asked("A in 14 09:00, A out 14 17:00, B in 14 16:00, B out 14 20:00", planned) == [
    "You were clocked in at both A and B from Mon 2026-12-14 16:00 to 17:00. "
      + "That time is counted once. Where were you?",
  ]
}

fn overlaps(punches: [Punch]) -> List<Question> {
  stretches = shifts.rebuild(punches, 16h).flat_map(shift => shift.stretches())
  about_overlaps(stretches, rules_with().calendar)
}

test "a long shift is asked about for each short one that it overlaps" {
  punches = punches_of(
    "A in 14 09:00, A out 14 17:00, B in 14 10:00, B out 14 11:00, C in 14 14:00, C out 14 15:00"
  )
  expect overlaps(punches).map(question => question.text) == [
    "You were clocked in at both A and B from Mon 2026-12-14 10:00 to 11:00. "
      + "That time is counted once. Where were you?",
    "You were clocked in at both A and C from Mon 2026-12-14 14:00 to 15:00. "
      + "That time is counted once. Where were you?",
  ]
}

test "work elsewhere during a break, or from the minute of a clock-out, is no overlap" {
  punched = each(
    "A in 14 09:00, A break 14 12:00, A back 14 13:00, A out 14 17:00",
    "A in 14 09:00, A out 14 12:00:59",
  )
  expect overlaps(punches_of("{punched}, B in 14 12:00, B out 14 13:00")).is_empty()
}

// Each shift is at a store of its own, and has a first hour and a number of hours.
type Stays = List<(SeveralHours, SeveralHours)> where it.size <= 5

test "every shift that begins during another is asked about, and no other is" (stays: Stays) {
  var punches = List<Punch>(), expected = List<Moment>()
  in_order = stays.sorted()
  for at, (first, hours) in in_order {
    start = from_midnight.at(first)
    punches.push(Punch { id: "in {at}", store: "{at}", kind: :clock_in, at: start })
    punches.push(Punch { id: "out {at}", store: "{at}", kind: :clock_out, at: start + 1h * hours })
    if in_order[..at].any(earlier => earlier.0 + earlier.1 > first) { expected.push(start) }
  }

  expect overlaps(punches).map(question => question.at) == expected
}
