// The questions about a rostered shift that has no punches, or wasn't all clocked.
import /src/helpers { SeveralHours, asked, nine_to_five }
import /src/punches { Kind }

test "a rostered shift with no punches is asked about once it's over, if it's still yours" {
  expect asked("", "A 14 09:00 14 17:00 giving") == [
    "You were rostered at A for Mon 2026-12-14 09:00 to 17:00 (a swap to give it away isn't "
      + "approved), but it has no punches. Nothing is counted. Did you work it?",
  ]
  expect asked("", "A 14 09:00 14 17:00 {each("own", "taken")}").size == 1
  expect asked("", "A 14 09:00 14 17:00 {each("given", "taking")}").is_empty()
  expect asked("", nine_to_five, "14 16:59").is_empty()
  expect asked("", nine_to_five, "14 17:00").size == 1
}

test "a shift that's shorter than the roster's is asked about" {
  expect asked("A in 14 09:10, A out 14 16:54", nine_to_five) == [
    "You were rostered at A for Mon 2026-12-14 09:00 to 17:00, but weren't clocked in for 0:16 of "
      + "it. Did you work that time?",
  ]
}

test "the rules say how much of a rostered shift can go unclocked" {
  lenient = `"roster_tolerance": "1:00"`
  expect asked("A in 14 10:00, A out 14 17:00", nine_to_five, members: lenient).is_empty()
  expect asked("A in 14 10:01, A out 14 17:00", nine_to_five, members: lenient).size == 1
}

test "two shifts for one rostered shift are taken together" {
  morning = "A in 14 09:00, A out 14 12:00"
  expect asked("{morning}, A in 14 12:15, A out 14 17:00", nine_to_five).is_empty()
  expect asked("{morning}, A in 14 13:00, A out 14 17:00", nine_to_five) == [
    "You were rostered at A for Mon 2026-12-14 09:00 to 17:00, but weren't clocked in for 1:00 of "
      + "it. Did you work that time?",
  ]

  // A missing clock-out can't explain the hour between them.
  expect asked("{morning}, A in 14 13:00", nine_to_five) == [
    "You were rostered at A for Mon 2026-12-14 09:00 to 17:00, but weren't clocked in for 1:00 of "
      + "it. Did you work that time?",
    "A has no clock-out after the clock-in on Mon 2026-12-14 13:00. That time isn't counted. "
      + "When was it? For reference, the roster had Mon 2026-12-14 09:00 to 17:00.",
  ]
}

test "a missing punch doesn't hide hours that are missing elsewhere in the shift" {
  extra = each("A back 14 11:00", "A in 14 09:01")
  expect asked("A in 14 09:00, {extra}, A out 14 13:00", nine_to_five).has(
    "You were rostered at A for Mon 2026-12-14 09:00 to 17:00, but weren't clocked in for 4:00 of "
      + "it. Did you work that time?"
  )
}

// Each hour from 09:00 has any kind of punch, or none.
type HourlyKinds = List<Kind?> where it.size <= 8

// Returns how many hours of the rostered shift are asked about.
fn hours_asked(kinds: HourlyKinds, first: Int, hours: Int) -> Int {
  var punched = List<Text>()
  for at, drawn in kinds {
    if drawn is some(kind) {
      punched.push("A {["in", "break", "back", "out"][Int(kind)]} 14 {(9 + at).zero_pad(2)}:00")
    }
  }

  planned = "A 14 {first.zero_pad(2)}:00 14 {(first + hours).zero_pad(2)}:00 own"
  texts = asked(punched.join(","), planned)
  text = texts.first_where(each => each.starts_with("You were rostered")) else return 0
  (_, some(length)) = text.cut_text("weren't clocked in for ") else return hours
  length.cut(':').0.to_int() else panic("that isn't a length")
}

// Counts the hours in which the punches on both sides agree that the worker was off the clock.
fn hours_off(kinds: HourlyKinds, first: Int, hours: Int) -> Int {
  var off = 0
  for hour in first..first + hours {
    passed = (hour - 8).clamp(0, kinds.size)
    previous = kinds[..passed].filter_map(kind => kind).last() else :clock_out
    next = kinds[passed..].filter_map(kind => kind).first() else :clock_in
    if previous is :clock_out and next is :clock_in { off += 1 }
  }

  off
}

test "rostered time off the clock is asked about, whatever else is missing" (
  kinds: HourlyKinds,
  start: SeveralHours,
  hours: SeveralHours,
) {
  expect hours_asked(kinds, 8, 9) == hours_off(kinds, 8, 9)

  // A shift that has no clock-out may have gone on into this one, which is still asked about.
  expect hours_off(kinds, 7 + start, hours) <= hours_asked(kinds, 7 + start, hours) <= hours
}
