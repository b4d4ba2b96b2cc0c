import ./helpers {
  FewHours, GridShift, Store, from_evening, from_midnight, moment, punches_of, questions_on,
  roster_of, rules_with,
}
import ./punches { Kind }
import ./roster { Standing }

fn asked(punched: Str, rostered: Str, now: Str = "31 00:00", members: Str = "") -> List<Text> {
  questions_on(punches_of(punched), roster_of(rostered), moment(now), rules_with(members))
    .map(question => question.text)
}

// Returns the times of the questions that have these words.
fn times_of(words: Str, questions: [Question]) -> List<Moment> {
  questions.filter(question => question.text.contains(words)).map(question => question.at)
}

const monday: Str = "A 14 09:00 14 17:00 own"

test "there's nothing to ask about a shift that was worked as planned" {
  expect asked("A in 14 09:10, A out 14 16:55", monday).is_empty()
}

test "a missing punch is asked about, with the roster as no more than a hint" {
  expect asked("A in 14 08:55", monday) == [
    "A has no clock-out after the clock-in on Mon 2026-12-14 08:55. That time isn't counted. "
      + "When was it? For reference, the roster had Mon 2026-12-14 09:00 to 17:00.",
  ]
  expect asked("A out 14 17:00", "") == [
    "A has no clock-in before the clock-out on Mon 2026-12-14 17:00. That time isn't counted. "
      + "When was it?",
  ]
  expect asked("A in 14 09:00, A break 14 12:00, A out 14 17:00", monday)[0].starts_with(
    "A has no break end after the break start on Mon 2026-12-14 12:00 and before the clock-out"
  )
}

test "every missing punch has a question, and the questions are in order of time" {
  punched = "A break 14 09:00, A back 14 09:30, A out 15 17:00"
  planned = "{monday}, B 14 09:15 14 17:00 own"
  expect asked(punched, planned).map(text => text.words().list().first_items(5).join(" ")) == [
    "A has no clock-in before",
    "You were rostered at B",
    "A has no clock-out after",
    "A has no clock-in before",
  ]
}

// Returns what each question asks, without the sentences before it.
fn endings(punched: Str, now: Str, members: Str = "") -> List<Text> {
  asked(punched, monday, now, members).map(text => {
    copy text.cut('?').0.cut_last('.').1?.trim() else panic("that isn't a question")
  })
}

test "the latest shift may still be going on, until it's older than the longest shift" {
  expect endings("A in 14 09:00", "14 09:00") == ["Were you still at work on Mon 2026-12-14 09:00"]
  expect endings("A in 14 09:00", "15 01:00") == ["Were you still at work on Tue 2026-12-15 01:00"]
  expect endings("A in 14 09:00", "15 01:00:01") == ["When was it"]
  expect endings("A in 14 09:00, B in 14 18:00", "14 19:00")
    == ["When was it", "Were you still at work on Mon 2026-12-14 19:00"]

  // It can be missing an earlier punch too.
  expect endings("A in 14 09:00, A back 14 12:30", "14 13:00")
    == ["When was it", "Were you still at work on Mon 2026-12-14 13:00"]
}

test "a rostered shift with no punches is asked about once it's over, if it's still yours" {
  expect asked("", "A 14 09:00 14 17:00 giving") == [
    "You were rostered at A for Mon 2026-12-14 09:00 to 17:00 (a swap to give it away isn't "
      + "approved), but it has no punches. Nothing is counted. Did you work it?",
  ]
  expect asked("", "A 14 09:00 14 17:00 {each("own", "taken")}").size == 1
  expect asked("", "A 14 09:00 14 17:00 {each("given", "taking")}").is_empty()
  expect asked("", monday, "14 16:59").is_empty()
  expect asked("", monday, "14 17:00").size == 1
}

test "a shift that's shorter than the roster's is asked about" {
  expect asked("A in 14 09:10, A out 14 16:54", monday) == [
    "You were rostered at A for Mon 2026-12-14 09:00 to 17:00, but weren't clocked in for 0:16 of "
      + "it. Did you work that time?",
  ]
}

test "the rules say how much of a rostered shift can go unclocked" {
  lenient = `"roster_tolerance": "1:00"`
  expect asked("A in 14 10:00, A out 14 17:00", monday, members: lenient).is_empty()
  expect asked("A in 14 10:01, A out 14 17:00", monday, members: lenient).size == 1
}

test "two shifts for one rostered shift are taken together" {
  morning = "A in 14 09:00, A out 14 12:00"
  expect asked("{morning}, A in 14 12:15, A out 14 17:00", monday).is_empty()
  expect asked("{morning}, A in 14 13:00, A out 14 17:00", monday) == [
    "You were rostered at A for Mon 2026-12-14 09:00 to 17:00, but weren't clocked in for 1:00 of "
      + "it. Did you work that time?",
  ]

  // A missing clock-out can't explain the hour between them.
  expect asked("{morning}, A in 14 13:00", monday) == [
    "You were rostered at A for Mon 2026-12-14 09:00 to 17:00, but weren't clocked in for 1:00 of "
      + "it. Did you work that time?",
    "A has no clock-out after the clock-in on Mon 2026-12-14 13:00. That time isn't counted. "
      + "When was it? For reference, the roster had Mon 2026-12-14 09:00 to 17:00.",
  ]
}

test "a missing punch doesn't hide hours that are missing elsewhere in the shift" {
  extra = each("A back 14 11:00", "A in 14 09:01")
  expect asked("A in 14 09:00, {extra}, A out 14 13:00", monday).has(
    "You were rostered at A for Mon 2026-12-14 09:00 to 17:00, but weren't clocked in for 4:00 of "
      + "it. Did you work that time?"
  )
}

test "a shift that lacks a punch isn't taken for one that was rostered after its clock-out" {
  expect asked("A in 14 09:00, A back 14 11:00, A out 14 13:00", "A 14 14:00 14 18:00 own") == [
    "A has no break start after the clock-in on Mon 2026-12-14 09:00 and before the break end on "
      + "Mon 2026-12-14 11:00. That time isn't counted. When was it?",
    "Your shift at A from Mon 2026-12-14 09:00 isn't on your roster. It's counted. Does payroll "
      + "know that you worked it?",
    "You were rostered at A for Mon 2026-12-14 14:00 to 18:00, but it has no punches. Nothing is "
      + "counted. Did you work it?",
  ]
}

// Each hour from 09:00 has any kind of punch, or none.
type HourlyKinds = List<Kind?> where it.size <= 8

// Returns how many hours of the rostered shift are asked about.
fn hours_asked(kinds: HourlyKinds, first: Int, hours: Int) -> Int {
  var punched = List<Text>()
  for at, drawn in kinds {
    if drawn is some(kind) {
      punched.push("A {["in", "break", "back", "out"][Int(kind)]} 14 {(9 + at).zero_pad(2)}:00")
    }
  }

  planned = "A 14 {first.zero_pad(2)}:00 14 {(first + hours).zero_pad(2)}:00 own"
  texts = asked(punched.join(","), planned)
  text = texts.first_where(each => each.starts_with("You were rostered")) else return 0
  (_, some(length)) = text.cut_text("weren't clocked in for ") else return hours
  length.cut(':').0.to_int() else panic("that isn't a length")
}

// Counts the hours in which the punches on both sides agree that the worker was off the clock.
fn hours_off(kinds: HourlyKinds, first: Int, hours: Int) -> Int {
  var off = 0
  for hour in first..first + hours {
    passed = (hour - 8).clamp(0, kinds.size)
    previous = kinds[..passed].filter_map(kind => kind).last() else :clock_out
    next = kinds[passed..].filter_map(kind => kind).first() else :clock_in
    if previous is :clock_out and next is :clock_in { off += 1 }
  }

  off
}

test "rostered time off the clock is asked about, whatever else is missing" (
  kinds: HourlyKinds,
  start: OneToEight,
  hours: OneToEight,
) {
  expect hours_asked(kinds, 8, 9) == hours_off(kinds, 8, 9)

  // A shift that has no clock-out may have gone on into this one, which is still asked about.
  expect hours_off(kinds, 7 + start, hours) <= hours_asked(kinds, 7 + start, hours) <= hours
}

test "extra time on a rostered shift isn't asked about, even if it was given away" {
  expect asked("A in 14 09:00, A out 14 20:00", "{monday}, A 14 17:00 14 20:00 given").is_empty()
}

test "a shift that isn't on the roster is asked about" {
  expect asked("A in 14 09:00, A out 14 17:00", "A 14 09:00 14 17:00 given") == [
    "Your shift at A from Mon 2026-12-14 09:00 isn't on your roster (given away in a swap). "
      + "It's counted. Does payroll know that you worked it?",
  ]
  expect asked("B in 14 09:00, B out 14 17:00", monday).size == 2
}

test "an unrostered shift is only asked about if it counts for a minute, alone and after rounding" {
  generous = `"rounding": {"minutes": 15, "clock_in": "down", "clock_out": "up"}`
  for (punched, members, count) in [
    ("B in 14 10:01, B out 14 10:01:59", "", 0),
    ("B in 14 10:01:59, B out 14 10:02", "", 1),
    ("B in 14 10:01, B out 14 10:01:59", generous, 1),
  ] {
    texts = asked("A in 14 09:00, A out 14 17:00, {punched}", monday, members: members)
    expect texts.count(text => text.contains("isn't on your roster")) == count
  }
}

test "being clocked in at two stores at once is asked about" {
  planned = "{monday}, B 14 16:00 14 20:00 own"
  expect asked("A in 14 09:00, A out 14 17:00, B in 14 16:00, B out 14 20:00", planned) == [
    "You were clocked in at both A and B from Mon 2026-12-14 16:00 to 17:00. "
      + "That time is counted once. Where were you?",
  ]
}

fn overlaps(punches: [Punch]) -> List<Question> {
  about_overlaps(visits.match_up(shifts.rebuild(punches, 16h), []), rules_with().calendar)
}

test "a long shift is asked about for each short one that it overlaps" {
  punches = punches_of(
    "A in 14 09:00, A out 14 17:00, B in 14 10:00, B out 14 11:00, C in 14 14:00, C out 14 15:00"
  )
  expect overlaps(punches).map(question => question.text) == [
    "You were clocked in at both A and B from Mon 2026-12-14 10:00 to 11:00. "
      + "That time is counted once. Where were you?",
    "You were clocked in at both A and C from Mon 2026-12-14 14:00 to 15:00. "
      + "That time is counted once. Where were you?",
  ]
}

test "work elsewhere during a break, or from the minute of a clock-out, is no overlap" {
  punched = each(
    "A in 14 09:00, A break 14 12:00, A back 14 13:00, A out 14 17:00",
    "A in 14 09:00, A out 14 12:00:59",
  )
  expect overlaps(punches_of("{punched}, B in 14 12:00, B out 14 13:00")).is_empty()
}

// Each shift is at a store of its own, and has a first hour and a number of hours.
type OneToEight = Int where 1 <= it <= 8
type Stays = List<(OneToEight, OneToEight)> where it.size <= 5

test "every shift that begins during another is asked about, and no other is" (stays: Stays) {
  var punches = List<Punch>(), expected = List<Moment>()
  in_order = stays.sorted()
  for at, (first, hours) in in_order {
    start = from_midnight.at(first)
    punches.push(Punch { id: "in {at}", store: "{at}", kind: :clock_in, at: start })
    punches.push(Punch { id: "out {at}", store: "{at}", kind: :clock_out, at: start + 1h * hours })
    if in_order[..at].any(earlier => earlier.0 + earlier.1 > first) { expected.push(start) }
  }

  expect overlaps(punches).map(question => question.at) == expected
}

test "a punch in the future is asked about" {
  expect asked("A in 14 09:00, A out 14 17:00", monday, "14 12:00") == [
    "A has no clock-out after the clock-in on Mon 2026-12-14 09:00. That time isn't counted. "
      + "Were you still at work on Mon 2026-12-14 12:00? For reference, the roster had "
      + "Mon 2026-12-14 09:00 to 17:00.",
    "A has a clock-out on Mon 2026-12-14 17:00, which is still to come. It isn't counted. "
      + "Who entered it?",
  ]
  expect asked("A in 14 09:00, A out 14 17:00", monday, "14 17:00").is_empty()
  expect asked("A out 14 17:00", "", "14 17:00")[0].starts_with("A has no clock-in")
}

test "a shift that's too long to pair says which rule to change" {
  expect asked("A in 14 06:00, A out 14 23:00", "")[0].ends_with("the longest_shift in your rules.")
  expect asked("A in 14 06:00, A in 14 23:00", "")[0].ends_with("When was it?")
  expect asked("A in 14 06:00, B out 14 23:00", "")[0].ends_with("When was it?")
  expect asked("A break 14 06:00, A out 14 23:00", "")[0].ends_with("When was it?")
}

test "the rules say how long a shift can be" {
  short = `"longest_shift": "7:59"`
  expect asked("A in 14 09:00, A out 14 17:00", monday, members: short).size == 2
  expect endings("A in 14 09:00", "14 17:00", short) == ["When was it"]
  expect asked("A in 14 06:00, A out 14 23:00", monday, members: `"longest_shift": "17:00"`)
    .is_empty()
}

// Each punch comes about one to three hours after the last, so breaks are often near a limit.
type Slip = Int where -1 <= it <= 1
type Second = Int where 0 <= it <= 59
type Presses = List<(Kind, FewHours, Slip, Second)> where it.size <= 5

test "every unpaid break over the limit is asked about, and no other time is" (
  presses: Presses,
  longest_hours: FewHours,
  paid_hours: FewHours?,
) {
  var punches = List<Punch>(), expected = List<Moment>(), clock = moment("14 09:00")
  for at, (kind, hours, slip, second) in presses {
    minutes = 60 * hours + slip
    clock += 1m * minutes
    if punches.last() is some(start) and start.kind is :break_start and kind is :break_end {
      if minutes > 60 * max(longest_hours, paid_hours else 0) { expected.push(start.at) }
    }

    punches.push(Punch { id: "{at}", store: "A", kind, at: clock + 1s * second })
  }

  given = Rules {
    ..rules_with(),
    longest_break: 1h * longest_hours,
    paid_breaks_up_to: paid_hours.map(hours => 1h * hours),
  }

  expect times_of("Your break", questions_on(punches, [], moment("31 00:00"), given)) == expected
}

test "the longest break can be any length of time" {
  punched = "A in 14 09:00, A break 14 12:00, A back 14 12:01, A out 14 17:00"
  expect asked(punched, monday, members: `"longest_break": "0:00"`).size == 1
  expect asked(punched, monday, members: `"longest_break": "99999999999999999:00"`).is_empty()
}

// Everything here is within 16 hours, across midnight, and rostered shifts may overlap. Each store
// has a shift that lasts throughout, but for a few extra punches.
type Hour = Int where 0 <= it <= 15
type Plans = List<(Store, Hour, FewHours, Standing)> where it.size <= 6
type ExtraPunches = List<(Store, Kind, Hour)> where it.size <= 3

// Returns the end of the unrostered time that begins at this hour, if it has a shift on each side.
fn end_of_time_off(plans: Plans, store: Store, start: Int) -> Int? {
  var rostered = Set<Int>()
  for (place, first, hours, standing) in plans {
    if place != store or standing is :given | :taking { continue }
    for hour in first..first + hours { _ = rostered.add(hour) }
  }

  if not rostered.has(start - 1) or rostered.has(start) { return none }
  rostered.keys().filter(hour => hour > start).min()
}

fn is_one_stretch_of_work(punches: [Punch], store: Store, start: Moment, end: Moment) -> Bool {
  there = punches.filter(punch => punch.store == store.name).sorted_by(punch => punch.at)
  at = there.find_where(punch => punch.at > start) else return false
  opening = there.get(at - 1) else return false
  opening.kind is :clock_in | :break_end
    and there[at].kind is :break_start | :clock_out
    and there[at].at >= end
}

test "all long work between rostered shifts is asked about, and no other work is" (
  plans: Plans,
  extras: ExtraPunches,
  longest_hours: FewHours,
) {
  // An extra punch takes the place of any other at its store and hour, so that none are tied.
  var kinds = Map<(Store, Int), Kind>()
  for store in Store.all {
    kinds[(store, 0)] = :clock_in
    kinds[(store, 15)] = :clock_out
  }

  for (store, kind, hour) in extras { kinds[(store, hour)] = kind }
  punches = from_evening.punches(kinds.map((place, kind) => (place.0, kind, place.1)))
  planned = from_evening.roster(plans.map(each => GridShift(each)))

  given = Rules { ..rules_with(), longest_break: 1h * longest_hours }
  var expected = List<Text>()
  for start in 0..16 {
    for store in Store.all {
      end = end_of_time_off(plans, store, start) else continue
      if end - start <= longest_hours { continue }
      if not is_one_stretch_of_work(punches, store, from_evening.at(start), from_evening.at(end)) {
        continue
      }

      expected.push(
        "You were clocked in at {store.name} from "
          + "{given.calendar.show_range(from_evening.at(start), from_evening.at(end))}, between two rostered shifts. "
          + "It's counted. Are punches missing?"
      )
    }
  }

  texts = questions_on(punches, planned, moment("31 00:00"), given).map(question => question.text)
  expect texts.filter(text => text.contains("between two")).sorted() == expected.sorted()
}

test "time off is only asked about if the punches take in all of it" {
  split = "A 14 09:00 14 12:00 own, A 14 17:00 14 20:00 own"
  for (punched, count) in [
    ("A in 14 12:00, A out 14 17:00", 1),
    ("A in 14 09:00, A out 14 12:00, A in 14 12:00, A out 14 20:00", 1),
    ("A in 14 09:00, A break 14 12:00, A back 14 12:00, A out 14 20:00", 1),
    ("A in 14 12:00:01, A out 14 17:00", 0),
    ("A in 14 12:00, A out 14 16:59:59", 0),
    ("A in 14 09:00, A break 14 12:00, A back 14 17:00, A out 14 20:00", 0),
    ("B in 14 09:00, B out 14 20:00", 0),
  ] {
    expect asked(punched, split).count(text => text.contains("between two")) == count
  }
}
