// The question about an unpaid break that's over longest_break.
import /src/helpers {
  FewHours, asked, moment, nine_to_five, questions_on, report_after, rules_with,
}
import /src/punches { Kind, Punch }
import /src/questions { Question }
import /src/rules { Rules }

test "a break of over two hours is asked about, not counting its seconds" {
  punched = "Mall in 14 09:00, Mall break 14 10:30, Mall back 14 15:15, Mall out 14 17:00, "
    + "Mall in 15 09:00, Mall break 15 12:00, Mall back 15 14:00:59, Mall out 15 17:00"
  rostered = "Mall 14 09:00 14 17:00 own, Mall 15 09:00 15 17:00 own"
  expect report_after([("22 12:00", punched)], rostered) == """
    Records as of Tue 2026-12-22 12:00

    Expected hours
      Week of     Regular  Overtime  Double time  Total  Before rounding  Before edits  Questions
      2026-12-14     9:15      0:00         0:00   9:15             9:15          9:15          1

    Shifts
      Date            In     Out    Store  Breaks       Roster
      Mon 2026-12-14  09:00  17:00  Mall   10:30-15:15  09:00-17:00
      Tue 2026-12-15  09:00  17:00  Mall   12:00-14:00  09:00-17:00

    Questions
      - Your break at Mall from Mon 2026-12-14 10:30 to 15:15 lasted 4:45. It's unpaid. Are punches missing?

    Edits
      This is the first run, so there's nothing to compare with.

    """
}

test "a long break isn't asked about if it's paid, and is measured before rounding" {
  punched = "Mall in 14 09:00, Mall break 14 11:00, Mall back 14 11:40, "
    + "Mall break 14 14:00, Mall back 14 14:46, Mall out 14 17:00"
  members = `"longest_break": "0:30", "paid_breaks_up_to": "0:45", `
    + `"rounding": {"minutes": 15, "breaks": "nearest"}`
  expect report_after([("22 12:00", punched)], "Mall 14 09:00 14 17:00 own", members) == """
    Records as of Tue 2026-12-22 12:00

    Expected hours
      Week of     Regular  Overtime  Double time  Total  Before rounding  Before edits  Questions
      2026-12-14     7:15      0:00         0:00   7:15             7:14          7:15          1

    Shifts
      Date            In     Out    Store  Breaks                           Roster
      Mon 2026-12-14  09:00  17:00  Mall   11:00-11:40 (paid), 14:00-14:46  09:00-17:00

    Questions
      - Your break at Mall from Mon 2026-12-14 14:00 to 14:46 lasted 0:46. It's unpaid. Are punches missing?

    Edits
      This is the first run, so there's nothing to compare with.

    """
}

// Returns the times of the questions that have these words.
fn times_of(words: Str, questions: [Question]) -> List<Moment> {
  questions.filter(question => question.text.contains(words)).map(question => question.at)
}

// Each punch comes about one to three hours after the last, so breaks are often near a limit.
type Slip = Int where -1 <= it <= 1
type Second = Int where 0 <= it <= 59
type Presses = List<(Kind, FewHours, Slip, Second)> where it.size <= 5

test "every unpaid break over the limit is asked about, and no other time is" (
  presses: Presses,
  longest_hours: FewHours,
  paid_hours: FewHours?,
) {
  var punches = List<Punch>(), expected = List<Moment>(), clock = moment("14 09:00")
  for at, (kind, hours, slip, second) in presses {
    minutes = 60 * hours + slip
    clock += 1m * minutes
    if punches.last() is some(start) and start.kind is :break_start and kind is :break_end {
      if minutes > 60 * max(longest_hours, paid_hours else 0) { expected.push(start.at) }
    }

    punches.push(Punch { id: "{at}", store: "A", kind, at: clock + 1s * second })
  }

  given = Rules {
    ..rules_with(),
    longest_break: 1h * longest_hours,
    paid_breaks_up_to: paid_hours.map(hours => 1h * hours),
  }

  expect times_of("Your break", questions_on(punches, [], moment("31 00:00"), given)) == expected
}

test "the longest break can be any length of time" {
  punched = "A in 14 09:00, A break 14 12:00, A back 14 12:01, A out 14 17:00"
  expect asked(punched, nine_to_five, members: `"longest_break": "0:00"`).size == 1
  expect asked(punched, nine_to_five, members: `"longest_break": "99999999999999999:00"`).is_empty()
}
