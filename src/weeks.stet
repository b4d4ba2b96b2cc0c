// The figures for each pay week.
import time
import ./calendar { Calendar }
import ./days { Tally }
import ./questions { Question }
import ./timesheet { Timesheet }

// `date` is the week's first, and `before_rounding` is in minutes.
pub data Week { date: time.Date, tally: Tally, before_rounding: Int }

// Lists the weeks that have any of these hours or questions, in order of date.
pub fn tally(
  expected: Timesheet,
  unrounded: Timesheet,
  unedited: Timesheet,
  asked: [Question],
  calendar: Calendar,
) -> List<Week> {
  var asked_in = Map<time.Date, Int>()
  for question in asked { asked_in.increment(calendar.week_at(question.at)) }

  dates = Set.of(expected.weeks() + unrounded.weeks() + unedited.weeks() + asked_in.keys())
  dates.keys().sorted().map(date => Week {
    date,
    tally: Tally {
      hours: expected.hours_in(date),
      before_edits: unedited.total(date),
      questions: asked_in.get(date) else 0,
    },
    before_rounding: unrounded.total(date),
  })
}
