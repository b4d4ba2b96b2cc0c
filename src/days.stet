// The weekly table's figures, by workday. They're kept out of Timesheet, since every report has one
// of those for each run, and only a report with payslips needs these.
import time
import ./calendar { Calendar }
import ./hours { Hours }
import ./pay { Category, Slice }
import ./questions { Question }

// The figures for one workday, or for several together. `before_edits` is in minutes.
pub data Tally { hours: Hours = Hours {}, before_edits: Int = 0, questions: Int = 0 }

pub fn Tally.add(edit self, other: Tally) {
  @hours.add(other.hours)
  @before_edits += other.before_edits
  @questions += other.questions
}

pub data Day { date: time.Date, tally: Tally }

// Lists the workdays that have any hours, hours before edits or questions, in order of date.
pub fn tally(
  expected: [Slice],
  unedited: [Slice],
  asked: [Question],
  calendar: Calendar,
) -> List<Day> {
  // No workday is listed twice, and each has its own minutes and no others.
  claim every at in 1..result.size { result[at - 1].date < result[at].date }
  claim every slice in expected {
    any day in result { day.date == slice.date }
  }

  claim every day in result {
    every category: Category {
      day.tally.hours.minutes_in(category) == minutes_on(day.date, category, expected)
    }
  }

  var tallies = Map<time.Date, Tally>()
  for done, slice in expected {
    invariant has_counted(tallies, expected[..done])

    worked = Hours.of(slice.category, slice.span.end - slice.span.start)
    tallies.get_or_insert(slice.date, Tally {}).hours.add(worked)
  }

  for slice in unedited {
    invariant has_counted(tallies, expected)

    tallies.get_or_insert(slice.date, Tally {}).before_edits += slice.span.end - slice.span.start
  }

  for question in asked {
    invariant has_counted(tallies, expected)

    tallies.get_or_insert(calendar.date_at(question.at), Tally {}).questions += 1
  }

  tallies.map((date, tally) => Day { date, tally }).sorted_by(day => day.date)
}

pub spec fn minutes_on(date: time.Date, category: Category, slices: [Slice]) -> Int {
  slices.sum(slice => {
    if slice.date == date and slice.category == category {
      slice.span.end - slice.span.start
    } else {
      0
    }
  })
}

spec fn has_counted(tallies: Map<time.Date, Tally>, slices: [Slice]) -> Bool {
  (every slice in slices { tallies.has(slice.date) }) and every date: time.Date {
    every category: Category {
      (tallies.get(date) else Tally {}).hours.minutes_in(category)
        == minutes_on(date, category, slices)
    }
  }
}
