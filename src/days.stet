// The weekly table's figures, by workday. They're kept out of Timesheet, since every report has one
// of those for each run, and only a report with payslips needs these.
import time
import ./calendar { Calendar }
import ./hours { Hours }
import ./pay { Slice }
import ./questions { Question }

// The figures for one workday, or for several together. `before_edits` is in minutes.
pub data Tally { hours: Hours = Hours {}, before_edits: Int = 0, questions: Int = 0 }

pub fn Tally.add(edit self, other: Tally) {
  @hours.add(other.hours)
  @before_edits += other.before_edits
  @questions += other.questions
}

pub data Day { date: time.Date, tally: Tally }

// Lists the workdays that have any hours, hours before edits or questions, in order of date.
pub fn tally(
  expected: [Slice],
  unedited: [Slice],
  asked: [Question],
  calendar: Calendar,
) -> List<Day> {
  var tallies = Map<time.Date, Tally>()
  for slice in expected {
    worked = Hours.of(slice.category, slice.span.end - slice.span.start)
    tallies.get_or_insert(slice.date, Tally {}).hours.add(worked)
  }

  for slice in unedited {
    tallies.get_or_insert(slice.date, Tally {}).before_edits += slice.span.end - slice.span.start
  }

  for question in asked {
    tallies.get_or_insert(calendar.date_at(question.at), Tally {}).questions += 1
  }

  tallies.map((date, tally) => Day { date, tally }).sorted_by(day => day.date)
}
