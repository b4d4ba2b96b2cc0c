// Lays out what the command prints.
import unicode
import ./calendar { Calendar, WorkDate }
import ./comparison
import ./days
import ./edit_report
import ./edits
import ./history { History }
import ./layout { bullets, section }
import ./payslip_report
import ./payslips { Payslips }
import ./questions
import ./rounding { Rounding }
import ./rules { Rules }
import ./shifts { Shift, Stretch }
import ./timesheet { Timesheet }
import ./visits { Visit }
import ./weeks { Week }
import ./window { Window }

// Reports on the records as the last run found them.
pub fn render(
  history: History,
  rules: Rules,
  slips: Payslips? = none,
  since: WorkDate? = none,
) -> Text {
  require not history.runs.is_empty()

  now = history.runs[history.runs.size - 1].at
  latest = history.latest()
  punches = latest.punches.values()
  planned = latest.roster.values().sorted_by(rostered => rostered.slot.start)

  worked = timesheet.shifts_until(now, punches, rules)
  matched = visits.match_up(worked, planned)
  asked = questions.ask(punches, history.seen_early(), matched, planned, now, rules)
  revisions = edits.revisions(history)
  unedited = timesheet.shifts_until(now, edits.undo_all(revisions, copy latest.punches), rules)
  compared = slips.map(given => {
    workdays = days.tally(
      timesheet.slices_of(worked, rules),
      timesheet.slices_of(unedited, rules),
      asked,
      rules.calendar,
    )
    comparison.compare(workdays, given)
  })

  effects = edits.effects(revisions, latest.punches, now, rules)
  unrounded = Timesheet(worked, Rules { ..rules, rounding: Rounding { minutes: 1 } })
  by_week = weeks.tally(
    Timesheet(worked, rules),
    unrounded,
    Timesheet(unedited, rules),
    asked,
    rules.calendar,
  )
  shown = Window(since, rules.calendar)
  var sections: List<Text> = [
    opening(now, shown, rules.calendar),
    section("Expected hours", weeks_table(by_week.filter(week => shown.has_week(week.date)))),
  ]

  if compared is some(found) {
    sections += payslip_report.sections(found, rules.calendar.date_at(now))
  }

  sections += [
    section("Shifts", shifts_table(shown.visits(matched), rules)),
    section("Questions", bullets(shown.questions(asked).map(question => question.text))),
  ]

  sections += edit_report.sections(shown.effects(effects), rules.calendar)
  sections.join("\n")
}

fn opening(now: Moment, shown: Window, calendar: Calendar) -> Text {
  var lines = "Records as of {calendar.show(now)}\n"
  if shown is :since(cutoff) { lines += "Showing the weeks from {cutoff.week}\n" }
  lines
}

fn weeks_table(listed: [Week]) -> Text {
  if listed.is_empty() { return "" }

  rows = listed.map(week => {
    layout.hours_cells("{week.date}", week.tally.hours)
      + [layout.length_cell(week.before_rounding)]
      + layout.tally_cells(week.tally)
  })

  heading = layout.hours_heading("Week of") + ["Before rounding"] + layout.tally_heading
  layout.figures_table(heading, rows)
}

fn shifts_table(matched: [Visit], rules: Rules) -> Text {
  if matched.is_empty() { return "" }

  var rows: List<List<Text>> = [["Date", "In", "Out", "Store", "Breaks", "Roster"]]
  for visit in matched { rows.push(shift_row(visit, rules)) }
  unicode.format_table(rows, [])
}

// A missing punch is shown as a question mark.
fn shift_row(visit: Visit, rules: Rules) -> List<Text> {
  calendar = rules.calendar
  first = visit.shift.first()
  last = visit.shift.last()

  rostered = visit.rostered.map(each => {
    "{calendar.show_time(each.slot.start)}-{calendar.show_time(each.slot.end)}{each.standing.note}"
  })

  [
    calendar.show_date(first.at),
    if first.kind is :clock_in { calendar.show_time(first.at) } else { "?" },
    if last.kind is :clock_out { calendar.show_time(last.at) } else { "?" },
    visit.shift.store(),
    list_or_dash(show_breaks(visit.shift, rules)),
    list_or_dash(rostered),
  ]
}

fn show_breaks(shift: Shift, rules: Rules) -> List<Text> {
  var shown = List<Text>()
  for at, punch in shift.punches {
    time = rules.calendar.show_time(punch.at)
    if punch.kind is :break_start {
      if shift.punches.get(at + 1) is some(end) and end.kind is :break_end {
        note = if timesheet.is_paid(Stretch { start: punch, end }, rules) { " (paid)" } else { "" }
        shown.push("{time}-{rules.calendar.show_time(end.at)}{note}")
      } else {
        shown.push("{time}-?")
      }
    } else if punch.kind is :break_end and shift.punches.get(at - 1)?.kind != :break_start {
      shown.push("?-{time}")
    }
  }

  shown
}

fn list_or_dash(items: [Text]) -> Text {
  if items.is_empty() { "-" } else { items.join(", ") }
}
