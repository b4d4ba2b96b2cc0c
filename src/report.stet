// Lays out what the command prints. findings.stet works it out, and window.stet chooses from it.
import unicode
import ./calendar { Calendar, WorkDate }
import ./edit_report
import ./findings { Findings }
import ./history { History }
import ./layout { bullets, section }
import ./payslip_report
import ./payslips { Payslips }
import ./rules { Rules }
import ./shifts { Shift, Stretch }
import ./timesheet
import ./visits { Visit }
import ./weeks { Week }
import ./window { Window }

// Reports on the records as the last run found them.
pub fn render(
  history: History,
  rules: Rules,
  slips: Payslips? = none,
  since: WorkDate? = none,
) -> Text {
  require not history.runs.is_empty()

  calendar = rules.calendar
  found = Findings(history, rules, slips)
  shown = Window(since, calendar)
  var sections: List<Text> = [
    opening(found.now, shown, calendar),
    section("Expected hours", weeks_table(shown.weeks(found.by_week))),
  ]

  if found.compared is some(compared) {
    sections += payslip_report.sections(compared, calendar.date_at(found.now))
  }

  sections += [
    section("Shifts", shifts_table(shown.visits(found.matched), rules)),
    section("Questions", bullets(shown.questions(found.asked).map(question => question.text))),
  ]

  sections += edit_report.sections(shown.effects(found.effects), calendar)
  sections.join("\n")
}

fn opening(now: Moment, shown: Window, calendar: Calendar) -> Text {
  var lines = "Records as of {calendar.show(now)}\n"
  if shown is :since(cutoff) { lines += "Showing the weeks from {cutoff.week}\n" }
  lines
}

fn weeks_table(listed: [Week]) -> Text {
  if listed.is_empty() { return "" }

  rows = listed.map(week => {
    layout.hours_cells("{week.date}", week.tally.hours)
      + [layout.length_cell(week.before_rounding)]
      + layout.tally_cells(week.tally)
  })

  heading = layout.hours_heading("Week of") + ["Before rounding"] + layout.tally_heading
  layout.figures_table(heading, rows)
}

fn shifts_table(matched: [Visit], rules: Rules) -> Text {
  if matched.is_empty() { return "" }

  var rows: List<List<Text>> = [["Date", "In", "Out", "Store", "Breaks", "Roster"]]
  for visit in matched { rows.push(shift_row(visit, rules)) }
  unicode.format_table(rows, [])
}

// A missing punch is shown as a question mark.
fn shift_row(visit: Visit, rules: Rules) -> List<Text> {
  calendar = rules.calendar
  first = visit.shift.first()
  last = visit.shift.last()

  rostered = visit.rostered.map(each => {
    "{calendar.show_time(each.slot.start)}-{calendar.show_time(each.slot.end)}{each.standing.note}"
  })

  [
    calendar.show_date(first.at),
    if first.kind is :clock_in { calendar.show_time(first.at) } else { "?" },
    if last.kind is :clock_out { calendar.show_time(last.at) } else { "?" },
    visit.shift.store(),
    list_or_dash(show_breaks(visit.shift, rules)),
    list_or_dash(rostered),
  ]
}

fn show_breaks(shift: Shift, rules: Rules) -> List<Text> {
  var shown = List<Text>()
  for at, punch in shift.punches {
    time = rules.calendar.show_time(punch.at)
    if punch.kind is :break_start {
      if shift.punches.get(at + 1) is some(end) and end.kind is :break_end {
        note = if timesheet.is_paid(Stretch { start: punch, end }, rules) { " (paid)" } else { "" }
        shown.push("{time}-{rules.calendar.show_time(end.at)}{note}")
      } else {
        shown.push("{time}-?")
      }
    } else if punch.kind is :break_end and shift.punches.get(at - 1)?.kind != :break_start {
      shown.push("?-{time}")
    }
  }

  shown
}

fn list_or_dash(items: [Text]) -> Text {
  if items.is_empty() { "-" } else { items.join(", ") }
}
