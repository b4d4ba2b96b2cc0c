// Works out all that a report can show. It knows nothing of --since, so that can't change a figure.
import ./comparison { Comparison }
import ./days
import ./edits { Effect }
import ./history { History }
import ./payslips { Payslips }
import ./questions { Question }
import ./rounding { Rounding }
import ./rules { Rules }
import ./timesheet { Timesheet, shifts_until, slices_of }
import ./visits { Visit }
import ./weeks { Week }

// `now` is the time of the last run, and `compared` is none if no payslips were given.
pub data Findings {
  now: Moment,
  by_week: List<Week>,
  compared: Comparison?,
  matched: List<Visit>,
  asked: List<Question>,
  effects: List<Effect>,
}

// Goes by the records as the last run found them.
pub fn Findings.new(history: History, rules: Rules, slips: Payslips?) -> Findings {
  require not history.runs.is_empty()

  now = history.runs[history.runs.size - 1].at
  latest = history.latest()
  punches = latest.punches.values()
  planned = latest.roster.values().sorted_by(rostered => rostered.slot.start)

  worked = shifts_until(now, punches, rules)
  expected = Timesheet(worked, rules)
  unrounded = Timesheet(worked, Rules { ..rules, rounding: Rounding { minutes: 1 } })
  matched = visits.match_up(worked, planned)
  asked = questions.ask(punches, history.seen_early(), matched, planned, now, rules)

  // "Before edits" comes from these shifts, both for weeks and for workdays.
  undone = edits.undo_all(edits.revisions(history), latest.punches, expected, now, rules)
  unedited = shifts_until(now, undone.unedited, rules)

  by_week = weeks.tally(expected, unrounded, Timesheet(unedited, rules), asked, rules.calendar)
  compared = slips.map(given => {
    by_day = days.tally(slices_of(worked, rules), slices_of(unedited, rules), asked, rules.calendar)
    comparison.compare(by_day, given)
  })

  Findings { now, by_week, compared, matched, asked, effects: undone.effects }
}
