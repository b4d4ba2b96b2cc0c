// Chooses what the report shows. The figures are worked out from all of the records beforehand.
import time
import ./calendar { Calendar, WorkDate, moment_of }
import ./edits { PunchEdit, Revision, RosterEdit }
import ./questions { Question }
import ./visits { Visit }

// `week` is the first date of a pay week, and `at` is when that workday begins.
pub data Cutoff { week: time.Date, at: Moment }

pub type Window = whole | since(Cutoff)

// Begins with the whole pay week that has this workday.
pub fn Window.new(workday: WorkDate?, calendar: Calendar) -> Window {
  date = workday else return :whole
  week = calendar.week_of(date)
  :since(Cutoff { week, at: moment_of(calendar.start_of(week)) })
}

pub fn Window.has_week(self, week: time.Date) -> Bool {
  :since(cutoff) = self else return true
  week >= cutoff.week
}

fn Window.has_time(self, moment: Moment) -> Bool {
  :since(cutoff) = self else return true
  moment >= cutoff.at
}

pub fn Window.visits(self, matched: [Visit]) -> List<Visit> {
  matched.filter(visit => @has_time(visit.shift.last().at))
}

// A punch that was seen early is asked about however old it is (rule 7 in NOTES.md).
pub fn Window.questions(self, asked: [Question]) -> List<Question> {
  asked.filter(question => question.is_seen_early or @has_time(question.at))
}

// Every punch that was edited since the last run is reported (rule 4 in NOTES.md). Otherwise a cut
// to a settled week would never be seen by someone who always leaves those weeks out.
pub fn Window.edits(self, revision: Revision, is_latest: Bool) -> Revision {
  Revision {
    ..revision,
    punches: revision.punches.filter(change => is_latest or @has_punch_edit(change)),
    roster: revision.roster.filter(change => @has_roster_edit(change)),
  }
}

fn Window.has_punch_edit(self, change: PunchEdit) -> Bool {
  match change {
    :changed(was, now) => @has_time(was.at) or @has_time(now.at)
    :removed(punch) | :backdated(punch) => @has_time(punch.at)
  }
}

fn Window.has_roster_edit(self, change: RosterEdit) -> Bool {
  @has_time(change.was.slot.end) or (change.now is some(now) and @has_time(now.slot.end))
}
