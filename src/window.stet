// Chooses what the report shows. The figures are worked out from all of the records beforehand.
import time
import ./calendar { Calendar, WorkDate, moment_of }
import ./edits { Effect, PunchEdit, Revision, RosterEdit }
import ./questions { Question }
import ./visits { Visit }
import ./weeks { Week }

// `week` is the first date of a pay week, and `at` is when that workday begins.
pub data Cutoff { week: time.Date, at: Moment }

pub type Window = whole | since(Cutoff)

// Begins with the whole pay week that has this workday.
pub fn Window.new(workday: WorkDate?, calendar: Calendar) -> Window {
  claim (result is :whole) == (workday is none)
  claim if workday is some(given) and result is :since(cutoff) {
    calendar.is_week_of(cutoff.week, given)
      and cutoff.at.micros() == calendar.start_of(cutoff.week) * 60_000_000
  }

  date = workday else return :whole
  week = calendar.week_of(date)
  :since(Cutoff { week, at: moment_of(calendar.start_of(week)) })
}

fn Window.has_week(self, week: time.Date) -> Bool {
  claim result != (self is :since(first) and week < first.week)

  :since(cutoff) = self else return true
  week >= cutoff.week
}

fn Window.has_time(self, moment: Moment) -> Bool {
  :since(cutoff) = self else return true
  moment >= cutoff.at
}

spec fn Window.begins_after(self, moment: Moment) -> Bool {
  self is :since(cutoff) and moment < cutoff.at
}

pub fn Window.weeks(self, by_week: [Week]) -> List<Week> {
  by_week.filter(week => @has_week(week.date))
}

pub fn Window.visits(self, matched: [Visit]) -> List<Visit> {
  claim result == matched.filter(visit => not @begins_after(visit.shift.last().at))

  matched.filter(visit => @has_time(visit.shift.last().at))
}

// An earlier week's question may be about hours that were lost after the cutoff. A punch that was
// seen early is asked about however old it is (rule 7 in NOTES.md).
pub fn Window.questions(self, asked: [Question]) -> List<Question> {
  claim result == asked.filter(question => {
    question.is_seen_early or not (@begins_after(question.at) and @begins_after(question.until))
  })

  asked.filter(question => question.is_seen_early or @has_time(question.until))
}

// The latest run is always shown, and an earlier one only if any of its edits or weeks is.
pub fn Window.effects(self, found: [Effect]) -> List<Effect> {
  var shown = List<Effect>()
  for at, effect in found {
    is_latest = at == found.size - 1
    rest = Effect {
      revision: @edits(effect.revision, is_latest),
      weeks: effect.weeks.filter(change => @has_week(change.week)),
    }

    if is_latest or not rest.is_empty() { shown.push(rest) }
  }

  shown
}

// Every punch that was edited since the last run is reported (rule 4 in NOTES.md). Otherwise a cut
// to a settled week would never be seen by someone who always leaves those weeks out.
fn Window.edits(self, revision: Revision, is_latest: Bool) -> Revision {
  claim if is_latest or self is :whole { result.punches == revision.punches }
  claim if not is_latest {
    result.punches == revision.punches.filter(change => not @is_old_punch_edit(change))
  }

  claim result.roster == revision.roster.filter(change => not @is_old_roster_edit(change))

  Revision {
    ..revision,
    punches: revision.punches.filter(change => is_latest or @has_punch_edit(change)),
    roster: revision.roster.filter(change => @has_roster_edit(change)),
  }
}

fn Window.has_punch_edit(self, change: PunchEdit) -> Bool {
  match change {
    :changed(was, now) => @has_time(was.at) or @has_time(now.at)
    :removed(punch) | :backdated(punch) => @has_time(punch.at)
  }
}

fn Window.has_roster_edit(self, change: RosterEdit) -> Bool {
  @has_time(change.was.slot.end) or (change.now is some(now) and @has_time(now.slot.end))
}

spec fn Window.is_old_punch_edit(self, change: PunchEdit) -> Bool {
  (if change is :changed(was, _) | :removed(was) { @begins_after(was.at) })
    and if change is :changed(_, now) | :backdated(now) { @begins_after(now.at) }
}

spec fn Window.is_old_roster_edit(self, change: RosterEdit) -> Bool {
  @begins_after(change.was.slot.start)
    and @begins_after(change.was.slot.end)
    and if change.now is some(now) {
      @begins_after(now.slot.start) and @begins_after(now.slot.end)
    }
}
