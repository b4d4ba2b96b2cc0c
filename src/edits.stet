// Finds what was changed after the fact, and what that did to the hours.
import time
import ./history { History, Records, last_seen }
import ./hours { Hours }
import ./punches { Punch }
import ./roster { Rostered }
import ./rules { Rules }
import ./timesheet { Timesheet }

pub type PunchEdit = changed(Punch, Punch) | removed(Punch) | backdated(Punch)

// `now` is none if the shift has gone from the roster.
pub data RosterEdit { was: Rostered, now: Rostered? }

// The edits that one run noticed. `since` is the time of the run before it.
pub data Revision {
  since: Moment,
  noticed: Moment,
  punches: List<PunchEdit>,
  roster: List<RosterEdit>,
}

// Returns a revision for each run but the first, even if it found no edits.
pub fn revisions(history: History) -> List<Revision> {
  claim result.size == max(history.runs.size - 1, 0)
  claim every at, revision in result { is_revision_after(at, revision, history) }

  var found = List<Revision>(), known = Records {}
  for at, run in history.runs {
    invariant found.size == max(at - 1, 0)
    invariant every id: Text { known.punches.get(id) == last_seen(history.runs[..at], id) }

    if history.runs.get(at - 1) is some(previous) {
      found.push(Revision {
        since: previous.at,
        noticed: run.at,
        punches: punch_edits(known.punches, run.punches, previous.at),
        roster: roster_edits(known.roster, run.roster, run.at),
      })
    }

    known.apply(run)
  }

  found
}

// The revision has exactly the edits that the run after `previous` recorded, each of them once.
spec fn is_revision_after(previous: Int, revision: Revision, history: History) -> Bool {
  runs = history.runs
  0 <= previous < runs.size - 1
    and revision.since == runs[previous].at
    and revision.noticed == runs[previous + 1].at
    and revision.punches == runs[previous + 1].punches.entry_list().flat_map(entry => {
      edits_of(last_seen(runs[..previous + 1], entry.key), entry.value, runs[previous].at)
    })
}

// What to report of a punch that differs from the last run's, which is one edit or none.
spec fn edits_of(before: Punch?, after: Punch?, since: Moment) -> List<PunchEdit> {
  match (before, after) {
    (some(was), some(now)) => [:changed(was, now)]
    (some(was), none) => [:removed(was)]
    (none, some(now)) => if now.at > since { [] } else { [:backdated(now)] }
    (none, none) => []
  }
}

// A new punch is only an edit if its time is early enough that the last run should have seen it.
fn punch_edits(
  known: Map<Text, Punch>,
  changes: Map<Text, Punch?>,
  since: Moment,
) -> List<PunchEdit> {
  claim result == changes.entry_list()
    .flat_map(entry => { edits_of(known.get(entry.key), entry.value, since) })

  var edits = List<PunchEdit>()
  for id, version in changes {
    match (known.get(id), version) {
      (some(was), some(now)) => edits.push(:changed(was, now))
      (some(was), none) => edits.push(:removed(was))
      (none, some(now)) if now.at <= since => edits.push(:backdated(now))
      (none, _) => {}
    }
  }

  edits
}

// Plans change all the time, so this is only about the worker's shifts that are already past.
fn roster_edits(
  known: Map<Text, Rostered>,
  changes: Map<Text, Rostered?>,
  noticed: Moment,
) -> List<RosterEdit> {
  changes.filter_map((id, now) => {
    was = try known.get(id)
    if not was.standing.is_yours or was.slot.start > noticed { return none }
    if now is some(current) and current.slot == was.slot and current.standing.is_yours {
      return none
    }

    RosterEdit { was, now }
  })
}

pub data WeekChange { week: time.Date, before: Hours, after: Hours }

// One run's edits, and the weeks whose hours they changed, in order of date.
pub data Effect { revision: Revision, weeks: List<WeekChange> }

pub fn Effect.is_empty(self) -> Bool {
  @revision.punches.is_empty() and @revision.roster.is_empty() and @weeks.is_empty()
}

// `unedited` has today's punches with every edit undone.
pub data Undone { effects: List<Effect>, unedited: List<Punch> }

// Works back from today's punches, and the hours that they come to.
pub fn undo_all(
  found: [Revision],
  take punches: Map<Text, Punch>,
  current: Timesheet,
  now: Moment,
  rules: Rules,
) -> Undone {
  sheets = undo_each(found, edit punches, current, now, rules)
  effects = List.filled_by(found.size, at => {
    Effect { revision: found[at], weeks: week_changes(found[at], sheets[at], sheets[at + 1]) }
  })

  Undone { effects, unedited: punches.values() }
}

fn week_changes(revision: Revision, before: Timesheet, after: Timesheet) -> List<WeekChange> {
  // Most runs find no edit, and it would be slow to compare every week for each of those.
  if revision.punches.is_empty() { return [] }

  Set.of(before.weeks() + after.weeks())
    .map(week => WeekChange { week, before: before.hours_in(week), after: after.hours_in(week) })
    .filter(change => change.before != change.after)
    .sorted_by(change => change.week)
}

// Undoes the revisions, newest first. Returns the hours before each, and last of all the hours as
// they stand. It begins with today's punches, so that an edit to a shift that was still going on
// shows its full effect.
fn undo_each(
  found: [Revision],
  edit punches: Map<Text, Punch>,
  current: Timesheet,
  now: Moment,
  rules: Rules,
) -> List<Timesheet> {
  claim result.size == found.size + 1

  var sheet = current
  var sheets: List<Timesheet> = [sheet]
  for revision in reverse found {
    undo(revision, edit punches)
    if not revision.punches.is_empty() { sheet = timesheet_of(punches, now, rules) }
    sheets.push(sheet)
  }

  sheets.reversed()
}

fn undo(revision: Revision, edit punches: Map<Text, Punch>) {
  for change in revision.punches {
    match change {
      :changed(was, _) | :removed(was) => punches[was.id] = was
      :backdated(added) => _ = punches.swap_remove(added.id)
    }
  }
}

fn timesheet_of(punches: Map<Text, Punch>, now: Moment, rules: Rules) -> Timesheet {
  Timesheet(timesheet.shifts_until(now, punches.values(), rules), rules)
}
