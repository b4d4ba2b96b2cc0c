// Finds what was changed after the fact, and what that did to the hours.
import ./history { History, Records }
import ./punches { Punch }
import ./roster { Rostered }
import ./rules { Rules }
import ./timesheet { Timesheet }

pub type PunchEdit = changed(Punch, Punch) | removed(Punch) | backdated(Punch)

// `now` is none if the shift has gone from the roster.
pub data RosterEdit { was: Rostered, now: Rostered? }

// The edits that one run noticed. `since` is the time of the run before it.
pub data Revision {
  since: Moment,
  noticed: Moment,
  punches: List<PunchEdit>,
  roster: List<RosterEdit>,
}

// Returns a revision for each run but the first, even if it found no edits.
pub fn revisions(history: History) -> List<Revision> {
  var found = List<Revision>(), known = Records {}
  for at, run in history.runs {
    if history.runs.get(at - 1) is some(previous) {
      found.push(Revision {
        since: previous.at,
        noticed: run.at,
        punches: punch_edits(known.punches, run.punches, previous.at),
        roster: roster_edits(known.roster, run.roster, run.at),
      })
    }

    known.apply(run)
  }

  found
}

// A new punch is only an edit if its time is early enough that the last run should have seen it.
fn punch_edits(
  known: Map<Text, Punch>,
  changes: Map<Text, Punch?>,
  since: Moment,
) -> List<PunchEdit> {
  claim every id, version in changes {
    match (known.get(id), version) {
      (some(was), some(now)) => result.has(:changed(was, now))
      (some(was), none) => result.has(:removed(was))
      (none, some(now)) => now.at > since or result.has(:backdated(now))
      (none, none) => true
    }
  }

  var edits = List<PunchEdit>()
  for id, version in changes {
    match (known.get(id), version) {
      (some(was), some(now)) => edits.push(:changed(was, now))
      (some(was), none) => edits.push(:removed(was))
      (none, some(now)) if now.at <= since => edits.push(:backdated(now))
      (none, _) => {}
    }
  }

  edits
}

// Plans change all the time, so this is only about the worker's shifts that are already past.
fn roster_edits(
  known: Map<Text, Rostered>,
  changes: Map<Text, Rostered?>,
  noticed: Moment,
) -> List<RosterEdit> {
  changes.filter_map((id, now) => {
    was = try known.get(id)
    if not was.standing.is_yours or was.slot.start > noticed { return none }
    if now is some(current) and current.slot == was.slot and current.standing.is_yours {
      return none
    }

    RosterEdit { was, now }
  })
}

// Returns the hours before each revision, and last of all the hours as they stand. Each is worked
// out by undoing edits in today's punches, so that an edit to a shift that was still going on shows
// its full effect.
pub fn timesheets(
  found: [Revision],
  take punches: Map<Text, Punch>,
  now: Moment,
  rules: Rules,
) -> List<Timesheet> {
  claim result.size == found.size + 1

  var sheet = timesheet_of(punches, now, rules)
  var sheets: List<Timesheet> = [sheet]
  for revision in reverse found {
    for change in revision.punches {
      match change {
        :changed(was, _) | :removed(was) => punches[was.id] = was
        :backdated(added) => _ = punches.swap_remove(added.id)
      }
    }

    if not revision.punches.is_empty() { sheet = timesheet_of(punches, now, rules) }
    sheets.push(sheet)
  }

  sheets.reversed()
}

fn timesheet_of(punches: Map<Text, Punch>, now: Moment, rules: Rules) -> Timesheet {
  Timesheet(timesheet.shifts_until(now, punches.values(), rules), rules)
}
