// Every version of every record that a run has seen. It's only ever added to.
import json { Json }
import ./calendar { Instant }
import ./changes
import ./punches { Punch }
import ./roster { Rostered }

// The worker's id at each service.
pub data Worker { clock: Text, roster: Text }

// What the services hold at one time, by id.
pub data Records { punches: Map<Text, Punch> = Map(), roster: Map<Text, Rostered> = Map() }

// What one run found to be new or different. A record that had been removed is none.
pub data Run { at: Instant, punches: Map<Text, Punch?>, roster: Map<Text, Rostered?> }

pub type History { pub readonly worker: Worker, pub readonly runs: List<Run> = [] }
pub History is Json { is_saved = true }

pub fn History.new(take worker: Worker) -> History { History { worker } }

pub fn History.add_run(edit self, at: Instant, fetched: Records) {
  // Earlier runs stay as they were.
  claim @runs.size == (old @runs).size + 1 and identical(@runs[..@runs.size - 1], old @runs)

  // Each punch is now on record as the clock has it.
  claim every id: Text { last_seen(@runs, id) == fetched.punches.get(id) }

  // The new run has its own time, and only the punches that differ.
  claim @runs[@runs.size - 1].at == at
  claim every id, version in @runs[@runs.size - 1].punches { version != last_seen(old @runs, id) }

  known = @latest()
  @runs.push(Run {
    at,
    punches: changes.between(known.punches, fetched.punches),
    roster: changes.between(known.roster, fetched.roster),
  })
}

// Returns the records as the last run found them.
pub fn History.latest(self) -> Records {
  claim every id: Text { result.punches.get(id) == last_seen(@runs, id) }

  var records = Records {}
  for run in @runs { records.apply(run) }

  records
}

// An honest punch can be dated a little after the run that saw it. A run is dated by when it began,
// and the time clock may be ahead of the worker's computer.
const early_margin: Duration = 5m

// The time of the first run that saw a punch over five minutes early, by the punch's id and time.
pub type SeenEarly = Map<(Text, Moment), Moment>

pub fn History.seen_early(self) -> SeenEarly {
  claim every key: (Text, Moment) { result.get(key) == first_seen_early(@runs, key.0, key.1) }

  var first_runs = SeenEarly(), known = Map<Text, Punch>()
  for at, run in @runs {
    invariant every id: Text { known.get(id) == last_seen(@runs[..at], id) }
    invariant every key: (Text, Moment) {
      first_runs.get(key) == first_seen_early(@runs[..at], key.0, key.1)
    }

    changes.apply(edit known, run.punches)

    // An unchanged punch was at least as early for the run before, unless the computer's clock has
    // been set back since.
    is_set_back = at > 0 and run.at < @runs[at - 1].at
    ids = if is_set_back { known.keys() } else { run.punches.keys() }
    for done, id in ids {
      invariant every key: (Text, Moment) {
        runs_read = if ids[..done].has(key.0) { at + 1 } else { at }
        first_runs.get(key) == first_seen_early(@runs[..runs_read], key.0, key.1)
      }

      if known.get(id) is some(punch) and punch.at - run.at > early_margin {
        _ = first_runs.get_or_insert((id, punch.at), run.at)
      }
    }
  }

  first_runs
}

spec fn first_seen_early(runs: [Run], id: Text, time: Moment) -> Moment? {
  run = runs.last() else return none
  if first_seen_early(runs[..runs.size - 1], id, time) is some(earlier) { return earlier }
  if last_seen(runs, id)?.at == time and time - run.at > 5m { run.at } else { none }
}

pub fn Records.apply(edit self, run: Run) {
  changes.apply(edit @punches, run.punches)
  changes.apply(edit @roster, run.roster)
}

pub spec fn last_seen(runs: [Run], id: Text) -> Punch? {
  run = runs.last() else return none
  if run.punches.get(id) is some(version) { version } else { last_seen(runs[..runs.size - 1], id) }
}
