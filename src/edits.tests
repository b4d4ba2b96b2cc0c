import ./helpers { from_morning, moment, new_history, records_of, rules_with }

// Each run finds a clock-in and a clock-out at some hour, or finds them gone. The hours are few, so
// that punches often stay the same, come back, or fall on the very time of a run.
type Hour = Int where 0 <= it <= 5
type Sightings = List<(Hour?, Hour?)> where 1 <= it.size <= 6

fn punches_at(sighting: (Hour?, Hour?)) -> Map<Text, Punch> {
  var found = Map<Text, Punch>()
  if sighting.0 is some(hour) {
    found["in"] = Punch { id: "in", store: "A", kind: :clock_in, at: from_morning.at(hour) }
  }

  if sighting.1 is some(hour) {
    found["out"] = Punch { id: "out", store: "A", kind: :clock_out, at: from_morning.at(hour) }
  }

  found
}

// The runs are an hour apart.
fn history_of(seen: [Map<Text, Punch>]) -> History {
  var kept = new_history()
  for hour, punches in seen { kept.add_run(from_morning.at(hour), Records { punches }) }
  kept
}

test "each run's edits are its differences from the run before it" (sightings: Sightings) {
  seen = sightings.map(punches_at)
  found = revisions(history_of(seen))
  expect found.size == seen.size - 1

  for hour, revision in found {
    var expected = List<PunchEdit>()
    for id, was in seen[hour] {
      now = seen[hour + 1].get(id) else {
        expected.push(:removed(was))
        continue
      }

      if now != was { expected.push(:changed(was, now)) }
    }

    for id, now in seen[hour + 1] {
      if not seen[hour].has(id) and now.at <= from_morning.at(hour) {
        expected.push(:backdated(now))
      }
    }

    expect revision.since == from_morning.at(hour) and revision.noticed == from_morning.at(hour + 1)
    expect revision.punches.size == expected.size
    expect expected.all(change => revision.punches.has(change))
  }
}

// Returns a punch as it would be today if nothing had been edited after the run at this hour.
fn unedited(id: Str, seen: [Map<Text, Punch>], hour: Int) -> Punch? {
  first = hour + (try seen[hour..].find_where(punches => punches.has(id)))
  punch = try seen[first].get(id)
  if first == hour or punch.at > from_morning.at(first - 1) { punch } else { none }
}

test "the hours before a revision have it and all later ones undone" (sightings: Sightings) {
  seen = sightings.map(punches_at)
  given = rules_with()
  var punches = copy seen[seen.size - 1]
  now = from_morning.at(6)
  current = timesheet_of(punches, now, given)
  sheets = undo_each(revisions(history_of(seen)), edit punches, current, now, given)

  for hour, sheet in sheets {
    var expected = 0
    if (unedited("in", seen, hour), unedited("out", seen, hour)) is (some(start), some(end)) {
      expected = max((end.at - start.at) / 1m, 0)
    }

    expect sheet.total(given.calendar.week_at(from_morning.at(0))) == expected
  }
}

test "undoing every edit gives each punch as it was first seen" (sightings: Sightings) {
  seen = sightings.map(punches_at)
  (punches, now, given) = (seen[seen.size - 1], from_morning.at(6), rules_with())
  current = timesheet_of(punches, now, given)
  undone = undo_all(revisions(history_of(seen)), punches, current, now, given)
  expect undone.unedited.sorted_by(punch => punch.id[..])
    == [unedited("in", seen, 0), unedited("out", seen, 0)].filter_map(punch => punch)
}

fn edits_on_removing(rostered: Str, noticed: Str) -> Int {
  var kept = new_history()
  kept.add_run(moment("13 09:00"), records_of("", rostered))
  kept.add_run(moment(noticed), Records {})
  revisions(kept)[0].roster.size
}

test "a change to the roster counts if the shift was yours, and had begun when it was noticed" {
  expect edits_on_removing("A 14 09:00 14 17:00 own", "14 08:59") == 0
  expect edits_on_removing("A 14 09:00 14 17:00 {each("own", "taken", "giving")}", "14 09:00") == 1
  expect edits_on_removing("A 14 09:00 14 17:00 {each("given", "taking")}", "15 09:00") == 0
}
