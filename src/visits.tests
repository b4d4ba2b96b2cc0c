import ./helpers { FewHours, GridPunch, Store, from_morning, punches_of, roster_of }
import ./punches { Kind }
import ./roster { Standing }

// Lists the ids of the rostered shifts that each clocked one was for.
fn matches(punched: Str) -> List<Text> {
  planned = roster_of("A 14 09:00 14 13:00 own, A 14 13:00 14 17:00 own, B 14 18:00 14 22:00 own")
  match_up(shifts.rebuild(punches_of(punched), 16h), planned)
    .map(visit => visit.rostered.map(each => each.slot.id).join(" "))
}

test "a shift is for the rostered ones that it overlaps, at its own store" {
  expect matches("A in 14 08:55, A out 14 13:00") == ["s1"]
  expect matches("A in 14 09:00, A out 14 17:00") == ["s1 s2"]
  expect matches("A in 14 18:00, A out 14 22:00") == [""]
}

test "a stray punch is for the rostered shift that it fits best" {
  expect matches("A in 14 12:55") == ["s2"]
  expect matches("A out 14 13:05") == ["s1"]
  expect matches("A break 14 15:00") == ["s2"]
  expect matches("A in 14 06:59") == [""]
}

// Everything is within a few hours, and the roster is all at one store.
type Hour = Int where 0 <= it <= 6
type DrawnPunches = List<(Store, Kind, Hour)> where it.size <= 7
type Plans = List<(Hour, FewHours, Standing)> where it.size <= 4

fn shifts_of(drawn: DrawnPunches) -> List<Shift> {
  shifts.rebuild(from_morning.punches(drawn.map(each => GridPunch(each))), 16h)
}

fn roster_at_mall(plans: Plans) -> List<Rostered> {
  from_morning.roster(plans.map(((first, hours, standing)) => (Store.mall, first, hours, standing)))
}

// Whether the middle of any hour is within both.
fn shares_an_hour(shift: Shift, slot: Slot) -> Bool {
  shift.store() == slot.store
    and List.filled_by(9, hour => from_morning.at(hour) + 30m).any(middle => {
      shift.first().at < middle < shift.last().at and slot.start < middle < slot.end
    })
}

test "a shift of yours only loses a punch within it to another of yours that needs one" (
  drawn: DrawnPunches,
  plans: Plans,
) {
  (worked, planned) = (shifts_of(drawn), roster_at_mall(plans))
  matched = match_up(worked, planned)
  for each in planned {
    if not each.standing.is_yours or matched.any(visit => visit.rostered.has(each)) { continue }
    for visit in matched {
      is_within = visit.shift.punches.any(punch => each.slot.start < punch.at < each.slot.end)
      if not is_within or visit.shift.store() != each.slot.store { continue }

      expect visit.rostered.size == 1 and visit.rostered[0].standing.is_yours
      expect not worked.any(shift => shares_an_hour(shift, visit.rostered[0].slot))
    }
  }
}

// Keeps those that are wanted, unless there are none.
fn preferring(choices: [Rostered], is_wanted: fn(Rostered) -> Bool) -> List<Rostered> {
  if choices.any(is_wanted) { choices.filter(is_wanted) } else { copy choices }
}

test "the rostered shifts that each clocked one was for agree with a model" (
  drawn: DrawnPunches,
  plans: Plans,
) {
  (worked, planned) = (shifts_of(drawn), roster_at_mall(plans))
  for at, visit in match_up(worked, planned) {
    var expected = planned.filter(each => shares_an_hour(visit.shift, each.slot))
    if expected.is_empty() {
      // A shift is among the choices if it would be chosen with no other on the roster.
      choices = planned.filter(each => match_up(worked, [each])[at].rostered == [each])
      yours = preferring(choices, each => each.standing is :own | :taken | :giving)
      free = preferring(yours, each => not worked.any(other => shares_an_hour(other, each.slot)))
      expected = copy free.sorted_by(each => distance(visit.shift, each.slot)).first_items(1)
    }

    expect visit.rostered == expected
  }
}
