import ./helpers { FewHours, GridPunch, Store, from_morning, punches_of, report_after, roster_of }
import ./punches { Kind }
import ./roster { Standing }

// Lists the ids of the rostered shifts that each clocked one was for.
fn matches(punched: Str) -> List<Text> {
  planned = roster_of("A 14 09:00 14 13:00 own, A 14 13:00 14 17:00 own, B 14 18:00 14 22:00 own")
  match_up(shifts.rebuild(punches_of(punched), 16h), planned)
    .map(visit => visit.rostered.map(each => each.slot.id).join(" "))
}

test "a shift is for the rostered ones that it overlaps, at its own store" {
  expect matches("A in 14 08:55, A out 14 13:00") == ["s1"]
  expect matches("A in 14 09:00, A out 14 17:00") == ["s1 s2"]
  expect matches("A in 14 18:00, A out 14 22:00") == [""]
}

test "a lone punch is for the rostered shift that it fits best" {
  expect matches("A in 14 12:55") == ["s2"]
  expect matches("A out 14 13:05") == ["s1"]
  expect matches("A break 14 15:00") == ["s2"]
  expect matches("A in 14 06:59") == [""]
}

test "a lone punch is set beside your own shift, if you have one there" {
  punched = "Mall in 14 09:00, Mall in 15 09:20, Mall out 16 17:00, Mall in 17 08:55"
  rostered = "Mall 14 09:00 14 13:00 given, Mall 14 09:00 14 17:00 taken, "
    + "Mall 15 09:00 15 17:00 own, Mall 15 09:30 15 13:00 taking, "
    + "Mall 16 09:00 16 17:00 given, Mall 16 13:00 16 17:00 taken, Mall 17 09:00 17 13:00 given"
  expect report_after([("20 12:00", punched)], rostered) == """
    Records as of Sun 2026-12-20 12:00

    Expected hours
      Week of     Regular  Overtime  Double time  Total  Before rounding  Before edits  Questions
      2026-12-14     0:00      0:00         0:00   0:00             0:00          0:00          5

    Shifts
      Date            In     Out    Store  Breaks  Roster
      Mon 2026-12-14  09:00  ?      Mall   -       09:00-17:00 (taken in a swap)
      Tue 2026-12-15  09:20  ?      Mall   -       09:00-17:00
      Wed 2026-12-16  ?      17:00  Mall   -       13:00-17:00 (taken in a swap)
      Thu 2026-12-17  08:55  ?      Mall   -       09:00-13:00 (given away in a swap)

    Questions
      - Mall has no clock-out after the clock-in on Mon 2026-12-14 09:00. That time isn't counted. When was it? For reference, the roster had Mon 2026-12-14 09:00 to 17:00 (taken in a swap).
      - You were rostered at Mall for Tue 2026-12-15 09:00 to 17:00, but weren't clocked in for 0:20 of it. Did you work that time?
      - Mall has no clock-out after the clock-in on Tue 2026-12-15 09:20. That time isn't counted. When was it? The next punch there is beyond the longest_shift in your rules. For reference, the roster had Tue 2026-12-15 09:00 to 17:00.
      - Mall has no clock-in before the clock-out on Wed 2026-12-16 17:00. That time isn't counted. When was it? For reference, the roster had Wed 2026-12-16 13:00 to 17:00 (taken in a swap).
      - Mall has no clock-out after the clock-in on Thu 2026-12-17 08:55. That time isn't counted. When was it? For reference, the roster had Thu 2026-12-17 09:00 to 13:00 (given away in a swap).

    Edits
      This is the first run, so there's nothing to compare with.

    """
}

test "a lone punch is set beside a shift that has no others, and then the nearest" {
  punched = "Mall in 14 09:00, Mall out 14 12:58, Mall out 14 14:55, "
    + "Mall in 15 11:15, Mall in 15 13:02, Mall out 15 17:00, Mall in 16 12:55"
  rostered = "Mall 14 09:00 14 13:00 own, Mall 14 13:30 14 17:30 own, "
    + "Mall 15 09:00 15 13:00 own, Mall 15 13:00 15 17:00 own, "
    + "Mall 16 09:00 16 13:00 own, Mall 16 13:00 16 17:00 own"
  expect report_after([("20 12:00", punched)], rostered) == """
    Records as of Sun 2026-12-20 12:00

    Expected hours
      Week of     Regular  Overtime  Double time  Total  Before rounding  Before edits  Questions
      2026-12-14     7:56      0:00         0:00   7:56             7:56          7:56          6

    Shifts
      Date            In     Out    Store  Breaks  Roster
      Mon 2026-12-14  09:00  12:58  Mall   -       09:00-13:00
      Mon 2026-12-14  ?      14:55  Mall   -       13:30-17:30
      Tue 2026-12-15  11:15  ?      Mall   -       09:00-13:00
      Tue 2026-12-15  13:02  17:00  Mall   -       13:00-17:00
      Wed 2026-12-16  12:55  ?      Mall   -       13:00-17:00

    Questions
      - You were rostered at Mall for Mon 2026-12-14 13:30 to 17:30, but weren't clocked in for 2:35 of it. Did you work that time?
      - Mall has no clock-in before the clock-out on Mon 2026-12-14 14:55. That time isn't counted. When was it? For reference, the roster had Mon 2026-12-14 13:30 to 17:30.
      - You were rostered at Mall for Tue 2026-12-15 09:00 to 13:00, but weren't clocked in for 2:15 of it. Did you work that time?
      - Mall has no clock-out after the clock-in on Tue 2026-12-15 11:15. That time isn't counted. When was it? For reference, the roster had Tue 2026-12-15 09:00 to 13:00.
      - You were rostered at Mall for Wed 2026-12-16 09:00 to 13:00, but it has no punches. Nothing is counted. Did you work it?
      - Mall has no clock-out after the clock-in on Wed 2026-12-16 12:55. That time isn't counted. When was it? For reference, the roster had Wed 2026-12-16 13:00 to 17:00.

    Edits
      This is the first run, so there's nothing to compare with.

    """
}

test "a lone punch goes to your own shift that has others, before a nearer one that isn't yours" {
  punched = "Mall in 14 09:00, Mall out 14 12:58, Mall out 14 14:55"
  rostered = "Mall 14 09:00 14 13:00 own, Mall 14 13:30 14 15:00 taking"
  expect report_after([("20 12:00", punched)], rostered) == """
    Records as of Sun 2026-12-20 12:00

    Expected hours
      Week of     Regular  Overtime  Double time  Total  Before rounding  Before edits  Questions
      2026-12-14     3:58      0:00         0:00   3:58             3:58          3:58          1

    Shifts
      Date            In     Out    Store  Breaks  Roster
      Mon 2026-12-14  09:00  12:58  Mall   -       09:00-13:00
      Mon 2026-12-14  ?      14:55  Mall   -       09:00-13:00

    Questions
      - Mall has no clock-in before the clock-out on Mon 2026-12-14 14:55. That time isn't counted. When was it? For reference, the roster had Mon 2026-12-14 09:00 to 13:00.

    Edits
      This is the first run, so there's nothing to compare with.

    """
}

test "a shift that was clocked at another store doesn't keep a lone punch from a rostered one" {
  punched = "Mall in 14 12:55, Quay in 14 14:00, Quay out 14 16:00"
  rostered = "Mall 14 09:00 14 13:00 own, Mall 14 13:00 14 17:00 own, Quay 14 14:00 14 16:00 own"
  expect report_after([("20 12:00", punched)], rostered) == """
    Records as of Sun 2026-12-20 12:00

    Expected hours
      Week of     Regular  Overtime  Double time  Total  Before rounding  Before edits  Questions
      2026-12-14     2:00      0:00         0:00   2:00             2:00          2:00          2

    Shifts
      Date            In     Out    Store  Breaks  Roster
      Mon 2026-12-14  12:55  ?      Mall   -       13:00-17:00
      Mon 2026-12-14  14:00  16:00  Quay   -       14:00-16:00

    Questions
      - You were rostered at Mall for Mon 2026-12-14 09:00 to 13:00, but it has no punches. Nothing is counted. Did you work it?
      - Mall has no clock-out after the clock-in on Mon 2026-12-14 12:55. That time isn't counted. When was it? For reference, the roster had Mon 2026-12-14 13:00 to 17:00.

    Edits
      This is the first run, so there's nothing to compare with.

    """
}

// Everything is within a few hours, and the roster is all at one store.
type Hour = Int where 0 <= it <= 6
type DrawnPunches = List<(Store, Kind, Hour)> where it.size <= 7
type Plans = List<(Hour, FewHours, Standing)> where it.size <= 4

fn shifts_of(drawn: DrawnPunches) -> List<Shift> {
  shifts.rebuild(from_morning.punches(drawn.map(each => GridPunch(each))), 16h)
}

fn roster_at_mall(plans: Plans) -> List<Rostered> {
  from_morning.roster(plans.map(((first, hours, standing)) => (Store.mall, first, hours, standing)))
}

// Whether the middle of any hour is within both.
fn shares_an_hour(shift: Shift, slot: Slot) -> Bool {
  shift.store() == slot.store
    and List.filled_by(9, hour => from_morning.at(hour) + 30m).any(middle => {
      shift.first().at < middle < shift.last().at and slot.start < middle < slot.end
    })
}

test "a shift of yours only loses a punch within it to another of yours that needs one" (
  drawn: DrawnPunches,
  plans: Plans,
) {
  (worked, planned) = (shifts_of(drawn), roster_at_mall(plans))
  matched = match_up(worked, planned)
  for each in planned {
    if not each.standing.is_yours or matched.any(visit => visit.rostered.has(each)) { continue }
    for visit in matched {
      is_within = visit.shift.punches.any(punch => each.slot.start < punch.at < each.slot.end)
      if not is_within or visit.shift.store() != each.slot.store { continue }

      expect visit.rostered.size == 1 and visit.rostered[0].standing.is_yours
      expect not worked.any(shift => shares_an_hour(shift, visit.rostered[0].slot))
    }
  }
}

// Keeps those that are wanted, unless there are none.
fn preferring(choices: [Rostered], is_wanted: fn(Rostered) -> Bool) -> List<Rostered> {
  if choices.any(is_wanted) { choices.filter(is_wanted) } else { copy choices }
}

test "the rostered shifts that each clocked one was for agree with a model" (
  drawn: DrawnPunches,
  plans: Plans,
) {
  (worked, planned) = (shifts_of(drawn), roster_at_mall(plans))
  for at, visit in match_up(worked, planned) {
    var expected = planned.filter(each => shares_an_hour(visit.shift, each.slot))
    if expected.is_empty() {
      // A shift is among the choices if it would be chosen with no other on the roster.
      choices = planned.filter(each => match_up(worked, [each])[at].rostered == [each])
      yours = preferring(choices, each => each.standing is :own | :taken | :giving)
      free = preferring(yours, each => not worked.any(other => shares_an_hour(other, each.slot)))
      expected = copy free.sorted_by(each => distance(visit.shift, each.slot)).first_items(1)
    }

    expect visit.rostered == expected
  }
}
