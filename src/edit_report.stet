// Puts edits into words.
import ./calendar { Calendar }
import ./edits { PunchEdit, Revision, RosterEdit }
import ./length { Length }
import ./pay { Category }
import ./punches { Punch }
import ./roster { Slot }
import ./timesheet { Timesheet }
import ./window { Window }

// Returns a line for each edit, and then one for each shown week whose hours they changed.
pub fn describe(
  revision: Revision,
  before: Timesheet,
  after: Timesheet,
  shown: Window,
  calendar: Calendar,
) -> List<Text> {
  revision.punches.map(change => about_punch(change, calendar))
    + revision.roster.map(change => about_roster(change, calendar))
    + about_hours(before, after, shown)
}

fn about_punch(change: PunchEdit, calendar: Calendar) -> Text {
  match change {
    :changed(was, now) =>
      "The {named(was, calendar)} was changed to a {named(now, calendar)}. Is that right?"
    :removed(was) => "The {named(was, calendar)} was removed. Why?"
    :backdated(now) => "A {named(now, calendar)} was added afterward. Is it right?"
  }
}

fn named(punch: Punch, calendar: Calendar) -> Text {
  "{punch.kind.title} at {punch.store} on {show_exactly(punch.at, calendar)}"
}

// An edit of a few seconds can decide how a punch is rounded, so those are shown too.
fn show_exactly(moment: Moment, calendar: Calendar) -> Text {
  if is_on_the_minute(moment) { return calendar.show(moment) }
  seconds = (moment - moment.round_down(1m)).float_seconds().to_fixed(6).without_trailing_zeros()
  "{calendar.show(moment)} and {seconds} s"
}

fn is_on_the_minute(moment: Moment) -> Bool { moment == moment.round_down(1m) }

fn about_roster(change: RosterEdit, calendar: Calendar) -> Text {
  was = "Your rostered shift at {place_and_time(change.was.slot, calendar)}"
  now = change.now else return "{was} was removed. Did you know?"
  if now.slot == change.was.slot {
    return "{was} is no longer yours{now.standing.note}. Did you know?"
  }

  "{was} was moved to {place_and_time(now.slot, calendar)}{now.standing.note}. Did you know?"
}

fn place_and_time(slot: Slot, calendar: Calendar) -> Text {
  if is_on_the_minute(slot.start) and is_on_the_minute(slot.end) {
    return "{slot.store} for {calendar.show_range(slot.start, slot.end)}"
  }

  "{slot.store} for {show_exactly(slot.start, calendar)} to {show_exactly(slot.end, calendar)}"
}

fn about_hours(before: Timesheet, after: Timesheet, shown: Window) -> List<Text> {
  Set.of(before.weeks() + after.weeks()).keys().sorted().filter_map(week => {
    if not shown.has_week(week) { return none }

    differences = Category.all.filter_map(category => {
      was = Length { minutes: before.minutes_in(week, category) }
      now = Length { minutes: after.minutes_in(week, category) }
      if was == now { none } else { "{category.title.lower_ascii()} from {was} to {now}" }
    })

    if differences.is_empty() { return none }
    "In the week of {week}, these edits took {differences.join(" and ")}."
  })
}
