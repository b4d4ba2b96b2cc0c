// Puts edits into words.
import ./calendar { Calendar }
import ./edits { Effect, PunchEdit, RosterEdit, WeekChange }
import ./layout { bullets, section }
import ./length { Length }
import ./pay { Category }
import ./punches { Punch }
import ./roster { Slot }

// Earlier edits stay in every report, newest first, so that one which was missed isn't lost. The
// last of the effects is the latest run's.
pub fn sections(effects: [Effect], calendar: Calendar) -> List<Text> {
  if effects.is_empty() {
    return [section("Edits", "This is the first run, so there's nothing to compare with.")]
  }

  var parts = List<Text>()
  for at, effect in reverse effects {
    title = if at == effects.size - 1 {
      "Edits since the last run, on {calendar.show(effect.revision.since)}"
    } else {
      "Earlier edits, noticed on {calendar.show(effect.revision.noticed)}"
    }

    parts.push(section(title, bullets(describe(effect, calendar))))
  }

  parts
}

fn describe(effect: Effect, calendar: Calendar) -> List<Text> {
  effect.revision.punches.map(change => about_punch(change, calendar))
    + effect.revision.roster.map(change => about_roster(change, calendar))
    + effect.weeks.map(about_hours)
}

fn about_punch(change: PunchEdit, calendar: Calendar) -> Text {
  match change {
    :changed(was, now) =>
      "The {named(was, calendar)} was changed to a {named(now, calendar)}. Is that right?"
    :removed(was) => "The {named(was, calendar)} was removed. Why?"
    :backdated(now) => "A {named(now, calendar)} was added afterward. Is it right?"
  }
}

fn named(punch: Punch, calendar: Calendar) -> Text {
  "{punch.kind.title} at {punch.store} on {show_exactly(punch.at, calendar)}"
}

// An edit of a few seconds can decide how a punch is rounded, so those are shown too.
fn show_exactly(moment: Moment, calendar: Calendar) -> Text {
  if is_on_the_minute(moment) { return calendar.show(moment) }
  seconds = (moment - moment.round_down(1m)).float_seconds().to_fixed(6).without_trailing_zeros()
  "{calendar.show(moment)} and {seconds} s"
}

fn is_on_the_minute(moment: Moment) -> Bool { moment == moment.round_down(1m) }

fn about_roster(change: RosterEdit, calendar: Calendar) -> Text {
  was = "Your rostered shift at {place_and_time(change.was.slot, calendar)}"
  now = change.now else return "{was} was removed. Did you know?"
  if now.slot == change.was.slot {
    return "{was} is no longer yours{now.standing.note}. Did you know?"
  }

  "{was} was moved to {place_and_time(now.slot, calendar)}{now.standing.note}. Did you know?"
}

fn place_and_time(slot: Slot, calendar: Calendar) -> Text {
  if is_on_the_minute(slot.start) and is_on_the_minute(slot.end) {
    return "{slot.store} for {calendar.show_range(slot.start, slot.end)}"
  }

  "{slot.store} for {show_exactly(slot.start, calendar)} to {show_exactly(slot.end, calendar)}"
}

fn about_hours(change: WeekChange) -> Text {
  differences = Category.all.filter_map(category => {
    was = Length { minutes: change.before.minutes_in(category) }
    now = Length { minutes: change.after.minutes_in(category) }
    if was == now { none } else { "{category.title.lower_ascii()} from {was} to {now}" }
  })

  "In the week of {change.week}, these edits took {differences.join(" and ")}."
}
