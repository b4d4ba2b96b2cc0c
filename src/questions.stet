// What the worker should ask about, where the records are incomplete or disagree.
import ./calendar { Calendar, Minute, minute_of }
import ./history { SeenEarly }
import ./length { Length }
import ./punches { Punch }
import ./roster { Rostered }
import ./rules { Rules }
import ./shifts { Gap, Stretch }
import ./timesheet
import ./visits { Bounds, Visit }

// `at` is the time that the question is about, and `until` is the latest time in its text.
// `is_seen_early` marks the question of who entered a punch that a run saw more than five minutes
// early.
pub data Question { at: Moment, until: Moment, text: Text, is_seen_early: Bool = false }
  where at <= until

// Returns the questions in order of time. Those with the same time stay in the order that they're
// listed here.
pub fn ask(
  punches: [Punch],
  seen_early: SeenEarly,
  matched: [Visit],
  planned: [Rostered],
  now: Moment,
  rules: Rules,
) -> List<Question> {
  // Every missing punch gets a question, whatever the time is.
  claim every visit in matched { asks_for_all(result, visit.shift.gaps(), visit) }

  // A punch that was entered ahead of time is asked about, both before its time and after.
  claim every punch in punches {
    if punch.at > now { result.has(about_future(punch, seen_early, rules.calendar)) }
  }

  claim every punch in punches {
    if punch.at <= now and seen_early.get((punch.id, punch.at)) is some(seen) {
      result.has(about_early(punch, seen, rules.calendar))
    }
  }

  // If a run saw it early, its question is marked, so that --since can't leave it out.
  claim every punch in punches {
    if seen_early.has((punch.id, punch.at)) {
      any question in result { question.at == punch.at and question.is_seen_early }
    }
  }

  stretches = matched.flat_map(visit => visit.shift.stretches())
  in_order_of_time([
    about_overlaps(stretches, rules.calendar),
    about_shifts(matched, now, rules),
    about_roster(planned, matched, now, rules),
    about_long_breaks(stretches, rules),
    about_times_off(stretches, planned, rules),
    about_punches_ahead(punches, seen_early, now, rules.calendar),
  ])
}

fn in_order_of_time(take kinds: List<List<Question>>) -> List<Question> {
  claim every kind in old kinds {
    every question in kind { result.has(question) }
  }

  var questions = List<Question>()
  for kind in take kinds { questions += kind }
  questions.sort_by(question => question.at)
  questions
}

fn about_overlaps(stretches: [Stretch], calendar: Calendar) -> List<Question> {
  work = stretches.filter(stretch => not stretch.is_break()).sorted_by(stretch => stretch.start.at)

  var questions = List<Question>(), last_to_end: Stretch? = none
  for stretch in work {
    if last_to_end is some(earlier) {
      start = stretch.start.at
      end = min(earlier.end.at, stretch.end.at)
      if minute_of(start) < minute_of(end) {
        var times = Times(start, calendar)
        text = "You were clocked in at both {earlier.start.store} and {stretch.start.store} from "
          + "{times.show_range(start, end)}. That time is counted once. Where were you?"
        questions.push(times.question(text))
      }

      if earlier.end.at >= stretch.end.at { continue }
    }

    last_to_end = stretch
  }

  questions
}

// Asks about each shift's missing punches, and then whether payroll knows of it.
fn about_shifts(matched: [Visit], now: Moment, rules: Rules) -> List<Question> {
  claim every visit in matched { asks_for_all(result, visit.shift.gaps(), visit) }

  var questions = List<Question>()
  for at, visit in matched {
    gaps = visit.shift.gaps()
    for next, gap in gaps {
      invariant every done in matched[..at] { asks_for_all(questions, done.shift.gaps(), done) }
      invariant asks_for_all(questions, gaps[..next], visit)

      questions.push(about_gap(gap, visit, now, rules))
    }

    if about_unrostered(visit, rules) is some(question) { questions.push(question) }
  }

  questions
}

spec fn asks_for_all(questions: [Question], gaps: [Gap], visit: Visit) -> Bool {
  every gap in gaps {
    any question in questions { asks_for(question, gap, visit) }
  }
}

// It names the store and what's missing, and is dated by the punch before the gap, if there's one.
spec fn asks_for(question: Question, gap: Gap, visit: Visit) -> Bool {
  question.text.starts_with("{visit.shift.store()} has no {gap.missing} ")
    and question.at == (gap.after else visit.shift.first()).at
}

fn about_gap(gap: Gap, visit: Visit, now: Moment, rules: Rules) -> Question {
  claim asks_for(result, gap, visit)

  var times = Times(gap.after?.at else visit.shift.first().at, rules.calendar)
  var sides = List<Text>()
  if gap.after is some(punch) { sides.push("after the {times.show_punch(punch)}") }
  if gap.before is some(punch) { sides.push("before the {times.show_punch(punch)}") }

  var text = "{visit.shift.store()} has no {gap.missing} {sides.join(" and ")}."
  text += " That time isn't counted."

  is_at_end = gap.before is none
  if is_at_end and may_be_going_on(visit, now, rules) {
    text += " Were you still at work on {times.show(now)}?"
  } else {
    text += " When was it?"
  }

  if is_at_end and visit.bounds.is_cut_off {
    text += " The next punch there is beyond the longest_shift in your rules."
  }

  for each in visit.rostered {
    text += " For reference, the roster had {times.show_rostered(each)}."
  }

  times.question(text)
}

fn may_be_going_on(visit: Visit, now: Moment, rules: Rules) -> Bool {
  visit.is_latest and now - visit.shift.first().at <= rules.longest_shift
}

fn about_unrostered(visit: Visit, rules: Rules) -> Question? {
  // "It's counted" is true, by the rule that the hours are proved to follow, and no unrostered
  // shift that counts goes without the question.
  claim (result is not none)
    == ((any minute: Minute { timesheet.pays_for(visit.shift, minute, rules) })
      and every each in visit.rostered { not each.standing.is_yours })

  if visit.rostered.any(each => each.standing.is_yours) { return none }
  if not timesheet.is_counted(visit.shift, rules) { return none }

  start = visit.shift.first().at
  note = visit.rostered.first()?.standing.note else ""
  var times = Times(start, rules.calendar)
  text = "Your shift at {visit.shift.store()} from {times.show(start)} isn't on your "
    + "roster{note}. It's counted. Does payroll know that you worked it?"
  times.question(text)
}

// Asks about each of the worker's rostered shifts that's over.
fn about_roster(
  planned: [Rostered],
  matched: [Visit],
  now: Moment,
  rules: Rules,
) -> List<Question> {
  clocked = bounds_by_slot(matched)
  planned.filter_map(each => {
    if not each.standing.is_yours or each.slot.end > now { return none }
    about_rostered(each, clocked.get(each.slot.id) else [], rules)
  })
}

fn bounds_by_slot(matched: [Visit]) -> Map<Text, List<Bounds>> {
  var clocked = Map<Text, List<Bounds>>()
  for visit in matched {
    for each in visit.rostered { clocked.get_or_insert(each.slot.id, []).push(visit.bounds) }
  }

  clocked
}

fn about_rostered(rostered: Rostered, clocked: [Bounds], rules: Rules) -> Question? {
  slot = rostered.slot
  var times = Times(slot.start, rules.calendar)
  opening = "You were rostered at {slot.store} for {times.show_rostered(rostered)}"
  if clocked.is_empty() {
    text = "{opening}, but it has no punches. Nothing is counted. Did you work it?"
    return times.question(text)
  }

  // Time beside a missing punch has a question of its own.
  minutes = visits.unclocked(slot, clocked) / 1m
  if 1m * minutes <= rules.roster_tolerance { return none }
  text = "{opening}, but weren't clocked in for {Length { minutes }} of it. Did you work that time?"
  times.question(text)
}

// Two short breaks look like one long one if the punches between them are missing.
fn about_long_breaks(stretches: [Stretch], rules: Rules) -> List<Question> {
  stretches.filter_map(stretch => {
    minutes = stretch.minutes()
    if timesheet.is_paid(stretch, rules) or 1m * minutes <= rules.longest_break { return none }

    var times = Times(stretch.start.at, rules.calendar)
    range = times.show_range(stretch.start.at, stretch.end.at)
    text = "Your break at {stretch.start.store} from {range} lasted {Length { minutes }}. "
      + "It's unpaid. Are punches missing?"
    times.question(text)
  })
}

// Two shifts look like one long one if the clock-out and clock-in between them are missing. Each
// store's stretches are in order of time.
fn about_times_off(stretches: [Stretch], planned: [Rostered], rules: Rules) -> List<Question> {
  by_store = stretches.group_by(stretch => stretch.start.store)
  roster.times_off(planned).filter_map(off => {
    if off.end - off.start <= rules.longest_break { return none }

    there = try by_store.get(off.store)
    around = try there.get(there.partition_point(stretch => stretch.start.at <= off.start) - 1)
    if around.is_break() or around.end.at < off.end { return none }

    var times = Times(off.start, rules.calendar)
    range = times.show_range(off.start, off.end)
    text = "You were clocked in at {off.store} from {range}, between two rostered shifts. "
      + "It's counted. Are punches missing?"
    times.question(text)
  })
}

fn about_punches_ahead(
  punches: [Punch],
  seen_early: SeenEarly,
  now: Moment,
  calendar: Calendar,
) -> List<Question> {
  claim every punch in punches {
    if punch.at > now {
      result.has(about_future(punch, seen_early, calendar))
    } else if seen_early.get((punch.id, punch.at)) is some(seen) {
      result.has(about_early(punch, seen, calendar))
    }
  }

  claim every punch in punches {
    if seen_early.has((punch.id, punch.at)) {
      any question in result { question.at == punch.at and question.is_seen_early }
    }
  }

  punches.filter_map(punch => {
    if punch.at > now { return about_future(punch, seen_early, calendar) }
    about_early(punch, try seen_early.get((punch.id, punch.at)), calendar)
  })
}

fn about_future(punch: Punch, seen_early: SeenEarly, calendar: Calendar) -> Question {
  var times = Times(punch.at, calendar)
  text = "{punch.store} has a {times.show_punch(punch)}, which is still to come. It isn't counted. "
    + "Who entered it?"
  times.question(text, is_seen_early: seen_early.has((punch.id, punch.at)))
}

fn about_early(punch: Punch, seen: Moment, calendar: Calendar) -> Question {
  var times = Times(punch.at, calendar)
  text = "{punch.store} has a {times.show_punch(punch)}, which was already there on "
    + "{times.show(seen)}. Who entered it?"
  times.question(text, is_seen_early: true)
}

// Writes each time in one question's text, so that the question's `until` is always the latest.
type Times { at: Moment, until: Moment, calendar: read Calendar } where at <= until

fn Times.new(at: Moment, calendar: Calendar) -> Times { Times { at, until: at, calendar } }

fn Times.show(edit self, moment: Moment) -> Text {
  @until = max(@until, moment)
  @calendar.show(moment)
}

fn Times.show_range(edit self, start: Moment, end: Moment) -> Text {
  @until = max(@until, end)
  @calendar.show_range(start, end)
}

fn Times.show_punch(edit self, punch: Punch) -> Text { "{punch.kind.title} on {@show(punch.at)}" }

fn Times.show_rostered(edit self, rostered: Rostered) -> Text {
  "{@show_range(rostered.slot.start, rostered.slot.end)}{rostered.standing.note}"
}

fn Times.question(self, take text: Text, is_seen_early: Bool = false) -> Question {
  Question { at: @at, until: @until, text, is_seen_early }
}
