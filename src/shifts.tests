import zone
import ./helpers { moment, punches_of }
import ./punches { Kind }

// Lists each shift's stretches, with breaks in parentheses, and then what it's missing.
fn describe(text: Str) -> Text {
  rebuild(punches_of(text), 16h)
    .map(shift => {
      stretches = shift.stretches().map(stretch => {
        times = "{zone.format("%R", stretch.start.at)}-{zone.format("%R", stretch.end.at)}"
        if stretch.is_break() { " ({times})" } else { " {times}" }
      })

      "{shift.store()}{stretches.join("")}{shift.gaps().map(gap => " no {gap.missing}").join("")}"
    })
    .join("; ")
}

test "punches are paired in any order, and across midnight" {
  expect describe("A out 15 06:00, A back 15 02:30, A in 14 22:00, A break 15 02:00")
    == "A 22:00-02:00 (02:00-02:30) 02:30-06:00"
  expect rebuild([], 16h).is_empty()
}

test "each store's punches are paired with each other" {
  expect describe("B in 14 09:00, A in 14 12:55, B out 14 13:00, A out 14 17:00")
    == "B 09:00-13:00; A 12:55-17:00"
  expect describe("A in 14 09:00, B out 14 17:00") == "A no clock-out; B no clock-in"
}

test "only the time beside a missing punch is left out" {
  expect describe("A in 14 09:00, A break 14 12:00, A out 14 17:00") == "A 09:00-12:00 no break end"
  expect describe("A in 14 09:00, A back 14 12:30, A out 14 17:00")
    == "A 12:30-17:00 no break start"
  expect describe("A break 14 12:00, A back 14 12:30, A out 14 17:00")
    == "A (12:00-12:30) 12:30-17:00 no clock-in"
  expect describe("A in 14 09:00, A break 14 12:00") == "A 09:00-12:00 no break end and clock-out"
  expect describe("A back 14 12:30") == "A no clock-in and break start no clock-out"
}

test "a second tap doesn't add time" {
  expect describe("A in 14 09:00, A in 14 09:01, A out 14 17:00, A out 14 17:01")
    == "A no clock-out; A 09:01-17:00; A no clock-in"
}

test "punches that are too far apart aren't paired" {
  expect describe("A in 14 09:00, A out 15 01:00") == "A 09:00-01:00"
  expect describe("A in 14 09:00, A out 15 01:01") == "A no clock-out; A no clock-in"
}

test "punches with the same time are put in an order that makes sense" {
  expect describe("A in 14 09:00, A in 14 13:00, A out 14 13:00, A out 14 17:00")
    == "A 09:00-13:00; A 13:00-17:00"
  expect describe("A out 14 09:00, A in 14 09:00") == "A 09:00-09:00"
  expect describe("A in 14 09:00, A out 14 13:00, A back 14 13:00, A break 14 13:00")
    == "A 09:00-13:00 (13:00-13:00) 13:00-13:00"
}

// Times are few, so that there are many ties.
type Pause = Int where 0 <= it <= 2
type Steps = List<(Bool, Pause)> where it.size <= 12

fn day_of(steps: Steps) -> List<Punch> {
  var day = List<Punch>(), state = State.off, at = moment("14 09:00")
  for (takes_break, pause) in steps {
    kind: Kind = match state {
      :off => :clock_in
      :working => if takes_break { :break_start } else { :clock_out }
      :on_break => :break_end
    }

    at += 10m * pause
    day.push(Punch { id: "{99 - day.size}", store: "A", kind, at })
    state = kind.after
  }

  day
}

fn gap_count(punches: [Punch]) -> Int { rebuild(punches, 16h).sum(shift => shift.gaps().size) }

test "a day with no missing punch has no gaps, however they're tied" (steps: Steps) {
  day = day_of(steps)
  expect gap_count(day) == if (day.last()?.kind.after else :off) is :off { 0 } else { 1 }
}

test "a punch that's missing between two ties makes no more than one gap" (steps: Steps) {
  day = day_of(steps)
  for missed in 0..day.size {
    later = day[missed + 1..].map(punch => Punch { ..punch, at: punch.at + 10m })
    expect gap_count(day[..missed] + later) <= gap_count(day) + 1
  }
}

// Any punches at all, whether or not they make sense.
type CrowdedPunches = List<(Kind, Pause)> where it.size <= 8

fn punches_from(drawn: [(Kind, Pause)], start: Moment) -> List<Punch> {
  List.filled_by(drawn.size, at => {
    Punch { id: "{start} {at}", store: "A", kind: drawn[at].0, at: start + 10m * drawn[at].1 }
  })
}

fn without_ids(punches: [Punch]) -> List<List<(Kind, Moment)>> {
  rebuild(punches, 16h).map(shift => shift.punches.map(punch => (punch.kind, punch.at)))
}

test "the punches' ids don't decide how they're paired" (drawn: CrowdedPunches) {
  start = moment("14 09:00")
  expect without_ids(punches_from(drawn, start))
    == without_ids(punches_from(drawn.reversed(), start))
}

test "one day's punches don't decide how the next day's are paired" (
  first: CrowdedPunches,
  second: CrowdedPunches,
) {
  monday = punches_from(first, moment("14 09:00"))
  tuesday = punches_from(second, moment("15 09:00"))
  expect without_ids(monday + tuesday) == without_ids(monday) + without_ids(tuesday)
}

test "a shift that's left open at one store doesn't decide a tie at another" {
  expect describe("A back 14 09:00, B out 14 09:00, B in 14 09:00")
    == "A no clock-in and break start no clock-out; B 09:00-09:00"
}

test "a missing break end doesn't cost the shift that follows straight on" {
  tie = each("A out 14 13:00, A in 14 13:00", "A in 14 13:00, A out 14 13:00")
  expect describe("A in 14 09:00, A break 14 12:00, {tie}, A out 14 17:00")
    == "A 09:00-12:00 no break end; A 13:00-17:00"
}

test "a break with no start isn't counted as work when it ends with the shift" {
  expect describe("A in 14 09:00, A back 14 13:00, A out 14 13:00")
    == "A 13:00-13:00 no break start"
}

test "a shift that's too old to go on doesn't decide a tie" {
  expect describe("A in 07 09:00, A in 14 09:00, A out 14 09:00, A out 14 22:00")
    == "A no clock-out; A 09:00-09:00; A no clock-in"

  // Its age goes by its first punch.
  expect describe("A in 13 16:00, A back 13 20:00, A in 14 09:00, A out 14 09:00")
    == "A no break start no clock-out; A 09:00-09:00"
}
