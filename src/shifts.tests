import zone
import ./helpers { moment, punches_of }
import ./punches { Kind }

// Lists each shift's stretches, with breaks in parentheses, and then what it's missing.
fn describe(text: Str) -> Text {
  rebuild(punches_of(text), 16h)
    .map(shift => {
      stretches = shift.stretches().map(stretch => {
        times = "{zone.format("%R", stretch.start.at)}-{zone.format("%R", stretch.end.at)}"
        if stretch.is_break() { " ({times})" } else { " {times}" }
      })

      "{shift.store()}{stretches.join("")}{shift.gaps().map(gap => " no {gap.missing}").join("")}"
    })
    .join("; ")
}

test "punches are paired in any order, and across midnight" {
  expect describe("A out 15 06:00, A back 15 02:30, A in 14 22:00, A break 15 02:00")
    == "A 22:00-02:00 (02:00-02:30) 02:30-06:00"
  expect rebuild([], 16h).is_empty()
}

test "each store's punches are paired with each other" {
  expect describe("B in 14 09:00, A in 14 12:55, B out 14 13:00, A out 14 17:00")
    == "B 09:00-13:00; A 12:55-17:00"
  expect describe("A in 14 09:00, B out 14 17:00") == "A no clock-out; B no clock-in"
}

test "only the time beside a missing punch is left out" {
  expect describe("A in 14 09:00, A break 14 12:00, A out 14 17:00") == "A 09:00-12:00 no break end"
  expect describe("A in 14 09:00, A back 14 12:30, A out 14 17:00")
    == "A 12:30-17:00 no break start"
  expect describe("A break 14 12:00, A back 14 12:30, A out 14 17:00")
    == "A (12:00-12:30) 12:30-17:00 no clock-in"
  expect describe("A in 14 09:00, A break 14 12:00") == "A 09:00-12:00 no break end and clock-out"
  expect describe("A back 14 12:30") == "A no clock-in and break start no clock-out"
}

test "a second tap doesn't add time" {
  expect describe("A in 14 09:00, A in 14 09:01, A out 14 17:00, A out 14 17:01")
    == "A no clock-out; A 09:01-17:00; A no clock-in"
}

test "punches that are too far apart aren't paired" {
  expect describe("A in 14 09:00, A out 15 01:00") == "A 09:00-01:00"
  expect describe("A in 14 09:00, A out 15 01:01") == "A no clock-out; A no clock-in"
}

test "punches with the same time are put in an order that makes sense" {
  expect describe("A in 14 09:00, A in 14 13:00, A out 14 13:00, A out 14 17:00")
    == "A 09:00-13:00; A 13:00-17:00"
  expect describe("A out 14 09:00, A in 14 09:00") == "A 09:00-09:00"
  expect describe("A in 14 09:00, A out 14 13:00, A back 14 13:00, A break 14 13:00")
    == "A 09:00-13:00 (13:00-13:00) 13:00-13:00"
}

// Times are few, so that there are many ties.
type Pause = Int where 0 <= it <= 2
type Steps = List<(Bool, Pause)> where it.size <= 12

test "a day with no missing punch has no gaps, however they're tied" (steps: Steps) {
  var day = List<Punch>(), state = State.off, at = moment("14 09:00")
  for (takes_break, pause) in steps {
    kind: Kind = match state {
      :off => :clock_in
      :working => if takes_break { :break_start } else { :clock_out }
      :on_break => :break_end
    }

    at += 10m * pause
    day.push(Punch { id: "{99 - day.size}", store: "A", kind, at })
    state = kind.after
  }

  gaps = rebuild(day, 16h).flat_map(shift => shift.gaps())
  expect gaps.size == if state is :off { 0 } else { 1 }
}

test "a shift that's left open at one store doesn't decide a tie at another" {
  expect describe("A back 14 09:00, B out 14 09:00, B in 14 09:00")
    == "A no clock-in and break start no clock-out; B 09:00-09:00"
}

test "a missing break end doesn't cost the shift that follows straight on" {
  tie = each("A out 14 13:00, A in 14 13:00", "A in 14 13:00, A out 14 13:00")
  expect describe("A in 14 09:00, A break 14 12:00, {tie}, A out 14 17:00")
    == "A 09:00-12:00 no break end; A 13:00-17:00"
}

test "a break with no start isn't counted as work when it ends with the shift" {
  expect describe("A in 14 09:00, A back 14 13:00, A out 14 13:00")
    == "A 13:00-13:00 no break start"
}

test "a shift that's too old to go on doesn't decide a tie" {
  expect describe("A in 07 09:00, A in 14 09:00, A out 14 09:00, A out 14 22:00")
    == "A no clock-out; A 09:00-09:00; A no clock-in"

  // Its age goes by its first punch.
  expect describe("A in 13 16:00, A back 13 20:00, A in 14 09:00, A out 14 09:00")
    == "A no break start no clock-out; A 09:00-09:00"
}
