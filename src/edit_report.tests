import ./helpers { calendar_in, moment }
import ./punches { Kind }

// An hour after the first of these, New York's clocks show 01:30 again.
fn any_time() -> Moment {
  moment(each("2026-11-01 05:30", "14 09:00:09.9", "1969-12-31 23:59:59.5"))
}

fn any_move() -> Duration { each(0s, 1us, 10us, 1ms, 100ms, 1s, 10s, 1m, 1h, 24h, 168h) }

test "punches that differ in any way are named differently" {
  calendar = calendar_in("America/New_York")
  was = Punch { id: "1", store: "A", kind: :clock_in, at: any_time() }
  now = Punch { id: "1", store: each("A", "B"), kind: each(Kind.all), at: was.at + any_move() }
  expect (named(was, calendar) == named(now, calendar)) == (was == now)
}

test "rostered shifts that differ in any way are named differently" {
  calendar = calendar_in("America/New_York")
  end = any_time()
  was = Slot { id: "1", store: "A", start: end - 1h, end }
  now = Slot {
    id: "1",
    store: each("A", "B"),
    start: was.start - any_move(),
    end: end + any_move(),
  }

  expect (place_and_time(was, calendar) == place_and_time(now, calendar)) == (was == now)
}
