import ./helpers { calendar_in, minute }

fn hours(count: Int) -> Length { Length { minutes: count * 60 } }

fn usual() -> Overtime {
  Overtime { daily_after: hours(8), weekly_after: hours(40), double_time_after: hours(12) }
}

fn span(start: Str, end: Str) -> Span { Span { start: minute(start), end: minute(end) } }

// Describes each slice by the day that its week begins on, its category and its length.
fn describe(worked: [Span], overtime: Overtime = usual(), zone_name: Str = "UTC") -> Text {
  classify(worked, overtime, calendar_in(zone_name))
    .map(slice => {
      "{slice.week.day} {slice.category.name} {Length { minutes: slice.span.end - slice.span.start }}"
    })
    .join(", ")
}

test "a long day has all three categories" {
  expect describe([span("14 06:00", "14 19:00")])
    == "14 regular 8:00, 14 overtime 4:00, 14 double_time 1:00"
  expect describe([span("14 06:00", "14 19:00")], Overtime {}) == "14 regular 13:00"
}

test "a night is split at midnight, even between two weeks" {
  expect describe([span("20 15:00", "21 02:00")])
    == "14 regular 8:00, 14 overtime 1:00, 21 regular 2:00"
}

test "time that overlaps is counted once, and adds up to overtime" {
  expect describe([span("14 13:00", "14 19:00"), span("14 09:00", "14 14:00")])
    == "14 regular 5:00, 14 regular 3:00, 14 overtime 2:00"
}

test "daily overtime doesn't count toward the weekly limit" {
  overtime = Overtime { daily_after: hours(8), weekly_after: hours(10) }
  expect describe([span("14 08:00", "14 18:00"), span("15 08:00", "15 11:00")], overtime)
    == "14 regular 8:00, 14 overtime 2:00, 14 regular 2:00, 14 overtime 1:00"
}

test "the night that the clocks go back has an extra hour" {
  midnight_to_four = span("2026-11-01 04:00", "2026-11-01 09:00")
  expect describe([midnight_to_four], usual(), "America/New_York") == "26 regular 5:00"
}

// The generated work begins on a Saturday, so it reaches into a second week.
type Start = Int where 0 <= it < 4 * 24 * 6
type Minutes = Int where 0 <= it <= 15 * 60
type Work = List<(Start, Minutes)> where it.size <= 10

test "agrees with a model that takes one minute at a time" (
  work: Work,
  daily: Minutes?,
  weekly: Minutes?,
  double: Minutes?,
) {
  saturday = minute("19 00:00")
  worked = work.map(((start, size)) => {
    Span { start: saturday + start * 10, end: saturday + start * 10 + size }
  })

  var expected = List<(Int, Int, Category)>(), today = 0, regular = 0
  for offset in 0..5 * 1440 {
    if offset % 1440 == 0 { today = 0 }
    if offset == 2 * 1440 { regular = 0 }
    if not worked.any(span => span.start <= saturday + offset < span.end) { continue }

    today += 1
    var category = Category.regular
    if daily is some(limit) and today > limit { category = :overtime }
    if weekly is some(limit) and regular + 1 > limit { category = :overtime }
    if double is some(limit) and today > limit { category = :double_time }
    if category is :regular { regular += 1 }
    expected.push((saturday + offset, if offset < 2 * 1440 { 14 } else { 21 }, category))
  }

  overtime = Overtime {
    daily_after: daily.map(minutes => Length { minutes }),
    weekly_after: weekly.map(minutes => Length { minutes }),
    double_time_after: double.map(minutes => Length { minutes }),
  }

  var actual = List<(Int, Int, Category)>()
  for slice in classify(worked, overtime, calendar_in("UTC")) {
    for at in slice.span.start..slice.span.end { actual.push((at, slice.week.day, slice.category)) }
  }

  expect actual == expected
}
