fn minutes_of(figure: Str) -> Int? { Figure.read(figure)?.minutes }

test "a figure is hours and minutes, or decimal hours to the nearest minute" {
  (figure, minutes) = each(
    ("37:30", 2250),
    ("0:30", 30),
    ("16", 960),
    ("016.5", 990),
    ("7.33", 440),
    ("0", 0),
    ("0.0083", 0),
    ("0.0084", 1),
    ("0.0249", 1),
    ("0.025", 2),
    ("0.075", 5),
    ("9999:59", 599_999),
    ("9999.9999", 600_000),
  )
  expect minutes_of(figure) == minutes
  expect minutes_of("-{figure}") == -minutes
}

test "every decimal figure goes to the nearest minute, and a half goes away from zero" {
  for part in 0..10_000 {
    minutes = minutes_of("-3.{part.zero_pad(4)}") else panic("it was refused")
    excess = -minutes * 10_000 - (30_000 + part) * 60
    expect -5_000 < excess <= 5_000
  }
}

test "a figure in any other form, or of 10,000 hours, is refused" {
  sign = each("", "-")
  figure = each([
    "", "10000", "10000:00", "99999999999999999999", "999999999999999999:00", "7.33000", ".5", "5.",
    "7:5", "7:60", ":30", "1:30.5", "1.5:30", "1:00:00", "1.2.3", "1.-5", "+1", "--1", "1-", " 1",
    "1 ", "1e2", "1,5", "1_0", "1.é", "٣",
  ])
  expect minutes_of("{sign}{figure}") is none
}

// Makes a payslip for some days of December 2026.
fn slip(from: Int, to: Int, members: Str = "") -> Text {
  dates = "\"from\": \"2026-12-{from.zero_pad(2)}\", \"to\": \"2026-12-{to.zero_pad(2)}\""
  "\{{dates}{if members.is_empty() { "" } else { "," }}{members}}"
}

fn payments_of(slips: [Text]) -> List<(Int, Int, Hours)> {
  parse("[{slips.join(",")}]").payments
    .map(each => { (each.period.from.day, each.period.to.day, each.paid) })
}

test "the periods are put in order, and payslips with the same one are added together" {
  expect payments_of([]).is_empty()
  expect payments_of([
    slip(16, 31, `"regular": "25", "double_time": "0.025"`),
    slip(1, 15),
    slip(16, 31, `"regular": "-4:00", "overtime": "4.00", "double_time": "0.025"`),
  ]) == [(1, 15, Hours {}), (16, 31, Hours { regular: 21 * 60, overtime: 4 * 60, double_time: 4 })]
}

test "payslips that are alike both count, and their sum has no limit" {
  large = slip(1, 1, `"regular": "9999"`)
  expect payments_of([large, large]) == [(1, 1, Hours { regular: 2 * 9999 * 60 })]
}

// There are few days, so that periods often match, touch or overlap.
type FirstDay = Int where 1 <= it <= 6
type MoreDays = Int where 0 <= it <= 2
type Slips = List<(FirstDay, MoreDays, i8)> where it.size <= 5

test "periods are refused just if two that differ share a day, and else no hours are lost" (
  slips: Slips,
) {
  written = slips.map(((from, more, paid)) => slip(from, from + more, "\"overtime\": \"{paid}\""))
  has_clash = [1, 2, 3, 4, 5, 6, 7, 8].any(day => {
    on_day = slips.filter(((from, more, _)) => from <= day <= from + more)
    Set.of(on_day.map(((from, more, _)) => (from, more))).size > 1
  })

  if has_clash {
    expect payments_of(written) fails error.Error { .. }
    return
  }

  var expected = List<(Int, Int, Hours)>()
  for day in 1..=6 {
    own = slips.filter(((from, _, _)) => from == day)
    if own.is_empty() { continue }
    expected.push((day, day + own[0].1, Hours { overtime: own.sum(each => Int(each.2) * 60) }))
  }

  expect payments_of(written) == expected
}

test "a file that isn't a list of payslips is refused" {
  source = each(
    "",
    "null",
    "[null]",
    "[] []",
    slip(1, 15),
    "[{slip(2, 1)}]",
    "[{slip(1, 32)}]",
    `[{"from": "2026-12-01"}]`,
    `[{"to": "2026-12-01"}]`,
    `[{"from": "2026-12-1", "to": "2026-12-15"}]`,
    `[{"from": "2026-12-01T00:00:00Z", "to": "2026-12-15"}]`,
    `[{"from": 20000, "to": "2026-12-15"}]`,
    `[["2026-12-01", "2026-12-15"]]`,
    "[{slip(1, 15, `"overtme": "1"`)}]",
    "[{slip(1, 15, `"regular": 16`)}]",
    "[{slip(1, 15, `"regular": null`)}]",
    "[{slip(1, 15, `"regular": "1", "regular": "2"`)}]",
  )
  expect parse(source) fails json.Error { .. }
}
