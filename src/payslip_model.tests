// Compares the payslips' sections with a model that takes one hour at a time.
import ./helpers { moment, new_history, rules_with, squeezed }
import ./history { History, Records }
import ./payslips
import ./punches { Punch }
import ./report { render }

// Hours are counted from Saturday the 19th at 00:00, so they reach into a second week. A shift has
// a start and a length, and the second run may find its clock-out moved or gone.
type StartHour = Int where 0 <= it < 4 * 24
type ShiftHours = Int where 1 <= it <= 15
type Worked = List<(StartHour, ShiftHours, ShiftHours?)> where it.size <= 6

// Each period has the days that are skipped before it, its further days, and each payslip's hours.
type FewDays = Int where 0 <= it <= 2
type Paid = List<(i8, i8, i8)> where 1 <= it.size <= 2
type Periods = List<(FewDays, FewDays, Paid)> where it.size <= 3

// Each column is in hours, but for the last, which counts questions.
type Columns = [Int; 5]

// Takes one hour at a time. Workdays begin at 04:00, and the result is by day of the month.
fn model_days(worked: Worked) -> Map<Int, Columns> {
  var by_day = Map<Int, Columns>(), today = 0, regular = 0
  for hour in 0..5 * 24 {
    day = 18 + (hour + 20) / 24
    if hour % 24 == 4 { today = 0 }
    if hour == 2 * 24 + 4 { regular = 0 }

    edit columns = by_day.get_or_insert(day, [0; 5])
    if worked.any(((start, _, size)) => size is some(now) and start <= hour < start + now) {
      today += 1
      category = if today > 10 { 2 } else if today > 6 or regular >= 9 { 1 } else { 0 }
      if category == 0 { regular += 1 }
      columns[category] += 1
    }

    if worked.any(((start, size, _)) => start <= hour < start + size) { columns[3] += 1 }

    // Each shift is asked about once, since it's either not on the roster or lacks its clock-out.
    columns[4] += worked.count(((start, _, _)) => start == hour)

    // So is each one that begins during another.
    going_on =
      worked.filter(((start, _, size)) => size is some(now) and start <= hour < start + now)
    beginning = going_on.count(((start, _, _)) => start == hour)
    columns[4] += if beginning > 0 and beginning == going_on.size {
      beginning - 1
    } else {
      beginning
    }
  }

  by_day
}

fn model_row(label: Str, hours: [Int]) -> Text {
  "{label} {hours[0]}:00 {hours[1]}:00 {hours[2]}:00 {hours[..3].sum()}:00"
}

// Returns the rows of the workdays that are wanted, down to "Expected", and what they add up to.
fn model_table(by_day: Map<Int, Columns>, is_wanted: fn(Int) -> Bool) -> (List<Text>, Columns) {
  var rows: List<Text> = ["Day Regular Overtime Double time Total Before edits Questions"]
  var total: Columns = [0; 5]
  for day, columns in by_day {
    if not is_wanted(day) or columns == [0; 5] { continue }
    label = "{["Fri", "Sat", "Sun", "Mon", "Tue", "Wed"][day - 18]} 2026-12-{day}"
    rows.push("{model_row(label, columns)} {columns[3]}:00 {columns[4]}")
    for at in 0..5 { total[at] += columns[at] }
  }

  rows.push("{model_row("Expected", total)} {total[3]}:00 {total[4]}")
  (rows, total)
}

// Each shift is at a store of its own.
fn history_with(worked: Worked) -> History {
  var before = Records {}, after = Records {}
  for store, (start, size, edited) in worked {
    at = moment("19 00:00") + 1h * start
    clock_in = Punch { id: "in{store}", store: "{store}", kind: :clock_in, at }
    clock_out = Punch { id: "out{store}", store: "{store}", kind: :clock_out, at: at + 1h * size }
    before.punches[clock_in.id] = clock_in
    before.punches[clock_out.id] = clock_out
    after.punches[clock_in.id] = clock_in
    if edited is some(now) {
      after.punches[clock_out.id] = Punch { ..clock_out, at: at + 1h * now }
    }
  }

  var kept = new_history()
  kept.add_run(moment("24 12:00"), before)
  kept.add_run(moment("25 03:00"), after)
  kept
}

test "the payslips' sections agree with a model, and the rest of the report is unchanged" (
  worked: Worked,
  periods: Periods,
) {
  by_day = model_days(worked)
  var written = List<Text>(), covered = Set<Int>(), to = 16, all_short = [0; 3]
  var summary: List<Text> = ["Hours short", "Period Regular Overtime Double time Total"]
  var details = List<Text>()
  for (skipped, further, slips) in periods {
    from = to + 1 + skipped
    to = from + further
    for day in from..=to { covered.add(day) }
    for (regular, overtime, double) in slips {
      written.push(
        "\{\"from\": \"2026-12-{from}\", \"to\": \"2026-12-{to}\", \"regular\": \"{regular}\", "
          + "\"overtime\": \"{overtime}:00\", \"double_time\": \"{double}.0\"}"
      )
    }

    (rows, total) = model_table(by_day, day => from <= day <= to)
    paid = [
      slips.sum(each => Int(each.0)),
      slips.sum(each => Int(each.1)),
      slips.sum(each => Int(each.2)),
    ]
    short = [0, 1, 2].map(at => total[at] - paid[at])
    for at in 0..3 { all_short[at] += short[at] }

    period = "2026-12-{from} to 2026-12-{to}"
    summary.push(model_row(period, short))
    details.push("Payslip for {period}{if to >= 24 { " (not over yet)" } else { "" }}")
    details += rows + [model_row("Paid", paid), model_row("Short", short), ""]
  }

  var added = List<Text>()
  if not periods.is_empty() {
    added = summary + [model_row("All periods", all_short), ""] + details
  }

  (uncovered, _) = model_table(by_day, day => not covered.has(day))
  added.push("Not on any payslip")
  if uncovered.size > 2 { added += uncovered } else { added.push("None.") }

  kept = history_with(worked)
  given = rules_with(
    `"day_starts_at": "04:00", `
      + `"overtime": {"daily_after": "6:00", "weekly_after": "9:00", "double_time_after": "10:00"}`
  )
  plain = render(kept, given)
  (top, some(rest)) = plain.cut_text("\n\nShifts\n") else panic("there are no shifts")
  printed = render(kept, given, payslips.parse("[{written.reversed().join(",")}]"))
  middle = printed.strip_prefix("{top}\n\n")?.strip_suffix("\n\nShifts\n{rest}")
    else panic("the rest of the report has changed")
  expect middle.lines().map(squeezed) == added
  expect not printed.contains(" \n")
}
