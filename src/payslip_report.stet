// Lays out the comparison with the payslips.
import time
import zone
import ./comparison { Balance, Comparison, Expected }
import ./days { Tally }
import ./layout { figures_table, hours_cells, hours_heading, section, tally_cells, tally_heading }

// `today` is the workday of the last run.
pub fn sections(compared: Comparison, today: time.Date) -> List<Text> {
  var parts = List<Text>()
  if not compared.balances.is_empty() { parts.push(hours_short(compared)) }
  parts += compared.balances.map(balance => payslip(balance, today))
  parts.push(on_no_payslip(compared.on_no_payslip))
  parts
}

fn hours_short(compared: Comparison) -> Text {
  var rows = compared.balances.map(balance => hours_cells("{balance.period}", balance.short))
  rows.push(hours_cells("All periods", compared.short))
  section("Hours short", figures_table(hours_heading("Period"), rows))
}

fn payslip(balance: Balance, today: time.Date) -> Text {
  note = if balance.period.to >= today { " (not over yet)" } else { "" }
  settled = [hours_cells("Paid", balance.paid), hours_cells("Short", balance.short)]
  section("Payslip for {balance.period}{note}", days_table(balance.expected, settled))
}

fn on_no_payslip(expected: Expected) -> Text {
  section(
    "Not on any payslip",
    if expected.days.is_empty() { "" } else { days_table(expected, []) },
  )
}

fn days_table(expected: Expected, last_rows: [List<Text>]) -> Text {
  var rows =
    expected.days.map(day => day_row(zone.format("%a %F", day.date.start_of_day()), day.tally))
  rows.push(day_row("Expected", expected.total))
  rows.extend(last_rows)
  figures_table(hours_heading("Day") + tally_heading, rows)
}

fn day_row(label: Str, tally: Tally) -> List<Text> {
  hours_cells(label, tally.hours) + tally_cells(tally)
}
