// Lays out the comparison with the payslips, as tables.
import unicode
import zone
import ./comparison { Balance, Comparison, Expected }
import ./days { Tally }
import ./hours { Hours }
import ./length { Length }
import ./pay { Category }

pub fn hours_short(compared: Comparison) -> Text {
  var rows: List<List<Text>> = [hours_heading("Period")]
  for balance in compared.balances { rows.push(hours_row("{balance.period}", balance.short)) }
  rows.push(hours_row("All periods", compared.short))
  lay_out(rows)
}

pub fn payslip(balance: Balance) -> Text {
  settled = [hours_row("Paid", balance.paid), hours_row("Short", balance.short)]
  lay_out(expected_rows(balance.expected) + settled)
}

pub fn on_no_payslip(expected: Expected) -> Text {
  if expected.days.is_empty() { "" } else { lay_out(expected_rows(expected)) }
}

fn expected_rows(expected: Expected) -> List<List<Text>> {
  var rows: List<List<Text>> = [hours_heading("Day") + ["Before edits", "Questions"]]
  for day in expected.days {
    rows.push(tally_row(zone.format("%a %F", day.date.start_of_day()), day.tally))
  }

  rows.push(tally_row("Expected", expected.total))
  rows
}

fn tally_row(label: Str, tally: Tally) -> List<Text> {
  hours_row(label, tally.hours) + ["{Length { minutes: tally.before_edits }}", "{tally.questions}"]
}

fn hours_heading(label: Str) -> List<Text> {
  ["{label}"] + Category.all.map(category => "{category.title}") + ["Total"]
}

fn hours_row(label: Str, hours: Hours) -> List<Text> {
  figures = Category.all.map(category => hours.minutes_in(category))
  ["{label}"] + (figures + [figures.sum()]).map(minutes => "{Length { minutes }}")
}

// The first row is the heading, and the first column has the labels.
fn lay_out(rows: [List<Text>]) -> Text {
  unicode.format_table(rows, rows[0].map(title => if title == rows[0][0] { :left } else { :right }))
}
