// Lays out what the command prints.
import unicode
import ./length { Length }
import ./pay { Category }
import ./punches { Punch }
import ./rounding { Rounding }
import ./rules { Rules }
import ./shifts { Shift }
import ./timesheet { Timesheet }

pub fn render(punches: [Punch], rules: Rules) -> Text {
  worked = shifts.rebuild(punches, rules.longest_shift)
  section("Expected hours", weeks_table(worked, rules))
}

fn section(title: Str, body: Str) -> Text {
  lines = if body.is_empty() { ["None."] } else { body.lines() }
  "{title}\n{lines.map(line => "  {line}\n").join("")}"
}

fn weeks_table(worked: [Shift], rules: Rules) -> Text {
  expected = Timesheet(worked, rules)
  unrounded = Timesheet(worked, Rules { ..rules, rounding: Rounding { minutes: 1 } })
  weeks = Set.of(expected.weeks() + unrounded.weeks()).keys().sorted()
  if weeks.is_empty() { return "" }

  var heading: List<Text> = ["Week of"]
  heading += Category.all.map(category => "{category.title}")
  heading += ["Total", "Before rounding"]

  var rows: List<List<Text>> = [heading]
  for week in weeks {
    var minutes = Category.all.map(category => expected.minutes_in(week, category))
    minutes += [expected.total(week), unrounded.total(week)]
    rows.push(["{week}"] + minutes.map(count => "{Length { minutes: count }}"))
  }

  unicode.format_table(rows, [:left, :right, :right, :right, :right, :right])
}
