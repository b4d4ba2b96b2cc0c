// The shapes that the report's sections share.
import printf
import unicode
import ./days { Tally }
import ./hours { Hours }
import ./length { Length }
import ./pay { Category }

pub fn section(title: Str, body: Str) -> Text {
  lines = if body.is_empty() { ["None."] } else { body.lines() }
  "{title}\n{lines.map(line => "  {line}\n").join("")}"
}

// The items may hold text from a service, which mustn't be able to control the terminal.
pub fn bullets(items: [Text]) -> Text {
  items.map(item => "- {printf.replace_control_chars(item)}\n").join("")
}

// The first column has labels, and the others have figures. A row may stop short of the heading.
pub fn figures_table(heading: List<Text>, take rows: List<List<Text>>) -> Text {
  rows.insert(0, heading)
  unicode.format_table(
    rows,
    [unicode.Align.left] + List.filled(heading.size - 1, unicode.Align.right),
  )
}

// Every table of figures begins with these columns.
pub fn hours_heading(label: Str) -> List<Text> {
  ["{label}"] + Category.all.map(category => "{category.title}") + ["Total"]
}

pub fn hours_cells(label: Str, hours: Hours) -> List<Text> {
  figures = Category.all.map(category => hours.minutes_in(category)) + [hours.total()]
  ["{label}"] + figures.map(length_cell)
}

// Those of weeks and workdays end with these.
pub const tally_heading: List<Text> = ["Before edits", "Questions"]

pub fn tally_cells(tally: Tally) -> List<Text> {
  [length_cell(tally.before_edits), "{tally.questions}"]
}

pub fn length_cell(minutes: Int) -> Text { "{Length { minutes }}" }
