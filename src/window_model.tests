// Compares what --since leaves out with models that only read the printed text.
import time
import ./helpers {
  FewHours, GridPunch, GridShift, HourGrid, Store, date_of, from_midnight, moment, new_history,
  questions_on, records_of, rules_with, squeezed,
}
import ./history { History }
import ./punches { Kind }
import ./report { render }
import ./roster { Standing }
import ./window { Cutoff, Window }

// ## The whole report

// All of the records are in the small hours of Monday the 21st, when a week begins at 04:00. Each
// run finds its own punches and rostered shifts, and the first sees those after 01:00 early.
type SmallHour = Int where 1 <= it <= 5
type FoundPunches = List<(Store, Kind, SmallHour)> where it.size <= 5
type FoundSlots = List<(Store, SmallHour)> where it.size <= 2
type FoundByRuns = List<(FoundPunches, FoundSlots)> where 1 <= it.size <= 4

fn history_finding(runs: FoundByRuns) -> History {
  monday = HourGrid { start: moment("21 00:00") }
  var kept = new_history()
  for run, (punched, slots) in runs {
    rostered = slots.map(((store, hour)) => "{store} 21 0{hour}:00 21 0{hour + 1}:00 own")
    var found = records_of("", rostered.join(","))
    punches = monday.punches(punched.map(each => GridPunch(each)))
    found.punches = Map.of(punches, punch => (punch.id, punch))
    kept.add_run(moment("{21 + run} 01:00"), found)
  }

  kept
}

fn times_in(text: Str) -> List<Text> {
  words = text.split_in(ascii_set(" -.,")).map(word => copy word)
  words.filter(word => word.size == 5 and word[2] == ':')
}

// Goes by the printed words alone. A shift's last column isn't from its punches.
fn is_kept_in_model(line: Str, lines: [Str]) -> Bool {
  if line.contains("2026-12-14") { return false }

  title = lines[0]
  times = times_in(if lines[1].find_bytes("Roster") is some(end) { line[..end] } else { line })
  if title == "Expected hours" or times.is_empty() { return true }
  if line.ends_with("Who entered it?") { return true }
  if title.starts_with("Edits since") and not line.contains("rostered") { return true }
  times.any(each => each >= "04:00")
}

test "leaving out earlier weeks takes just their lines from the report, and changes no others" (
  runs: FoundByRuns,
) {
  kept = history_finding(runs)
  given = rules_with(`"day_starts_at": "04:00", "overtime": {"weekly_after": "1:00"}`)
  plain = render(kept, given)

  var expected: List<Text> = [plain.lines()[0], "Showing the weeks from 2026-12-21"]
  for part in plain.split_text("\n\n")[1..] {
    lines = part.lines()
    var body = lines[1..].filter(line => is_kept_in_model(line, lines)).map(squeezed)
    if body.all(line => line.starts_with("Week of ") or line.starts_with("Date ")) {
      if lines[0].starts_with("Earlier edits") { continue }
      body = ["None."]
    }

    expected += ["", lines[0]]
    expected += body
  }

  expect render(kept, given, since: date_of("2026-12-24")).lines().map(squeezed) == expected
}

// ## The questions

// Everything is in the morning of one date. Each store may have a whole shift, beside any extra
// punches.
type Hour = Int where 0 <= it <= 8
type ExtraPunches = List<(Store, Kind, Hour)> where it.size <= 4
type Plans = List<(Store, Hour, FewHours, Standing)> where it.size <= 5

// Goes by the printed words alone.
fn hours_in(text: Str) -> List<Int> {
  text.words().filter_map(word => if word.get(2) == ':' { word[..2].to_int() } else { none })
}

test "a question is shown just if a time in its text reaches the cutoff, wherever that is" (
  starts: (FewHours?, FewHours?),
  extras: ExtraPunches,
  plans: Plans,
  last_run: Hour?,
) {
  var drawn = extras.map(each => GridPunch(each))
  for (store, start) in [(Store.mall, starts.0), (Store.quay, starts.1)] {
    if start is some(hour) {
      drawn += [(store, :clock_in, hour - 1), (store, :clock_out, hour + 5)]
    }
  }

  planned = from_midnight.roster(plans.map(each => GridShift(each)))
  now = from_midnight.at(last_run else 23)
  given = rules_with(`"longest_break": "0:00"`)
  asked = questions_on(from_midnight.punches(drawn), planned, now, given)
  for hour in 0..24 {
    shown =
      Window.since(Cutoff { week: time.date(now), at: from_midnight.at(hour) }).questions(asked)
    expect shown.map(question => question.text) == asked
      .map(question => question.text)
      .filter(text => hours_in(text).any(each => each >= hour))
  }
}
