import ./helpers { history_after, moment, report_after, rules_with }
import ./punches { Kind, Punch }

test "a break that lacks a punch is shown, even if it's still going on" {
  punched = "Mall in 14 09:00, Mall break 14 12:00, Mall out 14 17:00, "
    + "Mall in 15 09:00, Mall back 15 12:30, Mall break 15 15:00, Mall back 15 15:15, "
    + "Mall out 15 17:00, Mall in 16 09:00, Mall break 16 12:00"
  rostered = "Mall 14 09:00 14 17:00 own, Mall 15 09:00 15 17:00 own, Mall 16 09:00 16 17:00 own"
  expect report_after([("16 12:10", punched)], rostered) == """
    Records as of Wed 2026-12-16 12:10

    Expected hours
      Week of     Regular  Overtime  Double time  Total  Before rounding  Before edits  Questions
      2026-12-14    10:15      0:00         0:00  10:15            10:15         10:15          3

    Shifts
      Date            In     Out    Store  Breaks                Roster
      Mon 2026-12-14  09:00  17:00  Mall   12:00-?               09:00-17:00
      Tue 2026-12-15  09:00  17:00  Mall   ?-12:30, 15:00-15:15  09:00-17:00
      Wed 2026-12-16  09:00  ?      Mall   12:00-?               09:00-17:00

    Questions
      - Mall has no break end after the break start on Mon 2026-12-14 12:00 and before the clock-out on Mon 2026-12-14 17:00. That time isn't counted. When was it? For reference, the roster had Mon 2026-12-14 09:00 to 17:00.
      - Mall has no break start after the clock-in on Tue 2026-12-15 09:00 and before the break end on Tue 2026-12-15 12:30. That time isn't counted. When was it? For reference, the roster had Tue 2026-12-15 09:00 to 17:00.
      - Mall has no break end and clock-out after the break start on Wed 2026-12-16 12:00. That time isn't counted. Were you still at work on Wed 2026-12-16 12:10? For reference, the roster had Wed 2026-12-16 09:00 to 17:00.

    Edits
      This is the first run, so there's nothing to compare with.

    """
}

test "a night when the clocks go back has an extra hour, and its repeated times have their zones" {
  punched = "Quay in 2026-11-01 02:00, Quay break 2026-11-01 05:45, Quay back 2026-11-01 06:15, "
    + "Quay out 2026-11-01 11:00"
  rostered = "Quay 2026-11-01 02:00 2026-11-01 11:00 giving"
  kept = history_after([("2026-11-02 17:00", punched)], rostered)
  expect render(kept, rules_with(`"week_starts_on": "sunday"`, "America/New_York")) == """
    Records as of Mon 2026-11-02 12:00

    Expected hours
      Week of     Regular  Overtime  Double time  Total  Before rounding  Before edits  Questions
      2026-10-25     2:00      0:00         0:00   2:00             2:00          2:00          0
      2026-11-01     6:30      0:00         0:00   6:30             6:30          6:30          0

    Shifts
      Date            In     Out    Store  Breaks               Roster
      Sat 2026-10-31  22:00  06:00  Quay   01:45 EDT-01:15 EST  22:00-06:00 (a swap to give it away isn't approved)

    Questions
      None.

    Edits
      This is the first run, so there's nothing to compare with.

    """
}

test "two starts or two ends in a row are separate breaks, and half a break is never paid" {
  punched = "A in 14 09:00, A break 14 10:00, A break 14 10:05, A back 14 10:10, A back 14 10:15"
  expect report_after([("22 12:00", punched)], "", `"paid_breaks_up_to": "0:20"`)
    .contains("  10:00-?, 10:05-10:10 (paid), ?-10:15  ")
}

// The punches are an hour apart.
type Kinds = List<Kind> where it.size <= 8

test "the shifts' rows show every punch, in order and in the place for its kind" (kinds: Kinds) {
  given = rules_with()
  var punches = List<Punch>()
  for hour, kind in kinds {
    punches.push(Punch { id: "{hour}", store: "A", kind, at: moment("14 09:00") + 1h * hour })
  }

  var shown = List<(Kind, Text)>()
  for visit in visits.match_up(shifts.rebuild(punches, 16h), []) {
    row = shift_row(visit, given)
    shown.push((:clock_in, row[1]))
    for each in row[4].split_text(", ") {
      if each == "-" { continue }
      (start, some(end)) = each.cut('-') else panic("that isn't a break")
      expect (start, end) != ("?", "?")
      shown += [(:break_start, start), (:break_end, end)]
    }

    shown.push((:clock_out, row[2]))
  }

  expect shown.filter(((_, time)) => time != "?")
    == punches.map(punch => (punch.kind, given.calendar.show_time(punch.at)))
}
