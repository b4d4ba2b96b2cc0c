import ./helpers { moment, punches_of, rules_with }
import ./timesheet

// Takes the punches as they are and as they were before edits, and the times of the questions.
fn tallies_of(punched: Str, unedited: Str, times: [Str], members: Str) -> List<(Int, Tally)> {
  given = rules_with(members)
  slices = [punched, unedited].map(text => {
    timesheet.slices_of(timesheet.shifts_until(moment("31 00:00"), punches_of(text), given), given)
  })

  asked = times.map(at => Question { at: moment(at), until: moment(at), text: "?" })
  tally(slices[0], slices[1], asked, given.calendar).map(day => (day.date.day, day.tally))
}

test "a night is split between its workdays, and overtime goes by the whole week" {
  night = "A in 14 22:00, A out 15 08:00"
  members = `"day_starts_at": "04:00", `
    + `"overtime": {"weekly_after": "4:00", "double_time_after": "5:00"}`
  expect tallies_of(night, night, [], members) == [
    (14, Tally { hours: Hours { regular: 240, overtime: 60, double_time: 60 }, before_edits: 360 }),
    (15, Tally { hours: Hours { overtime: 240 }, before_edits: 240 }),
  ]
}

test "a workday that only has questions, or hours before edits, is listed in its place" {
  times = ["15 03:59:59", "14 04:00", "15 04:00"]
  members = `"day_starts_at": "04:00"`
  expect tallies_of(
    "A in 18 09:00, A out 18 10:00",
    "A in 16 09:00, A out 16 11:00",
    times,
    members,
  )
    == [
      (14, Tally { questions: 2 }),
      (15, Tally { questions: 1 }),
      (16, Tally { before_edits: 120 }),
      (18, Tally { hours: Hours { regular: 60 } }),
    ]
}
