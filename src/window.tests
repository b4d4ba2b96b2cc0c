import ./helpers { FewHours, GridPunch, GridShift, Store, from_midnight, questions_on, rules_with }
import ./punches { Kind }
import ./roster { Standing }

// Everything is in the morning of one date. Each store may have a whole shift, beside any extra
// punches.
type Hour = Int where 0 <= it <= 8
type ExtraPunches = List<(Store, Kind, Hour)> where it.size <= 4
type Plans = List<(Store, Hour, FewHours, Standing)> where it.size <= 5

// Goes by the printed words alone.
fn hours_in(text: Str) -> List<Int> {
  text.words().filter_map(word => if word.get(2) == ':' { word[..2].to_int() } else { none })
}

test "a question is shown just if a time in its text reaches the cutoff, wherever that is" (
  starts: (FewHours?, FewHours?),
  extras: ExtraPunches,
  plans: Plans,
  last_run: Hour?,
) {
  var drawn = extras.map(each => GridPunch(each))
  for (store, start) in [(Store.mall, starts.0), (Store.quay, starts.1)] {
    if start is some(hour) {
      drawn += [(store, :clock_in, hour - 1), (store, :clock_out, hour + 5)]
    }
  }

  planned = from_midnight.roster(plans.map(each => GridShift(each)))
  now = from_midnight.at(last_run else 23)
  given = rules_with(`"longest_break": "0:00"`)
  asked = questions_on(from_midnight.punches(drawn), planned, now, given)
  for hour in 0..24 {
    shown =
      Window.since(Cutoff { week: time.date(now), at: from_midnight.at(hour) }).questions(asked)
    expect shown.map(question => question.text) == asked
      .map(question => question.text)
      .filter(text => hours_in(text).any(each => each >= hour))
  }
}
