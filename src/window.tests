import ./helpers { moment, rules_with }
import ./history { SeenEarly }
import ./punches { Kind, Punch }
import ./roster { Rostered, Slot, Standing }
import ./timesheet

// Everything is on the hour, in the morning of one date. Each store may have a whole shift, beside
// any stray punches.
type Store = mall | quay
type Hour = Int where 0 <= it <= 8
type Hours = Int where 1 <= it <= 3
type Strays = List<(Store, Kind, Hour)> where it.size <= 4
type Plans = List<(Store, Hour, Hours, Standing)> where it.size <= 5

fn at_hour(hour: Int) -> Moment { moment("14 00:00") + 1h * hour }

// Goes by the printed words alone.
fn hours_in(text: Str) -> List<Int> {
  text.words().filter_map(word => if word.get(2) == ':' { word[..2].to_int() } else { none })
}

test "a question is shown just if a time in its text reaches the cutoff, wherever that is" (
  starts: (Hours?, Hours?),
  strays: Strays,
  plans: Plans,
  last_run: Hour?,
) {
  var taps = copy strays[..]
  for (store, start) in [(Store.mall, starts.0), (Store.quay, starts.1)] {
    if start is some(hour) {
      taps += [(store, :clock_in, hour - 1), (store, :clock_out, hour + 5)]
    }
  }

  punches = List.filled_by(taps.size, at => {
    (store, kind, hour) = taps[at]
    Punch { id: "{at}", store: store.name, kind, at: at_hour(hour) }
  })

  planned = List.filled_by(plans.size, at => {
    (store, first, hours, standing) = plans[at]
    start = at_hour(first)
    Rostered {
      slot: Slot { id: "{at}", store: store.name, start, end: start + 1h * hours },
      standing,
    }
  })

  now = at_hour(last_run else 23)
  given = rules_with(`"longest_break": "0:00"`)
  matched = visits.match_up(timesheet.shifts_until(now, punches, given), planned)
  asked = questions.ask(punches, SeenEarly(), matched, planned, now, given)
  for hour in 0..24 {
    shown = Window.since(Cutoff { week: time.date(now), at: at_hour(hour) }).questions(asked)
    expect shown.map(question => question.text) == asked
      .map(question => question.text)
      .filter(text => hours_in(text).any(each => each >= hour))
  }
}
