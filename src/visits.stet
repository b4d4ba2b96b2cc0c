// Sets each clocked shift beside the rostered ones that it was for.
import ./roster { Rostered, Slot }
import ./shifts { Shift }

// How far outside a rostered shift a stray punch can be, and still be taken as meant for it.
const stray_margin: Duration = 2h

pub data Visit { shift: Shift, rostered: List<Rostered> }

pub fn match_up(worked: [Shift], planned: [Rostered]) -> List<Visit> {
  worked.map(shift => Visit { shift, rostered: rostered_for(shift, planned) })
}

// Returns how much of the slot lies between the shift's first and last punches.
pub fn overlap(shift: Shift, slot: Slot) -> Duration {
  max(min(shift.last().at, slot.end) - max(shift.first().at, slot.start), 0s)
}

fn rostered_for(shift: Shift, planned: [Rostered]) -> List<Rostered> {
  earliest = shift.first().at - stray_margin
  latest = shift.last().at + stray_margin
  nearby = planned.filter(each => {
    each.slot.end >= earliest and each.slot.start <= latest and each.slot.store == shift.store()
  })

  overlapping = nearby.filter(each => overlap(shift, each.slot) > 0s)
  if not overlapping.is_empty() or shift.gaps().is_empty() { return overlapping }
  nearest = nearby.min_by(each => distance(shift, each.slot)) else return []
  [nearest]
}

fn distance(shift: Shift, slot: Slot) -> Duration {
  punch = shift.first()
  match punch.kind {
    :clock_in => (punch.at - slot.start).abs()
    :clock_out => (punch.at - slot.end).abs()
    :break_start | :break_end => max(max(slot.start - punch.at, punch.at - slot.end), 0s)
  }
}
