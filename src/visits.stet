// Sets each clocked shift beside the rostered ones that it was for.
import ./roster { Rostered, Slot }
import ./shifts { Shift }

// How far outside a rostered shift a stray punch can be, and still be taken as meant for it.
const stray_margin: Duration = 2h

pub data Visit { shift: Shift, bounds: Bounds, rostered: List<Rostered> }

// How early a shift may have begun, and how late it may have ended. Where it lacks a clock-in or a
// clock-out, the limit is the store's nearest punch on that side, if there's one.
pub data Bounds { earliest: Moment?, latest: Moment? }

pub fn match_up(worked: [Shift], planned: [Rostered]) -> List<Visit> {
  List.filled_by(worked.size, at => {
    shift = worked[at]
    bounds = bounds_of(shift, worked[..at], worked[at + 1..])
    Visit { shift, bounds, rostered: rostered_for(shift, bounds, planned) }
  })
}

// Returns how much of the slot none of these shifts can have covered. They're in order of time.
pub fn unclocked(slot: Slot, clocked: [Bounds]) -> Duration {
  var total = 0s, covered_until = slot.start
  for bounds in clocked {
    total += max((bounds.earliest else slot.start) - covered_until, 0s)
    covered_until = bounds.latest else slot.end
  }

  total + max(slot.end - covered_until, 0s)
}

fn bounds_of(shift: Shift, earlier: [Shift], later: [Shift]) -> Bounds {
  var bounds = Bounds { earliest: shift.first().at, latest: shift.last().at }
  if shift.first().kind is not :clock_in {
    bounds.earliest = earlier.last_where(other => other.store() == shift.store())?.last().at
  }

  if shift.last().kind is not :clock_out {
    bounds.latest = later.first_where(other => other.store() == shift.store())?.first().at
  }

  bounds
}

fn Bounds.reach_into(self, slot: Slot) -> Bool {
  (@earliest else slot.start) < slot.end and slot.start < (@latest else slot.end)
}

// Returns how much of the slot lies between the shift's first and last punches.
fn overlap(shift: Shift, slot: Slot) -> Duration {
  max(min(shift.last().at, slot.end) - max(shift.first().at, slot.start), 0s)
}

fn rostered_for(shift: Shift, bounds: Bounds, planned: [Rostered]) -> List<Rostered> {
  earliest = shift.first().at - stray_margin
  latest = shift.last().at + stray_margin
  nearby = planned.filter(each => {
    each.slot.end >= earliest
      and each.slot.start <= latest
      and each.slot.store == shift.store()
      and bounds.reach_into(each.slot)
  })

  overlapping = nearby.filter(each => overlap(shift, each.slot) > 0s)
  if not overlapping.is_empty() { return overlapping }
  nearest = nearby.min_by(each => distance(shift, each.slot)) else return []
  [nearest]
}

fn distance(shift: Shift, slot: Slot) -> Duration {
  punch = shift.first()
  match punch.kind {
    :clock_in => (punch.at - slot.start).abs()
    :clock_out => (punch.at - slot.end).abs()
    :break_start | :break_end => max(max(slot.start - punch.at, punch.at - slot.end), 0s)
  }
}
