// Sets each clocked shift beside the rostered ones that it was for.
import ./roster { Rostered, Slot }
import ./shifts { Shift }

// How far outside a rostered shift a lone punch can be, and still be taken as meant for it.
const lone_margin: Duration = 2h

// `rostered` has the rostered shifts that this one was for. The latest is the one that began last,
// at any store.
pub data Visit { shift: Shift, bounds: Bounds, rostered: List<Rostered>, is_latest: Bool }

// How early a shift may have begun, and how late it may have ended. Where it lacks a clock-in or a
// clock-out, the limit is the store's nearest punch on that side, if there's one. `is_cut_off` says
// that the store's next punch would have been part of the shift, but for `longest_shift`.
pub data Bounds { earliest: Moment?, latest: Moment?, is_cut_off: Bool = false }

// The clocked shifts are in the order that they began.
pub fn match_up(worked: [Shift], planned: [Rostered]) -> List<Visit> {
  // A lone punch's choice depends on what all of the other shifts overlap, so that's found first.
  var candidates = List<(Bounds, List<Rostered>)>(), overlapped = Set<Text>()
  for at, shift in worked {
    bounds = bounds_of(shift, worked[..at], worked[at + 1..])
    nearby = rostered_near(shift, bounds, planned)
    for each in nearby {
      if overlap(shift, each.slot) > 0s { overlapped.add(each.slot.id) }
    }

    candidates.push((bounds, nearby))
  }

  List.filled_by(worked.size, at => {
    (bounds, nearby) = candidates[at]
    rostered = choose(worked[at], nearby, overlapped)
    Visit { shift: worked[at], bounds, rostered, is_latest: at == worked.size - 1 }
  })
}

// Returns how much of the slot none of these shifts can have covered. They're in order of time.
pub fn unclocked(slot: Slot, clocked: [Bounds]) -> Duration {
  var total = 0s, covered_until = slot.start
  for bounds in clocked {
    total += max((bounds.earliest else slot.start) - covered_until, 0s)
    covered_until = bounds.latest else slot.end
  }

  total + max(slot.end - covered_until, 0s)
}

fn bounds_of(shift: Shift, earlier: [Shift], later: [Shift]) -> Bounds {
  var bounds = Bounds { earliest: shift.first().at, latest: shift.last().at }
  if shift.first().kind is not :clock_in {
    bounds.earliest = earlier.last_where(other => other.store() == shift.store())?.last().at
  }

  if shift.last().kind is not :clock_out {
    next = later.first_where(other => other.store() == shift.store())?.first()
    bounds.latest = next?.at
    bounds.is_cut_off = next is some(punch) and punch.kind is not :clock_in
  }

  bounds
}

fn Bounds.reach_into(self, slot: Slot) -> Bool {
  (@earliest else slot.start) < slot.end and slot.start < (@latest else slot.end)
}

// Returns how much of the slot lies between the shift's first and last punches.
fn overlap(shift: Shift, slot: Slot) -> Duration {
  max(min(shift.last().at, slot.end) - max(shift.first().at, slot.start), 0s)
}

// Returns all of the rostered shifts that this one could have been for.
fn rostered_near(shift: Shift, bounds: Bounds, planned: [Rostered]) -> List<Rostered> {
  earliest = shift.first().at - lone_margin
  latest = shift.last().at + lone_margin
  planned.filter(each => {
    each.slot.end >= earliest
      and each.slot.start <= latest
      and each.slot.store == shift.store()
      and bounds.reach_into(each.slot)
  })
}

// `overlapped` has the ids of the rostered shifts that any clocked one at their store overlaps.
fn choose(shift: Shift, nearby: [Rostered], overlapped: Set<Text>) -> List<Rostered> {
  overlapping = nearby.filter(each => overlap(shift, each.slot) > 0s)
  if not overlapping.is_empty() { return overlapping }

  // This is a guess. It favors a shift of yours that would otherwise be said to have no punches.
  likeliest = nearby.min_by(each => {
    (not each.standing.is_yours, overlapped.has(each.slot.id), distance(shift, each.slot))
  })

  if likeliest is some(chosen) { [chosen] } else { [] }
}

fn distance(shift: Shift, slot: Slot) -> Duration {
  punch = shift.first()
  match punch.kind {
    :clock_in => (punch.at - slot.start).abs()
    :clock_out => (punch.at - slot.end).abs()
    :break_start | :break_end => max(max(slot.start - punch.at, punch.at - slot.end), 0s)
  }
}
