// The shifts that were planned, and whose they are after any swaps.
import json { Json }
import ./calendar { Instant }

pub data Slot { id: Text, store: Text, start: Instant, end: Instant }
  where start < end, "a shift must end after it starts"

pub Slot is Json

pub type SwapStatus = approved | pending | declined | canceled

// Hands one shift from one worker to another. A trade is two of these.
pub data Swap { shift: Slot, from: Text, to: Text, status: SwapStatus }

pub table Standing | is_yours: Bool | note: Str {
  own              | true           | ""
  taken            | true           | " (taken in a swap)"
  giving           | true           | " (a swap to give it away isn't approved)"
  given            | false          | " (given away in a swap)"
  taking           | false          | " (a swap to take it isn't approved)"
}

pub data Rostered { slot: Slot, standing: Standing }
pub Rostered is Json

// The time from one of the worker's shifts to their next at that store.
pub data TimeOff { store: Text, start: Moment, end: Moment }

// Shifts may overlap, so time off only begins when all of the earlier ones have ended.
pub fn times_off(planned: [Rostered]) -> List<TimeOff> {
  slots = planned.filter(each => each.standing.is_yours).map(each => each.slot)
  var found = List<TimeOff>(), last_ends = Map<Text, Moment>()
  for slot in slots.sorted_by(each => each.start) {
    edit last_end = last_ends.get_or_insert(slot.store, slot.end)
    if last_end < slot.start {
      found.push(TimeOff { store: slot.store, start: last_end, end: slot.start })
    }

    last_end = max(last_end, slot.end)
  }

  found
}

// Lists the shifts that were published for the worker or offered to them.
pub fn follow_swaps(worker: Str, published: [Slot], swaps: [Swap]) -> List<Rostered> {
  var counts = Map.of(published, slot => (slot.id, SwapCount { slot, is_published: true }))
  for swap in swaps.sorted_by(precedence) {
    if swap.status is :declined | :canceled { continue }

    // An offer to give a shift away can outlast the shift.
    if swap.status is :pending and swap.to != worker and not counts.has(swap.shift.id) { continue }

    edit count = counts.get_or_insert(swap.shift.id, SwapCount { slot: swap.shift })
    if swap.status is :pending {
      if swap.from == worker { count.is_giving = true }
      if swap.to == worker { count.is_taking = true }
    } else {
      if swap.from == worker { count.net_taken -= 1 }
      if swap.to == worker { count.net_taken += 1 }
    }
  }

  counts.map((_, count) => Rostered { slot: count.slot, standing: count.standing() })
}

// Each swap has a copy of its shift, and the first is used for one that isn't published. Approved
// swaps come first, and then the earliest and longest copy.
fn precedence(swap: Swap) -> (Bool, Moment, Duration, Text) {
  shift = swap.shift
  (swap.status is not :approved, shift.start, shift.start - shift.end, shift.store)
}

// Swaps are counted and not replayed, so a chain of them can arrive in any order.
data SwapCount {
  slot: Slot,
  is_published: Bool = false,
  net_taken: Int = 0,
  is_giving: Bool = false,
  is_taking: Bool = false,
}

fn SwapCount.standing(self) -> Standing {
  is_held = if @is_published { @net_taken >= 0 } else { @net_taken > 0 }
  if not is_held {
    return if @is_taking { :taking } else { :given }
  }

  if @is_giving { :giving } else if @is_published { :own } else { :taken }
}
