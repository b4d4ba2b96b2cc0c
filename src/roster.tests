import ./helpers { FewHours, roster_of }

fn shift() -> Slot { roster_of("Mall 14 09:00 14 17:00 own")[0].slot }

fn handed(from: Str, to: Str, status: SwapStatus = :approved) -> Swap {
  Swap { shift: shift(), from, to, status }
}

fn standings(published: [Slot], swaps: [Swap]) -> List<Standing> {
  follow_swaps("ann", published, swaps).map(rostered => rostered.standing)
}

test "only an approved swap moves a shift" {
  expect standings([shift()], []) == [:own]
  expect standings([shift()], [handed("ann", "bo")]) == [:given]
  expect standings([shift()], [handed("ann", "bo", :pending)]) == [:giving]
  expect standings([], [handed("bo", "ann")]) == [:taken]
  expect standings([], [handed("bo", "ann", :pending)]) == [:taking]

  dropped = each(SwapStatus.declined, :canceled)
  expect standings([shift()], [handed("ann", "bo", dropped)]) == [:own]
  expect standings([], [handed("bo", "ann", dropped)]).is_empty()
}

test "a pending swap is only noted in its own direction" {
  expect standings([shift()], [handed("bo", "ann", :pending)]) == [:own]
  expect standings([shift()], [handed("ann", "bo"), handed("ann", "cy", :pending)]) == [:given]
}

test "a shift that's dropped from the roster wasn't given away by a pending swap" {
  expect standings([], [handed("ann", "bo", :pending)]).is_empty()
}

test "a pending swap doesn't set the times of a shift that was taken" {
  morning = roster_of("Mall 14 09:00 14 13:00 own")[0].slot
  offer = Swap { ..handed("ann", "cy", :pending), shift: morning }
  expect follow_swaps("ann", [], [offer, handed("bo", "ann")])
    == [Rostered { slot: shift(), standing: :giving }]
}

type Worker = ann | bo | cy

test "a chain of swaps ends with its last taker, in either order" (
  first: Worker,
  takers: List<Worker>,
  is_reversed: Bool,
) {
  var holder = first, swaps = List<Swap>()
  for taker in takers {
    if holder is :ann or taker is :ann { swaps.push(handed(holder.name, taker.name)) }
    holder = taker
  }

  if is_reversed { swaps.reverse() }
  published: List<Slot> = if first is :ann { [shift()] } else { [] }
  expect standings(published, swaps).any(standing => standing.is_yours) == (holder is :ann)
}

// Each swap is Ann's to give or to take, and has its own idea of how long the shift is.
type Offers = List<(Bool, SwapStatus, FewHours)> where it.size <= 5

fn swaps_of(offers: Offers) -> List<Swap> {
  offers.map(((is_giver, status, hours)) => {
    swap = if is_giver { handed("ann", "bo", status) } else { handed("bo", "ann", status) }
    Swap { ..swap, shift: Slot { ..shift(), end: shift().start + 1h * hours } }
  })
}

// Lists the shifts that are Ann's or that she gave away, and says which.
fn settled(published: [Slot], swaps: [Swap]) -> List<(Slot, Bool)> {
  has_moved = swaps.any(swap => swap.status is :approved)
  follow_swaps("ann", published, swaps)
    .filter(rostered => has_moved or rostered.standing is not :taking)
    .map(rostered => (rostered.slot, rostered.standing.is_yours))
}

test "swaps that aren't approved settle nothing" (offers: Offers, is_published: Bool) {
  published: List<Slot> = if is_published { [shift()] } else { [] }
  swaps = swaps_of(offers)
  expect settled(published, swaps)
    == settled(published, swaps.filter(swap => swap.status is :approved))
}

test "the order of the swaps changes nothing" (offers: Offers) {
  swaps = swaps_of(offers)
  expect follow_swaps("ann", [], swaps) == follow_swaps("ann", [], swaps.reversed())
}
