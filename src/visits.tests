import ./helpers { punches_of, roster_of }

// Lists the ids of the rostered shifts that each clocked one was for.
fn matches(punched: Str) -> List<Text> {
  planned = roster_of("A 14 09:00 14 13:00 own, A 14 13:00 14 17:00 own, B 14 18:00 14 22:00 own")
  match_up(shifts.rebuild(punches_of(punched), 16h), planned)
    .map(visit => visit.rostered.map(each => each.slot.id).join(" "))
}

test "a shift is for the rostered ones that it overlaps, at its own store" {
  expect matches("A in 14 08:55, A out 14 13:00") == ["s1"]
  expect matches("A in 14 09:00, A out 14 17:00") == ["s1 s2"]
  expect matches("A in 14 18:00, A out 14 22:00") == [""]
}

test "a stray punch is for the rostered shift that it fits best" {
  expect matches("A in 14 12:55") == ["s2"]
  expect matches("A out 14 13:05") == ["s1"]
  expect matches("A break 14 15:00") == ["s2"]
  expect matches("A in 14 06:59") == [""]
}
