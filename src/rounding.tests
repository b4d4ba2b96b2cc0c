import ./helpers { minute, punches_of }

test "each kind of punch goes in the direction that the rules give for it" {
  clock_in = each(Direction.all)
  clock_out = each(Direction.all)
  breaks = each(Direction.all)
  given = Rounding { minutes: 15, clock_in, clock_out, breaks }
  (past, nearest) = each((7, 0), (8, 15))

  kinds = [("in", clock_in), ("break", breaks), ("back", breaks), ("out", clock_out)]
  for (word, direction) in kinds {
    expected = match direction {
      :nearest => nearest
      :up => 15
      :down => 0
      :exact => past
    }

    punch = punches_of("A {word} 14 09:0{past}")[0]
    expect given.apply(punch, zone.Zone.new_utc()) == minute("14 09:00") + expected
  }
}
