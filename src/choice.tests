// Nothing proves that an exercise has a record to spare, and `history` panics if it has none.
test "an exercise shrinks, whichever mistake it has to keep" (trap: Trap, seed: u64) {
  set_time_limit(120s)
  full = Choice { trap, seed }.crashed_disk()
  for mistake in Mistake.all {
    expect Choice { trap, seed, scale: :small(mistake) }.crashed_disk().log.size < full.log.size
  }
}
