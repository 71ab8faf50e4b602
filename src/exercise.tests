import crc
import ./habits

test "an exercise can be solved, but not with the habit that it's meant to catch" (seed: u64) {
  trap = each(Trap.all)
  database = crashed_disk(generate(trap, seed))
  expect habits.gets_through(database, recovery.textbook_steps(database))
  expect habits.springs(trap, database)
}

test "the first levels forgive the habits that later ones catch" (seed: u64) {
  trap = each(Trap.lost_write, Trap.already_written)
  database = crashed_disk(generate(trap, seed))
  expect Trap.all.all(later => Int(later) <= Int(trap) or not habits.springs(later, database))
}

// Teachers hand out seeds. If this fails, their worksheets no longer match.
test "seeds give the exercises that they always have" {
  var checksum: u32 = 0
  for trap in Trap.all {
    for seed in [0, 1, 7, u64.max_value()] {
      checksum = crc.crc32(checksum, generate(trap, seed).crash())
    }
  }

  expect checksum == 3152110074
}

test "different seeds give different exercises" {
  trap = each(Trap.all)
  expect Set.of(List.filled_by(20, seed => generate(trap, u64(seed)).crash())).size == 20
}
