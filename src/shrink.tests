import crc
import ./habits
import ./recovery

test "a shrunken exercise is smaller, can be solved, and catches the same habit" (
  seed: u64,
  mistake: Mistake?,
) {
  set_time_limit(120s)
  trap = each(Trap.all)
  full = exercise.generate(trap, seed)
  small = shrink(full, trap, mistake)
  database = crashed_disk(small)

  expect database.log.size < crashed_disk(full).log.size
  expect habits.gets_through(database, recovery.textbook_steps(database))
  expect habits.springs(trap, database)
  expect shrink(small, trap, mistake).crash() == small.crash()
}

fn smallest_log(trap: Trap, mistake: Mistake?) -> Int {
  crashed_disk(shrink(exercise.generate(trap, 7), trap, mistake)).log.size
}

test smallest_log {
  :lost_write, none                   => 2
  :already_written, none              => 2
  :already_written, :lost_write       => 4  // Two transactions, with a commit each.
  :uncommitted, none                  => 1
  :uncommitted, :undid_committed      => 3
  :buried_change, none                => 3
  :torn_commit, none                  => 2
  :torn_commit, :double_undo          => 2
  :interrupted_rollback, :double_undo => 4
  :torn_page, none                    => 6  // With any one record fewer, luck would mend the tear.
}

test "seeds give the shrunken exercises that they always have" {
  var checksum: u32 = 0
  for trap in Trap.all {
    checksum = crc.crc32(checksum, shrink(exercise.generate(trap, 7), trap, :double_redo).crash())
  }

  expect checksum == 2558670092
}
