// Turns a trap and a seed into a crashed disk.
import random
import ./disk { Account, Database }
import ./history { History }
import ./recovery
import ./textbook
import ./traps { Trap }
import ./workload

// The only way from a history to the student. It goes through the bytes, so that nothing which
// judges or explains a step can know more than the disk says.
pub fn crashed_disk(history: History) -> Database {
  claim textbook.has_logged_stamps(result)

  disk.decode(history.crash()) catch _ { panic("the engine writes well-formed disks") }
}

// The disk has the trap, and enough evidence to give every owner what they're owed.
pub fn is_fair(history: History, trap: Trap) -> Bool {
  claim if result {
    every account: Account {
      textbook.outcome(crashed_disk(history), account) == history.committed_balance(account)
    }
  }

  database = crashed_disk(history)
  disk.accounts().all(
    account => recovery.recovered_balance(database, account) == history.committed_balance(account)
  ) and trap.is_in(database)
}

// Draws histories until one suits the trap.
pub fn generate(trap: Trap, seed: u64) -> History uses nothing {
  claim is_fair(result, trap)
  claim Trap.lost_write.is_in(crashed_disk(result))
  claim every other: Trap {
    Int(other) <= Int(trap) or not other.is_in(crashed_disk(result))
  }

  var rng = random.stream(seed, Int(trap))
  loop {
    history = workload.draw(edit rng, trap.recipe())
    if is_fair(history, trap) and is_at_level(crashed_disk(history), trap) { return history }
  }
}

// There's something to redo, and after the first level something to skip, but no harder trap.
fn is_at_level(database: Database, trap: Trap) -> Bool {
  Trap.lost_write.is_in(database)
    and (trap == :lost_write or Trap.already_written.is_in(database))
    and not Trap.all.any(other => Int(other) > Int(trap) and other.is_in(database))
}
