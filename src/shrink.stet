// Cuts an exercise down to the few records that make its trap.
//
// It takes events out of the history and crashes the engine again, and doesn't edit the disk. So
// the smaller disk is also one that a real run could leave, with its own stamps and checksums.
import ./exercise { crashed_disk, is_fair }
import ./history { Event, History }
import ./mistakes { Mistake, invites }
import ./traps { Trap }

// The result also keeps the student's mistake, if the exercise invites it.
pub fn shrink(history: History, trap: Trap, mistake: Mistake?) -> History uses nothing {
  claim if is_fair(history, trap) { is_fair(result, trap) }
  claim if mistake is some(made) and invites(crashed_disk(history), made) {
    invites(crashed_disk(result), made)
  }

  claim result.events.size <= history.events.size

  kept = if mistake is some(made) and invites(crashed_disk(history), made) { mistake } else { none }
  var smallest = copy history
  while without_one_event(smallest, trap, kept) is some(smaller) { smallest = smaller }
  smallest
}

fn without_one_event(history: History, trap: Trap, mistake: Mistake?) -> History? {
  for at, event in reverse history.events {
    if not is_removable(event) { continue }
    var smaller = copy history
    _ = smaller.events.remove(at)
    if not is_fair(smaller, trap) { continue }
    if mistake is some(made) and not invites(crashed_disk(smaller), made) { continue }
    return smaller
  }

  none
}

// Commits and aborts stay, so that no transaction's fate changes, and go from the log along with
// their last change. Flushes stay, since they add nothing to the log.
fn is_removable(event: Event) -> Bool {
  match event {
    :change(_) | :compensate(_) | :image(_) => true
    :commit(_) | :abort(_) | :flush(_) | :torn_flush(_, _) | :torn_commit(_) => false
  }
}
