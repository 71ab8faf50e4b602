// Helpers for tests that work on generated disks. This file has no tests of its own.
import random { Rng }
import ./disk { Database }
import ./history { History }
import ./model { Model }
import ./outage { disk_left, writes_of }
import ./recovery { Step }
import ./safety

// Each account's opening balance plus its committed changes.
pub fn owed_balances(history: History) -> List<Int> {
  disk.accounts().map(account => history.committed_balance(account))
}

pub fn crashed_model(history: History) -> Model {
  model.read(history.crash(), owed_balances(history))
}

pub fn safe_writing_steps(database: Database) -> List<Step> {
  var steps = List<Step>()
  for lsn in 1..=database.log.size { steps.extend([:redo(lsn), :undo(lsn)]) }
  steps.filter(step => safety.applies(database, step) and safety.is_safe(database, step))
}

// A student takes some safe steps, and the power fails during any write of the last.
pub fn after_any_outage(take database: Database, edit rng: Rng) -> Database {
  loop {
    step = rng.choice(safe_writing_steps(database)) else return database
    if rng.below(4) == 0 {
      return disk_left(database, step, rng.choice(writes_of(step)) else panic("the step writes"))
    }

    recovery.apply(edit database, step)
  }
}
