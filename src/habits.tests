// Students who each have one blind spot, and otherwise follow the textbook. A disk really contains
// a trap if the student with that blind spot is stopped on it. These share no code with traps.stet.
import ./disk { Database, Lsn, Page, Record }
import ./recovery { Step }
import ./safety
import ./traps { Trap }

type Habit =
  | trusts_the_pages
  | redoes_everything
  | never_undoes
  | redoes_only_commits
  | ignores_log_checksums
  | trusts_aborts
  | restarts_rollbacks
  | ignores_page_checksums

fn habits_caught_by(trap: Trap) -> List<Habit> {
  match trap {
    :lost_write => [:trusts_the_pages]
    :already_written => [:redoes_everything]
    :uncommitted => [:never_undoes]
    :buried_change => [:redoes_only_commits]
    :torn_commit => [:ignores_log_checksums]
    :interrupted_rollback => [:trusts_aborts, :restarts_rollbacks]
    :torn_page => [:ignores_page_checksums]
    :perfect_storm => [
      :ignores_log_checksums,
      :trusts_aborts,
      :restarts_rollbacks,
      :ignores_page_checksums,
    ]
  }
}

// The steps that the student takes, which are the textbook's for the disk as they misread it.
fn steps_with(habit: Habit, database: Database) -> List<Step> {
  var seen = copy database
  for edit page in seen.pages {
    if habit == :redoes_everything { page.stamp = 0 }
    if habit == :ignores_page_checksums { page.bad_checksum = none }
  }

  for edit record in seen.log {
    match copy record {
      :torn(bytes) if habit == :ignores_log_checksums => record = :commit(bytes[3])
      :abort(transaction) if habit == :trusts_aborts => record = :commit(transaction)
      :compensation(change, _) if habit == :restarts_rollbacks => record = :compensation(change, 0)
      else => {}
    }
  }

  recovery.textbook_steps(seen).filter(step => match step {
    :redo(_) if habit == :trusts_the_pages => false
    :redo(lsn) if habit == :redoes_only_commits => not recovery.is_loose(seen.log, lsn)
    :undo(_) => habit != :never_undoes
    else => true
  })
}

pub fn gets_through(take database: Database, steps: [Step]) -> Bool {
  var skips = List<Lsn>()
  for step in steps {
    if not safety.try_step(edit database, edit skips, step) { return false }
  }

  safety.try_step(edit database, edit skips, :done)
}

pub fn springs(trap: Trap, database: Database) -> Bool {
  habits_caught_by(trap).all(habit => not gets_through(database, steps_with(habit, database)))
}

test "a habit does no harm on a disk that lacks its trap" {
  database = Database { pages: [Page { stamp: 0, balances: [500; 3] }; 3], log: [] }
  expect not Trap.all.any(trap => springs(trap, database))
}
