// The difficulties, easiest first. Each one defeats a habit that would get through those before it.
import ./disk { Database, Lsn }
import ./mistakes { Mistake }
import ./recovery
import ./safety
import ./workload { Recipe }

// A summary is shown over the shrunken disk too, so it says no more than `is_in` asks for.
pub table Trap         | summary: Str {
  lost_write           | "a committed change never reached its page"
  already_written      | "a committed change has already reached its page"
  uncommitted          | "a page holds a change that never committed"
  buried_change        | "an uncommitted change is missing, and a committed one follows it"
  torn_commit          | "the crash cut a commit record short"
  interrupted_rollback | "the crash came in the middle of a rollback"
  torn_page            | "the crash came in the middle of writing a page"
  perfect_storm        | "a torn page, a torn commit and an interrupted rollback at once"
}

pub fn Trap.recipe(self) -> Recipe {
  match self {
    :lost_write => Recipe { fates: [:commits, :commits] }
    :already_written => Recipe { fates: [:commits, :commits, :commits] }
    :uncommitted => Recipe { fates: [:commits, :commits, :stays_open] }
    :buried_change => Recipe { fates: [:commits, :commits, :stays_open, :stays_open] }
    :torn_commit => Recipe { fates: [:commits, :commits, :commit_torn] }
    :interrupted_rollback => Recipe { fates: [:commits, :rolls_back, :rollback_cut_short] }
    :torn_page => Recipe { fates: [:commits, :commits, :stays_open], tears_page: true }
    :perfect_storm => Recipe {
      fates: [:commits, :commits, :rollback_cut_short, :commit_torn],
      tears_page: true,
    }
  }
}

// This goes by the crashed disk alone, and not by how it was made.
pub fn Trap.is_in(self, database: Database) -> Bool {
  match self {
    :lost_write => has_left(database, :lost_write)
    :already_written => any_record(database, lsn => is_written_and_committed(database, lsn))
    :uncommitted => has_left(database, :left_uncommitted)
    :buried_change => any_record(database, lsn => is_buried(database, lsn))
    :torn_commit => has_left(database, :trusted_torn_commit)
    :interrupted_rollback => has_half_done_rollback(database)
    :torn_page => has_page_to_rebuild(database)
    :perfect_storm => has_page_to_rebuild(database)
      and has_left(database, :trusted_torn_commit)
      and has_half_done_rollback(database)
  }
}

fn has_left(database: Database, mistake: Mistake) -> Bool {
  mistakes.unfinished_work(database).any(fault => fault.mistake == mistake)
}

fn any_record(database: Database, matches: fn(Lsn) -> Bool) -> Bool {
  not recovery.find_all(database.log, (lsn, _) => matches(lsn)).is_empty()
}

fn is_committed_update(database: Database, lsn: Lsn) -> Bool {
  database.log[lsn - 1] is :update(change)
    and recovery.is_committed(database.log, change.transaction)
}

fn is_written_and_committed(database: Database, lsn: Lsn) -> Bool {
  if not is_committed_update(database, lsn) { return false }
  page = database.pages[database.page_of(lsn)]
  not page.is_torn() and lsn <= page.stamp
}

fn is_buried(database: Database, lsn: Lsn) -> Bool {
  if not recovery.is_loose(database.log, lsn) { return false }
  later = recovery.changes_after(database.log, database.page_of(lsn), lsn)
  later.any(other => is_committed_update(database, other))
    and not safety.is_safe(database, :skip(lsn))
}

// One update has been compensated for, and another of the same transaction is still on its page.
fn has_half_done_rollback(database: Database) -> Bool {
  mistakes.unfinished_work(database).any(fault => {
    fault.mistake == :unfinished_rollback
      and database.log[fault.lsn - 1] is :update(left)
      and database.log.any(
        record => record is :compensation(undone, _) and undone.transaction == left.transaction
      )
  })
}

// A torn page that has changed since its image. It doesn't count if luck has left it with the right
// balances, or one lucky step would mend it.
fn has_page_to_rebuild(database: Database) -> Bool {
  number = database.pages.find_where(page => page.is_torn()) else return false
  image = recovery.find_starting_page(database, number) else return false
  not recovery.changes_after(database.log, number, image.stamp).is_empty()
    and not safety.has_right_balances(database, number)
    and not recovery.changes_after(database.log, number, 0).any(lsn => {
      safety.is_safe(database, :redo(lsn)) or safety.is_safe(database, :undo(lsn))
    })
}
