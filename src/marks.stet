// The marks in the log table, which remind the student of what they've done with each record.
import ./disk { Database, Lsn }
import ./recovery { Step }
import ./textbook

pub type Mark = undone | redone | skipped

pub type Marks {
  redone: List<Lsn> = [],  // The records that the student has redone, and not wound back since.
  undone: List<Lsn> = [],  // Those that they've undone, whatever the page holds now.
}

pub fn Marks.new() -> Marks { Marks {} }

pub spec fn Marks.is_empty(self) -> Bool { @redone.is_empty() and @undone.is_empty() }

// A redo counts only while its page holds it.
pub spec fn Marks.are_true_of(self, database: Database) -> Bool {
  every lsn in @redone { textbook.is_on_page(database, lsn) }
}

// Notes an accepted step. `database` is the disk that it left.
pub fn Marks.record(edit self, step: Step, database: Database) {
  match step {
    :redo(lsn) => {
      // It may have wound its page back, past some records that were redone.
      @redone.retain(other => database.stamp_covers(other))
      @redone.push_unique(lsn)
    }
    :undo(lsn) => @undone.push(lsn)
    :skip(_) | :done => {}
  }
}

// `skips` has the records whose skips stand.
pub fn Marks.by_record(self, database: Database, skips: [Lsn]) -> Map<Lsn, Mark> {
  proved require @are_true_of(database)

  var found = Map<Lsn, Mark>()
  for lsn in @undone + @redone + skips {
    if @mark(database, skips, lsn) is some(mark) { found[lsn] = mark }
  }

  found
}

fn Marks.mark(self, database: Database, skips: [Lsn], lsn: Lsn) -> Mark? {
  proved require @are_true_of(database)

  // A mark is true of the disk as it is now.
  claim match result {
    some(:undone) => textbook.is_taken_back(database, lsn)
    some(:redone) => textbook.is_on_page(database, lsn)
    some(:skipped) => skips.has(lsn)
    none => not skips.has(lsn) and not @redone.has(lsn)
  }

  if @undone.has(lsn)
      and recovery.compensation_for(database.log, lsn) is some(compensation)
      and database.stamp_covers(compensation) {
    return :undone
  }

  if @redone.has(lsn) { return :redone }
  if skips.has(lsn) { :skipped } else { none }
}
