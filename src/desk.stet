// What the student has in front of them: the disk, and the notes that have to stay true of it.
import ./disk { Account, Database, Lsn, Transaction }
import ./marks { Marks }
import ./outage { Write }
import ./progress
import ./recovery { Step }
import ./safety
import ./textbook
import ./trimming
import ./view

pub type Desk {
  pub readonly database: Database,
  pub readonly skips: List<Lsn>,  // The records whose skips stand.
  pub readonly marks: Marks,
  pub readonly left_out: List<Transaction>,  // The transactions that the log table is trimmed of.
}
  // So the judge's claims apply to every step of every sitting.
  claim textbook.has_logged_stamps(@database)

  // Every page can be made right without redoing a record whose skip stands.
  claim progress.has_no_dead_end(@database, @skips)

  claim @marks.are_true_of(@database)

  // The table never leaves out a record that the book would redo or undo.
  claim every transaction in @left_out { textbook.needs_no_work(@database, transaction) }

pub fn Desk.new(take database: Database, is_trimmed: Bool) -> Desk {
  proved require textbook.has_logged_stamps(database)
  proved require every account: Account { textbook.outcome(database, account) is not none }

  proof progress.starts_with_no_dead_end(database)
  left_out: List<Transaction> = if is_trimmed { trimming.finished(database) } else { [] }
  Desk { database, skips: [], marks: Marks(), left_out }
}

// The desk after a step, or none if the judge refuses it. If the power is to fail during one of the
// step's writes, `cut_short` says which.
pub fn Desk.after(self, step: Step, cut_short: Write?) -> Desk? {
  var database = copy @database, skips = copy @skips, marks = copy @marks
  if not safety.try_step(edit database, edit skips, step) { return none }

  if cut_short is some(write) {
    database = outage.disk_left(@database, step, write)
    skips.clear()
    marks = Marks()
    proof progress.starts_with_no_dead_end(database)
  } else {
    marks.record(step, database)
  }

  left_out = trimming.still_finished(database, @left_out)
  Desk { database, skips, marks, left_out }
}

// The skips that a step has ended without redoing their records, lowest first.
pub fn reopened(before: Desk, step: Step, after: Desk) -> List<Lsn> {
  before.skips.filter(lsn => step != :redo(lsn) and not after.skips.has(lsn)).sorted()
}

pub fn Desk.evidence(self) -> Text { "{view.pages(@database)}\n{@log_table()}" }

pub fn Desk.log_table(self) -> Text {
  view.log(@database, @marks.by_record(@database, @skips), @left_out)
}
