// Hints and worked solutions. They follow the textbook's order, which is one of many that are safe.
import ./disk { Database, Lsn }
import ./explain
import ./outage { WriteNumber }
import ./recovery { Step }
import ./safety
import ./textbook { is_settled }
import ./view { page_name }
import ./warnings

pub data Advice { step: Step, reason: Text }

// A safe next step, from wherever the student has got to.
pub fn hint(database: Database) -> Advice {
  // It says `done` exactly when that would be accepted with no warning.
  claim (result.step == :done) == (safety.is_safe(database, :done) and is_settled(database.log))

  if safety.is_safe(database, :done) and warnings.paragraphs(database).is_empty() {
    return advice(database, :done)
  }

  advice(database, recovery.textbook_steps(database).first() else panic("there's work left"))
}

// A redo or a skip for every record that has a page, then the undos, and then `done`.
pub fn worked_solution(crashed: Database) -> List<Advice> {
  book = recovery.textbook_steps(crashed)
  steps = recovery
    .find_all(crashed.log, (_, record) => record.page() is not none)
    .map(lsn => if book.has(:redo(lsn)) { Step.redo(lsn) } else { Step.skip(lsn) })

  var database = copy crashed, solution = List<Advice>()
  for step in steps + book.filter(step => step is :undo(_)) + [Step.done] {
    solution.push(advice(database, step))
    recovery.apply(edit database, step)
  }

  solution
}

// A worked solution through the step that an outage cuts short, and the disk that's then left.
pub data Interruption { so_far: List<Advice>, left: Database }

// Returns none if there's no outage, or the worked solution is done before it.
pub fn interruption(crashed: Database, fails_in: WriteNumber?) -> Interruption? {
  if fails_in is none { return none }

  solution = worked_solution(crashed)
  var database = copy crashed, made = 0
  for at, advised in solution {
    if outage.write_cut_short(fails_in, made, advised.step) is some(write) {
      left = outage.disk_left(database, advised.step, write)
      return Interruption { so_far: solution[..at + 1].list(), left }
    }

    made += outage.writes_of(advised.step).size
    recovery.apply(edit database, advised.step)
  }

  none
}

fn advice(database: Database, step: Step) -> Advice {
  reason = match step {
    :redo(lsn) => why_redo(database, lsn)
    :skip(lsn) => explain.why_skip(database, lsn)
    :undo(lsn) => "{explain.fate_evidence(database, lsn)} Nothing compensates for record {lsn}."
    :done => "Every page is whole, and holds just the committed changes."
  }

  Advice { step, reason }
}

fn why_redo(database: Database, lsn: Lsn) -> Text {
  number = database.page_of(lsn)
  page = database.pages[number]
  if page.is_torn() {
    return "Page {page_name(number)} is torn, and this is its latest image."
  }

  "Page {page_name(number)} is stamped {page.stamp}, and this is its next change."
}
