// Decides whether a step is safe. It has no answer key and no list of rules: it tries the step on
// a copy, and asks what a textbook recovery would make of the disk if the power failed again. So
// it takes any order of steps that does no harm, including ones that no textbook would choose.
import ./disk { Account, Database, Lsn, PageNumber }
import ./plans { is_safe_redo, only_needs_undos, sheet_of }
import ./recovery { Step, recovered_balance }
import ./textbook { has_logged_stamps, is_due_undo, is_next_redo, is_wrongful_undo, outcome }

// Whether the step names a record that it could act on. One that doesn't is a slip of the finger,
// and not a decision.
pub fn applies(database: Database, step: Step) -> Bool {
  match step {
    :redo(lsn) => database.log.get(lsn - 1) is some(record) and record.page() is not none
    :undo(lsn) => database.log.get(lsn - 1) is some(record) and record.change() is not none
    :skip(lsn) => 1 <= lsn <= database.log.size
    :done => true
  }
}

// Takes the step if it's safe, and returns whether it was. `skips` has the records whose skips
// stand, and every page can be made right without redoing any of them.
pub fn try_step(edit database: Database, edit skips: List<Lsn>, step: Step) -> Bool {
  require applies(database, step)

  // No step changes what the disk would recover to, and one that's refused changes nothing.
  claim every account: Account {
    recovered_balance(database, account) == recovered_balance(old database, account)
  }

  claim result or (database == old database and skips == old skips)

  // No step stamps a page beyond the log.
  claim if has_logged_stamps(old database) { has_logged_stamps(database) }

  // Skips never change the verdict on another kind of step.
  claim if step is not :skip(_) { result == is_safe(old database, step) }

  // A skip starts to stand only by being accepted, and stands until its record is redone, or an
  // earlier one of its page is.
  claim every lsn: Lsn {
    if not result {
      skips.has(lsn) == (old skips).has(lsn)
    } else if step is :redo(redone) and lsn >= redone {
      if skips.has(lsn) { lsn != redone and (old skips).has(lsn) }
    } else {
      skips.has(lsn) == ((old skips).has(lsn) or step == :skip(lsn))
    }
  }

  claim every lsn in old skips {
    skips.has(lsn)
      or (step is :redo(redone) and database.log[lsn - 1].page() == database.log[redone - 1].page())
  }

  // A new skip leaves the search a way to make its page right without any that stand.
  claim if result
      and step is :skip(lsn)
      and not (old skips).has(lsn)
      and database.log[lsn - 1].page() is some(number) {
    can_finish_without(database, number, skips)
  }

  // A redo is accepted exactly when the page that it leaves would survive a second crash.
  claim if step is :redo(lsn) and (old database).log[lsn - 1].page() is some(number) {
    result == is_safe_redo(old database, number, sheet_of((old database).pages[number]), lsn)
  }

  // An update that needs an undo can have it exactly when its page needs nothing but undos.
  claim if has_logged_stamps(old database)
      and step is :undo(lsn)
      and textbook.needs_undo((old database).log, lsn)
      and (old database).log[lsn - 1].page() is some(number) {
    result == only_needs_undos(old database, number, sheet_of((old database).pages[number]))
  }

  // Pages can be redone in any interleaving, and a page's updates undone in any order.
  claim if is_next_redo(old database, step) { result }
  claim if has_logged_stamps(old database) and is_due_undo(old database, step) { result }

  // Nothing that committed is ever undone, and nothing is undone twice.
  claim if has_logged_stamps(old database) and is_wrongful_undo(old database, step) { not result }

  // `done` is accepted exactly when every page is whole and holds those balances.
  claim if step is :done {
    result == every account: Account {
      not database.pages[account.page].is_torn()
        and recovered_balance(database, account)
          == Int(database.pages[account.page].balances[account.slot])
    }
  }

  if not is_safe(database, step, skips) { return false }
  recovery.apply(edit database, step)
  match step {
    :skip(lsn) => skips.push_unique(lsn)
    :redo(lsn) => take_back_skips(edit skips, database, lsn)
    :undo(_) | :done => {}  // A safe undo leaves its page with no need of a redo.
  }

  true
}

// A redo ends its own record's skip. If it wound the page back to an image, or left it needing a
// skipped record, it also reopens the page's later skips. The earlier ones can stand, because the
// changes after the new stamp are enough to make the page right.
fn take_back_skips(edit skips: List<Lsn>, database: Database, redone: Lsn) {
  skips.retain(lsn => lsn != redone)
  number = database.log[redone - 1].page() else panic("the record is for a page")
  later = skips.filter(lsn => lsn > redone and database.log[lsn - 1].page() == number)
  if later.is_empty() { return }
  if database.log[redone - 1] is :image(_, _) or not can_finish_without(database, number, skips) {
    skips.retain(lsn => not later.has(lsn))
  }
}

// With no `skips`, this says whether the step is safe by itself.
pub fn is_safe(database: Database, step: Step, skips: [Lsn] = []) -> Bool {
  match step {
    :redo(_) | :undo(_) => harmed_disk(database, step) is none
    :skip(lsn) => {
      number = database.log[lsn - 1].page() else return true
      can_finish_without(database, number, skips.list() + [lsn])
    }
    :done => [0, 1, 2].all(number => is_page_right(database, number))
  }
}

// Returns a disk that the step could leave behind, and that would recover to other balances.
pub fn harmed_disk(database: Database, step: Step) -> Database? {
  claim if is_next_redo(database, step) { result is none }
  claim if has_logged_stamps(database) and is_due_undo(database, step) { result is none }
  claim if has_logged_stamps(database) and is_wrongful_undo(database, step) { result is not none }
  claim if step is :redo(lsn) and database.log[lsn - 1].page() is some(number) {
    (result is none) == is_safe_redo(database, number, sheet_of(database.pages[number]), lsn)
  }

  claim if has_logged_stamps(database)
      and step is :undo(lsn)
      and textbook.needs_undo(database.log, lsn)
      and database.log[lsn - 1].page() is some(number) {
    (result is none) == only_needs_undos(database, number, sheet_of(database.pages[number]))
  }

  var after = copy database
  recovery.apply(edit after, step)
  if not recovers_alike(database, after) { return after }

  // The power may also fail between an undo's two writes.
  if step is :undo(lsn) {
    var halfway = copy database
    recovery.log_compensation(edit halfway, lsn)
    if not recovers_alike(database, halfway) { return halfway }
  }

  none
}

fn recovers_alike(a: Database, b: Database) -> Bool {
  claim result == every account: Account { outcome(a, account) == outcome(b, account) }

  for page in 0..disk.page_count {
    for slot in 0..disk.slot_count {
      account = Account { page, slot }
      if recovered_balance(a, account) != recovered_balance(b, account) { return false }
    }
  }

  true
}

fn is_page_right(database: Database, number: PageNumber) -> Bool {
  not database.pages[number].is_torn() and has_right_balances(database, number)
}

pub fn has_right_balances(database: Database, number: PageNumber) -> Bool {
  for slot, balance in database.pages[number].balances {
    if recovered_balance(database, Account { page: number, slot }) != Int(balance) { return false }
  }

  true
}

// Searches for safe steps that make the page right without redoing any of the skipped records.
fn can_finish_without(database: Database, number: PageNumber, skipped: [Lsn]) -> Bool {
  others = recovery.find_all(
    database.log,
    (lsn, record) => record.page() == number and not skipped.has(lsn),
  )
  loose = recovery.loose_updates(database.log).filter(lsn => database.log[lsn - 1].page() == number)

  var trial = copy database, reached: List<disk.Page> = [database.pages[number]], next = 0
  while reached.get(next) is some(page) {
    next += 1
    trial.pages[number] = page

    // One safe undo leaves the page up to date, so the page's other undos are safe after it.
    if is_page_right(trial, number) or loose.any(lsn => harmed_disk(trial, :undo(lsn)) is none) {
      return true
    }

    for lsn in others {
      var after = copy trial
      recovery.redo(edit after, lsn)
      if recovers_alike(trial, after) { reached.push_unique(after.pages[number]) }
    }
  }

  false
}
