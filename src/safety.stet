// Decides whether a step is safe. It has no answer key and no list of rules: it tries the step on
// a copy, and asks what a textbook recovery would make of the disk if the power failed again. So
// it takes any order of steps that does no harm, including ones that no textbook would choose.
import ./disk { Account, Database, Lsn, Page, PageNumber, Record }
import ./plans { can_finish, is_safe_redo, only_needs_undos, sheet_of }
import ./progress { has_no_dead_end }
import ./recovery { Step, recovered_balance }
import ./textbook { has_logged_stamps, is_due_undo, is_next_redo, is_wrongful_undo, outcome }

// Whether the step names a record that it could act on. One that doesn't is a slip of the finger,
// and not a decision.
pub fn applies(database: Database, step: Step) -> Bool {
  match step {
    :redo(lsn) => database.log.get(lsn - 1) is some(record) and record.page() is not none
    :undo(lsn) => database.log.get(lsn - 1) is some(record) and record.change() is not none
    :skip(lsn) => 1 <= lsn <= database.log.size
    :done => true
  }
}

// Takes the step if it's safe, and returns whether it was. `skips` has the records whose skips
// stand, and every page can be made right without redoing any of them.
pub fn try_step(edit database: Database, edit skips: List<Lsn>, step: Step) -> Bool {
  require applies(database, step)

  // 1. When a step is accepted.

  // The verdict is that of `is_safe`, so the two theorems below that function apply to it too.
  claim result == is_safe(old database, step, old skips)

  // A redo is accepted exactly when the page that it leaves would survive a second crash.
  claim if step is :redo(lsn) and (old database).log[lsn - 1].page() is some(number) {
    result == is_safe_redo(old database, number, sheet_of((old database).pages[number]), lsn)
  }

  // An update that needs an undo can have it exactly when its page needs nothing but undos.
  claim if has_logged_stamps(old database)
      and step is :undo(lsn)
      and textbook.needs_undo((old database).log, lsn)
      and (old database).log[lsn - 1].page() is some(number) {
    result == only_needs_undos(old database, number, sheet_of((old database).pages[number]))
  }

  // Nothing that committed is ever undone, and nothing is undone twice.
  claim if has_logged_stamps(old database) and is_wrongful_undo(old database, step) { not result }

  // A skip is accepted exactly when its page can be made right without it, or any that stands.
  claim if has_logged_stamps(old database) and step is :skip(lsn) {
    result == match database.log[lsn - 1].page() {
      some(number) => can_finish(database, number, old skips + [lsn])
      none => true
    }
  }

  // `done` is accepted exactly when every page is whole and holds the balances that it recovers to.
  claim if step is :done {
    result == every account: Account {
      not database.pages[account.page].is_torn()
        and recovered_balance(database, account)
          == Int(database.pages[account.page].balances[account.slot])
    }
  }

  // 2. What a step changes.

  // One that's refused changes nothing.
  claim result or (database == old database and skips == old skips)

  // One that's accepted writes what it says, and a skip or `done` writes nothing.
  claim if result {
    match step {
      :redo(lsn) => database.log == (old database).log and every number: PageNumber {
        sheet = sheet_of((old database).pages[number])
        sheet_of(database.pages[number])
          == if plans.writes_page(database.log[lsn - 1], number) {
            plans.redone(database.log[lsn - 1], lsn, number, sheet)
          } else {
            sheet
          }
      }
      :undo(lsn) => progress.is_undone(old database, database, lsn)
      :skip(_) | :done => database == old database
    }
  }

  // A skip starts to stand exactly when it's accepted.
  claim every lsn: Lsn {
    if not (old skips).has(lsn) { skips.has(lsn) == (result and step == :skip(lsn)) }
  }

  // A redo of its record ends it, a redo of an earlier one of its page may, and nothing else does.
  claim every lsn in old skips {
    if result and step == :redo(lsn) {
      not skips.has(lsn)
    } else {
      skips.has(lsn)
        or (step is :redo(redone)
          and redone < lsn
          and database.log[lsn - 1].page() == database.log[redone - 1].page())
    }
  }

  // 3. What stays true, whatever the step.

  // The disk would recover to the same balances.
  claim every account: Account {
    recovered_balance(database, account) == recovered_balance(old database, account)
  }

  // No page is stamped beyond the log.
  claim if has_logged_stamps(old database) { has_logged_stamps(database) }

  // Every page can still be made right without the skips that then stand.
  claim if has_logged_stamps(old database) and has_no_dead_end(old database, old skips) {
    has_no_dead_end(database, skips)
  }

  if not is_safe(database, step, skips) { return false }
  recovery.apply(edit database, step)
  match step {
    :skip(lsn) => skips.push_unique(lsn)
    :redo(lsn) => take_back_skips(edit skips, database, lsn)
    :undo(_) | :done => {}  // A safe undo leaves its page with no need of a redo.
  }

  proof if has_logged_stamps(old database) and has_no_dead_end(old database, old skips) {
    match step {
      :skip(lsn) => progress.skip_leaves_no_dead_end(database, old skips, lsn, skips)
      :redo(lsn) => if database.log[lsn - 1].page() is some(number) {
        progress.redo_leaves_no_dead_end(old database, database, number, old skips, skips)
      }
      :undo(lsn) => progress.undo_leaves_no_dead_end(old database, database, lsn, skips)
      :done => {}
    }
  }

  true
}

// A redo ends its own record's skip. If it wound the page back to an image, or left it needing a
// skipped record, it also reopens the page's later skips. The earlier ones can stand, because the
// changes after the new stamp are enough to make the page right.
fn take_back_skips(edit skips: List<Lsn>, database: Database, redone: Lsn) {
  claim if has_logged_stamps(database)
      and database.log[redone - 1].page() is some(number)
      and not database.pages[number].is_torn()
      and database.pages[number].stamp == redone {
    can_finish(database, number, skips)
  } by {
    if database.log[redone - 1].page() is some(number)
        and progress.is_clear_after(database.log, number, skips, redone) {
      progress.whole_page_finishes(database, number, skips)
    }
  }

  skips.retain(lsn => lsn != redone)
  number = database.page_of(redone)
  later = skips.filter(lsn => lsn > redone and database.log[lsn - 1].page() == number)
  if later.is_empty() { return }
  if database.log[redone - 1] is :image(_, _) or not can_finish_without(database, number, skips) {
    skips.retain(lsn => not later.has(lsn))
  }
}

// With no `skips`, this says whether the step is safe by itself.
pub fn is_safe(database: Database, step: Step, skips: [Lsn] = []) -> Bool {
  match step {
    :redo(_) | :undo(_) => harmed_disk(database, step) is none
    :skip(lsn) => {
      number = database.log[lsn - 1].page() else return true
      can_finish_without(database, number, skips.list() + [lsn])
    }
    :done => [0, 1, 2].all(number => is_page_right(database, number))
  }
}

pub proof fn skips_change_no_other_verdict(database: Database, step: Step, skips: [Lsn]) {
  require applies(database, step), step is not :skip(_)
  claim is_safe(database, step, skips) == is_safe(database, step)
}

// Pages can be redone in any interleaving, and a page's updates undone in any order.
pub proof fn any_order_of_the_books_steps_is_safe(database: Database, step: Step, skips: [Lsn]) {
  require is_next_redo(database, step)
    or (has_logged_stamps(database) and is_due_undo(database, step))
  claim if is_safe(database, step, skips) returns is_accepted { is_accepted }
}

// Returns a disk that the step could leave behind, and that would recover to other balances.
pub fn harmed_disk(database: Database, step: Step) -> Database? {
  claim if is_next_redo(database, step) { result is none }
  claim if has_logged_stamps(database) and is_due_undo(database, step) { result is none }
  claim if has_logged_stamps(database) and is_wrongful_undo(database, step) { result is not none }
  claim if step is :redo(lsn) and database.log[lsn - 1].page() is some(number) {
    (result is none) == is_safe_redo(database, number, sheet_of(database.pages[number]), lsn)
  }

  claim if has_logged_stamps(database)
      and step is :undo(lsn)
      and textbook.needs_undo(database.log, lsn)
      and database.log[lsn - 1].page() is some(number) {
    (result is none) == only_needs_undos(database, number, sheet_of(database.pages[number]))
  }

  var after = copy database
  recovery.apply(edit after, step)
  if not recovers_alike(database, after) { return after }

  // The power may also fail between an undo's two writes.
  if step is :undo(lsn) {
    var halfway = copy database
    recovery.log_compensation(edit halfway, lsn)
    if not recovers_alike(database, halfway) { return halfway }
  }

  none
}

pub fn recovers_alike(a: Database, b: Database) -> Bool {
  claim result == every account: Account { outcome(a, account) == outcome(b, account) }

  for page in 0..disk.page_count {
    for slot in 0..disk.slot_count {
      account = Account { page, slot }
      if recovered_balance(a, account) != recovered_balance(b, account) { return false }
    }
  }

  true
}

fn is_page_right(database: Database, number: PageNumber) -> Bool {
  claim result == plans.is_right(database, number, sheet_of(database.pages[number]))

  not database.pages[number].is_torn() and has_right_balances(database, number)
}

pub fn has_right_balances(database: Database, number: PageNumber) -> Bool {
  for slot, balance in database.pages[number].balances {
    if recovered_balance(database, Account { page: number, slot }) != Int(balance) { return false }
  }

  true
}

// The page is torn, and no way to make it right without the skipped records starts with an image.
// Any other write to a torn page is a lucky one.
pub fn relies_on_luck(database: Database, number: PageNumber, skipped: [Lsn]) -> Bool {
  if not database.pages[number].is_torn() { return false }

  images = recovery.find_all(database.log, (lsn, record) => {
    record.is_image_of(number) and not skipped.has(lsn)
  })

  for image in images {
    var rebuilt = copy database
    recovery.redo(edit rebuilt, image)
    if can_finish_without(rebuilt, number, skipped) { return false }
  }

  true
}

// Searches for safe steps that make the page right without redoing any of the skipped records.
fn can_finish_without(database: Database, number: PageNumber, skipped: [Lsn]) -> Bool {
  claim if has_logged_stamps(database) { result == can_finish(database, number, skipped) }

  others = recovery.find_all(
    database.log,
    (lsn, record) => record.page() == number and not skipped.has(lsn),
  )
  loose = recovery.loose_updates_on(database.log, number)

  var trial = copy database, reached: List<Page> = [database.pages[number]], next = 0
  while reached.get(next) is some(page) {
    // The search only ever changes this one page.
    invariant every other: PageNumber {
      other == number or trial.pages[other] == database.pages[other]
    }

    // A way to finish from any page that the search has reached is a way from the disk's own.
    invariant every found in reached { plans.leads_here(database, number, skipped, found) }
    invariant if has_logged_stamps(database) {
      plans.is_explored(database, number, skipped, reached, next)
    }

    trial.pages[number] = page
    prove every account: Account { outcome(trial, account) == outcome(database, account) }
    if needs_no_redo(trial, number, loose) {
      proof plans.finishes_by(database, number, sheet_of(page), skipped, plans.Plan { redos: [] })
      return true
    }

    spec before = reached
    add_redone(edit reached, trial, number, others)
    proof plans.explores_one_more(database, trial, number, skipped, others, before, reached, next)
    next += 1
  }

  proof if has_logged_stamps(database) {
    plans.dead_end(database, number, sheet_of(database.pages[number]), skipped, reached)
  }

  false
}

// One safe undo leaves the page up to date, so the page's other undos are safe after it.
fn needs_no_redo(database: Database, number: PageNumber, loose: [Lsn]) -> Bool {
  proved require every lsn in loose {
    textbook.needs_undo(database.log, lsn) and textbook.changes_page(database.log[lsn - 1], number)
  }

  proved require loose.is_empty() == not plans.has_loose_update(database.log, number)
  claim if has_logged_stamps(database) {
    result == plans.needs_no_redo(database, number, sheet_of(database.pages[number]))
  }

  is_page_right(database, number) or loose.any(lsn => harmed_disk(database, :undo(lsn)) is none)
}

// Adds each page that one safe redo of these records could leave.
fn add_redone(edit reached: List<Page>, database: Database, number: PageNumber, records: [Lsn]) {
  proved require every lsn in records {
    1 <= lsn <= database.log.size and plans.writes_page(database.log[lsn - 1], number)
  }

  claim plans.adds_each_redo(database, number, records, old reached, reached)

  for lsn in records {
    if safely_redone(database, number, lsn) is some(page) { reached.push_unique(page) }
  }
}

// The page after a redo, if that's safe.
fn safely_redone(database: Database, number: PageNumber, lsn: Lsn) -> Page? {
  proved require 1 <= lsn <= database.log.size and plans.writes_page(database.log[lsn - 1], number)
  spec sheet = sheet_of(database.pages[number])
  claim (result is not none) == is_safe_redo(database, number, sheet, lsn)
  claim if result is some(page) {
    sheet_of(page) == plans.redone(database.log[lsn - 1], lsn, number, sheet)
  }

  var after = copy database
  recovery.redo(edit after, lsn)
  if recovers_alike(database, after) { after.pages[number] } else { none }
}
