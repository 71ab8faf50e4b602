// What a log says, what redo and undo do to a disk, and what a textbook recovery would make of it.
// Nothing here asks whether a step is wise.
//
// Records hold amounts and not balances, so applying one twice, or never, always shows.
import ./disk { Account, Change, Database, Lsn, Page, PageNumber, Record, Transaction }
import ./plans
import ./textbook {
  amount_for, changes_page, is_ready_for, latest_image, needs_undo, outcome, to_redo, to_undo,
}

pub type Step = redo(Lsn) | skip(Lsn) | undo(Lsn) | done

pub Step is Shown {
  fn text(self) -> Text {
    match self {
      :redo(lsn) => "redo {lsn}"
      :skip(lsn) => "skip {lsn}"
      :undo(lsn) => "undo {lsn}"
      :done => "done"
    }
  }
}

// Returns the number of the first record that matches.
pub fn find(log: [Record], matches: fn(Record) -> Bool) -> Lsn? {
  Lsn(1 + try log.find_where(matches))
}

// Returns the numbers of all the records that match, in order.
pub fn find_all(log: [Record], matches: fn(Lsn, Record) -> Bool) -> List<Lsn> {
  claim every lsn in result { 1 <= lsn <= log.size and matches(lsn, log[lsn - 1]) }
  claim every lsn: Lsn {
    if 1 <= lsn <= log.size and matches(lsn, log[lsn - 1]) { result.has(lsn) }
  }

  var found = List<Lsn>()
  for index, record in log {
    if matches(index + 1, record) { found.push(index + 1) }
  }

  found
}

pub fn is_committed(log: [Record], transaction: Transaction) -> Bool {
  log.has(:commit(transaction))
}

pub fn has_image(log: [Record], number: PageNumber) -> Bool {
  log.any(record => record.is_image_of(number))
}

fn compensates(record: Record, lsn: Int) -> Bool {
  record is :compensation(_, undoes) and undoes == lsn
}

pub fn compensation_for(log: [Record], lsn: Lsn) -> Lsn? {
  find(log, record => compensates(record, lsn))
}

// An update is loose if it never committed, and nothing has compensated for it yet.
pub fn is_loose(log: [Record], lsn: Lsn) -> Bool {
  claim result == needs_undo(log, lsn)

  log[lsn - 1] is :update(change)
    and not is_committed(log, change.transaction)
    and not log.any(record => compensates(record, lsn))
}

pub fn loose_updates(log: [Record]) -> List<Lsn> { find_all(log, (lsn, _) => is_loose(log, lsn)) }

pub fn loose_updates_on(log: [Record], number: PageNumber) -> List<Lsn> {
  claim every lsn in result { needs_undo(log, lsn) and changes_page(log[lsn - 1], number) }

  claim result.is_empty() == not plans.has_loose_update(log, number)

  find_all(log, (lsn, record) => record.page() == number and is_loose(log, lsn))
}

// What the account would gain if all the loose updates were undone. A loss is negative.
pub fn gain_from_undos(log: [Record], account: Account) -> Int {
  claim result == -to_undo(log, account, log.size)

  var gain = 0
  for index, record in log {
    if record is :update(change) and change.account == account and is_loose(log, index + 1) {
      gain -= change.amount
    }
  }

  gain
}

// The changes to a page that come after a stamp, which a page with that stamp doesn't hold.
pub fn changes_after(log: [Record], number: PageNumber, stamp: Lsn) -> List<Lsn> {
  find_all(log, (lsn, record) => lsn > stamp and record.change()?.account.page == number)
}

// The page that redo starts from: the one on the disk, or if that's torn, its latest image.
pub fn starting_page(database: Database, number: PageNumber) -> Page {
  find_starting_page(database, number) else panic("a torn page has an image")
}

// Returns none if the page is torn and has no image, as it may be while an exercise is being
// shrunk.
pub fn find_starting_page(database: Database, number: PageNumber) -> Page? {
  spec image = latest_image(database.log, number, database.log.size)
  claim if database.pages[number].is_torn() {
    match result {
      some(page) => page.stamp == image
        and image > 0
        and database.log[image - 1] == :image(number, page.balances)
      none => image == 0
    }
  } else {
    result == database.pages[number]
  }

  if not database.pages[number].is_torn() { return database.pages[number] }
  for index, record in reverse database.log {
    if record.is_image_of(number) and record is :image(_, balances) {
      return Page { stamp: index + 1, balances }
    }
  }

  none
}

// The balance that a textbook recovery would reach, or none if its page is torn and has no image.
pub fn recovered_balance(database: Database, account: Account) -> Int? {
  claim result == outcome(database, account)

  balance_from(try find_starting_page(database, account.page), database.log, account)
}

// The same, for a disk that's known to be recoverable.
pub fn final_balance(database: Database, account: Account) -> Int {
  balance_from(starting_page(database, account.page), database.log, account)
}

// Redoes every change after the page's stamp, and then undoes every loose update.
fn balance_from(page: Page, log: [Record], account: Account) -> Int {
  var balance = Int(page.balances[account.slot])
  for index, record in log {
    invariant balance
      == page.balances[account.slot]
        + to_redo(log, account, page.stamp, index)
        - to_undo(log, account, index)

    if record.change() is some(change) and change.account == account {
      if index + 1 > page.stamp { balance += change.amount }
      if is_loose(log, index + 1) { balance -= change.amount }
    }
  }

  balance
}

// The steps of a textbook recovery, up to but not including `done`.
pub fn textbook_steps(database: Database) -> List<Step> {
  var needed = List<Lsn>()
  for number, page in database.pages {
    start = starting_page(database, number)
    if page.is_torn() { needed.push(start.stamp) }
    needed.append(changes_after(database.log, number, start.stamp))
  }

  needed.sorted().map(lsn => Step.redo(lsn))
    + loose_updates(database.log).reversed().map(lsn => Step.undo(lsn))
}

// Writes a record to its page, if it has one, with the record's number as the stamp. The page gets
// a fresh checksum, as it would in a real database, so this can hide that it was torn.
pub fn redo(edit database: Database, lsn: Lsn) {
  // Redoing a page's next change leaves every outcome as it was.
  claim if (old database).log[lsn - 1].change() is some(change)
      and is_ready_for(old database, change.account.page, lsn) {
    every account: Account { outcome(database, account) == outcome(old database, account) }
  }

  match database.log[lsn - 1] {
    :update(change) | :compensation(change, _) => {
      var balances = database.pages[change.account.page].balances
      balances[change.account.slot] += change.amount
      database.pages[change.account.page] = Page { stamp: lsn, balances }
    }
    :image(number, balances) => database.pages[number] = Page { stamp: lsn, balances }
    :commit(_) | :abort(_) | :torn(_) => {}
  }
}

// The first of an undo's two writes, which logs the opposite change.
pub fn log_compensation(edit database: Database, lsn: Lsn) {
  // That moves the account's outcome by the whole amount, unless the record needed an undo.
  claim every account: Account {
    if outcome(old database, account) is some(balance) {
      if database.pages[account.page].stamp <= (old database).log.size
          or database.pages[account.page].is_torn() {
        outcome(database, account) is some(now)
          and now
            == balance
              - if needs_undo((old database).log, lsn) {
                0
              } else {
                amount_for((old database).log[lsn - 1], account)
              }
      }
    } else {
      outcome(database, account) is none
    }
  } by {
    textbook.compensation_is_added(
      (old database).log,
      database.log,
      account,
      lsn,
      (old database).log.size,
    )
  }

  change = database.change_in(lsn)
  database.log.push(:compensation(Change { ..change, amount: -change.amount }, lsn))
}

pub fn apply(edit database: Database, step: Step) {
  claim if textbook.is_next_redo(old database, step)
      or (textbook.has_logged_stamps(old database) and textbook.is_due_undo(old database, step)) {
    every account: Account { outcome(database, account) == outcome(old database, account) }
  }

  // An undo stamps its page with the end of the log, so recovery would only go on undoing it.
  claim if textbook.has_logged_stamps(old database)
      and step is :undo(lsn)
      and needs_undo((old database).log, lsn)
      and (old database).log[lsn - 1] is :update(change) {
    every account: Account {
      if account.page == change.account.page {
        outcome(database, account) is some(now)
          and now
            == (old database).pages[account.page].balances[account.slot]
              - to_undo((old database).log, account, (old database).log.size)
      } else {
        outcome(database, account) == outcome(old database, account)
      }
    }
  }

  match step {
    :redo(lsn) => redo(edit database, lsn)
    :undo(lsn) => {
      log_compensation(edit database, lsn)
      redo(edit database, database.log.size)
    }
    :skip(_) | :done => {}
  }
}
