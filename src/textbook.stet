// The textbook recovery as a formula, and lemmas about it. Claims use these, and nothing here runs.
import ./disk { Account, Change, Database, Record }
import ./plans
import ./recovery { Step }

// The record is an update with no commit and no compensation.
pub spec fn needs_undo(log: [Record], lsn: Int) -> Bool {
  1 <= lsn <= log.size and log[lsn - 1] is :update(change) and every record in log {
    record != :commit(change.transaction)
      and not (record is :compensation(_, undoes) and undoes == lsn)
  }
}

pub spec fn changes_page(record: Record, page: Int) -> Bool {
  record is :update(change) | :compensation(change, _) and change.account.page == page
}

pub spec fn amount_for(record: Record, account: Account) -> Int {
  if record is :update(change) | :compensation(change, _) and change.account == account {
    change.amount
  } else {
    0
  }
}

// The page is whole, and it has every change that comes before record `lsn`, and nothing later.
pub spec fn is_ready_for(database: Database, page: disk.PageNumber, lsn: Int) -> Bool {
  database.pages[page].bad_checksum is none
    and database.pages[page].stamp < lsn
    and every index, record in database.log {
      if database.pages[page].stamp < index + 1 < lsn { not changes_page(record, page) }
    }
}

// The record's page is whole, and its stamp covers the record.
pub spec fn is_on_page(database: Database, lsn: Int) -> Bool {
  1 <= lsn <= database.log.size
    and database.log[lsn - 1].page() is some(page)
    and database.pages[page].bad_checksum is none
    and lsn <= database.pages[page].stamp
}

// The record has a compensation, which its page's stamp covers.
pub spec fn is_taken_back(database: Database, lsn: Int) -> Bool {
  any index, record in database.log {
    record is :compensation(change, undoes)
      and undoes == lsn
      and index + 1 <= database.pages[change.account.page].stamp
  }
}

// No page was written before its log record.
pub spec fn has_logged_stamps(database: Database) -> Bool {
  every page in database.pages { page.stamp <= database.log.size }
}

// The step redoes the next change that its page lacks.
pub spec fn is_next_redo(database: Database, step: Step) -> Bool {
  step is :redo(lsn)
    and 1 <= lsn <= database.log.size
    and database.log[lsn - 1] is :update(change) | :compensation(change, _)
    and is_ready_for(database, change.account.page, lsn)
}

// The step undoes any one of the updates that need it, on a page that lacks nothing.
pub spec fn is_due_undo(database: Database, step: Step) -> Bool {
  step is :undo(lsn)
    and needs_undo(database.log, lsn)
    and database.log[lsn - 1] is :update(change)
    and is_ready_for(database, change.account.page, database.log.size + 1)
}

// The step would take back money that's committed or already taken back, or undo an undo.
pub spec fn is_wrongful_undo(database: Database, step: Step) -> Bool {
  step is :undo(lsn)
    and 1 <= lsn <= database.log.size
    and database.log[lsn - 1] is :update(change) | :compensation(change, _)
    and change.amount != 0
    and outcome(database, change.account) is not none
    and not needs_undo(database.log, lsn)
}

// The total of an account's changes after `stamp`, up to record `last`.
pub spec fn to_redo(log: [Record], account: Account, stamp: Int, last: Int) -> Int {
  if last <= 0 or last > log.size or last <= stamp { return 0 }
  to_redo(log, account, stamp, last - 1) + amount_for(log[last - 1], account)
}

// The total of an account's updates that need an undo, up to record `last`.
pub spec fn to_undo(log: [Record], account: Account, last: Int) -> Int {
  if last <= 0 or last > log.size { return 0 }
  to_undo(log, account, last - 1)
    + if needs_undo(log, last) { amount_for(log[last - 1], account) } else { 0 }
}

// Undoing all the updates that need it would change no balance.
pub spec fn is_settled(log: [Record]) -> Bool {
  every account: Account { to_undo(log, account, log.size) == 0 }
}

pub spec fn has_image(log: [Record], page: Int) -> Bool {
  any record in log { record is :image(pictured, _) and pictured == page }
}

// The number of the page's latest image up to record `last`, or 0 if it has none.
pub spec fn latest_image(log: [Record], page: Int, last: Int) -> Int {
  claim 0 <= result <= log.size
  claim result == 0 or (log[result - 1] is :image(pictured, _) and pictured == page)

  if last <= 0 or last > log.size { return 0 }
  if log[last - 1] is :image(pictured, _) and pictured == page {
    last
  } else {
    latest_image(log, page, last - 1)
  }
}

// The balance that the account recovers to, or none if its page is torn and has no image.
pub spec fn outcome(database: Database, account: Account) -> Int? {
  log = database.log
  page = database.pages[account.page]
  undone = to_undo(log, account, log.size)
  if page.bad_checksum is none {
    return page.balances[account.slot] + to_redo(log, account, page.stamp, log.size) - undone
  }

  image = latest_image(log, account.page, log.size)
  if image == 0 { return none }
  :image(_, balances) = log[image - 1] else return none
  balances[account.slot] + to_redo(log, account, image, log.size) - undone
}

// The transaction committed, and recovery would redo none of its updates.
pub spec fn needs_no_work(database: Database, transaction: disk.Transaction) -> Bool {
  database.log.has(:commit(transaction)) and every index, record in database.log {
    if record is :update(change) and change.transaction == transaction {
      page = database.pages[change.account.page]
      image = latest_image(database.log, change.account.page, database.log.size)
      if page.bad_checksum is none { index + 1 <= page.stamp } else { not (0 < image < index + 1) }
    }
  }
}

// Logging a compensation changes nothing about the earlier records, but that its update needs no
// undo.
pub proof fn compensation_is_added(
  log: [Record],
  longer: [Record],
  account: Account,
  lsn: Int,
  last: Int,
) {
  require longer.size == log.size + 1, every index, record in log { longer[index] == record }
  require longer[log.size] is :compensation(_, undoes) and undoes == lsn
  require last <= log.size
  claim every stamp: Int {
    to_redo(longer, account, stamp, last) == to_redo(log, account, stamp, last)
  }

  claim latest_image(longer, account.page, last) == latest_image(log, account.page, last)
  claim to_undo(longer, account, last)
    == to_undo(log, account, last)
      - if lsn <= last and needs_undo(log, lsn) { amount_for(log[lsn - 1], account) } else { 0 }

  if last > 0 { compensation_is_added(log, longer, account, lsn, last - 1) }
}

// A new transaction has made this change and committed, and the change has reached its page.
spec fn has_new_write(before: Database, after: Database, change: Change) -> Bool {
  written = Record.update(change)
  number = change.account.page
  after.log == before.log + [written, :commit(change.transaction)]
    and (every record in before.log {
      not (record is :update(earlier) and earlier.transaction == change.transaction)
    })
    and every page: disk.PageNumber {
      sheet = plans.sheet_of(before.pages[page])
      plans.sheet_of(after.pages[page])
        == if page == number {
          plans.redone(written, before.log.size + 1, page, sheet)
        } else {
          sheet
        }
    }
}

// After a finished recovery, a new write and another crash leave each account on the written page
// short by just the total of its updates that need an undo. So a settled log spoils no balance.
pub proof fn new_write_and_crash(
  before: Database,
  after: Database,
  change: Change,
  account: Account,
) {
  require has_logged_stamps(before), has_new_write(before, after, change)
  require plans.is_right(before, account.page, plans.sheet_of(before.pages[account.page]))

  spec owed =
    before.pages[account.page].balances[account.slot] + amount_for(:update(change), account)
  claim outcome(after, account) is some(balance)
    and balance
      == owed
        - if account.page == change.account.page {
          to_undo(before.log, account, before.log.size)
        } else {
          0
        }

  new_write_is_added(before.log, after.log, change, account, before.log.size)
}

// A new transaction changes nothing about the earlier records.
proof fn new_write_is_added(
  log: [Record],
  longer: [Record],
  change: Change,
  account: Account,
  last: Int,
) {
  require longer == log + [:update(change), :commit(change.transaction)], last <= log.size
  require every record in log {
    not (record is :update(earlier) and earlier.transaction == change.transaction)
  }

  claim every stamp: Int {
    to_redo(longer, account, stamp, last) == to_redo(log, account, stamp, last)
  }

  claim to_undo(longer, account, last) == to_undo(log, account, last)

  if last > 0 { new_write_is_added(log, longer, change, account, last - 1) }
}
