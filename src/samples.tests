// Builds small disks by hand, for the tests of other modules.
import ./disk { Account, Change, Database, Lsn, Page, Record, Transaction }

pub const ana = Account { page: 0, slot: 0 }
pub const beto = Account { page: 0, slot: 1 }
pub const diego = Account { page: 1, slot: 0 }

pub fn update(transaction: Transaction, account: Account, amount: i16) -> Record {
  :update(Change { transaction, account, amount })
}

pub fn compensation(
  transaction: Transaction,
  account: Account,
  amount: i16,
  undoes: Lsn,
) -> Record {
  :compensation(Change { transaction, account, amount }, undoes)
}

// Every account opened with 500, and only page A has been written since.
pub fn crashed(stamp: Lsn, ana_has: i16, beto_has: i16, take log: List<Record>) -> Database {
  unwritten = Page { stamp: 0, balances: [500, 500, 500] }
  Database {
    pages: [Page { stamp, balances: [ana_has, beto_has, 500] }, unwritten, unwritten],
    log,
  }
}

// Page A's stamp says that it holds record 3, but Beto's sector was never written.
pub fn torn_page() -> Database {
  var database = crashed(3, 540, 500, [
    :image(0, [500, 500, 500]),
    update(1, beto, 25),
    update(1, ana, 40),
    :commit(1),
  ])
  database.pages[0].bad_checksum = 1
  database
}

// T1 had undone its second update but not its first, and the page holds all three changes.
pub fn interrupted_rollback() -> Database {
  crashed(4, 540, 500, [
    update(1, ana, 40),
    update(1, beto, 25),
    :abort(1),
    compensation(1, beto, -25, 2),
  ])
}

pub fn torn_commit() -> Database {
  var bytes = disk.encode_record(2, :commit(1))
  bytes[disk.sector_size..].fill(0)
  crashed(1, 540, 500, [update(1, ana, 40), :torn(bytes)])
}

// The page holds neither T1's uncommitted change nor T2's committed one.
pub fn buried_change() -> Database {
  crashed(0, 500, 500, [update(1, ana, 40), update(2, beto, 25), :commit(2)])
}
