// Which rows `--trim` leaves out of the log table.
import ./disk { Database, Lsn, Record, Transaction }
import ./recovery
import ./textbook

// Lowest first.
pub fn finished(database: Database) -> List<Transaction> {
  claim every transaction in result { textbook.needs_no_work(database, transaction) }

  var found = List<Transaction>()
  for transaction in 0..=Transaction.max_value() {
    if is_finished(database, transaction) { found.push(transaction) }
  }

  found
}

// A page that's wound back to an image, or torn by an outage, may need its updates redone.
pub fn still_finished(database: Database, transactions: [Transaction]) -> List<Transaction> {
  claim every transaction in result {
    transactions.has(transaction) and textbook.needs_no_work(database, transaction)
  }

  transactions.filter(transaction => is_finished(database, transaction))
}

fn is_finished(database: Database, transaction: Transaction) -> Bool {
  claim if result { textbook.needs_no_work(database, transaction) }

  for index, record in database.log {
    if record is :update(change) and change.transaction == transaction {
      if may_need_redo(database, index + 1) { return false }
    }
  }

  recovery.is_committed(database.log, transaction)
}

// A torn page is rebuilt from an image, so whatever its stamp says, it may need any later update.
fn may_need_redo(database: Database, lsn: Lsn) -> Bool {
  number = database.page_of(lsn)
  not database.stamp_covers(lsn)
    or (database.pages[number].is_torn() and recovery.has_image(database.log[..lsn], number))
}

// The numbers of the records that stay in the table.
pub fn rows(log: [Record], left_out: [Transaction]) -> List<Lsn> {
  // A record is missing exactly when it's an update or the commit of one of those transactions.
  claim every lsn: Lsn {
    if 1 <= lsn <= log.size {
      result.has(lsn) != any transaction in left_out {
        log[lsn - 1] == :commit(transaction)
          or (log[lsn - 1] is :update(change) and change.transaction == transaction)
      }
    }
  }

  recovery.find_all(log, (_, record) => match record {
    :update(change) => not left_out.has(change.transaction)
    :commit(transaction) => not left_out.has(transaction)
    :compensation(_, _) | :abort(_) | :image(_, _) | :torn(_) => true
  })
}
