// What it means for a write to one page to be safe, in exact arithmetic. Claims use these, and
// nothing here runs. It calls nothing of the judge's, so keep it that way.
import ./disk { Account, Database, Page, PageNumber, Record, Slot }
import ./textbook { amount_for, outcome, to_redo, to_undo }

// A page as it might come to be. Its balances have no limit.
pub spec data Sheet { is_whole: Bool, stamp: Int, balances: [Int; disk.slot_count] }

pub spec fn sheet_of(page: Page) -> Sheet {
  Sheet {
    is_whole: page.bad_checksum is none,
    stamp: page.stamp,
    balances: [page.balances[0], page.balances[1], page.balances[2]],
  }
}

// The sheet after a redo of record `lsn`.
pub spec fn redone(record: Record, lsn: Int, number: PageNumber, sheet: Sheet) -> Sheet {
  if record is :image(_, balances) {
    return Sheet { is_whole: true, stamp: lsn, balances: [balances[0], balances[1], balances[2]] }
  }

  Sheet {
    is_whole: true,
    stamp: lsn,
    balances: [
      sheet.balances[0] + amount_for(record, Account { page: number, slot: 0 }),
      sheet.balances[1] + amount_for(record, Account { page: number, slot: 1 }),
      sheet.balances[2] + amount_for(record, Account { page: number, slot: 2 }),
    ],
  }
}

// With this sheet as the page, a second crash would recover to the same balances as the disk does.
pub spec fn survives_a_crash(database: Database, number: PageNumber, sheet: Sheet) -> Bool {
  every slot: Slot {
    account = Account { page: number, slot }
    outcome(database, account) is some(owed)
      and owed
        == sheet.balances[slot]
          + to_redo(database.log, account, sheet.stamp, database.log.size)
          - to_undo(database.log, account, database.log.size)
  }
}

pub spec fn is_safe_redo(database: Database, number: PageNumber, sheet: Sheet, lsn: Int) -> Bool {
  1 <= lsn <= database.log.size
    and writes_page(database.log[lsn - 1], number)
    and survives_a_crash(database, number, redone(database.log[lsn - 1], lsn, number, sheet))
}

pub spec fn writes_page(record: Record, number: Int) -> Bool {
  textbook.changes_page(record, number) or (record is :image(pictured, _) and pictured == number)
}

// Taking back all the updates that need it would leave the sheet with the right balances.
pub spec fn only_needs_undos(database: Database, number: PageNumber, sheet: Sheet) -> Bool {
  every slot: Slot {
    account = Account { page: number, slot }
    outcome(database, account) is some(owed)
      and owed == sheet.balances[slot] - to_undo(database.log, account, database.log.size)
  }
}
