// What it means for a write to be safe, and for a page to have a way to be made right. Claims use
// these, and nothing here runs. It calls nothing of the judge's, so keep it that way.
import ./disk { Account, Database, Lsn, Page, PageNumber, Record, Slot }
import ./textbook { amount_for, outcome, to_redo, to_undo }

// A page as it might come to be. Its balances have no limit.
pub spec data Sheet { is_whole: Bool, stamp: Int, balances: [Int; disk.slot_count] }

pub spec fn sheet_of(page: Page) -> Sheet {
  Sheet {
    is_whole: page.bad_checksum is none,
    stamp: page.stamp,
    balances: [page.balances[0], page.balances[1], page.balances[2]],
  }
}

// The sheet after a redo of this record, whose number is `lsn`.
pub spec fn redone(record: Record, lsn: Int, number: PageNumber, sheet: Sheet) -> Sheet {
  if record is :image(_, balances) {
    return Sheet { is_whole: true, stamp: lsn, balances: [balances[0], balances[1], balances[2]] }
  }

  Sheet {
    is_whole: true,
    stamp: lsn,
    balances: [
      sheet.balances[0] + amount_for(record, Account { page: number, slot: 0 }),
      sheet.balances[1] + amount_for(record, Account { page: number, slot: 1 }),
      sheet.balances[2] + amount_for(record, Account { page: number, slot: 2 }),
    ],
  }
}

// With this sheet as the page, a second crash would recover to the same balances as the disk does.
pub spec fn survives_a_crash(database: Database, number: PageNumber, sheet: Sheet) -> Bool {
  every slot: Slot {
    account = Account { page: number, slot }
    outcome(database, account) is some(owed)
      and owed
        == sheet.balances[slot]
          + to_redo(database.log, account, sheet.stamp, database.log.size)
          - to_undo(database.log, account, database.log.size)
  }
}

pub spec fn is_safe_redo(database: Database, number: PageNumber, sheet: Sheet, lsn: Int) -> Bool {
  1 <= lsn <= database.log.size
    and writes_page(database.log[lsn - 1], number)
    and survives_a_crash(database, number, redone(database.log[lsn - 1], lsn, number, sheet))
}

pub spec fn writes_page(record: Record, number: Int) -> Bool {
  textbook.changes_page(record, number) or (record is :image(pictured, _) and pictured == number)
}

// Taking back all the updates that need it would leave the sheet with the right balances.
pub spec fn only_needs_undos(database: Database, number: PageNumber, sheet: Sheet) -> Bool {
  every slot: Slot {
    account = Account { page: number, slot }
    outcome(database, account) is some(owed)
      and owed == sheet.balances[slot] - to_undo(database.log, account, database.log.size)
  }
}

pub spec fn is_right(database: Database, number: PageNumber, sheet: Sheet) -> Bool {
  sheet.is_whole and every slot: Slot {
    outcome(database, Account { page: number, slot }) is some(owed) and owed == sheet.balances[slot]
  }
}

pub spec fn has_loose_update(log: [Record], number: PageNumber) -> Bool {
  any lsn in 1..=log.size {
    textbook.needs_undo(log, lsn) and textbook.changes_page(log[lsn - 1], number)
  }
}

// The sheet is right already, or safe undos would make it so.
pub spec fn needs_no_redo(database: Database, number: PageNumber, sheet: Sheet) -> Bool {
  is_right(database, number, sheet)
    or (has_loose_update(database.log, number) and only_needs_undos(database, number, sheet))
}

// Records to redo, in this order. Undos can be left to the end, since a page that can safely have
// one needs no more redos.
pub spec data Plan { redos: [Int] }

pub spec fn is_skipped(skips: [Lsn], lsn: Int) -> Bool {
  any skip in skips { skip == lsn }
}

// Each redo is safe in its turn, none is skipped, and after the last the sheet needs no more.
pub spec fn works(
  database: Database,
  number: PageNumber,
  sheet: Sheet,
  skips: [Lsn],
  redos: [Int],
) -> Bool {
  if redos.size == 0 { return needs_no_redo(database, number, sheet) }
  lsn = redos[0]
  not is_skipped(skips, lsn)
    and is_safe_redo(database, number, sheet, lsn)
    and works(
      database,
      number,
      redone(database.log[lsn - 1], lsn, number, sheet),
      skips,
      redos[1..],
    )
}

pub spec fn can_finish_from(
  database: Database,
  number: PageNumber,
  sheet: Sheet,
  skips: [Lsn],
) -> Bool {
  opaque
  any plan: Plan { works(database, number, sheet, skips, plan.redos) }
}

// Safe steps can make the page right without redoing any of the skipped records.
pub spec fn can_finish(database: Database, number: PageNumber, skips: [Lsn]) -> Bool {
  can_finish_from(database, number, sheet_of(database.pages[number]), skips)
}

pub proof fn finishes_by(
  database: Database,
  number: PageNumber,
  sheet: Sheet,
  skips: [Lsn],
  plan: Plan,
) {
  claim if works(database, number, sheet, skips, plan.redos) {
    can_finish_from(database, number, sheet, skips)
  }
}

// A safe redo can be put in front of a plan.
pub proof fn finishes_after_redo(
  database: Database,
  number: PageNumber,
  sheet: Sheet,
  skips: [Lsn],
  lsn: Int,
) {
  require not is_skipped(skips, lsn), is_safe_redo(database, number, sheet, lsn)
  claim if can_finish_from(
    database,
    number,
    redone(database.log[lsn - 1], lsn, number, sheet),
    skips,
  ) {
    can_finish_from(database, number, sheet, skips)
  }

  next = redone(database.log[lsn - 1], lsn, number, sheet)
  prove every plan: Plan {
    if works(database, number, next, skips, plan.redos) {
      can_finish_from(database, number, sheet, skips)
    }
  } by {
    prove ([lsn] + plan.redos)[1..] == plan.redos
    finishes_by(database, number, sheet, skips, Plan { redos: [lsn] + plan.redos })
  }
}

pub spec fn is_among(pages: [Page], sheet: Sheet) -> Bool {
  any page in pages { sheet_of(page) == sheet }
}

// The sheet needs a redo, and each one that's allowed leads to one of `pages`.
pub spec fn only_leads_to(
  database: Database,
  number: PageNumber,
  sheet: Sheet,
  skips: [Lsn],
  pages: [Page],
) -> Bool {
  not needs_no_redo(database, number, sheet) and every lsn in 1..=database.log.size {
    if not is_skipped(skips, lsn) and is_safe_redo(database, number, sheet, lsn) {
      is_among(pages, redone(database.log[lsn - 1], lsn, number, sheet))
    }
  }
}

// If some pages only lead to one another, no plan works for any of them.
pub proof fn dead_end(
  database: Database,
  number: PageNumber,
  sheet: Sheet,
  skips: [Lsn],
  pages: [Page],
) {
  require every page in pages {
    only_leads_to(database, number, sheet_of(page), skips, pages)
  }

  require is_among(pages, sheet)
  claim not can_finish_from(database, number, sheet, skips)

  prove every plan: Plan { not works(database, number, sheet, skips, plan.redos) } by {
    plan_fails(database, number, sheet, skips, pages, plan.redos)
  }
}

proof fn plan_fails(
  database: Database,
  number: PageNumber,
  sheet: Sheet,
  skips: [Lsn],
  pages: [Page],
  redos: [Int],
) {
  require every page in pages {
    only_leads_to(database, number, sheet_of(page), skips, pages)
  }

  require is_among(pages, sheet)
  claim not works(database, number, sheet, skips, redos)

  if redos.size > 0 {
    lsn = redos[0]
    if not is_skipped(skips, lsn) and is_safe_redo(database, number, sheet, lsn) {
      next = redone(database.log[lsn - 1], lsn, number, sheet)
      plan_fails(database, number, next, skips, pages, redos[1..])
    }
  }
}

// Safe redos lead from the disk's page to this one, so a way on from here is a way from there.
pub spec fn leads_here(database: Database, number: PageNumber, skips: [Lsn], page: Page) -> Bool {
  page == database.pages[number]
    or (page.bad_checksum is none
      and page.stamp <= database.log.size
      and survives_a_crash(database, number, sheet_of(page))
      and (can_finish(database, number, skips)
        or not can_finish_from(database, number, sheet_of(page), skips)))
}

// Each of the first `count` pages needs a redo, and only leads to pages in the list.
pub spec fn is_explored(
  database: Database,
  number: PageNumber,
  skips: [Lsn],
  pages: [Page],
  count: Int,
) -> Bool {
  0 <= count <= pages.size and every at in 0..count {
    only_leads_to(database, number, sheet_of(pages[at]), skips, pages)
  }
}

// `after` has the pages in `before`, and then just those that a safe redo of a record could leave.
pub spec fn adds_each_redo(
  database: Database,
  number: PageNumber,
  records: [Lsn],
  before: [Page],
  after: [Page],
) -> Bool {
  sheet = sheet_of(database.pages[number])
  before.is_prefix_of(after)
    and (every lsn in records {
      if is_safe_redo(database, number, sheet, lsn) {
        is_among(after, redone(database.log[lsn - 1], lsn, number, sheet))
      }
    })
    and every at in before.size..after.size {
      any lsn in records {
        is_safe_redo(database, number, sheet, lsn)
          and sheet_of(after[at]) == redone(database.log[lsn - 1], lsn, number, sheet)
      }
    }
}

// One turn of the judge's search. `trial` is the disk with the page whose turn it is.
pub proof fn explores_one_more(
  database: Database,
  trial: Database,
  number: PageNumber,
  skips: [Lsn],
  records: [Lsn],
  before: [Page],
  after: [Page],
  next: Int,
) {
  require 0 <= next < before.size, trial.pages[number] == before[next], trial.log == database.log
  require every account: Account { outcome(trial, account) == outcome(database, account) }
  require every lsn in records { not is_skipped(skips, lsn) }
  require every lsn in 1..=database.log.size {
    if writes_page(database.log[lsn - 1], number) and not is_skipped(skips, lsn) {
      any record in records { record == lsn }
    }
  }

  require adds_each_redo(trial, number, records, before, after)
  require every page in before { leads_here(database, number, skips, page) }
  claim every page in after { leads_here(database, number, skips, page) }
  claim if is_explored(database, number, skips, before, next)
      and not needs_no_redo(trial, number, sheet_of(before[next])) {
    is_explored(database, number, skips, after, next + 1)
  }

  claim every page in before { is_among(after, sheet_of(page)) }

  sheet = sheet_of(before[next])
  prove every lsn in 1..=database.log.size {
    is_safe_redo(trial, number, sheet, lsn) == is_safe_redo(database, number, sheet, lsn)
  }

  prove needs_no_redo(trial, number, sheet) == needs_no_redo(database, number, sheet)
  prove every lsn in records {
    if is_safe_redo(database, number, sheet, lsn)
        and can_finish_from(
          database,
          number,
          redone(database.log[lsn - 1], lsn, number, sheet),
          skips,
        ) {
      can_finish(database, number, skips)
    }
  } by {
    finishes_after_redo(database, number, sheet, skips, lsn)
  }
}
