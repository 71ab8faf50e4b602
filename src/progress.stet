// Lemmas for the rule that every page can always be made right without the skips that stand.
import ./disk { Account, Database, Lsn, PageNumber, Record, Slot }
import ./plans {
  Plan, Sheet, can_finish, can_finish_from, is_skipped, redone, sheet_of, survives_a_crash, works,
  writes_page,
}
import ./textbook { changes_page, has_logged_stamps, needs_undo, outcome, to_redo, to_undo }

pub spec fn has_no_dead_end(database: Database, skips: [Lsn]) -> Bool {
  every number: PageNumber { can_finish(database, number, skips) }
}

// No record of the page is skipped after this stamp.
pub spec fn is_clear_after(log: [Record], number: PageNumber, skips: [Lsn], stamp: Int) -> Bool {
  every lsn in skips {
    not (stamp < lsn <= log.size and 1 <= lsn and writes_page(log[lsn - 1], number))
  }
}

// The textbook's redos are a plan, if none is skipped. The sheet lacks nothing up to record `last`.
proof fn textbook_finishes(
  database: Database,
  number: PageNumber,
  sheet: Sheet,
  skips: [Lsn],
  last: Int,
) {
  require sheet.is_whole, survives_a_crash(database, number, sheet)
  require 0 <= sheet.stamp <= last <= database.log.size
  require is_clear_after(database.log, number, skips, sheet.stamp)
  require every slot: Slot {
    to_redo(database.log, Account { page: number, slot }, sheet.stamp, last) == 0
  }

  claim can_finish_from(database, number, sheet, skips)
  decreases database.log.size - last

  log = database.log
  if last == log.size {
    // The log has run out, so the plan ends here.
    prove plans.only_needs_undos(database, number, sheet)
  } else if changes_page(log[last], number) {
    next = redone(log[last], last + 1, number, sheet)

    textbook_finishes(database, number, next, skips, last + 1)
    plans.finishes_after_redo(database, number, sheet, skips, last + 1)
  } else {
    textbook_finishes(database, number, sheet, skips, last + 1)
  }
}

// A whole page can be made right, as long as nothing after its stamp is skipped.
pub proof fn whole_page_finishes(database: Database, number: PageNumber, skips: [Lsn]) {
  require database.pages[number].bad_checksum is none,
    database.pages[number].stamp <= database.log.size
  require is_clear_after(database.log, number, skips, database.pages[number].stamp)
  claim can_finish(database, number, skips)

  sheet = sheet_of(database.pages[number])
  textbook_finishes(database, number, sheet, skips, sheet.stamp)
}

// Before the first skip, any disk that the textbook can recover has no dead end.
pub proof fn starts_with_no_dead_end(database: Database) {
  require has_logged_stamps(database),
    every account: Account { outcome(database, account) is not none }
  claim has_no_dead_end(database, [])

  prove every number: PageNumber { can_finish(database, number, []) } by {
    if database.pages[number].bad_checksum is none {
      whole_page_finishes(database, number, [])
    } else {
      prove outcome(database, Account { page: number, slot: 0 }) is not none
      image = textbook.latest_image(database.log, number, database.log.size)
      torn = sheet_of(database.pages[number])
      textbook_finishes(
        database,
        number,
        redone(database.log[image - 1], image, number, torn),
        [],
        image,
      )
      plans.finishes_after_redo(database, number, torn, [], image)
    }
  }
}

// The two disks ask the same of this page, though the second may have logged more for others.
spec fn asks_the_same(before: Database, after: Database, number: PageNumber) -> Bool {
  before.log.is_prefix_of(after.log)
    and (not plans.has_loose_update(before.log, number)
      or plans.has_loose_update(after.log, number))
    and every slot: Slot {
      account = Account { page: number, slot }
      outcome(after, account) == outcome(before, account)
        and to_undo(after.log, account, after.log.size)
          == to_undo(before.log, account, before.log.size)
        and every stamp in 1..=before.log.size {
          to_redo(after.log, account, stamp, after.log.size)
            == to_redo(before.log, account, stamp, before.log.size)
        }
    }
}

// Any of the page's records that's in `fewer` is in `skips` too.
pub spec fn skips_no_more(log: [Record], number: PageNumber, fewer: [Lsn], skips: [Lsn]) -> Bool {
  every lsn in fewer {
    is_skipped(skips, lsn) or not (1 <= lsn <= log.size and writes_page(log[lsn - 1], number))
  }
}

proof fn plan_still_works(
  before: Database,
  after: Database,
  number: PageNumber,
  sheet: Sheet,
  skips: [Lsn],
  fewer: [Lsn],
  redos: [Int],
) {
  require asks_the_same(before, after, number), skips_no_more(before.log, number, fewer, skips)
  require works(before, number, sheet, skips, redos)
  claim works(after, number, sheet, fewer, redos)

  if redos.size > 0 {
    lsn = redos[0]
    next = redone(before.log[lsn - 1], lsn, number, sheet)
    plan_still_works(before, after, number, next, skips, fewer, redos[1..])
  }
}

proof fn still_finishes(
  before: Database,
  after: Database,
  number: PageNumber,
  skips: [Lsn],
  fewer: [Lsn],
) {
  require asks_the_same(before, after, number), skips_no_more(before.log, number, fewer, skips)
  require after.pages[number] == before.pages[number], can_finish(before, number, skips)
  claim can_finish(after, number, fewer)

  sheet = sheet_of(before.pages[number])
  prove every plan: Plan {
    if works(before, number, sheet, skips, plan.redos) {
      can_finish_from(after, number, sheet, fewer)
    }
  } by {
    plan_still_works(before, after, number, sheet, skips, fewer, plan.redos)
  }
}

// A safe skip spoils no other page's plan.
pub proof fn skip_leaves_no_dead_end(database: Database, skips: [Lsn], lsn: Lsn, now: [Lsn]) {
  require has_no_dead_end(database, skips), 1 <= lsn <= database.log.size
  require every other in now { other == lsn or skips.has(other) }
  require every number: PageNumber {
    if writes_page(database.log[lsn - 1], number) { can_finish(database, number, skips + [lsn]) }
  }

  claim has_no_dead_end(database, now)

  prove every number: PageNumber { can_finish(database, number, now) } by {
    if writes_page(database.log[lsn - 1], number) {
      still_finishes(database, database, number, skips + [lsn], now)
    } else {
      // Another page keeps the plan that it had.
      still_finishes(database, database, number, skips, now)
    }
  }
}

// A redo spoils no other page's plan.
pub proof fn redo_leaves_no_dead_end(
  before: Database,
  after: Database,
  written: PageNumber,
  skips: [Lsn],
  now: [Lsn],
) {
  require has_no_dead_end(before, skips), after.log == before.log
  require every number: PageNumber {
    number == written or after.pages[number] == before.pages[number]
  }

  require every lsn in now { skips.has(lsn) }
  require can_finish(after, written, now)
  claim has_no_dead_end(after, now)

  prove every number: PageNumber { can_finish(after, number, now) } by {
    if number != written { still_finishes(before, after, number, skips, now) }
  }
}

// `after` is `before` with a compensation for record `lsn` logged, and written to its page.
pub spec fn is_undone(before: Database, after: Database, lsn: Int) -> Bool {
  1 <= lsn <= before.log.size
    and after.log.size == before.log.size + 1
    and (every index, record in before.log { after.log[index] == record })
    and before.log[lsn - 1] is :update(change) | :compensation(change, _)
    and after.log[before.log.size] is :compensation(opposite, undoes)
    and undoes == lsn
    and opposite.account == change.account
    and after.pages[change.account.page].bad_checksum is none
    and after.pages[change.account.page].stamp == after.log.size
    and every number: PageNumber {
      number == change.account.page or after.pages[number] == before.pages[number]
    }
}

// An undo leaves its own page nothing to redo, and spoils no other page's plan.
pub proof fn undo_leaves_no_dead_end(before: Database, after: Database, lsn: Int, skips: [Lsn]) {
  require has_no_dead_end(before, skips), is_undone(before, after, lsn)
  require every account: Account { outcome(after, account) == outcome(before, account) }
  claim has_no_dead_end(after, skips)

  prove every number: PageNumber { can_finish(after, number, skips) } by {
    if changes_page(before.log[lsn - 1], number) {
      whole_page_finishes(after, number, skips)
    } else {
      undo_asks_the_same(before, after, lsn, number)
      still_finishes(before, after, number, skips, skips)
    }
  }
}

proof fn undo_asks_the_same(before: Database, after: Database, lsn: Int, number: PageNumber) {
  require is_undone(before, after, lsn), not changes_page(before.log[lsn - 1], number)
  require every account: Account { outcome(after, account) == outcome(before, account) }
  claim asks_the_same(before, after, number)
}
