// What an accepted step did, or for a skip, why no redo is needed. A lucky one gets a caution.
import ./disk { Database, Lsn }
import ./explain
import ./recovery
import ./safety
import ./view { page_name, records_text }

pub fn of_redo(before: Database, lsn: Lsn, after: Database) -> Text {
  number = after.page_of(lsn)
  name = page_name(number)
  change = after.log[lsn - 1].change()
    else return "Page {name} now matches its image, and is stamped {lsn}."
  from = before.pages[number].balances[change.account.slot]
  to = after.pages[number].balances[change.account.slot]
  effect = "{change.account.name()} goes from {from} to {to}, and page {name} is stamped {lsn}."
  if before.pages[number].is_torn() {
    return "{effect} That was lucky: the page was torn, and only its image is sure to mend that."
  }

  if lsn > before.pages[number].stamp { return effect }
  lacking = records_text(recovery.changes_after(after.log, number, lsn))
  "{effect} That was lucky: its stamp already covered record {lsn}. It now lacks {lacking}."
}

// An undo writes its page by redoing the compensation that it has just logged.
pub fn of_undo(before: Database, after: Database) -> Text {
  "Logged compensation {after.log.size}. {of_redo(before, after.log.size, after)}"
}

// `skips` are those that stood before this one.
pub fn of_skip(database: Database, skips: [Lsn], lsn: Lsn) -> Text {
  reason = explain.why_skip(database, lsn)
  if not skips.has(lsn)
      and database.log[lsn - 1].page() is some(number)
      and safety.relies_on_luck(database, number, skips.list() + [lsn])
      and not safety.relies_on_luck(database, number, skips) {
    return "{reason} Your skips now rely on luck: the page is torn, and only its image is sure to mend that."
  }

  reason
}
