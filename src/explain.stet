// Sentences about one record, which refusals, accepted steps and hints are made from.
import ./disk { Database, Lsn }
import ./mistakes
import ./recovery
import ./view { change_text, page_name }

pub fn describe(database: Database, lsn: Lsn) -> Text {
  page = page_name(database.page_of(lsn))
  if database.log[lsn - 1] is :image(_, _) { return "Record {lsn} is an image of page {page}." }

  change = database.change_in(lsn)
  kind: Text = if database.log[lsn - 1] is :compensation(_, undoes) {
    "compensation for record {undoes}"
  } else {
    "update"
  }

  "Record {lsn} is T{change.transaction}'s {kind}: {change_text(change)}, on page {page}."
}

pub fn fate_evidence(database: Database, lsn: Lsn) -> Text {
  transaction = database.change_in(lsn).transaction
  if recovery.find(database.log, record => record == :commit(transaction)) is some(commit) {
    "T{transaction} committed in record {commit}."
  } else if recovery.find(database.log, record => record == :abort(transaction)) is some(abort) {
    "T{transaction} aborted in record {abort}, but an abort only starts a rollback."
  } else if mistakes.torn_commit_of(database.log, transaction) is some(torn) {
    "Record {torn} looks like T{transaction}'s commit, but its checksum is bad, so T{transaction} never committed."
  } else {
    "T{transaction} has no commit record."
  }
}

pub fn stamp_evidence(database: Database, lsn: Lsn) -> Text {
  number = database.page_of(lsn)
  if database.pages[number].is_torn() {
    return "Page {page_name(number)} is torn, and no image of it comes after record {lsn}."
  }

  stamp = database.pages[number].stamp
  verb = if lsn <= stamp { "holds" } else { "doesn't hold" }
  "Page {page_name(number)} is stamped {stamp}, so it {verb} record {lsn}."
}

pub fn why_skip(database: Database, lsn: Lsn) -> Text {
  number = database.log[lsn - 1].page() else return "Record {lsn} changes no page."
  name = page_name(number)
  start = recovery.starting_page(database, number)
  if database.pages[number].is_torn() {
    if lsn < start.stamp {
      return "Page {name} has a later image, in record {start.stamp}."
    }
  } else if database.log[lsn - 1] is :image(_, _) {
    return "Page {name} is whole, so it can do without this image."
  } else if lsn <= start.stamp {
    return stamp_evidence(database, lsn)
  }

  "Page {name} can still reach the right balances without record {lsn}."
}
