// What an accepted `done` warns of.
import ./disk { Account, Database, PageNumber }
import ./recovery
import ./textbook
import ./view { page_name, records_text }

// A paragraph for each page of a finished disk that a new write and another crash would spoil. The
// write's stamp would say that the page holds its loose updates, so they'd be undone with no redo.
pub fn paragraphs(database: Database) -> List<Text> {
  claim result.is_empty() == textbook.is_settled(database.log)

  [0, 1, 2].filter_map(number => paragraph(database, number))
}

fn paragraph(database: Database, number: PageNumber) -> Text? {
  var changes = List<Text>()
  for slot in 0..disk.slot_count {
    account = Account { page: number, slot }
    gain = recovery.gain_from_undos(database.log, account)
    if gain != 0 {
      changes.push("{account.name()} would {if gain > 0 { "gain" } else { "lose" }} {gain.abs()}")
    }
  }

  if changes.is_empty() { return none }
  loose = recovery.loose_updates_on(database.log, number)
  "Warning: nothing in the log takes back {records_text(loose)}, which never committed. "
    + "After a new write to page {page_name(number)} and another crash, "
    + "recovery would undo {if loose.size == 1 { "it" } else { "them" }}: {changes.join(", and ")}."
}
