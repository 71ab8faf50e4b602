// A student may finish with an uncommitted update that nothing in the log takes back. These tests
// go by what's typed and what's printed, and nothing else.
import ./choice { Choice }
import ./session { Session }
import ./traps { Trap }

const by_the_book = "By the book, every uncommitted update is redone if missing, and then undone."

fn after(trap: Trap, seed: u64, lines: [Str]) -> Session {
  var sitting = Session(Choice { trap, seed })
  for line in lines { _ = sitting.respond(line) }
  sitting
}

// The lines of an accepted `done` that come after its table of pages.
fn finish(edit sitting: Session) -> List<Text> {
  reply = sitting.respond("done")
  expect reply.starts_with("Recovered.")
  reply.lines()[5..].map(line => "{line}")
}

test "done warns of updates that a later crash would undo, and it isn't a mistake" {
  var sitting = after(:uncommitted, 2, ["redo 3", "redo 7", "redo 9", "redo 8", "undo 1"])
  expect finish(edit sitting) == [
    "",
    "Warning: nothing in the log takes back records 4, 5, which never committed.",
    "After a new write to page B and another crash, recovery would undo them: Diego",
    "would gain 40, and Felipe would gain 40.",
    by_the_book,
  ]

  expect sitting.is_clean_pass() and sitting.closing() == "No mistakes.\n"
}

test "each page gets its own warning, and the book's rule is given once" {
  var sitting = after(:uncommitted, 11, ["redo 7", "undo 3"])
  expect finish(edit sitting) == [
    "",
    "Warning: nothing in the log takes back record 5, which never committed. After a",
    "new write to page B and another crash, recovery would undo it: Diego would gain",
    "10.",
    "Warning: nothing in the log takes back record 8, which never committed. After a",
    "new write to page C and another crash, recovery would undo it: Irene would gain",
    "160.",
    by_the_book,
  ]
}

test "a warning gives an account's net amount, and comes only once done is accepted" {
  var sitting = after(:uncommitted, 164, ["redo 3"])
  expect not sitting.respond("done").contains("Warning")
  _ = sitting.respond("undo 5")
  expect finish(edit sitting) == [
    "",
    "Warning: nothing in the log takes back records 6, 7, which never committed.",
    "After a new write to page C and another crash, recovery would undo them: Irene",
    "would lose 55.",
    by_the_book,
  ]

  expect sitting.closing().starts_with("Finished, with 1 unsafe step. The first was step 2, done,")
}
