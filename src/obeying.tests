// A student who does what a refused `done` says. These tests go by what's typed and what's printed.
import ./choice { Choice }
import ./session { Session }

test "done says what has to be redone before the redo that it calls for" {
  var sitting = Session(Choice { trap: :torn_page, seed: 2 })
  _ = sitting.respond("redo 2")
  expect sitting.respond("done").lines()[3..7] == [
    "  - Page B is stamped 0, so it doesn't hold record 6.",
    "  - Redo it, or rebuild page B from an image.",
    "  - First redo record 4, which page B still lacks.",
    "  - As the page stands, Elena would end up with 550 instead of 630.",
  ]

  for line in ["redo 4", "redo 6"] { expect sitting.respond(line).starts_with("Safe.") }
}

test "it does so before an undo too, and not before a step that's safe as it is" {
  var sitting = Session(Choice { trap: :uncommitted, seed: 2 })
  expect sitting.respond("done").lines()[4..6] == [
    "  - No compensation names record 1, so it still has to be undone.",
    "  - First redo record 8, which page A still lacks.",
  ]

  for line in ["redo 8", "undo 1"] { expect sitting.respond(line).starts_with("Safe.") }
  expect sitting.respond("done").lines()[4..6] == [
    "  - A committed change that's missing has to be redone.",
    "  - As the page stands, Irene would end up with 780 instead of 820.",
  ]
}

test "several records to redo first are listed lowest first" {
  var sitting = Session(Choice { trap: :uncommitted, seed: 3, scale: :trimmed })
  expect sitting.respond("done").lines()[5]
    == "  - First redo records 6, 7, which page C still lacks."
}
