// Skips add up over a sitting. These tests go by what's typed and what's printed, and nothing else.
import ./choice { Choice }
import ./session { Session }
import ./student { after, enter }

test "skipping a committed change and then the image that has it is stopped at the image" {
  var sitting = after(Choice { trap: :torn_page, seed: 7 }, ["skip 5"])
  expect sitting.respond("skip 7").lines() == [
    "UNSAFE: skip 7 leaves its page no way to recover.",
    "  - Record 7 is an image of page C.",
    "  - Page C needs a redo of at least one of records 5, 7, and this would skip",
    "    them all.",
    "  - As the page stands, Gloria would end up with 790 instead of 765.",
    "The disk is unchanged. Try another step, or type shrink for a smaller exercise.",
  ]

  expect sitting.closing().lines() == [
    "Not finished, with 1 unsafe step. The first was step 2, skip 7, which leaves",
    "its page no way to recover.",
    "To try a smaller one with the same trap:",
    "  recover play torn-page 7 --keep skipped-all",
  ]
}

test "in the other order it's stopped at the change, and a harmless skip isn't blamed" {
  var sitting = after(Choice { trap: :torn_page, seed: 7 }, ["skip 7", "skip 1"])
  expect sitting.respond("skip 5").lines().first_items(4) == [
    "UNSAFE: skip 5 leaves its page no way to recover.",
    "  - Record 5 is T3's update: Gloria -25, on page C.",
    "  - Page C needs a redo of at least one of records 5, 7, and this would skip",
    "    them all.",
  ]

  enter(edit sitting, ["redo 5", "redo 11", "redo 12", "undo 6", "undo 2"])
  expect sitting.respond("done").starts_with("Recovered.")
  expect sitting.closing()
    .starts_with("Finished, with 1 unsafe step. The first was step 3, skip 5,")
}

test "a redo takes its record's skip back" {
  var sitting = after(Choice { trap: :torn_page, seed: 7 }, [
    "skip 5", "redo 5", "skip 7", "redo 11", "redo 12",
  ])
  enter(edit sitting, ["undo 6", "undo 2"])
  expect sitting.respond("done").starts_with("Recovered.") and sitting.is_clean_pass()
}

test "a torn page's images can't both be skipped" {
  var sitting = after(Choice { trap: :torn_page, seed: 4 }, ["skip 1"])
  expect sitting.respond("skip 3").lines().first_items(6) == [
    "UNSAFE: skip 3 leaves its page no way to recover.",
    "  - Record 3 is an image of page B.",
    "  - Page B needs a redo of at least one of records 1, 3, and this would skip",
    "    them all.",
    "  - As the page stands, Elena would end up with 440 instead of 480, and Felipe",
    "    would end up with 780 instead of 940.",
  ]

  enter(edit sitting, ["redo 3", "redo 4", "redo 6", "redo 8", "redo 9", "undo 8", "undo 7"])
  expect sitting.respond("done").starts_with("Recovered.")
}

test "of two skips that would each explain a refusal, the lower is named" {
  var sitting = after(Choice { trap: :torn_page, seed: 0 }, ["skip 9", "skip 2"])
  expect sitting.respond("skip 11").lines().first_items(6) == [
    "UNSAFE: skip 11 leaves its page no way to recover.",
    "  - Record 11 is an image of page B.",
    "  - Page B needs a redo of at least one of records 2, 11, and this would skip",
    "    them all.",
    "  - As the page stands, Elena would end up with 420 instead of 580, and Felipe",
    "    would end up with 890 instead of 865.",
  ]
}

test "redoing an image reopens its page's later skips" {
  var sitting = after(Choice { trap: :torn_page, seed: 4 }, ["skip 3"])
  expect sitting.respond("redo 1")
    == "Safe. Page B now matches its image, and is stamped 1. Decide again: 3.\n"
  expect sitting.respond("skip 3") == "Safe. Page B is whole, so it can do without this image.\n"
}

test "a redo that leaves its page needing a skipped record reopens it" {
  var sitting = after(Choice { trap: :uncommitted, seed: 2 }, ["skip 5"])
  expect sitting.respond("redo 4")
    == "Safe. Diego goes from 640 to 600, and page B is stamped 4. Decide again: 5.\n"
  expect not sitting.respond("show").contains("<- skipped")
}

test "a skip that a redo leaves standing stays on the screen" {
  var sitting = after(Choice { trap: :uncommitted, seed: 11 }, ["skip 8"])
  expect sitting.respond("redo 7") == "Safe. Hugo goes from 740 to 750, and page C is stamped 7.\n"
  expect sitting.respond("show").lines().last_items(3) == [
    "  7  ok        T3   update  C     Hugo +10    <- redone",
    "  8  ok        T2   update  C     Irene -160  <- skipped",
    "  9  ok        T3   commit",
  ]
}

test "done doesn't insist on the redo of a record that was safe to skip" {
  var sitting = after(Choice { trap: :torn_page, seed: 7 }, [
    "skip 5", "redo 11", "redo 12", "undo 6", "undo 2",
  ])
  reply = sitting.respond("done")
  expect reply.starts_with("UNSAFE: done loses a committed change.\n  - Record 5 ")
  expect not reply.contains("has to be redone")

  enter(edit sitting, ["redo 7"])
  expect sitting.respond("done").starts_with("Recovered.")
}

test "done doesn't say that only a compensation will do, where an image would" {
  var sitting = Session(Choice { trap: :perfect_storm, seed: 685271, scale: :small(none) })
  enter(edit sitting, ["undo 1", "redo 7", "redo 2", "skip 6"])
  reply = sitting.respond("done")
  expect reply.starts_with("UNSAFE: done loses part of a rollback.\n  - Record 6 ")
  expect not reply.contains("Nothing else will")

  enter(edit sitting, ["redo 7", "redo 9", "undo 8"])
  expect sitting.respond("done").starts_with("Recovered.")
}
