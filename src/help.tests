// What the help page has to say, however it's reworded. One of transcripts.tests prints it all.
import ./choice { Choice }
import ./session { Session }
import ./student { spaced_once }

fn help_page() -> Text {
  var sitting = Session(Choice { trap: :torn_page, seed: 7 })
  sitting.respond("help")
}

test "the help page says that skips add up, and that a redo takes one back" {
  page = spaced_once(help_page())
  expect page.contains("Skips add up") and page.contains("A redo takes its record's skip back.")
}

test "the help page explains outages, and the warning after done" {
  page = spaced_once(help_page())
  expect page.contains("With --outage N, the power fails once more, during your Nth write.")
  expect page.contains("so done warns you. A warning isn't a mistake.")
}

test "the help page says how to write a comment" {
  page = help_page()
  expect page.contains("A # starts a comment anywhere, unless") and page.contains("as in undo #1.")
  expect page.contains("A no-break space counts as a space.")
}
