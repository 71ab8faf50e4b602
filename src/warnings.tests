// A student may finish with an uncommitted update that nothing in the log takes back. These tests
// go by what's typed and what's printed, and nothing else.
import random { Rng }
import ./choice { Choice, Scale }
import ./disk
import ./model { Model }
import ./samples
import ./session { Session, sitting_at }
import ./student { after, disk_on_show, enter, hinted_step }
import ./traps { Trap }
import ./tutor
import ./view
import ./walk { Walk }

const by_the_book = "By the book, every uncommitted update is redone if missing, and then undone."

// The lines of an accepted `done` that come after its table of pages.
fn finish(edit sitting: Session) -> List<Text> {
  reply = sitting.respond("done")
  expect reply.starts_with("Recovered.")
  reply.lines()[5..].map(line => "{line}")
}

test "done warns of updates that a later crash would undo, and it isn't a mistake" {
  var sitting = after(Choice { trap: :uncommitted, seed: 2 }, [
    "redo 3", "redo 7", "redo 9", "redo 8", "undo 1",
  ])
  expect finish(edit sitting) == [
    "",
    "Warning: nothing in the log takes back records 4, 5, which never committed.",
    "After a new write to page B and another crash, recovery would undo them: Diego",
    "would gain 40, and Felipe would gain 40.",
    by_the_book,
  ]

  expect sitting.is_clean_pass() and sitting.closing() == "No mistakes.\n"
}

test "each page gets its own warning, and the book's rule is given once" {
  var sitting = after(Choice { trap: :uncommitted, seed: 11 }, ["redo 7", "undo 3"])
  expect finish(edit sitting) == [
    "",
    "Warning: nothing in the log takes back record 5, which never committed. After a",
    "new write to page B and another crash, recovery would undo it: Diego would gain",
    "10.",
    "Warning: nothing in the log takes back record 8, which never committed. After a",
    "new write to page C and another crash, recovery would undo it: Irene would gain",
    "160.",
    by_the_book,
  ]
}

test "a warning gives an account's net amount, and comes only once done is accepted" {
  var sitting = after(Choice { trap: :uncommitted, seed: 164 }, ["redo 3"])
  expect not sitting.respond("done").contains("Warning")
  _ = sitting.respond("undo 5")
  expect finish(edit sitting) == [
    "",
    "Warning: nothing in the log takes back records 6, 7, which never committed.",
    "After a new write to page C and another crash, recovery would undo them: Irene",
    "would lose 55.",
    by_the_book,
  ]

  expect sitting.closing().starts_with("Finished, with 1 unsafe step. The first was step 2, done,")
}

// No exercise has amounts that cancel out, so these disks are made by hand.
fn with_updates_that_cancel(take others: List<disk.Record>) -> Session {
  cancelling = [samples.update(1, samples.ana, 40), samples.update(2, samples.ana, -40)]
  sitting_at(samples.crashed(0, 500, 500, others + cancelling))
}

test "updates whose undos would change no balance get no warning" {
  var session = with_updates_that_cancel([])
  pages = view.pages(disk_on_show(edit session))
  expect session.respond("done").ends_with(pages)
}

test "a warning lists all the page's records, but only the accounts that would change" {
  var session = with_updates_that_cancel([samples.update(1, samples.beto, 25)])
  expect session.respond("done").lines()[6..9] == [
    "Warning: nothing in the log takes back records 1, 2, 3, which never committed.",
    "After a new write to page A and another crash, recovery would undo them: Beto",
    "would lose 25.",
  ]
}

test "a hint gives the book's next step where done would get a warning" {
  var sitting = after(Choice { trap: :torn_page, seed: 22 }, ["redo 5", "redo 9"])
  expect sitting.respond("hint")
    == "Try redo 10. Page A is stamped 5, and this is its next change.\n"
  enter(edit sitting, ["redo 10", "redo 11", "undo 11", "undo 10"])
  expect sitting.respond("hint")
    == "Try done. Every page is whole, and holds just the committed changes.\n"
  expect finish(edit sitting).is_empty() and sitting.closing() == "No mistakes, with 2 hints.\n"
}

// Makes the new write and crashes the model, and tells what happened if it spoiled a balance.
fn what_would_happen(plain: Model, page: Int, edit rng: Rng) -> Text? {
  later = model.after_a_new_write(plain, page, rng.below(3), 1 + rng.below(99))
  var changes = List<Text>()
  for at, account in disk.accounts() {
    gain = later.balance(account.page, account.slot) - later.owed[at]
    if gain > 0 { changes.push("{account.name()} would gain {gain}") }
    if gain < 0 { changes.push("{account.name()} would lose {-gain}") }
  }

  if changes.is_empty() { return none }
  undone = later.log[plain.log.size..]
    .filter(row => row.kind == 'R' and row.page == page)
    .map(row => row.numbers[1])
    .sorted()
    .map(lsn => "{lsn}")
  (noun, pronoun) = if undone.size == 1 { ("record", "it") } else { ("records", "them") }
  "Warning: nothing in the log takes back {noun} {undone.join(", ")}, which never committed. "
    + "After a new write to page {Char(u8(65 + page))} and another crash, "
    + "recovery would undo {pronoun}: {changes.join(", and ")}."
}

test "wherever a student finishes, they're told just what a new write and a crash would do" (
  seed: u64,
  scale: Scale,
) {
  set_time_limit(120s)
  var walk = Walk(Choice { trap: each(Trap.all), seed, scale }), rng = random.new(seed)
  for _ in 0..25 {
    if walk.plain.is_right() {
      var expected = List<Text>(), finisher = copy walk.sitting
      for page in 0..3 {
        if what_would_happen(walk.plain, page, edit rng) is some(harm) { expected.push(harm) }
      }

      if not expected.is_empty() { expected = [""] + expected + [by_the_book] }
      expect finish(edit finisher).join(" ") == expected.join(" ")
      expect finisher.is_clean_pass()
    }

    walk.write_anything_safe(edit rng)
  }
}

test "from anywhere, hints say done as soon as it would get no warning, and get there" (
  seed: u64,
  scale: Scale,
) {
  set_time_limit(120s)
  var walk = Walk(Choice { trap: each(Trap.all), seed, scale }), rng = random.new(seed)
  for _ in 0..rng.below(15) {
    walk.write_anything_safe(edit rng)
    walk.skip(1 + rng.below(walk.plain.log.size))
  }

  // No record needs more than a redo and an undo.
  for _ in 0..=2 * walk.plain.log.size {
    var finisher = copy walk.sitting
    reply = finisher.respond("done")
    step = hinted_step(walk.sitting.respond("hint"))
    expect (step == "done") == (reply.starts_with("Recovered.") and not reply.contains("Warning"))
    if step == "done" { break }
    expect walk.sitting.respond(step).starts_with("Safe.")
  }

  expect finish(edit walk.sitting).is_empty()
}

test "a worked solution finishes with no warning" (seed: u64, scale: Scale) {
  set_time_limit(120s)
  choice = Choice { trap: each(Trap.all), seed, scale }
  var sitting = Session(choice)
  for advice in tutor.worked_solution(choice.crashed_disk()) {
    if advice.step != :done { _ = sitting.respond("{advice.step}") }
  }

  expect finish(edit sitting).is_empty() and sitting.is_clean_pass()
}
