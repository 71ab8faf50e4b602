// Sittings in which the power fails again. These tests go by what's typed and what's printed, and
// nothing else.
import random
import ./choice { Choice, Scale }
import ./session { Session }
import ./student { after, enter, hinted_step, power_failed, random_step }
import ./traps { Trap }
import ./tutor

// Takes the step that's cut short, and returns the lines of the evidence that's then shown.
fn lose_power(edit sitting: Session, line: Str) -> List<Text> {
  reply = sitting.respond(line)
  shown = sitting.respond("show")
  expect reply == "{power_failed}\n\n{shown}" and not shown.contains("<-")
  shown.lines().map(row => "{row}")
}

test "a redo that's cut short has to be made again, and the power fails only once" {
  var sitting =
    after(Choice { trap: :lost_write, seed: 7, outage: 2 }, ["redo 4 # unsafe", "redo 1"])
  expect lose_power(edit sitting, "redo 2")[1..3] == [
    "  A     ok        0      Ana 410     Beto 550   Camila 420",
    "  B     ok        1      Diego 610   Elena 875  Felipe 680",
  ]

  expect sitting.respond("hint")
    == "Try redo 2. Page A is stamped 0, and this is its next change.\n"
  enter(edit sitting, ["redo 2", "redo 3", "redo 4", "done"])
  expect sitting.closing()
    .starts_with("Finished, with 1 unsafe step. The first was step 1, redo 4,")
}

test "an undo whose page is cut short is in the log, and isn't to be made again" {
  var sitting = after(Choice { trap: :uncommitted, seed: 2, outage: 8 }, [
    "skip 1", "redo 3", "redo 4", "redo 5", "redo 7", "redo 8", "redo 9",
  ])
  shown = lose_power(edit sitting, "undo 5")
  expect shown[2] == "  B     ok        5      Diego 600   Elena 680  Felipe 790"
  expect shown.last() == "  11  ok        T1   compensation  B     Felipe +40, undoes 5"
  expect sitting.respond("undo 5").lines().first_items(3) == [
    "UNSAFE: undo 5 takes back a change twice.",
    "  - Record 5 is T1's update: Felipe -40, on page B.",
    "  - Record 11 is already its compensation.",
  ]

  enter(edit sitting, ["redo 11", "undo 4", "undo 1", "done"])
}

test "a torn compensation counts for nothing, and acting on it gets no verdict" {
  var sitting =
    after(Choice { trap: :torn_commit, seed: 3, scale: :small(none), outage: 1 }, ["hint"])
  expect lose_power(edit sitting, "undo 1").last()
    == "  3  BAD       T3   compensation  A     Beto +25, undoes 0"
  expect sitting.respond("bytes 3").lines().last_items(4) == [
    "  0086  00 19        amount +25",
    "  0088  00 00        undoes record 0",
    "  008a  00 00        unused",
    "  008c  00 00 00 00  checksum, BAD: the other bytes give 48 eb f6 ea",
  ]

  for line in ["redo 3", "undo 3"] {
    expect sitting.respond(line) == "Record 3 has a bad checksum, so it counts for nothing.\n"
  }

  expect sitting.respond("redo 2").starts_with("Record 2 changes no balance")
  expect sitting.respond("skip 3") == "Safe. Record 3 changes no page.\n"
  expect sitting.respond("undo 1").starts_with("Safe. Logged compensation 4. Beto goes from 495")
  enter(edit sitting, ["done"])
  expect sitting.is_clean_pass() and sitting.closing().starts_with("No mistakes, with 1 hint.")
}

test "skips are forgotten, and steps still count" {
  var sitting = after(Choice { trap: :torn_page, seed: 7, outage: 2 }, ["skip 5", "redo 11"])
  expect lose_power(edit sitting, "redo 12")[2]
    == "  B     BAD       11     Diego 830   Elena 710  Felipe 585"
  expect sitting.respond("skip 7") == "Safe. Page C is whole, so it can do without this image.\n"
  expect sitting.respond("redo 12").starts_with("UNSAFE: redo 12 trusts a torn page.")
  enter(edit sitting, ["redo 11", "redo 12", "redo 5", "undo 6", "undo 2", "done"])
  expect sitting.closing()
    .starts_with("Finished, with 1 unsafe step. The first was step 5, redo 12,")
}

test "done is refused while a page is torn, though its balances are right" {
  var sitting =
    after(Choice { trap: :torn_page, seed: 7, scale: :small(none), outage: 2 }, ["redo 4"])
  expect lose_power(edit sitting, "redo 5")[2]
    == "  B     BAD       4      Diego 790   Elena 710  Felipe 610"
  expect sitting.respond("done").lines() == [
    "UNSAFE: done trusts a torn page.",
    "  - Page B's checksum is bad, so it's part old and part new, and its stamp of 4",
    "    proves nothing.",
    "  - Redo its image, record 4, and then the changes to page B after that.",
    "The disk is unchanged. Try another step, or type shrink for a smaller exercise.",
  ]

  enter(edit sitting, ["redo 4", "redo 5", "done"])
  expect sitting.closing()
    .ends_with("To start again:\n  recover play torn-page 7 --small --outage 2\n")
}

fn closing_begins(choice: Choice, lines: [Str]) -> Text {
  after(choice, lines).closing().lines()[0]
}

test "a finish before the outage says so, and is still a pass" {
  undone = Choice { trap: :torn_commit, seed: 3, scale: :small(none), outage: 3 }
  expect after(undone, ["skip 1", "undo 1", "done"]).is_clean_pass()
  expect closing_begins(undone, ["skip 1", "undo 1", "done"])
    == "The outage never came, since you made 2 writes."
  expect closing_begins(undone, ["undo 1", "quit"]) == "Not finished. To start again:"

  redone = Choice { trap: :lost_write, seed: 7, scale: :small(none), outage: 2 }
  expect closing_begins(redone, ["undo 1 # unsafe", "redo 1", "done"])
    == "The outage never came, since you made 1 write."
  expect closing_begins(Choice { ..redone, trap: :already_written }, ["done"])
    == "The outage never came, since you made 0 writes."
}

fn offered(choice: Choice, lines: [Str]) -> Text {
  command = after(choice, lines).closing().lines().last() else panic("a closing has a line")
  command.trim_prefix("  recover play ")
}

test "a closing moves an outage that has struck to the first write of its sort" {
  expect offered(Choice { trap: :lost_write, seed: 7, outage: 2 }, [
    "redo 4 # unsafe", "redo 1", "redo 2 # outage",
  ]) == "lost-write 7 --keep jumped-stamp --outage 1"
  expect offered(Choice { trap: :torn_page, seed: 7, outage: 2 }, [
    "redo 11", "redo 12 # outage", "redo 12 # unsafe",
  ]) == "torn-page 7 --keep trusted-torn-page --outage 1"

  small = Choice { trap: :torn_commit, seed: 3, scale: :small(none), outage: 1 }
  expect offered(small, ["undo 1 # outage", "undo 1", "done"]) == "torn-commit 3 --outage 5"
  expect offered(Choice { ..small, outage: 2 }, ["undo 1 # outage", "redo 3", "done"])
    == "torn-commit 3 --outage 6"
}

test "an outage that hasn't struck is dropped, unless the offer is to start again" {
  small = Choice { trap: :torn_commit, seed: 3, scale: :small(none), outage: 3 }
  expect offered(small, ["undo 1", "done"]) == "torn-commit 3"
  expect offered(small, ["undo 1"]) == "torn-commit 3 --small --outage 3"
  expect offered(Choice { trap: :lost_write, seed: 7, outage: 2 }, ["redo 4 # unsafe"])
    == "lost-write 7 --keep jumped-stamp"
}

test "an outage is dropped if the other exercise has no write of its sort" {
  var sitting = after(Choice { trap: :uncommitted, seed: 2, outage: 1 }, ["redo 3 # outage"])
  expect sitting.respond("shrink").lines()[2] == "Exercise uncommitted 2 --small"
}

test "after shrinking, writes count from 1 and the student meets the outage again" {
  var sitting = after(Choice { trap: :uncommitted, seed: 2, outage: 8 }, [
    "redo 3", "redo 4", "redo 5", "redo 7", "redo 8", "redo 9", "undo 5 # outage",
    "undo 5 # unsafe",
  ])
  expect sitting.respond("shrink").lines().first_items(5) == [
    "Shrunk to 1 record, with the same trap. It still has room for a step that takes",
    "back a change twice, as yours did.",
    "",
    "Exercise uncommitted 2 --keep double-undo --outage 2",
    "The power failed, and this is what the disk holds. The trap: a page holds a",
  ]

  expect lose_power(edit sitting, "undo 1").last()
    == "  2  ok        T1   compensation  A     Camila +40, undoes 1"
  enter(edit sitting, ["redo 2", "done"])
  expect sitting.closing()
    == "No mistakes. Now try the full exercise:\n  recover play uncommitted 2 --outage 8\n"
}

// A letter for each write of the worked solution: r for a redo's, c for a compensation, and p for
// an undo's page.
fn written_by_the_book(choice: Choice) -> Text {
  var letters = ""
  for advice in tutor.worked_solution(choice.crashed_disk()) {
    if advice.step is :redo(_) { letters.add("r") }
    if advice.step is :undo(_) { letters.add("cp") }
  }

  letters
}

fn moved(sort: u8, choice: Choice) -> Text {
  at = written_by_the_book(choice).find(sort) else return "{choice}"
  "{choice} --outage {at + 1}"
}

fn follow_hints(edit sitting: Session) {
  while sitting.status == :playing {
    reply = sitting.respond(hinted_step(sitting.respond("hint")))
    expect reply.starts_with("Safe") or reply.starts_with("Recovered.")
    expect not reply.contains("Warning") and not reply.contains("lucky")
  }
}

test "from any write, an outage moves to the first of its sort, in either direction" (
  trap: Trap,
  seed: u64,
) {
  set_time_limit(120s)
  (full, small) = (Choice { trap, seed }, Choice { trap, seed, scale: :small(none) })
  for at, sort in written_by_the_book(small).bytes {
    var sitting = Session(Choice { ..small, outage: at + 1 })
    follow_hints(edit sitting)
    expect sitting.closing().ends_with("  recover play {moved(sort, full)}\n")
  }

  for at, sort in written_by_the_book(full).bytes {
    var sitting = Session(Choice { ..full, outage: at + 1 })
    for advice in tutor.worked_solution(full.crashed_disk()) {
      if sitting.respond("{advice.step}").starts_with(power_failed) { break }
    }

    expect sitting.respond("shrink").contains("\nExercise {moved(sort, small)}\n")
  }
}

test "hints finish with no mistake or warning, whether the outage is behind or ahead" (
  seed: u64,
  scale: Scale,
) {
  set_time_limit(120s)
  var rng = random.new(seed)
  var sitting = Session(Choice { trap: each(Trap.all), seed, scale, outage: 1 + rng.below(12) })
  for _ in 0..rng.below(200) { _ = sitting.respond(random_step(edit rng, 24)) }

  follow_hints(edit sitting)
}
