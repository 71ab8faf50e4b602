// A shrunken exercise keeps room for the student's mistake, or says that it couldn't.
import ./choice { Choice, Scale }
import ./disk { Database }
import ./facts { Facts, numbers_where }
import ./mistakes { Mistake }
import ./model { Model }
import ./recovery { Step }
import ./session { Session }
import ./student { after, disk_on_show, enter }
import ./traps { Trap }
import ./tutor

test "a failed exercise shrinks to one where the same mistake can be made" {
  choice = Choice { trap: :torn_page, seed: 7 }
  crashed = choice.crashed_disk()
  var session = Session(choice)
  committed = recovery.find(crashed.log, record => {
    record is :update(change) and recovery.is_committed(crashed.log, change.transaction)
  }) else panic("something committed")

  expect session.respond("undo {committed}").contains("takes back a committed change")
  expect session.closing().ends_with("  recover play torn-page 7 --keep undid-committed\n")

  news = session.respond("shrink")
  expect news.contains("still has room") and news.contains("BAD")
  again = Session(Choice { trap: :torn_page, seed: 7, scale: :small(:undid_committed) })
  expect news.ends_with(again.opening())
  expect session.respond("undo 1").contains("takes back a committed change")
  expect session.respond("shrink") == "I can't shrink this exercise any further.\n"
  expect session.closing().contains("To start again")
}

test "an exercise with no room for the mistake that it was to keep says so, and play goes on" {
  var session = Session(Choice { trap: :lost_write, seed: 7, scale: :small(:double_undo) })
  expect session.opening().lines().first_items(3) == [
    "Exercise lost-write 7 --keep double-undo",
    "This exercise has the trap, but I couldn't keep double-undo in it.",
    "The power failed, and this is what the disk holds. The trap: a committed change",
  ]

  enter(edit session, ["redo 1", "done"])
  expect session.closing()
    == "No mistakes. Now try the full exercise:\n  recover play lost-write 7\n"
}

test "shrink says when it drops a mistake that was made off the book's path" {
  var session = Session(Choice { trap: :torn_page, seed: 6102 })
  enter(edit session, ["redo 4", "redo 10", "undo 5 # unsafe"])
  expect session.respond("shrink").lines().first_items(4) == [
    "Shrunk to 5 records, with the same trap.",
    "",
    "Exercise torn-page 6102 --keep undid-missing",
    "This exercise has the trap, but I couldn't keep undid-missing in it.",
  ]
}

test "it's the shrunken disk's room that counts, which the full one may lack" {
  choice = Choice { trap: :torn_page, seed: 57, scale: :small(:undid_missing) }
  expect not mistakes.invites(Choice { ..choice, scale: :full }.crashed_disk(), :undid_missing)
  expect not Session(choice).opening().contains("couldn't keep")
}

test "shrink doesn't say so when it keeps the mistake, and done alone may solve what's left" {
  var session = Session(Choice { trap: :already_written, seed: 7 })
  _ = session.respond("redo 1")
  expect session.respond("shrink").lines().first_items(5) == [
    "Shrunk to 2 records, with the same trap. It still has room for a step that",
    "applies a change twice, as yours did.",
    "",
    "Exercise already-written 7 --keep double-redo",
    "The power failed, and this is what the disk holds. The trap: a committed change",
  ]

  expect session.respond("done").starts_with("Recovered.")
}

test "a mistake is kept only by an outage that leaves room for it" {
  number = each(1, 2, 3)
  choice = Choice { trap: :uncommitted, seed: 2, scale: :small(:double_undo), outage: number }
  expect Session(choice).opening().contains("couldn't keep") == (number != 2)
}

fn can_skip_too_much(choice: Choice) -> Bool {
  can_skip_too_much_in(Session(choice), choice.crashed_disk())
}

// Before each of the textbook's redos, a student tries to skip all that they haven't redone.
fn can_skip_too_much_in(take sitting: Session, crashed: Database) -> Bool {
  var undecided = List.filled_by(crashed.log.size, index => index + 1)
  for step in recovery.textbook_steps(crashed) {
    :redo(redone) = step else break
    var skipper = copy sitting
    for lsn in undecided {
      if skipper.respond("skip {lsn}").contains("no way to recover") { return true }
    }

    enter(edit sitting, ["{step}"])
    undecided.retain(lsn => lsn != redone)
  }

  false
}

test "shrinking keeps room for skipping too much, and starts with no skip standing" {
  var sitting = after(Choice { trap: :torn_page, seed: 7 }, ["skip 5"])
  _ = sitting.respond("skip 7")
  smaller = Choice { trap: :torn_page, seed: 7, scale: :small(:skipped_all) }
  news = sitting.respond("shrink")
  expect news.contains("still has room") and news.ends_with(Session(smaller).opening())
  expect can_skip_too_much(smaller)
}

test "the room isn't just that of skipping an image after redoing it" {
  expect can_skip_too_much(Choice { trap: :torn_page, seed: 0, scale: :small(:skipped_all) })
}

test "an exercise that keeps skipped-all has room for it if the full one does" (seed: u64) {
  set_time_limit(120s)
  trap = each(Trap.torn_page, Trap.perfect_storm)
  if can_skip_too_much(Choice { trap, seed }) {
    expect can_skip_too_much(Choice { trap, seed, scale: :small(:skipped_all) })
  }
}

// `done` makes a mistake for each record that leaves a whole page wrong, though it names just one.
fn would_done_make(plain: Model, mistake: Mistake) -> Bool {
  numbers_where(plain, row => row.kind is 'U' | 'R').any(lsn => {
    facts = Facts(plain, lsn)
    is_update_on_page = facts.row.kind == 'R' and facts.row.numbers[1] <= facts.stamp
    not facts.is_torn
      and (facts.is_on_page() or facts.is_committed() or is_update_on_page)
      and facts.bears_out(:done, mistake)
  })
}

// Room as NOTES.md defines it. Before each of the book's steps, a student tries every step that
// they haven't taken, on every record that the crash left.
fn has_room(take sitting: Session, mistake: Mistake) -> Bool {
  var database = disk_on_show(edit sitting)
  if mistake == :skipped_all { return can_skip_too_much_in(sitting, database) }

  var untried: List<Step> = [:done]
  for lsn in 1..=database.log.size { untried.extend([:redo(lsn), :skip(lsn), :undo(lsn)]) }
  for next in recovery.textbook_steps(database) + [Step.done] {
    if would_done_make(model.read(database.encode(), []), mistake) { return true }
    for step in untried {
      var student = copy sitting
      if student.respond("{step}").starts_with("UNSAFE: {step} {mistake.title}.") { return true }
    }

    untried.retain(step => step != next)
    _ = sitting.respond("{next}")
    recovery.apply(edit database, next)
  }

  false
}

test "an exercise says that it couldn't keep a mistake exactly when it has no room for it" (
  seed: u64,
  scale: Scale,
) {
  set_time_limit(120s)
  choice = Choice { trap: each(Trap.all), seed, scale }
  opening = Session(choice).opening()
  if scale is :small(some(mistake)) and not has_room(Session(choice), mistake) {
    name = mistake.name.replace("_", "-")
    expect opening.lines()[1] == "This exercise has the trap, but I couldn't keep {name} in it."
  } else {
    expect not opening.contains("couldn't keep")
  }
}

// The sitting just after the outage, for a student who follows the worked solution, if it comes.
fn after_the_outage(choice: Choice) -> Session? {
  var sitting = Session(choice)
  for advice in tutor.worked_solution(choice.crashed_disk()) {
    if sitting.respond("{advice.step}").contains("the power failed") { return sitting }
  }

  none
}

test "with an outage, a mistake is also kept if there's room for it on the disk that's left" (
  trap: Trap,
  seed: u64,
  mistake: Mistake,
) {
  set_time_limit(120s)
  choice = Choice { trap, seed, scale: :small(mistake) }
  had_room = has_room(Session(choice), mistake)
  for number in 1..=99 {
    interrupted = Choice { ..choice, outage: number }
    is_kept = not Session(interrupted).opening().contains("couldn't keep")
    sitting = after_the_outage(interrupted) else {
      expect is_kept == had_room
      break
    }

    expect is_kept == (had_room or has_room(sitting, mistake))
  }
}
