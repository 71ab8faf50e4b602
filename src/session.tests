import random
import ./exercise
import ./model
import ./samples
import ./shrink
import ./student { enter }
import ./traps { Trap }
import ./walk { Walk }

// A sitting at a disk that's made by hand. Only this file can build one, since a Session's fields
// are private.
pub fn sitting_at(take database: disk.Database) -> Session {
  require database.pages.all(page => page.stamp <= database.log.size)

  Session {
    choice: Choice { trap: :buried_change, seed: 1 },
    desk: Desk(database, is_trimmed: false),
  }
}

test "a clean recovery says what each step did" {
  var session = sitting_at(samples.buried_change())
  expect session.respond("redo 1") == "Safe. Ana goes from 500 to 540, and page A is stamped 1.\n"
  expect session.respond("skip 1") == "Safe. Page A is stamped 1, so it holds record 1.\n"
  expect session.respond("skip 3") == "Safe. Record 3 changes no page.\n"
  _ = session.respond("redo 2")
  expect session.respond("undo 1")
    .starts_with("Safe. Logged compensation 4. Ana goes from 540 to 500,")
  expect not session.is_clean_pass()
  expect session.respond("done").starts_with("Recovered.")
  expect session.is_clean_pass() and session.closing() == "No mistakes.\n"
}

test "the first mistake is the one that's pinpointed, and work goes on after it" {
  var session = sitting_at(samples.buried_change())
  _ = session.respond("redo 1")
  before = session.respond("show")
  expect session.respond("skip 2")
    .starts_with("UNSAFE: skip 2 loses a committed change.\n  - Record 2")
  expect session.respond("done").starts_with("UNSAFE: done keeps a change that never committed.")
  expect session.respond("show") == before and session.status == :playing

  enter(edit session, ["redo 2", "undo 1", "done"])
  expect session.status == :finished and not session.is_clean_pass()
  expect session.closing()
    .starts_with("Finished, with 2 unsafe steps. The first was step 2, skip 2,")
}

test "a sitting that has ended stays as it was" {
  var session = sitting_at(samples.torn_commit())
  enter(edit session, ["undo 1", "done"])
  for line in ["redo 1", "shrink", "quit"] { expect session.respond(line) == "" }
  expect session.is_clean_pass()
}

test "a slip of the finger isn't a mistake" {
  var session = sitting_at(samples.buried_change())
  expect session.respond("rdeo 1").starts_with("I don't know")
  expect session.respond("undo 3").starts_with("Record 3 changes no balance")
  for line in ["redo 0", "skip 4", "undo 4", "bytes 0", "bytes 4"] {
    expect session.respond(line) == "There's no such record. The log ends at record 3.\n"
  }

  expect session.tally.decisions == 0 and session.tally.first_mistake is none
}

test "a hint takes no step, and is counted" {
  var session = sitting_at(samples.torn_commit())
  expect session.respond("hint").starts_with("Try undo 1. Record 2 looks like T1's commit")
  expect session.desk.database == samples.torn_commit()
  enter(edit session, ["undo 1", "done"])
  expect session.closing() == "No mistakes, with 1 hint.\n"
}

test "shrink declines without saying that no shorter exercise exists" {
  choice = Choice { trap: :torn_page, seed: 550, scale: :small(none) }
  expect choice.crashed_disk().log.size == 5
  expect Choice { ..choice, scale: :small(:undid_missing) }.crashed_disk().log.size == 4

  var session = Session(choice)
  expect session.respond("shrink") == "I can't shrink this exercise any further.\n"
}

test "solving the shrunken exercise leads back to the full one, and doesn't pass it" {
  var session = Session(Choice { trap: :lost_write, seed: 7 })
  expect session.respond("shrink").starts_with("Shrunk to 2 records, with the same trap.\n")
  enter(edit session, ["redo 1", "done"])
  expect session.status == :finished and not session.is_clean_pass()
  expect session.closing()
    == "No mistakes. Now try the full exercise:\n  recover play lost-write 7\n"
}

// A student who has the opening screen and the help page, and nothing else. Its rows of words are
// [letter, checksum, stamp, …] for a page, and [number, checksum, …] for a record.
fn steps_from_screen(screen: Str) -> List<Text> {
  rows = screen.lines().map(line => line.words().map(word => "{word}")).filter(row => row.size >= 4)
  pages = rows.filter(row => row[1] is "ok" | "BAD" and row[0].to_int() is none)
  records = rows.filter(row => row[1] == "ok" and row[0].to_int() is not none)

  var steps = List<Text>()
  for page in reverse pages {
    var stamp = number(page[2])
    if page[1] == "BAD" {
      image =
        records.first_where(row => row[2] == "image" and row[3] == page[0]) else panic("no image")
      stamp = number(image[0])
      steps.push("redo {stamp}")
    }

    changes = records.filter(row => row[3] is "update" | "compensation" and row[4] == page[0])
    for row in changes {
      steps.push("{if number(row[0]) > stamp { "redo" } else { "skip" }} {row[0]}")
    }

    for row in changes.filter(row => row[3] == "update") {
      is_committed = records.any(other => other[2] == row[2] and other[3] == "commit")
      is_undone = records.any(other => other[3] == "compensation" and other[8] == row[0])
      if not is_committed and not is_undone { steps.push("undo {row[0]}") }
    }
  }

  steps
}

fn number(word: Str) -> Int { word.to_int() else panic("not a number") }

// This student works a page at a time, from the earliest image, and undoes the oldest update first.
test "the screen is enough to solve any exercise, in an order that isn't the textbook's" (
  seed: u64,
  scale: choice.Scale,
) {
  set_time_limit(120s)
  trap = each(Trap.all)
  var session = Session(Choice { trap, seed, scale })
  for line in steps_from_screen(session.opening()) {
    expect session.respond(line).starts_with("Safe.")
  }

  last_screen = session.respond("done")
  expect session.is_clean_pass()

  full = exercise.generate(trap, seed)
  history = if scale is :small(mistake) { shrink.shrink(full, trap, mistake) } else { full }
  for account in disk.accounts() {
    expect last_screen.contains("{account.name()} {history.committed_balance(account)}")
  }
}

test "after an outage anywhere, the screen is enough to reach the balances that were owed" (
  seed: u64,
  scale: Scale,
) {
  set_time_limit(120s)
  var rng = random.new(seed)
  choice = Choice {
    trap: each(Trap.all),
    seed,
    scale,
    outage: outage.WriteNumber(1 + rng.below(12)),
  }

  var session = Session(choice), screen = session.opening()

  // The student stumbles on safe steps in any order, until the power fails.
  for _ in 0..1000 {
    verb = if rng.below(2) == 0 { "redo" } else { "undo" }
    screen = session.respond("{verb} {1 + rng.below(session.desk.database.log.size)}")
    expect screen.lines().all(line => line.size <= 80)
    if screen.contains("the power failed during") { break }
  }

  if not screen.contains("the power failed during") { return }
  for line in steps_from_screen(screen) { expect session.respond(line).starts_with("Safe. ") }
  last_screen = session.respond("done")
  expect last_screen.starts_with("Recovered.") and not last_screen.contains("Warning")

  history = Choice { ..choice, outage: none }.history()
  for account in disk.accounts() {
    expect last_screen.contains("{account.name()} {history.committed_balance(account)}")
  }
}

type Verb = redo | skip | undo | bytes | show | hint | shrink | done

test "whatever is typed gets a reply that fits the terminal" (
  seed: u64,
  lines: List<(Verb, u8)>,
  noise: Text,
) {
  set_time_limit(120s)
  var session = Session(Choice { trap: each(Trap.all), seed })
  var output =
    session.opening() + session.respond(noise) + session.respond("help") + session.respond("bytes")
  for (verb, target) in lines {
    output.add(
      session.respond(
        if verb is :show | :hint | :shrink | :done {
          verb.name
        } else {
          "{verb.name} {target % 24}"
        }
      )
    )
  }

  // A command to copy stays on one line, however long its seed is.
  expect (output + session.closing()).lines()
    .all(line => line.size <= 80 or line.starts_with("  recover play "))
}

test "the command to replay an exercise is never broken across lines" {
  var session = Session(Choice { trap: :interrupted_rollback, seed: 100000000000000096 })
  _ = session.respond("done")
  expect session.closing().lines().last()
    == "  recover play interrupted-rollback 100000000000000096 --keep unfinished-rollback"
}

test "the bytes on show follow the student's steps" {
  var session = sitting_at(samples.buried_change())
  expect session.respond("bytes a").contains("41 6e 61 20 20 20 01 f4  Ana 500")
  _ = session.respond("redo 1")
  expect session.respond("bytes a").contains("41 6e 61 20 20 20 02 1c  Ana 540")
}

test "a shrunken exercise that lacks no change doesn't say that it lacks some" {
  var session = Session(Choice { trap: :already_written, seed: 7, scale: :small(none) })
  expect session.respond("done").starts_with("Recovered.")
  expect not session.opening().contains("didn't")
}

test "every reply is the model's, and no page ever needs a record whose skip stands" (seed: u64) {
  set_time_limit(120s)
  var walk = Walk(Choice { trap: each(Trap.all), seed }), rng = random.new(seed)
  for _ in 0..50 {
    walk.take_any_step(edit rng)
    for page in 0..3 { expect model.can_make_right(walk.plain, page, walk.standing) }
  }

  expect walk.reply_to("done").starts_with("Recovered.") == walk.plain.is_right()
}

test "the same holds through an outage, which ends every skip" (seed: u64) {
  set_time_limit(120s)
  var rng = random.new(seed)
  var walk = Walk(Choice { trap: each(Trap.all), seed, outage: 1 + rng.below(12) })
  for _ in 0..120 {
    walk.take_any_step(edit rng)
    for page in 0..3 { expect model.can_make_right(walk.plain, page, walk.standing) }
    walk.check_marks()
  }

  expect walk.reply_to("done").starts_with("Recovered.") == walk.plain.is_right()
}
