// Steps that are only safe by luck, and the cautions that they get.
import random
import ./choice { Choice }
import ./outage
import ./recovery
import ./samples
import ./session { sitting_at }
import ./student { after, enter }
import ./traps { Trap }
import ./walk { Walk }

test "a step that mends a torn page by luck is accepted, with a warning" {
  var database = samples.torn_page()
  database.pages[0].balances = [500, 525, 500]
  var session = sitting_at(database)
  expect session.respond("redo 3").contains("lucky")
  expect session.respond("done").starts_with("Recovered.")
}

// The outage has torn page A, whose only image is record 10.
test "skipping a torn page's only image gets a caution, which isn't repeated" {
  var sitting = after(Choice { trap: :torn_page, seed: 7, outage: 5 }, [
    "redo 11", "redo 12", "redo 5", "undo 6 # outage",
  ])
  expect sitting.respond("skip 10").lines() == [
    "Safe. Page A can still reach the right balances without record 10. Your skips",
    "now rely on luck: the page is torn, and only its image is sure to mend that.",
  ]

  expect sitting.respond("skip 10")
    == "Safe. Page A can still reach the right balances without record 10.\n"
  expect sitting.respond("redo 6").lines() == [
    "Safe. Ana goes from 440 to 600, and page A is stamped 6. That was lucky: the",
    "page was torn, and only its image is sure to mend that.",
  ]

  enter(edit sitting, ["redo 14", "undo 2", "done"])
  expect sitting.is_clean_pass()
}

// The outage has torn page C. Its image is record 6, which lacks record 7.
test "so does skipping a change that the page would need after its image" {
  var sitting =
    after(Choice { trap: :torn_page, seed: 0, outage: 3 }, ["redo 2", "redo 6", "redo 7 # outage"])
  expect sitting.respond("skip 7").contains("now rely on luck")
  expect sitting.respond("skip 6")
    == "Safe. Page C can still reach the right balances without record 6.\n"
}

test "redoing a change that the stamp covers says what the page now lacks" {
  var sitting = after(Choice { trap: :interrupted_rollback, seed: 0 }, ["skip 11"])
  expect sitting.respond("redo 4").lines() == [
    "Safe. Beto goes from 500 to 475, and page A is stamped 4. That was lucky: its",
    "stamp already covered record 4. It now lacks record 11. Decide again: 11.",
  ]

  expect sitting.respond("redo 11")
    == "Safe. Beto goes from 475 to 500, and page A is stamped 11.\n"
}

test "what it lacks may be the student's own compensation" {
  var sitting = after(Choice { trap: :uncommitted, seed: 1, scale: :small(none) }, ["undo 1"])
  expect sitting.respond("redo 1").lines() == [
    "Safe. Camila goes from 760 to 800, and page A is stamped 1. That was lucky: its",
    "stamp already covered record 1. It now lacks record 2.",
  ]
}

// For each of the book's writes, the power fails there, and the student then skips every record
// twice, in a random order. Returns the number of cautions.
fn skip_all_after_each_outage(trap: Trap, seed: u64) -> Int {
  book = recovery.textbook_steps(Choice { trap, seed }.crashed_disk())
  var rng = random.new(seed), cautions = 0
  for number in 1..=book.sum(step => outage.writes_of(step).size) {
    var walk = Walk(Choice { trap, seed, outage: number })
    for step in book {
      if step is :redo(lsn) { walk.redo(lsn) }
      if step is :undo(lsn) { walk.undo(lsn) }
      if walk.has_lost_power() { break }
    }

    var records = List.filled_by(2 * walk.plain.log.size, index => 1 + index / 2)
    rng.shuffle(edit records)
    for lsn in records { walk.skip(lsn) }
    cautions += walk.cautions
  }

  cautions
}

test "a skip gets a caution exactly when it takes a torn page's last way that needs no luck" (
  seed: u64,
) {
  set_time_limit(120s)
  _ = skip_all_after_each_outage(each(Trap.torn_page, Trap.perfect_storm), seed)
}

test "those sittings do come to rely on luck" {
  set_time_limit(120s)
  var cautions = 0
  for seed in 0..20 {
    cautions += skip_all_after_each_outage(:torn_page, u64(seed))
  }

  expect cautions > 0
}

test "a write gets a caution exactly when it's lucky, with all that its page then lacks" (
  seed: u64,
) {
  set_time_limit(120s)
  var rng = random.new(seed)
  var walk = Walk(Choice { trap: each(Trap.all), seed, outage: 1 + rng.below(40) })
  for _ in 0..40 { walk.write_anything_safe(edit rng) }
}
