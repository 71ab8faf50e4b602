// These tests go by the marks that `show` prints.
import random
import ./choice { Choice }
import ./samples
import ./session { sitting_at }
import ./student { after, enter }
import ./traps { Trap }
import ./walk { Walk }

// What `show` marks after these lines, as in "6 undone".
fn marks_after(choice: Choice, lines: [Str]) -> List<Text> {
  var sitting = after(choice, lines)
  sitting.respond("show").lines().filter_map(row => {
    mark = try row.cut_text("<- ").1
    "{try row.words().first()} {mark}"
  })
}

test "an update isn't marked undone once an image has put it back" {
  choice = Choice { trap: :torn_page, seed: 7 }
  expect marks_after(choice, ["undo 6"]) == ["6 undone"]
  expect marks_after(choice, ["undo 6", "redo 10"]) == ["10 redone"]
  expect marks_after(choice, ["skip 6", "undo 6", "redo 10"]) == ["6 skipped", "10 redone"]
}

test "an update that's redone after its undo is marked so, until its compensation is redone" {
  choice = Choice { trap: :uncommitted, seed: 1, scale: :small(none) }
  expect marks_after(choice, ["undo 1", "redo 1"]) == ["1 redone"]
  expect marks_after(choice, ["undo 1", "redo 1", "redo 2"]) == ["1 undone", "2 redone"]
}

test "an outage forgets an undo whose mark wasn't showing" {
  choice = Choice { trap: :uncommitted, seed: 1, scale: :small(none), outage: 4 }
  expect marks_after(choice, ["undo 1", "redo 1", "redo 2 # outage", "redo 2"]) == ["2 redone"]
}

test "redoing an image reopens the decisions after it" {
  var session = sitting_at(samples.torn_page())
  enter(edit session, ["redo 1", "redo 2", "redo 3"])
  expect session.respond("show").count("<- redone") == 3
  expect session.respond("redo 1") == "Safe. Page A now matches its image, and is stamped 1.\n"
  expect session.respond("show").count("<- redone") == 1
}

// Records 1 and 3 are both images of page B.
test "an image isn't marked redone once its page is wound back past it" {
  expect marks_after(Choice { trap: :torn_page, seed: 4 }, ["redo 3", "redo 1"]) == ["1 redone"]
}

test "show marks just the skips that stand, unless they're marked redone or undone" (seed: u64) {
  set_time_limit(120s)
  var walk = Walk(Choice { trap: each(Trap.all), seed }), rng = random.new(seed)
  for _ in 0..50 {
    walk.take_any_step(edit rng)
    walk.check_marks()
  }
}

test "every mark is true of the disk, however often its page is wound back" (seed: u64) {
  set_time_limit(120s)
  var rng = random.new(seed)
  var walk = Walk(Choice { trap: each(Trap.all), seed, outage: 1 + rng.below(40) })
  for _ in 0..50 {
    if rng.below(3) == 0 {
      walk.take_any_step(edit rng)
    } else {
      walk.write_anything_safe(edit rng)
    }

    walk.check_marks()
  }
}
