import random
import ./choice { Choice, Scale }
import ./samples
import ./traps { Trap }

test "a worked solution gives a reason for each decision" {
  expect worked_solution(samples.torn_page()).map(each => "{each.step}: {each.reason}") == [
    "redo 1: Page A is torn, and this is its latest image.",
    "redo 2: Page A is stamped 1, and this is its next change.",
    "redo 3: Page A is stamped 2, and this is its next change.",
    "done: Every page is whole, and holds just the committed changes.",
  ]
}

test "every step of a worked solution is accepted" (seed: u64, scale: Scale) {
  set_time_limit(120s)
  var database = Choice { trap: each(Trap.all), seed, scale }.crashed_disk(), skips = List<Lsn>()
  for advised in worked_solution(database) {
    expect safety.try_step(edit database, edit skips, advised.step)
  }
}

test "hints lead to the end from wherever a student has wandered" (seed: u64) {
  var database = Choice { trap: each(Trap.all), seed }.crashed_disk(), rng = random.new(seed)
  var skips = List<Lsn>()
  for _ in 0..rng.below(60) {
    lsn = 1 + rng.below(database.log.size)
    step = if rng.below(2) == 0 { Step.redo(lsn) } else { Step.undo(lsn) }
    if safety.applies(database, step) { _ = safety.try_step(edit database, edit skips, step) }
  }

  // No record needs more than a redo and an undo.
  for _ in 0..2 * database.log.size {
    expect safety.try_step(edit database, edit skips, hint(database).step)
  }

  expect hint(database).step == :done
}
