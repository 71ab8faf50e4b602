import random
import ./disks { crashed_model }
import ./model
import ./samples { ana, beto, crashed, diego, update }
import ./workload { Fate, Recipe }

// Returns the first step that's refused.
fn first_refused(take database: Database, steps: [Step]) -> Step? {
  var skips = List<Lsn>()
  for step in steps {
    if not try_step(edit database, edit skips, step) { return step }
  }

  none
}

test "pages can be recovered in any order, and loose updates undone in any order" {
  database = crashed(0, 500, 500, [
    update(1, ana, 40),
    update(2, diego, 10),
    update(1, beto, 25),
    :commit(2),
  ])
  expect first_refused(database, [:redo(1), :redo(2), :redo(3), :undo(3), :undo(1), :done]) is none
  expect first_refused(database, [:redo(2), :redo(1), :redo(3), :undo(1), :undo(3), :done]) is none
  expect first_refused(database, [:redo(1), :redo(3), :undo(1), :redo(2), :undo(3), :done]) is none
}

test "an uncommitted change that's missing can be left out, unless later work needs its page" {
  last = crashed(0, 500, 500, [update(2, beto, 25), update(1, ana, 40), :commit(2)])
  expect first_refused(last, [:skip(2), :redo(1), :done]) is none
  expect first_refused(samples.buried_change(), [:skip(1)]) == :skip(1)
  expect first_refused(samples.buried_change(), [:redo(2)]) == :redo(2)
}

test "an update and its compensation can be jumped together" {
  database = crashed(0, 500, 500, [
    update(1, ana, 40),
    :abort(1),
    samples.compensation(1, ana, -40, 1),
    update(2, beto, 25),
    :commit(2),
  ])
  expect first_refused(database, [:skip(1), :skip(3), :redo(4), :done]) is none
  expect first_refused(database, [:redo(1), :skip(3)]) == :skip(3)
}

test "a second undo is refused even where its page would come out right" {
  var database = samples.interrupted_rollback()
  database.pages[0] = disk.Page { stamp: 2, balances: [540, 525, 500] }
  expect first_refused(database, [:undo(2)]) == :undo(2)
}

test "a torn page's stamp is no reason to skip" {
  expect first_refused(samples.torn_page(), [:redo(1), :redo(2), :redo(3), :done]) is none
  for step in [Step.skip(1), :skip(2), :skip(3), :redo(2), :done] {
    expect first_refused(samples.torn_page(), [step]) == step
  }
}

test "a step has to name a record that it can act on" {
  database = samples.torn_page()
  expect [Step.redo(1), :undo(2), :skip(4), :done].all(step => applies(database, step))
  expect not [Step.redo(0), :redo(4), :undo(1), :undo(5), :skip(0), :skip(5)].any(
    step => applies(database, step)
  )
}

test "every verdict along a random safe walk is the model's" (
  seed: u64,
  fates: [Fate; 3],
  tears_page: Bool,
) {
  set_time_limit(120s)
  var rng = random.new(seed)
  history = workload.draw(edit rng, Recipe { fates: copy fates[..], tears_page })
  var database = disk.decode(history.crash()), skips = List<Lsn>()
  var plain = crashed_model(history)
  for _ in 0..8 {
    expect is_safe(database, :done) == plain.is_right()

    var moves = List<(Step, model.Model)>()
    for lsn in 1..=database.log.size {
      expect is_safe(database, :skip(lsn)) == model.can_skip(plain, lsn)
      for (step, after) in [
        (Step.redo(lsn), model.safe_redo(plain, lsn)),
        (Step.undo(lsn), model.safe_undo(plain, lsn)),
      ] {
        expect (applies(database, step) and is_safe(database, step)) == (after is not none)
        if after is some(next) { moves.push((step, next)) }
      }
    }

    (step, next) = rng.choice(moves) else break
    expect try_step(edit database, edit skips, step)
    plain = next
  }

  // Wherever the walk got to, it isn't a dead end.
  expect first_refused(database, recovery.textbook_steps(database) + [Step.done]) is none
}
