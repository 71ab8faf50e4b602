import random
import ./disks { after_any_outage }
import ./exercise
import ./samples { ana, beto, crashed, update }
import ./shrink
import ./traps { Trap }

fn said(database: Database, step: Step) -> List<Text> { explained(database, step).sentences() }

test "a lost write is explained by its commit and its page's stamp" {
  expect said(samples.buried_change(), :skip(2)) == [
    "Record 2 is T2's update: Beto +25, on page A.",
    "T2 committed in record 3.",
    "Page A is stamped 0, so it doesn't hold record 2.",
    "A committed change that's missing has to be redone.",
    "Without it, Beto would end up with 500 instead of 525.",
  ]
}

test "a jump names the records that it would hide" {
  expect said(samples.buried_change(), :redo(2))[1..] == [
    "Page A is stamped 0, so it still lacks record 1.",
    "This step would stamp it 2, which says that it has every change up to there.",
    "Redo a page's changes in order, and before you undo anything on it.",
    "If recovery went on by the book from there, Ana would end up with 460 instead of 500.",
  ]

  database =
    crashed(1, 540, 500, [update(1, ana, 40), update(2, beto, 25), update(2, beto, 10), :commit(2)])
  expect said(database, :undo(1))[1].ends_with("lacks records 2, 3.")
  expect said(database, :undo(1))[2].starts_with("This step would stamp it 5,")
}

test "each way of not committing has its own evidence" {
  expect said(crashed(1, 540, 500, [update(1, ana, 40)]), :done)[1] == "T1 has no commit record."
  expect said(samples.interrupted_rollback(), :done)[1].starts_with("T1 aborted in record 3,")
  expect said(samples.torn_commit(), :done)[1..] == [
    "Record 2 looks like T1's commit, but its checksum is bad, so T1 never committed.",
    "Page A is stamped 1, so it holds record 1.",
    "No compensation names record 1, so it still has to be undone.",
    "As the page stands, Ana would end up with 540 instead of 500.",
  ]
}

test "a second undo points to the first, even if only the log would be harmed" {
  expect said(samples.interrupted_rollback(), :undo(2))[1]
    == "Record 4 is already its compensation."
  expect said(crashed(2, 540, 525, samples.interrupted_rollback().log), :undo(2))[3]
    == "If the power failed between this undo's write to the log and its write to the page, Beto would end up with 475 instead of 500."
}

test "skips that add up are blamed on as few as will do, however many that is" {
  database = crashed(0, 500, 500, [
    update(2, beto, 25),
    update(1, ana, 40),
    :image(0, [540, 525, 500]),
    :image(0, [540, 525, 500]),
    :commit(1),
    :commit(2),
  ])
  expect explained(database, :skip(2), [5, 4, 1, 3]).sentences() == [
    "Record 2 is T1's update: Ana +40, on page A.",
    "Page A needs a redo of at least one of records 2, 3, 4, and this would skip them all.",
    "As the page stands, Ana would end up with 500 instead of 540, and Beto would end up with 500 instead of 525.",
  ]
}

test "a torn page is explained by its checksum and its image" {
  expect said(samples.torn_page(), :done) == [
    "Page A's checksum is bad, so it's part old and part new, and its stamp of 3 proves nothing.",
    "Redo its image, record 1, and then the changes to page A after that.",
    "As the page stands, Beto would end up with 500 instead of 525.",
  ]
}

test "a torn page whose balances are right is refused with no sentence about them" {
  var database = samples.torn_page()
  database.pages[0].balances = [540, 525, 500]
  step = each(Step.done, Step.skip(1))
  expect not safety.is_safe(database, step)
  expect said(database, step).last()
    == "Redo its image, record 1, and then the changes to page A after that."
}

test "skipping a change that a torn page doesn't even claim to hold is a lost write" {
  var database = samples.torn_page()
  database.pages[0].stamp = 1
  expect explained(database, :skip(2)).mistake == :lost_write
  expect said(database, :skip(2))[2] == "Page A is torn, and no image of it comes after record 2."
}

// The textbook's steps, but for the redo of a skipped record.
fn by_the_book(take database: Database, skipped: Lsn? = none) -> Database {
  for next in recovery.textbook_steps(database) {
    if not (next is :redo(lsn) and lsn == skipped) { recovery.apply(edit database, next) }
  }

  database
}

// Takes every write that's safe, but for the redo of a skipped image.
fn without_image(take database: Database, image: Lsn) -> Database {
  for next in every_step(database) {
    if next != :redo(image) and safety.is_safe(database, next) {
      recovery.apply(edit database, next)
    }
  }

  database
}

// Takes the step although it's unsafe, and plays out what the explanation's premise says.
fn played_out(take database: Database, step: Step, premise: Str) -> Database {
  match step {
    :undo(lsn) if premise.starts_with("If the power failed between") => {
      recovery.log_compensation(edit database, lsn)
      by_the_book(database)
    }
    :redo(_) | :undo(_) => {
      expect premise == "If recovery went on by the book from there"
      recovery.apply(edit database, step)
      by_the_book(database)
    }
    :skip(lsn) if database.log[lsn - 1] is :image(_, _) => {
      expect premise == "As the page stands"
      without_image(database, lsn)
    }
    :skip(lsn) => {
      expect premise == "Without it"
      by_the_book(database, lsn)
    }
    :done => {
      expect premise == "As the page stands"
      database
    }
  }
}

fn every_step(database: Database) -> List<Step> {
  var steps: List<Step> = [:done]
  for lsn in 1..=database.log.size { steps.extend([:redo(lsn), :skip(lsn), :undo(lsn)]) }
  steps.filter(step => safety.applies(database, step))
}

// The step would keep a page that's torn, though its balances are right. Only an outage leaves one.
fn only_keeps_a_tear(database: Database, step: Step) -> Bool {
  torn = match step {
    :done => database.pages.find_where(page => page.is_torn())
    :skip(lsn) if database.log[lsn - 1] is :image(number, _) => number
    else => none
  }

  torn is some(number)
    and database.pages[number].is_torn()
    and by_the_book(database).pages[number].balances == database.pages[number].balances
}

// Returns the harms, having checked that there are some, and that they come true.
fn checked_harms(database: Database, step: Step, had_outage: Bool = false) -> List<Harm> {
  forecast = explained(database, step).forecast
  expect forecast.harms.is_empty() == (had_outage and only_keeps_a_tear(database, step))
  ending = played_out(database, step, forecast.premise)
  for harm in forecast.harms {
    expect harm.gets == ending.pages[harm.account.page].balances[harm.account.slot]
    expect harm.gets != harm.owed
  }

  forecast.harms
}

test "the harm of a skipped image comes true" {
  expect checked_harms(samples.torn_page(), :skip(1))
    == [Harm { account: beto, gets: 500, owed: 525 }]
}

test "the harm of an undo that's cut short comes true" {
  expect checked_harms(crashed(2, 540, 525, samples.interrupted_rollback().log), :undo(2))
    == [Harm { account: beto, gets: 475, owed: 500 }]
}

test "every unsafe step has an explanation, and the harm that it foretells comes true" (seed: u64) {
  set_time_limit(120s)
  trap = each(Trap.all)
  full = exercise.generate(trap, seed)
  history = if each(false, true) { shrink.shrink(full, trap, :double_undo) } else { full }
  var database = exercise.crashed_disk(history), rng = random.new(seed)
  had_outage = each(false, true)
  if had_outage { database = after_any_outage(database, edit rng) }
  for _ in 0..8 {
    var moves = List<Step>()
    for step in every_step(database) {
      if safety.is_safe(database, step) {
        if step is :redo(_) | :undo(_) { moves.push(step) }
        continue
      }

      for harm in checked_harms(database, step, had_outage) {
        expect harm.owed == history.committed_balance(harm.account)
      }
    }

    recovery.apply(edit database, rng.choice(moves) else break)
  }
}
