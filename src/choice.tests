import ./disks { crashed_model }
import ./model

// Nothing proves that an exercise has a record to spare, and `history` panics if it has none.
test "an exercise shrinks, whichever mistake it has to keep" (trap: Trap, seed: u64) {
  set_time_limit(120s)
  full = Choice { trap, seed }.crashed_disk()
  for mistake in Mistake.all {
    expect Choice { trap, seed, scale: :small(mistake) }.crashed_disk().log.size < full.log.size
  }
}

// The claims on wrongful undos leave out a change of zero, and all claims leave out an overflow.
test "an exercise has no change of zero, and no balance that's near a limit" (choice: Choice) {
  set_time_limit(120s)
  database = choice.crashed_disk()
  for account in disk.accounts() {
    amounts = database.log
      .filter_map(record => record.change())
      .filter(change => change.account == account)
      .map(change => Int(change.amount))
    expect not amounts.has(0) and amounts.sum(amount => amount.abs()) < 1000
    expect 0 < database.pages[account.page].balances[account.slot] < 2000
  }
}

test "no exercise starts with a step that would mend its torn page by luck" (
  seed: u64,
  scale: Scale,
) {
  set_time_limit(120s)
  history = Choice { trap: each(Trap.torn_page, Trap.perfect_storm), seed, scale }.history()
  plain = crashed_model(history)
  expect plain.pages.count(page => not page.is_whole) == 1
  for index, row in plain.log {
    if row.kind is 'U' | 'R' and not plain.pages[row.page].is_whole {
      expect model.safe_redo(plain, index + 1) is none and model.safe_undo(plain, index + 1) is none
    }
  }
}
