import random
import ./recovery
import ./samples { ana, beto }
import ./workload { Recipe }

fn change(transaction: Transaction, account: Account, amount: i16) -> Event {
  :change(Change { transaction, account, amount })
}

fn crash(take events: List<Event>) -> disk.Database {
  disk.decode(History { opening: [[500; 3]; 3], events }.crash())
}

test "a rollback takes back the latest update first" {
  expect crash([change(1, ana, 40), change(1, beto, 25), :abort(1), :compensate(1), :flush(0)])
    == samples.interrupted_rollback()
}

test "a page that wasn't flushed keeps its old stamp and balances" {
  expect crash([change(1, ana, 40), change(2, beto, 25), :commit(2)]) == samples.buried_change()
}

test "a torn commit has only its first sector" {
  expect crash([change(1, ana, 40), :flush(0), :torn_commit(1)]) == samples.torn_commit()
}

test "a torn flush mixes old and new sectors" {
  page = crash([change(1, beto, 25), change(1, ana, 40), :torn_flush(0, 0b0011)]).pages[0]
  expect page.is_torn() and page.stamp == 2 and page.balances == [540, 500, 500]
}

test "a transaction that changed nothing leaves no record" {
  expect crash([:commit(1), :abort(2), :compensate(2), :torn_commit(3)]).log.is_empty()
}

test "whatever is drawn, the bytes alone lead to the committed balances" (
  seed: u64,
  tears_page: Bool,
) {
  var rng = random.new(seed)
  recipe = Recipe { fates: copy workload.Fate.all[..], tears_page }
  for _ in 0..10 {
    history = workload.draw(edit rng, recipe)
    database = disk.decode(history.crash())
    for account in disk.accounts() {
      expect recovery.recovered_balance(database, account) == history.committed_balance(account)
      expect database.pages[account.page].balances[account.slot] > 0
      expect database.pages[account.page].stamp <= database.log.size
    }
  }
}
