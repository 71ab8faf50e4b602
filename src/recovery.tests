import ./samples { ana, beto, crashed, diego, update }

// Takes the textbook's steps, and returns them with what Ana and Beto then have.
fn recover(take database: Database) -> Text {
  predicted =
    [ana, beto].map(account => recovered_balance(database, account) else panic("no image"))
  steps = textbook_steps(database)
  for step in steps { apply(edit database, step) }

  balances = database.pages[0].balances
  expect predicted == [Int(balances[0]), Int(balances[1])]
  expect textbook_steps(database).is_empty()
  "{steps.map(step => "{step}").join(", ")}: {balances[0]} {balances[1]}"
}

test "redo starts after each page's own stamp" {
  log: List<Record> = [update(1, diego, 10), update(1, ana, 40), update(1, beto, 25), :commit(1)]
  expect recover(crashed(2, 540, 500, log)) == "redo 1, redo 3: 540 525"
}

test "an uncommitted change is redone, and then undone" {
  expect recover(samples.buried_change()) == "redo 1, redo 2, undo 1: 500 525"
}

test "a rollback goes on from where it stopped" {
  expect recover(samples.interrupted_rollback()) == "undo 1: 500 500"
}

test "a torn commit commits nothing" { expect recover(samples.torn_commit()) == "undo 1: 500 500" }

test "a torn page is rebuilt from its latest image" {
  var database = samples.torn_page()
  expect recover(database) == "redo 1, redo 2, redo 3: 540 525"

  database.log.push(:image(0, [540, 525, 500]))
  expect recover(database) == "redo 5: 540 525"
}

test "a torn page with no image is lost" {
  var database = crashed(0, 500, 500, [])
  database.pages[0].bad_checksum = 1
  expect recovered_balance(database, ana) is none and recovered_balance(database, diego) == 500
}
