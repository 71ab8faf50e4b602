import ./samples { ana, beto, diego, update }

test "a transaction is finished once it has committed, and the stamps cover all its updates" {
  log: List<Record> = [update(2, ana, 40), update(1, beto, 25), :commit(2), :commit(1)]
  expect finished(samples.crashed(0, 500, 500, log)).is_empty()
  expect finished(samples.crashed(1, 540, 500, log)) == [2]
  expect finished(samples.crashed(2, 540, 525, log)) == [1, 2]

  half_written =
    samples.crashed(2, 540, 500, [update(1, diego, 25), update(1, ana, 40), :commit(1)])
  expect finished(half_written).is_empty()
}

test "winding a page back unfinishes only the transactions that it loses" {
  database = samples.crashed(2, 540, 500, [
    update(1, ana, 40),
    :image(0, [540, 500, 500]),
    update(2, beto, 25),
    :commit(1),
    :commit(2),
  ])
  expect still_finished(database, [1, 2]) == [1]
  expect still_finished(database, [2]).is_empty()
}

test "a torn commit or a rollback doesn't finish a transaction" {
  expect finished(each(samples.torn_commit(), samples.interrupted_rollback())).is_empty()
}

test "a torn page's stamp doesn't vouch for the updates after its image" {
  expect finished(samples.torn_page()).is_empty()

  var database =
    samples.crashed(2, 540, 500, [update(1, ana, 40), :image(0, [540, 500, 500]), :commit(1)])
  database.pages[0].bad_checksum = 1
  expect finished(database) == [1]
}
