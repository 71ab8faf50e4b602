import ./samples {
  ana, beto, buried_change, crashed, interrupted_rollback, torn_commit, torn_page, update,
}

fn named(database: Database, step: Step) -> List<(Mistake, Lsn)> {
  expect not safety.is_safe(database, step)
  faults(database, step).map(fault => (fault.mistake, fault.lsn))
}

// T1 is open and on the page. T2 committed, and isn't.
fn stolen_page() -> Database {
  crashed(1, 540, 500, [update(1, ana, 40), update(2, beto, 25), :commit(2)])
}

fn unwritten_compensation() -> Database { crashed(2, 540, 525, interrupted_rollback().log) }

test "an unsafe redo is named" {
  expect named(stolen_page(), :redo(1)) == [(:double_redo, 1)]
  expect named(buried_change(), :redo(2)) == [(:jumped_stamp, 2)]
  expect named(torn_page(), :redo(3)) == [(:trusted_torn_page, 3)]
}

test "an unsafe skip is named" {
  expect named(stolen_page(), :skip(2)) == [(:lost_write, 2)]
  expect named(buried_change(), :skip(1)) == [(:skipped_history, 1)]
  expect named(unwritten_compensation(), :skip(4)) == [(:lost_compensation, 4)]
  expect named(torn_page(), :skip(2)) == [(:trusted_torn_page, 2)]
}

test "an unsafe undo is named" {
  expect named(stolen_page(), :undo(2)) == [(:undid_committed, 2)]
  expect named(stolen_page(), :undo(1)) == [(:jumped_stamp, 1)]
  expect named(buried_change(), :undo(1)) == [(:undid_missing, 1)]
  expect named(interrupted_rollback(), :undo(2)) == [(:double_undo, 2)]
  expect named(interrupted_rollback(), :undo(4)) == [(:undid_compensation, 4)]
}

test "an early done names all that's left, and nothing else" {
  expect named(stolen_page(), :done) == [(:left_uncommitted, 1), (:lost_write, 2)]
  expect named(buried_change(), :done) == [(:lost_write, 2)]
  expect named(unwritten_compensation(), :done)
    == [(:unfinished_rollback, 1), (:lost_compensation, 4)]
  expect named(torn_commit(), :done) == [(:trusted_torn_commit, 1)]
  expect named(torn_page(), :done) == [(:trusted_torn_page, 1)]
}

fn invited(database: Database) -> List<Mistake> {
  Mistake.all.filter(mistake => invites(database, mistake))
}

test "a disk invites only the mistakes that its own records allow" {
  expect invited(crashed(0, 500, 500, [update(1, ana, 40), :commit(1)]))
    == [:lost_write, :undid_committed]
  expect invited(torn_commit()) == [:double_redo, :trusted_torn_commit]
  expect invited(interrupted_rollback())
    == [:double_redo, :double_undo, :undid_compensation, :unfinished_rollback]
}

test "skipping too much is invited where a page has two ways to recover, at once or after a redo" {
  image = Record.image(0, [540, 525, 500])
  committed = crashed(1, 540, 500, [update(1, ana, 40), update(1, beto, 25), image, :commit(1)])
  expect invites(committed, :skipped_all)

  // This page is right as it is, and only needs record 2 or 3 once record 1 has been redone.
  open = crashed(0, 500, 500, [update(1, ana, 40), update(1, beto, 25), image])
  expect invites(open, :skipped_all)
  expect not invites(torn_page(), :skipped_all)
}
