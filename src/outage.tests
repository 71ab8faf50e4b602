import codec
import random
import ./choice { Choice, Scale }
import ./disks { owed_balances, safe_writing_steps }
import ./model
import ./samples { ana, crashed, update }
import ./traps { Trap }

test write_cut_short {
  none, 0, :redo(1) => none
  1, 0, :redo(1)    => :redo_page
  1, 0, :skip(1)    => none
  1, 0, :done       => none
  2, 0, :redo(1)    => none
  8, 7, :undo(1)    => :compensation
  8, 6, :undo(1)    => :undo_page
  8, 5, :undo(1)    => none
  8, 8, :undo(1)    => none
}

test "a compensation keeps its first 8 bytes, and its page isn't written" {
  before = samples.torn_commit()
  left = disk_left(before, :undo(1), :compensation)
  expect codec.hex(left.encode()) == codec.hex(before.encode()) + "000352014100ffd80000000000000000"
  expect disk.decode(left.encode()) == left
}

test "a page with no image is left as it was" {
  expect disk_left(samples.buried_change(), :redo(1), :redo_page) == samples.buried_change()

  before = crashed(2, 540, 500, [:image(1, [500, 500, 500]), update(1, ana, 40)])
  left = disk_left(before, :undo(2), :undo_page)
  expect left.pages == before.pages
  expect left.log == before.log + [samples.compensation(1, ana, -40, 2)]
}

fn with_an_image() -> Database {
  crashed(1, 500, 500, [:image(0, [500, 500, 500]), update(1, ana, 40), :commit(1)])
}

test "a page with an image gets its new balances under its old stamp and checksum" {
  left = disk_left(with_an_image(), :redo(2), :redo_page)
  expect left.pages[0].is_torn() and left.pages[0].balances == [540, 500, 500]
  expect left.encode()[..8] == with_an_image().encode()[..8]
}

test "such a page is whole if its old checksum fits the new balances" {
  expect disk_left(with_an_image(), :redo(1), :redo_page) == with_an_image()

  torn = disk_left(with_an_image(), :redo(2), :redo_page)
  expect disk_left(torn, :redo(1), :redo_page) == with_an_image()
}

test "an outage in any write of any safe step leaves the model's disk, and loses nothing" (
  seed: u64,
  scale: Scale,
) {
  set_time_limit(120s)
  choice = Choice { trap: each(Trap.all), seed, scale }
  owed = owed_balances(choice.history())
  var database = choice.crashed_disk(), rng = random.new(seed)
  for _ in 0..12 {
    steps = safe_writing_steps(database)
    for step in steps {
      :redo(lsn) | :undo(lsn) = step else panic("the step writes")
      for write in writes_of(step) {
        var plain = model.read(database.encode(), owed)
        match write {
          :redo_page => plain.cut_redo(lsn)
          :compensation => plain.cut_compensation(lsn)
          :undo_page => plain.cut_undo_page(lsn)
        }

        left = disk_left(database, step, write)
        expect model.read(left.encode(), owed) == plain and model.survives_a_crash(plain)
        expect disk.decode(left.encode()) == left
      }
    }

    recovery.apply(edit database, rng.choice(steps) else break)
  }
}
