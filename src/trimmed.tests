// Sittings with `--trim`. These tests go by what's typed and what's printed.
import ./choice { Choice }
import ./outage { WriteNumber }
import ./session { Session }
import ./traps { Trap }

fn trimmed(trap: Trap, seed: u64, fails_in: WriteNumber? = none) -> Session {
  Session(Choice { trap, seed, scale: :trimmed, outage: fails_in })
}

fn row_number(line: Str) -> Int? {
  if line.words().get(1) is some("ok" | "BAD") { (try line.words().first()).to_int() } else { none }
}

fn is_in_log_table(line: Str) -> Bool {
  line.contains("#  checksum") or row_number(line) is not none or line.starts_with("Left out")
}

fn log_table(screen: Str) -> List<Text> {
  screen.lines().filter(line => is_in_log_table(line)).map(line => "{line}")
}

fn row_numbers(screen: Str) -> List<Int> { screen.lines().filter_map(line => row_number(line)) }

test "a transaction that the student finishes stays in the table" {
  var sitting = trimmed(:uncommitted, 1)
  expect sitting.opening().contains("  7  ok        T3   commit\nLeft out as finished: T2.\n\nType")
  for line in ["redo 4", "undo 3", "undo 1"] { _ = sitting.respond(line) }
  expect log_table(sitting.respond("show")) == [
    "   #  checksum  txn  record        page  contents",
    "   1  ok        T1   update        A     Camila +40            <- undone",
    "   3  ok        T1   update        A     Ana +80               <- undone",
    "   4  ok        T3   update        C     Gloria +40            <- redone",
    "   6  ok        T3   update        A     Ana -40",
    "   7  ok        T3   commit",
    "   9  ok        T1   compensation  A     Ana -80, undoes 3",
    "  10  ok        T1   compensation  A     Camila -40, undoes 1",
    "Left out as finished: T2.",
  ]

  _ = sitting.respond("done")
  expect sitting.is_clean_pass() and sitting.closing() == "No mistakes.\n"
}

test "a record that's left out is still on the disk, and a step on it is judged" {
  var sitting = trimmed(:already_written, 10)
  opening = log_table(sitting.opening())
  expect opening == [
    "   #  checksum  txn  record  page  contents",
    "   5  ok        T3   update  A     Ana -40",
    "   9  ok        T3   update  C     Irene +160",
    "  10  ok        T3   update  C     Hugo +40",
    "  11  ok        T3   commit",
    "Left out as finished: T1, T2.",
  ]

  expect sitting.respond("skip 2") == "Safe. Page C is stamped 3, so it holds record 2.\n"
  expect sitting.respond("bytes 1").contains("  0066  00 28        amount +40\n")
  expect sitting.respond("redo 1").lines().first_items(2) == [
    "UNSAFE: redo 1 applies a change twice.",
    "  - Record 1 is T1's update: Gloria +40, on page C.",
  ]

  expect log_table(sitting.respond("show")) == opening
  expect sitting.closing().ends_with("  recover play already-written 10 --keep double-redo\n")
}

test "with nothing to leave out, there's no line under the table" {
  sitting = trimmed(:lost_write, 7)
  expect sitting.opening().replace(" --trim", "")
    == Session(Choice { trap: :lost_write, seed: 7 }).opening()
  expect sitting.closing() == "Not finished. To start again:\n  recover play lost-write 7 --trim\n"
}

test "the table after an outage is trimmed too" {
  var sitting = trimmed(:torn_commit, 1, 3)
  for line in ["redo 6", "redo 7"] { _ = sitting.respond(line) }
  reply = sitting.respond("undo 7")
  expect row_numbers(reply) == [2, 3, 6, 7, 8, 9, 10]
  expect reply.ends_with("Elena +160, undoes 0\nLeft out as finished: T1.\n")
  expect sitting.respond("hint").starts_with("Try undo 7. Record 9 looks like T3's commit,")
}

test "shrink drops --trim" {
  var sitting = trimmed(:uncommitted, 3)
  expect row_numbers(sitting.opening()) == [1, 4, 6, 7, 8, 9, 10]
  _ = sitting.respond("done")
  expect sitting.respond("shrink").contains("\nExercise uncommitted 3 --keep left-uncommitted\n")
  expect sitting.closing().ends_with("  recover play uncommitted 3 --keep left-uncommitted\n")

  // This one shrinks to a single transaction, which is finished.
  sitting = trimmed(:already_written, 10)
  reply = sitting.respond("shrink")
  expect row_numbers(reply) == [1, 2] and not reply.contains("Left out")
  _ = sitting.respond("done")
  expect sitting.closing().ends_with("the full exercise:\n  recover play already-written 10\n")
}
