// Sittings with `--trim`. These tests go by what's typed and what's printed.
import random
import ./choice { Choice }
import ./outage { WriteNumber }
import ./session { Session }
import ./student { enter, hinted_step, model_on_show, random_step, spaced_once }
import ./traps { Trap }

fn trimmed(trap: Trap, seed: u64, fails_in: WriteNumber? = none) -> Session {
  Session(Choice { trap, seed, scale: :trimmed, outage: fails_in })
}

fn row_number(line: Str) -> Int? {
  if line.words().get(1) is some("ok" | "BAD") { (try line.words().first()).to_int() } else { none }
}

fn is_in_log_table(line: Str) -> Bool {
  line.contains("#  checksum") or row_number(line) is not none or line.starts_with("Left out")
}

fn log_table(screen: Str) -> List<Text> {
  screen.lines().filter(line => is_in_log_table(line)).map(line => "{line}")
}

fn row_numbers(screen: Str) -> List<Int> { screen.lines().filter_map(line => row_number(line)) }

test "a transaction that the student finishes stays in the table" {
  var sitting = trimmed(:uncommitted, 1)
  expect sitting.opening().contains("  7  ok        T3   commit\nLeft out as finished: T2.\n\nType")
  enter(edit sitting, ["redo 4", "undo 3", "undo 1"])
  expect log_table(sitting.respond("show")) == [
    "   #  checksum  txn  record        page  contents",
    "   1  ok        T1   update        A     Camila +40            <- undone",
    "   3  ok        T1   update        A     Ana +80               <- undone",
    "   4  ok        T3   update        C     Gloria +40            <- redone",
    "   6  ok        T3   update        A     Ana -40",
    "   7  ok        T3   commit",
    "   9  ok        T1   compensation  A     Ana -80, undoes 3",
    "  10  ok        T1   compensation  A     Camila -40, undoes 1",
    "Left out as finished: T2.",
  ]

  _ = sitting.respond("done")
  expect sitting.is_clean_pass() and sitting.closing() == "No mistakes.\n"
}

test "a record that's left out is still on the disk, and a step on it is judged" {
  var sitting = trimmed(:already_written, 10)
  opening = log_table(sitting.opening())
  expect opening == [
    "   #  checksum  txn  record  page  contents",
    "   5  ok        T3   update  A     Ana -40",
    "   9  ok        T3   update  C     Irene +160",
    "  10  ok        T3   update  C     Hugo +40",
    "  11  ok        T3   commit",
    "Left out as finished: T1, T2.",
  ]

  expect sitting.respond("skip 2") == "Safe. Page C is stamped 3, so it holds record 2.\n"
  expect sitting.respond("bytes 1").contains("  0066  00 28        amount +40\n")
  expect sitting.respond("redo 1").lines().first_items(2) == [
    "UNSAFE: redo 1 applies a change twice.",
    "  - Record 1 is T1's update: Gloria +40, on page C.",
  ]

  expect log_table(sitting.respond("show")) == opening
  expect sitting.closing().ends_with("  recover play already-written 10 --keep double-redo\n")
}

test "with nothing to leave out, there's no line under the table" {
  sitting = trimmed(:lost_write, 7)
  expect sitting.opening().replace(" --trim", "")
    == Session(Choice { trap: :lost_write, seed: 7 }).opening()
  expect sitting.closing() == "Not finished. To start again:\n  recover play lost-write 7 --trim\n"
}

test "the table after an outage is trimmed too" {
  var sitting = trimmed(:torn_commit, 1, 3)
  enter(edit sitting, ["redo 6", "redo 7"])
  reply = sitting.respond("undo 7")
  expect row_numbers(reply) == [2, 3, 6, 7, 8, 9, 10]
  expect reply.ends_with("Elena +160, undoes 0\nLeft out as finished: T1.\n")
  expect sitting.respond("hint").starts_with("Try undo 7. Record 9 looks like T3's commit,")
}

test "shrink drops --trim" {
  var sitting = trimmed(:uncommitted, 3)
  expect row_numbers(sitting.opening()) == [1, 4, 6, 7, 8, 9, 10]
  _ = sitting.respond("done")
  expect sitting.respond("shrink").contains("\nExercise uncommitted 3 --keep left-uncommitted\n")
  expect sitting.closing().ends_with("  recover play uncommitted 3 --keep left-uncommitted\n")

  // This one shrinks to a single transaction, which is finished.
  sitting = trimmed(:already_written, 10)
  reply = sitting.respond("shrink")
  expect row_numbers(reply) == [1, 2] and not reply.contains("Left out")
  _ = sitting.respond("done")
  expect sitting.closing().ends_with("the full exercise:\n  recover play already-written 10\n")
}

test "an update that a torn page needs is shown, though the page's stamp covers it" {
  opening = trimmed(:torn_page, 7).opening()
  expect opening.contains("  B     BAD       12") and row_numbers(opening).has(12)
}

test "winding a page back shows the transaction that it loses, which then stays" {
  var sitting = trimmed(:torn_page, 16)
  expect row_numbers(sitting.opening()) == [1, 2, 4, 5, 7, 9, 10, 11, 12, 13, 14]
  expect sitting.respond("redo 11") == "Safe. Page B now matches its image, and is stamped 11.\n"

  reply = sitting.respond("redo 1")
  expect reply.starts_with("Safe. Page A now matches its image, and is stamped 1.\n   #  checksum")
  expect row_numbers(reply).size == 14 and not reply.contains("Left out")

  expect log_table(sitting.respond("redo 6")).is_empty()
  expect row_numbers(sitting.respond("show")) == row_numbers(reply)
}

test "an outage that tears a page shows the transaction that it now needs" {
  var sitting = trimmed(:torn_page, 14, 1)
  expect sitting.opening().contains("\nLeft out as finished: T1.\n")
  reply = sitting.respond("redo 8")
  expect reply.contains("  A     BAD       4") and not reply.contains("Left out")
  expect row_numbers(reply).size == 14
}

// It's the untrimmed reply, less the rows of those transactions, and with a line that names them.
fn check_reply(reply: Str, untrimmed: Str, left_out: [Int]) {
  expect reply.replace(" --trim", "").lines().filter(line => not is_in_log_table(line))
    == untrimmed.lines().filter(line => not is_in_log_table(line))

  names = left_out.map(transaction => "T{transaction}")
  var expected = log_table(untrimmed).filter(row => not names.any(name => row.contains(" {name} ")))
  if not expected.is_empty() and not names.is_empty() {
    expected.push("Left out as finished: {names.join(", ")}.")
  }

  expect log_table(reply).map(row => spaced_once(row)) == expected.map(row => spaced_once(row))
}

// Types the same random lines with and without `--trim`. Returns whether any row came back.
fn play_side_by_side(trap: Trap, seed: u64, fails_in: WriteNumber?) -> Bool {
  var sitting = trimmed(trap, seed, fails_in), rng = random.new(seed), has_come_back = false
  var untrimmed = Session(Choice { trap, seed, outage: fails_in })
  var left_out = model_on_show(edit untrimmed).finished(), seen = row_numbers(sitting.opening())
  check_reply(sitting.opening(), untrimmed.opening(), left_out)

  var turn = 0
  while sitting.status == :playing {
    // The book never needs a row that the student wasn't shown, though they never type show.
    hint = sitting.respond("hint")
    expect hint == untrimmed.respond("hint")
    advice = hinted_step(hint)
    expect advice == "done" or seen.any(lsn => advice.ends_with(" {lsn}"))

    turn += 1
    guess = random_step(edit rng, 20)
    line: Text = if turn <= 60 { guess } else { advice }
    reply = sitting.respond(line)
    var expected = untrimmed.respond(line)
    if sitting.status == :playing {
      expect sitting.respond("bytes") == untrimmed.respond("bytes")
      finished = model_on_show(edit untrimmed).finished()
      if not left_out.all(transaction => finished.has(transaction)) {
        left_out.retain(transaction => finished.has(transaction))
        has_come_back = true
        if not expected.contains("the power failed") {
          expected.add(log_table(untrimmed.respond("show")).join("\n"))
        }
      }

      check_reply(sitting.respond("show"), untrimmed.respond("show"), left_out)
    }

    check_reply(reply, expected, left_out)
    seen.append(row_numbers(reply))
    if reply.strip_prefix("Safe. Logged compensation ") is some(rest) {
      seen.push(rest.cut('.').0.to_int() else panic("the reply gives its number"))
    }
  }

  check_reply(sitting.closing(), untrimmed.closing(), left_out)
  expect sitting.is_clean_pass() == untrimmed.is_clean_pass()
  has_come_back
}

test "--trim leaves out the model's finished transactions, and changes nothing else" (seed: u64) {
  set_time_limit(120s)
  _ = play_side_by_side(each(Trap.all), seed, WriteNumber.of(Int(seed % 8)))
}

// A row comes back in too few exercises to leave it to chance.
test "that holds when rows come back too" {
  set_time_limit(120s)
  (trap, fails_in) = (each(Trap.torn_page, Trap.perfect_storm), WriteNumber.of(each(0, 1, 3)))
  var comebacks = 0
  for seed in 0..40 {
    if play_side_by_side(trap, u64(seed), fails_in) { comebacks += 1 }
  }

  expect comebacks > 0
}
