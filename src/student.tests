// Helpers for tests that type at a sitting and read its screen. This file has no tests of its own.
import codec
import random { Rng }
import ./choice { Choice }
import ./disk { Database }
import ./model { Model }
import ./session { Session }

pub const power_failed =
  "Safe, but the power failed during that step. This is what the disk holds now."

// A new sitting, after `enter` has typed these lines.
pub fn after(choice: Choice, lines: [Str]) -> Session {
  var sitting = Session(choice)
  enter(edit sitting, lines)
  sitting
}

// Types each line. A step has to be accepted, unless its comment says what else becomes of it, as
// in "redo 4 # unsafe" or "undo 1 # outage".
pub fn enter(edit sitting: Session, lines: [Str]) {
  for line in lines {
    expected: Str = match line {
      _ if line.ends_with("# unsafe") => "UNSAFE: "
      _ if line.ends_with("# outage") => power_failed
      "done" => "Recovered. "
      "hint" => "Try "
      "quit" => ""
      else => "Safe. "
    }

    expect sitting.respond(line).starts_with(expected)
  }
}

// A redo, a skip or an undo of any record up to `last`, which the log may not have.
pub fn random_step(edit rng: Rng, last: Int) -> Text {
  "{["redo", "skip", "undo"][rng.below(3)]} {1 + rng.below(last)}"
}

// The same words, on one line.
pub fn spaced_once(reply: Str) -> Text { reply.words().list().join(" ") }

pub fn hinted_step(hint: Str) -> Text { hint.trim_prefix("Try ").cut('.').0 }

// Reads the disk back from the sitting's hex dump.
pub fn disk_on_show(edit sitting: Session) -> Database {
  var bytes = List<u8>()
  for line in sitting.respond("bytes").lines() {
    bytes.append(codec.from_hex(line.words().list()[1..17].join("")) else panic("it's in hex"))
  }

  disk.decode(bytes)
}

// The model of that disk, which doesn't know what anyone is owed.
pub fn model_on_show(edit sitting: Session) -> Model {
  model.read(disk_on_show(edit sitting).encode(), [])
}
