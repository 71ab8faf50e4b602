// A student who does what a refused `done` says. These tests go by what's typed and what's printed.
import random
import ./choice { Choice, Scale }
import ./model { Model }
import ./outage { WriteNumber }
import ./session { Session }
import ./student { enter, model_on_show, random_step, spaced_once }
import ./traps { Trap }

test "done says what has to be redone before the redo that it calls for" {
  var sitting = Session(Choice { trap: :torn_page, seed: 2 })
  _ = sitting.respond("redo 2")
  expect sitting.respond("done").lines()[3..7] == [
    "  - Page B is stamped 0, so it doesn't hold record 6.",
    "  - Redo it, or rebuild page B from an image.",
    "  - First redo record 4, which page B still lacks.",
    "  - As the page stands, Elena would end up with 550 instead of 630.",
  ]

  enter(edit sitting, ["redo 4", "redo 6"])
}

test "it does so before an undo too, and not before a step that's safe as it is" {
  var sitting = Session(Choice { trap: :uncommitted, seed: 2 })
  expect sitting.respond("done").lines()[4..6] == [
    "  - No compensation names record 1, so it still has to be undone.",
    "  - First redo record 8, which page A still lacks.",
  ]

  enter(edit sitting, ["redo 8", "undo 1"])
  expect sitting.respond("done").lines()[4..6] == [
    "  - A committed change that's missing has to be redone.",
    "  - As the page stands, Irene would end up with 780 instead of 820.",
  ]
}

test "several records to redo first are listed lowest first" {
  var sitting = Session(Choice { trap: :uncommitted, seed: 3, scale: :trimmed })
  expect sitting.respond("done").lines()[5]
    == "  - First redo records 6, 7, which page C still lacks."
}

// The list of numbers that follows these words, which is empty if they aren't in the reply.
fn numbers_after(reply: Str, words: Str) -> List<Int> {
  rest = reply.cut_text(words).1 else return []
  var numbers = List<Int>()
  for word in rest.words() { numbers.push(word.trim_suffix(",").to_int() else break) }
  numbers
}

fn redos(records: [Int]) -> List<Text> { records.map(lsn => "redo {lsn}") }

fn is_refused(take sitting: Session, line: Str) -> Bool {
  sitting.respond(line).starts_with("UNSAFE")
}

// The lines that a refusal of `done` tells the student to type.
fn steps_called_for(sitting: Session, plain: Model, refusal: Str) -> List<Text> {
  if numbers_after(refusal, "Redo its image, record") is [image] {
    return redos([image]) + redos(plain.changes_after(plain.log[image - 1].page, image))
  }

  [named] = numbers_after(refusal, "- Record") else panic("the refusal names a record")
  is_undo = refusal.contains("it still has to be undone")
  step = "{if is_undo { "undo" } else { "redo" }} {named}"
  first =
    numbers_after(refusal, "First redo record ") + numbers_after(refusal, "First redo records ")

  // Nobody is sent on a detour that they don't need.
  page = plain.log[named - 1].page
  lacking = plain.changes_after(page, plain.pages[page].stamp).filter(lsn => is_undo or lsn < named)
  expect first == if is_refused(sitting, step) { lacking } else { [] }
  redos(first) + [step]
}

fn obey_until_recovered(take sitting: Session) {
  loop {
    reply = spaced_once(sitting.respond("done"))
    if reply.starts_with("Recovered.") { return }

    plain = model_on_show(edit sitting)
    for line in steps_called_for(sitting, plain, reply) {
      verdict = sitting.respond(line)
      expect verdict.starts_with("Safe")
      if verdict.contains("the power failed") { break }
    }
  }
}

test "from anywhere, a student who obeys each refused done finishes with no other step refused" (
  seed: u64,
  scale: Scale,
) {
  set_time_limit(120s)
  var rng = random.new(seed)
  var sitting =
    Session(Choice { trap: each(Trap.all), seed, scale, outage: WriteNumber.of(rng.below(8)) })
  for _ in 0..4 {
    obey_until_recovered(sitting)
    for _ in 0..25 { _ = sitting.respond(random_step(edit rng, 20)) }
  }
}
