// A fact-checker. An explanation may say only what facts.tests finds in the model's reading of the
// disk's bytes. refusal.tests checks the balances.
import random
import ./choice { Choice, Scale }
import ./disk { Database }
import ./disks { after_any_outage, owed_balances }
import ./explain
import ./facts { Facts, named, numbers_where }
import ./model { Model }
import ./recovery { Step }
import ./refusal
import ./safety
import ./session { Session }
import ./student { spaced_once }
import ./traps { Trap }

// These say nothing of the disk at hand.
const general_advice: List<Text> = [
  "Redo only what comes after a page's stamp.",
  "Redo a page's changes in order, and before you undo anything on it.",
  "A committed change has to stay.",
  "Only a change that's on its page can be taken off it.",
  "Never undo an update twice. If the page lacks that compensation, redo the compensation.",
  "A compensation is itself an undo. It may need a redo, but it's never undone.",
]

// These say that there's no way around the record.
const demands_for_a_redo: List<Text> = [
  "A committed change that's missing has to be redone.",
  "Nothing else will take that update back, so its compensation has to be redone.",
  "Recovery would then take back a change that was never made. So redo it, committed or not.",
]

fn is_true(plain: Model, lsn: Int, step: Step, sentence: Str) -> Bool {
  if general_advice.any(advice => advice == sentence) { return true }
  if demands_for_a_redo.any(demand => demand == sentence) { return not model.can_skip(plain, lsn) }

  facts = Facts(plain, lsn)
  if sentence == "Page {facts.page} can still reach the right balances without record {lsn}." {
    return model.can_skip(plain, lsn)
  }

  if sentence == "Redo it, or rebuild page {facts.page} from an image." {
    return not facts.images.is_empty() and model.can_skip(plain, lsn)
  }

  if sentence
      == "That page still needs a later redo or an undo, whose stamp would say that it holds record {lsn}." {
    return numbers_where(plain, row => row.kind is 'U' | 'R' and row.page == facts.row.page)
      .any(other => {
        other != lsn and (other > lsn or Facts(plain, other).is_loose())
      })
  }

  if step == :done and sentence.starts_with("First redo ") {
    first = if facts.is_on_page() { facts.lacking } else { facts.jumped(step) }
    return sentence == "First redo {named(first)}, which page {facts.page} still lacks."
  }

  page = if facts.is_torn { facts.about_a_torn_page() } else { facts.about_a_whole_page(step) }
  (facts.about_the_record() + page).any(truth => truth == sentence)
}

// The explanation of `done` may be about any record, but all of it has to be about the same one.
fn check_refusal(database: Database, plain: Model, step: Step) {
  explanation = refusal.explained(database, step)
  records = match step {
    :redo(lsn) | :skip(lsn) | :undo(lsn) => List.filled(1, Int(lsn))
    :done => numbers_where(plain, row => row.kind is 'U' | 'R' | 'I')
  }

  borne_out = records.filter(lsn => Facts(plain, lsn).bears_out(step, explanation.mistake))
  expect not borne_out.is_empty()
  untrue = borne_out.map(
    lsn => explanation.evidence.filter(sentence => not is_true(plain, lsn, step, sentence))
  )
  expect untrue.min_by(sentences => sentences.size) == List<Text>()
}

test "each mistake's name, and all that's said of it or of a safe skip, is true of the bytes" (
  seed: u64,
  scale: Scale,
) {
  set_time_limit(120s)
  choice = Choice { trap: each(Trap.all), seed, scale }
  owed = owed_balances(choice.history())
  var database = choice.crashed_disk(), rng = random.new(seed)
  if each(false, true) { database = after_any_outage(database, edit rng) }
  for _ in 0..6 {
    plain = model.read(database.encode(), owed)
    var steps: List<Step> = [:done], moves = List<Step>()
    for lsn in numbers_where(plain, row => row.kind is 'U' | 'R' | 'I') {
      steps.extend([:redo(lsn), :skip(lsn), :undo(lsn)])
    }

    for step in steps.filter(step => safety.applies(database, step)) {
      if not safety.is_safe(database, step) {
        check_refusal(database, plain, step)
      } else if step is :skip(lsn) {
        reason = explain.why_skip(database, lsn)
        expect is_true(plain, lsn, step, reason)
      } else if step != :done {
        moves.push(step)
      }
    }

    recovery.apply(edit database, rng.choice(moves) else break)
  }
}

// What could truly be announced as this disk's trap.
fn true_traps(plain: Model) -> List<Text> {
  changes = numbers_where(plain, row => row.kind is 'U' | 'R').map(lsn => Facts(plain, lsn))
  missing = changes.filter(change => not change.is_torn and not change.is_on_page())
  written = changes.filter(change => change.is_on_page())
  loose = changes.filter(change => change.is_loose())

  is_buried = missing.any(change => {
    change.is_loose() and missing.any(later => later.is_committed() and later.lsn > change.lsn)
  })

  has_torn_commit = loose.any(change => not change.torn_commits.is_empty())
  has_open_rollback = loose.any(change => not change.aborts.is_empty())
  has_torn_page = plain.pages.any(page => not page.is_whole)
  announcements: List<(Text, Bool)> = [
    ("a committed change never reached its page", missing.any(change => change.is_committed())),
    (
      "a committed change has already reached its page",
      written.any(change => change.is_committed()),
    ),
    ("a page holds a change that never committed", written.any(change => change.is_loose())),
    ("an uncommitted change is missing, and a committed one follows it", is_buried),
    ("the crash cut a commit record short", has_torn_commit),
    ("the crash came in the middle of a rollback", has_open_rollback),
    ("the crash came in the middle of writing a page", has_torn_page),
    (
      "a torn page, a torn commit and an interrupted rollback at once",
      has_torn_page and has_torn_commit and has_open_rollback,
    ),
  ]

  announcements.filter(((_, holds)) => holds).map(((words, _)) => words)
}

test "the trap that an exercise announces is true of its bytes, full or shrunken" (
  seed: u64,
  scale: Scale,
) {
  set_time_limit(120s)
  choice = Choice { trap: each(Trap.all), seed, scale }
  opening = spaced_once(Session(choice).opening())
  plain = model.read(choice.crashed_disk().encode(), [])
  expect true_traps(plain).any(words => opening.contains("The trap: {words}."))
}
