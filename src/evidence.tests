// A fact-checker. It lists what could truly be said of a record, from the model's reading of the
// disk's bytes, and an explanation may say nothing else. refusal.tests checks the balances.
import random
import ./choice { Choice, Scale }
import ./disk { Database }
import ./disks { after_any_outage, owed_balances }
import ./explain
import ./mistakes { Mistake }
import ./model { Model, Row }
import ./recovery { Step }
import ./refusal
import ./safety
import ./session { Session }
import ./skips { can_skip_too_much_in }
import ./student { disk_on_show, spaced_once }
import ./traps { Trap }
import ./tutor

const owners: List<Text> = [
  "Ana", "Beto", "Camila", "Diego", "Elena", "Felipe", "Gloria", "Hugo", "Irene",
]

// What the bytes say about one record that has a page. The lists hold records' numbers.
data Facts {
  lsn: Int,
  row: Row,
  page: Text,
  stamp: Int,
  is_torn: Bool,
  commits: List<Int>,
  aborts: List<Int>,
  torn_commits: List<Int>,
  compensations: List<Int>,
  images: List<Int>,
  lacking: List<Int>,
  log_size: Int,
}

fn numbers_where(plain: Model, matches: fn(Row) -> Bool) -> List<Int> {
  List.filled_by(plain.log.size, index => index + 1).filter(lsn => matches(plain.log[lsn - 1]))
}

fn Facts.new(plain: Model, lsn: Int) -> Facts {
  row = plain.log[lsn - 1]
  stamp = plain.pages[row.page].stamp
  Facts {
    lsn,
    row,
    page: "{Char(u8(65 + row.page))}",
    stamp,
    is_torn: not plain.pages[row.page].is_whole,
    commits: numbers_where(
      plain,
      other => other.kind == 'C' and other.transaction == row.transaction,
    ),
    aborts: numbers_where(
      plain,
      other => other.kind == 'A' and other.transaction == row.transaction,
    ),
    // A torn compensation names a page, and a torn commit doesn't.
    torn_commits: numbers_where(
      plain,
      other => other.kind == '?' and other.page < 0 and other.transaction == row.transaction,
    ),
    compensations: numbers_where(plain, other => other.kind == 'R' and other.numbers[1] == lsn),
    images: numbers_where(plain, other => other.kind == 'I' and other.page == row.page),
    lacking: numbers_where(plain, other => other.kind is 'U' | 'R' and other.page == row.page)
      .filter(other => other > stamp),
    log_size: plain.log.size,
  }
}

fn Facts.is_committed(self) -> Bool { @row.kind == 'U' and not @commits.is_empty() }

fn Facts.is_loose(self) -> Bool {
  @row.kind == 'U' and @commits.is_empty() and @compensations.is_empty()
}

fn Facts.is_on_page(self) -> Bool { not @is_torn and @lsn <= @stamp }

fn Facts.new_stamp(self, step: Step) -> Int {
  if step is :undo(_) { @log_size + 1 } else { @lsn }
}

fn Facts.jumped(self, step: Step) -> List<Int> {
  @lacking.filter(other => other < @new_stamp(step))
}

fn Facts.bears_out(self, step: Step, mistake: Mistake) -> Bool {
  is_left = step is :skip(_) | :done and not @is_on_page()
  is_kept = step == :done and @is_loose() and @is_on_page()
  match mistake {
    :lost_write => is_left and @is_committed()
    :lost_compensation => is_left and @row.kind == 'R'
    :skipped_history => is_left and @row.kind == 'U' and not @is_committed()
    :double_redo => step is :redo(_) and @is_on_page()
    :jumped_stamp => step is :redo(_) | :undo(_) and not @is_torn and not @jumped(step).is_empty()
    :undid_committed => step is :undo(_) and @is_committed()
    :undid_missing => step is :undo(_) and not @is_torn and not @is_on_page()
    :double_undo => step is :undo(_) and not @compensations.is_empty()
    :undid_compensation => step is :undo(_) and @row.kind == 'R'
    :left_uncommitted => is_kept and @aborts.is_empty() and @torn_commits.is_empty()
    :unfinished_rollback => is_kept and not @aborts.is_empty()
    :trusted_torn_commit => is_kept and not @torn_commits.is_empty()
    :trusted_torn_page => @is_torn
    :skipped_all => false  // No skips stand here. walk.tests checks those.
  }
}

fn Facts.about_the_record(self) -> List<Text> {
  if @row.kind == 'I' { return ["Record {@lsn} is an image of page {@page}."] }

  who = "T{@row.transaction}"
  kind: Text = if @row.kind == 'U' { "update" } else { "compensation for record {@row.numbers[1]}" }
  amount = "{if @row.numbers[0] > 0 { "+" } else { "" }}{@row.numbers[0]}"
  var truths: List<Text> = [
    "Record {@lsn} is {who}'s {kind}: {owners[3 * @row.page + @row.slot]} {amount}, on page {@page}.",
  ]
  truths.append(@commits.map(at => "{who} committed in record {at}."))
  truths.append(
    @aborts.map(at => "{who} aborted in record {at}, but an abort only starts a rollback.")
  )
  truths.append(@compensations.map(at => "Record {at} is already its compensation."))
  if @commits.is_empty() {
    truths.push("{who} has no commit record.")
    truths.append(
      @torn_commits.map(
        at => "Record {at} looks like {who}'s commit, but its checksum is bad, so {who} never committed."
      )
    )
  }

  if @is_loose() {
    truths.push("No compensation names record {@lsn}, so it still has to be undone.")
  }

  truths
}

fn Facts.about_a_torn_page(self) -> List<Text> {
  image = @images.last() else panic("a torn page has an image")
  [
    "Page {@page}'s checksum is bad, so it's part old and part new, and its stamp of {@stamp} proves nothing.",
    "Writing to it would give it a fresh checksum, and hide the damage.",
    "Redo its image, record {image}, and then the changes to page {@page} after that.",
    if image > @lsn {
      "Page {@page} has a later image, in record {image}."
    } else {
      "Page {@page} is torn, and no image of it comes after record {@lsn}."
    },
  ]
}

fn named(records: [Int]) -> Text {
  "{if records.size == 1 { "record" } else { "records" }} {records.map(lsn => "{lsn}").join(", ")}"
}

fn Facts.about_a_whole_page(self, step: Step) -> List<Text> {
  stamped = "Page {@page} is stamped {@stamp}, so it"
  var truths: List<Text> = [
    "{stamped} {if @is_on_page() { "holds" } else { "doesn't hold" }} record {@lsn}.",
    "{stamped} still lacks {named(@jumped(step))}.",
    "This step would stamp it {@new_stamp(step)}, which says that it has every change up to there.",
  ]
  if @row.kind == 'I' {
    truths.push("Page {@page} is whole, so it can do without this image.")
  }

  truths
}

// These say nothing of the disk at hand.
const general_advice: List<Text> = [
  "Redo only what comes after a page's stamp.",
  "Redo a page's changes in order, and before you undo anything on it.",
  "A committed change has to stay.",
  "Only a change that's on its page can be taken off it.",
  "Never undo an update twice. If the page lacks that compensation, redo the compensation.",
  "A compensation is itself an undo. It may need a redo, but it's never undone.",
]

// These say that there's no way around the record.
const demands_for_a_redo: List<Text> = [
  "A committed change that's missing has to be redone.",
  "Nothing else will take that update back, so its compensation has to be redone.",
  "Recovery would then take back a change that was never made. So redo it, committed or not.",
]

fn is_true(plain: Model, lsn: Int, step: Step, sentence: Str) -> Bool {
  if general_advice.any(advice => advice == sentence) { return true }
  if demands_for_a_redo.any(demand => demand == sentence) { return not model.can_skip(plain, lsn) }

  facts = Facts(plain, lsn)
  if sentence == "Page {facts.page} can still reach the right balances without record {lsn}." {
    return model.can_skip(plain, lsn)
  }

  if sentence == "Redo it, or rebuild page {facts.page} from an image." {
    return not facts.images.is_empty() and model.can_skip(plain, lsn)
  }

  if sentence
      == "That page still needs a later redo or an undo, whose stamp would say that it holds record {lsn}." {
    return numbers_where(plain, row => row.kind is 'U' | 'R' and row.page == facts.row.page)
      .any(other => {
        other != lsn and (other > lsn or Facts(plain, other).is_loose())
      })
  }

  if step == :done and sentence.starts_with("First redo ") {
    first = if facts.is_on_page() { facts.lacking } else { facts.jumped(step) }
    return sentence == "First redo {named(first)}, which page {facts.page} still lacks."
  }

  page = if facts.is_torn { facts.about_a_torn_page() } else { facts.about_a_whole_page(step) }
  (facts.about_the_record() + page).any(truth => truth == sentence)
}

// The explanation of `done` may be about any record, but all of it has to be about the same one.
fn check_refusal(database: Database, plain: Model, step: Step) {
  explanation = refusal.explained(database, step)
  records = match step {
    :redo(lsn) | :skip(lsn) | :undo(lsn) => List.filled(1, Int(lsn))
    :done => numbers_where(plain, row => row.kind is 'U' | 'R' | 'I')
  }

  borne_out = records.filter(lsn => Facts(plain, lsn).bears_out(step, explanation.mistake))
  expect not borne_out.is_empty()
  untrue = borne_out.map(
    lsn => explanation.evidence.filter(sentence => not is_true(plain, lsn, step, sentence))
  )
  expect untrue.min_by(sentences => sentences.size) == List<Text>()
}

test "each mistake's name, and all that's said of it or of a safe skip, is true of the bytes" (
  seed: u64,
  scale: Scale,
) {
  set_time_limit(120s)
  choice = Choice { trap: each(Trap.all), seed, scale }
  owed = owed_balances(choice.history())
  var database = choice.crashed_disk(), rng = random.new(seed)
  if each(false, true) { database = after_any_outage(database, edit rng) }
  for _ in 0..6 {
    plain = model.read(database.encode(), owed)
    var steps: List<Step> = [:done], moves = List<Step>()
    for lsn in numbers_where(plain, row => row.kind is 'U' | 'R' | 'I') {
      steps.extend([:redo(lsn), :skip(lsn), :undo(lsn)])
    }

    for step in steps.filter(step => safety.applies(database, step)) {
      if not safety.is_safe(database, step) {
        check_refusal(database, plain, step)
      } else if step is :skip(lsn) {
        reason = explain.why_skip(database, lsn)
        expect is_true(plain, lsn, step, reason)
      } else if step != :done {
        moves.push(step)
      }
    }

    recovery.apply(edit database, rng.choice(moves) else break)
  }
}

// What could truly be announced as this disk's trap.
fn true_traps(plain: Model) -> List<Text> {
  changes = numbers_where(plain, row => row.kind is 'U' | 'R').map(lsn => Facts(plain, lsn))
  missing = changes.filter(change => not change.is_torn and not change.is_on_page())
  written = changes.filter(change => change.is_on_page())
  loose = changes.filter(change => change.is_loose())

  is_buried = missing.any(change => {
    change.is_loose() and missing.any(later => later.is_committed() and later.lsn > change.lsn)
  })

  has_torn_commit = loose.any(change => not change.torn_commits.is_empty())
  has_open_rollback = loose.any(change => not change.aborts.is_empty())
  has_torn_page = plain.pages.any(page => not page.is_whole)
  announcements: List<(Text, Bool)> = [
    ("a committed change never reached its page", missing.any(change => change.is_committed())),
    (
      "a committed change has already reached its page",
      written.any(change => change.is_committed()),
    ),
    ("a page holds a change that never committed", written.any(change => change.is_loose())),
    ("an uncommitted change is missing, and a committed one follows it", is_buried),
    ("the crash cut a commit record short", has_torn_commit),
    ("the crash came in the middle of a rollback", has_open_rollback),
    ("the crash came in the middle of writing a page", has_torn_page),
    (
      "a torn page, a torn commit and an interrupted rollback at once",
      has_torn_page and has_torn_commit and has_open_rollback,
    ),
  ]

  announcements.filter(((_, holds)) => holds).map(((words, _)) => words)
}

test "the trap that an exercise announces is true of its bytes, full or shrunken" (
  seed: u64,
  scale: Scale,
) {
  set_time_limit(120s)
  choice = Choice { trap: each(Trap.all), seed, scale }
  opening = spaced_once(Session(choice).opening())
  plain = model.read(choice.crashed_disk().encode(), [])
  expect true_traps(plain).any(words => opening.contains("The trap: {words}."))
}

// `done` makes a mistake for each record that leaves a whole page wrong, though it names just one.
fn would_done_make(plain: Model, mistake: Mistake) -> Bool {
  numbers_where(plain, row => row.kind is 'U' | 'R').any(lsn => {
    facts = Facts(plain, lsn)
    is_update_on_page = facts.row.kind == 'R' and facts.row.numbers[1] <= facts.stamp
    not facts.is_torn
      and (facts.is_on_page() or facts.is_committed() or is_update_on_page)
      and facts.bears_out(:done, mistake)
  })
}

// Room as NOTES.md defines it. Before each of the book's steps, a student tries every step that
// they haven't taken, on every record that the crash left.
fn has_room(take sitting: Session, mistake: Mistake) -> Bool {
  var database = disk_on_show(edit sitting)
  if mistake == :skipped_all { return can_skip_too_much_in(sitting, database) }

  var untried: List<Step> = [:done]
  for lsn in 1..=database.log.size { untried.extend([:redo(lsn), :skip(lsn), :undo(lsn)]) }
  for next in recovery.textbook_steps(database) + [Step.done] {
    if would_done_make(model.read(database.encode(), []), mistake) { return true }
    for step in untried {
      var student = copy sitting
      if student.respond("{step}").starts_with("UNSAFE: {step} {mistake.title}.") { return true }
    }

    untried.retain(step => step != next)
    _ = sitting.respond("{next}")
    recovery.apply(edit database, next)
  }

  false
}

test "an exercise says that it couldn't keep a mistake exactly when it has no room for it" (
  seed: u64,
  scale: Scale,
) {
  set_time_limit(120s)
  choice = Choice { trap: each(Trap.all), seed, scale }
  opening = Session(choice).opening()
  if scale is :small(some(mistake)) and not has_room(Session(choice), mistake) {
    name = mistake.name.replace("_", "-")
    expect opening.lines()[1] == "This exercise has the trap, but I couldn't keep {name} in it."
  } else {
    expect not opening.contains("couldn't keep")
  }
}

// The sitting just after the outage, for a student who follows the worked solution, if it comes.
fn after_the_outage(choice: Choice) -> Session? {
  var sitting = Session(choice)
  for advice in tutor.worked_solution(choice.crashed_disk()) {
    if sitting.respond("{advice.step}").contains("the power failed") { return sitting }
  }

  none
}

test "with an outage, a mistake is also kept if there's room for it on the disk that's left" (
  trap: Trap,
  seed: u64,
  mistake: Mistake,
) {
  set_time_limit(120s)
  choice = Choice { trap, seed, scale: :small(mistake) }
  had_room = has_room(Session(choice), mistake)
  for number in 1..=99 {
    interrupted = Choice { ..choice, outage: number }
    is_kept = not Session(interrupted).opening().contains("couldn't keep")
    sitting = after_the_outage(interrupted) else {
      expect is_kept == had_room
      break
    }

    expect is_kept == (had_room or has_room(sitting, mistake))
  }
}
