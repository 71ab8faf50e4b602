// Skips add up over a sitting. These tests go by what's typed and what's printed, and nothing else.
import random { Rng }
import ./choice { Choice }
import ./disk { Database }
import ./disks { crashed_model }
import ./exercise
import ./model { Model }
import ./outage { WriteNumber }
import ./recovery
import ./session { Session }
import ./student { after, enter, spaced_once }
import ./traps { Trap }

test "skipping a committed change and then the image that has it is stopped at the image" {
  var sitting = after(Choice { trap: :torn_page, seed: 7 }, ["skip 5"])
  expect sitting.respond("skip 7").lines() == [
    "UNSAFE: skip 7 leaves its page no way to recover.",
    "  - Record 7 is an image of page C.",
    "  - Page C needs a redo of at least one of records 5, 7, and this would skip",
    "    them all.",
    "  - As the page stands, Gloria would end up with 790 instead of 765.",
    "The disk is unchanged. Try another step, or type shrink for a smaller exercise.",
  ]

  expect sitting.closing().lines() == [
    "Not finished, with 1 unsafe step. The first was step 2, skip 7, which leaves",
    "its page no way to recover.",
    "To try a smaller one with the same trap:",
    "  recover play torn-page 7 --keep skipped-all",
  ]
}

test "in the other order it's stopped at the change, and a harmless skip isn't blamed" {
  var sitting = after(Choice { trap: :torn_page, seed: 7 }, ["skip 7", "skip 1"])
  expect sitting.respond("skip 5").lines().first_items(4) == [
    "UNSAFE: skip 5 leaves its page no way to recover.",
    "  - Record 5 is T3's update: Gloria -25, on page C.",
    "  - Page C needs a redo of at least one of records 5, 7, and this would skip",
    "    them all.",
  ]

  enter(edit sitting, ["redo 5", "redo 11", "redo 12", "undo 6", "undo 2"])
  expect sitting.respond("done").starts_with("Recovered.")
  expect sitting.closing()
    .starts_with("Finished, with 1 unsafe step. The first was step 3, skip 5,")
}

test "a redo takes its record's skip back" {
  var sitting = after(Choice { trap: :torn_page, seed: 7 }, [
    "skip 5", "redo 5", "skip 7", "redo 11", "redo 12",
  ])
  enter(edit sitting, ["undo 6", "undo 2"])
  expect sitting.respond("done").starts_with("Recovered.") and sitting.is_clean_pass()
}

test "a torn page's images can't both be skipped" {
  var sitting = after(Choice { trap: :torn_page, seed: 4 }, ["skip 1"])
  expect sitting.respond("skip 3").lines().first_items(6) == [
    "UNSAFE: skip 3 leaves its page no way to recover.",
    "  - Record 3 is an image of page B.",
    "  - Page B needs a redo of at least one of records 1, 3, and this would skip",
    "    them all.",
    "  - As the page stands, Elena would end up with 440 instead of 480, and Felipe",
    "    would end up with 780 instead of 940.",
  ]

  enter(edit sitting, ["redo 3", "redo 4", "redo 6", "redo 8", "redo 9", "undo 8", "undo 7"])
  expect sitting.respond("done").starts_with("Recovered.")
}

test "of two skips that would each explain a refusal, the lower is named" {
  var sitting = after(Choice { trap: :torn_page, seed: 0 }, ["skip 9", "skip 2"])
  expect sitting.respond("skip 11").lines().first_items(6) == [
    "UNSAFE: skip 11 leaves its page no way to recover.",
    "  - Record 11 is an image of page B.",
    "  - Page B needs a redo of at least one of records 2, 11, and this would skip",
    "    them all.",
    "  - As the page stands, Elena would end up with 420 instead of 580, and Felipe",
    "    would end up with 890 instead of 865.",
  ]
}

test "redoing an image reopens its page's later skips" {
  var sitting = after(Choice { trap: :torn_page, seed: 4 }, ["skip 3"])
  expect sitting.respond("redo 1")
    == "Safe. Page B now matches its image, and is stamped 1. Decide again: 3.\n"
  expect sitting.respond("skip 3") == "Safe. Page B is whole, so it can do without this image.\n"
}

test "a redo that leaves its page needing a skipped record reopens it" {
  var sitting = after(Choice { trap: :uncommitted, seed: 2 }, ["skip 5"])
  expect sitting.respond("redo 4")
    == "Safe. Diego goes from 640 to 600, and page B is stamped 4. Decide again: 5.\n"
  expect not sitting.respond("show").contains("<- skipped")
}

test "a skip that a redo leaves standing stays on the screen" {
  var sitting = after(Choice { trap: :uncommitted, seed: 11 }, ["skip 8"])
  expect sitting.respond("redo 7") == "Safe. Hugo goes from 740 to 750, and page C is stamped 7.\n"
  expect sitting.respond("show").lines().last_items(3) == [
    "  7  ok        T3   update  C     Hugo +10    <- redone",
    "  8  ok        T2   update  C     Irene -160  <- skipped",
    "  9  ok        T3   commit",
  ]
}

test "done doesn't insist on the redo of a record that was safe to skip" {
  var sitting = after(Choice { trap: :torn_page, seed: 7 }, [
    "skip 5", "redo 11", "redo 12", "undo 6", "undo 2",
  ])
  reply = sitting.respond("done")
  expect reply.starts_with("UNSAFE: done loses a committed change.\n  - Record 5 ")
  expect not reply.contains("has to be redone")

  enter(edit sitting, ["redo 7"])
  expect sitting.respond("done").starts_with("Recovered.")
}

test "done doesn't say that only a compensation will do, where an image would" {
  var sitting = Session(Choice { trap: :perfect_storm, seed: 685271, scale: :small(none) })
  enter(edit sitting, ["undo 1", "redo 7", "redo 2", "skip 6"])
  reply = sitting.respond("done")
  expect reply.starts_with("UNSAFE: done loses part of a rollback.\n  - Record 6 ")
  expect not reply.contains("Nothing else will")

  enter(edit sitting, ["redo 7", "redo 9", "undo 8"])
  expect sitting.respond("done").starts_with("Recovered.")
}

test "the help page says that skips add up, and that a redo takes one back" {
  var sitting = after(Choice { trap: :torn_page, seed: 7 }, [])
  page = spaced_once(sitting.respond("help"))
  expect page.contains("Skips add up") and page.contains("A redo takes its record's skip back.")
}

fn can_skip_too_much(choice: Choice) -> Bool {
  can_skip_too_much_in(Session(choice), choice.crashed_disk())
}

// Before each of the textbook's redos, a student tries to skip all that they haven't redone.
pub fn can_skip_too_much_in(take sitting: Session, crashed: Database) -> Bool {
  var undecided = List.filled_by(crashed.log.size, index => index + 1)
  for step in recovery.textbook_steps(crashed) {
    :redo(redone) = step else break
    var skipper = copy sitting
    for lsn in undecided {
      if skipper.respond("skip {lsn}").contains("no way to recover") { return true }
    }

    enter(edit sitting, ["{step}"])
    undecided.retain(lsn => lsn != redone)
  }

  false
}

test "shrinking keeps room for skipping too much, and starts with no skip standing" {
  var sitting = after(Choice { trap: :torn_page, seed: 7 }, ["skip 5"])
  _ = sitting.respond("skip 7")
  smaller = Choice { trap: :torn_page, seed: 7, scale: :small(:skipped_all) }
  news = sitting.respond("shrink")
  expect news.contains("still has room") and news.ends_with(Session(smaller).opening())
  expect can_skip_too_much(smaller)
}

test "the room isn't just that of skipping an image after redoing it" {
  expect can_skip_too_much(Choice { trap: :torn_page, seed: 0, scale: :small(:skipped_all) })
}

test "an exercise that keeps skipped-all has room for it if the full one does" (seed: u64) {
  set_time_limit(120s)
  trap = each(Trap.torn_page, Trap.perfect_storm)
  if can_skip_too_much(Choice { trap, seed }) {
    expect can_skip_too_much(Choice { trap, seed, scale: :small(:skipped_all) })
  }
}

// A sitting, beside the model's disk and the skips that ought to stand, in ascending order.
data Walk {
  sitting: Session,
  plain: Model,
  standing: List<Int> = [],
  redos: List<Int> = [],  // The accepted ones since any outage, in order.
  undos: List<Int> = [],
  cautions: Int = 0,       // The replies that have had to speak of luck.
  writes_to_outage: Int?,  // This counts the write that's cut short, and goes on down from there.
}

fn Walk.new(trap: Trap, seed: u64, outage: Int? = none) -> Walk {
  history = exercise.generate(trap, seed)
  Walk {
    sitting: Session(Choice { trap, seed, outage: outage.map(number => WriteNumber(number)) }),
    plain: crashed_model(history),
    writes_to_outage: outage,
  }
}

// Counts a write, and returns whether the power fails during it.
fn Walk.fails_in_next_write(edit self) -> Bool {
  @writes_to_outage = @writes_to_outage.map(count => count - 1)
  @writes_to_outage == 0
}

fn Walk.has_lost_power(self) -> Bool { @writes_to_outage is some(count) and count <= 0 }

fn Walk.start_again(edit self, reply: Str) {
  expect reply.starts_with("Safe, but the power failed") and not reply.contains("<-")
  @check_caution(reply, none)
  @standing.clear()
  @redos.clear()
  @undos.clear()
}

fn Walk.reply_to(edit self, line: Str) -> Text { spaced_once(@sitting.respond(line)) }

fn Walk.skip(edit self, lsn: Int) {
  reply = @reply_to("skip {lsn}")
  skipped = Set.of(@standing + [lsn]).keys().sorted()
  if @plain.page_of(lsn) is some(page) and not model.can_make_right(@plain, page, skipped) {
    expect reply.starts_with("UNSAFE:")
    expect reply.contains("no way to recover") == model.can_skip(@plain, lsn)
    if model.can_skip(@plain, lsn) {
      expect reply.contains("one of records {listed(@fewest_to_blame(page, lsn))}, and")
      wrong = @wrong_now(page)
      ending: Text = if wrong.is_empty() {
        "skip them all."
      } else {
        "As the page stands, {wrong.join(", and ")}."
      }

      expect reply.contains("{ending} The disk")
      expect not wrong.is_empty() or @has_lost_power()
    }
  } else {
    expect reply.starts_with("Safe.")
    @check_caution(reply, @caution_for_skip(lsn))
    @standing = skipped
  }
}

fn Walk.wrong_now(self, page: Int) -> List<Text> {
  var wrong = List<Text>()
  for slot in 0..3 {
    name = disk.Account { page, slot }.name()
    (has, owed) = (@plain.balance(page, slot), @plain.owed[3 * page + slot])
    if has != owed {
      wrong.push("{name} would end up with {has} instead of {owed}")
    }
  }

  wrong
}

// Goes through every subset of the page's standing skips, the shortest and then the lowest first.
fn Walk.fewest_to_blame(self, page: Int, lsn: Int) -> List<Int> {
  var subsets: List<List<Int>> = [[lsn]]
  for other in @standing.filter(other => @plain.page_of(other) == page) {
    subsets.append(subsets.map(subset => (subset + [other]).sorted()))
  }

  subsets.sorted()
      .sorted_by(subset => subset.size)
      .first_where(subset => not model.can_make_right(@plain, page, subset))
    else panic("all of them together are too many")
}

fn Walk.redo(edit self, lsn: Int) {
  reply = @reply_to("redo {lsn}")
  next = model.safe_redo(@plain, lsn)
  if next is not none and @fails_in_next_write() {
    @plain.cut_redo(lsn)
    return @start_again(reply)
  }

  expect reply.starts_with("Safe.") == (next is not none)
  if next is not none { @check_caution(reply, @caution_for_redo(lsn)) }
  @plain = next else return
  @redos.push(lsn)
  @standing.retain(other => other != lsn)

  page = @plain.page_of(lsn) else panic("the record was redone")
  reopens = @plain.is_image(lsn) or not model.can_make_right(@plain, page, @standing)
  reopened = @standing.filter(other => reopens and other > lsn and @plain.page_of(other) == page)
  @standing.retain(other => not reopened.has(other))
  if reopened.is_empty() {
    expect not reply.contains("Decide again")
  } else {
    expect reply.ends_with(". Decide again: {listed(reopened)}.")
  }
}

fn Walk.undo(edit self, lsn: Int) {
  reply = @reply_to("undo {lsn}")
  next = model.safe_undo(@plain, lsn)
  if next is not none and @fails_in_next_write() {
    @plain.cut_compensation(lsn)
    return @start_again(reply)
  }

  if next is not none and @fails_in_next_write() {
    @plain.cut_undo_page(lsn)
    return @start_again(reply)
  }

  expect reply.starts_with("Safe.") == (next is not none) and not reply.contains("Decide again")
  if next is not none {
    is_whole = @plain.pages[@plain.log[lsn - 1].page].is_whole
    @check_caution(reply, if is_whole { none } else { mended_by_luck })
  }

  @plain = next else return
  @undos.push(lsn)
}

const mended_by_luck = "That was lucky: the page was torn, and only its image is sure to mend that."

fn Walk.caution_for_skip(self, lsn: Int) -> Text? {
  page = try @plain.page_of(lsn)
  if @plain.pages[page].is_whole
      or not model.can_make_right(@plain, page, @standing, allows_luck: false)
      or model.can_make_right(@plain, page, @standing + [lsn], allows_luck: false) {
    return none
  }

  "Your skips now rely on luck: the page is torn, and only its image is sure to mend that."
}

fn Walk.caution_for_redo(self, lsn: Int) -> Text? {
  if not @plain.is_lucky_redo(lsn) { return none }
  page = @plain.log[lsn - 1].page
  if not @plain.pages[page].is_whole { return mended_by_luck }

  lacking = @plain.changes_after(page, lsn)
  noun = if lacking.size == 1 { "record" } else { "records" }
  "That was lucky: its stamp already covered record {lsn}. It now lacks {noun} {listed(lacking)}."
}

// The caution comes last, but for any "Decide again". With none, the reply doesn't speak of luck.
fn Walk.check_caution(edit self, reply: Str, caution: Text?) {
  if caution is some(words) {
    expect reply.cut_text(" Decide again").0.ends_with(". {words}") and reply.count("luck") == 1
    @cautions += 1
  } else {
    expect not reply.contains("luck")
  }
}

fn listed(numbers: [Int]) -> Text { numbers.map(lsn => "{lsn}").join(", ") }

// Half of the steps are skips. Any record may be picked, including the student's own.
fn Walk.take_any_step(edit self, edit rng: Rng) {
  lsn = 1 + rng.below(@plain.log.size)
  match rng.below(6) {
    0..=2 => @skip(lsn)
    3 | 4 => @redo(lsn)
    else => @undo(lsn)
  }
}

// The records that `show` marks with this word.
fn Walk.marked(edit self, word: Str) -> List<Int> {
  rows = @sitting.respond("show").lines().filter(line => line.ends_with("<- {word}"))
  rows.map(row => row.words().first()?.to_int() else panic("a row starts with its number"))
}

fn Walk.is_on_page(self, lsn: Int) -> Bool {
  page = @plain.pages[@plain.log[lsn - 1].page]
  page.is_whole and lsn <= page.stamp
}

fn Walk.is_taken_back(self, lsn: Int) -> Bool {
  at = @plain.log.find_where(row => row.kind == 'R' and row.numbers[1] == lsn) else return false
  @is_on_page(at + 1)
}

// The record has been redone, and no earlier one of its page has been since.
fn Walk.has_lasting_redo(self, lsn: Int) -> Bool {
  @redos.last_where(other => other <= lsn and @plain.page_of(other) == @plain.page_of(lsn)) == lsn
}

fn Walk.check_marks(edit self) {
  (redone, undone) = (@marked("redone"), @marked("undone"))
  expect redone.all(lsn => @is_on_page(lsn)) and undone.all(lsn => @is_taken_back(lsn))

  // And none is missing.
  records = List.filled_by(@plain.log.size, index => index + 1)
  expect undone == records.filter(lsn => @undos.has(lsn) and @is_taken_back(lsn))
  expect redone == records.filter(lsn => @has_lasting_redo(lsn) and not undone.has(lsn))
  expect @marked("skipped") == @standing.filter(lsn => not redone.has(lsn) and not undone.has(lsn))
}

test "show marks just the skips that stand, unless they're marked redone or undone" (seed: u64) {
  set_time_limit(120s)
  var walk = Walk(each(Trap.all), seed), rng = random.new(seed)
  for _ in 0..50 {
    walk.take_any_step(edit rng)
    walk.check_marks()
  }
}

test "every reply is the model's, and no page ever needs a record whose skip stands" (seed: u64) {
  set_time_limit(120s)
  var walk = Walk(each(Trap.all), seed), rng = random.new(seed)
  for _ in 0..50 {
    walk.take_any_step(edit rng)
    for page in 0..3 { expect model.can_make_right(walk.plain, page, walk.standing) }
  }

  expect walk.reply_to("done").starts_with("Recovered.") == walk.plain.is_right()
}

test "the same holds through an outage, which ends every skip" (seed: u64) {
  set_time_limit(120s)
  var rng = random.new(seed)
  var walk = Walk(each(Trap.all), seed, 1 + rng.below(12))
  for _ in 0..120 {
    walk.take_any_step(edit rng)
    for page in 0..3 { expect model.can_make_right(walk.plain, page, walk.standing) }
    walk.check_marks()
  }

  expect walk.reply_to("done").starts_with("Recovered.") == walk.plain.is_right()
}

// For each of the book's writes, the power fails there, and the student then skips every record
// twice, in a random order. Returns the number of cautions.
fn skip_all_after_each_outage(trap: Trap, seed: u64) -> Int {
  book = recovery.textbook_steps(Choice { trap, seed }.crashed_disk())
  var rng = random.new(seed), cautions = 0
  for number in 1..=book.sum(step => outage.writes_of(step).size) {
    var walk = Walk(trap, seed, number)
    for step in book {
      if step is :redo(lsn) { walk.redo(lsn) }
      if step is :undo(lsn) { walk.undo(lsn) }
      if walk.has_lost_power() { break }
    }

    var records = List.filled_by(2 * walk.plain.log.size, index => 1 + index / 2)
    rng.shuffle(edit records)
    for lsn in records { walk.skip(lsn) }
    cautions += walk.cautions
  }

  cautions
}

test "a skip gets a caution exactly when it takes a torn page's last way that needs no luck" (
  seed: u64,
) {
  set_time_limit(120s)
  _ = skip_all_after_each_outage(each(Trap.torn_page, Trap.perfect_storm), seed)
}

test "those sittings do come to rely on luck" {
  set_time_limit(120s)
  var cautions = 0
  for seed in 0..20 {
    cautions += skip_all_after_each_outage(:torn_page, u64(seed))
  }

  expect cautions > 0
}

// Few steps in take_any_step are accepted writes, so it seldom gets as far as winding a page back.
fn Walk.write_anything_safe(edit self, edit rng: Rng) {
  var records = List.filled_by(@plain.log.size, index => index + 1)
  rng.shuffle(edit records)
  for lsn in records {
    if model.safe_undo(@plain, lsn) is not none { return @undo(lsn) }
    if model.safe_redo(@plain, lsn) is not none { return @redo(lsn) }
  }
}

test "a write gets a caution exactly when it's lucky, with all that its page then lacks" (
  seed: u64,
) {
  set_time_limit(120s)
  var rng = random.new(seed)
  var walk = Walk(each(Trap.all), seed, 1 + rng.below(40))
  for _ in 0..40 { walk.write_anything_safe(edit rng) }
}

test "every mark is true of the disk, however often its page is wound back" (seed: u64) {
  set_time_limit(120s)
  var rng = random.new(seed)
  var walk = Walk(each(Trap.all), seed, 1 + rng.below(40))
  for _ in 0..50 {
    if rng.below(3) == 0 {
      walk.take_any_step(edit rng)
    } else {
      walk.write_anything_safe(edit rng)
    }

    walk.check_marks()
  }
}
