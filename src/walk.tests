// A Walk holds a whole sitting to the model. Each step is taken in both, and the reply has to have
// the model's verdict, blame, reopened skips, outage and caution about luck. It can check the marks
// too. This file has no tests of its own.
import random { Rng }
import ./choice { Choice }
import ./disk
import ./disks { crashed_model }
import ./model { Model }
import ./session { Session }
import ./student { spaced_once }

// A sitting, beside the model's disk and the skips that ought to stand, in ascending order.
pub data Walk {
  sitting: Session,
  plain: Model,
  is_trimmed: Bool,
  standing: List<Int> = [],
  redos: List<Int> = [],  // The accepted ones since any outage, in order.
  undos: List<Int> = [],
  cautions: Int = 0,       // The replies that have had to speak of luck.
  writes_to_outage: Int?,  // This counts the write that's cut short, and goes on down from there.
}

pub fn Walk.new(choice: Choice) -> Walk {
  Walk {
    sitting: Session(choice),
    plain: crashed_model(choice.history()),
    is_trimmed: choice.scale == :trimmed,
    writes_to_outage: choice.outage.map(number => Int(number)),
  }
}

// Counts a write, and returns whether the power fails during it.
fn Walk.fails_in_next_write(edit self) -> Bool {
  @writes_to_outage = @writes_to_outage.map(count => count - 1)
  @writes_to_outage == 0
}

pub fn Walk.has_lost_power(self) -> Bool { @writes_to_outage is some(count) and count <= 0 }

fn Walk.start_again(edit self, reply: Str) {
  expect reply.starts_with("Safe, but the power failed") and not reply.contains("<-")
  @check_caution(reply, none)
  @standing.clear()
  @redos.clear()
  @undos.clear()
}

// With `--trim`, a reply may end with the log table, which is for trimmed.tests to check.
pub fn Walk.reply_to(edit self, line: Str) -> Text {
  reply = spaced_once(@sitting.respond(line))
  if @is_trimmed { reply.cut_text(" # checksum").0 } else { reply }
}

pub fn Walk.skip(edit self, lsn: Int) {
  reply = @reply_to("skip {lsn}")
  skipped = Set.of(@standing + [lsn]).keys().sorted()
  if @plain.page_of(lsn) is some(page) and not model.can_make_right(@plain, page, skipped) {
    expect reply.starts_with("UNSAFE:")
    expect reply.contains("no way to recover") == model.can_skip(@plain, lsn)
    if model.can_skip(@plain, lsn) {
      expect reply.contains("one of records {listed(@fewest_to_blame(page, lsn))}, and")
      wrong = @wrong_now(page)
      ending: Text = if wrong.is_empty() {
        "skip them all."
      } else {
        "As the page stands, {wrong.join(", and ")}."
      }

      expect reply.contains("{ending} The disk")
      expect not wrong.is_empty() or @has_lost_power()
    }
  } else {
    expect reply.starts_with("Safe.")
    @check_caution(reply, @caution_for_skip(lsn))
    @standing = skipped
  }
}

fn Walk.wrong_now(self, page: Int) -> List<Text> {
  var wrong = List<Text>()
  for slot in 0..3 {
    name = disk.Account { page, slot }.name()
    (has, owed) = (@plain.balance(page, slot), @plain.owed[3 * page + slot])
    if has != owed {
      wrong.push("{name} would end up with {has} instead of {owed}")
    }
  }

  wrong
}

// Goes through every subset of the page's standing skips, the shortest and then the lowest first.
fn Walk.fewest_to_blame(self, page: Int, lsn: Int) -> List<Int> {
  var subsets: List<List<Int>> = [[lsn]]
  for other in @standing.filter(other => @plain.page_of(other) == page) {
    subsets.append(subsets.map(subset => (subset + [other]).sorted()))
  }

  subsets.sorted()
      .sorted_by(subset => subset.size)
      .first_where(subset => not model.can_make_right(@plain, page, subset))
    else panic("all of them together are too many")
}

pub fn Walk.redo(edit self, lsn: Int) {
  reply = @reply_to("redo {lsn}")
  next = model.safe_redo(@plain, lsn)
  if next is not none and @fails_in_next_write() {
    @plain.cut_redo(lsn)
    return @start_again(reply)
  }

  expect reply.starts_with("Safe.") == (next is not none)
  if next is not none { @check_caution(reply, @caution_for_redo(lsn)) }
  @plain = next else return
  @redos.push(lsn)
  @standing.retain(other => other != lsn)

  page = @plain.page_of(lsn) else panic("the record was redone")
  reopens = @plain.is_image(lsn) or not model.can_make_right(@plain, page, @standing)
  reopened = @standing.filter(other => reopens and other > lsn and @plain.page_of(other) == page)
  @standing.retain(other => not reopened.has(other))
  if reopened.is_empty() {
    expect not reply.contains("Decide again")
  } else {
    expect reply.ends_with(". Decide again: {listed(reopened)}.")
  }
}

pub fn Walk.undo(edit self, lsn: Int) {
  reply = @reply_to("undo {lsn}")
  next = model.safe_undo(@plain, lsn)
  if next is not none and @fails_in_next_write() {
    @plain.cut_compensation(lsn)
    return @start_again(reply)
  }

  if next is not none and @fails_in_next_write() {
    @plain.cut_undo_page(lsn)
    return @start_again(reply)
  }

  expect reply.starts_with("Safe.") == (next is not none) and not reply.contains("Decide again")
  if next is not none {
    is_whole = @plain.pages[@plain.log[lsn - 1].page].is_whole
    @check_caution(reply, if is_whole { none } else { mended_by_luck })
  }

  @plain = next else return
  @undos.push(lsn)
}

const mended_by_luck = "That was lucky: the page was torn, and only its image is sure to mend that."

fn Walk.caution_for_skip(self, lsn: Int) -> Text? {
  page = try @plain.page_of(lsn)
  if @plain.pages[page].is_whole
      or not model.can_make_right(@plain, page, @standing, allows_luck: false)
      or model.can_make_right(@plain, page, @standing + [lsn], allows_luck: false) {
    return none
  }

  "Your skips now rely on luck: the page is torn, and only its image is sure to mend that."
}

fn Walk.caution_for_redo(self, lsn: Int) -> Text? {
  if not @plain.is_lucky_redo(lsn) { return none }
  page = @plain.log[lsn - 1].page
  if not @plain.pages[page].is_whole { return mended_by_luck }

  lacking = @plain.changes_after(page, lsn)
  noun = if lacking.size == 1 { "record" } else { "records" }
  "That was lucky: its stamp already covered record {lsn}. It now lacks {noun} {listed(lacking)}."
}

// The caution comes last, but for any "Decide again". With none, the reply doesn't speak of luck.
fn Walk.check_caution(edit self, reply: Str, caution: Text?) {
  if caution is some(words) {
    expect reply.cut_text(" Decide again").0.ends_with(". {words}") and reply.count("luck") == 1
    @cautions += 1
  } else {
    expect not reply.contains("luck")
  }
}

fn listed(numbers: [Int]) -> Text { numbers.map(lsn => "{lsn}").join(", ") }

// Half of the steps are skips. Any record may be picked, including the student's own.
pub fn Walk.take_any_step(edit self, edit rng: Rng) {
  lsn = 1 + rng.below(@plain.log.size)
  match rng.below(6) {
    0..=2 => @skip(lsn)
    3 | 4 => @redo(lsn)
    else => @undo(lsn)
  }
}

// The records that `show` marks with this word.
fn Walk.marked(edit self, word: Str) -> List<Int> {
  rows = @sitting.respond("show").lines().filter(line => line.ends_with("<- {word}"))
  rows.map(row => row.words().first()?.to_int() else panic("a row starts with its number"))
}

fn Walk.is_on_page(self, lsn: Int) -> Bool {
  page = @plain.pages[@plain.log[lsn - 1].page]
  page.is_whole and lsn <= page.stamp
}

fn Walk.is_taken_back(self, lsn: Int) -> Bool {
  at = @plain.log.find_where(row => row.kind == 'R' and row.numbers[1] == lsn) else return false
  @is_on_page(at + 1)
}

// The record has been redone, and no earlier one of its page has been since.
fn Walk.has_lasting_redo(self, lsn: Int) -> Bool {
  @redos.last_where(other => other <= lsn and @plain.page_of(other) == @plain.page_of(lsn)) == lsn
}

pub fn Walk.check_marks(edit self) {
  (redone, undone) = (@marked("redone"), @marked("undone"))
  expect redone.all(lsn => @is_on_page(lsn)) and undone.all(lsn => @is_taken_back(lsn))

  // And none is missing.
  records = List.filled_by(@plain.log.size, index => index + 1)
  expect undone == records.filter(lsn => @undos.has(lsn) and @is_taken_back(lsn))
  expect redone == records.filter(lsn => @has_lasting_redo(lsn) and not undone.has(lsn))
  expect @marked("skipped") == @standing.filter(lsn => not redone.has(lsn) and not undone.has(lsn))
}

// Takes any redo or undo that the model finds safe, if there is one. Few steps in take_any_step are
// accepted writes, so that seldom gets as far as winding a page back.
pub fn Walk.write_anything_safe(edit self, edit rng: Rng) {
  var writes = List<(Int, Bool)>()
  for lsn in 1..=@plain.log.size { writes.extend([(lsn, false), (lsn, true)]) }
  rng.shuffle(edit writes)
  for (lsn, is_undo) in writes {
    if is_undo and model.safe_undo(@plain, lsn) is not none { return @undo(lsn) }
    if not is_undo and model.safe_redo(@plain, lsn) is not none { return @redo(lsn) }
  }
}
