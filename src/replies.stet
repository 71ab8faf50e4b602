// The words of a sitting, laid out for the terminal. session.stet chooses which of them to say.
import unicode/wrapping
import ./acceptance
import ./choice { Choice, spelled }
import ./desk { Desk }
import ./disk { Database, Lsn }
import ./mistakes { Mistake }
import ./recovery { Step }
import ./refusal { Explanation }
import ./tally { FirstMistake }
import ./tutor { Advice }
import ./view
import ./warnings

const line_width = 79

pub const help_page: Str = embed "help.txt"
pub const not_understood = "I don't know that one. Try redo 3, or type help.\n"
pub const cannot_shrink = "I can't shrink this exercise any further.\n"

pub const power_failed =
  "Safe, but the power failed during that step. This is what the disk holds now.\n"

pub const by_the_book =
  "By the book, every uncommitted update is redone if missing, and then undone.\n"

// `not_kept` is a mistake that the exercise was to keep, but has no room for.
pub fn opening(choice: Choice, not_kept: Mistake?, evidence: Str) -> Text {
  var heading = "Exercise {choice}\n"
  if not_kept is some(mistake) {
    heading.add("This exercise has the trap, but I couldn't keep {spelled(mistake.name)} in it.\n")
  }

  heading
    + wrapped("The power failed, and this is what the disk holds. The trap: {choice.trap.summary}.")
    + "\n{evidence}\n"
    + "Type redo N, skip N or undo N for a record, and then done. New here? Type help.\n"
}

pub fn hint(advice: Advice) -> Text { wrapped("Try {advice.step}. {advice.reason}") }

pub fn record_bytes(database: Database, lsn: Lsn) -> Text {
  if database.has_record(lsn) { view.record_bytes(database, lsn) } else { no_such_record(database) }
}

// `kept` is the student's mistake, if the smaller exercise has room for it.
pub fn shrunk(records: Size, kept: Mistake?) -> Text {
  var news = "Shrunk to {records.with_noun("record", "records")}, with the same trap."
  if kept is some(mistake) {
    news.add(" It still has room for a step that {mistake.title}, as yours did.")
  }

  "{wrapped(news)}\n"
}

// The reply to a step that names no record that it could act on.
pub fn slip(database: Database, step: Step) -> Text {
  if step is :redo(lsn) | :undo(lsn) and database.has_record(lsn) {
    if database.log[lsn - 1].is_torn_compensation() {
      return "Record {lsn} has a bad checksum, so it counts for nothing.\n"
    }

    return "Record {lsn} changes no balance, so that step would do nothing.\n"
  }

  no_such_record(database)
}

fn no_such_record(database: Database) -> Text {
  "There's no such record. The log ends at record {database.log.size}.\n"
}

pub fn refused(step: Step, explanation: Explanation) -> Text {
  var reply = "UNSAFE: {step} {explanation.mistake.title}.\n"
  for sentence in explanation.sentences() { reply.add(wrapped(sentence, "  - ")) }
  reply + "The disk is unchanged. Try another step, or type shrink for a smaller exercise.\n"
}

pub fn accepted(before: Desk, step: Step, after: Desk) -> Text {
  effect = match step {
    :redo(lsn) => acceptance.of_redo(before.database, lsn, after.database)
    :skip(lsn) => acceptance.of_skip(before.database, before.skips, lsn)
    :undo(_) => acceptance.of_undo(before.database, after.database)
    :done => return recovered(after.database)
  }

  var reply = "Safe. {effect}"
  reopened = desk.reopened(before, step, after)
  if not reopened.is_empty() { reply.add(" Decide again: {view.numbers(reopened)}.") }

  // The student may need the rows that have come back, and has never seen them.
  if after.left_out.size < before.left_out.size { return wrapped(reply) + after.log_table() }
  wrapped(reply)
}

pub fn cut_short(after: Desk) -> Text { "{power_failed}\n{after.evidence()}" }

fn recovered(database: Database) -> Text {
  var reply =
    "Recovered. Every account has its committed changes, and no others.\n{view.pages(database)}"
  paragraphs = warnings.paragraphs(database)
  if paragraphs.is_empty() { return reply }

  reply.add("\n")
  for paragraph in paragraphs { reply.add(wrapped(paragraph)) }
  reply + by_the_book
}

pub fn outage_never_came(writes: Int) -> Text {
  "The outage never came, since you made {writes.with_noun("write", "writes")}.\n"
}

// The closing words after a mistake. With no smaller exercise to offer, they offer this one again.
pub fn closing_after_mistake(
  is_finished: Bool,
  unsafe_steps: Int,
  first: FirstMistake,
  choice: Choice,
  smaller: Choice?,
) -> Text {
  progress = if is_finished { "Finished" } else { "Not finished" }
  count = unsafe_steps.with_noun("unsafe step", "unsafe steps")
  summary = wrapped(
    "{progress}, with {count}. The first was step {first.number}, {first.step}, which {first.mistake.title}."
  )
  offered = smaller else return summary + invitation("To start again", choice)
  summary + invitation("To try a smaller one with the same trap", offered)
}

pub fn unfinished_closing(choice: Choice) -> Text {
  invitation("Not finished. To start again", choice)
}

// `full` is the exercise to offer next, if this one was shrunken.
pub fn clean_closing(hints: Int, full: Choice?) -> Text {
  praise: Text = if hints == 0 {
    "No mistakes."
  } else {
    "No mistakes, with {hints.with_noun("hint", "hints")}."
  }

  offered = full else return "{praise}\n"
  invitation("{praise} Now try the full exercise", offered)
}

fn invitation(words: Str, choice: Choice) -> Text { "{words}:\n  recover play {choice}\n" }

// Breaks a paragraph into lines. The first starts with `lead`, and the rest line up under it.
fn wrapped(paragraph: Str, lead: Str = "") -> Text {
  if lead.size + paragraph.size <= line_width { return "{lead}{paragraph}\n" }

  var text = ""
  for index, line in wrapping.at_spaces(
    paragraph,
    F64(line_width - lead.size),
    word => F64(word.size),
  ) {
    text.add(if index == 0 { "{lead}{line}\n" } else { "{" ".repeat(lead.size)}{line}\n" })
  }

  text
}
